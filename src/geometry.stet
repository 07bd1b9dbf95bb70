// Places on a flat map, in whole meters east (x) and north (y), as in Finland's ETRS-TM35FIN.
import json { Json }

part proofs/geometry

pub type Meters = Int where -200_000_000 <= it <= 200_000_000

pub data Point is Json { x: Meters, y: Meters }

pub fn Point.squared_distance(self, other: Point) -> Int {
  (@x - other.x) * (@x - other.x) + (@y - other.y) * (@y - other.y)
}

pub fn Point.is_within(self, distance: Meters, other: Point) -> Bool {
  @squared_distance(other) <= distance * distance
}

// The straight path between two towers.
pub data Segment { from: Point, to: Point }

pub fn Segment.meters(self) -> F64 { F64(@from.squared_distance(@to)).sqrt() }

// The point that's `part` out of `whole` of the way along, to within a meter.
pub fn Segment.point_at(self, part: Int, whole: Int) -> Point {
  require 0 <= part <= whole and whole > 0

  Point {
    x: @from.x + (@to.x - @from.x) * part / whole,
    y: @from.y + (@to.y - @from.y) * part / whole,
  }
}

pub fn Segment.middle(self) -> Point {
  claim -1 <= 2 * result.x - (@from.x + @to.x) <= 1 and -1 <= 2 * result.y - (@from.y + @to.y) <= 1

  @point_at(1, 2)
}

// Where this path comes nearest to `point`, as a part out of a whole, for `point_at`.
pub fn Segment.nearest_fraction(self, point: Point) -> (Int, Int) {
  whole = max(@from.squared_distance(@to), 1)
  (@projection(point).clamp(0, whole), whole)
}

pub fn Segment.nearest_point(self, point: Point) -> Point {
  (part, whole) = @nearest_fraction(point)
  @point_at(part, whole)
}

// How far `point` is along this path, and how far to its left, each times the path's length.
fn Segment.projection(self, point: Point) -> Int {
  (point.x - @from.x) * (@to.x - @from.x) + (point.y - @from.y) * (@to.y - @from.y)
}

fn Segment.offset(self, point: Point) -> Int {
  (point.y - @from.y) * (@to.x - @from.x) - (point.x - @from.x) * (@to.y - @from.y)
}

// How far from its path a link says anything about the rain.
pub type Reach = Int where 250 <= it <= 50_000

fn Segment.spans_x(self, x: Meters, reach: Reach) -> Bool {
  min(@from.x, @to.x) - reach <= x <= max(@from.x, @to.x) + reach
}

pub fn Segment.spans_y(self, y: Meters, reach: Reach) -> Bool {
  min(@from.y, @to.y) - reach <= y <= max(@from.y, @to.y) + reach
}

// Whether the point that's exactly `part` out of `whole` of the way along is within reach.
spec fn passes_near(path: Segment, point: Point, reach: Int, part: Int, whole: Int) -> Bool {
  east = (point.x - path.from.x) * whole - (path.to.x - path.from.x) * part
  north = (point.y - path.from.y) * whole - (path.to.y - path.from.y) * part
  0 <= part <= whole and whole > 0 and east * east + north * north <= reach * reach * whole * whole
}

// Whether any part of this path is within `reach` of `point`. Nothing is rounded.
pub fn Segment.is_near(self, point: Point, reach: Reach) -> Bool {
  claim if result {
    any part: Int, whole: Int { passes_near(self, point, reach, part, whole) }
  }

  claim every part: Int, whole: Int {
    if passes_near(self, point, reach, part, whole) { result }
  } by {
    none_is_nearer(
      point.x - @from.x,
      point.y - @from.y,
      @to.x - @from.x,
      @to.y - @from.y,
      reach,
      part,
      whole,
    )
  }

  if not @spans_x(point.x, reach) or not @spans_y(point.y, reach) { return false }

  projection = @projection(point)
  squared_length = @from.squared_distance(@to)
  prove passes_near(self, point, reach, 0, 1) == point.is_within(reach, @from)
  prove passes_near(self, point, reach, 1, 1) == point.is_within(reach, @to)
  if projection <= 0 { return point.is_within(reach, @from) }
  if projection >= squared_length { return point.is_within(reach, @to) }
  offset = i128(@offset(point))
  proof foot_of_perpendicular(
    point.x - @from.x,
    point.y - @from.y,
    @to.x - @from.x,
    @to.y - @from.y,
    reach,
  )
  prove if offset * offset <= reach * reach * squared_length {
    passes_near(self, point, reach, projection, squared_length)
  }

  offset * offset <= i128(reach * reach) * squared_length
}

// Antennas that are this close together are taken to be on one tower.
const tower_width = 50

spec fn are_on_one_tower(a: Point, b: Point) -> Bool {
  (a.x - b.x) * (a.x - b.x) + (a.y - b.y) * (a.y - b.y) <= 50 * 50
}

spec fn Segment.ends_at(self, antenna: Point) -> Bool {
  are_on_one_tower(antenna, @from) or are_on_one_tower(antenna, @to)
}

// Whether both ends of this path are on the other's towers, as they are for the return direction.
pub spec fn Segment.is_on_towers_of(self, other: Segment) -> Bool {
  other.ends_at(@from) and other.ends_at(@to)
}

// Counts the ends of this path that are on one of the other's towers.
pub fn Segment.shared_towers(self, other: Segment) -> Size {
  claim (result == 0) == not (other.ends_at(@from) or other.ends_at(@to))
  claim (result >= 2) == @is_on_towers_of(other)

  [@from, @to].count(
    end => end.is_within(tower_width, other.from) or end.is_within(tower_width, other.to)
  )
}

type Corner = Int where -20_000_000 <= it <= 20_000_000
type CellMeters = Int where 250 <= it <= 50_000
type CellCount = Int where 1 <= it <= 2_000

// Square cells, which are numbered row by row from the southwest corner.
pub data Grid is Json {
  west: Corner,
  south: Corner,
  cell_meters: CellMeters,
  columns: CellCount,
  rows: CellCount,
}

pub fn Grid.size(self) -> Size { @columns * @rows }

// These two also count beyond the grid's edges.
pub fn Grid.column_of(self, x: Int) -> Int { (x - @west).floor_div(@cell_meters) }
pub fn Grid.row_of(self, y: Int) -> Int { (y - @south).floor_div(@cell_meters) }

pub fn Grid.cell_at(self, point: Point) -> Size? {
  column = @column_of(point.x)
  row = @row_of(point.y)
  if 0 <= column < @columns and 0 <= row < @rows { row * @columns + column } else { none }
}

pub fn Grid.center(self, row: Size, column: Size) -> Point {
  require row < @rows and column < @columns

  Point {
    x: @west + column * @cell_meters + @cell_meters / 2,
    y: @south + row * @cell_meters + @cell_meters / 2,
  }
}

// A box on the map. Its edges may be swapped, and then nothing is in it.
pub data Bounds { west: Meters, south: Meters, east: Meters, north: Meters }

// Boxes that only touch share no point.
spec fn Bounds.has(self, point: Point) -> Bool {
  @west <= point.x < @east and @south <= point.y < @north
}

// The cells from the first row and column, up to but not including the end ones.
pub data Block { first_row: Size, end_row: Size, first_column: Size, end_column: Size }

pub fn Block.size(self) -> Int { (@end_row - @first_row) * (@end_column - @first_column) }

// Whether none of a box's edges is beyond the grid's.
pub fn Grid.covers(self, bounds: Bounds) -> Bool {
  east = @west + @columns * @cell_meters
  north = @south + @rows * @cell_meters
  @west <= bounds.west <= east
    and @west <= bounds.east <= east
    and @south <= bounds.south <= north
    and @south <= bounds.north <= north
}

// How many columns or rows have their centers less than `meters` from where the grid begins.
fn Grid.centers_before(self, meters: Size) -> Size {
  (meters - @cell_meters / 2).ceil_div(@cell_meters)
}

// The cells whose centers are in a box, unless there are none.
pub fn Grid.block_in(self, bounds: Bounds) -> Block? {
  require @covers(bounds)
  claim every row in 0..@rows {
    every column in 0..@columns {
      bounds.has(@center(row, column))
        == (result is some(block)
          and block.first_row <= row < block.end_row
          and block.first_column <= column < block.end_column)
    }
  }

  claim if result is some(block) {
    block.first_row < block.end_row <= @rows and block.first_column < block.end_column <= @columns
  }

  first_row = @centers_before(bounds.south - @south)
  end_row = @centers_before(bounds.north - @south)
  first_column = @centers_before(bounds.west - @west)
  end_column = @centers_before(bounds.east - @west)
  if first_row >= end_row or first_column >= end_column { return none }
  Block { first_row, end_row, first_column, end_column }
}
