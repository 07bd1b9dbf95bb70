// Places on a flat map, in whole meters east (x) and north (y), as in Finland's ETRS-TM35FIN.
import json { Json }

pub type Meters = Int where -200_000_000 <= it <= 200_000_000

pub data Point is Json { x: Meters, y: Meters }

pub fn Point.squared_distance(self, other: Point) -> Int {
  (@x - other.x) * (@x - other.x) + (@y - other.y) * (@y - other.y)
}

pub fn Point.is_within(self, distance: Meters, other: Point) -> Bool {
  @squared_distance(other) <= distance * distance
}

// The straight path between two towers.
pub data Segment { from: Point, to: Point }

pub fn Segment.meters(self) -> F64 { F64(@from.squared_distance(@to)).sqrt() }

// The point that's `part` out of `whole` of the way along, to within a meter.
pub fn Segment.point_at(self, part: Int, whole: Int) -> Point {
  require 0 <= part <= whole and whole > 0

  Point {
    x: @from.x + (@to.x - @from.x) * part / whole,
    y: @from.y + (@to.y - @from.y) * part / whole,
  }
}

pub fn Segment.middle(self) -> Point { @point_at(1, 2) }

// Antennas that are this close together are taken to be on one tower.
const tower_width = 50

// Counts the ends of this path that are on one of the other's towers.
pub fn Segment.shared_towers(self, other: Segment) -> Size {
  [@from, @to].count(
    end => end.is_within(tower_width, other.from) or end.is_within(tower_width, other.to)
  )
}

type Corner = Int where -20_000_000 <= it <= 20_000_000
type CellMeters = Int where 250 <= it <= 50_000
type CellCount = Int where 1 <= it <= 2_000

// Square cells, which are numbered row by row from the southwest corner.
pub data Grid is Json {
  west: Corner,
  south: Corner,
  cell_meters: CellMeters,
  columns: CellCount,
  rows: CellCount,
}

pub fn Grid.size(self) -> Size { @columns * @rows }

// These two also count beyond the grid's edges.
pub fn Grid.column_of(self, x: Int) -> Int { (x - @west).floor_div(@cell_meters) }
pub fn Grid.row_of(self, y: Int) -> Int { (y - @south).floor_div(@cell_meters) }

pub fn Grid.cell_at(self, point: Point) -> Size? {
  column = @column_of(point.x)
  row = @row_of(point.y)
  if 0 <= column < @columns and 0 <= row < @rows { row * @columns + column } else { none }
}

pub fn Grid.center(self, cell: Size) -> Point {
  require cell < @size()

  Point {
    x: @west + (cell % @columns) * @cell_meters + @cell_meters / 2,
    y: @south + (cell / @columns) * @cell_meters + @cell_meters / 2,
  }
}
