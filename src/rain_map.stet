// Fills in the grid between the links' paths.
import ./field { Field, Reading }
import ./geometry { Grid, Point, Reach, Segment }
import ./units { Rate }

pub type Cell = unknown | known(rate: Rate, is_doubtful: Bool)

// Whether a cell says no more and no less than the links within reach of its center allow.
pub spec fn is_honest(cell: Cell, center: Point, reach: Reach, readings: [Reading]) -> Bool {
  is_covered = any reading in readings { reading.path.is_near(center, reach) }
  has_rain = any reading in readings { reading.path.is_near(center, reach) and reading.rate > 0 }
  has_snow = any reading in readings { reading.path.is_near(center, reach) and reading.is_doubtful }
  match cell {
    :unknown => not is_covered
    :known(rate, is_doubtful) => is_covered and (rate == 0 or has_rain) and is_doubtful == has_snow
  }
}

// Reconciling carries a link's loss along the paths that it crosses, to cells beyond its own reach.
// So a cell that isn't doubtful is drawn from a field that leaves out the doubtful links.
data Fields { without_snow: Field, with_snow: Field? }

// Whether a cell is doubtful, or else has the rate that it would have with only the `warm` links.
spec fn owes_nothing_to_snow(
  cell: Cell,
  center: Point,
  reach: Reach,
  without_snow: Field,
  warm: [Reading],
) -> Bool {
  :known(rate, false) = cell else return true
  rate == rate_at(
    without_snow,
    center,
    reach,
    warm.filter(reading => reading.path.is_near(center, reach)),
  )
}

// Returns the grid's rows, from south to north.
pub fn draw(grid: Grid, reach: Reach, readings: [Reading]) -> List<List<Cell>> {
  claim result.size == grid.rows
  claim every row in 0..grid.rows {
    result[row].size == grid.columns and every column in 0..grid.columns {
      is_honest(result[row][column], grid.center(row, column), reach, readings)
    }
  }

  // What may have been snow makes no difference to a cell that isn't marked as doubtful.
  claim every row in 0..grid.rows {
    every column in 0..grid.columns {
      warm = readings.filter(reading => not reading.is_doubtful)
      owes_nothing_to_snow(
        result[row][column],
        grid.center(row, column),
        reach,
        field.reconcile(grid, warm),
        warm,
      )
    }
  }

  warm = readings.filter(reading => not reading.is_doubtful)
  fields = Fields {
    without_snow: field.reconcile(grid, warm),
    with_snow: if warm.size < readings.size { field.reconcile(grid, readings) } else { none },
  }

  List.filled_by(grid.rows, row => draw_row(fields, grid, row, reach, readings))
}

fn draw_row(
  fields: Fields,
  grid: Grid,
  row: Size,
  reach: Reach,
  readings: [Reading],
) -> List<Cell> {
  require row < grid.rows
  spec warm = readings.filter(reading => not reading.is_doubtful)
  claim result.size == grid.columns
  claim every column in 0..grid.columns {
    is_honest(result[column], grid.center(row, column), reach, readings)
  } by {
    // This only makes the proof quicker.
    row_has_all_near_links(result[column], readings, grid.center(row, column), reach)
  }

  claim every column in 0..grid.columns {
    owes_nothing_to_snow(result[column], grid.center(row, column), reach, fields.without_snow, warm)
  } by {
    near_links_are_warm(readings, grid.center(row, column), reach)
  }

  y = grid.center(row, 0).y
  candidates = readings.filter(reading => reading.path.spans_y(y, reach))
  List.filled_by(
    grid.columns,
    column => draw_cell(fields, grid.center(row, column), reach, candidates),
  )
}

proof fn row_has_all_near_links(cell: Cell, readings: [Reading], center: Point, reach: Reach) {
  spec candidates = readings.filter(reading => reading.path.spans_y(center.y, reach))
  claim if is_honest(cell, center, reach, candidates) { is_honest(cell, center, reach, readings) }
}

proof fn near_links_are_warm(readings: [Reading], center: Point, reach: Reach) {
  spec candidates = readings.filter(reading => reading.path.spans_y(center.y, reach))
  spec warm = readings.filter(reading => not reading.is_doubtful)
  claim if every reading in readings {
    not (reading.path.is_near(center, reach) and reading.is_doubtful)
  } {
    candidates.filter(reading => reading.path.is_near(center, reach))
      == warm.filter(reading => reading.path.is_near(center, reach))
  }
}

fn draw_cell(fields: Fields, center: Point, reach: Reach, readings: [Reading]) -> Cell {
  claim is_honest(result, center, reach, readings)
  claim owes_nothing_to_snow(result, center, reach, fields.without_snow, readings)

  near = readings.filter(reading => reading.path.is_near(center, reach))
  if near.is_empty() { return :unknown }
  if near.any(reading => reading.is_doubtful) {
    with_snow = fields.with_snow else panic("a doubtful link has been reconciled")
    :known(rate_at(with_snow, center, reach, near), true)
  } else {
    :known(rate_at(fields.without_snow, center, reach, near), false)
  }
}

// `near` has the reconciled links that are within reach of `center`.
fn rate_at(reconciled: Field, center: Point, reach: Reach, near: [Reading]) -> Rate {
  claim if near.all(reading => reading.rate == 0) { result == 0 }

  if near.all(reading => reading.rate == 0) { return 0 }
  reconciled.rate_at(center) else interpolate(reconciled, center, reach, near)
}

// Averages the rates at the nearest point of each path. The weights are Franke and Little's, which
// fall almost to nothing at the edge of a link's reach, so that the edge leaves no seam.
fn interpolate(reconciled: Field, center: Point, reach: Reach, near: [Reading]) -> Rate {
  radius = 1.25 * F64(reach)
  var total = 0.0, total_weight = 0.0
  for reading in near {
    nearest = reading.path.nearest_point(center)
    distance = F64(nearest.squared_distance(center)).sqrt() + 1.0  // It mustn't be 0.
    weight = ((radius - distance) / distance).powi(2)
    total += weight * F64(reconciled.rate_along(reading.path, center))
    total_weight += weight
  }

  field.to_rate(total / total_weight)
}

// A known cell becomes doubtful if one of these paths is within reach of it. Its rate is the same.
pub spec fn doubted(cell: Cell, center: Point, reach: Reach, paths: [Segment]) -> Cell {
  :known(rate, is_doubtful) = cell else return :unknown
  :known(rate, is_doubtful or any path in paths { path.is_near(center, reach) })
}

// Marks the cells around links that may have snow on them, but that have no rate to draw.
pub fn add_doubt(
  map: [List<Cell>],
  grid: Grid,
  reach: Reach,
  paths: [Segment],
) -> List<List<Cell>> {
  require map.size == grid.rows and map.all(cells => cells.size == grid.columns)
  claim result.size == grid.rows
  claim every row in 0..grid.rows {
    result[row].size == grid.columns and every column in 0..grid.columns {
      result[row][column] == doubted(map[row][column], grid.center(row, column), reach, paths)
    }
  }

  List.filled_by(grid.rows, row => add_doubt_to_row(map[row], grid, row, reach, paths))
}

fn add_doubt_to_row(
  cells: [Cell],
  grid: Grid,
  row: Size,
  reach: Reach,
  paths: [Segment],
) -> List<Cell> {
  require row < grid.rows and cells.size == grid.columns
  claim result.size == grid.columns
  claim every column in 0..grid.columns {
    result[column] == doubted(cells[column], grid.center(row, column), reach, paths)
  }

  y = grid.center(row, 0).y
  candidates = paths.filter(path => path.spans_y(y, reach))
  List.filled_by(grid.columns, column => {
    :known(rate, false) = cells[column] else return cells[column]
    center = grid.center(row, column)
    Cell.known(rate, candidates.any(path => path.is_near(center, reach)))
  })
}
