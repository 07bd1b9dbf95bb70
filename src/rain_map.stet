// Fills in the grid between the links' paths.
import ./field { Field, Reading }
import ./geometry { Grid, Point, Reach }
import ./units { Rate }

pub type Cell = unknown | known(rate: Rate, is_doubtful: Bool)

// Whether a cell says no more and no less than the links within reach of its center allow.
pub spec fn is_honest(cell: Cell, center: Point, reach: Reach, readings: [Reading]) -> Bool {
  is_covered = any reading in readings { reading.path.is_near(center, reach) }
  has_rain = any reading in readings { reading.path.is_near(center, reach) and reading.rate > 0 }
  has_snow = any reading in readings { reading.path.is_near(center, reach) and reading.is_doubtful }
  match cell {
    :unknown => not is_covered
    :known(rate, is_doubtful) => is_covered and (rate == 0 or has_rain) and is_doubtful == has_snow
  }
}

// Returns the grid's rows, from south to north.
pub fn draw(grid: Grid, reach: Reach, readings: [Reading]) -> List<List<Cell>> {
  claim result.size == grid.rows
  claim every row in 0..grid.rows {
    result[row].size == grid.columns and every column in 0..grid.columns {
      is_honest(result[row][column], grid.center(row, column), reach, readings)
    }
  }

  reconciled = field.reconcile(grid, readings)
  List.filled_by(grid.rows, row => draw_row(reconciled, grid, row, reach, readings))
}

fn draw_row(
  reconciled: Field,
  grid: Grid,
  row: Size,
  reach: Reach,
  readings: [Reading],
) -> List<Cell> {
  require row < grid.rows
  claim result.size == grid.columns
  claim every column in 0..grid.columns {
    is_honest(result[column], grid.center(row, column), reach, readings)
  }

  y = grid.center(row, 0).y
  candidates = readings.filter(reading => reading.path.spans_y(y, reach))
  List.filled_by(
    grid.columns,
    column => draw_cell(reconciled, grid.center(row, column), reach, candidates),
  )
}

fn draw_cell(reconciled: Field, center: Point, reach: Reach, readings: [Reading]) -> Cell {
  claim is_honest(result, center, reach, readings)

  near = readings.filter(reading => reading.path.is_near(center, reach))
  if near.is_empty() { return :unknown }
  is_doubtful = near.any(reading => reading.is_doubtful)
  if near.all(reading => reading.rate == 0) { return :known(0, is_doubtful) }
  :known(reconciled.rate_at(center) else interpolate(reconciled, center, reach, near), is_doubtful)
}

// Averages the rates at the nearest point of each path. The weights are Franke and Little's, which
// fall almost to nothing at the edge of a link's reach, so that the edge leaves no seam.
fn interpolate(reconciled: Field, center: Point, reach: Reach, near: [Reading]) -> Rate {
  radius = 1.25 * F64(reach)
  var total = 0.0, total_weight = 0.0
  for reading in near {
    nearest = reading.path.nearest_point(center)
    distance = F64(nearest.squared_distance(center)).sqrt() + 1.0  // It mustn't be 0.
    weight = ((radius - distance) / distance).powi(2)
    total += weight * F64(reconciled.rate_along(reading.path, center))
    total_weight += weight
  }

  field.to_rate(total / total_weight)
}
