const grid = Grid { west: -1000, south: 5000, cell_meters: 1000, columns: 3, rows: 2 }

test "a cell includes its western and southern edges" {
  expect grid.cell_at(Point { x: -1000, y: 5000 }) == 0
  expect grid.cell_at(Point { x: 1999, y: 6999 }) == 5
  expect grid.cell_at(Point { x: each(-1001, 2000), y: 5000 }) is none
  expect grid.cell_at(Point { x: 0, y: each(4999, 7000) }) is none
  expect grid.center(1, 1) == Point { x: 500, y: 6500 }
}

test "a cell's center is in that cell" (any_grid: Grid, number: Size) {
  cell = number % any_grid.size()
  expect any_grid.cell_at(any_grid.center(cell / any_grid.columns, cell % any_grid.columns)) == cell
}

type Near = Int where -3000 <= it <= 3000

test "a point is near a path if a walk along the path passes it" (
  ends: [Near; 4],
  x: Near,
  y: Near,
) {
  path = Segment { from: Point { x: ends[0], y: ends[1] }, to: Point { x: ends[2], y: ends[3] } }
  point = Point { x, y }
  steps = List.filled_by(1001, step => path.point_at(step, 1000).squared_distance(point))
  least = (steps.min() else panic("there are steps")).isqrt()

  // The walk takes steps of under 9 meters.
  expect path.is_near(point, max(least + 3, 250))
  if least >= 260 { expect not path.is_near(point, least - 10) }
  expect (path.nearest_point(point).squared_distance(point).isqrt() - least).abs() < 10
}

const whole = Bounds { west: -1000, south: 5000, east: 2000, north: 7000 }

test "a box may be as large as the grid, and no larger" {
  expect grid.covers(whole) and grid.block_in(whole)?.size() == 6
  expect not grid.covers(Bounds { ..whole, west: each(-1001, 2001) })
  expect not grid.covers(Bounds { ..whole, east: each(-1001, 2001) })
  expect not grid.covers(Bounds { ..whole, south: each(4999, 7001) })
  expect not grid.covers(Bounds { ..whole, north: each(4999, 7001) })
}

test "boxes that touch share no cell, and leave none out" {
  // A cell's true center is half a meter past the one that names it.
  odd = Grid { ..grid, cell_meters: 1001 }
  for (x, west_cells) in [(-1000, 0), (-500, 0), (-499, 2), (501, 2), (502, 4), (1503, 6)] {
    expect (odd.block_in(Bounds { ..whole, east: x })?.size() else 0) == west_cells
    expect (odd.block_in(Bounds { ..whole, west: x })?.size() else 0) == 6 - west_cells
  }
}

test "a box with swapped edges has no cells, even if both pairs are swapped" {
  (west, east) = each((2000, -1000), (500, 500))
  (south, north) = each((5000, 7000), (7000, 5000))
  expect grid.block_in(Bounds { west, south, east, north }) is none
}
