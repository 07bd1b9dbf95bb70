const grid = Grid { west: -1000, south: 5000, cell_meters: 1000, columns: 3, rows: 2 }

test "a cell includes its western and southern edges" {
  expect grid.cell_at(Point { x: -1000, y: 5000 }) == 0
  expect grid.cell_at(Point { x: 1999, y: 6999 }) == 5
  expect grid.cell_at(Point { x: each(-1001, 2000), y: 5000 }) is none
  expect grid.cell_at(Point { x: 0, y: each(4999, 7000) }) is none
  expect grid.center(1, 1) == Point { x: 500, y: 6500 }
}

test "a cell's center is in that cell" (any_grid: Grid, number: Size) {
  cell = number % any_grid.size()
  expect any_grid.cell_at(any_grid.center(cell / any_grid.columns, cell % any_grid.columns)) == cell
}

type Near = Int where -3000 <= it <= 3000

test "a point is near a path if a walk along the path passes it" (
  ends: [Near; 4],
  x: Near,
  y: Near,
) {
  path = Segment { from: Point { x: ends[0], y: ends[1] }, to: Point { x: ends[2], y: ends[3] } }
  point = Point { x, y }
  steps = List.filled_by(1001, step => path.point_at(step, 1000).squared_distance(point))
  least = (steps.min() else panic("there are steps")).isqrt()

  // The walk takes steps of under 9 meters.
  expect path.is_near(point, max(least + 3, 250))
  if least >= 260 { expect not path.is_near(point, least - 10) }
  expect (path.nearest_point(point).squared_distance(point).isqrt() - least).abs() < 10
}
