const grid = Grid { west: -1000, south: 5000, cell_meters: 1000, columns: 3, rows: 2 }

test "a cell includes its western and southern edges" {
  expect grid.cell_at(Point { x: -1000, y: 5000 }) == 0
  expect grid.cell_at(Point { x: 1999, y: 6999 }) == 5
  expect grid.cell_at(Point { x: each(-1001, 2000), y: 5000 }) is none
  expect grid.cell_at(Point { x: 0, y: each(4999, 7000) }) is none
  expect grid.center(4) == Point { x: 500, y: 6500 }
}

test "a cell's center is in that cell" (any_grid: Grid, number: Size) {
  cell = number % any_grid.size()
  expect any_grid.cell_at(any_grid.center(cell)) == cell
}
