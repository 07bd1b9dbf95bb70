import ./geometry
import ./samples { grid, path }

// Two paths of ten cells each, which cross in the cell at (5500, 5500).
const eastward = path(1000, 5500, 10_999, 5500)
const northward = path(5500, 1000, 5500, 10_999)

fn Field.at(self, x: geometry.Meters, y: geometry.Meters) -> Rate? { @rate_at(Point { x, y }) }

fn Field.mean_along(self, along: Segment) -> F64 {
  cells = sampled_cells(@grid, along)
  cells.sum(cell => F64(@rates[cell] else panic("a path's cells have rates"))) / F64(cells.size)
}

test "a link on its own is spread evenly along its path" {
  field = reconcile(grid, [Reading { path: eastward, rate: 7 }])
  expect field.at(each(1500, 5500, 10_500), 5500) == 7
  expect field.at(11_500, 5500) is none and field.at(5500, 6500) is none
}

test "a dry link pushes the rain out of a crossing, and none of it is lost" {
  field =
    reconcile(grid, [Reading { path: eastward, rate: 9 }, Reading { path: northward, rate: 0 }])
  expect field.at(5500, 5500) == 0 and field.at(5500, 1500) == 0
  expect field.at(1500, 5500) == 10
}

test "two wet links that cross both keep their means" {
  field =
    reconcile(grid, [Reading { path: eastward, rate: 20 }, Reading { path: northward, rate: 2 }])
  expect (field.mean_along(eastward) - 20.0).abs() < 0.01
  expect (field.mean_along(northward) - 2.0).abs() < 0.01
}

test "links on one path that disagree meet in the middle" {
  field =
    reconcile(grid, [Reading { path: eastward, rate: 6 }, Reading { path: eastward, rate: 2 }])
  expect field.at(1500, 5500) == 4
}

test "rain isn't piled into the one cell that no dry link crosses" {
  dry = Reading { path: path(2000, 5500, 10_999, 5500), rate: 0 }
  expect reconcile(grid, [Reading { path: eastward, rate: 5 }, dry]).at(1500, 5500) == 20
}

type Near = Int where 0 <= it < 8000

test "even rain stays even, however the paths cross" (
  paths: List<(Near, Near, Near, Near)>,
  rate: LinkRate,
) {
  field = reconcile(grid, paths.map(((a, b, c, d)) => Reading { path: path(a, b, c, d), rate }))
  expect field.rates.all(found => found is none or found == rate)
}
