import ./samples { link, path }

test "a loss is converted by the link's own coefficients" {
  // At 23 GHz, 10 mm/h takes 0.1286 × 10^1.0214 = 1.351 dB from each kilometer.
  real = Link { ..link("a", path(0, 0, 3000, 4000)), a: 0.1286, b: 1.0214 }
  expect rate(real, 6.755) == 10
  expect rate(Link { ..real, wet_antenna_db: 2 }, 8.755) == 10
  expect rate(Link { ..real, wet_antenna_db: 2 }, 1.9) == 0
}

test "a loss that no rain could cause gives no rate" {
  expect rate(link("a", path(0, 0, 1000, 0)), 30) == 300
  expect rate(link("a", path(0, 0, 1000, 0)), 30.01) is none
  expect rate(Link { ..link("a", path(0, 0, 1, 0)), a: 0.000001, b: 0.3 }, 250) is none
}

test "snow is ruled out only by a thermometer" {
  expect may_be_snow(2, [10], 2) and not may_be_snow(2.01, [-10], 2)
  expect may_be_snow(none, [10, 1], 2) and not may_be_snow(none, [10, 3], 2)
  expect may_be_snow(none, [], 2)
}
