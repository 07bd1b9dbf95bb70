import ./units { Rate }

fn mean_of(cells: [Cell]) -> Mean {
  var mean = Mean()
  mean.add(cells)
  mean
}

fn rate_of(rates: [Rate]) -> MeanRate? {
  mean_of(rates.map(rate => Cell.known(rate, false))).rate()
}

test "a mean is rounded once, with ties to even" {
  expect rate_of([2, 4, 0, 10.01]) == 4.002 and rate_of([2, 4, 0, 10.03]) == 4.008
  expect rate_of([0.01, 0, 0]) == 0.003 and rate_of([0.02, 0, 0]) == 0.007

  // This is 0.00149..., which would be 0.002 by way of 0.0015.
  expect rate_of(List.filled(10, Rate(0.01)) + List.filled(57, Rate(0))) == 0.001
}

test "unknown cells are left out of a mean, and aren't taken for dry" {
  var mean = mean_of([:unknown])
  expect mean.rate() is none and mean.known_cells == 0 and mean.quality(1) == :unknown
  mean.add([:known(6, false), :known(0, false)])
  expect mean.rate() == 3 and mean.known_cells == 2 and mean.quality(3) == :partial
}

test "one doubtful cell makes a mean doubtful, even if it's dry and others are unknown" {
  expect mean_of([:known(6, false), :known(0, false)]).quality(2) == :good
  mean = mean_of([:known(6, false), :known(0, true), :unknown])
  expect mean.rate() == 3 and mean.quality(3) == :doubtful
}

test "the most cells at the highest rate have that mean" {
  expect rate_of(List.filled(1_000_000, Rate(1200))) == 1200
}
