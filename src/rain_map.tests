import ./samples { grid, path }
import ./units { LinkRate }

test "a link covers the cells within its reach, and no others" {
  rows = draw(grid, 3000, [Reading { path: path(5500, 5500, 9500, 5500), rate: 4 }])
  expect rows[5][each(2, 7, 12)] == :known(4, false) and rows[8][7] == :known(4, false)
  expect rows[5][each(1, 13)] == :unknown and rows[9][7] == :unknown
  expect rows[7][11] == :known(4, false) and rows[8][11] == :unknown
}

test "rain tapers off between a wet link and a dry one" {
  rows = draw(grid, 5000, [
    Reading { path: path(500, 500, 9500, 500), rate: 10 },
    Reading { path: path(500, 4500, 9500, 4500), rate: 0 },
  ])
  rates = rows[..10].filter_map(row => if row[5] is :known(rate, _) { rate } else { none })
  expect rates[0] == 10 and rates[2] == 5 and rates[4] == 0 and rates[9] == 0
  expect rates[0] > rates[1] > rates[2] > rates[3] > rates[4]
}

test "one cold link makes all that it reaches doubtful" {
  rows = draw(grid, 3000, [
    Reading { path: path(500, 500, 9500, 500), rate: 0, is_doubtful: true },
    Reading { path: path(500, 3500, 9500, 3500), rate: 0 },
  ])
  expect rows[3][5] == :known(0, true) and rows[4][5] == :known(0, false)
}

test "with no links, nothing is known" {
  expect draw(grid, 5000, []).all(row => row.all(cell => cell is :unknown))
}

type Near = Int where 0 <= it < 12_000

test "no cell has over four times the rain of the wettest link" (
  links: List<(Near, Near, Near, Near, LinkRate)>,
) {
  readings = links.map(((a, b, c, d, rate)) => Reading { path: path(a, b, c, d), rate })
  wettest = readings.map(reading => reading.rate).max() else 0
  for row in draw(Grid { ..grid, columns: 12, rows: 12 }, 2000, readings) {
    expect row.all(cell => if cell is :known(rate, _) { rate <= wettest * 4 } else { true })
  }
}

test "the faintest rain beside the heaviest still gives a map" {
  across = path(0, 0, 39_999, 39_999)
  others = List.filled(300, Reading { path: across, rate: each<LinkRate>(0, 300) })
  odd_one = Reading { path: across, rate: each<LinkRate>(0.01, 300) }
  expect draw(grid, 1000, others + [odd_one])[20][20] is :known(_, false)
}
