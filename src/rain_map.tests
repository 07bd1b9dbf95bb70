import ./samples { grid, path }
import ./units { LinkRate }

test "a link covers the cells within its reach, and no others" {
  rows = draw(grid, 3000, [Reading { path: path(5500, 5500, 9500, 5500), rate: 4 }])
  expect rows[5][each(2, 7, 12)] == :known(4, false) and rows[8][7] == :known(4, false)
  expect rows[5][each(1, 13)] == :unknown and rows[9][7] == :unknown
  expect rows[7][11] == :known(4, false) and rows[8][11] == :unknown
}

test "rain tapers off between a wet link and a dry one" {
  rows = draw(grid, 5000, [
    Reading { path: path(500, 500, 9500, 500), rate: 10 },
    Reading { path: path(500, 4500, 9500, 4500), rate: 0 },
  ])
  rates = rows[..10].filter_map(row => if row[5] is :known(rate, _) { rate } else { none })
  expect rates[0] == 10 and rates[2] == 5 and rates[4] == 0 and rates[9] == 0
  expect rates[0] > rates[1] > rates[2] > rates[3] > rates[4]
}

test "one cold link makes all that it reaches doubtful" {
  rows = draw(grid, 3000, [
    Reading { path: path(500, 500, 9500, 500), rate: 0, is_doubtful: true },
    Reading { path: path(500, 3500, 9500, 3500), rate: 0 },
  ])
  expect rows[3][5] == :known(0, true) and rows[4][5] == :known(0, false)
}

test "with no links, nothing is known" {
  expect draw(grid, 5000, []).all(row => row.all(cell => cell is :unknown))
}

type Near = Int where 0 <= it < 12_000

test "no cell has over four times the rain of the wettest link" (
  links: List<(Near, Near, Near, Near, LinkRate)>,
) {
  readings = links.map(((a, b, c, d, rate)) => Reading { path: path(a, b, c, d), rate })
  wettest = readings.map(reading => reading.rate).max() else 0
  for row in draw(Grid { ..grid, columns: 12, rows: 12 }, 2000, readings) {
    expect row.all(cell => if cell is :known(rate, _) { rate <= wettest * 4 } else { true })
  }
}

test "the faintest rain beside the heaviest still gives a map" {
  across = path(0, 0, 39_999, 39_999)
  others = List.filled(300, Reading { path: across, rate: each<LinkRate>(0, 300) })
  odd_one = Reading { path: across, rate: each<LinkRate>(0.01, 300) }
  expect draw(grid, 1000, others + [odd_one])[20][20] is :known(_, false)
}

test "snow on a cold link isn't passed on as good rain by a warm one in the same cells" {
  rows = draw(grid, 3000, [
    Reading { path: path(500, 5100, 9500, 5100), rate: 30, is_doubtful: true },
    Reading { path: path(500, 5900, 9500, 5900), rate: 0.5 },
  ])

  // Only the warm link reaches row 8.
  expect rows[7][5] == :known(15.25, true) and rows[8][5] == :known(0.5, false)
}

test "snow at a crossing doesn't draw the rain away from the rest of a warm link" {
  rows = draw(grid, 2000, [
    Reading { path: path(5500, 1000, 5500, 10_999), rate: 100, is_doubtful: true },
    Reading { path: path(1000, 5500, 10_999, 5500), rate: 2 },
  ])
  expect rows[5][10] == :known(2, false)
}

test "a cell that isn't doubtful is the same without the cold links" (
  links: List<(Near, Near, Near, Near, LinkRate, Bool)>,
) {
  small = Grid { ..grid, columns: 12, rows: 12 }
  readings = links.map(((a, b, c, d, rate, is_doubtful)) => Reading {
    path: path(a, b, c, d),
    rate,
    is_doubtful,
  })

  without_snow = draw(small, 2000, readings.filter(reading => not reading.is_doubtful))
  for row, cells in draw(small, 2000, readings) {
    for column, cell in cells {
      expect cell is :known(_, true) or cell == without_snow[row][column]
    }
  }
}
