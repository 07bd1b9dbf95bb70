import ./units { MmPerHour }

type Step = Int where 0 <= it <= 5

fn at(step: Step) -> Period { Moment.from_seconds(300 * (step - 2)) }

test "totals and series agree with a plain list of maps" (
  maps: [[[Cell; 2]; 2]?; 5],
  from: Step,
  until: Step,
) {
  var archive = Archive()
  for step, saved in maps {
    if saved is some(map) { archive.add(at(step), map.map(cells => copy cells[..])) }
  }

  for row in 0..2 {
    for column, total in archive.row_totals(row, 2, at(from), at(until)) {
      series = archive.series(row, column, at(from), at(until))
      var rates = List<MmPerHour>(), doubtful = List<MmPerHour>()
      for step in from..until {
        cell = maps[step].map(map => map[row][column])
        expect series.get(at(step)) == cell
        :known(rate, is_doubtful) = (cell else :unknown) else continue
        rates.push(rate)
        if is_doubtful { doubtful.push(rate) }
      }

      expect total.known_periods == rates.size and total.doubtful_periods == doubtful.size
      expect total.rate_sum.units == rates.sum(rate => rate.units)
      expect total.doubtful_rate_sum.units == doubtful.sum(rate => rate.units)
    }
  }
}

test "removing the oldest map removes all of its rows, and none of the next one's" {
  var archive = Archive()
  for step in 0..2 { archive.add(at(step), List.filled(3, [:known(1, false)])) }
  expect archive.remove_oldest(at(5))
  row = each(0..3)
  expect archive.row(row, at(0)) is none and archive.row(row, at(1)) is not none
}
