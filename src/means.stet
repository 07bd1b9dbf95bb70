// Averages the rain over many cells in one period.
import ./qualities { Quality }
import ./rain_map { Cell }
import ./units { MmPerHour }

pub type MeanRate = Decimal(3)

// An unknown cell is left out, and isn't counted as dry.
pub type Mean {
  pub readonly known_cells: Int = 0,
  rate_sum: MmPerHour = 0,
  is_doubtful: Bool = false,
  pub readonly cells: ProofOnly<List<Cell>> = proof_only([]),
}
  claim @known_cells == count_known(@cells)
  claim @rate_sum.units == sum_hundredths(@cells)
  claim @is_doubtful == has_doubt(@cells)

pub spec fn count_known(cells: [Cell]) -> Int { cells.count(cell => cell is not :unknown) }

spec fn sum_hundredths(cells: [Cell]) -> Int {
  cells.sum(cell => if cell is :known(rate, _) { rate.units } else { 0 })
}

pub spec fn has_doubt(cells: [Cell]) -> Bool {
  any cell in cells { cell is :known(_, true) }
}

pub fn Mean.new() -> Mean { Mean {} }

pub fn Mean.add(edit self, cells: [Cell]) {
  claim @cells == old @cells + cells

  for cell in cells {
    :known(rate, is_doubtful) = cell else continue
    @known_cells += 1
    @rate_sum += rate
    if is_doubtful { @is_doubtful = true }
  }

  @cells = proof_only(@cells + cells)
}

// The mean of the known cells, unless there are none.
pub fn Mean.rate(self) -> MeanRate? {
  spec count = count_known(@cells)
  claim (result is none) == (count == 0)

  // It's the nearest thousandth, and the even one in a tie.
  claim if result is some(mean) {
    twice_error = 2 * (mean.units * count - 10 * sum_hundredths(@cells))
    -count <= twice_error <= count and (-count < twice_error < count or mean.units % 2 == 0)
  }

  // It's never below the lowest of the cells' rates, nor above the highest.
  claim if result is some(mean) {
    (any cell in @cells { cell is :known(rate, _) and 10 * rate.units <= mean.units })
      and (any cell in @cells { cell is :known(rate, _) and 10 * rate.units >= mean.units })
  } by {
    sum_is_bounded(@cells, result?.units else 0)
  }

  if @known_cells == 0 { return none }
  MeanRate.units(@rate_sum.units * 10).div(@known_cells, :half_even)
}

proof fn sum_is_bounded(cells: [Cell], thousandths: Int) {
  claim (any cell in cells { cell is :known(rate, _) and 10 * rate.units <= thousandths })
    or 10 * sum_hundredths(cells) >= (thousandths + 1) * count_known(cells)
  claim (any cell in cells { cell is :known(rate, _) and 10 * rate.units >= thousandths })
    or 10 * sum_hundredths(cells) <= (thousandths - 1) * count_known(cells)

  if cells.size > 0 { sum_is_bounded(cells[..cells.size - 1], thousandths) }
}

// `size` is how many cells the mean was meant to cover.
pub fn Mean.quality(self, size: Int) -> Quality {
  claim (result is :unknown) == (count_known(@cells) == 0)
  claim (result is :doubtful) == has_doubt(@cells)
  claim (result is :good) == (not has_doubt(@cells) and count_known(@cells) >= max(size, 1))

  qualities.of(@known_cells, size, @is_doubtful)
}
