// Adds up one cell's rain over many periods.
import ./periods { PeriodSeconds }
import ./qualities { Quality }
import ./rain_map { Cell }
import ./units { MmPerHour }

pub type Millimeters = Decimal(3)

// The sums are of rates, and only become a depth at the end, so that it's rounded just once.
pub type Total {
  pub readonly known_periods: Int = 0,
  pub readonly doubtful_periods: Int = 0,
  pub readonly rate_sum: MmPerHour = 0,
  pub readonly doubtful_rate_sum: MmPerHour = 0,
}
  claim 0 <= @doubtful_rate_sum <= @rate_sum
  claim 0 <= @doubtful_periods <= @known_periods

pub fn Total.new() -> Total { Total {} }

pub fn Total.add(edit self, cell: Cell) {
  // An unknown period isn't counted as a dry one.
  claim if cell is :unknown { self == old self }
  claim if cell is :known(rate, _) {
    @rate_sum == old @rate_sum + rate and @known_periods == old @known_periods + 1
  }

  // A total is doubtful from the first snowy period on, even if that added no rain.
  claim (@doubtful_periods > 0) == (old @doubtful_periods > 0 or cell is :known(_, true))

  claim if cell is :known(rate, true) {
    @doubtful_rate_sum == old @doubtful_rate_sum + rate
      and @doubtful_periods == old @doubtful_periods + 1
  } else {
    @doubtful_rate_sum == old @doubtful_rate_sum and @doubtful_periods == old @doubtful_periods
  }

  :known(rate, is_doubtful) = cell else return
  @known_periods += 1
  @rate_sum += rate
  if is_doubtful {
    @doubtful_periods += 1
    @doubtful_rate_sum += rate
  }
}

// `periods` is how many the total was meant to cover.
pub fn Total.quality(self, periods: Int) -> Quality {
  claim (result is :doubtful) == (@doubtful_periods > 0)
  claim (result is :unknown) == (@known_periods == 0)
  claim if result is :good { @known_periods >= periods }

  qualities.of(@known_periods, periods, @doubtful_periods > 0)
}

pub fn depth(rate_sum: MmPerHour, period_seconds: PeriodSeconds) -> Millimeters {
  claim if rate_sum >= 0 { result >= 0 }

  // It's the nearest thousandth of a millimeter.
  claim -1800 <= result.units * 3600 - rate_sum.units * 10 * period_seconds <= 1800

  Millimeters.units(rate_sum.units * 10 * period_seconds).div(3600, :half_even)
}

test "a total keeps its doubtful part apart" {
  var total = Total()
  expect total.quality(1) == :unknown
  total.add(:known(12, false))
  total.add(:unknown)
  expect total.quality(1) == :good and total.quality(2) == :partial
  total.add(:known(6, true))
  expect total.quality(3) == :doubtful
  expect depth(total.rate_sum, 300) == 1.5 and depth(total.doubtful_rate_sum, 300) == 0.5
}

test "drizzle isn't rounded away" {
  var total = Total()
  for _ in 0..600 { total.add(:known(0.01, false)) }
  expect depth(total.rate_sum, 60) == 0.1
}
