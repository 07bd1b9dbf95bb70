// Time is cut into periods of equal length, and each period gets one map.

// A period is named by the moment at which it begins.
pub type Period = Moment

pub type PeriodSeconds = Int where 1 <= it <= 3600 and 3600 % it == 0, "must divide an hour evenly"

// How far a link's clock may be ahead of the collector's.
const max_clock_lead = 60s

// `grace` is how long a period stays open after its end, for reports that are still on their way.
pub data Schedule { period_seconds: PeriodSeconds, grace: Duration }

pub fn Schedule.length(self) -> Duration { Duration.from_seconds(@period_seconds) }

pub fn Schedule.period_of(self, moment: Moment) -> Period { moment.round_down(@length()) }

pub fn Schedule.end_of(self, period: Period) -> Moment { period + @length() }

pub fn Schedule.is_over(self, period: Period, now: Moment) -> Bool {
  now >= @end_of(period) + @grace
}

// The first moment after `now` at which a period is over.
pub fn Schedule.next_closing(self, now: Moment) -> Moment {
  @end_of(@period_of(now - @grace)) + @grace
}

pub fn is_too_early(measured: Moment, now: Moment) -> Bool { measured > now + max_clock_lead }

test "a period includes its first moment, and stays open until its grace has passed" {
  schedule = Schedule { period_seconds: 300, grace: 30s }
  period = Moment.from_seconds(600)
  expect schedule.period_of(period) == period
  expect schedule.period_of(period + 299s) == period
  expect schedule.period_of(period + 300s) == schedule.end_of(period)
  expect not schedule.is_over(period, period + 329s)
  expect schedule.is_over(period, period + 330s)
  expect schedule.next_closing(period + 329s) == period + 330s
  expect schedule.next_closing(period + 330s) == period + 630s
}

test "a link's clock may be a minute ahead, and no more" {
  now = Moment.from_seconds(600)
  expect not is_too_early(now + 60s, now) and is_too_early(now + 60s + 1us, now)
}
