// What links and gauges report, and how one period's reports add up.
import time
import server/store
import ./network { Network }
import ./periods { Schedule }
import ./units { Catch, Celsius, Level, SenderName, Rainfall }

pub data Report { link: SenderName, measured: Moment, level: Level, temperature: Celsius? = none }

// Reads `NAME TIME DBM`, which may be followed by `CELSIUS`.
pub fn parse(text: Str) -> Report? {
  words = text.words().list()
  [name, measured, level, ..] = words[..] else return none
  if words.size > 4 { return none }

  var report = Report {
    link: try SenderName.of(name),
    measured: try time.parse(measured),
    level: try units.read_level(level),
  }

  if words.get(3) is some(word) { report.temperature = try units.read_celsius(word) }
  report
}

pub data GaugeReport { gauge: SenderName, measured: Moment, caught: Catch }

// Reads `NAME TIME MM`.
fn parse_gauge(text: Str) -> GaugeReport? {
  [name, measured, caught] = text.words().list()[..] else return none
  GaugeReport {
    gauge: try SenderName.of(name),
    measured: try time.parse(measured),
    caught: try units.read_catch(caught),
  }
}

pub type Message = from_link(Report) | from_gauge(GaugeReport)

pub fn Message.sender(self) -> SenderName {
  match self {
    :from_link(report) => report.link
    :from_gauge(report) => report.gauge
  }
}

pub fn Message.measured(self) -> Moment {
  match self {
    :from_link(report) => report.measured
    :from_gauge(report) => report.measured
  }
}

// The two kinds of report look alike, so it's the name that says which this is. It's none if the
// network has no such name.
pub fn parse_message(text: Str, network: Network) -> Message? {
  match try network.kind_of(try text.words().first()) {
    :link => :from_link(try parse(text))
    :gauge => :from_gauge(try parse_gauge(text))
  }
}

// A period is cut into slots, and a sender's first report in each slot is the one that counts. So a
// datagram that's duplicated or replayed adds nothing, and a tally stays small.
const slot_count = 60
pub type Slot = Int where 0 <= it < slot_count

pub fn slot_of(schedule: Schedule, measured: Moment) -> Slot {
  elapsed = measured - schedule.period_of(measured)
  elapsed.micros() * slot_count / schedule.length().micros()
}

// What one sender's reports in one period add up to.
pub trait Growing {
  // Whether this has all of the reports in `before`, and more.
  has_grown_from(self, before: Self) -> Bool
}

fn has_more_slots(slots: [Slot], before: [Slot]) -> Bool {
  slots.size > before.size and slots[..before.size] == before
}

// One link's reports in one period. There's always at least one.
pub type Tally {
  pub readonly slots: List<Slot>,
  level_sum: units.Decibels,
  pub readonly coldest: Celsius?,
}

pub Tally is store.Row

pub Tally is Growing {
  fn has_grown_from(self, before: Tally) -> Bool { has_more_slots(@slots, before.slots) }
}

// Whether this is the tally from `before` with just this report added.
pub spec fn Tally.has_added(self, before: Tally?, slot: Slot, report: Report) -> Bool {
  earlier = before
    else return @slots == [slot] and @level_sum == report.level and @coldest == report.temperature

  @slots == earlier.slots + [slot]
    and @level_sum == earlier.level_sum + report.level
    and (@coldest == earlier.coldest or @coldest == report.temperature)
    and is_as_cold(@coldest, earlier.coldest)
    and is_as_cold(@coldest, report.temperature)
}

spec fn is_as_cold(kept: Celsius?, reported: Celsius?) -> Bool {
  temperature = reported else return true
  kept is some(coldest) and coldest <= temperature
}

// Whether `level` is the mean of the reports, to the nearest millionth of a decibel.
pub spec fn Tally.has_mean(self, level: Level) -> Bool {
  -@slots.size <= 2 * (level.units * @slots.size - @level_sum.units) <= @slots.size
}

pub fn Tally.new(slot: Slot, report: Report) -> Tally {
  claim result.has_added(none, slot, report)

  Tally { slots: [slot], level_sum: report.level, coldest: report.temperature }
}

// Returns false if the slot already has a report.
pub fn Tally.add(edit self, slot: Slot, report: Report) -> Bool {
  claim result == not (old @slots).has(slot)
  claim @slots.has(slot)
  claim if not result { identical(self, old self) }
  claim if result { @has_added(old self, slot, report) }

  if @slots.has(slot) { return false }
  @slots.push(slot)
  @level_sum += report.level
  if report.temperature is some(temperature) {
    @coldest = min(temperature, @coldest else temperature)
  }

  true
}

pub fn Tally.mean_level(self) -> Level {
  claim @has_mean(result)

  @level_sum.div(@slots.size, :half_even)
}

// One gauge's reports in one period.
pub type GaugeTally { pub readonly slots: List<Slot> = [], pub readonly amount: Rainfall = 0 }

pub GaugeTally is store.Row

pub GaugeTally is Growing {
  fn has_grown_from(self, before: GaugeTally) -> Bool {
    has_more_slots(@slots, before.slots) and @amount >= before.amount
  }
}

// Whether this is the tally from `before` with just this report added.
pub spec fn GaugeTally.has_added(
  self,
  before: GaugeTally?,
  slot: Slot,
  report: GaugeReport,
) -> Bool {
  @slots == (before?.slots else []) + [slot] and @amount == (before?.amount else 0) + report.caught
}

pub fn GaugeTally.new() -> GaugeTally { GaugeTally {} }

// Returns false if the slot already has a report.
pub fn GaugeTally.add(edit self, slot: Slot, caught: Catch) -> Bool {
  if @slots.has(slot) { return false }
  @slots.push(slot)
  @amount += caught
  true
}
