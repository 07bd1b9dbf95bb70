// The stored data, and the rules that every change to it has to follow.
import time { Timestamp }
import server/saved_state
import server/store
import ./archive { Archive }
import ./baseline { Baseline }
import ./gauges { Observation }
import ./geometry { Grid, Point, Segment }
import ./network { Link, Network }
import ./periods { Period, PeriodSeconds, Schedule }
import ./rain_map { Cell }
import ./reports { GaugeReport, GaugeTally, Growing, Message, Report, Slot, Tally }
import ./survey { Evidence, Finding }
import ./units { SenderName }

// After this long, the seasons may have moved a dry level so far that it would look like rain.
const max_silence = 24h * 30

// `finding` is for the period `heard`, which is the last one in which the link reported.
data LinkRecord { path: Segment, heard: Period, finding: Finding }

type LinkRecords = store.Table<SenderName, LinkRecord>

// A link's last `afresh_at` that took effect. It's kept apart from its record, which it outlives.
data FreshStart { asked_for: Timestamp }

type FreshStarts = store.Table<SenderName, FreshStart>

// The reports that are yet to be published, by their period and sender.
type Tallies<T: Copy + Owned> = store.Table<(Period, SenderName), T>

// What the saved maps and reports can't be understood without.
data Layout { grid: Grid, period_seconds: PeriodSeconds }

pub type State {
  layout: Layout? = none,
  keep_maps_for: Duration? = none,      // It's set at each start, so that the rules can see it.
  sealed: Period? = none,               // No report is taken for this period or an earlier one.
  pub readonly latest: Period? = none,  // the last period that was published
  tallies: Tallies<Tally> = store.Table(),
  gauge_tallies: Tallies<GaugeTally> = store.Table(),
  links: store.Table<SenderName, LinkRecord> = store.Table(),
  fresh_starts: store.Table<SenderName, FreshStart> = store.Table(),
  observations: store.Table<SenderName, Observation> = store.Table(),  // each gauge's last
  pub readonly archive: Archive = Archive(),
}

pub State is store.Tables

pub const database = saved_state.Database<State>.new()

pub State is saved_state.Stored {
  fn rules(before: State, after: State, edit tx: saved_state.Tx) {
    takes_no_late_reports = has_nothing_late(before, before.tallies, after.tallies)
      and has_nothing_late(before, before.gauge_tallies, after.gauge_tallies)
    kept_sealed = tx.keeps_rule("a sealed period takes no more reports", takes_no_late_reports)
    proved require kept_sealed

    stays_sealed = if before.sealed is some(sealed) { after.is_sealed(sealed) } else { true }
    kept_seal = tx.keeps_rule("a sealed period is never reopened", stays_sealed)
    proved require kept_seal

    loses_no_report = has_lost_nothing(before, after, before.tallies, after.tallies)
      and has_lost_nothing(before, after, before.gauge_tallies, after.gauge_tallies)
    kept_reports =
      tx.keeps_rule("a report counts once, and stays until it's published", loses_no_report)
    proved require kept_reports

    is_latest_real = after.latest == before.latest
      or (after.latest is some(period) and after.has_just_published(before, period))
    kept_latest = tx.keeps_rule("the latest period is one that was published", is_latest_real)
    proved require kept_latest

    remembers_starts = after.fresh_starts.all_changes(before.fresh_starts, (_, _, later) => {
      later is not none
        and after.latest is some(period)
        and after.has_just_published(before, period)
    })

    kept_starts =
      tx.keeps_rule("a fresh start is saved with a map, and isn't forgotten", remembers_starts)
    proved require kept_starts

    // These two rest on what the publisher read before its change, so they're only guarded.
    is_in_order = after.archive.all_added(before.archive, period => {
      before.is_sealed(period)
        and after.latest == period
        and if after.oldest_with_reports() is some(next) { next > period } else { true }
    })

    tx.guard_rule("periods are sealed and then published, oldest first", is_in_order)

    keeps_wet_levels = after.links.all_changes(before.links, (_, earlier, later) => {
      later?.finding.verdict is not some(:wet | :light)
        or later?.finding.baseline.dry_level == earlier?.finding.baseline.dry_level
    })

    tx.guard_rule("a wet or light link keeps its dry level", keeps_wet_levels)

    kept_maps =
      tx.keeps_rule("a published map never changes", after.archive.agrees_with(before.archive))
    proved require kept_maps

    cutoff = if before.latest is some(latest) and before.keep_maps_for is some(keep_for) {
      some(latest - keep_for)
    } else {
      none
    }

    kept_until_expiry = tx.keeps_rule(
      "a map stays until it's older than keep_days",
      after.archive.has_only_lost(before.archive, cutoff),
    )
    proved require kept_until_expiry
  }
}

// Whether no tally was written for a period that was already sealed.
fn has_nothing_late<T: Copy + Owned + Equal>(
  before: State,
  earlier: Tallies<T>,
  later: Tallies<T>,
) -> Bool {
  later.all_changes(
    earlier,
    ((period, _), _, tally) => tally is none or not before.is_sealed(period),
  )
}

// Whether each tally that changed has grown, or else went as its period was published.
fn has_lost_nothing<T: Growing + Copy + Owned + Equal>(
  before: State,
  after: State,
  earlier: Tallies<T>,
  later: Tallies<T>,
) -> Bool {
  later.all_changes(earlier, ((period, _), was, now) => {
    kept = was else return true
    if now is some(tally) {
      tally.has_grown_from(kept)
    } else {
      after.has_just_published(before, period)
    }
  })
}

fn State.has_just_published(self, before: State, period: Period) -> Bool {
  @archive.has(period) and not before.archive.has(period)
}

// Returns false if the data was saved with another grid or length of period.
pub fn State.adopt_settings(edit self, network: Network) -> Bool {
  claim if result { @keep_maps_for == network.keep_maps_for }

  layout = Layout { grid: network.grid, period_seconds: network.schedule.period_seconds }
  if @layout is none { @layout = layout }
  if @layout != layout { return false }
  @keep_maps_for = network.keep_maps_for
  true
}

// ## Reports

// What became of a report. Its sender is told the case's name.
pub type Receipt = ok | repeat | late | early

pub fn State.record(edit self, schedule: Schedule, message: Message, now: Moment) -> Receipt {
  spec own_key = (schedule.period_of(message.measured()), message.sender())
  spec own_slot = reports.slot_of(schedule, message.measured())
  spec of_link = (old @tallies).row(own_key)
  spec of_gauge = (old @gauge_tallies).row(own_key)
  spec is_open = not periods.is_too_early(message.measured(), now)
    and not schedule.is_over(own_key.0, now)
    and not (old self).is_sealed(own_key.0)
  spec is_repeat = match message {
    :from_link(_) => of_link is some(earlier) and earlier.slots.has(own_slot)
    :from_gauge(_) => of_gauge is some(earlier) and earlier.slots.has(own_slot)
  }

  // A report for an open period is taken, unless its slot already has one.
  claim (result is :ok) == (is_open and not is_repeat)
  claim (result is :repeat) == (is_open and is_repeat)

  // If it's taken it counts once, for its own sender and period. Otherwise it doesn't count at all.
  claim if result is :ok and message is :from_link(report) {
    @tallies.row(own_key) is some(after) and after.has_added(of_link, own_slot, report)
  } else {
    @tallies.row(own_key) == of_link
  }

  claim if result is :ok and message is :from_gauge(report) {
    @gauge_tallies.row(own_key) is some(after) and after.has_added(of_gauge, own_slot, report)
  } else {
    @gauge_tallies.row(own_key) == of_gauge
  }

  claim @tallies.differs_only_at(old @tallies, own_key)
  claim @gauge_tallies.differs_only_at(old @gauge_tallies, own_key)

  period = schedule.period_of(message.measured())
  if periods.is_too_early(message.measured(), now) { return :early }
  if schedule.is_over(period, now) or @is_sealed(period) { return :late }

  slot = reports.slot_of(schedule, message.measured())
  is_new = match message {
    :from_link(report) => add_level(edit @tallies, period, slot, report)
    :from_gauge(report) => add_rain(edit @gauge_tallies, period, slot, report)
  }

  if is_new { :ok } else { :repeat }
}

// Returns false if the slot already has a report, as does `add_rain`.
fn add_level(edit tallies: Tallies<Tally>, period: Period, slot: Slot, report: Report) -> Bool {
  var tally = tallies.get((period, report.link)) else {
    tallies.insert((period, report.link), Tally(slot, report))
    return true
  }

  if not tally.add(slot, report) { return false }
  tallies.put((period, report.link), tally)
  true
}

fn add_rain(
  edit tallies: Tallies<GaugeTally>,
  period: Period,
  slot: Slot,
  report: GaugeReport,
) -> Bool {
  var tally = tallies.get((period, report.gauge)) else GaugeTally()
  if not tally.add(slot, report.caught) { return false }
  tallies.put((period, report.gauge), tally)
  true
}

// ## Publishing

// This still holds if the clock is set back.
fn State.is_sealed(self, period: Period) -> Bool { @sealed is some(sealed) and period <= sealed }

fn State.oldest_with_reports(self) -> Period? {
  oldest_keys = @tallies.all().limit(1).keys() + @gauge_tallies.all().limit(1).keys()
  oldest_keys.map(key => key.0).min()
}

// The oldest period that has reports, if it's ready to be published.
pub fn State.due_period(self, schedule: Schedule, now: Moment) -> Period? {
  period = try @oldest_with_reports()
  if schedule.is_over(period, now) or @is_sealed(period) { period } else { none }
}

fn State.seal(edit self, period: Period) { @sealed = max(period, @sealed else period) }

pub fn State.seal_due_period(edit self, schedule: Schedule, now: Moment) -> Period? {
  period = try @due_period(schedule, now)
  @seal(period)
  period
}

// A link that has moved, or has been silent for long, starts afresh.
fn State.record_of(self, link: Link, period: Period) -> LinkRecord? {
  record = try @links.get(link.name)
  if record.path == link.path() and period - record.heard <= max_silence { record } else { none }
}

// What was found for a link in `period`, which has to be no earlier than the latest.
pub fn State.finding(self, link: Link, period: Period) -> Finding {
  // A link carries on from its last finding, unless it has moved or been silent for over 30 days.
  claim if @links.row(link.name) is some(last)
      and last.path == link.path()
      and period - last.heard <= 24h * 30 {
    result.baseline == last.finding.baseline
      and if last.heard == period {
        result == last.finding
      } else {
        result.rate is none and result.verdict is :silent
      }
  } else {
    result.baseline == Baseline() and result.rate is none and result.verdict is :silent
  }

  record = @record_of(link, period) else return survey.unheard()
  if record.heard == period { return record.finding }
  Finding { ..survey.unheard(), baseline: record.finding.baseline }
}

// What a gauge shows in `period`, which has to be no earlier than the latest.
pub fn State.observation(self, network: Network, gauge: SenderName, period: Period) -> Observation {
  // Until it's published, it follows from the gauge's last one and its own reports in that period.
  claim if @observations.row(gauge)?.period != period {
    amount = @gauge_tallies.row((period, gauge))?.amount
    result == gauges.observe(network, @observations.row(gauge), period, amount)
  }

  last = @observations.get(gauge)
  if last is some(published) and published.period == period { return published }
  gauges.observe(network, last, period, @gauge_tallies.get((period, gauge))?.amount)
}

// Whether a link's `afresh_at` has come by the start of `period`, and is yet to take effect.
spec fn is_owed(starts: FreshStarts, link: Link, period: Period) -> Bool {
  link.afresh_at is some(time)
    and Timestamp.of(period) >= time
    and starts.row(link.name) != FreshStart { asked_for: time }
}

fn due_fresh_start(starts: FreshStarts, link: Link, period: Period) -> FreshStart? {
  start = FreshStart { asked_for: try link.afresh_at }
  is_due = start.asked_for <= Timestamp.of(period) and starts.get(link.name) != start
  if is_due { start } else { none }
}

// The places of the gauges that are raining.
fn State.raining_places(self, network: Network, period: Period) -> List<Point> {
  network.gauges
    .filter(gauge => @observation(network, gauge.name, period).status is :raining)
    .map(gauge => gauge.at)
}

pub fn State.evidence(self, network: Network, period: Period) -> List<Evidence> {
  claim result.size == network.links.size

  // Each link is judged by its own baseline, or a new one if it starts afresh, and by its own
  // reports in that period.
  claim every position, link in network.links {
    seen = result[position]
    baseline = if is_owed(@fresh_starts, link, period) {
      Baseline()
    } else {
      @finding(link, period).baseline
    }

    seen.baseline == baseline and match @tallies.row((period, link.name)) {
      none => seen.level is none and seen.temperature is none
      some(tally) =>
        seen.level is some(level) and tally.has_mean(level) and seen.temperature == tally.coldest
    }
  }

  // This is all that it's told of the gauges, so one that isn't raining changes nothing.
  claim every position, link in network.links {
    result[position].is_under_gauge == any gauge in network.gauges {
      @observation(network, gauge.name, period).status is :raining
        and gauge.at.is_within(network.gauge_meters, link.path().middle())
    }
  }

  raining = @raining_places(network, period)
  network.links.map(link => {
    middle = link.path().middle()
    tally = @tallies.get((period, link.name))
    is_afresh = due_fresh_start(@fresh_starts, link, period) is not none
    Evidence {
      baseline: if is_afresh { Baseline() } else { @finding(link, period).baseline },
      level: tally?.mean_level(),
      temperature: tally?.coldest,
      is_under_gauge: raining.any(place => place.is_within(network.gauge_meters, middle)),
    }
  })
}

// Whether a link's record has this finding, or is as it was if the link was silent.
spec fn is_saved(
  links: LinkRecords,
  before: LinkRecords,
  link: Link,
  period: Period,
  finding: Finding,
) -> Bool {
  if finding.verdict is :silent { return links.row(link.name) == before.row(link.name) }
  links.row(link.name) == LinkRecord { path: link.path(), heard: period, finding }
}

fn save_findings(edit links: LinkRecords, network: Network, period: Period, findings: [Finding]) {
  require findings.size == network.links.size
  claim every position, link in network.links {
    is_saved(links, old links, link, period, findings[position])
  }

  for position, link in network.links {
    finding = findings[position]
    if finding.verdict is :silent { continue }
    links.put(link.name, LinkRecord { path: link.path(), heard: period, finding })
  }
}

// Whether a link's `afresh_at` has been noted if it was owed. Otherwise its last one has to stand.
spec fn is_noted(starts: FreshStarts, before: FreshStarts, link: Link, period: Period) -> Bool {
  if not is_owed(before, link, period) { return starts.row(link.name) == before.row(link.name) }
  starts.row(link.name)?.asked_for == link.afresh_at
}

// This covers silent links too, whose findings aren't saved.
fn start_afresh(
  edit links: LinkRecords,
  edit starts: FreshStarts,
  network: Network,
  period: Period,
) {
  claim every link in network.links {
    is_noted(starts, old starts, link, period)
      and links.row(link.name)
        == if is_owed(old starts, link, period) { none } else { (old links).row(link.name) }
  }

  claim every name: SenderName {
    (old starts).row(name) is none or starts.row(name) is not none
  }

  for done, link in network.links {
    invariant every position, other in network.links {
      if position < done and is_owed(old starts, other, period) {
        links.row(other.name) is none and starts.row(other.name)?.asked_for == other.afresh_at
      } else {
        links.row(other.name) == (old links).row(other.name)
          and starts.row(other.name) == (old starts).row(other.name)
      }
    }

    start = due_fresh_start(starts, link, period) else continue
    links.remove(link.name)
    starts.put(link.name, start)
  }
}

fn save_observations(
  edit observations: store.Table<SenderName, Observation>,
  network: Network,
  observed: [Observation],
) {
  require observed.size == network.gauges.size
  claim every position, gauge in network.gauges {
    observations.row(gauge.name) == observed[position]
  }

  for position, gauge in network.gauges { observations.put(gauge.name, observed[position]) }
}

pub fn State.publish(
  edit self,
  network: Network,
  period: Period,
  findings: [Finding],
  map: [List<Cell>],
) {
  require findings.size == network.links.size
  claim every position, link in network.links {
    if is_owed(old @fresh_starts, link, period) and findings[position].verdict is :silent {
      @links.row(link.name) is none
    } else {
      is_saved(@links, old @links, link, period, findings[position])
    }
  }

  // **A link starts afresh once.** That's noted in the same change as the map that it first
  // affects.
  claim every link in network.links { is_noted(@fresh_starts, old @fresh_starts, link, period) }
  claim every name: SenderName {
    (old @fresh_starts).row(name) is none or @fresh_starts.row(name) is not none
  }

  claim every link in network.links {
    if is_owed(old @fresh_starts, link, period) {
      every later: Period { not is_owed(@fresh_starts, link, later) }
    }
  }

  // A gauge's reports go into its observation in the same change that drops them.
  claim every gauge in network.gauges {
    @observations.row(gauge.name) == (old self).observation(network, gauge.name, period)
  }

  claim @archive.has_only_gained(old @archive, period)
  claim every row, cells in map { @archive.saved_row(row, period) == cells }
  claim @latest == period and @sealed == old @sealed
  claim every key: (Period, SenderName) {
    @tallies.row(key) == if key.0 == period { none } else { (old @tallies).row(key) }
  }

  claim every key: (Period, SenderName) {
    @gauge_tallies.row(key) == if key.0 == period { none } else { (old @gauge_tallies).row(key) }
  }

  observed = network.gauges.map(gauge => @observation(network, gauge.name, period))
  save_observations(edit @observations, network, observed)
  start_afresh(edit @links, edit @fresh_starts, network, period)
  save_findings(edit @links, network, period, findings)
  _ = @tallies.remove_range(:under(period))
  _ = @gauge_tallies.remove_range(:under(period))
  @archive.add(period, map)
  @latest = period
}

// Maps from before this have expired. Age is measured from the latest map and not by the clock, so
// that a clock that jumps ahead can't erase the archive.
pub fn State.first_kept(self) -> Period? { (try @latest) - (try @keep_maps_for) }

// Spares the maps from `first_needed` on. Returns whether there was another.
pub fn State.remove_expired_map(edit self, first_needed: Period) -> Bool {
  @archive.remove_oldest(min(first_needed, @first_kept() else return false))
}
