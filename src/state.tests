import ./geometry { Meters }
import ./samples { gauge, link, long_and_short_links, network_of, path, settled_baseline }
import ./units { Level }
import ./wetness { Verdict }

const town = network_of([link("a", path(0, 0, 5000, 0))])
const first = Moment.epoch()

// The finding for a link whose dry level is `level`.
fn finding_at(level: Level) -> Finding {
  Finding { ..survey.unheard(), verdict: :dry, baseline: settled_baseline(level, town.tuning) }
}

fn after_one_period() -> State {
  var state = State {}
  state.seal(first)
  state.publish(town, first, [finding_at(-50)], [[:unknown]])
  state
}

// The name of the rule that this edit breaks, if there is one.
fn broken_rule(before: State, make_edit: fn(edit State)) -> Text? {
  var after = copy before, tx = saved_state.fake_tx("", first)
  make_edit(edit after)
  saved_state.run_rules(before, after, edit tx)
  (tx.broken_rule?.text()).map(line => copy Str(line))
}

fn is_allowed(make_edit: fn(edit State)) -> Bool {
  broken_rule(after_one_period(), make_edit) is none
}

test "a wet or light link's dry level can't be saved with another value" {
  level = each<Level>(-50, -51)
  finding = Finding { ..finding_at(level), verdict: each(Verdict.wet, Verdict.light) }
  var before = after_one_period()
  before.seal(first + 5m)
  expect broken_rule(before, state => state.publish(town, first + 5m, [finding], []))
    == if level == -50 { none } else { "a wet or light link keeps its dry level" }
}

test "a report can't be added to a sealed period" {
  period = each(first, first + 5m)
  tally = Tally(0, Report { link: "a", measured: period, level: -50 })
  expect is_allowed(state => state.tallies.put((period, "a"), tally)) == (period > first)
}

test "a period can't be reopened" {
  sealed = each<Period?>(none, first - 5m)
  expect broken_rule(after_one_period(), state => state.sealed = sealed)
    == "a sealed period is never reopened"
}

const second = first + 5m
const third = first + 10m

fn report_at(measured: Moment, level: Level) -> Report { Report { link: "a", measured, level } }

// The second and third periods have a report each.
fn with_reports() -> State {
  var state = after_one_period()
  for period in [second, third] {
    expect state.record(town.schedule, :from_link(report_at(period, -50)), period) == :ok
  }

  state
}

test "a report can't be dropped or replaced before it's published" {
  rule = "a report counts once, and stays until it's published"
  expect broken_rule(with_reports(), state => state.tallies.remove((second, "a"))) == rule
  replacement = Tally(each(0, 1), report_at(second, -60))
  expect broken_rule(with_reports(), state => state.tallies.put((second, "a"), replacement)) == rule
}

test "only the oldest period can be published, and only once it's sealed" {
  (sealed, published) = (each(first, second, third), each(second, third))
  var before = with_reports()
  before.seal(sealed)
  is_fair = published == second and sealed >= second
  expect broken_rule(before, state => state.publish(town, published, [finding_at(-50)], []))
    == if is_fair { none } else { "periods are sealed and then published, oldest first" }
}

test "a sealed period is still published if the clock has been set back" {
  var state = with_reports()
  expect state.seal_due_period(town.schedule, third + 29s) is none
  expect state.seal_due_period(town.schedule, third + 30s) == second
  expect state.due_period(town.schedule, first) == second
}

test "the latest period can't be moved ahead, which would expire the maps" {
  expect broken_rule(after_one_period(), state => state.latest = third)
    == "the latest period is one that was published"
}

test "a published map can't be replaced" {
  expect not is_allowed(state => {
    _ = state.archive.remove_oldest(first + 5m)
    state.archive.add(first, [[:known(1, false)]])
  })
}

test "a published map can't be given another row" {
  var before = State {}
  before.seal(first)
  before.publish(town, first, [finding_at(-50)], [])
  expect broken_rule(before, state => {
    _ = state.archive.remove_oldest(first + 5m)
    state.archive.add(first, [[:unknown]])
  }) == "a published map never changes"
}

const too_soon = "a map stays until it's older than keep_days"

// There are two maps, of which the first is this much older.
fn with_old_map(age: Duration, keep_maps_for: Duration?) -> State {
  var state = State { ..after_one_period(), keep_maps_for }
  state.seal(first + age)
  state.publish(town, first + age, [finding_at(-50)], [[:unknown]])
  state
}

test "a map can only be removed once it's older than keep_days" {
  (age, keep_for, is_expired) = each<(Duration, Duration?, Bool)>(
    (24h + 5m, 24h, true),
    (24h, 24h, false),
    (24h * 36_500, none, false),
  )
  var state = with_old_map(age, keep_for)
  expect broken_rule(state, after => { _ = after.archive.remove_oldest(first + 5m) })
    == if is_expired { none } else { too_soon }
  expect state.remove_expired_map(first + age) == is_expired
  expect state.archive.has(first) == not is_expired and state.archive.has(first + age)
  expect (state.archive.row(0, first) is none) == is_expired
}

test "a change can't shorten keep_days in order to remove a map" {
  expect broken_rule(with_old_map(48h, none), state => {
    state.keep_maps_for = 24h
    _ = state.remove_expired_map(first + 48h)
  }) == too_soon
}

test "a link that has moved starts afresh" {
  state = after_one_period()
  expect state.finding(town.links[0], first + 5m).baseline.dry_level == -50
  expect state.finding(link("a", path(0, 0, 6000, 0)), first + 5m).baseline.dry_level is none
}

fn tip_at(measured: Moment) -> GaugeReport { GaugeReport { gauge: "g", measured, caught: 0.1 } }

test "a gauge's report can't be added to a sealed period, dropped or replaced" {
  var before = after_one_period()
  expect before.record(town.schedule, :from_gauge(tip_at(first)), first) == :late
  expect before.record(town.schedule, :from_gauge(tip_at(second)), second) == :ok
  var other = GaugeTally()
  for slot in 0..each(1, 2) { expect other.add(slot, 0) }

  expect broken_rule(before, state => state.gauge_tallies.put((first, "g"), other))
    == "a sealed period takes no more reports"
  rule = "a report counts once, and stays until it's published"
  expect broken_rule(before, state => state.gauge_tallies.remove((second, "g"))) == rule
  expect broken_rule(before, state => state.gauge_tallies.put((second, "g"), other)) == rule
}

test "the oldest period is due first, whether a link or a gauge reported in it" {
  (of_link, of_gauge) = each((second, third), (third, second))
  var state = after_one_period()
  expect state.record(town.schedule, :from_link(report_at(of_link, -50)), of_link) == :ok
  expect state.record(town.schedule, :from_gauge(tip_at(of_gauge)), of_gauge) == :ok
  for period in [second, third] {
    expect state.seal_due_period(town.schedule, third + 1h) == period
    state.publish(town, period, [survey.unheard()], [])
  }

  expect state.due_period(town.schedule, third + 1h) is none
}

test "a link is under any raining gauge in range of its middle, whatever a nearer one says" {
  (y, is_in_range) = each((30_000, true), (30_001, false))
  network = network_of(town.links, [gauge("near", 2500, 0), gauge("g", 2500, Meters(y))])
  var state = State {}
  for report in [tip_at(first), GaugeReport { gauge: "near", measured: first, caught: 0 }] {
    expect state.record(network.schedule, :from_gauge(report), first) == :ok
  }

  expect state.evidence(network, first)[0].is_under_gauge == is_in_range
}

// ## Starting afresh

// The long link and its five neighbors, with the default settings. `next` is the coming period.
type Collector {
  state: State = State {},
  network: Network = network_of(long_and_short_links()),
  next: Period = first,
}

fn Collector.settled() -> Collector {
  var collector = Collector {}
  collector.hold([-50; 6], 7h)
  collector
}

// Changes the network file, so that just these links have an `afresh_at`.
fn Collector.ask_afresh(edit self, names: [Text], at: Moment) {
  @network = network_of(long_and_short_links().map(plain => {
    Link { ..plain, afresh_at: if names.has(plain.name) { Timestamp.of(at) } else { none } }
  }))
}

fn Collector.hold(edit self, levels: [Level?], duration: Duration = 5m) {
  until = @next + duration
  while @next < until {
    for position, link in @network.links {
      report = Report { link: link.name, measured: @next, level: levels[position] else continue }
      expect @state.record(@network.schedule, :from_link(report), @next) == :ok
    }

    @state.seal(@next)
    @state.publish(@network, @next, survey.judge(@network, @state.evidence(@network, @next)), [])
    @next += 5m
  }
}

fn Collector.findings(self) -> List<Finding> {
  @network.links.map(link => @state.finding(link, @next - 5m))
}

fn Collector.verdicts(self) -> List<Verdict> { @findings().map(finding => finding.verdict) }

fn Collector.dry_levels(self) -> List<Level?> {
  @findings().map(finding => finding.baseline.dry_level)
}

test "a new network that first read too strong settles once it starts afresh" {
  var collector = Collector {}
  collector.hold([-48; 6], 1h)
  collector.hold([-50; 6], 48h)
  expect collector.verdicts() == [:settling; 6] and collector.dry_levels() == [none; 6]

  collector.ask_afresh(["long", "a", "b", "c", "d", "e"], collector.next - 1h)
  collector.hold([-50; 6], 7h)
  expect collector.verdicts() == [:dry; 6] and collector.dry_levels() == [-50; 6]
}

test "links whose power was turned down start afresh in the first period from that time on" {
  turned_down: List<Level?> = [-50, -53, -53, -53, -50, -50]
  var collector = Collector.settled()
  collector.hold(turned_down, 24h)
  collector.ask_afresh(["a", "b", "c"], collector.next + 1s)
  collector.hold(turned_down)
  expect collector.findings().map(finding => finding.rate) == [0, 5.62, 5.62, 5.62, 0, 0]

  collector.hold(turned_down)
  expect collector.verdicts() == [:dry, :settling, :settling, :settling, :dry, :dry]
  expect collector.dry_levels() == [-50, none, none, none, -50, -50]
  collector.hold(turned_down, 7h)
  expect collector.verdicts() == [:dry; 6] and collector.dry_levels() == turned_down
}

test "starting afresh frees links that are wet beside a broken one" {
  var collector = Collector.settled()
  collector.hold([-60, -50, -50, -50, -50, -50], 1h)
  collector.hold([-70, -52, -52, -52, -52, -52], 24h)
  expect collector.verdicts() == [:settling, :wet, :wet, :wet, :wet, :wet]

  collector.ask_afresh(["a", "b", "c", "d", "e"], collector.next)

  // It takes one wait for the broken link to become faulty, and another for these to settle.
  for _ in 0..12 * 6 {
    for broken in [-60, -70] { collector.hold([Level(broken), -52, -52, -52, -52, -52]) }
  }

  expect collector.verdicts() == [:settling, :dry, :dry, :dry, :dry, :dry]
}

test "starting afresh frees a knocked antenna among neighbors that are dimmed for good" {
  levels: List<Level?> = [-58, -51, -51, -51, -50, -50]
  var collector = Collector.settled()
  collector.hold(levels, 24h)
  expect collector.dry_levels() == [-50; 6]
  collector.ask_afresh(["long", "a", "b", "c"], collector.next)
  collector.hold(levels, 7h)
  expect collector.dry_levels() == levels
}

test "a link that starts afresh in rain waits for it to end" {
  var collector = Collector.settled()
  collector.ask_afresh(["a"], collector.next)
  for _ in 0..12 * 12 {
    collector.hold([-66.21, -55.40, -55.40, -55.40, -55.40, -55.40])
    expect collector.verdicts() == [:wet, :settling, :wet, :wet, :wet, :wet]
    expect collector.dry_levels()[1] is none
  }

  collector.hold([-50; 6], 7h)
  expect collector.verdicts() == [:dry; 6] and collector.dry_levels() == [-50; 6]
}

test "a silent link starts afresh too, even if the time is taken out before it reports again" {
  var collector = Collector.settled()
  collector.ask_afresh(["a"], collector.next)
  expect collector.dry_levels()[1] == -50
  collector.hold([-50, none, -50, -50, -50, -50])
  expect collector.findings()[1] == survey.unheard()

  collector.ask_afresh([], first)
  collector.hold([-50; 6])
  expect collector.dry_levels() == [-50, none, -50, -50, -50, -50]
}

test "a time takes effect again only if it has been changed" {
  (change, at) = (each(0s, 1us, -1h), first + 2h)
  var collector = Collector.settled()
  collector.ask_afresh(["a"], at)
  collector.hold([-50; 6], 7h)
  collector.ask_afresh([], at)
  collector.hold([-50; 6])

  collector.ask_afresh(["a"], at + change)
  collector.hold([-50; 6])
  expect collector.verdicts()[1] == if change == 0s { :dry } else { :settling }
}

test "a fresh start can't be forgotten, or noted without a map" {
  var collector = Collector {}
  collector.ask_afresh(["a"], first)
  collector.hold([-50; 6])
  rule = "a fresh start is saved with a map, and isn't forgotten"
  expect broken_rule(collector.state, state => state.fresh_starts.remove("a")) == rule
  start = FreshStart { asked_for: Timestamp.of(first) }
  expect broken_rule(collector.state, state => state.fresh_starts.put("b", start)) == rule
}
