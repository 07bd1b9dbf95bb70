// These tests play out hours of weather over a few links, with the default settings.
import ./geometry { Meters }
import ./map_inputs { readings }
import ./rain_map
import ./samples { link, long_and_short_links, network_of, path }

const periods_per_hour = 12

// `under_gauge` has the positions of the links that are under a raining gauge.
type Town { network: Network, findings: List<Finding>, under_gauge: List<Int> = [] }

fn Town.of(links: [Link]) -> Town {
  Town { network: network_of(links), findings: List.filled(links.size, unheard()) }
}

// Five parallel links, which each lose 1 dB for each mm/h of rain.
fn Town.new() -> Town {
  Town.of(List.filled_by(5, i => link("link-{i}", path(0, i * 1000, 10_000, i * 1000))))
}

fn Town.settled() -> Town {
  var town = Town()
  town.hold([-50; 5], 6 * periods_per_hour)
  town
}

fn Town.hold(edit self, levels: [Level?], periods: Size = 1) {
  for _ in 0..periods {
    evidence = List.filled_by(levels.size, i => Evidence {
      baseline: @findings[i].baseline,
      level: levels[i],
      temperature: 10,
      is_under_gauge: @under_gauge.has(i),
    })

    @findings = judge(@network, evidence)
  }
}

fn Town.verdicts(self) -> List<Verdict> { @findings.map(finding => finding.verdict) }
fn Town.rates(self) -> List<LinkRate?> { @findings.map(finding => finding.rate) }
fn Town.dry_levels(self) -> List<Level?> { @findings.map(finding => finding.baseline.dry_level) }

test "nothing is known for the first six hours, and then shared fading is rain" {
  var town = Town()
  town.hold([-50; 5], 6 * periods_per_hour)
  expect town.rates() == [none, none, none, none, none]
  town.hold([-58, -55, -52, -50.5, -48.51])
  expect town.rates() == [8, 5, 2, 0.5, 0]
  town.hold([-58, -55, -52, -50.5, -47])
  expect town.rates() == [8, 5, 2, 0.5, none]
}

test "a week of unchanging rain doesn't move a dry level, even of a link that's clear" {
  var town = Town.settled()
  town.hold([-55, -55, -55, -51, -49], 7 * 24 * periods_per_hour)
  expect town.rates() == [5, 5, 5, 1, 0]
  expect town.dry_levels().all(level => level == -50)
}

test "rain that begins before the first dry level isn't learned" {
  var town = Town()
  town.hold([-50; 5], periods_per_hour)
  town.hold([-55; 5], 48 * periods_per_hour)
  expect town.dry_levels().all(level => level is none)
  town.hold([-50; 5], 7 * periods_per_hour)
  expect town.dry_levels().all(level => level == -50)
}

test "nor is it learned if it's light, and lasts for a week" {
  var town = Town()
  town.hold([-50; 5], 5 * periods_per_hour)
  town.hold([-52; 5], 7 * 24 * periods_per_hour)
  expect town.dry_levels().all(level => level is none)
  town.hold([-50; 5], 7 * periods_per_hour)
  expect town.dry_levels().all(level => level == -50)
}

test "one link's freak first reading doesn't stop it or its neighbors from settling" {
  var town = Town.of(long_and_short_links()[..each(2, 6)])
  count = town.findings.size
  town.hold(long_and_short(-30, -50)[..count])
  town.hold(List.filled(count, -50), 13 * periods_per_hour)
  expect town.dry_levels().all(level => level == -50)
}

test "a collector that starts in showers waits for them to end" {
  var town = Town()
  for _ in 0..24 {
    town.hold([-58, -56, -57, -59, -51], 6)
    town.hold([-54, -53, -53, -55, -50.5], 6)
  }

  expect town.dry_levels().all(level => level is none)
}

test "a dry level that was set in unvarying rain is put right afterward" {
  var town = Town()
  town.hold([-55; 5], 6 * periods_per_hour)
  town.hold([-50; 5], 6 * periods_per_hour)
  expect town.dry_levels().all(level => level == -50)
}

test "a knocked antenna adds nothing to the next rain, and gets a new dry level" {
  var town = Town.settled()
  town.hold([-70, -50, -50, -50, -50], periods_per_hour)
  expect town.rates() == [none, 0, 0, 0, 0]
  town.hold([-73, -53, -53, -53, -53])
  expect town.rates() == [none, 3, 3, 3, 3]
  town.hold([-70, -50, -50, -50, -50], 6 * periods_per_hour)
  town.hold([-73, -53, -53, -53, -53])
  expect town.rates() == [3, 3, 3, 3, 3]
}

test "a distrusted link that comes back stronger than before is trusted in the next rain" {
  var town = Town.settled()
  town.hold([-70, -50, -50, -50, -50], periods_per_hour)
  town.hold([-48, -50, -50, -50, -50], periods_per_hour)

  // It's raised, and so has no rate, but its vote confirms the only other fade.
  town.hold([-58, -58, -50, -50, none])
  expect town.rates() == [none, 8, 0, 0, none]
  town.hold([-50; 5])
  town.hold([-58; 5])
  expect town.rates() == [8, 8, 8, 8, 8]
}

test "a link and its return direction that fade together make no rain" {
  (there, back) = (link("there", path(0, 0, 10_000, 0)), link("back", path(10_030, 40, 0, 50)))
  var alone = Town.of([there, back])
  var watched = Town.of([there, back, link("other", path(0, 1000, 10_000, 1000))])
  alone.hold([-50; 2], 6 * periods_per_hour)
  watched.hold([-50; 3], 6 * periods_per_hour)

  alone.hold([-60, -60])
  watched.hold([-60, -60, -51])
  expect alone.rates() == [none, none] and watched.rates() == [none, none, 0]
}

type Noise = units.Decibels where -0.7 <= it <= 0.7

test "whatever one link does, it alone makes no rain" (steps: List<(Level, Noise, u8)>) {
  var town = Town.settled()
  for (level, noise, periods) in steps.first_items(8) {
    town.hold([level, noise - 50, noise - 50, -50, noise - 50], periods % 100)
    expect town.rates().all(rate => (rate else 0) == 0)
  }
}

// ## Rain that fades a long link, and only dims the short ones around it

// A level for the long link, and one for all five short ones.
fn long_and_short(long: Level?, short: Level?) -> List<Level?> { [long] + List.filled(5, short) }

fn Town.with_long_link() -> Town {
  var town = Town.of(long_and_short_links())
  town.hold([-50; 6], 7 * periods_per_hour)
  town
}

test "two days of steady light rain move no dry level" {
  var town = Town.with_long_link()
  for _ in 0..48 * periods_per_hour {
    town.hold(long_and_short(-53.93, -51.31))
    expect town.dry_levels() == long_and_short(-50, -50)
  }

  town.hold([-50; 6])
  expect town.findings.all(finding => finding.verdict is :dry)
  expect town.dry_levels() == long_and_short(-50, -50)
}

test "heavy rain that follows light rain is measured in full" {
  var town = Town.with_long_link()
  town.hold(long_and_short(-53.93, -51.31), 7 * periods_per_hour)
  town.hold(long_and_short(-66.21, -55.40))
  expect town.verdicts() == [:wet; 6]
  expect town.rates() == [10, 9.99, 9.99, 9.99, 9.99, 9.99]
  expect town.dry_levels() == long_and_short(-50, -50)
}

test "neighbors are dimmed from exactly a third of a fade" {
  var dimmed = Town.with_long_link(), almost = Town.with_long_link()
  dimmed.hold(long_and_short(-53.93, -50.50), 7 * periods_per_hour)
  expect dimmed.dry_levels() == long_and_short(-50, -50)
  almost.hold(long_and_short(-53.93, -50.49), 7 * periods_per_hour)
  expect almost.dry_levels()[0] == -53.93
}

test "it takes more than half of the neighbors to hold a dry level" {
  var three = Town.with_long_link(), two = Town.with_long_link()
  three.hold([-53.93, -51.31, -51.31, -51.31, -50, -50], 7 * periods_per_hour)
  expect three.dry_levels() == long_and_short(-50, -50)
  two.hold([-53.93, -51.31, -51.31, -50, -50, -50], 7 * periods_per_hour)
  expect two.dry_levels()[0] == -53.93
}

test "a neighbor that the same rain has faded still shows it once it's distrusted" {
  var town = Town.with_long_link()
  town.hold([-53.93, -53.93, -51.31, -51.31, -50, -50], 48 * periods_per_hour)
  expect town.dry_levels() == long_and_short(-50, -50)
}

test "two antennas that are knocked together among clear neighbors both get new dry levels" {
  var town = Town.with_long_link()
  town.hold([-58, -61, -50, -50, -50, -50], 7 * periods_per_hour)
  expect town.dry_levels() == [-58, -61, -50, -50, -50, -50]
}

test "dry levels still drift where every link is dimmed and none has faded" {
  var town = Town.with_long_link()
  town.hold([-50.60; 6], 10 * periods_per_hour)
  expect town.dry_levels() == long_and_short(-50.60, -50.60)
}

test "a link that's first heard in light rain waits for it to end" {
  var town = Town.of(long_and_short_links())
  town.hold(long_and_short(none, -50), 7 * periods_per_hour)
  town.hold(long_and_short(-53.93, -51.31), 7 * periods_per_hour)
  expect town.dry_levels()[0] is none
  town.hold([-50; 6], 7 * periods_per_hour)
  expect town.findings[0].verdict is :dry and town.dry_levels()[0] == -50
}

test "a new link that sinks among dimmed neighbors holds their levels, and learns none" {
  var town = Town.of(long_and_short_links())
  town.hold(long_and_short(none, -50), 7 * periods_per_hour)
  town.hold([-50; 6], 5 * periods_per_hour)
  town.hold(long_and_short(-53.93, -51.31), 7 * 24 * periods_per_hour)
  expect town.dry_levels() == long_and_short(none, -50)
  town.hold([-50; 6], 7 * periods_per_hour)
  expect town.dry_levels() == long_and_short(-50, -50)
}

type Fade = units.Decibels where 1.5 <= it <= 40
type Dimming = units.Decibels where 0.5 <= it < 1.5
type Change = units.Decibels where -10 <= it <= 10

// Hours of rain that fades the long link and dims three of the short ones. The other two do
// anything, and are silent if they have no change.
data Spell { long: Fade, dimmed: [Dimming; 3], others: [Change?; 2], periods: u8 }

test "no rain that a link and most of its neighbors show is learned" (spells: List<Spell>) {
  var town = Town.with_long_link()
  for spell in spells.first_items(6) {
    var levels: List<Level?> = [-50 - spell.long]
    for loss in spell.dimmed { levels.push(-50 - loss) }
    for change in spell.others { levels.push(change.map(decibels => decibels - 50)) }
    town.hold(levels, spell.periods)
    expect town.dry_levels() == long_and_short(-50, -50)
  }
}

// The same, but some of the three have faded too, so that they may be distrusted.
test "nor is it learned if it fades some of those neighbors" (spells: List<(Spell, [Fade?; 3])>) {
  var town = Town.with_long_link()
  for (spell, fades) in spells.first_items(6) {
    var levels: List<Level?> = [-50 - spell.long]
    for at, loss in spell.dimmed { levels.push(-50 - (fades[at] else loss)) }
    for change in spell.others { levels.push(change.map(decibels => decibels - 50)) }
    town.hold(levels, spell.periods)
    expect town.dry_levels() == long_and_short(-50, -50)
  }
}

// These fades are light, and so the soonest to be forgotten.
type LightFade = units.Decibels where 1.5 <= it <= 3

test "no fade that all the links share is learned, however soon after the start it comes" (
  dry_periods: u8,
  spells: List<([LightFade; 5], u8)>,
) {
  var town = Town()
  town.hold([-50; 5], 1 + Int(dry_periods))
  before = town.dry_levels()
  for (fades, periods) in spells.first_items(6) {
    town.hold(fades.map<Level?>(fade => -50 - fade), 2 * Int(periods))
    expect town.dry_levels() == before
  }
}

test "a knocked antenna's wait is paused by light rain, and restarted if its signal moves" {
  (in_rain, after_the_wait) = each<(Level, Level)>((-58, -58), (-61.93, -50))
  var town = Town.with_long_link()
  town.hold(long_and_short(-58, -50), 4 * periods_per_hour)
  town.hold(long_and_short(in_rain, -51.31), 24 * periods_per_hour)
  town.hold(long_and_short(-58, -50), 2 * periods_per_hour - 1)
  expect town.dry_levels() == long_and_short(-50, -50)
  town.hold(long_and_short(-58, -50))
  expect town.dry_levels() == long_and_short(after_the_wait, -50)
  town.hold(long_and_short(-58, -50), 4 * periods_per_hour)
  expect town.dry_levels() == long_and_short(-58, -50)
}

// ## A broken link, which never holds steady

// The first link reads -60 and -70 in alternate periods, and all the others read `others`.
fn Town.swing(edit self, others: Level, periods: Size) {
  for _ in 0..periods {
    broken: Level = if @findings[0].level == -60 { -70 } else { -60 }
    @hold(long_and_short(broken, others)[..@findings.size])
    expect not @verdicts().has(:wet)
  }
}

test "a broken link doesn't turn its neighbors' drift into rain" {
  var town = Town.of(long_and_short_links()[..4])
  town.hold([-50; 4], 7 * periods_per_hour)
  town.swing(-50, 8 * periods_per_hour)
  step: units.Decibels = 0.02
  for hour in 1..=100 { town.swing(-50 - step * hour, periods_per_hour) }
  expect town.verdicts() == [:settling, :dry, :dry, :dry]
  expect town.dry_levels() == [-50, -52, -52, -52]
}

test "a faulty link lets its neighbors drift, and shows light rain again once it has recovered" {
  var town = Town.with_long_link()
  town.swing(-50, 8 * periods_per_hour)
  town.swing(-50.60, 12 * periods_per_hour)
  expect town.dry_levels() == long_and_short(-50, -50.60)
  town.hold(long_and_short(-50, -50.60))
  expect town.verdicts()[0] == :dry
  town.hold(long_and_short(-53.93, -51.91), 48 * periods_per_hour)
  expect town.dry_levels() == long_and_short(-50, -50.60)
}

// It has from one to five neighbors. It reads -95 now and then, so it never settles.
test "whatever fades a broken link has, its neighbors drift again after one wait" (
  neighbors: u8,
  fades: List<Fade>,
) {
  count = 2 + Int(neighbors) % 5
  var town = Town.of(long_and_short_links()[..count])
  town.hold(List.filled(count, -50), 7 * periods_per_hour)

  cycle: List<Level> = [-95, -60] + fades.first_items(20).map<Level>(fade => -50 - fade)
  for period in 0..6 * periods_per_hour {
    town.hold(long_and_short(cycle[period % cycle.size], -50.4)[..count])
  }

  before = town.dry_levels()[1] else panic("it has settled")
  for period in 0..periods_per_hour {
    town.hold(long_and_short(cycle[period % cycle.size], -50.49)[..count])
  }

  expect town.dry_levels() == long_and_short(-50, before - 0.06)[..count]
}

test "a link is faulty after exactly one wait of dry weather, which silence and rain only pause" {
  var town = Town.of(long_and_short_links()[..4])
  town.hold([-50; 4], 7 * periods_per_hour)
  town.swing(-50, 3 * periods_per_hour)
  town.hold([none, -50, -50, -50], periods_per_hour)
  town.hold([-75, -55, -55, -55], periods_per_hour)
  town.swing(-50.2, 3 * periods_per_hour)
  expect town.dry_levels() == [-50, -50, -50, -50]
  town.swing(-50.2, 1)
  expect town.dry_levels() == [-50, -50.005, -50.005, -50.005]
}

test "a faulty link can still settle, and is then trusted" {
  var town = Town.with_long_link()
  town.swing(-50, 8 * periods_per_hour)
  town.hold(long_and_short(-65, -50), 6 * periods_per_hour)
  expect town.verdicts()[0] == :settling and town.dry_levels()[0] == -65
  town.hold(long_and_short(-68.93, -51.31), 24 * periods_per_hour)
  expect town.dry_levels() == long_and_short(-65, -50)
}

// README.md lists these.
test "a broken link that keeps coming back, or that breaks with another, never becomes faulty" {
  var flapping = Town.of(long_and_short_links()[..4])
  flapping.hold([-50; 4], 7 * periods_per_hour)
  var paired = copy flapping
  for _ in 0..4 {
    flapping.hold([-50; 4])
    flapping.swing(-50, 5 * periods_per_hour)
  }

  flapping.swing(-50.2, periods_per_hour)
  expect flapping.dry_levels() == [-50; 4]

  paired.hold([-60, -50, -50, -50], periods_per_hour)
  for period in 0..24 * periods_per_hour {
    broken: Level = if period % 2 == 0 { -60 } else { -70 }
    paired.hold([broken, broken, -50.2, -50.2])
  }

  expect paired.dry_levels() == [-50; 4]
}

test "light rain that keeps varying isn't taken for a fault" {
  var town = Town.with_long_link()
  for period in 0..48 * periods_per_hour {
    town.hold(long_and_short(if period % 2 == 0 { -53.93 } else { -55.93 }, -51.31))
    expect town.dry_levels() == long_and_short(-50, -50)
  }
}

// ## An antenna that's realigned, and so reads stronger

// The same as `long_and_short`, but with another level for the second link, which is named a.
fn with_a(a: Level?, long: Level, short: Level) -> List<Level?> {
  [long, a] + List.filled(4, short)
}

fn steady_rain(a: Level?) -> List<Level?> { with_a(a, -66.21, -55.40) }

fn Town.result_of_a(self) -> (Verdict, LinkRate?) { (@findings[1].verdict, @findings[1].rate) }

// The cell at (7500, 12500), which is on a's path.
fn Town.cell_under_a(self) -> rain_map.Cell {
  rain_map.draw(@network.grid, @network.reach, readings(@network, @findings))[12][7]
}

test "a realigned link leaves its cells to its neighbors in rain, until it has settled" {
  var town = Town.with_long_link()
  for _ in 0..2 * periods_per_hour {
    town.hold(with_a(-42, -50, -50))
    expect town.result_of_a() == (:dry, 0)
  }

  for _ in 0..periods_per_hour {
    town.hold(steady_rain(-47.40))
    expect town.result_of_a() == (:settling, none) and town.cell_under_a() == :known(9.99, false)
  }

  town.hold(with_a(-52.97, -82.90, -60.97))
  expect town.result_of_a() == (:settling, none) and town.cell_under_a() == :known(20, false)

  town.hold(with_a(-42, -50, -50), 7 * periods_per_hour)
  expect town.dry_levels()[1] == -42
  town.hold(steady_rain(-47.40))
  expect town.result_of_a() == (:wet, 9.99)
}

type Rise = units.Decibels where 1.5 <= it <= 30

// In each period the realigned link is silent, or loses what its neighbors do.
test "however far a link is realigned, it gives no rate in the rain that follows" (
  rise: Rise,
  rain: List<(Fade, Bool)>,
) {
  var town = Town.with_long_link()
  town.hold(with_a(rise - 50, -50, -50))
  for (fade, is_silent) in rain.first_items(20) {
    town.hold(
      with_a(if is_silent { none } else { Level(rise - 50 - fade) }, -50 - fade * 3, -50 - fade)
    )
    expect town.result_of_a() == (if is_silent { :silent } else { :settling }, none)
    expect town.dry_levels() == long_and_short(-50, -50)
  }
}

test "a link is raised by exactly a fade, until it comes back in dry weather" {
  // The smaller rise is drift, which lifts the dry level enough to add 0.01 mm/h.
  (level, in_first_rain) =
    each<(Level, (Verdict, LinkRate?))>((-48.50, (:settling, none)), (-48.51, (:wet, 10)))
  var town = Town.with_long_link()
  town.hold(with_a(level, -50, -50))
  town.hold(steady_rain(-55.40))
  expect town.result_of_a() == in_first_rain
  town.hold([-50; 6])
  town.hold(steady_rain(-55.40))
  expect town.result_of_a() == (:wet, 9.99)
}

test "a raised link is only kept off the map by a neighbor's fade while that one is trusted" {
  var town = Town.with_long_link()
  town.hold(with_a(-42, -60, -50), periods_per_hour)
  expect town.verdicts()[..2] == [:outvoted, :settling]
  town.hold(with_a(-42, -60, -50))
  expect town.verdicts()[..2] == [:settling, :dry]
}

test "a spell of strong signal on every link is mapped as dry" {
  var town = Town.with_long_link()
  town.hold([-45; 6], periods_per_hour)
  expect town.rates() == [0, 0, 0, 0, 0, 0]
}

// ## Under a raining gauge

const every_link: List<Int> = [0, 1, 2, 3, 4, 5]

test "no dry level is learned under a gauge, whatever the links read" (
  dry_periods: u8,
  spells: List<([Change?; 6], u8)>,
) {
  var town = Town.of(long_and_short_links())
  town.hold([-50; 6], dry_periods % 100)
  before = town.dry_levels()
  town.under_gauge = every_link
  for (changes, periods) in spells.first_items(6) {
    town.hold(changes.map(change => change.map<Level>(decibels => decibels - 50)), periods)
    expect town.dry_levels() == before
  }
}

test "a peak doesn't sink under a gauge" {
  var town = Town.of(long_and_short_links()[..1])
  town.hold([-48])
  town.under_gauge = every_link
  town.hold([-50], 48 * periods_per_hour)
  town.under_gauge = []
  town.hold([-50], 7 * periods_per_hour)
  expect town.dry_levels() == [none]
}

test "a gauge pauses a knocked antenna's wait, which still restarts for the usual reasons" {
  (in_rain, around, after_the_wait) =
    each<(Level, Level, Level)>((-58, -50, -58), (-60, -50, -50), (-58, -52, -50))
  var town = Town.with_long_link()
  town.hold(long_and_short(-58, -50), 4 * periods_per_hour)
  town.under_gauge = every_link
  town.hold(long_and_short(in_rain, around), 24 * periods_per_hour)
  town.under_gauge = []
  town.hold(long_and_short(-58, -50), 2 * periods_per_hour - 1)
  expect town.dry_levels() == long_and_short(-50, -50)
  town.hold(long_and_short(-58, -50))
  expect town.dry_levels() == long_and_short(after_the_wait, -50)
}

// The long link and its neighbors have settled, and a gauge then starts raining over them all.
fn Town.gauged() -> Town { Town { ..Town.with_long_link(), under_gauge: every_link } }

type Graze = units.Decibels where -1 <= it < 0.15

test "under a gauge, a link that fades among clear neighbors still has no rate" (
  steps: List<(Fade, [Graze; 5])>,
) {
  var town = Town.gauged()
  for (fade, losses) in steps.first_items(20) {
    town.hold([some(Level(-50 - fade))] + losses.map<Level?>(loss => -50 - loss))
    expect town.rates()[0] is none and town.rates().all(rate => (rate else 0) == 0)
  }
}

test "a light period only clears the count toward distrust if the link isn't faded" {
  (in_light_rain, afterward) = each<(Level, Verdict)>((-51.5, :settling), (-51.49, :outvoted))
  var town = Town.gauged()
  town.hold(long_and_short(-54, -50), periods_per_hour - 1)
  town.hold(long_and_short(in_light_rain, -50.25), 24 * periods_per_hour)
  expect town.verdicts() == [:light; 6]
  town.hold(long_and_short(-54, -50))
  expect town.verdicts()[0] == :outvoted
  town.hold(long_and_short(-54, -50))
  expect town.verdicts()[0] == afterward
}

test "a link that's too short for its loss to be light rain is outvoted, but never distrusted" {
  // The shorter one's loss works out at over 300 mm/h.
  tiny = link("tiny", path(9000, 9000, each<Meters>(9010, 9500), 9000))
  var town = Town.of([tiny] + long_and_short_links()[1..])
  town.hold([-50; 6], 7 * periods_per_hour)
  town.under_gauge = every_link
  town.hold(long_and_short(-50.4, -50.25), 2 * periods_per_hour)
  expect town.verdicts()[0] == :outvoted and town.rates()[0] is none
  town.hold([-55; 6])
  expect town.verdicts() == [:wet; 6]
}

test "only voters show light rain, so neither distrusted nor silent links count" {
  var town = Town.gauged()
  town.hold([-60, -50, -50, -50, -50, -50], periods_per_hour)
  town.hold([-60, -50.25, -50.25, -50, none, none])
  expect town.verdicts() == [:settling, :dry, :dry, :dry, :silent, :silent]
  town.hold([-60, -50.25, -50.25, none, none, none])
  expect town.verdicts() == [:settling, :light, :light, :silent, :silent, :silent]
  town.hold([-60, -50.25, none, none, none, none])
  expect town.verdicts()[1] == :dry
}

test "a raised link is settling in place of light, and still holds its neighbors' dry levels" {
  var town = Town.with_long_link()
  town.hold(with_a(-42, -50, -50))
  town.under_gauge = [1]
  town.hold(with_a(-50.25, -50.76, -50.25), periods_per_hour)
  expect town.result_of_a() == (:settling, none) and town.cell_under_a() == :known(0, false)
  expect town.dry_levels() == [-50; 6]
}

// ## Losing trust

// Four parallel links, on which rain rises evenly to 5 mm/h over these periods, and then is 20.
fn Town.after_slow_rain(lengths: [Meters], periods: Size) -> Town {
  var town =
    Town.of(List.filled_by(4, i => link("link-{i}", path(0, i * 1000, lengths[i], i * 1000))))
  town.hold([-50; 4], 7 * periods_per_hour)
  for period in 1..=periods {
    town.hold(
      lengths.map<Level?>(meters => -50 - units.Decibels.units(500 * meters * period / periods))
    )
  }

  town.hold(lengths.map<Level?>(meters => -50 - units.Decibels.units(2000 * meters)))
  town
}

type Length = Meters where 5000 <= it <= 10_000

test "however slowly rain builds within 21 hours, the storm after it is mapped" (
  lengths: [Length; 4],
  periods: u8,
) {
  town = Town.after_slow_rain(lengths.map<Meters>(meters => meters), periods)
  expect town.verdicts() == [:wet; 4] and town.rates().all(rate => (rate else 0) > 15)
}

// README.md lists this.
test "slow rain still costs a link its trust if drift keeps its short neighbors from dimming" {
  expect Town.after_slow_rain([3500, 3500, 7986, 3500], 191).verdicts()
    == [:wet, :wet, :settling, :wet]
  expect Town.after_slow_rain([3500, 3500, 7986, 3500], 144).verdicts() == [:wet; 4]
}

// Over 20 mm/h on a link of `Town.settled`, up to far more than any rain could take.
type Failure = units.Decibels where 20.01 <= it <= 90

// The others do anything after the first three periods. The failed one is silent if it has no fade.
test "whatever weather follows three periods of a deep lone fade, that fade is never mapped" (
  failures: [Failure; 3],
  weather: List<(Fade?, [Change?; 4])>,
) {
  var town = Town.settled()
  for loss in failures { town.hold([-50 - loss, -50, -50, -50, -50]) }
  for (fade, changes) in weather.first_items(60) {
    town.hold(
      [fade.map<Level>(loss => -50 - loss)]
        + changes.map(change => change.map<Level>(decibels => decibels - 50))
    )
    expect town.rates()[0] is none
  }
}

test "a lone fade that's too deep to have a rate counts as a heavy one" {
  var town = Town.of([link("tiny", path(9000, 9000, 9010, 9000))] + long_and_short_links()[1..])
  town.hold([-50; 6], 7 * periods_per_hour)
  town.hold(long_and_short(-52, -50), 4)
  expect town.verdicts()[0] == :settling
}

// In each step, the shower is on one link alone for up to an hour. It then spreads to two more for
// a while, so that they could confirm one another.
test "no dry level is learned beside a heavy shower that never stays on one link for over an hour" (
  steps: List<(Failure, u8, Fade, u8)>,
) {
  var town = Town.with_long_link()
  for (loss, alone, fade, shared) in steps.first_items(6) {
    town.hold(with_a(-50 - loss, -50.4, -50.4), alone % 12)
    town.hold([-50.4, -50 - loss, -50 - fade, -50 - fade, -50.4, -50.4], 1 + Int(shared))
    expect town.dry_levels() == [-50; 6]
  }
}

test "a deep lone fade holds its neighbors' dry levels for exactly an hour" {
  var town = Town.with_long_link()
  town.hold(with_a(-80, -50.4, -50.4), periods_per_hour)
  expect town.dry_levels() == [-50; 6]
  town.hold(with_a(-80, -50.4, -50.4))
  expect town.dry_levels() == with_a(-50, -50.005, -50.005)
}
