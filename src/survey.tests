// These tests play out hours of weather over a few links, with the default settings.
import ./samples { link, network_of, path }

const periods_per_hour = 12

// Five parallel links, which each lose 1 dB for each mm/h of rain.
type Town { network: Network, findings: List<Finding> }

fn Town.new() -> Town {
  links = List.filled_by(5, i => link("link-{i}", path(0, i * 1000, 10_000, i * 1000)))
  Town { network: network_of(links), findings: List.filled(links.size, unheard()) }
}

fn Town.settled() -> Town {
  var town = Town()
  town.hold([-50; 5], 6 * periods_per_hour)
  town
}

fn Town.hold(edit self, levels: [Level], periods: Size = 1) {
  for _ in 0..periods {
    evidence = List.filled_by(levels.size, i => Evidence {
      baseline: @findings[i].baseline,
      level: levels[i],
      temperature: 10,
    })

    @findings = judge(@network, evidence)
  }
}

fn Town.rates(self) -> List<LinkRate?> { @findings.map(finding => finding.rate) }
fn Town.dry_levels(self) -> List<Level?> { @findings.map(finding => finding.baseline.dry_level) }

test "nothing is known for the first six hours, and then shared fading is rain" {
  var town = Town()
  town.hold([-50; 5], 6 * periods_per_hour)
  expect town.rates() == [none, none, none, none, none]
  town.hold([-58, -55, -52, -50.5, -47])
  expect town.rates() == [8, 5, 2, 0.5, 0]
}

test "a week of unchanging rain doesn't move a dry level, even of a link that's clear" {
  var town = Town.settled()
  town.hold([-55, -55, -55, -51, -49], 7 * 24 * periods_per_hour)
  expect town.rates() == [5, 5, 5, 1, 0]
  expect town.dry_levels().all(level => level == -50)
}

test "rain that begins before the first dry level isn't learned" {
  var town = Town()
  town.hold([-50; 5], periods_per_hour)
  town.hold([-55; 5], 48 * periods_per_hour)
  expect town.dry_levels().all(level => level is none)
  town.hold([-50; 5], 7 * periods_per_hour)
  expect town.dry_levels().all(level => level == -50)
}

test "a collector that starts in showers waits for them to end" {
  var town = Town()
  for _ in 0..24 {
    town.hold([-58, -56, -57, -59, -51], 6)
    town.hold([-54, -53, -53, -55, -50.5], 6)
  }

  expect town.dry_levels().all(level => level is none)
}

test "a dry level that was set in unvarying rain is put right afterward" {
  var town = Town()
  town.hold([-55; 5], 6 * periods_per_hour)
  town.hold([-50; 5], 6 * periods_per_hour)
  expect town.dry_levels().all(level => level == -50)
}

test "a knocked antenna adds nothing to the next rain, and gets a new dry level" {
  var town = Town.settled()
  town.hold([-70, -50, -50, -50, -50], periods_per_hour)
  expect town.rates() == [none, 0, 0, 0, 0]
  town.hold([-73, -53, -53, -53, -53])
  expect town.rates() == [none, 3, 3, 3, 3]
  town.hold([-70, -50, -50, -50, -50], 6 * periods_per_hour)
  town.hold([-73, -53, -53, -53, -53])
  expect town.rates() == [3, 3, 3, 3, 3]
}

type Noise = units.Decibels where -0.7 <= it <= 0.7

test "whatever one link does, it alone makes no rain" (steps: List<(Level, Noise, u8)>) {
  var town = Town.settled()
  for (level, noise, periods) in steps.first_items(8) {
    town.hold([level, noise - 50, noise - 50, -50, noise - 50], periods % 100)
    expect town.rates().all(rate => (rate else 0) == 0)
  }
}
