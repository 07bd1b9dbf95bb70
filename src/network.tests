import ./geometry { Meters }
import ./samples { gauge, link, network_of, path }

test "a network that makes no sense is refused" {
  good = link("a", path(0, 0, 1000, 0))
  expect network_of([good, good]) fails :repeated_name("a")
  expect network_of([link("a", path(0, 0, 40_000, 0))]) fails :outside_grid("a")
  expect network_of([link("a", path(0, -1, 1000, 0))]) fails :outside_grid("a")
  expect network_of([link("a", path(5, 5, 5, 5))]) fails :bad_length("a")
  expect network_of(List.filled(max_links + 1, good)) fails :too_many_links

  expect Network(Description {
    grid: samples.grid,
    links: [],
    reach_meters: 999,
  }) fails :short_reach

  large = Grid { ..samples.grid, columns: 1001, rows: 1000 }
  expect Network(Description { grid: large, links: [] }) fails :too_many_cells
  wide = Grid { ..samples.grid, columns: 200 }
  expect Network(Description {
    grid: wide,
    links: [link("a", path(0, 0, 100_001, 0))],
  }) fails :bad_length("a")
}

test "up to 1,000 gauges may be anywhere, but each needs a name of its own" {
  links = [link("a", path(0, 0, 1000, 0))]
  gauges = List.filled_by(1001, i => gauge("g-{i}", -5000, 900_000))
  network = network_of(links, gauges[..1000])
  expect network.kind_of("g-999") == :gauge and network.kind_of("a") == :link
  expect network.kind_of("g-1000") is none
  expect network_of(links, gauges) fails :too_many_gauges
  expect network_of(links, [gauge("a")]) fails :repeated_name("a")
  expect network_of(links, [gauge("g"), gauge("g", 0, 0)]) fails :repeated_name("g")
}

test "every setting takes effect, and a wait is rounded up to whole periods" {
  network = Network(Description {
    grid: samples.grid,
    links: [0, 700, 1401].map(y => link("link-{y}", path(0, Meters(y), 1000, Meters(y)))),
    period_seconds: 600,
    grace_seconds: 7,
    neighbor_meters: 700,
    reach_meters: 1234,
    fade_db: 2.5,
    settle_seconds: 3001,
    outvoted_seconds: 601,
    snow_celsius: -1,
    keep_days: 3,
    gauge_meters: 4321,
    linger_seconds: 61,
    stuck_seconds: 62,
  })

  expect network.schedule == Schedule { period_seconds: 600, grace: 7s }
  expect network.tuning == Tuning { fade: 2.5, drift: 0.01, settle_periods: 6, outvoted_periods: 2 }
  expect network.neighbors.map(close => close.all()) == [[1], [0], []]
  expect network.reach == 1234 and network.snow_celsius == -1 and network.keep_maps_for == 72h
  expect network.gauge_meters == 4321 and network.linger == 61s and network.stuck_after == 62s
}

test "the defaults are the ones in README.md" {
  expect network_of([]).keep_maps_for is none
  expect Description { grid: samples.grid, links: [] } == Description {
    grid: samples.grid,
    links: [],
    period_seconds: 300,
    grace_seconds: 30,
    neighbor_meters: 15_000,
    reach_meters: 5000,
    fade_db: 1.5,
    settle_seconds: 21_600,
    outvoted_seconds: 3600,
    snow_celsius: 2,
    gauges: [],
    gauge_meters: 30_000,
    linger_seconds: 1800,
    stuck_seconds: 172_800,
  }
}
