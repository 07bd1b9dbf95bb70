// Links and networks for the other tests.
import ./baseline { Baseline, Testimony, Tuning }
import ./geometry { Grid, Meters, Point, Segment }
import ./network { Description, Gauge, Link, Network }
import ./units { Level, SenderName }
import ./wetness { Sky, Verdict }

pub const grid = Grid { west: 0, south: 0, cell_meters: 1000, columns: 40, rows: 40 }

pub fn path(from_x: Meters, from_y: Meters, to_x: Meters, to_y: Meters) -> Segment {
  Segment { from: Point { x: from_x, y: from_y }, to: Point { x: to_x, y: to_y } }
}

// Each mm/h of rain takes 0.1 dB from each kilometer of this link.
pub fn link(name: SenderName, along: Segment) -> Link {
  Link { name, from: along.from, to: along.to, a: 0.1, b: 1.0 }
}

pub fn gauge(name: SenderName, x: Meters = 20_000, y: Meters = 10_000) -> Gauge {
  Gauge { name, at: Point { x, y } }
}

pub fn network_of(links: [Link], gauges: [Gauge] = []) -> Network {
  Network(Description { grid, links: copy links, gauges: copy gauges })
}

// A 12 km link and its five 4 km neighbors, at 23 GHz.
pub fn long_and_short_links() -> List<Link> {
  [
    link("long", path(4500, 10_500, 16_500, 10_500)),
    link("a", path(6000, 12_500, 10_000, 12_500)),
    link("b", path(11_000, 8500, 15_000, 8500)),
    link("c", path(12_000, 13_500, 16_000, 13_500)),
    link("d", path(5000, 7500, 9000, 7500)),
    link("e", path(7000, 14_500, 11_000, 14_500)),
  ].map(plain => Link { ..plain, a: 0.1286, b: 1.0214 })
}

// An outvoted period counts as one, and there's no rain nearby.
pub fn testimony(verdict: Verdict, sky: Sky) -> Testimony {
  Testimony {
    verdict,
    sky,
    is_rain_nearby: false,
    blame: 1,
    verdict_without_early_distrust: verdict,
  }
}

pub fn settled_baseline(level: Level, tuning: Tuning) -> Baseline {
  var baseline = Baseline()
  for _ in 0..tuning.settle_periods { baseline.learn(level, testimony(:settling, :clear), tuning) }
  baseline
}
