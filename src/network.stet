// The operator's description of the links and gauges, and the settings for judging them.
import json { Json }
import time { Timestamp }
import ./baseline { Tuning }
import ./geometry { Grid, Point, Reach, Segment }
import ./neighbors { Neighbors }
import ./periods { PeriodSeconds, Schedule }
import ./units { Celsius, Decibels, SenderName }

const max_links = 20_000
const max_gauges = 1000
const max_cells = 1_000_000
const max_link_meters = 100_000

// Dry levels follow the slow effects of temperature and humidity, but not the onset of rain.
const drift_per_hour: Decibels = 0.06

type GraceSeconds = Int where 0 <= it <= 3600

type WaitSeconds = Int where 1 <= it <= 30 * 86_400
type LingerSeconds = Int where 0 <= it <= 86_400
type Days = Int where 1 <= it <= 36_500
type AntennaLoss = Decibels where 0 <= it <= 20
type NeighborMeters = Int where 1 <= it <= 100_000
type GaugeMeters = Int where 1 <= it <= 100_000
type Coefficient = F64 where 0.000001 <= it <= 10.0
type Exponent = F64 where 0.3 <= it <= 3.0

// Rain of R mm/h takes a × R^b dB from each kilometer of a link, as in ITU-R P.838.
pub data Link {
  name: SenderName,
  from: Point,
  to: Point,
  a: Coefficient,
  b: Exponent,
  wet_antenna_db: AntennaLoss = 0,  // the part of a loss that's due to water on the antennas
  afresh_at: Timestamp? = none,     // when it's to forget all that it has learned
}

pub fn Link.path(self) -> Segment { Segment { from: @from, to: @to } }

// A rain gauge, which may be outside the grid.
pub data Gauge { name: SenderName, at: Point }

// The contents of the network file.
pub data Description is Json {
  grid: Grid,
  links: List<Link>,
  gauges: List<Gauge> = [],
  period_seconds: PeriodSeconds = 300,
  grace_seconds: GraceSeconds = 30,
  neighbor_meters: NeighborMeters = 15_000,
  reach_meters: Reach = 5_000,
  fade_db: baseline.Margin = 1.5,
  settle_seconds: WaitSeconds = 6 * 3600,
  outvoted_seconds: WaitSeconds = 3600,
  snow_celsius: Celsius = 2,
  keep_days: Days? = none,
  gauge_meters: GaugeMeters = 30_000,
  linger_seconds: LingerSeconds = 1800,
  stuck_seconds: WaitSeconds = 48 * 3600,
}

fn Description.tuning(self) -> Tuning {
  Tuning {
    fade: @fade_db,
    drift: (drift_per_hour * @period_seconds).div(3600, :down),
    settle_periods: @settle_seconds.ceil_div(@period_seconds),
    outvoted_periods: @outvoted_seconds.ceil_div(@period_seconds),
  }
}

pub type SenderKind = link | gauge

// A description that has been checked.
pub type Network {
  pub readonly schedule: Schedule,
  pub readonly tuning: Tuning,
  pub readonly snow_celsius: Celsius,
  pub readonly grid: Grid,
  pub readonly keep_maps_for: Duration?,  // none to keep them all
  pub readonly reach: Reach,
  pub readonly links: List<Link>,
  pub readonly neighbors: List<Neighbors>,  // for each link
  pub readonly gauges: List<Gauge>,
  pub readonly gauge_meters: GaugeMeters,
  pub readonly linger: Duration,       // how long a gauge is raining after it has measured rain
  pub readonly stuck_after: Duration,  // how long a spell of that can last
  pub readonly settle_time: Duration,  // as it was set, and not in whole periods
  senders: Map<SenderName, SenderKind>,
}
  claim @neighbors.size == @links.size
  claim @linger >= 0s and @stuck_after > 0s and @settle_time > 0s
  claim every later in 0..@links.size {
    every earlier in 0..later { @links[earlier].name != @links[later].name }
  }

  claim every later in 0..@gauges.size {
    every earlier in 0..later { @gauges[earlier].name != @gauges[later].name }
  }

  // No link is its own neighbor, or its return direction's.
  claim every link in 0..@links.size {
    every other in @neighbors[link].on_other_towers + @neighbors[link].on_own_towers {
      other < @links.size and are_separate(@links, link, other)
    }
  }

// Whether these are two different links, and the first isn't between the second's two towers.
pub spec fn are_separate(links: [Link], link: Int, other: Int) -> Bool {
  link != other
    and links.get(link) is some(own)
    and links.get(other) is some(another)
    and not own.path().is_on_towers_of(another.path())
}

pub type Mistake =
  | too_many_links
  | too_many_gauges
  | too_many_cells
  | short_reach
  | repeated_name(SenderName)
  | outside_grid(SenderName)
  | bad_length(SenderName)

pub Mistake is Shown {
  fn text(self) -> LogLine {
    match self {
      :too_many_links => "there are more than {max_links} links"
      :too_many_gauges => "there are more than {max_gauges} gauges"
      :repeated_name(name) => "two links or gauges are named {name}"
      :too_many_cells => "the grid has more than {max_cells} cells"
      :short_reach => "reach_meters is less than cell_meters"
      :outside_grid(name) => "{name} has an end outside the grid"
      :bad_length(name) => "{name} has no length, or is over {max_link_meters} meters long"
    }
  }
}

fn check_path(link: Link, grid: Grid) fails Mistake {
  if grid.cell_at(link.from) is none or grid.cell_at(link.to) is none {
    fail :outside_grid(link.name)
  }

  if link.from == link.to or not link.from.is_within(max_link_meters, link.to) {
    fail :bad_length(link.name)
  }
}

fn add_sender(edit senders: Map<SenderName, SenderKind>, name: SenderName, kind: SenderKind)
    fails Mistake {
  if senders.has(name) { fail :repeated_name(name) }
  senders[name] = kind
}

pub fn Network.new(take description: Description) -> Network fails Mistake {
  claim if succeeds {
    identical(result.links, description.links)
      and result.gauges == description.gauges
      and result.keep_maps_for == description.keep_days.map(days => 24h * days)
      and result.neighbors
        == neighbors.find(description.links.map(link => link.path()), description.neighbor_meters)
  }

  if description.links.size > max_links { fail :too_many_links }
  if description.gauges.size > max_gauges { fail :too_many_gauges }
  if description.grid.size() > max_cells { fail :too_many_cells }
  if description.reach_meters < description.grid.cell_meters { fail :short_reach }

  var senders = Map<SenderName, SenderKind>()
  for done, link in description.links {
    invariant every earlier in 0..done { senders.has(description.links[earlier].name) }
    invariant every later in 0..done {
      every earlier in 0..later {
        description.links[earlier].name != description.links[later].name
      }
    }

    add_sender(edit senders, link.name, :link)
    check_path(link, description.grid)
  }

  for done, gauge in description.gauges {
    invariant every earlier in 0..done { senders.has(description.gauges[earlier].name) }
    invariant every later in 0..done {
      every earlier in 0..later {
        description.gauges[earlier].name != description.gauges[later].name
      }
    }

    add_sender(edit senders, gauge.name, :gauge)
  }

  schedule = Schedule {
    period_seconds: description.period_seconds,
    grace: Duration.from_seconds(description.grace_seconds),
  }

  paths = description.links.map(link => link.path())
  Network {
    schedule,
    tuning: description.tuning(),
    snow_celsius: description.snow_celsius,
    grid: description.grid,
    keep_maps_for: description.keep_days.map(days => 24h * days),
    reach: description.reach_meters,
    links: description.links,
    neighbors: neighbors.find(paths, description.neighbor_meters),
    gauges: description.gauges,
    gauge_meters: description.gauge_meters,
    linger: Duration.from_seconds(description.linger_seconds),
    stuck_after: Duration.from_seconds(description.stuck_seconds),
    settle_time: Duration.from_seconds(description.settle_seconds),
    senders,
  }
}

// It's none if no link or gauge has this name.
pub fn Network.kind_of(self, name: Str) -> SenderKind? { @senders.get(name) }
