// The network files that scenes run on, and the playing of their periods. These types aren't the
// server's own, so that a test can leave a setting out, or make a mistake.
import json
import tasks
import server/scenarios { wait }
import ../geometry { Grid, Point, Segment }
import ../samples { path }
import ./clients { report }

pub data Link {
  name: Text,
  path: Segment,
  a: F64,
  b: F64 = 1.0,
  wet_antenna_db: Int? = none,
  afresh_at: Text? = none,  // as JSON
}

pub data Gauge { name: Text, at: Point? = Point { x: 20_000, y: 10_000 } }

pub data Site {
  grid: Grid = Grid { west: 0, south: 0, cell_meters: 1000, columns: 30, rows: 20 },
  links: List<Link>,
  gauges: List<Gauge> = [],
  settings: Map<Text, Int> = Map(),
}

// Leaves out the fields that have no value.
fn json_object(fields: [(Text, Text?)]) -> Text {
  "\{{fields.filter_map(((name, value)) => value.map(text => "\"{name}\": {text}")).join(", ")}}"
}

fn json_point(point: Point) -> Text { json_object([("x", "{point.x}"), ("y", "{point.y}")]) }

fn Link.json(self) -> Text {
  json_object([
    ("name", "\"{@name}\""),
    ("from", json_point(@path.from)),
    ("to", json_point(@path.to)),
    ("a", "{@a}"),
    ("b", "{@b}"),
    ("wet_antenna_db", @wet_antenna_db.map(decibels => "{decibels}")),
    ("afresh_at", @afresh_at),
  ])
}

fn Gauge.json(self) -> Text {
  json_object([("name", "\"{@name}\""), ("at", @at.map(point => json_point(point)))])
}

pub fn Site.file(self) -> Text {
  var fields: List<(Text, Text?)> = [
    ("grid", json.encode(@grid)),
    ("links", "[{@links.map(link => link.json()).join(", ")}]"),
    ("gauges", "[{@gauges.map(gauge => gauge.json()).join(", ")}]"),
  ]

  for name, value in @settings { fields.push((name, "{value}")) }
  json_object(fields)
}

// A setting that's none is left out of the file.
pub fn Site.set(take self, setting: Str, value: Int?) -> Site {
  if value is some(number) { @settings[setting] = number } else { @settings.swap_remove(setting) }
  self
}

fn Site.period_length(self) -> Duration {
  Duration.from_seconds(@settings.get("period_seconds") else 300)
}

fn Site.grace(self) -> Duration {
  Duration.from_seconds(@settings.get("grace_seconds") else 30)
}

// How many dry periods a test gives the links to settle in, which by default is seven hours.
pub fn Site.settling_periods(self) -> Size {
  (@settings.get("settle_seconds") else (7 * 3600)) / @period_length().seconds()
}

pub fn Site.with_gauges(self, names: [Text], at: Point? = Point { x: -9, y: 0 }) -> Site {
  Site { ..self, gauges: names.map(name => Gauge { name, at }) }
}

// ## Playing periods

pub fn Site.this_period(self) -> Moment { Clock.now().round_down(@period_length()) }

// Waits until this period has been published, and returns the one that has begun since.
pub fn Site.next_period(self) -> Moment {
  period = @this_period() + @period_length()
  wait(period + @grace() + 1s - Clock.now())
  period
}

// The readings of dry weather, on every site.
pub fn Site.calm(self) -> List<Text> { List.filled(@links.size, Text("-50")) }

// The links all report at once. Each has a level, which is at 8 °C unless a temperature follows it.
pub fn Site.report_all(self, measured: Moment, readings: [Text]) {
  expect readings.size == @links.size
  replies = tasks.map_index(readings.size, link => {
    reading = readings[link]
    report(@links[link].name, measured, if reading.has(' ') { reading } else { "{reading} 8" })
  })

  expect replies.all(reply => reply == "ok")
}

// In each of these periods every link reports once, and so does the gauge g if it has `rain`.
// Returns when the last has been published.
pub fn Site.play(self, readings: [Text], periods: Size = 1, rain: Text? = none) {
  for _ in 0..periods {
    @report_all(Clock.now(), readings)
    if rain is some(mm) { expect report("g", Clock.now(), mm) == "ok" }
    _ = @next_period()
  }
}

// ## The sites

// Three parallel links, each 10 km long, which lose 1 dB for each mm/h of rain.
pub const trio = Site {
  grid: Grid { west: 0, south: 0, cell_meters: 2000, columns: 12, rows: 3 },
  links: [
    Link { name: "a", path: path(0, 1000, 10_000, 1000), a: 0.1 },
    Link { name: "b", path: path(0, 3000, 10_000, 3000), a: 0.1 },
    Link { name: "c", path: path(0, 5000, 10_000, 5000), a: 0.1 },
  ],
  settings: Map.of_pairs([
    ("period_seconds", 60),
    ("grace_seconds", 5),
    ("settle_seconds", 120),
    ("keep_days", 2),
  ]),
}

// A 12 km link, its five 4 km neighbors and the gauge g, with the default settings.
pub const gauged = Site {
  links: samples.long_and_short_links().map(link => {
    Link { name: link.name, path: link.path(), a: link.a, b: link.b }
  }),
  gauges: [Gauge { name: "g" }],
}

// Parallel links of 10, 7, 5 and 3.5 km and the gauge g, with the default settings.
pub const uneven = Site {
  links: [
    Link { name: "a", path: path(5500, 7500, 15_500, 7500), a: 0.13 },
    Link { name: "b", path: path(7000, 9500, 14_000, 9500), a: 0.13 },
    Link { name: "c", path: path(8000, 11_500, 13_000, 11_500), a: 0.13 },
    Link { name: "d", path: path(8750, 13_500, 12_250, 13_500), a: 0.13 },
  ],
  gauges: [Gauge { name: "g" }],
}

// Parallel links of 5 km at these heights, which are named from a on, with the default settings.
pub fn ladder(ys: [Int] = [7500, 9500, 11_500, 13_500, 15_500]) -> Site {
  Site {
    links: List.filled_by(ys.size, link => Link {
      name: "abcde"[link..link + 1],
      path: path(8000, ys[link], 13_000, ys[link]),
      a: 0.13,
    }),
  }
}

// Four cells, each with two links of its own that lose 1 dB for each mm/h of rain.
pub const quartered = Site {
  grid: Grid { west: 0, south: 0, cell_meters: 2000, columns: 2, rows: 2 },
  links: [("sw", 1000, 1000), ("se", 3000, 1000), ("nw", 1000, 3000), ("ne", 3000, 3000)].flat_map(
    ((name, x, y)) => [
      Link { name: "{name}-1", path: path(x - 500, y - 100, x + 500, y - 100), a: 1.0 },
      Link { name: "{name}-2", path: path(x - 500, y + 100, x + 500, y + 100), a: 1.0 },
    ]
  ),
  settings: Map.of_pairs([("reach_meters", 2000), ("neighbor_meters", 1000)]),
}

// Three parallel links, which run the length of a grid from south to north. Periods are a second
// long, and maps are kept for a day.
pub fn expiring(columns: Int, rows: Int) -> Site {
  Site {
    grid: Grid { west: 0, south: 0, cell_meters: 250, columns, rows },
    links: [("a", 100), ("b", 300), ("c", 500)].map(((name, x)) => {
      Link { name, path: path(x, 0, x, min(rows * 250 - 1, 100_000)), a: 0.1 }
    }),
    settings: Map.of_pairs([
      ("period_seconds", 1),
      ("grace_seconds", 0),
      ("settle_seconds", 1),
      ("keep_days", 1),
    ]),
  }
}
