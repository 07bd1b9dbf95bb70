// Light rain, which is only mapped where a gauge vouches for it.
import time
import server/scenarios { kill, power_loss, start }
import ../geometry { Point }
import ../main { with_settled, with_site }
import ./clients { column, dry_levels, results, rows }
import ./sites { gauged }

with scenarios

// A level for the long link, and one for all five short ones.
fn long_and_short(long: Str, short: Str) -> List<Text> {
  [Text(long)] + List.filled(5, Text(short))
}

const calm = gauged.calm()
const drizzle = long_and_short("-50.76", "-50.25")
const steady_rain = long_and_short("-51.54", "-50.51")

// What the gauge g reports in a period.
const tip: Text = "0.1"
const no_rain: Text = "0"

const all_dry = long_and_short("dry 0.00", "dry 0.00")
const all_light = long_and_short("light 0.50", "light 0.49")
const all_at_50 = long_and_short("-50.00", "-50.00")

test "links that are first heard under a raining gauge wait for the rain to end" {
  with_site(gauged, () => {
    gauged.play(steady_rain, 12 * 12, rain: tip)
    expect dry_levels() == long_and_short("", "")
    gauged.play(calm, 7 * 12, rain: no_rain)
    expect results() == all_dry and dry_levels() == all_at_50
  })
}

test "a tip pauses the wait for a first dry level, and doesn't restart it" {
  with_site(gauged, () => {
    gauged.play(calm, 60, rain: no_rain)
    gauged.play(calm, rain: tip)
    gauged.play(calm, 17, rain: no_rain)
    expect dry_levels() == long_and_short("", "")
    gauged.play(calm, rain: no_rain)
    expect dry_levels() == all_at_50
  })
}

// The line for the cell at (7500, 12500), which is on a's path.
fn cell_under_a(query: Str) -> Text { rows(query)[12 * 30 + 7] }

fn has_rain_on_map() -> Bool {
  rows("GRID").any(line => not line.ends_with(",0.00,good") and not line.ends_with(",,unknown"))
}

test "a day of 1 mm/h under a gauge is mapped in full, and heavy rain after it is wet" {
  with_settled(gauged, rain: no_rain, () => {
    from = gauged.this_period()
    for _ in 0..24 * 12 {
      gauged.play(steady_rain, rain: tip)
      expect results() == long_and_short("light 1.00", "light 0.99") and dry_levels() == all_at_50
    }

    total = cell_under_a("TOTAL {time.format(from)} {time.format(from + 24h)}")
    expect total.starts_with("7500,12500,") and total.ends_with(",good")
    expect column(total, 2).to_float() is some(mm) and 23.5 <= mm <= 24.5

    gauged.play(steady_rain.map(level => "{level} 1"), rain: tip)
    expect cell_under_a("GRID").ends_with(",doubtful")
    gauged.play(long_and_short("-66.21", "-55.40"), rain: tip)
    expect results() == long_and_short("wet 10.00", "wet 9.99")
  })
}

test "with no gauge, that day ends dry" {
  with_site(gauged.with_gauges([]), () => {
    gauged.play(calm, 7 * 12)
    gauged.play(steady_rain, 24 * 12)
    expect results() == long_and_short("outvoted", "dry 0.00")
  })
}

test "one tip vouches for seven periods, even if the gauge falls silent and the server is killed" {
  (afterward, status) = each<(Text?, Text)>((no_rain, "dry,0.00"), (none, "silent,"))
  with_settled(gauged, rain: no_rain, () => {
    for period in 1..=7 {
      gauged.play(drizzle, rain: if period == 1 { some(tip) } else { afterward })
      if afterward is none {
        kill()
        start([])
      }

      expect rows("GAUGES")[0].starts_with("g,raining,") and results() == all_light
    }

    gauged.play(drizzle, rain: afterward)
    expect rows("GAUGES") == ["g,{status}"] and results() == all_dry
  })
}

test "light rain takes a loss of the link's own, and a tenth of a fade from most of its voters" {
  with_settled(gauged, rain: no_rain, () => {
    gauged.play(calm, rain: tip)
    expect results() == all_dry and not has_rain_on_map()
    gauged.play(long_and_short("-54", "-50"), rain: tip)
    expect results() == long_and_short("outvoted", "dry 0.00") and not has_rain_on_map()

    gauged.play(["-50.76", "-50.15", "-50.15", "-50.15", "-50", "-50"], rain: tip)
    expect results()
      == ["light 0.50", "light 0.30", "light 0.30", "light 0.30", "dry 0.00", "dry 0.00"]
    gauged.play(["-50.76", "-50.15", "-50.15", "-50.14", "-50", "-50"], rain: tip)
    expect results() == ["dry 0.00", "dry 0.00", "dry 0.00", "light 0.28", "dry 0.00", "dry 0.00"]

    gauged.play(long_and_short("-57.98", "-50.25"), rain: tip)
    expect results() == long_and_short("light 5.00", "light 0.49")
    for period in 1..=13 {
      gauged.play(long_and_short("-58", "-50.25"), rain: tip)
      verdict = if period <= 12 { "outvoted" } else { "settling" }
      expect results() == long_and_short(verdict, "light 0.49")
    }
  })
}

test "links beyond a gauge's range stay dry, but learn nothing beside light ones" {
  (y, long) = each((40_500, "light 0.50"), (40_501, "dry 0.00"))
  far = gauged.with_gauges(["g"], at: Point { x: 10_500, y })
  with_settled(far, rain: no_rain, () => {
    gauged.play(drizzle, 12 * 12, rain: tip)
    expect results() == [long, "light 0.49", "dry 0.00", "light 0.49", "dry 0.00", "light 0.49"]
    expect dry_levels() == all_at_50
  })
}

test "a raised link stays off the map in light rain, until it has come back" {
  with_settled(gauged, rain: no_rain, () => {
    gauged.play(["-50", "-48.50", "-50", "-50", "-50", "-50"], rain: no_rain)
    for _ in 0..12 {
      gauged.play(["-50.76", "-48.75", "-50.25", "-50.25", "-50.25", "-50.25"], rain: tip)
      expect results()
        == ["light 0.50", "settling", "light 0.49", "light 0.49", "light 0.49", "light 0.49"]
    }

    gauged.play(calm, rain: tip)
    expect results() == all_dry
    gauged.play(drizzle, rain: tip)
    expect results() == all_light
  })
}

test "a gauge that never stops tipping is stuck after two days, until it has been dry" {
  set_time_limit(120s)
  drifted = long_and_short("-50.30", "-50.30")
  with_settled(gauged, rain: no_rain, () => {
    for _ in 0..576 {
      gauged.play(drifted, rain: tip)
      expect rows("GAUGES") == ["g,raining,0.10"]
      expect rows("LINKS").all(line => line.contains(",light,-50.30,-50.00,"))
    }

    gauged.play(drifted, rain: tip)
    expect rows("GAUGES") == ["g,stuck,0.10"] and results() == all_dry
    gauged.play(drifted, 6 * 12, rain: tip)
    expect dry_levels() == drifted

    gauged.play(drifted, 12)
    expect rows("GAUGES") == ["g,silent,"]
    power_loss()
    start([])
    gauged.play(drifted, rain: tip)
    expect rows("GAUGES") == ["g,stuck,0.10"]
    gauged.play(drifted, 6, rain: no_rain)
    expect rows("GAUGES") == ["g,stuck,0.00"]
    gauged.play(drifted, rain: no_rain)
    expect rows("GAUGES") == ["g,dry,0.00"]
    gauged.play(drifted, rain: tip)
    expect rows("GAUGES") == ["g,raining,0.10"]
  })
}
