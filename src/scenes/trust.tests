// How a link that fades alone loses trust.
import server/scenarios { kill, start }
import ../main { with_settled }
import ./clients { column, dry_levels, results, rows }
import ./sites { ladder, uneven }

with scenarios

const storm: List<Text> = ["-76", "-68.20", "-63", "-59.10"]
const all_in_storm = List.filled(4, Text("wet 20.00"))

test "rain that builds for twelve hours is mapped once it fades two links, as is the storm" {
  with_settled(uneven, () => {
    for period in 1..=144 + 24 {
      rising = [10.0, 7.0, 5.0, 3.5].map(km => {
        (-50.0 - (13.0 * km * F64(period) / 36.0).round() / 100.0).to_fixed(2)
      })

      uneven.play(if period <= 144 { rising } else { storm })
      if period >= 48 { expect dry_levels().all(level => level == "-50.24") }
      if 49 <= period <= 68 { expect results()[0] == "outvoted" }
      if period >= 69 { expect results().all(found => found.starts_with("wet ")) }
    }

    expect results() == ["wet 19.82", "wet 19.74", "wet 19.63", "wet 19.47"]
  })
}

test "a link stays trusted while it reads 5 mm/h at most, among dimmed neighbors" {
  (a, c, is_spared) = each<(Text, Text, Bool)>(
    ("-56.50", "-50.50", true),
    ("-56.51", "-50.50", false),
    ("-56.50", "-50.49", false),
  )
  with_settled(uneven, () => {
    for period in 1..=24 {
      uneven.play([a, "-50.50", c, "-50"])
      expect results()[0] == if is_spared or period <= 12 { "outvoted" } else { "settling" }
      if is_spared { expect dry_levels().all(level => level == "-50.00") }
    }

    uneven.play(storm)
    expect if is_spared { results() == all_in_storm } else { results()[0] == "settling" }
  })
}

test "such periods don't clear the count toward distrust" {
  with_settled(uneven, () => {
    for period in 1..=37 {
      around: Text = if 12 <= period <= 35 { "-50.50" } else { "-50" }
      uneven.play(["-52", around, around, "-50"])
      expect results()[0] == if period <= 36 { "outvoted" } else { "settling" }
    }
  })
}

test "a failed radio stays off the map in the rain that follows, until it has come back" {
  with_settled(uneven, () => {
    for period in 1..=5 {
      uneven.play(["-50", "-50", "-70", "-50"])
      expect results()[2] == if period <= 3 { "outvoted" } else { "settling" }
    }

    for _ in 0..12 {
      uneven.play(["-53.90", "-52.73", "-71.95", "-51.37"])
      expect results() == ["wet 3.00", "wet 3.00", "settling", "wet 3.01"]
      cell = rows("GRID")[11 * 30 + 10]
      expect cell.starts_with("10500,11500,")
      expect column(cell, 2).to_float() is some(rate) and 2.95 <= rate <= 3.05
    }

    uneven.play(uneven.calm())
    uneven.play(storm)
    expect results() == all_in_storm
  })
}

test "a lone fade of over 20 mm/h counts four times toward distrust" {
  (level, first_settling) = each<(Text, Int)>(("-63", 13), ("-63.01", 4))
  with_settled(uneven, () => {
    for period in 1..=13 {
      uneven.play(["-50", "-50", level, "-50"])
      expect results()[2] == if period < first_settling { "outvoted" } else { "settling" }
    }
  })
}

test "a storm may reach one link two periods before the others" {
  with_settled(uneven, () => {
    uneven.play(["-50", "-50", "-70", "-50"], 2)
    uneven.play(storm)
    expect results() == all_in_storm
  })
}

test "a link that's distrusted early holds its neighbors for its hour, despite a restart" {
  site = ladder()
  levels: List<Text> = ["-70", "-50.40", "-50.40", "-50.40", "-50.40"]
  with_settled(site, () => {
    site.play(levels, 5)
    kill()
    start([])
    site.play(levels, 7)
    expect results() == ["settling", "dry 0.00", "dry 0.00", "dry 0.00", "dry 0.00"]
    expect dry_levels() == ["-50.00", "-50.00", "-50.00", "-50.00", "-50.00"]
    site.play(levels, 12)
    expect dry_levels() == ["-50.00", "-50.06", "-50.06", "-50.06", "-50.06"]
  })
}

// README.md lists this.
test "a link that's distrusted early doesn't hold the links beyond its close neighbors" {
  site = ladder([500, 1500, 10_500, 19_500])
  with_settled(site, () => {
    site.play(["-70", "-50", "-50", "-50"], 3)
    site.play(["-70", "-53", "-50.40", "-50.40"], 8)
    expect results() == ["settling", "outvoted", "dry 0.00", "dry 0.00"]
    expect dry_levels() == ["-50.00", "-50.00", "-50.00", "-50.04"]
  })
}
