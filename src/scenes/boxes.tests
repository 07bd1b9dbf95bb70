// The means that AREA gives.
import random
import tasks
import time
import server/scenarios { kill, move_clock, start, wait, write_bytes, write_bytes_until }
import ../geometry { Grid }
import ../main { with_settled, with_site }
import ./clients { ask, column, report, rows, stamps }
import ./sites { Site, quartered, trio }

with scenarios

// A level for both links of each cell.
fn by_cell(levels: [Text]) -> List<Text> { levels.flat_map(level => [level, level]) }

// The scenario is given the starts of four published periods, and the end of the last.
fn with_quartered_rain(scenario: fn([Moment])) {
  with_settled(quartered, () => {
    first = quartered.this_period()
    quartered.play(by_cell(["-52", "-54", "-50", "-60"]))
    quartered.play(by_cell(["-50", "-50", "-50", "-50"]))
    quartered.play(by_cell(["-52", "-54", "-50", "-60.01"]))
    quartered.play(by_cell(["-52", "-54", "-50", "-60.03"]))
    scenario(List.filled_by(5, i => first + 5m * i))
  })
}

fn whole_grid_reply(at: [Text]) -> Text {
  """
    OK 4 {at[0]} {at[4]}
    period,mm_per_hour,cells,quality
    {at[0]},4.000,4,good
    {at[1]},0.000,4,good
    {at[2]},4.002,4,good
    {at[3]},4.008,4,good

    """
}

test "AREA gives a box's mean in each period, and the same after a restart" {
  with_quartered_rain(moments => {
    at = stamps(moments)
    expect ask("AREA 0 0 4000 4000 {at[0]} {at[4]}") == whole_grid_reply(at)
    kill()
    start([])
    expect ask("AREA 0 0 4000 4000 {at[0]} {at[4]}") == whole_grid_reply(at)

    expect rows("AREA 2000 0 4000 4000 {at[2]} {at[4]}")
      == ["{at[2]},7.005,2,good", "{at[3]},7.015,2,good"]
    expect rows("AREA 0 0 4000 2000 {at[0]} {at[1]}") == ["{at[0]},3.000,2,good"]
  })
}

test "a box has the centers on its west and south edges, and has to have one" {
  with_quartered_rain(moments => {
    at = stamps(moments)
    span = "{at[0]} {at[1]}"
    expect rows("AREA 1000 1000 3000 3000 {span}") == ["{at[0]},2.000,1,good"]
    expect rows("AREA 1000 1000 3001 3001 {span}") == ["{at[0]},4.000,4,good"]
    expect rows("AREA 1001 1001 3001 3001 {span}") == ["{at[0]},10.000,1,good"]

    for edges in ["1001 1001 3000 3000", "1000 0 1000 4000", "4000 0 0 4000"] {
      expect ask("AREA {edges} {span}") == "ERR empty\n"
    }

    for edges in ["-1 0 4000 4000", "0 0 4000 4001", "0 0 9000000000000000000 4000"] {
      expect ask("AREA {edges} {span}") == "ERR outside\n"
    }
  })
}

test "the connection stays open after AREA is refused" {
  with_quartered_rain(moments => {
    at = stamps(moments)
    exchanges: List<(Text, Text)> = [
      ("0 0 4000 {at[0]} {at[1]}", "ERR bad\n"),
      ("0 0 4000.5 4000 {at[0]} {at[1]}", "ERR bad\n"),
      ("0 0 4000 4000 {at[1]} {at[0]}", "ERR span\n"),
      ("0 0 4000 4000 {at[0]} {time.format(moments[0] + 5m * 110_001)}", "ERR long\n"),
      ("4000 0 0 4000 {at[0]} {at[1]}", "ERR empty\n"),
      ("-1 0 4000 4000 {at[0]} {at[1]}", "ERR outside\n"),
      ("0 0 4000 4000 {at[0]} {at[4]}", whole_grid_reply(at)),
    ]

    for (arguments, reply) in exchanges {
      expect write_bytes("modeler", "AREA {arguments}\n", 10s).bytes() == reply
    }
  })
}

test "a box's mean marks snow, and doesn't take unknown cells or periods for dry" {
  with_settled(trio, () => {
    first = trio.this_period()
    trio.play(["-56 9", "-56 9", "-56 9"])
    trio.play(["-62 0.5", "-62 0.5", "-62 0.5"])
    _ = trio.next_period()  // Nobody reports.
    trio.play(["-50 9", "-50 9", "-50 9"])
    at = stamps(List.filled_by(6, i => first + 1m * i))

    // A third of the grid is out of the links' reach.
    expect rows("AREA 0 0 24000 6000 {at[0]} {at[5]}") == [
      "{at[0]},6.000,24,partial",
      "{at[1]},12.000,24,doubtful",
      "{at[2]},,0,unknown",
      "{at[3]},0.000,24,partial",
      "{at[4]},,0,unknown",
    ]

    expect rows("AREA 0 0 16000 6000 {at[0]} {at[1]}") == ["{at[0]},6.000,24,good"]
    expect rows("AREA 16000 0 24000 6000 {at[0]} {at[2]}")
      == ["{at[0]},,0,unknown", "{at[1]},,0,unknown"]
  })
}

test "before the first map, a box is unknown, as a series is" {
  with_site(trio, () => {
    at = stamps([trio.next_period(), trio.this_period() + 1m])
    expect rows("AREA 0 0 24000 6000 {at[0]} {at[1]}") == ["{at[0]},,0,unknown"]
  })
}

test "a modeler who stops reading about a box holds up no other, and no report" {
  with_settled(trio, () => {
    period = trio.this_period()
    trio.play(["-56 9", "-56 9", "-56 9"])
    at = stamps([period - 1m * 100_000, period, period + 1m])
    _ = write_bytes_until("stalled", "AREA 0 0 24000 6000 {at[0]} {at[2]}\n", 1s, _ => true)
    wait(1s)
    expect report("a", Clock.now(), "-50 9") == "ok"
    expect rows("AREA 0 0 16000 6000 {at[1]} {at[2]}") == ["{at[1]},6.000,24,good"]
  })
}

test "modelers who ask about boxes at once each get their own, while the links report" {
  with_settled(trio, () => {
    period = trio.this_period()
    trio.play(["-54 9", "-52 9", "-50 9"])
    at = stamps([period, period + 1m])
    (means, outcomes) = simulate(
      only: [],
      () => tasks.all(
        () => tasks.map_index(3, i => {
          query = "AREA 0 0 2000 {2000 * (i + 1)} {at[0]} {at[1]}\n"
          Text(write_bytes("modeler-{i}", query, 10s).bytes().utf8_lossy().lines()[2])
        }),
        () => tasks.map(["a", "b", "c"], link => report(link, Clock.now(), "-50 9")),
      ),
    )
    expect means == ["{at[0]},4.000,1,good", "{at[0]},3.000,2,good", "{at[0]},2.000,3,good"]
    expect outcomes == ["ok", "ok", "ok"]
  })
}

// What the line for a box should end with, going by the lines that GRID gave for its cells.
fn plain_mean(cells: [Text]) -> Text {
  known = cells.filter(line => column(line, 3) != "unknown")
  if known.is_empty() { return ",0,unknown" }
  sum = 10 * known.sum(line => column(line, 2).replace(".", "").to_int() else panic("it's a rate"))
  (whole, rest) = (sum / known.size, sum % known.size)
  mean = if 2 * rest + whole % 2 > known.size { whole + 1 } else { whole }
  quality = if known.any(line => column(line, 3) == "doubtful") {
    "doubtful"
  } else if known.size < cells.size {
    "partial"
  } else {
    "good"
  }

  "{mean / 1000}.{(mean % 1000).zero_pad(3)},{known.size},{quality}"
}

test "AREA gives each box what a modeler would work out from GRID" {
  with_settled(Site { ..trio, grid: Grid { ..trio.grid, rows: 7 } }, () => {
    period = trio.this_period()
    trio.play(["-54.37 0", "-52.01 9", "-57.9 9"])
    at = stamps([period, period + 1m])
    cells = rows("GRID")
    var rng = random.new(1), qualities = Set<Text>()
    for _ in 0..300 {
      xs = [rng.below(49) * 500, rng.below(49) * 500].sorted()
      ys = [rng.below(29) * 500, rng.below(29) * 500].sorted()
      inside = cells.filter(line => {
        column(line, 0).to_int() is some(x)
          and xs[0] <= x < xs[1]
          and column(line, 1).to_int() is some(y)
          and ys[0] <= y < ys[1]
      })

      query = "AREA {xs[0]} {ys[0]} {xs[1]} {ys[1]} {at[0]} {at[1]}"
      if inside.is_empty() {
        expect ask(query) == "ERR empty\n"
      } else {
        expect rows(query) == ["{at[0]},{plain_mean(inside)}"]
        qualities.add(column(plain_mean(inside), 2))
      }
    }

    expect qualities.size == 4
  })
}

test "a map that expires as a box is read from it is counted whole or not at all" {
  with_settled(trio, () => {
    period = trio.this_period()
    trio.play(["-54 9", "-52 9", "-50 9"])
    at = stamps([period, period + 1m])
    move_clock(24h * 3)
    later = trio.next_period()
    expect report("a", later, "-50 9") == "ok"

    // Publishing the later period expires the map, while these are being answered.
    queries = "AREA 0 0 2000 6000 {at[0]} {at[1]}\n".repeat(100)
    wait(later + 64.9s - Clock.now())
    reply = simulate(
      only: [],
      () => write_bytes_until(
        "modeler",
        queries,
        30s,
        so_far => so_far.bytes().utf8_lossy().count("\n") == 300,
      ),
    )
    means = reply.bytes()
      .utf8_lossy()
      .lines()
      .filter(line => line.starts_with(at[0]))
      .map(line => Text(line))
    expect means.size == 100
    expect means.all(line => line == "{at[0]},2.000,3,good" or line == "{at[0]},,0,unknown")
    wait(1s)
    expect rows("AREA 0 0 2000 6000 {at[0]} {at[1]}") == ["{at[0]},,0,unknown"]
  })
}
