// Maps that expire, between replies and during them.
import sim
import tasks
import time
import server/scenarios { close, move_clock, wait }
import ../main { restarts_with, with_settled, with_site }
import ./clients { ask, ask_and_pause, read_on, report, rows, stamps }
import ./sites { Site, expiring, trio }

with scenarios

test "the server carries on if a saved map can't be read as it looks for expired ones" {
  with_site(trio, () => {
    period = trio.next_period()
    expect report("a", period, "-50") == "ok"
    wait(period + 64s - Clock.now())
    sim.allow_panics(1)  // That's how the store stops a change whose rows can't be read.
    simulate(
      replay: "error(Disk.read_at_yielding, 1, failed(other)), error(Disk.read_at_yielding, 2, failed(other))",
      () => wait(2s),
    )

    trio.play(["-51", "-50", "-50"])
    expect rows("LINKS")[0].starts_with("a,settling,-51.00,")
  })
}

test "maps are removed after keep_days, but not just because the clock jumps" {
  with_settled(trio, () => {
    first = trio.this_period()
    trio.play(["-53 9", "-53 9", "-53 9"])
    total = "TOTAL {time.format(first)} {time.format(first + 1m)}"
    move_clock(24h)
    _ = trio.next_period()
    second = trio.this_period()
    trio.play(["-52 9", "-52 9", "-52 9"])

    move_clock(36h)
    _ = trio.next_period()
    expect rows(total)[0] == "1000,1000,0.050,0.000,1,0,good"

    trio.play(["-50 9", "-50 9", "-50 9"])
    expect ask("GRID {time.format(first)}") == "ERR missing\n"
    expect rows(total)[0] == "1000,1000,,,0,0,unknown"
    expect rows("GRID {time.format(second)}")[0] == "1000,1000,2.00,good"
  })
}

test "once keep_days is taken out of the network file, every map is kept" {
  with_settled(trio, () => {
    first = trio.this_period()
    trio.play(["-53 9", "-53 9", "-53 9"])
    expect restarts_with(trio.set("keep_days", none))

    move_clock(24h * 20)
    _ = trio.next_period()
    trio.play(["-50 9", "-50 9", "-50 9"])
    expect rows("GRID {time.format(first)}")[0] == "1000,1000,3.00,good"
  })
}

// The three links report for a period that's still to come. Returns once it has been published.
fn publish_second(period: Moment, level: Int) {
  trio.report_all(period, List.filled(3, "{level}"))
  wait(period + 1.5s - Clock.now())
}

// The scenario is given the periods of the oldest maps, which are four seconds apart.
fn with_old_maps(site: Site, count: Size, scenario: fn([Moment])) {
  with_site(site, () => {
    settling = Clock.now().round_down(1s) + 1s
    publish_second(settling, -50)
    periods = List.filled_by(count, step => settling + 4s * (step + 1))
    for step, period in periods { publish_second(period, -53 - step) }
    move_clock(settling + 24h - Clock.now())
    publish_second(settling + 24h + 1s, -50)
    scenario(periods)
  })
}

// Publishes the first map that's over a day younger than this one.
fn expire(period: Moment) { publish_second(period + 24h + 1s, -50) }

test "a GRID and a TOTAL of a million cells are answered in full, though their maps expire" {
  set_time_limit(120s)
  with_old_maps(expiring(1000, 1000), 10, periods => {
    grid = "GRID {time.format(periods[0])}"
    total = "TOTAL {time.format(periods[0])} {time.format(periods[9] + 1s)}"
    ask_and_pause("one", grid)
    ask_and_pause("other", total)
    for period in periods { expire(period) }

    cells = read_on("one")
    totals = read_on("other")
    expect cells.count("\n") == 2 + 1_000_000 and totals.count("\n") == 2 + 1_000_000
    known = cells.count(",good\n")
    expect known > 8000 and totals.count(",10,0,partial\n") == known
    expect totals.count(",unknown\n") == 1_000_000 - known

    expect ask(grid) == "ERR missing\n" and ask(total).count(",unknown\n") == 1_000_000
  })
}

// Every kind of reply about maps, each of which is too long to be sent without waiting.
fn long_queries(periods: [Moment]) -> List<Text> {
  span = "{time.format(periods[0] - 1h)} {time.format(periods[0] + 1m)}"
  periods.map(period => "GRID {time.format(period)}")
    + ["GRID", "TOTAL {span}", "SERIES 0 0 {span}", "AREA 0 0 5000 75000 {span}"]
}

// Modelers begin as each map is about to expire, and read on after some or all of the rest have.
test "however long its reader pauses, a reply is what it would have been at once" {
  pause = each(1..=3)
  with_old_maps(expiring(20, 300), 3, periods => {
    queries = long_queries(periods)
    var expected = List<List<Text>>()
    for step in 0..periods.size + pause {
      if step >= pause {
        for position, reply in expected[step - pause] {
          is_same = read_on("modeler-{step - pause}-{position}") == reply
          expect is_same
        }
      }

      if step >= periods.size { continue }
      expected.push(queries.map(query => ask(query)))
      for position, query in queries { ask_and_pause("modeler-{step}-{position}", query) }
      expire(periods[step])
    }
  })
}

test "no query sees an expired map, though another modeler is still reading it" {
  with_old_maps(expiring(20, 300), 2, periods => {
    at = stamps([periods[0], periods[0] + 1s, periods[1] + 1s])
    ask_and_pause("slow", "TOTAL {at[0]} {at[2]}")
    expire(periods[0])

    expect ask("GRID {at[0]}") == "ERR missing\n"
    expect rows("SERIES 0 0 {at[0]} {at[1]}") == ["{at[0]},,unknown"]
    expect rows("AREA 0 0 5000 75000 {at[0]} {at[1]}") == ["{at[0]},,0,unknown"]
    expect rows("TOTAL {at[0]} {at[2]}")[0].ends_with(",1,0,partial")
  })
}

// The maps that are still on disk are all there are once `keep_days` has been taken out.
test "an expired map is removed once its readers have finished or left, whoever has come since" {
  has_left = each(false, true)
  site = expiring(20, 300)
  with_old_maps(site, 2, periods => {
    total = "TOTAL {time.format(periods[0] - 1h)} {time.format(periods[1] + 1s)}"
    ask_and_pause("first", total)
    expire(periods[0])
    ask_and_pause("second", total)
    if has_left { close("first") } else { _ = read_on("first") }
    wait(2s)

    expect restarts_with(site.set("keep_days", none))
    expect periods.map(period => ask("GRID {time.format(period)}").starts_with("OK "))
      == [false, true]
  })
}

test "totals that begin just as a map expires have it in all of their cells or in none" {
  with_old_maps(expiring(20, 300), 2, periods => {
    total = "TOTAL {time.format(periods[0])} {time.format(periods[1] + 1s)}"
    (with_map, later) = (ask(total), periods[0] + 24h + 1s)
    expect report("a", later, "-50 9") == "ok"
    wait(later + 1s - 2ms - Clock.now())
    simulate(only: [], () => tasks.each_index(6, i => {
      wait(2ms * i)
      ask_and_pause("modeler-{i}", total)
    }))

    wait(2s)
    without_map = ask(total)
    replies = List.filled_by(6, i => read_on("modeler-{i}"))
    expect replies.count(reply => reply == with_map) + replies.count(reply => reply == without_map)
      == 6
  })
}
