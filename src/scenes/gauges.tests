// Gauges' reports, and the states that they lead to.
import sim
import tasks
import time
import server/scenarios { kill, move_clock, power_loss, set_disk_fault, start, wait }
import ../geometry { Point }
import ../main { restarts_with, with_settled, with_site }
import ./clients { ask, report, report_from, results, rows, send_datagram, signed_by }
import ./sites { gauged, trio, uneven }

with scenarios

test "a gauge's report has a link's deadlines, and needs its own key" {
  with_site(gauged, () => {
    expect report("g", Clock.now() - 331s, "0.1") == "late"
    expect report("g", Clock.now() + 62s, "0.1") == "early"
    expect send_datagram("g", signed_by("a", "g {time.format(Clock.now())} 0.1")) == ""
    set_disk_fault(:full)
    expect report("g", Clock.now(), "0.1") == "down"
  })
}

test "a period in which only a gauge reported is published, with every cell unknown" {
  with_site(gauged, () => {
    period = gauged.next_period()
    expect report("g", period, "0.1") == "ok"
    expect report("g", period, "0.1") == "repeat"
    wait(1m)
    expect report("g", period + 1m, "0.254") == "ok"
    for values in ["-0.1", "100.01", "0.1 8"] { expect report("g", Clock.now(), values) == "" }
    expect ask("GAUGES") == "ERR missing\n"

    _ = gauged.next_period()
    expect ask("GAUGES").lines() == [
      "OK 1 {time.Timestamp.of(period)} {time.Timestamp.of(period + 5m)}",
      "gauge,state,mm",
      "g,raining,0.35",
    ]

    expect rows("LINKS")
      == ["long", "a", "b", "c", "d", "e"].map(name => "{name},silent,,,,unknown")
    expect rows("GRID {time.format(period)}").count(line => line.ends_with(",,unknown")) == 600
  })
}

test "GAUGES goes by the file's order, and a gauge by its name" {
  with_site(trio.with_gauges(["h", "g"]), () => {
    period = trio.next_period()
    expect report("g", period, "100") == "ok" and report("g", period + 1s, "100") == "ok"
    expect report("h", period, "-0.001") == "ok"
    _ = trio.next_period()
    expect rows("GAUGES") == ["h,dry,0.00", "g,raining,200.00"]

    expect restarts_with(trio)
    trio.play(["-50", "-50", "-50"])
    expect rows("GAUGES").is_empty()

    expect restarts_with(trio.with_gauges(["g", "new", "h"], at: Point { x: 7000, y: 0 }))
    expect rows("GAUGES") == ["g,raining,", "new,silent,", "h,silent,"]
  })
}

test "copies of a gauge's report that arrive together count once, beside its other reports" {
  with_site(trio.with_gauges(["g"]), () => {
    now = trio.next_period()
    replies = simulate(
      only: [],
      () => tasks.map_index(4, i => report_from("copy-{i}", "g", now + 1s * (i % 2), "0.1")),
    )
    expect replies.sorted() == ["ok", "ok", "repeat", "repeat"]
    _ = trio.next_period()
    expect rows("GAUGES") == ["g,raining,0.20"]
  })
}

test "whatever fails, a gauge's report that got ok is kept, and counts once if it's sent again" {
  // Recovering from a fault can take minutes, and the period has to stay open meanwhile.
  patient = trio.with_gauges(["g"]).set("grace_seconds", 3600)
  with_site(patient, () => {
    period = trio.this_period()
    reply = simulate(() => report("g", period, "0.1"))
    again = report_from("second-try", "g", period, "0.1")
    expect again == "repeat" or (again == "ok" and reply != "ok")

    expect report("g", period + 1s, "0.02") == "ok"
    power_loss()
    start([])
    move_clock(1h)
    wait(2m)
    expect rows("GAUGES") == ["g,raining,0.12"]
  })
}

test "whatever fails as its period is published, a gauge's rain counts once and then lingers" {
  with_site(trio.with_gauges(["g"]), () => {
    period = trio.next_period()
    expect report("g", period, "0.1") == "ok"
    wait(period + 64s - Clock.now())
    sim.allow_panics(1)  // That's how the store stops a change whose rows can't be read.
    simulate(() => wait(2s))

    _ = trio.next_period()
    power_loss()
    start([])
    expect rows("GAUGES") == ["g,raining,0.10"]
    expect report("g", Clock.now(), "0") == "ok"
    _ = trio.next_period()
    expect rows("GAUGES") == ["g,raining,0.00"]
  })
}

test "a gauge that tips again after 50 silent hours is raining" {
  set_time_limit(120s)
  with_settled(uneven, () => {
    uneven.play(uneven.calm(), rain: "0.2")
    uneven.play(uneven.calm(), 599)
    uneven.play(["-51.30", "-50.91", "-50.65", "-50.45"], rain: "0.2")
    expect rows("GAUGES") == ["g,raining,0.20"]
    expect results() == ["light 1.00", "light 1.00", "light 1.00", "light 0.99"]
  })
}

test "tips are of one spell unless they're over six and a half hours apart, despite restarts" {
  set_time_limit(120s)
  (gap, status) = each((78, "stuck"), (79, "raining"))
  with_settled(uneven, () => {
    for _ in 0..8 {
      uneven.play(uneven.calm(), rain: "0.2")
      kill()
      start([])
      uneven.play(uneven.calm(), gap - 1)
    }

    uneven.play(uneven.calm(), rain: "0.2")
    expect rows("GAUGES") == ["g,{status},0.20"]
  })
}
