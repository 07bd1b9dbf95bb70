// These tests run the real main on a simulated network, disk and clock.
import codec
import random
import sha256
import sim
import tasks
import time
import server/scenarios {
  checkpoint, close, count_writes_containing, kill, send_sigterm, write_file, move_clock,
  power_loss, set_disk_fault, start, udp_connect_to, wait, write_bytes, write_bytes_until,
}
import ./geometry { Grid, Point }
import ./sites { Site, expiring, gauged, quartered, trio, uneven }

with scenarios

const test_secret = "a secret for the tests"

fn with_site(site: Site, scenario: fn()) {
  scenarios.run(
    main,
    settings: [
      "REPORT_SECRET={test_secret}",
      "--network",
      "network.json",
      "--reports",
      "127.0.0.1:8091",
      "--queries",
      "127.0.0.1:8090",
    ],
    files: [("network.json", site.file())],
    scenario,
  )
}

// Returns whether the server starts again with this file. If it doesn't, it has to exit with 2.
fn restarts_with(site: Site, secret: Str = test_secret) -> Bool {
  kill()
  write_file("network.json", site.file())
  since = checkpoint()
  start(["REPORT_SECRET={secret}"])
  expect since.exit_codes().is_empty() or since.exit_codes() == [2]
  since.exit_codes().is_empty()
}

// Sends a datagram, and returns the reply, which is empty if there wasn't one.
fn send_datagram(sender: Str, text: Str) -> Text {
  udp_connect_to(sender, 8091)
  write_bytes(sender, text, 2s).bytes().utf8_lossy().trim_end()
}

fn hmac(key: Str, text: Str) -> Text { codec.hex(sha256.hmac(key, text).to_send()) }

fn signed_by(link: Str, body: Str, secret: Str = test_secret) -> Text {
  "{body} {hmac(hmac(secret, link), body)}"
}

// Returns the first word of the reply, passing over any delayed replies to other reports.
fn report(link: Str, measured: Moment, values: Str) -> Text {
  report_from(link, link, measured, values)
}

fn report_from(sender: Str, link: Str, measured: Moment, values: Str) -> Text {
  var reply = send_datagram(sender, signed_by(link, "{link} {time.format(measured)} {values}"))
  while not reply.is_empty() {
    if reply.strip_suffix(" {link} {time.Timestamp.of(measured)}") is some(outcome) {
      return outcome
    }

    reply = send_datagram(sender, "")
  }

  ""
}

fn ask(query: Str) -> Text {
  reply = write_bytes("modeler", "{query}\n", 10s)
  close("modeler")
  reply.bytes().utf8_lossy()
}

// Returns the lines of data in a query's reply.
fn rows(query: Str) -> List<Text> {
  lines = ask(query).lines().map(line => Text(line))
  expect lines[0].starts_with("OK {lines.size - 2} ")
  copy lines[2..]
}

fn Site.this_period(self) -> Moment { Clock.now().round_down(@period_length()) }

// Waits until this period has been published, and returns the one that has begun since.
fn Site.next_period(self) -> Moment {
  period = @this_period() + @period_length()
  wait(period + @grace() + 1s - Clock.now())
  period
}

// The links all report at once. Each has a level, which is at 8 °C unless a temperature follows it.
fn Site.report_all(self, measured: Moment, readings: [Text]) {
  expect readings.size == @links.size
  replies = tasks.map_index(readings.size, link => {
    reading = readings[link]
    report(@links[link].name, measured, if reading.has(' ') { reading } else { "{reading} 8" })
  })

  expect replies.all(reply => reply == "ok")
}

// In each of these periods every link reports once, and so does the gauge g if it has `rain`.
// Returns when the last has been published.
fn Site.play(self, readings: [Text], periods: Size = 1, rain: Text? = none) {
  for _ in 0..periods {
    @report_all(Clock.now(), readings)
    if rain is some(mm) { expect report("g", Clock.now(), mm) == "ok" }
    _ = @next_period()
  }
}

// Every link has a dry level of -50 when the scenario begins, and a gauge has reported `rain`.
fn with_settled(site: Site, rain: Text? = none, scenario: fn()) {
  with_site(site, () => {
    _ = site.next_period()
    site.play(List.filled(site.links.size, Text("-50")), site.settling_periods(), rain)
    scenario()
  })
}

test "an acknowledged report survives a power failure, and isn't counted again" {
  with_site(trio, () => {
    now = trio.next_period()
    expect report("a", now, "-50") == "ok"
    power_loss()
    start([])
    expect report("a", now, "-50") == "repeat"
    expect report("b", now, "-50") == "ok"
  })
}

test "a report from too far in the past or the future is refused" {
  with_site(trio, () => {
    expect report("a", Clock.now() - 66s, "-50") == "late"
    expect report("a", Clock.now() + 62s, "-50") == "early"
    expect report("a", Clock.now() + 24h * 365 * 5000, "-50") == "early"
  })
}

test "a stranger gets no reply" {
  with_site(trio, () => {
    expect report("nobody", Clock.now(), "-50") == ""
    expect send_datagram("a", "hello") == ""
  })
}

test "a report that's unsigned, altered or signed by another link is ignored" {
  with_site(trio, () => {
    body = "a {time.format(Clock.now())} -50"
    expect send_datagram("a", body) == ""
    expect send_datagram("a", "{body} ") == ""
    expect send_datagram("a", signed_by("b", body)) == ""
    expect send_datagram("a", signed_by("a", body).replace(" -50", " -70")) == ""
    expect send_datagram("a", "{signed_by("a", body)}\n").starts_with("ok a ")
  })
}

test "a signature that's wrong in one digit, or cut short, is ignored" {
  with_site(trio, () => {
    body = "a {time.format(Clock.now())} -50"
    right = hmac(hmac(test_secret, "a"), body)
    wrong =
      [0, 31, 63].map(at => "{right[..at]}{if right[at] == '0' { 1 } else { 0 }}{right[at + 1..]}")
    for signature in wrong + [right[..2], right[..62], "{right}00", hmac(test_secret, body)] {
      expect send_datagram("a", "{body} {signature}") == ""
    }

    expect send_datagram("a", "{body} {right}").starts_with("ok a ")
  })
}

test "no reply depends on the secret, and neither it nor a key is logged or saved" {
  secret = each(test_secret, "another secret, of another length")
  with_site(trio, () => {
    since = checkpoint()
    start(["REPORT_SECRET={secret}"])
    now = trio.next_period()
    at = List.filled_by(3, i => "{time.Timestamp.of(now + 2m * (i - 1))}")
    exchanges: List<(Text, Text)> = [
      (signed_by("a", "a {at[1]} -50", secret), "ok a {at[1]}"),
      (signed_by("a", "a {at[1]} -51", secret), "repeat a {at[1]}"),
      (signed_by("a", "a {at[0]} -50", secret), "late a {at[0]}"),
      (signed_by("a", "a {at[2]} -50", secret), "early a {at[2]}"),
      (signed_by("a", "b {at[1]} -50", secret), ""),
      (signed_by("b", "b {at[1]} -50", "a guess at the secret"), ""),
      (signed_by("nobody", "nobody {at[1]} -50", secret), ""),
    ]

    for (datagram, reply) in exchanges { expect send_datagram("tower", datagram) == reply }
    set_disk_fault(:full)
    expect send_datagram("tower", signed_by("b", "b {at[1]} -50", secret)) == "down b {at[1]}"
    set_disk_fault(:ok)

    _ = trio.next_period()
    expect rows("LINKS")
      == ["a,settling,-50.00,,,unknown", "b,silent,,,,unknown", "c,silent,,,,unknown"]
    expect ask("SECRET") == "ERR unknown\n"
    for hidden in [Text(secret), hmac(secret, "a"), hmac(secret, "b")] {
      expect since.places_reached(hidden).is_empty() and count_writes_containing(hidden) == 0
    }
  })
}

test "a report that can't be saved isn't acknowledged" {
  with_site(trio, () => {
    now = Clock.now()
    set_disk_fault(:full)
    expect report("a", now, "-50") == "down"
    set_disk_fault(:ok)
    expect report("a", now, "-50") == "ok"
  })
}

test "LINKS shows what each link saw in the latest period" {
  with_settled(trio, () => {
    period = trio.this_period()
    trio.play(["-54 9", "-52.5 1", "-45 9"])
    expect ask("LINKS").lines() == [
      "OK 3 {time.Timestamp.of(period)} {time.Timestamp.of(period + 1m)}",
      "link,verdict,dbm,dry_dbm,mm_per_hour,quality",
      "a,wet,-54.00,-50.00,4.00,good",
      "b,wet,-52.50,-50.00,2.50,doubtful",
      "c,settling,-45.00,-50.00,,unknown",
    ]

    expect report("a", Clock.now(), "-54 9") == "ok"
    _ = trio.next_period()
    expect rows("LINKS")[..2]
      == ["a,unwitnessed,-54.00,-50.00,,unknown", "b,silent,,-50.00,,unknown"]
  })
}

test "a link is still raised after a power failure" {
  with_settled(trio, () => {
    trio.play(["-50 9", "-50 9", "-45 9"])
    expect rows("LINKS")[2] == "c,dry,-45.00,-50.00,0.00,good"
    power_loss()
    start([])
    trio.play(["-56 9", "-56 9", "-51 9"])
    expect rows("LINKS")[2] == "c,settling,-51.00,-50.00,,unknown"
    expect rows("GRID")[24] == "1000,5000,6.00,good"
  })
}

test "finely measured reports are rounded, and their signatures cover what was sent" {
  with_settled(trio, () => {
    trio.play(["-50 6.125", "-47.300000000000004 8", "-50 2.005"])
    expect rows("LINKS") == [
      "a,dry,-50.00,-50.00,0.00,good",
      "b,dry,-47.30,-50.00,0.00,good",
      "c,dry,-50.00,-50.00,0.00,doubtful",
    ]

    trio.play(["-50 8", "-50 8", "-50 2.0051"])
    expect rows("LINKS")[2] == "c,dry,-50.00,-50.00,0.00,good"

    datagram = signed_by("a", "a {time.format(Clock.now())} -47.3")
    expect send_datagram("a", datagram.replace(" -47.3", " -47.300000000000004")) == ""
  })
}

test "a report's ranges are checked after it's rounded" {
  with_site(trio, () => {
    for values in ["-200.0000006", "-50 100.006", "nan"] {
      expect report("a", Clock.now(), values) == ""
    }

    expect report("a", Clock.now(), "-200.0000004") == "ok"
  })
}

test "a report may fill its datagram with decimals" {
  with_site(trio, () => {
    now = Clock.now()
    room = 256 - signed_by("a", "a {time.format(now)} -47. 6.125").size
    expect report("a", now, "-47.{"3".repeat(room)} 6.125") == "ok"
  })
}

test "a line that isn't a query closes the connection" {
  with_site(trio, () => {
    reply = write_bytes("stranger", "LINKS\nHELLO\nLINKS\n", 1s)
    expect reply.bytes() == "ERR missing\nERR unknown\n" and reply.is_closed()
  })
}

test "copies of a report that arrive together count once" {
  with_site(trio, () => {
    now = trio.next_period()
    datagram = signed_by("a", "a {time.format(now)} -50")
    replies = simulate(only: [], () => tasks.map_index(3, i => send_datagram("copy-{i}", datagram)))
    expect replies.sorted()
      == ["ok", "repeat", "repeat"].map(word => "{word} a {time.Timestamp.of(now)}")
    expect report("a", now + 1s, "-52") == "ok"
    _ = trio.next_period()
    expect rows("LINKS")[0] == "a,settling,-51.00,,,unknown"
  })
}

test "a report that arrives as its period closes is counted exactly if it got ok" {
  with_settled(trio, () => {
    period = trio.this_period()
    expect report("a", period, "-50") == "ok"
    wait(period + 64s - Clock.now())
    set_disk_fault(:slow(300ms))
    arrivals = [("a", 900ms), ("b", 1s), ("c", 1.1s)]
    replies = simulate(only: [], () => tasks.map(arrivals, ((link, delay)) => {
      wait(delay)
      report(link, period + 59s, "-49")
    }))

    set_disk_fault(:ok)
    wait(5s)
    expect replies.all(reply => reply == "ok" or reply == "late")
    levels = rows("LINKS").map(line => Text(line.split(',').get(2) else "no column"))
    expect levels == [
      if replies[0] == "ok" { "-49.50" } else { "-50.00" },
      if replies[1] == "ok" { "-49.00" } else { "" },
      if replies[2] == "ok" { "-49.00" } else { "" },
    ]
  })
}

test "times at the ends of the calendar get ordinary replies" {
  with_settled(trio, () => {
    (earliest, last) = ("0000-01-01T00:00:00Z", "9999-12-31T23:59:00Z")
    expect send_datagram("a", signed_by("a", "a {earliest} -50")).starts_with("late a ")
    expect send_datagram("a", signed_by("a", "a {last} -50")).starts_with("early a ")
    expect ask("GRID {each(earliest, last)}") == "ERR missing\n"
    expect rows("TOTAL {earliest} 0000-01-01T00:01:00Z")[0] == "1000,1000,,,0,0,unknown"
    expect rows("SERIES 0 0 9999-12-31T23:58:00Z {last}")[0].ends_with(",,unknown")
  })
}

test "setting the clock back doesn't reopen a period" {
  with_settled(trio, () => {
    move_clock(-1m)
    expect report("a", Clock.now(), "-60") == "late"
  })
}

test "a link that has been silent for over 30 days has to settle again" {
  with_settled(trio, () => {
    days = each(29, 31)
    move_clock(24h * days)
    _ = trio.next_period()
    trio.play(["-53 9", "-53 9", "-53 9"])
    expect rows("LINKS")[0].starts_with(if days == 29 { "a,wet," } else { "a,settling," })
  })
}

test "GRID maps shared fading as rain, and leaves far cells unknown" {
  with_settled(trio, () => {
    period = trio.this_period()
    trio.play(["-54 9", "-52 9", "-50 9"])
    expect ask("GRID").lines()[..3] == [
      "OK 36 {time.Timestamp.of(period)} {time.Timestamp.of(period + 1m)}",
      "x,y,mm_per_hour,quality",
      "1000,1000,4.00,good",
    ]

    cells = rows("GRID")
    expect cells[12] == "1000,3000,2.00,good" and cells[24] == "1000,5000,0.00,good"
    expect cells[8] == "17000,1000,,unknown"
    expect rows("GRID {time.format(period + 59s)}") == cells
    expect rows("GRID {time.format(period - 1s)}")[0] == "1000,1000,,unknown"
    expect ask("GRID {time.format(period + 1m)}") == "ERR missing\n"
    expect ask("GRID today") == "ERR bad\n"
  })
}

test "one link's deep fade leaves the map dry" {
  with_settled(trio, () => {
    trio.play(["-50 9", "-90 9", "-50 9"])
    expect rows("GRID").all(line => line.ends_with(",0.00,good") or line.ends_with(",,unknown"))
    expect rows("GRID")[12] == "1000,3000,0.00,good"
  })
}

test "the cells under an outvoted link that reports frost are doubtful, and so are their totals" {
  with_settled(trio, () => {
    period = trio.this_period()
    trio.play(["-50 4", "-50 4", "-60 -5"])
    expect rows("LINKS")[2] == "c,outvoted,-60.00,-50.00,,unknown"
    expect rows("GRID")[24] == "1000,5000,0.00,doubtful"
    expect rows("TOTAL {time.format(period)} {time.format(period + 1m)}")[24]
      == "1000,5000,0.000,0.000,1,1,doubtful"
  })
}

test "saved maps are never read with another grid or length of period" {
  changed =
    each(Site { ..trio, grid: Grid { ..trio.grid, columns: 13 } }, trio.set("period_seconds", 30))
  with_site(trio, () => { expect not restarts_with(changed) })
}

// This runs many times, with a crash, a power failure or a bad disk at each step of publishing.
test "whatever fails, acknowledged reports are published" {
  with_settled(trio, () => {
    period = trio.this_period()
    for link in ["a", "b"] { expect report(link, Clock.now(), "-53 9") == "ok" }
    wait(period + 64s - Clock.now())
    simulate(() => wait(2s))

    wait(10s)
    expect rows("GRID {time.format(period)}")[0] == "1000,1000,3.00,good"
  })
}

test "the server carries on if a saved map can't be read as it looks for expired ones" {
  with_site(trio, () => {
    period = trio.next_period()
    expect report("a", period, "-50") == "ok"
    wait(period + 64s - Clock.now())
    sim.allow_panics(1)  // That's how the store stops a change whose rows can't be read.
    simulate(
      replay: "error(Disk.read_at_yielding, 1, failed(other)), error(Disk.read_at_yielding, 2, failed(other))",
      () => wait(2s),
    )

    trio.play(["-51", "-50", "-50"])
    expect rows("LINKS")[0].starts_with("a,settling,-51.00,")
  })
}

test "totals and series mark snowy periods, and don't take unknown ones for dry" {
  with_settled(trio, () => {
    first = trio.this_period()
    trio.play(["-56 9", "-56 9", "-56 9"])
    trio.play(["-62 0.5", "-62 0.5", "-62 0.5"])
    _ = trio.next_period()  // Nobody reports.
    trio.play(["-53 9", "-53 9", "-53 9"])
    at = List.filled_by(9, i => "{time.Timestamp.of(first + 1m * i)}")

    expect rows("TOTAL {at[0]} {at[1]}")[0] == "1000,1000,0.100,0.000,1,0,good"
    expect rows("TOTAL {at[2]} {at[3]}")[0] == "1000,1000,,,0,0,unknown"
    expect rows("TOTAL {at[2]} {at[4]}")[0] == "1000,1000,0.050,0.000,1,0,partial"
    expect rows("TOTAL {at[7]} {at[8]}")[0] == "1000,1000,,,0,0,unknown"
    whole = rows("TOTAL {at[0]} {at[4]}")
    expect whole[25] == "3000,5000,0.350,0.200,3,1,doubtful"
    expect whole[35] == "23000,5000,,,0,0,unknown"

    expect rows("SERIES 3999 4000 {at[0]} {at[4]}")
      == ["{at[0]},6.00,good", "{at[1]},12.00,doubtful", "{at[2]},,unknown", "{at[3]},3.00,good"]
    expect rows("SERIES 23000 0 {at[0]} {at[1]}") == ["{at[0]},,unknown"]
    expect ask("SERIES -1 0 {at[0]} {at[4]}") == "ERR outside\n"
  })
}

test "SERIES gives each cell what GRID does" {
  with_settled(trio, () => {
    period = trio.this_period()
    trio.play(["-54 9", "-52 9", "-57 0"])
    (from, until) = (time.Timestamp.of(period), time.Timestamp.of(period + 1m))
    for line in rows("GRID") {
      [x, y, rate, quality] = line.split(',').list()[..] else panic("a line has four columns")
      expect rows("SERIES {x} {y} {from} {until}") == ["{from},{rate},{quality}"]
    }
  })
}

test "maps are removed after keep_days, but not just because the clock jumps" {
  with_settled(trio, () => {
    first = trio.this_period()
    trio.play(["-53 9", "-53 9", "-53 9"])
    total = "TOTAL {time.format(first)} {time.format(first + 1m)}"
    move_clock(24h)
    _ = trio.next_period()
    second = trio.this_period()
    trio.play(["-52 9", "-52 9", "-52 9"])

    move_clock(36h)
    _ = trio.next_period()
    expect rows(total)[0] == "1000,1000,0.050,0.000,1,0,good"

    trio.play(["-50 9", "-50 9", "-50 9"])
    expect ask("GRID {time.format(first)}") == "ERR missing\n"
    expect rows(total)[0] == "1000,1000,,,0,0,unknown"
    expect rows("GRID {time.format(second)}")[0] == "1000,1000,2.00,good"
  })
}

test "once keep_days is taken out of the network file, every map is kept" {
  with_settled(trio, () => {
    first = trio.this_period()
    trio.play(["-53 9", "-53 9", "-53 9"])
    expect restarts_with(trio.set("keep_days", none))

    move_clock(24h * 20)
    _ = trio.next_period()
    trio.play(["-50 9", "-50 9", "-50 9"])
    expect rows("GRID {time.format(first)}")[0] == "1000,1000,3.00,good"
  })
}

test "whatever fails, a report that got ok is kept, and one that's sent again counts once" {
  with_site(trio, () => {
    // Recovering from a fault can take minutes, and the period has to stay open meanwhile.
    expect restarts_with(trio.set("grace_seconds", 3600))

    period = trio.this_period()
    reply = simulate(() => report("a", period, "-50"))

    // This comes from another port, where a copy of the first reply can't be taken for its own.
    again = report_from("second-try", "a", period, "-50")
    expect again == "repeat" or (again == "ok" and reply != "ok")

    expect report("a", period + 1s, "-52") == "ok"
    power_loss()
    start([])
    move_clock(1h)
    wait(2m)
    expect rows("LINKS")[0] == "a,settling,-51.00,,,unknown"
  })
}

test "the server doesn't start with a weak secret or a mistake in the network" {
  (secret, name) = each(("", "b"), ("short", "b"), (test_secret, "a"), (test_secret, "b,c"))
  var site = copy trio
  site.links[1].name = name
  with_site(trio, () => {
    since = checkpoint()
    expect not restarts_with(site, secret)
    expect secret.is_empty() or since.places_reached(secret).is_empty()
  })
}

test "periods are published in order, even if the disk stalls on the earlier one's only report" {
  with_site(trio.set("period_seconds", 1).set("keep_days", none), () => {
    first = trio.next_period() + 7s
    expect report("a", first + 1s, "-51") == "ok"
    wait(first + 5.5s - Clock.now())
    set_disk_fault(:slow(1.8s))
    expect report("a", first, "-50") == "ok"
    set_disk_fault(:ok)

    wait(20s)
    expect rows("GRID {time.format(first)}").size == 36
    expect rows("LINKS")[0] == "a,settling,-51.00,,,unknown"
  })
}

// The three links, with this JSON value as a's `afresh_at`.
fn afresh_at(value: Str) -> Site {
  var site = trio
  site.links[0].afresh_at = Text(value)
  site
}

test "the server doesn't start with an afresh_at that isn't a time" {
  value = each(
    `"soon"`,
    `""`,
    `"2027-01-09"`,
    `"2027-01-09T10:00:00"`,
    `"2027-02-30T10:00:00Z"`,
    "1800000000",
    "true",
  )
  with_site(trio, () => { expect not restarts_with(afresh_at(value)) })
}

test "a link that starts afresh keeps its reports and maps, and a restart doesn't repeat it" {
  with_settled(trio, () => {
    rainy = trio.this_period()
    trio.play(["-53 9", "-53 9", "-50 9"])
    expect report("a", Clock.now(), "-52.5 9") == "ok"
    expect restarts_with(afresh_at(`"2001-01-01T00:00:00Z"`))
    expect rows("LINKS")[0] == "a,wet,-53.00,-50.00,3.00,good"

    wait(1s)
    trio.play(["-53.5 9", "-50 9", "-50 9"])
    expect rows("LINKS")[0] == "a,settling,-53.00,,,unknown"
    trio.play(["-53 9", "-50 9", "-50 9"])

    expect restarts_with(
      afresh_at(each(`"2001-01-01T00:00:00Z"`, `"2001-01-01T02:00:00.000+02:00"`))
    )
    trio.play(["-53 9", "-50 9", "-50 9"])
    expect rows("LINKS")[0] == "a,dry,-53.00,-53.00,0.00,good"
    expect rows("GRID {time.format(rainy)}")[0] == "1000,1000,3.00,good"
  })
}

// The new dry level is the mean of the first two periods. It would be another if the fresh start
// were lost, late or repeated.
test "whatever fails, a link starts afresh exactly once" {
  is_silent = each(false, true)
  with_settled(trio, () => {
    period = trio.this_period()
    expect restarts_with(afresh_at("\"{time.format(period)}\""))
    expect report("b", period, "-50 9") == "ok"
    if not is_silent { expect report("a", period, "-51 9") == "ok" }
    wait(period + 64s - Clock.now())
    simulate(() => wait(2s))

    _ = trio.next_period()
    power_loss()
    start([])
    if is_silent {
      expect rows("LINKS")[0] == "a,silent,,,,unknown"
      trio.play(["-51 9", "-50 9", "-50 9"])
    }

    trio.play(["-50.5 9", "-50 9", "-50 9"])
    expect rows("LINKS")[0] == "a,settling,-50.50,-50.75,,unknown"
  })
}

// ## Gauges

test "the server doesn't start with a gauge that has a bad name or no place" {
  wrong = each(
    gauged.with_gauges(["long"]),
    gauged.with_gauges(["g,h"]),
    gauged.with_gauges(["g"], at: none),
  )
  with_site(gauged, () => { expect not restarts_with(wrong) })
}

test "the server only starts if the gauges' settings are in range" {
  (setting, low, high) = each<(Text, Int, Int)>(
    ("gauge_meters", 1, 100_000),
    ("linger_seconds", 0, 86_400),
    ("stuck_seconds", 1, 2_592_000),
  )
  value = each(low - 1, low, high, high + 1)
  changed = gauged.set(setting, value)
  with_site(gauged, () => { expect restarts_with(changed) == (low <= value <= high) })
}

test "a gauge's report has a link's deadlines, and needs its own key" {
  with_site(gauged, () => {
    expect report("g", Clock.now() - 331s, "0.1") == "late"
    expect report("g", Clock.now() + 62s, "0.1") == "early"
    expect send_datagram("g", signed_by("a", "g {time.format(Clock.now())} 0.1")) == ""
    set_disk_fault(:full)
    expect report("g", Clock.now(), "0.1") == "down"
  })
}

test "a period in which only a gauge reported is published, with every cell unknown" {
  with_site(gauged, () => {
    period = gauged.next_period()
    expect report("g", period, "0.1") == "ok"
    expect report("g", period, "0.1") == "repeat"
    wait(1m)
    expect report("g", period + 1m, "0.254") == "ok"
    for values in ["-0.1", "100.01", "0.1 8"] { expect report("g", Clock.now(), values) == "" }
    expect ask("GAUGES") == "ERR missing\n"

    _ = gauged.next_period()
    expect ask("GAUGES").lines() == [
      "OK 1 {time.Timestamp.of(period)} {time.Timestamp.of(period + 5m)}",
      "gauge,state,mm",
      "g,raining,0.35",
    ]

    expect rows("LINKS")
      == ["long", "a", "b", "c", "d", "e"].map(name => "{name},silent,,,,unknown")
    expect rows("GRID {time.format(period)}").count(line => line.ends_with(",,unknown")) == 600
  })
}

test "GAUGES goes by the file's order, and a gauge by its name" {
  with_site(trio.with_gauges(["h", "g"]), () => {
    period = trio.next_period()
    expect report("g", period, "100") == "ok" and report("g", period + 1s, "100") == "ok"
    expect report("h", period, "-0.001") == "ok"
    _ = trio.next_period()
    expect rows("GAUGES") == ["h,dry,0.00", "g,raining,200.00"]

    expect restarts_with(trio)
    trio.play(["-50", "-50", "-50"])
    expect rows("GAUGES").is_empty()

    expect restarts_with(trio.with_gauges(["g", "new", "h"], at: Point { x: 7000, y: 0 }))
    expect rows("GAUGES") == ["g,raining,", "new,silent,", "h,silent,"]
  })
}

test "copies of a gauge's report that arrive together count once, beside its other reports" {
  with_site(trio.with_gauges(["g"]), () => {
    now = trio.next_period()
    replies = simulate(
      only: [],
      () => tasks.map_index(4, i => report_from("copy-{i}", "g", now + 1s * (i % 2), "0.1")),
    )
    expect replies.sorted() == ["ok", "ok", "repeat", "repeat"]
    _ = trio.next_period()
    expect rows("GAUGES") == ["g,raining,0.20"]
  })
}

test "whatever fails, a gauge's report that got ok is kept, and counts once if it's sent again" {
  // Recovering from a fault can take minutes, and the period has to stay open meanwhile.
  patient = trio.with_gauges(["g"]).set("grace_seconds", 3600)
  with_site(patient, () => {
    period = trio.this_period()
    reply = simulate(() => report("g", period, "0.1"))
    again = report_from("second-try", "g", period, "0.1")
    expect again == "repeat" or (again == "ok" and reply != "ok")

    expect report("g", period + 1s, "0.02") == "ok"
    power_loss()
    start([])
    move_clock(1h)
    wait(2m)
    expect rows("GAUGES") == ["g,raining,0.12"]
  })
}

test "whatever fails as its period is published, a gauge's rain counts once and then lingers" {
  with_site(trio.with_gauges(["g"]), () => {
    period = trio.next_period()
    expect report("g", period, "0.1") == "ok"
    wait(period + 64s - Clock.now())
    sim.allow_panics(1)  // That's how the store stops a change whose rows can't be read.
    simulate(() => wait(2s))

    _ = trio.next_period()
    power_loss()
    start([])
    expect rows("GAUGES") == ["g,raining,0.10"]
    expect report("g", Clock.now(), "0") == "ok"
    _ = trio.next_period()
    expect rows("GAUGES") == ["g,raining,0.00"]
  })
}

// ## Light rain

// A level for the long link, and one for all five short ones.
fn long_and_short(long: Str, short: Str) -> List<Text> {
  [Text(long)] + List.filled(5, Text(short))
}

const calm = long_and_short("-50", "-50")
const drizzle = long_and_short("-50.76", "-50.25")
const steady_rain = long_and_short("-51.54", "-50.51")

// What the gauge g reports in a period.
const tip: Text = "0.1"
const no_rain: Text = "0"

fn column(line: Str, position: Size) -> Str { line.split(',').get(position) else "no column" }

// Each link's verdict, and its rate if it has one.
fn results() -> List<Text> {
  rows("LINKS").map(line => Text("{column(line, 1)} {column(line, 4)}".trim_end()))
}

fn dry_levels() -> List<Text> { rows("LINKS").map(line => Text(column(line, 3))) }

const all_dry = long_and_short("dry 0.00", "dry 0.00")
const all_light = long_and_short("light 0.50", "light 0.49")
const all_at_50 = long_and_short("-50.00", "-50.00")

test "links that are first heard under a raining gauge wait for the rain to end" {
  with_site(gauged, () => {
    gauged.play(steady_rain, 12 * 12, rain: tip)
    expect dry_levels() == long_and_short("", "")
    gauged.play(calm, 7 * 12, rain: no_rain)
    expect results() == all_dry and dry_levels() == all_at_50
  })
}

test "a tip pauses the wait for a first dry level, and doesn't restart it" {
  with_site(gauged, () => {
    gauged.play(calm, 60, rain: no_rain)
    gauged.play(calm, rain: tip)
    gauged.play(calm, 17, rain: no_rain)
    expect dry_levels() == long_and_short("", "")
    gauged.play(calm, rain: no_rain)
    expect dry_levels() == all_at_50
  })
}

// The line for the cell at (7500, 12500), which is on a's path.
fn cell_under_a(query: Str) -> Text { rows(query)[12 * 30 + 7] }

fn has_rain_on_map() -> Bool {
  rows("GRID").any(line => not line.ends_with(",0.00,good") and not line.ends_with(",,unknown"))
}

test "a day of 1 mm/h under a gauge is mapped in full, and heavy rain after it is wet" {
  with_settled(gauged, rain: no_rain, () => {
    from = gauged.this_period()
    for _ in 0..24 * 12 {
      gauged.play(steady_rain, rain: tip)
      expect results() == long_and_short("light 1.00", "light 0.99") and dry_levels() == all_at_50
    }

    total = cell_under_a("TOTAL {time.format(from)} {time.format(from + 24h)}")
    expect total.starts_with("7500,12500,") and total.ends_with(",good")
    expect column(total, 2).to_float() is some(mm) and 23.5 <= mm <= 24.5

    gauged.play(steady_rain.map(level => "{level} 1"), rain: tip)
    expect cell_under_a("GRID").ends_with(",doubtful")
    gauged.play(long_and_short("-66.21", "-55.40"), rain: tip)
    expect results() == long_and_short("wet 10.00", "wet 9.99")
  })
}

test "with no gauge, that day ends dry" {
  with_site(gauged.with_gauges([]), () => {
    gauged.play(calm, 7 * 12)
    gauged.play(steady_rain, 24 * 12)
    expect results() == long_and_short("outvoted", "dry 0.00")
  })
}

test "one tip vouches for seven periods, even if the gauge falls silent and the server is killed" {
  (afterward, status) = each<(Text?, Text)>((no_rain, "dry,0.00"), (none, "silent,"))
  with_settled(gauged, rain: no_rain, () => {
    for period in 1..=7 {
      gauged.play(drizzle, rain: if period == 1 { some(tip) } else { afterward })
      if afterward is none {
        kill()
        start([])
      }

      expect rows("GAUGES")[0].starts_with("g,raining,") and results() == all_light
    }

    gauged.play(drizzle, rain: afterward)
    expect rows("GAUGES") == ["g,{status}"] and results() == all_dry
  })
}

test "light rain takes a loss of the link's own, and a tenth of a fade from most of its voters" {
  with_settled(gauged, rain: no_rain, () => {
    gauged.play(calm, rain: tip)
    expect results() == all_dry and not has_rain_on_map()
    gauged.play(long_and_short("-54", "-50"), rain: tip)
    expect results() == long_and_short("outvoted", "dry 0.00") and not has_rain_on_map()

    gauged.play(["-50.76", "-50.15", "-50.15", "-50.15", "-50", "-50"], rain: tip)
    expect results()
      == ["light 0.50", "light 0.30", "light 0.30", "light 0.30", "dry 0.00", "dry 0.00"]
    gauged.play(["-50.76", "-50.15", "-50.15", "-50.14", "-50", "-50"], rain: tip)
    expect results() == ["dry 0.00", "dry 0.00", "dry 0.00", "light 0.28", "dry 0.00", "dry 0.00"]

    gauged.play(long_and_short("-57.98", "-50.25"), rain: tip)
    expect results() == long_and_short("light 5.00", "light 0.49")
    for period in 1..=13 {
      gauged.play(long_and_short("-58", "-50.25"), rain: tip)
      verdict = if period <= 12 { "outvoted" } else { "settling" }
      expect results() == long_and_short(verdict, "light 0.49")
    }
  })
}

test "links beyond a gauge's range stay dry, but learn nothing beside light ones" {
  (y, long) = each((40_500, "light 0.50"), (40_501, "dry 0.00"))
  far = gauged.with_gauges(["g"], at: Point { x: 10_500, y })
  with_settled(far, rain: no_rain, () => {
    gauged.play(drizzle, 12 * 12, rain: tip)
    expect results() == [long, "light 0.49", "dry 0.00", "light 0.49", "dry 0.00", "light 0.49"]
    expect dry_levels() == all_at_50
  })
}

test "a raised link stays off the map in light rain, until it has come back" {
  with_settled(gauged, rain: no_rain, () => {
    gauged.play(["-50", "-48.50", "-50", "-50", "-50", "-50"], rain: no_rain)
    for _ in 0..12 {
      gauged.play(["-50.76", "-48.75", "-50.25", "-50.25", "-50.25", "-50.25"], rain: tip)
      expect results()
        == ["light 0.50", "settling", "light 0.49", "light 0.49", "light 0.49", "light 0.49"]
    }

    gauged.play(calm, rain: tip)
    expect results() == all_dry
    gauged.play(drizzle, rain: tip)
    expect results() == all_light
  })
}

test "a gauge that never stops tipping is stuck after two days, until it has been dry" {
  set_time_limit(120s)
  drifted = long_and_short("-50.30", "-50.30")
  with_settled(gauged, rain: no_rain, () => {
    for _ in 0..576 {
      gauged.play(drifted, rain: tip)
      expect rows("GAUGES") == ["g,raining,0.10"]
      expect rows("LINKS").all(line => line.contains(",light,-50.30,-50.00,"))
    }

    gauged.play(drifted, rain: tip)
    expect rows("GAUGES") == ["g,stuck,0.10"] and results() == all_dry
    gauged.play(drifted, 6 * 12, rain: tip)
    expect dry_levels() == drifted

    gauged.play(drifted, 12)
    expect rows("GAUGES") == ["g,silent,"]
    power_loss()
    start([])
    gauged.play(drifted, rain: tip)
    expect rows("GAUGES") == ["g,stuck,0.10"]
    gauged.play(drifted, 6, rain: no_rain)
    expect rows("GAUGES") == ["g,stuck,0.00"]
    gauged.play(drifted, rain: no_rain)
    expect rows("GAUGES") == ["g,dry,0.00"]
    gauged.play(drifted, rain: tip)
    expect rows("GAUGES") == ["g,raining,0.10"]
  })
}

// ## Boxes

// A level for both links of each cell.
fn by_cell(levels: [Text]) -> List<Text> { levels.flat_map(level => [level, level]) }

// The scenario is given the starts of four published periods, and the end of the last.
fn with_quartered_rain(scenario: fn([Moment])) {
  with_settled(quartered, () => {
    first = quartered.this_period()
    quartered.play(by_cell(["-52", "-54", "-50", "-60"]))
    quartered.play(by_cell(["-50", "-50", "-50", "-50"]))
    quartered.play(by_cell(["-52", "-54", "-50", "-60.01"]))
    quartered.play(by_cell(["-52", "-54", "-50", "-60.03"]))
    scenario(List.filled_by(5, i => first + 5m * i))
  })
}

fn stamps(moments: [Moment]) -> List<Text> { moments.map(moment => "{time.Timestamp.of(moment)}") }

fn whole_grid_reply(at: [Text]) -> Text {
  """
    OK 4 {at[0]} {at[4]}
    period,mm_per_hour,cells,quality
    {at[0]},4.000,4,good
    {at[1]},0.000,4,good
    {at[2]},4.002,4,good
    {at[3]},4.008,4,good

    """
}

test "AREA gives a box's mean in each period, and the same after a restart" {
  with_quartered_rain(moments => {
    at = stamps(moments)
    expect ask("AREA 0 0 4000 4000 {at[0]} {at[4]}") == whole_grid_reply(at)
    kill()
    start([])
    expect ask("AREA 0 0 4000 4000 {at[0]} {at[4]}") == whole_grid_reply(at)

    expect rows("AREA 2000 0 4000 4000 {at[2]} {at[4]}")
      == ["{at[2]},7.005,2,good", "{at[3]},7.015,2,good"]
    expect rows("AREA 0 0 4000 2000 {at[0]} {at[1]}") == ["{at[0]},3.000,2,good"]
  })
}

test "a box has the centers on its west and south edges, and has to have one" {
  with_quartered_rain(moments => {
    at = stamps(moments)
    span = "{at[0]} {at[1]}"
    expect rows("AREA 1000 1000 3000 3000 {span}") == ["{at[0]},2.000,1,good"]
    expect rows("AREA 1000 1000 3001 3001 {span}") == ["{at[0]},4.000,4,good"]
    expect rows("AREA 1001 1001 3001 3001 {span}") == ["{at[0]},10.000,1,good"]

    for edges in ["1001 1001 3000 3000", "1000 0 1000 4000", "4000 0 0 4000"] {
      expect ask("AREA {edges} {span}") == "ERR empty\n"
    }

    for edges in ["-1 0 4000 4000", "0 0 4000 4001", "0 0 9000000000000000000 4000"] {
      expect ask("AREA {edges} {span}") == "ERR outside\n"
    }
  })
}

test "the connection stays open after AREA is refused" {
  with_quartered_rain(moments => {
    at = stamps(moments)
    exchanges: List<(Text, Text)> = [
      ("0 0 4000 {at[0]} {at[1]}", "ERR bad\n"),
      ("0 0 4000.5 4000 {at[0]} {at[1]}", "ERR bad\n"),
      ("0 0 4000 4000 {at[1]} {at[0]}", "ERR span\n"),
      ("0 0 4000 4000 {at[0]} {time.format(moments[0] + 5m * 110_001)}", "ERR long\n"),
      ("4000 0 0 4000 {at[0]} {at[1]}", "ERR empty\n"),
      ("-1 0 4000 4000 {at[0]} {at[1]}", "ERR outside\n"),
      ("0 0 4000 4000 {at[0]} {at[4]}", whole_grid_reply(at)),
    ]

    for (arguments, reply) in exchanges {
      expect write_bytes("modeler", "AREA {arguments}\n", 10s).bytes() == reply
    }
  })
}

test "a box's mean marks snow, and doesn't take unknown cells or periods for dry" {
  with_settled(trio, () => {
    first = trio.this_period()
    trio.play(["-56 9", "-56 9", "-56 9"])
    trio.play(["-62 0.5", "-62 0.5", "-62 0.5"])
    _ = trio.next_period()  // Nobody reports.
    trio.play(["-50 9", "-50 9", "-50 9"])
    at = stamps(List.filled_by(6, i => first + 1m * i))

    // A third of the grid is out of the links' reach.
    expect rows("AREA 0 0 24000 6000 {at[0]} {at[5]}") == [
      "{at[0]},6.000,24,partial",
      "{at[1]},12.000,24,doubtful",
      "{at[2]},,0,unknown",
      "{at[3]},0.000,24,partial",
      "{at[4]},,0,unknown",
    ]

    expect rows("AREA 0 0 16000 6000 {at[0]} {at[1]}") == ["{at[0]},6.000,24,good"]
    expect rows("AREA 16000 0 24000 6000 {at[0]} {at[2]}")
      == ["{at[0]},,0,unknown", "{at[1]},,0,unknown"]
  })
}

test "before the first map, a box is unknown, as a series is" {
  with_site(trio, () => {
    at = stamps([trio.next_period(), trio.this_period() + 1m])
    expect rows("AREA 0 0 24000 6000 {at[0]} {at[1]}") == ["{at[0]},,0,unknown"]
  })
}

test "a modeler who stops reading about a box holds up no other, and no report" {
  with_settled(trio, () => {
    period = trio.this_period()
    trio.play(["-56 9", "-56 9", "-56 9"])
    at = stamps([period - 1m * 100_000, period, period + 1m])
    _ = write_bytes_until("stalled", "AREA 0 0 24000 6000 {at[0]} {at[2]}\n", 1s, _ => true)
    wait(1s)
    expect report("a", Clock.now(), "-50 9") == "ok"
    expect rows("AREA 0 0 16000 6000 {at[1]} {at[2]}") == ["{at[1]},6.000,24,good"]
  })
}

test "modelers who ask about boxes at once each get their own, while the links report" {
  with_settled(trio, () => {
    period = trio.this_period()
    trio.play(["-54 9", "-52 9", "-50 9"])
    at = stamps([period, period + 1m])
    (means, outcomes) = simulate(
      only: [],
      () => tasks.all(
        () => tasks.map_index(3, i => {
          query = "AREA 0 0 2000 {2000 * (i + 1)} {at[0]} {at[1]}\n"
          Text(write_bytes("modeler-{i}", query, 10s).bytes().utf8_lossy().lines()[2])
        }),
        () => tasks.map(["a", "b", "c"], link => report(link, Clock.now(), "-50 9")),
      ),
    )
    expect means == ["{at[0]},4.000,1,good", "{at[0]},3.000,2,good", "{at[0]},2.000,3,good"]
    expect outcomes == ["ok", "ok", "ok"]
  })
}

// What the line for a box should end with, going by the lines that GRID gave for its cells.
fn plain_mean(cells: [Text]) -> Text {
  known = cells.filter(line => column(line, 3) != "unknown")
  if known.is_empty() { return ",0,unknown" }
  sum = 10 * known.sum(line => column(line, 2).replace(".", "").to_int() else panic("it's a rate"))
  (whole, rest) = (sum / known.size, sum % known.size)
  mean = if 2 * rest + whole % 2 > known.size { whole + 1 } else { whole }
  quality = if known.any(line => column(line, 3) == "doubtful") {
    "doubtful"
  } else if known.size < cells.size {
    "partial"
  } else {
    "good"
  }

  "{mean / 1000}.{(mean % 1000).zero_pad(3)},{known.size},{quality}"
}

test "AREA gives each box what a modeler would work out from GRID" {
  with_settled(Site { ..trio, grid: Grid { ..trio.grid, rows: 7 } }, () => {
    period = trio.this_period()
    trio.play(["-54.37 0", "-52.01 9", "-57.9 9"])
    at = stamps([period, period + 1m])
    cells = rows("GRID")
    var rng = random.new(1), qualities = Set<Text>()
    for _ in 0..300 {
      xs = [rng.below(49) * 500, rng.below(49) * 500].sorted()
      ys = [rng.below(29) * 500, rng.below(29) * 500].sorted()
      inside = cells.filter(line => {
        column(line, 0).to_int() is some(x)
          and xs[0] <= x < xs[1]
          and column(line, 1).to_int() is some(y)
          and ys[0] <= y < ys[1]
      })

      query = "AREA {xs[0]} {ys[0]} {xs[1]} {ys[1]} {at[0]} {at[1]}"
      if inside.is_empty() {
        expect ask(query) == "ERR empty\n"
      } else {
        expect rows(query) == ["{at[0]},{plain_mean(inside)}"]
        qualities.add(column(plain_mean(inside), 2))
      }
    }

    expect qualities.size == 4
  })
}

test "a map that expires as a box is read from it is counted whole or not at all" {
  with_settled(trio, () => {
    period = trio.this_period()
    trio.play(["-54 9", "-52 9", "-50 9"])
    at = stamps([period, period + 1m])
    move_clock(24h * 3)
    later = trio.next_period()
    expect report("a", later, "-50 9") == "ok"

    // Publishing the later period expires the map, while these are being answered.
    queries = "AREA 0 0 2000 6000 {at[0]} {at[1]}\n".repeat(100)
    wait(later + 64.9s - Clock.now())
    reply = simulate(
      only: [],
      () => write_bytes_until(
        "modeler",
        queries,
        30s,
        so_far => so_far.bytes().utf8_lossy().count("\n") == 300,
      ),
    )
    means = reply.bytes()
      .utf8_lossy()
      .lines()
      .filter(line => line.starts_with(at[0]))
      .map(line => Text(line))
    expect means.size == 100
    expect means.all(line => line == "{at[0]},2.000,3,good" or line == "{at[0]},,0,unknown")
    wait(1s)
    expect rows("AREA 0 0 2000 6000 {at[0]} {at[1]}") == ["{at[0]},,0,unknown"]
  })
}

// ## Losing trust

const quiet: List<Text> = ["-50", "-50", "-50", "-50"]
const storm: List<Text> = ["-76", "-68.20", "-63", "-59.10"]
const all_in_storm = List.filled(4, Text("wet 20.00"))

test "rain that builds for twelve hours is mapped once it fades two links, as is the storm" {
  with_settled(uneven, () => {
    for period in 1..=144 + 24 {
      rising = [10.0, 7.0, 5.0, 3.5].map(km => {
        (-50.0 - (13.0 * km * F64(period) / 36.0).round() / 100.0).to_fixed(2)
      })

      uneven.play(if period <= 144 { rising } else { storm })
      if period >= 48 { expect dry_levels().all(level => level == "-50.24") }
      if 49 <= period <= 68 { expect results()[0] == "outvoted" }
      if period >= 69 { expect results().all(found => found.starts_with("wet ")) }
    }

    expect results() == ["wet 19.82", "wet 19.74", "wet 19.63", "wet 19.47"]
  })
}

test "a link stays trusted while it reads 5 mm/h at most, among dimmed neighbors" {
  (a, c, is_spared) = each<(Text, Text, Bool)>(
    ("-56.50", "-50.50", true),
    ("-56.51", "-50.50", false),
    ("-56.50", "-50.49", false),
  )
  with_settled(uneven, () => {
    for period in 1..=24 {
      uneven.play([a, "-50.50", c, "-50"])
      expect results()[0] == if is_spared or period <= 12 { "outvoted" } else { "settling" }
      if is_spared { expect dry_levels().all(level => level == "-50.00") }
    }

    uneven.play(storm)
    expect if is_spared { results() == all_in_storm } else { results()[0] == "settling" }
  })
}

test "such periods don't clear the count toward distrust" {
  with_settled(uneven, () => {
    for period in 1..=37 {
      around: Text = if 12 <= period <= 35 { "-50.50" } else { "-50" }
      uneven.play(["-52", around, around, "-50"])
      expect results()[0] == if period <= 36 { "outvoted" } else { "settling" }
    }
  })
}

test "a failed radio stays off the map in the rain that follows, until it has come back" {
  with_settled(uneven, () => {
    for period in 1..=5 {
      uneven.play(["-50", "-50", "-70", "-50"])
      expect results()[2] == if period <= 3 { "outvoted" } else { "settling" }
    }

    for _ in 0..12 {
      uneven.play(["-53.90", "-52.73", "-71.95", "-51.37"])
      expect results() == ["wet 3.00", "wet 3.00", "settling", "wet 3.01"]
      cell = rows("GRID")[11 * 30 + 10]
      expect cell.starts_with("10500,11500,")
      expect column(cell, 2).to_float() is some(rate) and 2.95 <= rate <= 3.05
    }

    uneven.play(quiet)
    uneven.play(storm)
    expect results() == all_in_storm
  })
}

test "a lone fade of over 20 mm/h counts four times toward distrust" {
  (level, first_settling) = each<(Text, Int)>(("-63", 13), ("-63.01", 4))
  with_settled(uneven, () => {
    for period in 1..=13 {
      uneven.play(["-50", "-50", level, "-50"])
      expect results()[2] == if period < first_settling { "outvoted" } else { "settling" }
    }
  })
}

test "a storm may reach one link two periods before the others" {
  with_settled(uneven, () => {
    uneven.play(["-50", "-50", "-70", "-50"], 2)
    uneven.play(storm)
    expect results() == all_in_storm
  })
}

// ## A gauge that only reports its tips

test "a gauge that tips again after 50 silent hours is raining" {
  set_time_limit(120s)
  with_settled(uneven, () => {
    uneven.play(quiet, rain: "0.2")
    uneven.play(quiet, 599)
    uneven.play(["-51.30", "-50.91", "-50.65", "-50.45"], rain: "0.2")
    expect rows("GAUGES") == ["g,raining,0.20"]
    expect results() == ["light 1.00", "light 1.00", "light 1.00", "light 0.99"]
  })
}

test "tips are of one spell unless they're over six and a half hours apart, despite restarts" {
  set_time_limit(120s)
  (gap, status) = each((78, "stuck"), (79, "raining"))
  with_settled(uneven, () => {
    for _ in 0..8 {
      uneven.play(quiet, rain: "0.2")
      kill()
      start([])
      uneven.play(quiet, gap - 1)
    }

    uneven.play(quiet, rain: "0.2")
    expect rows("GAUGES") == ["g,{status},0.20"]
  })
}

// ## Maps that expire during a reply

// The three links report for a period that's still to come. Returns once it has been published.
fn publish_second(period: Moment, level: Int) {
  trio.report_all(period, List.filled(3, "{level}"))
  wait(period + 1.5s - Clock.now())
}

// The scenario is given the periods of the oldest maps, which are four seconds apart.
fn with_old_maps(site: Site, count: Size, scenario: fn([Moment])) {
  with_site(site, () => {
    settling = Clock.now().round_down(1s) + 1s
    publish_second(settling, -50)
    periods = List.filled_by(count, step => settling + 4s * (step + 1))
    for step, period in periods { publish_second(period, -53 - step) }
    move_clock(settling + 24h - Clock.now())
    publish_second(settling + 24h + 1s, -50)
    scenario(periods)
  })
}

// Publishes the first map that's over a day younger than this one.
fn expire(period: Moment) { publish_second(period + 24h + 1s, -50) }

// Sends a query, and leaves its reply unread, so that the server has to wait after the first 64 KB.
fn ask_and_pause(modeler: Str, query: Str) {
  expect write_bytes(modeler, "{query}\n", 0s).bytes().is_empty()
  wait(10ms)
}

fn read_on(modeler: Str) -> Text {
  reply = write_bytes(modeler, "", 1s)
  close(modeler)
  reply.bytes().utf8_lossy()
}

test "a GRID and a TOTAL of a million cells are answered in full, though their maps expire" {
  set_time_limit(120s)
  with_old_maps(expiring(1000, 1000), 10, periods => {
    grid = "GRID {time.format(periods[0])}"
    total = "TOTAL {time.format(periods[0])} {time.format(periods[9] + 1s)}"
    ask_and_pause("one", grid)
    ask_and_pause("other", total)
    for period in periods { expire(period) }

    cells = read_on("one")
    totals = read_on("other")
    expect cells.count("\n") == 2 + 1_000_000 and totals.count("\n") == 2 + 1_000_000
    known = cells.count(",good\n")
    expect known > 8000 and totals.count(",10,0,partial\n") == known
    expect totals.count(",unknown\n") == 1_000_000 - known

    expect ask(grid) == "ERR missing\n" and ask(total).count(",unknown\n") == 1_000_000
  })
}

// Every kind of reply about maps, each of which is too long to be sent without waiting.
fn long_queries(periods: [Moment]) -> List<Text> {
  span = "{time.format(periods[0] - 1h)} {time.format(periods[0] + 1m)}"
  periods.map(period => "GRID {time.format(period)}")
    + ["GRID", "TOTAL {span}", "SERIES 0 0 {span}", "AREA 0 0 5000 75000 {span}"]
}

// Modelers begin as each map is about to expire, and read on after some or all of the rest have.
test "however long its reader pauses, a reply is what it would have been at once" {
  pause = each(1..=3)
  with_old_maps(expiring(20, 300), 3, periods => {
    queries = long_queries(periods)
    var expected = List<List<Text>>()
    for step in 0..periods.size + pause {
      if step >= pause {
        for position, reply in expected[step - pause] {
          is_same = read_on("modeler-{step - pause}-{position}") == reply
          expect is_same
        }
      }

      if step >= periods.size { continue }
      expected.push(queries.map(query => ask(query)))
      for position, query in queries { ask_and_pause("modeler-{step}-{position}", query) }
      expire(periods[step])
    }
  })
}

test "no query sees an expired map, though another modeler is still reading it" {
  with_old_maps(expiring(20, 300), 2, periods => {
    at = stamps([periods[0], periods[0] + 1s, periods[1] + 1s])
    ask_and_pause("slow", "TOTAL {at[0]} {at[2]}")
    expire(periods[0])

    expect ask("GRID {at[0]}") == "ERR missing\n"
    expect rows("SERIES 0 0 {at[0]} {at[1]}") == ["{at[0]},,unknown"]
    expect rows("AREA 0 0 5000 75000 {at[0]} {at[1]}") == ["{at[0]},,0,unknown"]
    expect rows("TOTAL {at[0]} {at[2]}")[0].ends_with(",1,0,partial")
  })
}

// The maps that are still on disk are all there are once `keep_days` has been taken out.
test "an expired map is removed once its readers have finished or left, whoever has come since" {
  has_left = each(false, true)
  site = expiring(20, 300)
  with_old_maps(site, 2, periods => {
    total = "TOTAL {time.format(periods[0] - 1h)} {time.format(periods[1] + 1s)}"
    ask_and_pause("first", total)
    expire(periods[0])
    ask_and_pause("second", total)
    if has_left { close("first") } else { _ = read_on("first") }
    wait(2s)

    expect restarts_with(site.set("keep_days", none))
    expect periods.map(period => ask("GRID {time.format(period)}").starts_with("OK "))
      == [false, true]
  })
}

test "totals that begin just as a map expires have it in all of their cells or in none" {
  with_old_maps(expiring(20, 300), 2, periods => {
    total = "TOTAL {time.format(periods[0])} {time.format(periods[1] + 1s)}"
    (with_map, later) = (ask(total), periods[0] + 24h + 1s)
    expect report("a", later, "-50 9") == "ok"
    wait(later + 1s - 2ms - Clock.now())
    simulate(only: [], () => tasks.each_index(6, i => {
      wait(2ms * i)
      ask_and_pause("modeler-{i}", total)
    }))

    wait(2s)
    without_map = ask(total)
    replies = List.filled_by(6, i => read_on("modeler-{i}"))
    expect replies.count(reply => reply == with_map) + replies.count(reply => reply == without_map)
      == 6
  })
}
