// What modelers are told about links, grids, totals and series.
import time
import server/scenarios { close, wait, write_bytes }
import ../main { with_settled, with_site }
import ./clients {
  ask_and_pause, read_on, results, stamps, ask, report, rows, send_datagram, signed_by,
}
import ./sites { expiring, ladder, trio }

with scenarios

test "LINKS shows what each link saw in the latest period" {
  with_settled(trio, () => {
    period = trio.this_period()
    trio.play(["-54 9", "-52.5 1", "-45 9"])
    expect ask("LINKS").lines() == [
      "OK 3 {time.Timestamp.of(period)} {time.Timestamp.of(period + 1m)}",
      "link,verdict,dbm,dry_dbm,mm_per_hour,quality",
      "a,wet,-54.00,-50.00,4.00,good",
      "b,wet,-52.50,-50.00,2.50,doubtful",
      "c,settling,-45.00,-50.00,,unknown",
    ]

    expect report("a", Clock.now(), "-54 9") == "ok"
    _ = trio.next_period()
    expect rows("LINKS")[..2]
      == ["a,unwitnessed,-54.00,-50.00,,unknown", "b,silent,,-50.00,,unknown"]
  })
}

test "water on a link's antennas is taken off its loss, down to no rain at all" {
  var site = ladder()
  site.links[0].wet_antenna_db = 2
  with_settled(site, () => {
    site.play(List.filled(5, Text("-63")))
    expect results() == ["wet 16.92", "wet 20.00", "wet 20.00", "wet 20.00", "wet 20.00"]
    site.play(List.filled(5, Text("-51.95")))
    expect results() == ["wet 0.00", "wet 3.00", "wet 3.00", "wet 3.00", "wet 3.00"]
  })
}

test "before the first map, a series is unknown and the other tables are missing" {
  site = ladder()
  with_site(site, () => {
    at = stamps(List.filled_by(3, i => site.this_period() + 5m * i))
    for query in ["GRID", "LINKS", "GAUGES", "TOTAL {at[0]} {at[2]}"] {
      expect ask(query) == "ERR missing\n"
    }

    expect rows("SERIES 10500 11500 {at[0]} {at[2]}") == ["{at[0]},,unknown", "{at[1]},,unknown"]
  })
}

test "a line may have 256 bytes, and a longer one closes the connection" {
  with_site(ladder(), () => {
    longest = write_bytes("modeler", "{"LINKS".pad_end(256)}\n", 1s)
    expect longest.bytes() == "ERR missing\n" and not longest.is_closed()
    too_long = write_bytes("modeler", "{"LINKS".pad_end(257)}\n", 1s)
    expect too_long.bytes().is_empty() and too_long.is_closed()
  })
}

test "a 65th modeler is turned away until one has left, and reports are still taken" {
  with_site(ladder(), () => {
    for i in 0..64 {
      expect write_bytes("modeler-{i}", "LINKS\n", 1s).bytes() == "ERR missing\n"
    }

    refused = write_bytes("one-too-many", "LINKS\n", 1s)
    expect refused.bytes() == "ERR full\n" and refused.is_closed()
    expect report("a", Clock.now(), "-50 8") == "ok"

    close("modeler-0")
    wait(1s)
    expect ask("LINKS") == "ERR missing\n"
  })
}

test "a modeler may pause for 50 seconds in a reply, but is disconnected before 70" {
  set_time_limit(120s)
  site = expiring(1000, 1000)
  with_site(site, () => {
    _ = site.next_period()
    site.play(site.calm())
    for modeler in ["patient", "absent"] { ask_and_pause(modeler, "GRID") }

    asked = Clock.now()
    wait(50s)
    expect read_on("patient").count("\n") == 2 + 1_000_000
    wait(asked + 70s - Clock.now())
    rest = write_bytes("absent", "", 1s)
    expect rest.is_closed() and rest.bytes().utf8_lossy().count("\n") < 1_000_000
  })
}

test "a line that isn't a query closes the connection" {
  with_site(trio, () => {
    reply = write_bytes("stranger", "LINKS\nHELLO\nLINKS\n", 1s)
    expect reply.bytes() == "ERR missing\nERR unknown\n" and reply.is_closed()
  })
}

test "times at the ends of the calendar get ordinary replies" {
  with_settled(trio, () => {
    (earliest, last) = ("0000-01-01T00:00:00Z", "9999-12-31T23:59:00Z")
    expect send_datagram("a", signed_by("a", "a {earliest} -50")).starts_with("late a ")
    expect send_datagram("a", signed_by("a", "a {last} -50")).starts_with("early a ")
    expect ask("GRID {each(earliest, last)}") == "ERR missing\n"
    expect rows("TOTAL {earliest} 0000-01-01T00:01:00Z")[0] == "1000,1000,,,0,0,unknown"
    expect rows("SERIES 0 0 9999-12-31T23:58:00Z {last}")[0].ends_with(",,unknown")
  })
}

test "GRID maps shared fading as rain, and leaves far cells unknown" {
  with_settled(trio, () => {
    period = trio.this_period()
    trio.play(["-54 9", "-52 9", "-50 9"])
    expect ask("GRID").lines()[..3] == [
      "OK 36 {time.Timestamp.of(period)} {time.Timestamp.of(period + 1m)}",
      "x,y,mm_per_hour,quality",
      "1000,1000,4.00,good",
    ]

    cells = rows("GRID")
    expect cells[12] == "1000,3000,2.00,good" and cells[24] == "1000,5000,0.00,good"
    expect cells[8] == "17000,1000,,unknown"
    expect rows("GRID {time.format(period + 59s)}") == cells
    expect rows("GRID {time.format(period - 1s)}")[0] == "1000,1000,,unknown"
    expect ask("GRID {time.format(period + 1m)}") == "ERR missing\n"
    expect ask("GRID today") == "ERR bad\n"
  })
}

test "one link's deep fade leaves the map dry" {
  with_settled(trio, () => {
    trio.play(["-50 9", "-90 9", "-50 9"])
    expect rows("GRID").all(line => line.ends_with(",0.00,good") or line.ends_with(",,unknown"))
    expect rows("GRID")[12] == "1000,3000,0.00,good"
  })
}

test "the cells under an outvoted link that reports frost are doubtful, and so are their totals" {
  with_settled(trio, () => {
    period = trio.this_period()
    trio.play(["-50 4", "-50 4", "-60 -5"])
    expect rows("LINKS")[2] == "c,outvoted,-60.00,-50.00,,unknown"
    expect rows("GRID")[24] == "1000,5000,0.00,doubtful"
    expect rows("TOTAL {time.format(period)} {time.format(period + 1m)}")[24]
      == "1000,5000,0.000,0.000,1,1,doubtful"
  })
}

test "totals and series mark snowy periods, and don't take unknown ones for dry" {
  with_settled(trio, () => {
    first = trio.this_period()
    trio.play(["-56 9", "-56 9", "-56 9"])
    trio.play(["-62 0.5", "-62 0.5", "-62 0.5"])
    _ = trio.next_period()  // Nobody reports.
    trio.play(["-53 9", "-53 9", "-53 9"])
    at = List.filled_by(9, i => "{time.Timestamp.of(first + 1m * i)}")

    expect rows("TOTAL {at[0]} {at[1]}")[0] == "1000,1000,0.100,0.000,1,0,good"
    expect rows("TOTAL {at[2]} {at[3]}")[0] == "1000,1000,,,0,0,unknown"
    expect rows("TOTAL {at[2]} {at[4]}")[0] == "1000,1000,0.050,0.000,1,0,partial"
    expect rows("TOTAL {at[7]} {at[8]}")[0] == "1000,1000,,,0,0,unknown"
    whole = rows("TOTAL {at[0]} {at[4]}")
    expect whole[25] == "3000,5000,0.350,0.200,3,1,doubtful"
    expect whole[35] == "23000,5000,,,0,0,unknown"

    expect rows("SERIES 3999 4000 {at[0]} {at[4]}")
      == ["{at[0]},6.00,good", "{at[1]},12.00,doubtful", "{at[2]},,unknown", "{at[3]},3.00,good"]
    expect rows("SERIES 23000 0 {at[0]} {at[1]}") == ["{at[0]},,unknown"]
    expect ask("SERIES -1 0 {at[0]} {at[4]}") == "ERR outside\n"
  })
}

test "SERIES gives each cell what GRID does" {
  with_settled(trio, () => {
    period = trio.this_period()
    trio.play(["-54 9", "-52 9", "-57 0"])
    (from, until) = (time.Timestamp.of(period), time.Timestamp.of(period + 1m))
    for line in rows("GRID") {
      [x, y, rate, quality] = line.split(',').list()[..] else panic("a line has four columns")
      expect rows("SERIES {x} {y} {from} {until}") == ["{from},{rate},{quality}"]
    }
  })
}
