// Reports, from their datagrams to the disk and the period's map.
import tasks
import time
import server/scenarios {
  checkpoint, count_writes_containing, move_clock, power_loss, set_disk_fault, start, wait,
}
import ../main { restarts_with, with_settled, with_site }
import ./clients { ask, hmac, report, report_from, rows, send_datagram, signed_by, test_secret }
import ./sites { ladder, trio }

with scenarios

test "an acknowledged report survives a power failure, and isn't counted again" {
  with_site(trio, () => {
    now = trio.next_period()
    expect report("a", now, "-50") == "ok"
    power_loss()
    start([])
    expect report("a", now, "-50") == "repeat"
    expect report("b", now, "-50") == "ok"
  })
}

test "a report from too far in the past or the future is refused" {
  with_site(trio, () => {
    expect report("a", Clock.now() - 66s, "-50") == "late"
    expect report("a", Clock.now() + 62s, "-50") == "early"
    expect report("a", Clock.now() + 24h * 365 * 5000, "-50") == "early"
  })
}

test "a stranger gets no reply" {
  with_site(trio, () => {
    expect report("nobody", Clock.now(), "-50") == ""
    expect send_datagram("a", "hello") == ""
  })
}

test "a report that's unsigned, altered or signed by another link is ignored" {
  with_site(trio, () => {
    body = "a {time.format(Clock.now())} -50"
    expect send_datagram("a", body) == ""
    expect send_datagram("a", "{body} ") == ""
    expect send_datagram("a", signed_by("b", body)) == ""
    expect send_datagram("a", signed_by("a", body).replace(" -50", " -70")) == ""
    expect send_datagram("a", "{signed_by("a", body)}\n").starts_with("ok a ")
  })
}

test "a signature that's wrong in one digit, or cut short, is ignored" {
  with_site(trio, () => {
    body = "a {time.format(Clock.now())} -50"
    right = hmac(hmac(test_secret, "a"), body)
    wrong =
      [0, 31, 63].map(at => "{right[..at]}{if right[at] == '0' { 1 } else { 0 }}{right[at + 1..]}")
    for signature in wrong + [right[..2], right[..62], "{right}00", hmac(test_secret, body)] {
      expect send_datagram("a", "{body} {signature}") == ""
    }

    expect send_datagram("a", "{body} {right}").starts_with("ok a ")
  })
}

test "no reply depends on the secret, and neither it nor a key is logged or saved" {
  secret = each(test_secret, "another secret, of another length")
  with_site(trio, () => {
    since = checkpoint()
    start(["REPORT_SECRET={secret}"])
    now = trio.next_period()
    at = List.filled_by(3, i => "{time.Timestamp.of(now + 2m * (i - 1))}")
    exchanges: List<(Text, Text)> = [
      (signed_by("a", "a {at[1]} -50", secret), "ok a {at[1]}"),
      (signed_by("a", "a {at[1]} -51", secret), "repeat a {at[1]}"),
      (signed_by("a", "a {at[0]} -50", secret), "late a {at[0]}"),
      (signed_by("a", "a {at[2]} -50", secret), "early a {at[2]}"),
      (signed_by("a", "b {at[1]} -50", secret), ""),
      (signed_by("b", "b {at[1]} -50", "a guess at the secret"), ""),
      (signed_by("nobody", "nobody {at[1]} -50", secret), ""),
    ]

    for (datagram, reply) in exchanges { expect send_datagram("tower", datagram) == reply }
    set_disk_fault(:full)
    expect send_datagram("tower", signed_by("b", "b {at[1]} -50", secret)) == "down b {at[1]}"
    set_disk_fault(:ok)

    _ = trio.next_period()
    expect rows("LINKS")
      == ["a,settling,-50.00,,,unknown", "b,silent,,,,unknown", "c,silent,,,,unknown"]
    expect ask("SECRET") == "ERR unknown\n"
    for hidden in [Text(secret), hmac(secret, "a"), hmac(secret, "b")] {
      expect since.places_reached(hidden).is_empty() and count_writes_containing(hidden) == 0
    }
  })
}

test "a report that can't be saved isn't acknowledged" {
  with_site(trio, () => {
    now = Clock.now()
    set_disk_fault(:full)
    expect report("a", now, "-50") == "down"
    set_disk_fault(:ok)
    expect report("a", now, "-50") == "ok"
  })
}

test "finely measured reports are rounded, and their signatures cover what was sent" {
  with_settled(trio, () => {
    trio.play(["-50 6.125", "-47.300000000000004 8", "-50 2.005"])
    expect rows("LINKS") == [
      "a,dry,-50.00,-50.00,0.00,good",
      "b,dry,-47.30,-50.00,0.00,good",
      "c,dry,-50.00,-50.00,0.00,doubtful",
    ]

    trio.play(["-50 8", "-50 8", "-50 2.0051"])
    expect rows("LINKS")[2] == "c,dry,-50.00,-50.00,0.00,good"

    datagram = signed_by("a", "a {time.format(Clock.now())} -47.3")
    expect send_datagram("a", datagram.replace(" -47.3", " -47.300000000000004")) == ""
  })
}

test "a report's ranges are checked after it's rounded" {
  with_site(trio, () => {
    for values in ["-200.0000006", "-50 100.006", "nan"] {
      expect report("a", Clock.now(), values) == ""
    }

    expect report("a", Clock.now(), "-200.0000004") == "ok"
  })
}

test "a report may fill its datagram with decimals" {
  with_site(trio, () => {
    now = Clock.now()
    room = 256 - signed_by("a", "a {time.format(now)} -47. 6.125").size
    expect report("a", now, "-47.{"3".repeat(room)} 6.125") == "ok"
  })
}

test "a datagram of over 256 bytes gets no reply, even if the last is a newline" {
  with_site(ladder(), () => {
    start_of_body = "a {time.format(Clock.now())} -47."
    room = 256 - signed_by("a", start_of_body).size
    expect send_datagram("a", signed_by("a", "{start_of_body}{"3".repeat(room + 1)}")) == ""

    longest = signed_by("a", "{start_of_body}{"3".repeat(room)}")
    expect send_datagram("a", "{longest}\n") == ""
    expect send_datagram("a", longest).starts_with("ok a ")
  })
}

test "copies of a report that arrive together count once" {
  with_site(trio, () => {
    now = trio.next_period()
    datagram = signed_by("a", "a {time.format(now)} -50")
    replies = simulate(only: [], () => tasks.map_index(3, i => send_datagram("copy-{i}", datagram)))
    expect replies.sorted()
      == ["ok", "repeat", "repeat"].map(word => "{word} a {time.Timestamp.of(now)}")
    expect report("a", now + 1s, "-52") == "ok"
    _ = trio.next_period()
    expect rows("LINKS")[0] == "a,settling,-51.00,,,unknown"
  })
}

test "a report that arrives as its period closes is counted exactly if it got ok" {
  with_settled(trio, () => {
    period = trio.this_period()
    expect report("a", period, "-50") == "ok"
    wait(period + 64s - Clock.now())
    set_disk_fault(:slow(300ms))
    arrivals = [("a", 900ms), ("b", 1s), ("c", 1.1s)]
    replies = simulate(only: [], () => tasks.map(arrivals, ((link, delay)) => {
      wait(delay)
      report(link, period + 59s, "-49")
    }))

    set_disk_fault(:ok)
    wait(5s)
    expect replies.all(reply => reply == "ok" or reply == "late")
    levels = rows("LINKS").map(line => Text(line.split(',').get(2) else "no column"))
    expect levels == [
      if replies[0] == "ok" { "-49.50" } else { "-50.00" },
      if replies[1] == "ok" { "-49.00" } else { "" },
      if replies[2] == "ok" { "-49.00" } else { "" },
    ]
  })
}

test "setting the clock back doesn't reopen a period" {
  with_settled(trio, () => {
    move_clock(-1m)
    expect report("a", Clock.now(), "-60") == "late"
  })
}

// This runs many times, with a crash, a power failure or a bad disk at each step of publishing.
test "whatever fails, acknowledged reports are published" {
  with_settled(trio, () => {
    period = trio.this_period()
    for link in ["a", "b"] { expect report(link, Clock.now(), "-53 9") == "ok" }
    wait(period + 64s - Clock.now())
    simulate(() => wait(2s))

    wait(10s)
    expect rows("GRID {time.format(period)}")[0] == "1000,1000,3.00,good"
  })
}

test "whatever fails, a report that got ok is kept, and one that's sent again counts once" {
  with_site(trio, () => {
    // Recovering from a fault can take minutes, and the period has to stay open meanwhile.
    expect restarts_with(trio.set("grace_seconds", 3600))

    period = trio.this_period()
    reply = simulate(() => report("a", period, "-50"))

    // This comes from another port, where a copy of the first reply can't be taken for its own.
    again = report_from("second-try", "a", period, "-50")
    expect again == "repeat" or (again == "ok" and reply != "ok")

    expect report("a", period + 1s, "-52") == "ok"
    power_loss()
    start([])
    move_clock(1h)
    wait(2m)
    expect rows("LINKS")[0] == "a,settling,-51.00,,,unknown"
  })
}

test "periods are published in order, even if the disk stalls on the earlier one's only report" {
  with_site(trio.set("period_seconds", 1).set("keep_days", none), () => {
    first = trio.next_period() + 7s
    expect report("a", first + 1s, "-51") == "ok"
    wait(first + 5.5s - Clock.now())
    set_disk_fault(:slow(1.8s))
    expect report("a", first, "-50") == "ok"
    set_disk_fault(:ok)

    wait(20s)
    expect rows("GRID {time.format(first)}").size == 36
    expect rows("LINKS")[0] == "a,settling,-51.00,,,unknown"
  })
}
