// What a link remembers through restarts, and when it starts afresh.
import time
import server/scenarios { move_clock, power_loss, start, wait }
import ../main { restarts_with, with_settled, with_site }
import ./clients { report, rows }
import ./sites { Site, trio }

with scenarios

test "a link is still raised after a power failure" {
  with_settled(trio, () => {
    trio.play(["-50 9", "-50 9", "-45 9"])
    expect rows("LINKS")[2] == "c,dry,-45.00,-50.00,0.00,good"
    power_loss()
    start([])
    trio.play(["-56 9", "-56 9", "-51 9"])
    expect rows("LINKS")[2] == "c,settling,-51.00,-50.00,,unknown"
    expect rows("GRID")[24] == "1000,5000,6.00,good"
  })
}

test "a link that has been silent for over 30 days has to settle again" {
  with_settled(trio, () => {
    days = each(29, 31)
    move_clock(24h * days)
    _ = trio.next_period()
    trio.play(["-53 9", "-53 9", "-53 9"])
    expect rows("LINKS")[0].starts_with(if days == 29 { "a,wet," } else { "a,settling," })
  })
}

// The three links, with this JSON value as a's `afresh_at`.
fn afresh_at(value: Str) -> Site {
  var site = trio
  site.links[0].afresh_at = Text(value)
  site
}

test "the server doesn't start with an afresh_at that isn't a time" {
  value = each(
    `"soon"`,
    `""`,
    `"2027-01-09"`,
    `"2027-01-09T10:00:00"`,
    `"2027-02-30T10:00:00Z"`,
    "1800000000",
    "true",
  )
  with_site(trio, () => { expect not restarts_with(afresh_at(value)) })
}

test "a link that starts afresh keeps its reports and maps, and a restart doesn't repeat it" {
  with_settled(trio, () => {
    rainy = trio.this_period()
    trio.play(["-53 9", "-53 9", "-50 9"])
    expect report("a", Clock.now(), "-52.5 9") == "ok"
    expect restarts_with(afresh_at(`"2001-01-01T00:00:00Z"`))
    expect rows("LINKS")[0] == "a,wet,-53.00,-50.00,3.00,good"

    wait(1s)
    trio.play(["-53.5 9", "-50 9", "-50 9"])
    expect rows("LINKS")[0] == "a,settling,-53.00,,,unknown"
    trio.play(["-53 9", "-50 9", "-50 9"])

    expect restarts_with(
      afresh_at(each(`"2001-01-01T00:00:00Z"`, `"2001-01-01T02:00:00.000+02:00"`))
    )
    trio.play(["-53 9", "-50 9", "-50 9"])
    expect rows("LINKS")[0] == "a,dry,-53.00,-53.00,0.00,good"
    expect rows("GRID {time.format(rainy)}")[0] == "1000,1000,3.00,good"
  })
}

// The new dry level is the mean of the first two periods. It would be another if the fresh start
// were lost, late or repeated.
test "whatever fails, a link starts afresh exactly once" {
  is_silent = each(false, true)
  with_settled(trio, () => {
    period = trio.this_period()
    expect restarts_with(afresh_at("\"{time.format(period)}\""))
    expect report("b", period, "-50 9") == "ok"
    if not is_silent { expect report("a", period, "-51 9") == "ok" }
    wait(period + 64s - Clock.now())
    simulate(() => wait(2s))

    _ = trio.next_period()
    power_loss()
    start([])
    if is_silent {
      expect rows("LINKS")[0] == "a,silent,,,,unknown"
      trio.play(["-51 9", "-50 9", "-50 9"])
    }

    trio.play(["-50.5 9", "-50 9", "-50 9"])
    expect rows("LINKS")[0] == "a,settling,-50.50,-50.75,,unknown"
  })
}
