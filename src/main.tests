// Runs the real main on a simulated network, disk and clock. Starting it is tested here, and the
// rest in scenes/.
import server/scenarios { checkpoint, kill, start, write_file }
import ./geometry { Grid }
import ./scenes/clients { test_secret }
import ./scenes/sites { Site, gauged, trio }

with scenarios

pub fn with_site(site: Site, scenario: fn()) {
  scenarios.run(
    main,
    settings: [
      "REPORT_SECRET={test_secret}",
      "--network",
      "network.json",
      "--reports",
      "127.0.0.1:8091",
      "--queries",
      "127.0.0.1:8090",
    ],
    files: [("network.json", site.file())],
    scenario,
  )
}

// Returns whether the server starts again with this file. If it doesn't, it has to exit with 2.
pub fn restarts_with(site: Site, secret: Str = test_secret) -> Bool {
  kill()
  write_file("network.json", site.file())
  since = checkpoint()
  start(["REPORT_SECRET={secret}"])
  expect since.exit_codes().is_empty() or since.exit_codes() == [2]
  since.exit_codes().is_empty()
}

// Every link has a dry level of -50 when the scenario begins, and a gauge has reported `rain`.
pub fn with_settled(site: Site, rain: Text? = none, scenario: fn()) {
  with_site(site, () => {
    _ = site.next_period()
    site.play(site.calm(), site.settling_periods(), rain)
    scenario()
  })
}

test "saved maps are never read with another grid or length of period" {
  changed =
    each(Site { ..trio, grid: Grid { ..trio.grid, columns: 13 } }, trio.set("period_seconds", 30))
  with_site(trio, () => { expect not restarts_with(changed) })
}

test "the server doesn't start with a weak secret or a mistake in the network" {
  (secret, name) = each(("", "b"), ("short", "b"), (test_secret, "a"), (test_secret, "b,c"))
  var site = copy trio
  site.links[1].name = name
  with_site(trio, () => {
    since = checkpoint()
    expect not restarts_with(site, secret)
    expect secret.is_empty() or since.places_reached(secret).is_empty()
  })
}

test "the server doesn't start with a gauge that has a bad name or no place" {
  wrong = each(
    gauged.with_gauges(["long"]),
    gauged.with_gauges(["g,h"]),
    gauged.with_gauges(["g"], at: none),
  )
  with_site(gauged, () => { expect not restarts_with(wrong) })
}

test "the server only starts if the gauges' settings are in range" {
  (setting, low, high) = each<(Text, Int, Int)>(
    ("gauge_meters", 1, 100_000),
    ("linger_seconds", 0, 86_400),
    ("stuck_seconds", 1, 2_592_000),
  )
  value = each(low - 1, low, high, high + 1)
  changed = gauged.set(setting, value)
  with_site(gauged, () => { expect restarts_with(changed) == (low <= value <= high) })
}
