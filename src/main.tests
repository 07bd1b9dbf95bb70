// These tests run the real main on a simulated network, disk and clock.
import codec
import sha256
import time
import server/scenarios { power_loss, set_disk_fault, start, udp_connect_to, write_bytes }

with scenarios

const test_secret = "a secret for the tests"

// Three parallel links, each 10 km long, which lose 1 dB for each mm/h of rain.
const network_file = concat([
  `{"grid": {"west": 0, "south": 0, "cell_meters": 2000, "columns": 12, "rows": 3}, "links": [`,
  `{"name": "a", "from": {"x": 0, "y": 1000}, "to": {"x": 10000, "y": 1000}, "a": 0.1, "b": 1},`,
  `{"name": "b", "from": {"x": 0, "y": 3000}, "to": {"x": 10000, "y": 3000}, "a": 0.1, "b": 1},`,
  `{"name": "c", "from": {"x": 0, "y": 5000}, "to": {"x": 10000, "y": 5000}, "a": 0.1, "b": 1}]}`,
])

fn with_server(scenario: fn()) {
  scenarios.run(
    main,
    settings: [
      "REPORT_SECRET={test_secret}",
      "--network",
      "network.json",
      "--reports",
      "127.0.0.1:8090",
    ],
    files: [("network.json", network_file)],
    scenario,
  )
}

// Sends a datagram, and returns the reply, which is empty if there wasn't one.
fn send_datagram(sender: Str, text: Str) -> Text {
  udp_connect_to(sender, 8090)
  write_bytes(sender, text, 2s).bytes().utf8_lossy().trim_end()
}

fn signed_by(link: Str, body: Str) -> Text {
  key = codec.hex(sha256.hmac(test_secret, link).to_send())
  "{body} {codec.hex(sha256.hmac(key, body).to_send())}"
}

fn report(link: Str, measured: Moment, values: Str) -> Text {
  send_datagram(link, signed_by(link, "{link} {time.format(measured)} {values}"))
}

test "an acknowledged report survives a power failure, and isn't counted again" {
  with_server(() => {
    now = Clock.now()
    expect report("a", now, "-50") == "ok"
    power_loss()
    start([])
    expect report("a", now, "-50") == "repeat"
    expect report("b", now, "-50") == "ok"
  })
}

test "a report from too far in the past or the future is refused" {
  with_server(() => {
    expect report("a", Clock.now() - 331s, "-50") == "late"
    expect report("a", Clock.now() + 62s, "-50") == "early"
    expect report("a", Clock.now() + 24h * 365 * 5000, "-50") == "early"
  })
}

test "a stranger gets no reply" {
  with_server(() => {
    expect report("nobody", Clock.now(), "-50") == ""
    expect send_datagram("a", "hello") == ""
  })
}

test "a report that's unsigned, altered or signed by another link is ignored" {
  with_server(() => {
    body = "a {time.format(Clock.now())} -50"
    expect send_datagram("a", body) == ""
    expect send_datagram("a", "{body} ") == ""
    expect send_datagram("a", signed_by("b", body)) == ""
    expect send_datagram("a", signed_by("a", body).replace(" -50", " -70")) == ""
    expect send_datagram("a", "{signed_by("a", body)}\n") == "ok"
  })
}

test "a report that can't be saved isn't acknowledged" {
  with_server(() => {
    now = Clock.now()
    set_disk_fault(:full)
    expect report("a", now, "-50") == "down"
    set_disk_fault(:ok)
    expect report("a", now, "-50") == "ok"
  })
}
