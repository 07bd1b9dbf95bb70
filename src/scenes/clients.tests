// What towers and modelers do in a scene.
import codec
import sha256
import time
import server/scenarios { close, udp_connect_to, wait, write_bytes }

pub const test_secret = "a secret for the tests"

// Sends a datagram, and returns the reply, which is empty if there wasn't one.
pub fn send_datagram(sender: Str, text: Str) -> Text {
  udp_connect_to(sender, 8091)
  write_bytes(sender, text, 2s).bytes().utf8_lossy().trim_end()
}

pub fn hmac(key: Str, text: Str) -> Text { codec.hex(sha256.hmac(key, text).to_send()) }

pub fn signed_by(link: Str, body: Str, secret: Str = test_secret) -> Text {
  "{body} {hmac(hmac(secret, link), body)}"
}

// Returns the first word of the reply, passing over any delayed replies to other reports.
pub fn report(link: Str, measured: Moment, values: Str) -> Text {
  report_from(link, link, measured, values)
}

pub fn report_from(sender: Str, link: Str, measured: Moment, values: Str) -> Text {
  var reply = send_datagram(sender, signed_by(link, "{link} {time.format(measured)} {values}"))
  while not reply.is_empty() {
    if reply.strip_suffix(" {link} {time.Timestamp.of(measured)}") is some(outcome) {
      return outcome
    }

    reply = send_datagram(sender, "")
  }

  ""
}

pub fn ask(query: Str) -> Text {
  reply = write_bytes("modeler", "{query}\n", 10s)
  close("modeler")
  reply.bytes().utf8_lossy()
}

// Returns the lines of data in a query's reply.
pub fn rows(query: Str) -> List<Text> {
  lines = ask(query).lines().map(line => Text(line))
  expect lines[0].starts_with("OK {lines.size - 2} ")
  copy lines[2..]
}

pub fn column(line: Str, position: Size) -> Str { line.split(',').get(position) else "no column" }

// Each link's verdict, and its rate if it has one.
pub fn results() -> List<Text> {
  rows("LINKS").map(line => Text("{column(line, 1)} {column(line, 4)}".trim_end()))
}

pub fn dry_levels() -> List<Text> { rows("LINKS").map(line => Text(column(line, 3))) }

pub fn stamps(moments: [Moment]) -> List<Text> {
  moments.map(moment => "{time.Timestamp.of(moment)}")
}

// Sends a query, and leaves its reply unread, so that the server has to wait after the first 64 KB.
pub fn ask_and_pause(modeler: Str, query: Str) {
  expect write_bytes(modeler, "{query}\n", 0s).bytes().is_empty()
  wait(10ms)
}

pub fn read_on(modeler: Str) -> Text {
  reply = write_bytes(modeler, "", 1s)
  close(modeler)
  reply.bytes().utf8_lossy()
}
