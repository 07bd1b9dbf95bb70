// Each link signs its reports with a key of its own, which is derived from the collector's secret.
// So a key that's taken from one tower can't speak for the neighbors that would confirm its rain.
import codec
import settings { Secret }
import sha256
import ./reports { Report }
import ./units { LinkName }

pub const min_secret_size = 16

fn key_of(secret: Secret, link: LinkName) -> Text {
  codec.hex(sha256.hmac(secret.expose(), link).to_send())
}

// Reads a report that's followed by a space and its signature. Returns none unless it's well formed
// and was signed by the link that it names.
pub fn read_signed(secret: Secret, datagram: [u8]) -> Report? uses nothing {
  // The secret only decides whether the report is taken, and has no part in what it says.
  claim if result is some(report) {
    datagram.utf8() is some(text) and reports.parse(text.trim_end().cut_last(' ').0) == report
  }

  (body, ending) = (try datagram.utf8()).trim_end().cut_last(' ')
  signature = try codec.from_hex(try ending)
  report = try reports.parse(body)
  if sha256.hmac(key_of(secret, report.link), body).matches(signature) { report } else { none }
}
