// Each link or gauge signs its reports with a key of its own, which is derived from the collector's
// secret. So a key that's taken from one tower can't speak for those that would confirm its rain.
import codec
import settings { Secret }
import sha256
import ./network { Network }
import ./reports { Message }
import ./units { SenderName }

pub const min_secret_size = 16

fn key_of(secret: Secret, sender: SenderName) -> Text {
  codec.hex(sha256.hmac(secret.expose(), sender).to_send())
}

// Reads a report that's followed by a space and its signature. Returns none unless it's well formed
// and was signed by the link or gauge that it names.
pub fn read_signed(secret: Secret, network: Network, datagram: [u8]) -> Message? uses nothing {
  // The secret only decides whether the report is taken, and has no part in what it says.
  claim if result is some(message) {
    datagram.utf8() is some(text)
      and reports.parse_message(text.trim_end().cut_last(' ').0, network) == message
  }

  (body, ending) = (try datagram.utf8()).trim_end().cut_last(' ')
  signature = try codec.from_hex(try ending)
  message = try reports.parse_message(body, network)
  key = key_of(secret, message.sender())
  if sha256.hmac(key, body).matches(signature) { message } else { none }
}
