// Receives reports over UDP. A report is acknowledged only once it's on disk.
import net
import settings { Secret }
import sockets { Datagrams }
import tasks
import time
import server/rules
import ./network { Network }
import ./reports { Message }
import ./signatures
import ./state { State, database }

const max_datagram_size = 256

// Links tend to report on the same tick of the clock, and what doesn't fit in the socket's buffer
// is lost. This is enough for the largest network, but the system may grant less.
const receive_buffer_size = 16 << 20

data Datagram { sender: net.Peer, bytes: List<u8> }

pub fn listen(address: net.Address) -> net.Socket {
  socket = net.listen_udp(address.host, address.port)
  if Datagrams.set_option(socket, :receive_buffer, :number(receive_buffer_size))
      is :failed(reason) {
    Log.line("can't enlarge the buffer for reports, so a burst of them may be lost: {reason.name}")
  }

  socket
}

// Returns when it's canceled, or if the socket fails.
pub fn serve(socket: net.Socket, network: Network, secret: Secret) {
  tasks.workers<Datagram>(
    limits: tasks.request_limits,
    () => next_datagram(socket),
    datagram => {
      reply = respond(network, secret, datagram.bytes) else return

      // If the reply is lost, the report can safely be sent again.
      _ = Udp.reply(socket, datagram.sender, reply)
    },
  )
}

fn next_datagram(socket: net.Socket) -> tasks.Next<Datagram> {
  var bytes = List<u8>()
  match Udp.receive(socket, edit bytes, max_datagram_size) {
    :ok(_, sender) => :ok(Datagram { sender, bytes })
    :refused | :timed_out => :not_yet
    :closed | :canceled | :malformed => :done
  }
}

// A stranger's datagram gets no reply, since its sender's address may be forged.
fn respond(network: Network, secret: Secret, datagram: [u8]) -> Text? {
  // Only a report whose signature has been checked is saved.
  claim before State.record(_, _, saved, _) {
    any signatures.read_signed(_, _, _) returned signed { signed == saved }
  }

  // A reply has nothing in it but that report's name and time, and one of these words.
  claim if result is some(reply) {
    any signatures.read_signed(_, _, _) returned signed {
      signed is some(message) and is_reply_to(message, reply)
    }
  }

  message = try signatures.read_signed(secret, network, datagram)
  receipt = database.change(
    rules.no_caller(),
    (state, tx) => state.record(network.schedule, message, tx.now),
  ) catch _ {
    return reply_to(message, "down")  // The store logs the reason.
  }

  reply_to(message, receipt.name)
}

spec fn is_reply_to(message: Message, reply: Text) -> Bool {
  reply == reply_to(message, "ok")
    or reply == reply_to(message, "repeat")
    or reply == reply_to(message, "late")
    or reply == reply_to(message, "early")
    or reply == reply_to(message, "down")
}

// A reply names its report, or one that was delayed could be taken for a later report's. It's still
// shorter than the datagram that it answers, so it's no use for flooding someone else.
fn reply_to(message: Message, outcome: Str) -> Text {
  "{outcome} {message.sender()} {time.Timestamp.of(message.measured())}\n"
}
