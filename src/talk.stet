// Answers queries over TCP. Nothing here changes the stored data.
import net
import time
import server/listener { Connection }
import server/store
import ./archive { Archive }
import ./network { Network }
import ./periods { Period }
import ./replies
import ./state { database }

const max_line_size = 256

pub const options: listener.Options = listener.Options { max_connections: 64, shutdown_timeout: 4s }

type Query = links | grid(Moment?)

// The client gets "ERR" and the case's name.
type Refusal =
  | unknown  // It isn't a query.
  | bad      // An argument is malformed.
  | missing  // Nothing has been published for that time.

fn parse_time(word: Str) -> Moment fails Refusal { time.parse(word) else fail :bad }

fn parse(line: [u8]) -> Query fails Refusal {
  match (line.utf8() else fail :unknown).words().list() {
    ["LINKS"] => :links
    ["GRID"] => :grid(none)
    ["GRID", moment] => :grid(parse_time(moment))
    else => fail :unknown
  }
}

pub fn handle_connection(edit connection: Connection, network: Network) {
  loop {
    connection.mark_idle()  // A shutdown doesn't wait for a connection that is between queries.
    line = connection.read_line(max_line_size)
    answer(edit connection, network, parse(line)) catch Refusal(refusal) {
      connection.send("ERR {refusal.name}\n")

      // The client may be speaking some other protocol.
      if refusal is :unknown { return }
    }
  }
}

pub fn send_goodbye(socket: net.Conn, reason: listener.EndReason) {
  if reason is :full { _ = Net.write(socket, "ERR full\n") }
}

fn answer(edit connection: Connection, network: Network, query: Query) {
  match query {
    :links => connection.send(links_table(network))
    :grid(moment) => send_grid(edit connection, network, moment)
  }
}

// The start of a reply that has `count` lines of data about the time from `from` until `until`.
fn heading(count: Int, from: Period, until: Moment, columns: Str) -> Text {
  "OK {count} {time.Timestamp.of(from)} {time.Timestamp.of(until)}\n{columns}\n"
}

fn links_table(network: Network) -> Text {
  state = database.state()
  period = state.latest else fail Refusal.missing
  var text =
    heading(network.links.size, period, network.schedule.end_of(period), replies.link_columns)
  for link in network.links {
    text.add(replies.link_line(link.name, state.finding(link, period)))
  }

  text
}

// A reply may be partly sent by now, so if the disk fails, all that's left is to drop the client.
fn read_archive<T: Copy + Owned>(look: fn(Archive) -> T) -> T fails listener.EndReason {
  store.read_state(database.state(), state => look(state.archive)) catch e {
    Log.line("can't read a saved map: {e}")
    fail listener.EndReason.aborted
  }
}

fn send_grid(edit connection: Connection, network: Network, moment: Moment?) {
  period = network.schedule.period_of(moment else database.state().latest else fail Refusal.missing)
  if not read_archive(archive => archive.has(period)) { fail Refusal.missing }

  grid = network.grid
  connection.send(
    heading(grid.size(), period, network.schedule.end_of(period), replies.grid_columns)
  )
  for row in 0..grid.rows {
    cells = read_archive(archive => archive.row(row, period)) else fail listener.EndReason.aborted
    var text = ""
    for column, cell in cells { text.add(replies.grid_line(grid.center(row, column), cell)) }
    connection.send(text)
  }
}
