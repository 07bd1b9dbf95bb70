// Answers queries over TCP. Nothing here changes the stored data.
import net
import time
import server/listener { Connection }
import ./boxes
import ./geometry { Bounds, Point }
import ./held_maps { HeldMaps }
import ./network { Network }
import ./periods { Period }
import ./queries { Query, Refusal, Span }
import ./replies
import ./state { database }

const max_line_size = 256

// A busy core is no reason to keep a new modeler waiting, or to tell one that the server is full.
pub const options: listener.Options = listener.Options {
  max_connections: 64,
  shutdown_timeout: 4s,
  queues_new_callers: false,
}

pub fn handle_connection(edit connection: Connection, network: Network) {
  loop {
    connection.mark_idle()  // A shutdown doesn't wait for a connection that is between queries.
    line = connection.read_line(max_line_size)
    answer(edit connection, network, queries.parse(line, network.schedule)) catch Refusal(refusal) {
      connection.send("ERR {refusal.name}\n")

      // The client may be speaking some other protocol.
      if refusal is :unknown { return }
    }
  }
}

pub fn send_goodbye(socket: net.Conn, reason: listener.EndReason) {
  if reason is :full { _ = Net.write(socket, "ERR full\n") }
}

fn answer(edit connection: Connection, network: Network, query: Query) {
  match query {
    :links => connection.send(links_table(network))
    :gauges => connection.send(gauges_table(network))
    :grid(moment) => send_grid(edit connection, network, moment)
    :total(span) => send_totals(edit connection, network, span)
    :series(point, span) => send_series(edit connection, network, point, span)
    :area(bounds, span) => send_area(edit connection, network, bounds, span)
  } catch NoAnswer(_) {
    // The reply may be partly sent by now, so all that's left is to drop the client.
    fail listener.EndReason.aborted
  }
}

// The start of a reply that has `count` lines of data about the time from `from` until `until`.
fn heading(count: Int, from: Period, until: Moment, columns: Str) -> Text {
  "OK {count} {time.Timestamp.of(from)} {time.Timestamp.of(until)}\n{columns}\n"
}

fn links_table(network: Network) -> Text {
  state = database.state()
  period = state.latest else fail Refusal.missing
  var text =
    heading(network.links.size, period, network.schedule.end_of(period), replies.link_columns)
  for link in network.links {
    text.add(replies.link_line(link.name, state.finding(link, period)))
  }

  text
}

fn gauges_table(network: Network) -> Text {
  state = database.state()
  period = state.latest else fail Refusal.missing
  var text =
    heading(network.gauges.size, period, network.schedule.end_of(period), replies.gauge_columns)
  for gauge in network.gauges {
    text.add(replies.gauge_line(gauge.name, state.observation(network, gauge.name, period)))
  }

  text
}

fn send_grid(edit connection: Connection, network: Network, moment: Moment?) {
  period = network.schedule.period_of(moment else database.state().latest else fail Refusal.missing)
  maps = HeldMaps(network.schedule, period, network.schedule.end_of(period))
  if not maps.has(period) { fail Refusal.missing }

  grid = network.grid
  connection.send(
    heading(grid.size(), period, network.schedule.end_of(period), replies.grid_columns)
  )
  for row in 0..grid.rows {
    cells = maps.row(row, period) else fail NoAnswer {}
    var text = ""
    for column, cell in cells { text.add(replies.grid_line(grid.center(row, column), cell)) }
    connection.send(text)
  }
}

fn send_totals(edit connection: Connection, network: Network, span: Span) {
  grid = network.grid
  schedule = network.schedule

  if database.state().latest is none { fail Refusal.missing }
  maps = HeldMaps(network.schedule, span.from, span.until)

  connection.send(heading(grid.size(), span.from, span.until, replies.total_columns))
  for row in 0..grid.rows {
    totals = maps.row_totals(row, grid.columns)
    var text = ""
    for column, total in totals {
      text.add(
        replies.total_line(grid.center(row, column), total, span.periods, schedule.period_seconds)
      )
    }

    connection.send(text)
  }
}

fn send_series(edit connection: Connection, network: Network, point: Point, span: Span) {
  grid = network.grid
  cell = grid.cell_at(point) else fail Refusal.outside
  maps = HeldMaps(network.schedule, span.from, span.until)
  series = maps.series(cell / grid.columns, cell % grid.columns)

  connection.send(heading(span.periods, span.from, span.until, replies.series_columns))
  for step in 0..span.periods {
    period = span.from + network.schedule.length() * step
    connection.send(replies.series_line(period, series.get(period) else :unknown))
  }
}

fn send_area(edit connection: Connection, network: Network, bounds: Bounds, span: Span) {
  if not network.grid.covers(bounds) { fail Refusal.outside }
  block = network.grid.block_in(bounds) else fail Refusal.empty
  maps = HeldMaps(network.schedule, span.from, span.until)

  connection.send(heading(span.periods, span.from, span.until, replies.area_columns))
  for step in 0..span.periods {
    period = span.from + network.schedule.length() * step
    mean = boxes.mean_in(maps, block, period)
    connection.send(replies.area_line(period, mean, block.size()))
    connection.flush()  // This ends the work if the client has left, even with more queries queued.
  }
}
