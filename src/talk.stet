// Answers queries over TCP. Nothing here changes the stored data.
import net
import tasks
import time
import server/listener { Connection }
import server/store
import ./archive { Archive }
import ./geometry { Block, Bounds, Point }
import ./holds { Hold, Holds }
import ./means { Mean }
import ./network { Network }
import ./periods { Period }
import ./queries { Query, Refusal, Span }
import ./rain_map { Cell }
import ./replies
import ./state { State, database }

const max_line_size = 256

// A busy core is no reason to keep a new modeler waiting, or to tell one that the server is full.
pub const options: listener.Options = listener.Options {
  max_connections: 64,
  shutdown_timeout: 4s,
  queues_new_callers: false,
}

pub fn handle_connection(edit connection: Connection, network: Network) {
  loop {
    connection.mark_idle()  // A shutdown doesn't wait for a connection that is between queries.
    line = connection.read_line(max_line_size)
    answer(edit connection, network, queries.parse(line, network.schedule)) catch Refusal(refusal) {
      connection.send("ERR {refusal.name}\n")

      // The client may be speaking some other protocol.
      if refusal is :unknown { return }
    }
  }
}

pub fn send_goodbye(socket: net.Conn, reason: listener.EndReason) {
  if reason is :full { _ = Net.write(socket, "ERR full\n") }
}

fn answer(edit connection: Connection, network: Network, query: Query) {
  match query {
    :links => connection.send(links_table(network))
    :gauges => connection.send(gauges_table(network))
    :grid(moment) => send_grid(edit connection, network, moment)
    :total(span) => send_totals(edit connection, network, span)
    :series(point, span) => send_series(edit connection, network, point, span)
    :area(bounds, span) => send_area(edit connection, network, bounds, span)
  }
}

// The start of a reply that has `count` lines of data about the time from `from` until `until`.
fn heading(count: Int, from: Period, until: Moment, columns: Str) -> Text {
  "OK {count} {time.Timestamp.of(from)} {time.Timestamp.of(until)}\n{columns}\n"
}

fn links_table(network: Network) -> Text {
  state = database.state()
  period = state.latest else fail Refusal.missing
  var text =
    heading(network.links.size, period, network.schedule.end_of(period), replies.link_columns)
  for link in network.links {
    text.add(replies.link_line(link.name, state.finding(link, period)))
  }

  text
}

fn gauges_table(network: Network) -> Text {
  state = database.state()
  period = state.latest else fail Refusal.missing
  var text =
    heading(network.gauges.size, period, network.schedule.end_of(period), replies.gauge_columns)
  for gauge in network.gauges {
    text.add(replies.gauge_line(gauge.name, state.observation(network, gauge.name, period)))
  }

  text
}

// The maps that a reply is made from, which are those from `from` up to but not including `until`.
// They stay on disk for as long as this lasts, so no part of the reply has more or fewer.
type Maps { hold: Hold, from: Period, until: Period }

// Leaves out the maps that have expired by now, and those that are yet to be published.
fn hold_maps(network: Network, from: Period, until: Period) -> Maps {
  hold = Holds.hold(from)
  state = database.state()
  first = max(hold.from, state.first_kept() else from)
  end = if state.latest is some(latest) { network.schedule.end_of(latest) } else { first }
  Maps { hold, from: first, until: min(until, end) }
}

fn Maps.covers(self, period: Period) -> Bool { @from <= period < @until }

fn read_archive<T: Copy + Owned>(look: fn(Archive) -> T) -> T fails listener.EndReason {
  read_version(database.state(), look)
}

// A reply may be partly sent by now, so if the disk fails, all that's left is to drop the client.
fn read_version<T: Copy + Owned>(version: Frozen<State>, look: fn(Archive) -> T) -> T
    fails listener.EndReason {
  store.read_state(version, state => look(state.archive)) catch e {
    Log.line("can't read a saved map: {e}")
    fail listener.EndReason.aborted
  }
}

fn send_grid(edit connection: Connection, network: Network, moment: Moment?) {
  period = network.schedule.period_of(moment else database.state().latest else fail Refusal.missing)
  maps = hold_maps(network, period, network.schedule.end_of(period))
  if not (maps.covers(period) and read_archive(archive => archive.has(period))) {
    fail Refusal.missing
  }

  grid = network.grid
  connection.send(
    heading(grid.size(), period, network.schedule.end_of(period), replies.grid_columns)
  )
  for row in 0..grid.rows {
    cells = read_archive(archive => archive.row(row, period)) else fail listener.EndReason.aborted
    var text = ""
    for column, cell in cells { text.add(replies.grid_line(grid.center(row, column), cell)) }
    connection.send(text)
  }
}

fn send_totals(edit connection: Connection, network: Network, span: Span) {
  grid = network.grid
  schedule = network.schedule

  if database.state().latest is none { fail Refusal.missing }
  maps = hold_maps(network, span.from, span.until)

  connection.send(heading(grid.size(), span.from, span.until, replies.total_columns))
  for row in 0..grid.rows {
    totals = read_archive(archive => archive.row_totals(row, grid.columns, maps.from, maps.until))
    var text = ""
    for column, total in totals {
      text.add(
        replies.total_line(grid.center(row, column), total, span.periods, schedule.period_seconds)
      )
    }

    connection.send(text)
  }
}

fn send_series(edit connection: Connection, network: Network, point: Point, span: Span) {
  grid = network.grid
  cell = grid.cell_at(point) else fail Refusal.outside
  maps = hold_maps(network, span.from, span.until)
  series = read_archive(
    archive => archive.series(cell / grid.columns, cell % grid.columns, maps.from, maps.until)
  )

  connection.send(heading(span.periods, span.from, span.until, replies.series_columns))
  for step in 0..span.periods {
    period = span.from + network.schedule.length() * step
    connection.send(replies.series_line(period, series.get(period) else :unknown))
  }
}

fn send_area(edit connection: Connection, network: Network, bounds: Bounds, span: Span) {
  if not network.grid.covers(bounds) { fail Refusal.outside }
  block = network.grid.block_in(bounds) else fail Refusal.empty
  maps = hold_maps(network, span.from, span.until)

  connection.send(heading(span.periods, span.from, span.until, replies.area_columns))
  for step in 0..span.periods {
    let_others_in()
    period = span.from + network.schedule.length() * step
    mean = if maps.covers(period) { read_mean(database.state(), block, period) } else { Mean() }
    connection.send(replies.area_line(period, mean, block.size()))
    connection.flush()  // This ends the work if the client has left, even with more queries queued.
  }
}

// A block's saved cells, in its rows before `end_row`.
spec fn saved_cells(archive: Archive, block: Block, period: Period, end_row: Size) -> [Cell] {
  if end_row <= block.first_row { return [] }
  saved_cells(archive, block, period, end_row - 1)
    + (archive.saved_row(end_row - 1, period).slice(block.first_column, block.end_column) else [])
}

fn read_mean(version: Frozen<State>, block: Block, period: Period) -> Mean {
  spec saved = version.archive
  spec has_map = every row in block.first_row..block.end_row {
    saved.saved_row(row, period).size > 0
  }

  // It's the mean of each of the block's cells once, and of nothing else.
  claim if succeeds and has_map {
    result.cells == saved_cells(saved, block, period, block.end_row)
  }

  var mean = Mean()
  for row in block.first_row..block.end_row {
    invariant mean.cells == saved_cells(saved, block, period, row)

    let_others_in()
    cells = read_version(version, archive => archive.row(row, period)) else break
    mean.add(cells[block.first_column..block.end_column])
  }

  mean
}

// A box can take hours of work, on the core that the other modelers share.
fn let_others_in() {
  if not tasks.yield_now() { fail listener.EndReason.aborted }
}
