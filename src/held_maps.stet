// Decides which maps a reply sees, and reads them from the disk.
import server/store
import ./archive { Archive }
import ./holds { Hold, Holds }
import ./periods { Period, Schedule }
import ./rain_map { Cell }
import ./state { State, database }
import ./totals { Total }

// The maps that a reply is made from, which are those from `from` up to but not including `until`.
// They stay on disk for as long as this lasts, so no part of the reply has more or fewer.
pub type HeldMaps { hold: Hold, from: Period, until: Period }

// Leaves out the maps that have expired by now, and those that are yet to be published.
pub fn HeldMaps.new(schedule: Schedule, from: Period, until: Period) -> HeldMaps {
  // The ledger says which maps it can still protect, since the publisher may be removing the rest.
  // But it only hears that a map has expired on the publisher's next round, while the state shows
  // that from the change that caused it. So a map has to pass both.
  hold = Holds.hold(from)
  state = database.state()
  first = max(hold.from, state.first_kept() else from)

  end = if state.latest is some(latest) { schedule.end_of(latest) } else { first }
  HeldMaps { hold, from: first, until: min(until, end) }
}

pub fn HeldMaps.covers(self, period: Period) -> Bool { @from <= period < @until }

pub fn HeldMaps.has(self, period: Period) -> Bool {
  @covers(period) and read_archive(database.state(), archive => archive.has(period))
}

pub fn HeldMaps.row(self, row: Size, period: Period) -> List<Cell>? {
  if not @covers(period) { return none }
  read_archive(database.state(), archive => archive.row(row, period))
}

pub fn HeldMaps.row_totals(self, row: Size, columns: Size) -> List<Total> {
  read_archive(database.state(), archive => archive.row_totals(row, columns, @from, @until))
}

pub fn HeldMaps.series(self, row: Size, column: Size) -> Map<Period, Cell> {
  read_archive(database.state(), archive => archive.series(row, column, @from, @until))
}

pub fn read_archive<T: Copy + Owned>(version: Frozen<State>, look: fn(Archive) -> T) -> T
    fails NoAnswer {
  store.read_state(version, state => look(state.archive)) catch e {
    Log.line("can't read a saved map: {e}")
    fail NoAnswer {}
  }
}
