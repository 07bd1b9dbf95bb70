// The published maps, on disk. They're kept a row of the grid at a time, so that a query can be
// answered row by row, in little memory.
import server/store
import ./periods { Period }
import ./rain_map { Cell }
import ./totals { Total }

// Most of a row is long stretches of dry or unknown cells.
data Stretch { cell: Cell, length: Size }
data PackedRow { stretches: List<Stretch> }

data MapRecord { rows: Size }

pub type Archive {
  maps: store.Table<Period, MapRecord, store.OnDisk> = store.Table(),
  rows: store.Table<(Int, Period), PackedRow, store.OnDisk> = store.Table(),
}

pub Archive is store.Tables

pub fn Archive.new() -> Archive { Archive {} }

fn pack(cells: [Cell]) -> PackedRow {
  var stretches = List<Stretch>()
  for cell in cells {
    if stretches.last()?.cell == cell {
      stretches[stretches.size - 1].length += 1
    } else {
      stretches.push(Stretch { cell, length: 1 })
    }
  }

  PackedRow { stretches }
}

fn PackedRow.cells(self) -> List<Cell> {
  var cells = List<Cell>()
  for stretch in @stretches { cells.grow_by(stretch.length, stretch.cell) }
  cells
}

expect pack([:unknown, :unknown, :known(0, true)]).stretches.size == 2

test "a packed row reads back the same" (cells: List<Cell>) { expect pack(cells).cells() == cells }

// Whether this is `before` with a map for `period`, which it didn't have.
pub spec fn Archive.has_only_gained(self, before: Archive, period: Period) -> Bool {
  before.maps.row(period) is none
    and @maps.row(period) is not none
    and @maps.differs_only_at(before.maps, period)
    and every key: (Int, Period) {
      @rows.row(key) == before.rows.row(key) or (key.1 == period and before.rows.row(key) is none)
    }
}

pub fn Archive.add(edit self, period: Period, map: [List<Cell>]) {
  claim @has_only_gained(old self, period)

  @maps.insert(period, MapRecord { rows: map.size })
  for row, cells in map { @rows.insert((row, period), pack(cells)) }
}

// Removes the oldest map if it's from before `cutoff`, and returns whether it did.
pub fn Archive.remove_oldest(edit self, cutoff: Period) -> Bool {
  claim every period: Period {
    @maps.row(period) == (old @maps).row(period) or (period < cutoff and @maps.row(period) is none)
  }

  claim every key: (Int, Period) {
    @rows.row(key) == (old @rows).row(key)
      or (key.1 < cutoff and @rows.row(key) is none and @maps.row(key.1) is none)
  }

  [(period, record)] = @maps.all().before(cutoff).limit(1).to_list()[..] else return false
  for row in 0..record.rows {
    invariant identical(@maps, old @maps)
    invariant every key: (Int, Period) {
      @rows.row(key) == (old @rows).row(key) or (key.1 == period and @rows.row(key) is none)
    }

    @rows.remove((row, period))
  }

  @maps.remove(period)
  true
}

pub fn Archive.has(self, period: Period) -> Bool { @maps.has(period) }

pub fn Archive.row(self, row: Size, period: Period) -> List<Cell>? {
  @rows.get((row, period))?.cells()
}

// Each cell's total, over the periods from `from` up to but not including `until`.
pub fn Archive.row_totals(
  self,
  row: Size,
  columns: Size,
  from: Period,
  until: Period,
) -> List<Total> {
  var row_totals = List.filled(columns, Total())
  for saved in @rows.all().from((row, from)).before((row, until)) {
    for column, cell in saved.value().cells() { row_totals[column].add(cell) }
  }

  row_totals
}

// One cell, in each of those periods that has a map.
pub fn Archive.series(
  self,
  row: Size,
  column: Size,
  from: Period,
  until: Period,
) -> Map<Period, Cell> {
  var series = Map<Period, Cell>()
  for saved in @rows.all().from((row, from)).before((row, until)) {
    series[saved.key().1] = saved.value().cells()[column]
  }

  series
}

// ## For the store's rules

// Whether nothing in `before` was altered, and no row was added to a map that it had.
pub fn Archive.agrees_with(self, before: Archive) -> Bool {
  @maps.all_changes(before.maps, (_, earlier, later) => earlier is none or later is none)
    and @rows.all_changes(before.rows, ((_, period), earlier, later) => {
      later is none or (earlier is none and not before.has(period) and @has(period))
    })
}

// Whether every map that has been added since `before` passes this test.
pub fn Archive.all_added(self, before: Archive, is_allowed: fn(Period) -> Bool) -> Bool {
  @maps.all_changes(before.maps, (period, earlier, _) => earlier is not none or is_allowed(period))
}

// Whether all that has been removed since `before` was from maps that are gone, and that were from
// before `cutoff`. If that's none, nothing may be removed.
pub fn Archive.has_only_lost(self, before: Archive, cutoff: Period?) -> Bool {
  @maps.all_changes(
    before.maps,
    (period, _, later) => later is not none or is_before(period, cutoff),
  )
    and @rows.all_changes(before.rows, ((_, period), _, later) => {
      later is not none or (is_before(period, cutoff) and not @has(period))
    })
}

fn is_before(period: Period, cutoff: Period?) -> Bool {
  cutoff is some(first_kept) and period < first_kept
}
