// The published maps, on disk. They're kept a row of the grid at a time, so that a query can be
// answered row by row, in little memory.
import server/store
import ./periods { Period }
import ./rain_map { Cell }
import ./totals { Total }

// Most of a row is long stretches of dry or unknown cells.
data Stretch { cell: Cell, length: Size }
data PackedRow { stretches: List<Stretch> }

data MapRecord { rows: Size }

pub type Archive {
  maps: store.Table<Period, MapRecord, store.OnDisk> = store.Table(),
  rows: store.Table<(Int, Period), PackedRow, store.OnDisk> = store.Table(),
}

pub Archive is store.Tables

pub fn Archive.new() -> Archive { Archive {} }

spec fn repeated(cell: Cell, count: Int) -> [Cell] {
  claim result.size == max(count, 0) and every item in result { item == cell }

  if count <= 0 { [] } else { repeated(cell, count - 1) + [cell] }
}

spec fn unpacked(stretches: [Stretch]) -> [Cell] {
  last = stretches.last() else return []
  unpacked(stretches[..stretches.size - 1]) + repeated(last.cell, last.length)
}

fn pack(cells: [Cell]) -> PackedRow {
  claim unpacked(result.stretches) == cells

  var stretches = List<Stretch>()
  for cell in cells {
    if stretches.last()?.cell == cell {
      stretches[stretches.size - 1].length += 1
    } else {
      stretches.push(Stretch { cell, length: 1 })
    }
  }

  PackedRow { stretches }
}

fn PackedRow.cells(self) -> List<Cell> {
  claim result == unpacked(@stretches)

  var cells = List<Cell>()
  for stretch in @stretches { cells.grow_by(stretch.length, stretch.cell) }

  cells
}

expect pack([:unknown, :unknown, :known(0, true)]).stretches.size == 2

test "a packed row reads back the same" (cells: List<Cell>) { expect pack(cells).cells() == cells }

// The cells that are saved for this row and period. There are none if it has no map.
pub spec fn Archive.saved_row(self, row: Size, period: Period) -> [Cell] {
  packed = @rows.row((row, period)) else return []
  unpacked(packed.stretches)
}

spec fn Archive.saved_cell(self, row: Size, column: Int, period: Period) -> Cell {
  @saved_row(row, period).get(column) else :unknown
}

// Whether this is `before` with a map for `period`, which it didn't have.
pub spec fn Archive.has_only_gained(self, before: Archive, period: Period) -> Bool {
  before.maps.row(period) is none
    and @maps.row(period) is not none
    and @maps.differs_only_at(before.maps, period)
    and every key: (Int, Period) {
      @rows.row(key) == before.rows.row(key) or (key.1 == period and before.rows.row(key) is none)
    }
}

pub fn Archive.add(edit self, period: Period, map: [List<Cell>]) {
  claim @has_only_gained(old self, period)
  claim every row, cells in map { @saved_row(row, period) == cells }

  @maps.insert(period, MapRecord { rows: map.size })
  for row, cells in map { @rows.insert((row, period), pack(cells)) }
}

// Removes the oldest map if it's from before `cutoff`, and returns whether it did.
pub fn Archive.remove_oldest(edit self, cutoff: Period) -> Bool {
  claim every period: Period {
    @maps.row(period) == (old @maps).row(period) or (period < cutoff and @maps.row(period) is none)
  }

  claim every key: (Int, Period) {
    @rows.row(key) == (old @rows).row(key)
      or (key.1 < cutoff and @rows.row(key) is none and @maps.row(key.1) is none)
  }

  [(period, record)] = @maps.all().before(cutoff).limit(1).to_list()[..] else return false
  for row in 0..record.rows {
    invariant every key: (Int, Period) {
      @rows.row(key) == (old @rows).row(key) or (key.1 == period and @rows.row(key) is none)
    }

    @rows.remove((row, period))
  }

  @maps.remove(period)
  true
}

pub fn Archive.has(self, period: Period) -> Bool { @maps.has(period) }

pub fn Archive.row(self, row: Size, period: Period) -> List<Cell>? {
  claim (result else []) == @saved_row(row, period)

  @rows.get((row, period))?.cells()
}

// Each cell's total, over the periods from `from` up to but not including `until`.
pub fn Archive.row_totals(
  self,
  row: Size,
  columns: Size,
  from: Period,
  until: Period,
) -> List<Total> {
  claim result.size == columns

  // A total is doubtful exactly if one of its periods is, and is unknown exactly if they all are.
  claim every column, total in result {
    (total.doubtful_periods > 0) == any period: Period {
      from <= period < until and @saved_cell(row, column, period) is :known(_, true)
    }
  }

  claim every column, total in result {
    (total.known_periods > 0) == any period: Period {
      from <= period < until and @saved_cell(row, column, period) is not :unknown
    }
  }

  var row_totals = List.filled(columns, Total())
  for saved in @rows.all().from((row, from)).before((row, until)) {
    invariant row_totals.size == columns
    invariant every column, total in row_totals {
      (total.doubtful_periods > 0) == any period: Period {
        from <= period < until
          and not _rest.rows_left().has((row, period))
          and @saved_cell(row, column, period) is :known(_, true)
      }
    }

    invariant every column, total in row_totals {
      (total.known_periods > 0) == any period: Period {
        from <= period < until
          and not _rest.rows_left().has((row, period))
          and @saved_cell(row, column, period) is not :unknown
      }
    }

    add_row(edit row_totals, saved.value().cells())
  }

  row_totals
}

fn add_row(edit row_totals: [Total], cells: [Cell]) {
  claim every column, total in row_totals {
    before = (old row_totals)[column]
    cell = cells.get(column) else :unknown
    (total.doubtful_periods > 0) == (before.doubtful_periods > 0 or cell is :known(_, true))
      and (total.known_periods > 0) == (before.known_periods > 0 or cell is not :unknown)
  }

  for column, cell in cells { row_totals[column].add(cell) }
}

// One cell, in each of those periods that has a map.
pub fn Archive.series(
  self,
  row: Size,
  column: Size,
  from: Period,
  until: Period,
) -> Map<Period, Cell> {
  claim every period: Period {
    if from <= period < until {
      (result.get(period) else :unknown) == @saved_cell(row, column, period)
    }
  }

  var series = Map<Period, Cell>()
  for saved in @rows.all().from((row, from)).before((row, until)) {
    invariant every period: Period {
      if from <= period < until {
        (series.get(period) else :unknown)
          == if _rest.rows_left().has((row, period)) {
            Cell.unknown
          } else {
            @saved_cell(row, column, period)
          }
      }
    }

    series[saved.key().1] = saved.value().cells()[column]
  }

  series
}

// ## For the store's rules

// Whether nothing in `before` was altered, and no row was added to a map that it had.
pub fn Archive.agrees_with(self, before: Archive) -> Bool {
  @maps.all_changes(before.maps, (_, earlier, later) => earlier is none or later is none)
    and @rows.all_changes(before.rows, ((_, period), earlier, later) => {
      later is none or (earlier is none and not before.has(period) and @has(period))
    })
}

// Whether every map that has been added since `before` passes this test.
pub fn Archive.all_added(self, before: Archive, is_allowed: fn(Period) -> Bool) -> Bool {
  @maps.all_changes(before.maps, (period, earlier, _) => earlier is not none or is_allowed(period))
}

// Whether all that has been removed since `before` was from maps that are gone, and that were from
// before `cutoff`. If that's none, nothing may be removed.
pub fn Archive.has_only_lost(self, before: Archive, cutoff: Period?) -> Bool {
  @maps.all_changes(
    before.maps,
    (period, _, later) => later is not none or is_before(period, cutoff),
  )
    and @rows.all_changes(before.rows, ((_, period), _, later) => {
      later is not none or (is_before(period, cutoff) and not @has(period))
    })
}

fn is_before(period: Period, cutoff: Period?) -> Bool {
  cutoff is some(first_kept) and period < first_kept
}
