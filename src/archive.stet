// The published maps, on disk. They're kept a row of the grid at a time, so that a query can be
// answered row by row, in little memory.
import server/store
import ./periods { Period }
import ./rain_map { Cell }
import ./totals { Total }

// Most of a row is long stretches of dry or unknown cells.
data Stretch { cell: Cell, length: Size }
data PackedRow { stretches: List<Stretch> }

data MapRecord { rows: Size }

pub type Archive {
  maps: store.Table<Period, MapRecord, store.OnDisk> = store.Table(),
  rows: store.Table<(Int, Period), PackedRow, store.OnDisk> = store.Table(),
}

pub Archive is store.Tables

pub fn Archive.new() -> Archive { Archive {} }

fn pack(cells: [Cell]) -> PackedRow {
  var stretches = List<Stretch>()
  for cell in cells {
    if stretches.last()?.cell == cell {
      stretches[stretches.size - 1].length += 1
    } else {
      stretches.push(Stretch { cell, length: 1 })
    }
  }

  PackedRow { stretches }
}

fn PackedRow.cells(self) -> List<Cell> {
  var cells = List<Cell>()
  for stretch in @stretches { cells.grow_by(stretch.length, stretch.cell) }
  cells
}

expect pack([:unknown, :unknown, :known(0, true)]).stretches.size == 2

test "a packed row reads back the same" (cells: List<Cell>) { expect pack(cells).cells() == cells }

pub fn Archive.add(edit self, period: Period, map: [List<Cell>]) {
  @maps.insert(period, MapRecord { rows: map.size })
  for row, cells in map { @rows.insert((row, period), pack(cells)) }
}

// Removes the oldest map if it's from before `cutoff`, and returns whether it did.
pub fn Archive.remove_oldest(edit self, cutoff: Period) -> Bool {
  [(period, record)] = @maps.all().before(cutoff).limit(1).to_list()[..] else return false
  for row in 0..record.rows { @rows.remove((row, period)) }
  @maps.remove(period)
  true
}

pub fn Archive.has(self, period: Period) -> Bool { @maps.has(period) }

pub fn Archive.row(self, row: Size, period: Period) -> List<Cell>? {
  @rows.get((row, period))?.cells()
}

// Each cell's total, over the periods from `from` up to but not including `until`.
pub fn Archive.row_totals(
  self,
  row: Size,
  columns: Size,
  from: Period,
  until: Period,
) -> List<Total> {
  var row_totals = List.filled(columns, Total())
  for saved in @rows.all().from((row, from)).before((row, until)) {
    for column, cell in saved.value().cells() { row_totals[column].add(cell) }
  }

  row_totals
}

// One cell, in each of those periods that has a map.
pub fn Archive.series(
  self,
  row: Size,
  column: Size,
  from: Period,
  until: Period,
) -> Map<Period, Cell> {
  var series = Map<Period, Cell>()
  for saved in @rows.all().from((row, from)).before((row, until)) {
    series[saved.key().1] = saved.value().cells()[column]
  }

  series
}

// Whether every row that's in both archives is the same.
pub fn Archive.agrees_with(self, before: Archive) -> Bool {
  @rows.all_changes(before.rows, (_, earlier, later) => earlier is none or later is none)
}
