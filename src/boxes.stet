// Averages a box's cells in one saved map.
import tasks
import ./archive { Archive }
import ./geometry { Block }
import ./held_maps { HeldMaps }
import ./means { Mean }
import ./periods { Period }
import ./rain_map { Cell }
import ./state { State, database }

// It has no cells if the period has no map among these.
pub fn mean_in(maps: HeldMaps, block: Block, period: Period) -> Mean {
  let_others_in()
  if maps.covers(period) { read_mean(database.state(), block, period) } else { Mean() }
}

// A block's saved cells, in its rows before `end_row`.
spec fn saved_cells(archive: Archive, block: Block, period: Period, end_row: Size) -> [Cell] {
  if end_row <= block.first_row { return [] }
  saved_cells(archive, block, period, end_row - 1)
    + (archive.saved_row(end_row - 1, period).slice(block.first_column, block.end_column) else [])
}

fn read_mean(version: Frozen<State>, block: Block, period: Period) -> Mean {
  spec saved = version.archive
  spec has_map = every row in block.first_row..block.end_row {
    saved.saved_row(row, period).size > 0
  }

  // It's the mean of each of the block's cells once, and of nothing else.
  claim if succeeds and has_map {
    result.cells == saved_cells(saved, block, period, block.end_row)
  }

  var mean = Mean()
  for row in block.first_row..block.end_row {
    invariant mean.cells == saved_cells(saved, block, period, row)

    let_others_in()
    cells = held_maps.read_archive(version, archive => archive.row(row, period)) else break
    mean.add(cells[block.first_column..block.end_column])
  }

  mean
}

// A box can take hours of work, on the core that the other modelers share.
fn let_others_in() {
  if not tasks.yield_now() { fail NoAnswer {} }
}
