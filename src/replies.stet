// The lines of the tables that queries return, which are CSV.
import time
import ./gauges { Observation }
import ./geometry { Point }
import ./means { Mean }
import ./periods { Period, PeriodSeconds }
import ./rain_map { Cell }
import ./survey { Finding }
import ./totals { Total }
import ./units { Level, SenderName }

pub const link_columns = "link,verdict,dbm,dry_dbm,mm_per_hour,quality"
pub const gauge_columns = "gauge,state,mm"
pub const grid_columns = "x,y,mm_per_hour,quality"
pub const series_columns = "period,mm_per_hour,quality"
pub const area_columns = "period,mm_per_hour,cells,quality"
pub const total_columns = "x,y,mm,doubtful_mm,known_periods,doubtful_periods,quality"

fn quality(is_known: Bool, is_doubtful: Bool) -> Str {
  if not is_known { "unknown" } else if is_doubtful { "doubtful" } else { "good" }
}

fn level_text(level: Level?) -> Text { F64(level else return "").to_fixed(2) }

pub fn link_line(name: SenderName, finding: Finding) -> Text {
  claim if finding.rate is none { result.ends_with(",,unknown\n") }
  claim if finding.rate is not none and finding.is_doubtful { result.ends_with(",doubtful\n") }

  levels = "{level_text(finding.level)},{level_text(finding.baseline.dry_level)}"
  rate = finding.rate?.text() else ""
  "{name},{finding.verdict.name},{levels},{rate},{quality(finding.rate is not none, finding.is_doubtful)}\n"
}

pub fn gauge_line(name: SenderName, observation: Observation) -> Text {
  "{name},{observation.status.name},{observation.amount?.text() else ""}\n"
}

fn cell_text(cell: Cell) -> Text {
  match cell {
    :unknown => ",unknown"
    :known(rate, is_doubtful) => "{rate},{quality(true, is_doubtful)}"
  }
}

// Whether a line gives an unknown cell no rain, not even zero, and marks a doubtful one.
spec fn is_marked(line: [u8], cell: Cell) -> Bool {
  match cell {
    :unknown => line.ends_with(",,unknown\n")
    :known(_, true) => line.ends_with(",doubtful\n")
    :known(_, false) => line.ends_with(",good\n")
  }
}

pub fn grid_line(center: Point, cell: Cell) -> Text {
  claim is_marked(result, cell)

  "{center.x},{center.y},{cell_text(cell)}\n"
}

pub fn series_line(period: Period, cell: Cell) -> Text {
  claim is_marked(result, cell)

  "{time.Timestamp.of(period)},{cell_text(cell)}\n"
}

// `size` is how many cells are in the box.
pub fn area_line(period: Period, mean: Mean, size: Int) -> Text {
  claim if means.count_known(mean.cells) == 0 { result.ends_with(",,0,unknown\n") }
  claim if means.has_doubt(mean.cells) { result.ends_with(",doubtful\n") }
  claim if 0 < means.count_known(mean.cells) < size and not means.has_doubt(mean.cells) {
    result.ends_with(",partial\n")
  }

  rate = mean.rate()?.text() else ""
  "{time.Timestamp.of(period)},{rate},{mean.known_cells},{mean.quality(size).name}\n"
}

pub fn total_line(
  center: Point,
  total: Total,
  periods: Int,
  period_seconds: PeriodSeconds,
) -> Text {
  claim if total.doubtful_periods > 0 { result.ends_with(",doubtful\n") }
  claim if total.known_periods == 0 { result.ends_with(",,,0,0,unknown\n") }

  depths = if total.known_periods == 0 {
    ","
  } else {
    "{totals.depth(total.rate_sum, period_seconds)},{totals.depth(total.doubtful_rate_sum, period_seconds)}"
  }

  counts = "{total.known_periods},{total.doubtful_periods}"
  "{center.x},{center.y},{depths},{counts},{total.quality(periods).name}\n"
}
