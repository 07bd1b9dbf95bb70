// Spreads each link's rain over the cells that its path crosses, and reconciles paths that cross.
//
// A link only measures the mean along its path, so this is a small problem in tomography. It's
// solved by expectation maximization: each round scales every cell by how far the links through it
// are from their measurements. Scaling, unlike subtracting, can't make a rate negative.
import ./geometry { Grid, Point, Segment }
import ./units { LinkRate, MmPerHour, Rate }

const rounds = 40
const samples_per_cell = 4

// No cell gets more than this many times the rate of the wettest link through it. Otherwise a wet
// link that mostly overlaps dry ones would pile all of its rain into the one cell that's left.
const max_peak = 4.0

// One link's result. Its path has to be inside the grid.
pub data Reading { path: Segment, rate: LinkRate, is_doubtful: Bool = false }

// A rate for each cell that a path crosses.
pub type Field { grid: Grid, rates: List<Rate?> }

// A path is represented by the middles of this many equal pieces.
fn sample_count(grid: Grid, path: Segment) -> Size {
  (path.from.squared_distance(path.to).isqrt() * samples_per_cell) / grid.cell_meters + 1
}

fn sampled_cell(grid: Grid, path: Segment, sample: Size, count: Size) -> Size {
  grid.cell_at(path.point_at(2 * sample + 1, 2 * count)) else panic("paths are inside the grid")
}

fn sampled_cells(grid: Grid, path: Segment) -> List<Size> {
  count = sample_count(grid, path)
  List.filled_by(count, sample => sampled_cell(grid, path, sample, count))
}

// A cell that's being solved for. `samples` counts those of all the paths through it.
data Unknown { cell: Size, rate: F64 = 1.0, samples: F64 = 0.0, ceiling: F64 = 0.0 }

// The mean of these unknowns should be `rate`. One is listed for each of the path's samples.
data Equation { unknowns: List<Size>, rate: F64 }

fn set_up(grid: Grid, readings: [Reading]) -> (List<Unknown>, List<Equation>) {
  var unknowns = List<Unknown>(), equations = List<Equation>()
  var unknown_of_cell = List.filled<Size?>(grid.size(), none)
  for reading in readings {
    var equation = Equation { unknowns: [], rate: F64(reading.rate) }
    for cell in sampled_cells(grid, reading.path) {
      position = unknown_of_cell[cell] else unknowns.size
      if position == unknowns.size { unknowns.push(Unknown { cell }) }
      unknown_of_cell[cell] = position

      edit unknown = unknowns[position]
      unknown.samples += 1.0
      unknown.ceiling = max(unknown.ceiling, max_peak * equation.rate)
      equation.unknowns.push(position)
    }

    equations.push(equation)
  }

  (unknowns, equations)
}

fn improve(edit unknowns: [Unknown], equations: [Equation]) {
  var ratio_sums = List.filled(unknowns.size, 0.0)
  for equation in equations {
    // A dry link's ratio is 0. A wet one always keeps some rain on its path, so `mean` isn't 0.
    if equation.rate == 0.0 { continue }
    mean = equation.unknowns.sum(position => unknowns[position].rate) / F64(equation.unknowns.size)
    ratio = equation.rate / mean
    for position in equation.unknowns { ratio_sums[position] += ratio }
  }

  for position, edit unknown in unknowns {
    unknown.rate = min(unknown.rate * ratio_sums[position] / unknown.samples, unknown.ceiling)
  }
}

pub fn reconcile(grid: Grid, readings: [Reading]) -> Field {
  var (unknowns, equations) = set_up(grid, readings)
  for _ in 0..rounds { improve(edit unknowns, equations) }

  var rates = List.filled<Rate?>(grid.size(), none)
  for unknown in unknowns { rates[unknown.cell] = to_rate(unknown.rate) }
  Field { grid, rates }
}

pub fn to_rate(mm_per_hour: F64) -> Rate {
  rounded = MmPerHour.from_float(mm_per_hour, :half_even) else panic("a rate is a number")
  Rate.of(rounded) else panic("a rate is between zero and its ceiling")
}

// This is none unless a path crosses the point's cell.
pub fn Field.rate_at(self, point: Point) -> Rate? { @rates[try @grid.cell_at(point)] }

// The rate on one of the reconciled paths, where it comes nearest to `point`.
pub fn Field.rate_along(self, path: Segment, point: Point) -> Rate {
  (part, whole) = path.nearest_fraction(point)
  count = sample_count(@grid, path)
  cell = sampled_cell(@grid, path, min(part * count / whole, count - 1), count)
  @rates[cell] else panic("every sample of a reconciled path has a rate")
}
