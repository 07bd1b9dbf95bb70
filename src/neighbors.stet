// Which links are close enough to one another to see the same weather.
import ./geometry { Meters, Point, Segment }

const max_on_other_towers = 8
const max_on_own_towers = 4

// A link's close neighbors, as positions in the list of links. Those that share one of its towers
// are kept apart, since a fault in that tower would fade them too. A link between the same two
// towers, such as the return direction, is no neighbor at all.
pub data Neighbors { on_other_towers: List<Size> = [], on_own_towers: List<Size> = [] }

pub fn Neighbors.all(self) -> List<Size> { @on_other_towers + @on_own_towers }

// Whether each of these neighbors is another of the paths, and isn't between `own`'s two towers.
pub spec fn Neighbors.are_separate_from(self, own: Segment, paths: [Segment]) -> Bool {
  every other in @on_other_towers + @on_own_towers {
    other < paths.size and paths[other] != own and not own.is_on_towers_of(paths[other])
  }
}

data Candidate { position: Size, squared_distance: Int }

// Keeps the `limit` nearest candidates, in order. The earlier one wins a tie.
fn offer(edit nearest: List<Candidate>, candidate: Candidate, limit: Size) {
  claim every kept in nearest { kept == candidate or (old nearest).has(kept) }

  rank = nearest.partition_point(kept => kept.squared_distance <= candidate.squared_distance)
  if rank >= limit { return }
  nearest.insert(rank, candidate)
  nearest.truncate(limit)
}

// Returns each path's neighbors: the nearest paths whose middles are within `radius` of its own.
pub fn find(paths: [Segment], radius: Meters) -> List<Neighbors> {
  claim result.size == paths.size

  // A link never vouches for itself, and nor does its return direction.
  claim every own in 0..paths.size { result[own].are_separate_from(paths[own], paths) }

  middles = paths.map(path => path.middle())
  List.filled_by(paths.size, own => find_around(own, paths, middles, radius))
}

fn find_around(own: Size, paths: [Segment], middles: [Point], radius: Meters) -> Neighbors {
  require own < paths.size and middles.size == paths.size
  claim result.are_separate_from(paths[own], paths)

  var on_other_towers = List<Candidate>(), on_own_towers = List<Candidate>()
  for position, middle in middles {
    invariant every kept in on_other_towers {
      kept.position < position and not paths[own].is_on_towers_of(paths[kept.position])
    }

    invariant every kept in on_own_towers {
      kept.position < position and not paths[own].is_on_towers_of(paths[kept.position])
    }

    if not middle.is_within(radius, middles[own]) { continue }
    candidate = Candidate { position, squared_distance: middle.squared_distance(middles[own]) }
    match paths[own].shared_towers(paths[position]) {
      0 => offer(edit on_other_towers, candidate, max_on_other_towers)
      1 => offer(edit on_own_towers, candidate, max_on_own_towers)
      else => {}
    }
  }

  Neighbors {
    on_other_towers: on_other_towers.map(candidate => candidate.position),
    on_own_towers: on_own_towers.map(candidate => candidate.position),
  }
}
