// Which links are close enough to one another to see the same weather.
import ./geometry { Meters, Point, Segment }

const max_on_other_towers = 8
const max_on_own_towers = 4
const max_on_same_hop = 16

// A link's close neighbors, as positions in the list of links. Those that share one of its towers
// are kept apart, since a fault in that tower would fade them too. A link between the same two
// towers, such as the return direction, is no neighbor at all.
pub data Neighbors {
  on_other_towers: List<Size> = [],
  on_own_towers: List<Size> = [],

  // The links between its own two towers, itself among them. They have no vote, but share its air.
  on_same_hop: List<Size> = [],
}

pub fn Neighbors.all(self) -> List<Size> { @on_other_towers + @on_own_towers }

// The same, for claims.
pub spec fn Neighbors.close(self) -> [Size] { @on_other_towers + @on_own_towers }

pub spec fn Neighbors.has(self, link: Int) -> Bool {
  any other in @on_other_towers + @on_own_towers { other == link }
}

// Whether each of these neighbors is another of the paths, and isn't between `own`'s two towers.
pub spec fn Neighbors.are_separate_from(self, own: Segment, paths: [Segment]) -> Bool {
  every other in @on_other_towers + @on_own_towers {
    other < paths.size and paths[other] != own and not own.is_on_towers_of(paths[other])
  }
}

// One link's view of all the paths. Only claims use this.
spec data View { own: Int, paths: List<Segment>, middles: List<Point>, radius: Int }

spec fn View.squared_distance(self, other: Int) -> Int {
  opaque
  from = @middles.get(@own) else return 0
  to = @middles.get(other) else return 0
  (to.x - from.x) * (to.x - from.x) + (to.y - from.y) * (to.y - from.y)
}

// Whether `other` is within the radius, and shares this many towers with the link.
spec fn View.qualifies(self, other: Int, towers: Int) -> Bool {
  @paths.get(@own) is some(path)
    and @paths.get(other) is some(another)
    and path.shared_towers(another) == towers
    and @squared_distance(other) <= @radius * @radius
}

// Whether `chosen` has the nearest paths that qualify, once each, and as many as the limit allows.
spec fn View.has_nearest(self, chosen: [Size], limit: Int, towers: Int) -> Bool {
  chosen.size <= limit
    and every other in chosen { @qualifies(other, towers) }
    and every later in 0..chosen.size {
      every earlier in 0..later { chosen[earlier] != chosen[later] }
    }
    and every other in 0..@paths.size {
      if @qualifies(other, towers) and not (any kept in chosen { kept == other }) {
        chosen.size == limit
          and every kept in chosen { @squared_distance(kept) <= @squared_distance(other) }
      }
    }
}

spec fn View.has_close_neighbors(self, found: Neighbors) -> Bool {
  @has_nearest(found.on_other_towers, limit: 8, towers: 0)
    and @has_nearest(found.on_own_towers, limit: 4, towers: 1)
    and @has_nearest(found.on_same_hop, limit: 16, towers: 2)
}

// Returns each path's neighbors: the nearest paths whose middles are within `radius` of its own.
pub fn find(paths: [Segment], radius: Meters) -> List<Neighbors> {
  claim result.size == paths.size

  // A link never vouches for itself, and nor does its return direction.
  claim every own in 0..paths.size { result[own].are_separate_from(paths[own], paths) }

  // Its close neighbors are the nearest eight on other towers, and the nearest four on its own.
  // Up to sixteen links on its own hop are listed apart.
  claim every own in 0..paths.size {
    view = View { own, paths, middles: paths.map(path => path.middle()), radius }
    view.has_close_neighbors(result[own])
  }

  middles = paths.map(path => path.middle())
  List.filled_by(paths.size, own => find_around(own, paths, middles, radius))
}

fn find_around(own: Size, paths: [Segment], middles: [Point], radius: Meters) -> Neighbors {
  require own < paths.size and middles.size == paths.size
  spec view = View { own, paths, middles, radius }
  claim result.are_separate_from(paths[own], paths)
  claim view.has_close_neighbors(result)

  var on_other_towers = List<Candidate>(), on_own_towers = List<Candidate>()
  var on_same_hop = List<Candidate>()
  for position, middle in middles {
    invariant view.has_shortlist(on_other_towers, position, max_on_other_towers, towers: 0)
    invariant view.has_shortlist(on_own_towers, position, max_on_own_towers, towers: 1)
    invariant view.has_shortlist(on_same_hop, position, max_on_same_hop, towers: 2)

    prove view.squared_distance(position) == middle.squared_distance(middles[own])

    if not middle.is_within(radius, middles[own]) { continue }
    candidate = Candidate { position, squared_distance: middle.squared_distance(middles[own]) }
    match paths[own].shared_towers(paths[position]) {
      0 => offer(edit on_other_towers, candidate, max_on_other_towers)
      1 => offer(edit on_own_towers, candidate, max_on_own_towers)
      else => offer(edit on_same_hop, candidate, max_on_same_hop)
    }
  }

  Neighbors {
    on_other_towers: on_other_towers.map(candidate => candidate.position),
    on_own_towers: on_own_towers.map(candidate => candidate.position),
    on_same_hop: on_same_hop.map(candidate => candidate.position),
  }
}

data Candidate { position: Size, squared_distance: Int }

spec fn is_ranked(nearest: [Candidate], limit: Int) -> Bool {
  nearest.size <= limit and every later in 0..nearest.size {
    every earlier in 0..later {
      nearest[earlier].squared_distance <= nearest[later].squared_distance
        and nearest[earlier].position != nearest[later].position
    }
  }
}

// Whether this position is kept, or else the list is full of candidates that are no further away.
spec fn accounts_for(
  nearest: [Candidate],
  limit: Int,
  position: Int,
  squared_distance: Int,
) -> Bool {
  any kept in nearest {
    kept.position == position and kept.squared_distance == squared_distance
  }
    or (nearest.size == limit
      and every kept in nearest { kept.squared_distance <= squared_distance })
}

// Keeps the `limit` nearest candidates, in order. The earlier one wins a tie.
fn offer(edit nearest: List<Candidate>, candidate: Candidate, limit: Size) {
  proved require is_ranked(nearest, limit)
  proved require every kept in nearest { kept.position < candidate.position }
  claim is_ranked(nearest, limit)
  claim every kept in nearest { kept == candidate or (old nearest).has(kept) }
  claim accounts_for(nearest, limit, candidate.position, candidate.squared_distance)
  claim every position: Int, squared_distance: Int {
    if accounts_for(old nearest, limit, position, squared_distance) {
      accounts_for(nearest, limit, position, squared_distance)
    }
  }

  rank = nearest.partition_point(kept => kept.squared_distance <= candidate.squared_distance)
  if rank >= limit { return }
  nearest.insert(rank, candidate)
  nearest.truncate(limit)
}

// Whether `nearest` is right for the first `done` paths.
spec fn View.has_shortlist(self, nearest: [Candidate], done: Int, limit: Int, towers: Int) -> Bool {
  is_ranked(nearest, limit)
    and every kept in nearest {
      kept.position < done
        and @qualifies(kept.position, towers)
        and kept.squared_distance == @squared_distance(kept.position)
    }
    and every other in 0..done {
      if @qualifies(other, towers) {
        accounts_for(nearest, limit, other, @squared_distance(other))
      }
    }
}
