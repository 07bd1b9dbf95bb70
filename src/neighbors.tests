import ./samples { path }

test "neighbors are sorted by the towers that they share" {
  paths = [
    path(0, 0, 4000, 0),
    path(4010, 0, 0, 10),       // the return direction
    path(4000, 0, 4000, 4000),  // the next hop
    path(0, 10_000, 4000, 10_000),
    path(0, 10_001, 4000, 10_001),  // just too far
  ]
  expect find(paths, 10_000)[0]
    == Neighbors { on_other_towers: [3], on_own_towers: [2], on_same_hop: [0, 1] }
}

test "only the nearest links are close neighbors" {
  paths = List.filled_by(12, i => path(0, i * 100, 4000, i * 100))
  expect find(paths, 10_000)[11].all() == [10, 9, 8, 7, 6, 5, 4, 3]
  expect find(paths, 10_000)[5].all() == [4, 6, 3, 7, 2, 8, 1, 9]
}

test "a link is never its own neighbor" (paths: List<Segment>) {
  for position, neighbors in find(paths, 15_000) { expect not neighbors.all().has(position) }
}
