import ./samples { link, network_of, path }

test "a network that makes no sense is refused" {
  good = link("a", path(0, 0, 1000, 0))
  expect network_of([good, good]) fails :repeated_name("a")
  expect network_of([link("a", path(0, 0, 40_000, 0))]) fails :outside_grid("a")
  expect network_of([link("a", path(5, 5, 5, 5))]) fails :bad_length("a")
  expect network_of(List.filled(max_links + 1, good)) fails :too_many_links

  expect Network(Description {
    grid: samples.grid,
    links: [],
    reach_meters: 999,
  }) fails :short_reach

  large = Grid { ..samples.grid, columns: 1001, rows: 1000 }
  expect Network(Description { grid: large, links: [] }) fails :too_many_cells
  wide = Grid { ..samples.grid, columns: 200 }
  expect Network(Description {
    grid: wide,
    links: [link("a", path(0, 0, 100_001, 0))],
  }) fails :bad_length("a")
}
