import ./samples { link, network_of, path, settled_baseline }
import ./units { Celsius, Level }

// Two links in a valley, and a short one on the fell above them, which is in row 5 and column 5.
const valley = [
  link("south", path(500, 500, 10_500, 500)),
  link("north", path(500, 1500, 10_500, 1500)),
]

const fell = link("fell", path(5000, 5500, 6000, 5500))

// A period's report from a link whose dry level is -50.
fn seen(network: Network, level: Level, temperature: Celsius?) -> Evidence {
  Evidence { baseline: settled_baseline(-50, network.tuning), level, temperature }
}

test "a cell stays doubtful when snow takes its cold link off the map" {
  network = network_of(valley + [fell])
  rain = seen(network, -53, 4)
  heavy_snow = assess(network, [rain, rain, seen(network, -81, -1)])
  expect heavy_snow.findings[2].verdict is :wet and heavy_snow.findings[2].rate is none
  expect heavy_snow.map[5][5] == :known(3, true)

  // The doubt goes no further than the link's reach, and makes no cell known.
  expect heavy_snow.map[0][0] == :known(3, false) and heavy_snow.map[8][5] == :unknown
}

test "a link with no thermometer is doubtful if its return direction reports frost" {
  back = link("back", path(6000, 5500, 5000, 5500))
  network = network_of(valley + [fell, back])
  rain = seen(network, -53, 4)
  snow = assess(network, [rain, rain, seen(network, -56, -5), seen(network, -56, none)])
  expect snow.findings.map(finding => finding.is_doubtful) == [false, false, true, true]
}

test "snow on such a link isn't carried along a warm one to good cells" {
  there = link("there", path(500, 500, 4500, 500))
  back = link("back", path(4500, 500, 500, 500))
  network = network_of([there, back, link("warm", path(500, 900, 20_500, 900))])
  rain = seen(network, -54, 4)
  snow = assess(network, [seen(network, -56, -5), seen(network, -56, none), rain])
  expect snow.map[0][18] == :known(2, false)
}
