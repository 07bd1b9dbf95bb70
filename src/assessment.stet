// Takes one period from its reports to its map. The claims here join those of the steps between.
import ./field { Reading }
import ./geometry { Point, Segment }
import ./map_inputs
import ./network { Network, are_separate }
import ./rain_map { Cell }
import ./survey { Evidence, Finding }

// `findings` has an item for each link, and `map` has the grid's rows, from south to north.
pub data Assessment { findings: List<Finding>, map: List<List<Cell>> }

spec fn reaches(network: Network, link: Int, center: Point) -> Bool {
  network.links.get(link) is some(found) and found.path().is_near(center, network.reach)
}

// Whether this link is on the map, and its path passes within reach of `center`.
spec fn covers(network: Network, findings: [Finding], link: Int, center: Point) -> Bool {
  findings.get(link)?.rate is not none and reaches(network, link, center)
}

// Whether a cell says no more and no less than the findings of the links that reach it allow.
spec fn is_honest(cell: Cell, center: Point, network: Network, findings: [Finding]) -> Bool {
  is_covered = any link in 0..findings.size { covers(network, findings, link, center) }
  has_rain = any link in 0..findings.size {
    covers(network, findings, link, center) and (findings[link].rate else 0) > 0
  }

  has_snow = any link in 0..findings.size {
    finding = findings[link]
    has_reported = finding.level is not none or finding.rate is not none
    has_reported and finding.is_doubtful and reaches(network, link, center)
  }

  match cell {
    :unknown => not is_covered
    :known(rate, is_doubtful) => is_covered and (rate == 0 or has_rain) and is_doubtful == has_snow
  }
}

spec fn shows_findings(map: [List<Cell>], network: Network, findings: [Finding]) -> Bool {
  grid = network.grid
  map.size == grid.rows and every row in 0..grid.rows {
    map[row].size == grid.columns and every column in 0..grid.columns {
      is_honest(map[row][column], grid.center(row, column), network, findings)
    }
  }
}

// Whether every fade is between the same two towers, as one link's and its return direction's are.
spec fn is_one_hop_faded_at_most(network: Network, evidence: [Evidence]) -> Bool {
  every link in 0..evidence.size {
    every other in 0..evidence.size {
      if survey.has_faded(network, evidence, link) and survey.has_faded(network, evidence, other) {
        not are_separate(network.links, link, other)
      }
    }
  }
}

// The same, for any loss at all.
spec fn is_one_hop_lowered_at_most(network: Network, evidence: [Evidence]) -> Bool {
  every link in 0..evidence.size {
    every other in 0..evidence.size {
      if survey.is_below_dry_level(evidence, link) and survey.is_below_dry_level(evidence, other) {
        not are_separate(network.links, link, other)
      }
    }
  }
}

spec fn is_free_of_light_rain(network: Network, evidence: [Evidence]) -> Bool {
  every link in 0..evidence.size { not survey.is_in_light_rain(network, evidence, link) }
}

// `evidence` has an item for each of the network's links.
pub fn assess(network: Network, evidence: [Evidence]) -> Assessment {
  require evidence.size == network.links.size
  spec grid = network.grid
  claim result.findings == survey.judge(network, evidence)
  claim shows_findings(result.map, network, result.findings)

  // **No lone storms.** However deeply one hop fades, there's no rain anywhere on the map, unless
  // some link is in light rain. Whatever the gauges say, that takes a loss on another hop.
  claim if (is_one_hop_faded_at_most(network, evidence)
        and is_free_of_light_rain(network, evidence))
      or is_one_hop_lowered_at_most(network, evidence) {
    every row in 0..grid.rows {
      every column in 0..grid.columns { result.map[row][column] is :unknown | :known(0, _) }
    }
  }

  // **Gauges only vouch.** If no link reported, no gauge makes a cell known.
  claim if every seen in evidence { seen.level is none } {
    every row in 0..grid.rows {
      every column in 0..grid.columns { result.map[row][column] is :unknown }
    }
  }

  // **Snow is doubtful,** and no cell is good within reach of any link that reported the cold.
  claim every link in 0..evidence.size {
    if evidence[link].level is not none
        and evidence[link].temperature is some(temperature)
        and temperature <= network.snow_celsius {
      every row in 0..grid.rows {
        every column in 0..grid.columns {
          if reaches(network, link, grid.center(row, column)) {
            result.map[row][column] is :unknown | :known(_, true)
          }
        }
      }
    }
  }

  findings = survey.judge(network, evidence)
  proof survey.no_lone_storms(network, evidence)
  proof survey.gauges_only_vouch(network, evidence)
  proof survey.verdicts_follow_the_votes(network, evidence)
  proof survey.snow_is_doubtful(network, evidence)
  prove if (is_one_hop_faded_at_most(network, evidence)
        and is_free_of_light_rain(network, evidence))
      or is_one_hop_lowered_at_most(network, evidence) {
    every finding in findings { (finding.rate else 0) == 0 }
  }

  Assessment { findings, map: map_of(network, findings) }
}

fn map_of(network: Network, findings: [Finding]) -> List<List<Cell>> {
  require findings.size == network.links.size
  claim shows_findings(result, network, findings)

  readings = map_inputs.readings(network, findings)
  off_map = map_inputs.doubtful_paths_off_map(network, findings)
  prove every cell: Cell, center: Point {
    if rain_map.is_honest(cell, center, network.reach, readings) {
      is_honest(rain_map.doubted(cell, center, network.reach, off_map), center, network, findings)
    }
  } by {
    readings_are_findings(cell, center, network, findings, readings, off_map)
  }

  drawn = rain_map.draw(network.grid, network.reach, readings)
  rain_map.add_doubt(drawn, network.grid, network.reach, off_map)
}

proof fn readings_are_findings(
  cell: Cell,
  center: Point,
  network: Network,
  findings: [Finding],
  readings: [Reading],
  off_map: [Segment],
) {
  require map_inputs.are_readings_of(readings, network, findings)
  require map_inputs.are_doubtful_paths_of(off_map, network, findings)
  require rain_map.is_honest(cell, center, network.reach, readings)
  claim is_honest(rain_map.doubted(cell, center, network.reach, off_map), center, network, findings)

  prove every reading in readings {
    if reading.path.is_near(center, network.reach) {
      any link in 0..findings.size {
        covers(network, findings, link, center)
          and findings[link].rate == reading.rate
          and findings[link].is_doubtful == reading.is_doubtful
      }
    }
  }
}
