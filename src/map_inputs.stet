// Picks what the map is drawn from, out of one period's findings.
import ./field { Reading }
import ./geometry { Segment }
import ./network { Link, Network }
import ./survey { Finding }

// Whether a reading has this link's own path, rate and doubt.
spec fn is_reading_of(reading: Reading, link: Link, finding: Finding) -> Bool {
  reading.path.from == link.from
    and reading.path.to == link.to
    and finding.rate == reading.rate
    and reading.is_doubtful == finding.is_doubtful
}

// Whether each link that has a rate gave one reading, and nothing else did.
pub spec fn are_readings_of(found: [Reading], network: Network, findings: [Finding]) -> Bool {
  findings.size == network.links.size
    and found.size == findings.count(finding => finding.rate is not none)
    and every link in 0..findings.size {
      if findings[link].rate is not none {
        any reading in found { is_reading_of(reading, network.links[link], findings[link]) }
      }
    }
    and every reading in found {
      any link in 0..findings.size { is_reading_of(reading, network.links[link], findings[link]) }
    }
}

// The links that go on the map.
pub fn readings(network: Network, findings: [Finding]) -> List<Reading> {
  require findings.size == network.links.size
  claim are_readings_of(result, network, findings)

  var found = List<Reading>()
  for link, finding in findings {
    rate = finding.rate else continue
    found.push(Reading { path: network.links[link].path(), rate, is_doubtful: finding.is_doubtful })
  }

  found
}

// Whether a link reported what may be snow, but has no reading to carry that doubt to the map.
fn is_doubtful_off_map(finding: Finding) -> Bool {
  finding.is_doubtful and finding.level is not none and finding.rate is none
}

pub spec fn are_doubtful_paths_of(found: [Segment], network: Network, findings: [Finding]) -> Bool {
  findings.size == network.links.size
    and every link in 0..findings.size {
      if is_doubtful_off_map(findings[link]) { found.has(network.links[link].path()) }
    }
    and every path in found {
      any link in 0..findings.size {
        is_doubtful_off_map(findings[link]) and path == network.links[link].path()
      }
    }
}

pub fn doubtful_paths_off_map(network: Network, findings: [Finding]) -> List<Segment> {
  require findings.size == network.links.size
  claim are_doubtful_paths_of(result, network, findings)

  var found = List<Segment>()
  for link, finding in findings {
    if is_doubtful_off_map(finding) { found.push(network.links[link].path()) }
  }

  found
}
