// The operator's description of the links, and the settings for judging them.
import json { Json }
import ./periods { PeriodSeconds, Schedule }
import ./units { LinkName }

const max_links = 20_000

type GraceSeconds = Int where 0 <= it <= 3600

pub data Link { name: LinkName }

// The contents of the network file.
pub data Description is Json {
  links: List<Link>,
  period_seconds: PeriodSeconds = 300,
  grace_seconds: GraceSeconds = 30,
}

// A description that has been checked.
pub type Network {
  pub readonly schedule: Schedule,
  pub readonly links: List<Link>,
  positions: Map<LinkName, Size>,
}

pub type Mistake = too_many_links | repeated_name(LinkName)

pub Mistake is Shown {
  fn text(self) -> LogLine {
    match self {
      :too_many_links => "there are more than {max_links} links"
      :repeated_name(name) => "two links are named {name}"
    }
  }
}

pub fn Network.new(take description: Description) -> Network fails Mistake {
  if description.links.size > max_links { fail :too_many_links }

  var positions = Map<LinkName, Size>()
  for position, link in description.links {
    if positions.has(link.name) { fail :repeated_name(link.name) }
    positions[link.name] = position
  }

  schedule = Schedule {
    period_seconds: description.period_seconds,
    grace: Duration.from_seconds(description.grace_seconds),
  }

  Network { schedule, links: description.links, positions }
}

pub fn Network.has_link(self, name: LinkName) -> Bool { @positions.has(name) }
