// Works out what every link saw in one period, from all of their reports.
import ./baseline { Baseline, Testimony }
import ./network { Link, Network, are_separate }
import ./rainfall
import ./units { Celsius, Decibels, Level, LinkRate }
import ./wetness { Signal, Sky, Verdict }

part specs/survey, proofs/judge, proofs/settling, proofs/survey

// A gauge vouches for no more than this, and dimmed neighbors excuse no more. Heavier rain has to
// fade the neighbors too.
const max_light_rate: LinkRate = 5

// A lone fade that would be heavier rain than this is soon taken for a fault.
const max_lone_rate: LinkRate = 20

// What's known of a link before the period is judged. `level` is none if it didn't report.
pub data Evidence {
  baseline: Baseline,
  level: Level?,
  temperature: Celsius?,
  is_under_gauge: Bool = false,  // whether one that's raining is in range
}

pub data Finding {
  baseline: Baseline,  // with this period taken in
  level: Level?,
  verdict: Verdict,
  rate: LinkRate?,  // none if the link has to stay off the map
  is_doubtful: Bool,
}

// What's known of a link that has never reported.
pub fn unheard() -> Finding {
  Finding { baseline: Baseline(), level: none, verdict: :silent, rate: none, is_doubtful: true }
}

// `evidence` and the result have an item for each of the network's links. The rules that the
// findings follow are claimed in proofs/judge.stet.
pub fn judge(network: Network, evidence: [Evidence]) -> List<Finding> {
  require evidence.size == network.links.size
  claim result.size == evidence.size
  claim every link in 0..result.size { is_conclusion(network, evidence, link, result[link]) }

  poll = take_poll(network, evidence)
  List.filled_by(
    evidence.size,
    link => conclude(network, evidence, link, testify(network, evidence, poll, link)),
  )
}

// What the links show one another in one period. Each list has an item for each link.
data Poll {
  signals: List<Signal>,
  signals_without_early_distrust: List<Signal>,
  verdicts: List<Verdict>,
  is_held: List<Bool>,  // by a fade among dimmed neighbors
}

fn take_poll(network: Network, evidence: [Evidence]) -> Poll {
  require evidence.size == network.links.size
  claim is_poll_of(network, evidence, result)

  signals = signals_of(network, evidence)
  is_held = wetness.find_held(network.neighbors, signals)
  prove every link in 0..signals.size {
    is_held[link] == is_held_by_fade(network, evidence, link)
  } by {
    same_holding(network, evidence, signals, link)
  }

  Poll {
    signals,
    signals_without_early_distrust: wetness.without_early_distrust(signals),
    verdicts: verdicts_of(network, evidence, signals),
    is_held,
  }
}

// To the other links, one that's faulty is silent.
fn signal_of(network: Network, seen: Evidence) -> Signal {
  level = seen.level else return :silent
  if seen.baseline.is_faulty(level, network.tuning) { return :silent }
  seen.baseline.signal(level, network.tuning)
}

fn signals_of(network: Network, evidence: [Evidence]) -> List<Signal> {
  claim if evidence.size == network.links.size { are_signals_of(network, evidence, result) }

  evidence.map(seen => signal_of(network, seen))
}

// How far a link is below its dry level. It has to be one that can vote.
fn Evidence.loss(self) -> Decibels {
  dry_level = @baseline.dry_level else panic("only a link with a dry level can vote")
  level = @level else panic("only a link that reported can vote")
  dry_level - level
}

fn has_light_rain(network: Network, evidence: [Evidence], signals: [Signal], link: Size) -> Bool {
  claim if are_signals_of(network, evidence, signals) {
    result == is_in_light_rain(network, evidence, link)
  } by {
    same_weakening(network, evidence, signals, link)
  }

  evidence[link].is_under_gauge and wetness.are_mostly_weakened(network.neighbors[link], signals)
}

// A link's verdict, as the other links see it.
fn verdict_of(network: Network, evidence: [Evidence], signals: [Signal], link: Size) -> Verdict {
  proved require are_signals_of(network, evidence, signals) and link < signals.size
  claim result == heeded_verdict(network, evidence, link)

  voted = wetness.verdict(link, network.neighbors, signals)
  proof same_verdict(network, evidence, signals, link, voted)
  if voted is not :dry | :outvoted { return voted }
  loss = evidence[link].loss()
  if loss <= 0 or not has_light_rain(network, evidence, signals, link) { return voted }
  is_light = rainfall.rate(network.links[link], loss) is some(rate) and rate <= max_light_rate
  if is_light { :light } else { :outvoted }
}

fn verdicts_of(network: Network, evidence: [Evidence], signals: [Signal]) -> List<Verdict> {
  proved require are_signals_of(network, evidence, signals)
  claim are_verdicts_of(network, evidence, result)

  List.filled_by(evidence.size, link => verdict_of(network, evidence, signals, link))
}

fn testify(network: Network, evidence: [Evidence], poll: Poll, link: Size) -> Testimony {
  proved require is_poll_of(network, evidence, poll) and link < evidence.size
  claim is_testimony_of(network, evidence, link, result) by {
    same_votes(network, evidence, poll.signals, link)
  }

  claim result.sky == sky_of(network, evidence, poll, link)
  claim if is_among_clear_neighbors(network, evidence, link) {
    result.verdict is not :wet | :unwitnessed
  } by {
    clear_neighbors_are_seen(network, evidence, poll.signals, poll.verdicts, link)
  }

  neighbors = network.neighbors[link]
  verdict = poll.verdicts[link]
  blame = if verdict is :outvoted {
    is_dim_around = wetness.are_mostly_dimmed(neighbors, poll.signals)
    blame_for(network.links[link], evidence[link], is_dim_around)
  } else {
    0
  }

  is_rain_nearby = has_light_rain(network, evidence, poll.signals, link)
    or wetness.is_beside_fade(neighbors, poll.signals)
  verdict_without_early_distrust =
    wetness.verdict(link, network.neighbors, poll.signals_without_early_distrust)
  sky = sky_of(network, evidence, poll, link)
  Testimony { verdict, sky, is_rain_nearby, blame, verdict_without_early_distrust }
}

fn sky_of(network: Network, evidence: [Evidence], poll: Poll, link: Size) -> Sky {
  proved require is_poll_of(network, evidence, poll) and link < evidence.size
  spec close = network.neighbors[link].close()
  claim if is_held_by_fade(network, evidence, link) or evidence[link].is_under_gauge {
    result is :mixed | :rainy
  }

  claim if has_rain_nearby(network, evidence, link) { result is :mixed | :rainy }
  claim if any other in close { gauged_verdict(network, evidence, other) is :wet | :light } {
    result is :mixed | :rainy
  }

  claim if has_sunken_third(network, evidence, link) { result is :rainy } by {
    same_sinking(network, evidence, poll.signals, link)
  }

  claim if has_dimmed_majority(network, evidence, link) { result is :dim | :mixed | :rainy } by {
    same_votes(network, evidence, poll.signals, link)
  }

  claim if close.size > 0 and every other in close {
    is_dimmed(network, evidence, other) and not is_faulty(network, evidence, other)
  } {
    result is :dim | :mixed | :rainy
  }

  claim if is_among_clear_neighbors(network, evidence, link) { result is :clear } by {
    clear_neighbors_are_seen(network, evidence, poll.signals, poll.verdicts, link)
  }

  sky = wetness.sky(network.neighbors[link], poll.signals, poll.verdicts, poll.is_held[link])
  if evidence[link].is_under_gauge { sky.under_gauge() } else { sky }
}

// The other links only go by the vote, which takes a faulty link for silent and trusts a raised
// one.
fn final_verdict(voted: Verdict, has_reported: Bool, is_raised_in_rain: Bool) -> Verdict {
  match voted {
    :silent if has_reported => :settling
    :dry | :wet | :light if is_raised_in_rain => :settling
    else => voted
  }
}

// How many periods an outvoted fade counts as, toward distrust. A failed radio has to be distrusted
// before rain confirms its fade. But rain that builds slowly fades the longest link first, which
// has to keep its vote until the others have faded too.
fn blame_for(link: Link, seen: Evidence, is_dim_around: Bool) -> Size {
  match rainfall.rate(link, seen.loss()) {
    some(rate) if rate <= max_light_rate and is_dim_around => 0
    some(rate) if rate <= max_lone_rate => 1
    else => 4
  }
}

fn conclude(network: Network, evidence: [Evidence], link: Size, testimony: Testimony) -> Finding {
  spec voted = testimony.verdict
  spec sky = testimony.sky
  spec is_rain_nearby = testimony.is_rain_nearby
  claim result.verdict == final_verdict(
    voted,
    evidence[link].level is not none,
    result.baseline.is_raised and is_rain_nearby,
  )

  claim if evidence[link].level is none {
    result.baseline == evidence[link].baseline
  } else if sky is :mixed | :rainy or not is_rain_nearby {
    result.baseline.is_raised
      == (is_well_above(network, evidence[link].level, result.baseline)
        or (evidence[link].baseline.is_raised and is_rain_nearby))
  }

  claim result.level == evidence[link].level
  claim has_own_rate(network.links[link], evidence[link], result)
  claim result.is_doubtful == may_have_snow(network, evidence, link)
  claim has_taken_fair_step(network, evidence[link], result)
  claim is_cleared_if_recovered(network, evidence[link], voted, result.baseline)
  claim if voted is :outvoted and has_faded(network, evidence, link) {
    result.baseline.periods_outvoted()
        == evidence[link].baseline.periods_outvoted() + testimony.blame
      or (sky is :clear and result.baseline.has_ended_wait(evidence[link].baseline, network.tuning))
  }

  claim if voted is :light and sky is :mixed | :rainy and has_faded(network, evidence, link) {
    result.baseline.periods_outvoted() == evidence[link].baseline.periods_outvoted()
  }

  claim if evidence[link].level is some(level)
      and sky is :clear
      and voted is not :wet | :unwitnessed {
    result.baseline.has_learned(evidence[link].baseline, level, network.tuning)
  }

  claim if sky is :dim | :mixed | :rainy {
    has_at_most_drifted(network, evidence[link].baseline, result.baseline)
  }

  claim if (voted is :wet and evidence[link].baseline.dry_level is not none)
      or sky is :mixed | :rainy
      or (sky is :dim and has_sunk(network, evidence, link)) {
    has_learned_nothing(evidence[link].baseline, result.baseline)
  }

  seen = evidence[link]
  neighbors = network.neighbors[link]

  var baseline = copy seen.baseline
  if seen.level is some(level) { baseline.learn(level, testimony, network.tuning) }

  is_raised_in_rain = baseline.is_raised and testimony.is_rain_nearby
  verdict = final_verdict(testimony.verdict, seen.level is not none, is_raised_in_rain)
  nearby =
    (neighbors.all() + neighbors.on_same_hop).filter_map(other => evidence[other].temperature)
  Finding {
    baseline,
    level: seen.level,
    verdict,
    rate: rate_of(network.links[link], seen, verdict),
    is_doubtful: rainfall.may_be_snow(seen.temperature, nearby, network.snow_celsius),
  }
}

fn rate_of(link: Link, seen: Evidence, verdict: Verdict) -> LinkRate? {
  match verdict {
    :silent | :settling | :outvoted | :unwitnessed => none
    :dry => 0
    :wet | :light => rainfall.rate(link, seen.loss())
  }
}
