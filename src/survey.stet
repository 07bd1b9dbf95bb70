// Works out what every link saw in one period, from all of their reports.
import ./baseline { Baseline, Testimony }
import ./network { Link, Network, are_separate }
import ./rainfall
import ./units { Celsius, Decibels, Level, LinkRate }
import ./wetness { Signal, Sky, Verdict }

part specs/survey, proofs/settling, proofs/survey

// A gauge vouches for no more than this, and dimmed neighbors excuse no more. Heavier rain has to
// fade the neighbors too.
const max_light_rate: LinkRate = 5

// A lone fade that would be heavier rain than this is soon taken for a fault.
const max_lone_rate: LinkRate = 20

// What's known of a link before the period is judged. `level` is none if it didn't report.
pub data Evidence {
  baseline: Baseline,
  level: Level?,
  temperature: Celsius?,
  is_under_gauge: Bool = false,  // whether one that's raining is in range
}

pub data Finding {
  baseline: Baseline,  // with this period taken in
  level: Level?,
  verdict: Verdict,
  rate: LinkRate?,  // none if the link has to stay off the map
  is_doubtful: Bool,
}

// What's known of a link that has never reported.
pub fn unheard() -> Finding {
  Finding { baseline: Baseline(), level: none, verdict: :silent, rate: none, is_doubtful: true }
}

// `evidence` and the result have an item for each of the network's links.
pub fn judge(network: Network, evidence: [Evidence]) -> List<Finding> {
  require evidence.size == network.links.size
  claim result.size == evidence.size
  claim every link in 0..result.size { is_conclusion(network, evidence, link, result[link]) }

  // **No lone storms.** Unless it's light, a link only reports rain if a close neighbor has faded.
  claim every link in 0..result.size {
    if (result[link].rate else 0) > 0 and result[link].verdict is not :light {
      has_faded_neighbor(network, evidence, link)
    }
  }

  // Nor can a lone fade make any other rain on the links around it.
  claim every link in 0..result.size {
    if (result[link].rate else 0) > 0 and result[link].verdict is not :light {
      shares_a_fade(network, evidence, link)
        or any other in network.neighbors[link].close() { shares_a_fade(network, evidence, other) }
    }
  }

  // Light rain is never a storm, and takes a gauge and a close neighbor's loss.
  claim every link in 0..result.size {
    if result[link].verdict is :light {
      result[link].rate is some(rate)
        and rate <= 5
        and is_in_light_rain(network, evidence, link)
        and any other in network.neighbors[link].close() {
          has_lost_a_tenth(network, evidence, other)
        }
    }
  }

  // Whatever the gauges say, a link that fades among clear neighbors has no rate.
  claim every link in 0..result.size {
    if has_faded(network, evidence, link) and every other in network.neighbors[link].close() {
      not has_lost_a_tenth(network, evidence, other)
    } {
      result[link].rate is none
    }
  }

  // **The links do the measuring.** One has no rate without a report, and no rain without a loss.
  claim every link in 0..result.size {
    if result[link].rate is some(rate) {
      evidence[link].level is not none and (rate == 0 or is_below_dry_level(evidence, link))
    }
  }

  // **Rain is found.** Each link gets the verdict that's due, and the rate that goes with it.
  claim every link in 0..result.size {
    due = gauged_verdict(network, evidence, link)
    result[link].verdict
      == if due is :dry | :wet | :light and may_hide_rain(network, evidence, link) {
        :settling
      } else {
        due
      }
  }

  claim every link in 0..result.size {
    result[link].level == evidence[link].level
      and has_own_rate(network.links[link], evidence[link], result[link])
  }

  // However the votes are counted, a fade that every close neighbor shares isn't missed.
  claim every link in 0..result.size {
    if network.neighbors[link].close().size > 0
        and not evidence[link].baseline.is_raised
        and every other in [link] + network.neighbors[link].close() {
          has_faded(network, evidence, other) and can_vote(network, evidence, other)
        } {
      result[link].verdict is :wet
    }
  }

  // Nor is a link passed off as dry if it's silent, has no dry level or has faded.
  claim every link in 0..result.size {
    if result[link].verdict is :dry {
      can_vote(network, evidence, link) and not has_faded(network, evidence, link)
    }
  }

  // **A raised link hides no rain.** It has no rate while a trusted close neighbor has faded, or
  // while it's in light rain.
  claim every link in 0..result.size {
    if may_hide_rain(network, evidence, link) { result[link].rate is none }
  }

  // It's raised for as long as it's well above its dry level, which ends when it settles. Neither
  // silence nor a report that rain may have lowered puts an end to it.
  claim every link in 0..result.size {
    (seen, after) = (evidence[link], result[link].baseline)
    is_in_doubt = seen.level is none or has_rain_nearby(network, evidence, link)
    after.is_raised
      == (is_well_above(network, seen.level, after) or (seen.baseline.is_raised and is_in_doubt))
  }

  // **No learning in rain.** Rain on a link stops all its learning, and that of any link beside it,
  // even if the wet one is raised and so stays off the map.
  claim every link in 0..result.size {
    is_beside_rain = any other in network.neighbors[link].close() {
      due_verdict(network, evidence, other) is :wet
    }

    if due_verdict(network, evidence, link) is :wet or is_beside_rain {
      has_learned_nothing(evidence[link].baseline, result[link].baseline)
    }
  }

  // So does a raining gauge, whatever the links read, and so does a close neighbor that's light.
  claim every link in 0..result.size {
    is_beside_light_rain = any other in network.neighbors[link].close() {
      gauged_verdict(network, evidence, other) is :light
    }

    if evidence[link].is_under_gauge or is_beside_light_rain {
      has_learned_nothing(evidence[link].baseline, result[link].baseline)
    }
  }

  // So does rain that takes a fade from a third of its neighbors, even before they have dry levels.
  claim every link in 0..result.size {
    if has_sunken_third(network, evidence, link) {
      has_learned_nothing(evidence[link].baseline, result[link].baseline)
    }
  }

  // Light rain may only dim the neighbors. If most of them show it, the wait for a new level
  // pauses.
  claim every link in 0..result.size {
    if has_dimmed_majority(network, evidence, link) {
      has_at_most_drifted(network, evidence[link].baseline, result[link].baseline)
    }
  }

  // If the link has sunk too, trusted or not, then it learns nothing at all. Nor does any close
  // neighbor, unless the link is faulty.
  claim every link in 0..result.size {
    if has_sunk(network, evidence, link) and has_dimmed_majority(network, evidence, link) {
      has_learned_nothing(evidence[link].baseline, result[link].baseline)
        and if not is_faulty(network, evidence, link) {
          every other in network.neighbors[link].close() {
            has_learned_nothing(evidence[other].baseline, result[other].baseline)
          }
        }
    }
  }

  // However the votes fall, a fade isn't learned while every close neighbor has lost signal too.
  claim every link in 0..result.size {
    if has_sunk(network, evidence, link)
        and network.neighbors[link].close().size > 0
        and every other in network.neighbors[link].close() {
          is_dimmed(network, evidence, other) and not is_faulty(network, evidence, other)
        } {
      has_learned_nothing(evidence[link].baseline, result[link].baseline)
    }
  }

  // **Dry weather is learned.** Among clear neighbors a dry level drifts, or its wait advances.
  claim every link in 0..result.size {
    if evidence[link].level is some(level) and is_among_clear_neighbors(network, evidence, link) {
      result[link].baseline.has_learned(evidence[link].baseline, level, network.tuning)
    }
  }

  // In any weather it learns that or nothing, and only loses trust by being outvoted.
  claim every link in 0..result.size { has_taken_fair_step(network, evidence[link], result[link]) }

  // A fade that's light rain neither adds to the count toward distrust nor clears it.
  claim every link in 0..result.size {
    if gauged_verdict(network, evidence, link) is :light and has_faded(network, evidence, link) {
      result[link].baseline.periods_outvoted() == evidence[link].baseline.periods_outvoted()
    }
  }

  // **Slow rain costs no trust, and a failed radio soon loses it.**
  claim every link in 0..result.size {
    if result[link].verdict is :outvoted and has_faded(network, evidence, link) {
      is_fairly_blamed(
        network,
        network.links[link],
        evidence[link],
        has_dimmed_majority(network, evidence, link),
        result[link].baseline,
      )
    }
  }

  // It isn't blamed for a fault that's over, however strong it comes back.
  claim every link in 0..result.size {
    is_cleared_if_recovered(
      network,
      evidence[link],
      due_verdict(network, evidence, link),
      result[link].baseline,
    )
  }

  // **Snow is doubtful,** whatever the verdict, and nothing else is.
  claim every link in 0..result.size {
    result[link].is_doubtful == may_have_snow(network, evidence, link)
  }

  prove every link in 0..evidence.size { is_due_verdict_sound(network, evidence, link) } by {
    due_verdict_is_sound(network, evidence, link)
  }

  poll = take_poll(network, evidence)
  List.filled_by(
    evidence.size,
    link => conclude(network, evidence, link, testify(network, evidence, poll, link)),
  )
}

// What the links show one another in one period. Each list has an item for each link.
data Poll {
  signals: List<Signal>,
  signals_without_early_distrust: List<Signal>,
  verdicts: List<Verdict>,
  is_held: List<Bool>,  // by a fade among dimmed neighbors
}

fn take_poll(network: Network, evidence: [Evidence]) -> Poll {
  require evidence.size == network.links.size
  claim is_poll_of(network, evidence, result)

  signals = signals_of(network, evidence)
  is_held = wetness.find_held(network.neighbors, signals)
  prove every link in 0..signals.size {
    is_held[link] == is_held_by_fade(network, evidence, link)
  } by {
    same_holding(network, evidence, signals, link)
  }

  Poll {
    signals,
    signals_without_early_distrust: wetness.without_early_distrust(signals),
    verdicts: verdicts_of(network, evidence, signals),
    is_held,
  }
}

// To the other links, one that's faulty is silent.
fn signal_of(network: Network, seen: Evidence) -> Signal {
  level = seen.level else return :silent
  if seen.baseline.is_faulty(level, network.tuning) { return :silent }
  seen.baseline.signal(level, network.tuning)
}

fn signals_of(network: Network, evidence: [Evidence]) -> List<Signal> {
  claim if evidence.size == network.links.size { are_signals_of(network, evidence, result) }

  evidence.map(seen => signal_of(network, seen))
}

// How far a link is below its dry level. It has to be one that can vote.
fn Evidence.loss(self) -> Decibels {
  dry_level = @baseline.dry_level else panic("only a link with a dry level can vote")
  level = @level else panic("only a link that reported can vote")
  dry_level - level
}

fn has_light_rain(network: Network, evidence: [Evidence], signals: [Signal], link: Size) -> Bool {
  claim if are_signals_of(network, evidence, signals) {
    result == is_in_light_rain(network, evidence, link)
  } by {
    same_weakening(network, evidence, signals, link)
  }

  evidence[link].is_under_gauge and wetness.are_mostly_weakened(network.neighbors[link], signals)
}

// A link's verdict, as the other links see it.
fn verdict_of(network: Network, evidence: [Evidence], signals: [Signal], link: Size) -> Verdict {
  proved require are_signals_of(network, evidence, signals) and link < signals.size
  claim result == heeded_verdict(network, evidence, link)

  voted = wetness.verdict(link, network.neighbors, signals)
  proof same_verdict(network, evidence, signals, link, voted)
  if voted is not :dry | :outvoted { return voted }
  loss = evidence[link].loss()
  if loss <= 0 or not has_light_rain(network, evidence, signals, link) { return voted }
  is_light = rainfall.rate(network.links[link], loss) is some(rate) and rate <= max_light_rate
  if is_light { :light } else { :outvoted }
}

fn verdicts_of(network: Network, evidence: [Evidence], signals: [Signal]) -> List<Verdict> {
  proved require are_signals_of(network, evidence, signals)
  claim are_verdicts_of(network, evidence, result)

  List.filled_by(evidence.size, link => verdict_of(network, evidence, signals, link))
}

fn testify(network: Network, evidence: [Evidence], poll: Poll, link: Size) -> Testimony {
  proved require is_poll_of(network, evidence, poll) and link < evidence.size
  claim is_testimony_of(network, evidence, link, result) by {
    same_votes(network, evidence, poll.signals, link)
  }

  claim result.sky == sky_of(network, evidence, poll, link)
  claim if is_among_clear_neighbors(network, evidence, link) {
    result.verdict is not :wet | :unwitnessed
  } by {
    clear_neighbors_are_seen(network, evidence, poll.signals, poll.verdicts, link)
  }

  verdict = poll.verdicts[link]
  neighbors = network.neighbors[link]
  Testimony {
    verdict,
    sky: sky_of(network, evidence, poll, link),
    has_rain_nearby: has_light_rain(network, evidence, poll.signals, link)
      or wetness.is_beside_fade(neighbors, poll.signals),
    blame: if verdict is :outvoted {
      blame_for(
        network.links[link],
        evidence[link],
        wetness.are_mostly_dimmed(neighbors, poll.signals),
      )
    } else {
      0
    },
    verdict_without_early_distrust: wetness.verdict(
      link, network.neighbors, poll.signals_without_early_distrust,
    ),
  }
}

fn sky_of(network: Network, evidence: [Evidence], poll: Poll, link: Size) -> Sky {
  proved require is_poll_of(network, evidence, poll) and link < evidence.size
  spec close = network.neighbors[link].close()
  claim if is_held_by_fade(network, evidence, link) or evidence[link].is_under_gauge {
    result is :mixed | :rainy
  }

  claim if has_rain_nearby(network, evidence, link) { result is :mixed | :rainy }
  claim if any other in close { gauged_verdict(network, evidence, other) is :wet | :light } {
    result is :mixed | :rainy
  }

  claim if has_sunken_third(network, evidence, link) { result is :rainy } by {
    same_sinking(network, evidence, poll.signals, link)
  }

  claim if has_dimmed_majority(network, evidence, link) { result is :dim | :mixed | :rainy } by {
    same_votes(network, evidence, poll.signals, link)
  }

  claim if close.size > 0 and every other in close {
    is_dimmed(network, evidence, other) and not is_faulty(network, evidence, other)
  } {
    result is :dim | :mixed | :rainy
  }

  claim if is_among_clear_neighbors(network, evidence, link) { result is :clear } by {
    clear_neighbors_are_seen(network, evidence, poll.signals, poll.verdicts, link)
  }

  sky = wetness.sky(network.neighbors[link], poll.signals, poll.verdicts, poll.is_held[link])
  if evidence[link].is_under_gauge { sky.under_gauge() } else { sky }
}

// The other links only go by the vote, which takes a faulty link for silent and trusts a raised
// one.
fn final_verdict(voted: Verdict, has_reported: Bool, is_raised_in_rain: Bool) -> Verdict {
  match voted {
    :silent if has_reported => :settling
    :dry | :wet | :light if is_raised_in_rain => :settling
    else => voted
  }
}

// How many periods an outvoted fade counts as, toward distrust. A failed radio has to be distrusted
// before rain confirms its fade. But rain that builds slowly fades the longest link first, which
// has to keep its vote until the others have faded too.
fn blame_for(link: Link, seen: Evidence, is_dim_around: Bool) -> Size {
  match rainfall.rate(link, seen.loss()) {
    some(rate) if rate <= max_light_rate and is_dim_around => 0
    some(rate) if rate <= max_lone_rate => 1
    else => 4
  }
}

fn conclude(network: Network, evidence: [Evidence], link: Size, testimony: Testimony) -> Finding {
  spec voted = testimony.verdict
  spec sky = testimony.sky
  spec may_be_raining = testimony.has_rain_nearby
  claim result.verdict == final_verdict(
    voted,
    evidence[link].level is not none,
    result.baseline.is_raised and may_be_raining,
  )

  claim if evidence[link].level is none {
    result.baseline == evidence[link].baseline
  } else if sky is :mixed | :rainy or not may_be_raining {
    result.baseline.is_raised
      == (is_well_above(network, evidence[link].level, result.baseline)
        or (evidence[link].baseline.is_raised and may_be_raining))
  }

  claim result.level == evidence[link].level
  claim has_own_rate(network.links[link], evidence[link], result)
  claim result.is_doubtful == may_have_snow(network, evidence, link)
  claim has_taken_fair_step(network, evidence[link], result)
  claim is_cleared_if_recovered(network, evidence[link], voted, result.baseline)
  claim if voted is :outvoted and has_faded(network, evidence, link) {
    result.baseline.periods_outvoted()
        == evidence[link].baseline.periods_outvoted() + testimony.blame
      or (sky is :clear and result.baseline.has_ended_wait(evidence[link].baseline, network.tuning))
  }

  claim if voted is :light and sky is :mixed | :rainy and has_faded(network, evidence, link) {
    result.baseline.periods_outvoted() == evidence[link].baseline.periods_outvoted()
  }

  claim if evidence[link].level is some(level)
      and sky is :clear
      and voted is not :wet | :unwitnessed {
    result.baseline.has_learned(evidence[link].baseline, level, network.tuning)
  }

  claim if sky is :dim | :mixed | :rainy {
    has_at_most_drifted(network, evidence[link].baseline, result.baseline)
  }

  claim if (voted is :wet and evidence[link].baseline.dry_level is not none)
      or sky is :mixed | :rainy
      or (sky is :dim and has_sunk(network, evidence, link)) {
    has_learned_nothing(evidence[link].baseline, result.baseline)
  }

  seen = evidence[link]
  neighbors = network.neighbors[link]

  var baseline = copy seen.baseline
  if seen.level is some(level) { baseline.learn(level, testimony, network.tuning) }

  is_raised_in_rain = baseline.is_raised and testimony.has_rain_nearby
  verdict = final_verdict(testimony.verdict, seen.level is not none, is_raised_in_rain)
  nearby =
    (neighbors.all() + neighbors.on_same_hop).filter_map(other => evidence[other].temperature)
  Finding {
    baseline,
    level: seen.level,
    verdict,
    rate: rate_of(network.links[link], seen, verdict),
    is_doubtful: rainfall.may_be_snow(seen.temperature, nearby, network.snow_celsius),
  }
}

fn rate_of(link: Link, seen: Evidence, verdict: Verdict) -> LinkRate? {
  match verdict {
    :silent | :settling | :outvoted | :unwitnessed => none
    :dry => 0
    :wet | :light => rainfall.rate(link, seen.loss())
  }
}
