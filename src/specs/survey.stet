// The rules for judging a period, in terms of its reports and dry levels alone. Only claims use
// these, so that a slip in the code can't change them too.
part of survey

// Whether a link's report is well below its dry level.
pub spec fn has_faded(network: Network, evidence: [Evidence], link: Int) -> Bool {
  evidence.get(link) is some(seen)
    and seen.level is some(level)
    and seen.baseline.dry_level is some(dry_level)
    and dry_level - level >= network.tuning.fade
}

spec fn is_under_gauge(evidence: [Evidence], link: Int) -> Bool {
  evidence.get(link) is some(seen) and seen.is_under_gauge
}

// Whether it has faded, or has no dry level yet and is as far below its peak.
spec fn has_sunk(network: Network, evidence: [Evidence], link: Int) -> Bool {
  evidence.get(link) is some(seen)
    and seen.level is some(level)
    and seen.baseline.usual_level() is some(usual)
    and usual - level >= network.tuning.fade
}

// Whether it's distrusted, and enough periods of its fade have counted to make up a whole wait.
spec fn is_faulty(network: Network, evidence: [Evidence], link: Int) -> Bool {
  has_faded(network, evidence, link)
    and evidence.get(link) is some(seen)
    and seen.baseline.has_lost_trust(network.tuning)
    and seen.baseline.periods_faded() >= network.tuning.settle_periods
}

// Whether a link has a say in what the others learn.
spec fn is_heeded(network: Network, evidence: [Evidence], link: Int) -> Bool {
  evidence.get(link)?.level is not none and not is_faulty(network, evidence, link)
}

spec fn reporters(network: Network, evidence: [Evidence], link: Int) -> [Size] {
  close = network.neighbors.get(link) else return []
  independent = close.on_other_towers.filter(other => is_heeded(network, evidence, other))
  on_own_towers = close.on_own_towers.filter(other => is_heeded(network, evidence, other))
  if independent.size > 0 { independent } else { on_own_towers }
}

// Whether at least a third of a link's neighbors that are heeded have sunk.
spec fn has_sunken_third(network: Network, evidence: [Evidence], link: Int) -> Bool {
  asked = reporters(network, evidence, link)
  asked.size > 0 and 3 * asked.count(other => has_sunk(network, evidence, other)) >= asked.size
}

// The link itself doesn't count, and nor does its return direction.
spec fn has_faded_neighbor(network: Network, evidence: [Evidence], link: Int) -> Bool {
  network.neighbors.get(link) is some(neighbors)
    and any other in neighbors.on_other_towers + neighbors.on_own_towers {
      has_faded(network, evidence, other) and are_separate(network.links, link, other)
    }
}

spec fn shares_a_fade(network: Network, evidence: [Evidence], link: Int) -> Bool {
  has_faded(network, evidence, link) and has_faded_neighbor(network, evidence, link)
}

spec fn is_dimmed(network: Network, evidence: [Evidence], link: Int) -> Bool {
  evidence.get(link) is some(seen)
    and seen.level is some(level)
    and seen.baseline.dry_level is some(dry_level)
    and (dry_level - level) * 3 >= network.tuning.fade
}

spec fn can_vote(network: Network, evidence: [Evidence], link: Int) -> Bool {
  evidence.get(link) is some(seen)
    and seen.level is not none
    and seen.baseline.dry_level is not none
    and not (has_faded(network, evidence, link) and seen.baseline.has_lost_trust(network.tuning))
}

spec fn voters(network: Network, evidence: [Evidence], link: Int) -> [Size] {
  close = network.neighbors.get(link) else return []
  independent = close.on_other_towers.filter(other => can_vote(network, evidence, other))
  on_own_towers = close.on_own_towers.filter(other => can_vote(network, evidence, other))
  if independent.size > 0 { independent } else { on_own_towers }
}

// Whether a link is heeded and has a dry level, so that its loss is known, trusted or not.
spec fn has_known_loss(network: Network, evidence: [Evidence], link: Int) -> Bool {
  is_heeded(network, evidence, link) and evidence.get(link)?.baseline.dry_level is not none
}

spec fn has_dimmed_majority(network: Network, evidence: [Evidence], link: Int) -> Bool {
  close = network.neighbors.get(link) else return false
  independent = close.on_other_towers.filter(other => has_known_loss(network, evidence, other))
  on_own_towers = close.on_own_towers.filter(other => has_known_loss(network, evidence, other))
  asked = if independent.size > 0 { independent } else { on_own_towers }
  2 * asked.count(other => is_dimmed(network, evidence, other)) > asked.size
}

// Whether a trusted link has faded, along with at least a third of its voters.
spec fn has_quorum(network: Network, evidence: [Evidence], link: Int) -> Bool {
  asked = voters(network, evidence, link)
  votes = asked.count(other => has_faded(network, evidence, other))
  can_vote(network, evidence, link)
    and has_faded(network, evidence, link)
    and votes > 0
    and 3 * votes >= asked.size
}

spec fn is_wet_around(network: Network, evidence: [Evidence], link: Int) -> Bool {
  asked = voters(network, evidence, link)
  2 * asked.count(other => has_quorum(network, evidence, other)) > asked.size
}

// The verdict that the votes give, from the reports and dry levels alone.
spec fn due_verdict(network: Network, evidence: [Evidence], link: Int) -> Verdict {
  opaque
  level = evidence.get(link)?.level else return :silent
  dry_level = evidence.get(link)?.baseline.dry_level else return :settling
  if not can_vote(network, evidence, link) { return :settling }
  if has_quorum(network, evidence, link) { return :wet }
  if has_faded(network, evidence, link) {
    return if voters(network, evidence, link).size > 0 { :outvoted } else { :unwitnessed }
  }

  if level < dry_level and is_wet_around(network, evidence, link) { :wet } else { :dry }
}

pub spec fn is_below_dry_level(evidence: [Evidence], link: Int) -> Bool {
  evidence.get(link) is some(seen)
    and seen.level is some(level)
    and seen.baseline.dry_level is some(dry_level)
    and level < dry_level
}

spec fn has_lost_a_tenth(network: Network, evidence: [Evidence], link: Int) -> Bool {
  evidence.get(link) is some(seen)
    and seen.level is some(level)
    and seen.baseline.dry_level is some(dry_level)
    and (dry_level - level) * 10 >= network.tuning.fade
}

pub spec fn is_in_light_rain(network: Network, evidence: [Evidence], link: Int) -> Bool {
  opaque

  claim if result {
    is_under_gauge(evidence, link)
      and network.neighbors.get(link) is some(close)
      and any other in close.on_other_towers + close.on_own_towers {
        has_lost_a_tenth(network, evidence, other)
      }
  }

  asked = voters(network, evidence, link)
  is_under_gauge(evidence, link)
    and 2 * asked.count(other => has_lost_a_tenth(network, evidence, other)) > asked.size
}

// Whether a link's own loss converts to 5 mm/h or less.
spec fn has_light_rate(link: Link, seen: Evidence) -> Bool {
  seen.level is some(level)
    and seen.baseline.dry_level is some(dry_level)
    and rainfall.rate(link, dry_level - level) is some(rate)
    and rate <= 5
}

// Whether it converts to over 20 mm/h, or to more than any rain.
spec fn has_heavy_rate(link: Link, seen: Evidence) -> Bool {
  seen.level is some(level)
    and seen.baseline.dry_level is some(dry_level)
    and if rainfall.rate(link, dry_level - level) is some(rate) { rate > 20 } else { true }
}

// What becomes of `due_verdict` once the gauges are heard.
spec fn gauged_verdict(network: Network, evidence: [Evidence], link: Int) -> Verdict {
  opaque
  spec voted = due_verdict(network, evidence, link)
  claim result == voted
    or (voted is :dry | :outvoted
      and result is :light | :outvoted
      and is_in_light_rain(network, evidence, link))
  claim if result is :light {
    is_below_dry_level(evidence, link)
      and network.links.get(link) is some(own)
      and evidence.get(link) is some(seen)
      and has_light_rate(own, seen)
  }

  due = due_verdict(network, evidence, link)
  is_vouched_for = is_in_light_rain(network, evidence, link) and is_below_dry_level(evidence, link)
  if due is not :dry | :outvoted or not is_vouched_for { return due }
  own = network.links.get(link) else return due
  if evidence.get(link) is some(seen) and has_light_rate(own, seen) { :light } else { :outvoted }
}

// Whether a link is in light rain, or a trusted close neighbor has faded.
spec fn has_rain_nearby(network: Network, evidence: [Evidence], link: Int) -> Bool {
  if is_in_light_rain(network, evidence, link) { return true }
  network.neighbors.get(link) is some(close)
    and any other in close.on_other_towers + close.on_own_towers {
      has_faded(network, evidence, other) and can_vote(network, evidence, other)
    }
}

spec fn is_well_above(network: Network, level: Level?, baseline: Baseline) -> Bool {
  level is some(high) and baseline.dry_level is some(dry) and high - dry >= network.tuning.fade
}

// Whether a link was raised or has just risen, while there's rain nearby.
spec fn may_hide_rain(network: Network, evidence: [Evidence], link: Int) -> Bool {
  evidence.get(link) is some(seen)
    and (seen.baseline.is_raised or is_well_above(network, seen.level, seen.baseline))
    and has_rain_nearby(network, evidence, link)
}

// A wet or light link's rate comes from its own loss, and no other has one unless it's dry.
spec fn has_own_rate(link: Link, seen: Evidence, finding: Finding) -> Bool {
  match finding.verdict {
    :silent | :settling | :outvoted | :unwitnessed => finding.rate is none
    :dry => finding.rate == 0
    :wet | :light => seen.level is some(level)
      and seen.baseline.dry_level is some(dry_level)
      and finding.rate == rainfall.rate(link, dry_level - level)
  }
}

spec fn has_at_most_drifted(network: Network, before: Baseline, after: Baseline) -> Bool {
  if not (after.is_no_nearer_settling(before) and after.is_no_nearer_faulty(before)) {
    return false
  }

  earlier = before.dry_level else return after.dry_level is none
  after.dry_level is some(later)
    and earlier - network.tuning.drift <= later <= earlier + network.tuning.drift
}

spec fn has_kept_level(before: Baseline, after: Baseline) -> Bool {
  after.dry_level == before.dry_level
    and after.is_no_nearer_settling(before)
    and after.is_no_nearer_faulty(before)
}

// With this, the same signal looks no more like dry weather in the next period, or in any later.
spec fn has_learned_nothing(before: Baseline, after: Baseline) -> Bool {
  has_kept_level(before, after) and after.expects_no_less(before)
}

spec fn has_taken_fair_step(network: Network, seen: Evidence, finding: Finding) -> Bool {
  (before, after) = (seen.baseline, finding.baseline)
  level = seen.level else return after == before
  (after.has_learned(before, level, network.tuning) or has_kept_level(before, after))
    and (finding.verdict is :outvoted or after.periods_outvoted() <= before.periods_outvoted())
}

// Whether an outvoted fade has counted toward distrust as nothing if it's light and most of the
// neighbors are dimmed, as four periods if it's heavy, and otherwise as one.
spec fn is_fairly_blamed(
  network: Network,
  link: Link,
  seen: Evidence,
  is_dim_around: Bool,
  after: Baseline,
) -> Bool {
  added = after.periods_outvoted() - seen.baseline.periods_outvoted()
  if has_light_rate(link, seen) and is_dim_around { return added == 0 }
  added == (if has_heavy_rate(link, seen) { 4 } else { 1 })
    or after.has_ended_wait(seen.baseline, network.tuning)
}

// Whether a link that's wet or hasn't faded is left with nothing counted against it.
spec fn is_cleared_if_recovered(
  network: Network,
  seen: Evidence,
  voted: Verdict,
  after: Baseline,
) -> Bool {
  level = seen.level else return true
  dry_level = seen.baseline.dry_level else return true
  (after.periods_outvoted() == 0 and after.periods_faded() == 0)
    or (dry_level - level >= network.tuning.fade and voted is not :wet)
}

// Whether a link is a close neighbor of a heeded one that has sunk among dimmed neighbors.
spec fn is_held_by_fade(network: Network, evidence: [Evidence], link: Int) -> Bool {
  any other in 0..network.neighbors.size {
    network.neighbors[other].has(link)
      and is_heeded(network, evidence, other)
      and has_sunk(network, evidence, other)
      and has_dimmed_majority(network, evidence, other)
  }
}

// Whether some of a link's close neighbors are heeded, and all of those are dry by the vote, and
// neither light nor dimmed. Nor is it under a gauge, or held by a fade.
spec fn is_among_clear_neighbors(network: Network, evidence: [Evidence], link: Int) -> Bool {
  opaque
  close = network.neighbors.get(link) else return false
  others = close.on_other_towers + close.on_own_towers
  not is_under_gauge(evidence, link)
    and (any other in others { is_heeded(network, evidence, other) })
    and every other in others {
      if is_heeded(network, evidence, other) {
        due_verdict(network, evidence, other) is :dry
          and gauged_verdict(network, evidence, other) is not :light
          and not is_dimmed(network, evidence, other)
      }
    }
    and not is_held_by_fade(network, evidence, link)
}

// Whether a link is cold, or has no thermometer and can't borrow warmth from the links around it.
pub spec fn may_have_snow(network: Network, evidence: [Evidence], link: Int) -> Bool {
  if evidence.get(link)?.temperature is some(own) { return own <= network.snow_celsius }
  close = network.neighbors.get(link) else return true
  others = close.on_other_towers + close.on_own_towers + close.on_same_hop
  (every other in others { evidence.get(other)?.temperature is none }) or any other in others {
    evidence.get(other)?.temperature is some(nearby) and nearby <= network.snow_celsius
  }
}
