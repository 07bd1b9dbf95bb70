// What `judge` finds in any one period, under the headings of README.md's "How sure it is".
part of survey

// **No lone storms.**
pub proof fn no_lone_storms(network: Network, evidence: [Evidence]) {
  require evidence.size == network.links.size and judge(network, evidence) returns _

  spec findings = judge(network, evidence)

  // Unless it's light, a link only has rain if it or a close neighbor shares a fade with another.
  claim every link in 0..findings.size {
    if (findings[link].rate else 0) > 0 and findings[link].verdict is not :light {
      shares_a_fade(network, evidence, link)
        or any other in network.neighbors[link].close() { shares_a_fade(network, evidence, other) }
    }
  }

  // Whatever the gauges say, a link that fades among clear neighbors has no rate.
  claim every link in 0..findings.size {
    if has_faded(network, evidence, link) and every other in network.neighbors[link].close() {
      not has_lost_a_tenth(network, evidence, other)
    } {
      findings[link].rate is none
    }
  }

  votes_are_sound(network, evidence)
}

// **Verdicts follow the votes.**
pub proof fn verdicts_follow_the_votes(network: Network, evidence: [Evidence]) {
  require evidence.size == network.links.size and judge(network, evidence) returns _

  spec findings = judge(network, evidence)

  // Each link gets the verdict that's due, and the rate that goes with it.
  claim every link in 0..findings.size {
    due = gauged_verdict(network, evidence, link)
    findings[link].verdict
      == if due is :dry | :wet | :light and may_hide_rain(network, evidence, link) {
        :settling
      } else {
        due
      }
  }

  claim every link in 0..findings.size {
    findings[link].level == evidence[link].level
      and has_own_rate(network.links[link], evidence[link], findings[link])
  }

  // However the votes are counted, a fade that every close neighbor shares isn't missed.
  claim every link in 0..findings.size {
    if network.neighbors[link].close().size > 0
        and not evidence[link].baseline.is_raised
        and every other in [link] + network.neighbors[link].close() {
          has_faded(network, evidence, other) and can_vote(network, evidence, other)
        } {
      findings[link].verdict is :wet
    }
  }

  // Nor is a link passed off as dry if it's silent, has no dry level or has faded.
  claim every link in 0..findings.size {
    if findings[link].verdict is :dry {
      can_vote(network, evidence, link) and not has_faded(network, evidence, link)
    }
  }

  votes_are_sound(network, evidence)
}

// **Gauges only vouch.**
pub proof fn gauges_only_vouch(network: Network, evidence: [Evidence]) {
  require evidence.size == network.links.size and judge(network, evidence) returns _

  spec findings = judge(network, evidence)

  // Light rain is never a storm, and takes a gauge and a close neighbor's loss.
  claim every link in 0..findings.size {
    if findings[link].verdict is :light {
      findings[link].rate is some(rate)
        and rate <= 5
        and is_in_light_rain(network, evidence, link)
        and any other in network.neighbors[link].close() {
          has_lost_a_tenth(network, evidence, other)
        }
    }
  }

  // A link has no rate without a report, and no rain without a loss.
  claim every link in 0..findings.size {
    if findings[link].rate is some(rate) {
      evidence[link].level is not none and (rate == 0 or is_below_dry_level(evidence, link))
    }
  }

  votes_are_sound(network, evidence)
}

// **Distrust follows its count.**
pub proof fn distrust_follows_its_count(network: Network, evidence: [Evidence]) {
  require evidence.size == network.links.size and judge(network, evidence) returns _

  spec findings = judge(network, evidence)

  // An outvoted fade counts as nothing, as one period or as four.
  claim every link in 0..findings.size {
    if findings[link].verdict is :outvoted and has_faded(network, evidence, link) {
      is_fairly_blamed(
        network,
        network.links[link],
        evidence[link],
        has_dimmed_majority(network, evidence, link),
        findings[link].baseline,
      )
    }
  }

  // A fade that's light rain neither adds to the count toward distrust nor clears it.
  claim every link in 0..findings.size {
    if gauged_verdict(network, evidence, link) is :light and has_faded(network, evidence, link) {
      findings[link].baseline.periods_outvoted() == evidence[link].baseline.periods_outvoted()
    }
  }

  // A link isn't blamed for a fault that's over, however strong it comes back.
  claim every link in 0..findings.size {
    is_cleared_if_recovered(
      network,
      evidence[link],
      due_verdict(network, evidence, link),
      findings[link].baseline,
    )
  }

  votes_are_sound(network, evidence)
}

// **A raised link stays off the map beside rain.**
pub proof fn raised_link_stays_off_the_map(network: Network, evidence: [Evidence]) {
  require evidence.size == network.links.size and judge(network, evidence) returns _

  spec findings = judge(network, evidence)

  // It has no rate while a trusted close neighbor has faded, or while it's in light rain.
  claim every link in 0..findings.size {
    if may_hide_rain(network, evidence, link) { findings[link].rate is none }
  }

  // It's raised for as long as it's well above its dry level, which ends when it settles. Neither
  // silence nor a report that rain may have lowered puts an end to it.
  claim every link in 0..findings.size {
    (seen, after) = (evidence[link], findings[link].baseline)
    is_in_doubt = seen.level is none or has_rain_nearby(network, evidence, link)
    after.is_raised
      == (is_well_above(network, seen.level, after) or (seen.baseline.is_raised and is_in_doubt))
  }
}

// **No learning where the links or gauges show rain.**
pub proof fn no_learning_in_rain(network: Network, evidence: [Evidence]) {
  require evidence.size == network.links.size and judge(network, evidence) returns _

  spec findings = judge(network, evidence)

  // Rain on a link stops all its learning, and that of any link beside it, even if the wet one is
  // raised and so stays off the map.
  claim every link in 0..findings.size {
    is_beside_rain = any other in network.neighbors[link].close() {
      due_verdict(network, evidence, other) is :wet
    }

    if due_verdict(network, evidence, link) is :wet or is_beside_rain {
      has_learned_nothing(evidence[link].baseline, findings[link].baseline)
    }
  }

  // So does a raining gauge, whatever the links read, and so does a close neighbor that's light.
  claim every link in 0..findings.size {
    is_beside_light_rain = any other in network.neighbors[link].close() {
      gauged_verdict(network, evidence, other) is :light
    }

    if evidence[link].is_under_gauge or is_beside_light_rain {
      has_learned_nothing(evidence[link].baseline, findings[link].baseline)
    }
  }

  // So does a trusted close neighbor's fade, whatever its verdict.
  claim every link in 0..findings.size {
    if has_rain_nearby(network, evidence, link) {
      has_learned_nothing(evidence[link].baseline, findings[link].baseline)
    }
  }

  // So does rain that takes a fade from a third of its neighbors, even before they have dry levels.
  claim every link in 0..findings.size {
    if has_sunken_third(network, evidence, link) {
      has_learned_nothing(evidence[link].baseline, findings[link].baseline)
    }
  }

  // Light rain may only dim the neighbors. If most of them show it, the wait for a new level
  // pauses.
  claim every link in 0..findings.size {
    if has_dimmed_majority(network, evidence, link) {
      has_at_most_drifted(network, evidence[link].baseline, findings[link].baseline)
    }
  }

  // If the link has sunk too, trusted or not, then it learns nothing at all. Nor does any close
  // neighbor, unless the link is faulty.
  claim every link in 0..findings.size {
    if has_sunk(network, evidence, link) and has_dimmed_majority(network, evidence, link) {
      has_learned_nothing(evidence[link].baseline, findings[link].baseline)
        and if not is_faulty(network, evidence, link) {
          every other in network.neighbors[link].close() {
            has_learned_nothing(evidence[other].baseline, findings[other].baseline)
          }
        }
    }
  }

  // However the votes fall, a fade isn't learned while every close neighbor has lost signal too.
  claim every link in 0..findings.size {
    if has_sunk(network, evidence, link)
        and network.neighbors[link].close().size > 0
        and every other in network.neighbors[link].close() {
          is_dimmed(network, evidence, other) and not is_faulty(network, evidence, other)
        } {
      has_learned_nothing(evidence[link].baseline, findings[link].baseline)
    }
  }

  votes_are_sound(network, evidence)
  prove every link in 0..findings.size {
    if is_held_by_fade(network, evidence, link) {
      has_learned_nothing(evidence[link].baseline, findings[link].baseline)
    }
  }
}

// **Dry weather is learned.**
pub proof fn dry_weather_is_learned(network: Network, evidence: [Evidence]) {
  require evidence.size == network.links.size and judge(network, evidence) returns _

  spec findings = judge(network, evidence)

  // Among clear neighbors a dry level drifts, or its wait advances.
  claim every link in 0..findings.size {
    if evidence[link].level is some(level) and is_among_clear_neighbors(network, evidence, link) {
      findings[link].baseline.has_learned(evidence[link].baseline, level, network.tuning)
    }
  }

  // In any weather it learns that or nothing, and only loses trust by being outvoted.
  claim every link in 0..findings.size {
    has_taken_fair_step(network, evidence[link], findings[link])
  }
}

// **Snow is doubtful.**
pub proof fn snow_is_doubtful(network: Network, evidence: [Evidence]) {
  require evidence.size == network.links.size and judge(network, evidence) returns _

  spec findings = judge(network, evidence)

  // A link is doubtful just when it may have snow, whatever its verdict.
  claim every link in 0..findings.size {
    findings[link].is_doubtful == may_have_snow(network, evidence, link)
  }
}
