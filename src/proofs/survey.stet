// The claims on `judge` are about reports, and those in wetness.stet are about signals. These
// lemmas show that the two agree.
part of survey

spec fn are_signals_of(network: Network, evidence: [Evidence], signals: [Signal]) -> Bool {
  signals.size == evidence.size
    and evidence.size == network.links.size
    and every link in 0..signals.size {
      signal = signals[link]
      seen = evidence[link]
      is_sound = not is_faulty(network, evidence, link)
      can_vote(network, evidence, link) == wetness.votes_at(signals, link)
        and has_known_loss(network, evidence, link) == wetness.has_known_loss_at(signals, link)
        and (is_sound and is_dimmed(network, evidence, link))
          == (signal is :dimmed | :faded | :distrusted(_))
        and (can_vote(network, evidence, link) and has_lost_a_tenth(network, evidence, link))
          == (signal is :weakened | :dimmed | :faded)
        and (is_sound and has_faded(network, evidence, link)) == (signal is :faded | :distrusted(_))
        and (is_sound and has_sunk(network, evidence, link))
          == (signal is :faded | :distrusted(_) | :sunk)
        and is_heeded(network, evidence, link) == (signal is not :silent)
        and (seen.level is some(level)
            and seen.baseline.dry_level is some(dry_level)
            and level >= dry_level)
          == (signal is :clear)
    }
}

// A link's verdict, as the other links see it.
spec fn heeded_verdict(network: Network, evidence: [Evidence], link: Int) -> Verdict {
  if is_faulty(network, evidence, link) { :silent } else { gauged_verdict(network, evidence, link) }
}

spec fn are_verdicts_of(network: Network, evidence: [Evidence], verdicts: [Verdict]) -> Bool {
  verdicts.size == evidence.size
    and every link in 0..verdicts.size { verdicts[link] == heeded_verdict(network, evidence, link) }
}

spec fn is_poll_of(network: Network, evidence: [Evidence], poll: Poll) -> Bool {
  are_signals_of(network, evidence, poll.signals)
    and are_verdicts_of(network, evidence, poll.verdicts)
    and poll.is_held.size == evidence.size
    and every link in 0..evidence.size {
      poll.is_held[link] == is_held_by_fade(network, evidence, link)
    }
}

// What the claims on `judge` need to know about a testimony, apart from its sky.
spec fn is_testimony_of(
  network: Network,
  evidence: [Evidence],
  link: Int,
  said: Testimony,
) -> Bool {
  own = network.links.get(link) else return false
  seen = evidence.get(link) else return false
  is_excused = has_light_rate(own, seen) and has_dimmed_majority(network, evidence, link)
  said.verdict == heeded_verdict(network, evidence, link)
    and said.is_rain_nearby == has_rain_nearby(network, evidence, link)
    and if said.verdict is :outvoted {
      said.blame == if is_excused { 0 } else if has_heavy_rate(own, seen) { 4 } else { 1 }
    }
}

// Whether this is the finding that `judge`'s steps lead to.
spec fn is_conclusion(
  network: Network,
  evidence: [Evidence],
  link: Size,
  finding: Finding,
) -> Bool {
  if take_poll(network, evidence) returns poll
      and testify(network, evidence, poll, link) returns testimony
      and conclude(network, evidence, link, testimony) returns concluded {
    return finding == concluded
  }

  false
}

// What the claims on `judge` need to know about the votes.
spec fn is_due_verdict_sound(network: Network, evidence: [Evidence], link: Int) -> Bool {
  close = network.neighbors.get(link)?.close() else return false
  due = due_verdict(network, evidence, link)
  is_trusted = can_vote(network, evidence, link)
  is_unanimous = close.size > 0 and every other in [link] + close {
    has_faded(network, evidence, other) and can_vote(network, evidence, other)
  }

  match due {
    :silent => evidence.get(link)?.level is none
    :settling => evidence.get(link)?.level is not none and not is_trusted
    :dry => is_trusted and not has_faded(network, evidence, link)
    :outvoted | :unwitnessed =>
      is_trusted and has_faded(network, evidence, link) and not is_unanimous
    :light => false
    :wet => is_trusted
      and is_below_dry_level(evidence, link)
      and has_faded_neighbor(network, evidence, link)
      and (shares_a_fade(network, evidence, link)
        or any other in close { shares_a_fade(network, evidence, other) })
  }
}

proof fn votes_are_sound(network: Network, evidence: [Evidence]) {
  require evidence.size == network.links.size
  claim every link in 0..evidence.size { is_due_verdict_sound(network, evidence, link) } by {
    due_verdict_is_sound(network, evidence, link)
  }
}

proof fn due_verdict_is_sound(network: Network, evidence: [Evidence], link: Int) {
  require 0 <= link < evidence.size and evidence.size == network.links.size
  claim is_due_verdict_sound(network, evidence, link)

  quorum_shares_a_fade(network, evidence, link)
  asked = voters(network, evidence, link)
  if is_wet_around(network, evidence, link) {
    prove any other in asked { has_quorum(network, evidence, other) }
    prove every other in asked {
      if has_quorum(network, evidence, other) { shares_a_fade(network, evidence, other) }
    } by {
      quorum_shares_a_fade(network, evidence, other)
    }

    prove any other in network.neighbors[link].close() { shares_a_fade(network, evidence, other) }
    prove has_faded_neighbor(network, evidence, link)
  }
}

proof fn quorum_shares_a_fade(network: Network, evidence: [Evidence], link: Int) {
  require 0 <= link < evidence.size and evidence.size == network.links.size

  spec asked = voters(network, evidence, link)
  claim every other in asked { network.neighbors[link].has(other) and other < evidence.size }
  claim if has_quorum(network, evidence, link) { shares_a_fade(network, evidence, link) }

  prove if has_quorum(network, evidence, link) {
    any other in asked { has_faded(network, evidence, other) }
  }
}

proof fn same_holding(network: Network, evidence: [Evidence], signals: [Signal], link: Int) {
  require are_signals_of(network, evidence, signals) and 0 <= link < signals.size
  require wetness.find_held(network.neighbors, signals) returns _
  claim wetness.find_held(network.neighbors, signals)[link]
    == is_held_by_fade(network, evidence, link)

  prove every other in 0..signals.size {
    has_dimmed_majority(network, evidence, other)
      == wetness.is_dim_around(network.neighbors[other], signals)
  } by {
    same_votes(network, evidence, signals, other)
  }
}

proof fn same_votes(network: Network, evidence: [Evidence], signals: [Signal], link: Int) {
  require are_signals_of(network, evidence, signals) and 0 <= link < signals.size

  spec close = network.neighbors[link]
  claim voters(network, evidence, link) == wetness.voters_among(close, signals)
  claim has_dimmed_majority(network, evidence, link) == wetness.is_dim_around(close, signals)
  claim has_quorum(network, evidence, link) == wetness.has_quorum(link, network.neighbors, signals)
}

proof fn same_sinking(network: Network, evidence: [Evidence], signals: [Signal], link: Int) {
  require are_signals_of(network, evidence, signals) and 0 <= link < signals.size

  spec close = network.neighbors[link]
  claim has_sunken_third(network, evidence, link) == wetness.is_sunken_around(close, signals)

  prove reporters(network, evidence, link) == wetness.reporters_among(close, signals)
}

proof fn same_weakening(network: Network, evidence: [Evidence], signals: [Signal], link: Int) {
  require are_signals_of(network, evidence, signals) and 0 <= link < signals.size

  spec close = network.neighbors[link]
  claim is_in_light_rain(network, evidence, link)
    == (evidence[link].is_under_gauge and wetness.is_weak_around(close, signals))

  same_votes(network, evidence, signals, link)
}

// Counting distrusted neighbors only adds to the rain that's seen. A majority of the voters is
// still enough.
pub proof fn dimmed_voters_are_enough(network: Network, evidence: [Evidence], link: Int) {
  spec asked = voters(network, evidence, link)

  require 2 * asked.count(other => is_dimmed(network, evidence, other)) > asked.size

  claim has_dimmed_majority(network, evidence, link)

  if network.neighbors.get(link) is some(close) {
    distrusted_are_dimmed(network, evidence, close.on_other_towers)
    distrusted_are_dimmed(network, evidence, close.on_own_towers)
  }
}

proof fn distrusted_are_dimmed(network: Network, evidence: [Evidence], links: [Size]) {
  spec trusted = links.filter(other => can_vote(network, evidence, other))
  spec known = links.filter(other => has_known_loss(network, evidence, other))
  claim known.size >= trusted.size
  claim known.size - known.count(other => is_dimmed(network, evidence, other))
    == trusted.size - trusted.count(other => is_dimmed(network, evidence, other))

  if links.size > 0 {
    distrusted_are_dimmed(network, evidence, links[..links.size - 1])
  }
}

proof fn same_verdict(
  network: Network,
  evidence: [Evidence],
  signals: [Signal],
  link: Int,
  verdict: Verdict,
) {
  require are_signals_of(network, evidence, signals) and 0 <= link < signals.size
  require verdict == wetness.due_verdict(link, network.neighbors, signals)
  claim verdict
    == if is_faulty(network, evidence, link) {
      :silent
    } else {
      due_verdict(network, evidence, link)
    }

  same_votes(network, evidence, signals, link)
  asked = voters(network, evidence, link)
  prove every other in asked {
    has_quorum(network, evidence, other) == wetness.has_quorum(other, network.neighbors, signals)
  } by {
    same_votes(network, evidence, signals, other)
  }

  // This spares the prover a long search.
  count_same(
    asked,
    other => has_quorum(network, evidence, other),
    other => wetness.has_quorum(other, network.neighbors, signals),
  )
}

proof fn clear_neighbors_are_seen(
  network: Network,
  evidence: [Evidence],
  signals: [Signal],
  verdicts: [Verdict],
  link: Int,
) {
  require are_signals_of(network, evidence, signals) and 0 <= link < signals.size
  require are_verdicts_of(network, evidence, verdicts)
  require is_among_clear_neighbors(network, evidence, link)
  claim verdicts[link] is not :wet | :unwitnessed
  claim wetness.are_clear(network.neighbors[link], signals, verdicts)
  claim not is_held_by_fade(network, evidence, link) and not evidence[link].is_under_gauge

  asked = voters(network, evidence, link)
  prove every other in asked { not has_faded(network, evidence, other) }
  prove every other in asked { not has_quorum(network, evidence, other) }
}
