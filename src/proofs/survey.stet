// The claims on `judge` are about reports, and those in wetness.stet are about signals. These
// lemmas show that the two agree.
part of survey

spec fn are_signals_of(network: Network, evidence: [Evidence], signals: [Signal]) -> Bool {
  signals.size == evidence.size
    and evidence.size == network.links.size
    and every link in 0..signals.size {
      signal = signals[link]
      seen = evidence[link]
      is_sound = not is_faulty(network, evidence, link)
      can_vote(network, evidence, link) == wetness.votes_at(signals, link)
        and has_known_loss(network, evidence, link) == wetness.has_known_loss_at(signals, link)
        and (is_sound and is_dimmed(network, evidence, link))
          == (signal is :dimmed | :faded | :distrusted)
        and (is_sound and has_faded(network, evidence, link)) == (signal is :faded | :distrusted)
        and (is_sound and has_sunk(network, evidence, link))
          == (signal is :faded | :distrusted | :sunk)
        and is_heeded(network, evidence, link) == (signal is not :silent)
        and (seen.level is some(level)
            and seen.baseline.dry_level is some(dry_level)
            and level >= dry_level)
          == (signal is :clear)
    }
}

// A link's verdict, as the other links see it.
spec fn heeded_verdict(network: Network, evidence: [Evidence], link: Int) -> Verdict {
  if is_faulty(network, evidence, link) { :silent } else { due_verdict(network, evidence, link) }
}

proof fn same_votes(network: Network, evidence: [Evidence], signals: [Signal], link: Int) {
  require are_signals_of(network, evidence, signals) and 0 <= link < signals.size

  spec close = network.neighbors[link]
  claim voters(network, evidence, link) == wetness.voters_among(close, signals)
  claim has_dimmed_majority(network, evidence, link) == wetness.is_dim_around(close, signals)
  claim has_quorum(network, evidence, link) == wetness.has_quorum(link, network.neighbors, signals)
}

proof fn same_sinking(network: Network, evidence: [Evidence], signals: [Signal], link: Int) {
  require are_signals_of(network, evidence, signals) and 0 <= link < signals.size

  spec close = network.neighbors[link]
  claim has_sunken_third(network, evidence, link) == wetness.is_sunken_around(close, signals)

  prove reporters(network, evidence, link) == wetness.reporters_among(close, signals)
}

// Counting distrusted neighbors only adds to the rain that's seen. A majority of the voters is
// still enough.
pub proof fn dimmed_voters_are_enough(network: Network, evidence: [Evidence], link: Int) {
  spec asked = voters(network, evidence, link)

  require 2 * asked.count(other => is_dimmed(network, evidence, other)) > asked.size

  claim has_dimmed_majority(network, evidence, link)

  if network.neighbors.get(link) is some(close) {
    distrusted_are_dimmed(network, evidence, close.on_other_towers)
    distrusted_are_dimmed(network, evidence, close.on_own_towers)
  }
}

proof fn distrusted_are_dimmed(network: Network, evidence: [Evidence], links: [Size]) {
  spec trusted = links.filter(other => can_vote(network, evidence, other))
  spec known = links.filter(other => has_known_loss(network, evidence, other))
  claim known.size >= trusted.size
  claim known.size - known.count(other => is_dimmed(network, evidence, other))
    == trusted.size - trusted.count(other => is_dimmed(network, evidence, other))

  if links.size > 0 {
    distrusted_are_dimmed(network, evidence, links[..links.size - 1])
  }
}

proof fn same_verdict(
  network: Network,
  evidence: [Evidence],
  signals: [Signal],
  link: Int,
  verdict: Verdict,
) {
  require are_signals_of(network, evidence, signals) and 0 <= link < signals.size
  require verdict == wetness.due_verdict(link, network.neighbors, signals)
  claim verdict == heeded_verdict(network, evidence, link)

  same_votes(network, evidence, signals, link)
  asked = voters(network, evidence, link)
  prove every other in asked {
    has_quorum(network, evidence, other) == wetness.has_quorum(other, network.neighbors, signals)
  } by {
    same_votes(network, evidence, signals, other)
  }

  // This spares the prover a long search.
  count_same(
    asked,
    other => has_quorum(network, evidence, other),
    other => wetness.has_quorum(other, network.neighbors, signals),
  )
}

proof fn clear_neighbors_are_seen(
  network: Network,
  evidence: [Evidence],
  signals: [Signal],
  verdicts: [Verdict],
  link: Int,
) {
  require are_signals_of(network, evidence, signals) and 0 <= link < signals.size
  require verdicts.size == signals.size
  require every other in 0..signals.size {
    verdicts[other] == heeded_verdict(network, evidence, other)
  }

  require is_among_clear_neighbors(network, evidence, link)
  claim verdicts[link] is not :wet | :unwitnessed
  claim wetness.are_clear(network.neighbors[link], signals, verdicts)
  claim every other in 0..signals.size {
    not (network.neighbors[other].has(link)
      and is_heeded(network, evidence, other)
      and has_sunk(network, evidence, other)
      and has_dimmed_majority(network, evidence, other))
  }

  asked = voters(network, evidence, link)
  prove every other in asked { not has_faded(network, evidence, other) }
  prove every other in asked { not has_quorum(network, evidence, other) }
}
