// What `judge` does over many periods.
part of survey

// **Dry weather is learned.** If a knocked antenna or a new link holds steady among clear neighbors
// for the whole wait, its dry level is then in the range that it held, and it's trusted.
// `history` has each period's evidence, and `baselines` has the link's before and after each.
pub proof fn knocked_antenna_settles(
  network: Network,
  link: Size,
  history: [List<Evidence>],
  baselines: [Baseline],
  low: Level,
  high: Level,
) {
  require history.size == network.tuning.settle_periods > 0 and baselines.size == history.size + 1
  require baselines[0].has_waited(0, low, high) and baselines[0].is_jump(low, high, network.tuning)
  require every period, evidence in history {
    evidence.size == network.links.size
      and link < evidence.size
      and evidence[link].level is some(level)
      and low <= level <= high
      and is_among_clear_neighbors(network, evidence, link)
      and evidence[link].baseline == baselines[period]
      and judge(network, evidence) returns _
      and judge(network, evidence)[link].baseline == baselines[period + 1]
  }

  claim baselines[history.size].dry_level is some(dry) and low <= dry <= high
  claim baselines[history.size].periods_outvoted() == 0

  prove every period in 0..history.size {
    baselines[period].has_waited(period, low, high)
      and baselines[period].dry_level == baselines[0].dry_level
  } by {
    if period > 0 and history[period - 1][link].level is some(level) {
      dry_weather_is_learned(network, history[period - 1])

      // Each period before the last lengthens the wait by one.
      baseline.wait_advances(
        baselines[period - 1],
        baselines[period],
        level,
        network.tuning,
        period - 1,
        low,
        high,
      )
    }
  }

  last = history.size - 1
  if history[last][link].level is some(level) {
    // The last is learned from too, and ends the wait.
    dry_weather_is_learned(network, history[last])
    baseline.wait_advances(
      baselines[last],
      baselines[last + 1],
      level,
      network.tuning,
      last,
      low,
      high,
    )
  }
}

// A link that has neighbors is among clear ones whenever all the other links are at their dry
// levels, or stronger. Any of them may be faulty instead, so long as one of its neighbors isn't.
// This is for a link that isn't under a gauge.
pub proof fn dry_weather_is_clear(network: Network, evidence: [Evidence], link: Size) {
  require link < evidence.size and evidence.size == network.links.size
  require not evidence[link].is_under_gauge
  require any other in network.neighbors[link].on_other_towers
      + network.neighbors[link].on_own_towers {
    not is_faulty(network, evidence, other)
  }

  require every other, seen in evidence {
    other == link
      or is_faulty(network, evidence, other)
      or (seen.level is some(level) and seen.baseline.dry_level is some(dry) and level >= dry)
  }

  claim is_among_clear_neighbors(network, evidence, link)
}

// **A faulty link holds nobody up.** Every other link learns just what it would if that one were
// silent, as it is in `without`.
pub proof fn faulty_link_is_as_if_silent(
  network: Network,
  evidence: [Evidence],
  without: [Evidence],
  faulty: Size,
) {
  require faulty < evidence.size and evidence.size == without.size == network.links.size
  require is_faulty(network, evidence, faulty) and without[faulty].level is none
  require every link in 0..evidence.size { link == faulty or without[link] == evidence[link] }
  require judge(network, evidence) returns _ and judge(network, without) returns _
  claim every link in 0..evidence.size {
    link == faulty
      or judge(network, evidence)[link].baseline == judge(network, without)[link].baseline
  }

  signals = signals_of(network, evidence)
  prove signals == signals_of(network, without)
  verdicts = verdicts_of(network, evidence, signals)
  others = verdicts_of(network, without, signals)
  prove every link in 0..evidence.size { verdicts[link] == others[link] } by {
    if link != faulty {
      same_gauged_verdict(network, evidence, without, signals, link)
    }
  }

  prove every link in 0..evidence.size {
    link == faulty
      or judge(network, evidence)[link].baseline == judge(network, without)[link].baseline
  } by {
    if link != faulty { same_baseline(network, evidence, without, link) }
  }
}

proof fn same_baseline(network: Network, evidence: [Evidence], without: [Evidence], link: Size) {
  require link < evidence.size and evidence.size == without.size == network.links.size
  require judge(network, evidence) returns _ and judge(network, without) returns _
  require evidence[link] == without[link]

  spec poll = take_poll(network, evidence)

  require poll == take_poll(network, without)

  claim judge(network, evidence)[link].baseline == judge(network, without)[link].baseline
}

proof fn same_gauged_verdict(
  network: Network,
  evidence: [Evidence],
  without: [Evidence],
  signals: [Signal],
  link: Size,
) {
  require are_signals_of(network, evidence, signals) and are_signals_of(network, without, signals)
  require link < signals.size and evidence[link] == without[link]
  claim heeded_verdict(network, evidence, link) == heeded_verdict(network, without, link)

  voted = wetness.due_verdict(link, network.neighbors, signals)
  same_verdict(network, evidence, signals, link, voted)
  same_verdict(network, without, signals, link, voted)

  // Both sides are in light rain just when the signals that they share say so.
  same_weakening(network, evidence, signals, link)
  same_weakening(network, without, signals, link)
}
