// Decides which links are wet. Rain fades many links at once, and a fault fades one, so a fade is
// only believed when the neighbors share it.
import ./neighbors { Neighbors }

// A link is distrusted `early` for as long as it would still be trusted, if heavy fades hadn't
// counted extra. It may be in a shower after all, so although it's off the map and has no vote, it
// still holds its close neighbors' dry levels.
pub type Distrust = early | full

// What a link's own signal did in one period.
pub type Signal =
  | silent                // It sent no report, or is faulty.
  | clear                 // It's at its dry level, or stronger.
  | grazed                // It's below its dry level, but by less than a tenth of a fade.
  | weakened              // It has lost a tenth of a fade or more, but less than a third.
  | dimmed                // It's lower than that, but by no more than noise could explain.
  | faded                 // It's well below its dry level.
  | distrusted(Distrust)  // It's well below its dry level, and has been outvoted for too long.
  | steady                // It has no dry level, and is holding still.
  | unsteady              // It has no dry level, and has moved.
  | sunk                  // It has no dry level, and is well below its peak.

pub type Verdict =
  | silent
  | settling  // It's waiting for a dry level, or for a new one.
  | dry
  | wet
  | outvoted     // It faded and its neighbors didn't, or it lost too much for light rain.
  | unwitnessed  // It faded, and no neighbor can say whether it's raining.
  | light        // It has a small loss, which a gauge and its neighbors vouch for.

// What a link's neighbors say about the weather.
pub type Sky =
  | clear
  | unseen  // None of them reported.
  | dim     // Most of them are dimmed, by light rain or by drift.
  // One or a few of them show rain, or the link is held by a fade or is under a gauge.
  | mixed
  | rainy  // Enough of them have faded, or are distrusted, unsteady or sunk.

// A raining gauge pauses a link's learning, as one faded neighbor does.
pub fn Sky.under_gauge(self) -> Sky {
  if self is :rainy { :rainy } else { :mixed }
}

fn Signal.is_trusted(self) -> Bool { self is :clear | :grazed | :weakened | :dimmed | :faded }
fn Signal.has_known_loss(self) -> Bool { @is_trusted() or self is :distrusted(_) }

// Links on a link's own towers only vote if nobody else can.
fn voters(neighbors: Neighbors, can_vote: pure fn(Size) -> Bool) -> List<Size> {
  independent = neighbors.on_other_towers.filter(other => can_vote(other))
  if independent.is_empty() {
    neighbors.on_own_towers.filter(other => can_vote(other))
  } else {
    independent
  }
}

fn witnesses(neighbors: Neighbors, signals: [Signal]) -> List<Size> {
  claim result == voters_among(neighbors, signals)

  voters(neighbors, other => signals[other].is_trusted())
}

// A third is enough, because a link at the edge of a shower has most of its neighbors outside it.
fn is_quorum(votes: Size, voter_count: Size) -> Bool { votes > 0 and 3 * votes >= voter_count }

fn is_confirmed(link: Size, neighbors: [Neighbors], signals: [Signal]) -> Bool {
  claim if result { is_shared_fade(link, neighbors, signals) }
  claim result == has_quorum(link, neighbors, signals)

  asked = witnesses(neighbors[link], signals)
  signals[link] is :faded and is_quorum(asked.count(other => signals[other] is :faded), asked.size)
}

// Light rain barely dims a short link, so a small loss counts where most links around it are wet.
fn is_amid_rain(link: Size, neighbors: [Neighbors], signals: [Signal]) -> Bool {
  claim result == is_wet_around(link, neighbors, signals)

  asked = witnesses(neighbors[link], signals)
  2 * asked.count(other => is_confirmed(other, neighbors, signals)) > asked.size
}

// Whether this link and one of its close neighbors have both faded.
pub spec fn is_shared_fade(link: Int, neighbors: [Neighbors], signals: [Signal]) -> Bool {
  signals.get(link) == :faded
    and neighbors.get(link) is some(close)
    and any other in close.on_other_towers + close.on_own_towers { signals.get(other) == :faded }
}

// Whether this link has faded, along with at least a third of its witnesses.
pub spec fn has_quorum(link: Int, neighbors: [Neighbors], signals: [Signal]) -> Bool {
  close = neighbors.get(link) else return false
  asked = voters_among(close, signals)
  votes = asked.count(other => signals.get(other) == :faded)
  signals.get(link) == :faded and votes > 0 and 3 * votes >= asked.size
}

// Whether that's true of more than half of its witnesses.
pub spec fn is_wet_around(link: Int, neighbors: [Neighbors], signals: [Signal]) -> Bool {
  close = neighbors.get(link) else return false
  asked = voters_among(close, signals)
  2 * asked.count(other => has_quorum(other, neighbors, signals)) > asked.size
}

pub spec fn due_verdict(link: Int, neighbors: [Neighbors], signals: [Signal]) -> Verdict {
  opaque
  close = neighbors.get(link) else return :silent
  match signals.get(link) else :silent {
    :silent => :silent
    :distrusted(_) | :steady | :unsteady | :sunk => :settling
    :clear => :dry
    :grazed | :weakened | :dimmed => if is_wet_around(link, neighbors, signals) {
      :wet
    } else {
      :dry
    }
    :faded if has_quorum(link, neighbors, signals) => :wet
    :faded => if voters_among(close, signals).size > 0 { :outvoted } else { :unwitnessed }
  }
}

// What the links alone can say, which is never `light`. `link` is a position in both lists.
pub fn verdict(link: Size, neighbors: [Neighbors], signals: [Signal]) -> Verdict {
  claim if link < neighbors.size { result == due_verdict(link, neighbors, signals) }

  // A link is never wet while all of its close neighbors stay clear.
  claim if result is :wet {
    any other in neighbors[link].all() { signals.get(other) == :faded }
  }

  // Nor is it wet because of a neighbor that fades alone.
  claim if result is :wet {
    is_shared_fade(link, neighbors, signals)
      or any other in neighbors[link].all() { is_shared_fade(other, neighbors, signals) }
  }

  // A fade that they all share is always believed.
  claim if signals[link] is :faded
      and neighbors[link].all().size > 0
      and every other in neighbors[link].all() { signals.get(other) == :faded } {
    result is :wet
  }

  match signals[link] {
    :silent => :silent
    :distrusted(_) | :steady | :unsteady | :sunk => :settling
    :clear => :dry
    :grazed | :weakened | :dimmed => if is_amid_rain(link, neighbors, signals) {
      :wet
    } else {
      :dry
    }
    :faded if is_confirmed(link, neighbors, signals) => :wet
    :faded => if witnesses(neighbors[link], signals).is_empty() { :unwitnessed } else { :outvoted }
  }
}

// The signals as they'd be if no link were distrusted early.
pub fn without_early_distrust(signals: [Signal]) -> List<Signal> {
  signals.map(signal => if signal is :distrusted(:early) { :faded } else { signal })
}

pub spec fn is_weak_around(neighbors: Neighbors, signals: [Signal]) -> Bool {
  asked = voters_among(neighbors, signals)
  2 * asked.count(other => signals.get(other) is some(:weakened | :dimmed | :faded)) > asked.size
}

// Whether more than half of the witnesses have lost a tenth of a fade. It takes a gauge to tell
// that from drift.
pub fn are_mostly_weakened(neighbors: Neighbors, signals: [Signal]) -> Bool {
  claim result == is_weak_around(neighbors, signals)

  asked = witnesses(neighbors, signals)
  2 * asked.count(other => signals[other] is :weakened | :dimmed | :faded) > asked.size
}

// Whether a trusted close neighbor has faded, whatever its verdict and whichever tower it's on.
pub fn is_beside_fade(neighbors: Neighbors, signals: [Signal]) -> Bool {
  neighbors.all().any(other => signals[other] is :faded)
}

// Whether the link at this position may be a witness.
pub spec fn votes_at(signals: [Signal], link: Int) -> Bool {
  signals.get(link) is some(:clear | :grazed | :weakened | :dimmed | :faded)
}

pub spec fn voters_among(neighbors: Neighbors, signals: [Signal]) -> [Size] {
  independent = neighbors.on_other_towers.filter(other => votes_at(signals, other))
  on_own_towers = neighbors.on_own_towers.filter(other => votes_at(signals, other))
  if independent.size > 0 { independent } else { on_own_towers }
}

pub spec fn has_known_loss_at(signals: [Signal], link: Int) -> Bool {
  signals.get(link) is some(:clear | :grazed | :weakened | :dimmed | :faded | :distrusted(_))
}

// Whether more than half of the neighbors whose loss is known have lost a third of a fade or more.
pub spec fn is_dim_around(neighbors: Neighbors, signals: [Signal]) -> Bool {
  independent = neighbors.on_other_towers.filter(other => has_known_loss_at(signals, other))
  on_own_towers = neighbors.on_own_towers.filter(other => has_known_loss_at(signals, other))
  asked = if independent.size > 0 { independent } else { on_own_towers }
  2 * asked.count(other => signals.get(other) is some(:dimmed | :faded | :distrusted(_)))
    > asked.size
}

// A distrusted link can't confirm a fade, but it counts here, since the rain may be what faded it.
pub fn are_mostly_dimmed(neighbors: Neighbors, signals: [Signal]) -> Bool {
  claim result == is_dim_around(neighbors, signals)

  asked = voters(neighbors, other => signals[other].has_known_loss())
  2 * asked.count(other => signals[other] is :dimmed | :faded | :distrusted(_)) > asked.size
}

// Rain can fade a long link and only dim the short ones around it. This says, for each link,
// whether it's a close neighbor of such a fade. If those drifted, they'd soon stop showing the
// rain. A link needn't be among its own neighbors' nearest, so this starts from the one that faded.
pub fn find_held(neighbors: [Neighbors], signals: [Signal]) -> List<Bool> {
  require neighbors.size == signals.size
  claim result.size == signals.size
  claim every link in 0..signals.size {
    if signals[link] is :faded | :distrusted(_) | :sunk
        and is_dim_around(neighbors[link], signals) {
      every other in neighbors[link].close() { result.get(other) == true }
    }
  }

  claim every other in 0..signals.size {
    if result[other] {
      any link in 0..signals.size {
        signals[link] is :faded | :distrusted(_) | :sunk
          and is_dim_around(neighbors[link], signals)
          and neighbors[link].has(other)
      }
    }
  }

  var is_held = List.filled(signals.size, false)
  for link, signal in signals {
    if signal is :faded | :distrusted(_) | :sunk and are_mostly_dimmed(neighbors[link], signals) {
      for other in neighbors[link].all() { is_held[other] = true }
    }
  }

  is_held
}

// Whether some of the neighbors reported, and none of those is wet, light or dimmed.
pub spec fn are_clear(neighbors: Neighbors, signals: [Signal], verdicts: [Verdict]) -> Bool {
  close = neighbors.on_other_towers + neighbors.on_own_towers
  (any other in close { signals.get(other) != :silent }) and every other in close {
    signals.get(other) is some(:silent | :clear | :grazed | :weakened)
      and verdicts.get(other) is not some(:wet | :light)
  }
}

pub spec fn reporters_among(neighbors: Neighbors, signals: [Signal]) -> [Size] {
  independent =
    neighbors.on_other_towers.filter(other => (signals.get(other) else :silent) != :silent)
  on_own_towers =
    neighbors.on_own_towers.filter(other => (signals.get(other) else :silent) != :silent)
  if independent.size > 0 { independent } else { on_own_towers }
}

// Whether at least a third of the neighbors that reported are well below their usual levels.
pub spec fn is_sunken_around(neighbors: Neighbors, signals: [Signal]) -> Bool {
  asked = reporters_among(neighbors, signals)
  votes = asked.count(other => signals.get(other) is some(:faded | :distrusted(_) | :sunk))
  asked.size > 0 and 3 * votes >= asked.size
}

// `is_held` is what `find_held` says of the link.
pub fn sky(neighbors: Neighbors, signals: [Signal], verdicts: [Verdict], is_held: Bool) -> Sky {
  claim if any other in neighbors.all() {
    signals.get(other) is some(:faded | :distrusted(:early))
      or verdicts.get(other) is some(:wet | :light)
  } {
    result is :mixed | :rainy
  }

  claim if is_sunken_around(neighbors, signals) { result is :rainy }
  claim if is_held { result is :mixed | :rainy }
  claim if is_dim_around(neighbors, signals) { result is :dim | :mixed | :rainy }

  spec have_all_lost_signal = neighbors.all().size > 0 and every other in neighbors.all() {
    signals.get(other) is some(:dimmed | :faded | :distrusted(_))
  }

  claim if have_all_lost_signal { result is :dim | :mixed | :rainy }

  // Nothing else holds up a link whose neighbors are clear.
  claim if not is_held and are_clear(neighbors, signals, verdicts) { result is :clear }

  asked = voters(neighbors, other => signals[other] is not :silent)
  votes = asked.count(other => signals[other] is :faded | :distrusted(_) | :unsteady | :sunk)
  prove asked == reporters_among(neighbors, signals)
  prove votes >= asked.count(other => signals.get(other) is some(:faded | :distrusted(_) | :sunk))
  prove if are_clear(neighbors, signals, verdicts) { votes == 0 and asked.size > 0 }
  if is_quorum(votes, asked.size) { return :rainy }

  prove if have_all_lost_signal { is_dim_around(neighbors, signals) }
  prove if are_clear(neighbors, signals, verdicts) { not is_dim_around(neighbors, signals) }

  is_beside_rain = neighbors.all().any(other => {
    signals[other] is :faded | :distrusted(:early) or verdicts[other] is :wet | :light
  })

  if is_held or is_beside_rain { return :mixed }
  if asked.is_empty() { return :unseen }
  if are_mostly_dimmed(neighbors, signals) { :dim } else { :clear }
}
