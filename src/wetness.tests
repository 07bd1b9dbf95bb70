// Judges the first of some links that are all close together. The first `on_one_tower` of them
// share a tower.
fn judge(signals: [Signal], on_one_tower: Size = 1) -> (Verdict, Sky) {
  neighbors = List.filled_by(signals.size, own => {
    others = List.filled_by<Size>(signals.size, other => other).filter(other => other != own)
    Neighbors {
      on_other_towers: others.filter(other => max(own, other) >= on_one_tower),
      on_own_towers: others.filter(other => max(own, other) < on_one_tower),
    }
  })

  verdicts = List.filled_by(signals.size, link => verdict(link, neighbors, signals))
  (verdicts[0], sky(neighbors[0], signals, verdicts))
}

test "a fade is rain if a third of the witnesses share it" {
  expect judge([:faded, :faded, :clear, :clear]) == (:wet, :rainy)
  expect judge([:faded, :faded, :clear, :clear, :weakened]) == (:outvoted, :mixed)
  expect judge([:faded, :clear, :weakened]) == (:outvoted, :clear)
}

test "a neighbor with no report or no dry level is no witness" {
  expect judge([:faded, :faded, :silent, :steady, :steady]).0 == :wet
  expect judge([:faded, :unsteady]) == (:unwitnessed, :rainy)
  expect judge([:faded, :silent]) == (:unwitnessed, :unseen)
  expect judge([:faded]) == (:unwitnessed, :unseen)
}

test "a fault in one tower isn't rain, unless there's nobody else to ask" {
  expect judge([:faded, :faded, :faded, :clear], on_one_tower: 3).0 == :outvoted
  expect judge([:faded, :faded, :faded, :silent], on_one_tower: 3).0 == :wet
}

test "a small loss is rain only where most of the neighbors are wet" {
  expect judge([:weakened, :faded, :faded, :clear]).0 == :wet
  expect judge([:weakened, :faded, :faded, :clear, :clear]).0 == :dry
  expect judge([:weakened, :faded]).0 == :dry
  expect judge([:clear, :faded, :faded]).0 == :dry
}
