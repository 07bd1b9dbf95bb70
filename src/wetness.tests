// Judges the first of some links that are all close together. The first `on_one_tower` of them
// share a tower.
fn judge(signals: [Signal], on_one_tower: Size = 1) -> (Verdict, Sky) {
  neighbors = List.filled_by(signals.size, own => {
    others = List.filled_by<Size>(signals.size, other => other).filter(other => other != own)
    Neighbors {
      on_other_towers: others.filter(other => max(own, other) >= on_one_tower),
      on_own_towers: others.filter(other => max(own, other) < on_one_tower),
    }
  })

  verdicts = List.filled_by(signals.size, link => verdict(link, neighbors, signals))
  (verdicts[0], sky(neighbors[0], signals, verdicts, find_held(neighbors, signals)[0]))
}

test "a fade is rain if a third of the witnesses share it" {
  expect judge([:faded, :faded, :clear, :clear]) == (:wet, :rainy)
  expect judge([:faded, :faded, :clear, :clear, :weakened]) == (:outvoted, :mixed)
  expect judge([:faded, :clear, :weakened]) == (:outvoted, :clear)
}

test "a neighbor with no report or no dry level is no witness" {
  expect judge([:faded, :faded, :silent, :steady, :steady]).0 == :wet
  expect judge([:faded, each(Signal.unsteady, Signal.sunk, Signal.distrusted(each(Distrust.all)))])
    == (:unwitnessed, :rainy)
  expect judge([:faded, :silent]) == (:unwitnessed, :unseen)
  expect judge([:faded]) == (:unwitnessed, :unseen)
}

test "a fault in one tower isn't rain, unless there's nobody else to ask" {
  expect judge([:faded, :faded, :faded, :clear], on_one_tower: 3).0 == :outvoted
  expect judge([:faded, :faded, :faded, :silent], on_one_tower: 3).0 == :wet
}

test "a small loss is rain only where most of the neighbors are wet" {
  small = each(Signal.grazed, Signal.weakened, Signal.dimmed)
  expect judge([small, :faded, :faded, :clear]).0 == :wet
  expect judge([small, :faded, :faded, :clear, :clear]).0 == :dry
  expect judge([small, :faded]).0 == :dry
  expect judge([:clear, :faded, :faded]).0 == :dry
}

test "the sky is dim if more than half of the neighbors with a known loss are dimmed" {
  expect judge([:faded, :dimmed, :dimmed, :weakened]) == (:outvoted, :dim)
  expect judge([:faded, :dimmed, :dimmed, :weakened, :clear]) == (:outvoted, :clear)
  expect judge([:steady, :dimmed, :silent, :steady, :steady]) == (:settling, :dim)
  expect judge([:distrusted(:full), :distrusted(:full), :dimmed, :dimmed, :clear, :clear])
    == (:settling, :mixed)
  expect judge([:distrusted(:full), :distrusted(:full), :dimmed, :clear, :clear])
    == (:settling, :clear)
  expect judge([:faded, :dimmed, :dimmed, :clear], on_one_tower: 3) == (:outvoted, :clear)
  expect judge([:faded, :dimmed, :dimmed, :silent], on_one_tower: 3) == (:outvoted, :dim)
}

test "a neighbor that's distrusted early has no vote, but still keeps the sky from being clear" {
  expect judge([:faded, :distrusted(:early), :clear, :clear, :clear]) == (:outvoted, :mixed)
  expect judge([:faded, :distrusted(:full), :clear, :clear, :clear]) == (:outvoted, :clear)
  expect judge([:faded, :distrusted(:early), :clear]).0 == :outvoted
}

test "a fade among dimmed neighbors holds that link's close neighbors, whoever their own are" {
  neighbors = [
    Neighbors { on_other_towers: [1], on_own_towers: [2] },
    Neighbors {},
    Neighbors {},
    Neighbors { on_other_towers: [0] },
  ]

  fade = each(Signal.faded, Signal.distrusted(each(Distrust.all)), Signal.sunk)
  expect find_held(neighbors, [fade, :dimmed, :clear, :clear]) == [false, true, true, false]
  expect not find_held(neighbors, [fade, :weakened, :dimmed, :clear]).has(true)
  expect not find_held(neighbors, [:unsteady, :dimmed, :clear, :clear]).has(true)
}
