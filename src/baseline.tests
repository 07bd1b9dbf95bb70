import ./samples { settled_baseline, testimony }

const tuning = Tuning { fade: 1.5, drift: 0.005, settle_periods: 4, outvoted_periods: 2 }

fn Baseline.see(edit self, levels: [Level], verdict: Verdict, sky: Sky) {
  for level in levels { @learn(level, testimony(verdict, sky), tuning) }
}

fn settled_at(level: Level) -> Baseline { settled_baseline(level, tuning) }

test "the first dry level is the mean of a steady run" {
  var baseline = Baseline()
  baseline.see([-40, -50, -50.4, -49.8], :settling, :clear)
  expect baseline.dry_level is none
  baseline.see([-50.2], :settling, :clear)
  expect baseline.dry_level == -50.1
}

test "rain nearby restarts a run, and one fading neighbor or dimmed ones only pause it" {
  sky = each(Sky.rainy, Sky.mixed, Sky.dim)
  var baseline = Baseline()
  baseline.see([-50; 3], :settling, :clear)
  baseline.see([-51], :settling, sky)
  baseline.see([-50], :settling, :clear)
  expect baseline.dry_level == if sky is :rainy { none } else { -50 }
}

test "a link with no neighbors doesn't settle below its peak" {
  var baseline = Baseline()
  baseline.see([-50], :settling, :unseen)
  baseline.see([-55; 100], :settling, :unseen)
  expect baseline.dry_level is none and baseline.signal(-55, tuning) == :sunk
  baseline.see([-50; 4], :settling, :unseen)
  expect baseline.dry_level == -50
}

test "a signal is judged against the dry level" {
  levels: List<Level> = [-30, -50, -50.01, -50.149999, -50.15, -50.499999, -50.5, -51.49, -51.5]
  expect levels.map(level => settled_at(-50).signal(level, tuning))
    == [:clear, :clear, :grazed, :grazed, :weakened, :weakened, :dimmed, :dimmed, :faded]
}

test "the dry level drifts slowly toward the signal" {
  var baseline = settled_at(-50)
  baseline.see([-51; 10], :dry, :clear)
  expect baseline.dry_level == -50.05
  baseline.see([-50.02; 10], :dry, :clear)
  expect baseline.dry_level == -50.02
}

test "a link that keeps fading alone is distrusted until it recovers" {
  var baseline = settled_at(-50)
  baseline.see([-58], :outvoted, :clear)
  expect baseline.signal(-58, tuning) == :faded
  baseline.see([-58], :outvoted, :clear)
  expect baseline.signal(-58, tuning) == :distrusted(:full)
  baseline.see([-50], :dry, :mixed)
  expect baseline.signal(-58, tuning) == :faded and baseline.dry_level == -50
}

test "a lasting jump in dry weather becomes the new dry level" {
  (level, verdict) = each<(Level, Verdict)>((-58, :outvoted), (-44, :dry))
  var baseline = settled_at(-50)
  baseline.see([level; 3], verdict, :clear)
  expect baseline.dry_level == -50
  baseline.see([level], verdict, :clear)
  expect baseline.dry_level == level and baseline.signal(level - 2, tuning) == :faded
}

test "a distrusted link that no neighbor can vouch for never learns its fade" {
  var baseline = settled_at(-50)
  baseline.see([-53; 2], :outvoted, :clear)
  baseline.see([-53; 1000], :settling, :unseen)
  expect baseline.dry_level == -50
}

test "one freak reading doesn't stop a link with no neighbors from ever settling" {
  var baseline = Baseline()
  baseline.see([-47], :settling, :unseen)
  baseline.see([-50; 304], :settling, :unseen)
  expect baseline.dry_level is none
  baseline.see([-50], :settling, :unseen)
  expect baseline.dry_level == -50
}

test "a peak rises under any sky, and only sinks if no neighbor shows rain" {
  sky = each(Sky.all)
  var baseline = Baseline()
  baseline.see([-55, -50, -53], :settling, sky)
  expect baseline.peak == if sky is :clear | :unseen { -50.005 } else { -50 }
}

test "a wet period restarts the wait for a new level, and the count toward distrust" {
  var baseline = settled_at(-50)
  baseline.see([-58], :outvoted, :clear)
  baseline.see([-58], :wet, :mixed)
  baseline.see([-58], :outvoted, :clear)
  expect baseline.signal(-58, tuning) == :faded
  baseline.see([-58; 2], :outvoted, :clear)
  expect baseline.dry_level == -50
  baseline.see([-58], :settling, :clear)
  expect baseline.dry_level == -58
}

test "a link with no dry level is unsteady when it recovers, and sunk when it falls" {
  var baseline = Baseline()
  baseline.see([-50], :settling, :clear)
  expect baseline.signal(-48.5, tuning) == :unsteady and baseline.signal(-51.5, tuning) == :sunk
  expect baseline.signal(each<Level>(-48.51, -51.49), tuning) == :steady
}

test "a dry level can sit at either end of the range of levels" {
  level = each<Level>(-200, 50)
  var baseline = settled_at(level)
  baseline.see([level; 2], :dry, :clear)
  expect baseline.dry_level == level
}
