// Learns one link's dry level. A link gets its first one by holding steady for hours in dry
// weather. After that the level follows slow drift, and a lasting jump has to hold steady again.
import server/store
import ./units { Decibels, Level }
import ./wetness { Signal, Sky, Verdict }

pub type Margin = Decibels where 0 < it <= 100

pub data Tuning {
  fade: Margin,            // the smallest loss that counts as a fade
  drift: Margin,           // the furthest that a dry level may drift in one period
  settle_periods: Size,    // how long a signal has to hold steady to become the dry level
  outvoted_periods: Size,  // how long a link may fade alone before it's distrusted
}

// What the other links and the gauges make of one link in one period.
pub data Testimony {
  verdict: Verdict,  // as the other links see it
  sky: Sky,
  is_rain_nearby: Bool,  // whether it's in light rain, or a trusted close neighbor has faded
  blame: Size,  // how many periods this counts as toward distrust, if it's outvoted
  verdict_without_early_distrust: Verdict,  // which leaves out the gauges
}

// Periods of dry weather in which the signal has held steady.
pub data Run { lowest: Level, highest: Level, sum: Decibels, periods: Size }

pub type Baseline {
  pub readonly dry_level: Level? = none,

  // The strongest recent signal. Until there's a dry level, falling below this is the sign of rain.
  // It sinks slowly while no neighbor shows rain, so that one freak reading doesn't stand forever.
  peak: Level? = none,
  run: Run? = none,
  outvoted_periods: Size = 0,

  // How much lower that count would be if no period had counted as more than one. If that would
  // keep it under its limit, the link is distrusted early.
  early_periods: Size = 0,

  // How many periods of the present fade have counted toward a run, over all of its restarts.
  faded_periods: Size = 0,

  // Whether the signal has jumped above the dry level, which would then hide some of a loss.
  pub readonly is_raised: Bool = false,
}

pub Baseline is store.Row { early_periods as "head_start" }

pub fn Baseline.new() -> Baseline { Baseline {} }

pub spec fn Baseline.periods_outvoted(self) -> Int { @outvoted_periods }

pub spec fn Baseline.periods_faded(self) -> Int { @faded_periods }

// What a loss is measured from, which is the peak until there's a dry level.
pub spec fn Baseline.usual_level(self) -> Level? { @dry_level else @peak }

// Whether every signal that would have looked like a loss `before` still does.
pub spec fn Baseline.expects_no_less(self, before: Baseline) -> Bool {
  earlier = before.usual_level() else return true
  @usual_level() is some(later) and later >= earlier
}

// Whether the link has faded alone for so long that it's distrusted. Only claims use this.
pub spec fn Baseline.has_lost_trust(self, tuning: Tuning) -> Bool {
  @outvoted_periods >= tuning.outvoted_periods
}

// Whether the wait for a new dry level was paused or restarted, and so is no nearer its end.
pub spec fn Baseline.is_no_nearer_settling(self, before: Baseline) -> Bool {
  @run is none or @run == before.run
}

// Whether the period after `before` was the last of its wait, which clears the count toward
// distrust.
pub spec fn Baseline.has_ended_wait(self, before: Baseline, tuning: Tuning) -> Bool {
  (before.run?.periods else 0) + 1 >= tuning.settle_periods
    and @run is none
    and @outvoted_periods == 0
}

// Whether this is what one period of dry weather makes of `before`. A level near the dry one pulls
// that toward it. Any other adds one period to the wait, at whose end their mean is the dry level.
// Until then a fade is counted too, whether or not the wait has restarted.
pub spec fn Baseline.has_learned(self, before: Baseline, level: Level, tuning: Tuning) -> Bool {
  opaque
  is_rested = @run is none and @outvoted_periods == 0 and @faded_periods == 0
  if before.dry_level is some(dry) and -tuning.fade < dry - level < tuning.fade {
    return is_rested
      and @dry_level is some(later)
      and later == max(dry - tuning.drift, min(level, dry + tuning.drift))
  }

  earlier = if before.run is some(run)
      and max(run.highest, level) - min(run.lowest, level) < tuning.fade {
    run
  } else {
    Run { lowest: level, highest: level, sum: 0, periods: 0 }
  }

  periods = earlier.periods + 1
  sum = earlier.sum.units + level.units
  if periods >= tuning.settle_periods {
    return is_rested
      and @dry_level is some(mean)
      and -periods <= 2 * (mean.units * periods - sum) <= periods
  }

  is_fade = before.dry_level is some(dry) and dry - level >= tuning.fade
  @dry_level == before.dry_level
    and @faded_periods == (if is_fade { before.faded_periods + 1 } else { 0 })
    and @run is some(longer)
    and longer.periods == periods
    and longer.sum.units == sum
    and longer.lowest == min(earlier.lowest, level)
    and longer.highest == max(earlier.highest, level)
}

// Whether a period left the count of faded periods as it was, or cleared it as trust returned.
pub spec fn Baseline.is_no_nearer_faulty(self, before: Baseline) -> Bool {
  @faded_periods == before.faded_periods or (@faded_periods == 0 and @outvoted_periods == 0)
}

// Whether the wait for a new dry level has lasted this many periods, all from `low` to `high`.
pub spec fn Baseline.has_waited(self, periods: Int, low: Level, high: Level) -> Bool {
  run = @run else return periods == 0
  run.periods == periods
    and low <= run.lowest
    and run.highest <= high
    and low.units * periods <= run.sum.units <= high.units * periods
}

// Whether levels from `low` to `high` count as steady, and are too far off to be drift.
pub spec fn Baseline.is_jump(self, low: Level, high: Level, tuning: Tuning) -> Bool {
  high - low < tuning.fade
    and if @dry_level is some(dry) {
      dry - high >= tuning.fade or low - dry >= tuning.fade
    } else {
      true
    }
}

// Each period of such a jump lengthens the wait by one, until the last sets the dry level.
pub proof fn wait_advances(
  before: Baseline,
  after: Baseline,
  level: Level,
  tuning: Tuning,
  periods: Int,
  low: Level,
  high: Level,
) {
  require low <= level <= high and before.is_jump(low, high, tuning)
  require before.has_waited(periods, low, high) and after.has_learned(before, level, tuning)
  claim if periods + 1 < tuning.settle_periods {
    after.has_waited(periods + 1, low, high) and after.dry_level == before.dry_level
  } else {
    after.dry_level is some(dry) and low <= dry <= high and after.outvoted_periods == 0
  }
}

fn Baseline.has_faded(self, level: Level, tuning: Tuning) -> Bool {
  @dry_level is some(dry) and dry - level >= tuning.fade
}

fn Baseline.has_sunk(self, level: Level, tuning: Tuning) -> Bool {
  (@dry_level else @peak) is some(usual) and usual - level >= tuning.fade
}

fn Baseline.breaks_run(self, level: Level, tuning: Tuning) -> Bool {
  @run is some(run) and max(run.highest, level) - min(run.lowest, level) >= tuning.fade
}

pub fn Baseline.signal(self, level: Level, tuning: Tuning) -> Signal {
  claim if result is :faded { @dry_level is some(dry) and dry - level >= tuning.fade }

  if @dry_level is some(dry) {
    if level >= dry { return :clear }
    if (dry - level) * 10 < tuning.fade { return :grazed }
    if (dry - level) * 3 < tuning.fade { return :weakened }
    if dry - level < tuning.fade { return :dimmed }

    // A link that keeps fading alone has a fault, and would add its loss to the next real rain.
    if @outvoted_periods < tuning.outvoted_periods { return :faded }
    is_early = @outvoted_periods - @early_periods < tuning.outvoted_periods
    return :distrusted(if is_early { :early } else { :full })
  }

  if @has_sunk(level, tuning) { return :sunk }
  if @breaks_run(level, tuning) { :unsteady } else { :steady }
}

// A distrusted link that has had a whole wait of dry weather without settling is broken, and its
// fade says nothing about rain.
pub fn Baseline.is_faulty(self, level: Level, tuning: Tuning) -> Bool {
  @signal(level, tuning) is :distrusted(_) and @faded_periods >= tuning.settle_periods
}

// With no neighbor to ask, a link can only go by whether its own signal is as strong as usual.
fn Baseline.is_dry_weather(self, level: Level, verdict: Verdict, sky: Sky, tuning: Tuning) -> Bool {
  if verdict is :wet | :unwitnessed { return false }
  match sky {
    :clear | :dim => true
    :unseen => not @has_sunk(level, tuning)
    :mixed | :rainy => false
  }
}

// Takes in one period, in which the link's mean signal was `level`.
pub fn Baseline.learn(edit self, level: Level, testimony: Testimony, tuning: Tuning) {
  spec verdict = testimony.verdict
  spec sky = testimony.sky
  spec blame = testimony.blame

  // The dry level is never learned during rain, or while a fade might be rain.
  claim if verdict is :wet | :unwitnessed or sky is :mixed | :rainy { @dry_level == old @dry_level }

  // Nor does such a period, or a dim one, count toward a level that's learned later.
  claim if verdict is :wet | :unwitnessed or sky is :dim | :mixed | :rainy {
    @run is none or @run == old @run
  }

  // Nor does a link that has no dry level get used to the rain.
  claim if old @dry_level is none and sky is :dim | :mixed | :rainy { @expects_no_less(old self) }

  // Dry weather is always learned from, and there's no other way for the dry level to change.
  claim if verdict is not :wet | :unwitnessed and sky is :clear {
    @has_learned(old self, level, tuning)
  }

  claim @has_learned(old self, level, tuning)
    or (@dry_level == old @dry_level
      and @is_no_nearer_settling(old self)
      and @is_no_nearer_faulty(old self))

  // Trust is only lost by being outvoted.
  claim @outvoted_periods <= old @outvoted_periods + if verdict is :outvoted { blame } else { 0 }

  // An outvoted fade adds all of its blame, unless it has just become the dry level.
  claim if verdict is :outvoted and (old self).has_faded(level, tuning) {
    @outvoted_periods == old @outvoted_periods + blame
      or (sky is :clear and @has_ended_wait(old self, tuning))
  }

  // A fade that's light rain leaves that count as it is.
  claim if verdict is :light and sky is :mixed | :rainy and (old self).has_faded(level, tuning) {
    @outvoted_periods == old @outvoted_periods
  }

  // Trust is regained by being wet, or by any level that isn't a fade.
  claim if verdict is :wet or (old @dry_level is some(dry) and dry - level < tuning.fade) {
    @outvoted_periods == 0 and @faded_periods == 0
  }

  @count_toward_distrust(level, testimony, tuning)
  @follow(level, testimony.verdict, testimony.sky, tuning)

  // This comes last, so that a level that has just settled isn't raised. Where there may be rain, a
  // lower level may only be the same raised one.
  is_well_above = @dry_level is some(dry) and level - dry >= tuning.fade
  @is_raised = is_well_above or (@is_raised and testimony.is_rain_nearby)
}

fn Baseline.count_toward_distrust(edit self, level: Level, testimony: Testimony, tuning: Tuning) {
  without_early_distrust = match testimony.verdict_without_early_distrust {
    :wet => 0
    :outvoted => @outvoted_periods - @early_periods + 1
    else => @outvoted_periods - @early_periods
  }

  if testimony.verdict is :outvoted { @outvoted_periods += testimony.blame }
  if testimony.verdict is :wet or not @has_faded(level, tuning) {
    @outvoted_periods = 0
    @faded_periods = 0
  }

  @early_periods = max(@outvoted_periods - without_early_distrust, 0)
}

// Moves the peak, the dry level and the wait for a new one, as far as the weather allows.
fn Baseline.follow(edit self, level: Level, verdict: Verdict, sky: Sky, tuning: Tuning) {
  is_dry_weather = @is_dry_weather(level, verdict, sky, tuning)
  sinking: Decibels = if sky is :clear | :unseen { tuning.drift } else { 0 }
  @peak = if @peak is some(peak) { max(peak - sinking, level) } else { level }

  if @dry_level is some(dry) and (dry - level).abs() < tuning.fade {
    if is_dry_weather {
      @dry_level = level.clamp(dry - tuning.drift, dry + tuning.drift)
    }

    @run = none
    return
  }

  // A mixed sky only pauses a run, or one flickering neighbor could hold it up forever.
  if verdict is :wet or sky is :rainy or @breaks_run(level, tuning) { @run = none }

  // Dimmed neighbors may only have drifted, but they can't vouch for a new level.
  if is_dry_weather and sky is not :dim { @extend_run(level, tuning) }
}

fn Baseline.extend_run(edit self, level: Level, tuning: Tuning) {
  before = @run else Run { lowest: level, highest: level, sum: 0, periods: 0 }
  run = Run {
    lowest: min(before.lowest, level),
    highest: max(before.highest, level),
    sum: before.sum + level,
    periods: before.periods + 1,
  }

  if run.periods < tuning.settle_periods {
    @run = run
    if @has_faded(level, tuning) { @faded_periods += 1 }
  } else {
    self = Baseline {
      dry_level: run.sum.div(run.periods, :half_even),
      peak: @peak,
      early_periods: 0,
      faded_periods: 0,
      is_raised: false,
    }
  }
}
