// Says whether it's raining at a gauge. In light rain a gauge only tips now and then, so each tip
// lingers. One that never stops tipping is taken to be broken.
import ./network { Network }
import ./periods { Period }
import ./units { Rainfall }

pub type Status = raining | stuck | dry | silent

// What a gauge showed in one period, and what's carried into the next.
pub data Observation {
  period: Period,
  status: Status,
  amount: Rainfall?,     // none if it didn't report
  last_rain: Period?,    // the last period in which it measured any
  spell_began: Period?,  // the first of its present spell
}

// `before` is the gauge's last observation, if it has one.
pub fn observe(
  network: Network,
  before: Observation?,
  period: Period,
  amount: Rainfall?,
) -> Observation {
  spec has_measured_rain = amount is some(mm) and mm > 0
  spec is_lingering = before?.last_rain is some(rainy) and period - rainy <= network.linger
  claim result.period == period and result.amount == amount
  claim result.last_rain == if has_measured_rain { some(period) } else { before?.last_rain }

  // Its rain counts for as long as it lingers, whether or not it reports.
  claim (result.status is :raining | :stuck) == (has_measured_rain or is_lingering)
  claim if result.status is :dry | :silent { (result.status is :dry) == (amount is not none) }

  // A spell starts when it's raining, and ends when it's dry or its rain comes after a long gap.
  // It's stuck once a spell is too long.
  spec is_after_gap = has_measured_rain
    and before?.last_rain is some(rainy)
    and period - rainy > network.linger + network.settle_time
  spec ongoing = if is_after_gap { none } else { before?.spell_began }
  claim result.spell_began == match result.status {
    :raining => some(ongoing else period)
    :stuck | :silent => ongoing
    :dry => none
  }

  claim if result.status is :raining | :stuck {
    (result.status is :stuck) == (ongoing is some(began) and period - began >= network.stuck_after)
  }

  // However it reports, a gauge isn't stuck when it measures rain after a long time without any.
  claim if is_after_gap { result.status is :raining }

  last_rain = if amount is some(mm) and mm > 0 { some(period) } else { before?.last_rain }
  var next = Observation {
    period,
    status: :silent,
    amount,
    last_rain,
    spell_began: before?.spell_began,
  }

  if last_rain is some(rainy) and period - rainy <= network.linger {
    // After this long without rain, the links have had time to settle.
    gap = rainy - (before?.last_rain else rainy)
    is_new_spell = gap > network.linger + network.settle_time
    began = if is_new_spell { period } else { next.spell_began else period }
    next.status = if period - began >= network.stuck_after { :stuck } else { :raining }
    next.spell_began = began
  } else if amount is not none {
    next.status = :dry
    next.spell_began = none
  }

  next
}
