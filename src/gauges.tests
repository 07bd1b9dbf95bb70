import ./network { Description }
import ./samples

// The gauge's status in each of a run of five-minute periods, in which it reports these amounts.
fn statuses(
  amounts: [Rainfall?],
  linger_seconds: Int,
  stuck_seconds: Int,
  settle_seconds: Int = 21_600,
) -> List<Status> {
  network = Network(Description {
    grid: samples.grid,
    links: [],
    linger_seconds,
    stuck_seconds,
    settle_seconds,
  })

  var last: Observation? = none, found = List<Status>()
  for step, amount in amounts {
    observation = observe(network, last, Moment.epoch() + 5m * step, amount)
    found.push(observation.status)
    last = observation
  }

  found
}

test "rain lingers for no longer than linger_seconds, even if the gauge falls silent" {
  expect statuses([none, 0, 0.01, 0, none], 0, 9000) == [:silent, :dry, :raining, :dry, :silent]
  expect statuses([0.1, none, 0, 0], 599, 9000) == [:raining, :raining, :dry, :dry]
  expect statuses([0.1, 0, none, none], 600, 9000) == [:raining, :raining, :raining, :silent]
}

test "a gauge is stuck from stuck_seconds into a spell, which a short silence doesn't end" {
  expect statuses([1, 1, 1], 0, 600) == [:raining, :raining, :stuck]
  expect statuses([1, 1, 1, 1], 0, 601) == [:raining, :raining, :raining, :stuck]
  expect statuses([1, none, 1, 0, 1], 0, 1) == [:raining, :silent, :stuck, :dry, :raining]
}

test "rain starts a new spell after more than linger_seconds plus settle_seconds, to the second" {
  expect statuses([1, none, none, 1], 300, 1, 600) == [:raining, :stuck, :silent, :stuck]
  expect statuses([1, none, none, 1], 300, 1, 599) == [:raining, :stuck, :silent, :raining]
}

// This looks back over every period, and carries nothing along but the answers.
fn plain_statuses(
  amounts: [Rainfall?],
  linger_seconds: Int,
  stuck_seconds: Int,
  settle_seconds: Int,
) -> List<Status> {
  var rainy = List<Int>(), fresh = List<Int>()
  for now, amount in amounts {
    if (amount else 0) == 0 { continue }
    if rainy.all(then => (now - then) * 300 > linger_seconds + settle_seconds) { fresh.push(now) }
    rainy.push(now)
  }

  var found = List<Status>()
  for now, amount in amounts {
    var has_rained = false, is_overlong = false
    for then in 0..=now {
      age = (now - then) * 300
      if (amounts[then] else 0) > 0 and age <= linger_seconds { has_rained = true }
      if age >= stuck_seconds
          and found[then] is :raining
          and not found[then..].has(:dry)
          and not fresh.any(start => then < start <= now) {
        is_overlong = true
      }
    }

    found.push(match (has_rained, is_overlong, amount) {
      (true, true, _) => :stuck
      (true, false, _) => :raining
      (false, _, some(_)) => :dry
      (false, _, none) => :silent
    })
  }

  found
}

test "a gauge's status matches a plain model" (
  tips: List<Bool?>,
  linger: u8,
  stuck: u8,
  settle: u8,
) {
  amounts = tips.first_items(60).map(tip => tip.map<Rainfall>(has_tipped => {
    if has_tipped { 0.01 } else { 0 }
  }))

  (linger_seconds, stuck_seconds) = (Int(linger) * 5, 1 + Int(stuck) * 10)
  settle_seconds = 1 + Int(settle) * 5
  expect statuses(amounts, linger_seconds, stuck_seconds, settle_seconds)
    == plain_statuses(amounts, linger_seconds, stuck_seconds, settle_seconds)
}
