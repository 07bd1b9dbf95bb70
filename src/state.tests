import ./samples { link, network_of, path }
import ./units { Level }

const town = network_of([link("a", path(0, 0, 5000, 0))])
const first = Moment.epoch()

// The finding for a link whose dry level is `level`.
fn finding_at(level: Level) -> Finding {
  var finding = Finding { ..survey.unheard(), verdict: :dry }
  for _ in 0..town.tuning.settle_periods {
    finding.baseline.learn(level, :settling, :clear, town.tuning)
  }

  finding
}

fn after_one_period() -> State {
  var state = State {}
  state.seal(first)
  state.publish(town, first, [finding_at(-50)], [[:unknown]])
  state
}

fn is_allowed(make_edit: fn(edit State)) -> Bool {
  before = after_one_period()
  var after = copy before, tx = saved_state.fake_tx("", first)
  make_edit(edit after)
  saved_state.run_rules(before, after, edit tx)
  tx.broken_rule is none
}

test "a wet link's dry level can't be saved with another value" {
  level = each<Level>(-50, -51)
  finding = Finding { ..finding_at(level), verdict: :wet }
  expect is_allowed(state => state.publish(town, first + 5m, [finding], [])) == (level == -50)
}

test "a report can't be added to a sealed period" {
  period = each(first, first + 5m)
  tally = Tally(0, Report { link: "a", measured: period, level: -50 })
  expect is_allowed(state => state.tallies.put((period, "a"), tally)) == (period > first)
}

test "a published map can't be replaced" {
  expect not is_allowed(state => {
    _ = state.archive.remove_oldest(first + 5m)
    state.archive.add(first, [[:known(1, false)]])
  })
}

test "a link that has moved starts afresh" {
  state = after_one_period()
  expect state.finding(town.links[0], first + 5m).baseline.dry_level == -50
  expect state.finding(link("a", path(0, 0, 6000, 0)), first + 5m).baseline.dry_level is none
}
