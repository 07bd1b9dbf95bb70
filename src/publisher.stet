// Judges each period once it's over, and saves its map.
import cores
import tasks
import server/rules
import ./assessment { assess }
import ./holds { Holds }
import ./network { Network }
import ./periods { Period }
import ./state { State, database }

const retry_delay = 5s

// Returns when it's canceled.
pub fn run(network: Network) {
  loop {
    delay = catch_up(network) catch e {
      if tasks.is_canceled() { return }
      Log.line("can't publish a period, and will try again: {e}")
      retry_delay
    }

    if tasks.sleep(delay) is not :woke { return }
  }
}

// Returns how long it is until another period is over.
fn catch_up(network: Network) -> Duration {
  loop {
    // This comes first, since publishing may need the room.
    has_removed = remove_expired_map()

    now = Clock.now()
    if database.state().due_period(network.schedule, now) is not none {
      if seal_due_period(network, now) is some(period) { publish(network, period) }
    } else if not has_removed {
      return network.schedule.next_closing(now) - now
    }
  }
}

fn remove_expired_map() -> Bool {
  first_needed = Holds.expire(database.state().first_kept() else return false)

  // A change that can't read the archive from the disk stops its task, which mustn't be this one.
  tasks.isolated(
    () => database.change(rules.no_caller(), (state, _) => state.remove_expired_map(first_needed))
  )
}

// The period is chosen inside the change, since `database.state()` doesn't show a report that's
// still on its way to the disk, and that may be for an earlier period.
fn seal_due_period(network: Network, now: Moment) -> Period? {
  database.change(rules.no_caller(), (state, _) => state.seal_due_period(network.schedule, now))
}

// The period has to be sealed, so that no report can be acknowledged and then left out. Its reports
// stay until its map is saved, so after a crash it's simply done again.
fn publish(network: Network, period: Period) {
  // What's saved for a period was worked out from that period's reports.
  claim before assess(_, given) {
    any State.evidence(_, _, read_period) returned evidence {
      read_period == period and given == evidence
    }
  }

  claim before State.publish(_, _, saved_period, findings, map) {
    saved_period == period and any assess(_, _) returned assessed {
      findings == assessed.findings and map == assessed.map
    }
  }

  evidence = database.state().evidence(network, period)
  assessed = cores.compute(() => assess(network, evidence)) else fail NoAnswer {}

  // This may read the archive too.
  tasks.isolated(
    () => database.change(
      rules.no_caller(),
      (state, _) => state.publish(network, period, assessed.findings, assessed.map),
    )
  )
}
