// The stored data, and the rules that every change to it has to follow.
import server/saved_state
import server/store
import ./periods { Period, Schedule }
import ./reports { Report, Tally }
import ./units { LinkName }

pub type State { tallies: store.Table<(Period, LinkName), Tally> = store.Table() }

pub State is store.Tables

pub const database = saved_state.Database<State>.new()

pub State is saved_state.Stored {
  fn rules(_before: State, _after: State, edit _tx: saved_state.Tx) {}
}

// What became of a report. The link is sent the case's name.
pub type Receipt = ok | repeat | late | early

pub fn State.record(edit self, schedule: Schedule, report: Report, now: Moment) -> Receipt {
  period = schedule.period_of(report.measured)
  if periods.is_too_early(report.measured, now) { return :early }
  if schedule.is_over(period, now) { return :late }

  slot = reports.slot_of(schedule, report.measured)
  var tally = @tallies.get((period, report.link)) else {
    @tallies.insert((period, report.link), Tally(slot, report))
    return :ok
  }

  if not tally.add(slot, report) { return :repeat }
  @tallies.put((period, report.link), tally)
  :ok
}
