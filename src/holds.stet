// Keeps an expired map on disk until the replies that began before it expired have ended. It
// wouldn't do for a reply to keep one version of the state, since the store takes back a version
// that's held for long, and a modeler may read slowly.
import ./periods { Period }

pub locked port Holds = Ledger { hold, release, expire }

// While this lasts, no map from `from` on is removed.
pub unique type Hold { id: Int, pub readonly from: Period } cleanup Holds.release(id)

pub type Ledger {
  first_kept: Period? = none,  // Maps from before this have expired.
  held: Map<Int, Period> = Map(),
  last_id: Int = 0,
}

pub fn Ledger.new() -> Ledger { Ledger {} }

// Holds the maps from `from` on, apart from those that have expired. Those may be going already,
// and would never go if each new reply could hold them.
pub fn Ledger.hold(edit self, from: Period) -> Hold {
  first = max(from, @first_kept else from)
  @last_id += 1
  @held[@last_id] = first
  Hold { id: @last_id, from: first }
}

pub fn Ledger.release(edit self, id: Int) { @held.swap_remove(id) }

// Notes that the maps before `first_kept` have expired. Those before the result may be removed.
pub fn Ledger.expire(edit self, first_kept: Period) -> Period {
  @first_kept = first_kept
  min(first_kept, @held.values().min() else first_kept)
}
