// What the tests of names, parking and restarts share.

import renyi { Ledger, Release, Reservation }
import runtime
import sim
import tasks

pub const delta = 1e-5

// Four of these fit in a budget of 3.
pub fn training() -> Release {
  Release(0.005, 1.1, 3000) catch _ { panic("it's valid") }
}

// Reserves a release that has to be granted.
pub fn reserved(edit ledger: Ledger, name: Str?, release: Release = training()) -> Reservation {
  (if name is some(job) {
    ledger.reserve_as(job, release)
  } else {
    ledger.reserve(release)
  }) catch _ {
    panic("it was refused")
  }
}

pub fn record_as(edit ledger: Ledger, name: Str, release: Release) {
  ledger.commit(ledger.reserve_as(name, release))
}

pub type Ending = commit | cancel | park

pub fn finish(edit ledger: Ledger, take reservation: Reservation, ending: Ending) {
  match ending {
    :commit => ledger.commit(take reservation)
    :cancel => ledger.cancel(take reservation)
    :park => ledger.park(take reservation)
  }
}

// Returns the message that the work panics with, or none if it returns.
pub fn panic_of(work: fn()) -> Text? {
  sim.allow_panics(1)
  tasks.isolated(() => work()) catch _ { return runtime.last_stop()?.message }
  none
}
