// What the tests in this folder share. README.md says what goes here and what goes in test/.

import codec
import renyi { BadCount, Ledger, ListReservation, Release, Reservation }
import runtime
import sha256
import sim
import tasks

pub const delta = 1e-5

// Makes a release that has to be valid. A test can't let a call fail while it holds a reservation,
// so this and the helpers that reserve, resume and restart all panic instead.
pub fn valid(rate: F64, noise: F64, steps: Int) -> Release {
  Release(rate, noise, steps) catch reason { panic("{reason}") }
}

// Four of these fit in a budget of 3.
pub fn training(steps: Int = 3000) -> Release { valid(0.005, 1.1, steps) }

// Alone, this has an epsilon of 1.04. Two have 1.51, and three 1.89.
pub fn long_run(steps: Int = 10_000) -> Release { valid(0.01, 4.0, steps) }

// Reserves a release that has to be granted.
pub fn reserved(edit ledger: Ledger, name: Str?, release: Release = training()) -> Reservation {
  (if name is some(job) {
    ledger.reserve_as(job, release)
  } else {
    ledger.reserve(release)
  }) catch _ {
    panic("it was refused")
  }
}

pub fn reserved_all(edit ledger: Ledger, releases: [Release]) -> ListReservation {
  ledger.reserve_all(releases) catch _ { panic("it was refused") }
}

pub fn resumed(edit ledger: Ledger, name: Str) -> Reservation {
  ledger.resume(name) catch reason { panic("{reason}") }
}

pub fn record_as(edit ledger: Ledger, name: Str, release: Release) {
  ledger.commit(ledger.reserve_as(name, release))
}

// Commits a job with a count that has to be taken.
pub fn commit_counted(edit ledger: Ledger, take reservation: Reservation, steps: Int) {
  match ledger.commit_steps(take reservation, steps) {
    :committed => {}
    :refused(_job, reason) => panic("{reason}")
  }
}

// Gives a count that has to be refused and change nothing, and returns the job and the reason.
pub fn refuse_count(
  edit ledger: Ledger,
  take reservation: Reservation,
  steps: Int,
) -> (Reservation, BadCount) {
  before = (ledger.save(), ledger.parked(), reservation.name, reservation.release)
  match ledger.commit_steps(take reservation, steps) {
    :committed => panic("it was committed")
    :refused(job, reason) => {
      expect (ledger.save(), ledger.parked(), job.name, job.release) == before
      (job, reason)
    }
  }
}

pub fn resume_and_park(edit ledger: Ledger, name: Str) { ledger.park(ledger.resume(name)) }

// Expects the two to agree in all that a caller can read, but for which jobs are parked.
pub fn expect_same(a: Ledger, b: Ledger) {
  expect (a.name, a.budget, a.delta) == (b.name, b.budget, b.delta)
  expect (a.entries, a.entry_names) == (b.entries, b.entry_names)
  expect (a.pending, a.pending_names) == (b.pending, b.pending_names)
  expect (a.spent, a.plain_sum, a.steps) == (b.spent, b.plain_sum, b.steps)
  expect a.save() == b.save()
}

pub fn restarted(ledger: Ledger) -> Ledger {
  Ledger.restore(ledger.save(), ledger.name) catch reason { panic("{reason}") }
}

// Changes a saved text, and gives it the right checksum.
pub fn forged(text: Str, from: Str, to: Str) -> Text {
  expect text.contains(from)
  body = text.cut_last_text("sha256 ").0.replace_first(from, to)
  "{body}sha256 {codec.hex(sha256.sha256(body))}\n"
}

// A job that's cut short is committed with a tenth of its steps, rounded up.
pub type Ending = commit | cut_short | cancel | park

pub fn finish(edit ledger: Ledger, take reservation: Reservation, ending: Ending) {
  match ending {
    :commit => ledger.commit(take reservation)
    :cut_short => {
      steps = reservation.release.steps.ceil_div(10)
      commit_counted(edit ledger, take reservation, steps)
    }
    :cancel => ledger.cancel(take reservation)
    :park => ledger.park(take reservation)
  }
}

pub fn finish_all(edit ledger: Ledger, take list: ListReservation, commits: Bool) {
  if commits { ledger.commit_all(take list) } else { ledger.cancel_all(take list) }
}

// Returns the message that the work panics with, or none if it returns.
pub fn panic_of(work: fn()) -> Text? {
  sim.allow_panics(1)
  tasks.isolated(() => work()) catch _ { return runtime.last_stop()?.message }
  none
}
