// A program keeps a reservation from before a restore.

import renyi { Ledger, Reservation }
import ./helpers { Ending, delta, finish, panic_of, reserved, restarted, resumed }

test "it panics in the restored ledger, though its job was resumed there" {
  ending = each(Ending.all)
  expect panic_of(() => {
    var before = Ledger(3.0, delta)
    kept = reserved(edit before, "jan")
    var after = restarted(before)
    _own = resumed(edit after, "jan")
    finish(edit after, take kept, ending)
    panic("it was accepted")
  }) == "this reservation is from another ledger"
}

test "with no name, it panics in the restored ledger, though an equal job is pending there" {
  expect panic_of(() => {
    var before = Ledger(3.0, delta)
    kept = reserved(edit before, none)
    var after = restarted(before)
    _own = reserved(edit after, none)
    after.cancel(take kept)
    panic("it was accepted")
  }) == "this reservation is from another ledger"
}

test "its own ledger still takes it, and the restored one takes the resumed one" {
  var before = Ledger(3.0, delta)
  kept = reserved(edit before, "jan")
  var after = restarted(before)
  own = resumed(edit after, "jan")
  before.cancel(take kept)
  after.commit(take own)
  expect before.pending.is_empty() and after.spent.to_fixed(6) == "1.392882"
}

// Each is a job, and says whether it has a name.
type Jobs = List<Bool> where 1 <= it.size <= 4
type Restarts = Int where 0 <= it <= 2

// Returns a reservation for each job, by resuming it if it's parked.
fn take_out(edit ledger: Ledger, jobs: Jobs) -> List<Reservation> {
  var open = List<Reservation>()
  for at, is_named in jobs {
    name: Text? = if is_named { "job {at}" } else { none }
    open.push(ledger.resume("job {at}") catch _ { reserved(edit ledger, name) })
  }

  open
}

// Restarts the ledger that many times, each with one more entry.
fn after_restarts(take ledger: Ledger, count: Int) -> Ledger {
  var latest = ledger
  for _ in 0..count {
    latest.commit(reserved(edit latest, none))
    latest = restarted(latest)
  }

  latest
}

test "no ledger takes a reservation from one that it descends from, whatever both have out" (
  name: Str?,
  jobs: Jobs,
  chosen: u8,
  ending: Ending,
  earlier: Restarts,
  later: Restarts,
) {
  expect panic_of(() => {
    var before = after_restarts(Ledger(100.0, delta, name), earlier)
    before.commit(reserved(edit before, none))
    var kept = take_out(edit before, jobs), after = after_restarts(restarted(before), later)
    _own = take_out(edit after, jobs)
    finish(edit after, kept.remove(Int(chosen) % jobs.size), ending)
    panic("it was accepted")
  }) == "this reservation is from another ledger"
}
