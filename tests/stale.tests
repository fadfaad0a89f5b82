// A program keeps a reservation from before a restore.

import renyi { Ledger, Reservation }
import ./helpers { commit_counted, delta, panic_of, reserved, restarted }

type Use = commit | count | cancel | park

fn give(edit ledger: Ledger, take reservation: Reservation, use: Use) {
  match use {
    :commit => ledger.commit(take reservation)
    :count => commit_counted(edit ledger, take reservation, 300)
    :cancel => ledger.cancel(take reservation)
    :park => ledger.park(take reservation)
  }
}

fn restored_from(ledger: Ledger) -> Ledger {
  restarted(ledger) catch _ { panic("it was refused") }
}

test "it panics in the restored ledger, though its job was resumed there" {
  use = each(Use.all)
  expect panic_of(() => {
    var before = Ledger(3.0, delta)
    kept = reserved(edit before, "jan")
    var after = restored_from(before)
    _resumed = after.resume("jan") catch _ { panic("it's parked") }
    give(edit after, take kept, use)
    panic("it was accepted")
  }) == "this reservation is from another ledger"
}

test "with no name, it panics in the restored ledger, though an equal job is pending there" {
  expect panic_of(() => {
    var before = Ledger(3.0, delta)
    kept = reserved(edit before, none)
    var after = restored_from(before)
    _own = reserved(edit after, none)
    after.cancel(take kept)
    panic("it was accepted")
  }) == "this reservation is from another ledger"
}

test "its own ledger still takes it, and the restored one takes the resumed one" {
  var before = Ledger(3.0, delta)
  kept = reserved(edit before, "jan")
  var after = restored_from(before)
  resumed = after.resume("jan") catch _ { panic("it's parked") }
  before.cancel(take kept)
  after.commit(take resumed)
  expect before.pending.is_empty() and after.spent.to_fixed(6) == "1.392882"
}
