import renyi { BadName, Ledger, NotParked, OverBudget, Release }
import ./helpers { Ending, delta, finish, panic_of, record_as, reserved, resume_and_park, training }

test "a parked job holds its room and its name" {
  var ledger = Ledger(1.5, delta)
  ledger.park(ledger.reserve_as("jan", training()))
  expect ledger.pending == [training()] and ledger.parked() == ["jan"] and ledger.spent == 0.0
  expect record_as(edit ledger, "feb", training()) fails OverBudget { .. }
  expect record_as(edit ledger, "jan", training()) fails BadName.already_pending
}

test "parked jobs are listed in the order reserved, however they were parked" {
  var ledger = Ledger(3.0, delta)
  (c, a, out) = (reserved(edit ledger, "c"), reserved(edit ledger, "a"), reserved(edit ledger, "x"))
  ledger.park(reserved(edit ledger, "b"))
  ledger.park(take a)
  ledger.park(take c)
  expect ledger.parked() == ["c", "a", "b"]
  ledger.cancel(take out)
  resume_and_park(edit ledger, "c")
  expect ledger.parked() == ["c", "a", "b"]
}

test "a resumed job can be committed, cancelled or parked again" {
  var ledger = Ledger(3.0, delta, name: "census")
  count = Release(1.0, 20.0, 1)
  ledger.park(ledger.reserve_as("jan", training()))
  ledger.park(ledger.reserve_as("feb", count))
  feb = ledger.resume("feb")
  expect feb.release == count and feb.name == "feb" and ledger.parked() == ["jan"]
  ending = each(Ending.all)
  finish(edit ledger, take feb, ending)
  expect ledger.entries == if ending is :commit | :cut_short { [count] } else { [] }
  expect ledger.parked() == if ending == :park { ["jan", "feb"] } else { ["jan"] }
}

test "only a parked job can be resumed, and only once" {
  var ledger = Ledger(3.0, delta)
  record_as(edit ledger, "committed", training())
  ledger.cancel(ledger.reserve_as("cancelled", training()))
  ledger.park(ledger.reserve_as("parked", training()))
  ledger.park(ledger.reserve_as("resumed", training()))
  resumed = ledger.resume("resumed")
  out = reserved(edit ledger, "out")
  name = each("committed", "cancelled", "resumed", "out", "unknown", "")
  expect resume_and_park(edit ledger, name) fails NotParked { .. }
  expect ledger.parked() == ["parked"] and ledger.pending_names == ["parked", "resumed", "out"]
  ledger.commit(take resumed)
  ledger.commit(take out)
}

test "parking an unnamed reservation panics" {
  expect panic_of(() => {
    var ledger = Ledger(3.0, delta, name: "census")
    ledger.park(reserved(edit ledger, none))
  }) == "a reservation with no name can't be parked"
}

test "a parked job can't be finished with a reservation from a ledger of the same name" {
  ending = each(Ending.all)
  expect panic_of(() => {
    var ours = Ledger(3.0, delta, name: "census"), theirs = Ledger(3.0, delta, name: "census")
    ours.park(reserved(edit ours, "jan"))
    finish(edit ours, reserved(edit theirs, "jan"), ending)
  }) == "this reservation is from another ledger"
}
