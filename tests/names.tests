import renyi { BadName, Ledger, OverBudget, Release }
import ./helpers { Ending, delta, finish, panic_of, record_as, reserved, training }

test "a ledger with an empty name is unnamed" {
  expect Ledger(3.0, delta, name: "census").name == "census"
  expect Ledger(3.0, delta, name: " ").name == " "
  expect Ledger(3.0, delta, name: "").name is none and Ledger(3.0, delta).name is none
}

test "equal releases keep their own names" {
  var ledger = Ledger(3.0, delta)
  a = reserved(edit ledger, "a")
  unnamed = reserved(edit ledger, none)
  b = reserved(edit ledger, "b")
  expect a.name == "a" and unnamed.name is none and ledger.pending_names == ["a", none, "b"]
  ledger.commit(take a)
  expect ledger.entry_names == ["a"] and ledger.pending_names == [none, "b"]
  ledger.commit(take unnamed)
  expect ledger.entry_names == ["a", none] and ledger.pending_names == ["b"]
  ledger.cancel(take b)
  expect ledger.entry_names == ["a", none] and ledger.pending_names.is_empty()
}

test "committing one of two equal jobs and cancelling the other records the first" {
  var ledger = Ledger(3.0, delta)
  a = reserved(edit ledger, "a")
  b = reserved(edit ledger, "b")
  ledger.commit(take a)
  ledger.cancel(take b)
  expect ledger.entries == [training()] and ledger.entry_names == ["a"]
}

test "a name that's empty or in use is refused before the budget is looked at" {
  var ledger = Ledger(2.0, delta)
  record_as(edit ledger, "jan", training())
  feb = ledger.reserve_as("feb", training())
  expect record_as(edit ledger, "", training()) fails BadName.empty
  expect record_as(edit ledger, "jan", training()) fails BadName.already_committed
  expect record_as(edit ledger, "feb", training()) fails BadName.already_pending
  expect record_as(edit ledger, "mar", training()) fails OverBudget { .. }
  expect ledger.entry_names == ["jan"] and ledger.pending_names == ["feb"]

  // Cancelling frees a name, and one that was over the budget was never taken.
  ledger.cancel(take feb)
  expect record_as(edit ledger, each("feb", "mar"), training()) succeeds
}

// Expects `taker` to panic at a reservation of `giver`'s, while it has `held` out itself.
fn expect_foreign(giver: Str, given: Str?, taker: Str, held: Str?, release: Release = training()) {
  ending = each(Ending.all)
  expect panic_of(() => {
    var theirs = Ledger(3.0, delta, name: giver), ours = Ledger(3.0, delta, name: taker)
    _own = reserved(edit ours, held)
    finish(edit ours, reserved(edit theirs, given, release), ending)
    panic("it was accepted")
  }) == "this reservation is from another ledger"
}

test "a reservation panics in a ledger of another name, though an equal job is pending there" {
  (giver, taker) = each(("north", "south"), ("north", ""), ("", "south"))
  job: Str? = each("jan", none)
  expect_foreign(giver, given: job, taker, held: job)
}

test "a reservation panics in a ledger that's holding an equal release for another job" {
  (given, held): (Str?, Str?) = each(("jan", "feb"), ("jan", none), (none, "jan"))
  expect_foreign(giver: "north", given, taker: "north", held)
}

test "a reservation panics in a ledger that's holding its name for another release" {
  expect_foreign("north", given: "jan", taker: "north", held: "jan", release: Release(1.0, 20.0, 1))
}
