// Reserves and finishes short lists in one go. test/schedule.stet has the long ones.

import renyi { Ledger, OverBudget, Release }
import ./helpers {
  delta, expect_same, finish_all, panic_of, reserved, reserved_all, restarted, training, valid,
}

fn schedule(size: Int) -> List<Release> {
  List.filled_by(size, at => valid(0.005, 2.0 - F64(at) / F64(size), 1))
}

fn record_all(edit ledger: Ledger, releases: [Release]) {
  ledger.commit_all(ledger.reserve_all(releases))
}

test "a list is recorded as its releases would be one by one" {
  var together = Ledger(3.0, delta), apart = Ledger(3.0, delta)
  releases = schedule(5) + [training(), training()]
  list = together.reserve_all(releases)
  expect list.releases == releases and together.pending == releases and together.spent == 0.0
  text = together.save()
  together.commit_all(take list)
  for release in releases { apart.commit(apart.reserve(release)) }
  expect_same(together, apart)
  expect_same(Ledger.restore(text), apart)
}

test "a list is granted whole to the budget's last digit, beside the entries and pending jobs" {
  total = renyi.epsilon([training(), training()] + schedule(3), delta)
  fits = each(true, false)
  var ledger = Ledger(if fits { total } else { total.nextafter(0.0) }, delta)
  ledger.commit(reserved(edit ledger, none))
  ledger.park(reserved(edit ledger, "jan"))
  before = ledger.save()
  if fits {
    expect record_all(edit ledger, schedule(3)) succeeds
  } else {
    expect record_all(edit ledger, schedule(3)) fails OverBudget { needed, .. } and needed == total
    expect ledger.save() == before
  }
}

test "finishing one of two equal lists leaves the other jobs in the order reserved" {
  var ledger = Ledger(3.0, delta)
  first = reserved_all(edit ledger, schedule(2))
  ledger.park(reserved(edit ledger, "jan"))
  second = reserved_all(edit ledger, schedule(2))
  finish_all(edit ledger, take first, commits: each(true, false))
  expect ledger.pending == [training()] + schedule(2)
  expect ledger.pending_names == ["jan", none, none]
  ledger.cancel_all(take second)
}

test "an empty list is granted with no budget, and finishes no job that comes after it" {
  var ledger = Ledger(0.0, delta), roomy = Ledger(3.0, delta)
  expect record_all(edit ledger, []) succeeds
  expect_same(ledger, Ledger(0.0, delta))

  empty = reserved_all(edit roomy, [])
  job = reserved(edit roomy, none)
  before = roomy.save()
  finish_all(edit roomy, take empty, commits: each(true, false))
  expect roomy.save() == before
  roomy.commit(take job)
}

test "a list panics in a ledger of another name, or a restored one, though it has an equal list" {
  (size, is_restored, commits) = (each(0, 1, 3), each(true, false), each(true, false))
  expect panic_of(() => {
    var theirs = Ledger(3.0, delta, name: "north")
    list = reserved_all(edit theirs, schedule(size))
    var ours = if is_restored { restarted(theirs) } else { Ledger(3.0, delta, name: "south") }
    _own = reserved_all(edit ours, schedule(size))
    finish_all(edit ours, take list, commits)
    panic("it was accepted")
  }) == "this reservation is from another ledger"
}

test "a list panics in a ledger of the same name that's holding other jobs" {
  (held, commits) = (each(schedule(0), schedule(2)[..1], schedule(3)), each(true, false))
  expect panic_of(() => {
    var theirs = Ledger(3.0, delta), ours = Ledger(3.0, delta)
    _own = reserved_all(edit ours, held)
    finish_all(edit ours, reserved_all(edit theirs, schedule(2)), commits)
    panic("it was accepted")
  }) == "this reservation is from another ledger"
}
