// Times and checks recording long lists of releases with the built package.

import renyi { Ledger, OverBudget, Release }

data Untrue { rule: Text }
data TooSlow { releases: Int, took: Duration }

fn schedule(size: Int) -> List<Release> {
  List.filled_by(size, at => Release(0.005, 2.0 - F64(at) / F64(size), 1))
}

// Recording a list should take about twice as long as asking what it would cost, on any machine.
// The rest is room for a busy one.
fn record(edit ledger: Ledger, releases: [Release]) {
  asked = Clock.monotonic()
  expected = renyi.epsilon(ledger.entries + releases, 1e-5)
  start = Clock.monotonic()
  limit = (start - asked) * 10 + 3s
  ledger.commit_all(ledger.reserve_all(releases))
  took = Clock.monotonic() - start
  Console.print("{releases.size} releases took {took}")
  if took > limit { fail TooSlow { releases: releases.size, took } }
  check(ledger.spent == expected, "spent is the entries' epsilon")
}

fn check(holds: Bool, rule: Str) {
  if not holds { fail Untrue { rule } }
}

fn check_recorded(ledger: Ledger) {
  check(ledger.entries == schedule(2000) and ledger.pending.is_empty(), "each step is an entry")
  check(ledger.steps == 2000 and ledger.spent.to_fixed(6) == "1.058444", "the totals are right")
  check(ledger.plain_sum.to_fixed(6) == "737.698954", "the plain sum is right")
}

fn restore_before_commit() {
  var ledger = Ledger(3.0, 1e-5)
  list = ledger.reserve_all(schedule(2000))
  (pending, spent, text) = (ledger.pending.size, ledger.spent, ledger.save())
  ledger.commit_all(take list)
  check(pending == 2000 and spent == 0.0, "a reserved list is pending, and spends nothing")
  restored = Ledger.restore(text)
  check_recorded(restored)
  check(restored.save() == ledger.save(), "restoring commits a list to the last digit")
}

fn refuse() {
  var ledger = Ledger(1.0, 1e-5), needed = 0.0
  before = ledger.save()
  ledger.cancel_all(ledger.reserve_all(schedule(2000))) catch OverBudget(refusal) {
    needed = refusal.needed
  }

  check(needed.to_fixed(6) == "1.058444", "a refusal gives the epsilon needed")
  check(ledger.save() == before, "a refusal changes nothing")
}

fn cancel_between_jobs() {
  var ledger = Ledger(3.0, 1e-5), needed = 0.0
  training = Release(0.005, 1.1, 3000)
  ledger.park(ledger.reserve_as("jan", training))
  list = ledger.reserve_all(schedule(2000))
  var later = List<renyi.Reservation>()
  for _ in 0..3 {
    needed = ledger.needed_for(training)
    later.push(ledger.reserve(training) catch _ { panic("it fits") })
  }

  ledger.cancel_all(take list)
  (names, releases, before) = (ledger.pending_names, ledger.pending, ledger.save())
  ledger.commit_all(ledger.reserve_all([]) catch _ { panic("it's empty") })
  (after, entries) = (ledger.save(), ledger.entries.size)
  for job in take later { ledger.cancel(take job) }

  check(needed.to_fixed(6) == "2.975051", "a pending list holds its room")
  check(names == ["jan", none, none, none], "the other jobs are left in order")
  check(releases == List.filled(4, training) and entries == 0, "a cancelled list leaves nothing")
  check(after == before, "an empty list changes nothing")
}

fn main() {
  var ledger = Ledger(3.0, 1e-5)
  record(edit ledger, schedule(2000))
  check_recorded(ledger)

  // These go into a ledger that's already long. One's rate changes, and the other only repeats.
  record(edit ledger, List.filled_by(1000, at => Release(0.001 + F64(at) * 1e-6, 1.5, 1)))
  record(edit ledger, List.filled(1_000_000, Release(0.0001, 1.1, 1)))

  restore_before_commit()
  refuse()
  cancel_between_jobs()
}
