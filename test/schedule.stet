// Times and checks recording long lists of releases with the built package.

import renyi { Ledger, OverBudget, Release }
import ./checks { check, timed }

fn schedule(size: Int) -> List<Release> {
  List.filled_by(size, at => Release(0.005, 2.0 - F64(at) / F64(size), 1))
}

// Recording a list should take about twice as long as asking what it would cost, on any machine.
// The rest is room for a busy one.
fn record(edit ledger: Ledger, releases: [Release]) {
  asked = Clock.monotonic()
  expected = renyi.epsilon(ledger.entries + releases, 1e-5)
  limit = (Clock.monotonic() - asked) * 10 + 3s
  timed("{releases.size} releases", () => ledger.commit_all(ledger.reserve_all(releases)), limit)
  check("spent", ledger.spent, expected)
}

fn check_recorded(ledger: Ledger) {
  check("each step is an entry", ledger.entries == schedule(2000), true)
  check("the pending jobs", ledger.pending.size, 0)
  check("the steps", ledger.steps, 2000)
  check("spent", ledger.spent.to_fixed(6), "1.058444")
  check("the plain sum", ledger.plain_sum.to_fixed(6), "737.698954")
}

fn restore_before_commit() {
  var ledger = Ledger(3.0, 1e-5)
  list = ledger.reserve_all(schedule(2000))
  (pending, spent, text) = (ledger.pending.size, ledger.spent, ledger.save())
  ledger.commit_all(take list)
  check("the jobs of a reserved list", pending, 2000)
  check("spent by a reserved list", spent, 0.0)
  restored = Ledger.restore(text)
  check_recorded(restored)
  check("the text after restoring commits a list", restored.save(), ledger.save())
}

fn refuse() {
  var ledger = Ledger(1.0, 1e-5), needed = 0.0
  before = ledger.save()
  ledger.cancel_all(ledger.reserve_all(schedule(2000))) catch OverBudget(refusal) {
    needed = refusal.needed
  }

  check("needed by a refused list", needed.to_fixed(6), "1.058444")
  check("the text after a refusal", ledger.save(), before)
}

fn cancel_between_jobs() {
  var ledger = Ledger(3.0, 1e-5), needed = 0.0
  training = Release(0.005, 1.1, 3000)
  ledger.park(ledger.reserve_as("jan", training))
  list = ledger.reserve_all(schedule(2000))
  var later = List<renyi.Reservation>()
  for _ in 0..3 {
    needed = ledger.needed_for(training)
    later.push(ledger.reserve(training) catch _ { panic("it fits") })
  }

  ledger.cancel_all(take list)
  (names, releases, before) = (ledger.pending_names, ledger.pending, ledger.save())
  ledger.commit_all(ledger.reserve_all([]) catch _ { panic("it's empty") })
  (after, entries) = (ledger.save(), ledger.entries.size)
  for job in take later { ledger.cancel(take job) }

  check("needed beside a pending list", needed.to_fixed(6), "2.975051")
  check("the other jobs are left in order", names == ["jan", none, none, none], true)
  check("a cancelled list leaves no job", releases == List.filled(4, training), true)
  check("the entries after a cancelled list", entries, 0)
  check("the text after an empty list", after, before)
}

fn main() {
  var ledger = Ledger(3.0, 1e-5)
  record(edit ledger, schedule(2000))
  check_recorded(ledger)

  // These go into a ledger that's already long. One's rate changes, and the other only repeats.
  record(edit ledger, List.filled_by(1000, at => Release(0.001 + F64(at) * 1e-6, 1.5, 1)))
  record(edit ledger, List.filled(1_000_000, Release(0.0001, 1.1, 1)))

  restore_before_commit()
  refuse()
  cancel_between_jobs()
}
