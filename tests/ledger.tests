// These see only what a user of the package does.

import renyi { Ledger, OverBudget, Release, Reservation }
import sim
import tasks
import ./helpers { long_run }

fn contents(ledger: Ledger) -> (List<Release>, List<Release>, F64, F64, i128) {
  (ledger.entries, ledger.pending, ledger.spent, ledger.plain_sum, ledger.steps)
}

fn record(edit ledger: Ledger, release: Release) { ledger.commit(ledger.reserve(release)) }

// Reserves all the releases, and then commits them, last first.
fn record_in_reverse(edit ledger: Ledger, releases: [Release]) {
  var open = List<Reservation>()
  for release in releases {
    open.push(ledger.reserve(release) catch _ { panic("they all fit") })
  }

  open.reverse()
  for reservation in take open { ledger.commit(take reservation) }
}

test "a reservation spends nothing until it's committed" {
  var ledger = Ledger(2.0, 1e-5)
  reservation = ledger.reserve(long_run())
  expect contents(ledger) == ([], [long_run()], 0.0, 0.0, 0)
  ledger.commit(take reservation)
  expect ledger.entries == [long_run()] and ledger.pending.is_empty() and ledger.steps == 10_000
  expect ledger.spent.is_near(1.0353840019441, 1e-12) and ledger.plain_sum == ledger.spent
}

test "releases fit in a budget that their plain sum would break" {
  var ledger = Ledger(2.0, 1e-5)
  for _ in 0..3 { record(edit ledger, long_run()) }
  expect ledger.spent == renyi.epsilon([long_run(30_000)], 1e-5)
  expect ledger.spent < 2.0 and ledger.plain_sum > 3.1
}

test "cancelling leaves the ledger as it was" {
  var ledger = Ledger(2.0, 1e-5)
  record(edit ledger, long_run())
  before = contents(ledger)
  ledger.cancel(ledger.reserve(long_run()))
  expect contents(ledger) == before
}

test "a refusal says what was needed, and leaves the ledger as it was" {
  var ledger = Ledger(1.2, 1e-5)
  record(edit ledger, long_run())
  before = contents(ledger)
  needed = renyi.epsilon([long_run(), long_run()], 1e-5)
  refusal: OverBudget? = {
    record(edit ledger, long_run())
    none
  } catch e {
    e
  }

  expect refusal == OverBudget { needed, budget: 1.2 }
  expect contents(ledger) == before
  expect "{OverBudget { needed: 1.5, budget: 1.2 }}"
    == "the release would take epsilon to 1.5, over the budget of 1.2"
}

test "a pending release holds its room until it's cancelled" {
  var ledger = Ledger(1.2, 1e-5)
  first = ledger.reserve(long_run())
  expect record(edit ledger, long_run()) fails OverBudget { .. }
  ledger.cancel(take first)
  expect record(edit ledger, long_run()) succeeds
}

test "a budget can be spent to the last digit, and no further" {
  needed = renyi.epsilon([long_run()], 1e-5)
  var exact = Ledger(needed, 1e-5), short = Ledger(needed.nextafter(0.0), 1e-5)
  record(edit exact, long_run())
  expect exact.spent == needed
  expect record(edit short, long_run()) fails OverBudget { .. }
}

// The search's answer for these two is a few floats above their plain sum.
test "a budget of the plain sum is enough, and no refusal names more" {
  delta = 0.00245597962516917
  first = Release(0.003995042581867729, 3.7290716112721896, 17)
  second = Release(2.0562980796466686e-07, 71.38891909390435, 1)
  plain_sum = renyi.plain_sum([first, second], delta)
  var exact = Ledger(plain_sum, delta), short = Ledger(plain_sum.nextafter(0.0), delta)
  record(edit exact, first)
  expect exact.needed_for(second) == plain_sum
  record(edit exact, second)
  expect exact.spent == plain_sum

  // Here the first is still pending.
  held = short.reserve(first)
  expect record(edit short, second) fails OverBudget { needed, .. } and needed == plain_sum
  short.cancel(take held)
}

// The second costs less than the search's rounding, which happens to go down.
test "a tiny release can lower epsilon's last digit, but nothing that a ledger says" {
  delta = 1.3179527865725364e-06
  first = Release(0.7003708354456037, 1.7820913434509853, 7)
  tiny = Release(1.7712321351234153e-07, 11.03035595144408, 1)
  alone = renyi.epsilon([first], delta)
  expect renyi.epsilon([first, tiny], delta) == alone.nextafter(0.0)

  var ledger = Ledger(10.0, delta)
  record(edit ledger, first)
  expect ledger.spent == alone and ledger.needed_for(tiny) == alone
  record(edit ledger, tiny)
  expect ledger.spent == alone

  // Here the first only fits while the tiny one is pending.
  var full = Ledger(alone.nextafter(0.0), delta)
  held = full.reserve(tiny)
  record(edit full, first) catch _ { panic("they fit together") }
  full.cancel(take held)
  expect full.spent == full.budget
}

test "steps add past the largest Int" {
  var ledger = Ledger(1.0, 1e-5)
  for _ in 0..3 { record(edit ledger, Release(1e-12, 2.0, Int.max_value())) }
  expect ledger.steps == 3 * i128(Int.max_value())
}

test "only an infinite budget has room for a release with next to no noise" {
  bare = Release(0.5, 1e-200, 1)
  var limited = Ledger(F64.max_value(), 1e-5), unlimited = Ledger(F64.infinity(), 1e-5)
  expect record(edit limited, bare) fails OverBudget { .. }
  record(edit unlimited, bare)
  expect unlimited.spent == F64.infinity()
}

test "a full budget holds when its releases are committed in reverse" {
  steps = each(1..20)
  releases = [1.0, 1.1, 1.2, 1.3, 1.4].map(noise => Release(0.01, noise, steps))
  var ledger = Ledger(renyi.epsilon(releases, 1e-5), 1e-5)
  record_in_reverse(edit ledger, releases)
  expect ledger.entries == releases.reversed()
  expect ledger.spent == ledger.budget
}

test "the last of a plan still fits when the jobs before it finished out of order" {
  plan = [1.0, 1.1, 1.2, 1.3, 1.4].map(noise => Release(0.01, noise, 500))
  var ledger = Ledger(renyi.epsilon(plan, 1e-5), 1e-5)
  record_in_reverse(edit ledger, plan[..4])
  expect record(edit ledger, plan[4]) succeeds
}

test "a full ledger can be rebuilt from entries that were committed out of order" {
  steps = each(1..20)
  plan = [1.0, 1.1, 1.2, 1.3, 1.4].map(noise => Release(0.01, noise, steps))
  var ledger = Ledger(renyi.epsilon(plan, 1e-5), 1e-5), rebuilt = Ledger(ledger.budget, 1e-5)
  record_in_reverse(edit ledger, plan)
  for entry in ledger.entries { expect record(edit rebuilt, entry) succeeds }
  expect contents(rebuilt) == contents(ledger)
}

test "a ledger that isn't holding a release panics rather than commit or cancel it" {
  sim.allow_panics(1)
  commits = each(true, false)
  expect tasks.isolated(() => {
    var ours = Ledger(2.0, 1e-5), theirs = Ledger(2.0, 1e-5)
    reservation = theirs.reserve(long_run())
    if commits { ours.commit(take reservation) } else { ours.cancel(take reservation) }
  }) fails tasks.StopReport { .. }
}
