// Restarts ledgers whose last digits depend on how they were filled.

import random
import renyi { Ledger, Release }
import ../samples { spread }
import ./helpers {
  commit_counted, expect_same, finish, forged, record_as, reserved, reserved_all, restarted, valid,
}

const delta = 1.3179527865725364e-06

// `large` alone costs one float more than it does together with `tiny`.
const alone = 6.223358538730857
const together = 6.2233585387308565

fn large() -> Release { valid(0.7003708354456037, 1.7820913434509853, 7) }

fn tiny() -> Release { valid(1.7712321351234153e-07, 11.03035595144408, 1) }

// Its one entry only fitted while `tiny` was pending.
fn full_ledger() -> Ledger {
  var ledger = Ledger(together, delta)
  held = reserved(edit ledger, none, tiny())
  ledger.commit(reserved(edit ledger, none, large()))
  ledger.cancel(take held)
  ledger
}

test "a restart doesn't lower spent to the entries' epsilon" {
  var ledger = Ledger(10.0, delta)
  record_as(edit ledger, "a", large())
  record_as(edit ledger, "b", tiny())
  expect renyi.epsilon(ledger.entries, delta) == together
  expect ledger.spent == alone and restarted(ledger).spent == alone
}

test "nor does committing an unnamed release on the way" {
  var ledger = Ledger(10.0, delta)
  record_as(edit ledger, "a", large())
  held = reserved(edit ledger, none, tiny())
  text = ledger.save()
  ledger.commit(take held)
  expect_same(Ledger.restore(text), ledger)
}

test "a ledger whose entry only fitted beside a cancelled release is restored, again and again" {
  ledger = full_ledger()
  expect renyi.epsilon(ledger.entries, delta) > ledger.budget
  expect_same(restarted(ledger), ledger)
  expect_same(restarted(restarted(ledger)), ledger)
  expect restarted(ledger).spent == together
}

test "reserving and then cancelling leaves even that ledger's text as it was" {
  var ledger = full_ledger()
  before = ledger.save()
  for _ in 0..2 {
    ledger.cancel(ledger.reserve(tiny()))
    expect ledger.save() == before
  }
}

test "so does cancelling a list, and an empty one is granted though the entry is over the budget" {
  var ledger = full_ledger()
  before = ledger.save()
  list = ledger.reserve_all([tiny(), valid(1e-12, 10.0, 1)])
  ledger.commit_all(reserved_all(edit ledger, []))
  ledger.cancel_all(reserved_all(edit ledger, []))
  ledger.cancel_all(take list)
  expect ledger.save() == before
  ledger.commit_all(ledger.reserve_all([]))
  expect ledger.save() == before
}

test "a text can't excuse its releases with others that are over the budget, or leave them out" {
  text = full_ledger().save()
  [.., entry, first, second, _] = text.lines() else panic("it has more lines")
  expect first.starts_with("approved") and second.starts_with("approved")
  (from, to): (Text, Text) = each(
    ("{first}\n{second}\n", ""),
    ("{first}\n", ""),
    ("{second}\n", ""),
    (second, "{second}\n{second}"),
    (entry, "{entry}\n{entry}"),
    (entry, entry.replace("steps 7", "steps 8")),
  )

  expect Ledger.restore(forged(text, from, to)) fails :over_budget
}

// The search's answer for these is above their plain sum, whose last digit depends on their order.
test "a ledger whose entries only fitted in the order reserved is restored" {
  plan = [
    Release(0.003995042581867729, 3.7290716112721896, 17),
    Release(2.0562980796466686e-07, 71.38891909390435, 1),
    Release(2.11e-7, 76.0, 1),
  ]

  plan_delta = 0.00245597962516917
  var ledger = Ledger(renyi.plain_sum(plan, plan_delta), plan_delta)
  for at, release in plan { ledger.park(ledger.reserve_as("job {at}", release)) }
  for job in ledger.parked().reversed() { ledger.commit(ledger.resume(job)) }
  expect renyi.epsilon(ledger.entries, plan_delta) > ledger.budget
  expect_same(restarted(ledger), ledger)
}

// The budget is the epsilon of them all, and many of their parts are a float over it.
test "a budget that's exact to its last digit is restored, however its jobs end" (seed: u32) {
  set_time_limit(120s)
  var rng = random.new(seed), plan: List<Release> = [tiny()]
  for _ in 0..rng.below(3) { plan.push(Release(spread(edit rng, -12.0, -9.0), 10.0, 1)) }
  rng.shuffle(edit plan)
  plan.push(large())

  var ledger = Ledger(renyi.epsilon(plan, delta), delta)
  for at, release in plan { ledger.park(ledger.reserve_as("job {at}", release)) }
  var jobs = ledger.parked()
  rng.shuffle(edit jobs)
  for job in jobs {
    finish(edit ledger, ledger.resume(job), if rng.below(3) == 0 { :cancel } else { :commit })
    restored = restarted(ledger)
    expect_same(restored, ledger)
    if rng.below(2) == 0 { ledger = restored }
  }
}

// Beside `large`, two to five steps of this cost `together`, and one step costs a float more.
fn faint(steps: Int) -> Release { valid(1e-7, 11.0, steps) }

test "a job that's cut short is taken and restored, though rounding makes it cost more" {
  var ledger = Ledger(together, delta)
  held = reserved(edit ledger, "faint", faint(2))
  ledger.commit(reserved(edit ledger, none, large()))
  commit_counted(edit ledger, take held, 1)
  expect renyi.epsilon(ledger.entries, delta) > ledger.budget and ledger.spent == ledger.budget
  expect_same(restarted(ledger), ledger)
  expect_same(restarted(restarted(ledger)), ledger)
}

test "the planned count is taken like a commit, though a cancel left no room for it by rounding" {
  var counted = Ledger(together, delta)
  held = reserved(edit counted, none, tiny())
  job = reserved(edit counted, none, large())
  counted.cancel(take held)
  commit_counted(edit counted, take job, large().steps)
  expect_same(counted, full_ledger())
}

test "a job that ran over is restored, though it only fitted beside a cancelled release" {
  var ledger = Ledger(together, delta)
  planned = Release(large().rate, large().noise, large().steps - 1)
  held = reserved(edit ledger, none, tiny())
  commit_counted(edit ledger, reserved(edit ledger, none, planned), large().steps)
  ledger.cancel(take held)
  expect ledger.entries == [large()] and renyi.epsilon(ledger.entries, delta) > ledger.budget
  expect_same(restarted(ledger), ledger)
}

test "a budget that's exact to its last digit is restored, whatever counts its jobs give" (
  seed: u32,
) {
  set_time_limit(120s)
  var rng = random.new(seed), plan: List<Release> = [faint(2), faint(1 + rng.below(3)), large()]
  var ledger = Ledger(together, delta)
  for at, release in plan { ledger.park(ledger.reserve_as("job {at}", release)) }
  var jobs = ledger.parked()
  rng.shuffle(edit jobs)
  for name in jobs {
    job = ledger.resume(name)
    planned = job.release.steps
    count = max(planned - 2, 1) + rng.below(4)
    match ledger.commit_steps(take job, count) {
      :committed => expect ledger.entries.last()?.steps == count
      :refused(again, _) => {
        ledger.cancel(take again)
        expect count > planned
      }
    }

    restored = restarted(ledger)
    expect_same(restored, ledger)
    if rng.below(2) == 0 { ledger = restored }
  }
}
