// Restarts ledgers whose last digits depend on how they were filled.

import random
import renyi { Ledger, Release, Reservation }
import ../samples { some_releases, spread }
import ./helpers { expect_same, forged, record_as, reserved, restarted }

const delta = 1.3179527865725364e-06

// `large` alone costs one float more than it does together with `tiny`.
const alone = 6.223358538730857
const together = 6.2233585387308565

fn large() -> Release {
  Release(0.7003708354456037, 1.7820913434509853, 7) catch _ { panic("it's valid") }
}

fn tiny() -> Release {
  Release(1.7712321351234153e-07, 11.03035595144408, 1) catch _ { panic("it's valid") }
}

// Its one entry only fitted while `tiny` was pending.
fn full_ledger() -> Ledger {
  var ledger = Ledger(together, delta)
  held = reserved(edit ledger, none, tiny())
  ledger.commit(reserved(edit ledger, none, large()))
  ledger.cancel(take held)
  ledger
}

test "a restart doesn't lower spent to the entries' epsilon" {
  var ledger = Ledger(10.0, delta)
  record_as(edit ledger, "a", large())
  record_as(edit ledger, "b", tiny())
  expect renyi.epsilon(ledger.entries, delta) == together
  expect ledger.spent == alone and restarted(ledger).spent == alone
}

test "nor does committing an unnamed release on the way" {
  var ledger = Ledger(10.0, delta)
  record_as(edit ledger, "a", large())
  held = reserved(edit ledger, none, tiny())
  text = ledger.save()
  ledger.commit(take held)
  expect_same(Ledger.restore(text), ledger)
}

test "a ledger whose entry only fitted beside a cancelled release is restored, again and again" {
  ledger = full_ledger()
  expect renyi.epsilon(ledger.entries, delta) > ledger.budget
  expect_same(restarted(ledger), ledger)
  expect_same(restarted(restarted(ledger)), ledger)
  expect restarted(ledger).spent == together
}

test "reserving and then cancelling leaves even that ledger's text as it was" {
  var ledger = full_ledger()
  before = ledger.save()
  for _ in 0..2 {
    ledger.cancel(ledger.reserve(tiny()))
    expect ledger.save() == before
  }
}

test "a text can't excuse its releases with others that are over the budget, or leave them out" {
  text = full_ledger().save()
  [.., entry, first, second, _] = text.lines() else panic("it has more lines")
  expect first.starts_with("approved") and second.starts_with("approved")
  (from, to): (Text, Text) = each(
    ("{first}\n{second}\n", ""),
    ("{first}\n", ""),
    ("{second}\n", ""),
    (second, "{second}\n{second}"),
    (entry, "{entry}\n{entry}"),
  )

  expect Ledger.restore(forged(text, from, to)) fails :over_budget
}

// The plan's cheap releases often cost less than rounding, or make the plain sum the lower number.
test "a budget that's exact to its last digit is restored, however its jobs end" (seed: u32) {
  var rng = random.new(seed), plan = some_releases(edit rng)
  plan.truncate(1)
  for _ in 0..=rng.below(4) {
    plan.push(Release(spread(edit rng, -12.0, -5.0), spread(edit rng, 0.5, 2.0), 1))
  }

  plan_delta = spread(edit rng, -12.0, -1.0)
  var ledger = Ledger(renyi.epsilon(plan, plan_delta), plan_delta), open = List<Reservation>()
  rng.shuffle(edit plan)
  for at, release in plan {
    open.push(ledger.reserve_as("job {at}", release)) catch _ {}
  }

  while not open.is_empty() {
    reservation = open.remove(rng.below(open.size))
    if rng.below(2) == 0 {
      ledger.commit(take reservation)
    } else {
      ledger.cancel(take reservation)
    }

    expect_same(restarted(ledger) catch _ { panic("it was refused") }, ledger)
  }

  for reservation in take open { ledger.cancel(take reservation) }
}
