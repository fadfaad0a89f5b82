// Commits jobs with the steps that they really ran.

import renyi { BadCount, BadName, Ledger, NotParked, OverBudget, Release }
import ./helpers {
  commit_counted, delta, expect_same, panic_of, record_as, refuse_count, reserved, restarted,
  resume_and_park, resumed, training,
}

test "a job that's cut short is recorded with the steps that it ran" {
  var ledger = Ledger(3.0, delta)
  commit_counted(edit ledger, reserved(edit ledger, "jan"), 1200)
  expect ledger.entries == [training(1200)] and ledger.entry_names == ["jan"]
  expect ledger.spent.to_fixed(6) == "1.008371" and ledger.plain_sum.to_fixed(6) == "1.008371"
  expect ledger.steps == 1200 and ledger.pending.is_empty()
  expect record_as(edit ledger, "jan", training()) fails BadName.already_committed
}

test "the room that a job didn't use is free at once" {
  var ledger = Ledger(3.0, delta)
  for job in ["a", "b", "c", "d"] { ledger.park(reserved(edit ledger, job)) }
  expect record_as(edit ledger, "e", training()) fails OverBudget { needed, .. }
    and needed.to_fixed(6) == "3.210158"

  commit_counted(edit ledger, ledger.resume("a"), 500)
  expect ledger.spent.to_fixed(6) == "0.844812"
  expect ledger.pending_names == ["b", "c", "d"] and ledger.pending == List.filled(3, training())

  ledger.park(ledger.reserve_as("e", training()))
  for job in ledger.parked() { ledger.commit(ledger.resume(job)) }
  expect ledger.spent.to_fixed(6) == "2.906663" and ledger.steps == 12_500
  expect_same(restarted(ledger), ledger)
}

test "giving the planned count is the same as committing" {
  var counted = Ledger(3.0, delta), plain = Ledger(3.0, delta)
  commit_counted(edit counted, reserved(edit counted, "jan"), 3000)
  plain.commit(reserved(edit plain, "jan"))
  expect_same(counted, plain)
  expect counted.spent.to_fixed(6) == "1.392882"
}

test "a job that ran over is recorded too" {
  var ledger = Ledger(3.0, delta)
  commit_counted(edit ledger, reserved(edit ledger, "jan"), 3200)
  expect ledger.entries == [training(3200)] and ledger.spent.to_fixed(6) == "1.433844"
  expect_same(restarted(ledger), ledger)
}

test "a count below 1 is refused, and leaves the job to finish" {
  var ledger = Ledger(3.0, delta), jan = reserved(edit ledger, "jan")
  for count in [0, -5, Int.min_value()] {
    (job, reason) = refuse_count(edit ledger, take jan, count)
    expect reason == :below_one
    jan = job
  }

  commit_counted(edit ledger, take jan, 1)
  expect ledger.spent.to_fixed(6) == "0.649344"

  (unnamed, why) = refuse_count(edit ledger, reserved(edit ledger, none), 0)
  ledger.cancel(take unnamed)
  expect why == :below_one and ledger.entries == [training(1)] and ledger.pending.is_empty()
}

test "a count for one of two equal jobs with no name leaves the other as planned" {
  var ledger = Ledger(3.0, delta)
  (first, second) = (reserved(edit ledger, none), reserved(edit ledger, none))
  commit_counted(edit ledger, take first, 1000)
  expect ledger.spent.to_fixed(6) == "0.963137" and ledger.pending == [training()]
  text = ledger.save()
  ledger.cancel(take second)

  restored = Ledger.restore(text)
  expect restored.entries == [training(1000), training()]
  expect restored.spent.to_fixed(6) == "1.594306" and restored.plain_sum.to_fixed(6) == "2.356019"
}

// This was saved before there were counts.
const launched_text = """
  renyi ledger 1
  name "census"
  budget 3
  delta 0.00001
  spent 0
  pending rate 0.005 noise 1.1 steps 3000 name "jan"
  sha256 a3981a87769961e7938ade404c7e7084f356eb261879bc5bc41c5324427c923a

  """

test "a job that died partway is committed after a restart" {
  var ledger = Ledger.restore(launched_text, name: "census")
  commit_counted(edit ledger, ledger.resume("jan"), 300)
  expect ledger.spent.to_fixed(6) == "0.793045"
  lines = ledger.save().lines().map(line => "{line}")
  expect lines[5..lines.size - 1] == [`entry rate 0.005 noise 1.1 steps 300 name "jan"`]

  var restored = restarted(ledger)
  expect_same(restored, ledger)
  expect resume_and_park(edit restored, "jan") fails NotParked { .. }
}

test "a reservation panics in another ledger, whatever the count" {
  count = each(500, 3000, 0, 1_000_000)
  expect panic_of(() => {
    var north = Ledger(3.0, delta, name: "north"), south = Ledger(3.0, delta, name: "south")
    _own = reserved(edit south, "jan")
    commit_counted(edit south, reserved(edit north, "jan"), count)
    panic("it was accepted")
  }) == "this reservation is from another ledger"
}

test "a job can run over to the budget's last digit, and no further" {
  var ledger = Ledger(renyi.epsilon([training(3200)], delta), delta)
  count = each(3201, Int.max_value())
  (jan, reason) = refuse_count(edit ledger, reserved(edit ledger, "jan"), count)
  needed = renyi.epsilon([training(count)], delta)
  expect reason == :over_budget(OverBudget { needed, budget: ledger.budget })
  commit_counted(edit ledger, take jan, 3200)
  expect ledger.spent == ledger.budget
}

test "a job that ran over can't take the room of another that's pending" {
  var ledger = Ledger(2.0, delta)
  ledger.park(reserved(edit ledger, "feb"))
  (jan, reason) = refuse_count(edit ledger, reserved(edit ledger, "jan"), 6000)
  expect reason is :over_budget(refusal) and refusal.needed.to_fixed(6) == "2.434910"

  ledger.cancel(resumed(edit ledger, "feb"))
  commit_counted(edit ledger, take jan, 6000)
  expect ledger.entries == [training(6000)] and ledger.spent.to_fixed(6) == "1.963570"
}

test "a refused count says why" {
  expect "{BadCount.below_one}" == "a count must be at least 1, so cancel a job that ran no steps"
  expect "{BadCount.over_budget(OverBudget { needed: 1.5, budget: 1.2 })}"
    == "the job ran more steps than it reserved, and the release would take epsilon to 1.5, over the budget of 1.2"
}
