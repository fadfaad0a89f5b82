// Worked cases from the package's owner, which each cross several features.

import renyi { BadName, BadRecord, Ledger, NotParked, OverBudget, Release }
import sim
import tasks
import ./helpers {
  commit_counted, delta, forged, record_as, refuse_count, reserved, reserved_all, restarted,
  resume_and_park, resumed, training,
}

test "a count that a pending list left no room for is taken once the list is cancelled" {
  var ledger = Ledger(3.0, delta)
  planned = reserved(edit ledger, "jan")
  list = reserved_all(edit ledger, List.filled(3, training()))
  (jan, reason) = refuse_count(edit ledger, take planned, 4500)
  expect reason is :over_budget(refusal) and refusal.needed.to_fixed(6) == "3.030837"

  ledger.cancel_all(take list)
  commit_counted(edit ledger, take jan, 4500)
  expect ledger.spent.to_fixed(6) == "1.691371" and ledger.pending.is_empty()
}

test "lists and a named job keep their order across a restart" {
  (small, count) = (Release(0.01, 4.0, 100), Release(1.0, 20.0, 1))
  var before = Ledger(3.0, delta)
  first = reserved_all(edit before, [small, count])
  jan = reserved(edit before, "jan")
  before.commit_all(reserved_all(edit before, [count, small]))
  expect before.entries == [count, small] and before.pending == [small, count, training()]
  expect before.spent.to_fixed(6) == "0.201968"
  text = before.save()
  before.cancel_all(take first)
  before.cancel(take jan)

  var after = Ledger.restore(text)
  expect after.entries == [count, small, small, count] and after.parked() == ["jan"]
  expect after.spent.to_fixed(6) == "0.293217"

  unnamed = reserved(edit after, none)
  commit_counted(edit after, resumed(edit after, "jan"), 300)
  expect after.pending == [training()] and after.pending_names == [none] and after.steps == 502
  expect after.spent.to_fixed(6) == "0.831792" and after.plain_sum.to_fixed(6) == "1.327378"
  after.cancel(take unnamed)
}

test "names that differ only in case, or in how an accent is written, are different jobs" {
  jobs: List<Text> = ["jan", "Jan", "\u{e9}", "e\u{301}"]
  var before = Ledger(3.0, delta)
  for job in jobs { before.park(before.reserve_as(job, training())) }

  var after = restarted(before)
  expect after.parked() == jobs
  expect resume_and_park(edit after, "JAN") fails NotParked { .. }
  after.commit(after.resume(jobs[3]))
  expect after.entry_names == [jobs[3]] and after.parked() == jobs[..3]
  expect after.spent.to_fixed(6) == "1.392882"
}

shared port Shared = Ledger { reserve_as, park, parked, resume, commit, needed_for, save }

fn crash(job: Str, parks_first: Bool) {
  reservation = Shared.reserve_as(job, training())
  if parks_first { Shared.park(take reservation) }
  panic("the job crashed")
}

fn resume_and_commit(job: Str) { Shared.commit(Shared.resume(job)) }

test "a job that panics can be resumed if it was parked, and otherwise holds its room"
    with Shared = Ledger(3.0, delta) {
  sim.allow_panics(2)
  _ = tasks.map(["jan", "feb"], job => {
    expect tasks.isolated(() => crash(job, parks_first: job == "jan")) fails tasks.StopReport { .. }
  })

  expect Shared.parked() == ["jan"]
  expect resume_and_commit("feb") fails NotParked { .. }
  resume_and_commit("jan")
  expect Shared.needed_for(training()).to_fixed(6) == "2.434910"

  restored = Ledger.restore(Shared.save())
  expect restored.parked() == ["feb"] and restored.spent.to_fixed(6) == "1.392882"
}

const full_text = """
  renyi ledger 1
  name none
  budget 6.2233585387308565
  delta 0.0000013179527865725364
  spent 6.2233585387308565
  entry rate 0.7003708354456037 noise 1.7820913434509853 steps 7 name none
  approved rate 1.7712321351234153e-7 noise 11.03035595144408 steps 1
  approved rate 0.7003708354456037 noise 1.7820913434509853 steps 7
  sha256 219f541236b49cd4f1d03889b108f504a47203157821a42c12689838f1f8ff7f

  """

test "a text with approved lines is restored, and saved again byte for byte" {
  ledger = Ledger.restore(full_text)
  expect ledger.entries.size == 1 and ledger.pending.is_empty() and ledger.save() == full_text
}

test "a refused name says why" {
  var ledger = Ledger(3.0, delta)
  record_as(edit ledger, "jan", training())
  ledger.park(reserved(edit ledger, "feb"))
  (name, message) = each(
    ("", "a job's name can't be empty"),
    ("feb", "a job of that name is already pending"),
    ("jan", "a job of that name is already committed"),
  )

  expect record_as(edit ledger, name, training()) fails BadName(reason) and "{reason}" == message
}

test "a refused text says why" {
  var ledger = Ledger(3.0, delta)
  record_as(edit ledger, "jan", training())
  saved = ledger.save()
  (spent, entry) = (saved.lines()[4], saved.lines()[5])
  (text, message): (Text, Str) = each(
    ("", "the text doesn't match its checksum, so it was cut short or changed"),
    ("renyi ledger 2\n", "the text's format is version 2, and only 1 is known"),
    (forged(saved, spent, "spent x"), "line 5 isn't one that a ledger could have saved there"),
    (forged(saved, entry, "{entry}\n{entry}"), `two jobs are named "jan"`),
    (forged(saved, "budget 3", "budget 1"), "the releases don't fit in the budget"),
    (forged(saved, spent, "spent 1"), "the epsilon spent is less than the entries cost"),
    (
      forged(saved, spent, "spent 2"),
      "the epsilon spent is more than the budget, or than the entries' plain sum",
    ),
  )

  expect Ledger.restore(text) fails BadRecord(reason) and "{reason}" == message
}

test "fifteen epochs of fixed batches cost far more than the same run sampled independently" {
  epochs = Release(1.0, 1.1, 15)
  var ledger = Ledger(3.0, delta)
  expect renyi.epsilon([epochs], delta).to_fixed(6) == "21.900308"
  expect record_as(edit ledger, "jan", epochs) fails OverBudget { needed, .. }
    and needed.to_fixed(6) == "21.900308"
}
