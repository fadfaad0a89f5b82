import renyi { BadName, BadRecord, Ledger, NotParked, OverBudget, Release }
import ./helpers {
  delta, expect_same, forged, record_as, reserved, restarted, resume_and_park, training,
}

// The digest is from `head -n -1 | sha256sum`. Callers keep texts like this for months, so it has
// to go on being restored.
const census_text = """
  renyi ledger 1
  name "census"
  budget 3
  delta 0.00001
  spent 1.9635698215303248
  entry rate 0.005 noise 1.1 steps 3000 name "jan"
  entry rate 0.005 noise 1.1 steps 3000 name "feb"
  pending rate 0.005 noise 1.1 steps 3000 name "mar"
  sha256 bb2440d179e11954e4663bad8716dc5e1b070164d6c52bc95f95ebed768e2147

  """

fn census() -> Ledger {
  var ledger = Ledger(3.0, delta, name: "census")
  record_as(edit ledger, "jan", training())
  record_as(edit ledger, "feb", training())
  ledger.park(reserved(edit ledger, "mar"))
  ledger
}

test "the text has a version, and a line for each entry and pending release" {
  expect census().save() == census_text
}

test "a name can't be taken for no name, or for a line of its own" {
  var ledger = Ledger(3.0, delta)
  record_as(edit ledger, "none", training())
  record_as(edit ledger, "a\"\nentry", training())
  unnamed = reserved(edit ledger, none, Release(1.0, 20.0, 1))
  text = ledger.save()
  ledger.cancel(take unnamed)
  expect text.lines()[1] == "name none"
  expect text.lines()[5..8] == [
    `entry rate 0.005 noise 1.1 steps 3000 name "none"`,
    `entry rate 0.005 noise 1.1 steps 3000 name "a\"\nentry"`,
    "pending rate 1 noise 20 steps 1 name none",
  ]
}

test "a restored ledger is the one that was saved, and carries on from there" {
  var ledger = Ledger.restore(census_text, name: "census")
  expect_same(ledger, census())
  expect ledger.spent.to_fixed(6) == "1.963570" and ledger.plain_sum.to_fixed(6) == "2.785763"
  expect ledger.steps == 6000
    and ledger.entry_names == ["jan", "feb"]
    and ledger.parked() == ["mar"]

  apr = ledger.reserve_as("apr", training())
  expect record_as(edit ledger, "may", training()) fails OverBudget { needed, .. }
    and needed.to_fixed(6) == "3.210158"
  expect record_as(edit ledger, "jan", training()) fails BadName.already_committed
  expect record_as(edit ledger, "mar", training()) fails BadName.already_pending
  expect record_as(edit ledger, "", training()) fails BadName.empty
  ledger.cancel(take apr)
  expect ledger.save() == census_text
  expect record_as(edit ledger, "apr", training()) succeeds
}

test "a job that was parked before a restart is committed after it" {
  var ledger = Ledger.restore(census_text, name: "census")
  expect resume_and_park(edit ledger, each("jan", "dec")) fails NotParked { .. }
  mar = ledger.resume("mar")
  expect mar.release == training()
  expect resume_and_park(edit ledger, "mar") fails NotParked { .. }
  ledger.commit(take mar)
  expect ledger.spent.to_fixed(6) == "2.434910" and ledger.entry_names == ["jan", "feb", "mar"]
  expect ledger.pending.is_empty()
}

test "after a crash, a named job is parked and an unnamed one is committed" {
  var crashing = Ledger(3.0, delta)
  count = Release(1.0, 20.0, 1)
  (a, unnamed) = (reserved(edit crashing, "a"), reserved(edit crashing, none, count))
  text = crashing.save()
  expect crashing.spent == 0.0 and crashing.pending_names == ["a", none]
  crashing.cancel(take a)
  crashing.cancel(take unnamed)

  var ledger = Ledger.restore(text)
  expect ledger.entries == [count] and ledger.entry_names == [none] and ledger.parked() == ["a"]
  expect ledger.spent.to_fixed(6) == "0.177507"
  ledger.commit(ledger.resume("a"))
  expect ledger.spent.to_fixed(6) == "1.407200"
}

test "a text is only restored under its ledger's name" {
  var north = Ledger(3.0, delta, name: "north")
  north.park(reserved(edit north, "jan"))
  expected: Str? = each("south", "North", "", none)
  expect Ledger.restore(north.save(), expected) fails :other_ledger(found) and found == "north"

  unnamed = Ledger(3.0, delta).save()
  expect Ledger.restore(unnamed, name: "north") fails :other_ledger(none)
  expect Ledger.restore(unnamed, name: "") succeeds
}

test "infinite epsilons, huge step counts and odd names survive a restart" {
  var ledger = Ledger(F64.infinity(), delta)
  (bare, name) = (Release(1.0, 1e-200, Int.max_value()), " \"\\\né ")
  record_as(edit ledger, name, bare)
  ledger.commit(ledger.reserve(bare))
  restored = restarted(ledger)
  expect_same(restored, ledger)
  expect restored.entry_names == [name, none] and "{restored.steps}" == "18446744073709551614"
  expect restored.budget == F64.infinity() and restored.spent == F64.infinity()
}

test "a ledger with no entries is restored" {
  ledger = Ledger(each(0.0, 3.0, F64.infinity()), delta)
  expect_same(restarted(ledger), ledger)
  expect restarted(ledger).spent == 0.0
}

test "a text that's cut short anywhere is refused" {
  for size in 0..census_text.size {
    expect Ledger.restore(census_text[..size], "census") fails :damaged
  }
}

test "a text with any line removed or doubled is refused" {
  var lines = census_text.lines().map(line => "{line}\n")
  at = each(0..lines.size)
  if each(true, false) { _ = lines.remove(at) } else { lines.insert(at, lines[at]) }
  expect Ledger.restore(lines.join(""), "census") fails :damaged
}

test "a text with any digit changed is refused" {
  for at, byte in census_text.bytes {
    for digit in 0..10 {
      if not byte.is_digit() or byte.to_digit(10) == digit { continue }
      changed = "{census_text[..at]}{digit}{census_text[at + 1..]}"
      if at == "renyi ledger ".size {
        expect Ledger.restore(changed, "census") fails :unknown_version(found) and found == digit
      } else {
        expect Ledger.restore(changed, "census") fails :damaged
      }
    }
  }
}

fn restore_forged(from: Str, to: Str) -> Ledger {
  Ledger.restore(forged(census_text, from, to), "census")
}

test "a text that repeats a name is refused" {
  (from, to) = each((`"feb"`, "jan"), (`"mar"`, "jan"), (`"mar"`, "feb"))
  expect restore_forged(from, "\"{to}\"") fails :repeated_name(found) and found == to
  pending = census_text.lines()[7]
  expect restore_forged(pending, "{pending}\n{pending}") fails :repeated_name("mar")
}

test "a text whose releases are over its budget is refused, even by a last digit" {
  needed = renyi.epsilon(List.filled(3, training()), delta)
  expect restore_forged("budget 3", "budget {needed}") succeeds
  expect restore_forged("budget 3", "budget {needed.nextafter(0.0)}") fails :over_budget
  expect restore_forged(`3000 name "mar"`, "30000 name none") fails :over_budget
}

test "a text that has spent less than its entries cost, or more than it could, is refused" {
  saved = census()
  spent = "spent {saved.spent}"
  expect restore_forged(spent, "spent {saved.spent.nextafter(0.0)}") fails :spent_too_little
  expect restore_forged(spent, "spent 0") fails :spent_too_little
  expect restore_forged(spent, "spent {saved.plain_sum.nextafter(3.0)}") fails :spent_too_much
  expect Ledger.restore(
    forged(forged(census_text, spent, "spent 2.6"), "budget 3", "budget 2.5"),
    "census",
  ) fails :spent_too_much
}

type FewReleases = List<Release> where it.size <= 3

test "releases with any settings are restored or refused, and never panic" (
  releases: FewReleases,
  any_delta: renyi.Delta,
  budget: renyi.Epsilon,
) {
  set_time_limit(120s)
  lines = releases.map(r => "pending rate {r.rate} noise {r.noise} steps {r.steps} name none\n")
  text = forged(Ledger(budget, any_delta).save(), "spent 0\n", "spent 0\n{lines.join("")}")
  needed = renyi.epsilon(releases, any_delta)
  if needed <= budget {
    expect Ledger.restore(text).entries == releases and Ledger.restore(text).spent == needed
  } else {
    expect Ledger.restore(text) fails :over_budget
  }
}

test "a refusal says why" {
  expect "{BadRecord.other_ledger("north")}" == `the text is from the ledger named "north"`
  expect "{BadRecord.other_ledger(none)}" == "the text is from a ledger with no name"
  expect "{BadRecord.bad_release(6, :bad_steps)}"
    == "line 6 has an invalid release: a release must have at least one step"
  expect "{NotParked { name: "dec" }}" == `no job named "dec" is parked`
}
