import renyi { Ledger, Release }
import ./helpers { delta, record_as, reserved, training }

// The digest is from `head -n -1 | sha256sum`.
const census_text = """
  renyi ledger 1
  name "census"
  budget 3
  delta 0.00001
  spent 1.9635698215303248
  entry rate 0.005 noise 1.1 steps 3000 name "jan"
  entry rate 0.005 noise 1.1 steps 3000 name "feb"
  pending rate 0.005 noise 1.1 steps 3000 name "mar"
  sha256 bb2440d179e11954e4663bad8716dc5e1b070164d6c52bc95f95ebed768e2147

  """

fn census() -> Ledger {
  var ledger = Ledger(3.0, delta, name: "census")
  record_as(edit ledger, "jan", training())
  record_as(edit ledger, "feb", training())
  ledger.park(reserved(edit ledger, "mar"))
  ledger
}

test "the text has a version, and a line for each entry and pending release" {
  expect census().save() == census_text
}

test "a name can't be taken for no name, or for a line of its own" {
  var ledger = Ledger(3.0, delta)
  record_as(edit ledger, "none", training())
  record_as(edit ledger, "a\"\nentry", training())
  unnamed = reserved(edit ledger, none, Release(1.0, 20.0, 1))
  text = ledger.save()
  ledger.cancel(take unnamed)
  expect text.lines()[1] == "name none"
  expect text.lines()[5..8] == [
    `entry rate 0.005 noise 1.1 steps 3000 name "none"`,
    `entry rate 0.005 noise 1.1 steps 3000 name "a\"\nentry"`,
    "pending rate 1 noise 20 steps 1 name none",
  ]
}
