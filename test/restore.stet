// Restores long texts with the built package. They're written here, since filling a ledger with
// this many different releases takes over half a minute. So would replaying them.

import codec
import renyi { Ledger, Release }
import sha256

data Mismatch { spent: F64, expected: F64 }
data TooSlow { took: Duration }

// Each release is on a line of this kind, with a job's name or with none.
fn restore(kind: Str, is_named: Bool, releases: [Release]) {
  total = renyi.epsilon(releases, 1e-5)
  var text = "renyi ledger 1\nname none\nbudget {total}\ndelta 0.00001\n"
  text += "spent {if kind == "entry" { total } else { 0.0 }}\n"
  for at, release in releases {
    name = if is_named { "\"job {at}\"" } else { "none" }
    text += "{kind} rate {release.rate} noise {release.noise} steps {release.steps} name {name}\n"
  }

  text += "sha256 {codec.hex(sha256.sha256(text))}\n"
  start = Clock.monotonic()
  ledger = Ledger.restore(text)
  took = Clock.monotonic() - start
  Console.print("{releases.size} {kind} lines took {took}")

  expected = if kind == "pending" and is_named { 0.0 } else { total }
  if ledger.spent != expected { fail Mismatch { spent: ledger.spent, expected } }

  // It should take under a second. The rest is room for a slow or busy machine.
  if took > 10s { fail TooSlow { took } }
}

fn main() {
  different = List.filled_by(1000, at => Release(0.01, 1.0 + F64(at) / 1000.0, 10))
  for kind in ["entry", "pending"] {
    for is_named in [true, false] { restore(kind, is_named, different) }
  }
}
