// What the scripts in this folder share. README.md says what goes here and what goes in tests/.

import codec
import renyi { Release }
import sha256

data Mismatch { what: Text, found: Text, expected: Text }
data TooSlow { what: Text, took: Duration }

pub fn check<T: Equal + Shown>(what: Str, found: T, expected: T) {
  if found != expected {
    fail Mismatch { what, found: "{found}", expected: "{expected}" }
  }
}

// The default limit is for work that should take under a second. The rest is room for a slow or
// busy machine.
pub fn timed<T: Owned, E>(what: Str, work: fn() -> T fails E, limit: Duration = 10s) -> T {
  start = Clock.monotonic()
  result = work()
  took = Clock.monotonic() - start
  Console.print("{what} took {took}")
  if took > limit { fail TooSlow { what, took } }
  result
}

// The kinds of line that a saved text can have for a job.
pub type Line = entry | pending

// Returns the text of a ledger that has each release on such a line, with a job's name or with
// none. Entries have spent `total`. It's written here because filling a ledger one by one would be
// slow.
pub fn saved_text(
  releases: [Release],
  line: Line,
  is_named: Bool,
  total: F64,
  budget: F64,
) -> Text {
  spent = if line == :entry { total } else { 0.0 }
  var text = "renyi ledger 1\nname none\nbudget {budget}\ndelta 0.00001\nspent {spent}\n"
  for at, release in releases {
    name = if is_named { "\"job {at}\"" } else { "none" }
    text += "{line.name} rate {release.rate} noise {release.noise} steps {release.steps} name {name}\n"
  }

  text + "sha256 {codec.hex(sha256.sha256(text))}\n"
}
