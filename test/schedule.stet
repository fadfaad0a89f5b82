// Times recording lists of releases with the built package.

import renyi { Ledger, Release }

data Mismatch { found: Text, expected: Text }
data TooSlow { releases: Int, took: Duration }

fn schedule(size: Int) -> List<Release> {
  List.filled_by(size, at => Release(0.005, 2.0 - F64(at) / F64(size), 1))
}

// Recording a list should take about twice as long as asking what it would cost, on any machine.
// The rest is room for a busy one.
fn record(edit ledger: Ledger, releases: [Release]) {
  asked = Clock.monotonic()
  expected = renyi.epsilon(ledger.entries + releases, 1e-5)
  start = Clock.monotonic()
  limit = (start - asked) * 10 + 3s
  for release in releases {
    ledger.commit(ledger.reserve(release))
    took = Clock.monotonic() - start
    if took > limit { fail TooSlow { releases: releases.size, took } }
  }

  check("{ledger.spent}", "{expected}")
}

fn check(found: Str, expected: Str) {
  if found != expected { fail Mismatch { found, expected } }
}

fn main() {
  var ledger = Ledger(3.0, 1e-5)
  record(edit ledger, schedule(2000))
  check(ledger.spent.to_fixed(6), "1.058444")

  // These go into a ledger that's already long. One's rate changes, and the other only repeats.
  record(edit ledger, List.filled_by(1000, at => Release(0.001 + F64(at) * 1e-6, 1.5, 1)))
  record(edit ledger, List.filled(1_000_000, Release(0.0001, 1.1, 1)))
}
