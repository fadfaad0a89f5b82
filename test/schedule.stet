// Times recording noise schedules with the built package. Each step is a different release.

import renyi { Ledger, Release }

data Mismatch { found: Text, expected: Text }
data TooSlow { releases: Int, took: Duration }

fn schedule(size: Int) -> List<Release> {
  List.filled_by(size, at => Release(0.005, 2.0 - F64(at) / F64(size), 1))
}

fn record(edit ledger: Ledger, releases: [Release], limit: Duration) {
  start = Clock.monotonic()
  for release in releases {
    ledger.commit(ledger.reserve(release))
    took = Clock.monotonic() - start
    if took > limit { fail TooSlow { releases: releases.size, took } }
  }
}

fn check(found: Str, expected: Str) {
  if found != expected { fail Mismatch { found, expected } }
}

fn main() {
  var ledger = Ledger(3.0, 1e-5)
  // It should take about a second. The rest is room for a slow or busy machine.
  record(edit ledger, schedule(2000), limit: 15s)
  check(ledger.spent.to_fixed(6), "1.058444")
}
