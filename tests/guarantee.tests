// Holds what a user is told about composed releases against their true privacy loss.

import random
import renyi { Ledger, Release }
import ../loss { Direction, Step }
import ../samples { spread }

fn is_private(releases: [Release], epsilon: F64, delta: F64) -> Bool {
  Direction.all.all(direction => {
    runs = releases.map(r => (Step { rate: r.rate, noise: r.noise, direction }, r.steps))
    loss.is_private(runs, epsilon, delta)
  })
}

fn ledger_of(releases: [Release], delta: renyi.Delta) -> Ledger {
  var ledger = Ledger(F64.infinity(), delta)
  for release in releases { ledger.commit(ledger.reserve(release)) }

  ledger
}

// The second expect shows that the first would notice an epsilon that was a quarter too low.
test "the guarantee is true of real training runs, and not by much" {
  set_time_limit(120s)
  releases: List<Release> = each(
    [Release(256.0 / 60000.0, 1.1, 14063)],
    List.filled(4, Release(0.005, 1.1, 3000)),
    [Release(0.01, 4.0, 10_000), Release(1.0, 20.0, 5), Release(0.1, 2.0, 30)],
    [Release(0.5, 0.6, 40)],
  )

  spent = ledger_of(releases, 1e-5).spent
  expect is_private(releases, spent, 1e-5)
  expect not is_private(releases, spent * 0.75, 1e-5)
}

// More steps need a finer grid, which is slow, so the long runs are in the test above.
test "the guarantee is true of any mix of releases" (seed: u32) {
  set_time_limit(120s)
  var rng = random.new(seed), releases = List<Release>()
  for _ in 0..2 + rng.below(3) {
    rate = min(spread(edit rng, -4.0, 0.5), 1.0)
    steps = spread(edit rng, 0.0, 2.5).to_int() else panic("at most 316")
    releases.push(Release(rate, spread(edit rng, -0.4, 2.0), steps))
  }

  delta = spread(edit rng, -10.0, -0.3)
  told = min(ledger_of(releases, delta).spent, renyi.epsilon(releases, delta))
  expect is_private(releases, told, delta)
}
