// Fills long ledgers with the built package, and compares each with the same steps taken at once.

import renyi { Ledger, Release }
import ./checks { check }

fn release_of(kind: Int, steps: Int) -> Release { Release(0.01, 1.0 + F64(kind) / 100.0, steps) }

// Each job reserves `planned` steps, and runs 10.
fn fill(kinds: Int, rounds: Int, planned: Int = 10) {
  var ledger = Ledger(100.0, 1e-5), merged = List<Release>()
  for kind in 0..kinds {
    for _ in 0..rounds {
      job = ledger.reserve(release_of(kind, planned))
      if planned == 10 {
        ledger.commit(take job)
      } else {
        match ledger.commit_steps(take job, 10) {
          :committed => {}
          :refused(_job, reason) => panic("{reason}")
        }
      }
    }

    merged.push(release_of(kind, 10 * rounds))
  }

  check("spent", ledger.spent, renyi.epsilon(merged, 1e-5))
  Console.print("{ledger.entries.size} releases of {kinds} kinds cost {ledger.spent}")
}

fn main() {
  fill(kinds: 3, rounds: 2000)
  fill(kinds: 150, rounds: 1)
  for planned in [5, 20] { fill(kinds: 3, rounds: 500, planned) }
}
