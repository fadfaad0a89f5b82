// Times long lists that repeat a few releases, with the built package.

import renyi { Release }

data Mismatch { found: Text, expected: Text }
data TooSlow { what: Text, took: Duration }

// Each call should take under a second. The rest is room for a slow or busy machine.
fn timed<T: Owned, E>(what: Str, work: fn() -> T fails E) -> T {
  start = Clock.monotonic()
  result = work()
  took = Clock.monotonic() - start
  Console.print("{what} took {took}")
  if took > 10s { fail TooSlow { what, took } }
  result
}

fn check(found: Str, expected: Str) {
  if found != expected { fail Mismatch { found, expected } }
}

fn step_by_step() {
  run = List.filled(1_000_000, Release(0.0001, 1.1, 1))
  check(timed("epsilon", () => renyi.epsilon(run, 1e-5)).to_fixed(6), "0.506884")
  check(timed("the plain sum", () => renyi.plain_sum(run, 1e-5)).to_fixed(2), "339003.72")
}

fn main() { step_by_step() }
