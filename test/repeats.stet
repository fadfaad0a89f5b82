// Times long lists that repeat a few releases, with the built package.

import codec
import random
import renyi { Ledger, Release }
import sha256

data Mismatch { found: Text, expected: Text }
data TooSlow { what: Text, took: Duration }

// Each call should take under a second. The rest is room for a slow or busy machine.
fn timed<T: Owned, E>(what: Str, work: fn() -> T fails E) -> T {
  start = Clock.monotonic()
  result = work()
  took = Clock.monotonic() - start
  Console.print("{what} took {took}")
  if took > 10s { fail TooSlow { what, took } }
  result
}

fn check(found: Str, expected: Str) {
  if found != expected { fail Mismatch { found, expected } }
}

fn step_by_step() {
  run = List.filled(1_000_000, Release(0.0001, 1.1, 1))
  check(timed("epsilon", () => renyi.epsilon(run, 1e-5)).to_fixed(6), "0.506884")
  check(timed("the plain sum", () => renyi.plain_sum(run, 1e-5)).to_fixed(2), "339003.72")
}

// Returns the text of a ledger that has each release on a line of this kind.
fn text_of(releases: [Release], kind: Str, is_named: Bool, spent: F64) -> Text {
  var text = "renyi ledger 1\nname none\nbudget 1000\ndelta 0.00001\nspent {spent}\n"
  for at, release in releases {
    name = if is_named { "\"job {at}\"" } else { "none" }
    text += "{kind} rate {release.rate} noise {release.noise} steps {release.steps} name {name}\n"
  }

  text + "sha256 {codec.hex(sha256.sha256(text))}\n"
}

// Gives every call that takes a list one that's drawn from a few releases, in no order. Their
// settings overlap, and the plain sum still has to be theirs to its last digit.
fn shuffled() {
  few = List.filled_by(27, at => Release(0.001 * F64(1 + at % 3), F64(1 + at / 3 % 3), 1 + at / 9))
  alone = few.map(release => renyi.epsilon([release], 1e-5))
  var rng = random.new(1), run = List<Release>(), sum = 0.0
  for _ in 0..200_000 {
    at = rng.below(few.size)
    run.push(few[at])
    sum += alone[at]
  }

  total = timed("a shuffled epsilon", () => renyi.epsilon(run, 1e-5))
  check("{timed("a shuffled plain sum", () => renyi.plain_sum(run, 1e-5))}", "{sum}")
  _ = timed("a shuffled divergence", () => renyi.divergence(run, 2.0))
  for (kind, is_named) in [("entry", false), ("pending", false), ("pending", true)] {
    text = text_of(run, kind, is_named, spent: if kind == "entry" { total } else { 0.0 })
    ledger = timed("restoring {kind} lines", () => Ledger.restore(text))
    check("{ledger.plain_sum}", "{if is_named { 0.0 } else { sum }}")
    _ = timed("saving them", () => ledger.save())
  }
}

fn main() {
  shuffled()
  step_by_step()
}
