// Times long lists that repeat a few releases, with the built package.

import random
import renyi { Ledger, Release }
import ./checks { Line, check, saved_text, timed }

fn step_by_step() {
  run = List.filled(1_000_000, Release(0.0001, 1.1, 1))
  epsilon = timed("epsilon", () => renyi.epsilon(run, 1e-5))
  check("epsilon", epsilon.to_fixed(6), "0.506884")
  sum = timed("the plain sum", () => renyi.plain_sum(run, 1e-5))
  check("the plain sum", sum.to_fixed(2), "339003.72")
}

// Gives every call that takes a list one that's drawn from a few releases, in no order. Their
// settings overlap, and the plain sum still has to be theirs to its last digit.
fn shuffled() {
  few = List.filled_by(27, at => Release(0.001 * F64(1 + at % 3), F64(1 + at / 3 % 3), 1 + at / 9))
  alone = few.map(release => renyi.epsilon([release], 1e-5))
  var rng = random.new(1), run = List<Release>(), sum = 0.0
  for _ in 0..200_000 {
    at = rng.below(few.size)
    run.push(few[at])
    sum += alone[at]
  }

  total = timed("a shuffled epsilon", () => renyi.epsilon(run, 1e-5))
  check("the plain sum", timed("a shuffled plain sum", () => renyi.plain_sum(run, 1e-5)), sum)
  _ = timed("a shuffled divergence", () => renyi.divergence(run, 2.0))
  for (line, is_named) in [(Line.entry, false), (Line.pending, false), (Line.pending, true)] {
    text = saved_text(run, line, is_named, total, budget: 1000.0)
    ledger = timed("restoring {line.name} lines", () => Ledger.restore(text))
    check("the restored plain sum", ledger.plain_sum, if is_named { 0.0 } else { sum })
    _ = timed("saving them", () => ledger.save())
  }
}

fn main() {
  shuffled()
  step_by_step()
}
