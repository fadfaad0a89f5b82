// Restores texts of many different releases with the built package. Replaying them would take over
// half a minute.

import renyi { Ledger, Release }
import ./checks { Line, check, saved_text, timed }

fn main() {
  different = List.filled_by(1000, at => Release(0.01, 1.0 + F64(at) / 1000.0, 10))
  total = renyi.epsilon(different, 1e-5)
  for line in Line.all {
    for is_named in [true, false] {
      text = saved_text(different, line, is_named, total, budget: total)
      ledger = timed("restoring {line.name} lines", () => Ledger.restore(text))
      check("spent", ledger.spent, if line == :pending and is_named { 0.0 } else { total })
    }
  }
}
