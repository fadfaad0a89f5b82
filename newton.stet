// Finds the minimum of a function of one number, by Newton steps inside a shrinking bracket.

import extra/dual { Dual }

// A number with its first and second derivatives.
pub type Jet = Dual<Dual<F64, 1>, 1>

pub data Minimum { at: F64, value: F64, evaluations: Int }

// Halving alone closes any bracket of ours in about 60 steps, so this is only a backstop.
const max_evaluations = 200

pub fn variable(at: F64) -> Jet {
  [x] = Dual.variables(Dual.variables([at]))
  x
}

// Returns the lowest value seen, or infinity if none was finite. `f` has to fall and then rise
// between `from` and `to`, and may overflow only to the right of its minimum. It needn't be convex.
pub fn minimize(f: fn(Jet) -> Jet, from: F64, to: F64, start: F64) -> Minimum {
  // However badly the steps go, it never makes up a value that `f` didn't give.
  claim result.value == F64.infinity() or result.value == f(variable(result.at)).v.v

  var best = Minimum { at: start, value: F64.infinity(), evaluations: 0 }
  var low = from, high = to, at = start, stride = 1.0, last_move = F64.infinity()
  for _ in 0..max_evaluations {
    y = f(variable(at))
    (value, slope, curvature) = (y.v.v, y.v.d[0], y.d[0].d[0])
    best.evaluations += 1
    if value < best.value { best = Minimum { ..best, at, value } }
    if value.is_finite() and slope < 0.0 { low = at } else { high = at }
    if high - low <= 4.0 * F64.epsilon() * max(at.abs(), 1.0) { break }

    step = -slope / curvature
    is_convex = value.is_finite() and 0.0 < curvature < F64.infinity()
    if is_convex and (slope * step).abs() <= F64.epsilon() * value.abs() { break }

    // Where Newton's steps stop shrinking, head for the middle of the bracket. The stride keeps the
    // first of those moves short, since the minimum is seldom far from the start.
    if is_convex and low < at + step < high and step.abs() <= min(last_move.abs() / 2.0, stride) {
      last_move = step
    } else {
      last_move = min(max((low + high) / 2.0 - at, -stride), stride)
      stride *= 2.0
    }

    at += last_move
  }

  best
}
