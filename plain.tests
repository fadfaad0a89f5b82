// Slow, plain versions from the literature, which call nothing of the package's.

import math { tau }

// Returns ln E[ratio^order] for one step, by the binomial sum that's exact at a whole order.
pub fn log_moment(rate: F64, noise: F64, order: Int) -> F64 {
  // The logs of the terms of E[ratio^order] - 1. Those for k = 0 and k = 1 are zero.
  var terms = List<F64>(), log_choose = F64(order).ln()
  for k in 2..=order {
    log_choose += (F64(order - k + 1) / F64(k)).ln()
    log_missed = if k == order { 0.0 } else { F64(order - k) * (-rate).log1p() }
    exponent = F64(k * (k - 1)) / (2.0 * noise * noise)
    terms.push(
      log_choose + F64(k) * rate.ln() + log_missed + exponent + (-(-exponent).expm1()).ln()
    )
  }

  var top = -F64.infinity(), sum = 0.0
  for term in terms { top = max(top, term) }
  for term in terms { sum += (term - top).exp() }
  if top > 100.0 { top + sum.ln() } else { (top.exp() * sum).log1p() }
}

// Returns ln E[ratio^exponent] for one step, by summing over a fine, even grid of outputs. Rounding
// leaves it wrong by some 1e-15, so it's no use for a moment that small.
pub fn summed_log_moment(rate: F64, noise: F64, exponent: F64) -> F64 {
  spacing = 1.0 / 32.0
  reach = ((exponent.abs() / noise + 12.0) / spacing).to_int() else panic("it's far too wide")
  var terms = List<F64>()
  for i in -reach..=reach {
    x = F64(i) * spacing
    ratio = 1.0 - rate + rate * (x / noise - 0.5 / (noise * noise)).exp()
    terms.push(exponent * ratio.ln() - x * x / 2.0)
  }

  var top = -F64.infinity(), sum = 0.0
  for term in terms { top = max(top, term) }
  for term in terms { sum += (term - top).exp() }
  top + (sum * spacing / tau.sqrt()).ln()
}

pub fn is_close(actual: F64, expected: F64, relative_error: F64) -> Bool {
  actual.is_near(expected, expected.abs() * relative_error)
}

// Returns the epsilon that a divergence gives at one order, by Canonne, Kamath and Steinke.
pub fn epsilon_at(order: F64, divergence: F64, delta: F64) -> F64 {
  divergence + (-1.0 / order).log1p() - (delta.ln() + order.ln()) / (order - 1.0)
}
