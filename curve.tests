import random
import extra/dual
import ./plain { is_close }
import ./samples { spread }

// Each has a rate, a noise multiplier, an order and the divergence, from reference/values.py.
const reference_curves: List<(F64, F64, F64, F64)> = [
  (0.01, 1.1, 1.5, 9.55452857187483e-5),
  (0.01, 1.1, 7.3, 0.000523174930582304),
  (0.01, 1.1, 12.7, 0.260504150705374),
  (0.5, 0.5, 1.001, 0.664378882690595),
  (0.999999, 2.0, 3.5, 0.437499349365991),
  (1e-09, 0.8, 2.5, 4.71341649751558e-18),
  (1e-06, 0.2, 1.05, 1.43162680182781e-6),
  (1e-30, 0.085, 1.2, 7.80357754156312e-29),
  (0.2, 0.016, 1.0001, 421.835642489815),
  (0.2, 0.015, 1.0001, 485.208674014728),
  (0.004, 50.0, 900.5, 2.88631249454574e-6),
  (0.3, 10000.0, 100000.5, 4.5009677473417e-5),
]

test "the curve matches high-precision integration at fractional orders" {
  for (rate, noise, order, divergence) in reference_curves {
    expect is_close(log_moment(rate, noise, order - 1.0) / (order - 1.0), divergence, 1e-12)
  }
}

test "the curve matches the binomial sum at whole orders" {
  for rate in [1e-100, 1e-12, 1e-4, 0.01, 0.3, 0.9, 1.0 - 1e-12, 1.0] {
    for noise in [0.001, 0.015, 0.02, 0.1, 0.5, 1.0, 3.0, 40.0, 1e6] {
      for order in [2, 3, 5, 17, 64, 300] {
        expected = plain.log_moment(rate, noise, order)
        expect is_close(log_moment(rate, noise, F64(order - 1)), expected, 1e-11)
      }
    }
  }
}

// The other direction's moment is E[ratio^(1 - order)]. The package relies on its being no higher.
test "at any order the curve is one direction's divergence, and bounds the other's" (seed: u32) {
  var rng = random.new(seed)
  (rate, noise) = (min(spread(edit rng, -3.0, 0.3), 1.0), spread(edit rng, -0.5, 1.5))
  power = spread(edit rng, -2.0, 1.5)
  found = log_moment(rate, noise, power)
  rounding = 1e-13 + found * 1e-12
  expect found.is_near(plain.summed_log_moment(rate, noise, power + 1.0), rounding)
  expect plain.summed_log_moment(rate, noise, -power) <= found + rounding
}

// Most of this moment comes from outputs near 2 / noise, even at an order under 2. The terms after
// the leading one are smaller by some rate * exp(2 / noise²).
test "at a tiny rate the curve is the leading term of its series" {
  (rate, noise, order) = (1e-150, each(0.082, 0.135, 1.0), each(1.01, 1.5, 2.0))
  leading = order * (order - 1.0) / 2.0 * rate * rate * (1.0 / (noise * noise)).expm1()
  expect is_close(log_moment(rate, noise, order - 1.0), leading, 1e-11)
}

// With so little noise, the sampled record's own term is all that shows beside 1.
test "a rate near the smallest float still counts when the noise is low" {
  (rate, noise, order) = (1e-300, 0.01, each(1.13, 1.14, 1.15))
  sampled = order * rate.ln() + order * (order - 1.0) / (2.0 * noise * noise)
  expect is_close(log_moment(rate, noise, order - 1.0), sampled.exp().log1p(), 1e-11)
}

// The curve turns from nearly 0 to steep within a few orders, when a peak at x = 368 takes over.
test "a distant peak is found as soon as it matters" {
  for order in 7360..7375 {
    expected = plain.log_moment(1e-4, 20.0, order)
    expect is_close(log_moment(1e-4, 20.0, F64(order - 1)), expected, 1e-9)
  }

  expect log_moment(1e-4, 20.0, 7359.0) < 1e-3 and log_moment(1e-4, 20.0, 7373.0) > 10.0
}

test "where floats can't resolve the integrand, the curve errs on the high side" {
  // The moment is at least its term for a record that's sampled every time.
  order = each(1e7, 1e30, 1e152)
  unsampled = order * (order - 1.0) / 2.0
  expect unsampled + order * 0.01.ln() <= log_moment(0.01, 1.0, order - 1.0) <= unsampled
}

test "dual numbers give the curve's slope and curvature" {
  (rate, noise, power) =
    each((0.01, 1.1, 6.3), (0.01, 1.1, 11.7), (0.2, 0.01, 1e-3), (1.0, 2.0, 3.0))
  gap = power * 1e-4
  below = log_moment(rate, noise, power - gap)
  at = log_moment(rate, noise, power)
  above = log_moment(rate, noise, power + gap)
  slope = dual.derivative(p => log_moment(rate, noise, p), power)
  curvature = dual.derivative(p => dual.derivative(q => log_moment(rate, noise, q), p), power)
  expect is_close(slope, (above - below) / (2.0 * gap), 1e-5)
  expect is_close(curvature, (above - 2.0 * at + below) / (gap * gap), 1e-4)
}

test "a moment that overflows is infinite, and not a NaN" {
  expect log_moment(3e-250, 0.013, 5.5e305) == F64.infinity()
  for rate in [5e-324, 1e-250, 0.5, 1.0] {
    for noise in [5e-324, 0.013, 1.0, 1e100] {
      expect log_moment(rate, noise, F64.max_value()) == F64.infinity()
    }
  }
}
