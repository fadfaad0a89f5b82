// The Rényi curve of one step of a subsampled Gaussian mechanism, at any real order.
//
// Measured in standard deviations of the noise, one record shifts the output by 1 / noise when
// it's sampled. So the likelihood ratio at the output x is
//
//     ratio(x) = 1 - rate + rate * exp(shift * (x - shift / 2))
//
// and the divergence is ln E[ratio(x)^order] / (order - 1), for a standard normal x. That covers
// both adding and removing a record (Mironov, Talwar and Zhang, 2019).
//
// An order is passed as its `power`, which is order - 1, so that orders near 1 keep their digits.

import math { tau }
import extra/dual { Elementary }

// Past this shift, the outputs with and without the record overlap by less than rounding shows.
const separating_shift = 64.0

// The integrand is negligible this far beyond its outermost peaks.
const tail = 12.0

// A term that's under exp(-cutoff) of a sum is lost in rounding, so it can be left out.
const cutoff = 40.0

// exp of anything under this is zero.
const log_underflow = -750.0

// Cells are halved down to this width, and then summed.
const summed_width = 4.0

// Returns ln E[ratio^order], which is `power` times the divergence. A step count multiplies it, so
// it has to be accurate relative to its size, however small that is.
pub fn log_moment<T: Elementary>(rate: F64, noise: F64, power: T) -> T {
  shift = 1.0 / noise
  unsampled = (power * shift) * ((power + 1.0) * shift) * 0.5
  if rate == 1.0 { return unsampled }
  if shift > separating_shift {
    // `power` is factored out, or two overflows of opposite signs would make a NaN.
    present = power * ((power + 1.0) * shift * shift * 0.5 + rate.ln())
    return log_mixture(rate, power * (-rate).log1p(), present)
  }

  // The second is an upper bound, by convexity, so it never understates the loss.
  integrate(Step { rate, shift }, power) else log_mixture(rate, power * 0.0, unsampled)
}

// Returns ln((1 - rate) * exp(absent) + rate * exp(present)), for an `absent` of at most 0.
fn log_mixture<T: Elementary>(rate: F64, absent: T, present: T) -> T {
  weighted = present + rate.ln()
  if weighted.real() > cutoff { return weighted }
  rise = if present.real() < 700.0 { present.expm1() * rate } else { weighted.exp() - rate }
  (rise + absent.expm1() * (1.0 - rate)).log1p()
}

type Step { rate: F64, shift: F64 }

fn Step.log_ratio(self, x: F64) -> F64 { log_mixture(@rate, 0.0, @shift * (x - @shift / 2.0)) }

// A range of outputs, and a bound on the log of the integrand there.
type Cell { start: F64, width: F64, ceiling: F64 }

// The second derivative of `envelope` is at least -1, so it can't rise more than width² / 8 above
// the higher of its ends.
fn Step.cell(self, order: F64, start: F64, width: F64) -> Cell {
  ends = max(@envelope(order, start), @envelope(order, start + width))
  Cell { start, width, ceiling: ends + width * width / 8.0 }
}

fn Step.envelope(self, order: F64, x: F64) -> F64 { order * max(@log_ratio(x), 0.0) - x * x / 2.0 }

fn is_higher(a: Cell, b: Cell) -> Bool { a.ceiling > b.ceiling }

// Returns ln E[ratio^order] by the trapezoid rule, or none if the integrand matters at outputs too
// large for a float to resolve it. The integrand has a peak near 0 and may have another as far off
// as order * shift, so the cells are taken highest first, and the gap between is never visited.
fn integrate<T: Elementary>(step: Step, power: T) -> T? {
  order = power.real() + 1.0
  span = max(order, 2.0) * step.shift + 2.0 * tail
  if span > 1e150 { return none }  // Its square would overflow.

  // The width is a power of two, so that every cell's points lie on one even grid.
  var cells = Heap<Cell>()
  cells.push(step.cell(order, -tail, span.log2().ceil().exp2()), is_higher)

  // The sum so far of E[ratio^order] - 1, divided by exp(scale) if it could overflow.
  var sum = power * 0.0, scale = 0.0
  while cells.pop(is_higher) is some(cell) {
    if cell.ceiling - scale < max(sum.real().ln() - cutoff, log_underflow) { break }
    if cell.width <= summed_width {
      // Only the first cell can set the scale, since no later one is much higher.
      if sum.real() == 0.0 and cell.ceiling > 100.0 { scale = cell.ceiling }
      sum += sum_cell(step, power, cell, scale)
    } else if cell.width < cell.start * 1e-6 {
      return none
    } else {
      half = cell.width / 2.0
      cells.push(step.cell(order, cell.start, half), is_higher)
      cells.push(step.cell(order, cell.start + half, half), is_higher)
    }
  }

  // Beside exp(100), the 1 that was left out is lost in rounding.
  if scale == 0.0 { sum.log1p() } else { sum.ln() + scale }
}

// The ratio has a complex zero pi / shift from the real line. A spacing of 0.4 / shift keeps the
// trapezoid rule's error from that under exp(-44).
fn sum_cell<T: Elementary>(step: Step, power: T, cell: Cell, scale: F64) -> T {
  count = (cell.width * max(step.shift, 1.0) / 0.4).ceil().to_int() else panic("a cell is narrow")
  spacing = cell.width / F64(count)
  var sum = power * 0.0
  for i in 0..count {
    sum += integrand(step, power, cell.start + F64(i) * spacing, scale)
  }

  sum * (spacing / tau.sqrt())
}

// Returns (ratio^order - 1 - order * (ratio - 1)) * exp(-x² / 2 - scale). The ratio's mean is 1, so
// the last term doesn't change the integral. It makes every point's share positive, so that nothing
// cancels when the ratio is close to 1.
fn integrand<T: Elementary>(step: Step, power: T, x: F64, scale: F64) -> T {
  log_ratio = step.log_ratio(x)
  log_weight = log_ratio - x * x / 2.0 - scale
  tilt = power * log_ratio
  if tilt.real() > 1.0 {
    return (tilt + log_weight).exp() + (power * (-log_ratio).expm1() - 1.0) * log_weight.exp()
  }

  (above_tangent(tilt) + power * above_tangent(-log_ratio)) * log_weight.exp()
}

// Returns exp(t) - 1 - t, by its series where the subtraction would lose digits.
fn above_tangent<T: Elementary>(t: T) -> T {
  if t.real().abs() > 0.01 { return t.expm1() - t }
  t * t * (t * (t * (t * (t / 720.0 + 1.0 / 120.0) + 1.0 / 24.0) + 1.0 / 6.0) + 0.5)
}
