// Works out the true delta of a mechanism from its privacy loss, with no Rényi divergence. It calls
// nothing of the package's.
//
// One step's output is a standard normal without the record. With it, the output is shifted by
// 1 / noise with probability `rate`. The loss is the log of the ratio of those two densities.

import ./plain { is_close }

// A guarantee has to hold whichever dataset is the real one.
pub type Direction = removing | adding

fn normal_between(from: F64, to: F64) -> F64 {
  if to < 0.0 { return normal_between(-to, -from) }  // erfc keeps the digits of an upper tail.
  ((from / 2.0.sqrt()).erfc() - (to / 2.0.sqrt()).erfc()) / 2.0
}

pub data Step { rate: F64, noise: F64, direction: Direction }

// Returns the output that's exp(loss) times as likely with the record as without.
fn Step.output_at(self, loss: F64) -> F64 {
  if @rate == 1.0 { return @noise * loss + 0.5 / @noise }
  excess = loss.expm1() + @rate
  if excess <= 0.0 { return -F64.infinity() }
  @noise * (excess / @rate).ln() + 0.5 / @noise
}

// Returns the chance of a loss in this range on the real dataset, and then on its neighbor.
fn Step.chances(self, from: F64, to: F64) -> (F64, F64) {
  (low, high) = match @direction {
    :removing => (@output_at(from), @output_at(to))
    :adding => (@output_at(-to), @output_at(-from))
  }

  absent = normal_between(low, high)
  present = (1.0 - @rate) * absent + @rate * normal_between(low - 1.0 / @noise, high - 1.0 / @noise)
  match @direction {
    :removing => (present, absent)
    :adding => (absent, present)
  }
}

// Returns the least delta at which one step has this epsilon.
pub fn Step.true_delta(self, epsilon: F64) -> F64 {
  (real, neighbor) = @chances(epsilon, F64.infinity())
  real - epsilon.exp() * neighbor
}

// A loss of (first + i) * spacing has the chance chances[i]. What was too unlikely to keep is
// `dropped`, and counts as an infinite loss.
data Losses { first: Int = 0, chances: List<F64> = [1.0], dropped: F64 = 0.0 }

const negligible = 1e-18

// Each range's chance is split between its two ends, so that both datasets keep their totals. That
// can only raise delta, at every epsilon and after any composition (Doroshenko and others, 2022).
fn Step.on_grid(self, spacing: F64) -> Losses {
  var first = -1, last = 1
  while @chances(-F64.infinity(), F64(first) * spacing).0 > negligible { first *= 2 }
  while @chances(F64(last) * spacing, F64.infinity()).0 > negligible { last *= 2 }

  var chances = List.filled(last - first + 1, 0.0)
  for i in first..last {
    from = F64(i) * spacing
    (real, neighbor) = @chances(from, F64(i + 1) * spacing)
    upper = (real - neighbor * from.exp()) / -(-spacing).expm1()
    chances[i - first] += real - upper
    chances[i - first + 1] += upper
  }

  Losses { first, chances, dropped: 2.0 * negligible }.trimmed()
}

fn Losses.trimmed(self) -> Losses {
  var from = 0, to = @chances.size
  while @chances[from] < negligible { from += 1 }
  while @chances[to - 1] < negligible { to -= 1 }
  dropped = @dropped + F64(@chances.size - (to - from)) * negligible
  Losses { first: @first + from, chances: copy @chances[from..to], dropped }
}

// Independent losses add, so their chances are convolved.
fn Losses.plus(self, other: Losses) -> Losses {
  var chances = List.filled(@chances.size + other.chances.size - 1, 0.0)
  for i, ours in @chances {
    for j, theirs in other.chances { chances[i + j] += ours * theirs }
  }

  Losses { first: @first + other.first, chances, dropped: @dropped + other.dropped }.trimmed()
}

fn Losses.times(self, count: Int) -> Losses {
  if count == 1 { return self }
  half = @times(count / 2)
  if count % 2 == 0 { half.plus(half) } else { half.plus(half).plus(self) }
}

// Returns an upper bound on the true delta.
fn Losses.delta_at(self, epsilon: F64, spacing: F64) -> F64 {
  var delta = @dropped
  for i, chance in @chances {
    loss = F64(@first + i) * spacing
    if loss > epsilon { delta -= chance * (epsilon - loss).expm1() }
  }

  delta
}

// Returns true only if the steps, each run so many times, are (epsilon, delta)-private together.
// Any grid gives an upper bound, so it tries the cheap ones first. False means that even a grid of
// over 4,000 points couldn't show it.
pub fn is_private(runs: [(Step, Int)], epsilon: F64, delta: F64) -> Bool {
  var spacing = 1.0
  loop {
    var total = Losses {}
    for (step, count) in runs { total = total.plus(step.on_grid(spacing).times(count)) }

    if total.delta_at(epsilon, spacing) <= delta { return true }
    if total.chances.size > 4000 { return false }
    spacing /= 2.0
  }
}

test "one step's true delta matches high-precision integration, in both directions" {
  // These are from reference/values.py.
  expect is_close(
    Step { rate: 0.3, noise: 0.8, direction: :removing }.true_delta(0.2),
    0.097227047918558,
    1e-12,
  )
  expect is_close(
    Step { rate: 0.3, noise: 0.8, direction: :adding }.true_delta(0.2),
    0.0343120114279229,
    1e-12,
  )
}

// Epsilon is on the grid here, where splitting loses nothing.
test "the bound is exact for one step" {
  step = Step { rate: each(0.3, 1.0), noise: each(0.8, 3.0), direction: each(Direction.all) }
  expect is_close(step.on_grid(0.125).delta_at(0.25, 0.125), step.true_delta(0.25), 1e-9)
}

// Unsampled steps add up to one Gaussian, whose 1 / noise² is the sum of theirs.
test "composed releases pass just above their true delta, and not just below it" {
  whole = Step { rate: 1.0, noise: 1.0, direction: each(Direction.all) }
  runs = [(Step { ..whole, noise: 10.0 }, 75), (Step { ..whole, noise: 2.0 }, 1)]
  expect is_private(runs, 4.0, whole.true_delta(4.0) * 1.01)
  expect not is_private(runs, 4.0, whole.true_delta(4.0) * 0.9999)
}
