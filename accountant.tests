import random
import ./loss { Direction, Step }
import ./plain { is_close }
import ./samples { some_releases, spread }

// Each has the releases, a delta, and the epsilon and order from reference/values.py.
const reference_epsilons: List<(List<(F64, F64, Int)>, Delta, F64, F64)> = [
  ([(256.0 / 60000.0, 1.1, 14063)], 1e-5, 2.59664191485652, 8.121592),
  ([(0.01, 4.0, 10000)], 1e-5, 1.0353840019441, 17.21988),
  ([(1.0, 1.0, 1)], 1e-5, 4.72838698494331, 5.43185),
  ([(1e-4, 2.0, 1)], 1e-9, 0.210778670353256, 74.28413),
  ([(0.5, 0.3, 100)], 0.01, 329.941182785142, 1.078005),
  ([(1e-9, 1.0, 1_000_000_000_000_000_000)], 1e-12, 10.100765007796, 6.476023),
  ([(0.01, 1.1, 1000), (1.0, 20.0, 5), (0.001, 0.7, 300)], 1e-6, 2.48688434969053, 6.747858),
]

test "epsilon and its order match a high-precision search" {
  for (settings, delta, expected, order) in reference_epsilons {
    releases = settings.map(((rate, noise, steps)) => Release(rate, noise, steps))
    expect is_close(epsilon(releases, delta), expected, 1e-12)
    found = search(releases, delta)
    expect is_close(found.at.exp() + 1.0, order, 1e-6) and found.evaluations <= 25
  }
}

test "no releases cost nothing" {
  expect epsilon([], 1e-5) == 0.0 and plain_sum([], 1e-5) == 0.0 and divergence([], 2.0) == 0.0
}

test "curves compose by addition" {
  (a, b) = (Release(0.01, 1.1, 700), Release(1.0, 2.0, 3))
  expect divergence([b], 4.0) == 3.0 * 4.0 / (2.0 * 2.0 * 2.0)
  expect is_close(divergence([a, b, a], 4.0), 2.0 * divergence([a], 4.0) + 1.5, 1e-15)
}

test "steps add past the largest Int" {
  most = Release(1.0, 1.0, Int.max_value())
  expect divergence([most, most, most], 2.0) == 3.0 * F64(Int.max_value())
}

test "no whole order beats the search, by the plain formulas" (seed: u32) {
  var rng = random.new(seed)
  releases = some_releases(edit rng)
  delta = spread(edit rng, -12.0, -3.0)
  found = tightest(releases, delta)
  for order in [2, 3, 4, 6, 8, 12, 16, 24, 32, 64, 128, 256] {
    var total = 0.0
    for r in releases {
      total += F64(r.steps) * plain.log_moment(r.rate, r.noise, order)
    }

    expect found <= plain.epsilon_at(F64(order), total / F64(order - 1), delta) * (1.0 + 1e-10)
  }
}

fn formula_at(releases: [Release], delta: Delta, order: F64) -> F64 {
  total = divergence(releases, order)
  max(plain.epsilon_at(order, total, delta), total)
}

fn expect_minimum_of_formula(releases: [Release], delta: Delta) {
  found = search(releases, delta)
  expect found.evaluations < 100
  for offset in [0.0, -1.0, -0.01, -1e-5, 1e-5, 0.01, 1.0] {
    there = formula_at(releases, delta, 1.0 + (found.at + offset).exp())
    expect found.value <= there * (1.0 + 1e-6) + 1e-15
  }

  // Adding 1 may round the order down, and the formula can be steep just below its minimum.
  order = 1.0 + found.at.exp()
  above = order.nextafter(F64.infinity())
  there = min(formula_at(releases, delta, order), formula_at(releases, delta, above))
  expect found.value >= there * (1.0 - 1e-6) - 1e-15
}

test "epsilon is the formula's value at one order, and no nearby order gives less" (seed: u32) {
  var rng = random.new(seed)
  releases = some_releases(edit rng)
  expect_minimum_of_formula(releases, spread(edit rng, -12.0, -0.01))
}

test "a minimum at the corner where the conversion's cost reaches zero" {
  release = Release(0.00048029200427219886, 184.53040787921765, 885)
  expect_minimum_of_formula([release], 0.9729488848451331)
}

// `epsilon` takes the lower of two numbers, which would hide a search that's wrong.
test "the search itself stays under the plain sum, and rises with each release" (seed: u32) {
  var rng = random.new(seed)
  releases = some_releases(edit rng)
  delta = spread(edit rng, -12.0, -0.01)
  found = tightest(releases, delta)
  expect found <= plain_sum(releases, delta) * (1.0 + 1e-12)
  expect found >= tightest(releases[1..], delta) * (1.0 - 1e-12)
}

test "the guarantee is true of a single step, in both directions" (seed: u32) {
  var rng = random.new(seed)
  (rate, noise) = (min(spread(edit rng, -7.0, 0.5), 1.0), spread(edit rng, -1.0, 3.0))
  delta = spread(edit rng, -12.0, -0.01)
  told = epsilon([Release(rate, noise, 1)], delta)
  for direction in Direction.all {
    expect Step { rate, noise, direction }.true_delta(told) <= delta
  }
}

// Each of these alone has a true epsilon of 0. A plain sum of zeros would be a false guarantee.
test "releases that are each too small to count still add up" {
  releases = List.filled(100, Release(1.0, 100.0, 1))
  one = Step { rate: 1.0, noise: 100.0, direction: :removing }
  together = Step { ..one, noise: 10.0 }
  expect one.true_delta(0.0) < 0.01 and together.true_delta(0.0) > 0.01
  expect together.true_delta(epsilon(releases, 0.01)) <= 0.01
  expect epsilon(releases, 0.01) == tightest(releases, 0.01)
}

// A reservation is checked with all that's pending, and then any part of that may be committed, in
// any order. `commit` caps `spent` at the budget, which would hide a part that cost more.
test "no part of a list costs more than the whole, in any order" (seed: u32) {
  var rng = random.new(seed)
  whole = some_releases(edit rng) + some_releases(edit rng)
  delta = spread(edit rng, -12.0, -0.01)
  var shuffled = copy whole
  rng.shuffle(edit shuffled)
  limit = epsilon(whole, delta) * (1.0 + 1e-12)
  for size in 1..=shuffled.size { expect tightest(shuffled[..size], delta) <= limit }
}

// A budget is compared to the last digit, and jobs finish in any order, so this allows no rounding.
test "the same steps cost exactly the same, however they're ordered or split up" (seed: u32) {
  var rng = random.new(seed), pieces = List<Release>()
  whole = some_releases(edit rng) + some_releases(edit rng)
  for r in whole {
    first = rng.below(r.steps)
    if first > 0 { pieces.push(Release(r.rate, r.noise, first)) }
    pieces.push(Release(r.rate, r.noise, r.steps - first))
  }

  rng.shuffle(edit pieces)
  (order, delta) = (1.0 + spread(edit rng, -2.0, 3.0), spread(edit rng, -12.0, -0.01))
  expect divergence(pieces, order) == divergence(whole, order)
  expect tightest(pieces, delta) == tightest(whole, delta)
}

// Mechanisms that tie on one setting have to be put in order by the other.
test "releases that share a rate or a noise multiplier cost the same in any order" (seed: u32) {
  var rng = random.new(seed), releases = List<Release>()
  for rate in [0.01, 0.02, 0.03] {
    for noise in [1.0, 1.5, 2.0] { releases.push(Release(rate, noise, 1 + rng.below(1000))) }
  }

  expected = tightest(releases, 1e-5)
  rng.shuffle(edit releases)
  expect tightest(releases, 1e-5) == expected
}

// The other tests that draw releases keep to the settings that people use.
test "even for wild settings, no order across the whole range beats the search" (seed: u32) {
  var rng = random.new(seed), releases = List<Release>()
  for _ in 0..=rng.below(2) {
    rate = min(spread(edit rng, if rng.below(2) == 0 { -20.0 } else { -323.0 }, 0.5), 1.0)
    steps = spread(edit rng, 0.0, 18.9).to_int() else panic("it's under 2^63")
    releases.push(Release(rate, spread(edit rng, -3.0, 12.0), steps))
  }

  delta = spread(edit rng, -100.0, -0.01)
  found = tightest(releases, delta)
  expect found >= 0.0
  for log_power in -30..=90 by 5 {
    order = 1.0 + F64(log_power).exp()
    total = divergence(releases, order)
    expect found <= max(plain.epsilon_at(order, total, delta), total) * (1.0 + 1e-10)
  }
}

// The search goes by slopes, which can underflow or overflow where the formula itself doesn't.
test "wherever in the range of floats the best order is, no nearby order gives less" (seed: u32) {
  var rng = random.new(seed)
  scale = spread(edit rng, 0.0, 280.0)
  releases = some_releases(edit rng).map(r => Release(r.rate, r.noise * scale, r.steps))
  delta = spread(edit rng, -20.0, -12.0) / scale
  found = search(releases, delta)
  for offset in [-1.0, -0.01, -1e-4, 1e-4, 0.01, 1.0] {
    there = formula_at(releases, delta, 1.0 + (found.at + offset).exp())
    expect found.value <= there * (1.0 + 1e-10)
  }
}

test "every extreme gives an epsilon that falls with more noise" {
  rate = each(5e-324, 1e-150, 1e-8, 0.5, 1.0 - 1e-16, 1.0)
  delta = each(5e-324, 1e-30, 1e-5, 1.0 - 1e-16)
  steps = each(1, Int.max_value())
  var previous = F64.infinity()
  for noise in [5e-324, 1e-150, 1e-7, 0.01, 0.1, 1.0, 1e4, 1e12, 1e150, F64.max_value()] {
    found = search([Release(rate, noise, steps)], delta)
    expect 0.0 <= found.value <= previous and found.evaluations < 100
    expect found.value.is_finite() or noise <= 1e-150
    previous = found.value
  }
}
