// Checks the numbers that the public functions return, against values from outside the package.

import random
import ./plain { is_close }
import ./samples { some_releases, spread }

test "the divergence matches a high-precision value at a fractional order" {
  // One step's is from reference/values.py.
  expect is_close(divergence([Release(0.01, 1.1, 1000)], 7.3), 1000.0 * 0.000523174930582304, 1e-12)
}

test "the divergence is the sum of every step's, by the binomial formula" (seed: u32) {
  var rng = random.new(seed)
  releases = some_releases(edit rng)
  for order in [2, 3, 8, 40] {
    var total = 0.0
    for r in releases {
      total += F64(r.steps) * plain.log_moment(r.rate, r.noise, order)
    }

    expect is_close(divergence(releases, F64(order)), total / F64(order - 1), 1e-11)
  }
}

test "releases that share only a rate, or only a noise multiplier, each keep their own curve" {
  (first, second) = (Release(0.01, 1.1, 700), Release(each(0.01, 0.02), each(1.1, 2.0), 300))
  apart = divergence([first], 4.5) + divergence([second], 4.5)
  expect is_close(divergence([first, second], 4.5), apart, 1e-15)
}

test "epsilon and the plain sum match high-precision values" {
  // The epsilons of `half` twice, of `long` and of `census` are from reference/values.py.
  (half, long, census) =
    (Release(0.01, 4.0, 5000), Release(0.01, 4.0, 10_000), Release(1.0, 1.0, 1))
  expect is_close(epsilon([half, half], 1e-5), 1.0353840019441, 1e-12)
  expect is_close(plain_sum([long, census], 1e-5), 1.0353840019441 + 4.72838698494331, 1e-12)
}

// That formula (Bun and Steinke, 2016) has its best order anywhere from 1 + 1e-15 to 1e101 here.
test "an unsampled release costs no more than by the classic formula, at any scale" {
  (noise, delta) = (each(1e-16, 1e-8, 1.0, 1e8, 1e100), each(1e-300, 1e-5, 0.5))
  rho = 0.5 / (noise * noise)
  classic = rho + 2.0 * (rho * -delta.ln()).sqrt()
  expect rho <= epsilon([Release(1.0, noise, 1)], delta) <= classic * (1.0 + 1e-14)
}

test "epsilon is the tightest even where the best order's square would overflow" {
  (release, delta, order) = (Release(1.0, 1e200, 1), 1e-202, 2.7e200)
  expect epsilon([release], delta) <= plain.epsilon_at(order, divergence([release], order), delta)
}

test "an epsilon, a delta or an order that's out of range is refused" {
  expect [-5e-324, F64.nan()].all(x => Epsilon.of(x) is none)
  expect [0.0, 1.0, F64.nan()].all(x => Delta.of(x) is none)
  expect [1.0, F64.infinity(), F64.nan()].all(x => Order.of(x) is none)
  expect Epsilon.of(0.0) == 0.0 and Order.of(1.0 + F64.epsilon()) is not none
}

test "a smaller delta never has a smaller epsilon" (seed: u32) {
  var rng = random.new(seed)
  releases = some_releases(edit rng)
  delta = spread(edit rng, -12.0, -0.01)
  expect epsilon(releases, delta / 2.0) >= epsilon(releases, delta)
}

test "the README's example gives the numbers that it shows" {
  var books = Ledger(budget: 3.0, delta: 1e-5)
  training = Release(rate: 0.005, noise: 1.1, steps: 3000)
  for _ in 0..4 { books.commit(books.reserve(training)) }
  expect books.spent.to_fixed(2) == "2.84" and books.plain_sum.to_fixed(2) == "5.57"
  expect books.needed_for(training) > books.budget
}

test "each job that `parked` lists can be committed after a restart" {
  var before = Ledger(budget: 3.0, delta: 1e-5, name: "census")
  before.park(before.reserve_as("jan", Release(rate: 0.005, noise: 1.1, steps: 3000)))
  var after = Ledger.restore(before.save(), name: "census")
  for job in after.parked() { after.commit(after.resume(job)) }
  expect after.spent.to_fixed(2) == "1.39" and after.entry_names == ["jan"]
}
