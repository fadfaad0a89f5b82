// Adds up the Rényi curves of releases, and converts the total to an (epsilon, delta) guarantee.

import extra/dual { Elementary }
import ./curve
import ./newton
import ./release { Release, ReleaseKey, steps_in_releases }

pub type Epsilon = F64 where it >= 0.0
pub type Delta = F64 where 0.0 < it < 1.0
pub type Order = F64 where 1.0 < it < F64.infinity()

// The releases that share a rate and a noise multiplier, whose curve is worked out only once.
type Mechanism { rate: F64, noise: F64, steps: i128 }

fn mechanisms_of(releases: [Release]) -> List<Mechanism> {
  // Every step is counted once, under its own rate and noise multiplier.
  claim every kind: Release {
    steps_in_mechanisms(result, kind) == steps_in_releases(releases, kind)
  }

  var mechanisms = Map<ReleaseKey, Mechanism>()
  for at, release in releases {
    invariant every key, each in mechanisms {
      every kind: Release { (key == kind.key()) == each.is_for(kind) }
    }

    invariant every kind: Release {
      steps_in_mechanisms(mechanisms.values(), kind) == steps_in_releases(releases[..at], kind)
    }

    unused = Mechanism { rate: release.rate, noise: release.noise, steps: 0 }
    mechanisms.get_or_insert(release.key(), unused).steps += release.steps
  }

  // A sum's rounding depends on its order, which mustn't decide whether releases fit in a budget.
  mechanisms.values().sorted_by(each => (each.rate, each.noise))
}

spec fn Mechanism.is_for(self, kind: Release) -> Bool {
  @rate == kind.rate and @noise == kind.noise
}

spec fn steps_in_mechanisms(mechanisms: [Mechanism], kind: Release) -> Int {
  mechanisms.sum(each => if each.is_for(kind) { each.steps } else { 0 })
}

// Here and below, `power` is the order minus 1.
fn total_divergence<T: Elementary>(mechanisms: [Mechanism], power: T) -> T {
  var total = power * 0.0
  for each in mechanisms {
    total += curve.log_moment(each.rate, each.noise, power) / power * F64(each.steps)
  }

  total
}

// Returns the Rényi divergence of the releases together.
pub fn divergence(releases: [Release], order: Order) -> F64 {
  total_divergence(mechanisms_of(releases), order - 1.0)
}

// Returns what has to be added to a divergence to make it an epsilon (Canonne, Kamath and Steinke,
// 2020, Proposition 12).
//
// Their formula dips to ln(1 - delta) at orders near 1 / delta. Keeping it from going negative
// costs at most that much, and is what makes the plain sum a true bound. At the lowest of the
// releases' best orders, each divergence is then at most that release's epsilon, and one of those
// epsilons has room for this term too.
fn conversion_cost<T: Elementary>(power: T, delta: Delta) -> T {
  // This divides because the slope of `powi(-1)` underflows at a huge power.
  cost = (-power.log1p() - delta.ln()) / power - (1.0 / power).log1p()
  cost.max(power * 0.0)
}

// Returns the epsilon that one order gives.
fn epsilon_at(mechanisms: [Mechanism], log_power: newton.Jet, delta: Delta) -> newton.Jet {
  power = log_power.exp()
  total_divergence(mechanisms, power) + conversion_cost(power, delta)
}

// Searches over ln(order - 1), where the formula has one minimum whatever the scale. The orders run
// from the first float above 1 to past 1 / delta, beyond which epsilon only rises.
fn search(releases: [Release], delta: Delta) -> newton.Minimum {
  // Every order gives a true bound, so a search that goes wrong can only cost tightness.
  claim result.value == F64.infinity()
    or result.value == epsilon_at(mechanisms_of(releases), newton.variable(result.at), delta).v.v

  mechanisms = mechanisms_of(releases)
  from = F64.epsilon().ln()
  to = min(-delta.ln(), F64.max_value().ln().floor())
  newton.minimize(
    log_power => epsilon_at(mechanisms, log_power, delta),
    from,
    to,
    start: min(2.0, to),  // This is order 8.4, which is about right for a typical training run.
  )
}

// Returns the least epsilon that any order gives for the releases together.
pub fn tightest(releases: [Release], delta: Delta) -> F64 {
  claim result == if releases.is_empty() { 0.0 } else { search(releases, delta).value }

  if releases.is_empty() { 0.0 } else { search(releases, delta).value }
}

// Returns the epsilon that each release has alone. Equal releases share one search.
pub fn epsilons_of(releases: [Release], delta: Delta) -> List<Epsilon> {
  claim result.size == releases.size
  claim every at in 0..releases.size { identical(result[at], tightest([releases[at]], delta)) }

  var epsilons = List<Epsilon>(), first_at = Map<(ReleaseKey, Int), Int>()
  for at, release in releases {
    invariant every key, i in first_at {
      0 <= i < at and key == (releases[i].key(), releases[i].steps)
    }

    settings = (release.key(), release.steps)
    if first_at.get(settings) is some(first) {
      epsilons.push(epsilons[first])
    } else {
      first_at[settings] = at
      epsilons.push(tightest([release], delta))
    }
  }

  epsilons
}

// Returns the sum of the epsilons that the releases have when each is taken alone.
pub fn plain_sum(releases: [Release], delta: Delta) -> Epsilon {
  claim identical(result, sum_of_epsilons(releases, delta))

  // Multiplying a repeated epsilon would change the last digits, which restoring checks.
  var sum: Epsilon = 0.0
  for each in epsilons_of(releases, delta) { sum += each }

  sum
}

pub spec fn sum_of_epsilons(releases: [Release], delta: Delta) -> F64 {
  last = releases.last() else return 0.0
  sum_of_epsilons(releases[..releases.size - 1], delta) + tightest([last], delta)
}

// Returns the epsilon to report. The plain sum is lower than the search's answer only by rounding.
pub fn epsilon(releases: [Release], delta: Delta) -> Epsilon {
  claim result <= plain_sum(releases, delta)
  claim result == min(tightest(releases, delta), plain_sum(releases, delta))

  min(tightest(releases, delta), plain_sum(releases, delta))
}
