// A privacy ledger for subsampled Gaussian releases.

pub module

import ./accountant
import ./ledger
import ./release

pub type Release = release.Release
pub type InvalidRelease = release.InvalidRelease
pub type Ledger = ledger.Ledger
pub type Reservation = ledger.Reservation
pub type OverBudget = ledger.OverBudget
pub type Epsilon = accountant.Epsilon
pub type Delta = accountant.Delta
pub type Order = accountant.Order

// Returns the tightest epsilon at which the releases together are (epsilon, delta)-private.
pub fn epsilon(releases: [Release], delta: Delta) -> Epsilon {
  claim result <= plain_sum(releases, delta)

  accountant.epsilon(releases, delta)
}

// Returns the sum of the epsilons that the releases have when each is taken alone.
pub fn plain_sum(releases: [Release], delta: Delta) -> Epsilon {
  accountant.plain_sum(releases, delta)
}

// Returns the releases' total Rényi curve at one order.
pub fn divergence(releases: [Release], order: Order) -> F64 {
  accountant.divergence(releases, order)
}
