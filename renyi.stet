// A privacy ledger for subsampled Gaussian releases. It composes their Rényi curves, and converts
// the total to the tightest (epsilon, delta) guarantee.
//
//     var ledger = Ledger(budget: 3.0, delta: 1e-5)
//     reservation = ledger.reserve(Release(rate: 0.005, noise: 1.1, steps: 3000))
//     if job_ran() { ledger.commit(take reservation) } else { ledger.cancel(take reservation) }
//     Console.print("epsilon is {ledger.spent}")

pub module

import ./accountant
import ./ledger
import ./names
import ./record
import ./refusals
import ./release

pub type Release = release.Release
pub type InvalidRelease = release.InvalidRelease
pub type Ledger = ledger.Ledger
pub type Reservation = ledger.Reservation
pub type ListReservation = ledger.ListReservation
pub type OverBudget = refusals.OverBudget
pub type BadName = refusals.BadName
pub type CountOutcome = ledger.CountOutcome
pub type BadCount = refusals.BadCount
pub type NotParked = refusals.NotParked
pub type BadRecord = record.BadRecord
pub type Name = names.Name
pub type Epsilon = accountant.Epsilon
pub type Delta = accountant.Delta
pub type Order = accountant.Order

// Returns the tightest epsilon at which the releases together are (epsilon, delta)-private. Adding
// a release that costs next to nothing can lower its last digits, by rounding. `Ledger.spent` can't
// fall.
pub fn epsilon(releases: [Release], delta: Delta) -> Epsilon {
  claim result <= plain_sum(releases, delta)
  claim result == accountant.epsilon(releases, delta)

  accountant.epsilon(releases, delta)
}

// Returns the sum of the epsilons that the releases have when each is taken alone.
pub fn plain_sum(releases: [Release], delta: Delta) -> Epsilon {
  claim result == accountant.sum_of_epsilons(releases, delta)

  accountant.plain_sum(releases, delta)
}

// Returns the releases' total Rényi curve at one order.
pub fn divergence(releases: [Release], order: Order) -> F64 {
  claim identical(result, accountant.divergence(releases, order))

  accountant.divergence(releases, order)
}
