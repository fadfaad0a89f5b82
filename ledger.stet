// A record of releases, kept within a budget.

import ./accountant { Delta, Epsilon }
import ./release { Release }

// The entries together are (spent, delta)-private. A ledger can't be copied, since each copy could
// spend the whole budget.
pub unique type Ledger {
  pub readonly budget: Epsilon,
  pub readonly delta: Delta,
  // The releases that have been committed, oldest first.
  pub readonly entries: List<Release> = [],
  // The releases that are reserved, and haven't been committed or cancelled yet.
  pub readonly pending: List<Release> = [],
  // Each pending release's own epsilon, so that it's searched for only once.
  pending_epsilons: List<Epsilon> = [],
  pub readonly spent: Epsilon = 0.0,
  // The sum of the entries' own epsilons.
  pub readonly plain_sum: Epsilon = 0.0,
  // The sum of the entries' steps. No list of Ints can overflow it.
  pub readonly steps: i128 = 0,
  // The releases that `reserve` last found to fit in the budget together.
  approved: ProofOnly<List<Release>> = proof_only([]),
}
  // Whatever has run or may yet run is part of one list of releases that fits in the budget. This
  // doesn't rely on `spent`, which `commit` caps.
  claim accountant.tightest(@approved, @delta) <= @budget
    or accountant.sum_of_epsilons(@approved, @delta) <= @budget
  claim every release: Release {
    copies(@entries, release) + copies(@pending, release) <= copies(@approved, release)
  }
  claim @spent <= @budget
  claim @spent <= @plain_sum
  claim identical(@plain_sum, accountant.sum_of_epsilons(@entries, @delta))
  claim @pending_epsilons.size == @pending.size
  claim every i in 0..@pending.size {
    identical(@pending_epsilons[i], accountant.tightest([@pending[i]], @delta))
  }
  claim @steps == @entries.sum(entry => entry.steps)
  // Nothing that was committed is left out of the reported epsilon.
  claim @spent >= min(accountant.tightest(@entries, @delta), min(@plain_sum, @budget))
  claim every method {
    @spent >= old @spent and @budget == old @budget and @delta == old @delta
  }

// Holds a release's share of the budget. Every path has to pass it to `commit` or `cancel`, on the
// ledger that it came from.
pub unique type Reservation { pub readonly release: Release } must finish

// `needed` is the epsilon of the entries, the pending releases and the refused one together.
pub data OverBudget { needed: Epsilon, budget: Epsilon }

pub OverBudget is Shown {
  fn text(self) -> Text {
    "the release would take epsilon to {@needed}, over the budget of {@budget}"
  }
}

pub fn Ledger.new(budget: Epsilon, delta: Delta) -> Ledger {
  claim result.budget == budget and result.delta == delta and result.spent == 0.0
  claim result.entries.is_empty() and result.pending.is_empty()

  Ledger { budget, delta }
}

// Returns the epsilon that would be spent if this release and all the pending ones were committed.
pub fn Ledger.needed_for(self, release: Release) -> Epsilon {
  spec together = @entries + @pending + [release]
  spec sum = accountant.sum_of_epsilons(together, @delta)

  claim @spent <= result <= sum
  claim result == max(@spent, min(accountant.tightest(together, @delta), sum))

  @needed_with(release, alone: accountant.tightest([release], @delta))
}

// `alone` is the release's own epsilon. This takes the plain sum from what the ledger has kept,
// where `accountant.epsilon` would search again for every release.
fn Ledger.needed_with(self, release: Release, alone: Epsilon) -> Epsilon {
  var plain_sum = @plain_sum
  for at, each in @pending_epsilons {
    invariant identical(plain_sum, accountant.sum_of_epsilons(@entries + @pending[..at], @delta))
    invariant plain_sum >= @plain_sum

    plain_sum += each
  }

  proof accountant.sum_with_one_more(@entries + @pending, release, @delta)
  searched: Epsilon = accountant.tightest(@entries + @pending + [release], @delta)
  max(@spent, min(searched, plain_sum + alone))  // As in `commit`, this only corrects rounding.
}

// Sets aside room for a release. Call this before the release runs.
pub fn Ledger.reserve(edit self, release: Release) -> Reservation fails OverBudget {
  claim succeeds == ((old self).needed_for(release) <= @budget)
  claim if fails { identical(self, old self) }
  claim if succeeds {
    result.release == release and @pending == old @pending + [release]
  }

  claim if fails OverBudget(refusal) {
    refusal.needed == @needed_for(release) and refusal.budget == @budget
  }

  claim @has_record_of(old self)

  alone: Epsilon = accountant.tightest([release], @delta)
  needed = @needed_with(release, alone)
  if needed > @budget { fail OverBudget { needed, budget: @budget } }
  @approved = proof_only(@entries + @pending + [release])
  @pending.push(release)
  @pending_epsilons.push(alone)
  Reservation { release }
}

// Records a release that has run. It can't be refused, since the privacy is already spent.
pub fn Ledger.commit(edit self, take reservation: Reservation) {
  claim @entries == old @entries + [old reservation.release]
  claim is_permutation(@pending + [old reservation.release], old @pending)
  claim @spent <= max(old @spent, accountant.tightest(@entries, @delta))

  Reservation { release } = take reservation
  alone = @end_reservation(release)
  @entries.push(release)
  @steps += release.steps
  @plain_sum += alone
  proof accountant.sum_with_one_more(old @entries, release, @delta)

  // Three bounds are true of the entries: the search's, the plain sum, and the budget, which
  // `reserve` checked for these releases and perhaps more. In exact arithmetic the first is the
  // lowest and never falls, so the other comparisons only keep rounding from showing.
  searched: Epsilon = accountant.tightest(@entries, @delta)
  @spent = max(@spent, min(searched, min(@plain_sum, @budget)))
}

// Gives back the room of a release that published nothing.
pub fn Ledger.cancel(edit self, take reservation: Reservation) {
  claim @has_record_of(old self)
  claim is_permutation(@pending + [old reservation.release], old @pending)
  claim if (old @pending).last() == old reservation.release {
    @pending + [old reservation.release] == old @pending
  }

  Reservation { release } = take reservation
  _ = @end_reservation(release)
}

// Returns the release's own epsilon. Equal releases are interchangeable, and taking the last lets
// `cancel` undo `reserve` exactly.
fn Ledger.end_reservation(edit self, release: Release) -> Epsilon {
  at = @pending.find_last_where(each => each == release)
    else panic("this reservation is from another ledger")
  _ = @pending.remove(at)
  @pending_epsilons.remove(at)
}

// Whether the two differ at most in what's pending.
pub spec fn Ledger.has_record_of(self, other: Ledger) -> Bool {
  @entries == other.entries
    and @spent == other.spent
    and @plain_sum == other.plain_sum
    and @steps == other.steps
}

spec fn copies(releases: [Release], release: Release) -> Int {
  releases.count(each => each == release)
}
