// Works out what releases cost, and whether they fit in the budget.

part of ledger

// Returns the epsilon that would be spent if this release and all the pending ones were committed.
pub fn Ledger.needed_for(self, release: Release) -> Epsilon {
  claim result == @cost_with(@pending + [release])
  claim @spent <= result <= accountant.sum_of_epsilons(@entries + @pending + [release], @delta)

  alone: Epsilon = accountant.tightest([release], @delta)
  @budget_needed(@pending + [release], @pending_epsilons(0, @pending.size) + [alone])
}

// Returns the epsilon of the entries and these releases, given each one's own. It's compared with
// the budget, so the budget doesn't cap it. This takes the plain sum from what the ledger has kept,
// where `accountant.epsilon` would search again for every release.
fn Ledger.budget_needed(self, releases: [Release], epsilons: [Epsilon]) -> Epsilon {
  proved require @are_epsilons_of(releases, epsilons)

  claim result == @cost_with(releases)

  plain_sum = @plain_sum_with(releases, epsilons)
  searched: Epsilon = accountant.tightest(@entries + releases, @delta)
  max(@spent, min(searched, plain_sum))  // These two limits only correct rounding.
}

// Returns the plain sum of the entries and these releases, given each one's own epsilon.
fn Ledger.plain_sum_with(self, releases: [Release], epsilons: [Epsilon]) -> Epsilon {
  proved require @are_epsilons_of(releases, epsilons)

  claim identical(result, accountant.sum_of_epsilons(@entries + releases, @delta))
  claim result >= @plain_sum

  var plain_sum = @plain_sum
  for at, each in epsilons {
    invariant identical(plain_sum, accountant.sum_of_epsilons(@entries + releases[..at], @delta))
    invariant plain_sum >= @plain_sum

    plain_sum += each
  }

  plain_sum
}

// Returns the lowest of three bounds that are true of the entries: the search's, the plain sum, and
// the budget, which they were granted within. In exact arithmetic the first is the lowest, so the
// caps only keep rounding from showing. It can't say whether releases fit, since it always fits.
fn capped_epsilon(
  entries: [Release],
  plain_sum: Epsilon,
  budget: Epsilon,
  delta: Delta,
) -> Epsilon {
  searched: Epsilon = accountant.tightest(entries, delta)
  min(searched, min(plain_sum, budget))
}

// Whether `reserve` would grant the releases together.
fn fits(releases: [Release], budget: Epsilon, delta: Delta) -> Bool {
  claim result == is_within_budget(releases, budget, delta)

  accountant.tightest(releases, delta) <= budget or accountant.plain_sum(releases, delta) <= budget
}
