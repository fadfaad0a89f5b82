// Works out what releases cost, and whether they fit in the budget.

part of ledger

// Returns the epsilon that would be spent if this release and all the pending ones were committed.
pub fn Ledger.needed_for(self, release: Release) -> Epsilon {
  claim result == @cost_with(@pending + [release])
  claim @spent <= result <= accountant.sum_of_epsilons(@entries + @pending + [release], @delta)

  @plan([release]).needed
}

data Plan {
  // All the releases that the ledger would hold.
  releases: List<Release>,
  // The budget that they need. Unlike `spent`, this isn't capped at the budget.
  needed: Epsilon,
  // Each added release's own epsilon.
  epsilons: List<Epsilon>,
}

// Plans to add releases, which may take the place of one pending job. The plain sum comes from the
// epsilons that are kept, where `accountant.epsilon` would search again for every release.
fn Ledger.plan(self, added: [Release], instead_of: Int? = none) -> Plan {
  proved require if instead_of is some(at) { 0 <= at < @pending.size }

  spec kept = if instead_of is some(at) { @pending[..at] + @pending[at + 1..] } else { @pending }

  claim identical(result.releases, @entries + kept + added)
  claim result.needed == @cost_with(kept + added)
  claim @are_epsilons_of(added, result.epsilons)

  epsilons = accountant.epsilons_of(added, @delta)
  var releases = @entries + @pending + added, own = @pending_epsilons(0, @pending.size) + epsilons
  if instead_of is some(at) {
    _ = releases.remove(@entries.size + at)
    _ = own.remove(at)
  }

  plain_sum = @plain_sum_with(releases[@entries.size..], own)
  searched: Epsilon = accountant.tightest(releases, @delta)
  needed = max(@spent, min(searched, plain_sum))  // These two limits only correct rounding.
  Plan { releases, needed, epsilons }
}

fn Ledger.refusal_of(self, plan: Plan) -> OverBudget? {
  if plan.needed > @budget { OverBudget { needed: plan.needed, budget: @budget } } else { none }
}

// Returns the plain sum of the entries and these releases, given each one's own epsilon.
fn Ledger.plain_sum_with(self, releases: [Release], epsilons: [Epsilon]) -> Epsilon {
  proved require @are_epsilons_of(releases, epsilons)

  claim identical(result, accountant.sum_of_epsilons(@entries + releases, @delta))
  claim result >= @plain_sum

  var plain_sum = @plain_sum
  for at, each in epsilons {
    invariant identical(plain_sum, accountant.sum_of_epsilons(@entries + releases[..at], @delta))
    invariant plain_sum >= @plain_sum

    plain_sum += each
  }

  plain_sum
}

// Returns the lowest of three bounds that are true of the entries: the search's, the plain sum, and
// the budget, which they were granted within. In exact arithmetic the first is the lowest, so the
// caps only keep rounding from showing. It can't say whether releases fit, since it always fits.
fn capped_epsilon(
  entries: [Release],
  plain_sum: Epsilon,
  budget: Epsilon,
  delta: Delta,
) -> Epsilon {
  searched: Epsilon = accountant.tightest(entries, delta)
  min(searched, min(plain_sum, budget))
}

// Whether `reserve` would grant the releases together.
fn fits(releases: [Release], budget: Epsilon, delta: Delta) -> Bool {
  claim result == is_within_budget(releases, budget, delta)

  accountant.tightest(releases, delta) <= budget or accountant.plain_sum(releases, delta) <= budget
}
