// Sets aside room in the budget for one job.

part of ledger

// Holds a release's share of the budget. Every path has to pass it to `commit`, `commit_steps`,
// `cancel` or `park`, on the ledger that it came from.
pub unique type Reservation {
  pub readonly release: Release,
  // The job's name.
  pub readonly name: Name?,
  receipt: Receipt,
} must finish

fn Reservation.job(self) -> Job { Job { name: @name, release: @release } }

// Sets aside room for a release. Call this before the release runs.
pub fn Ledger.reserve(edit self, release: Release) -> Reservation fails OverBudget {
  claim succeeds == ((old self).needed_for(release) <= @budget)
  claim if fails { identical(self, old self) }
  claim if fails OverBudget(refusal) {
    refusal.needed == @needed_for(release) and refusal.budget == @budget
  }

  claim if succeeds { result.release == release and result.name is none }
  claim if succeeds { @has_granted(result, since: old self) }

  Reservation { release, name: none, receipt: @grant(:unnamed([release])) }
}

// Like `reserve`, for a job with a name that no entry or pending release has.
pub fn Ledger.reserve_as(edit self, name: Str, release: Release) -> Reservation
    fails BadName | OverBudget {
  spec is_free =
    not name.is_empty() and not (old @entry_names + old @pending_names).any(each => each == name)

  claim succeeds == (is_free and (old self).needed_for(release) <= @budget)
  claim (fails BadName) == not is_free
  claim if fails { identical(self, old self) }
  claim if fails OverBudget(refusal) {
    refusal.needed == @needed_for(release) and refusal.budget == @budget
  }

  claim if succeeds { result.release == release and result.name == name }
  claim if succeeds { @has_granted(result, since: old self) }

  job = names.given(name) else fail BadName.empty
  if @pending_names.has(job) { fail BadName.already_pending }
  if @entry_names.has(job) { fail BadName.already_committed }
  receipt = @grant(:jobs([Job { name: job, release }]))
  Reservation { release, name: job, receipt }
}

// Makes the jobs pending, if they all fit.
fn Ledger.grant(edit self, wanted: Batch) -> Receipt fails OverBudget {
  proved require @has_names_free_for(wanted)

  spec needed = (old self).cost_with(old @pending + wanted.releases())

  claim succeeds == (wanted.size() == 0 or needed <= @budget)
  claim if fails OverBudget(refusal) { refusal.needed == needed and refusal.budget == @budget }

  receipt = @receipt(first_id: @next_id)

  // An empty list isn't checked, since rounding can leave a full ledger's releases over its budget.
  if wanted.size() == 0 { return receipt }
  releases = wanted.releases()
  epsilons = accountant.epsilons_of(releases, @delta)
  plan = @plan(releases, epsilons)
  if @refusal_of(plan) is some(refusal) { fail refusal }
  @approve(plan.releases)
  @add_pending(wanted, epsilons)
  receipt
}
