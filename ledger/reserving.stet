// Sets aside room in the budget for one job.

part of ledger

// Holds a release's share of the budget. Every path has to pass it to `commit`, `commit_steps`,
// `cancel` or `park`, on the ledger that it came from.
pub unique type Reservation {
  pub readonly release: Release,
  // The job's name.
  pub readonly name: Name?,
  receipt: Receipt,
} must finish

fn Reservation.job(self) -> Job { Job { name: @name, release: @release } }

// Sets aside room for a release. Call this before the release runs.
pub fn Ledger.reserve(edit self, release: Release) -> Reservation fails OverBudget {
  claim succeeds == ((old self).needed_for(release) <= @budget)
  claim if fails { identical(self, old self) }
  claim if fails OverBudget(refusal) {
    refusal.needed == @needed_for(release) and refusal.budget == @budget
  }

  claim if succeeds { result.release == release and result.name is none }
  claim if succeeds { @has_granted(result, since: old self) }

  plan = @plan([release])
  receipt = @grant(:unnamed([release]), plan)
  prove @pending == old @pending + [release] and @pending_names == old @pending_names + [none]
  Reservation { release, name: none, receipt }
}

// Like `reserve`, for a job with a name that no entry or pending release has.
pub fn Ledger.reserve_as(edit self, name: Str, release: Release) -> Reservation
    fails BadName | OverBudget {
  spec is_free =
    not name.is_empty() and not (old @entry_names + old @pending_names).any(each => each == name)

  claim succeeds == (is_free and (old self).needed_for(release) <= @budget)
  claim (fails BadName) == not is_free
  claim if fails { identical(self, old self) }
  claim if fails OverBudget(refusal) {
    refusal.needed == @needed_for(release) and refusal.budget == @budget
  }

  claim if succeeds { result.release == release and result.name == name }
  claim if succeeds { @has_granted(result, since: old self) }

  job = names.given(name) else fail BadName.empty
  if @pending_names.has(job) { fail BadName.already_pending }
  if @entry_names.has(job) { fail BadName.already_committed }
  plan = @plan([release])
  receipt = @grant(:jobs([Job { name: job, release }]), plan)
  prove @pending == old @pending + [release] and @pending_names == old @pending_names + [job]
  prove not @is_parked(job)
  Reservation { release, name: job, receipt }
}

// Makes the jobs pending, if the plan to add them fits in the budget.
fn Ledger.grant(edit self, wanted: Batch, take plan: Plan) -> Receipt fails OverBudget {
  proved require @has_names_free_for(wanted) and @is_plan_for(plan, wanted.releases())

  claim if succeeds { @has_record_of(old self) and @can_undo_to(old self) }
  claim if succeeds and wanted.size() == 1 {
    @ids() == (old self).ids() + [result.first_id]
      and @holds.find_where(hold => hold.id == result.first_id) == old @pending.size
  }

  claim if succeeds {
    identical(@pending, old @pending + wanted.releases())
      and @pending_names == old @pending_names + wanted.names()
  }

  if @refusal_of(plan) is some(refusal) { fail refusal }
  receipt = @receipt(first_id: @next_id)
  @approve(plan.releases)
  @add_pending(wanted, plan.epsilons)
  receipt
}
