// Sets aside room in the budget for one job.

part of ledger

// Sets aside room for a release. Call this before the release runs.
pub fn Ledger.reserve(edit self, release: Release) -> Reservation fails OverBudget {
  claim succeeds == ((old self).needed_for(release) <= @budget)
  claim if fails { identical(self, old self) }
  claim if fails OverBudget(refusal) {
    refusal.needed == @needed_for(release) and refusal.budget == @budget
  }

  claim if succeeds { result.release == release and result.name is none }
  claim if succeeds { @has_granted(result, since: old self) }

  id = @grant([Job { name: none, release }])
  Reservation { release, name: none, id, mark: @mark() }
}

// Like `reserve`, for a job with a name that no entry or pending release has.
pub fn Ledger.reserve_as(edit self, name: Str, release: Release) -> Reservation
    fails BadName | OverBudget {
  spec is_free =
    not name.is_empty() and not (old @entry_names + old @pending_names).any(each => each == name)

  claim succeeds == (is_free and (old self).needed_for(release) <= @budget)
  claim (fails BadName) == not is_free
  claim if fails { identical(self, old self) }
  claim if fails OverBudget(refusal) {
    refusal.needed == @needed_for(release) and refusal.budget == @budget
  }

  claim if succeeds { result.release == release and result.name == name }
  claim if succeeds { @has_granted(result, since: old self) }

  job = names.given(name) else fail BadName.empty
  if @pending_names.has(job) { fail BadName.already_pending }
  if @entry_names.has(job) { fail BadName.already_committed }
  id = @grant([Job { name: job, release }])
  Reservation { release, name: job, id, mark: @mark() }
}

// Makes the jobs pending, if they all fit, and returns the first one's number.
fn Ledger.grant(edit self, wanted: [Job]) -> Int fails OverBudget {
  proved require @has_names_free_for(wanted)

  releases = releases_of(wanted)
  epsilons = accountant.epsilons_of(releases, @delta)
  needed = @budget_needed(@pending + releases, @pending_epsilons(0, @pending.size) + epsilons)
  if needed > @budget { fail OverBudget { needed, budget: @budget } }
  approved = replace(edit @approved, @entries + @pending + releases)
  @undo = Undo { approved, pending_size: @pending.size }
  first_id = @next_id
  @add_pending(wanted, epsilons)
  first_id
}
