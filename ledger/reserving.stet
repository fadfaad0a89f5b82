// Sets aside room in the budget for one job.

part of ledger

// Sets aside room for a release. Call this before the release runs.
pub fn Ledger.reserve(edit self, release: Release) -> Reservation fails OverBudget {
  claim succeeds == ((old self).needed_for(release) <= @budget)
  claim if fails { identical(self, old self) }
  claim if fails OverBudget(refusal) {
    refusal.needed == @needed_for(release) and refusal.budget == @budget
  }

  claim if succeeds { result.release == release and result.name is none }
  claim if succeeds { @has_granted(result, since: old self) }

  id = @grant([release], name: none)
  Reservation { release, name: none, id, issuer: @issuer() }
}

// Like `reserve`, for a job with a name that no entry or pending release has.
pub fn Ledger.reserve_as(edit self, name: Str, release: Release) -> Reservation
    fails BadName | OverBudget {
  spec is_free =
    not name.is_empty() and not (old @entry_names + old @pending_names).any(each => each == name)

  claim succeeds == (is_free and (old self).needed_for(release) <= @budget)
  claim (fails BadName) == not is_free
  claim if fails { identical(self, old self) }
  claim if fails OverBudget(refusal) {
    refusal.needed == @needed_for(release) and refusal.budget == @budget
  }

  claim if succeeds { result.release == release and result.name == name }
  claim if succeeds { @has_granted(result, since: old self) }

  job = names.given(name) else fail BadName.empty
  if @pending_names.has(job) { fail BadName.already_pending }
  if @entry_names.has(job) { fail BadName.already_committed }
  id = @grant([release], name: job)
  Reservation { release, name: job, id, issuer: @issuer() }
}

// Makes each release a pending job, if they all fit, and returns the first one's number.
fn Ledger.grant(edit self, releases: [Release], name: Name?) -> Int fails OverBudget {
  proved require name is none or (releases.size == 1 and @is_free(name))

  epsilons = accountant.epsilons_of(releases, @delta)
  needed = @needed_with(@pending + releases, @pending_epsilons + epsilons)
  if needed > @budget { fail OverBudget { needed, budget: @budget } }
  approved = replace(edit @approved, @entries + @pending + releases)
  @undo = Undo { approved, pending_size: @pending.size }
  first_id = @next_id
  @next_id += releases.size
  @pending.extend(releases)
  @pending_names.append(List.filled(releases.size, name))
  @pending_ids.append(List.filled_by(releases.size, at => first_id + at))
  @pending_epsilons.append(epsilons)
  first_id
}
