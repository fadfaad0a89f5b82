// Commits or cancels jobs.

part of ledger

// A refusal gives the reservation back, which a failure couldn't do, so this has to be matched.
pub unique type CountOutcome = committed | refused(Reservation, BadCount)

// Records a release that has run. It can't be refused, since the privacy is already spent.
pub fn Ledger.commit(edit self, take reservation: Reservation) {
  spec place = (old self).place_of(old reservation)

  claim (old self).could_have_given(old reservation)
  claim @has_pending_of(old self, without: place, count: 1) and @approved == old @approved
  claim identical(@entries, old @entries + [old reservation.release])
  claim @entry_names == old @entry_names + [old reservation.name]
  claim identical(@parked_names, old @parked_names)
  claim @spent <= max(old @spent, accountant.tightest(@entries, @delta))

  Reservation { release, name, receipt } = take reservation
  @commit_jobs(receipt, :jobs([Job { name, release }]))
}

// Like `commit`, for a job that ran this many steps. Up to the planned number always fit. A job
// that stopped because of its data or its results has to be committed as planned instead.
pub fn Ledger.commit_steps(edit self, take reservation: Reservation, steps: Int) -> CountOutcome {
  spec reserved = old reservation.release
  spec place = (old self).place_of(old reservation)
  spec others = (old @pending)[..place] + (old @pending)[place + 1..]

  claim (old self).could_have_given(old reservation)
  claim (result is :refused(_, :below_one)) == (steps < 1)
  claim if 1 <= steps <= reserved.steps { result is :committed }
  claim every counted: Release {
    if counted.is_like(reserved) and counted.steps == steps and steps > reserved.steps {
      cost = (old self).cost_with(others + [counted])
      (result is :committed) == (cost <= @budget)
        and (result is :committed
          or result is :refused(_, :over_budget(refusal))
            and refusal.needed == cost
            and refusal.budget == @budget)
    }
  }

  claim if result is :refused(job, _) {
    identical(self, old self) and identical(job, old reservation)
  }

  claim if result is :committed {
    @entries.last() is some(entry)
      and entry.is_like(reserved)
      and entry.steps == steps
      and identical(@entries, old @entries + [entry])
      and @entry_names == old @entry_names + [old reservation.name]
  }

  claim if result is :committed { @has_pending_of(old self, without: place, count: 1) }
  claim if steps <= reserved.steps { @approved == old @approved }
  claim identical(@parked_names, old @parked_names)
  claim @spent <= max(old @spent, accountant.tightest(@entries, @delta))

  // This comes first, so that another ledger's reservation panics whatever the count.
  at = @position_of(reservation.receipt, :jobs([reservation.job()]))
  if steps < 1 { return :refused(reservation, :below_one) }
  ran = reservation.release.with_steps(steps)
  alone: Epsilon = if steps <= reservation.release.steps {
    accountant.tightest([ran], @delta)
  } else {
    // The other pending jobs keep their room, since their commits can't be refused.
    plan = @plan([ran], instead_of: at)
    if @refusal_of(plan) is some(refusal) { return :refused(reservation, :over_budget(refusal)) }
    @approved = plan.releases
    plan.epsilons[0]
  }

  Reservation { name, .. } = take reservation
  @remove_pending(at, at + 1)
  @add_entries(:jobs([Job { name, release: ran }]), [alone])
  :committed
}

// Gives back the room of a release that published nothing. One that was dropped because of its
// results has to be committed instead.
pub fn Ledger.cancel(edit self, take reservation: Reservation) {
  spec place = (old self).place_of(old reservation)

  claim (old self).could_have_given(old reservation)
  claim @has_record_of(old self) and identical(@parked_names, old @parked_names)
  claim @has_pending_of(old self, without: place, count: 1)
  claim if place == @pending.size { @has_undone(old self) }

  Reservation { release, name, receipt } = take reservation
  @cancel_jobs(receipt, :jobs([Job { name, release }]))
}

fn Ledger.commit_jobs(edit self, receipt: Receipt, batch: Batch) {
  from = @position_of(receipt, batch)
  if batch.size() == 0 { return }
  to = from + batch.size()

  // The jobs that become entries are the very ones that stop being pending.
  prove identical(batch.releases(), @pending[from..to])
    and batch.names() == @pending_names[from..to]

  epsilons = @pending_epsilons(from, to)
  @remove_pending(from, to)

  // So no step or name is counted more often than it was.
  prove every kind: Release {
    steps_in_releases(@pending, kind) + steps_in_releases(batch.releases(), kind)
      == steps_in_releases(old @pending, kind)
  }

  prove every name: Name {
    uses_of(@pending_names, name) + uses_of(batch.names(), name)
      == uses_of(old @pending_names, name)
  }

  @add_entries(batch, epsilons)
}

fn Ledger.cancel_jobs(edit self, receipt: Receipt, batch: Batch) {
  from = @position_of(receipt, batch)
  if batch.size() > 0 { @withdraw(from, from + batch.size()) }
}
