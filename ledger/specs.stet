// The terms that the ledger's claims are written in. None of this runs, and it's kept apart from
// the code that it checks, so that one slip can't change both.

part of ledger

// Whether either bound on the releases' epsilon is within the budget.
spec fn is_within_budget(releases: [Release], budget: F64, delta: Delta) -> Bool {
  accountant.tightest(releases, delta) <= budget
    or accountant.sum_of_epsilons(releases, delta) <= budget
}

// Whether the record keeps the rules that every ledger does.
internal spec fn is_possible(saved: Record) -> Bool {
  entries = saved.entries.map(job => job.release)
  held = entries + saved.pending.map(job => job.release)
  approved = if saved.approved.is_empty() { held } else { saved.approved }
  most = min(accountant.sum_of_epsilons(entries, saved.delta), saved.budget)
  (every name: Name {
    (saved.entries + saved.pending).count(job => job.name == name) <= 1
  })
    and (every kind: Release {
      steps_in_releases(held, kind) <= steps_in_releases(approved, kind)
    })
    and is_within_budget(approved, saved.budget, saved.delta)
    and min(accountant.tightest(entries, saved.delta), most) <= saved.spent <= most
}

internal spec fn Ledger.is_restored_from(self, saved: Record) -> Bool {
  named = saved.pending.filter(job => job.name is not none)
  committed = saved.entries + saved.pending.filter(job => job.name is none)
  @name == saved.name
    and @budget == saved.budget
    and @delta == saved.delta
    and identical(@entries, committed.map(job => job.release))
    and @entry_names == committed.map(job => job.name)
    and identical(@pending, named.map(job => job.release))
    and @pending_names == named.map(job => job.name)
    and (every job: Name { @is_parked(job) == @pending_names.has(job) })
    and saved.spent <= @spent <= max(saved.spent, accountant.tightest(@entries, @delta))
    and (committed.size > saved.entries.size or @spent == saved.spent)
}

// Returns the epsilon of the entries and these releases, or `spent` if that's higher. The budget
// doesn't cap it.
pub spec fn Ledger.cost_with(self, releases: [Release]) -> F64 {
  together = @entries + releases
  max(
    @spent,
    min(accountant.tightest(together, @delta), accountant.sum_of_epsilons(together, @delta)),
  )
}

pub spec fn Ledger.is_parked(self, job: Str) -> Bool { @parked_names.has(job) }

// Whether a caller has the job's reservation.
pub spec fn Ledger.is_out(self, job: Name) -> Bool {
  @pending_names.has(job) and not @is_parked(job)
}

spec fn Ledger.ids(self) -> [Int] { @holds.map(hold => hold.id) }

// Returns the position of the pending job that has the reservation's number, or -1.
pub spec fn Ledger.place_of(self, reservation: Reservation) -> Int {
  @holds.find_where(hold => hold.id == reservation.receipt.first_id) else -1
}

// Whether that's a range of pending jobs, none of which is parked.
spec fn Ledger.are_out(self, from: Int, to: Int) -> Bool {
  0 <= from <= to <= @pending_names.size
    and every at in from..to { not (@pending_names[at] is some(job) and @is_parked(job)) }
}

// Whether no job has a name that's in use, here or by another of them.
spec fn Ledger.has_names_free_for(self, added: Batch) -> Bool {
  every name: Name {
    uses_of(@entry_names, name) + uses_of(@pending_names, name) + uses_of(added.names(), name) <= 1
  }
}

// Whether the jobs' names are free, and their steps are approved beside all those here.
spec fn Ledger.has_room_for(self, added: Batch) -> Bool {
  @has_names_free_for(added) and every kind: Release {
    steps_in_releases(@entries, kind)
        + steps_in_releases(@pending, kind)
        + steps_in_releases(added.releases(), kind)
      <= steps_in_releases(@approved, kind)
  }
}

spec fn Ledger.are_epsilons_of(self, releases: [Release], epsilons: [Epsilon]) -> Bool {
  epsilons.size == releases.size and every i in 0..releases.size {
    identical(epsilons[i], accountant.tightest([releases[i]], @delta))
  }
}

spec fn Ledger.is_plan_for(self, plan: Plan, added: [Release]) -> Bool {
  identical(plan.releases, @entries + @pending + added)
    and plan.needed == @cost_with(@pending + added)
    and @are_epsilons_of(added, plan.epsilons)
}

// Whether cancelling the jobs that the other lacks would bring back what it had approved.
pub spec fn Ledger.can_undo_to(self, other: Ledger) -> Bool {
  @undo is some(before)
    and before.approved == other.approved
    and before.pending_size == other.pending.size
}

// Whether this has the approval from before the other's newest reservation, if it lacks just that.
pub spec fn Ledger.has_undone(self, other: Ledger) -> Bool {
  if other.undo is some(before) and before.pending_size == @pending.size {
    @approved == before.approved
  } else {
    @approved == other.approved
  }
}

pub spec fn Ledger.has_origin(self, origin: Digest?) -> Bool { @origin == origin }

// Whether the reservation is from a ledger of this name and origin, for a job that this one has
// out.
pub spec fn Ledger.could_have_given(self, reservation: Reservation) -> Bool {
  reservation.receipt.mark == Mark { name: @name, origin: @origin }
    and @pending.get(@place_of(reservation)) == reservation.release
    and @pending_names.get(@place_of(reservation)) == some(reservation.name)
    and not (reservation.name is some(job) and @is_parked(job))
}

// Whether this is the earlier ledger with the reservation's job added last, and out.
internal spec fn Ledger.has_granted(self, reservation: Reservation, since: Ledger) -> Bool {
  @pending == since.pending + [reservation.release]
    and @pending_names == since.pending_names + [reservation.name]
    and @ids() == since.ids() + [reservation.receipt.first_id]
    and @could_have_given(reservation)
    and @has_record_of(since)
    and identical(@parked_names, since.parked_names)
    and @can_undo_to(since)
}

// Whether the pending jobs are the other's, in the same order, but for `count` from that position.
pub spec fn Ledger.has_pending_of(self, other: Ledger, without: Int, count: Int) -> Bool {
  0 <= without <= without + count <= other.pending.size
    and identical(@pending, other.pending[..without] + other.pending[without + count..])
    and @pending_names == other.pending_names[..without] + other.pending_names[without + count..]
    and identical(@holds, other.holds[..without] + other.holds[without + count..])
}

// Whether the two differ at most in what's pending.
pub spec fn Ledger.has_record_of(self, other: Ledger) -> Bool {
  @entries == other.entries
    and @entry_names == other.entry_names
    and @spent == other.spent
    and @plain_sum == other.plain_sum
    and @steps == other.steps
}

// Whether the two agree in all that a caller can read or save.
internal spec fn Ledger.looks_like(self, other: Ledger) -> Bool {
  @has_record_of(other)
    and @name == other.name
    and @budget == other.budget
    and @delta == other.delta
    and @pending == other.pending
    and @pending_names == other.pending_names
    and @holds == other.holds
    and identical(@parked_names, other.parked_names)
    and @approved == other.approved
}

// Returns the position of the pending job that has the list's first number, or else the end.
pub spec fn Ledger.place_of_list(self, list: ListReservation) -> Int {
  @holds.find_where(hold => hold.id == list.receipt.first_id) else @pending.size
}

// Whether the list is from a ledger of this name and origin, and its jobs are pending from there
// on.
pub spec fn Ledger.has_list(self, list: ListReservation, at: Int) -> Bool {
  list.receipt.mark == Mark { name: @name, origin: @origin }
    and 0 <= at <= @pending.size - list.releases.size
    and every i in 0..list.releases.size {
      @holds.get(at + i)?.id == list.receipt.first_id + i
        and @pending[at + i] == list.releases[i]
        and @pending_names.get(at + i) == some(none)
    }
}

// Whether the receipt has this ledger's mark, and its jobs are pending from there on, and not
// parked.
spec fn Ledger.has_out(self, receipt: Receipt, batch: Batch, at: Int) -> Bool {
  receipt.mark == Mark { name: @name, origin: @origin }
    and @are_out(at, at + batch.size())
    and every i in 0..batch.size() {
      @holds[at + i].id == receipt.first_id + i
        and @pending[at + i] == batch.releases()[i]
        and @pending_names[at + i] == batch.names()[i]
    }
}

spec fn ListReservation.ids(self) -> [Int] {
  range_list(@receipt.first_id, @receipt.first_id + @releases.size)
}
