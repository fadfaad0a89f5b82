// A record of releases, kept within a budget.

// These have the calls that a user makes.
part ledger/reserving, ledger/finishing, ledger/parking, ledger/lists, ledger/saving

// These have what those calls share.
part ledger/budget, ledger/approval, ledger/ownership, ledger/columns, ledger/specs

import sha256
import ./accountant { Delta, Epsilon }
import ./jobs { Batch, Job, jobs_of, names_of, releases_of, repeated_name }
import ./names { Name, uses_of }
import ./record { BadRecord, Record }
import ./refusals { BadCount, BadName, NotParked, OverBudget }
import ./release { Release, is_part_of, steps_in_releases }

// The entries together are (spent, delta)-private. A ledger can't be copied, since each copy could
// spend the whole budget.
pub unique type Ledger {
  pub readonly name: Name?,
  // The digest of the text that it was restored from, if it was.
  origin: Digest? = none,
  pub readonly budget: Epsilon,
  pub readonly delta: Delta,
  // The releases that have been committed, oldest first.
  pub readonly entries: List<Release> = [],
  // Each entry's job, at the same position.
  pub readonly entry_names: List<Name?> = [],
  // The releases that are reserved, and haven't been committed or cancelled yet, oldest first.
  pub readonly pending: List<Release> = [],
  // Each pending release's job, at the same position.
  pub readonly pending_names: List<Name?> = [],
  // The rest of what's known of each pending job, at the same position.
  holds: List<Hold> = [],
  next_id: Int = 0,
  // The pending jobs that have no reservation out.
  parked_names: Set<Name> = Set(),
  pub readonly spent: Epsilon = 0.0,
  // The sum of the entries' own epsilons.
  pub readonly plain_sum: Epsilon = 0.0,
  // The sum of the entries' steps. No list of Ints can overflow it.
  pub readonly steps: i128 = 0,
  // ledger/approval.stet says what these two are for.
  approved: List<Release> = [],
  undo: Undo? = none,
}
  // Every step that has run or may yet run is in one list of releases that fits in the budget. This
  // doesn't rely on `spent`, which is capped at the budget.
  claim is_within_budget(@approved, @budget, @delta)
  claim every kind: Release {
    steps_in_releases(@entries, kind) + steps_in_releases(@pending, kind)
      <= steps_in_releases(@approved, kind)
  }
  claim if @undo is some(before) {
    0 <= before.pending_size <= @pending.size
      and is_within_budget(before.approved, @budget, @delta)
      and every kind: Release {
        steps_in_releases(@entries, kind) + steps_in_releases(@pending[..before.pending_size], kind)
          <= steps_in_releases(before.approved, kind)
      }
  }
  claim @spent <= @budget
  claim @spent <= @plain_sum
  claim identical(@plain_sum, accountant.sum_of_epsilons(@entries, @delta))
  claim @holds.size == @pending.size
  claim every i in 0..@pending.size {
    identical(@holds[i].epsilon, accountant.tightest([@pending[i]], @delta))
  }
  claim @steps == @entries.sum(entry => entry.steps)
  // Nothing that was committed is left out of the reported epsilon.
  claim @spent >= min(accountant.tightest(@entries, @delta), min(@plain_sum, @budget))
  claim @entry_names.size == @entries.size and @pending_names.size == @pending.size
  // The pending jobs are in the order reserved, and no two have the same number.
  claim every later in 0..@holds.size {
    @holds[later].id < @next_id and every at in 0..later { @holds[at].id < @holds[later].id }
  }
  // No job is pending twice, committed twice, or both pending and committed.
  claim every job: Name {
    uses_of(@entry_names, job) + uses_of(@pending_names, job) <= 1
  }
  claim every job in @parked_names { @pending_names.has(job) }
  claim every method {
    @spent >= old @spent and @name == old @name and @budget == old @budget and @delta == old @delta
  }
  claim every method { @origin == old @origin and @next_id >= old @next_id }

pub fn Ledger.new(budget: Epsilon, delta: Delta, name: Str? = none) -> Ledger {
  claim result.name == names.given(name) and result.has_origin(none)
  claim result.budget == budget and result.delta == delta and result.spent == 0.0
  claim result.entries.is_empty() and result.pending.is_empty()

  Ledger { name: names.given(name), budget, delta }
}
