// Reserves and finishes a list of releases in one go, with one search for the whole list.

part of ledger

// Holds a list's share of the budget. Every path has to pass it to `commit_all` or `cancel_all`, on
// the ledger that it came from.
pub unique type ListReservation {
  pub readonly releases: List<Release>,
  receipt: Receipt,
} must finish

// Sets aside room for all the releases or for none. Each is a pending job with no name.
pub fn Ledger.reserve_all(edit self, releases: [Release]) -> ListReservation fails OverBudget {
  spec needed = (old self).cost_with(old @pending + releases)

  claim succeeds == (releases.is_empty() or needed <= @budget)
  claim if fails or releases.is_empty() { identical(self, old self) }
  claim if fails OverBudget(refusal) { refusal.needed == needed and refusal.budget == @budget }
  claim if succeeds {
    identical(result.releases, releases)
      and identical(@pending, old @pending + releases)
      and @pending_names == old @pending_names + List.filled(releases.size, none)
      and @ids() == (old self).ids() + result.ids()
      and @has_list(result, at: old @pending.size)
  }

  claim @has_record_of(old self) and identical(@parked_names, old @parked_names)
  claim if succeeds and not releases.is_empty() { @can_undo_to(old self) }

  // An empty list isn't checked, since rounding can leave a full ledger's releases over its budget.
  if releases.is_empty() {
    return ListReservation { releases, receipt: @receipt(@next_id) }
  }

  plan = @plan(releases)
  ListReservation { releases, receipt: @grant(:unnamed(releases), plan) }
}

// Records each release of a list that has run, in the list's order. It can't be refused.
pub fn Ledger.commit_all(edit self, take list: ListReservation) {
  spec releases = old list.releases
  spec place = (old self).place_of_list(old list)

  claim (old self).has_list(old list, at: place)
  claim @has_pending_of(old self, without: place, count: releases.size)
  claim identical(@entries, old @entries + releases)
  claim @entry_names == old @entry_names + List.filled(releases.size, none)
  claim @approved == old @approved and identical(@parked_names, old @parked_names)
  claim @spent <= max(old @spent, accountant.tightest(@entries, @delta))
  claim if releases.is_empty() { identical(self, old self) }

  ListReservation { releases: listed, receipt } = take list
  @commit_jobs(receipt, :unnamed(listed))
}

// Gives back the room of a list that published nothing.
pub fn Ledger.cancel_all(edit self, take list: ListReservation) {
  spec count = old list.releases.size
  spec place = (old self).place_of_list(old list)

  claim (old self).has_list(old list, at: place)
  claim @has_pending_of(old self, without: place, count)
  claim @has_record_of(old self) and identical(@parked_names, old @parked_names)
  claim if count > 0 and place == @pending.size { @has_undone(old self) }
  claim if count == 0 { identical(self, old self) }

  ListReservation { releases: listed, receipt } = take list
  @cancel_jobs(receipt, :unnamed(listed))
}
