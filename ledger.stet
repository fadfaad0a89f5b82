// A record of releases, kept within a budget.

part ledger/finishing, ledger/parking, ledger/lists, ledger/saving, ledger/specs

import sha256
import ./accountant { Delta, Epsilon }
import ./names { Name, uses_of }
import ./record { BadRecord, Job, Record, names_of, releases_of }
import ./refusals { BadCount, BadName, NotParked, OverBudget }
import ./release { Release, is_part_of, steps_in_releases }

// The entries together are (spent, delta)-private. A ledger can't be copied, since each copy could
// spend the whole budget.
pub unique type Ledger {
  pub readonly name: Name?,
  // The digest of the text that it was restored from, if it was.
  origin: Digest? = none,
  pub readonly budget: Epsilon,
  pub readonly delta: Delta,
  // The releases that have been committed, oldest first.
  pub readonly entries: List<Release> = [],
  // Each entry's job, at the same position.
  pub readonly entry_names: List<Name?> = [],
  // The releases that are reserved, and haven't been committed or cancelled yet, oldest first.
  pub readonly pending: List<Release> = [],
  // Each pending release's job, at the same position.
  pub readonly pending_names: List<Name?> = [],
  // Each pending job's number, at the same position. Equal jobs with no name differ only in this.
  pending_ids: List<Int> = [],
  next_id: Int = 0,
  // The pending jobs that have no reservation out.
  parked_names: Set<Name> = Set(),
  // Each pending release's own epsilon, so that it's searched for only once.
  pending_epsilons: List<Epsilon> = [],
  pub readonly spent: Epsilon = 0.0,
  // The sum of the entries' own epsilons.
  pub readonly plain_sum: Epsilon = 0.0,
  // The sum of the entries' steps. No list of Ints can overflow it.
  pub readonly steps: i128 = 0,
  // The releases that were last found to fit in the budget together. By rounding, a part of them
  // may not, so `save` can need them all to show that it's within the budget.
  approved: List<Release> = [],
  // How things stood before the newest reservation, so that cancelling that leaves no trace in the
  // saved text. It's none once anything has been committed or cancelled.
  undo: Undo? = none,
}
  // Every step that has run or may yet run is in one list of releases that fits in the budget. This
  // doesn't rely on `spent`, which `commit` caps.
  claim accountant.tightest(@approved, @delta) <= @budget
    or accountant.sum_of_epsilons(@approved, @delta) <= @budget
  claim every kind: Release {
    steps_in_releases(@entries, kind) + steps_in_releases(@pending, kind)
      <= steps_in_releases(@approved, kind)
  }
  claim if @undo is some(before) {
    0 <= before.pending_size <= @pending.size
      and (accountant.tightest(before.approved, @delta) <= @budget
        or accountant.sum_of_epsilons(before.approved, @delta) <= @budget)
      and every kind: Release {
        steps_in_releases(@entries, kind) + steps_in_releases(@pending[..before.pending_size], kind)
          <= steps_in_releases(before.approved, kind)
      }
  }
  claim @spent <= @budget
  claim @spent <= @plain_sum
  claim identical(@plain_sum, accountant.sum_of_epsilons(@entries, @delta))
  claim @pending_epsilons.size == @pending.size
  claim every i in 0..@pending.size {
    identical(@pending_epsilons[i], accountant.tightest([@pending[i]], @delta))
  }
  claim @steps == @entries.sum(entry => entry.steps)
  // Nothing that was committed is left out of the reported epsilon.
  claim @spent >= min(accountant.tightest(@entries, @delta), min(@plain_sum, @budget))
  claim @entry_names.size == @entries.size and @pending_names.size == @pending.size
  // The pending jobs are in the order reserved, and no two have the same number.
  claim @pending_ids.size == @pending.size
  claim every later in 0..@pending_ids.size {
    @pending_ids[later] < @next_id
      and every at in 0..later { @pending_ids[at] < @pending_ids[later] }
  }
  // No job is pending twice, committed twice, or both pending and committed.
  claim every job: Name {
    uses_of(@entry_names, job) + uses_of(@pending_names, job) <= 1
  }
  claim every job in @parked_names { @pending_names.has(job) }
  claim every method {
    @spent >= old @spent and @name == old @name and @budget == old @budget and @delta == old @delta
  }
  claim every method { @origin == old @origin and @next_id >= old @next_id }

data Undo { approved: List<Release>, pending_size: Int }

internal type Digest = [u8; 32]

// What a reservation knows its ledger by. A restored ledger has the name and the jobs of the one
// that saved its text, so only the origin tells those two apart.
data Issuer { name: Name?, origin: Digest? }

fn Ledger.issuer(self) -> Issuer { Issuer { name: @name, origin: @origin } }

// Holds a release's share of the budget. Every path has to pass it to `commit`, `commit_steps`,
// `cancel` or `park`, on the ledger that it came from.
pub unique type Reservation {
  pub readonly release: Release,
  // The job's name.
  pub readonly name: Name?,
  id: Int,
  issuer: Issuer,
} must finish

pub fn Ledger.new(budget: Epsilon, delta: Delta, name: Str? = none) -> Ledger {
  claim result.name == names.given(name) and result.has_origin(none)
  claim result.budget == budget and result.delta == delta and result.spent == 0.0
  claim result.entries.is_empty() and result.pending.is_empty()

  Ledger { name: names.given(name), budget, delta }
}

// Returns the epsilon that would be spent if this release and all the pending ones were committed.
pub fn Ledger.needed_for(self, release: Release) -> Epsilon {
  spec together = @entries + @pending + [release]
  spec sum = accountant.sum_of_epsilons(together, @delta)

  claim @spent <= result <= sum
  claim result == max(@spent, min(accountant.tightest(together, @delta), sum))

  alone: Epsilon = accountant.tightest([release], @delta)
  @needed_with(@pending + [release], @pending_epsilons + [alone])
}

// Returns the epsilon of the entries and these releases, given each one's own. This takes the plain
// sum from what the ledger has kept, where `accountant.epsilon` would search again for every
// release.
fn Ledger.needed_with(self, releases: [Release], epsilons: [Epsilon]) -> Epsilon {
  proved require @are_epsilons_of(releases, epsilons)

  claim result == @cost_with(releases)

  plain_sum = @plain_sum_with(releases, epsilons)
  searched: Epsilon = accountant.tightest(@entries + releases, @delta)
  max(@spent, min(searched, plain_sum))  // As in `commit`, this only corrects rounding.
}

// Returns the plain sum of the entries and these releases, given each one's own epsilon.
fn Ledger.plain_sum_with(self, releases: [Release], epsilons: [Epsilon]) -> Epsilon {
  proved require @are_epsilons_of(releases, epsilons)

  claim identical(result, accountant.sum_of_epsilons(@entries + releases, @delta))
  claim result >= @plain_sum

  var plain_sum = @plain_sum
  for at, each in epsilons {
    invariant identical(plain_sum, accountant.sum_of_epsilons(@entries + releases[..at], @delta))
    invariant plain_sum >= @plain_sum

    plain_sum += each
  }

  plain_sum
}

// Sets aside room for a release. Call this before the release runs.
pub fn Ledger.reserve(edit self, release: Release) -> Reservation fails OverBudget {
  claim succeeds == ((old self).needed_for(release) <= @budget)
  claim if fails { identical(self, old self) }
  claim if succeeds {
    result.release == release and @pending == old @pending + [release]
  }

  claim if succeeds {
    result.name is none and @pending_names == old @pending_names + [none]
  }

  claim if fails OverBudget(refusal) {
    refusal.needed == @needed_for(release) and refusal.budget == @budget
  }

  claim @has_record_of(old self) and identical(@parked_names, old @parked_names)
  claim if succeeds { @can_undo_to(old self) }
  claim if succeeds {
    @could_have_given(result) and @pending_ids == old @pending_ids + [result.id]
  }

  id = @grant([release], name: none)
  Reservation { release, name: none, id, issuer: @issuer() }
}

// Like `reserve`, for a job with a name that no entry or pending release has.
pub fn Ledger.reserve_as(edit self, name: Str, release: Release) -> Reservation
    fails BadName | OverBudget {
  spec is_free =
    not name.is_empty() and not (old @entry_names + old @pending_names).any(each => each == name)

  claim succeeds == (is_free and (old self).needed_for(release) <= @budget)
  claim (fails BadName) == not is_free
  claim if fails { identical(self, old self) }
  claim if succeeds {
    result.release == release and @pending == old @pending + [release]
  }

  claim if succeeds {
    result.name == name and @pending_names == old @pending_names + [result.name]
  }

  claim if fails OverBudget(refusal) {
    refusal.needed == @needed_for(release) and refusal.budget == @budget
  }

  claim @has_record_of(old self) and identical(@parked_names, old @parked_names)
  claim if succeeds { @can_undo_to(old self) }
  claim if succeeds {
    @could_have_given(result) and @pending_ids == old @pending_ids + [result.id]
  }

  job = names.given(name) else fail BadName.empty
  if @pending_names.has(job) { fail BadName.already_pending }
  if @entry_names.has(job) { fail BadName.already_committed }
  id = @grant([release], name: job)
  Reservation { release, name: job, id, issuer: @issuer() }
}

// Makes each release a pending job, if they all fit, and returns the first one's number.
fn Ledger.grant(edit self, releases: [Release], name: Name?) -> Int fails OverBudget {
  proved require name is none or (releases.size == 1 and @is_free(name))

  epsilons = accountant.epsilons_of(releases, @delta)
  needed = @needed_with(@pending + releases, @pending_epsilons + epsilons)
  if needed > @budget { fail OverBudget { needed, budget: @budget } }
  approved = replace(edit @approved, @entries + @pending + releases)
  @undo = Undo { approved, pending_size: @pending.size }
  first_id = @next_id
  @next_id += releases.size
  @pending.extend(releases)
  @pending_names.append(List.filled(releases.size, name))
  @pending_ids.append(List.filled_by(releases.size, at => first_id + at))
  @pending_epsilons.append(epsilons)
  first_id
}

// This takes one search, however many releases there are.
fn Ledger.add_entries(edit self, releases: [Release], name: Name?, epsilons: [Epsilon]) {
  proved require @are_epsilons_of(releases, epsilons)
  proved require name is none or (releases.size == 1 and @is_free(name))
  proved require @undo is none
  proved require every kind: Release {
    steps_in_releases(@entries + @pending + releases, kind) <= steps_in_releases(@approved, kind)
  }

  claim @spent
    == max(old @spent, min(accountant.tightest(@entries, @delta), min(@plain_sum, @budget)))

  @plain_sum = @plain_sum_with(releases, epsilons)
  @entries.extend(releases)
  @entry_names.append(List.filled(releases.size, name))
  @steps += releases.sum(release => i128(release.steps))
  @spent = max(@spent, cost_of(@entries, @plain_sum, @budget, @delta))
}

// Three bounds are true of the entries: the search's, the plain sum, and the budget, which
// `reserve` checked for these releases and perhaps more. In exact arithmetic the first is the
// lowest and never falls, so the other comparisons, here and with `spent`, only keep rounding from
// showing.
fn cost_of(entries: [Release], plain_sum: Epsilon, budget: Epsilon, delta: Delta) -> Epsilon {
  searched: Epsilon = accountant.tightest(entries, delta)
  min(searched, min(plain_sum, budget))
}

// Returns where the reservation's job is among the pending ones.
fn Ledger.position_of(self, reservation: Reservation) -> Int {
  claim result == @place_of(reservation)
  claim 0 <= result < @pending.size and reservation.issuer == @issuer()
  claim @pending[result] == reservation.release and @pending_names[result] == reservation.name
  claim if reservation.name is some(job) { @is_out(job) }

  // A parked job has no reservation out, so this one would be from a ledger with the same issuer.
  is_parked = reservation.name is some(job) and @parked_names.has(job)
  if reservation.issuer == @issuer()
      and not is_parked
      and @pending_ids.find_last_where(id => id == reservation.id) is some(at)
      and @pending[at] == reservation.release
      and @pending_names[at] == reservation.name {
    return at
  }

  panic("this reservation is from another ledger")
}

fn Ledger.remove_pending(edit self, from: Int, to: Int) {
  proved require @are_out(from, to)

  @undo = none
  @pending.remove_range(from, to)
  @pending_names.remove_range(from, to)
  @pending_ids.remove_range(from, to)
  @pending_epsilons.remove_range(from, to)
}
