// A record of releases, kept within a budget.

part ledger/lists, ledger/saving, ledger/specs

import sha256
import ./accountant { Delta, Epsilon }
import ./names { Name, uses_of }
import ./record { BadRecord, Job, Record, names_of, releases_of }
import ./refusals { BadCount, BadName, NotParked, OverBudget }
import ./release { Release, is_part_of, steps_in_releases }

// The entries together are (spent, delta)-private. A ledger can't be copied, since each copy could
// spend the whole budget.
pub unique type Ledger {
  pub readonly name: Name?,
  // The digest of the text that it was restored from, if it was.
  origin: Digest? = none,
  pub readonly budget: Epsilon,
  pub readonly delta: Delta,
  // The releases that have been committed, oldest first.
  pub readonly entries: List<Release> = [],
  // Each entry's job, at the same position.
  pub readonly entry_names: List<Name?> = [],
  // The releases that are reserved, and haven't been committed or cancelled yet, oldest first.
  pub readonly pending: List<Release> = [],
  // Each pending release's job, at the same position.
  pub readonly pending_names: List<Name?> = [],
  // Each pending job's number, at the same position. Equal jobs with no name differ only in this.
  pending_ids: List<Int> = [],
  next_id: Int = 0,
  // The pending jobs that have no reservation out.
  parked_names: Set<Name> = Set(),
  // Each pending release's own epsilon, so that it's searched for only once.
  pending_epsilons: List<Epsilon> = [],
  pub readonly spent: Epsilon = 0.0,
  // The sum of the entries' own epsilons.
  pub readonly plain_sum: Epsilon = 0.0,
  // The sum of the entries' steps. No list of Ints can overflow it.
  pub readonly steps: i128 = 0,
  // The releases that were last found to fit in the budget together. By rounding, a part of them
  // may not, so `save` can need them all to show that it's within the budget.
  approved: List<Release> = [],
  // How things stood before the newest reservation, so that cancelling that leaves no trace in the
  // saved text. It's none once anything has been committed or cancelled.
  undo: Undo? = none,
}
  // Every step that has run or may yet run is in one list of releases that fits in the budget. This
  // doesn't rely on `spent`, which `commit` caps.
  claim accountant.tightest(@approved, @delta) <= @budget
    or accountant.sum_of_epsilons(@approved, @delta) <= @budget
  claim every kind: Release {
    steps_in_releases(@entries, kind) + steps_in_releases(@pending, kind)
      <= steps_in_releases(@approved, kind)
  }
  claim if @undo is some(before) {
    0 <= before.pending_size <= @pending.size
      and (accountant.tightest(before.approved, @delta) <= @budget
        or accountant.sum_of_epsilons(before.approved, @delta) <= @budget)
      and every kind: Release {
        steps_in_releases(@entries, kind) + steps_in_releases(@pending[..before.pending_size], kind)
          <= steps_in_releases(before.approved, kind)
      }
  }
  claim @spent <= @budget
  claim @spent <= @plain_sum
  claim identical(@plain_sum, accountant.sum_of_epsilons(@entries, @delta))
  claim @pending_epsilons.size == @pending.size
  claim every i in 0..@pending.size {
    identical(@pending_epsilons[i], accountant.tightest([@pending[i]], @delta))
  }
  claim @steps == @entries.sum(entry => entry.steps)
  // Nothing that was committed is left out of the reported epsilon.
  claim @spent >= min(accountant.tightest(@entries, @delta), min(@plain_sum, @budget))
  claim @entry_names.size == @entries.size and @pending_names.size == @pending.size
  // The pending jobs are in the order reserved, and no two have the same number.
  claim @pending_ids.size == @pending.size
  claim every later in 0..@pending_ids.size {
    @pending_ids[later] < @next_id
      and every at in 0..later { @pending_ids[at] < @pending_ids[later] }
  }
  // No job is pending twice, committed twice, or both pending and committed.
  claim every job: Name {
    uses_of(@entry_names, job) + uses_of(@pending_names, job) <= 1
  }
  claim every job in @parked_names { @pending_names.has(job) }
  claim every method {
    @spent >= old @spent and @name == old @name and @budget == old @budget and @delta == old @delta
  }
  claim every method { @origin == old @origin and @next_id >= old @next_id }

data Undo { approved: List<Release>, pending_size: Int }

internal type Digest = [u8; 32]

// What a reservation knows its ledger by. A restored ledger has the name and the jobs of the one
// that saved its text, so only the origin tells those two apart.
data Issuer { name: Name?, origin: Digest? }

fn Ledger.issuer(self) -> Issuer { Issuer { name: @name, origin: @origin } }

// Holds a release's share of the budget. Every path has to pass it to `commit`, `commit_steps`,
// `cancel` or `park`, on the ledger that it came from.
pub unique type Reservation {
  pub readonly release: Release,
  // The job's name.
  pub readonly name: Name?,
  id: Int,
  issuer: Issuer,
} must finish

// A refusal gives the reservation back, which a failure couldn't do, so this has to be matched.
pub unique type CountOutcome = committed | refused(Reservation, BadCount)

pub fn Ledger.new(budget: Epsilon, delta: Delta, name: Str? = none) -> Ledger {
  claim result.name == names.given(name) and result.has_origin(none)
  claim result.budget == budget and result.delta == delta and result.spent == 0.0
  claim result.entries.is_empty() and result.pending.is_empty()

  Ledger { name: names.given(name), budget, delta }
}

// Returns the epsilon that would be spent if this release and all the pending ones were committed.
pub fn Ledger.needed_for(self, release: Release) -> Epsilon {
  spec together = @entries + @pending + [release]
  spec sum = accountant.sum_of_epsilons(together, @delta)

  claim @spent <= result <= sum
  claim result == max(@spent, min(accountant.tightest(together, @delta), sum))

  alone: Epsilon = accountant.tightest([release], @delta)
  @needed_with(@pending + [release], @pending_epsilons + [alone])
}

// Returns the epsilon of the entries and these releases, given each one's own. This takes the plain
// sum from what the ledger has kept, where `accountant.epsilon` would search again for every
// release.
fn Ledger.needed_with(self, releases: [Release], epsilons: [Epsilon]) -> Epsilon {
  proved require @are_epsilons_of(releases, epsilons)

  claim result == @cost_with(releases)

  plain_sum = @plain_sum_with(releases, epsilons)
  searched: Epsilon = accountant.tightest(@entries + releases, @delta)
  max(@spent, min(searched, plain_sum))  // As in `commit`, this only corrects rounding.
}

// Returns the plain sum of the entries and these releases, given each one's own epsilon.
fn Ledger.plain_sum_with(self, releases: [Release], epsilons: [Epsilon]) -> Epsilon {
  proved require @are_epsilons_of(releases, epsilons)

  claim identical(result, accountant.sum_of_epsilons(@entries + releases, @delta))
  claim result >= @plain_sum

  var plain_sum = @plain_sum
  for at, each in epsilons {
    invariant identical(plain_sum, accountant.sum_of_epsilons(@entries + releases[..at], @delta))
    invariant plain_sum >= @plain_sum

    plain_sum += each
  }

  plain_sum
}

// Sets aside room for a release. Call this before the release runs.
pub fn Ledger.reserve(edit self, release: Release) -> Reservation fails OverBudget {
  claim succeeds == ((old self).needed_for(release) <= @budget)
  claim if fails { identical(self, old self) }
  claim if succeeds {
    result.release == release and @pending == old @pending + [release]
  }

  claim if succeeds {
    result.name is none and @pending_names == old @pending_names + [none]
  }

  claim if fails OverBudget(refusal) {
    refusal.needed == @needed_for(release) and refusal.budget == @budget
  }

  claim @has_record_of(old self) and identical(@parked_names, old @parked_names)
  claim if succeeds { @can_undo_to(old self) }
  claim if succeeds {
    @could_have_given(result) and @pending_ids == old @pending_ids + [result.id]
  }

  id = @grant([release], name: none)
  Reservation { release, name: none, id, issuer: @issuer() }
}

// Like `reserve`, for a job with a name that no entry or pending release has.
pub fn Ledger.reserve_as(edit self, name: Str, release: Release) -> Reservation
    fails BadName | OverBudget {
  spec is_free =
    not name.is_empty() and not (old @entry_names + old @pending_names).any(each => each == name)

  claim succeeds == (is_free and (old self).needed_for(release) <= @budget)
  claim (fails BadName) == not is_free
  claim if fails { identical(self, old self) }
  claim if succeeds {
    result.release == release and @pending == old @pending + [release]
  }

  claim if succeeds {
    result.name == name and @pending_names == old @pending_names + [result.name]
  }

  claim if fails OverBudget(refusal) {
    refusal.needed == @needed_for(release) and refusal.budget == @budget
  }

  claim @has_record_of(old self) and identical(@parked_names, old @parked_names)
  claim if succeeds { @can_undo_to(old self) }
  claim if succeeds {
    @could_have_given(result) and @pending_ids == old @pending_ids + [result.id]
  }

  job = names.given(name) else fail BadName.empty
  if @pending_names.has(job) { fail BadName.already_pending }
  if @entry_names.has(job) { fail BadName.already_committed }
  id = @grant([release], name: job)
  Reservation { release, name: job, id, issuer: @issuer() }
}

// Makes each release a pending job, if they all fit, and returns the first one's number.
fn Ledger.grant(edit self, releases: [Release], name: Name?) -> Int fails OverBudget {
  proved require name is none or (releases.size == 1 and @is_free(name))

  epsilons = accountant.epsilons_of(releases, @delta)
  needed = @needed_with(@pending + releases, @pending_epsilons + epsilons)
  if needed > @budget { fail OverBudget { needed, budget: @budget } }
  approved = replace(edit @approved, @entries + @pending + releases)
  @undo = Undo { approved, pending_size: @pending.size }
  first_id = @next_id
  @next_id += releases.size
  @pending.extend(releases)
  @pending_names.append(List.filled(releases.size, name))
  @pending_ids.append(List.filled_by(releases.size, at => first_id + at))
  @pending_epsilons.append(epsilons)
  first_id
}

// Records a release that has run. It can't be refused, since the privacy is already spent.
pub fn Ledger.commit(edit self, take reservation: Reservation) {
  spec place = (old self).place_of(old reservation)

  claim (old self).could_have_given(old reservation)
  claim @has_pending_of(old self, without: place, count: 1) and @approved == old @approved
  claim identical(@entries, old @entries + [old reservation.release])
  claim is_permutation(@pending + [old reservation.release], old @pending)
  claim @entry_names == old @entry_names + [old reservation.name]
  claim is_permutation(@pending_names + [old reservation.name], old @pending_names)
  claim identical(@parked_names, old @parked_names)
  claim @spent <= max(old @spent, accountant.tightest(@entries, @delta))

  at = @position_of(reservation)
  Reservation { release, name, .. } = take reservation
  alone = @pending_epsilons[at]
  @remove_pending(at, at + 1)
  @add_entries([release], name, [alone])
}

// Like `commit`, for a job that ran this many steps. Up to the planned number always fit. A job
// that stopped because of its data or its results has to be committed as planned instead.
pub fn Ledger.commit_steps(edit self, take reservation: Reservation, steps: Int) -> CountOutcome {
  spec reserved = old reservation.release
  spec place = (old self).place_of(old reservation)
  spec others = (old @pending)[..place] + (old @pending)[place + 1..]

  claim (old self).could_have_given(old reservation)
  claim (result is :refused(_, :below_one)) == (steps < 1)
  claim if 1 <= steps <= reserved.steps { result is :committed }
  claim every counted: Release {
    if counted.is_like(reserved) and counted.steps == steps and steps > reserved.steps {
      cost = (old self).cost_with(others + [counted])
      (result is :committed) == (cost <= @budget)
        and (result is :committed
          or result is :refused(_, :over_budget(refusal))
            and refusal.needed == cost
            and refusal.budget == @budget)
    }
  }

  claim if result is :refused(job, _) {
    identical(self, old self) and identical(job, old reservation)
  }

  claim if result is :committed {
    @entries.last() is some(entry)
      and entry.is_like(reserved)
      and entry.steps == steps
      and identical(@entries, old @entries + [entry])
      and @entry_names == old @entry_names + [old reservation.name]
  }

  claim if result is :committed { @has_pending_of(old self, without: place, count: 1) }
  claim if steps <= reserved.steps { @approved == old @approved }
  claim identical(@parked_names, old @parked_names)
  claim @spent <= max(old @spent, accountant.tightest(@entries, @delta))

  at = @position_of(reservation)
  planned = @pending[at]
  ran = Release(planned.rate, planned.noise, steps) catch _ {
    return :refused(reservation, :below_one)
  }

  alone: Epsilon = accountant.tightest([ran], @delta)
  if steps > planned.steps {
    // The other pending jobs keep their room, since their commits can't be refused.
    uncommitted = @pending[..at] + @pending[at + 1..] + [ran]
    epsilons = @pending_epsilons[..at] + @pending_epsilons[at + 1..] + [alone]
    needed = @needed_with(uncommitted, epsilons)
    if needed > @budget {
      return :refused(reservation, :over_budget(OverBudget { needed, budget: @budget }))
    }

    @approved = @entries + uncommitted
  }

  Reservation { name, .. } = take reservation
  @remove_pending(at, at + 1)
  @add_entries([ran], name, [alone])
  :committed
}

// This takes one search, however many releases there are.
fn Ledger.add_entries(edit self, releases: [Release], name: Name?, epsilons: [Epsilon]) {
  proved require @are_epsilons_of(releases, epsilons)
  proved require name is none or (releases.size == 1 and @is_free(name))
  proved require @undo is none
  proved require every kind: Release {
    steps_in_releases(@entries + @pending + releases, kind) <= steps_in_releases(@approved, kind)
  }

  claim @spent
    == max(old @spent, min(accountant.tightest(@entries, @delta), min(@plain_sum, @budget)))

  @plain_sum = @plain_sum_with(releases, epsilons)
  @entries.extend(releases)
  @entry_names.append(List.filled(releases.size, name))
  @steps += releases.sum(release => i128(release.steps))
  @spent = max(@spent, cost_of(@entries, @plain_sum, @budget, @delta))
}

// Three bounds are true of the entries: the search's, the plain sum, and the budget, which
// `reserve` checked for these releases and perhaps more. In exact arithmetic the first is the
// lowest and never falls, so the other comparisons, here and with `spent`, only keep rounding from
// showing.
fn cost_of(entries: [Release], plain_sum: Epsilon, budget: Epsilon, delta: Delta) -> Epsilon {
  searched: Epsilon = accountant.tightest(entries, delta)
  min(searched, min(plain_sum, budget))
}

// Gives back the room of a release that published nothing.
pub fn Ledger.cancel(edit self, take reservation: Reservation) {
  spec place = (old self).place_of(old reservation)

  claim (old self).could_have_given(old reservation)
  claim @has_record_of(old self) and identical(@parked_names, old @parked_names)
  claim is_permutation(@pending + [old reservation.release], old @pending)
  claim @has_pending_of(old self, without: place, count: 1)
  claim if place == @pending.size { @has_undone(old self) }
  claim is_permutation(@pending_names + [old reservation.name], old @pending_names)

  at = @position_of(reservation)
  Reservation { .. } = take reservation
  @withdraw(at, at + 1)
}

// Cancels the pending jobs in that range.
fn Ledger.withdraw(edit self, from: Int, to: Int) {
  proved require @are_out(from, to)

  undo = @undo.take()
  @remove_pending(from, to)
  if undo is some(before) and before.pending_size == from and from == @pending.size {
    @approved = before.approved
  }
}

// Gives up a named reservation, and leaves its release pending until the job is resumed.
pub fn Ledger.park(edit self, take reservation: Reservation) {
  claim (old self).could_have_given(old reservation)
  claim identical(self, Ledger { ..old self, parked_names: @parked_names })
  claim old reservation.name is some(job) and (old self).is_out(job) and @is_parked(job)
  claim every other: Name {
    other == old reservation.name or @is_parked(other) == (old self).is_parked(other)
  }

  _ = @position_of(reservation)
  Reservation { name, .. } = take reservation
  @parked_names.add(name else panic("a reservation with no name can't be parked"))
}

// Returns the names of the parked jobs, in the order that they were reserved.
pub fn Ledger.parked(self) -> List<Name> {
  claim every job: Name { result.has(job) == @is_parked(job) }

  @pending_names.filter_map(name => name).filter(job => @parked_names.has(job))
}

// Gives back a parked job's reservation.
pub fn Ledger.resume(edit self, name: Str) -> Reservation fails NotParked {
  claim succeeds == (old self).is_parked(name)
  claim if fails { identical(self, old self) }
  claim identical(self, Ledger { ..old self, parked_names: @parked_names })
  claim every job: Name {
    @is_parked(job) == (job != name and (old self).is_parked(job))
  }

  claim if succeeds { result.name == name and @could_have_given(result) }

  if not @parked_names.swap_remove(name) { fail NotParked { name } }
  at = @pending_names.find_where(each => each == name) else panic("a parked job is pending")
  Reservation {
    release: @pending[at],
    name: @pending_names[at],
    id: @pending_ids[at],
    issuer: @issuer(),
  }
}

// Returns where the reservation's job is among the pending ones.
fn Ledger.position_of(self, reservation: Reservation) -> Int {
  claim result == @place_of(reservation)
  claim 0 <= result < @pending.size and reservation.issuer == @issuer()
  claim @pending[result] == reservation.release and @pending_names[result] == reservation.name
  claim if reservation.name is some(job) { @is_out(job) }

  // A parked job has no reservation out, so this one would be from a ledger with the same issuer.
  is_parked = reservation.name is some(job) and @parked_names.has(job)
  if reservation.issuer == @issuer()
      and not is_parked
      and @pending_ids.find_last_where(id => id == reservation.id) is some(at)
      and @pending[at] == reservation.release
      and @pending_names[at] == reservation.name {
    return at
  }

  panic("this reservation is from another ledger")
}

fn Ledger.remove_pending(edit self, from: Int, to: Int) {
  proved require @are_out(from, to)

  @undo = none
  @pending.remove_range(from, to)
  @pending_names.remove_range(from, to)
  @pending_ids.remove_range(from, to)
  @pending_epsilons.remove_range(from, to)
}
