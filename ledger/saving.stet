// Saves a ledger as text, and restores one. record.stet has the text's format.

part of ledger

// Returns the ledger's record as text, for the caller to store.
pub fn Ledger.save(self) -> Text { record.write(@to_record()) }

internal fn Ledger.to_record(self) -> Record {
  claim is_possible(result)
  claim result.name == @name
    and result.budget == @budget
    and result.delta == @delta
    and result.spent == @spent
  claim identical(releases_of(result.entries), @entries)
    and names_of(result.entries) == @entry_names
  claim identical(releases_of(result.pending), @pending)
    and names_of(result.pending) == @pending_names

  (entries, pending) = (jobs_of(@entry_names, @entries), jobs_of(@pending_names, @pending))
  held = @entries + @pending
  prove identical(entries.map(job => job.release) + pending.map(job => job.release), held)
  prove held.is_empty() or steps_in_releases(@approved, held[0]) > 0
  proof jobs.count_names(entries, pending)
  Record {
    name: @name,
    budget: @budget,
    delta: @delta,
    spent: @spent,
    entries,
    pending,
    approved: if fits(held, @budget, @delta) { [] } else { @approved },
  }
}

// Returns the ledger that saved the text, which has to have this name. Each named job that was
// pending is parked. An unnamed one may have run, and can't be asked for, so it's committed.
pub fn Ledger.restore(text: Str, name: Str? = none) -> Ledger fails BadRecord {
  claim if succeeds {
    result.name == names.given(name) and result.has_origin(sha256.sha256(text))
  }

  claim if succeeds { result.is_restored_from(record.parse(text)) }

  saved = record.parse(text)
  if saved.name != names.given(name) { fail :other_ledger(saved.name) }
  Ledger.from_record(saved, origin: sha256.sha256(text))
}

// This doesn't replay the releases, which would take a search for each over all those before it.
internal fn Ledger.from_record(saved: Record, origin: Digest) -> Ledger fails BadRecord {
  claim succeeds == is_possible(saved)
  claim if succeeds { result.is_restored_from(saved) and result.has_origin(origin) }

  Checked { approved, entries, plain_sum } = check(saved)
  unnamed = saved.pending.filter(job => job.name is none)
  named = saved.pending.filter(job => job.name is not none)
  proof jobs.split_by_name(saved.entries, saved.pending)
  prove every kind: Release {
    steps_in_releases(entries, kind)
        + steps_in_releases(releases_of(unnamed), kind)
        + steps_in_releases(releases_of(named), kind)
      <= steps_in_releases(approved, kind)
  }

  var ledger = Ledger {
    name: saved.name,
    origin,
    budget: saved.budget,
    delta: saved.delta,
    steps: entries.sum(entry => i128(entry.steps)),
    entries,
    entry_names: names_of(saved.entries),
    spent: saved.spent,
    plain_sum,
    approved,
  }

  ledger.commit_restored(unnamed)
  ledger.park_restored(named)
  ledger
}

// What checking a record works out on the way, which the ledger needs too.
data Checked { approved: List<Release>, entries: List<Release>, plain_sum: Epsilon }

// Fails unless some ledger could have saved the record.
fn check(saved: Record) -> Checked fails BadRecord {
  spec all = releases_of(saved.entries) + releases_of(saved.pending)

  claim succeeds == is_possible(saved)

  // A caller needs this to use `is_possible`, even on a failure.
  claim all.size <= Size.max_items()
  claim if succeeds {
    identical(result.approved, if saved.approved.is_empty() { all } else { saved.approved })
      and identical(result.entries, releases_of(saved.entries))
      and identical(result.plain_sum, accountant.sum_of_epsilons(result.entries, saved.delta))
  }

  (budget, delta) = (saved.budget, saved.delta)
  every_job = saved.entries + saved.pending
  if repeated_name(every_job) is some(job) { fail :repeated_name(job) }
  held = releases_of(every_job)
  approved = if saved.approved.is_empty() { held } else { saved.approved }
  if not (is_part_of(held, approved) and fits(approved, budget, delta)) { fail :over_budget }

  entries = releases_of(saved.entries)
  plain_sum = accountant.plain_sum(entries, delta)
  if saved.spent > min(plain_sum, budget) { fail :spent_too_much }
  if saved.spent < capped_epsilon(entries, plain_sum, budget, delta) { fail :spent_too_little }
  Checked { approved, entries, plain_sum }
}

fn Ledger.commit_restored(edit self, unnamed: [Job]) {
  proved require @has_room_for(:jobs(unnamed)) and @undo is none

  claim identical(@entries, old @entries + releases_of(unnamed))
  claim @entry_names == old @entry_names + names_of(unnamed)
  claim @spent <= max(old @spent, accountant.tightest(@entries, @delta))
  claim if unnamed.is_empty() { @spent == old @spent }

  if unnamed.is_empty() { return }  // This saves a search.
  @add_entries(:jobs(unnamed), accountant.epsilons_of(releases_of(unnamed), @delta))
}

fn Ledger.park_restored(edit self, named: [Job]) {
  proved require @has_room_for(:jobs(named)) and @pending.is_empty()

  claim identical(@pending, releases_of(named)) and @pending_names == names_of(named)
  claim every job: Name { @is_parked(job) == @pending_names.has(job) }

  @add_pending(:jobs(named), accountant.epsilons_of(releases_of(named), @delta))
  @parked_names = Set.of(named.filter_map(job => job.name))
}
