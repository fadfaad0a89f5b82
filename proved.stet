// Laws about several calls. This file is only here for its proofs, and users can't import it.

import sha256
import ./jobs
import ./ledger { Digest, Ledger, Reservation }
import ./names { Name }
import ./release { Release, copies }

// Whether the reservation is refused or cancelled, nothing that a caller can read has changed.
pub fn reserve_then_cancel(edit ledger: Ledger, release: Release) {
  claim ledger.looks_like(old ledger)

  ledger.cancel(ledger.reserve(release))
}

// The same holds of a named job, so its name is free again.
pub fn reserve_as_then_cancel(edit ledger: Ledger, name: Str, release: Release) {
  claim ledger.looks_like(old ledger)

  ledger.cancel(ledger.reserve_as(name, release))
}

// The same holds of a list.
pub fn reserve_all_then_cancel(edit ledger: Ledger, releases: [Release]) {
  claim ledger.looks_like(old ledger)

  ledger.cancel_all(ledger.reserve_all(releases))
}

// With nothing else pending, a release takes `spent` to exactly what `needed_for` said beforehand.
pub fn reserve_then_commit(edit ledger: Ledger, release: Release) {
  claim if succeeds and (old ledger).pending.is_empty() {
    ledger.spent == (old ledger).needed_for(release)
  }

  _ = ledger.needed_for(release)  // This shows the prover that the claim's call returns.
  spec together = ledger.entries + ledger.pending + [release]
  ledger.commit(ledger.reserve(release))
  prove if (old ledger).pending.is_empty() { identical(ledger.entries, together) }
}

// Finishing a job leaves those reserved after it in order, even if they're equal to it.
pub fn finish_first_of_three(
  edit ledger: Ledger,
  first: Release,
  second: Release,
  third: Release,
  commits: Bool,
) -> (Reservation, Reservation) {
  claim ledger.pending == old ledger.pending + [second, third]

  job = granted(edit ledger, first)
  others = (granted(edit ledger, second), granted(edit ledger, third))
  if commits { ledger.commit(take job) } else { ledger.cancel(take job) }
  others
}

fn granted(edit ledger: Ledger, release: Release) -> Reservation {
  ledger.reserve(release) catch _ { panic("the law is about releases that fit") }
}

// Giving the planned count is the same as committing. A ledger can't be copied, so this takes
// twins.
pub fn planned_count(
  edit counted: Ledger,
  take job: Reservation,
  edit plain: Ledger,
  take same_job: Reservation,
) {
  proved require identical(counted, plain) and identical(job, same_job)

  claim counted.looks_like(plain)

  plain.commit(take same_job)
  steps = job.release.steps
  match counted.commit_steps(take job, steps) {
    :committed => {}
    :refused(again, _) => counted.cancel(take again)
  }

  prove identical(counted.entries, plain.entries)
  prove identical(counted.plain_sum, plain.plain_sum) and counted.steps == plain.steps
  prove counted.spent == plain.spent
}

// This is `save` and then `restore`, without the text between them.
pub fn restart(ledger: Ledger, origin: Digest) -> Ledger {
  claim succeeds

  // A restart never gives budget back.
  claim if succeeds {
    result.budget == ledger.budget and result.delta == ledger.delta
  }

  claim if succeeds {
    result.spent >= ledger.spent and result.entries.starts_with(ledger.entries)
  }

  claim if succeeds {
    every release: Release {
      copies(result.entries + result.pending, release)
        == copies(ledger.entries + ledger.pending, release)
    }
  }

  claim if succeeds {
    every job: Name { result.is_parked(job) == ledger.pending_names.has(job) }
  }

  claim if succeeds and not ledger.pending_names.has(none) {
    result.has_record_of(ledger)
      and result.pending == ledger.pending
      and result.pending_names == ledger.pending_names
  }

  saved = ledger.to_record()
  spec named = saved.pending.filter(job => job.name is not none)
  spec unnamed = saved.pending.filter(job => job.name is none)
  proof jobs.split_by_name(saved.entries, saved.pending)
  prove identical(
    (saved.entries + saved.pending).map(job => job.release),
    ledger.entries + ledger.pending,
  )
  prove if not ledger.pending_names.has(none) {
    every job in saved.pending { job.name is not none }
  }

  prove if not ledger.pending_names.has(none) {
    identical(named, saved.pending) and unnamed.is_empty()
  }

  restored = Ledger.from_record(saved, origin)
  prove identical(
    restored.entries,
    saved.entries.map(job => job.release) + unnamed.map(job => job.release),
  )
  prove identical(restored.pending, named.map(job => job.release))
  prove every name: Name {
    restored.pending_names.has(name) == saved.pending.any(job => job.name == name)
  }

  prove every name: Name {
    ledger.pending_names.has(name) == saved.pending.any(job => job.name == name)
  }

  prove if not ledger.pending_names.has(none) { identical(restored.entries, ledger.entries) }
  restored
}

// No reservation suits both a ledger that was restored from a text and one that wasn't.
pub proof fn told_apart(before: Ledger, after: Ledger, text: Str, reservation: Reservation) {
  require after.has_origin(sha256.sha256(text)) and not before.has_origin(sha256.sha256(text))

  claim not (before.could_have_given(reservation) and after.could_have_given(reservation))
}
