// Laws about several calls. This file is only here for its proofs, and users can't import it.

import ./ledger { Ledger }
import ./release { Release }

// Whether the reservation is refused or cancelled, nothing that a caller can read has changed.
pub fn reserve_then_cancel(edit ledger: Ledger, release: Release) {
  claim ledger.has_record_of(old ledger) and ledger.pending == old ledger.pending
  claim ledger.budget == old ledger.budget and ledger.delta == old ledger.delta

  ledger.cancel(ledger.reserve(release))
}

// With nothing else pending, a release takes `spent` to exactly what `needed_for` said beforehand.
pub fn reserve_then_commit(edit ledger: Ledger, release: Release) {
  claim if succeeds and (old ledger).pending.is_empty() {
    ledger.spent == (old ledger).needed_for(release)
  }

  ledger.commit(ledger.reserve(release))
}
