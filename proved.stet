// Laws about several calls. This file is only here for its proofs, and users can't import it.

import ./ledger { Ledger }
import ./release { Release }

// Whether the reservation is refused or cancelled, nothing that a caller can read has changed.
pub fn reserve_then_cancel(edit ledger: Ledger, release: Release) {
  claim ledger.has_record_of(old ledger) and ledger.pending == old ledger.pending
  claim ledger.budget == old ledger.budget and ledger.delta == old ledger.delta

  ledger.cancel(ledger.reserve(release))
}
