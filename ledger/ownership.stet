// Ties a reservation to its own ledger and its own jobs.

part of ledger

internal type Digest = [u8; 32]

// What a reservation knows its ledger by. A restored ledger has the name and the jobs of the one
// that saved its text, so only the origin tells those two apart.
data Mark { name: Name?, origin: Digest? }

// Which ledger granted a reservation or a list, whose jobs are numbered from `first_id` on.
data Receipt { mark: Mark, first_id: Int }

fn Ledger.receipt(self, first_id: Int) -> Receipt {
  Receipt { mark: Mark { name: @name, origin: @origin }, first_id }
}

// Returns where the receipt's jobs start among the pending ones, or panics if this ledger doesn't
// have them out. Nothing comes between them, since they were reserved together.
fn Ledger.position_of(self, receipt: Receipt, batch: Batch) -> Int {
  claim @has_out(receipt, batch, at: result)
  claim batch.size() == 0 or @holds.find_where(hold => hold.id == receipt.first_id) == result

  from = @holds.partition_point(hold => hold.id < receipt.first_id)

  // Two ledgers can have the same mark, so the jobs are compared too. A parked job has no
  // reservation out, so one that's offered for it is the other ledger's.
  is_ours = receipt.mark.name == @name
    and receipt.mark.origin == @origin
    and batch.size() <= @pending.size - from
    and every i in 0..batch.size() {
      @holds[from + i].id == receipt.first_id + i
        and batch.has_at(i, @pending_names[from + i], @pending[from + i])
        and not (@pending_names[from + i] is some(job) and @parked_names.has(job))
    }

  if not is_ours { panic("this reservation is from another ledger") }
  from
}
