// Ties a reservation to its own ledger and its own jobs.

part of ledger

internal type Digest = [u8; 32]

// What a reservation knows its ledger by. A restored ledger has the name and the jobs of the one
// that saved its text, so only the origin tells those two apart.
data Mark { name: Name?, origin: Digest? }

fn Ledger.mark(self) -> Mark { Mark { name: @name, origin: @origin } }

// Which ledger granted a reservation or a list, whose jobs are numbered from `first_id` on.
data Receipt { mark: Mark, first_id: Int }

// Returns where the receipt's jobs start among the pending ones, or panics if this ledger doesn't
// have them out. Nothing comes between them, since they were reserved together.
fn Ledger.position_of(self, receipt: Receipt, batch: Batch) -> Int {
  claim @has_out(receipt, batch, at: result)

  from = @holds.partition_point(hold => hold.id < receipt.first_id)
  is_ours = receipt.mark == @mark()
    and batch.size() <= @pending.size - from
    and every i in 0..batch.size() { @is_out_at(from + i, receipt.first_id + i, batch.job(i)) }

  if not is_ours { panic("this reservation is from another ledger") }
  from
}

// Two ledgers can have the same mark, so the job is compared too. A parked one has no reservation
// out, so any that's offered for it is the other ledger's.
fn Ledger.is_out_at(self, at: Int, id: Int, job: Job) -> Bool {
  @holds[at].id == id
    and @pending[at] == job.release
    and @pending_names[at] == job.name
    and not (job.name is some(name) and @parked_names.has(name))
}
