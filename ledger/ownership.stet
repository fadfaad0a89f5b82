// Ties a reservation to its own ledger and its own jobs.

part of ledger

// Holds a release's share of the budget. Every path has to pass it to `commit`, `commit_steps`,
// `cancel` or `park`, on the ledger that it came from.
pub unique type Reservation {
  pub readonly release: Release,
  // The job's name.
  pub readonly name: Name?,
  id: Int,
  mark: Mark,
} must finish

internal type Digest = [u8; 32]

// What a reservation knows its ledger by. A restored ledger has the name and the jobs of the one
// that saved its text, so only the origin tells those two apart.
data Mark { name: Name?, origin: Digest? }

fn Ledger.mark(self) -> Mark { Mark { name: @name, origin: @origin } }

// Returns where the reservation's job is among the pending ones.
fn Ledger.position_of(self, reservation: Reservation) -> Int {
  claim result == @place_of(reservation)
  claim 0 <= result < @pending.size and reservation.mark == @mark()
  claim @pending[result] == reservation.release and @pending_names[result] == reservation.name
  claim if reservation.name is some(job) { @is_out(job) }

  // A parked job has no reservation out, so this one would be from a ledger with the same mark.
  is_parked = reservation.name is some(job) and @parked_names.has(job)
  if reservation.mark == @mark()
      and not is_parked
      and @holds.find_last_where(hold => hold.id == reservation.id) is some(at)
      and @pending_job(at) == Job { name: reservation.name, release: reservation.release } {
    return at
  }

  panic("this reservation is from another ledger")
}
