// Leaves a named job pending with no reservation out, and gives its reservation back later.

part of ledger

// Gives up a named reservation, and leaves its release pending until the job is resumed.
pub fn Ledger.park(edit self, take reservation: Reservation) {
  claim (old self).could_have_given(old reservation)
  claim identical(self, Ledger { ..old self, parked_names: @parked_names })
  claim old reservation.name is some(job) and (old self).is_out(job) and @is_parked(job)
  claim every other: Name {
    other == old reservation.name or @is_parked(other) == (old self).is_parked(other)
  }

  Reservation { release, name, receipt } = take reservation
  at = @position_of(receipt, :jobs([Job { name, release }]))
  @parked_names.add(@pending_names[at] else panic("a reservation with no name can't be parked"))
}

// Returns the names of the parked jobs, in the order that they were reserved.
pub fn Ledger.parked(self) -> List<Name> {
  claim every job: Name { result.has(job) == @is_parked(job) }

  @pending_names.filter_map(name => name).filter(job => @parked_names.has(job))
}

// Gives back a parked job's reservation.
pub fn Ledger.resume(edit self, name: Str) -> Reservation fails NotParked {
  claim succeeds == (old self).is_parked(name)
  claim if fails { identical(self, old self) }
  claim identical(self, Ledger { ..old self, parked_names: @parked_names })
  claim every job: Name {
    @is_parked(job) == (job != name and (old self).is_parked(job))
  }

  claim if succeeds { result.name == name and @could_have_given(result) }

  if not @parked_names.swap_remove(name) { fail NotParked { name } }
  at = @pending_names.find_where(each => each == name) else panic("a parked job is pending")
  Reservation { release: @pending[at], name: @pending_names[at], receipt: @receipt(@holds[at].id) }
}
