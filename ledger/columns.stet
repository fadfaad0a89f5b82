// Callers read the jobs' releases and names as separate lists, so that's how a ledger keeps them.
// A list of whole jobs beside those would only be more to move whenever one finishes. Only the
// functions here change the lists, and the rest of the ledger hands them whole jobs.

part of ledger

data Hold {
  // Equal jobs with no name differ only in this number.
  id: Int,
  // The release's own epsilon, which is kept so that it's searched for only once.
  epsilon: Epsilon,
}

// Makes the jobs pending, given each one's own epsilon, and numbers them from `next_id`.
fn Ledger.add_pending(edit self, added: Batch, epsilons: [Epsilon]) {
  proved require @has_room_for(added) and @are_epsilons_of(added.releases(), epsilons)

  first_id = @next_id
  @next_id += added.size()
  @pending.append(added.releases())
  @pending_names.append(added.names())
  @holds.append(List.filled_by(added.size(), at => Hold {
    id: first_id + at,
    epsilon: epsilons[at],
  }))
}

fn Ledger.remove_pending(edit self, from: Int, to: Int) {
  proved require @are_out(from, to)

  @undo = none
  @pending.remove_range(from, to)
  @pending_names.remove_range(from, to)
  @holds.remove_range(from, to)
}

// Records the jobs, given each one's own epsilon. This takes one search, however many there are.
fn Ledger.add_entries(edit self, added: Batch, epsilons: [Epsilon]) {
  proved require @has_room_for(added) and @are_epsilons_of(added.releases(), epsilons)
  proved require @undo is none

  claim @spent
    == max(old @spent, min(accountant.tightest(@entries, @delta), min(@plain_sum, @budget)))

  releases = added.releases()
  @plain_sum = @plain_sum_with(releases, epsilons)
  @steps += releases.sum(release => i128(release.steps))
  @entries.append(releases)
  @entry_names.append(added.names())

  // In exact arithmetic the epsilon never falls, so this only corrects rounding.
  @spent = max(@spent, capped_epsilon(@entries, @plain_sum, @budget, @delta))
}

fn Ledger.pending_epsilons(self, from: Int, to: Int) -> List<Epsilon> {
  @holds[from..to].map(hold => hold.epsilon)
}
