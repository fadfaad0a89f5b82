// Keeps the evidence that a ledger is within its budget, which restoring asks for.
//
// In exact arithmetic, a part of some releases never costs more than the whole. With rounding, it
// can cost a last digit more. So once a job is cancelled or cut short, or jobs are committed out of
// order, what's left in a full ledger can seem to be over the budget. Restoring has no tolerance,
// and would refuse that ledger's own text.
//
// `approved` prevents that. It's the list of releases that was last found to fit, and has every
// step that has run or may yet run. `save` writes it whenever the jobs don't fit by themselves.
//
// Each grant replaces `approved`, so reserving and then cancelling could change the saved text.
// `undo` prevents that, by keeping the list from before the newest grant. It's none once anything
// has been committed or cancelled, since the older list may no longer have all the steps.

part of ledger

data Undo { approved: List<Release>, pending_size: Int }

// Approves a plan whose new jobs are about to become pending.
fn Ledger.approve(edit self, take releases: List<Release>) {
  proved require is_within_budget(releases, @budget, @delta)
  proved require every kind: Release {
    steps_in_releases(@entries + @pending, kind) <= steps_in_releases(releases, kind)
  }

  @undo = Undo { approved: replace(edit @approved, releases), pending_size: @pending.size }
}

// Removes the pending jobs in that range. If they're just those of the newest grant, what was
// approved before it comes back.
fn Ledger.withdraw(edit self, from: Int, to: Int) {
  proved require @are_out(from, to)

  undo = @undo.take()
  @remove_pending(from, to)
  if undo is some(before) and before.pending_size == from and from == @pending.size {
    @approved = before.approved
  }
}
