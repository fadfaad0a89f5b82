# Notes

## Rules that must always hold
1. The epsilon that I'm told is a true bound on what my releases spent, and the tightest that any
   order gives. It's never more than the plain sum of their own epsilons at the same delta, even in a
   refusal.
2. I never spend more than my budget, however many releases I've reserved at once. Nothing over it is
   granted, even by rounding. A list is granted whole, exactly when it fits beside the entries and
   the pending jobs, and an empty one always is.
3. What my ledger has spent never goes down, and a restart never gives budget back. All that was
   committed or pending when I saved still counts when I restore.
4. A release with no steps, or with a sampling rate outside (0, 1], is refused.
5. My step counts add up exactly, with no overflow.
6. A reservation finishes only its own job or list, and leaves the other jobs in the order reserved.
   Committing it records exactly one entry for each release, in order, with exactly my count if I
   give one. Cancelling it records nothing.
7. A refused reservation, list, name, count or resume changes nothing, and neither does an empty list.
8. I can't forget to commit, cancel or park a reservation, even after its count is refused.
9. I can't copy a ledger and spend its budget twice, or use a reservation twice. However often I park,
   resume, save and restore, a ledger has at most one reservation out, and one entry, for a job's
   name. That stops at saved text, which can't show that it's stale, restored twice or carefully
   forged.
10. A restored ledger never takes a reservation from the ledger that saved its text, named or not,
    unless both were restored from that very same text.
11. Text that saving wrote is never refused, however full the budget. Text that's damaged, another
    ledger's or impossible is refused with a reason, and never with a panic.
12. If I store the text as README.md says, every job that has launched is in it, however many run at
    once.

## Other rules
- "Tightest" means by the conversion of Canonne, Kamath and Steinke, but never below the divergence,
  over every order from the first float above 1. That floor makes the plain sum a true bound at the
  same delta (see `conversion_cost`), and loosens an epsilon by at most about delta.
- A release that takes epsilon exactly to the budget is allowed, and an infinite budget refuses
  nothing.
- An epsilon or a divergence whose working overflows is infinite. One under about 1e-270 can lose its
  digits to underflow, and come out as 0.
- Where order / noise is in the millions, `divergence` may return an upper bound and not the exact
  value, and it can be many times too high.
- Steps are totalled in 128 bits, so no release is refused for the size of the total.
- Reservations can be finished in any order, and entries are listed in the order of their commits.
- A reservation from the wrong ledger panics whatever the count, even one that would be refused.
  So does an empty list.
- A name is any non-empty text, and is compared byte for byte. An empty name given to `restore` means
  none.
- Restoring commits the unnamed pending jobs in the order reserved, with one search, as `commit_all`
  does a list. So `spent` can be a last digit below what separate commits give.
- Restoring has no tolerance. A text's `approved` releases have to fit in the budget, and to have at
  least the jobs' steps at each rate and noise multiplier.
- Restoring accepts a `spent` above the entries' epsilon, up to the lower of the plain sum and the
  budget, since rounding can leave it higher.
- Restoring checks the saved numbers to the last digit. A change that moves an epsilon's last digits
  therefore needs a new format version, and a way to read the old one.
