# Notes

## Open questions
- **Should a ledger that's restored, saved unchanged and restored again be told from its successor?**
  The second is restored from the first's text, so it should refuse the first's reservations. But
  both come from the very same text, and such ledgers needn't be told apart. They aren't, and
  README.md says so. It would take a count of restores in the text, which would then no longer be
  saved as it was read.

## Rules that must always hold
1. The epsilon that I'm told is a true bound on what my releases spent, and the tightest that any
   order gives.
2. I never spend more than my budget, however many releases I've reserved at once. Nothing over it is
   granted, even by rounding.
3. What my ledger has spent never goes down.
4. I'm never told more than the plain sum of my releases' own epsilons at the same delta, even in a
   refusal.
5. Committing a reservation records exactly one entry, and committing a list records one for each
   release, in order. Cancelling either, or being refused one, records nothing, and I can't forget to
   commit, cancel or park it.
6. A release with no steps, or with a sampling rate outside (0, 1], is refused.
7. My step counts add up exactly, with no overflow.
8. I can't copy a ledger and spend its budget twice, or use a reservation twice. That stops at saved
   text, which can't show that it's stale, restored twice or carefully forged.
9. A restart never gives budget back. All that was committed or pending when I saved still counts
   when I restore, and what I've spent is no lower.
10. However often I park, resume, save and restore, a ledger has at most one reservation out, and one
    entry, for a job's name.
11. A refused name or a failed resume changes nothing.
12. Text that saving wrote is never refused, however full the budget. Text that's damaged, another
    ledger's or impossible is refused with a reason, and never with a panic.
13. A job that I commit with a count has exactly one entry, with exactly that count, and no other job
    is changed.
14. A refused count changes nothing, and I still can't forget to finish that job.
15. If I store the text as README.md says, every job that has launched is in it, however many run at
    once.
16. A restored ledger never takes a reservation from the ledger that saved its text, named or not,
    unless both were restored from that very same text.
17. A reservation finishes only its own job, or its own list, and leaves the other jobs in the order
    reserved.
18. A list is granted whole, exactly when it fits beside the entries and the pending jobs. An empty
    one is always granted, and changes nothing.

## Other rules
- "Tightest" means by the conversion of Canonne, Kamath and Steinke, but never below the divergence,
  over every order from the first float above 1. That floor makes the plain sum a true bound at the
  same delta (see `conversion_cost`), and loosens an epsilon by at most about delta.
- A release that takes epsilon exactly to the budget is allowed.
- An infinite budget refuses nothing. An epsilon or a divergence whose working overflows is infinite.
- An epsilon or a divergence under about 1e-270 can lose its digits to underflow, and come out as 0.
- Steps are totalled in 128 bits, so no release is refused for the size of the total.
- Where order / noise is in the millions, `divergence` may return an upper bound and not the exact
  value, and it can be many times too high.
- Reservations can be finished in any order, and entries are listed in the order of their commits.
- A count from 1 up to the planned steps is never refused, however full the budget. A higher one is
  taken exactly when the budget has room for it beside the entries and the other pending jobs.
  Otherwise it's refused, and the job is left to finish.
- A reservation from the wrong ledger panics whatever the count, even one that would be refused.
  So does an empty list.
- A name is any non-empty text, and is compared byte for byte. An empty name for a ledger, when it's
  made or restored, means none.
- A job's name that's empty, pending or committed is refused before the budget is looked at.
  Cancelling frees it.
- A reservation panics in a ledger of another name, or in one that doesn't have that job out for that
  release. It also panics unless both ledgers are new, or both were restored from the same text.
- Only a named reservation can be parked. It holds its room, and parked jobs are listed in the order
  reserved.
- Restoring parks every named pending job, and commits the unnamed ones in the order reserved. It
  takes time in proportion to the text's length.
- Restoring commits those with one search, as `commit_all` does a list. So `spent` can be a last
  digit below what separate commits give, though never below what it was.
- Where rounding leaves a full ledger's releases over its budget, the text also lists the releases
  that were granted together, even one that was cancelled or cut short. Restoring has no tolerance:
  those have to fit, and to have at least the jobs' steps at each rate and noise multiplier.
- Saved text has to come back exactly, with its last line break and its line endings.
- Restoring accepts a `spent` above the entries' epsilon, up to the lower of the plain sum and the
  budget, since rounding can leave it higher.
- Restoring checks the saved numbers to the last digit. A change that moves an epsilon's last digits
  therefore needs a new format version, and a way to read the old one.
