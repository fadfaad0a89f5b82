# Notes

## Open questions
- **Must restoring match one `commit` after another, to the last digit?** The ticket has it commit
  each unnamed pending release, and also take linear time, but a search after each is quadratic. So
  it searches once, after them all. `spent` is never below the saved one, but can be a last digit
  below what separate commits give, where one of the releases costs less than rounding.
- **May a saved text name a cancelled release?** By rounding, a full ledger's releases can be over
  the budget once one that they were granted with is cancelled, or if they're committed in another
  order. Only then, the text also lists the releases that were granted together, and restoring checks
  those. The alternative is a tolerance, which would let in a text that's really over the budget.

## Rules that must always hold
1. The epsilon that I'm told is a true bound on what my releases spent, and the tightest that any
   order gives.
2. I never spend more than my budget, however many releases I've reserved at once. Nothing over it is
   granted, even by rounding.
3. What my ledger has spent never goes down.
4. I'm never told more than the plain sum of my releases' own epsilons at the same delta, even in a
   refusal.
5. Committing a reservation records exactly one entry. Cancelling it, or being refused one, records
   nothing, and I can't forget to commit, cancel or park it.
6. A release with no steps, or with a sampling rate outside (0, 1], is refused.
7. My step counts add up exactly, with no overflow.
8. I can't copy a ledger and spend its budget twice, or use a reservation twice. That stops at saved
   text, which can't show that it's stale, restored twice or carefully forged.
9. A restart never gives budget back. All that was committed or pending when I saved still counts
   when I restore, and what I've spent is no lower.
10. However often I park, resume, save and restore, a ledger has at most one reservation out, and one
    entry, for a job's name.
11. A refused name or a failed resume changes nothing.
12. Text that saving wrote is never refused, however full the budget. Text that's damaged, another
    ledger's or impossible is refused with a reason, and never with a panic.

## Other rules
- "Tightest" means by the conversion of Canonne, Kamath and Steinke, but never below the divergence,
  over every order from the first float above 1. That floor makes the plain sum a true bound at the
  same delta (see `conversion_cost`), and loosens an epsilon by at most about delta.
- A release that takes epsilon exactly to the budget is allowed.
- An infinite budget refuses nothing. An epsilon or a divergence whose working overflows is infinite.
- An epsilon or a divergence under about 1e-270 can lose its digits to underflow, and come out as 0.
- Steps are totalled in 128 bits, so no release is refused for the size of the total.
- Where order / noise is in the millions, `divergence` may return an upper bound and not the exact
  value, and it can be many times too high.
- Reservations can be finished in any order, and entries are listed in the order of their commits.
- A name is any non-empty text, and is compared byte for byte. An empty name for a ledger, when it's
  made or restored, means none.
- A job's name that's empty, pending or committed is refused before the budget is looked at.
  Cancelling frees it.
- A reservation panics in a ledger of another name, or in one that doesn't have that job out for that
  release. So one from before a restore can't finish the job that came back parked.
- Only a named reservation can be parked. It holds its room, and parked jobs are listed in the order
  reserved.
- Restoring parks every named pending job, and commits the unnamed ones in the order reserved. It
  takes time in proportion to the text's length.
- Saved text has to come back exactly, with its last line break and its line endings.
- Restoring accepts a `spent` above the entries' epsilon, up to the lower of the plain sum and the
  budget, since rounding can leave it higher.
- Restoring checks the saved numbers to the last digit. A change that moves an epsilon's last digits
  therefore needs a new format version, and a way to read the old one.
