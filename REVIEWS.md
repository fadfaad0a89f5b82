# Reviews

## 2027-01-07, of 4bbcdb0
I found no wrong epsilon, no lost job and no panic that isn't documented. There are two bugs: one
of speed, and a small one of order. T is the release with rate 0.005, noise 1.1 and 3,000 steps.
Delta is 1e-5 throughout.

### Bugs
1. **Recording a noise schedule takes minutes.**
   - Input: a run whose noise falls a little at each step. In `Ledger(1000.0, 1e-5)`, for each i in
     `0..n`, reserve and commit `Release(0.005, 2.0 - F64(i) / F64(n), 1)`. Built with `stet build`.
   - Right answer: seconds. It's an ordinary way to train, and 2,000 steps is a short run.
     `renyi.epsilon` gives the same epsilon for all 2,000 in 0.6 s, and saving and restoring the
     finished ledger takes 1.1 s. A ledger has no way to take the releases together.
   - What it did: **152 s for n = 1,000, and 613 s for n = 2,000.** The epsilon was right. README.md
     does give a cost for each different rate and noise, but its figure comes to 50 s and 200 s.
   - Long ledgers of one kind slow down too, as README.md says. With `Release(0.005, 1.1, 1)`,
     10,000 took 4 s and 100,000 took 131 s.
2. **Finishing one of two equal unnamed jobs changes the order of the others.** No epsilon was wrong.
   - Input: with a budget of 3, reserve T, then `Release(0.01, 4.0, 100)`, then T, all with no name.
     Commit the first reservation with a count of 300. Save and restore.
   - Right answer: entries of 300, 100 and 3,000 steps. NOTES.md says that restoring "commits the
     unnamed ones in the order reserved", and the ticket that "no other job is changed".
   - What it did: 300, 3,000 and 100. The saved text has its two pending lines in that order too.

### For the owner to decide
README.md or NOTES.md names each of these gaps. Each can leave a ledger showing too little.

- **A job that ran over a full budget can't be recorded.** With a budget of 3, commit three T,
  reserve a fourth, and give it a count of 4,500. That's refused for needing 3.030837. Committing it
  as planned shows 2.843027, and neither the ledger nor its text keeps any trace of the extra steps.
  If they were published, the ledger is wrong from then on. This is NOTES.md's open question.
- **Two ledgers with no name take each other's reservations, and counts make that costly.** Each
  reserves T. One job runs 300 steps and the other 3,000, and the two are committed to the wrong
  ledgers. Nothing panics, and the data that had 3,000 steps shows 0.793045 and not 1.392882. With
  plain commits that swap did no harm. Should a ledger have to have a name?
- **A reservation from before a restore works again once its job is resumed.** Save with "jan" out,
  restore, and resume "jan". Cancelling the old reservation in the new ledger succeeds. Committing
  the resumed one then panics, with nothing spent and nothing pending.
- **An old text gives the budget back.** Save an empty ledger, commit four T, and restore that text.
  Spent goes from 2.843027 to 0 with no warning.
- **A job that stopped because of its results can be given a count, or be cancelled.** The ledger
  can't tell. README.md warns of the count, but its opening says to cancel a job "if the job
  published nothing", and a run that's dropped for its bad loss fits that. Should it warn there too?

### What I tried
All from a separate program that added the package with `stet add`.

- The curve at 1,300 random whole orders against a 60-digit binomial sum, many of them where it
  turns steep. The worst relative error was 4e-13.
- The search on 28,000 random lists, from ordinary settings to the ends of the floats, against a
  grid over the orders. The grid never found a lower epsilon, and nothing was negative or a NaN.
- 48,000 random reserves, commits, counts, cancels and restarts against plain lists, with a restore
  after each. They had exact, zero and infinite budgets, counts at both ends of Int, and names with
  line breaks, NULs and the text's own words. Text from the version before counts was restored too,
  and so was an optimized build's text in a development build.
- A saved text as a ledger's name, a job's name of megabytes, and texts that were doubled, cut short
  or given CR LF or a byte order mark.
- 27 more ways to drop a reservation, copy a ledger or reach its fields. None compiled.
- README.md's three examples, which print what they say.
- Three slips in a scratch copy, which left all 140 claims proved: `reserve` leaving the ledger's
  name off a reservation, `cancel` swapping two other jobs' names, and `restore` refusing a good
  text. The real code has none of them, but README.md's list of what's proved read as ruling them out.
