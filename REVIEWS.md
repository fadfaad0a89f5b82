# Reviews

## 2027-01-07, of 4bbcdb0
I found no wrong epsilon, no lost job and no panic that isn't documented. There are two bugs: one
of speed, and a small one of order. T is the release with rate 0.005, noise 1.1 and 3,000 steps.
Delta is 1e-5 throughout.

### Bugs
1. **Recording a noise schedule takes minutes.**
   - Input: a run whose noise falls a little at each step. In `Ledger(1000.0, 1e-5)`, for each i in
     `0..n`, reserve and commit `Release(0.005, 2.0 - F64(i) / F64(n), 1)`. Built with `stet build`.
   - Right answer: seconds. It's an ordinary way to train, and 2,000 steps is a short run.
     `renyi.epsilon` gives the same epsilon for all 2,000 in 0.6 s, and saving and restoring the
     finished ledger takes 1.1 s. A ledger has no way to take the releases together.
   - What it did: **152 s for n = 1,000, and 613 s for n = 2,000.** The epsilon was right. README.md
     does give a cost for each different rate and noise, but its figure comes to 50 s and 200 s.
   - Long ledgers of one kind slow down too, as README.md says. With `Release(0.005, 1.1, 1)`,
     10,000 took 4 s and 100,000 took 131 s.
2. **Finishing one of two equal unnamed jobs changes the order of the others.** No epsilon was wrong.
   - Input: with a budget of 3, reserve T, then `Release(0.01, 4.0, 100)`, then T, all with no name.
     Commit the first reservation with a count of 300. Save and restore.
   - Right answer: entries of 300, 100 and 3,000 steps. NOTES.md says that restoring "commits the
     unnamed ones in the order reserved", and the ticket that "no other job is changed".
   - What it did: 300, 3,000 and 100. The saved text has its two pending lines in that order too.

### For the owner to decide
README.md or NOTES.md names each of these gaps. Each can leave a ledger showing too little.

- **A job that ran over a full budget can't be recorded.** With a budget of 3, commit three T,
  reserve a fourth, and give it a count of 4,500. That's refused for needing 3.030837. Committing it
  as planned shows 2.843027, and neither the ledger nor its text keeps any trace of the extra steps.
  If they were published, the ledger is wrong from then on. This is NOTES.md's open question.
- **Two ledgers with no name take each other's reservations, and counts make that costly.** Each
  reserves T. One job runs 300 steps and the other 3,000, and the two are committed to the wrong
  ledgers. Nothing panics, and the data that had 3,000 steps shows 0.793045 and not 1.392882. With
  plain commits that swap did no harm. Should a ledger have to have a name?
- **A reservation from before a restore works again once its job is resumed.** Save with "jan" out,
  restore, and resume "jan". Cancelling the old reservation in the new ledger succeeds. Committing
  the resumed one then panics, with nothing spent and nothing pending.
- **An old text gives the budget back.** Save an empty ledger, commit four T, and restore that text.
  Spent goes from 2.843027 to 0 with no warning.
- **A job that stopped because of its results can be given a count, or be cancelled.** The ledger
  can't tell. README.md warns of the count, but its opening says to cancel a job "if the job
  published nothing", and a run that's dropped for its bad loss fits that. Should it warn there too?

### What I tried
All from a separate program that added the package with `stet add`.

- The curve at 1,300 random whole orders against a 60-digit binomial sum, many of them where it
  turns steep. The worst relative error was 4e-13.
- The search on 28,000 random lists, from ordinary settings to the ends of the floats, against a
  grid over the orders. The grid never found a lower epsilon, and nothing was negative or a NaN.
- 48,000 random reserves, commits, counts, cancels and restarts against plain lists, with a restore
  after each. They had exact, zero and infinite budgets, counts at both ends of Int, and names with
  line breaks, NULs and the text's own words. Text from the version before counts was restored too,
  and so was an optimized build's text in a development build.
- A saved text as a ledger's name, a job's name of megabytes, and texts that were doubled, cut short
  or given CR LF or a byte order mark.
- 27 more ways to drop a reservation, copy a ledger or reach its fields. None compiled.
- README.md's three examples, which print what they say.
- Three slips in a scratch copy, which left all 140 claims proved: `reserve` leaving the ledger's
  name off a reservation, `cancel` swapping two other jobs' names, and `restore` refusing a good
  text. The real code has none of them, but README.md's list of what's proved read as ruling them out.

## 2027-01-07, of cfe24e9
A second look at the same code, where the review above didn't go. Its two bugs are still open. I
found no wrong epsilon for a given list of releases. There are two more bugs: a promise in README.md
that fails when jobs run at once, and a slow call. T and delta are as above.

### Bugs
1. **Two jobs that each store the text as README.md says can lose one of them.** The package's own
   calls answer correctly here. What's false is the promise about how to use them.
   - Input: one program shares `Ledger(3.0, 1e-5, "census")` through a `shared port`, as
     tests/jobs.tests does. `tasks.map` runs "jan" and "feb", and each does what `first_run` does:
     `Shared.park(Shared.reserve_as(job, T))`, then `io.save(file, Shared.save())`, and then it
     launches. A second program restores the file and commits the parked jobs, as `after_restart` does.
   - Right answer: 1.963570 spent, with room for two more T. README.md says "Store it after reserving
     and before the job runs. Then a crash can't lose a job that may have published something", and
     that the ledger "is shared by jobs that run at once". It says to keep only the latest text and
     to let one program at a time use it, but not that one program's saves have to take turns.
   - What it did: **in 265 of 1,000 runs, both jobs launched and the file held only one.** Nothing
     failed or warned. The restored ledger showed 1.392882 and granted three more T, which makes a
     real 3.210158 on a budget of 3. With `max_tasks: 1`, none of 1,000 runs lost a job.
2. **`renyi.epsilon` takes minutes on a long run that's listed step by step.** The answer was right.
   - Input: `renyi.epsilon` of 1,000,000 copies of `Release(0.0001, 1.1, 1)`, which is 100 epochs
     from a log with a line for each step. Built with `stet build`.
   - Right answer: 0.506884, in under a second. The same steps as one release take 0.4 ms, and
     `renyi.divergence` of the long list takes 9 ms. README.md offers the call for "any list of
     releases", and gives no cost for it.
   - What it did: **205 s,** and 23 s for 100,000 copies.

### For the owner to decide
README.md names each of these gaps, and the review above doesn't list them.

- **Training on fixed batches can cost many times what the ledger shows.** T is 15 epochs of 200
  batches, and shows 1.39. If the job goes through the same batches in order each epoch, as many data
  loaders do, the exact epsilon is 20.56. README.md says only that each step has to sample "every
  record independently". Should it name fixed and shuffled batches, which don't? For those,
  `Release(1.0, 1.1, 15)`, with a step for each epoch, gives 21.90.
- **A job that panics can't be finished while its ledger lives.** Four tasks under `tasks.isolated`
  each reserve T by name from a shared ledger with a budget of 3, and panic. `parked()` is empty,
  `resume` says that the job isn't parked, and `reserve_as` says that it's pending. A fifth T is
  refused, with 0 spent. Only saving and restoring frees them, and by NOTES.md that also parks or
  commits every healthy job that's running. Should README.md advise parking before risky work?
- **Settings that are chosen from earlier results aren't covered,** though ordinary tuning does that,
  and the ledger can't tell. I couldn't make it do harm. With two releases that fill a budget of 1, 3
  or 8, and the worst of ten second releases for each first result, the real delta was at most 3.2e-6.

### What I tried
All from a separate program that added the package with `stet add`.

- The curve at 600 fractional orders against 50-digit integration, with orders and rates next to 1,
  and noise on both sides of 1/64, where the method changes. The worst relative error was 1e-13.
- 1,500 epsilons at rate 1 against the closed form, with deltas from 1e-300 to 0.99. The worst
  relative error was 1e-14.
- 1,200 sweeps of one argument (rate, noise, steps or delta) and 1,500 of the order, with 150 points
  each. No answer moved the wrong way by a part in a billion, and no call took over 30 ms.
- Saved text across builds, since restoring checks the last digit. A WebAssembly build wrote and
  restored 1,000 native texts byte for byte, and a JavaScript build did so for 100.
- Every Unicode character in a ledger's name and a job's, saved, restored and resumed.
- Restoring 10,000 to 1,000,000 different named jobs at rate 1. The time is linear, up to 5.3 s.
- 21 ways to lose a reservation, copy a ledger or forge a release, by tasks, queues, ports, failures,
  constants, `Frozen`, JSON and the `internal` calls. None compiled.
- `stet release` of the package and `stet prove deps` in its user, which both pass.
