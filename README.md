# renyi

This Stet package keeps a team within its differential privacy budget. It's for releases that add
Gaussian noise to a random sample of the data, such as DP-SGD training runs. You tell a ledger about
each release before it runs. The ledger refuses any that would go over the budget, and tells you the
epsilon that you've spent.

It adds up the releases' Rényi curves, and finds the tightest epsilon for your delta by Newton steps
over the order. That's usually far less than the plain sum of their epsilons. The bookkeeping is
[proved](#whats-proved), and the epsilons themselves are [only tested](#whats-only-tested).

## Keep a budget
Make a project and add the package, where DIR is the full path of this folder.

```sh
stet new training tool empty
cd training
stet add DIR privacy/renyi
```

Put this in src/main.stet, and run it with `stet run`. It trains four models on one dataset, and
prints the two numbers in its last comments.

```stet
import privacy/renyi { Ledger, Release }

fn train() { Console.print("training") }  // Your job goes here.

fn main() {
  var ledger = Ledger(budget: 3.0, delta: 1e-5)
  release = Release(rate: 0.005, noise: 1.1, steps: 3000)
  for _ in 0..4 {
    reservation = ledger.reserve(release)  // A fifth would fail with OverBudget.
    train()
    ledger.commit(take reservation)
  }

  Console.print(ledger.spent.to_fixed(2))  // 2.84
  Console.print(ledger.plain_sum.to_fixed(2))  // 5.57
}
```

A release has three settings. The `rate` is the chance that a step samples each record, `noise` is the
noise multiplier, and `steps` is how many steps it runs. Reserve each release before it runs, and
commit it afterward. If the job failed and published nothing, cancel it to get its room back. A path
that forgets its reservation doesn't compile.

demo/main.stet also handles a crashed job and a refusal. Run it from this folder with
`stet run demo/main.stet`.

## Keep the guarantee true
The guarantee is about adding or removing one record. The ledger can't see your jobs, so it may not
notice if you break one of these rules.

- **Each step has to sample every record independently.** Fixed or shuffled batches don't, and can
  cost many times what the ledger shows. Where a record affects just one batch in each epoch, use a
  rate of 1 and a step for each epoch. One run above is 15 epochs and costs 1.39. With fixed batches
  it's `Release(rate: 1.0, noise: 1.1, steps: 15)`, which costs 21.90.
- **The noise's standard deviation has to be `noise` times the L2 sensitivity.**
- **Don't choose a release's settings from earlier releases' outputs.** The order is chosen afresh for
  each total, and the known guarantee for such settings needs one that's fixed in advance.
- **Commit a job that was dropped because of its results.** Don't cancel it, even if it published
  nothing, since dropping it says something about the data.
- **Keep one ledger for each dataset.** Nothing stops a program from starting or restoring a second
  one for the same data.
- **Name each ledger if there's more than one,** as in `Ledger(3.0, 1e-5, name: "census")`, and give
  each reservation back to the ledger that it came from. A ledger panics at a reservation from one
  with another name. Two new ledgers with the same name, or none, may take each other's reservations
  for equal jobs or lists.

## Carry on after a crash
To find a job again, reserve it under a name with `reserve_as`. You can then `park` its reservation,
which leaves the job pending, and `resume` it later by that name.

**Park a named job before work that may panic.** A panic loses any reservation that you're holding.
That job can't be resumed, and holds its room until a restore parks or commits it.

To outlive its program, a ledger is saved as text. The package touches no files, so you store the
text. **Store it after reserving and before the job runs, and make all stores take turns,** as `store`
does here. Then a crash can't lose a job that may have published something, however many run at once.

Put this example, which is demo/census.stet, in src/main.stet.

```stet
import io
import privacy/renyi { Ledger, Release }
import semaphore
import tasks

const file: Path = "census.ledger"

shared port Census = Ledger { reserve_as, park, parked, resume, commit, commit_steps, save }
shared port Storing = semaphore.Semaphore

// Stores take turns, and each asks for the text only once it has its turn.
fn store() {
  semaphore.with_permit(Storing, () => io.save(file, Census.save()))
}

fn launch(job: Str) { Console.print("launching {job}") }  // Your job goes here.

fn start(job: Str) {
  Census.park(Census.reserve_as(job, Release(rate: 0.005, noise: 1.1, steps: 3000)))
  store()  // If this fails, the job doesn't run.
  launch(job)
}

fn finish(job: Str) {
  Census.commit(Census.resume(job))
  store()
}

fn first_run(jobs: [Str]) {
  with Census = Ledger(budget: 3.0, delta: 1e-5, name: "census") {
    _ = tasks.map(jobs, job => start(job) catch e { Log.line("{job} didn't start: {e}") })
  }
}

fn after_restart() {
  with Census = Ledger.restore(io.read_text(file), name: "census") {
    // Cancel a job instead only if you know that it published nothing.
    for job in Census.parked() { finish(job) }
  }
}

fn main() {
  with Storing = semaphore.Semaphore.new(1) {
    if io.exists(file) { after_restart() } else { first_run(["jan", "feb"]) }
  }
}
```

It doesn't build until your program is allowed its file. The first command here does that, by adding
`may edit census.ledger` to package.stet. The first run then launches two jobs, and the second
restores the ledger and commits them.

```sh
stet needs --fix
stet run
stet run
```

When you restore, every named job that was pending comes back parked. An unnamed one may have run,
and can't be asked for, so restoring commits it.

Once tasks share a ledger, each of these is **unsafe**. An older text can land on top of a newer one,
and a job that has launched is then missing from the file, with nothing to warn you.

- Calling `io.save(file, Census.save())` without the permit, even once, and even after a commit.
- Calling `Census.save()` before you have the permit, or giving the permit up before the write ends.
- Giving the semaphore more than one permit, or giving each task its own.

To share a ledger between cores, make both ports `locked` in place of `shared`.

**Text can't show that it's stale, restored twice or carefully forged,** so the rule against copying
a ledger stops there. An old text forgets what was reserved since, and two ledgers restored from one
text can each spend what's left. Keep only the latest, let one program at a time use it, and protect
it as you would the data. Its checksum only catches accidents.

A restored ledger panics at a reservation from the ledger that saved its text, so `resume` the job
instead. **But two ledgers restored from the very same text can't be told apart,** and may take each
other's reservations. That includes restoring a text, saving it unchanged and restoring it again.
Resuming and parking don't change the text.

## Record the steps that a job really ran
`commit_steps` records a job with your count in place of its planned steps. That finishes the job, so
any room that it didn't use is free at once. Count every step that may have run, and not just those up
to the last checkpoint.

**A job that stopped because of its data or its results, such as its loss, has to be committed as
planned,** with `commit`. Where it stopped says something about the data, so the epsilon of the
shorter run wouldn't be a true guarantee, and the ledger can't tell. Give a count only if it had
nothing to do with the data, as when a machine is taken away or the last epoch is rounded up.

If a job in the example above died partway, call `finish_partway` in place of `finish`. Its 300 steps
cost 0.79, where the plan costs 1.39.

```stet
fn steps_run_by(_job: Str) -> Int { 300 }  // Your job's log goes here.

fn finish_partway(job: Str) {
  match Census.commit_steps(Census.resume(job), steps_run_by(job)) {
    :committed => store()
    :refused(reservation, reason) => {
      Census.park(take reservation)  // Without this line, the program doesn't compile.
      Log.line("{job} is still pending: {reason}")
    }
  }
}
```

A count from 1 up to the planned steps is never refused. A refusal changes nothing, and its reason is
one of the two cases of `BadCount`.

- `:below_one` means that the count is under 1. Cancel a job that ran nothing.
- `:over_budget(refusal)` means that the job ran more steps than it reserved, and the budget has no
  room for them beside the entries and the other pending jobs. `refusal.needed` is the epsilon of
  them all. You can cancel a job that hasn't started and try again. Otherwise **publish nothing from
  the extra steps,** since committing as planned doesn't count them. To avoid this, reserve the most
  steps that a job could run.

## Reserve a list of releases in one go
If the noise or the rate changes at each step, each step is its own release. Reserve them together.
These 2,000 take about half a second that way, and minutes one by one. You can add this function to
the first example.

```stet
fn train_on_schedule(edit ledger: Ledger) {
  schedule = List.filled_by(2000, at => Release(0.005, noise: 2.0 - F64(at) / 2000.0, steps: 1))
  list = ledger.reserve_all(schedule)
  train()
  ledger.commit_all(take list)  // In a new ledger, `spent` is now 1.06.
}
```

The list is granted whole or not at all, and an empty one is always granted. Each release is a
pending job with no name, and then an entry, in the list's order. So a restore commits a list that
was pending. A list takes no name or count, and can't be parked.

## What's proved
The proofs cover the bookkeeping, in calls that don't panic. **They don't show that an epsilon is a
true guarantee.** Epsilons come from a numerical search for the best order, which is only tested.

**Epsilons and the budget**
- A release is refused exactly when its rate, noise multiplier or steps are out of range.
- The search is given every step once, under its own rate and noise multiplier. For one or more
  releases, it returns infinity or what the code's formula gives at some order.
- `renyi.plain_sum` adds up the search's answers for each release alone. `renyi.epsilon` is the lower
  of that sum and the search's answer for them all.
- `needed_for` is that epsilon for the entries, the pending releases and the new one together, or
  `spent` if that's higher. With nothing else pending, it's exactly what `spent` becomes on the commit.
- A reservation is granted exactly when `needed_for` is within the budget. A refusal gives that number.
- All the committed and pending steps are part of one set of releases whose epsilon is within the
  budget. That a part costs no more than the whole is only tested.
- `spent` never falls and never exceeds the budget. No epsilon that you're told exceeds the plain sum
  of its releases. These hold because the code clamps the search's answer to those limits. That this
  only ever corrects rounding is tested.
- `steps` is the exact sum of the entries' steps.

**Finishing a job**
- Committing appends exactly the reserved release, under its job's name, and ends one reservation.
- Committing with a count does the same, with that count as the steps. With the planned count, it
  leaves the ledger as `commit` does.
- Each reservation has a number that no other pending job has. Finishing it in any way removes just
  that job, and leaves the others in the order reserved.
- A count is refused exactly when it's below 1, or is above the plan and takes the epsilon of the
  entries and the pending jobs over the budget. A refusal says which, changes nothing, and gives the
  same reservation back.
- Cancelling changes no entry or total.
- A refused reservation changes nothing, and neither does reserving and then cancelling.

**Lists**
- A list is granted exactly when it's empty, or its epsilon together with the entries and the pending
  jobs is within the budget. A refusal gives that number.
- Its releases become pending jobs with no name, in order. Committing appends exactly those as
  entries, and cancelling changes no entry or total. Both remove just the list's own jobs, and leave
  the others in order.
- A refused list changes nothing. Nor does an empty one, or reserving a list and then cancelling it.
- A ledger only takes a list that has its own mark (see the next list), and whose jobs are pending there.

**Names and parking**
- No two entries or pending jobs have the same name. A name is refused exactly when it's empty or in
  use, whatever the budget.
- A job can only be parked while you hold its reservation. A resume succeeds exactly when its job is
  parked, and then gives that job's release and unparks it. Neither changes anything else.
- Each reservation has its ledger's mark, which is its name and the SHA-256 of any text that it was
  restored from. A ledger only takes one with its own mark, for a job that's pending there and
  isn't parked.

**Restarts**

These are proved of the record that a text holds. Writing and reading the text is only tested, and
so is that `restore` accepts the right ledger name.
- A ledger's own record is never refused. Every committed or pending release still counts, `spent` is
  no lower, and exactly the named pending jobs are parked. If no unnamed release was pending, the
  lists, names and totals are the same.
- Whatever the text, a restored ledger has the name that you asked for, and keeps the rules above
  from then on. It knows nothing of what was spent after that text was saved.

## What's only tested
The numbers themselves aren't proved: that the curve and the conversion formula are right, that the
search ends and finds the best order, and so that the epsilon is a true guarantee.

- **The curve and the epsilon** are compared with high-precision values from reference/values.py (to
  12 digits), with the binomial formula at whole orders, and with direct integration at other
  orders. The search is compared with orders across the range, and both are tried on shuffled lists.
- **The guarantee** is checked against the true privacy loss, which loss.tests works out with no
  Rényi divergence, both for adding a record and for removing one. That covers single steps, random
  mixes of two to four releases of up to about 300 steps each, and a few runs of up to 14,063 steps.
  Longer runs and extreme settings have only the comparisons above.
- **The ledger** is compared with plain lists, and is shared by jobs that run at once. That
  finishing or parking doesn't panic at a reservation or a list of the ledger's own that it should
  take is only tested, and so is the order of `parked()`.
- **Storing** as shown above is simulated with up to five tasks, under slow and failing disks, cancels
  and panics. The file has to hold every launched job at each moment, and after a power failure.
  test/storing.sh runs the example 200 times on a real disk.
- **The text** is written and read back for generated records, floats and odd names. It's refused,
  with no panic, when it's cut anywhere, loses or repeats a line, or has a digit changed, and so are
  impossible ledgers with the right checksum. test/restore.stet times restoring 1,000 releases.
- **Speed** is tested by test/schedule.stet for lists that are reserved in one go, and by
  test/repeats.stet for long lists that repeat a few releases.
- **The examples** of a budget, a restart and a list are run by test/readme.sh, in a new project and
  by the steps given here.

## Fine print
### Every call
| Call | What it does |
|-|-|
| `Release(rate, noise, steps)` | Describes a release. It fails with `InvalidRelease` unless the rate is in (0, 1], the noise multiplier is finite and above 0, and there's at least one step. |
| `Ledger(budget, delta, name)` | Makes an empty ledger, whose budget is an epsilon. If the name is left out or empty, it has none. |
| `ledger.reserve(release)` | Returns a `Reservation`, or fails with `OverBudget`. Pending reservations count against the budget. |
| `ledger.reserve_as(name, release)` | Does the same for a named job. It first fails with `BadName` if the name is empty, pending or committed. |
| `ledger.commit(take reservation)` | Records the release. It's never refused. |
| `ledger.commit_steps(take reservation, steps)` | Records the release with the steps that it really ran. It returns `:committed`, or `:refused(reservation, reason)` with the job still to finish. |
| `ledger.cancel(take reservation)` | Gives the room back, and frees the job's name. |
| `ledger.park(take reservation)` | Leaves a named job pending, with no reservation out. It still holds its room. |
| `ledger.parked()` | Returns the parked jobs' names, in the order reserved. |
| `ledger.resume(name)` | Returns a parked job's reservation, or fails with `NotParked`. |
| `ledger.reserve_all(releases)` | Returns a `ListReservation` for the whole list, or fails with `OverBudget`. |
| `ledger.commit_all(take list)`, `.cancel_all(take list)` | Records each of the list's releases, or gives all their room back. |
| `ledger.save()` | Returns the ledger's record as text. |
| `Ledger.restore(text, name)` | Returns the ledger that saved the text, or fails with `BadRecord`, which says why. Leave the name out if it has none. |
| `ledger.needed_for(release)` | Returns the epsilon that `reserve` would compare with the budget. |
| `ledger.spent`, `.delta` | These are the (epsilon, delta) guarantee of all that's committed. |
| `ledger.entries`, `.pending`, `.steps`, `.plain_sum`, `.budget`, `.name` | These are the rest of the record, which you can only read. |
| `ledger.entry_names`, `.pending_names` | These have the job's name, or none, at each position of `entries` and `pending`. |
| `reservation.release`, `.name` | These say what was reserved, and for which job. |
| `list.releases` | This is what was reserved in one go. |
| `renyi.epsilon(releases, delta)` | Returns the epsilon of any list of releases, such as `ledger.entries` at another delta. |
| `renyi.plain_sum(releases, delta)` | Returns the sum of their own epsilons. |
| `renyi.divergence(releases, order)` | Returns their total Rényi curve at one order. |

### What the compiler refuses
Your program can't forget, reuse or make up a reservation or a list, ignore a refused count, copy a
ledger, write to its fields, or get a release that wasn't validated. test/misuse.sh tries each of
those.

### What's checked at run time
An `Epsilon` is at least 0, a `Delta` is between 0 and 1, and an `Order` is finite and above 1.
Passing anything else as a budget, a delta or an order panics, so check a number from outside first,
as in `renyi.Delta.of(x)`. An epsilon that came out negative or as a NaN would panic too.

Parking an unnamed reservation panics. So does giving a reservation or a list to a ledger that has
another mark, or that doesn't have those jobs and releases out. A ledger's *mark* is its name and the
SHA-256 of any text that it was restored from.

### Rounding
The curve and the search don't depend on the order of the releases, even in their last digits. The
plain sum's last digits do, and so can epsilon's where the two are equal but for rounding.

`ledger.spent` never falls, and `needed_for` is never below it. `renyi.epsilon` has no memory, so
adding a release that costs next to nothing can lower its last digits, by rounding. A budget of
exactly a plan's `renyi.epsilon` can therefore refuse part of that plan, so leave a little room.

### The saved text
This is what `first_run(["jan"])` stores. Names are JSON strings, and the last line has the SHA-256
of those before it. Keep it exactly, with its line endings and its last line break.

```text
renyi ledger 1
name "census"
budget 3
delta 0.00001
spent 0
pending rate 0.005 noise 1.1 steps 3000 name "jan"
sha256 a3981a87769961e7938ade404c7e7084f356eb261879bc5bc41c5324427c923a
```

A committed release has the same line, but for `entry`. If rounding leaves a full ledger's releases
over its budget, there are also `approved` lines. They list the releases that were granted together,
which may include ones that were cancelled or cut short, and spend nothing.

### How long it takes
The time goes on searches, and a search works out the curve for each different rate and noise
multiplier that it covers. These figures are for an optimized build, on one machine. The schedule is
the one in `train_on_schedule`, and the copies are of one step with rate 0.0001 and noise 1.1.

| Call | The 2,000-step schedule | 1,000,000 copies |
|-|-|-|
| `renyi.epsilon` | 0.3 s | 0.03 s |
| `reserve_all` | 0.3 s | 0.2 s |
| `commit_all` | 0.12 s | 0.15 s |
| `save` | 0.12 s | 0.35 s |
| `restore` | 0.45 s | 0.5 s |
| One more `reserve` and `commit` | 0.25 s | 0.06 s |

Each grows in proportion to the list, or to the ledger. It also depends on the settings: at a noise
multiplier of 0.1, a schedule takes about eight times as long.

Reserving and committing one release takes about 0.2 ms in an empty ledger, plus 0.05 to 0.3 ms for
each different rate and noise multiplier in the ledger (1 ms at a noise of 0.1), and up to 0.06 ms for
each thousand entries. So recording one by one takes time in proportion to the square of the count.
A schedule of 1,000 steps takes about 100 s that way.

## Working on the package
renyi.stet has what users import. ledger.stet has the ledger's fields and the rules that they keep,
and lists its parts, which are in ledger/. The numbers come from accountant.stet, curve.stet and
newton.stet. NOTES.md has the rules that a change has to keep, and .ci/run has the checks to pass.

The checks are in three places, because Stet runs them in different ways.

- A .tests file beside a module tests that module, and can see its private names.
- tests/ has the tests that use the ledger as a user does. `stet test` runs these and the ones above.
- test/ has scripts, which only `stet test --scripts` runs, and Stet looks for them under that name.
  They do what a test can't, such as timing a built program, running the compiler and using a real disk.
