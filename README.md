# renyi

A Stet package that tracks the privacy spent by subsampled Gaussian releases, such as DP-SGD
training runs. It adds up their Rényi curves, and finds the tightest epsilon for your delta by
Newton steps over the order. That's usually far less than the plain sum of their epsilons.

Add it to a project with `stet add DIR privacy/renyi`, where DIR is this folder. Reserve each
release before it runs, and then commit it, or cancel it if the job published nothing. A path that
does neither doesn't compile. Keep one ledger for each dataset, and give each reservation back to the
ledger that it came from.

```stet
import privacy/renyi { Ledger, Release }

fn train() { Console.print("training") }  // Your job goes here.

fn main() {
  var ledger = Ledger(budget: 3.0, delta: 1e-5)
  release = Release(rate: 0.005, noise: 1.1, steps: 3000)
  for _ in 0..4 {
    reservation = ledger.reserve(release)  // A fifth would fail with OverBudget.
    train()
    ledger.commit(take reservation)
  }

  Console.print(ledger.spent.to_fixed(2))  // 2.84
  Console.print(ledger.plain_sum.to_fixed(2))  // 5.57
}
```

demo/main.stet also handles a crashed job and a refusal. Run it with `stet run demo/main.stet`.

| Call | What it does |
|-|-|
| `Release(rate, noise, steps)` | Describes a release. It fails with `InvalidRelease` unless the rate is in (0, 1], the noise multiplier is finite and above 0, and there's at least one step. |
| `Ledger(budget, delta)` | Makes an empty ledger, whose budget is an epsilon. |
| `ledger.reserve(release)` | Returns a `Reservation`, or fails with `OverBudget`. Pending reservations count against the budget. |
| `ledger.commit(take reservation)` | Records the release. It's never refused. |
| `ledger.cancel(take reservation)` | Gives the room back. |
| `ledger.needed_for(release)` | Returns the epsilon that `reserve` would compare with the budget. |
| `ledger.spent`, `.delta` | The (epsilon, delta) guarantee of all that's committed. |
| `ledger.entries`, `.pending`, `.steps`, `.plain_sum`, `.budget` | The rest of the record, to read only. |
| `renyi.epsilon(releases, delta)` | Returns the epsilon of any list of releases, such as `ledger.entries` at another delta. |
| `renyi.plain_sum(releases, delta)` | Returns the sum of their own epsilons. |
| `renyi.divergence(releases, order)` | Returns their total Rényi curve at one order. |

The curve and the search don't depend on the order of the releases, even in their last digits. The
plain sum's last digits do, and so can epsilon's where the two are equal but for rounding.

`ledger.spent` never falls, and `needed_for` is never below it. `renyi.epsilon` has no memory, so
adding a release that costs next to nothing can lower its last digits, by rounding. A budget of
exactly a plan's `renyi.epsilon` can therefore refuse part of that plan, so leave a little room.

An `Epsilon` is at least 0, a `Delta` is between 0 and 1, and an `Order` is finite and above 1.
Passing anything else panics, so check a number from outside first, as in `renyi.Delta.of(x)`.

The guarantee is about adding or removing one record. It assumes that each step samples every record
independently, that the noise's standard deviation is `noise` times the L2 sensitivity, and that
releases' settings aren't chosen from earlier releases' outputs (see NOTES.md).

A ledger is kept in memory. Reserving and committing a release takes about 0.2 ms, plus about 0.1 ms
for each different rate and noise multiplier in the ledger, and 0.05 ms for each thousand entries.

## What's proved
The proofs are about calls that return. They take "the search's answer" as whatever the code works
out, so none of them says that an epsilon is a true guarantee.

- A release is refused exactly when its rate, noise multiplier or steps are out of range.
- `renyi.epsilon` is the lower of the search's answer and the plain sum, and `renyi.plain_sum` adds
  up the search's answers for each release alone.
- `needed_for` is that epsilon for the entries, the pending releases and the new one together, or
  `spent` if that's higher. A reservation is granted exactly when it's within the budget, and a
  refusal names it. With nothing else pending, it's exactly what `spent` becomes on the commit.
- All that's committed or pending is always part of one list of releases whose epsilon is within the
  budget. That a part costs no more than the whole is only tested.
- `spent` never exceeds the budget, and never decreases. `spent`, `needed_for`, a refusal's `needed`
  and `renyi.epsilon` never exceed the plain sum of the releases that they cover. These hold because
  the code takes the lower or higher of those numbers and the search's answer. That this only ever
  corrects rounding is tested.
- The search's answer for one or more releases is infinite, or is what the code's conversion formula
  gives at one order. The formula is given every step once, under its own rate and noise multiplier.
- Committing appends exactly the reserved release, and ends one reservation.
- A refused reservation changes nothing. Cancelling ends one reservation and changes nothing else,
  so reserving and then cancelling leaves the ledger as it was.
- `steps` is the exact sum of the entries' steps.

## What the compiler refuses
Your program can't forget, reuse or make up a reservation, copy a ledger, write to its fields, or
get a release that wasn't validated. test/misuse.sh tries each of those. A panic can still lose a
reservation, which then holds its room for good. Nothing stops a program from starting a second
ledger for the same data, or from swapping the reservations of equal releases between two ledgers.

## What's only tested
The numbers themselves aren't proved: that the curve and the conversion formula are right, that the
search ends and finds the best order, and so that the epsilon is a true guarantee.

- **The curve and the epsilon** are compared with high-precision values from reference/values.py (to
  12 digits), with the binomial formula at whole orders, and with direct integration at other
  orders. The search is compared with orders across the range, and both are tried on shuffled lists.
- **The guarantee** is checked against the true privacy loss, which loss.tests works out with no
  Rényi divergence, both for adding a record and for removing one. That covers single steps, random
  mixes of two to four releases of up to about 300 steps each, and a few runs of up to 14,063 steps.
  Longer runs and extreme settings have only the comparisons above.
- **The ledger** is compared with plain lists, and is shared by jobs that run at once. That
  `commit` and `cancel` accept every reservation of the ledger's own is only tested.

## What's checked at run time
Each of these would be a panic: an epsilon that's negative or a NaN, a budget, a delta or an order
that's out of range, and a reservation whose release isn't pending in the ledger that it's given to.
