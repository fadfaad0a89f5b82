# Notes

## Open questions
- **Is the plain sum meant to be a guarantee at delta?** In general, n releases at (epsilon, delta)
  each only add up at n times delta, so capping at the plain sum could report a false bound. Here a
  release's own epsilon is its Rényi bound, and the conversion never gives less than the divergence.
  That makes the plain sum a true bound at the same delta (see `conversion_cost`), and loosens an
  epsilon by at most -ln(1 - delta), which is about delta.
- **May a release's settings depend on earlier releases' outputs?** We assume not, though its query
  may. The order is chosen afresh for each total, as the spec asks. The known guarantee for settings
  that are chosen adaptively needs an order that's fixed in advance.
- **Does "never decreases" cover `renyi.epsilon` too?** We take it to mean a ledger's `spent` only.
  `renyi.epsilon` can fall in its last digits, and stopping that would take a search for every prefix
  of the list. So a budget of exactly a plan's epsilon can refuse part of that plan. The alternative
  is to grant a reservation that's over the budget by rounding.
- **Should a reservation be tied to its ledger?** It isn't. If two ledgers each hold an equal release
  and a caller swaps the reservations, nothing notices, and a job that ran can go unrecorded in its
  own ledger. Telling ledgers apart takes either a name from the caller, or a random id and so a
  `may use Random` grant in every program. Either would break today's callers.
- **How long can a ledger get?** We assume some tens of thousands of entries, or some hundreds of
  different settings. Each call goes through them all, so the time to fill one grows with the square.

## Rules that must always hold
1. The epsilon that I'm told is a true bound on what my releases spent, and the tightest that any
   order gives.
2. I never spend more than my budget, however many releases I've reserved at once.
3. What I've spent never goes down.
4. I'm never told more than the plain sum of my releases' own epsilons at the same delta, even in a
   refusal.
5. Committing a reservation records exactly one entry. Cancelling it, or being refused one, records
   nothing, and I can't forget to do one or the other.
6. A release with no steps, or with a sampling rate outside (0, 1], is refused.
7. My step counts add up exactly, with no overflow.
8. I can't copy a ledger and spend its budget twice, or use a reservation twice.

## Other rules
- "Tightest" means by the conversion of Canonne, Kamath and Steinke, but never below the divergence
  (see the first question), over every order from the first float above 1.
- A release that takes epsilon exactly to the budget is allowed.
- An infinite budget refuses nothing. An epsilon or a divergence whose working overflows is infinite.
- An epsilon or a divergence under about 1e-270 can lose its digits to underflow, and come out as 0.
- Steps are totalled in 128 bits, so no release is refused for the size of the total.
- Where order / noise is in the millions, `divergence` may return an upper bound and not the exact
  value, and it can be many times too high.
- Reservations can be finished in any order, and entries are listed in the order of their commits.
- A ledger can't be saved. To rebuild one, reserve and commit its entries again, and any pending
  release that may have run. Rounding can refuse that if the budget was spent to its last digits.
