# Notes

## Rules that must always hold
1. The epsilon that I'm told is a true bound on what my releases spent, and the tightest that any
   order gives.
2. I never spend more than my budget, however many releases I've reserved at once.
3. What I've spent never goes down.
4. I'm never told more than the plain sum of my releases' own epsilons at the same delta.
5. Committing a reservation records exactly one entry. Cancelling it, or being refused one, records
   nothing, and I can't forget to do one or the other.
6. A release with no steps, or with a sampling rate outside (0, 1], is refused.
7. My step counts add up exactly, with no overflow.
