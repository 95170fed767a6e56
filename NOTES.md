# Notes

## Open questions
- **What is "unusually rich"?** The spec doesn't say. Here it's a ray's primes divided by the primes that numbers of the same sizes have on average. A plain share of primes would favor whichever rays have the smallest numbers.
- **What is a "straight ray"?** Here it's a line of touching cells that runs outward to the chart's edge, from as far in as one rising quadratic holds. So a line through the center is two rays, and neither a stretch in the middle of a ray nor a line of knight's moves is ranked.

## Rules that must always hold
1. Every number in the range has exactly one cell, and no two share one.
2. Primality is never guessed: a number is called prime exactly when it is.
3. Each printed formula gives every number on its marked ray.
4. A ray that's shorter than the chosen minimum is never ranked.
5. No ray is left out of the ranking for a poorer one.
6. A cell's color tells the truth about its number, and no outline hides a prime.
