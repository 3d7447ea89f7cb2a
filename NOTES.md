# Notes

## Rules that must always hold
1. Parts of my matrix that have nothing to do with each other stay that way: every entry that links them is exactly zero.
2. The exponential of a zero matrix is exactly the identity.
3. A whole power of my integer matrix is right to the last digit, or I'm told that it overflowed.
4. A root, a logarithm, a split or rates, as I get them, lead back to the matrix or table that I gave, within the residual that I'm told.
5. I never get an infinity or a NaN as an answer.
6. A system that I convert to stepped time agrees with the continuous one at every step.
7. An exponential, a rounded power, a stepped system or a table from rates that rounding has ruined is refused, and never handed to me as if it were right.
8. What `to_continuous` gives me can be stepped again, with the same tolerance.
9. Every table or set of rates that `split`, `to_rates` or `to_table` gives me is valid, and has no move that was impossible in mine.
10. I never get a root or a fractional power that doesn't exist.
11. A fast state doesn't cost me an answer that my table holds. But rule 4 comes first: if no valid split or rates are found within my tolerance, I'm refused, and told the tolerance that's needed.

## Other rules that a user would notice
- An overflow that only rounding caused fails with `:ruined_by_rounding`, and its estimated error is infinite.
- If the true answer cancels to almost nothing, it's still judged by its own largest entry. So an undamped swing that's stepped by a whole cycle is refused, since its b is then only noise.
- `to_continuous` and `to_rates` fail with `:ruined_by_rounding` if `to_stepped` or `to_table` would on their answers.
- A covariance whose slightly negative eigenvalues count as zero fails with `:singular` for a logarithm or a negative power.
- If state j can't be reached from state i, entry (i, j) of the answer is zero too, so an absorbing state is never left. In `apply`'s root or fractional power of a singular block, that only holds to within rounding.
- A block counts as singular if elimination cancels it to within rounding, which happens from a condition number of about 1e14. A block with small entries, or a triangular one with no zero on its diagonal, doesn't count.
- A singular block has no logarithm and no negative power. Its roots and positive powers keep its zero eigenvalues at zero.
- Apart from a covariance's noise, a negative determinant fails with `:negative_eigenvalue`. An even number of negative eigenvalues in one block fails with `:no_convergence` or `:failed_round_trip`. Rarely, a repeated one is missed, and the answer is then a real root or logarithm that isn't principal.
- The powers 0 and 1 never overflow, even if the entries don't fit an Int.
- An entry of an answer that's too small for a float becomes zero, and isn't a failure, unless a round trip needs it. `to_continuous` fails if any one input to a block is lost that way, however large the other inputs and blocks are.
- A square root reports the most iterations and corrections that any group of its indexes took. Both are 0 if all its links are one-way.
- If a huge logarithm's square roots already miss by more than the tolerance and 1e-6, the failure has their residual. The whole round trip may need a wider tolerance still. That goes for the roots, powers, splits and rates that are made from it too.
- If a root, a logarithm or a fractional power is tried in a second way and fails again, the first failure is reported. A covariance reports that of its eigenvectors.
- A root of order p has a residual of about p times 1e-16 at best, so an order above 100,000 or so needs a wider tolerance. The first root of any matrix is the matrix itself, even with a negative eigenvalue.
- A matrix with no rows is square, and so is its answer.
- A row that's exactly 1% off, such as 0.33, 0.33, 0.33, is accepted, though its floats may add up to a hair more than 1% off.
- Of several bad arguments, the first in this order is reported: `:not_square`, `:mismatched_inputs`, `:not_finite`, `:bad_step`, `:bad_tolerance`, `:bad_order` or `:bad_exponent`, `:bad_decimals` and `:bad_row`.
- Before its repair, a root or a logarithm is held to the caller's tolerance, but no less than the default, or than 1e-13 for each part. One that misses by more fails as it does in `apply`, with its own residual.
- A split fails with `:bad_step` if one part's step is too small for a float. That comes just before `:bad_decimals`.
- If the repairs of several blocks miss the tolerance, the failure has the largest of their residuals. `to_continuous` fails with the residual of the first block that misses.
- Rounding noise in an entry that has no path is dropped, and isn't listed as a repair.
- A table from rates is judged after its rows are made to add up to 1. So it may be given where the plain exponential is refused.
- If rounding has left nothing of a row, `split` and `to_table` fail with `:ruined_by_rounding` and an infinite error, whatever the tolerance.
- If a row's chances miss 1 by a whole unit of the last decimal, and no figures within a unit of them add up, the split fails with `:ruined_by_rounding` and an infinite error. That would take 12 decimals and a block of some 9,000 states, with every rounding going the same way.
