# Notes

## Open questions about the spec
- **Are negative exponents "whole powers"?** Taken as no, since the inverse of an integer matrix is seldom one. The exponents 0, 1, 2… are exact. A negative one is worked out in floating point, even where the answer is all integers: the inverse of [[10946, 6765], [6765, 4181]] begins with 4181.000000004.
- **Which root or logarithm is meant?** Taken as the principal one, in real numbers. So a matrix with a negative eigenvalue is refused, even where it has another real root, as -8 has the cube root -2.
- **How close must a round trip be?** The spec gives no number. The default is 1e-10 of each block's largest entry, and the caller can change it.
- **What's the round trip of a fractional power?** The spec only names roots and logarithms. Taken as multiplying the answer up to the next whole power, since raising it to 1/t could land on another branch. Terms that have to cancel there are allowed for, or ordinary negative powers in mixed units would be refused.
- **Should a round trip go by each entry?** It goes by the block's largest, so where entries span dozens of orders of magnitude, it can pass an answer that's far off. Going by each entry would catch more of those, and refuse some good answers.
- **Should an exponential or a whole power be refused once rounding has ruined it?** The spec gives them no check, so they're returned. Rates of 1e18 give transition "chances" of 1e22, and the exponential of [[b - 1, b], [-b, -b - 1]] is about 20% off at b = 1e6. Refusing them needs an estimate of the error, and a limit for it.
- **Should a covariance always have a root?** One whose eigenvalues fade smoothly into rounding noise, such as a Gaussian kernel on 50 points or more, is often refused as having a negative eigenvalue. Adding a little to its diagonal avoids that. Always giving a root would take a separate method for symmetric matrices.
- **What does an input do between steps?** Taken as held constant (a zero-order hold).

## Rules that must always hold
1. Parts of my matrix that have nothing to do with each other stay that way: every entry that links them is exactly zero.
2. The exponential of a zero matrix is exactly the identity.
3. A whole power of my integer matrix is right to the last digit, or I'm told that it overflowed.
4. I never get a root or a logarithm that doesn't lead back to my matrix, and I'm told how close it came.
5. I never get an infinity or a NaN as an answer.
6. A system that I convert to stepped time agrees with the continuous one at every step.

## Other rules that a user would notice
- Any nonzero entry links two indexes into a block, however small it is and whichever way it points.
- If state j can't be reached from state i, entry (i, j) of the answer is zero too, so an absorbing state is never left. In a root or a fractional power of a singular block, that only holds to within rounding.
- A block counts as singular if elimination cancels it to within rounding, which happens from a condition number of about 1e14. A block with small entries, or a triangular one with no zero on its diagonal, doesn't count.
- A singular block has no logarithm and no negative power. It has roots and positive powers, which keep its zero eigenvalues at zero. If those lack a full set of eigenvectors, as in [[0, 1], [0, 0]], only whole powers are given.
- A negative determinant fails with `:negative_eigenvalue`. An even number of negative eigenvalues in one block fails with `:no_convergence` or `:failed_round_trip`. Rarely, a repeated one is missed, and the answer is then a real root or logarithm that isn't principal.
- An exact power overflows if it, or a lower power on the way to it, doesn't fit an Int. Terms that cancel never cause an overflow, however large they are. Through `apply`, it also overflows if a float can't hold an entry exactly. The powers 0 and 1 never overflow.
- An entry of an answer that's too small for a float becomes zero, and isn't a failure, unless a round trip needs it. `to_continuous` fails if any one input to a block is lost that way, however large the other inputs and blocks are.
- A root of order p has a residual of about p times 1e-16 at best, so an order above 100,000 or so needs a wider tolerance. The first root is the matrix itself.
- A matrix with no rows is square, and so is its answer.
- `to_continuous` gives the system that turns by less than half a cycle in each step, since a faster one looks the same at the steps.
