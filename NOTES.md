# Notes

## Open questions about the spec
- **Are negative exponents "whole powers"?** Taken as no, since the inverse of an integer matrix is seldom one. The exponents 0, 1, 2… are exact. A negative one is worked out in floating point.
- **Which root or logarithm is meant?** Taken as the principal one, in real numbers. So a matrix with a negative eigenvalue is refused, even where it has another real root, as -8 has the cube root -2.
- **How close must a round trip be?** The spec gives no number. The default is 1e-10 of each block's largest entry, and the caller can change it.
- **What does an input do between steps?** Taken as held constant (a zero-order hold).

## Rules that must always hold
1. Parts of my matrix that have nothing to do with each other stay that way: every entry that links them is exactly zero.
2. The exponential of a zero matrix is exactly the identity.
3. A whole power of my integer matrix is right to the last digit, or I'm told that it overflowed.
4. I never get a root or a logarithm that doesn't lead back to my matrix, and I'm told how close it came.
5. I never get an infinity or a NaN as an answer.
6. A system that I convert to stepped time agrees with the continuous one at every step.
