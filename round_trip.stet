// The check that a root or a logarithm leads back to the matrix that it came from.
import ./matrix { Matrix }
import ./problem { Problem }

// Returns the residual, if it's within the tolerance.
pub fn accept(residual: F64, tolerance: F64) -> F64 fails Problem {
  claim succeeds == (residual <= tolerance)
  claim if succeeds { result == residual } else { fails :failed_round_trip(_) }

  // This is written so that a NaN fails.
  if not (residual <= tolerance) { fail :failed_round_trip(residual) }
  residual
}

// How far a * b is from c * d, as a share of the latter's largest entry. An entry that's a sum of
// still larger terms is measured against those, since no floats could make them cancel exactly.
pub fn product_error(a: Matrix, b: Matrix, c: Matrix, d: Matrix) -> F64 {
  // The products may be too large for floats, though their factors aren't.
  excess = a.largest_entry().frexp().1 + b.largest_entry().frexp().1 - 1000
  shrink = 1.0.ldexp(-max(excess, 0))
  (small_a, expected) = (a.scaled(shrink), c.scaled(shrink).times(d))
  (returned, terms) = (small_a.times(b), small_a.term_sums(b))

  // Or they may be too small. An entry of a that has underflowed is no reason to fail.
  least = max(expected.largest_entry(), F64.smallest_normal() * max(b.largest_entry(), 1.0))
  shares = Matrix.filled_by(expected.height(), expected.width, (i, j) => {
    (returned.at(i, j) - expected.at(i, j)) / max(terms.at(i, j), least)
  })

  shares.largest_entry()
}
