// The check that a root or a logarithm leads back to the matrix that it came from.
import ./matrix { Matrix }
import ./problem { Problem }

// Returns the residual, if it's within the tolerance.
pub fn check(original: Matrix, returned: Matrix, tolerance: F64) -> F64 fails Problem {
  claim succeeds == (returned.relative_error(original) <= tolerance)
  claim if succeeds {
    result == returned.relative_error(original)
  } else {
    fails :failed_round_trip(_)
  }

  accept(returned.relative_error(original), tolerance)
}

// The same, for a residual that's been measured already.
pub fn accept(residual: F64, tolerance: F64) -> F64 fails Problem {
  claim succeeds == (residual <= tolerance)
  claim if succeeds { result == residual } else { fails :failed_round_trip(_) }

  // This is written so that a NaN fails.
  if not (residual <= tolerance) { fail :failed_round_trip(residual) }
  residual
}
