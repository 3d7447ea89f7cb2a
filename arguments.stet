// The checks that every call on a matrix of floats begins with.
import ./matrix { Matrix }
import ./problem { Problem }

// Fails with the first problem, in this order. `inputs` is a system's b.
pub inline fn check(square: Matrix, tolerance: F64, step: F64? = none, inputs: read Matrix? = none)
    fails Problem {
  if not square.is_square() { fail :not_square }
  if inputs is some(b) and b.height() != square.height() { fail :mismatched_inputs }
  if not square.is_finite() or (inputs is some(b) and not b.is_finite()) { fail :not_finite }
  if step is some(length) and not (length.is_finite() and length > 0.0) { fail :bad_step }
  if not (tolerance.is_finite() and tolerance >= 0.0) { fail :bad_tolerance }
}
