// The one type of failure that the package reports.

pub type Problem =
  | ragged_rows
  | not_square
  // An entry is infinite or NaN.
  | not_finite
  // The answer, or a value on the way to it, is too large to hold.
  | overflow
  // An exponent isn't within an Int's range, or `integer_power` was given a negative one.
  | bad_exponent
  // The matrix has no inverse, to within rounding. That rules out a logarithm and a negative power.
  // It only rules out a root if the zero eigenvalues lack a full set of eigenvectors.
  | singular
  // A tolerance is negative, infinite or NaN.
  | bad_tolerance
  // The matrix has no real principal root or logarithm.
  | negative_eigenvalue
  // The iteration for a root didn't settle. Either some eigenvalues are negative, or they're so
  // sensitive that rounding hides where they are.
  | no_convergence
  // An answer was found, but undoing it missed the matrix by more than the tolerance.
  | failed_round_trip(residual: F64)
  // An exponential, a rounded power, a stepped system or a table from rates would be off by about
  // this share of its largest entry. That's more than 1e-6, and more than the tolerance.
  | ruined_by_rounding(error: F64)
  // The order of a root, or a number of parts, is less than 1.
  | bad_order
  // A split's number of decimals isn't from 1 to 12.
  | bad_decimals
  // A system's b doesn't have a row for each state.
  | mismatched_inputs
  | bad_step
  // This is the first row of a table or of rates, counting from 0, that has a negative chance, a
  // negative rate off the diagonal, or a sum that's more than 1% off.
  | bad_row(row: Int)

pub Problem is Shown {
  fn text(self) -> Text {
    match self {
      :ragged_rows => "the rows of the matrix aren't all the same length"
      :not_square => "the matrix isn't square"
      :not_finite => "an entry of the matrix isn't a finite number"
      :overflow => "the answer, or a value on the way to it, is too large to hold"
      :bad_exponent => "the exponent is out of range"
      :singular => "the matrix is singular"
      :bad_tolerance => "the tolerance must be a finite number of 0 or more"
      :negative_eigenvalue => "the matrix has a negative eigenvalue"
      :no_convergence => "no root was found: there may be negative eigenvalues"
      :failed_round_trip(residual) => "the round trip missed by {residual}"
      :ruined_by_rounding(error) => "rounding has ruined the answer: its estimated error is {error}"
      :bad_order => "the order of a root must be 1 or more"
      :bad_decimals => "the number of decimals must be from 1 to 12"
      :mismatched_inputs => "b must have as many rows as a"
      :bad_step => "the step must be a finite number above 0"
      :bad_row(row) => "row {row} has a negative chance or rate, or its sum is more than 1% off"
    }
  }
}
