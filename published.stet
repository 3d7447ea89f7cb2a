// Takes in a table or rates whose figures were rounded, so that their rows only nearly add up.
import ./matrix { Matrix }
import ./problem { Problem }

// How far off a row's sum may be, as a share of what it should come to.
const leeway = 0.01

// Divides each row by its sum.
pub fn chances(given: Matrix) -> Matrix fails Problem {
  if given.rows.find_where(row => not are_nearly_chances(row)) is some(i) { fail :bad_row(i) }

  // A sum that's 1 but for its own rounding counts as 1. Dividing by it would only spoil a table's
  // symmetry, which a nearly singular one needs for its roots.
  totals =
    given.rows.map(row => if (row.sum() - 1.0).abs() <= noise(row) { 1.0 } else { row.sum() })
  Matrix.filled_by(given.height(), given.width, (i, j) => given.at(i, j) / totals[i])
}

// In floats, 0.33 + 0.33 + 0.33 is a little more than 0.01 from 1.
fn are_nearly_chances(row: [F64]) -> Bool {
  row.all(x => x >= 0.0) and (row.sum() - 1.0).abs() <= leeway + noise(row)
}

pub fn check_rates(given: Matrix) fails Problem {
  for i, row in given.rows {
    if not are_nearly_rates(row, i) { fail :bad_row(i) }
  }
}

// As shares of the rate at which a state is left, its other rates are the chances of where it goes.
fn are_nearly_rates(row: [F64], state: Int) -> Bool {
  if row[state] >= 0.0 { return row.all(x => x == 0.0) }
  others = row[..state] + row[state + 1..]
  others.all(x => x >= 0.0) and are_nearly_chances(others.map(x => x / -row[state]))
}

// The most that floats can put off a sum that's near 1, by rounding its terms and each addition.
fn noise(row: [F64]) -> F64 { F64(row.size + 1) * F64.epsilon() }
