// Replaces each row of an answer by the nearest valid one, in the sense of least squares. That
// raises the negative entries to zero, and pays for it with the same cut from each of the others.
import ./matrix { Matrix }
import ./problem { Problem }

// An entry of a root or a logarithm that was negative. The value isn't divided by the step.
pub data Repair { row: Int, column: Int, value: F64 }

// An entry or a row's sum may be off by this much, and have only rounding to blame.
const rounding = 1e-12

// The entries that are negative by more than rounding, in order of row and then column.
pub fn negative_entries(square: Matrix) -> List<Repair> {
  var found = List<Repair>()
  for row, entries in square.rows {
    for column, value in entries {
      if value < -rounding { found.push(Repair { row, column, value }) }
    }
  }

  found
}

// The rows have to add up to 1 but for rounding, as those of a table's root do.
pub fn nearest_chances(square: Matrix) -> Matrix fails Problem {
  rows = square.rows.map(row => {
    cut = even_cut(row)
    kept = row.map(x => max(x - cut, 0.0))

    // Rounding is divided out. As part of the cut, it would swamp a very small chance.
    total = kept.sum()
    kept.map(x => x / total)
  })

  if not rows.all(row => are_chances(row)) { fail :ruined_by_rounding(F64.infinity()) }
  Matrix.of_width(square.width, rows)
}

fn are_chances(row: [F64]) -> Bool {
  row.all(x => 0.0 <= x <= 1.0) and (row.sum() - 1.0).abs() <= rounding
}

// The rows have to add up to 0 but for rounding, as those of a table's logarithm do.
pub fn nearest_rates(log: Matrix, step: F64) -> Matrix fails Problem {
  cuts = List.filled_by(log.width, i => {
    // The diagonal has no floor, so it can bear any cut.
    even_cut(List.filled_by(log.width, j => if j == i { F64.infinity() } else { log.at(i, j) }))
  })

  balanced(
    Matrix.filled_by(log.width, log.width, (i, j) => max(log.at(i, j) - cuts[i], 0.0) / step)
  )
}

// Replaces each diagonal entry by minus the sum of the others in its row.
pub fn balanced(square: Matrix) -> Matrix fails Problem {
  moves = off_diagonal(square)
  rates = Matrix.filled_by(square.width, square.width, (i, j) => {
    // Negating the sum would give -0 for a state that's never left.
    if i == j { 0.0 - moves.rows[i].sum() } else { moves.at(i, j) }
  })

  if not rates.is_finite() { fail :overflow }
  rates
}

pub fn off_diagonal(square: Matrix) -> Matrix {
  Matrix.filled_by(square.width, square.width, (i, j) => if i == j { 0.0 } else { square.at(i, j) })
}

// What to take from each positive entry to make up for the negative ones. An entry that's smaller
// than that gives all that it has, and leaves more for the others to give.
fn even_cut(row: [F64]) -> F64 {
  var owed = row.sum(x => max(-x, 0.0))
  payers = row.filter(x => x > 0.0).sorted()
  for k, payer in payers {
    cut = owed / F64(payers.size - k)
    if cut <= payer { return cut }
    owed -= payer
  }

  F64.infinity()
}
