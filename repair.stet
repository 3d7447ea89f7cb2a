// Replaces each row of an answer by the nearest valid one, in the sense of least squares. That
// raises the negative entries to zero, and pays for it with the same cut from each of the others.
import ./matrix { Matrix, is_zero_or_nan }
import ./paths { keeps_zeros_off_diagonal }
import ./problem { Problem }

// An entry of a root or a logarithm that was negative. The value isn't divided by the step.
pub data Repair { row: Int, column: Int, value: F64 }

// An entry or a row's sum may be off by this much, and have only rounding to blame.
const rounding = 1e-12

// Whether each chance is from 0 to 1, and each row adds up to within 1e-12 of 1.
pub spec fn is_table(chances: Matrix) -> Bool {
  every row in chances.rows {
    (every x in row { 0.0 <= x <= 1.0 }) and (row.sum() - 1.0).abs() <= 1e-12
  }
}

// Whether no rate off the diagonal is negative, and each one on it is minus the sum of the others.
pub spec fn are_rates(rates: Matrix) -> Bool {
  rates.is_square() and rates.is_finite() and every i in 0..rates.width {
    rates.rows[i][i] == -others(rates.rows[i], i).sum()
      and every j in 0..rates.width { i == j or rates.rows[i][j] >= 0.0 }
  }
}

spec fn others(row: [F64], i: Int) -> [F64] {
  range_list(0, row.size).map(j => if j == i { 0.0 } else { row[j] })
}

// The entries that are negative by more than rounding, in order of row and then column.
pub fn negative_entries(square: Matrix) -> List<Repair> {
  var found = List<Repair>()
  for row, entries in square.rows {
    for column, value in entries {
      if value < -rounding { found.push(Repair { row, column, value }) }
    }
  }

  found
}

// The rows have to add up to 1 but for rounding, as those of a table's root do.
pub fn nearest_chances(square: Matrix) -> Matrix fails Problem {
  claim if succeeds {
    is_table(result) and keeps_zeros_off_diagonal(square, result)
  }

  checked_chances(square.width, square.rows.map(row => nearest_row(row)))
}

// Refuses rows that should have been valid chances, and that rounding has spoiled.
pub fn checked_chances(width: Size, take rows: List<List<F64>>) -> Matrix fails Problem {
  if not rows.all(row => are_chances(row)) { fail :ruined_by_rounding(F64.infinity()) }
  Matrix.of_width(width, rows)
}

fn nearest_row(row: [F64]) -> List<F64> {
  claim result.size == row.size
    and every j in 0..row.size { row[j] != 0.0 or is_zero_or_nan(result[j]) }

  cut = even_cut(row)
  kept = row.map(x => after_cut(x, cut))

  // Rounding is divided out. As part of the cut, it would swamp a very small chance.
  total = kept.sum()
  kept.map(x => x / total)
}

fn are_chances(row: [F64]) -> Bool {
  row.all(x => 0.0 <= x <= 1.0) and (row.sum() - 1.0).abs() <= rounding
}

// The rows have to add up to 0 but for rounding, as those of a table's logarithm do.
pub fn nearest_rates(log: Matrix, step: F64) -> Matrix fails Problem {
  require log.is_square(), step > 0.0
  claim if succeeds { are_rates(result) and keeps_zeros_off_diagonal(log, result) }

  cuts = List.filled_by(log.width, i => {
    // The diagonal has no floor, so it can bear any cut.
    even_cut(List.filled_by(log.width, j => if j == i { F64.infinity() } else { log.at(i, j) }))
  })

  moves = Matrix.filled_by(log.width, log.width, (i, j) => rate(log.at(i, j), cuts[i], step))
  prove keeps_zeros_off_diagonal(log, moves)
  balanced(moves)
}

fn rate(entry: F64, cut: F64, step: F64) -> F64 {
  claim if step > 0.0 { not (result < 0.0) and (entry != 0.0 or result == 0.0) }

  after_cut(entry, cut) / step
}

// Replaces each diagonal entry by minus the sum of the others in its row.
pub fn balanced(square: Matrix) -> Matrix fails Problem {
  require square.is_square()
  claim if succeeds {
    result.is_square()
      and result.width == square.width
      and result.is_finite()
      and every i in 0..square.width {
        result.rows[i][i] == -others(result.rows[i], i).sum()
          and every j in 0..square.width { i == j or result.rows[i][j] == square.rows[i][j] }
      }
  }

  moves = off_diagonal(square)
  rates = Matrix.filled_by(square.width, square.width, (i, j) => {
    // Negating the sum would give -0 for a state that's never left.
    if i == j { 0.0 - moves.rows[i].sum() } else { moves.at(i, j) }
  })

  if not rates.is_finite() { fail :overflow }
  prove every i in 0..square.width { rates.rows[i][i] == -moves.rows[i].sum() }
  rates
}

pub fn off_diagonal(square: Matrix) -> Matrix {
  Matrix.filled_by(square.width, square.width, (i, j) => if i == j { 0.0 } else { square.at(i, j) })
}

// What to take from each positive entry to make up for the negative ones. An entry that's smaller
// than that gives all that it has, and leaves more for the others to give.
fn even_cut(row: [F64]) -> F64 {
  var owed = row.sum(x => max(-x, 0.0))
  payers = row.filter(x => x > 0.0).sorted()
  for k, payer in payers {
    cut = owed / F64(payers.size - k)
    if cut <= payer { return cut }
    owed -= payer
  }

  F64.infinity()
}

fn after_cut(x: F64, cut: F64) -> F64 {
  if x <= 0.0 or x <= cut { 0.0 } else { x - cut }
}
