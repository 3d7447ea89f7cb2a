// Solves linear equations by Gaussian elimination with row exchanges.
import ./matrix { Matrix, add_multiple, add_weighted_rows, is_zero_or_nan }

// A square matrix as a product L * U, after its rows are put in the order given. The rows hold U on
// and above the diagonal, and L below it. L's diagonal is all ones.
pub type Factors { rows: List<List<F64>>, order: List<Int>, has_odd_exchanges: Bool }

const max_balancing_sweeps = 30

// Returns none if a pivot is exactly zero.
pub fn factor(square: Matrix) -> Factors? {
  require square.is_square()

  size = square.width
  var rows = copy square.rows, order = List.filled_by(size, i => i), has_odd_exchanges = false
  units = balancing_units(square)
  for k in 0..size {
    var best = k
    for i in k + 1..size {
      is_larger = rows[i][k].abs() / units[order[i]] > rows[best][k].abs() / units[order[best]]
      if is_larger or rows[best][k] == 0.0 { best = i }
    }

    if rows[best][k] == 0.0 { return none }
    if best != k {
      rows.swap(k, best)
      order.swap(k, best)
      has_odd_exchanges = not has_odd_exchanges
    }

    for i in k + 1..size {
      rows.edit_two(k, i, (edit pivot_row, edit row) => {
        multiplier = row[k] / pivot_row[k]
        row[k] = multiplier
        add_multiple(edit row[k + 1..], -multiplier, pivot_row[k + 1..])
      })
    }
  }

  Factors { rows, order, has_odd_exchanges }
}

// A unit for each index, in which the rest of its row and its column are about the same size
// (Osborne's balancing). Pivots are compared in these, so an entry isn't chosen merely because one
// state is in nanometers and another in kilometers. They only guide that choice, so they can be
// rough.
fn balancing_units(square: Matrix) -> List<F64> {
  var units = List.filled(square.width, 1.0)
  for _ in 0..max_balancing_sweeps {
    var has_changed = false
    for i, row in square.rows {
      var row_size = 0.0, column_size = 0.0
      for j, entry in row {
        if j == i { continue }
        row_size += entry.abs() * (units[j] / units[i])
        column_size += square.at(j, i).abs() * (units[i] / units[j])
      }

      // An empty row or column gives a ratio of 0, infinity or NaN, and is left alone.
      ratio = row_size.sqrt() / column_size.sqrt()
      if (ratio < 0.5 or ratio > 2.0) and 1e-150 < units[i] * ratio < 1e150 {
        units[i] *= ratio
        has_changed = true
      }
    }

    if not has_changed { break }
  }

  units
}

pub spec fn is_empty_column(rows: [List<F64>], column: Int) -> Bool {
  every row in rows { 0 <= column < row.size and is_zero_or_nan(row[column]) }
}

// Returns the X for which the factored matrix times X is `right`.
pub fn Factors.solve(self, right: Matrix) -> Matrix {
  require right.rows.size == @rows.size
  claim result.width == right.width
  claim every j in 0..right.width {
    if is_empty_column(right.rows, j) { is_empty_column(result.rows, j) }
  }

  var solution = @order.map(i => right.rows[i])
  for i, row in @rows {
    solution.edit_item(i, (edit above, edit current, edit _below) => {
      add_weighted_rows(edit current, row[..i].map(x => -x), above)
    })
  }

  for i, row in reverse @rows {
    invariant every j in 0..right.width {
      if is_empty_column(right.rows, j) { is_empty_column(solution, j) }
    }

    solution.edit_item(i, (edit _above, edit current, edit below) => {
      add_weighted_rows(edit current, row[i + 1..].map(x => -x), below)
      for edit x in current { x /= row[i] }
    })
  }

  Matrix.of_width(right.width, solution)
}

pub fn Factors.inverse(self) -> Matrix { @solve(Matrix.identity(@rows.size)) }

// The logarithm of the determinant's magnitude. The determinant itself would often overflow.
pub fn Factors.log_determinant(self) -> F64 { @pivots().sum(pivot => pivot.abs().ln()) }

pub fn Factors.has_negative_determinant(self) -> Bool {
  (@pivots().count(pivot => pivot < 0.0) % 2 == 1) != @has_odd_exchanges
}

fn Factors.pivots(self) -> List<F64> { List.filled_by(@rows.size, i => @rows[i][i]) }
