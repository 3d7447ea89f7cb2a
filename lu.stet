// Solves linear equations by Gaussian elimination with row exchanges.
import ./matrix { Matrix, add_multiple, add_weighted_rows, is_zero_or_nan }
import ./pivoting { magnitude, row_scales }
import ./problem { Problem }

// A square matrix as a product L * U, after its rows are put in the order given. The rows hold U on
// and above the diagonal, and L below it. L's diagonal is all ones.
pub type Factors { rows: List<List<F64>>, order: List<Int>, has_odd_exchanges: Bool }

// Returns none if a pivot is exactly zero.
pub fn factor(square: Matrix) -> Factors? fails Problem {
  require square.is_square()

  size = square.width
  var rows = copy square.rows, order = List.filled_by(size, i => i), has_odd_exchanges = false
  scales = row_scales(square)
  for k in 0..size {
    sizes = List.filled_by(size - k, i => magnitude(rows[k + i][k]) - scales[order[k + i]])
    best = k + (sizes.find_max_by(each => each) else panic("row k is one of them"))
    if rows[best][k] == 0.0 { return none }

    // Dividing by an infinite pivot would give zeros, and leave no sign of the overflow.
    if not rows[best][k].is_finite() { fail :overflow }
    if best != k {
      rows.swap(k, best)
      order.swap(k, best)
      has_odd_exchanges = not has_odd_exchanges
    }

    for i in k + 1..size {
      rows.edit_two(k, i, (edit pivot_row, edit row) => {
        multiplier = row[k] / pivot_row[k]
        row[k] = multiplier
        add_multiple(edit row[k + 1..], -multiplier, pivot_row[k + 1..])
      })
    }
  }

  Factors { rows, order, has_odd_exchanges }
}

pub spec fn is_empty_column(rows: [List<F64>], column: Int) -> Bool {
  every row in rows { 0 <= column < row.size and is_zero_or_nan(row[column]) }
}

// Returns the X for which the factored matrix times X is `right`.
pub fn Factors.solve(self, right: Matrix) -> Matrix {
  require right.rows.size == @rows.size
  claim result.width == right.width
  claim every j in 0..right.width {
    if is_empty_column(right.rows, j) { is_empty_column(result.rows, j) }
  }

  var solution = @order.map(i => right.rows[i])
  for i, row in @rows {
    solution.edit_item(i, (edit above, edit current, edit _below) => {
      add_weighted_rows(edit current, row[..i].map(x => -x), above)
    })
  }

  for i, row in reverse @rows {
    invariant every j in 0..right.width {
      if is_empty_column(right.rows, j) { is_empty_column(solution, j) }
    }

    solution.edit_item(i, (edit _above, edit current, edit below) => {
      add_weighted_rows(edit current, row[i + 1..].map(x => -x), below)
      for edit x in current { x /= row[i] }
    })
  }

  Matrix.of_width(right.width, solution)
}

pub fn Factors.inverse(self) -> Matrix { @solve(Matrix.identity(@rows.size)) }

// The logarithm of the determinant's magnitude. The determinant itself would often overflow.
pub fn Factors.log_determinant(self) -> F64 { @pivots().sum(pivot => pivot.abs().ln()) }

pub fn Factors.has_negative_determinant(self) -> Bool {
  (@pivots().count(pivot => pivot < 0.0) % 2 == 1) != @has_odd_exchanges
}

fn Factors.pivots(self) -> List<F64> { List.filled_by(@rows.size, i => @rows[i][i]) }
