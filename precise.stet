// Matrices with about 32 digits, for judging answers that were worked out with 16. Each entry is a
// float, plus a second one that holds what rounding took from the first (Dekker, 1971).
import ./matrix { Matrix }

pub type Precise { pub readonly rounded: Matrix, rest: Matrix }

pub fn Precise.of(take matrix: Matrix) -> Precise {
  rest = Matrix.zero(matrix.height(), matrix.width)
  Precise { rounded: matrix, rest }
}

// Builds a matrix from two floats for each entry, which add up to it.
inline fn from_sums(height: Size, width: Size, entry: fn(Int, Int) -> (F64, F64)) -> Precise {
  sums = List.filled_by(height, i => List.filled_by(width, j => {
    (large, small) = entry(i, j)
    exact_sum(large, small)
  }))

  Precise {
    rounded: Matrix.filled_by(height, width, (i, j) => sums[i][j].0),
    rest: Matrix.filled_by(height, width, (i, j) => sums[i][j].1),
  }
}

pub fn Precise.pick(self, rows: [Int], columns: [Int]) -> Precise {
  Precise { rounded: @rounded.pick(rows, columns), rest: @rest.pick(rows, columns) }
}

pub fn Precise.plus(self, other: Precise) -> Precise {
  from_sums(@rounded.height(), @rounded.width, (i, j) => {
    (sum, rest) = exact_sum(@rounded.at(i, j), other.rounded.at(i, j))
    (sum, rest + (@rest.at(i, j) + other.rest.at(i, j)))
  })
}

pub fn Precise.plus_diagonal(self, diagonal: [F64]) -> Precise {
  size = diagonal.size
  @plus(Precise.of(Matrix.filled_by(size, size, (i, j) => if i == j { diagonal[i] } else { 0.0 })))
}

pub fn Precise.scaled(self, factor: F64) -> Precise { @scaled_by((_, _) => factor) }

// Scales each entry by a function of its row and column.
pub inline fn Precise.scaled_by(self, factor: fn(Int, Int) -> F64) -> Precise {
  from_sums(@rounded.height(), @rounded.width, (i, j) => {
    (product, rest) = exact_product(factor(i, j), @rounded.at(i, j))
    (product, rest + factor(i, j) * @rest.at(i, j))
  })
}

pub fn Precise.divided(self, divisor: F64) -> Precise {
  from_sums(@rounded.height(), @rounded.width, (i, j) => {
    quotient = @rounded.at(i, j) / divisor
    (quotient, (quotient.mul_add(-divisor, @rounded.at(i, j)) + @rest.at(i, j)) / divisor)
  })
}

pub fn Precise.times(self, other: Precise) -> Precise {
  (height, width) = (@rounded.height(), other.rounded.width)
  var totals = Matrix.zero(height, width).rows, rests = Matrix.zero(height, width).rows
  for i in 0..height {
    add_weighted_rows(edit totals[i], edit rests[i], @rounded.rows[i], @rest.rows[i], other)
  }

  from_sums(height, width, (i, j) => (totals[i][j], rests[i][j]))
}

// Adds each weight times that row of the matrix to a row of totals.
simd fn add_weighted_rows(
  edit totals: [F64],
  edit rests: [F64],
  weights: [F64],
  weight_rests: [F64],
  matrix: Precise,
) {
  require rests.size == totals.size

  size = totals.size
  for k, weight in weights {
    if weight == 0.0 { continue }
    (row, row_rests) = (matrix.rounded.rows[k][..size], matrix.rest.rows[k][..size])
    weight_rest = weight_rests[k]
    for j in 0..size {
      (product, product_rest) = exact_product(weight, row[j])
      (sum, sum_rest) = exact_sum(totals[j], product)
      totals[j] = sum
      rests[j] += weight.mul_add(row_rests[j], weight_rest.mul_add(row[j], product_rest)) + sum_rest
    }
  }
}

// These return the rounded result, and what rounding took from it.
inline fn exact_sum(a: F64, b: F64) -> (F64, F64) {
  sum = a + b
  from_b = sum - a
  (sum, (a - (sum - from_b)) + (b - from_b))
}

inline fn exact_product(a: F64, b: F64) -> (F64, F64) { (a * b, a.mul_add(b, -(a * b))) }
