// Exact powers of integer matrices.
import ./problem { Problem }

// Every power on the way is a lower one than was asked for, so none overflows needlessly, as the
// last squaring would if the exponent's bits were taken from the other end.
pub fn power(rows: [List<Int>], exponent: Int) -> List<List<Int>> fails Problem {
  require is_square(rows), exponent >= 0

  if exponent == 0 { return identity(rows.size) }
  half = power(rows, exponent / 2)
  even = product(half, half)
  if exponent % 2 == 0 { even } else { product(even, rows) }
}

pub fn is_square(rows: [List<Int>]) -> Bool { rows.all(row => row.size == rows.size) }

fn identity(size: Size) -> List<List<Int>> {
  List.filled_by(size, i => List.filled_by(size, j => if i == j { 1 } else { 0 }))
}

fn product(a: [List<Int>], b: [List<Int>]) -> List<List<Int>> fails Problem {
  var rows = List<List<Int>>()
  for row in a { rows.push(row_times(row, b)) }
  rows
}

fn row_times(row: [Int], b: [List<Int>]) -> List<Int> fails Problem {
  var entries = List<Int>()
  for column in 0..b.size { entries.push(dot(row, b, column)) }
  entries
}

// The sum is kept in 128 bits, since terms that don't fit an Int may cancel.
fn dot(row: [Int], b: [List<Int>], column: Int) -> Int fails Problem {
  var total: i128 = 0
  for k, weight in row {
    if weight == 0 { continue }
    total = total.checked_add(i128(weight) * i128(b[k][column])) else fail :overflow
  }

  Int.of(total) else fail :overflow
}
