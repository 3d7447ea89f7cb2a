// Exact powers of integer matrices.
import ./exact
import ./problem { Problem }

// Every power on the way is a lower one than was asked for, so none overflows needlessly, as the
// last squaring would if the exponent's bits were taken from the other end.
pub fn power(rows: [List<Int>], exponent: Int) -> List<List<Int>> fails Problem {
  require is_square(rows), exponent >= 0
  claim terminates
  claim if succeeds { exact.is_power(result, rows, exponent) } else { fails :overflow }
  claim if exact.powers_fit(rows, exponent) { succeeds }

  if exponent == 0 { return identity(rows.size) }

  // allow(deep-input): the exponent halves each time, so there are at most 64 levels.
  half = power(rows, exponent / 2)
  proof exact.doubled(rows, exponent / 2, half)
  even = product(half, half)
  if exponent % 2 == 0 { return even }
  proof exact.one_more(rows, exponent - 1, even)
  product(even, rows)
}

pub fn is_square(rows: [List<Int>]) -> Bool { rows.all(row => row.size == rows.size) }

fn identity(size: Size) -> List<List<Int>> {
  List.filled_by(size, i => List.filled_by(size, j => if i == j { 1 } else { 0 }))
}

fn product(a: [List<Int>], b: [List<Int>]) -> List<List<Int>> fails Problem {
  require is_square(a), is_square(b), a.size == b.size
  claim if succeeds { exact.is_product(result, a, b) } else { fails :overflow }
  claim if exact.product_fits(a, b) { succeeds }

  // Each column is read many times, which is much faster once it's a list.
  columns = List.filled_by(a.size, j => List.filled_by(a.size, k => b[k][j]))
  prove every i in 0..a.size {
    every j in 0..a.size {
      exact.dot_terms(a[i], columns[j], a.size) == exact.product_terms(a, b, i, j, a.size)
    }
  }

  var rows = List<List<Int>>()
  for row in a { rows.push(product_row(row, columns)) }

  rows
}

fn product_row(row: [Int], columns: [List<Int>]) -> List<Int> fails Problem {
  claim if succeeds {
    result.size == columns.size
      and every j in 0..columns.size { result[j] == exact.dot_terms(row, columns[j], row.size) }
  } else {
    fails :overflow
      and any column in columns { not exact.fits_int(exact.dot_terms(row, column, row.size)) }
  }

  // Most of a row is zeros if the matrix has many blocks, so they're passed over once for all.
  positions = nonzero_positions(row)
  var entries = List<Int>()
  for column in columns { entries.push(dot(row, positions, column)) }

  entries
}

fn nonzero_positions(row: [Int]) -> List<Int> {
  claim exact.skips_only_zeros(result, row, row.size)

  var positions = List<Int>()
  for k, weight in row {
    if weight != 0 { positions.push(k) }
  }

  positions
}

// Terms that don't fit an Int may cancel, and a few of them can overflow even 128 bits before they
// do. So the high and the low halves of the terms are added up separately.
fn dot(row: [Int], positions: [Int], column: [Int]) -> Int fails Problem {
  require column.size == row.size
  proved require exact.skips_only_zeros(positions, row, row.size)
  claim if succeeds { result == exact.dot_terms(row, column, row.size) } else { fails :overflow }
  claim succeeds == exact.fits_int(exact.dot_terms(row, column, row.size))

  var high: i128 = 0, low: i128 = 0
  for count, k in positions {
    invariant (high << 64) + low == exact.dot_terms(row, column, exact.after(positions, count))

    proof exact.zeros_add_nothing(row, column, exact.after(positions, count), k)
    term = i128(row[k]) * i128(column[k])
    high += term >> 64
    low += i128(u64.wrap(term))
  }

  // `low` is far too small to cancel a high half that doesn't fit an Int.
  upper = Int.of(high) else fail :overflow
  total = (i128(upper) << 64).checked_add(low) else fail :overflow
  Int.of(total) else fail :overflow
}
