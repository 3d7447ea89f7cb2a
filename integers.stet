// Exact powers of integer matrices.
import ./exact
import ./problem { Problem }

// Every power on the way is a lower one than was asked for, so none overflows needlessly, as the
// last squaring would if the exponent's bits were taken from the other end.
pub fn power(rows: [List<Int>], exponent: Int) -> List<List<Int>> fails Problem {
  require is_square(rows), exponent >= 0
  claim terminates
  claim if succeeds { exact.is_power(result, rows, exponent) } else { fails :overflow }
  claim if exact.powers_fit(rows, exponent) { succeeds }

  if exponent == 0 { return identity(rows.size) }

  // allow(deep-input): the exponent halves each time, so there are at most 64 levels.
  half = power(rows, exponent / 2)
  proof exact.doubled(rows, exponent / 2, half)
  even = product(half, half)
  if exponent % 2 == 0 { return even }
  proof exact.one_more(rows, exponent - 1, even)
  product(even, rows)
}

pub fn is_square(rows: [List<Int>]) -> Bool { rows.all(row => row.size == rows.size) }

fn identity(size: Size) -> List<List<Int>> {
  List.filled_by(size, i => List.filled_by(size, j => if i == j { 1 } else { 0 }))
}

fn product(a: [List<Int>], b: [List<Int>]) -> List<List<Int>> fails Problem {
  claim if succeeds { exact.is_product(result, a, b) } else { fails :overflow }
  claim if exact.product_fits(a, b) { succeeds }

  var rows = List<List<Int>>()
  for i in 0..a.size { rows.push(product_row(a, b, i)) }

  rows
}

spec fn is_product_row(row: [Int], a: [List<Int>], b: [List<Int>], i: Int) -> Bool {
  row.size == a.size and every j in 0..a.size { row[j] == exact.product_terms(a, b, i, j, a.size) }
}

fn product_row(a: [List<Int>], b: [List<Int>], i: Int) -> List<Int> fails Problem {
  claim if succeeds { is_product_row(result, a, b, i) } else { fails :overflow }
  claim if exact.product_fits(a, b) and 0 <= i < a.size { succeeds }

  var entries = List<Int>()
  for j in 0..a.size { entries.push(product_entry(a, b, i, j)) }

  entries
}

// Terms that don't fit an Int may cancel, and a few of them can overflow even 128 bits before they
// do. So the high and the low halves of the terms are added up separately.
fn product_entry(a: [List<Int>], b: [List<Int>], i: Int, j: Int) -> Int fails Problem {
  claim if succeeds { result == exact.product_terms(a, b, i, j, a.size) } else { fails :overflow }
  claim succeeds == exact.fits_int(exact.product_terms(a, b, i, j, a.size))

  var high: i128 = 0, low: i128 = 0
  for k in 0..a.size {
    invariant (high << 64) + low == exact.product_terms(a, b, i, j, k)
    invariant 0 <= low <= k << 64

    weight = a[i][k]
    if weight == 0 { continue }
    term = i128(weight) * i128(b[k][j])
    high += term >> 64
    low += term - ((term >> 64) << 64)
  }

  // `low` is far too small to cancel a high half that doesn't fit an Int.
  upper = Int.of(high) else fail :overflow
  total = (i128(upper) << 64).checked_add(low) else fail :overflow
  Int.of(total) else fail :overflow
}
