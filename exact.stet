// What a power of an integer matrix is, in numbers that have no limit. This is only for proofs.

// Entry (i, j) of the matrix multiplied by itself `exponent` times, one factor after another.
pub spec fn power_entry(a: [List<Int>], exponent: Int, i: Int, j: Int) -> Int {
  decreases (max(exponent, 0), 0, 0)

  if exponent <= 0 {
    return if i == j { 1 } else { 0 }
  }

  next_power_terms(a, exponent - 1, i, j, a.size)
}

// The first `count` terms of entry (i, j) of a^exponent * a.
pub spec fn next_power_terms(a: [List<Int>], exponent: Int, i: Int, j: Int, count: Int) -> Int {
  decreases (max(exponent, 0), 1, max(count, 0))

  if count <= 0 { return 0 }
  k = count - 1
  next_power_terms(a, exponent, i, j, k) + power_entry(a, exponent, i, k) * entry(a, k, j)
}

pub spec fn entry(a: [List<Int>], i: Int, j: Int) -> Int {
  if 0 <= i < a.size and 0 <= j < a[i].size { a[i][j] } else { 0 }
}

pub spec fn is_square(a: [List<Int>], size: Int) -> Bool {
  a.size == size and every i in 0..size { a[i].size == size }
}

pub spec fn is_power(b: [List<Int>], a: [List<Int>], exponent: Int) -> Bool {
  is_square(b, a.size) and every i in 0..a.size {
    every j in 0..a.size { b[i][j] == power_entry(a, exponent, i, j) }
  }
}

pub spec fn fits_int(n: Int) -> Bool { Int.min_value() <= n <= Int.max_value() }

// Whether every entry of every power up to this one fits an Int.
pub spec fn powers_fit(a: [List<Int>], exponent: Int) -> Bool {
  every n in 0..=exponent {
    every i in 0..a.size {
      every j in 0..a.size { fits_int(power_entry(a, n, i, j)) }
    }
  }
}

// The first `count` terms of entry (i, j) of x * y.
pub spec fn product_terms(x: [List<Int>], y: [List<Int>], i: Int, j: Int, count: Int) -> Int {
  if count <= 0 { return 0 }
  product_terms(x, y, i, j, count - 1) + entry(x, i, count - 1) * entry(y, count - 1, j)
}

// The same, for a row and a column that are both lists.
pub spec fn dot_terms(row: [Int], column: [Int], count: Int) -> Int {
  if count <= 0 { return 0 }
  k = count - 1
  dot_terms(row, column, k) + (row.get(k) else 0) * (column.get(k) else 0)
}

// The position that follows the first `count` of these.
pub spec fn after(positions: [Int], count: Int) -> Int {
  if 0 < count <= positions.size { positions[count - 1] + 1 } else { 0 }
}

spec fn has_only_zeros(row: [Int], from: Int, to: Int) -> Bool {
  0 <= from <= to <= row.size and every k in from..to { row[k] == 0 }
}

// Whether the positions rise, and all that they leave out of the row before `end` is zeros.
pub spec fn skips_only_zeros(positions: [Int], row: [Int], end: Int) -> Bool {
  has_only_zeros(row, after(positions, positions.size), end) and every p in 0..positions.size {
    positions[p] < end and has_only_zeros(row, after(positions, p), positions[p])
  }
}

pub proof fn zeros_add_nothing(row: [Int], column: [Int], from: Int, to: Int) {
  require has_only_zeros(row, from, to)
  decreases to
  claim dot_terms(row, column, to) == dot_terms(row, column, from)

  if from < to { zeros_add_nothing(row, column, from, to - 1) }
}

pub spec fn is_product(z: [List<Int>], x: [List<Int>], y: [List<Int>]) -> Bool {
  is_square(z, x.size) and every i in 0..x.size {
    every j in 0..x.size { z[i][j] == product_terms(x, y, i, j, x.size) }
  }
}

pub spec fn product_fits(x: [List<Int>], y: [List<Int>]) -> Bool {
  every i in 0..x.size {
    every j in 0..x.size { fits_int(product_terms(x, y, i, j, x.size)) }
  }
}

pub spec fn multiply_to_power(x: [List<Int>], y: [List<Int>], a: [List<Int>], n: Int) -> Bool {
  every i in 0..a.size {
    every j in 0..a.size { product_terms(x, y, i, j, a.size) == power_entry(a, n, i, j) }
  }
}

// A power times the matrix is the next power.
pub proof fn one_more(a: [List<Int>], n: Int, x: [List<Int>]) {
  require n >= 0, is_power(x, a, n)
  claim multiply_to_power(x, a, a, n + 1)

  prove every i in 0..a.size {
    every j in 0..a.size {
      product_terms(x, a, i, j, a.size) == power_entry(a, n + 1, i, j)
    }
  } by {
    one_more_terms(a, n, x, i, j, a.size)
  }
}

proof fn one_more_terms(a: [List<Int>], n: Int, x: [List<Int>], i: Int, j: Int, count: Int) {
  require is_power(x, a, n), 0 <= i < a.size, count <= a.size
  claim product_terms(x, a, i, j, count) == next_power_terms(a, n, i, j, count)

  if count > 0 { one_more_terms(a, n, x, i, j, count - 1) }
}

// The square of a power has twice the exponent.
pub proof fn doubled(a: [List<Int>], n: Int, x: [List<Int>]) {
  require n >= 0, is_power(x, a, n)
  claim multiply_to_power(x, x, a, 2 * n)

  prove every i in 0..a.size {
    every j in 0..a.size {
      product_terms(x, x, i, j, a.size) == power_entry(a, 2 * n, i, j)
    }
  } by {
    exponents_add(a, n, n, i, j)
  }
}

// The first `count` terms of entry (i, j) of a^m * a^n.
spec fn pair_terms(a: [List<Int>], m: Int, n: Int, i: Int, j: Int, count: Int) -> Int {
  if count <= 0 { return 0 }
  k = count - 1
  pair_terms(a, m, n, i, j, k) + power_entry(a, m, i, k) * power_entry(a, n, k, j)
}

// a^m * a^n is a^(m + n), by induction on n.
proof fn exponents_add(a: [List<Int>], m: Int, n: Int, i: Int, j: Int) {
  require m >= 0, n >= 0, 0 <= j < a.size
  decreases (n, 0, 0)
  claim pair_terms(a, m, n, i, j, a.size) == power_entry(a, m + n, i, j)

  if n == 0 {
    times_identity(a, m, i, j, a.size)
  } else {
    regroup(a, m, n - 1, i, j, a.size)
    joined(a, m, n - 1, i, j, a.size)
  }
}

proof fn times_identity(a: [List<Int>], m: Int, i: Int, j: Int, count: Int) {
  require j >= 0
  claim pair_terms(a, m, 0, i, j, count) == if j < count { power_entry(a, m, i, j) } else { 0 }

  if count > 0 { times_identity(a, m, i, j, count - 1) }
}

// Part of entry (i, j) of (a^m * a^n) * a, with `inner` terms of the first product and `outer` of
// the second.
spec fn triple_terms(
  a: [List<Int>],
  m: Int,
  n: Int,
  i: Int,
  j: Int,
  inner: Int,
  outer: Int,
) -> Int {
  if outer <= 0 { return 0 }
  k = outer - 1
  triple_terms(a, m, n, i, j, inner, k) + pair_terms(a, m, n, i, k, inner) * entry(a, k, j)
}

// Multiplication is associative: a^m * (a^n * a) is (a^m * a^n) * a.
proof fn regroup(a: [List<Int>], m: Int, n: Int, i: Int, j: Int, inner: Int) {
  require n >= 0, inner >= 0
  claim pair_terms(a, m, n + 1, i, j, inner) == triple_terms(a, m, n, i, j, inner, a.size)

  if inner == 0 {
    no_inner_terms(a, m, n, i, j, a.size)
  } else {
    regroup(a, m, n, i, j, inner - 1)
    next_inner_term(a, m, n, i, j, inner - 1, a.size)
  }
}

proof fn no_inner_terms(a: [List<Int>], m: Int, n: Int, i: Int, j: Int, outer: Int) {
  claim triple_terms(a, m, n, i, j, 0, outer) == 0

  if outer > 0 { no_inner_terms(a, m, n, i, j, outer - 1) }
}

proof fn next_inner_term(a: [List<Int>], m: Int, n: Int, i: Int, j: Int, k: Int, outer: Int) {
  require k >= 0
  claim triple_terms(a, m, n, i, j, k + 1, outer)
    == triple_terms(a, m, n, i, j, k, outer)
      + power_entry(a, m, i, k) * next_power_terms(a, n, k, j, outer)

  if outer > 0 { next_inner_term(a, m, n, i, j, k, outer - 1) }
}

// (a^m * a^n) * a is a^(m + n) * a.
proof fn joined(a: [List<Int>], m: Int, n: Int, i: Int, j: Int, outer: Int) {
  require m >= 0, n >= 0, 0 <= outer <= a.size
  decreases (n, 1, outer)
  claim triple_terms(a, m, n, i, j, a.size, outer) == next_power_terms(a, m + n, i, j, outer)

  if outer > 0 {
    joined(a, m, n, i, j, outer - 1)
    exponents_add(a, m, n, i, outer - 1)
  }
}
