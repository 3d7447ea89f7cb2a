// What an exact power of a matrix of floats is, and why it can be found one block at a time. This
// is only for proofs.
import ./answer { Block, cover }
import ./blocks { is_independent }
import ./exact { entry, next_power_terms, power_entry }
import ./matrix { Matrix, rise_within }

// Whether converting either one gives the other, so that neither has been rounded.
pub spec fn is_exactly(x: F64, n: Int) -> Bool {
  x.to_int() is some(whole) and whole == n and x == F64(whole)
}

pub spec fn has_only_integers(square: Matrix) -> Bool {
  every row in square.rows {
    every x in row { x == x.floor() }
  }
}

// The exponent as an Int, if it's one of 0, 1, 2 and so on.
pub spec fn whole_exponent(exponent: F64) -> Int? {
  n = try exponent.trunc().to_int()
  if exponent == exponent.floor() and n >= 0 { n } else { none }
}

// The entries as Ints, with 0 for any that's too large for one.
pub spec fn as_ints(square: Matrix) -> List<List<Int>> {
  square.rows.map(row => row.map(x => x.to_int() else 0))
}

// Whether entry (i, j) of `value` is that of the power, to the last digit. For the powers 0 and 1
// the matrix needn't fit Ints. For the others it does, so `as_ints` loses nothing.
spec fn is_exact_entry(value: Matrix, square: Matrix, exponent: Int, i: Int, j: Int) -> Bool {
  if not (value.has_entry(i, j) and square.has_entry(i, j)) { return false }
  if exponent == 0 {
    return value.rows[i][j] == if i == j { 1.0 } else { 0.0 }
  }

  if exponent == 1 { return value.rows[i][j] == square.rows[i][j] }
  square.rows[i][j].to_int() is not none
    and is_exactly(value.rows[i][j], power_entry(as_ints(square), exponent, i, j))
}

pub spec fn is_exact_power(value: Matrix, square: Matrix, exponent: Int) -> Bool {
  opaque

  every i in 0..square.width {
    every j in 0..square.width { is_exact_entry(value, square, exponent, i, j) }
  }
}

// Whether the power has no excuse to overflow. A float holds every integer below 2^53.
pub spec fn is_small_power(square: Matrix, exponent: Int) -> Bool {
  opaque

  exponent <= 1
    or (exact.powers_fit(as_ints(square), exponent) and every i in 0..square.rows.size {
      every j in 0..square.width {
        square.rows[i][j].to_int() is not none
          and -(1 << 53) < power_entry(as_ints(square), exponent, i, j) < 1 << 53
      }
    })
}

// If each block's power is exact, so is the whole answer.
pub proof fn blocks_are_exact(value: Matrix, square: Matrix, exponent: Int, found: [Block]) {
  require exponent >= 0, value.width == square.width, cover(found, square.width)
  require every block in found {
    is_independent(block.indexes, square) and is_independent(block.indexes, value)
  }

  require every block in found {
    is_exact_power(value.select(block.indexes), square.select(block.indexes), exponent)
  }

  claim is_exact_power(value, square, exponent)

  prove every block in found {
    every i in block.indexes {
      every j in 0..square.width { is_exact_entry(value, square, exponent, i, j) }
    }
  } by {
    rows_are_exact(value, square, exponent, block.indexes)
  }
}

proof fn rows_are_exact(value: Matrix, square: Matrix, exponent: Int, indexes: [Int]) {
  require exponent >= 0, value.width == square.width
  require is_independent(indexes, square), is_independent(indexes, value)
  require is_exact_power(value.select(indexes), square.select(indexes), exponent)
  claim every i in indexes {
    every j in 0..square.width { is_exact_entry(value, square, exponent, i, j) }
  }

  prove every p in 0..indexes.size {
    every q in 0..indexes.size {
      is_exact_entry(value, square, exponent, indexes[p], indexes[q])
    }
  } by {
    inside(as_ints(square), as_ints(square.select(indexes)), indexes, exponent, p, q)
  }

  prove every i in indexes {
    every j in 0..square.width {
      if not indexes.has(j) { is_exact_entry(value, square, exponent, i, j) }
    }
  } by {
    outside(as_ints(square), indexes, exponent, i, j)
  }
}

// If the whole matrix's power is small, so is each block's.
pub proof fn block_is_small(square: Matrix, exponent: Int, indexes: [Int]) {
  require is_independent(indexes, square), is_small_power(square, exponent)
  claim is_small_power(square.select(indexes), exponent)

  spec part = as_ints(square.select(indexes))
  prove every n in 0..=exponent {
    every p in 0..indexes.size {
      every q in 0..indexes.size {
        power_entry(part, n, p, q) == power_entry(as_ints(square), n, indexes[p], indexes[q])
      }
    }
  } by {
    inside(as_ints(square), part, indexes, n, p, q)
  }
}

// Whether no entry leads from one of these indexes to any other.
spec fn is_closed(a: [List<Int>], indexes: [Int]) -> Bool {
  rise_within(indexes, a.size) and every i in indexes {
    every j in 0..a.size { indexes.has(j) or entry(a, i, j) == 0 }
  }
}

spec fn is_part(part: [List<Int>], a: [List<Int>], indexes: [Int]) -> Bool {
  part.size == indexes.size and every p in 0..indexes.size {
    every q in 0..indexes.size { entry(part, p, q) == entry(a, indexes[p], indexes[q]) }
  }
}

// No power leads out of a block.
proof fn outside(a: [List<Int>], indexes: [Int], n: Int, i: Int, j: Int) {
  require is_closed(a, indexes), indexes.has(i), not indexes.has(j), 0 <= j < a.size, n >= 0
  decreases (n, 0, 0)
  claim power_entry(a, n, i, j) == 0

  if n > 0 { outside_terms(a, indexes, n - 1, i, j, a.size) }
}

proof fn outside_terms(a: [List<Int>], indexes: [Int], n: Int, i: Int, j: Int, count: Int) {
  require is_closed(a, indexes), indexes.has(i), not indexes.has(j), 0 <= j < a.size, n >= 0
  require 0 <= count <= a.size
  decreases (n, 1, count)
  claim next_power_terms(a, n, i, j, count) == 0

  if count > 0 { outside_terms(a, indexes, n, i, j, count - 1) }
}

// Within a block, the matrix's power is the block's own.
proof fn inside(a: [List<Int>], part: [List<Int>], indexes: [Int], n: Int, p: Int, q: Int) {
  require is_closed(a, indexes), is_part(part, a, indexes)
  require n >= 0, 0 <= p < indexes.size, 0 <= q < indexes.size
  decreases (n, 0, 0)
  claim power_entry(a, n, indexes[p], indexes[q]) == power_entry(part, n, p, q)

  if n > 0 {
    inside_terms(a, part, indexes, n - 1, p, q, a.size, indexes.size)
  }
}

// Of the first `count` terms, all are zero but the `members` that are in the block.
proof fn inside_terms(
  a: [List<Int>],
  part: [List<Int>],
  indexes: [Int],
  n: Int,
  p: Int,
  q: Int,
  count: Int,
  members: Int,
) {
  require is_closed(a, indexes), is_part(part, a, indexes)
  require n >= 0, 0 <= p < indexes.size, 0 <= q < indexes.size
  require 0 <= count <= a.size, 0 <= members <= indexes.size
  require every k in 0..indexes.size { (indexes[k] < count) == (k < members) }
  decreases (n, 1, count)
  claim next_power_terms(a, n, indexes[p], indexes[q], count)
    == next_power_terms(part, n, p, q, members)

  if members > 0 and indexes[members - 1] == count - 1 {
    inside_terms(a, part, indexes, n, p, q, count - 1, members - 1)

    // The last term is in both sums, and is the same by induction on the exponent.
    inside(a, part, indexes, n, p, members - 1)
  } else if count > 0 {
    inside_terms(a, part, indexes, n, p, q, count - 1, members)
    outside(a, indexes, n, indexes[p], count - 1)
  }
}
