// Whole powers of a matrix of floats.
import ./exact_blocks { as_ints, is_exact_power, is_exactly, is_small_power }
import ./integers
import ./lu
import ./matrix { Matrix }
import ./problem { Problem }
import ./rank

// Repeated squaring, in floating point. A negative exponent needs an inverse.
pub fn rounded_power(square: Matrix, exponent: Int) -> Matrix fails Problem {
  if exponent >= 0 { return natural_power(square, u64(exponent)) }
  if rank.is_singular(square) { fail :singular }
  factors = lu.factor(square) else fail :singular
  natural_power(factors.inverse(), u64(-i128(exponent)))
}

pub fn natural_power(square: Matrix, exponent: u64) -> Matrix {
  if exponent == 0 { return Matrix.identity(square.width) }
  var power = copy square
  for bit in reverse 0..63 - exponent.leading_zeros() {
    power = power.times(power)
    if ((exponent >> bit) & 1) == 1 { power = power.times(square) }
  }

  power
}

// The power of a matrix whose entries are all integers. Nothing is rounded, so an entry that a
// float can't hold exactly is an overflow.
pub fn exact_power(square: Matrix, exponent: Int) -> Matrix fails Problem {
  require square.is_square(), exponent >= 0
  claim if succeeds { result.is_square() and result.width == square.width }
  claim if square.is_finite() {
    if succeeds {
      result.is_finite() and is_exact_power(result, square, exponent)
    } else {
      fails :overflow and not is_small_power(square, exponent)
    }
  }

  // These two need no arithmetic, so the entries needn't fit an Int.
  if exponent <= 1 { return natural_power(square, u64(exponent)) }
  rows = square.rows.map(row => row.map(x => x.to_int() else fail Problem.overflow))
  prove rows == as_ints(square)
  Matrix(integers.power(rows, exponent).map(row => row.map(n => exact_float(n))))
}

fn exact_float(n: Int) -> F64 fails Problem {
  claim if succeeds { result.is_finite() and is_exactly(result, n) } else { fails :overflow }
  claim if -(1 << 53) < n < 1 << 53 { succeeds }

  if F64(n).to_int() != n { fail :overflow }
  F64(n)
}
