// Whole powers of a matrix of floats.
import ./accuracy { Run, nudge }
import ./covariance { counts_as_singular }
import ./exact_blocks { as_ints, is_exact_power, is_exactly, is_small_power }
import ./integers
import ./lu
import ./matrix { Matrix }
import ./precise { Precise }
import ./problem { Problem }

// The error is an estimate, as a share of the largest entry.
pub data RoundedPower { value: Matrix, error: F64 }

// Newton's method doubles an inverse's correct digits, so these take it from four to all 32.
const inverse_corrections = 3

// Repeated squaring, in floating point. A negative exponent needs an inverse.
pub fn rounded_power(square: Matrix, exponent: Int) -> RoundedPower fails Problem {
  count = u64(i128(exponent).abs())
  if 0 <= exponent <= 1 {
    return RoundedPower { value: natural_power(square, count), error: 0.0 }
  }

  if exponent > 0 {
    found = raise(square, count, is_nudged: false)
    nudged = raise(square, count, is_nudged: true)
    error = found.error(nudged, () => raise_precisely(Precise.of(square), count))
    return RoundedPower { value: found.value, error }
  }

  if counts_as_singular(square) { fail :singular }
  inverse = (lu.factor(square) else fail :singular).inverse()
  found = raise(inverse, count, is_nudged: false)
  nudged = raise(nudged_inverse(square, inverse, squarings(count)), count, is_nudged: true)
  error = found.error(nudged, () => raise_precisely(precise_inverse(square, inverse), count))
  RoundedPower { value: found.value, error }
}

// This has no check, and is for round trips.
pub fn natural_power(square: Matrix, exponent: u64) -> Matrix {
  if exponent == 0 { return Matrix.identity(square.width) }
  raise(square, exponent, is_nudged: false).value
}

// The same with twice the digits, so that a round trip adds no rounding of its own.
pub fn precise_power(square: Matrix, exponent: u64) -> Matrix {
  require exponent > 0

  raise_precisely(Precise.of(square), exponent).value
}

fn squarings(exponent: u64) -> Int { 63 - exponent.leading_zeros() }

fn raise(square: Matrix, exponent: u64, is_nudged: Bool) -> Run {
  require exponent > 0

  var power = copy square, spare = copy square, traces = List<F64>()
  traces.reserve(squarings(exponent))
  for bit in reverse 0..squarings(exponent) {
    if is_nudged { nudge(edit power, bit + 1) }
    if ((exponent >> bit) & 1) == 0 {
      spare.set_product(power, power)
      swap(edit power, edit spare)
    } else if is_nudged {
      // A square can underflow and lose a term that the last factor would have made large again.
      // The runs that check an answer multiply in the other order, so that they don't lose it too.
      spare.set_product(power, square)
      power = power.times(spare)
    } else {
      spare.set_product(power, power)
      power.set_product(spare, square)
    }

    traces.push(power.trace())
  }

  Run { value: power, traces }
}

fn raise_precisely(square: Precise, exponent: u64) -> Run {
  var power = copy square, traces = List<F64>()
  for bit in reverse 0..squarings(exponent) {
    power = if ((exponent >> bit) & 1) == 0 {
      power.times(power)
    } else {
      power.times(power.times(square))
    }

    traces.push(power.rounded.trace())
  }

  Run { value: power.rounded, traces }
}

// A step of Newton's method towards the nudged matrix's inverse. Unlike a second elimination, this
// can't repeat the first one's mistakes.
fn nudged_inverse(take square: Matrix, inverse: Matrix, squarings_left: Int) -> Matrix {
  // Even an ordinary inverse magnifies a nudge as much as several squarings do.
  nudge(edit square, squarings_left + 6)
  inverse.plus(inverse.times(Matrix.identity(square.width).minus(square.times(inverse))))
}

fn precise_inverse(square: Matrix, estimate: Matrix) -> Precise {
  (negated, ones) = (Precise.of(square.scaled(-1.0)), List.filled(square.width, 1.0))
  var inverse = Precise.of(estimate)
  for _ in 0..inverse_corrections {
    inverse = inverse.plus(inverse.times(negated.times(inverse).plus_diagonal(ones)))
  }

  inverse
}

// The power of a matrix whose entries are all integers. Nothing is rounded, so an entry that a
// float can't hold exactly is an overflow.
pub fn exact_power(square: Matrix, exponent: Int) -> Matrix fails Problem {
  require square.is_square(), exponent >= 0
  claim if succeeds { result.is_square() and result.width == square.width }
  claim if square.is_finite() {
    if succeeds {
      result.is_finite() and is_exact_power(result, square, exponent)
    } else {
      fails :overflow and not is_small_power(square, exponent)
    }
  }

  // These two need no arithmetic, so the entries needn't fit an Int.
  if exponent <= 1 { return natural_power(square, u64(exponent)) }
  rows = square.rows.map(row => row.map(x => x.to_int() else fail Problem.overflow))
  prove rows == as_ints(square)
  Matrix(integers.power(rows, exponent).map(row => row.map(n => exact_float(n))))
}

fn exact_float(n: Int) -> F64 fails Problem {
  claim if succeeds { result.is_finite() and is_exactly(result, n) } else { fails :overflow }
  claim if -(1 << 53) < n < 1 << 53 { succeeds }

  if F64(n).to_int() != n { fail :overflow }
  F64(n)
}
