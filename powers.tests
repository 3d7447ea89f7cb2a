// Whole powers, exact and rounded, as a caller gets them.
import ./helpers { Group, grouped_matrix, is_close, plain_power, plain_product, random_matrix }
import ./matfun { apply, integer_power }

test "an integer power needs a square matrix and an exponent of 0 or more" {
  expect integer_power([[1, 2], [3, 4]], 2) == [[7, 10], [15, 22]]
  expect integer_power([], 5) == []
  expect integer_power([[1, 2], [3]], 2) fails :not_square
  expect integer_power([[1]], -1) fails :bad_exponent
}

test "a whole power of floats that are all integers is exact, or overflows" {
  step = Matrix([[1, 1], [1, 0]])
  found = apply(step, :power(77))
  expect found.value.at(0, 0) == 8944394323791464.0 and found.blocks[0].method == :exact_integers

  // This has an odd entry above 2^53.
  expect apply(step, :power(78)) fails :overflow
  expect apply(step, :power(1000)) fails :overflow
  expect apply(Matrix([[2]]), :power(62)).value == Matrix([[4611686018427387904.0]])
}

test "whole numbers overflow where a matrix with one fraction is rounded" {
  expect apply(Matrix([[40, -3], [0, 600]]), :power(7)) fails :overflow
  found = apply(Matrix([[40, -3], [0, 600.5]]), :power(7))
  expect found.blocks.map(block => block.method) == [:repeated_squaring]
  expect found.value.at(0, 0) == 163840000000.0
  expect (found.value.at(1, 1) / 1e19).round_to(6) == 2.815730
}

type Small = Int where -3 <= it <= 3

test "interleaved blocks of integers have the powers that Ints do" (
  entries: [Small; 25],
  groups: [Group; 5],
) {
  rows = List.filled_by(5, i => List.filled_by(5, j => if groups[i] == groups[j] {
    Int(entries[5 * i + j])
  } else {
    0
  }))

  square = Matrix(rows.map(row => row.map(n => F64(n))))
  for exponent in 0..60 {
    expected = integer_power(rows, exponent) catch _ { break }
    if expected.flatten().all(n => F64(n).to_int() == n) {
      found = apply(square, :power(F64(exponent))).value
      expect found.rows == expected.map(row => row.map(n => F64(n)))
    } else {
      expect apply(square, :power(F64(exponent))) fails :overflow
    }
  }
}

test "the powers 0 and 1 never overflow" {
  huge = Matrix([[1e300, 1], [0, 0]])
  expect apply(huge, :power(0)).value == Matrix.identity(2)
  expect apply(huge, :power(1)).value == huge
  expect apply(huge, :power(2)) fails :overflow
}

test "one entry that isn't an integer lets every block be rounded" {
  found = apply(Matrix([[3, 0], [0, 0.5]]), :power(100))
  expect (found.value.at(0, 0) / 3.0.pow(100.0)).is_near(1.0, 1e-14)
  expect found.blocks.all(block => block.method == :repeated_squaring)
  expect apply(Matrix([[3, 0], [0, 0.5]]), :power(1000)) fails :overflow
}

test "a whole power matches repeated multiplication" (seed: u32, exponent: u8) {
  a = grouped_matrix(seed, [:a, :a, :a, :a])
  expected = plain_power(a, exponent % 40)
  expect is_close(apply(a, :power(F64(exponent % 40))).value, expected, 1e-12)
}

test "a negative power needs an inverse" {
  expect apply(Matrix([[2, 1], [1, 1]]), :power(-2)).value == Matrix([[2, -3], [-3, 5]])
  expect apply(Matrix([[1, 2], [2, 4]]), :power(-1)) fails :singular
  expect apply(Matrix([[0]]), :power(-1)) fails :singular
}

test "an overflow on the way to an inverse is reported" {
  expect apply(Matrix([[1e308, 1e308], [-1e308, 1e308]]), :power(-1)) fails :overflow
}

test "an inverse near the end of a float's range is right, or else overflows" (seed: u32) {
  (size, shift) = (each(2, 3, 5), each(-1000, 1000, 1022, 1023))
  plain = random_matrix(seed, size, size).scaled(1.99)
  found = apply(plain.scaled(1.0.ldexp(shift)), :power(-1)) catch problem {
    expect problem is :overflow and shift != 1000
    return
  }

  inverse = found.value.scaled(1.0.ldexp(shift))
  allowed = 1e-12 * max(inverse.largest_entry(), 1.0)
  expect is_close(plain_product(plain, inverse), Matrix.identity(size), allowed)
}

// The expected value was worked out by mpmath.
test "a matrix whose entries differ widely in size has an accurate inverse" {
  square = Matrix([
    [3.78e-10, 9.43e-12, 0, -1.1e-10],
    [0, 76500, -9.07e10, 0],
    [-9.04e-9, 4.14e8, 1.42e11, 9.5e7],
    [0, 0, 4.21e-8, 1.83e-12],
  ])

  expect (apply(square, :power(-1)).value.at(0, 3) / 162871545707.96875).is_near(1.0, 1e-12)
}
