import ./helpers { in_mixed_basis, is_close, random_matrix, rotation }
import ./matfun { Function, apply, default_tolerance }

fn first_try(block: Matrix, whole: Int, fraction: F64) -> Power {
  find_power(block, whole, fraction, default_tolerance, :iteration(:by_groups))
}

test "a fractional power's round trip refuses any answer but the right one" (seed: u32) {
  (whole, fraction) = each((-3, -0.25), (-1, -0.9), (0, -0.5), (0, 0.3), (1, 0.5), (6, 0.75))
  block = random_matrix(seed, 3, 3).plus(Matrix.identity(3), 6.0)
  found = first_try(block, whole, fraction)
  expect found.residual(block, found.value) < 1e-13

  right = found.value
  nudge = Matrix([[0, 0, 0], [0, 0, 0], [right.largest_entry(), 0, 0]])
  wrong = each(
    right.plus(nudge, 1e-8),
    right.scaled(1.0 + 1e-8),
    right.select([1, 0, 2]),
    right.times(block),
    first_try(block, -whole, -fraction).value,
    Matrix.zero(3, 3),
  )

  expect found.residual(block, wrong) > 1e-10
}

test "a fractional power's round trip refuses a wrong answer in very different units" {
  block = Matrix([[4, 1e20], [2e-20, 3]])
  (whole, fraction) = each((-2, -0.5), (0, -0.5), (2, 0.5))
  found = first_try(block, whole, fraction)
  expect found.residual(block, found.value) < 1e-12
  expect found.residual(block, found.value.scaled(1.0 + 1e-8)) > 1e-10
}

test "a fractional power of a rotation turns that share of the way, even past half a turn" {
  exponent = each(-2.5, -0.3, 1e-9, 0.25, 0.5, 0.99, 7.25)
  found = apply(rotation(3.0), :power(exponent))
  expect is_close(found.value, rotation(3.0 * exponent), 1e-13)
  expect found.residual is some(residual) and residual < 1e-14
}

fn with_eigenvalues(values: [F64]) -> Matrix {
  in_mixed_basis(Matrix.filled_by(3, 3, (i, j) => if i == j { values[i] } else { 0.0 }))
}

test "any power or root is that of the eigenvalues" (sizes: [u8; 3], amount: i8) {
  values = sizes.map(size => 0.5 + F64(size) / 64.0)
  order = 1 + Int(amount).abs()
  (function, exponent) = each(
    (Function.power(F64(amount) / 10.0), F64(amount) / 10.0),
    (Function.root(order), 1.0 / F64(order)),
  )
  expected = with_eigenvalues(values.map(value => value.pow(exponent)))
  expect is_close(apply(with_eigenvalues(values), function).value, expected, 1e-11)
}

expect apply(Matrix([[4, 1], [2, 3]]), :power(0.3), 1e-20) fails :failed_round_trip(_)

// These entries differ so much in size that the fraction's round trip says little about the power.
// So it's compared with values that were worked out by mpmath.
test "a power above 1 is right itself, and not just its fraction" {
  square = Matrix([
    [9.619143873288317e29, 0, 0],
    [5.433291387184229e55, 1.7418366517516852e-19, 0],
    [-4.2356819013189705e-23, 0.009236879804296314, 1.966029194996155e39],
  ])

  expected = Matrix([
    [8.935021862580955e86, 0, 0],
    [5.046870903456836e112, 3.971197914555497e-55, 0],
    [1.160965344160064e89, 4.200937511403347e72, 8.941510519528382e113],
  ])

  expect is_close(apply(square, :power(2.9)).value, expected, 1e-12)
}

test "a fractional power may be near either end of a float's range" {
  (base, exponent) = each((1e200, 1.5), (1e-200, -1.5), (1e-200, 1.5), (1e-200, 1.9), (1e200, -1.9))
  found = apply(Matrix([[base, base], [0, base]]), :power(exponent))
  expected = Matrix([[1, exponent], [0, 1]]).scaled(base.pow(exponent))
  expect is_close(found.value, expected, 1e-12)
  expect apply(Matrix([[1e200]]), :power(1.9)) fails :overflow
}

test "a fractional power that fades to zero isn't a failure on the way" {
  for whole in 1000..1120 {
    exponent = F64(whole) + 0.3
    expect apply(Matrix([[0.5, 1e9], [0, 0.5]]), :power(exponent)).value.at(0, 1) < 1e-280
    expect apply(Matrix([[2, 1e9], [0, 2]]), :power(-exponent)).value.at(0, 1) > -1e-280
  }
}

test "an ill-conditioned matrix has negative fractional powers" {
  hilbert = Matrix.filled_by(8, 8, (i, j) => 1.0 / F64(i + j + 1))
  expect apply(hilbert, :power(each(-0.5, -0.9, -2.5))) succeeds
}
