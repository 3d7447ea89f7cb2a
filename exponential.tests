import ./helpers { is_close, is_each_close, plain_product, random_matrix, rotation }
import ./matfun { apply }

test "each degree of approximant is accurate up to its limit, and squaring takes over from there" {
  (angle, degree, squarings) = each(
    (0.0149, 3, 0),
    (0.2539, 5, 0),
    (0.9504, 7, 0),
    (2.0978, 7, 2),
    (5.3719, 7, 3),
    (40.0, 7, 6),
  )

  square = Matrix([[0, -angle], [angle, 0]])
  expect Exponential(square).method() == :scaling_and_squaring(degree, squarings)
  expect is_close(exponential(square), rotation(angle), 1e-14)
}

fn taylor_series(a: Matrix) -> Matrix {
  var term = Matrix.identity(a.width), total = Matrix.identity(a.width)
  for k in 1..60 {
    term = plain_product(term, a).scaled(1.0 / F64(k))
    total = total.plus(term)
  }

  total
}

test "an exponential matches the Taylor series" (seed: u32, size: u8, scale: u8) {
  a = random_matrix(seed, size % 7, size % 7).scaled(F64(scale) / 128.0)
  expect is_close(exponential(a), taylor_series(a), 1e-12)
}

test "a slow rate survives beside a fast one" {
  slow = (-1.0).exp()
  found = exponential(Matrix([[-1e20, 1e20], [0, -1]]))
  expect is_each_close(found, Matrix([[0, slow], [0, slow]]), 1e-14)
}

test "a huge entry off the diagonal doesn't spoil the rest of an exponential" {
  expected = Matrix([[1.0.exp(), 1e200 * 1.0.sinh()], [0, (-1.0).exp()]])
  expect is_each_close(exponential(Matrix([[1, 1e200], [0, -1]])), expected, 1e-14)
}

test "an answer too large for a float is an overflow, and one too small is zero" {
  expect exponential(Matrix([[400, 400], [400, 400]])) fails :overflow
  expect exponential(Matrix([[1e308, 1e308], [1e308, 1e308]])) fails :overflow
  expect exponential(Matrix([[-1e308, -1e308], [0, -1e308]])) == Matrix.zero(2, 2)
}

// The expected values were worked out to 80 digits by mpmath.
test "hard exponentials match a reference" {
  cancelling =
    Matrix([[-0.7357587581447531, 0.5518190996580977], [-1.4715175990882605, 1.1036382407155725]])
  expect is_close(exponential(Matrix([[-49, 24], [-64, 31]])), cancelling, 1e-12)

  stiff = Matrix([
    [3.678794411721781e-13, 0.3678794411718102, 0.6321205588278219],
    [3.678794411718102e-13, 0.36787944117144233, 0.6321205588281898],
    [0, 0, 1],
  ])
  rates = Matrix([[-1e12, 1e12, 0], [1, -2, 1], [0, 0, 0]])
  expect is_each_close(exponential(rates), stiff, 1e-13)

  tiny = Matrix([
    [6.90929579602849e-44, 3.202919130075996e-44],
    [6.405838260151992e-44, 3.706376665952494e-44],
  ])
  expect is_each_close(exponential(Matrix([[-100, 1], [2, -101]])), tiny, 1e-12)
}

test "the units that the states are in make no difference to an exponential" (seed: u32) {
  a = random_matrix(seed, 4, 4)
  units = [1.0, 1e20, 1e10, 1e30]
  in_units = exponential(Matrix.filled_by(4, 4, (i, j) => a.at(i, j) * units[i] / units[j]))
  converted = Matrix.filled_by(4, 4, (i, j) => in_units.at(i, j) * units[j] / units[i])
  expect is_close(converted, taylor_series(a), 1e-13)
}

test "the exponential of zero is exactly the identity" {
  size = each(0..6)
  expect apply(Matrix.zero(size, size), :exp).value == Matrix.identity(size)
}

expect apply(Matrix([[710]]), :exp) fails :overflow

test "the exponentials of a matrix and its negative are inverses" (seed: u32, size: u8) {
  a = random_matrix(seed, size % 9, size % 9)
  product = plain_product(apply(a, :exp).value, apply(a.scaled(-1.0), :exp).value)
  expect is_close(product, Matrix.identity(a.width), 1e-12)
}
