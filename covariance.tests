// A covariance has roots, even if rounding has made some of its eigenvalues negative.
import random
import ./helpers { is_close, plain_power, plain_product, random_matrix, random_units }
import ./matfun { Function, apply }

fn kernel(size: Size, width: F64) -> Matrix {
  Matrix.filled_by(size, size, (i, j) => (-F64((i - j) * (i - j)) / width).exp())
}

test "a Gaussian kernel on 50 points has roots and positive powers" {
  square = kernel(50, 50.0)
  found = apply(square, :sqrt)
  expect found.value.at(0, 0).is_near(0.644904, 1e-6)
    and found.value.at(0, 1).is_near(0.518172, 1e-6)
  expect found.value.at(25, 25).is_near(0.399483, 1e-6)
  expect found.residual is some(residual) and residual <= 1e-10
  expect apply(square, :power(1.5)).value.at(0, 0).is_near(2.070178, 1e-6)
  root = apply(square, :root(3)).value
  expect is_close(plain_product(plain_product(root, root), root), square, 1e-10)
}

test "a Gaussian kernel on 50 points has no logarithm and no negative power" {
  expect apply(kernel(50, 50.0), each(Function.log, :power(-0.5), :power(-1))) fails :singular
}

test "a matrix that's truly indefinite has no root" {
  square = each(
    kernel(50, 50.0).plus(Matrix.identity(50), -1e-6),
    Matrix([[1, 0.9, -0.9], [0.9, 1, 0.9], [-0.9, 0.9, 1]]),
  )

  expect apply(square, :sqrt) fails :negative_eigenvalue | :no_convergence
}

type Shape = gaussian | rational | periodic

// A smooth kernel on scattered points, whose eigenvalues fade into rounding noise. Each point may
// have units of its own.
fn drawn_kernel(seed: u32, shape: Shape, has_units: Bool, less: F64 = 0.0) -> Matrix {
  var rng = random.new(seed)
  (size, span) = (rng.between(12, 24), 0.1 + 0.4 * rng.float())
  points = List.filled_by(size, _ => span * rng.float())
  units = if has_units { random_units(seed, size) } else { List.filled(size, 1.0) }
  Matrix.filled_by(size, size, (i, j) => {
    distance = (points[i] - points[j]).abs()
    correlation = match shape {
      :gaussian => (-distance * distance).exp()
      :rational => 1.0 / (1.0 + distance * distance)
      :periodic => distance.cos().exp() / 1.0.exp()
    }

    (units[i] * units[j]) * if i == j { correlation - less } else { correlation }
  })
}

test "any covariance has roots and positive powers, which lead back to it" (
  seed: u32,
  shape: Shape,
  has_units: Bool,
) {
  square = drawn_kernel(seed, shape, has_units)
  (function, order, power) =
    each((Function.sqrt, 2, 1), (Function.root(5), 5, 1), (Function.power(1.25), 4, 5))
  found = apply(square, function).value
  expect is_close(plain_power(found, order), plain_power(square, power), 1e-9)
}

// Its negative eigenvalues may be tiny beside its largest, but not beside the entries they come
// from.
test "a kernel that's indefinite by more than rounding has no root, in any units" (
  seed: u32,
  shape: Shape,
  has_units: Bool,
) {
  square = drawn_kernel(seed, shape, has_units, less: each(1e-11, 1e-4))
  expect apply(square, each(Function.sqrt, :root(3))) fails :negative_eigenvalue
    | :no_convergence
    | :failed_round_trip(_)
}

// Its correlations add up to 12.53 in a row, so the line is at 1.8e-13.
test "a covariance's eigenvalue may be negative by the noise of a row's correlations" {
  square = kernel(50, 50.0)
  expect apply(square.plus(Matrix.identity(50), -1.7e-13), :sqrt).blocks[0].method
    is :eigenvectors(_)
  expect not is_covariance(square.plus(Matrix.identity(50), -1.9e-13))
  expect not is_covariance(
    each(Matrix([[1, 0.5], [0.4, 1]]), Matrix([[1, 1e-30], [1e-30, -1e-40]]))
  )
}

test "a covariance's negative eigenvalue counts as zero, even if it's only just within noise" {
  square =
    each(kernel(50, 50.0).plus(Matrix.identity(50), -1.7e-13), Matrix([[1, 1], [1, 1.0 - 4e-14]]))
  expect apply(square, :sqrt) succeeds
  expect apply(square, each(Function.log, :power(-0.5), :power(-1))) fails :singular
}

test "a covariance's root still has to pass its round trip" {
  expect apply(kernel(50, 50.0), each(Function.sqrt, :power(1.5)), 1e-18) fails :failed_round_trip(
    _
  )
}

test "eigenvectors give the same principal powers as the iterations" (seed: u32, count: u8) {
  size = 2 + count % 7
  samples = random_matrix(seed, size, size)
  square = plain_product(samples, Matrix.filled_by(size, size, (i, j) => samples.at(j, i)))
    .plus(Matrix.identity(size), 0.01)
    .scaled(each(1e-250, 1.0, 1e250))
  exponent = each(0.1, 0.5)
  expect is_close(Spectrum.of(square).power(exponent), apply(square, :power(exponent)).value, 1e-11)
}

test "eigenvalues that are only noise stay at zero, even in a high root" {
  direction = Matrix([[0.1], [0.7], [0.7], [0.1]])
  projection = plain_product(direction, Matrix([[0.1, 0.7, 0.7, 0.1]]))
  expect is_close(Spectrum.of(projection).power(0.01), projection, 1e-14)
}

test "a covariance has its root, in whichever order its entries were multiplied" {
  (plain, is_scaled_first) = (kernel(100, 50.0), each(true, false))
  square = Matrix.filled_by(100, 100, (i, j) => {
    (row, column) = (1.0 + F64(i) / 10.0, 1.0 + F64(j) / 10.0)
    if is_scaled_first { row * column * plain.at(i, j) } else { row * plain.at(i, j) * column }
  })

  found = apply(square, :sqrt)
  root = found.value
  expect [root.at(0, 0), root.at(0, 1), root.at(99, 99)].map(x => x.round_to(6))
    == [0.593144, 0.513126, 7.086953]
  expect found.residual == root.times(root).relative_error(square)
  expect apply(square, :log) fails :singular
}

test "being nearly symmetric doesn't excuse a negative eigenvalue" {
  square = each(Matrix([[1, 1.000001], [1, 1]]), Matrix([[1, 2], [2.0000000000000004, 1]]))
  expect apply(square, :sqrt) fails :negative_eigenvalue
}

test "rounding each entry by itself changes none of a covariance's answers, in any units" (
  seed: u32,
  shape: Shape,
  has_units: Bool,
) {
  exact = drawn_kernel(seed, shape, has_units)
  errors = random_matrix(seed, exact.width, exact.width).scaled(4.0 * F64.epsilon())
  square =
    Matrix.filled_by(exact.width, exact.width, (i, j) => exact.at(i, j) * (1.0 + errors.at(i, j)))
  for function in [Function.sqrt, :power(1.25)] {
    expect is_close(apply(square, function).value, apply(exact, function).value, 1e-6)
  }

  expect is_close(plain_power(apply(square, :root(5)).value, 5), square, 1e-9)
}

test "the line for symmetry is drawn at the noise of a correlation, in any units" (seed: u32) {
  units = random_units(seed, 2)
  (gap, is_inside) = each((1.3e-14, true), (1.5e-14, false))
  link = each(0.0, 0.5)
  plain = Matrix([[1, link + gap], [link, 1]])
  square = Matrix.filled_by(2, 2, (i, j) => units[i] * plain.at(i, j) * units[j])
  expect is_covariance(square) == is_inside
}

test "a covariance of too few samples has a square root" (seed: u32, count: u8) {
  samples = random_matrix(seed, 6, 1 + count % 5)
  covariance =
    plain_product(samples, Matrix.filled_by(samples.width, 6, (i, j) => samples.at(j, i)))
  root = apply(covariance, :sqrt).value
  expect is_close(plain_product(root, root), covariance, 1e-12)
}

// The expected values were worked out to 80 digits by mpmath. The eigenvalues span 40 orders of
// magnitude.
test "a covariance in mixed units is whitened without cancellation" {
  covariance = Matrix([[2, 1e20, 1e10], [1e20, 3e40, 1e30], [1e10, 1e30, 4e20]])
  expected = Matrix([
    [0.8043996665398437, -2.1938172724130423e-21, -1.4625448481593097e-11],
    [-2.1938172724130423e-21, 5.773502691954284e-21, -1.7407765593246408e-21],
    [-1.4625448481593097e-11, -1.7407765593246408e-21, 5.222329678697527e-11],
  ])
  expect is_close(apply(covariance, :power(-0.5)).value, expected, 1e-13)
}

// The expected values in the next two tests are also from mpmath.
test "a covariance is whitened though its variances span 62 orders of magnitude" {
  covariance = Matrix([
    [4.367350081778262e-25, 7.978489625336011, -1.0053999477957907e-30],
    [7.978489625336011, 1.2050227430700997e27, -9.355849279011168e-5],
    [-1.0053999477957907e-30, -9.355849279011168e-5, 1.5243723419537076e-35],
  ])

  found = apply(covariance, :power(-0.5)).value
  expect (found.at(2, 2) / 3.629338166900165e17).is_near(1.0, 1e-12)
}

test "a covariance in mixed units isn't taken to have a negative eigenvalue" {
  covariance = Matrix([
    [9.5056726097694e19, 0.032172202434046684, -8.089425313902242e20],
    [0.032172202434046684, 2.1839957091444903e-22, -10.30124168094592],
    [-8.089425313902242e20, -10.30124168094592, 8.90010137459868e23],
  ])

  found = apply(covariance, :power(0.3)).value
  expect (found.at(1, 1) / 2.4629638316865584e-7).is_near(1.0, 1e-12)
}

fn trace_of_log(square: Matrix) -> F64 {
  log = apply(square, :log).value
  List.filled_by(log.width, i => log.at(i, i)).sum()
}

// A round trip can't see a small eigenvalue. But the inverse is ruled by the smallest, and the
// logarithm's trace is that of the determinant, in which they all count.
test "a covariance's logarithm and whitening are right in any units" (seed: u32) {
  size = each(3, 5)
  (samples, units) = (random_matrix(seed, size, size), random_units(seed +% 1, size))
  plain = plain_product(samples, Matrix.filled_by(size, size, (i, j) => samples.at(j, i)))
    .plus(Matrix.identity(size), 0.1)
  covariance = Matrix.filled_by(size, size, (i, j) => plain.at(i, j) * (units[i] * units[j]))
  expected_trace = trace_of_log(plain) + 2.0 * units.sum(unit => unit.ln())
  expect (trace_of_log(covariance) - expected_trace).abs() < 1e-10

  (whitening, inverse) = (apply(covariance, :power(-0.5)).value, apply(plain, :power(-1)).value)
  expected = Matrix.filled_by(size, size, (i, j) => inverse.at(i, j) / (units[i] * units[j]))
  expect is_close(plain_product(whitening, whitening), expected, 1e-10)
}
