// Singular matrices are recognized, and get just the roots and powers that they have.
import random
import ./helpers {
  is_close, is_each_close, plain_product, random_matrix, random_units, squares_to, with_diagonal,
}
import ./matfun { Function, Matrix, apply }
import ./rank { is_singular }
import ./reduction { Reduced, reduce }

fn expanded(reduced: Reduced, take power: Matrix) -> Matrix {
  reduced.expand(edit power)
  power
}

test "the rank of a product of thin matrices is found despite rounding" (seed: u32, count: u8) {
  rank = 1 + count % 7
  square = plain_product(random_matrix(seed, 8, rank), random_matrix(seed +% 1, rank, 8))
  reduced = reduce(square, :by_groups)
  expect is_singular(square) and reduced.core.width == rank
  expect is_close(expanded(reduced, reduced.core), square, 1e-9)
}

test "an invertible matrix is its own core" (seed: u32) {
  square = random_matrix(seed, 6, 6)
  expect reduce(square, :by_groups).core == square
    and expanded(reduce(square, :by_groups), square) == square
}

test "small isn't the same as singular" {
  expect not is_singular(Matrix([[1, 1e-100], [1e-100, 2e-200]]))
  expect not is_singular(Matrix([[1, 1], [1, 1.000000000001]]))
  expect not is_singular(Matrix([[1e-60, 2, 2], [0, 1e-30, 1], [0, 0, 1]]))
  expect is_singular(Matrix([[1e-60, 2, 2], [0, 0, 1], [0, 0, 1]]))
}

test "noise is recognized in an entry whose own terms are small" {
  square = plain_product(random_matrix(17734343, 8, 2), random_matrix(17734344, 2, 8))
  expect reduce(square, :by_groups).core.width == 2
}

// Whole numbers from 1 to a million, with each number of digits as likely as any other.
fn weight(edit rng: random.Rng) -> F64 { 10.0.pow(6.0 * rng.float()).round() }

// Each node is linked to one or two earlier ones, and each row adds up to exactly zero. The network
// is in one piece, so its rank is one less than its size.
fn network(seed: u32, size: Size, is_two_way: Bool) -> Matrix {
  var rng = random.new(seed), rows = List.filled(size, List.filled(size, 0.0))
  for node in 1..size {
    for _ in 0..rng.between(1, 2) {
      (other, flow) = (node - 1 - rng.below(min(node, 3)), weight(edit rng))
      rows[node][other] -= flow
      rows[other][node] -= if is_two_way { flow } else { weight(edit rng) }
    }
  }

  with_diagonal(Matrix(rows))
}

test "an exactly singular matrix is recognized, however its entries differ in size" (seed: u32) {
  size = each(3, 4, 6, 40)
  expect is_singular(network(seed, size, false))
  expect reduce(network(seed, size, true), :by_groups).core.width == size - 1
}

test "a product of thin matrices of integers is recognized as singular" (seed: u32, count: u8) {
  var rng = random.new(seed)
  (size, rank) = (8, 1 + count % 7)
  thin = Matrix.filled_by(size, rank, (_, _) => F64(rng.between(-1, 1)) * weight(edit rng))
  square = plain_product(thin, Matrix.filled_by(rank, size, (i, j) => thin.at(j, i)))
  expect is_singular(square) and reduce(square, :by_groups).core.width <= rank
}

test "one weak link to the ground makes a network invertible" (seed: u32) {
  size = each(3, 6, 40)
  ground = Matrix.filled_by(size, size, (i, j) => if i == 0 and j == 0 { 0.001 } else { 0.0 })
  expect not is_singular(network(seed, size, true).plus(ground))
}

// A matrix with at least two zero eigenvalues, to this power. If `link` isn't zero, they lack an
// eigenvector. Adding multiples of rows to others, and undoing that in the columns, hides this form
// and keeps the eigenvalues. With few such steps, some of the links are still one-way.
fn with_two_zeros(seed: u32, link: F64, has_units: Bool, exponent: F64 = 1.0) -> Matrix {
  var rng = random.new(seed)
  size = rng.between(3, 7)
  var rows = Matrix.zero(size, size).rows
  rows[0][1] = link
  for i in 2..size { rows[i][i] = F64(rng.between(0, 9)).pow(exponent) }
  for _ in 0..rng.between(2, 3 * size) {
    (i, j, multiple) = (rng.below(size), rng.below(size), F64(rng.between(-3, 3)))
    if i == j { continue }
    for k in 0..size { rows[i][k] += multiple * rows[j][k] }
    for k in 0..size { rows[k][j] -= multiple * rows[k][i] }
  }

  units = if has_units { random_units(seed, size) } else { List.filled(size, 1.0) }
  Matrix.filled_by(size, size, (i, j) => rows[i][j] * units[i] / units[j])
}

test "no matrix whose zero eigenvalues lack an eigenvector gets a root, in any units" (
  seed: u32,
  has_units: Bool,
) {
  square = with_two_zeros(seed, each(1.0, 700.0, 1.0.ldexp(-12)), has_units)
  for function in [Function.sqrt, :root(12), :power(0.1), :power(0.75), :power(2.5)] {
    expect apply(square, function) fails :singular
  }
}

test "a matrix whose zero eigenvalues have their eigenvectors gets its powers" (seed: u32) {
  exponent = each(0.1, 0.5, 2.5)
  found = apply(with_two_zeros(seed, 0.0, has_units: false), :power(exponent), 1e-6).value
  expect is_close(found, with_two_zeros(seed, 0.0, has_units: false, exponent), 1e-6)
}

test "a missing eigenvector is noticed where the others' product is only their own rounding" {
  square = Matrix([
    [0, 0, -3.556701030927835, 5],
    [1.8350515463917525, 2, 3.2633648634286323, -4.587628865979381],
    [-1.853969603571049, -2.020618556701031, 4, 0],
    [-1.318803120066004, -1.4373472207460942, 2.845360824742268, 0],
  ])

  expect reduce(square, :by_groups) fails :singular
}

test "no eigenvector is missing from a smooth table, whose eigenvalues fade into noise" (
  seed: u32,
) {
  points = random_matrix(seed, 1, 12).rows[0]
  weights = points.map(x => points.map(y => (-(x - y) * (x - y) / 10.0).exp()))
  expect reduce(Matrix(weights.map(row => row.map(x => x / row.sum()))), :by_groups).core.width < 12
}

test "a transition that forgets where it started is its own root" {
  forgetful = Matrix([[0.1, 0.2, 0.7], [0.1, 0.2, 0.7], [0.1, 0.2, 0.7]])
  function = each(Function.sqrt, :root(12), :power(2.7))
  expect is_close(apply(forgetful, function).value, forgetful, 1e-15)
}

// Its iteration is slow enough for the root to be doubted, but it has no negative eigenvalue.
test "a network of one-way links has a root" {
  network = Matrix([
    [2564, 0, -2564, 0, 0, 0, 0, 0],
    [0, 34720, 0, 0, 0, -11770, -22950, 0],
    [-35872, 0, 35931, 0, 0, 0, 0, -59],
    [0, 0, 0, 31, -31, 0, 0, 0],
    [0, 0, 0, -557, 15045, 0, -14488, 0],
    [0, 0, 0, 0, 0, 366, 0, -366],
    [0, -4, 0, 0, -14398, 0, 14402, 0],
    [0, 0, -168245, 0, 0, 0, 0, 168245],
  ])

  expect squares_to(apply(network, :sqrt).value, network)
}

test "rounding doesn't give a singular matrix a logarithm or an inverse" {
  square = Matrix([[0.1, 0.2, 0.3], [0.4, 0.5, 0.6], [0.7, 0.8, 0.9]])
  expect apply(square, each(Function.log, :power(-1), :power(-0.5))) fails :singular
}

// Every row adds up to exactly zero.
test "a network with one strong link and one weak one is singular, and has roots" {
  strong = each(598.0, 787.0, 898.0, 104307.0)
  network = Matrix([[strong + 1.0, -strong, -1], [-strong, strong, 0], [-1, 0, 1]])
  expect apply(network, each(Function.power(-1), :log)) fails :singular
  root = apply(network, :root(3)).value
  expect root.rows.all(row => row.sum().abs() < 1e-10)
}

test "a singular matrix that holds the largest float has a square root" {
  square = Matrix([[1e17, F64.max_value(), 1e17], [0, 1e17, 0], [1e17, 1, 1e17]])
  expect squares_to(apply(square, :sqrt).value, square)
}

expect apply(Matrix([[0, 1], [0, 0]]), each(Function.sqrt, :root(3))) fails :singular

test "zero eigenvalues that lack an eigenvector rule out every root and fractional power" {
  square = each(
    Matrix([[-4, 2, -4], [40, -16, 40], [24, -10, 24]]),
    Matrix([[20, -3, -17], [16, -3, -13], [16, -3, -13]]),
    Matrix([[30, 31, 30], [16, 16, 16], [-38, -39, -38]]),
    Matrix([[-6, 0.2, 12], [0, 0, 0], [-3.6, 0.1, 7.2]]),
    Matrix([[0, 1, 7], [0, 0, 6], [0, 0, 3]]),
    Matrix([[0, 0.35, 0.65, 0], [0, 0, 0.6, 0.4], [0, 0, 0, 1], [0, 0, 0, 1]]),
    Matrix([[0, 0.1, 0.9, 0], [0, 0.9, 0.1, 0], [0, 0, 0, 1], [0, 0, 0, 1]]),
  )

  for exponent in [1.0 / 12.0, 0.4, 0.75, 2.5] {
    expect apply(square, :power(exponent)) fails :singular
  }

  for order in [2, 4, 12] { expect apply(square, :root(order)) fails :singular }
}

test "a root isn't ruled out by one zero eigenvalue, or by tiny ones that lack an eigenvector" {
  expect apply(Matrix([[4, 2], [0, 0]]), :sqrt).value == Matrix([[2, 1], [0, 0]])
  tiny = apply(Matrix([[1e-20, 1], [0, 1e-20]]), :sqrt).value
  expect is_each_close(tiny, Matrix([[1e-10, 5e9], [0, 1e-10]]), 1e-15)
  mixed = apply(Matrix([[0, 1], [0, 1e-20]]), :sqrt).value
  expect is_each_close(mixed, Matrix([[0, 1e10], [0, 1e-10]]), 1e-15)
}
