import random
import ./helpers { is_close, plain_product, random_matrix, random_units, with_diagonal }
import ./matfun { Function, apply }

test "the rank of a product of thin matrices is found despite rounding" (seed: u32, count: u8) {
  rank = 1 + count % 7
  square = plain_product(random_matrix(seed, 8, rank), random_matrix(seed +% 1, rank, 8))
  reduced = reduce(square)
  expect is_singular(square) and reduced.core.width == rank
  expect is_close(reduced.expand(reduced.core), square, 1e-9)
}

test "an invertible matrix is its own core" (seed: u32) {
  square = random_matrix(seed, 6, 6)
  expect reduce(square).core == square and reduce(square).expand(square) == square
}

test "small isn't the same as singular" {
  expect not is_singular(Matrix([[1, 1e-100], [1e-100, 2e-200]]))
  expect not is_singular(Matrix([[1, 1], [1, 1.000000000001]]))
  expect not is_singular(Matrix([[1e-60, 2, 2], [0, 1e-30, 1], [0, 0, 1]]))
  expect is_singular(Matrix([[1e-60, 2, 2], [0, 0, 1], [0, 0, 1]]))
}

test "noise is recognized in an entry whose own terms are small" {
  square = plain_product(random_matrix(17734343, 8, 2), random_matrix(17734344, 2, 8))
  expect reduce(square).core.width == 2
}

// Whole numbers from 1 to a million, with each number of digits as likely as any other.
fn weight(edit rng: random.Rng) -> F64 { 10.0.pow(6.0 * rng.float()).round() }

// Each node is linked to one or two earlier ones, and each row adds up to exactly zero. The network
// is in one piece, so its rank is one less than its size.
fn network(seed: u32, size: Size, is_two_way: Bool) -> Matrix {
  var rng = random.new(seed), rows = List.filled(size, List.filled(size, 0.0))
  for node in 1..size {
    for _ in 0..rng.between(1, 2) {
      (other, flow) = (node - 1 - rng.below(min(node, 3)), weight(edit rng))
      rows[node][other] -= flow
      rows[other][node] -= if is_two_way { flow } else { weight(edit rng) }
    }
  }

  with_diagonal(Matrix(rows))
}

test "an exactly singular matrix is recognized, however its entries differ in size" (seed: u32) {
  size = each(3, 4, 6, 40)
  expect is_singular(network(seed, size, false))
  expect reduce(network(seed, size, true)).core.width == size - 1
}

test "so is a product of thin matrices of integers" (seed: u32, count: u8) {
  var rng = random.new(seed)
  (size, rank) = (8, 1 + count % 7)
  thin = Matrix.filled_by(size, rank, (_, _) => F64(rng.between(-1, 1)) * weight(edit rng))
  square = plain_product(thin, Matrix.filled_by(rank, size, (i, j) => thin.at(j, i)))
  expect is_singular(square) and reduce(square).core.width <= rank
}

test "one weak link to the ground makes a network invertible" (seed: u32) {
  size = each(3, 6, 40)
  ground = Matrix.filled_by(size, size, (i, j) => if i == 0 and j == 0 { 0.001 } else { 0.0 })
  expect not is_singular(network(seed, size, true).plus(ground))
}

// A matrix with at least two zero eigenvalues, to this power. If `link` isn't zero, they lack an
// eigenvector. Adding multiples of rows to others, and undoing that in the columns, hides this form
// and keeps the eigenvalues. With few such steps, some of the links are still one-way.
fn with_two_zeros(seed: u32, link: F64, has_units: Bool, exponent: F64 = 1.0) -> Matrix {
  var rng = random.new(seed)
  size = rng.between(3, 7)
  var rows = Matrix.zero(size, size).rows
  rows[0][1] = link
  for i in 2..size { rows[i][i] = F64(rng.between(0, 9)).pow(exponent) }
  for _ in 0..rng.between(2, 3 * size) {
    (i, j, multiple) = (rng.below(size), rng.below(size), F64(rng.between(-3, 3)))
    if i == j { continue }
    for k in 0..size { rows[i][k] += multiple * rows[j][k] }
    for k in 0..size { rows[k][j] -= multiple * rows[k][i] }
  }

  units = if has_units { random_units(seed, size) } else { List.filled(size, 1.0) }
  Matrix.filled_by(size, size, (i, j) => rows[i][j] * units[i] / units[j])
}

test "no matrix whose zero eigenvalues lack an eigenvector gets a root, in any units" (
  seed: u32,
  has_units: Bool,
) {
  square = with_two_zeros(seed, each(1.0, 700.0, 1.0.ldexp(-12)), has_units)
  for function in [Function.sqrt, :root(12), :power(0.1), :power(0.75), :power(2.5)] {
    expect apply(square, function) fails :singular
  }
}

test "one whose zero eigenvalues have their eigenvectors does" (seed: u32) {
  exponent = each(0.1, 0.5, 2.5)
  found = apply(with_two_zeros(seed, 0.0, has_units: false), :power(exponent), 1e-6).value
  expect is_close(found, with_two_zeros(seed, 0.0, has_units: false, exponent), 1e-6)
}

test "a missing eigenvector is noticed where the others' product is only their own rounding" {
  square = Matrix([
    [0, 0, -3.556701030927835, 5],
    [1.8350515463917525, 2, 3.2633648634286323, -4.587628865979381],
    [-1.853969603571049, -2.020618556701031, 4, 0],
    [-1.318803120066004, -1.4373472207460942, 2.845360824742268, 0],
  ])

  expect reduce(square) fails :singular
}

test "none is missing from a smooth table, whose eigenvalues fade into noise" (seed: u32) {
  points = random_matrix(seed, 1, 12).rows[0]
  weights = points.map(x => points.map(y => (-(x - y) * (x - y) / 10.0).exp()))
  expect reduce(Matrix(weights.map(row => row.map(x => x / row.sum())))).core.width < 12
}
