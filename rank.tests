import random
import ./helpers { is_close, plain_product, random_matrix }

test "the rank of a product of thin matrices is found despite rounding" (seed: u32, count: u8) {
  rank = 1 + count % 7
  square = plain_product(random_matrix(seed, 8, rank), random_matrix(seed +% 1, rank, 8))
  reduced = reduce(square)
  expect is_singular(square) and reduced.core.width == rank
  expect is_close(reduced.expand(reduced.core), square, 1e-9)
}

test "an invertible matrix is its own core" (seed: u32) {
  square = random_matrix(seed, 6, 6)
  expect reduce(square).core == square and reduce(square).expand(square) == square
}

test "small isn't the same as singular" {
  expect not is_singular(Matrix([[1, 1e-100], [1e-100, 2e-200]]))
  expect not is_singular(Matrix([[1, 1], [1, 1.000000000001]]))
  expect not is_singular(Matrix([[1e-60, 2, 2], [0, 1e-30, 1], [0, 0, 1]]))
  expect is_singular(Matrix([[1e-60, 2, 2], [0, 0, 1], [0, 0, 1]]))
}

test "noise is recognized in an entry whose own terms are small" {
  square = plain_product(random_matrix(17734343, 8, 2), random_matrix(17734344, 2, 8))
  expect reduce(square).core.width == 2
}

// Whole numbers from 1 to a million, with each number of digits as likely as any other.
fn weight(edit rng: random.Rng) -> F64 { 10.0.pow(6.0 * rng.float()).round() }

// Each node is linked to one or two earlier ones, and each row adds up to exactly zero. The network
// is in one piece, so its rank is one less than its size.
fn network(seed: u32, size: Size, is_two_way: Bool) -> Matrix {
  var rng = random.new(seed), rows = List.filled(size, List.filled(size, 0.0))
  for node in 1..size {
    for _ in 0..rng.between(1, 2) {
      (other, flow) = (node - 1 - rng.below(min(node, 3)), weight(edit rng))
      rows[node][other] -= flow
      rows[other][node] -= if is_two_way { flow } else { weight(edit rng) }
    }
  }

  Matrix.filled_by(size, size, (i, j) => if i == j { -rows[i].sum() } else { rows[i][j] })
}

test "an exactly singular matrix is recognized, however its entries differ in size" (seed: u32) {
  size = each(3, 4, 6, 40)
  expect is_singular(network(seed, size, false))
  expect reduce(network(seed, size, true)).core.width == size - 1
}

test "so is a product of thin matrices of integers" (seed: u32, count: u8) {
  var rng = random.new(seed)
  (size, rank) = (8, 1 + count % 7)
  thin = Matrix.filled_by(size, rank, (_, _) => F64(rng.between(-1, 1)) * weight(edit rng))
  square = plain_product(thin, Matrix.filled_by(rank, size, (i, j) => thin.at(j, i)))
  expect is_singular(square) and reduce(square).core.width <= rank
}

test "one weak link to the ground makes a network invertible" (seed: u32) {
  size = each(3, 6, 40)
  ground = Matrix.filled_by(size, size, (i, j) => if i == 0 and j == 0 { 0.001 } else { 0.0 })
  expect not is_singular(network(seed, size, true).plus(ground))
}
