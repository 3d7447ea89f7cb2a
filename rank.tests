import ./helpers { is_close, plain_product, random_matrix }

test "the rank of a product of thin matrices is found despite rounding" (seed: u32, count: u8) {
  rank = 1 + count % 7
  square = plain_product(random_matrix(seed, 8, rank), random_matrix(seed +% 1, rank, 8))
  reduced = reduce(square)
  expect is_singular(square) and reduced.core.width == rank
  expect is_close(reduced.expand(reduced.core), square, 1e-9)
}

test "an invertible matrix is its own core" (seed: u32) {
  square = random_matrix(seed, 6, 6)
  expect reduce(square).core == square and reduce(square).expand(square) == square
}

test "small isn't the same as singular" {
  expect not is_singular(Matrix([[1, 1e-100], [1e-100, 2e-200]]))
  expect not is_singular(Matrix([[1, 1], [1, 1.000000000001]]))
  expect not is_singular(Matrix([[1e-60, 2, 2], [0, 1e-30, 1], [0, 0, 1]]))
  expect is_singular(Matrix([[1e-60, 2, 2], [0, 0, 1], [0, 0, 1]]))
}

test "noise is recognized in an entry whose own terms are small" {
  square = plain_product(random_matrix(17734343, 8, 2), random_matrix(17734344, 2, 8))
  expect reduce(square).core.width == 2
}
