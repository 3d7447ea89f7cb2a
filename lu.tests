import random
import ./helpers { is_close, is_each_close, plain_product, random_matrix, random_units }

test "a zero in the corner is got past by exchanging rows" {
  factors = factor(Matrix([[0, 2], [4, 0]])) else panic("it's invertible")
  expect factors.inverse() == Matrix([[0, 0.25], [0.5, 0]])
  expect factors.has_negative_determinant()
  expect factors.log_determinant().is_near(8.0.ln(), 1e-15)
}

test "an exchange and a negative pivot cancel in the determinant's sign" {
  expect factor(Matrix([[0, -1], [1, 0]]))?.has_negative_determinant() == false
  expect factor(Matrix([[1, 0], [0, -1]]))?.has_negative_determinant() == true
}

expect factor(Matrix([[1, 2], [2, 4]])) is none

test "a solution satisfies its equations" (seed: u32, shape: (u8, u8)) {
  (size, width) = (shape.0 % 12, shape.1 % 5)
  a = random_matrix(seed, size, size)
  right = plain_product(a, random_matrix(seed +% 1, size, width))
  factors = factor(a) else panic("a random matrix is invertible")
  expect is_close(plain_product(a, factors.solve(right)), right, 1e-12)
}

// The inverse of 1 - N is 1 + N + N^2 and so on. No term is negative, so that gives even its
// smallest entries accurately.
test "an inverse is accurate however the rows are ordered, and whatever the units" (seed: u32) {
  (size, density) = (each(2, 3, 5, 9), each(0.5, 1.0))
  var rng = random.new(seed), order = List.filled_by(size, i => i)
  rng.shuffle(edit order)
  links = Matrix.filled_by(size, size, (_, _) => {
    if rng.chance(density) { 10.0.pow(-2.0 - 20.0 * rng.float()) } else { 0.0 }
  })

  identity = Matrix.identity(size)
  var series = copy identity
  for _ in 0..30 { series = identity.plus(plain_product(links, series)) }

  (plain, of_rows, of_columns) =
    (identity.minus(links), random_units(seed +% 1, size), random_units(seed +% 2, size))
  square =
    Matrix.filled_by(size, size, (i, j) => of_rows[i] * plain.at(order[i], j) * of_columns[j])
  expected =
    Matrix.filled_by(size, size, (i, j) => series.at(i, order[j]) / of_columns[i] / of_rows[j])
  factors = factor(square) else panic("the series is its inverse")
  expect is_each_close(factors.inverse(), expected, 1e-12)
}
