import ./helpers { is_close, plain_product, random_matrix }

test "a zero in the corner is got past by exchanging rows" {
  factors = factor(Matrix([[0, 2], [4, 0]])) else panic("it's invertible")
  expect factors.inverse() == Matrix([[0, 0.25], [0.5, 0]])
  expect factors.has_negative_determinant()
  expect factors.log_determinant().is_near(8.0.ln(), 1e-15)
}

test "an exchange and a negative pivot cancel in the determinant's sign" {
  expect factor(Matrix([[0, -1], [1, 0]]))?.has_negative_determinant() == false
  expect factor(Matrix([[1, 0], [0, -1]]))?.has_negative_determinant() == true
}

expect factor(Matrix([[1, 2], [2, 4]])) is none

test "a solution satisfies its equations" (seed: u32, shape: (u8, u8)) {
  (size, width) = (shape.0 % 12, shape.1 % 5)
  a = random_matrix(seed, size, size)
  right = plain_product(a, random_matrix(seed +% 1, size, width))
  factors = factor(a) else panic("a random matrix is invertible")
  expect is_close(plain_product(a, factors.solve(right)), right, 1e-12)
}
