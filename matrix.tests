import ./helpers { is_close, plain_product, random_matrix }

test "rows must be the same length" {
  expect Matrix([[1.0, 2.0], [3.0]]) fails :ragged_rows
  expect Matrix([[1.0, 2.0], [3.0, 4.0]]).at(1, 0) == 3.0
  expect Matrix([]).is_square()
}

test "matrices are added, scaled and multiplied" {
  a = Matrix([[1, 2], [3, 4]])
  expect a.plus(Matrix.identity(2), 10.0) == Matrix([[11, 2], [3, 14]])
  expect a.scaled(2.0).minus(a) == a
  expect a.times(Matrix([[5], [6]])) == Matrix([[17], [39]])
}

test "a product of any shape matches the plain one" (seed: u32, shape: (u8, u8, u8)) {
  (height, inner, width) = (shape.0 % 14, shape.1 % 14, shape.2 % 14)
  (a, b) = (random_matrix(seed, height, inner), random_matrix(seed +% 1, inner, width))
  expect is_close(a.times(b), plain_product(a, b), 1e-12)
  expect Matrix.identity(height).times(a) == a
}

test "a product can overwrite another matrix" (seed: u32) {
  size = each(0..7)
  (a, b) = (random_matrix(seed, size, size), random_matrix(seed +% 1, size, size))
  var product = a.scaled(F64.nan())
  product.set_product(a, b)
  expect product == a.times(b)
}

test "a matrix's largest entry and its norm go by magnitudes" {
  a = Matrix([[1, -2], [-4, 3]])
  expect a.largest_entry() == 4.0 and a.norm() == 5.0
}

test "a NaN isn't hidden by a later entry" {
  a = Matrix([[1.0, F64.nan()], [5.0, 2.0]])
  expect a.largest_entry().is_nan() and not a.is_finite()
}
