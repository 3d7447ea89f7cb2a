import ./helpers { is_close, is_each_close, plain_product, random_matrix, rotation }

test "the square root that's found is the principal one" (seed: u32, count: u8) {
  size = 1 + count % 8
  root = random_matrix(seed, size, size).plus(Matrix.identity(size), F64(size) + 0.5)
  expect is_close(square_root(plain_product(root, root), :by_groups).value, root, 1e-13)
}

test "the root of a rotation turns half as far" {
  angle = each(0.1, 1.5707963267948966, 3.0)
  expect is_close(square_root(rotation(angle), :by_groups).value, rotation(angle / 2.0), 1e-14)
}

test "a matrix needn't have a full set of eigenvectors, or be near 1 in size" {
  scale = each(1e-150, 1.0, 1e150)
  found = square_root(Matrix([[4, 1], [0, 4]]).scaled(scale * scale), :by_groups)
  expect is_each_close(found.value, Matrix([[2, 0.25], [0, 2]]).scaled(scale), 1e-14)
}

test "one tiny eigenvalue among many is found to full accuracy" {
  square = Matrix.filled_by(12, 12, (i, j) => {
    if i > j { 0.0 } else if i == 11 { 1e-200 } else { 1.0 }
  })

  expect (square_root(square, :by_groups).value.at(11, 11) / 1e-100).is_near(1.0, 1e-14)
}

test "negative eigenvalues are refused" {
  expect square_root(Matrix([[0, 1], [1, 0]]), :by_groups) fails :negative_eigenvalue
  expect square_root(Matrix([[-1, 1, 1], [0, -3, 1], [0, 0, 7]]), :by_groups) fails :no_convergence
}

test "a nearly singular matrix has its root corrected to full accuracy" {
  hilbert = Matrix.filled_by(11, 11, (i, j) => 1.0 / F64(i + j + 1))
  found = square_root(hilbert, :by_groups)
  expect found.corrections > 0
  expect is_close(plain_product(found.value, found.value), hilbert, 1e-14)
}

test "a rotation by almost half a turn has its root corrected to full accuracy" {
  found = square_root(rotation(3.14159264), :by_groups)
  expect found.corrections > 0
  expect is_close(plain_product(found.value, found.value), rotation(3.14159264), 1e-14)

  // This root is 10^8 times as sensitive as its square.
  expect is_close(found.value, rotation(3.14159264 / 2.0), 1e-8)
}
