import ./helpers { random_matrix }

test "a fractional power's round trip refuses any answer but the right one" (seed: u32) {
  (whole, fraction) = each((-3, -0.25), (-1, -0.9), (0, -0.5), (0, 0.3), (1, 0.5), (6, 0.75))
  block = random_matrix(seed, 3, 3).plus(Matrix.identity(3), 6.0)
  found = find_power(block, whole, fraction)
  expect found.residual(block, found.value) < 1e-13

  right = found.value
  nudge = Matrix([[0, 0, 0], [0, 0, 0], [right.largest_entry(), 0, 0]])
  wrong = each(
    right.plus(nudge, 1e-8),
    right.scaled(1.0 + 1e-8),
    right.select([1, 0, 2]),
    right.times(block),
    find_power(block, -whole, -fraction).value,
    Matrix.zero(3, 3),
  )

  expect found.residual(block, wrong) > 1e-10
}

test "it does so when the states are in very different units" {
  block = Matrix([[4, 1e20], [2e-20, 3]])
  (whole, fraction) = each((-2, -0.5), (0, -0.5), (2, 0.5))
  found = find_power(block, whole, fraction)
  expect found.residual(block, found.value) < 1e-12
  expect found.residual(block, found.value.scaled(1.0 + 1e-8)) > 1e-10
}
