fn check(original: Matrix, returned: Matrix, tolerance: F64) -> F64 {
  accept(returned.relative_error(original), tolerance)
}

test "the residual is the largest miss, as a share of the largest entry" {
  (original, returned) = (Matrix([[1, -8], [0, 2]]), Matrix([[1.5, -8], [-2, 2]]))
  expect check(original, returned, 0.25) == 0.25
  expect check(original, returned, 0.24) fails :failed_round_trip(_)
}

test "an infinity or a NaN fails a round trip, wherever it is" {
  (bad, row, column) = (each(F64.nan(), F64.infinity()), each(0, 1), each(0, 1))
  returned = Matrix.filled_by(2, 2, (i, j) => if i == row and j == column { bad } else { 1.0 })
  expect check(Matrix([[1, 1], [1, 1]]), returned, 1e300) fails :failed_round_trip(_)
}

test "only zero leads back to zero" {
  expect check(Matrix([[0]]), Matrix([[0]]), 0.0) == 0.0
  expect check(Matrix([[0]]), Matrix([[1e-300]]), 1.0) fails :failed_round_trip(_)
}

test "a product's miss is a share of the largest entry, or of an entry's own terms" {
  (one, ones) = (Matrix([[1]]), Matrix([[1], [1]]))
  expect product_error(Matrix([[8], [1]]), one, Matrix([[8], [2]]), one) == 0.125
  expect product_error(Matrix([[1025, -1023]]), ones, one, one) == 1.0 / 2048.0

  // One entry's large terms don't excuse another entry.
  expect product_error(Matrix([[1e30, -1e30], [1, 1]]), ones, Matrix([[0], [1]]), one) == 0.5
}

test "products that are too large for floats are still compared" {
  huge = Matrix([[1.0.ldexp(1000)]])
  expect product_error(huge, huge, huge, huge) == 0.0
  expect product_error(huge.scaled(0.5), huge, huge, huge) == 0.5
}

test "an infinity or a NaN in any factor is a miss" {
  var factors = List.filled(4, Matrix([[1]]))
  factors[each(0..4)] = Matrix([[each(F64.nan(), F64.infinity())]])
  expect not (product_error(factors[0], factors[1], factors[2], factors[3]) <= 1e300)
}
