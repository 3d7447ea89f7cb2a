test "the residual is the largest miss, as a share of the largest entry" {
  (original, returned) = (Matrix([[1, -8], [0, 2]]), Matrix([[1.5, -8], [-2, 2]]))
  expect check(original, returned, 0.25) == 0.25
  expect check(original, returned, 0.24) fails :failed_round_trip(_)
}

test "an infinity or a NaN fails, wherever it is" {
  (bad, row, column) = (each(F64.nan(), F64.infinity()), each(0, 1), each(0, 1))
  returned = Matrix.filled_by(2, 2, (i, j) => if i == row and j == column { bad } else { 1.0 })
  expect check(Matrix([[1, 1], [1, 1]]), returned, 1e300) fails :failed_round_trip(_)
}

test "only zero leads back to zero" {
  expect check(Matrix([[0]]), Matrix([[0]]), 0.0) == 0.0
  expect check(Matrix([[0]]), Matrix([[1e-300]]), 1.0) fails :failed_round_trip(_)
}
