import ./helpers { is_close, is_each_close, plain_nearest_row, random_matrix }

test "a chance that's too small for its share of a repair leaves the rest to the others" {
  repaired = nearest_chances(Matrix([[0.7, -0.1, 0.01, 0, 0.39]]))
  expect is_each_close(repaired, Matrix([[0.655, 0, 0, 0, 0.345]]), 1e-15)
}

test "a rate's diagonal bears its share of a repair" {
  repaired = nearest_rates(Matrix([[-1, 1.5, -0.5], [0, 0, 0], [-1, 0, 1]]), 0.5)
  expect "{repaired}" == "[[-2.5, 2.5, 0], [0, 0, 0], [0, 0, 0]]"
}

test "rounding in a valid row doesn't swamp its smallest entry" {
  off = each(-1e-15, 1e-15)
  chances = Matrix([[0.5 + off, 0.5, 1e-30, 0]])
  expect is_each_close(nearest_chances(chances), chances, 1e-14)
  rates = Matrix([[off - 1.0, 1, 1e-30], [1, off - 1.0, 0], [0, 0, 0]])
  expect is_each_close(nearest_rates(rates, 1.0), rates, 1e-14)
}

test "a row that rounding has left nothing of is refused" {
  lost = Matrix([[0, each(0.0, -1.0, F64.infinity(), F64.nan())]])
  expect nearest_chances(lost) fails :ruined_by_rounding(_)
}

expect nearest_rates(Matrix([[-1, 1], [0, 0]]), 1e-310) fails :overflow

test "only entries below -1e-12 are listed" {
  expect negative_entries(Matrix([[-1e-12, -1.1e-12], [-3, 0]]))
    == [Repair { row: 0, column: 1, value: -1.1e-12 }, Repair { row: 1, column: 0, value: -3 }]
}

fn rows_that_add_up_to(total: F64, seed: u32) -> Matrix {
  noise = random_matrix(seed, 6, 6)
  Matrix(noise.rows.map(row => row.map(x => x + (total - row.sum()) / 6.0)))
}

test "repaired chances are the nearest valid ones" (seed: u32) {
  root = rows_that_add_up_to(1.0, seed)
  nearest = Matrix(root.rows.map(row => plain_nearest_row(row, 1.0)))
  expect is_close(nearest_chances(root), nearest, 1e-14)
}

test "repaired rates are the nearest valid ones" (seed: u32) {
  log = rows_that_add_up_to(0.0, seed)
  nearest = Matrix(List.filled_by(6, i => plain_nearest_row(log.rows[i], 0.0, free: i)))
  expect is_close(nearest_rates(log, 0.25), nearest.scaled(4.0), 1e-14)
}
