import ./helpers { is_close, plain_product, random_matrix }

test "the exponential of zero is exactly the identity" {
  size = each(0..6)
  expect apply(Matrix.zero(size, size), :exp).value == Matrix.identity(size)
}

test "a matrix must be square and finite" {
  expect apply(Matrix([[1, 2]]), :exp) fails :not_square
  expect apply(Matrix([[each(F64.nan(), F64.infinity())]]), :exp) fails :not_finite
}

expect apply(Matrix([[710]]), :exp) fails :overflow

test "each block gets a method of its own" {
  found = apply(Matrix([[0, 0, -40], [0, 2, 0], [40, 0, 0]]), :exp)
  expect found.blocks == [
    Block { indexes: [0, 2], method: :scaling_and_squaring(13, 3) },
    Block { indexes: [1], method: :scalar },
  ]

  (cos, sin) = (40.0.cos(), 40.0.sin())
  expect is_close(found.value, Matrix([[cos, 0, -sin], [0, 2.0.exp(), 0], [sin, 0, cos]]), 1e-14)
}

type Group = a | b | c

// Only indexes in the same group are linked. The diagonal is heavy enough to keep every eigenvalue
// in the right half of the plane.
fn grouped_matrix(seed: u32, groups: [Group]) -> Matrix {
  noise = random_matrix(seed, groups.size, groups.size)
  Matrix.filled_by(groups.size, groups.size, (i, j) => {
    if i == j { F64(groups.size) } else if groups[i] == groups[j] { noise.at(i, j) } else { 0.0 }
  })
}

test "independent blocks stay apart, and come out as they would alone" (seed: u32, all: [Group]) {
  groups = all.first_items(9)
  function: Function = :exp
  square = grouped_matrix(seed, groups)
  found = apply(square, function)
  for i, row in found.value.rows {
    for j, entry in row { expect groups[i] == groups[j] or entry.bits() == 0 }
  }

  for group in Group.all {
    indexes = List.filled_by(groups.size, i => i).filter(i => groups[i] == group)
    expect found.value.select(indexes) == apply(square.select(indexes), function).value
  }
}

test "the exponentials of a matrix and its negative are inverses" (seed: u32, size: u8) {
  a = random_matrix(seed, size % 9, size % 9)
  product = plain_product(apply(a, :exp).value, apply(a.scaled(-1.0), :exp).value)
  expect is_close(product, Matrix.identity(a.width), 1e-12)
}

test "an absorbing state is never left, wherever it's listed" {
  rates = Matrix([[0, 0, 0], [9, -10, 1], [7, 3, -10]])
  expect apply(rates, :exp).value.rows[0] == [1.0, 0.0, 0.0]
}

test "an integer power needs a square matrix and an exponent of 0 or more" {
  expect integer_power([[1, 2], [3, 4]], 2) == [[7, 10], [15, 22]]
  expect integer_power([], 5) == []
  expect integer_power([[1, 2], [3]], 2) fails :not_square
  expect integer_power([[1]], -1) fails :bad_exponent
}
