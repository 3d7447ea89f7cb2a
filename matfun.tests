// What holds of `apply` for every function: its arguments, its blocks and their zeros.
import ./helpers { Extreme, Group, grouped_matrix, is_close, random_matrix, squares_to }
import ./powers { rounded_power }

test "a matrix must be square and finite" {
  expect apply(Matrix([[1, 2]]), :exp) fails :not_square
  expect apply(Matrix([[each(F64.nan(), F64.infinity())]]), :exp) fails :not_finite
}

test "each block gets a method of its own" {
  found = apply(Matrix([[0, 0, -40], [0, 2, 0], [40, 0, 0]]), :exp)
  expect found.blocks == [
    Block { indexes: [0, 2], method: :scaling_and_squaring(7, 6), residual: none },
    Block { indexes: [1], method: :scalar, residual: none },
  ]

  (cos, sin) = (40.0.cos(), 40.0.sin())
  expect is_close(found.value, Matrix([[cos, 0, -sin], [0, 2.0.exp(), 0], [sin, 0, cos]]), 1e-14)
}

test "independent blocks stay apart, and come out as they would alone" (seed: u32, all: [Group]) {
  groups = all.first_items(9)
  function = each(Function.exp, :log, :sqrt, :root(12), :power(3), :power(-2), :power(2.3))
  square = grouped_matrix(seed, groups)
  found = apply(square, function)
  for i, row in found.value.rows {
    for j, entry in row { expect groups[i] == groups[j] or entry.bits() == 0 }
  }

  for group in Group.all {
    indexes = List.filled_by(groups.size, i => i).filter(i => groups[i] == group)
    expect found.value.select(indexes) == apply(square.select(indexes), function).value
  }
}

test "an absorbing state is never left, wherever it's listed" {
  rates = Matrix([[0, 0, 0], [9, -10, 1], [7, 3, -10]])
  expect apply(rates, :exp).value.rows[0] == [1.0, 0.0, 0.0]
}

test "an exponent must be within an Int's range" {
  exponent = each(F64.nan(), F64.infinity(), 1e19, -1e19)
  expect apply(Matrix.identity(1), :power(exponent)) fails :bad_exponent
  expect apply(Matrix.identity(1), :power(F64(Int.min_value()))).value == Matrix.identity(1)
}

test "a large block doesn't hide a small one's failed round trip" {
  expect apply(Matrix([[4e100, 0], [0, 2]]), :sqrt, 1e-30) fails :failed_round_trip(_)
  expect apply(Matrix([[4, 0], [0, 0]]), :sqrt, 0.0).residual == 0.0
}

test "a tolerance can't turn the round trip off" {
  tolerance = each(-1.0, F64.nan(), F64.infinity())
  expect apply(Matrix.identity(1), :sqrt, tolerance) fails :bad_tolerance
}

test "extreme entries give a checked answer or a failure, and never a panic" (
  entries: [Extreme; 9],
  function: Function,
) {
  square = Matrix.filled_by(3, 3, (i, j) => entries[3 * i + j].value)
  found = apply(square, function) catch _ { return }
  expect found.value.is_finite()
  if function is :sqrt { expect squares_to(found.value, square) }
}

// Generated functions seldom ask for a fractional power.
test "a fractional power of extreme entries gives a checked answer or a failure" (
  entries: [Extreme; 9],
) {
  // A diagonal that isn't negative gives more of them a root.
  square = Matrix.filled_by(3, 3, (i, j) => if i == j {
    entries[4 * i].value.abs()
  } else {
    entries[3 * i + j].value
  })

  found = apply(square, :power(each(-40.5, -1.3, -1e-300, 0.3, 2.9, 1e15 + 0.5))) catch _ { return }
  expect found.value.is_finite()
    and found.residual is some(residual)
    and residual <= default_tolerance
}

test "a state that can't be reached stays unreached" (seed: u32, levels: [Group; 6]) {
  // Links only lead to the same level or a higher one, and those that go higher are the heaviest.
  noise = random_matrix(seed, 6, 6)
  square = Matrix.filled_by(6, 6, (i, j) => {
    rise = Int(levels[j]) - Int(levels[i])
    if i == j { 6.0 } else if rise < 0 { 0.0 } else { F64(1 + 20 * rise) * noise.at(i, j) }
  })

  found = apply(square, each(Function.exp, :log, :sqrt, :root(12), :power(-2.3)))
  for i, row in found.value.rows {
    for j, entry in row { expect Int(levels[j]) >= Int(levels[i]) or entry == 0.0 }
  }
}

// The levels make the triangular order differ from the caller's, and the groups make blocks.
test "a block's residual can be worked out again from the answer that's returned" (
  seed: u32,
  places: [(Group, Bool); 9],
) {
  grouped = grouped_matrix(seed, places.map(place => place.0))
  square = Matrix.filled_by(9, 9, (i, j) => {
    if places[i].1 and not places[j].1 { 0.0 } else { grouped.at(i, j) }
  })

  function = each(Function.log, :root(2), :root(7))
  found = apply(square, function)
  for block in found.blocks {
    (part, value) = (square.select(block.indexes), found.value.select(block.indexes))
    returned = if function is :root(order) {
      rounded_power(value, order).value
    } else {
      apply(value, :exp).value
    }

    expect block.residual == returned.minus(part).largest_entry() / part.largest_entry()
  }
}
