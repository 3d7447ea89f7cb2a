import random
import ./helpers {
  Extreme, Group, grouped_matrix, is_close, is_each_close, plain_product, random_matrix, rotation,
  squares_to,
}
import ./powers { rounded_power }

test "a matrix must be square and finite" {
  expect apply(Matrix([[1, 2]]), :exp) fails :not_square
  expect apply(Matrix([[each(F64.nan(), F64.infinity())]]), :exp) fails :not_finite
}

test "each block gets a method of its own" {
  found = apply(Matrix([[0, 0, -40], [0, 2, 0], [40, 0, 0]]), :exp)
  expect found.blocks == [
    Block { indexes: [0, 2], method: :scaling_and_squaring(7, 6), residual: none },
    Block { indexes: [1], method: :scalar, residual: none },
  ]

  (cos, sin) = (40.0.cos(), 40.0.sin())
  expect is_close(found.value, Matrix([[cos, 0, -sin], [0, 2.0.exp(), 0], [sin, 0, cos]]), 1e-14)
}

test "independent blocks stay apart, and come out as they would alone" (seed: u32, all: [Group]) {
  groups = all.first_items(9)
  function = each(Function.exp, :log, :sqrt, :root(12), :power(3), :power(-2), :power(2.3))
  square = grouped_matrix(seed, groups)
  found = apply(square, function)
  for i, row in found.value.rows {
    for j, entry in row { expect groups[i] == groups[j] or entry.bits() == 0 }
  }

  for group in Group.all {
    indexes = List.filled_by(groups.size, i => i).filter(i => groups[i] == group)
    expect found.value.select(indexes) == apply(square.select(indexes), function).value
  }
}

test "an absorbing state is never left, wherever it's listed" {
  rates = Matrix([[0, 0, 0], [9, -10, 1], [7, 3, -10]])
  expect apply(rates, :exp).value.rows[0] == [1.0, 0.0, 0.0]
}

test "an exponent must be within an Int's range" {
  exponent = each(F64.nan(), F64.infinity(), 1e19, -1e19)
  expect apply(Matrix.identity(1), :power(exponent)) fails :bad_exponent
  expect apply(Matrix.identity(1), :power(F64(Int.min_value()))).value == Matrix.identity(1)
}

test "a square root comes with the residual of squaring it" {
  square = Matrix([[4, 1, 0], [2, 3, 0], [0, 0, 9]])
  found = apply(square, :sqrt)
  expect found.blocks[0].method is :denman_beavers(_, 0) and found.value.at(2, 2) == 3.0
  missed = plain_product(found.value, found.value).minus(square).largest_entry() / 4.0
  expect missed < 1e-15 and found.residual == missed
  expect found.blocks.map(block => block.residual) == [some(missed), some(0.0)]
  expect apply(square, :exp).residual is none
}

test "a large block doesn't hide a small one's failed round trip" {
  expect apply(Matrix([[4e100, 0], [0, 2]]), :sqrt, 1e-30) fails :failed_round_trip(_)
  expect apply(Matrix([[4, 0], [0, 0]]), :sqrt, 0.0).residual == 0.0
}

test "a tolerance can't turn the check off" {
  tolerance = each(-1.0, F64.nan(), F64.infinity())
  expect apply(Matrix.identity(1), :sqrt, tolerance) fails :bad_tolerance
}

expect apply(Matrix([[-4]]), :sqrt) fails :negative_eigenvalue

// The eigenvalues are 21, -1 and -1.
test "a repeated negative eigenvalue is refused too" {
  square = Matrix([[8, 6, 9], [6, 3, 6], [9, 6, 8]])
  expect apply(square, each(Function.sqrt, :log, :root(12))) fails :no_convergence
}

// A column times a row has just one eigenvalue that isn't zero. So this has an even number at
// exactly -shift, which the determinant's sign doesn't show.
test "no root or logarithm is made up for a matrix that has no principal one" (seed: u32) {
  var rng = random.new(seed)
  (size, shift) = (each(3, 5), F64(rng.between(1, 2)))
  column = List.filled_by(size, _ => F64(rng.between(1, 100)))
  row = each(column, List.filled_by(size, _ => F64(rng.between(1, 100))))
  square =
    Matrix.filled_by(size, size, (i, j) => column[i] * row[j]).plus(Matrix.identity(size), -shift)
  expect apply(square, each(Function.sqrt, :log)) fails :no_convergence | :failed_round_trip(_)
}

// The third eigenvalue keeps the iteration from finding the root at once.
test "eigenvalues that are only near the negative axis still have their principal root" {
  angle = each(3.0, 3.1415, 3.14159264)
  (turn, half) = (rotation(angle), rotation(angle / 2.0))
  (square, expected) = (beside(turn, 4.0), beside(half, 2.0))
  expect is_close(apply(square, :sqrt).value, expected, 1e-6)
}

// Adds an eigenvalue to a matrix of two rows, and mixes the three directions together.
fn beside(pair: Matrix, eigenvalue: F64) -> Matrix {
  in_mixed_basis(Matrix([pair.rows[0] + [0.0], pair.rows[1] + [0.0], [0, 0, eigenvalue]]))
}

test "a logarithm comes with the residual of its exponential" {
  square = Matrix([[4, 1], [2, 3]])
  found = apply(square, :log)
  expect found.blocks[0].method == :inverse_scaling_and_squaring(3)
  missed = apply(found.value, :exp).value.minus(square).largest_entry() / 4.0
  expect 0.0 < missed < 1e-14 and found.residual == missed
  expect apply(square, :log, missed / 2.0) fails :failed_round_trip(_)
}

test "the logarithm of the identity is exactly zero" {
  found = apply(Matrix.identity(3), :log)
  expect found.value == Matrix.zero(3, 3) and found.residual == 0.0
}

test "some matrices have no logarithm" {
  expect apply(Matrix([[0]]), :log) fails :singular
  expect apply(Matrix([[1, 2], [2, 4]]), :log) fails :singular
  expect apply(Matrix([[-1]]), :log) fails :negative_eigenvalue
  expect apply(Matrix([[1, 2], [3, 4]]), :log) fails :negative_eigenvalue
}

test "twelve monthly transitions make the yearly one" {
  yearly = Matrix([[1, 0, 0], [0.02, 0.9, 0.08], [0.1, 0.1, 0.8]])
  found = apply(yearly, :root(12))
  expect found.blocks[0].method is :exp_of_log(_) and found.value.rows[0] == [1.0, 0.0, 0.0]
  expect found.value.rows.all(row => row.sum().is_near(1.0, 1e-15))
  var year = Matrix.identity(3)
  for _ in 0..12 { year = plain_product(year, found.value) }
  expect is_each_close(year, yearly, 1e-13)
  expect found.residual == apply(found.value, :power(12)).value.minus(yearly).largest_entry()
}

test "a fractional power of a rotation turns that share of the way, even past half a turn" {
  exponent = each(-2.5, -0.3, 1e-9, 0.25, 0.5, 0.99, 7.25)
  found = apply(rotation(3.0), :power(exponent))
  expect is_close(found.value, rotation(3.0 * exponent), 1e-13)
  expect found.residual is some(residual) and residual < 1e-14
}

// The basis is the columns of a matrix whose inverse is known.
fn in_mixed_basis(square: Matrix) -> Matrix {
  vectors = Matrix([[1, 1, 0], [1, 2, 1], [0, 1, 2]])
  inverse = Matrix([[3, -2, 1], [-2, 2, -1], [1, -1, 1]])
  plain_product(plain_product(vectors, square), inverse)
}

fn with_eigenvalues(values: [F64]) -> Matrix {
  in_mixed_basis(Matrix.filled_by(3, 3, (i, j) => if i == j { values[i] } else { 0.0 }))
}

test "any power or root is that of the eigenvalues" (sizes: [u8; 3], amount: i8) {
  values = sizes.map(size => 0.5 + F64(size) / 64.0)
  order = 1 + Int(amount).abs()
  (function, exponent) = each(
    (Function.power(F64(amount) / 10.0), F64(amount) / 10.0),
    (Function.root(order), 1.0 / F64(order)),
  )
  expected = with_eigenvalues(values.map(value => value.pow(exponent)))
  expect is_close(apply(with_eigenvalues(values), function).value, expected, 1e-11)
}

test "a root of a single number is the usual one" {
  expect apply(Matrix([[8, 0], [0, 0]]), :root(3)).value == Matrix([[2, 0], [0, 0]])
  expect apply(Matrix([[16, 0], [0, 0]]), :power(1.25)).value == Matrix([[32, 0], [0, 0]])
  expect apply(Matrix([[0]]), :power(-0.5)) fails :singular
  expect apply(Matrix([[-8]]), each(Function.root(3), :power(0.3))) fails :negative_eigenvalue
}

test "a first root is the matrix itself, and there are none lower" {
  swap = Matrix([[0, 1], [1, 0]])
  expect apply(swap, :root(1)).value == swap
  expect apply(swap, :root(each(0, -1, Int.min_value()))) fails :bad_order
}

test "a root so high that it rounds to the identity fails its round trip" {
  expect apply(Matrix([[4, 1], [2, 3]]), :root(Int.max_value())) fails :failed_round_trip(_)
  expect apply(Matrix([[2]]), :root(1 << 60)) fails :failed_round_trip(_)
}

expect apply(Matrix([[4, 1], [2, 3]]), :power(0.3), 1e-20) fails :failed_round_trip(_)

// Powers 0.9 and 0.1 can multiply to this matrix, and still make its power 2.9 come out 36% wrong.
// The expected values were worked out by mpmath.
test "a power above 1 is right itself, and not just its fraction" {
  square = Matrix([
    [9.619143873288317e29, 0, 0],
    [5.433291387184229e55, 1.7418366517516852e-19, 0],
    [-4.2356819013189705e-23, 0.009236879804296314, 1.966029194996155e39],
  ])

  expected = Matrix([
    [8.935021862580955e86, 0, 0],
    [5.046870903456836e112, 3.971197914555497e-55, 0],
    [1.160965344160064e89, 4.200937511403347e72, 8.941510519528382e113],
  ])

  expect is_close(apply(square, :power(2.9)).value, expected, 1e-12)
}

test "a fractional power may be near either end of a float's range" {
  (base, exponent) = each((1e200, 1.5), (1e-200, -1.5), (1e-200, 1.5), (1e-200, 1.9), (1e200, -1.9))
  found = apply(Matrix([[base, base], [0, base]]), :power(exponent))
  expected = Matrix([[1, exponent], [0, 1]]).scaled(base.pow(exponent))
  expect is_close(found.value, expected, 1e-12)
  expect apply(Matrix([[1e200]]), :power(1.9)) fails :overflow
}

test "a fractional power that fades to zero isn't a failure on the way" {
  for whole in 1000..1120 {
    exponent = F64(whole) + 0.3
    expect apply(Matrix([[0.5, 1e9], [0, 0.5]]), :power(exponent)).value.at(0, 1) < 1e-280
    expect apply(Matrix([[2, 1e9], [0, 2]]), :power(-exponent)).value.at(0, 1) > -1e-280
  }
}

test "an ill-conditioned matrix has negative fractional powers" {
  hilbert = Matrix.filled_by(8, 8, (i, j) => 1.0 / F64(i + j + 1))
  expect apply(hilbert, :power(each(-0.5, -0.9, -2.5))) succeeds
}

test "extreme entries give a checked answer or a failure, and never a panic" (
  entries: [Extreme; 9],
  function: Function,
) {
  square = Matrix.filled_by(3, 3, (i, j) => entries[3 * i + j].value)
  found = apply(square, function) catch _ { return }
  expect found.value.is_finite()
  if function is :sqrt { expect squares_to(found.value, square) }
}

test "so do their fractional powers, which generated functions seldom ask for" (
  entries: [Extreme; 9],
) {
  // A diagonal that isn't negative gives more of them a root.
  square = Matrix.filled_by(3, 3, (i, j) => if i == j {
    entries[4 * i].value.abs()
  } else {
    entries[3 * i + j].value
  })

  found = apply(square, :power(each(-40.5, -1.3, -1e-300, 0.3, 2.9, 1e15 + 0.5))) catch _ { return }
  expect found.value.is_finite()
    and found.residual is some(residual)
    and residual <= default_tolerance
}

// Most of these have no root, so this tries the check on whatever the iterations make of them.
test "every root and logarithm that's returned leads back to its matrix" (seed: u32, count: u8) {
  size = 2 + count % 4
  square = random_matrix(seed, size, size)
  function = each(Function.log, :sqrt, :root(3))
  value = apply(square, function).value catch problem {
    expect problem is :negative_eigenvalue | :no_convergence | :failed_round_trip(_)
    return
  }

  returned = match function {
    :log => apply(value, :exp).value
    :sqrt => plain_product(value, value)
    else => plain_product(plain_product(value, value), value)
  }

  expect is_close(returned, square, default_tolerance)
}

test "a state that can't be reached stays unreached" (seed: u32, levels: [Group; 6]) {
  // Links only lead to the same level or a higher one, and those that go higher are the heaviest.
  noise = random_matrix(seed, 6, 6)
  square = Matrix.filled_by(6, 6, (i, j) => {
    rise = Int(levels[j]) - Int(levels[i])
    if i == j { 6.0 } else if rise < 0 { 0.0 } else { F64(1 + 20 * rise) * noise.at(i, j) }
  })

  found = apply(square, each(Function.exp, :log, :sqrt, :root(12), :power(-2.3)))
  for i, row in found.value.rows {
    for j, entry in row { expect Int(levels[j]) >= Int(levels[i]) or entry == 0.0 }
  }
}

// The levels make the triangular order differ from the caller's, and the groups make blocks.
test "a block's residual can be worked out again from the answer that's returned" (
  seed: u32,
  places: [(Group, Bool); 9],
) {
  grouped = grouped_matrix(seed, places.map(place => place.0))
  square = Matrix.filled_by(9, 9, (i, j) => {
    if places[i].1 and not places[j].1 { 0.0 } else { grouped.at(i, j) }
  })

  function = each(Function.log, :root(2), :root(7))
  found = apply(square, function)
  for block in found.blocks {
    (part, value) = (square.select(block.indexes), found.value.select(block.indexes))
    returned = if function is :root(order) {
      rounded_power(value, order).value
    } else {
      apply(value, :exp).value
    }

    expect block.residual == returned.minus(part).largest_entry() / part.largest_entry()
  }
}

test "a logarithm or a root that can't lead back is still given, if the tolerance allows" {
  stages =
    Matrix.filled_by(50, 50, (i, j) => if j == i { 0.3 } else if j == i + 1 { 0.7 } else { 0.0 })
  (function, link) = each((Function.log, 0.7 / 0.3), (Function.root(4), 0.7 / 4.0 / 0.3.pow(0.75)))
  expect apply(stages, function) fails :failed_round_trip(_)
  expect apply(stages, function, 1e9).value.at(0, 1).is_near(link, 1e-12)
}

// Group by group, this misses the tolerance by a little.
test "an answer isn't lost for the way that its roots happen to be rounded" {
  square = Matrix([
    [0.7664146546032152, 4.7290006656748185e-21, 69529940.54652354, 0],
    [0, -0.9999998790890315, -4.716325758372095e24, 9553231.656441903],
    [0, 5.127337147443015e-32, -0.9999998790890314, -6.449091772338868e-22],
    [0, 0, 0, 0.0008994892548869361],
  ])

  expect apply(square, each(Function.log, :sqrt, :root(12), :power(0.3), :power(-0.5))) succeeds
}
