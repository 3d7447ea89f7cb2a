// Roots and logarithms as a caller gets them, with their round trips.
import random
import ./helpers {
  in_mixed_basis, is_close, is_each_close, plain_power, plain_product, random_matrix, rotation,
  rounded, squares_to,
}
import ./matfun { Function, Matrix, apply, default_tolerance }

test "a square root comes with the residual of squaring it" {
  square = Matrix([[4, 1, 0], [2, 3, 0], [0, 0, 9]])
  found = apply(square, :sqrt)
  expect found.blocks[0].method is :denman_beavers(_, 0) and found.value.at(2, 2) == 3.0
  missed = plain_product(found.value, found.value).minus(square).largest_entry() / 4.0
  expect missed < 1e-15 and found.residual == missed
  expect found.blocks.map(block => block.residual) == [some(missed), some(0.0)]
  expect apply(square, :exp).residual is none
}

test "a square root takes no iterations if all its links are one-way" {
  found = apply(Matrix([[4, 1, 0], [0, 9, 1], [0, 0, 16]]), :sqrt)
  expect rounded(found.value) == [[2, 0.2, -0.004762], [0, 3, 0.142857], [0, 0, 4]]
  expect found.blocks.map(block => block.method) == [:denman_beavers(0, 0)]
}

expect apply(Matrix([[-4]]), :sqrt) fails :negative_eigenvalue

// The eigenvalues are 21, -1 and -1.
test "a repeated negative eigenvalue rules out a root and a logarithm" {
  square = Matrix([[8, 6, 9], [6, 3, 6], [9, 6, 8]])
  expect apply(square, each(Function.sqrt, :log, :root(12))) fails :no_convergence
}

// A column times a row has just one eigenvalue that isn't zero. So this has an even number at
// exactly -shift, which the determinant's sign doesn't show.
test "no root or logarithm is made up for a matrix that has no principal one" (seed: u32) {
  var rng = random.new(seed)
  (size, shift) = (each(3, 5), F64(rng.between(1, 2)))
  column = List.filled_by(size, _ => F64(rng.between(1, 100)))
  row = each(column, List.filled_by(size, _ => F64(rng.between(1, 100))))
  square =
    Matrix.filled_by(size, size, (i, j) => column[i] * row[j]).plus(Matrix.identity(size), -shift)
  expect apply(square, each(Function.sqrt, :log)) fails :no_convergence | :failed_round_trip(_)
}

// The third eigenvalue keeps the iteration from finding the root at once.
test "eigenvalues that are only near the negative axis still have their principal root" {
  angle = each(3.0, 3.1415, 3.14159264)
  (turn, half) = (rotation(angle), rotation(angle / 2.0))
  (square, expected) = (beside(turn, 4.0), beside(half, 2.0))
  expect is_close(apply(square, :sqrt).value, expected, 1e-6)
}

// Adds an eigenvalue to a matrix of two rows, and mixes the three directions together.
fn beside(pair: Matrix, eigenvalue: F64) -> Matrix {
  in_mixed_basis(Matrix([pair.rows[0] + [0.0], pair.rows[1] + [0.0], [0, 0, eigenvalue]]))
}

test "a logarithm comes with the residual of its exponential" {
  square = Matrix([[4, 1], [2, 3]])
  found = apply(square, :log)
  expect found.blocks[0].method == :inverse_scaling_and_squaring(3)
  missed = apply(found.value, :exp).value.minus(square).largest_entry() / 4.0
  expect 0.0 < missed < 1e-14 and found.residual == missed
  expect apply(square, :log, missed / 2.0) fails :failed_round_trip(_)
}

test "the logarithm of the identity is exactly zero" {
  found = apply(Matrix.identity(3), :log)
  expect found.value == Matrix.zero(3, 3) and found.residual == 0.0
}

test "some matrices have no logarithm" {
  expect apply(Matrix([[0]]), :log) fails :singular
  expect apply(Matrix([[1, 2], [2, 4]]), :log) fails :singular
  expect apply(Matrix([[-1]]), :log) fails :negative_eigenvalue
  expect apply(Matrix([[1, 2], [3, 4]]), :log) fails :negative_eigenvalue
}

test "twelve monthly transitions make the yearly one" {
  yearly = Matrix([[1, 0, 0], [0.02, 0.9, 0.08], [0.1, 0.1, 0.8]])
  found = apply(yearly, :root(12))
  expect found.blocks[0].method is :exp_of_log(_) and found.value.rows[0] == [1.0, 0.0, 0.0]
  expect found.value.rows.all(row => row.sum().is_near(1.0, 1e-15))
  expect is_each_close(plain_power(found.value, 12), yearly, 1e-13)
  expect found.residual == apply(found.value, :power(12)).value.minus(yearly).largest_entry()
}

test "a root of a single number is the usual one" {
  expect apply(Matrix([[8, 0], [0, 0]]), :root(3)).value == Matrix([[2, 0], [0, 0]])
  expect apply(Matrix([[16, 0], [0, 0]]), :power(1.25)).value == Matrix([[32, 0], [0, 0]])
  expect apply(Matrix([[0]]), :power(-0.5)) fails :singular
  expect apply(Matrix([[-8]]), each(Function.root(3), :power(0.3))) fails :negative_eigenvalue
}

test "a first root is the matrix itself, and there are none lower" {
  swap = Matrix([[0, 1], [1, 0]])
  expect apply(swap, :root(1)).value == swap
  expect apply(swap, :root(each(0, -1, Int.min_value()))) fails :bad_order
}

test "a root so high that it rounds to the identity fails its round trip" {
  expect apply(Matrix([[4, 1], [2, 3]]), :root(Int.max_value())) fails :failed_round_trip(_)
  expect apply(Matrix([[2]]), :root(1 << 60)) fails :failed_round_trip(_)
}

// Most of these have no root, so this tries the check on whatever the iterations make of them.
test "every root and logarithm that's returned leads back to its matrix" (seed: u32, count: u8) {
  size = 2 + count % 4
  square = random_matrix(seed, size, size)
  function = each(Function.log, :sqrt, :root(3))
  value = apply(square, function).value catch problem {
    expect problem is :negative_eigenvalue | :no_convergence | :failed_round_trip(_)
    return
  }

  returned = match function {
    :log => apply(value, :exp).value
    :sqrt => plain_product(value, value)
    else => plain_product(plain_product(value, value), value)
  }

  expect is_close(returned, square, default_tolerance)
}

test "a logarithm or a root that can't lead back is still given, if the tolerance allows" {
  stages =
    Matrix.filled_by(50, 50, (i, j) => if j == i { 0.3 } else if j == i + 1 { 0.7 } else { 0.0 })
  (function, link) = each((Function.log, 0.7 / 0.3), (Function.root(4), 0.7 / 4.0 / 0.3.pow(0.75)))
  expect apply(stages, function) fails :failed_round_trip(_)
  expect apply(stages, function, 1e9).value.at(0, 1).is_near(link, 1e-12)
}

// Group by group, this misses the tolerance by a little.
test "an answer isn't lost for the way that its roots happen to be rounded" {
  square = Matrix([
    [0.7664146546032152, 4.7290006656748185e-21, 69529940.54652354, 0],
    [0, -0.9999998790890315, -4.716325758372095e24, 9553231.656441903],
    [0, 5.127337147443015e-32, -0.9999998790890314, -6.449091772338868e-22],
    [0, 0, 0, 0.0008994892548869361],
  ])

  expect apply(square, each(Function.log, :sqrt, :root(12), :power(0.3), :power(-0.5))) succeeds
}
