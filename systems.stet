// Converts linear systems between continuous and stepped time. The input is taken to be held
// constant through each step. An output y = C x + D u is the same in both forms.
import ./answer { Block }
import ./lu
import ./matfun { apply, default_tolerance }
import ./matrix { Matrix }
import ./problem { Problem }
import ./round_trip

// dx/dt = a x + b u. The matrix b has a row for each state, and a column for each input.
pub data Continuous { a: Matrix, b: Matrix }

// x' = a x + b u, where x' is the state one step later.
pub data Stepped { a: Matrix, b: Matrix, step: F64 }

// A converted system, and how each independent block of its states was worked out.
pub data Conversion<System> { system: System, blocks: List<Block>, residual: F64? }

pub fn Continuous.to_stepped(self, step: F64) -> Conversion<Stepped> fails Problem {
  check_system(@a, @b, step)
  (a, mean, blocks) = exp_and_mean(finite(@a.scaled(step)))
  b = finite(mean.scaled(step).times(@b))
  Conversion { system: Stepped { a, b, step }, blocks, residual: none }
}

// The residual is the larger of the logarithm's, and that of stepping the new b again.
pub fn Stepped.to_continuous(self, tolerance: F64 = default_tolerance) -> Conversion<Continuous>
    fails Problem {
  check_system(@a, @b, @step)
  log = apply(@a, :log, tolerance)
  a = finite(divided(log.value, @step))

  // The mean is only singular at eigenvalues that a principal logarithm can't have.
  (stepped_a, mean, _) = exp_and_mean(finite(a.scaled(@step)))
  factors = lu.factor(mean) else fail :singular
  b = finite(divided(factors.solve(@b), @step))

  a_residual = round_trip.check(@a, stepped_a, tolerance)
  b_residual = round_trip.check(@b, mean.scaled(@step).times(b), tolerance)
  residual = max(log.residual else panic("a logarithm has one"), max(a_residual, b_residual))
  Conversion { system: Continuous { a, b }, blocks: log.blocks, residual }
}

fn check_system(a: Matrix, b: Matrix, step: F64) fails Problem {
  if not a.is_square() { fail :not_square }
  if b.height() != a.height() { fail :mismatched_inputs }
  if not a.is_finite() or not b.is_finite() { fail :not_finite }
  if not (step.is_finite() and step > 0.0) { fail :bad_step }
}

// Returns exp(a), and the mean of exp(a t) as t goes from 0 to 1. They're the top half of the
// exponential of [a, 1; 0, 0], which needs no inverse of a. With the identity there and not b, an
// input that's shared doesn't join independent blocks, and b's units don't affect the scaling.
fn exp_and_mean(a: Matrix) -> (Matrix, Matrix, List<Block>) fails Problem {
  size = a.width
  augmented = Matrix.filled_by(2 * size, 2 * size, (i, j) => {
    if i < size and j < size { a.at(i, j) } else if j == i + size { 1.0 } else { 0.0 }
  })

  found = apply(augmented, :exp)
  exp = Matrix.filled_by(size, size, (i, j) => found.value.at(i, j))
  mean = Matrix.filled_by(size, size, (i, j) => found.value.at(i, size + j))
  blocks =
    found.blocks.map(block => Block { ..block, indexes: block.indexes.filter(i => i < size) })
  (exp, mean, blocks)
}

fn divided(matrix: Matrix, divisor: F64) -> Matrix {
  Matrix.filled_by(matrix.height(), matrix.width, (i, j) => matrix.at(i, j) / divisor)
}

fn finite(take matrix: Matrix) -> Matrix fails Problem {
  if not matrix.is_finite() { fail :overflow }
  matrix
}
