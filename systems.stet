// Converts linear systems between continuous and stepped time. The input is taken to be held
// constant through each step. An output y = C x + D u is the same in both forms.
import ./answer { Block }
import ./blocks { separates }
import ./lu
import ./matfun { apply, default_tolerance }
import ./matrix { Matrix }
import ./problem { Problem }
import ./round_trip

// dx/dt = a x + b u. The matrix b has a row for each state, and a column for each input.
pub data Continuous { a: Matrix, b: Matrix }

// x' = a x + b u, where x' is the state one step later.
pub data Stepped { a: Matrix, b: Matrix, step: F64 }

// A converted system, and how each independent block of its states was worked out.
pub data Conversion<System> { system: System, blocks: List<Block>, residual: F64? }

// Whether the new system has the old one's shape, and can be cut wherever that can. An input that
// didn't drive one of the parts still doesn't.
spec fn keeps_parts(a: Matrix, b: Matrix, new_a: Matrix, new_b: Matrix) -> Bool {
  new_a.is_square()
    and new_a.width == a.width
    and new_b.height() == b.height()
    and new_b.width == b.width
    and every side: List<Bool> {
      if separates(side, a) {
        separates(side, new_a) and every input in 0..b.width {
          if misses(b, input, side) { misses(new_b, input, side) }
        }
      }
    }
}

// Whether this input drives none of the states that `side` marks as true.
spec fn misses(b: Matrix, input: Int, side: [Bool]) -> Bool {
  every i in 0..side.size {
    b.has_entry(i, input) and (not side[i] or b.rows[i][input] == 0.0)
  }
}

pub fn Continuous.to_stepped(self, step: F64) -> Conversion<Stepped> fails Problem {
  claim if succeeds {
    result.system.a.is_finite() and result.system.b.is_finite() and result.system.step == step
  }

  claim if succeeds { keeps_parts(@a, @b, result.system.a, result.system.b) }

  check_system(@a, @b, step)
  (a, mean, found) = exp_and_mean(finite(@a.scaled(step)))
  b = finite(mean.scaled(step).times(@b))
  Conversion { system: Stepped { a, b, step }, blocks: found, residual: none }
}

// The residual is the larger of the logarithm's, and that of stepping the new b again.
pub fn Stepped.to_continuous(self, tolerance: F64 = default_tolerance) -> Conversion<Continuous>
    fails Problem {
  check_system(@a, @b, @step)
  log = apply(@a, :log, tolerance)
  a = finite(divided(log.value, @step))

  // The mean is only singular at eigenvalues that a principal logarithm can't have.
  (stepped_a, mean, _) = exp_and_mean(finite(a.scaled(@step)))
  factors = lu.factor(mean) else fail :singular
  b = finite(divided(factors.solve(@b), @step))

  a_residual = round_trip.check(@a, stepped_a, tolerance)
  b_residual = round_trip.check(@b, mean.scaled(@step).times(b), tolerance)
  residual = max(log.residual else panic("a logarithm has one"), max(a_residual, b_residual))
  Conversion { system: Continuous { a, b }, blocks: log.blocks, residual }
}

fn check_system(a: Matrix, b: Matrix, step: F64) fails Problem {
  if not a.is_square() { fail :not_square }
  if b.height() != a.height() { fail :mismatched_inputs }
  if not a.is_finite() or not b.is_finite() { fail :not_finite }
  if not (step.is_finite() and step > 0.0) { fail :bad_step }
}

// Returns exp(a), and the mean of exp(a t) as t goes from 0 to 1. They're the top half of the
// exponential of [a, 1; 0, 0], which needs no inverse of a. With the identity there and not b, an
// input that's shared doesn't join independent blocks, and b's units don't affect the scaling.
fn exp_and_mean(a: Matrix) -> (Matrix, Matrix, List<Block>) fails Problem {
  require a.is_square()
  claim if succeeds {
    result.0.is_finite()
      and result.0.is_square()
      and result.0.width == a.width
      and result.1.is_square()
      and result.1.width == a.width
  }

  claim if succeeds {
    every side: List<Bool> {
      if separates(side, a) { separates(side, result.0) and separates(side, result.1) }
    }
  }

  size = a.width
  augmented = Matrix.filled_by(2 * size, 2 * size, (i, j) => {
    if i < size and j < size { a.at(i, j) } else if j == i + size { 1.0 } else { 0.0 }
  })

  found = apply(augmented, :exp)
  prove every side: List<Bool> {
    if separates(side, a) {
      separates(side + side, augmented) and separates(side + side, found.value)
    }
  }

  exp = Matrix.filled_by(size, size, (i, j) => found.value.at(i, j))
  mean = Matrix.filled_by(size, size, (i, j) => found.value.at(i, size + j))
  states =
    found.blocks.map(block => Block { ..block, indexes: block.indexes.filter(i => i < size) })
  (exp, mean, states)
}

fn divided(matrix: Matrix, divisor: F64) -> Matrix {
  Matrix.filled_by(matrix.height(), matrix.width, (i, j) => matrix.at(i, j) / divisor)
}

fn finite(take matrix: Matrix) -> Matrix fails Problem {
  if not matrix.is_finite() { fail :overflow }
  matrix
}
