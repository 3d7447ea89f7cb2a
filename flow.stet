// What dx/dt = a x + b u does in one step, and how far rounding has put that off.
import ./answer { Block }
import ./block_exponential { BlockExponential, Inputs }
import ./blocks { separates }
import ./matrix { Matrix }
import ./precise { Precise }
import ./problem { Problem }

// exp(a step), and the mean of exp(a t) through the step. Either may have overflowed.
pub type Flow { pub readonly exp: Matrix, pub readonly mean: Matrix, parts: List<BlockExponential> }

// `a` has already been multiplied by the step.
pub fn Flow.of(a: Matrix) -> Flow fails Problem {
  require a.is_square()
  claim if succeeds {
    result.exp.is_square()
      and result.exp.width == a.width
      and result.mean.is_square()
      and result.mean.width == a.width
  }

  claim if succeeds {
    every side: List<Bool> {
      if separates(side, a) { separates(side, result.exp) and separates(side, result.mean) }
    }
  }

  labels = blocks.label(a)
  var exp = Matrix.zero(a.width, a.width), mean = Matrix.zero(a.width, a.width)
  var parts = List<BlockExponential>()
  for first, label in labels {
    invariant blocks.keeps_apart(labels, exp) and blocks.keeps_apart(labels, mean)

    if label != first { continue }
    states = blocks.members(labels, label)
    augmented = augment(a.select(states))
    part = BlockExponential.of(states, augmented, order => augmented.select(order))
    exp.place(states, part.exp())
    mean.place(states, part.mean())
    parts.push(part)
  }

  Flow { exp, mean, parts }
}

pub fn Flow.blocks(self) -> List<Block> { @parts.map(part => part.block()) }

// The largest error in any block's exp, or in what one of the inputs adds to a block. `a` and `b`
// are the continuous system's, and `held` is the stepped b.
pub fn Flow.error(self, a: Matrix, b: Matrix, step: F64, held: Matrix) -> F64 {
  errors = @parts.map(part => {
    states = part.states
    inputs = Inputs { b: b.select_rows(states), step, held: held.select_rows(states) }
    part.error(
      @exp.select(states),
      inputs,
      order => augment_precisely(a.select(states), step, order),
    )
  })

  errors.max() else 0.0
}

// A block's exp and mean are the top half of the exponential of [a step, 1; 0, 0], which needs no
// inverse of a. With the identity there and not b, b's units don't affect the scaling.
fn augment(a: Matrix) -> Matrix {
  size = a.width
  Matrix.filled_by(2 * size, 2 * size, (i, j) => {
    if i < size and j < size { a.at(i, j) } else if j == i + size { 1.0 } else { 0.0 }
  })
}

// This starts again from the caller's a, since even multiplying that by the step can ruin it.
fn augment_precisely(a: Matrix, step: F64, order: [Int]) -> Precise {
  Precise.of(augment(a).select(order))
    .scaled_by((_, j) => if order[j] < a.width { step } else { 1.0 })
}
