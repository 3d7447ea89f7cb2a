// What dx/dt = a x + b u does in one step, and how far rounding has put that off.
import ./accuracy { Run }
import ./answer { Block }
import ./blocks { separates }
import ./exponential { Exponential }
import ./matrix { Matrix }
import ./precise { Precise }
import ./problem { Problem }

// exp(a step), and the mean of exp(a t) through the step. Either may have overflowed.
pub type Flow { pub readonly exp: Matrix, pub readonly mean: Matrix, parts: List<Part> }

// An independent block of states. Its exp and mean are the top half of the exponential of
// [a step, 1; 0, 0], which needs no inverse of a. With the identity there and not b, b's units
// don't affect the scaling.
type Part {
  states: List<Int>,
  // That larger matrix, in triangular order, and its exponential.
  augmented: Matrix,
  attempt: Exponential,
  // Where that order has put each of its indexes.
  places: List<Int>,
}

// `a` has already been multiplied by the step.
pub fn Flow.of(a: Matrix) -> Flow fails Problem {
  require a.is_square()
  claim if succeeds {
    result.exp.is_square()
      and result.exp.width == a.width
      and result.mean.is_square()
      and result.mean.width == a.width
  }

  claim if succeeds {
    every side: List<Bool> {
      if separates(side, a) { separates(side, result.exp) and separates(side, result.mean) }
    }
  }

  labels = blocks.label(a)
  var exp = Matrix.zero(a.width, a.width), mean = Matrix.zero(a.width, a.width)
  var parts = List<Part>()
  for first, label in labels {
    invariant blocks.keeps_apart(labels, exp) and blocks.keeps_apart(labels, mean)

    if label != first { continue }
    states = blocks.members(labels, label)
    part = Part.of(a, states)
    (part_exp, part_mean) = part.halves(part.attempt.run.value)
    exp.place(states, part_exp)
    mean.place(states, part_mean)
    parts.push(part)
  }

  Flow { exp, mean, parts }
}

pub fn Flow.blocks(self) -> List<Block> {
  @parts.map(part => Block { indexes: part.states, method: part.attempt.method(), residual: none })
}

// What the inputs add to the state, if they're held through a step.
pub fn held_input(mean: Matrix, step: F64, b: Matrix) -> Matrix {
  claim result.is_zero_without_terms(mean, b)

  mean.scaled(step).times(b)
}

// The largest error in any block's exp, or in what one of the inputs adds to a block. `a` and `b`
// are the continuous system's, and `held` is the stepped b.
pub fn Flow.error(self, a: Matrix, b: Matrix, step: F64, held: Matrix) -> F64 {
  errors = @parts.map(part => {
    (states, inputs) = (part.states, b.select_rows(part.states))
    traces = part.attempt.run.traces
    found = Run { value: @exp.select(states), inputs: held.select_rows(states), traces }
    found.error(
      part.nudged_run(inputs, step),
      () => part.precise_run(a.select(states), inputs, step),
    )
  })

  errors.max() else 0.0
}

fn Part.of(a: Matrix, take states: List<Int>) -> Part fails Problem {
  unordered = augment(a.select(states))
  order = blocks.triangular_order(unordered)
  augmented = unordered.select(order)
  attempt = Exponential(augmented)
  Part { states, augmented, attempt, places: blocks.inverse_order(order) }
}

fn augment(a: Matrix) -> Matrix {
  size = a.width
  Matrix.filled_by(2 * size, 2 * size, (i, j) => {
    if i < size and j < size { a.at(i, j) } else if j == i + size { 1.0 } else { 0.0 }
  })
}

// Picks the exp and the mean out of the larger matrix's exponential.
fn Part.halves(self, value: Matrix) -> (Matrix, Matrix) {
  (top, bottom) = (@places[..@states.size], @places[@states.size..])
  (value.pick(top, top), value.pick(top, bottom))
}

fn Part.nudged_run(self, b: Matrix, step: F64) -> Run {
  run = @attempt.nudged_run(@augmented)
  (exp, mean) = @halves(run.value)
  Run { value: exp, inputs: held_input(mean, step, b), traces: run.traces }
}

// This starts again from the caller's a, since even multiplying that by the step can ruin it.
fn Part.precise_run(self, a: Matrix, b: Matrix, step: F64) -> Run {
  order = blocks.inverse_order(@places)
  augmented = Precise.of(augment(a).select(order))
    .scaled_by((_, j) => if order[j] < a.width { step } else { 1.0 })
  (value, traces) = @attempt.precise_run(augmented)
  (top, bottom) = (@places[..@states.size], @places[@states.size..])
  held = value.pick(top, bottom).scaled(step).times(Precise.of(b))
  Run { value: value.rounded.pick(top, top), inputs: held.rounded, traces }
}
