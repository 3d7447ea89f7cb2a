// The table that rates give in one step, and how far rounding has put it off.
import ./accuracy { Run }
import ./answer { Block }
import ./blocks
import ./exponential { Exponential }
import ./matrix { Matrix }
import ./precise { Precise }
import ./problem { Problem }
import ./repair { balanced, off_diagonal }

// The value isn't yet a valid table, and may have overflowed.
pub type RateExponential { pub readonly value: Matrix, parts: List<Part> }

// An independent block, with its states in triangular order and its rates times the step.
type Part { states: List<Int>, scaled: Matrix, attempt: Exponential }

// Each diagonal entry is taken as minus the sum of the others in its row.
pub fn RateExponential.of(rates: Matrix, step: F64) -> RateExponential fails Problem {
  require rates.is_square()

  labels = blocks.label(rates)
  var value = Matrix.zero(rates.width, rates.width), parts = List<Part>()
  for first, label in labels {
    if label != first { continue }
    members = blocks.members(labels, label)
    states = blocks.triangular_order(rates.select(members)).map(k => members[k])
    scaled = balanced(rates.select(states).scaled(step))
    attempt = Exponential(scaled)
    value.place(states, attempt.run.value)
    parts.push(Part { states, scaled, attempt })
  }

  RateExponential { value, parts }
}

pub fn RateExponential.blocks(self) -> List<Block> {
  @parts.map(part => Block {
    indexes: part.states.sorted(),
    method: if part.states.size == 1 { :scalar } else { part.attempt.method() },
    residual: none,
  })
}

// The largest error in any block of `chances`, which is the value after it's been made valid.
pub fn RateExponential.error(self, rates: Matrix, step: F64, chances: Matrix) -> F64 {
  errors = @parts.map(part => {
    found = Run { value: chances.select(part.states), traces: part.attempt.run.traces }
    found.error(part.attempt.nudged_run(part.scaled), () => part.precise_run(rates, step))
  })

  errors.max() else 0.0
}

// This adds up each diagonal entry again, since a float loses a slow rate that's beside a fast one.
fn Part.precise_run(self, rates: Matrix, step: F64) -> Run {
  size = @states.size
  moves = Precise.of(off_diagonal(rates.select(@states))).scaled(step)
  sums = moves.times(Precise.of(Matrix.filled_by(size, size, (_, _) => 1.0)))
  diagonal = sums.scaled_by((i, j) => if i == j { -1.0 } else { 0.0 })
  (value, traces) = @attempt.precise_run(moves.plus(diagonal))
  Run { value: value.rounded, traces }
}
