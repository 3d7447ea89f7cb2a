// The table that rates give in one step, and how far rounding has put it off.
import ./answer { Block }
import ./block_exponential { BlockExponential }
import ./blocks
import ./matrix { Matrix }
import ./precise { Precise }
import ./problem { Problem }
import ./repair { balanced, off_diagonal }

// The value isn't yet a valid table, and may have overflowed.
pub type RateExponential { pub readonly value: Matrix, parts: List<BlockExponential> }

// Each diagonal entry is taken as minus the sum of the others in its row.
pub fn RateExponential.of(rates: Matrix, step: F64) -> RateExponential fails Problem {
  require rates.is_square()

  labels = blocks.label(rates)
  var value = Matrix.zero(rates.width, rates.width), parts = List<BlockExponential>()
  for first, label in labels {
    if label != first { continue }
    states = blocks.members(labels, label)
    block = rates.select(states)
    part = BlockExponential.of(states, block, order => balanced(block.select(order).scaled(step)))
    value.place(part.states, part.exp())
    parts.push(part)
  }

  RateExponential { value, parts }
}

pub fn RateExponential.blocks(self) -> List<Block> { @parts.map(part => part.block()) }

// The largest error in any block of `chances`, which is the value after it's been made valid.
pub fn RateExponential.error(self, rates: Matrix, step: F64, chances: Matrix) -> F64 {
  errors = @parts.map(part => {
    part.error(chances.select(part.states), inputs: none, order => {
      balanced_precisely(rates.select(part.states).select(order), step)
    })
  })

  errors.max() else 0.0
}

// This adds up each diagonal entry again, since a float loses a slow rate that's beside a fast one.
fn balanced_precisely(rates: Matrix, step: F64) -> Precise {
  moves = Precise.of(off_diagonal(rates)).scaled(step)
  sums = moves.times(Precise.of(Matrix.filled_by(rates.width, rates.width, (_, _) => 1.0)))
  moves.plus(sums.scaled_by((i, j) => if i == j { -1.0 } else { 0.0 }))
}
