// Chooses a method for one independent block, and runs it.
import ./answer { Method }
import ./blocks
import ./exponential { exponential }
import ./matrix { Matrix }
import ./powers { exact_power, rounded_power }
import ./problem { Problem }
import ./task { Task }

pub data Outcome { value: Matrix, method: Method }

pub fn evaluate(block: Matrix, task: Task) -> Outcome fails Problem {
  order = blocks.triangular_order(block)
  outcome = compute(block.select(order), task)
  if not outcome.value.is_finite() { fail :overflow }
  Outcome { ..outcome, value: outcome.value.select(blocks.inverse_order(order)) }
}

fn compute(block: Matrix, task: Task) -> Outcome fails Problem {
  match task {
    :exp => exp(block)
    :exact_power(n) => Outcome { value: exact_power(block, n), method: :exact_integers }
    :rounded_power(n) => Outcome { value: rounded_power(block, n), method: :repeated_squaring }
  }
}

fn exp(block: Matrix) -> Outcome fails Problem {
  if block.width == 1 { return scalar(block.at(0, 0).exp()) }
  found = exponential(block)
  Outcome { value: found.value, method: :scaling_and_squaring(found.degree, found.squarings) }
}

fn scalar(value: F64) -> Outcome {
  Outcome { value: Matrix.filled_by(1, 1, (_, _) => value), method: :scalar }
}
