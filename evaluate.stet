// Chooses a method for one independent block, and runs it.
import ./answer { Method }
import ./blocks
import ./exponential { exponential }
import ./logarithm { logarithm }
import ./matrix { Matrix }
import ./powers { exact_power, natural_power, rounded_power }
import ./problem { Problem }
import ./rank
import ./round_trip
import ./square_root { square_root }
import ./task { Task }

pub data Outcome { value: Matrix, method: Method, residual: F64? = none }

pub fn evaluate(block: Matrix, task: Task, tolerance: F64) -> Outcome fails Problem {
  order = blocks.triangular_order(block)
  outcome = compute(block.select(order), task, tolerance)
  if not outcome.value.is_finite() { fail :overflow }
  Outcome { ..outcome, value: outcome.value.select(blocks.inverse_order(order)) }
}

fn compute(block: Matrix, task: Task, tolerance: F64) -> Outcome fails Problem {
  match task {
    :exp => exp(block)
    :log => checked_log(block, tolerance)
    :root(order) => checked_root(block, order, tolerance)
    :fractional_power(whole, fraction) => checked_power(block, whole, fraction, tolerance)
    :exact_power(n) => Outcome { value: exact_power(block, n), method: :exact_integers }
    :rounded_power(n) => Outcome { value: rounded_power(block, n), method: :repeated_squaring }
  }
}

fn exp(block: Matrix) -> Outcome fails Problem {
  if block.width == 1 { return scalar(block.at(0, 0).exp()) }
  found = exponential(block)
  Outcome { value: found.value, method: :scaling_and_squaring(found.degree, found.squarings) }
}

fn checked_log(block: Matrix, tolerance: F64) -> Outcome fails Problem {
  outcome = log(block)
  Outcome { ..outcome, residual: round_trip.check(block, exp(outcome.value).value, tolerance) }
}

fn log(block: Matrix) -> Outcome fails Problem {
  if rank.is_singular(block) { fail :singular }
  if block.width == 1 { return scalar(not_negative(block).ln()) }
  found = logarithm(block)
  Outcome { value: found.value, method: :inverse_scaling_and_squaring(found.square_roots) }
}

fn checked_root(block: Matrix, order: u64, tolerance: F64) -> Outcome fails Problem {
  outcome = match order {
    1 => Outcome { value: block, method: :repeated_squaring }
    2 => sqrt(block)
    else => fractional_powers(block, 1.0 / F64(order)).0
  }

  returned = natural_power(outcome.value, order)
  Outcome { ..outcome, residual: round_trip.check(block, returned, tolerance) }
}

// Raising the answer to the opposite power could land on another branch, so it isn't a fair check.
// Instead, the fraction's power times the power that's left up to 1 has to give the block.
fn checked_power(block: Matrix, whole: Int, fraction: F64, tolerance: F64) -> Outcome
    fails Problem {
  whole_power = rounded_power(block, whole)
  (part, rest) = fractional_powers(block, fraction)
  residual = round_trip.check(block, part.value.times(rest), tolerance)
  Outcome { value: whole_power.times(part.value), method: part.method, residual }
}

fn sqrt(block: Matrix) -> Outcome fails Problem {
  if block.width == 1 { return scalar(not_negative(block).sqrt()) }
  reduced = rank.reduce(block)
  found = square_root(reduced.core)
  method = Method.denman_beavers(found.iterations, found.corrections)
  Outcome { value: reduced.expand(found.value), method }
}

// The block to the power of the fraction, and to the power of 1 less the fraction.
fn fractional_powers(block: Matrix, fraction: F64) -> (Outcome, Matrix) fails Problem {
  if block.width == 1 {
    base = not_negative(block)
    return (scalar(base.pow(fraction)), scalar(base.pow(1.0 - fraction)).value)
  }

  reduced = rank.reduce(block)
  found = logarithm(reduced.core)
  part = reduced.expand(exponential(found.value.scaled(fraction)).value)
  rest = reduced.expand(exponential(found.value.scaled(1.0 - fraction)).value)
  (Outcome { value: part, method: :exp_of_log(found.square_roots) }, rest)
}

fn not_negative(single: Matrix) -> F64 fails Problem {
  if single.at(0, 0) < 0.0 { fail :negative_eigenvalue }
  single.at(0, 0)
}

fn scalar(value: F64) -> Outcome {
  Outcome { value: Matrix.filled_by(1, 1, (_, _) => value), method: :scalar }
}
