// Chooses a method for one independent block, and runs it.
import ./accuracy
import ./answer { Method }
import ./block_exponential { BlockExponential }
import ./blocks { Grouping }
import ./covariance { counts_as_singular }
import ./exact_blocks { is_exact_power, is_small_power }
import ./exponential { exponential }
import ./fractional_powers { find_power, not_negative, powers_of }
import ./logarithm { logarithm }
import ./matrix { Matrix }
import ./powers { exact_power, natural_power, rounded_power }
import ./precise { Precise }
import ./problem { Problem }
import ./reduction { reduce }
import ./round_trip
import ./routes { Route, try_logarithm, try_power }
import ./square_root { square_root }
import ./task { Task }

pub data Outcome {
  value: Matrix,
  method: Method,
  residual: F64? = none,
  // An estimate of the error that no round trip would show.
  error: F64 = 0.0,
}

pub fn evaluate(block: Matrix, task: Task, tolerance: F64) -> Outcome fails Problem {
  require block.is_square()
  claim if succeeds { result.value.is_finite() }
  claim if succeeds {
    result.value.is_square() and result.value.width == block.width
  }

  claim if succeeds { has_passed(result.residual, task, tolerance) }
  claim if succeeds {
    is_residual(result.residual, task, block, result.value, tolerance)
  }

  claim if succeeds { is_unruined(task, block, result.value, tolerance) }
  claim if is_exp_of_single_zero(block, task) { succeeds and result.value.at(0, 0) == 1.0 }
  claim if task is :exact_power(n) and block.is_finite() {
    if succeeds {
      is_exact_power(result.value, block, n)
    } else {
      fails :overflow and not is_small_power(block, n)
    }
  }

  outcome = match task {
    :exp => exp(block)
    :log => try_logarithm(block, grouping => checked_log(block, tolerance, grouping))
    :root(order) =>
      try_power(block, 1.0 / F64(order), route => checked_root(block, order, tolerance, route))
    :fractional_power(whole, fraction) => try_power(block, F64(whole) + fraction, route => {
      checked_power(block, whole, fraction, tolerance, route)
    })
    :exact_power(n) => Outcome { value: exact_power(block, n), method: :exact_integers }
    :rounded_power(n) => whole_power(block, n)
  }

  accuracy.accept(outcome.error, tolerance)
  if not outcome.value.is_finite() { fail :overflow }
  outcome
}

pub spec fn is_exp_of_single_zero(block: Matrix, task: Task) -> Bool {
  task is :exp and block.rows.size == 1 and block.width == 1 and block.is_zero()
}

pub spec fn has_passed(residual: F64?, task: Task, tolerance: F64) -> Bool {
  if residual is some(size) {
    task.has_round_trip() and size <= tolerance
  } else {
    not task.has_round_trip()
  }
}

// Whether this is how far from the block you land, if you undo the task on `value`.
pub spec fn is_residual(
  residual: F64?,
  task: Task,
  block: Matrix,
  value: Matrix,
  tolerance: F64,
) -> Bool {
  opaque

  match task {
    :log => log_residual(block, value) returns missed and residual == missed
    :root(order) => residual == root_residual(block, value, order)
    :fractional_power(whole, fraction) => {
      any route: Route {
        route.is_for(block, F64(whole) + fraction)
          and find_power(block, whole, fraction, tolerance, route) returns found
          and residual == found.residual(block, value)
      }
    }
    :exp | :exact_power(_) | :rounded_power(_) => residual is none
  }
}

// Whether `value` is the answer whose error was estimated, and that error is within the limit.
pub spec fn is_unruined(task: Task, block: Matrix, value: Matrix, tolerance: F64) -> Bool {
  opaque

  match task {
    :exp => exp(block) returns found and found.vouches_for(value, tolerance)
    :rounded_power(n) => whole_power(block, n) returns found and found.vouches_for(value, tolerance)
    :log | :root(_) | :fractional_power(_, _) | :exact_power(_) => true
  }
}

spec fn Outcome.vouches_for(self, value: Matrix, tolerance: F64) -> Bool {
  identical(@value, value) and accuracy.is_allowed(@error, tolerance)
}

// Runs a method with the block in triangular order, and puts its answer back in the block's own.
// A round trip belongs outside this, so that it's made from the matrix that the caller gets.
inline fn in_triangular_order(block: Matrix, method: fn(Matrix) -> Outcome fails Problem) -> Outcome
    fails Problem {
  order = blocks.triangular_order(block)
  outcome = method(block.select(order))
  Outcome { ..outcome, value: outcome.value.select(blocks.inverse_order(order)) }
}

fn exp(block: Matrix) -> Outcome fails Problem {
  if block.width == 1 {
    // Zero is spelled out, so that its exact answer doesn't rest on the library's `exp`.
    return scalar(if block.at(0, 0) == 0.0 { 1.0 } else { block.at(0, 0).exp() })
  }

  states = List.filled_by(block.width, i => i)
  found = BlockExponential.of(states, block, order => block.select(order))
  value = found.exp()
  error = found.error(value, inputs: none, order => Precise.of(block.select(order)))
  Outcome { value, method: found.method(), error }
}

fn whole_power(block: Matrix, exponent: Int) -> Outcome fails Problem {
  in_triangular_order(block, ordered => {
    found = rounded_power(ordered, exponent)
    Outcome { value: found.value, method: :repeated_squaring, error: found.error }
  })
}

fn checked_log(block: Matrix, tolerance: F64, grouping: Grouping) -> Outcome fails Problem {
  claim if succeeds {
    result.value.is_square() and result.value.width == block.width
  }

  claim if succeeds { result.residual is some(residual) and residual <= tolerance }
  claim if succeeds { result.residual == log_residual(block, result.value) }

  outcome = in_triangular_order(block, ordered => log(ordered, tolerance, grouping))
  Outcome { ..outcome, residual: round_trip.accept(log_residual(block, outcome.value), tolerance) }
}

// This is the answer that `exp` gives, without the cost of estimating its error.
fn log_residual(block: Matrix, value: Matrix) -> F64 fails Problem {
  if value.width == 1 { return exp(value).value.relative_error(block) }
  order = blocks.triangular_order(value)
  exponential(value.select(order)).relative_error(block.select(order))
}

fn log(block: Matrix, tolerance: F64, grouping: Grouping) -> Outcome fails Problem {
  if counts_as_singular(block) { fail :singular }
  if block.width == 1 { return scalar(not_negative(block).ln()) }
  found = logarithm(block, tolerance, grouping)
  Outcome { value: found.value, method: :inverse_scaling_and_squaring(found.square_roots) }
}

fn checked_root(block: Matrix, order: u64, tolerance: F64, route: Route) -> Outcome fails Problem {
  claim if succeeds {
    result.value.is_square() and result.value.width == block.width
  }

  claim if succeeds { result.residual is some(residual) and residual <= tolerance }
  claim if succeeds { result.residual == root_residual(block, result.value, order) }

  outcome = in_triangular_order(block, ordered => root(ordered, order, tolerance, route))
  residual = round_trip.accept(root_residual(block, outcome.value, order), tolerance)
  Outcome { ..outcome, residual }
}

fn root_residual(block: Matrix, value: Matrix, order: u64) -> F64 {
  if block.largest_entry() < 1e300 { return natural_power(value, order).relative_error(block) }

  // Near the largest float, the last product could overflow partway through a sum.
  shrink = 1.0.ldexp(-32)
  natural_power(value, order - 1).times(value.scaled(shrink)).relative_error(block.scaled(shrink))
}

fn root(block: Matrix, order: u64, tolerance: F64, route: Route) -> Outcome fails Problem {
  if order == 1 { return Outcome { value: block, method: :repeated_squaring } }
  if order == 2 and route is :iteration(grouping) { return sqrt(block, grouping) }
  if order == 2 and route is :slowed(stand_in) { return sqrt(stand_in, :by_groups) }
  (powers, method) = powers_of(block, [1.0 / F64(order)], tolerance, route)
  Outcome { value: powers[0], method }
}

fn checked_power(block: Matrix, whole: Int, fraction: F64, tolerance: F64, route: Route) -> Outcome
    fails Problem {
  claim if succeeds {
    result.value.is_square() and result.value.width == block.width
  }

  claim if succeeds { result.residual is some(residual) and residual <= tolerance }
  claim if succeeds and route.is_for(block, F64(whole) + fraction) {
    is_residual(result.residual, :fractional_power(whole, fraction), block, result.value, tolerance)
  }

  found = find_power(block, whole, fraction, tolerance, route)
  if not found.value.is_finite() { fail :overflow }
  residual = round_trip.accept(found.residual(block, found.value), tolerance)
  Outcome { value: found.value, method: found.method, residual, error: found.whole_error }
}

fn sqrt(block: Matrix, grouping: Grouping) -> Outcome fails Problem {
  if block.width == 1 { return scalar(not_negative(block).sqrt()) }
  reduced = reduce(block, grouping)
  var found = square_root(reduced.core, grouping)
  reduced.expand(edit found.value)
  method = Method.denman_beavers(found.iterations, found.corrections)
  Outcome { value: found.value, method }
}

fn scalar(value: F64) -> Outcome {
  Outcome { value: Matrix.filled_by(1, 1, (_, _) => value), method: :scalar }
}
