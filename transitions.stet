// Splits transition tables, and converts between them and rates. Row i says where state i goes.
// Every answer is valid, and has no move that was impossible in what it came from.
import ./accuracy
import ./answer { Block }
import ./matfun { apply, default_tolerance }
import ./matrix { Matrix }
import ./paths { without_new_moves }
import ./powers { precise_power }
import ./problem { Problem }
import ./published
import ./rate_exponential { RateExponential }
import ./repair { Repair, nearest_chances, nearest_rates, negative_entries, off_diagonal }
import ./round_trip

// The chance of going from each state to each, in one step of this length.
pub data Table { chances: Matrix, step: F64 }

// How fast each state goes to each other one, per unit of time. Each row adds up to 0.
pub data Rates { matrix: Matrix }

// A valid table or rates, and how each independent block of states was worked out.
pub data Repaired<Value> {
  value: Value,
  blocks: List<Block>,
  // The largest of the blocks' residuals, or none if the call has no round trip.
  residual: F64?,
  // In order of row and then column.
  repairs: List<Repair>,
}

// Rounding alone puts a root's round trip off by about 1e-16 for each part, which is far less.
const rounding_per_part = 1e-13

// The table for one of this many equal parts of the step. It's the principal root, with each row
// replaced by the nearest valid one. That fails unless it leads back to within the tolerance.
pub fn Table.split(self, parts: Int, tolerance: F64 = default_tolerance) -> Repaired<Table>
    fails Problem {
  check_arguments(@chances, @step, tolerance)
  if parts < 1 { fail :bad_order }
  step = @step / F64(parts)
  if step == 0.0 { fail :bad_step }

  root = apply(published.chances(@chances), :root(parts), before_repair(tolerance, parts))
  unrepaired = without_new_moves(root.value, @chances)
  chances = nearest_chances(unrepaired)
  misses = root.blocks.map(block => @split_miss(chances, parts, block.indexes))
  (checked, residual) = check_blocks(root.blocks, misses, tolerance)
  repairs = negative_entries(unrepaired)
  Repaired { value: Table { chances, step }, blocks: checked, residual, repairs }
}

// The principal logarithm divided by the step, with each row replaced by the nearest valid one.
// That fails unless `to_table` leads back from it to within the tolerance.
pub fn Table.to_rates(self, tolerance: F64 = default_tolerance) -> Repaired<Rates> fails Problem {
  check_arguments(@chances, @step, tolerance)
  log = apply(published.chances(@chances), :log, before_repair(tolerance, parts: 1))
  unrepaired = without_new_moves(log.value, @chances)
  value = Rates { matrix: nearest_rates(unrepaired, @step) }
  again = value.to_table(@step, tolerance).value
  misses = log.blocks.map(block => @miss(again, block.indexes))
  (checked, residual) = check_blocks(log.blocks, misses, tolerance)
  Repaired { value, blocks: checked, residual, repairs: negative_entries(off_diagonal(unrepaired)) }
}

// The exponential of the rates times the step. It fails if rounding puts a block off by more than
// 1e-6, and by more than the tolerance.
pub fn Rates.to_table(self, step: F64, tolerance: F64 = default_tolerance) -> Repaired<Table>
    fails Problem {
  check_arguments(@matrix, step, tolerance)
  published.check_rates(@matrix)
  found = RateExponential.of(@matrix, step)
  chances = nearest_chances(without_new_moves(found.value, @matrix))
  accuracy.accept(found.error(@matrix, step, chances), tolerance)
  Repaired { value: Table { chances, step }, blocks: found.blocks(), residual: none, repairs: [] }
}

// How far from this table these states land, after this many steps of `part`.
fn Table.split_miss(self, part: Matrix, parts: Int, states: [Int]) -> F64 {
  precise_power(part.select(states), u64(parts)).relative_error(@chances.select(states))
}

// How far the other table is from this one, in these states.
fn Table.miss(self, other: Table, states: [Int]) -> F64 {
  other.chances.select(states).relative_error(@chances.select(states))
}

// The tolerance for a root or a logarithm as it's found. If that failed for its rounding alone, the
// caller would be told the wrong residual to choose a tolerance by.
fn before_repair(tolerance: F64, parts: Int) -> F64 {
  max(tolerance, max(default_tolerance, rounding_per_part * F64(parts)))
}

// Makes each block's miss its residual, and returns the blocks with the largest of those. A failure
// has the largest too, since that's the tolerance that the caller would need.
fn check_blocks(found: [Block], misses: [F64], tolerance: F64) -> (List<Block>, F64) fails Problem {
  var worst = 0.0
  for miss in misses { worst = max(worst, miss) }
  checked = List.filled_by(found.size, k => Block { ..found[k], residual: misses[k] })
  (checked, round_trip.accept(worst, tolerance))
}

fn check_arguments(square: Matrix, step: F64, tolerance: F64) fails Problem {
  if not square.is_square() { fail :not_square }
  if not square.is_finite() { fail :not_finite }
  if not (step.is_finite() and step > 0.0) { fail :bad_step }
  if not (tolerance.is_finite() and tolerance >= 0.0) { fail :bad_tolerance }
}
