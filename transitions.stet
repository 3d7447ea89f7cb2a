// Splits transition tables, and converts between them and rates. Row i says where state i goes.
// Every answer is valid, and has no move that was impossible in what it came from.
import ./accuracy
import ./answer { Block, cover }
import ./arguments
import ./blocks { is_independent, is_inseparable }
import ./figures { Decimals, are_near, has_decimals, nearest_figures }
import ./matfun { apply, default_tolerance }
import ./matrix { Matrix }
import ./negative_noise { without_negative_noise }
import ./paths { adds_no_moves, without_new_moves }
import ./powers { precise_power }
import ./problem { Problem }
import ./published
import ./rate_exponential { RateExponential }
import ./repair { Repair, nearest_chances, nearest_rates, negative_entries, off_diagonal }
import ./round_trip

// The chance of going from each state to each, in one step of this length.
pub data Table { chances: Matrix, step: F64 }

// How fast each state goes to each other one, per unit of time. Each row adds up to 0.
pub data Rates { matrix: Matrix }

// A valid table or rates, and how each independent block of states was worked out.
pub data Repaired<Value> {
  value: Value,
  blocks: List<Block>,
  // The largest of the blocks' residuals, or none if the call has no round trip.
  residual: F64?,
  // In order of row and then column.
  repairs: List<Repair>,
}

// Rounding alone puts a root's round trip off by about 1e-16 for each part, which is far less.
const rounding_per_part = 1e-13

// Whether the blocks cover every state, and each is independent of the rest and can't be split.
spec fn are_blocks_of(found: [Block], square: Matrix) -> Bool {
  cover(found, square.width) and every block in found {
    is_independent(block.indexes, square) and is_inseparable(block.indexes, square)
  }
}

// The table for one of this many equal parts of the step. It's the principal root, with each row
// replaced by the nearest valid one. With `decimals`, from 1 to 12, each row is then rounded to the
// nearest figures that add up to 1. The answer fails unless it leads back to within the tolerance.
pub fn Table.split(
  self,
  parts: Int,
  tolerance: F64 = default_tolerance,
  decimals: Int? = none,
) -> Repaired<Table> fails Problem {
  claim if succeeds { repair.is_table(result.value.chances) }
  claim if succeeds { adds_no_moves(result.value.chances, @chances) }
  claim if succeeds { are_blocks_of(result.blocks, published.chances(@chances)) }
  claim if succeeds and decimals is some(count) { has_decimals(result.value.chances, count) }

  // Each residual is that of the caller's own table, and of the answer as it's returned.
  claim if succeeds {
    result.residual is some(worst) and worst <= tolerance and every block in result.blocks {
      block.residual is some(residual)
        and @split_miss(result.value.chances, parts, block.indexes) == residual
        and residual <= worst
    }
  }

  arguments.check(@chances, tolerance, @step)
  if parts < 1 { fail :bad_order }
  step = @step / F64(parts)
  if step == 0.0 { fail :bad_step }
  places = decimals.map(count => Decimals.of(count) else fail Problem.bad_decimals)

  given = published.chances(@chances)
  root = apply(given, :root(parts), before_repair(tolerance, parts))
  unrepaired = without_new_moves(without_negative_noise(root, given, :root(parts)), @chances)
  var chances = nearest_chances(unrepaired)
  if places is some(count) { chances = nearest_figures(chances, count) }
  misses = root.blocks.map(block => @split_miss(chances, parts, block.indexes))
  (checked, residual) = accept_largest_miss(root.blocks, misses, tolerance)
  repairs = negative_entries(unrepaired)
  Repaired { value: Table { chances, step }, blocks: checked, residual, repairs }
}

// Decimals move each chance by less than a unit, and leave the step and the repairs alone.
pub proof fn decimals_only_round(given: Table, parts: Int, tolerance: F64, decimals: Int) {
  claim if given.split(parts, tolerance) returns full
      and given.split(parts, tolerance, decimals) returns short {
    are_near(short.value.chances, full.value.chances, decimals)
      and identical(short.value.step, full.value.step)
      and identical(short.repairs, full.repairs)
  }
}

// The principal logarithm divided by the step, with each row replaced by the nearest valid one.
// That fails unless `to_table` leads back from it to within the tolerance.
pub fn Table.to_rates(self, tolerance: F64 = default_tolerance) -> Repaired<Rates> fails Problem {
  claim if succeeds { repair.are_rates(result.value.matrix) }
  claim if succeeds { adds_no_moves(result.value.matrix, @chances) }
  claim if succeeds { are_blocks_of(result.blocks, published.chances(@chances)) }

  // The answer can be turned back into a table, and each residual is that table's miss.
  claim if succeeds {
    result.value.to_table(@step, tolerance) returns back
      and result.residual is some(worst)
      and worst <= tolerance
      and every block in result.blocks {
        block.residual is some(residual)
          and @miss(back.value, block.indexes) == residual
          and residual <= worst
      }
  }

  arguments.check(@chances, tolerance, @step)
  given = published.chances(@chances)
  log = apply(given, :log, before_repair(tolerance, parts: 1))
  unrepaired = without_new_moves(without_negative_noise(log, given, :log), @chances)
  value = Rates { matrix: nearest_rates(unrepaired, @step) }
  again = value.to_table(@step, tolerance).value
  misses = log.blocks.map(block => @miss(again, block.indexes))
  (checked, residual) = accept_largest_miss(log.blocks, misses, tolerance)
  Repaired { value, blocks: checked, residual, repairs: negative_entries(off_diagonal(unrepaired)) }
}

// The exponential of the rates times the step. It fails if rounding puts a block off by more than
// 1e-6, and by more than the tolerance.
pub fn Rates.to_table(self, step: F64, tolerance: F64 = default_tolerance) -> Repaired<Table>
    fails Problem {
  claim if succeeds { repair.is_table(result.value.chances) }
  claim if succeeds { adds_no_moves(result.value.chances, @matrix) }

  // The error that's estimated is that of the table that's returned.
  claim if succeeds {
    RateExponential.of(@matrix, step) returns estimated
      and accuracy.is_allowed(estimated.error(@matrix, step, result.value.chances), tolerance)
  }

  arguments.check(@matrix, tolerance, step)
  published.check_rates(@matrix)
  found = RateExponential.of(@matrix, step)
  chances = nearest_chances(without_new_moves(found.value, @matrix))
  accuracy.accept(found.error(@matrix, step, chances), tolerance)
  Repaired { value: Table { chances, step }, blocks: found.blocks(), residual: none, repairs: [] }
}

// How far from this table these states land, after this many steps of `part`.
fn Table.split_miss(self, part: Matrix, parts: Int, states: [Int]) -> F64 {
  precise_power(part.select(states), u64(parts)).relative_error(@chances.select(states))
}

// How far the other table is from this one, in these states.
fn Table.miss(self, other: Table, states: [Int]) -> F64 {
  other.chances.select(states).relative_error(@chances.select(states))
}

// The tolerance for a root or a logarithm as it's found. If that failed for its rounding alone, the
// caller would be told the wrong residual to choose a tolerance by.
fn before_repair(tolerance: F64, parts: Int) -> F64 {
  max(tolerance, max(default_tolerance, rounding_per_part * F64(parts)))
}

// Makes each block's miss its residual, and returns the blocks with the largest of those. A failure
// has the largest too, since that's the tolerance that the caller would need.
fn accept_largest_miss(found: [Block], misses: [F64], tolerance: F64) -> (List<Block>, F64)
    fails Problem {
  require misses.size == found.size
  claim if succeeds {
    result.1 <= tolerance and result.0.size == found.size and every k in 0..found.size {
      result.0[k].indexes == found[k].indexes
        and result.0[k].residual is some(residual)
        and misses[k] == residual
        and residual <= result.1
    }
  }

  var worst = 0.0
  for miss in misses { worst = max(worst, miss) }
  checked = List.filled_by(found.size, k => Block { ..found[k], residual: misses[k] })
  (checked, round_trip.accept(worst, tolerance))
}
