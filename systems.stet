// Converts linear systems between continuous and stepped time. The input is taken to be held
// constant through each step. An output y = C x + D u is the same in both forms.
import ./accuracy
import ./answer { Answer, Block, cover }
import ./arguments
import ./block_exponential { held_input }
import ./blocks { is_independent, is_inseparable, separates }
import ./flow { Flow }
import ./lu
import ./matfun { apply, default_tolerance }
import ./matrix { Matrix, is_zero_or_nan }
import ./problem { Problem }
import ./round_trip

// dx/dt = a x + b u. The matrix b has a row for each state, and a column for each input.
pub data Continuous { a: Matrix, b: Matrix }

// x' = a x + b u, where x' is the state one step later.
pub data Stepped { a: Matrix, b: Matrix, step: F64 }

// A converted system, and how each independent block of its states was worked out.
pub data Conversion<System> { system: System, blocks: List<Block>, residual: F64? }

// Whether the new system has the old one's shape, and can be cut wherever that can. An input that
// didn't drive one of the parts still doesn't.
spec fn keeps_parts(a: Matrix, b: Matrix, new_a: Matrix, new_b: Matrix) -> Bool {
  new_a.is_square()
    and new_a.width == a.width
    and new_b.height() == b.height()
    and new_b.width == b.width
    and every side: List<Bool> {
      if separates(side, a) {
        separates(side, new_a) and every input in 0..b.width {
          if misses(b, input, side) { misses(new_b, input, side) }
        }
      }
    }
}

// Whether this input drives none of the states that `side` marks as true.
spec fn misses(b: Matrix, input: Int, side: [Bool]) -> Bool {
  every i in 0..side.size {
    b.has_entry(i, input) and (not side[i] or b.rows[i][input] == 0.0)
  }
}

// Fails if rounding puts a block's a, or one input's column of its b, off by more than 1e-6 and by
// more than the tolerance.
pub fn Continuous.to_stepped(
  self,
  step: F64,
  tolerance: F64 = default_tolerance,
) -> Conversion<Stepped> fails Problem {
  claim if succeeds {
    result.system.a.is_finite() and result.system.b.is_finite() and result.system.step == step
  }

  claim if succeeds { keeps_parts(@a, @b, result.system.a, result.system.b) }
  claim if succeeds { tolerance.is_finite() and tolerance >= 0.0 }

  // The error that's estimated is that of the a and the b that are returned.
  claim if succeeds {
    Flow.of(@a.scaled(step)) returns estimated
      and identical(estimated.exp, result.system.a)
      and accuracy.is_allowed(estimated.error(@a, @b, step, result.system.b), tolerance)
  }

  arguments.check(@a, tolerance, step, inputs: @b)
  scaled = over_step(@a, step)
  found = Flow.of(scaled)
  held = held_input(found.mean, step, @b)
  accuracy.accept(found.error(@a, @b, step, held), tolerance)
  system = Stepped { a: finite(found.exp), b: finite(held), step }
  proof to_stepped_keeps_parts(@a, @b, scaled, found.exp, found.mean, system.b)
  Conversion { system, blocks: found.blocks(), residual: none }
}

// A block's residual is the larger of its logarithm's, and that of stepping the new system again.
pub fn Stepped.to_continuous(self, tolerance: F64 = default_tolerance) -> Conversion<Continuous>
    fails Problem {
  claim if succeeds { result.system.a.is_finite() and result.system.b.is_finite() }
  claim if succeeds { keeps_parts(@a, @b, result.system.a, result.system.b) }
  claim if succeeds {
    cover(result.blocks, @a.width)
      and every block in result.blocks { is_independent(block.indexes, @a) }
  }

  // Stepping the answer again leads back to this system, in every block.
  claim if succeeds {
    result.system.to_stepped(@step, tolerance) returns again
      and result.residual is some(worst)
      and worst <= tolerance
      and every block in result.blocks {
        block.residual is some(residual) and @miss(again.system, block.indexes) <= residual <= worst
      }
  }

  // So does each input by itself, however large the others are.
  claim if succeeds {
    result.system.to_stepped(@step, tolerance) returns again and every block in result.blocks {
      block.residual is some(residual) and every input in 0..@b.width {
        @input_miss(again.system, block.indexes, input) <= residual
      }
    }
  }

  arguments.check(@a, tolerance, @step, inputs: @b)
  log = apply(@a, :log, tolerance)
  a = per_step(log.value, @step)
  found = Flow.of(over_step(a, @step))
  solved = solve_by_blocks(found.mean, @b, log.blocks)
  b = per_step(solved, @step)
  proof to_continuous_keeps_parts(@a, @b, log, solved, a, b)

  held = held_input(found.mean, @step, b)
  again = Stepped { a: finite(found.exp), b: finite(held), step: @step }
  (checked, worst) = @accept_each_miss(again, log.blocks, tolerance)
  accuracy.accept(found.error(a, b, @step, held), tolerance)

  // That's what `to_stepped` would give, without finding the exponential a second time.
  prove Continuous { a, b }.to_stepped(@step, tolerance) returns conversion
    and identical(conversion.system, again)
  Conversion { system: Continuous { a, b }, blocks: checked, residual: worst }
}

// Adds each block's miss to its residual, and returns the blocks with the largest of those. A
// failure has the residual of the first block that misses the tolerance.
fn Stepped.accept_each_miss(
  self,
  again: Stepped,
  found: [Block],
  tolerance: F64,
) -> (List<Block>, F64) fails Problem {
  claim if succeeds { have_same_indexes(result.0, found) }
  claim if succeeds and tolerance >= 0.0 { result.1 <= tolerance }
  claim if succeeds {
    every block in result.0 {
      block.residual is some(residual) and @miss(again, block.indexes) <= residual <= result.1
    }
  }

  claim if succeeds {
    every block in result.0 {
      block.residual is some(residual)
        and every input in 0..@b.width { @input_miss(again, block.indexes, input) <= residual }
    }
  }

  var checked = List<Block>(), worst = 0.0
  for block in found {
    invariant worst >= 0.0 and (worst == 0.0 or worst <= tolerance)

    of_log = block.residual else panic("a logarithm has one")
    residual = round_trip.accept(max(of_log, @miss(again, block.indexes)), tolerance)
    checked.push(Block { ..block, residual })
    worst = max(worst, residual)
  }

  (checked, worst)
}

spec fn have_same_indexes(these: [Block], those: [Block]) -> Bool {
  these.size == those.size and every k in 0..these.size { these[k].indexes == those[k].indexes }
}

// How far the other system is from this one, in these states. Each input has a scale of its own, as
// a does, since they can all be in different units.
fn Stepped.miss(self, other: Stepped, states: [Int]) -> F64 {
  claim result.is_nan() or other.a.select(states).relative_error(@a.select(states)) <= result
  claim result.is_nan()
    or every input in 0..@b.width { @input_miss(other, states, input) <= result }

  var worst = other.a.select(states).relative_error(@a.select(states))
  for input in 0..@b.width { worst = max(worst, @input_miss(other, states, input)) }
  worst
}

// How far the other system is from this one, in what one input does to these states.
fn Stepped.input_miss(self, other: Stepped, states: [Int], input: Int) -> F64 {
  other.b.select_column(states, input).relative_error(@b.select_column(states, input))
}

// Returns the X for which mean * X is `right`.
fn solve_by_blocks(mean: Matrix, right: Matrix, found: [Block]) -> Matrix fails Problem {
  claim if succeeds {
    result.height() == right.height() and result.width == right.width
  }

  claim if succeeds {
    every input in 0..right.width { is_left_empty(result.rows, right, input, found) }
  }

  var rows = copy right.rows
  for block in found {
    // The mean is only singular at eigenvalues that a principal logarithm can't have.
    factors = lu.factor(mean.select(block.indexes)) else fail :singular
    solution = factors.solve(right.select_rows(block.indexes))
    for k, state in block.indexes { rows[state] = solution.rows[k] }
  }

  Matrix.of_width(right.width, rows)
}

// Whether a state only has this input if it had it before, or another state in its block did.
spec fn is_left_empty(rows: [List<F64>], before: Matrix, input: Int, found: [Block]) -> Bool {
  every i in 0..rows.size {
    before.has_entry(i, input)
      and input < rows[i].size
      and (is_zero_or_nan(rows[i][input]) or before.rows[i][input] != 0.0 or any block in found {
        block.indexes.has(i)
          and any k in block.indexes { before.has_entry(k, input) and before.rows[k][input] != 0.0 }
      })
  }
}

// From continuous to stepped time. The exp and the mean can be cut wherever a can. The stepped b is
// a multiple of mean * b, so it has no terms for an input in a part that the input doesn't drive.
proof fn to_stepped_keeps_parts(
  a: Matrix,
  b: Matrix,
  scaled: Matrix,
  exp: Matrix,
  mean: Matrix,
  held: Matrix,
) {
  require a.is_square(), b.height() == a.width, keeps_every_zero(a, scaled)
  require exp.is_square(), exp.width == a.width, mean.is_square(), mean.width == a.width
  require every side: List<Bool> {
    if separates(side, scaled) { separates(side, exp) and separates(side, mean) }
  }

  require held.is_finite(), held.is_zero_without_terms(mean, b)
  claim keeps_parts(a, b, exp, held)
}

// From stepped to continuous time. The logarithm can be cut wherever a can. The continuous b is
// solved a block at a time, and no cut goes through a block, so no input spreads across one.
proof fn to_continuous_keeps_parts(
  a: Matrix,
  b: Matrix,
  log: Answer,
  solved: Matrix,
  new_a: Matrix,
  new_b: Matrix,
) {
  require a.is_square(), b.height() == a.width, log.value.is_square(), log.value.width == a.width
  require every side: List<Bool> {
    if separates(side, a) { separates(side, log.value) }
  }

  require every block in log.blocks { is_inseparable(block.indexes, a) }
  require solved.height() == b.height(), solved.width == b.width
  require every input in 0..b.width { is_left_empty(solved.rows, b, input, log.blocks) }
  require keeps_every_zero(log.value, new_a), keeps_every_zero(solved, new_b)
  claim keeps_parts(a, b, new_a, new_b)
}

fn over_step(matrix: Matrix, step: F64) -> Matrix fails Problem {
  claim if succeeds { keeps_every_zero(matrix, result) }

  finite(matrix.scaled(step))
}

fn per_step(matrix: Matrix, step: F64) -> Matrix fails Problem {
  claim if succeeds { result.is_finite() and keeps_every_zero(matrix, result) }

  finite(Matrix.filled_by(matrix.height(), matrix.width, (i, j) => matrix.at(i, j) / step))
}

// Whether there's a zero wherever there was a zero or a NaN, on the diagonal too.
spec fn keeps_every_zero(before: Matrix, after: Matrix) -> Bool {
  after.height() == before.height()
    and after.width == before.width
    and every i in 0..before.height() {
      every j in 0..before.width {
        if is_zero_or_nan(before.rows[i][j]) { after.rows[i][j] == 0.0 }
      }
    }
}

fn finite(take matrix: Matrix) -> Matrix fails Problem {
  if not matrix.is_finite() { fail :overflow }
  matrix
}
