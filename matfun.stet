// Functions of square matrices: exponentials, roots, logarithms and powers.

pub module

import ./answer
import ./arguments
import ./blocks
import ./evaluate { evaluate, has_passed, is_residual, is_unruined }
import ./exact
import ./exact_blocks { has_only_integers, is_exact_power, is_small_power, whole_exponent }
import ./integers
import ./matrix
import ./problem
import ./repair
import ./systems
import ./task { Task }
import ./transitions

pub type Answer = answer.Answer
pub type Block = answer.Block
pub type Continuous = systems.Continuous
pub type Conversion<System> = systems.Conversion<System>
pub type Function = answer.Function
pub type Matrix = matrix.Matrix
pub type Method = answer.Method
pub type Problem = problem.Problem
pub type Rates = transitions.Rates
pub type Repair = repair.Repair
pub type Repaired<Value> = transitions.Repaired<Value>
pub type Stepped = systems.Stepped
pub type Table = transitions.Table

pub const default_tolerance = 1e-10

// Works out a function of a square matrix, one independent block at a time. A root or a logarithm
// fails unless each block's round-trip residual is within the tolerance. An exponential or a
// rounded power fails if rounding puts a block off by more than 1e-6, and by more than the
// tolerance.
pub fn apply(square: Matrix, function: Function, tolerance: F64 = default_tolerance) -> Answer
    fails Problem {
  // However the matrix can be cut into two independent parts, the answer can be cut the same way.
  claim if succeeds {
    every side: List<Bool> {
      if blocks.separates(side, square) { blocks.separates(side, result.value) }
    }
  }

  // The blocks that are reported account for all of the matrix, and all of the answer.
  claim if succeeds {
    answer.cover(result.blocks, square.width) and every block in result.blocks {
      blocks.is_independent(block.indexes, square)
        and blocks.is_independent(block.indexes, result.value)
    }
  }

  // They're as small as they can be, since no cut goes through one.
  claim if succeeds {
    every block in result.blocks { blocks.is_inseparable(block.indexes, square) }
  }

  claim if function is :exp and square.is_square() and square.is_zero() {
    if succeeds {
      result.value.is_identity()
    } else {
      fails :bad_tolerance and not (tolerance.is_finite() and tolerance >= 0.0)
    }
  }

  claim if succeeds { result.value.is_finite() }
  claim if succeeds { tolerance.is_finite() and tolerance >= 0.0 }
  claim if succeeds {
    result.value.is_square() and result.value.width == square.width
  }

  claim if succeeds and function.is_root_or_log() {
    result.residual is some(worst)
      and worst <= tolerance
      and every block in result.blocks { block.residual is some(residual) and residual <= worst }
  }

  // Each residual is that of the caller's own matrix, and of the answer as it's returned.
  claim if succeeds {
    Task.of(function, square) returns asked and every block in result.blocks {
      is_residual(
        block.residual,
        asked,
        square.select(block.indexes),
        result.value.select(block.indexes),
        tolerance,
      )
    }
  }

  // No block of an exponential or a rounded whole power gets past the estimate of its error.
  claim if succeeds {
    Task.of(function, square) returns asked and every block in result.blocks {
      is_unruined(
        asked,
        square.select(block.indexes),
        result.value.select(block.indexes),
        tolerance,
      )
    }
  }

  // A whole power of an integer matrix is exact, and only overflows if its numbers are large.
  claim if function is :power(exponent)
      and whole_exponent(exponent) is some(n)
      and square.is_square()
      and square.is_finite()
      and has_only_integers(square)
      and tolerance.is_finite()
      and tolerance >= 0.0 {
    if succeeds {
      is_exact_power(result.value, square, n)
    } else {
      fails :overflow and not is_small_power(square, n)
    }
  }

  arguments.check(square, tolerance)
  task = Task.of(function, square)

  labels = blocks.label(square)
  var value = Matrix.zero(square.width, square.width), found = List<Block>()
  for first, label in labels {
    invariant every block in found { has_passed(block.residual, task, tolerance) }
    invariant every block in found {
      block.indexes.size > 0
        and block.indexes[0] < first
        and blocks.are_members(block.indexes, labels, block.indexes[0])
    }

    // Placing a block disturbs none that came before it, so their residuals stay true.
    invariant every block in found {
      is_residual(
        block.residual,
        task,
        square.select(block.indexes),
        value.select(block.indexes),
        tolerance,
      )
    }

    invariant if task is :exact_power(n) {
      every block in found {
        is_exact_power(value.select(block.indexes), square.select(block.indexes), n)
      }
    }

    invariant if task is :exp and square.is_zero() {
      every i in 0..first { value.rows[i][i] == 1.0 }
    }

    invariant every i in 0..square.width {
      every j in 0..square.width {
        value.rows[i][j].is_finite() and (labels[i] == labels[j] or value.rows[i][j] == 0.0)
      }
    }

    if label != first { continue }
    indexes = blocks.members(labels, label)
    prove indexes.has(first) and indexes[0] == first
    proof {
      if task is :exact_power(n) and is_small_power(square, n) {
        exact_blocks.block_is_small(square, n, indexes)
      }
    }

    prove square.select(indexes).is_finite()
    outcome = evaluate(square.select(indexes), task, tolerance)
    spec before = value
    value.place(indexes, outcome.value)
    proof matrix.placed_is_selected(value, indexes, outcome.value)
    prove every block in found {
      identical(value.select(block.indexes), before.select(block.indexes))
    } by {
      matrix.others_are_kept(value, before, indexes, outcome.value, block.indexes)
    }

    found.push(Block { indexes, method: outcome.method, residual: outcome.residual })
  }

  prove answer.cover(found, square.width) and every block in found {
    blocks.is_independent(block.indexes, square) and blocks.is_independent(block.indexes, value)
  }

  proof {
    if task is :exact_power(n) { exact_blocks.blocks_are_exact(value, square, n, found) }
  }

  worst = found.filter_map(block => block.residual).max() else 0.0
  Answer { value, blocks: found, residual: if task.has_round_trip() { worst } else { none } }
}

// Raises a matrix of Ints to a power of 0 or more. The answer is exact, or else the call fails with
// `:overflow`, which it only does if that power or a lower one doesn't fit.
pub fn integer_power(rows: [List<Int>], exponent: Int) -> List<List<Int>> fails Problem {
  claim if succeeds { exact.is_power(result, rows, exponent) }
  claim if exact.is_square(rows, rows.size) and exponent >= 0 {
    succeeds or (fails :overflow and not exact.powers_fit(rows, exponent))
  }

  if not integers.is_square(rows) { fail :not_square }
  if exponent < 0 { fail :bad_exponent }
  integers.power(rows, exponent)
}
