// The exponential for one independent block, and how far rounding has put it off. `apply`, tables
// from rates and stepped systems all get theirs here.
import ./accuracy { Run }
import ./answer { Block, Method }
import ./blocks
import ./exponential { Exponential }
import ./matrix { Matrix }
import ./precise { Precise }
import ./problem { Problem }

// The matrix that's exponentiated begins with an index for each state. A system's has as many more,
// whose columns give the mean that its inputs are multiplied by.
pub type BlockExponential {
  pub readonly states: List<Int>,
  // That matrix in triangular order, and where the order has put each of its indexes.
  ordered: Matrix,
  places: List<Int>,
  found: Exponential,
}

// A continuous system's b for a block's states, and the stepped b that was made from it.
pub data Inputs { b: Matrix, step: F64, held: Matrix }

// `in_order` gives the matrix to exponentiate, in an order that's found from `links`.
pub inline fn BlockExponential.of(
  take states: List<Int>,
  links: Matrix,
  in_order: fn([Int]) -> Matrix fails Problem,
) -> BlockExponential fails Problem {
  order = blocks.triangular_order(links)
  ordered = in_order(order)
  found = Exponential(ordered)
  BlockExponential { states, ordered, places: blocks.inverse_order(order), found }
}

// This and the mean are in the order of the states. Either may have overflowed.
pub fn BlockExponential.exp(self) -> Matrix { @exp_in(@found.run.value) }

pub fn BlockExponential.mean(self) -> Matrix { @mean_in(@found.run.value) }

pub fn BlockExponential.method(self) -> Method {
  if @ordered.width == 1 { :scalar } else { @found.method() }
}

pub fn BlockExponential.block(self) -> Block {
  Block { indexes: @states, method: @method(), residual: none }
}

// The largest error in `exp`, or in what one of the inputs adds, as the caller is to get them.
// `precise_in_order` gives the matrix to exponentiate again, with twice the digits.
pub inline fn BlockExponential.error(
  self,
  take exp: Matrix,
  inputs: Inputs?,
  precise_in_order: fn([Int]) -> Precise,
) -> F64 {
  nudged = @nudged_run(inputs)
  given = Run { value: exp, inputs: inputs?.held else no_inputs(), traces: @found.run.traces }
  given.error(nudged, () => @precise_run(precise_in_order(blocks.inverse_order(@places)), inputs))
}

// What the inputs add to the state, if they're held through a step.
pub fn held_input(mean: Matrix, step: F64, b: Matrix) -> Matrix {
  claim result.is_zero_without_terms(mean, b)

  mean.scaled(step).times(b)
}

fn BlockExponential.nudged_run(self, inputs: Inputs?) -> Run {
  run = @found.nudged_run(@ordered)
  held = inputs.map(each => held_input(@mean_in(run.value), each.step, each.b))
  Run { value: @exp_in(run.value), inputs: held else no_inputs(), traces: run.traces }
}

fn BlockExponential.precise_run(self, ordered: Precise, inputs: Inputs?) -> Run {
  (value, traces) = @found.precise_run(ordered)
  held = inputs.map(each => {
    value.pick(@state_places(), @mean_places()).scaled(each.step).times(Precise.of(each.b)).rounded
  })

  Run { value: @exp_in(value.rounded), inputs: held else no_inputs(), traces }
}

fn no_inputs() -> Matrix { Matrix.zero(0, 0) }

fn BlockExponential.exp_in(self, value: Matrix) -> Matrix { value.select(@state_places()) }

fn BlockExponential.mean_in(self, value: Matrix) -> Matrix {
  value.pick(@state_places(), @mean_places())
}

fn BlockExponential.state_places(self) -> [Int] { @places[..@states.size] }

fn BlockExponential.mean_places(self) -> [Int] { @places[@states.size..] }
