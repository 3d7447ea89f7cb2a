import ./helpers { failure_of }
import ./matfun { Continuous, Matrix, Problem, Rates, Stepped, Table, apply }

// A matrix and a step, with the first of their problems if the tolerance is bad too.
fn bad_arguments() -> List<(Matrix, F64, Problem)> {
  [
    (Matrix([[F64.nan(), 1]]), 0.0, :not_square),
    (Matrix([[F64.nan()]]), 0.0, :not_finite),
    (Matrix([[2]]), 0.0, :bad_step),
    (Matrix([[2]]), 1.0, :bad_tolerance),
  ]
}

test "tables, rates and systems name the same one of several bad arguments" {
  (a, step, problem) = bad_arguments()[each(0..4)]
  (given, b) = (Table { chances: a, step }, Matrix([[1]]))
  expect failure_of(() => given.split(0, -1.0)) == problem
  expect failure_of(() => given.to_rates(-1.0)) == problem
  expect failure_of(() => Rates { matrix: a }.to_table(step, -1.0)) == problem
  expect failure_of(() => Continuous { a, b }.to_stepped(step, -1.0)) == problem
  expect failure_of(() => Stepped { a, b, step }.to_continuous(-1.0)) == problem
}

test "mismatched inputs come after a bad shape, and before any other bad argument" {
  (a, step, first) = bad_arguments()[each(0..4)]
  b = Matrix([[1], [1]])
  problem = if first is :not_square { first } else { Problem.mismatched_inputs }
  expect failure_of(() => Continuous { a, b }.to_stepped(step, -1.0)) == problem
  expect failure_of(() => Stepped { a, b, step }.to_continuous(-1.0)) == problem
}

test "a root's bad order comes after a bad shape, number or tolerance" {
  expect apply(Matrix([[F64.nan(), 1]]), :root(0), -1.0) fails :not_square
  expect apply(Matrix([[F64.nan()]]), :root(0), -1.0) fails :not_finite
  expect apply(Matrix([[2]]), :root(0), -1.0) fails :bad_tolerance
}
