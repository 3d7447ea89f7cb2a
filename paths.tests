import ./helpers { plain_product }

test "a path may go through other states, but only the way that its entries point" {
  given = Matrix([[0, 0, 5e-324], [0, 0, 0], [0, 1, 0]])
  kept = without_new_moves(Matrix.filled_by(3, 3, (_, _) => 7.0), given)
  expect kept == Matrix([[7, 7, 7], [0, 7, 0], [0, 7, 7]])
}

type State = Int where 0 <= it < 6

test "an entry is kept just if some power of the matrix has it" (moves: List<(State, State)>) {
  given = Matrix.filled_by(6, 6, (i, j) => F64(moves.count(((from, to)) => from == i and to == j)))
  var walks = Matrix.identity(6)
  for _ in 0..5 { walks = walks.plus(plain_product(walks, given)) }
  kept = without_new_moves(Matrix.filled_by(6, 6, (_, _) => 1.0), given)
  expect kept == Matrix.filled_by(6, 6, (i, j) => min(walks.at(i, j), 1.0))
}
