// Which states can be reached from which, by a chain of nonzero entries.
import ./matrix { Matrix }

// Whether there's no move from a state that `inside` marks as true to one that it doesn't.
pub spec fn is_closed(inside: [Bool], square: Matrix) -> Bool {
  square.rows.size == inside.size and square.width == inside.size and every i in 0..inside.size {
    every j in 0..inside.size { not inside[i] or inside[j] or square.rows[i][j] == 0.0 }
  }
}

// Whether each group of states that couldn't be left still can't. The states that one state has a
// path to are such a group, so it has no move to any other.
pub spec fn adds_no_moves(answer: Matrix, given: Matrix) -> Bool {
  answer.is_square() and answer.width == given.width and every inside: List<Bool> {
    if is_closed(inside, given) { is_closed(inside, answer) }
  }
}

// Whether each zero off the diagonal is still there.
pub spec fn keeps_zeros_off_diagonal(before: Matrix, after: Matrix) -> Bool {
  after.rows.size == before.rows.size
    and after.width == before.width
    and every i in 0..before.rows.size {
      every j in 0..before.width {
        i == j or before.rows[i][j] != 0.0 or after.rows[i][j] == 0.0
      }
    }
}

// Whether none of these paths leaves a group that can't be left.
spec fn are_real(has_path: [List<Bool>], square: Matrix) -> Bool {
  has_path.size == square.width
    and (every row in has_path { row.size == square.width })
    and every inside: List<Bool> {
      if is_closed(inside, square) {
        every i in 0..square.width {
          every j in 0..square.width { not (has_path[i][j] and inside[i]) or inside[j] }
        }
      }
    }
}

// Sets an entry of the answer to zero wherever `given` has no path from its row to its column.
pub fn without_new_moves(answer: Matrix, given: Matrix) -> Matrix {
  require given.is_square()
  claim adds_no_moves(result, given)

  has_path = find(given)
  Matrix.filled_by(given.width, given.width, (i, j) => {
    if has_path[i][j] { answer.at(i, j) } else { 0.0 }
  })
}

// Warshall's method. Each state has a path to itself.
fn find(square: Matrix) -> List<List<Bool>> {
  require square.is_square()
  claim are_real(result, square)

  size = square.width
  var has_path =
    List.filled_by(size, i => List.filled_by(size, j => i == j or square.at(i, j) != 0.0))
  for via in 0..size {
    onward = copy has_path[via]
    for i in 0..size {
      if has_path[i][via] { has_path[i] = either(has_path[i], onward) }
    }
  }

  has_path
}

fn either(these: [Bool], those: [Bool]) -> List<Bool> {
  require these.size == those.size

  List.filled_by(these.size, j => these[j] or those[j])
}
