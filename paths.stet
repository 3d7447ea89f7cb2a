// Which states can be reached from which, by a chain of nonzero entries.
import ./matrix { Matrix }

// Sets an entry of the answer to zero wherever `given` has no path from its row to its column.
pub fn without_new_moves(answer: Matrix, given: Matrix) -> Matrix {
  require given.is_square()

  has_path = find(given)
  Matrix.filled_by(given.width, given.width, (i, j) => {
    if has_path[i][j] { answer.at(i, j) } else { 0.0 }
  })
}

// Warshall's method. Each state has a path to itself.
fn find(square: Matrix) -> List<List<Bool>> {
  require square.is_square()

  size = square.width
  var has_path =
    List.filled_by(size, i => List.filled_by(size, j => i == j or square.at(i, j) != 0.0))
  for via in 0..size {
    onward = copy has_path[via]
    for i in 0..size {
      if has_path[i][via] { has_path[i] = either(has_path[i], onward) }
    }
  }

  has_path
}

fn either(these: [Bool], those: [Bool]) -> List<Bool> {
  require these.size == those.size

  List.filled_by(these.size, j => these[j] or those[j])
}
