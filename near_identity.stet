// Scaling takes a matrix very near to the identity, where a diagonal entry such as 1 + 1e-20 would
// be rounded to 1. A slow rate in the same block as a fast one would then be lost altogether. So
// each diagonal entry's excess over 1 is kept as a float of its own.
import ./accuracy
import ./matrix { Matrix }

pub type NearIdentity { pub readonly matrix: Matrix, excess: List<F64> }

// Beyond this distance from 1, a diagonal entry is at least as accurate as its excess.
pub const near = 0.5

pub fn NearIdentity.of(take matrix: Matrix) -> NearIdentity {
  excess = List.filled_by(matrix.width, i => matrix.at(i, i) - 1.0)
  NearIdentity { matrix, excess }
}

pub fn NearIdentity.identity_plus(difference: Matrix) -> NearIdentity {
  matrix = Matrix.filled_by(difference.width, difference.width, (i, j) => {
    difference.at(i, j) + if i == j { 1.0 } else { 0.0 }
  })

  NearIdentity { matrix, excess: List.filled_by(difference.width, i => difference.at(i, i)) }
}

pub fn NearIdentity.minus_identity(self) -> Matrix {
  Matrix.filled_by(@matrix.width, @matrix.width, (i, j) => {
    if i == j { @excess[i] } else { @matrix.at(i, j) }
  })
}

// An entry that's near 1 is as accurate as its excess, so the next square won't take that from
// here.
pub fn NearIdentity.nudge(edit self, squarings_left: Int) {
  accuracy.nudge(edit @matrix, squarings_left)
}

pub fn NearIdentity.squared(self) -> NearIdentity {
  square = @matrix.times(@matrix)
  excess = List.filled_by(square.width, i => {
    if not ((square.at(i, i) - 1.0).abs() < near) { return square.at(i, i) - 1.0 }
    @excess[i] * (2.0 + @excess[i]) + detours(@matrix, i).sum()
  })

  matrix = Matrix.filled_by(square.width, square.width, (i, j) => {
    if i == j and excess[i].abs() < near { 1.0 + excess[i] } else { square.at(i, j) }
  })

  NearIdentity { matrix, excess }
}

// Undoes `squared`, given the square root of the matrix.
pub fn NearIdentity.with_square_root(self, take root: Matrix) -> NearIdentity {
  excess = List.filled_by(root.width, i => {
    (entry, terms) = (root.at(i, i), detours(root, i))

    // Large terms would cancel, and lose more than subtracting 1 does.
    is_near = (entry - 1.0).abs() < near and terms.sum(term => term.abs()) < near
    if is_near { (@excess[i] - terms.sum()) / (1.0 + entry) } else { entry - 1.0 }
  })

  NearIdentity { matrix: root, excess }
}

// The terms that the other indexes add to entry (i, i) of the matrix's square.
fn detours(matrix: Matrix, i: Int) -> List<F64> {
  List.filled_by(matrix.width, k => if k == i { 0.0 } else { matrix.at(i, k) * matrix.at(k, i) })
}
