// The principal square root, by the Denman-Beavers iteration (Higham, Functions of Matrices, 6.3).
import ./lu
import ./matrix { Matrix }
import ./problem { Problem }

pub data SquareRoot { value: Matrix, iterations: Int }

// The iteration doubles its correct digits, so after a change this small it has them all.
const settled = 1e-9

// Below this, a change that doesn't halve is rounding noise, and more iterations won't help.
const nearly_settled = 1e-3

pub fn square_root(square: Matrix) -> SquareRoot fails Problem {
  require square.is_square()

  // These tend to the root and to its inverse.
  var root = copy square, inverse = Matrix.identity(square.width)
  var last_change = F64.infinity()
  for count in 1..=iteration_limit(square) {
    root_factors = lu.factor(root) else break
    inverse_factors = lu.factor(inverse) else break

    // Scaling the product's determinant to 1 saves most of the early iterations.
    log_determinant = root_factors.log_determinant() + inverse_factors.log_determinant()
    scale = (-log_determinant / F64(2 * square.width)).exp()
    next_root = root.scaled(0.5 * scale).plus(inverse_factors.inverse(), 0.5 / scale)
    next_inverse = inverse.scaled(0.5 * scale).plus(root_factors.inverse(), 0.5 / scale)
    if not next_root.is_finite() or not next_inverse.is_finite() { fail :overflow }

    change = root.relative_error(next_root)
      + inverse.relative_error(next_inverse)
      + diagonal_error(next_root, next_inverse)
    (root, inverse) = (next_root, next_inverse)
    if change <= settled or (change <= nearly_settled and change > last_change / 2.0) {
      return SquareRoot { value: root, iterations: count }
    }

    last_change = change
  }

  fail :no_convergence
}

// At worst, an iteration only halves the distance to the root, so the limit grows with the spread
// of the eigenvalues. The rest of it is for those that are very near the negative axis.
fn iteration_limit(square: Matrix) -> Int fails Problem {
  factors = lu.factor(square) else fail :singular
  if factors.has_negative_determinant() { fail :negative_eigenvalue }
  spread = square.largest_entry().frexp().1 + factors.inverse().largest_entry().frexp().1
  80 + max(spread, 0) / 2
}

// How far the product's diagonal is from 1. Unlike a change in the factors, this can't be hidden by
// one huge entry that has already settled.
fn diagonal_error(a: Matrix, b: Matrix) -> F64 {
  errors = List.filled_by(a.width, i => {
    var entry = 0.0
    for k, x in a.rows[i] { entry += x * b.at(k, i) }
    (entry - 1.0).abs()
  })

  errors.max() else 0.0
}
