// The principal logarithm, by inverse scaling and squaring (Higham, Functions of Matrices, 11.5).
import ./blocks { Grouping }
import ./lu
import ./matrix { Matrix }
import ./near_identity { NearIdentity }
import ./problem { Problem }
import ./round_trip
import ./square_root { square_root }

pub data Logarithm { value: Matrix, square_roots: Int }

// The nodes and weights of Gauss-Legendre quadrature on 0..1. Used on the integral of x / (1 + t
// x), they give the partial fractions of the Padé approximant of degree 8 to log(1 + x).
const quadrature: List<(F64, F64)> = [
  (0.019855071751231884, 0.05061426814518813),
  (0.10166676129318664, 0.11119051722668724),
  (0.2372337950418355, 0.15685332293894363),
  (0.4082826787521751, 0.181341891689181),
  (0.591717321247825, 0.181341891689181),
  (0.7627662049581645, 0.15685332293894363),
  (0.8983332387068134, 0.11119051722668724),
  (0.9801449282487681, 0.05061426814518813),
]

// That approximant is as accurate as a float up to this norm.
const pade_norm = 0.32

// Each root halves the logarithm, so one that needs more than this is too large for a float.
const max_square_roots = 1100

// A root with a larger norm than this can be hundreds of roots from the identity, and its logarithm
// often can't pass a round trip. So it's squared back at a few points, to see if it's worth going
// on.
const suspect_norm = 1e4

// That's only a forecast of the round trip, so a miss this small is left for the real one to judge.
const doubtful_miss = 1e-6

// The caller still has to make the round trip, whose tolerance this is.
pub fn logarithm(square: Matrix, tolerance: F64, grouping: Grouping) -> Logarithm fails Problem {
  require square.is_square()

  var root = NearIdentity.of(square)
  for square_roots in 0..=max_square_roots {
    difference = root.minus_identity()
    if difference.norm() <= pade_norm {
      scaled = pade(difference)
      value = Matrix.filled_by(square.width, square.width, (i, j) => {
        scaled.at(i, j).ldexp(square_roots)
      })

      return Logarithm { value, square_roots }
    }

    if square_roots is 1 | 4 | 16 and difference.norm() > suspect_norm {
      _ = round_trip.accept(forecast(square, root, square_roots), max(tolerance, doubtful_miss))
    }

    root = root.with_square_root(square_root(root.matrix, grouping).value)
  }

  fail :overflow
}

// How far from the matrix you land, if you undo the square roots that have been taken so far.
fn forecast(square: Matrix, root: NearIdentity, square_roots: Int) -> F64 fails Problem {
  var power = copy root
  for _ in 0..square_roots { power = power.squared() }
  if not power.matrix.is_finite() { fail :overflow }
  power.matrix.relative_error(square)
}

fn pade(difference: Matrix) -> Matrix fails Problem {
  identity = Matrix.identity(difference.width)
  var total = Matrix.zero(difference.width, difference.width)
  for (node, weight) in quadrature {
    denominator = lu.factor(identity.plus(difference, node)) else panic("it's near the identity")
    total = total.plus(denominator.solve(difference), weight)
  }

  total
}
