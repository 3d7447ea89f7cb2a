// The exponential, by scaling and squaring (Higham, 2005).
import ./lu
import ./matrix { Matrix }
import ./near_identity { NearIdentity }
import ./problem { Problem }

pub data Exponential { value: Matrix, degree: Int, squarings: Int }

// Each degree of Padé approximant is as accurate as a float up to the norm beside it.
const low_degrees: List<(Int, F64)> = [(3, 0.0149), (5, 0.2539)]

// Higham goes on to degree 13. But up to this norm the denominator's diagonal outweighs the rest of
// each column, so solving exchanges no rows. An exchange would swamp the small entries of a matrix
// whose states are in very different units.
const top_degree = 7
const top_degree_norm = 0.9504

pub fn exponential(square: Matrix) -> Exponential fails Problem {
  require square.is_square()

  if not square.is_finite() { fail :overflow }
  var scaled = copy square, squarings = 0
  while scaled.norm() > top_degree_norm {
    scaled = scaled.scaled(0.5)
    squarings += 1
  }

  norm = scaled.norm()
  degree = low_degrees.first_where(((_, limit)) => norm <= limit)?.0 else top_degree
  var power = NearIdentity.identity_plus(pade_minus_identity(scaled, degree))
  for _ in 0..squarings {
    power = power.squared()
    if not power.matrix.is_finite() { fail :overflow }
  }

  Exponential { value: power.matrix, degree, squarings }
}

// The approximant is (even + odd) / (even - odd), where those are the even and the odd terms of one
// polynomial. Less the identity, it's 2 * odd / (even - odd), which keeps small entries accurate.
fn pade_minus_identity(a: Matrix, degree: Int) -> Matrix fails Problem {
  coefficients = pade_coefficients(degree)
  identity = Matrix.identity(a.width)
  square = a.times(a)
  var power = copy square
  var even = identity.scaled(coefficients[0]), odd_over_a = identity.scaled(coefficients[1])
  for k in 2..degree by 2 {
    if k > 2 { power = power.times(square) }
    even = even.plus(power, coefficients[k])
    odd_over_a = odd_over_a.plus(power, coefficients[k + 1])
  }

  odd = a.times(odd_over_a)
  denominator = lu.factor(even.minus(odd)) else panic("it has no zeros at so small a norm")
  denominator.solve(odd.scaled(2.0))
}

fn pade_coefficients(degree: Int) -> List<F64> {
  var coefficients: List<F64> = [1.0]
  for k in 0..degree {
    coefficients.push(coefficients[k] * F64(degree - k) / F64((2 * degree - k) * (k + 1)))
  }

  coefficients
}
