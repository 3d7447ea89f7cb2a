// The exponential, by scaling and squaring (Higham, 2005).
import ./accuracy { Run }
import ./answer { Method }
import ./lu
import ./matrix { Matrix }
import ./near_identity { NearIdentity, near }
import ./precise { Precise }
import ./problem { Problem }

// An exponential, with what it takes to work it out again and so estimate its error.
pub type Exponential {
  pub readonly run: Run,
  degree: Int,
  squarings: Int,
  // The approximant that the squarings began with, less the identity.
  start: Matrix,
}

// Each degree of Padé approximant is as accurate as a float up to the norm beside it.
const low_degrees: List<(Int, F64)> = [(3, 0.0149), (5, 0.2539)]

// Higham goes on to degree 13. But up to this norm the denominator's diagonal outweighs the rest of
// each column, so solving exchanges no rows. An exchange would swamp the small entries of a matrix
// whose states are in very different units.
const top_degree = 7
const top_degree_norm = 0.9504

// Up to that norm, this many terms of the Taylor series give twice a float's digits.
const precise_degree = 28

// This has no check, and is for answers that get a round trip.
pub fn exponential(square: Matrix) -> Matrix fails Problem {
  require square.is_square()

  found = Exponential(square)
  if not found.run.value.is_finite() { fail :overflow }
  found.run.value
}

// The value may have overflowed, since it takes the check to say whether rounding is to blame.
pub fn Exponential.new(square: Matrix) -> Exponential fails Problem {
  require square.is_square()

  if not square.is_finite() { fail :overflow }
  var scaled = copy square, squarings = 0
  while scaled.norm() > top_degree_norm {
    scaled = scaled.scaled(0.5)
    squarings += 1
  }

  norm = scaled.norm()
  degree = low_degrees.first_where(((_, limit)) => norm <= limit)?.0 else top_degree
  start = pade_minus_identity(scaled, degree)
  Exponential { run: square_up(start, squarings, is_nudged: false), degree, squarings, start }
}

pub fn Exponential.method(self) -> Method { :scaling_and_squaring(@degree, @squarings) }

// `square` is the matrix that this is the exponential of. The approximant is well conditioned, so
// only the squarings are repeated.
pub fn Exponential.nudged_run(self, square: Matrix) -> Run {
  square_up(@plus_underflow(@start, square), @squarings, is_nudged: true)
}

// The power is kept as `ones` on the diagonal, plus the `rest`. So as in NearIdentity, an entry
// that's near 1 doesn't spend its digits on that 1.
pub fn Exponential.precise_run(self, square: Precise) -> (Precise, List<F64>) {
  var ones = List.filled(square.rounded.width, 1.0), traces = List<F64>()
  lost = @plus_underflow(Matrix.zero(ones.size, ones.size), square.rounded)
  var rest = taylor_minus_identity(square.scaled(1.0.ldexp(-@squarings))).plus(Precise.of(lost))

  // This stops where the first run did, if that overflowed.
  for _ in @run.traces {
    moved =
      List.filled_by(ones.size, i => if rest.rounded.at(i, i).abs() < near { 0.0 } else { ones[i] })
    rest = rest.plus_diagonal(moved)
    for i, one in moved { ones[i] -= one }
    rest = rest.times(rest).plus(rest.scaled_by((i, j) => ones[i] + ones[j]))
    traces.push(rest.plus_diagonal(ones).rounded.trace())
  }

  (rest.plus_diagonal(ones), traces)
}

fn taylor_minus_identity(a: Precise) -> Precise {
  ones = List.filled(a.rounded.width, 1.0)
  var total = a.divided(F64(precise_degree))
  for k in reverse 1..precise_degree { total = a.times(total.plus_diagonal(ones)).divided(F64(k)) }
  total
}

// Adds the most that scaling can have taken from each entry by making it too small for a float.
// Every run would lose that alike, so the later ones add it back to see whether it matters.
fn Exponential.plus_underflow(self, base: Matrix, square: Matrix) -> Matrix {
  (least, smallest) = (F64.smallest_normal().ldexp(@squarings), 0.0.nextafter(1.0))
  Matrix.filled_by(square.width, square.width, (i, j) => {
    is_lost = @squarings > 0 and 0.0 < square.at(i, j).abs() < least
    base.at(i, j) + if is_lost { smallest } else { 0.0 }
  })
}

// Adds the identity to `start`, and squares that this many times, or until it overflows.
fn square_up(start: Matrix, squarings: Int, is_nudged: Bool) -> Run {
  var power = NearIdentity.identity_plus(start), traces = List<F64>()
  loop {
    if is_nudged { power.nudge(squarings - traces.size) }
    if traces.size == squarings or not power.matrix.is_finite() { break }
    power = power.squared()
    traces.push(power.matrix.trace())
  }

  Run { value: power.matrix, traces }
}

// The approximant is (even + odd) / (even - odd), where those are the even and the odd terms of one
// polynomial. Less the identity, it's 2 * odd / (even - odd), which keeps small entries accurate.
fn pade_minus_identity(a: Matrix, degree: Int) -> Matrix fails Problem {
  coefficients = pade_coefficients(degree)
  identity = Matrix.identity(a.width)
  square = a.times(a)
  var power = copy square
  var even = identity.scaled(coefficients[0]), odd_over_a = identity.scaled(coefficients[1])
  for k in 2..degree by 2 {
    if k > 2 { power = power.times(square) }
    even = even.plus(power, coefficients[k])
    odd_over_a = odd_over_a.plus(power, coefficients[k + 1])
  }

  odd = a.times(odd_over_a)
  denominator = lu.factor(even.minus(odd)) else panic("it has no zeros at so small a norm")
  denominator.solve(odd.scaled(2.0))
}

fn pade_coefficients(degree: Int) -> List<F64> {
  var coefficients: List<F64> = [1.0]
  for k in 0..degree {
    coefficients.push(coefficients[k] * F64(degree - k) / F64((2 * degree - k) * (k + 1)))
  }

  coefficients
}
