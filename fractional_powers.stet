// Fractional powers of a block, and what their round trip is made from.
import ./answer { Method }
import ./blocks { Grouping }
import ./covariance { Spectrum, counts_as_singular }
import ./exponential { exponential }
import ./logarithm { logarithm }
import ./matrix { Matrix }
import ./powers { rounded_power }
import ./problem { Problem }
import ./reduction { reduce }
import ./round_trip
import ./routes { Route }

// A power A^t whose fraction is f, and the other powers of A that it's checked with.
pub type Power {
  pub readonly value: Matrix,
  pub readonly method: Method,
  is_negative: Bool,
  // A^(t - f).
  whole: Matrix,
  // That's on both sides of the round trip, which therefore can't show this error in it.
  pub readonly whole_error: F64,
  // These two are the Fraction's.
  rest: Matrix,
  fraction_residual: F64,
}

// A^f, where f is between -1 and 1.
type Fraction {
  value: Matrix,
  method: Method,
  // The power that takes it up to the next whole one: A^(1 - f), or A^-f if f is negative.
  rest: Matrix,
  // How far A^|f| * A^(1 - |f|) is from A.
  residual: F64,
}

pub fn find_power(block: Matrix, whole: Int, fraction: F64, tolerance: F64, route: Route) -> Power
    fails Problem {
  claim if succeeds {
    result.value.is_square() and result.value.width == block.width
  }

  order = blocks.triangular_order(block)
  (ordered, back) = (block.select(order), blocks.inverse_order(order))
  of_fraction = Fraction.of(ordered, fraction, tolerance, route)
  of_whole = rounded_power(ordered, whole)
  Power {
    value: of_whole.value.times(of_fraction.value).select(back),
    method: of_fraction.method,
    is_negative: fraction < 0.0,
    whole: of_whole.value.select(back),
    whole_error: of_whole.error,
    rest: of_fraction.rest.select(back),
    fraction_residual: of_fraction.residual,
  }
}

// Raising the answer to 1 / t could land on another branch, so that isn't a fair check. Instead,
// the answer times the rest has to give the next whole power, which needs no logarithm.
pub fn Power.residual(self, block: Matrix, value: Matrix) -> F64 {
  last_factor = if @is_negative { Matrix.identity(block.width) } else { block }
  max(@fraction_residual, round_trip.product_error(value, @rest, @whole, last_factor))
}

fn Fraction.of(block: Matrix, fraction: F64, tolerance: F64, route: Route) -> Fraction
    fails Problem {
  if fraction > 0.0 {
    (powers, method) = powers_of(block, [fraction, 1.0 - fraction], tolerance, route)
    [value, rest] = powers else panic("each exponent has a power")
    residual = value.times(rest).relative_error(block)
    return Fraction { value, method, rest, residual }
  }

  if counts_as_singular(block) { fail :singular }
  (powers, method) = powers_of(block, [fraction, -fraction, 1.0 + fraction], tolerance, route)
  [value, rest, complement] = powers else panic("each exponent has a power")
  residual = rest.times(complement).relative_error(block)
  Fraction { value, method, rest, residual }
}

// The block to each of these powers, which share one logarithm or one set of eigenvectors. The
// block has to be in triangular order, as a stand-in is.
pub fn powers_of(
  block: Matrix,
  exponents: [F64],
  tolerance: F64,
  route: Route,
) -> (List<Matrix>, Method) fails Problem {
  if block.width == 1 {
    base = not_negative(block)
    return (exponents.map(t => Matrix.filled_by(1, 1, (_, _) => base.pow(t))), :scalar)
  }

  match route {
    :iteration(grouping) => exps_of_log(block, exponents, tolerance, grouping)
    :slowed(stand_in) => exps_of_log(stand_in, exponents, tolerance, :by_groups)
    :eigenvectors => {
      spectrum = Spectrum.of(block)
      (exponents.map(t => spectrum.power(t)), :eigenvectors(spectrum.sweeps))
    }
  }
}

fn exps_of_log(
  block: Matrix,
  exponents: [F64],
  tolerance: F64,
  grouping: Grouping,
) -> (List<Matrix>, Method) fails Problem {
  reduced = reduce(block, grouping)
  found = logarithm(reduced.core, tolerance, grouping)
  var powers = exponents.map(t => exponential(found.value.scaled(t)))
  for edit power in powers { reduced.expand(edit power) }
  (powers, :exp_of_log(found.square_roots))
}

// The only entry of a block, if that has a real root.
pub fn not_negative(single: Matrix) -> F64 fails Problem {
  if single.at(0, 0) < 0.0 { fail :negative_eigenvalue }
  single.at(0, 0)
}
