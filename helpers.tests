// What the tests share. The arithmetic here is plain, and uses none of the package's.
import random
import ./matfun { default_tolerance }
import ./matrix { Matrix }
import ./problem { Problem }

// Entries are spread evenly between -1 and 1.
pub fn random_matrix(seed: u32, height: Size, width: Size) -> Matrix {
  var rng = random.new(seed)
  Matrix.filled_by(height, width, (_, _) => 2.0 * rng.float() - 1.0)
}

// Factors from 1e-25 to 1e25, such as convert between very different units.
pub fn random_units(seed: u32, count: Size) -> List<F64> {
  random_matrix(seed, 1, count).rows[0].map(x => 10.0.pow(25.0 * x))
}

pub type Group = a | b | c

// Only indexes in the same group are linked. The diagonal is heavy enough to keep every eigenvalue
// in the right half of the plane.
pub fn grouped_matrix(seed: u32, groups: [Group]) -> Matrix {
  noise = random_matrix(seed, groups.size, groups.size)
  Matrix.filled_by(groups.size, groups.size, (i, j) => {
    if i == j { F64(groups.size) } else if groups[i] == groups[j] { noise.at(i, j) } else { 0.0 }
  })
}

pub fn rotation(angle: F64) -> Matrix {
  Matrix([[angle.cos(), -angle.sin()], [angle.sin(), angle.cos()]])
}

// Fills in an empty diagonal, so that each row adds up to zero.
pub fn with_diagonal(moves: Matrix) -> Matrix {
  Matrix.filled_by(moves.width, moves.width, (i, j) => {
    if i == j { -moves.rows[i].sum() } else { moves.at(i, j) }
  })
}

pub fn plain_product(a: Matrix, b: Matrix) -> Matrix {
  Matrix.filled_by(a.height(), b.width, (i, j) => {
    var total = 0.0
    for k in 0..a.width { total += a.at(i, k) * b.at(k, j) }
    total
  })
}

pub fn plain_power(square: Matrix, exponent: Int) -> Matrix {
  var power = Matrix.identity(square.width)
  for _ in 0..exponent { power = plain_product(power, square) }
  power
}

// The basis is the columns of a matrix whose inverse is known.
pub fn in_mixed_basis(square: Matrix) -> Matrix {
  vectors = Matrix([[1, 1, 0], [1, 2, 1], [0, 1, 2]])
  inverse = Matrix([[3, -2, 1], [-2, 2, -1], [1, -1, 1]])
  plain_product(plain_product(vectors, square), inverse)
}

pub fn rounded(square: Matrix, digits: Int = 6) -> List<List<F64>> {
  square.rows.map(row => row.map(x => x.round_to(digits)))
}

// Whether every entry is right to within the tolerance, as a share of the largest expected one.
pub fn is_close(actual: Matrix, expected: Matrix, tolerance: F64) -> Bool {
  largest = expected.rows.flatten().map(x => x.abs()).max() else 0.0
  differs_by_at_most(actual, expected, _ => tolerance * largest)
}

// Whether every entry is right to within the tolerance, as a share of that entry.
pub fn is_each_close(actual: Matrix, expected: Matrix, tolerance: F64) -> Bool {
  differs_by_at_most(actual, expected, entry => tolerance * entry.abs())
}

fn differs_by_at_most(actual: Matrix, expected: Matrix, allowed: fn(F64) -> F64) -> Bool {
  if actual.height() != expected.height() or actual.width != expected.width { return false }
  for i, row in expected.rows {
    for j, entry in row {
      if not ((actual.at(i, j) - entry).abs() <= allowed(entry)) { return false }
    }
  }

  true
}

// Large matrices are scaled down exactly, or the plain product could overflow partway through a
// sum.
pub fn squares_to(root: Matrix, square: Matrix) -> Bool {
  scale = if square.largest_entry() > 1e300 { 1.0.ldexp(-16) } else { 1.0 }
  product = plain_product(root.scaled(scale), root.scaled(scale))
  is_close(product, square.scaled(scale * scale), default_tolerance)
}

// Returns none if the call succeeds.
pub fn failure_of<Value>(call: fn() -> Value fails Problem) -> Problem? {
  _ = call() catch problem { return problem }
  none
}

pub fn is_ruin(problem: Problem, limit: F64) -> Bool {
  problem is :ruined_by_rounding(error) and error > limit
}

pub fn is_accurate_or_refused(expected: Matrix, call: fn() -> Matrix fails Problem) -> Bool {
  found = call() catch problem { return is_ruin(problem, 1e-6) }
  is_close(found, expected, 1e-6)
}

pub table Extreme | value: F64 {
  zero            | 0.0
  one             | 1.0
  minus_one       | -1.0
  third           | 0.3333333333333333
  smallest        | 5e-324
  tiny            | -1e-160
  large           | 1e17
  huge            | -1e160
  largest         | 1.7976931348623157e308
}

// The nearest row that adds up to `total`, and has no negative entry outside the column `free`. By
// Lagrange's conditions, every entry moves by one amount unless zero stops it. Bisection finds it.
pub fn plain_nearest_row(row: [F64], total: F64, free: Int? = none) -> List<F64> {
  var low = -1000.0, high = 1000.0
  for _ in 0..70 {
    middle = (low + high) / 2.0
    if shifted(row, middle, free).sum() < total { low = middle } else { high = middle }
  }

  shifted(row, low, free)
}

fn shifted(row: [F64], shift: F64, free: Int?) -> List<F64> {
  List.filled_by(row.size, j => if free == j { row[j] + shift } else { max(row[j] + shift, 0.0) })
}

// Whether each number reads back from its printed figure, and those figures add up to exactly 1.
pub fn is_publishable(row: [F64], decimals: Int) -> Bool {
  printed = row.map(x => x.to_fixed(decimals))
  printed.filter_map(figure => figure.to_float()) == row
    and printed.all(figure => not figure.starts_with("-"))
    and printed.filter_map(figure => figure.replace(".", "").to_int()).sum() == 10.pow(decimals)
}

// Whether each figure is less than a unit from its chance, and no other way of rounding each up or
// down adds up to 1 and is nearer. It tries them all, with the chances cut to six more decimals.
pub fn are_nearest_figures(found: [F64], chances: [F64], decimals: Int) -> Bool {
  unit = 1_000_000
  exact = chances.map(x => digits(x.to_fixed(100)[..decimals + 8]))
  misses = List.filled_by(exact.size, j => unit * digits(found[j].to_fixed(decimals)) - exact[j])
  if misses.any(miss => miss.abs() >= unit) { return false }
  for choice in 0..1 << exact.size {
    other = List.filled_by(exact.size, j => exact[j] / unit + ((choice >> j) & 1))
    distance = List.filled_by(exact.size, j => (unit * other[j] - exact[j]).abs()).sum()
    if other.sum() == 10.pow(decimals) and distance < misses.sum(x => x.abs()) { return false }
  }

  true
}

fn digits(figure: Str) -> Int { figure.replace(".", "").to_int() else panic("it's a figure") }
