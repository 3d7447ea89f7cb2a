// Reduces a singular matrix to a smaller core, which has the inverse that the iterations need.
import ./blocks { Grouping }
import ./fast_states { has_fast_state }
import ./lu
import ./matrix { Matrix }
import ./problem { Problem }
import ./rank { Elimination, Pivot }
import ./zero_eigenvectors { lacks_eigenvector, links_cost_eigenvector }

// Multiples of rows and of columns that are both this large cost an answer four digits.
const largest_multiple = 100.0

// If A = left * right, and the core is right * left, then A^t = left * core^(t - 1) * right for any
// t above 0. The core has A's nonzero eigenvalues.
pub type Reduced { pub readonly core: Matrix, expansion: Expansion }

// How A^t is made from core^t.
type Expansion =
  // An invertible matrix is its own core.
  | unchanged
  | through_inverse(left: Matrix, right: Matrix)
  // `quotient` is core^-1 * right, which was found without inverting the core.
  | through_quotient(left: Matrix, quotient: Matrix)

// Fails if the zero eigenvalues lack a full set of eigenvectors, since there's then no such power.
pub fn reduce(square: Matrix, grouping: Grouping) -> Reduced fails Problem {
  without_links = Elimination.within_groups(square)
  if without_links.pivots.size == square.width {
    return Reduced { core: square, expansion: :unchanged }
  }

  if lacks_eigenvector(without_links) { fail :singular }
  with_links = Elimination.of(square)
  if links_cost_eigenvector(without_links, with_links) { fail :singular }

  if grouping is :by_groups and has_fast_state(square) {
    return by_group_pivots(without_links.pivots, square) else by_largest_pivots(with_links)
  }

  by_largest_pivots(with_links)
}

// Turns a positive power of the core into the same power of the matrix.
pub fn Reduced.expand(self, edit power: Matrix) fails Problem {
  match @expansion {
    :unchanged => {}
    :through_inverse(left, right) => {
      factors = lu.factor(@core) else fail :singular
      power = left.times(factors.solve(power)).times(right)
    }
    :through_quotient(left, quotient) => power = left.times(power).times(quotient)
  }
}

fn by_largest_pivots(elimination: Elimination) -> Reduced {
  left = elimination.stacked(pivot => pivot.multipliers).transposed()
  right = elimination.stacked(pivot => pivot.entries)
  Reduced { core: right.times(left), expansion: :through_inverse(left, right) }
}

// The largest entries make the best pivots, but they mix the groups, which loses a fast state's
// tiny eigenvalue. The groups' own pivots keep it. The matrix has to be in triangular order.
// Returns none if its other rows and columns are such large multiples of theirs that they'd cancel.
fn by_group_pivots(pivots: [Pivot], square: Matrix) -> Reduced? fails Problem {
  ordered = pivots.map(pivot => (pivot.row, pivot.column)).sorted()
  (rows, columns) = (ordered.map(place => place.0), ordered.map(place => place.1))
  of_columns = try multiples(square, rows, columns)

  // Reversing the transpose keeps it in triangular order.
  of_rows = try multiples(square.transposed(), columns.reversed(), rows.reversed())
  left = Matrix(of_rows.rows.reversed()).transposed()
  quotient = (try lu.factor(of_columns.times(left))).solve(of_columns)
  right = square.select_rows(rows)
  Reduced { core: right.times(left), expansion: :through_quotient(left, quotient) }
}

// How much of each of these columns there is in each of the matrix's, going by these rows.
fn multiples(square: Matrix, rows: [Int], columns: [Int]) -> Matrix? fails Problem {
  var found = (try lu.factor(square.pick(rows, columns))).solve(square.select_rows(rows)).rows
  for i, edit row in found {
    for k, column in columns {
      row[column] = if i == k { 1.0 } else { 0.0 }
    }
  }

  if found.all(row => row.all(x => x.abs() <= largest_multiple)) { Matrix(found) } else { none }
}
