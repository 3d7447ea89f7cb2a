// Finds whether a singular matrix's zero eigenvalues lack a full set of eigenvectors.
import ./matrix { Matrix }
import ./problem { Problem }
import ./rank { Elimination, Pivot, noise }

// A pivot that isn't firm puts the eigenvectors wholly in doubt. That's no sign that one is
// missing, so then no more doubt than this is counted.
const largest_doubt = 1e-3

// The eigenvectors of zero for a matrix A, and what elimination made them from. Below, |X| is X
// with each entry's magnitude, and D is a diagonal matrix of the pivots.
type Eigenvectors {
  // The rows and the columns that have no pivot, and so were cancelled.
  rows: List<Int>,
  columns: List<Int>,
  // The weights that cancelled them, so left * A = 0 and A * right = 0.
  left: Matrix,
  right: Matrix,
  // The weights of the pivots' own rows and columns, so pivot_rows * A * pivot_columns = D.
  pivot_rows: Matrix,
  pivot_columns: Matrix,
}

// The eigenvectors are a full set just if left * right has an inverse. So that's eliminated in its
// turn, allowing for both kinds of noise in it.
pub fn lacks_eigenvector(elimination: Elimination) -> Bool fails Problem {
  found = Eigenvectors.of(elimination)
  var doubts = found.inherited_noise(elimination).plus(found.rounded_terms(elimination), noise)
  if not (doubts.is_finite() and elimination.pivots.all(pivot => pivot.is_firm)) {
    doubts = Matrix(doubts.rows.map(row => row.map(x => x.min_ignoring_nan(largest_doubt))))
  }

  Elimination.of(found.left.times(found.right), doubts).pivots.size < found.rows.size
}

// The links between groups change no eigenvalue, so any rank that they add costs an eigenvector.
pub fn links_cost_eigenvector(without_links: Elimination, with_links: Elimination) -> Bool {
  with_links.pivots.count(pivot => pivot.is_firm) > without_links.pivots.size
}

fn Eigenvectors.of(elimination: Elimination) -> Eigenvectors fails Problem {
  rows = without_pivots(elimination, pivot => pivot.row)
  columns = without_pivots(elimination, pivot => pivot.column)
  left = Matrix(elimination.rest.row_weights).select_rows(rows)
  right = Matrix(elimination.rest.column_weights).select_rows(columns).transposed()
  pivot_rows = elimination.stacked(pivot => pivot.row_weights)
  pivot_columns = elimination.stacked(pivot => pivot.column_weights).transposed()
  Eigenvectors { rows, columns, left, right, pivot_rows, pivot_columns }
}

// How far A's own noise can move left * right. G = pivot_columns * D^-1 * pivot_rows inverts the
// part of A that has pivots. To first order, adding E to A takes G E right from `right`, and
// left E G from `left`. So it moves their product by left E (G right) + (left G) E right.
fn Eigenvectors.inherited_noise(self, elimination: Elimination) -> Matrix {
  inverse = @pivot_columns.times(elimination.stacked(pivot => divided(pivot.row_weights, pivot)))
  through_right = elimination.rest.noise_between(@left, inverse.times(@right))
  through_left = elimination.rest.noise_between(@left.times(inverse), @right)
  through_right.plus(through_left)
}

// The size of the terms whose rounding reaches left * right. Elimination made `left` from rows of
// the identity by subtracting row_multiples * pivot_rows, and `right` from its columns by
// subtracting pivot_columns * column_multiples. So the terms come to
// |row_multiples| |pivot_rows| |right| + |left| |pivot_columns| |column_multiples|.
fn Eigenvectors.rounded_terms(self, elimination: Elimination) -> Matrix {
  all = List.filled_by(elimination.pivots.size, k => k)
  row_multiples = elimination.stacked(pivot => pivot.multipliers).pick(all, @rows).transposed()
  column_multiples = elimination.stacked(pivot => divided(pivot.entries, pivot)).pick(all, @columns)
  through_left = row_multiples.term_sums(@pivot_rows).term_sums(@right)
  through_right = @left.term_sums(@pivot_columns).term_sums(column_multiples)
  through_left.plus(through_right)
}

// The rows, or the columns, that have no pivot.
fn without_pivots(elimination: Elimination, index: fn(Pivot) -> Int) -> List<Int> {
  used = elimination.pivots.map(pivot => index(pivot))
  List.filled_by(elimination.rest.row_weights.size, i => i).filter(i => not used.has(i))
}

fn divided(values: [F64], pivot: Pivot) -> List<F64> {
  values.map(x => x / pivot.entries[pivot.column])
}
