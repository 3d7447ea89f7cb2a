// Recognizes singular matrices, and reduces them to a smaller core that the iterations can work on.
import ./blocks
import ./lu
import ./matrix { Matrix }
import ./problem { Problem }

// An entry that cancels to this share of the terms that made it is taken to be rounding noise.
// Comparing it with its own terms, and not with the whole matrix, spares one that's merely small.
const noise = 64.0 * F64.epsilon()

// Whether the matrix is singular, or so nearly that rounding its entries could make it so. Entries
// that aren't on a cycle have no effect on that, and eliminating them could only add cancellation.
pub fn is_singular(square: Matrix) -> Bool {
  split(blocks.cycles_only(square)).left.width < square.width
}

// If A = left * right, and the core is right * left, then A^t = left * core^(t - 1) * right for any
// t above 0. The core has A's nonzero eigenvalues. An invertible matrix is its own core.
pub type Reduced { pub readonly core: Matrix, outer: Split? }

type Split { left: Matrix, right: Matrix }

pub fn reduce(square: Matrix) -> Reduced {
  if not is_singular(square) { return Reduced { core: square, outer: none } }
  outer = split(square)
  Reduced { core: outer.right.times(outer.left), outer }
}

// Turns a positive power of the core into the same power of the matrix.
pub fn Reduced.expand(self, core_power: Matrix) -> Matrix fails Problem {
  outer = @outer else return core_power
  factors = lu.factor(@core) else fail :singular
  outer.left.times(factors.solve(core_power)).times(outer.right)
}

// A row under elimination, and the size below which each of its entries is noise.
type Row { entries: List<F64>, floors: List<F64> }

// Gaussian elimination that takes the largest entry as each pivot, until nothing is left. The
// number of steps is the rank.
fn split(square: Matrix) -> Split {
  var rest = square.rows.map(row => Row { entries: row, floors: row.map(x => noise * x.abs()) })
  var columns = List<List<F64>>(), rows = List<List<F64>>()
  while rows.size < square.width and find_largest(rest) is some((i, j)) {
    pivot_row = copy rest[i]
    columns.push(rest.map(row => row.entries[j] / pivot_row.entries[j]))
    for edit row in rest {
      if row.entries[j] != 0.0 { row.eliminate(pivot_row, j) }
    }

    rows.push(pivot_row.entries)
  }

  left = Matrix.filled_by(square.width, columns.size, (i, j) => columns[j][i])
  Split { left, right: Matrix.of_width(square.width, rows) }
}

fn Row.eliminate(edit self, pivot_row: Row, column: Int) {
  multiplier = @entries[column] / pivot_row.entries[column]
  multiplier_floor = @floors[column] / pivot_row.entries[column].abs()
  for j, above in pivot_row.entries {
    term = multiplier * above

    // A term also inherits the noise of its two factors. Adding those up would overstate it more
    // with each step, so only the largest counts.
    inherited = max(multiplier.abs() * pivot_row.floors[j], multiplier_floor * above.abs())
    @floors[j] = max(@floors[j] + noise * term.abs(), inherited)
    @entries[j] = if (@entries[j] - term).abs() <= @floors[j] { 0.0 } else { @entries[j] - term }
  }
}

// Returns none if every entry is zero.
fn find_largest(rows: [Row]) -> (Int, Int)? {
  var largest = 0.0, found: (Int, Int)? = none
  for i, row in rows {
    for j, entry in row.entries {
      if entry.abs() > largest { (largest, found) = (entry.abs(), (i, j)) }
    }
  }

  found
}
