// Recognizes singular matrices, and reduces them to a smaller core that the iterations can work on.
import ./blocks
import ./lu
import ./matrix { Matrix }
import ./problem { Problem }

// An entry that cancels to this share of the terms that made it is taken to be rounding noise.
// Comparing it with its own terms, and not with the whole matrix, spares one that's merely small.
const noise = 64.0 * F64.epsilon()

// Whether the matrix is singular, or so nearly that rounding its entries could make it so. Entries
// that aren't on a cycle have no effect on that, and eliminating them could only add cancellation.
pub fn is_singular(square: Matrix) -> Bool {
  split(blocks.cycles_only(square)).left.width < square.width
}

// If A = left * right, and the core is right * left, then A^t = left * core^(t - 1) * right for any
// t above 0. The core has A's nonzero eigenvalues. An invertible matrix is its own core.
pub type Reduced { pub readonly core: Matrix, outer: Split? }

type Split { left: Matrix, right: Matrix }

pub fn reduce(square: Matrix) -> Reduced {
  if not is_singular(square) { return Reduced { core: square, outer: none } }
  outer = split(square)
  Reduced { core: outer.right.times(outer.left), outer }
}

// Turns a positive power of the core into the same power of the matrix.
pub fn Reduced.expand(self, core_power: Matrix) -> Matrix fails Problem {
  outer = @outer else return core_power
  factors = lu.factor(@core) else fail :singular
  outer.left.times(factors.solve(core_power)).times(outer.right)
}

// Gaussian elimination that takes the largest entry as each pivot, until nothing is left. The
// number of steps is the rank.
fn split(square: Matrix) -> Split {
  var rest = copy square.rows, floors = square.rows.map(row => row.map(x => noise * x.abs()))
  var columns = List<List<F64>>(), rows = List<List<F64>>()
  while rows.size < square.width and find_largest(rest) is some((i, j)) {
    pivot_row = copy rest[i]
    multipliers = rest.map(row => row[j] / pivot_row[j])
    for k, multiplier in multipliers {
      if multiplier != 0.0 {
        eliminate(edit rest[k], edit floors[k], multiplier, pivot_row)
      }
    }

    columns.push(multipliers)
    rows.push(pivot_row)
  }

  left = Matrix.filled_by(square.width, columns.size, (i, j) => columns[j][i])
  Split { left, right: Matrix.of_width(square.width, rows) }
}

// `floors` holds the size below which each entry of the row is noise.
simd fn eliminate(edit row: [F64], edit floors: [F64], multiplier: F64, pivot_row: [F64]) {
  require floors.size == row.size, pivot_row.size == row.size

  for j in 0..row.size {
    term = multiplier * pivot_row[j]
    floors[j] += noise * term.abs()
    row[j] = if (row[j] - term).abs() <= floors[j] { 0.0 } else { row[j] - term }
  }
}

// Returns none if every entry is zero.
fn find_largest(rows: [List<F64>]) -> (Int, Int)? {
  var largest = 0.0, found: (Int, Int)? = none
  for i, row in rows {
    for j, entry in row {
      if entry.abs() > largest { (largest, found) = (entry.abs(), (i, j)) }
    }
  }

  found
}
