// Recognizes singular matrices, and reduces them to a smaller core that the iterations can work on.
import ./blocks
import ./lu
import ./matrix { Matrix, add_multiple }
import ./problem { Problem }

// An entry that cancels to this share of the terms that made it is taken to be rounding noise.
// Comparing it with its own terms, and not with the whole matrix, spares one that's merely small.
pub const noise = 64.0 * F64.epsilon()

// Whether the matrix is singular, or so nearly that rounding its entries could make it so. Entries
// that aren't on a cycle have no effect on that, and eliminating them could only add cancellation.
pub fn is_singular(square: Matrix) -> Bool fails Problem {
  split(blocks.cycles_only(square, links: square)).left.width < square.width
}

// If A = left * right, and the core is right * left, then A^t = left * core^(t - 1) * right for any
// t above 0. The core has A's nonzero eigenvalues. An invertible matrix is its own core.
pub type Reduced { pub readonly core: Matrix, outer: Split? }

type Split { left: Matrix, right: Matrix }

pub fn reduce(square: Matrix) -> Reduced fails Problem {
  if not is_singular(square) { return Reduced { core: square, outer: none } }
  outer = split(square)
  Reduced { core: outer.right.times(outer.left), outer }
}

// Turns a positive power of the core into the same power of the matrix.
pub fn Reduced.expand(self, core_power: Matrix) -> Matrix fails Problem {
  outer = @outer else return core_power
  factors = lu.factor(@core) else fail :singular
  outer.left.times(factors.solve(core_power)).times(outer.right)
}

// Gaussian elimination that takes the largest entry as each pivot, until only noise is left. The
// number of steps is the rank.
fn split(square: Matrix) -> Split fails Problem {
  var rest = Remainder(square)
  var columns = List<List<F64>>(), rows = List<List<F64>>()
  while rows.size < square.width and find_largest(rest.entries) is some((i, j)) {
    if not rest.entries[i][j].is_finite() { fail :overflow }
    inherited = rest.inherited_floors(i)
    if rest.entries[i][j].abs() <= rest.floor(inherited, j) {
      rest.clear_noise(i, inherited)
      continue
    }

    rows.push(rest.entries[i])
    columns.push(rest.eliminate(i, j))
  }

  left = Matrix.filled_by(square.width, columns.size, (i, j) => columns[j][i])
  Split { left, right: Matrix.of_width(square.width, rows) }
}

// What elimination has left of a matrix. Each entry is a weighted sum of the matrix's rows and
// columns, and inherits their noise by the same weights. Passing a bound on from step to step
// wouldn't do, since that can't tell noise that adds up from noise that cancels.
type Remainder {
  entries: List<List<F64>>,
  // The noise that each entry can have from its own terms.
  own_floors: List<List<F64>>,
  row_weights: List<List<F64>>,
  column_weights: List<List<F64>>,
}

fn Remainder.new(square: Matrix) -> Remainder {
  Remainder {
    entries: square.rows,
    own_floors: square.rows.map(row => row.map(x => noise * x.abs())),
    row_weights: Matrix.identity(square.width).rows,
    column_weights: Matrix.identity(square.width).rows,
  }
}

// Clears the pivot's row and column, and returns how much of that row was taken from each row.
fn Remainder.eliminate(edit self, i: Int, j: Int) -> List<F64> {
  (pivot_row, pivot) = (copy @entries[i], @entries[i][j])
  (row_weights, column_weights) = (copy @row_weights[i], copy @column_weights[j])
  floors = pivot_row.map(x => noise * x.abs())
  multipliers = @entries.map(row => row[j] / pivot)
  for k, multiplier in multipliers {
    add_multiple(edit @entries[k], -multiplier, pivot_row)
    @entries[k][j] = 0.0
    add_multiple(edit @own_floors[k], multiplier.abs(), floors)
    add_multiple(edit @row_weights[k], -multiplier, row_weights)
    add_multiple(edit @column_weights[k], -pivot_row[k] / pivot, column_weights)
  }

  multipliers
}

// The most noise that this row has from any one entry of each column.
fn Remainder.inherited_floors(self, i: Int) -> List<F64> {
  var largest = List.filled(@entries.size, 0.0)
  for k, weight in @row_weights[i] {
    if weight == 0.0 { continue }
    for j, floor in @own_floors[k] { largest[j] = max(largest[j], weight.abs() * floor) }
  }

  largest
}

// The size below which entry j of that row is noise.
fn Remainder.floor(self, inherited: [F64], j: Int) -> F64 {
  var largest = 0.0
  for k, weight in @column_weights[j] { largest = max(largest, weight.abs() * inherited[k]) }
  largest
}

fn Remainder.clear_noise(edit self, i: Int, inherited: [F64]) {
  for j in 0..@entries.size {
    size = @entries[i][j].abs()
    if size > 0.0 and size <= @floor(inherited, j) {
      @entries[i][j] = 0.0

      // What's cleared may not all have been noise, so this is a change that others can inherit.
      @own_floors[i][j] += size
    }
  }
}

// Returns none if every entry is zero.
fn find_largest(rows: [List<F64>]) -> (Int, Int)? {
  var largest = 0.0, found: (Int, Int)? = none
  for i, row in rows {
    for j, entry in row {
      if entry.abs() > largest { (largest, found) = (entry.abs(), (i, j)) }
    }
  }

  found
}
