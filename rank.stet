// Finds a matrix's rank by elimination, which has to tell a small entry from rounding noise.
import ./blocks
import ./matrix { Matrix, add_multiple }
import ./problem { Problem }

// An entry that cancels to this share of the terms that made it is taken to be rounding noise.
// Comparing it with its own terms, and not with the whole matrix, spares one that's merely small.
pub const noise = 64.0 * F64.epsilon()

// A pivot is firm if it's this many times its noise. A smooth kernel has some that aren't.
const firmness = 1e3

// Whether the matrix is singular, or so nearly that rounding its entries could make it so.
pub fn is_singular(square: Matrix) -> Bool fails Problem {
  Elimination.within_groups(square).pivots.size < square.width
}

// Gaussian elimination that takes the largest entry as each pivot, until only noise is left. The
// number of pivots is the rank.
pub type Elimination { pub readonly pivots: List<Pivot>, pub readonly rest: Remainder }

pub data Pivot {
  row: Int,
  column: Int,
  is_firm: Bool,
  // Its row of the remainder, at the time.
  entries: List<F64>,
  // How much of each of the matrix's rows there was in that row, and of each column in its column.
  row_weights: List<F64>,
  column_weights: List<F64>,
  // How much of its entries was taken from each row.
  multipliers: List<F64>,
}

// Leaves out the entries that aren't on a cycle. They change no eigenvalue, and eliminating them
// could only add cancellation.
pub fn Elimination.within_groups(square: Matrix) -> Elimination fails Problem {
  Elimination.of(blocks.cycles_only(square, links: square))
}

// `doubts` is any noise that the entries have already, beyond their own rounding.
pub fn Elimination.of(square: Matrix, doubts: Matrix? = none) -> Elimination fails Problem {
  var rest = Remainder(square, doubts), pivots = List<Pivot>()
  while pivots.size < square.width and find_largest(rest.entries) is some((i, j)) {
    if not rest.entries[i][j].is_finite() { fail :overflow }
    inherited = rest.inherited_floors(rest.row_weights[i])
    floor = rest.floor(inherited, j)
    if rest.entries[i][j].abs() <= floor {
      rest.clear_noise(i, inherited)
      continue
    }

    pivots.push(rest.eliminate(i, j, floor))
  }

  Elimination { pivots, rest }
}

// A matrix with a row for each pivot.
pub fn Elimination.stacked(self, row: fn(Pivot) -> List<F64>) -> Matrix {
  Matrix.of_width(@rest.entries.size, @pivots.map(pivot => row(pivot)))
}

// What elimination has left of a matrix. Each entry is a weighted sum of the matrix's rows and
// columns, and inherits their noise by the same weights. Passing a bound on from step to step
// wouldn't do, since that can't tell noise that adds up from noise that cancels.
pub type Remainder {
  entries: List<List<F64>>,
  // The noise that each entry can have from its own terms.
  own_floors: List<List<F64>>,
  pub readonly row_weights: List<List<F64>>,
  pub readonly column_weights: List<List<F64>>,
}

fn Remainder.new(square: Matrix, doubts: Matrix?) -> Remainder {
  var floors = square.magnitudes().scaled(noise)
  if doubts is some(more) { floors = floors.plus(more) }
  Remainder {
    entries: square.rows,
    own_floors: floors.rows,
    row_weights: Matrix.identity(square.width).rows,
    column_weights: Matrix.identity(square.width).rows,
  }
}

// Clears the pivot's row and column.
fn Remainder.eliminate(edit self, i: Int, j: Int, floor: F64) -> Pivot {
  (pivot_row, pivot) = (copy @entries[i], @entries[i][j])
  (row_weights, column_weights) = (copy @row_weights[i], copy @column_weights[j])
  floors = pivot_row.map(x => noise * x.abs())
  multipliers = @entries.map(row => row[j] / pivot)
  for k, multiplier in multipliers {
    add_multiple(edit @entries[k], -multiplier, pivot_row)
    @entries[k][j] = 0.0
    add_multiple(edit @own_floors[k], multiplier.abs(), floors)
    add_multiple(edit @row_weights[k], -multiplier, row_weights)
    add_multiple(edit @column_weights[k], -pivot_row[k] / pivot, column_weights)
  }

  is_firm = pivot.abs() >= firmness * floor
  Pivot { row: i, column: j, is_firm, entries: pivot_row, row_weights, column_weights, multipliers }
}

// The most noise that a weighted sum of rows has from any one entry of each column.
fn Remainder.inherited_floors(self, weights: [F64]) -> List<F64> {
  var largest = List.filled(@entries.size, 0.0)
  for k, weight in weights {
    if weight == 0.0 { continue }
    for j, floor in @own_floors[k] { largest[j] = max(largest[j], weight.abs() * floor) }
  }

  largest
}

// The size below which entry j of that row is noise.
fn Remainder.floor(self, inherited: [F64], j: Int) -> F64 {
  largest_term(inherited, @column_weights[j])
}

// The size below which each entry of left * the matrix * right is noise.
pub fn Remainder.noise_between(self, left: Matrix, right: Matrix) -> Matrix {
  (inherited, columns) = (left.rows.map(row => @inherited_floors(row)), right.transposed())
  Matrix.filled_by(
    left.height(),
    right.width,
    (i, j) => largest_term(inherited[i], columns.rows[j]),
  )
}

fn largest_term(floors: [F64], weights: [F64]) -> F64 {
  var largest = 0.0
  for k, weight in weights { largest = max(largest, weight.abs() * floors[k]) }
  largest
}

fn Remainder.clear_noise(edit self, i: Int, inherited: [F64]) {
  for j in 0..@entries.size {
    size = @entries[i][j].abs()
    if size > 0.0 and size <= @floor(inherited, j) {
      @entries[i][j] = 0.0

      // What's cleared may not all have been noise, so this is a change that others can inherit.
      @own_floors[i][j] += size
    }
  }
}

// Returns none if every entry is zero.
fn find_largest(rows: [List<F64>]) -> (Int, Int)? {
  var largest = 0.0, found: (Int, Int)? = none
  for i, row in rows {
    for j, entry in row {
      if entry.abs() > largest { (largest, found) = (entry.abs(), (i, j)) }
    }
  }

  found
}
