// Recognizes singular matrices, and reduces them to a smaller core that the iterations can work on.
import ./blocks { Grouping }
import ./fast_states { has_fast_state }
import ./lu
import ./matrix { Matrix, add_multiple }
import ./problem { Problem }

// An entry that cancels to this share of the terms that made it is taken to be rounding noise.
// Comparing it with its own terms, and not with the whole matrix, spares one that's merely small.
pub const noise = 64.0 * F64.epsilon()

// A pivot is firm if it's this many times its noise. A smooth kernel has some that aren't.
const firmness = 1e3

// Those put the eigenvectors of zero wholly in doubt. That's no sign that one is missing, so then
// no more doubt than this is counted.
const largest_doubt = 1e-3

// Multiples of rows and of columns that are both this large cost an answer four digits.
const largest_multiple = 100.0

// Whether the matrix is singular, or so nearly that rounding its entries could make it so. Entries
// that aren't on a cycle have no effect on that, and eliminating them could only add cancellation.
pub fn is_singular(square: Matrix) -> Bool fails Problem {
  Elimination.of(blocks.cycles_only(square, links: square)).pivots.size < square.width
}

// If A = left * right, and the core is right * left, then A^t = left * core^(t - 1) * right for any
// t above 0. The core has A's nonzero eigenvalues. An invertible matrix is its own core.
pub type Reduced { pub readonly core: Matrix, outer: Split? }

// `quotient` is core^-1 * right, where that could be found without inverting the core.
type Split { left: Matrix, right: Matrix, quotient: Matrix? = none }

// Fails if the zero eigenvalues lack a full set of eigenvectors, since there's then no such power.
pub fn reduce(square: Matrix, grouping: Grouping) -> Reduced fails Problem {
  groups = Elimination.of(blocks.cycles_only(square, links: square))
  if groups.pivots.size == square.width { return Reduced { core: square, outer: none } }
  if groups.lacks_eigenvector() { fail :singular }

  // The links between groups change no eigenvalue, so any rank that they add costs an eigenvector.
  found = Elimination.of(square)
  if found.pivots.count(pivot => pivot.is_firm) > groups.pivots.size { fail :singular }
  by_groups = if grouping is :by_groups and has_fast_state(square) {
    split_at(groups.pivots, square)
  } else {
    none
  }

  outer = by_groups else found.split()
  Reduced { core: outer.right.times(outer.left), outer }
}

// Turns a positive power of the core into the same power of the matrix.
pub fn Reduced.expand(self, core_power: Matrix) -> Matrix fails Problem {
  outer = @outer else return core_power
  if outer.quotient is some(quotient) { return outer.left.times(core_power).times(quotient) }
  factors = lu.factor(@core) else fail :singular
  outer.left.times(factors.solve(core_power)).times(outer.right)
}

// The largest entries make the best pivots, but they mix the groups, which loses a fast state's
// tiny eigenvalue. The groups' own pivots keep it. The matrix has to be in triangular order.
// Returns none if its other rows and columns are such large multiples of theirs that they'd cancel.
fn split_at(pivots: [Pivot], square: Matrix) -> Split? fails Problem {
  ordered = pivots.map(pivot => (pivot.row, pivot.column)).sorted()
  (rows, columns) = (ordered.map(place => place.0), ordered.map(place => place.1))
  of_columns = try multiples(square, rows, columns)

  // Reversing the transpose keeps it in triangular order.
  of_rows = try multiples(square.transposed(), columns.reversed(), rows.reversed())
  left = Matrix(of_rows.rows.reversed()).transposed()
  quotient = (try lu.factor(of_columns.times(left))).solve(of_columns)
  Split { left, right: square.select_rows(rows), quotient }
}

// How much of each of these columns there is in each of the matrix's, going by these rows.
fn multiples(square: Matrix, rows: [Int], columns: [Int]) -> Matrix? fails Problem {
  var found = (try lu.factor(square.pick(rows, columns))).solve(square.select_rows(rows)).rows
  for i, edit row in found {
    for k, column in columns {
      row[column] = if i == k { 1.0 } else { 0.0 }
    }
  }

  if found.all(row => row.all(x => x.abs() <= largest_multiple)) { Matrix(found) } else { none }
}

// Gaussian elimination that takes the largest entry as each pivot, until only noise is left. The
// number of pivots is the rank.
type Elimination { pivots: List<Pivot>, rest: Remainder }

// Its row's entries at the time, and how much of them was taken from each row.
type Pivot {
  row: Int,
  column: Int,
  is_firm: Bool,
  entries: List<F64>,
  row_weights: List<F64>,
  column_weights: List<F64>,
  multipliers: List<F64>,
}

// `doubts` is any noise that the entries have already, beyond their own rounding.
fn Elimination.of(square: Matrix, doubts: Matrix? = none) -> Elimination fails Problem {
  var rest = Remainder(square, doubts), pivots = List<Pivot>()
  while pivots.size < square.width and find_largest(rest.entries) is some((i, j)) {
    if not rest.entries[i][j].is_finite() { fail :overflow }
    inherited = rest.inherited_floors(rest.row_weights[i])
    floor = rest.floor(inherited, j)
    if rest.entries[i][j].abs() <= floor {
      rest.clear_noise(i, inherited)
      continue
    }

    pivots.push(rest.eliminate(i, j, floor))
  }

  Elimination { pivots, rest }
}

fn Elimination.split(self) -> Split {
  Split {
    left: @stacked(pivot => pivot.multipliers).transposed(),
    right: @stacked(pivot => pivot.entries),
  }
}

// A matrix with a row for each pivot.
fn Elimination.stacked(self, row: fn(Pivot) -> List<F64>) -> Matrix {
  Matrix.of_width(@rest.entries.size, @pivots.map(pivot => row(pivot)))
}

// The weights that cancel the other rows and columns are the left and right eigenvectors of zero.
// They're a full set just if their product has an inverse.
fn Elimination.lacks_eigenvector(self) -> Bool fails Problem {
  (rows, columns) = (@others(pivot => pivot.row), @others(pivot => pivot.column))
  left = Matrix(@rest.row_weights).select_rows(rows)
  right = Matrix(@rest.column_weights).select_rows(columns).transposed()

  // The product has noise from adding up those weights.
  row_weights = @stacked(pivot => pivot.row_weights)
  column_weights = @stacked(pivot => pivot.column_weights).transposed()
  taken = @split().left.select_rows(rows)
  ratios = @stacked(pivot => pivot.divide(pivot.entries)).transposed().select_rows(columns)
  terms = taken
    .term_sums(row_weights)
    .term_sums(right)
    .plus(left.term_sums(column_weights).term_sums(ratios.transposed()))

  // It also has the matrix's own, through the inverse of the pivots' rows and columns.
  inverse = column_weights.times(@stacked(pivot => pivot.divide(pivot.row_weights)))
  var doubts = @rest.noise_between(left, inverse.times(right))
    .plus(@rest.noise_between(left.times(inverse), right))
    .plus(terms, noise)
  if not (doubts.is_finite() and @pivots.all(pivot => pivot.is_firm)) {
    doubts = Matrix(doubts.rows.map(row => row.map(x => x.min_ignoring_nan(largest_doubt))))
  }

  Elimination.of(left.times(right), doubts).pivots.size < rows.size
}

// The rows, or the columns, that have no pivot.
fn Elimination.others(self, index: fn(Pivot) -> Int) -> List<Int> {
  used = @pivots.map(pivot => index(pivot))
  List.filled_by(@rest.entries.size, i => i).filter(i => not used.has(i))
}

fn Pivot.divide(self, values: [F64]) -> List<F64> { values.map(x => x / @entries[@column]) }

// What elimination has left of a matrix. Each entry is a weighted sum of the matrix's rows and
// columns, and inherits their noise by the same weights. Passing a bound on from step to step
// wouldn't do, since that can't tell noise that adds up from noise that cancels.
type Remainder {
  entries: List<List<F64>>,
  // The noise that each entry can have from its own terms.
  own_floors: List<List<F64>>,
  row_weights: List<List<F64>>,
  column_weights: List<List<F64>>,
}

fn Remainder.new(square: Matrix, doubts: Matrix?) -> Remainder {
  var floors = square.magnitudes().scaled(noise)
  if doubts is some(more) { floors = floors.plus(more) }
  Remainder {
    entries: square.rows,
    own_floors: floors.rows,
    row_weights: Matrix.identity(square.width).rows,
    column_weights: Matrix.identity(square.width).rows,
  }
}

// Clears the pivot's row and column.
fn Remainder.eliminate(edit self, i: Int, j: Int, floor: F64) -> Pivot {
  (pivot_row, pivot) = (copy @entries[i], @entries[i][j])
  (row_weights, column_weights) = (copy @row_weights[i], copy @column_weights[j])
  floors = pivot_row.map(x => noise * x.abs())
  multipliers = @entries.map(row => row[j] / pivot)
  for k, multiplier in multipliers {
    add_multiple(edit @entries[k], -multiplier, pivot_row)
    @entries[k][j] = 0.0
    add_multiple(edit @own_floors[k], multiplier.abs(), floors)
    add_multiple(edit @row_weights[k], -multiplier, row_weights)
    add_multiple(edit @column_weights[k], -pivot_row[k] / pivot, column_weights)
  }

  is_firm = pivot.abs() >= firmness * floor
  Pivot { row: i, column: j, is_firm, entries: pivot_row, row_weights, column_weights, multipliers }
}

// The most noise that a weighted sum of rows has from any one entry of each column.
fn Remainder.inherited_floors(self, weights: [F64]) -> List<F64> {
  var largest = List.filled(@entries.size, 0.0)
  for k, weight in weights {
    if weight == 0.0 { continue }
    for j, floor in @own_floors[k] { largest[j] = max(largest[j], weight.abs() * floor) }
  }

  largest
}

// The size below which entry j of that row is noise.
fn Remainder.floor(self, inherited: [F64], j: Int) -> F64 {
  largest_term(inherited, @column_weights[j])
}

// The same for each entry of left * the matrix * right.
fn Remainder.noise_between(self, left: Matrix, right: Matrix) -> Matrix {
  (inherited, columns) = (left.rows.map(row => @inherited_floors(row)), right.transposed())
  Matrix.filled_by(
    left.height(),
    right.width,
    (i, j) => largest_term(inherited[i], columns.rows[j]),
  )
}

fn largest_term(floors: [F64], weights: [F64]) -> F64 {
  var largest = 0.0
  for k, weight in weights { largest = max(largest, weight.abs() * floors[k]) }
  largest
}

fn Remainder.clear_noise(edit self, i: Int, inherited: [F64]) {
  for j in 0..@entries.size {
    size = @entries[i][j].abs()
    if size > 0.0 and size <= @floor(inherited, j) {
      @entries[i][j] = 0.0

      // What's cleared may not all have been noise, so this is a change that others can inherit.
      @own_floors[i][j] += size
    }
  }
}

// Returns none if every entry is zero.
fn find_largest(rows: [List<F64>]) -> (Int, Int)? {
  var largest = 0.0, found: (Int, Int)? = none
  for i, row in rows {
    for j, entry in row {
      if entry.abs() > largest { (largest, found) = (entry.abs(), (i, j)) }
    }
  }

  found
}
