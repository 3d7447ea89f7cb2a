// Dense matrices of floats, and the arithmetic that the other modules are built from.
import random
import ./problem { Problem }

pub type Matrix { pub readonly rows: List<List<F64>>, pub readonly width: Size }
  where every row in rows { row.size == width }

pub Matrix is Equal

pub Matrix is Shown {
  fn text(self) -> Text { "{@rows}" }
}

pub fn Matrix.new(take rows: List<List<F64>>) -> Matrix fails Problem {
  width = rows.first()?.size else 0
  if rows.any(row => row.size != width) { fail :ragged_rows }
  Matrix { rows, width }
}

internal fn Matrix.of_width(width: Size, take rows: List<List<F64>>) -> Matrix {
  require every row in rows { row.size == width }

  Matrix { rows, width }
}

// Builds a matrix from a function of each entry's row and column.
pub inline fn Matrix.filled_by(height: Size, width: Size, entry: fn(Int, Int) -> F64) -> Matrix {
  Matrix { rows: List.filled_by(height, i => List.filled_by(width, j => entry(i, j))), width }
}

pub fn Matrix.zero(height: Size, width: Size) -> Matrix {
  Matrix.filled_by(height, width, (_, _) => 0.0)
}

pub fn Matrix.identity(size: Size) -> Matrix {
  Matrix.filled_by(size, size, (i, j) => if i == j { 1.0 } else { 0.0 })
}

pub fn Matrix.height(self) -> Size { @rows.size }

pub fn Matrix.is_square(self) -> Bool { @rows.size == @width }

pub fn Matrix.at(self, row: Int, column: Int) -> F64 {
  require 0 <= row < @rows.size, 0 <= column < @width

  @rows[row][column]
}

pub fn Matrix.is_finite(self) -> Bool { @rows.all(row => row.all(x => x.is_finite())) }

internal spec fn Matrix.has_entry(self, row: Int, column: Int) -> Bool {
  0 <= row < @rows.size and 0 <= column < @width
}

pub spec fn Matrix.is_zero(self) -> Bool {
  every i in 0..@rows.size {
    every j in 0..@width { @rows[i][j] == 0.0 }
  }
}

pub spec fn Matrix.is_identity(self) -> Bool {
  @rows.size == @width and every i in 0..@width {
    every j in 0..@width {
      @rows[i][j] == if i == j { 1.0 } else { 0.0 }
    }
  }
}

pub fn Matrix.scaled(self, factor: F64) -> Matrix {
  Matrix.filled_by(@height(), @width, (i, j) => factor * @at(i, j))
}

internal fn Matrix.magnitudes(self) -> Matrix {
  Matrix.filled_by(@height(), @width, (i, j) => @at(i, j).abs())
}

// What each entry of the product would come to, if none of its terms cancelled.
internal fn Matrix.term_sums(self, other: Matrix) -> Matrix {
  @magnitudes().times(other.magnitudes())
}

internal fn Matrix.transposed(self) -> Matrix {
  Matrix.filled_by(@width, @height(), (i, j) => @at(j, i))
}

// Moves each entry by up to this share of itself. The same seed always moves them in the same way.
internal fn Matrix.shake(edit self, share: F64, seed: Int) {
  for i, edit row in @rows {
    start = (89 * seed + 37 * i) & 1023
    for j, edit x in row { x *= 1.0 + share * jitters[(start + j) & 1023] }
  }
}

// Numbers from -1 to 1. Drawing fresh ones would cost as much as a small matrix's product.
const jitters: List<F64> = draw_jitters()

fn draw_jitters() -> List<F64> {
  var rng = random.new(0)
  List.filled_by(1024, _ => 2.0 * rng.float() - 1.0)
}

// Returns self + factor * other.
pub fn Matrix.plus(self, other: Matrix, factor: F64 = 1.0) -> Matrix {
  require other.rows.size == @rows.size, other.width == @width

  Matrix.filled_by(@height(), @width, (i, j) => @at(i, j) + factor * other.at(i, j))
}

pub fn Matrix.minus(self, other: Matrix) -> Matrix {
  require other.rows.size == @rows.size, other.width == @width

  @plus(other, -1.0)
}

pub fn Matrix.times(self, other: Matrix) -> Matrix {
  require other.rows.size == @width
  claim result.is_zero_without_terms(self, other)

  var product = Matrix.zero(@height(), other.width)
  product.add_product(self, other)
  product
}

// Whether this has the shape of a * b, and nothing where each of that product's terms has a zero.
internal spec fn Matrix.is_zero_without_terms(self, a: Matrix, b: Matrix) -> Bool {
  @rows.size == a.rows.size and @width == b.width and every i in 0..@rows.size {
    every j in 0..@width {
      if has_no_terms(a.rows[i], b.rows, j) { is_zero_or_nan(@rows[i][j]) }
    }
  }
}

// Overwrites this with a * b. For a small matrix, making a new one costs as much as the arithmetic.
internal fn Matrix.set_product(edit self, a: Matrix, b: Matrix) {
  for edit row in @rows { row.fill(0.0) }
  @add_product(a, b)
}

fn Matrix.add_product(edit self, a: Matrix, b: Matrix) {
  require a.rows.size == @rows.size, a.width == b.rows.size, b.width == @width

  for pair in 0..@rows.size / 2 {
    (i, k) = (2 * pair, 2 * pair + 1)
    @rows.edit_two(i, k, (edit row, edit next) => {
      add_weighted_rows_twice(edit row, edit next, a.rows[i], a.rows[k], b.rows)
    })
  }

  last = @rows.size - 1
  if @rows.size % 2 == 1 { add_weighted_rows(edit @rows[last], a.rows[last], b.rows) }
}

// Whether the indexes are in rising order, from 0 up to but not including `end`.
internal spec fn rise_within(indexes: [Int], end: Int) -> Bool {
  every k in 0..indexes.size {
    0 <= indexes[k] < end and every earlier in 0..k { indexes[earlier] < indexes[k] }
  }
}

// The square matrix that's made of these rows and the same columns, in this order.
internal fn Matrix.select(self, indexes: [Int]) -> Matrix {
  require every i in indexes { 0 <= i < @rows.size and i < @width }
  claim never panics

  Matrix.filled_by(indexes.size, indexes.size, (i, j) => @at(indexes[i], indexes[j]))
}

// The entries where these rows meet these columns.
internal fn Matrix.pick(self, rows: [Int], columns: [Int]) -> Matrix {
  Matrix.filled_by(rows.size, columns.size, (i, j) => @at(rows[i], columns[j]))
}

// These rows, with all of their columns.
internal fn Matrix.select_rows(self, indexes: [Int]) -> Matrix {
  require every i in indexes { 0 <= i < @rows.size }

  Matrix.filled_by(indexes.size, @width, (i, j) => @at(indexes[i], j))
}

// These rows, with just one of their columns.
internal fn Matrix.select_column(self, indexes: [Int], column: Int) -> Matrix {
  require every i in indexes { 0 <= i < @rows.size }, 0 <= column < @width

  Matrix.filled_by(indexes.size, 1, (i, _) => @at(indexes[i], column))
}

// Overwrites the entries that `select` would read.
internal fn Matrix.place(edit self, indexes: [Int], block: Matrix) {
  claim @rows.size == old @rows.size and @width == old @width
  claim @differs_only_by(old self, indexes, block)
  claim if @has_room(indexes, block) { @holds_rows(indexes, block, indexes.size) }

  for i, row in indexes {
    for j, column in indexes {
      invariant if @has_room(indexes, block) {
        @holds_rows(indexes, block, i)
          and every k in 0..j { identical(@rows[row][indexes[k]], block.rows[i][k]) }
      }

      @rows[row][column] = block.at(i, j)
    }
  }
}

internal spec fn Matrix.has_room(self, indexes: [Int], block: Matrix) -> Bool {
  @is_square()
    and rise_within(indexes, @width)
    and block.is_square()
    and block.width == indexes.size
}

// Whether `select` would give the first `count` rows of the block.
internal spec fn Matrix.holds_rows(self, indexes: [Int], block: Matrix, count: Int) -> Bool {
  @is_square()
    and block.is_square()
    and block.width == indexes.size
    and count <= indexes.size
    and every i in 0..count {
      every j in 0..indexes.size {
        0 <= indexes[i] < @width
          and 0 <= indexes[j] < @width
          and identical(@rows[indexes[i]][indexes[j]], block.rows[i][j])
      }
    }
}

internal spec fn Matrix.differs_only_by(
  self,
  before: Matrix,
  indexes: [Int],
  block: Matrix,
) -> Bool {
  every i in 0..@rows.size {
    every j in 0..@width {
      identical(@rows[i][j], before.rows[i][j])
        or (indexes.has(i)
          and indexes.has(j)
          and (@rows[i][j].is_finite() or not block.is_finite()))
    }
  }
}

// `select` reads back what `place` wrote.
internal proof fn placed_is_selected(matrix: Matrix, indexes: [Int], block: Matrix) {
  require matrix.holds_rows(indexes, block, indexes.size)
  claim identical(matrix.select(indexes), block)
}

// `place` leaves alone what `select` reads at other indexes.
internal proof fn others_are_kept(
  after: Matrix,
  before: Matrix,
  indexes: [Int],
  block: Matrix,
  others: [Int],
) {
  require after.is_square(), before.is_square(), after.width == before.width
  require after.differs_only_by(before, indexes, block)
  require every i in others { 0 <= i < after.width and not indexes.has(i) }
  claim identical(after.select(others), before.select(others))
}

// The largest magnitude of any entry, or NaN if there's one among them.
internal fn Matrix.largest_entry(self) -> F64 {
  claim result.is_nan() or @rows.all(row => row.all(x => x.abs() <= result))
  claim result.is_nan() or result == 0.0 or @rows.any(row => row.any(x => x.abs() == result))
  claim result.is_nan() or result > 0.0 or identical(result, 0.0)

  var largest = 0.0
  for row in @rows {
    for x in row {
      if x.is_nan() { return x }
      if x.abs() > largest { largest = x.abs() }
    }
  }

  largest
}

// The largest difference from `expected`, as a share of its largest entry.
internal fn Matrix.relative_error(self, expected: Matrix) -> F64 {
  require expected.rows.size == @rows.size, expected.width == @width

  // No entry is further off than this says, and a NaN can't hide.
  claim result.is_nan() or every i in 0..@rows.size {
    every j in 0..@width {
      miss = (@rows[i][j] - expected.rows[i][j]).abs()
      miss == 0.0 or miss / expected.largest_entry() <= result
    }
  }

  misses = @minus(expected)
  difference = misses.largest_entry()
  spec scale = expected.largest_entry()
  prove every i in 0..@rows.size {
    every j in 0..@width {
      is_covered(@rows[i][j] - expected.rows[i][j], difference, scale)
    }
  } by {
    prove identical(misses.rows[i][j], @rows[i][j] + -1.0 * expected.rows[i][j])
    largest_miss_covers(@rows[i][j], expected.rows[i][j], difference, scale)
  }

  if difference == 0.0 { 0.0 } else { difference / expected.largest_entry() }
}

spec fn is_covered(miss: F64, largest: F64, scale: F64) -> Bool {
  miss.abs() == 0.0
    or (largest != 0.0 and ((largest / scale).is_nan() or miss.abs() / scale <= largest / scale))
}

proof fn largest_miss_covers(x: F64, y: F64, largest: F64, scale: F64) {
  require largest.is_nan() or (x + -1.0 * y).abs() <= largest
  require scale.is_nan() or scale > 0.0 or identical(scale, 0.0)
  claim is_covered(x - y, largest, scale)

  prove (x + -1.0 * y).is_nan() or x + -1.0 * y == x - y
  prove largest.is_nan() or (x - y).abs() <= largest
}

internal fn Matrix.trace(self) -> F64 {
  var total = 0.0
  for i, row in @rows { total += row[i] }
  total
}

// The largest sum of magnitudes down a column, which bounds how fast the matrix's powers can grow.
internal fn Matrix.norm(self) -> F64 {
  var sums = List.filled(@width, 0.0)
  for row in @rows {
    for j, x in row { sums[j] += x.abs() }
  }

  sums.max() else 0.0
}

// What a sum of products comes to if each has a zero factor, since 0 times infinity is NaN.
internal spec fn is_zero_or_nan(x: F64) -> Bool { x == 0.0 or x.is_nan() }

// Whether each term of this column's weighted sum has such a factor.
internal spec fn has_no_terms(weights: [F64], rows: [List<F64>], column: Int) -> Bool {
  weights.size == rows.size and every k in 0..rows.size {
    0 <= column < rows[k].size and (is_zero_or_nan(weights[k]) or is_zero_or_nan(rows[k][column]))
  }
}

// Adds weights[k] * rows[k] to total, for each k. Nearly all of the package's time is spent here.
// Taking four rows in a pass saves most of the loads and stores of total.
internal simd fn add_weighted_rows(edit total: [F64], weights: [F64], rows: [List<F64>]) {
  require weights.size == rows.size
  claim every j in 0..total.size {
    if is_zero_or_nan((old total)[j]) and has_no_terms(weights, rows, j) {
      is_zero_or_nan(total[j])
    }
  }

  size = total.size
  var k = 0
  while k + 4 <= rows.size {
    (a, b, c, d) = (weights[k], weights[k + 1], weights[k + 2], weights[k + 3])
    if a != 0.0 or b != 0.0 or c != 0.0 or d != 0.0 {
      (p, q, r, s) =
        (rows[k][..size], rows[k + 1][..size], rows[k + 2][..size], rows[k + 3][..size])
      for j in 0..size { total[j] += (a * p[j] + b * q[j]) + (c * r[j] + d * s[j]) }
    }

    k += 4
  }

  for last in k..rows.size { add_multiple(edit total, weights[last], rows[last]) }
}

// The same sums for two totals at once, which reads each of the rows half as often.
simd fn add_weighted_rows_twice(
  edit total: [F64],
  edit next: [F64],
  weights: [F64],
  next_weights: [F64],
  rows: [List<F64>],
) {
  require weights.size == rows.size, next_weights.size == rows.size, next.size == total.size
  claim every j in 0..total.size {
    if is_zero_or_nan((old total)[j]) and has_no_terms(weights, rows, j) {
      is_zero_or_nan(total[j])
    }
  }

  claim every j in 0..next.size {
    if is_zero_or_nan((old next)[j]) and has_no_terms(next_weights, rows, j) {
      is_zero_or_nan(next[j])
    }
  }

  size = total.size
  var k = 0
  while k + 4 <= rows.size {
    (a, b, c, d) = (weights[k], weights[k + 1], weights[k + 2], weights[k + 3])
    (e, f, g, h) = (next_weights[k], next_weights[k + 1], next_weights[k + 2], next_weights[k + 3])
    has_terms = a != 0.0 or b != 0.0 or c != 0.0 or d != 0.0
    if has_terms or e != 0.0 or f != 0.0 or g != 0.0 or h != 0.0 {
      (p, q, r, s) =
        (rows[k][..size], rows[k + 1][..size], rows[k + 2][..size], rows[k + 3][..size])
      for j in 0..size {
        (w, x, y, z) = (p[j], q[j], r[j], s[j])
        total[j] += (a * w + b * x) + (c * y + d * z)
        next[j] += (e * w + f * x) + (g * y + h * z)
      }
    }

    k += 4
  }

  for last in k..rows.size {
    add_multiple(edit total, weights[last], rows[last])
    add_multiple(edit next, next_weights[last], rows[last])
  }
}

internal simd fn add_multiple(edit total: [F64], weight: F64, row: [F64]) {
  require row.size == total.size
  claim every j in 0..total.size {
    if is_zero_or_nan((old total)[j]) and (is_zero_or_nan(weight) or is_zero_or_nan(row[j])) {
      is_zero_or_nan(total[j])
    }
  }

  if weight == 0.0 { return }
  for j in 0..total.size { total[j] += weight * row[j] }
}
