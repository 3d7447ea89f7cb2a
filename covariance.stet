// Positive powers of a covariance, from its eigenvectors. The iterations can't do without an
// inverse or get past a negative eigenvalue, however small. Here one that's only noise can be set
// to zero.
import ./matrix { Matrix, add_multiple }
import ./problem { Problem }
import ./rank { noise }

// Jacobi's method seldom takes more than 20 sweeps.
const max_sweeps = 100

// Whether the matrix is symmetric, with no eigenvalue more negative than noise in its entries could
// make it. That goes by the correlations, so one variable's large units don't excuse another's.
pub fn is_covariance(square: Matrix) -> Bool {
  if not has_variances(square) { return false }
  linked = correlations(square)
  is_positive_definite(linked.plus(Matrix.identity(square.width), noise * linked.norm()))
}

// Whether the matrix has no logarithm and no inverse. A covariance's negative eigenvalue counts as
// zero, even if it's a little too large for elimination to take it as one.
pub fn counts_as_singular(square: Matrix) -> Bool fails Problem {
  rank.is_singular(square)
    or (has_variances(square)
      and not is_positive_definite(correlations(square))
      and is_covariance(square))
}

// Whether the diagonal is positive, and the correlations are symmetric to within noise.
fn has_variances(square: Matrix) -> Bool {
  for i, row in square.rows {
    if not (row[i] > 0.0) { return false }
    for j in 0..i {
      scale = row[i].sqrt() * square.at(j, j).sqrt()
      if (row[j] - square.at(j, i)).abs() > noise * scale { return false }
    }
  }

  true
}

// Halfway between an entry and its mirror image. It's the same for both, and exact if they're
// equal.
fn symmetric_entry(square: Matrix, i: Int, j: Int) -> F64 {
  (above, below) = (square.at(min(i, j), max(i, j)), square.at(max(i, j), min(i, j)))
  above + (below - above) / 2.0
}

fn correlations(square: Matrix) -> Matrix {
  deviations = List.filled_by(square.width, i => square.at(i, i).sqrt())
  Matrix.filled_by(
    square.width,
    square.width,
    (i, j) => symmetric_entry(square, i, j) / deviations[i] / deviations[j],
  )
}

// Elimination with no exchanges has only positive pivots if the eigenvalues are all positive.
fn is_positive_definite(symmetric: Matrix) -> Bool {
  var rows = copy symmetric.rows
  for k in 0..rows.size {
    if not (0.0 < rows[k][k] < F64.infinity()) { return false }
    for i in k + 1..rows.size {
      rows.edit_two(k, i, (edit pivot_row, edit row) => {
        add_multiple(edit row[i..], -pivot_row[i] / pivot_row[k], pivot_row[i..])
      })
    }
  }

  true
}

// The positive eigenvalues, as shares of `unit`, and a row of `vectors` for each.
pub type Spectrum { values: List<F64>, unit: F64, vectors: Matrix, pub readonly sweeps: Int }

// Jacobi's method, which rotates pairs of axes until only the diagonal is left. It's slower than
// some, but keeps the digits of a variable whose units are small.
pub fn Spectrum.of(covariance: Matrix) -> Spectrum fails Problem {
  size = covariance.width
  unit = covariance.largest_entry()
  var axes = Axes(Matrix.filled_by(size, size, (i, j) => symmetric_entry(covariance, i, j) / unit))
  for sweeps in 0..=max_sweeps {
    if axes.sweep() { continue }

    // Noise that's positive would be far more than noise in a root, so it's dropped too.
    floor = F64.epsilon() * correlations(covariance).norm()
    kept = List.filled_by(size, i => i).filter(i => axes.entries[i][i] > floor * axes.scales[i])
    vectors = Matrix.of_width(size, kept.map(i => axes.vectors[i]))
    return Spectrum { values: kept.map(i => axes.entries[i][i]), unit, vectors, sweeps }
  }

  fail :no_convergence
}

// The exponent is from 0 to 1. As a matrix times its transpose, the answer is exactly symmetric.
pub fn Spectrum.power(self, exponent: F64) -> Matrix {
  weights = @values.map(value => value.pow(exponent / 2.0) * @unit.pow(exponent / 2.0))
  half = Matrix.filled_by(@values.size, @vectors.width, (k, j) => weights[k] * @vectors.at(k, j))
  half.transposed().times(half)
}

// A symmetric matrix, as it's seen along each of the vectors.
type Axes {
  entries: List<List<F64>>,
  vectors: List<List<F64>>,
  // What each diagonal entry would be if nothing had cancelled. Its noise is a share of that.
  scales: List<F64>,
}

fn Axes.new(square: Matrix) -> Axes {
  scales = List.filled_by(square.width, i => square.at(i, i))
  Axes { entries: square.rows, vectors: Matrix.identity(square.width).rows, scales }
}

// Clears each entry off the diagonal that's more than noise, and returns whether there was one.
fn Axes.sweep(edit self) -> Bool {
  var has_rotated = false
  for p in 0..@entries.size {
    for q in p + 1..@entries.size {
      if @entries[p][q].abs() > F64.epsilon() * @scales[p].sqrt() * @scales[q].sqrt() {
        @clear(p, q)
        has_rotated = true
      }
    }
  }

  has_rotated
}

fn Axes.clear(edit self, p: Int, q: Int) {
  (first, second, link) = (@entries[p][p], @entries[q][q], @entries[p][q])
  half_gap = (second - first) / 2.0
  tan = link / (half_gap + half_gap.hypot(link).copysign(half_gap))
  cos = 1.0 / tan.hypot(1.0)
  sin = tan * cos
  @vectors.edit_two(p, q, (edit a, edit b) => rotate(edit a, edit b, cos, sin))
  @entries.edit_two(p, q, (edit a, edit b) => {
    rotate(edit a, edit b, cos, sin)
    (a[p], a[q], b[p], b[q]) = (first - tan * link, 0.0, 0.0, second + tan * link)
  })

  for k in 0..@entries.size {
    (@entries[k][p], @entries[k][q]) = (@entries[p][k], @entries[q][k])
  }

  (a, b) = (@scales[p], @scales[q])
  (@scales[p], @scales[q]) = (cos * cos * a + sin * sin * b, sin * sin * a + cos * cos * b)
}

simd fn rotate(edit a: [F64], edit b: [F64], cos: F64, sin: F64) {
  require a.size == b.size

  for k in 0..a.size {
    (a[k], b[k]) = (cos * a[k] - sin * b[k], sin * a[k] + cos * b[k])
  }
}
