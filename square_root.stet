// The principal square root. Each group of indexes that all lead to each other gets its own, by the
// Denman-Beavers iteration (Higham, Functions of Matrices, 6.3), and then Newton's method where
// that leaves something to correct. The one-way links between groups follow by substitution.
import ./blocks { Grouping }
import ./lu
import ./matrix { Matrix, add_multiple }
import ./problem { Problem }
import ./sylvester { Sylvester }

// The counts are the most that any group took.
pub data SquareRoot { value: Matrix, iterations: Int, corrections: Int }

// The iteration doubles its correct digits, so after a change this small it has them all.
const settled = 1e-9

// Below this, a change that doesn't halve is rounding noise, and more iterations won't help.
const nearly_settled = 1e-3

// Newton's method also doubles the correct digits, so this many steps can get from one to all.
const max_corrections = 5

// The iteration only takes longer than this if eigenvalues are far apart, or near the negative
// axis.
const usual_iterations = 10

// A root that's in doubt by more than this share of its largest entry was chosen by rounding.
const largest_doubt = 1e-5

pub fn square_root(square: Matrix, grouping: Grouping) -> SquareRoot fails Problem {
  found = match grouping {
    :by_groups => unchecked_root(square)
    :one_group => group_root(square)
  }

  if not found.value.is_finite() { fail :overflow }
  found
}

// Iterating on all the groups at once would invert the whole matrix. With an eigenvalue such as
// 1e-87, the inverse has entries of 1e87, whose rounding would swamp the links. Those may overflow.
pub fn unchecked_root(square: Matrix) -> SquareRoot fails Problem {
  require square.is_square()

  groups = blocks.groups(square)
  if groups.size == 1 { return group_root(square) }
  limit = iteration_limit(blocks.cycles_only(square, links: square))

  // The whole determinant is positive, so any negative eigenvalues fail as an even number does.
  found = groups.map(group => {
    group_root(square.select(group)) catch :negative_eigenvalue { fail Problem.no_convergence }
  })

  SquareRoot {
    value: linked(square, groups, found.map(each => each.value), limit),
    iterations: found.map(each => each.iterations).max() else 0,
    corrections: found.map(each => each.corrections).max() else 0,
  }
}

// Joins the groups' roots into the matrix's (Björck and Hammarling, 1983). A link from one group to
// another has to supply what's left of the square, after the detours through those between them.
fn linked(square: Matrix, groups: [List<Int>], roots: [Matrix], limit: Int) -> Matrix
    fails Problem {
  equations = Sylvester.of(roots, limit) else fail :no_convergence
  var rows = Matrix.zero(square.width, square.width).rows
  for from, sources in reverse groups {
    var rest = square.select_rows(sources).rows
    for to in from..groups.size {
      targets = groups[to]
      left = Matrix.filled_by(sources.size, targets.size, (i, j) => rest[i][targets[j]])
      entries = if to == from { roots[from] } else { equations.solve(from, to, left) }
      for i, source in sources {
        for j, target in targets {
          rows[source][target] = entries.at(i, j)
          if to != from { add_multiple(edit rest[i], -entries.at(i, j), rows[target]) }
        }
      }
    }
  }

  Matrix.of_width(square.width, rows)
}

fn group_root(square: Matrix) -> SquareRoot fails Problem {
  if square.width == 1 and square.at(0, 0) > 0.0 {
    return SquareRoot { value: Matrix([[square.at(0, 0).sqrt()]]), iterations: 0, corrections: 0 }
  }

  limit = iteration_limit(square)
  (estimate, iterations) = denman_beavers(square, limit)

  // The iteration inverts the matrix, so it loses digits if that's nearly singular.
  var root = estimate, gap = square.minus(root.times(root)), corrections = 0
  while corrections < max_corrections and is_more_than_rounding(gap, root) {
    next = root.plus(newton_step(root, gap, limit) else break)
    next_gap = square.minus(next.times(next))
    if not (next_gap.largest_entry() < gap.largest_entry()) { break }
    (root, gap) = (next, next_gap)
    corrections += 1
  }

  if iterations > usual_iterations and is_arbitrary(square, root, gap, limit) {
    fail :no_convergence
  }

  SquareRoot { value: root, iterations, corrections }
}

// Rounding can split a repeated negative eigenvalue into a complex pair. The iteration then wanders
// to one of endlessly many roots, none of them principal, and all of which pass the round trip.
// Newton's method gives that away, by still wanting a large step. Only the entries on cycles are
// looked at, since the eigenvalues depend on no others.
fn is_arbitrary(square: Matrix, root: Matrix, gap: Matrix, limit: Int) -> Bool {
  cycles = blocks.cycles_only(root, links: square)
  step = newton_step(cycles, blocks.cycles_only(gap, links: square), limit) else return true
  not (step.largest_entry() <= largest_doubt * cycles.largest_entry())
}

fn is_more_than_rounding(gap: Matrix, root: Matrix) -> Bool {
  gap.largest_entry() > 8.0 * F64.epsilon() * root.norm() * root.largest_entry()
}

// Returns the root, and the number of iterations that it took.
fn denman_beavers(square: Matrix, limit: Int) -> (Matrix, Int) fails Problem {
  // These tend to the root and to its inverse.
  var root = copy square, inverse = Matrix.identity(square.width)
  var last_change = F64.infinity()
  for count in 1..=limit {
    root_factors = lu.factor(root) else break
    inverse_factors = lu.factor(inverse) else break

    // Scaling the product's determinant to 1 saves most of the early iterations.
    log_determinant = root_factors.log_determinant() + inverse_factors.log_determinant()
    scale = (-log_determinant / F64(2 * square.width)).exp()
    next_root = root.scaled(0.5 * scale).plus(inverse_factors.inverse(), 0.5 / scale)
    next_inverse = inverse.scaled(0.5 * scale).plus(root_factors.inverse(), 0.5 / scale)
    if not next_root.is_finite() or not next_inverse.is_finite() { fail :overflow }

    change = root.relative_error(next_root)
      + inverse.relative_error(next_inverse)
      + diagonal_error(next_root, next_inverse)
    (root, inverse) = (next_root, next_inverse)
    if has_settled(change, last_change) { return (root, count) }
    last_change = change
  }

  fail :no_convergence
}

// Solves root * step + step * root = gap.
fn newton_step(root: Matrix, gap: Matrix, limit: Int) -> Matrix? {
  Sylvester.of([root], limit)?.estimate(0, 0, gap)
}

pub fn has_settled(change: F64, last_change: F64) -> Bool {
  change <= settled or (change <= nearly_settled and change > last_change / 2.0)
}

// At worst, an iteration only halves the distance to the root, so the limit grows with the spread
// of the eigenvalues. The rest of it is for those that are very near the negative axis.
fn iteration_limit(square: Matrix) -> Int fails Problem {
  factors = lu.factor(square) else fail :singular
  if factors.has_negative_determinant() { fail :negative_eigenvalue }
  spread = square.largest_entry().frexp().1 + factors.inverse().largest_entry().frexp().1
  80 + max(spread, 0) / 2
}

// How far the product's diagonal is from 1. Unlike a change in the factors, this can't be hidden by
// one huge entry that has already settled.
fn diagonal_error(a: Matrix, b: Matrix) -> F64 {
  errors = List.filled_by(a.width, i => {
    var entry = 0.0
    for k, x in a.rows[i] { entry += x * b.at(k, i) }
    (entry - 1.0).abs()
  })

  errors.max() else 0.0
}
