// Solves a * x + x * b = c, where a and b are principal square roots, by Roberts' iteration. That
// takes [a, c; 0, -b] to its sign, which is [1, 2 * x; 0, -1], and no step changes the solution.
// What it does to a and b doesn't depend on c, so that part is done once for a list of roots.
import ./lu
import ./matrix { Matrix }
import ./square_root { has_settled }

// The steps take each root to a multiple of the identity, which is in `ends`.
pub type Sylvester { roots: List<Matrix>, steps: List<Step>, ends: List<F64> }

type Step { scale: F64, inverses: List<Matrix> }

// Each pass adds as many digits as the first had, so after a change this small they're all there.
const refined = 1e-8

// The iteration doesn't settle with fewer than three digits, so these can get the rest.
const max_refinements = 5

// Returns none if the iteration hasn't settled within the limit.
pub fn Sylvester.of(take roots: List<Matrix>, limit: Int) -> Sylvester? {
  // A single number is a multiple of the identity already, so it only follows the others' steps.
  leaders = List.filled_by(roots.size, k => k).filter(k => roots[k].width > 1)
  var current = copy roots, steps = List<Step>(), last_distance = F64.infinity()
  while not leaders.is_empty() {
    if steps.size == limit { return none }
    factors = current.filter_map(root => lu.factor(root) catch :overflow { none })
    if factors.size < current.size { return none }
    log_determinant = leaders.sum(k => factors[k].log_determinant())
    scale = (-log_determinant / F64(leaders.sum(k => roots[k].width))).exp()
    step = Step { scale, inverses: factors.map(each => each.inverse()) }
    current = List.filled_by(roots.size, k => step.mean(current[k], step.inverses[k]))
    steps.push(step)

    distance = leaders.sum(k => current[k].relative_error(Matrix.identity(roots[k].width)))
    if has_settled(distance, last_distance) { break }
    last_distance = distance
  }

  ends = current.map(end => if end.width == 1 { end.at(0, 0) } else { 1.0 })
  Sylvester { roots, steps, ends }
}

// The x for the roots at places a and b. It loses digits if either is ill-conditioned.
pub fn Sylvester.estimate(self, a: Int, b: Int, c: Matrix) -> Matrix {
  var corner = copy c
  for step in @steps {
    corner = step.mean(corner, step.inverses[a].times(corner).times(step.inverses[b]))
  }

  corner.scaled(1.0 / (@ends[a] + @ends[b]))
}

// The same with all its digits.
pub fn Sylvester.solve(self, a: Int, b: Int, c: Matrix) -> Matrix {
  (left, right) = (@roots[a], @roots[b])
  if left.width == 1 and right.width == 1 {
    return Matrix.filled_by(1, 1, (_, _) => c.at(0, 0) / (left.at(0, 0) + right.at(0, 0)))
  }

  var x = @estimate(a, b, c)
  for _ in 0..max_refinements {
    change = @estimate(a, b, c.minus(left.times(x)).minus(x.times(right)))
    x = x.plus(change)
    if change.largest_entry() <= refined * x.largest_entry() { break }
  }

  x
}

fn Step.mean(self, plain: Matrix, inverted: Matrix) -> Matrix {
  plain.scaled(0.5 * @scale).plus(inverted, 0.5 / @scale)
}
