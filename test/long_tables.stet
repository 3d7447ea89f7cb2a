// Long one-way tables are answered or refused within seconds. A test's clock is simulated, so this
// is a script.
import random
import ../matfun { Matrix, Problem, Table }

const tolerance = 0.001

// Each stage stays with its chance or goes to the next, and the last is never left.
fn stages(size: Size, stays: fn(Int) -> F64) -> Table {
  rows = List.filled_by(size, i => {
    stay = if i == size - 1 { 1.0 } else { stays(i) }
    List.filled_by(size, j => if j == i { stay } else if j == i + 1 { 1.0 - stay } else { 0.0 })
  })

  Table { chances: Matrix(rows), step: 1.0 }
}

// Returns the call's residual, or none if it's refused.
fn promptly(name: Str, call: fn() -> F64? fails Problem) -> F64? {
  start = Clock.monotonic()
  residual = call() catch _ { none }
  taken = Clock.monotonic() - start
  if taken > 10s { panic("{name} took {taken}") }
  residual
}

fn check_refused(name: Str, given: Table) {
  split = promptly("splitting {name}", () => given.split(12, tolerance).residual)
  rates = promptly("finding rates for {name}", () => given.to_rates(tolerance).residual)
  if split is not none or rates is not none { panic("{name} should have been refused") }
}

fn main() {
  slow = stages(500, _ => 0.99)
  residual = promptly("splitting slow stages", () => slow.split(12, tolerance).residual)
  if residual?.round_to(6) != 0.000046 { panic("slow stages should have been split") }

  // Whichever stages are seldom stayed in, they give the logarithm entries too large to lead back.
  var rng = random.new(1)
  for count in [3, 10, 100, 490] {
    (first, stay) = (rng.below(499 - count), 10.0.pow(-250.0 / F64(count)))
    given = stages(500, i => if first <= i < first + count { stay * rng.float() } else { 0.99 })
    check_refused("{count} short stages from {first} on", given)
  }

  check_refused("500 stages", stages(500, _ => 0.3))
  check_refused("300 stages", stages(300, _ => 0.1))
}
