// A program that uses the package, for each of the jobs that it's meant for.
import ../matfun { Continuous, Matrix, Table }

fn print_matrix(title: Str, matrix: Matrix) {
  Console.print(title)
  for row in matrix.rows {
    Console.print(row.map(x => x.to_fixed(5).pad_start(10)).join(""))
  }
}

// Borrowers move between good, poor and default. Separately, homes move between let and empty.
fn monthly_transitions() {
  yearly = Matrix([
    [0.9, 0.08, 0.02, 0, 0],
    [0.1, 0.8, 0.1, 0, 0],
    [0, 0, 1, 0, 0],
    [0, 0, 0, 0.95, 0.05],
    [0, 0, 0, 0.6, 0.4],
  ])

  monthly = Table { chances: yearly, step: 1.0 }.split(12)
  print_matrix("Monthly transitions:", monthly.value.chances)
  for block in monthly.blocks { Console.print("States {block.indexes}, by {block.method}") }
  if monthly.residual is some(residual) { Console.print("Twelve months miss a year by {residual}") }
}

// A good borrower never defaults within a year, which no monthly table can quite give.
fn repaired_transitions() {
  yearly = Table { chances: Matrix([[0.95, 0.05, 0], [0.1, 0.85, 0.05], [0, 0, 1]]), step: 1.0 }
  monthly = yearly.split(12, tolerance: 0.002)
  print_matrix("Valid monthly chances:", monthly.value.chances)
  for repair in monthly.repairs {
    Console.print("({repair.row}, {repair.column}) was {repair.value.to_fixed(6)}")
  }

  published = yearly.split(12, tolerance: 0.002, decimals: 4).value
  Console.print("To four decimals: {published.chances}")

  rates = yearly.to_rates(tolerance: 0.002).value
  print_matrix("Rates per year:", rates.matrix)
  print_matrix("Their chances in a week:", rates.to_table(1.0 / 52.0).value.chances)
}

// A mass on a damped spring, with a force as its input.
fn stepped_spring() {
  spring = Continuous { a: Matrix([[0, 1], [-4, -0.4]]), b: Matrix([[0], [1]]) }
  stepped = spring.to_stepped(0.1).system
  print_matrix("The spring's a, in steps of 0.1:", stepped.a)
  print_matrix("Its b:", stepped.b)
  stiffness = -stepped.to_continuous().system.a.at(1, 0)
  Console.print("Its stiffness, recovered from those: {stiffness.to_fixed(5)}")
}

// This root turns independent noise into noise that has the covariance.
fn covariance_root() {
  print_matrix("A covariance's square root:", matfun.apply(Matrix([[5, 4], [4, 5]]), :sqrt).value)
}

fn fibonacci(n: Int) {
  power = matfun.integer_power([[1, 1], [1, 0]], n) catch problem {
    Console.print("Fibonacci number {n}: {problem}")
    return
  }

  Console.print("Fibonacci number {n}: {power[0][1]}")
}

fn main() {
  monthly_transitions()
  repaired_transitions()
  stepped_spring()
  covariance_root()
  fibonacci(90)
  fibonacci(100)
}
