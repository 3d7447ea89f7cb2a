// Checks what a caller asked for, and sorts it by how it's to be worked out.
import ./answer { Function }
import ./exact_blocks { has_only_integers, whole_exponent }
import ./matrix { Matrix }
import ./problem { Problem }

pub type Task =
  | exp
  | log
  | root(order: u64)
  | exact_power(Int)
  | rounded_power(Int)
  // The exponent is the sum of these. They never have opposite signs, since the powers of an
  // ill-conditioned matrix would then cancel.
  | fractional_power(whole: Int, fraction: F64)

// Whether a power has to be exact depends on the whole matrix, so it's settled before the split.
pub fn Task.of(function: Function, square: Matrix) -> Task fails Problem {
  claim if succeeds { result.stands_for(function) }
  claim if function is :power(exponent)
      and has_only_integers(square)
      and whole_exponent(exponent) is some(n) {
    succeeds and result == :exact_power(n)
  }

  match function {
    :exp => :exp
    :log => :log
    :sqrt => :root(2)
    :root(order) => if order >= 1 { :root(u64(order)) } else { fail :bad_order }
    :power(exponent) => {
      whole = exponent.trunc().to_int() else fail :bad_exponent
      if exponent == 0.5 { return :root(2) }
      if not is_integer(exponent) { return :fractional_power(whole, exponent - exponent.trunc()) }
      is_integral = square.rows.all(row => row.all(x => is_integer(x)))
      if whole >= 0 and is_integral { :exact_power(whole) } else { :rounded_power(whole) }
    }
  }
}

spec fn Task.stands_for(self, function: Function) -> Bool {
  match self {
    :exp => function is :exp
    :log => function is :log
    :root(order) => match function {
      :root(asked) => order == asked and order >= 1
      :sqrt => order == 2
      :power(exponent) => order == 2 and exponent == 0.5
      :exp | :log => false
    }
    :exact_power(n) => function is :power(exponent) and whole_exponent(exponent) == n
    :rounded_power(n) =>
      function is :power(exponent) and is_integer(exponent) and exponent.trunc().to_int() == n
    :fractional_power(whole, fraction) => function is :power(exponent)
      and exponent.trunc().to_int() == whole
      and identical(fraction, exponent - exponent.trunc())
  }
}

pub fn Task.has_round_trip(self) -> Bool {
  match self {
    :log | :root(_) | :fractional_power(_, _) => true
    :exp | :exact_power(_) | :rounded_power(_) => false
  }
}

fn is_integer(x: F64) -> Bool { x == x.floor() }
