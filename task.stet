// Checks what a caller asked for, and sorts it by how it's to be worked out.
import ./answer { Function }
import ./matrix { Matrix }
import ./problem { Problem }

pub type Task = exp | log | sqrt | exact_power(Int) | rounded_power(Int)

// Whether a power has to be exact depends on the whole matrix, so it's settled before the split.
pub fn Task.of(function: Function, square: Matrix) -> Task fails Problem {
  match function {
    :exp => :exp
    :log => :log
    :sqrt => :sqrt
    :power(exponent) => {
      whole = exponent.floor().to_int() else fail :bad_exponent
      if not is_integer(exponent) { fail :bad_exponent }
      has_only_integers = square.rows.all(row => row.all(x => is_integer(x)))
      if whole >= 0 and has_only_integers { :exact_power(whole) } else { :rounded_power(whole) }
    }
  }
}

pub fn Task.has_round_trip(self) -> Bool {
  match self {
    :log | :sqrt => true
    :exp | :exact_power(_) | :rounded_power(_) => false
  }
}

fn is_integer(x: F64) -> Bool { x == x.floor() }
