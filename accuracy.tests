// Exponentials, rounded whole powers and stepped systems are either accurate or refused.
import ./helpers { is_close }
import ./matfun { apply }
import ./matrix { Matrix }
import ./problem { Problem }

fn is_accurate_or_refused(expected: Matrix, call: fn() -> Matrix fails Problem) -> Bool {
  found = call() catch _ { return true }
  is_close(found, expected, 1e-6)
}

test "an exponential whose terms cancel isn't returned 21% off" {
  square = Matrix([[999999, -1000000], [1000001, -1000002]])
  expected = Matrix([[232544.5258, -232544.1579], [232544.3905, -232544.0226]])
  expect is_accurate_or_refused(expected, () => apply(square, :exp).value)
}

test "fast rates don't give chances of 1e38" {
  rates = Matrix([[-1e18, 1e18], [2e18, -2e18]])
  expected = Matrix([[2, 1], [2, 1]]).scaled(1.0 / 3.0)
  expect is_accurate_or_refused(expected, () => apply(rates, :exp).value)
}
