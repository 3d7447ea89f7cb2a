import ./exponential { exponential }
import ./helpers { is_close, is_each_close, random_matrix }
import ./matfun { default_tolerance }

test "a logarithm undoes the exponential" (seed: u32, count: u8) {
  // The norm is under pi, so this is the principal logarithm.
  size = 2 + count % 6
  a = random_matrix(seed, size, size).scaled(3.0 / F64(size))
  expect is_close(logarithm(exponential(a), default_tolerance, :by_groups).value, a, 1e-12)
}

test "the approximant is accurate up to its limit, on both sides of 1" {
  x = each(-pade_norm, -1e-9, 1e-9, pade_norm)
  expect is_close(pade(Matrix([[x]])), Matrix([[x.log1p()]]), 5e-16)
}

test "a huge entry off the diagonal doesn't spoil the rest of a logarithm" {
  found = logarithm(Matrix([[2, 1e30], [0, 3]]), default_tolerance, :by_groups)
  expected = Matrix([[2.0.ln(), 1e30 * 1.5.ln()], [0, 3.0.ln()]])
  expect is_each_close(found.value, expected, 1e-13) and found.square_roots > 90
}

test "a rate that has all but died out in one step is recovered" {
  found = logarithm(Matrix([[1, 1], [0, (-200.0).exp()]]), default_tolerance, :by_groups)
  expect is_each_close(found.value, Matrix([[0, 200], [0, -200]]), 1e-13)
}

test "the units that the states are in make no difference to a logarithm" (seed: u32) {
  a = random_matrix(seed, 4, 4).scaled(0.7)
  (stepped, units) = (exponential(a), [1.0, 1e20, 1e10, 1e30])
  in_units = Matrix.filled_by(4, 4, (i, j) => stepped.at(i, j) * units[i] / units[j])
  found = logarithm(in_units, default_tolerance, :by_groups).value
  expect is_close(Matrix.filled_by(4, 4, (i, j) => found.at(i, j) * units[j] / units[i]), a, 1e-12)
}
