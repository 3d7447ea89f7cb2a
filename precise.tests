import random
import ./helpers { random_matrix }

// These integers need 50 bits, so their products are far too long for a float.
test "a product keeps the digits that a float would lose" (seed: u32, shape: (u8, u8, u8)) {
  var rng = random.new(seed)
  (height, inner, width) = (shape.0 % 7, shape.1 % 7, shape.2 % 11)
  a = List.filled_by(height, _ => List.filled_by(inner, _ => rng.between(-(1 << 50), 1 << 50)))
  b = List.filled_by(inner, _ => List.filled_by(width, _ => rng.between(-(1 << 50), 1 << 50)))
  product = Precise.of(Matrix.filled_by(height, inner, (i, k) => F64(a[i][k])))
    .times(Precise.of(Matrix.filled_by(inner, width, (k, j) => F64(b[k][j]))))
  for i in 0..height {
    for j in 0..width {
      expected = List.filled_by(inner, k => i128(a[i][k]) * b[k][j]).sum()
      expect product.rounded.at(i, j) == F64(expected)
      expect product.rest.at(i, j) == F64(expected - nearest_float(expected))
    }
  }
}

fn nearest_float(n: i128) -> i128 {
  (fraction, exponent) = F64(n).frexp()
  digits = i128(fraction.ldexp(53).to_int() else panic("a float has 53 bits"))
  if exponent > 53 { digits * (i128(1) << (exponent - 53)) } else { n }
}

test "a product's extra digits carry on through later arithmetic" (seed: u32) {
  (a, b) = (Precise.of(random_matrix(seed, 5, 5)), Precise.of(random_matrix(seed +% 1, 5, 5)))
  one_way = a.divided(3.0).times(b.scaled(0.7)).scaled(3.0)
  other_way = a.times(b).scaled(-0.7)
  expect one_way.plus(other_way).rounded.largest_entry() < 1e-30
}
