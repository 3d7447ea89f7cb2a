import ./helpers { is_close, plain_product, random_matrix }

test "Sylvester's equation is solved for any two roots, however they differ in size" (seed: u32) {
  roots = [(1, 1e-80), (3, 1.0), (1, 7.0), (2, 1e-6)].map(((size, scale)) => {
    random_matrix(seed, size, size).plus(Matrix.identity(size), 4.0).scaled(scale)
  })

  equations = Sylvester.of(roots, 80) else panic("their eigenvalues have positive real parts")
  for a, left in roots {
    for b, right in roots {
      x = random_matrix(seed +% 1, left.width, right.width)
      c = plain_product(left, x).plus(plain_product(x, right))
      expect is_close(equations.solve(a, b, c), x, 1e-14)
    }
  }
}

expect Sylvester.of([Matrix([[-1, 1], [1, 3]])], 80) is none
