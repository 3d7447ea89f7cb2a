// A covariance has roots, even if rounding has made some of its eigenvalues negative.
import ./helpers { is_close, plain_product }
import ./matfun { Function, apply }
import ./matrix { Matrix }

fn kernel(size: Size, width: F64) -> Matrix {
  Matrix.filled_by(size, size, (i, j) => (-F64((i - j) * (i - j)) / width).exp())
}

test "a Gaussian kernel on 50 points has roots and positive powers" {
  square = kernel(50, 50.0)
  found = apply(square, :sqrt)
  expect found.value.at(0, 0).is_near(0.644904, 1e-6)
    and found.value.at(0, 1).is_near(0.518172, 1e-6)
  expect found.value.at(25, 25).is_near(0.399483, 1e-6)
  expect found.residual is some(residual) and residual <= 1e-10
  expect apply(square, :power(1.5)).value.at(0, 0).is_near(2.070178, 1e-6)
  root = apply(square, :root(3)).value
  expect is_close(plain_product(plain_product(root, root), root), square, 1e-10)
}

test "it has no logarithm and no negative power" {
  expect apply(kernel(50, 50.0), each(Function.log, :power(-0.5), :power(-1))) fails :singular
}

test "a matrix that's truly indefinite has no root" {
  square = each(
    kernel(50, 50.0).plus(Matrix.identity(50), -1e-6),
    Matrix([[1, 0.9, -0.9], [0.9, 1, 0.9], [-0.9, 0.9, 1]]),
  )

  expect apply(square, :sqrt) fails :negative_eigenvalue | :no_convergence
}
