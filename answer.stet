// What a caller asks for, and what comes back.
import ./matrix { Matrix }

// Roots, logarithms and fractional powers are the principal ones.
pub type Function = exp | log | sqrt | root(order: Int) | power(exponent: F64)

pub spec fn Function.is_root_or_log(self) -> Bool {
  match self {
    :log | :sqrt | :root(_) => true
    :power(exponent) => exponent != exponent.floor()
    :exp => false
  }
}

pub data Answer {
  value: Matrix,
  // The independent blocks, in order of their first indexes.
  blocks: List<Block>,
  // The largest of the blocks' residuals, or none if the function has no round trip.
  residual: F64?,
}

pub data Block {
  // The rows, and so the columns, that the block is made of, in rising order.
  indexes: List<Int>,
  method: Method,
  // How far undoing the function lands from the block, as a share of the block's largest entry.
  residual: F64?,
}

pub type Method =
  // The block is a single number.
  | scalar
  // The block was halved until a Padé approximant was accurate, and that was squared as often.
  | scaling_and_squaring(degree: Int, squarings: Int)
  // A whole power, in floating point.
  | repeated_squaring
  // A whole power of an integer matrix, with no rounding.
  | exact_integers
  // An iteration for the square root, and then any corrections by Newton's method. These are the
  // most that any group of indexes took. If all the links are one-way, none are needed.
  | denman_beavers(iterations: Int, corrections: Int)
  // Square roots were taken until a Padé approximant of the logarithm was accurate.
  | inverse_scaling_and_squaring(square_roots: Int)
  // The logarithm was found in that way, and a multiple of it was exponentiated.
  | exp_of_log(square_roots: Int)
  // The other methods failed on a covariance, so its eigenvalues were found by Jacobi's method.
  | eigenvectors(sweeps: Int)

// Whether each index below `size` is in one of the blocks.
pub spec fn cover(blocks: [Block], size: Int) -> Bool {
  every i in 0..size {
    any block in blocks { block.indexes.has(i) }
  }
}
