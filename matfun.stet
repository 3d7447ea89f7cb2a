// Functions of square matrices: exponentials, roots, logarithms and powers.

pub module

import ./matrix
import ./problem

pub type Matrix = matrix.Matrix
pub type Problem = problem.Problem
