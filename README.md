# matfun
Functions of square matrices: exponentials, roots, logarithms and powers. SPEC.md says what it's for.
