# Reviews
Bugs 1 to 5 below are fixed, and so is the covariance that lost its root. The owner has settled the other questions, and README.md gives each as a limit.

## 2027-01-07, at 6611dc2
**Tried,** through a caller that isn't committed, against exact fractions and references of 60 digits or more:
- 7,500 small tables with absorbing states, repeated rows and zero or negative eigenvalues, as roots, splits and rates, and 20,000 with a repeated negative eigenvalue, as square roots.
- 6,000 splits with 1 to 12 decimals, many with ties, against a model of the figures.
- Tables built from known rates or a known monthly table, singular ones too, and taken back again.
- 3,000 systems, some stiff or in very mixed units, stepped, and 1,728 of those converted back.
- Nine shapes of 500 states, for time. No call took over 3 s, and nothing panicked.

Two bugs came of it. Both are in tables whose states are only passed through one way, and where a state is left quickly. Below, chain(1, 200) is the rates [[-1, 1, 0], [0, -200, 200], [0, 0, 0]]: each state goes to the next at its rate, and the last is never left. Its yearly table is what `to_table(1)` gives. The tolerance is the default.

### Bug 1: wrong rates and a wrong split, with a tiny residual and a false repair
**Input:** the yearly table of chain(120, 200, 52), which is

    [[7.667648073722026e-53, 1.1501472110583045e-52, 6.224830849764033e-23, 1],
     [0, 1.3838965267367597e-87, 3.527404148199619e-23, 1],
     [0, 0, 2.6102790696677183e-23, 1],
     [0, 0, 0, 1]]

| Call | Right row 0 | Row 0 as returned | Residual |
|-|-|-|-|
| `apply` with `:log` | -120, 120, 0, 0 | -120, 120, 225.2, -225.2 | 3e-15 |
| `to_rates()` | -120, 120, 0, 0 | -195.07, 44.93, 150.13, 0 | 2e-23 |
| `split(365)` | 0.7198, 0.2125, 0.0643, 0.0033 | 0.5582, 0.0509, 0.3909, 0 | 2e-16 |

`to_rates` also lists a repair at (0, 3) of -225.2, where the logarithm has 0. With chain(80, 150, 75), row 0 of the rates is -80.65, 79.35, 0, 1.31, and not -80, 80, 0, 0.

**Why:** README.md says that these start from the principal logarithm and root. The principal logarithm of those very floats, worked out with 400 digits, is the chain to within 4e-16 of its largest rate. It stays so when each entry is moved by 1e-16 of itself, so the table does hold the answer. README.md's Limits warn that a root or a power can be far off where entries span dozens of orders of magnitude, in fewer than 1 in 10,000 trials. This was 2 of 2,621 chains with rates from 1 to 200, from the package's own tables.

### Bug 2: a table with one fast state is refused its split, rates, roots and logarithm
This is far more common than bug 1, but the caller is told.

| Input | Right answer | What the program did |
|-|-|-|
| The yearly table of chain(1, 200), which is [[0.36787944117144245, 0.0018486404078966949, 0.630271918420661], [0, 1.3838965267367592e-87, 1], [0, 0, 1]] | `to_rates()` is the chain. Row 0 of `split(12)` is 0.920044, 0.004623, 0.075332, with no repairs. | `:failed_round_trip(3.8e25)`, from both, and from `apply` with `:log`, `:root(2)`, `:root(12)` and `:power(0.25)` |
| The yearly table of chain(1, 1, 80) | `to_rates()` is the chain. Row 0 of `split(12)` is 0.920044, 0.076670, 0.000823, 0.002462. | `:no_convergence`, "there may be negative eigenvalues" |
| `:root(2)` of [[0.5, 0.1, 0.2, 0.2], [0, 1e-32, 0.5, 0.5], [0, 0, 0.5, 0.5], [0, 0, 0, 1]] | Row 0 is 0.707107, 0.141421, 0.070711, 0.080761. | `:no_convergence`. With 0 or 1e-28 for the 1e-32, it's answered. |
| a = [[-1, 1, 0], [0, -200, 200], [0, 0, -0.5]] and b = [[0], [0], [1]], stepped by 1, and then `to_continuous()` | That a and b | `:failed_round_trip(7.7e29)` |

**Why:** each is triangular with a positive diagonal, so it has a principal root and logarithm, and NOTES.md says that it doesn't count as singular. For the two chains, the exact logarithm of the floats is the chain to within 2e-16 of its largest rate, and `to_table(1.0 / 12.0)` gives the monthly table. A stage that lasts two to five days, in a yearly table, is an input that a real user could have. Of 1,113 four-state chains with rates from 0.5 to 365, whose floats do hold the answer, 368 were refused their rates.

### For the owner to decide
These are as README.md or NOTES.md allows, but could hurt a user.
- **Decimals can erase a rare move, and nothing lists it.** [[0.9, 0.0995, 0.0005], [0.1, 0.8995, 0.0005], [0, 0, 1]] in 12 parts, to 4 decimals, at the suggested tolerance of 0.001, is [[0.9908, 0.0092, 0], [0.0092, 0.9908, 0], [0, 0, 1]]. Nobody ever defaults in the published table. The residual is 0.0006, and there are no repairs. Should a move that's rounded away be listed, or refused?
- **A fast cycle comes back as other rates.** [[-3, 3, 0], [0, -3, 3], [3, 0, -3]], made a table for a step of 2 and turned back, has a row 0 of -3, 1.186, 1.814. So it mostly turns the other way, with a residual of 5e-16. That is the principal logarithm, but NOTES.md only warns of this for `to_continuous`.
- **A table that has forgotten where it started is split as if it forgot at once.** The yearly table of [[-20, 20], [20, -20]] in 12 parts has 0.5 everywhere, where the rates give 0.518 and 0.482. The floats don't hold the answer, and nothing says that the block was taken as singular.

## 2027-01-07, second review, at a933dcf
The first review was mostly of tables, so this one is mostly of `apply`. The code hasn't changed, so bugs 1 and 2 are still open, and the numbers go on from them.

**Tried,** through a caller that isn't committed, against known forms and references of 50 digits or more:
- 2,700 small matrices, each with 13 logarithms, roots and powers. They were covariances, population models, rotations of nearly half a turn, and triangular, integer, huge, tiny and mixed-unit ones. Some of the triangular ones were refused, much as in bug 2.
- 9,400 singular matrices and covariances that have roots. All got them, and were refused a logarithm and an inverse.
- Over 40,000 matrices and tables that have no principal root, because of negative eigenvalues or a zero one that lacks an eigenvector.
- 7,500 exponentials, whole powers and tables from stiff rates. None that was given was off by more than 1e-6.
- 1,500 filters, circuits, orbits and chains of integrators, stepped and converted back.
- Fourteen shapes of 500 rows, for time. Nothing panicked.

The tolerance is the default, unless it's given.

### Bug 3: a fractional power that doesn't exist is answered, with a tiny residual
**Input:** each of these has rank 2, and the eigenvalue 0 twice.

| Matrix | Function | Row 0 as returned | Residual |
|-|-|-|-|
| [[-4, 2, -4], [40, -16, 40], [24, -10, 24]] | `:power(1.0 / 12.0)` | -6.0e13, 3.0e13, -6.0e13 | 1.4e-15 |
| [[20, -3, -17], [16, -3, -13], [16, -3, -13]] | `:power(0.4)` | 8.7, -8.2e8, 8.2e8 | 0 |
| [[30, 31, 30], [16, 16, 16], [-38, -39, -38]] | `:power(0.75)` | -9788, -4884, -9788 | 0 |
| [[-6, 0.2, 12], [0, 0, 0], [-3.6, 0.1, 7.2]] | `:root(2)` | -5.5, 3.0e6, 11 | 9.3e-11 |

**Right answer:** `:singular`. NOTES.md says that if the zero eigenvalues lack a full set of eigenvectors, only whole powers are given. The first three are all integers, so their entries weren't rounded. Rule 4 is broken too: the first answer's twelfth power, with 400 digits, begins with -2.9e12 and not -4. `:root(12)` of that matrix is refused, with a residual of 2.7e43.

It's rare. Of 19,347 such matrices of three or four rows, 33 got an answer for at least one of twelve roots and powers.

### Bug 4: a long one-way table takes two minutes to be refused
**Input:** a table of 500 stages, such as those of wear. Each stays with a chance of 0.3 and goes to the next with 0.7, and the last is never left. The tolerance is 0.001.

**Right answer:** a refusal within seconds. README.md gives 2 to 4 s for a logarithm of 500 rows, and a quarter more for a split or rates. `split(2)` refuses this table in 1.5 s, and with chances of 0.5 and 0.5, `split(12)` is refused in 2.4 s.

**What it did:** `split(12)` took 117 s and `to_rates` 107 s, and both then failed with `:failed_round_trip(1.2e167)`. `apply` with `:root(12)` was stopped after 100 s. With 300 stages and chances of 0.1 and 0.9, `split(12)` took 47 s, and `split(2)` 0.3 s.

### Bug 5: a table with no negative eigenvalue is told that it has one
These are rightly refused, but with the wrong problem.

| Table, in 12 parts | What the program did |
|-|-|
| [[0, 0.35, 0.65, 0], [0, 0, 0.6, 0.4], [0, 0, 0, 1], [0, 0, 0, 1]] | `:negative_eigenvalue`, "the matrix has a negative eigenvalue" |
| [[0, 0.4, 0.6, 0], [0, 0, 0.5, 0.5], [0, 0, 0, 1], [0, 0, 0, 1]] | `:no_convergence`, "there may be negative eigenvalues" |
| [[0, 0.1, 0.9, 0], [0, 0.9, 0.1, 0], [0, 0, 0, 1], [0, 0, 0, 1]] | `:failed_round_trip(62.2)` |

**Right answer:** `:singular`, which problem.stet gives for zero eigenvalues that lack a full set of eigenvectors. Each is triangular, so its eigenvalues are on its diagonal, and none is negative. Of 16,955 such tables, 15,692 got `:singular`, and 655 got `:negative_eigenvalue`. So does `:root(4)` of [[0, 1, 7], [0, 0, 6], [0, 0, 3]].

### For the owner to decide
These are as README.md or NOTES.md allows, but could hurt a user.
- **`to_continuous` can give a very wrong b if the step is large in the system's units.** Take five integrators in a row, so a has ones just above its diagonal and b is 0, 0, 0, 0, 1. Stepped by 86,400, a day in seconds, and converted back, b begins with -97 and not 0. The residual is 7e-16. Should its answer have an estimate of its error, as that of `to_stepped` does?
- **A negative fractional power is given where the inverse is refused as ruined.** For the Hilbert matrix of 11 rows, `:power(-1)` fails with an error of 0.0011. `:power(-0.99)` is off by 0.0014 and `:power(-0.5)` by 0.0007, and both are returned with residuals below 1e-15.
- **A covariance that's only symmetric to within rounding can lose its square root.** With k = exp(-(i - j)² / 50) on 100 points and s[i] = 1 + i / 10, the entries `s[i] * s[j] * k` get a root. The entries `s[i] * k * s[j]` fail with `:negative_eigenvalue`.
- **Measurements that happen to be whole numbers overflow early.** `:power(7)` of [[40, -3], [0, 600]] fails with `:overflow`, and with 600.5 it's answered. The square of [[1e10]] fails too. The spec asks for that, but a caller has no way to ask for a rounded power.
