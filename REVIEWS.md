# Reviews

## 2027-01-07, at 6611dc2
**Tried,** through a caller that isn't committed, against exact fractions and references of 60 digits or more:
- 7,500 small tables with absorbing states, repeated rows and zero or negative eigenvalues, as roots, splits and rates, and 20,000 with a repeated negative eigenvalue, as square roots.
- 6,000 splits with 1 to 12 decimals, many with ties, against a model of the figures.
- Tables built from known rates or a known monthly table, singular ones too, and taken back again.
- 3,000 systems, some stiff or in very mixed units, stepped, and 1,728 of those converted back.
- Nine shapes of 500 states, for time. No call took over 3 s, and nothing panicked.

Two bugs came of it. Both are in tables whose states are only passed through one way, and where a state is left quickly. Below, chain(1, 200) is the rates [[-1, 1, 0], [0, -200, 200], [0, 0, 0]]: each state goes to the next at its rate, and the last is never left. Its yearly table is what `to_table(1)` gives. The tolerance is the default.

### Bug 1: wrong rates and a wrong split, with a tiny residual and a false repair
**Input:** the yearly table of chain(120, 200, 52), which is

    [[7.667648073722026e-53, 1.1501472110583045e-52, 6.224830849764033e-23, 1],
     [0, 1.3838965267367597e-87, 3.527404148199619e-23, 1],
     [0, 0, 2.6102790696677183e-23, 1],
     [0, 0, 0, 1]]

| Call | Right row 0 | Row 0 as returned | Residual |
|-|-|-|-|
| `apply` with `:log` | -120, 120, 0, 0 | -120, 120, 225.2, -225.2 | 3e-15 |
| `to_rates()` | -120, 120, 0, 0 | -195.07, 44.93, 150.13, 0 | 2e-23 |
| `split(365)` | 0.7198, 0.2125, 0.0643, 0.0033 | 0.5582, 0.0509, 0.3909, 0 | 2e-16 |

`to_rates` also lists a repair at (0, 3) of -225.2, where the logarithm has 0. With chain(80, 150, 75), row 0 of the rates is -80.65, 79.35, 0, 1.31, and not -80, 80, 0, 0.

**Why:** README.md says that these start from the principal logarithm and root. The principal logarithm of those very floats, worked out with 400 digits, is the chain to within 4e-16 of its largest rate. It stays so when each entry is moved by 1e-16 of itself, so the table does hold the answer. README.md's Limits warn that a root or a power can be far off where entries span dozens of orders of magnitude, in fewer than 1 in 10,000 trials. This was 2 of 2,621 chains with rates from 1 to 200, from the package's own tables.

### Bug 2: a table with one fast state is refused its split, rates, roots and logarithm
This is far more common than bug 1, but the caller is told.

| Input | Right answer | What the program did |
|-|-|-|
| The yearly table of chain(1, 200), which is [[0.36787944117144245, 0.0018486404078966949, 0.630271918420661], [0, 1.3838965267367592e-87, 1], [0, 0, 1]] | `to_rates()` is the chain. Row 0 of `split(12)` is 0.920044, 0.004623, 0.075332, with no repairs. | `:failed_round_trip(3.8e25)`, from both, and from `apply` with `:log`, `:root(2)`, `:root(12)` and `:power(0.25)` |
| The yearly table of chain(1, 1, 80) | `to_rates()` is the chain. Row 0 of `split(12)` is 0.920044, 0.076670, 0.000823, 0.002462. | `:no_convergence`, "there may be negative eigenvalues" |
| `:root(2)` of [[0.5, 0.1, 0.2, 0.2], [0, 1e-32, 0.5, 0.5], [0, 0, 0.5, 0.5], [0, 0, 0, 1]] | Row 0 is 0.707107, 0.141421, 0.070711, 0.080761. | `:no_convergence`. With 0 or 1e-28 for the 1e-32, it's answered. |
| a = [[-1, 1, 0], [0, -200, 200], [0, 0, -0.5]] and b = [[0], [0], [1]], stepped by 1, and then `to_continuous()` | That a and b | `:failed_round_trip(7.7e29)` |

**Why:** each is triangular with a positive diagonal, so it has a principal root and logarithm, and NOTES.md says that it doesn't count as singular. For the two chains, the exact logarithm of the floats is the chain to within 2e-16 of its largest rate, and `to_table(1.0 / 12.0)` gives the monthly table. A stage that lasts two to five days, in a yearly table, is an input that a real user could have. Of 1,113 four-state chains with rates from 0.5 to 365, whose floats do hold the answer, 368 were refused their rates.

### For the owner to decide
These are as README.md or NOTES.md allows, but could hurt a user.
- **Decimals can erase a rare move, and nothing lists it.** [[0.9, 0.0995, 0.0005], [0.1, 0.8995, 0.0005], [0, 0, 1]] in 12 parts, to 4 decimals, at the suggested tolerance of 0.001, is [[0.9908, 0.0092, 0], [0.0092, 0.9908, 0], [0, 0, 1]]. Nobody ever defaults in the published table. The residual is 0.0006, and there are no repairs. Should a move that's rounded away be listed, or refused?
- **A fast cycle comes back as other rates.** [[-3, 3, 0], [0, -3, 3], [3, 0, -3]], made a table for a step of 2 and turned back, has a row 0 of -3, 1.186, 1.814. So it mostly turns the other way, with a residual of 5e-16. That is the principal logarithm, but NOTES.md only warns of this for `to_continuous`.
- **A table that has forgotten where it started is split as if it forgot at once.** The yearly table of [[-20, 20], [20, -20]] in 12 parts has 0.5 everywhere, where the rates give 0.518 and 0.482. The floats don't hold the answer, and nothing says that the block was taken as singular.
