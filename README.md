# matfun
This package changes the time step of a model that's written as a square matrix. It can turn a table of yearly chances into a monthly one, convert between such a table and its rates, and convert a linear system between continuous and stepped time. Those jobs take the exponential, a root, the logarithm or a power of a whole matrix, and you can also ask for these directly.

## Getting started
Run `stet add PATH_TO_THIS_FOLDER numerics/matfun` in your project. Each example here is a whole program. Save one as src/main.stet, and run it with `stet run src/main.stet`.

The main job is to split a transition table into shorter steps. Row i of the table has the chances of going from state i to each state in one step, so it adds up to 1. Rows and columns count from 0.

```stet
import numerics/matfun { Matrix, Table }

fn main() {
  // In a year, 10% of those in state 0 move to state 1, and 20% of those in state 1 move back.
  yearly = Table { chances: Matrix([[0.9, 0.1], [0.2, 0.8]]), step: 1.0 }

  monthly = yearly.split(12).value
  Console.print(monthly.chances.at(0, 1).to_fixed(6))  // 0.009762

  // Rates say how fast each move is made, per unit of time. They give a table for any step.
  rates = yearly.to_rates().value
  Console.print(rates.matrix.at(0, 1).to_fixed(6))  // 0.118892
  weekly = rates.to_table(1.0 / 52.0).value
  Console.print(weekly.chances.at(0, 1).to_fixed(6))  // 0.002279
}
```

> **Warning: rates can be far off where a slow state lies between fast ones.** Stages in a row that are left at rates of 200, 1 and 120 a year are an example. Their yearly table doesn't have enough digits to settle those rates. `to_rates` may refuse it, or may return wrong rates that pass every check. The same goes for a split, a root or a logarithm. [Fast states](#fast-states) says when this happens.

## How answers are found and checked
A **block** is a set of states, or indexes, that has nothing to do with the rest of the matrix. Any nonzero entry puts its row and its column in the same block, however small it is and whichever way it points. The package works on each block by itself, and tells you which method it chose. The entries between blocks stay exactly zero.

A **round trip** undoes an answer, and compares the result with what you gave. For example, twelve steps of a monthly table should give your yearly one back.

A **residual** is the round trip's largest miss, as a share of the block's largest entry. If it's above the call's `tolerance`, which is 1e-10 by default, the call fails with `:failed_round_trip(residual)`.

Exponentials, whole powers, stepped systems and tables from rates have no round trip. Unless the answer is exact, the package estimates its error instead. If that's above both 1e-6 and your tolerance, the call fails with `:ruined_by_rounding(error)`.

A matrix can have many roots and logarithms. You get the real **principal** one, as 2 is the principal square root of 4. So a matrix with a negative eigenvalue is refused, even where it has another real root, as -8 has the cube root -2.

## Tables that need repair
The matrix that gives a yearly table when it's applied twelve times is the table's twelfth root. That root often has negative "chances", and `split` repairs them. Here a good borrower never defaults within a year, though they can turn poor and a poor one can default. No monthly table gives exactly that.

```stet
import numerics/matfun { Matrix, Table }

fn main() {
  yearly = Table { chances: Matrix([[0.95, 0.05, 0], [0.1, 0.85, 0.05], [0, 0, 1]]), step: 1.0 }

  // The default tolerance only allows for a float's rounding. The failure says what's needed.
  _ = yearly.split(12) catch :failed_round_trip(residual) {
    Console.print(residual.to_fixed(6))  // 0.001269
  }

  monthly = yearly.split(12, tolerance: 0.002)
  good = monthly.value.chances.rows[0]
  Console.print(good.map(x => x.to_fixed(5)).join(" "))  // 0.99545 0.00455 0.00000
  for repair in monthly.repairs {
    Console.print("{repair.row} {repair.column} {repair.value.to_fixed(6)}")  // 0 2 -0.000110
  }
}
```

**The tolerance** is how much repair you'll accept. The residual is how far the repaired answer lands from your table as you gave it, as a share of the block's largest entry. A split is raised to the number of parts for that, and rates go through `to_table`. So 0.002 above says that twelve months may miss no yearly chance by more than 0.2 percentage points. Choose the largest miss that you can live with. Rows that don't add up count too, so a table that's published to four places needs about 1e-4 even with no repairs, and 0.001 is a fair start. If that's too tight, the failure tells you the residual. A tolerance near 1 checks almost nothing, and can even pass a table that has no root.

**What you give** may be rounded. A table has no negative entry, and each row adds up to within 0.01 of 1, and is then divided by its sum. Rates have no negative entry off the diagonal, and each row adds up to 0 to within 1% of its diagonal, which is then taken as minus the sum of the others. Anything else fails with `:bad_row(row)`, for the first bad row, counting from 0.

**What you get** is valid. Chances are from 0 to 1, and each row adds up to within 1e-12 of 1. No rate off the diagonal is negative, and each one on it is minus the sum of the others. If yours has no path from one state to another, that entry is exactly zero. A state that's never left has a chance of exactly 1, or rates that are all zero.

**Repairs** are made row by row. `split` starts from the principal root, and `to_rates` from the principal logarithm, and they fail as `apply` does if there's none. Each row is replaced by the valid one with the least sum of squared changes. `repairs` lists each entry of the root, or of the logarithm off its diagonal, that was below -1e-12, in order of `row` and then `column`. Its `value` isn't divided by the step.

### Figures to publish
Give `split` a number of `decimals` from 1 to 12, and each chance is the float nearest to a figure with at most that many. Any other number fails with `:bad_decimals`.

```stet
import numerics/matfun { Matrix, Table }

fn main() {
  yearly = Table { chances: Matrix([[0.95, 0.05, 0], [0.1, 0.85, 0.05], [0, 0, 1]]), step: 1.0 }
  monthly = yearly.split(12, tolerance: 0.002, decimals: 4).value
  Console.print("{monthly.chances}")  // [[0.9955, 0.0045, 0], [0.0092, 0.9863, 0.0045], [0, 0, 1]]

  // With three decimals, twelve months miss the year by more than the tolerance.
  _ = yearly.split(12, tolerance: 0.002, decimals: 3) catch :failed_round_trip(residual) {
    Console.print(residual.to_fixed(6))  // 0.005635
  }
}
```

**Each row's figures add up to exactly 1.** They're the nearest ones that do, and each is less than one unit of the last decimal from the chance that you'd get without the option. So a figure isn't always what you'd get by rounding it alone: three thirds become 0.34, 0.33 and 0.33. A zero stays zero, and a chance below one unit may become zero.

**The residual is that of the figures,** so your tolerance has to allow for them. They can add about one unit of the last decimal for each part, which is 0.0012 for twelve parts at four decimals. The default tolerance is seldom enough below 12 decimals. The step, the blocks, their methods and the repairs are as they are without the option, with all their digits.

## Functions of any square matrix
`apply` works out `:exp`, `:log`, `:sqrt`, `:root(p)` or `:power(t)` of a square matrix. It knows nothing about chances, so use `split` for a transition table.

```stet
import numerics/matfun { Matrix }

fn main() {
  // The square root of a covariance turns independent noise into noise with that covariance.
  covariance = Matrix([[5, 4, 0], [4, 5, 0], [0, 0, 9]])
  root = matfun.apply(covariance, :sqrt)
  Console.print(root.value.rows[0].map(x => x.to_fixed(3)).join(" "))  // 2.000 1.000 0.000
  Console.print("{root.blocks.map(block => block.indexes)}")           // [[0, 1], [2]]

  // A whole power of integers is exact, or fails with :overflow.
  Console.print("{matfun.integer_power([[1, 1], [1, 0]], 10)}")  // [[89, 55], [55, 34]]
}
```

## Linear systems
A continuous system is dx/dt = a x + b u, where x is the state and u is the input. `to_stepped` gives the a and b for which a x + b u is the state one step later, if the input is held constant through the step. `to_continuous` converts back.

```stet
import numerics/matfun { Continuous, Matrix }

fn main() {
  // A mass has a position and a speed, and the input pushes it. Each step is half a second.
  mass = Continuous { a: Matrix([[0, 1], [0, 0]]), b: Matrix([[0], [1]]) }
  stepped = mass.to_stepped(0.5).system
  Console.print("{stepped.a} {stepped.b}")  // [[1, 0.5], [0, 1]] [[0.125], [0.5]]
}
```

demo/main.stet is a longer example of all these jobs. Run it in this folder with `stet run demo/main.stet`.

## Calls
| Call | What it returns |
|-|-|
| `Matrix(rows)` | A matrix of F64s. It has `rows`, `at(row, column)`, `times`, `plus`, `minus` and `scaled`. |
| `apply(matrix, function, tolerance = 1e-10)` | The `value`, the `blocks` (each with its `indexes`, `method` and `residual`), and the largest `residual`. |
| `integer_power(rows, exponent)` | An exact power of a matrix of Ints. |
| `Continuous { a, b }.to_stepped(step, tolerance = 1e-10)` | The stepped `system`, with its `blocks`. The input is held constant through each step. |
| `Stepped { a, b, step }.to_continuous(tolerance = 1e-10)` | The continuous `system`, with its `blocks` and their largest `residual`. |
| `Table { chances, step }.split(parts, tolerance = 1e-10, decimals = none)` | The Table for one part as its `value`, with the `blocks`, their largest `residual` and the `repairs`. |
| `Table { chances, step }.to_rates(tolerance = 1e-10)` | The same, with Rates per unit of time as the `value`. |
| `Rates { matrix }.to_table(step, tolerance = 1e-10)` | The Table for that step as its `value`, with the `blocks`. It has no `residual` and lists no `repairs`. |

A call that can't give an answer fails with a `Problem`, such as `:singular`, `:negative_eigenvalue` or `:overflow`. problem.stet lists them all.

## What's proved
Stet's prover checks these statements against the code, for all inputs. They hold for every call that doesn't panic or run forever. Apart from the exact answers, they only say what's true of an answer if you get one. They don't say that you'll get one, or that it's close to the true one.

**Blocks**
- If only zeros link two parts of a matrix, only zeros link them in the answer of `apply`.
- The blocks that `apply` reports cover every index. Each is independent of the rest, and can't be split.
- If only zeros link two parts of a system's a, only zeros link them after `to_stepped` or `to_continuous`. An input that doesn't drive a part still doesn't.

**Tables and rates**
- If your table or rates have no path from one state to another, that entry is exactly zero in the answer of `split`, `to_rates` or `to_table`.
- In the rates of `to_rates`, none off the diagonal is negative, and each one on it is minus the sum of the others, as floats add them up.
- With `decimals`, each chance of a split is the float nearest to a figure with at most that many decimals. Each row's figures add up to exactly 1 as decimals, though their floats can miss it by rounding. `decimals` outside 1 to 12 never gets an answer.
- If a split succeeds both with and without `decimals`, at the same tolerance, the two have the same step and repairs. Each figure is less than one unit of the last decimal from the unrounded chance.

**Exact answers**
- The exponential of a zero matrix is exactly the identity.
- Given a square matrix and an exponent of 0 or more, `integer_power` returns the true power or fails with `:overflow`. It only fails if that power or a lower one has an entry that doesn't fit an Int.
- Given a square matrix whose entries are all integers, a valid tolerance and an exponent of 0, 1, 2… within an Int's range, `apply` does the same. It may also overflow if an entry of the answer is 2^53 or more in size.

**Checked on every call**

Each call tests its own answer for these, and fails if one doesn't hold. What's proved is that no answer gets past the test.
- `apply`, `to_stepped`, `to_continuous` and `to_rates` never return an entry that's infinite or NaN.
- Every block of a root, a logarithm or a fractional power has a residual within the tolerance. It's the residual of the round trip listed under Methods and round trips, made from your matrix and the answer as you get it.
- An exponential, a rounded whole power, a stepped system or a table from rates has an estimated error within 1e-6, or within your tolerance if that's larger. It's the estimate for the answer as you get it. That the estimate is any good, and misses no block, is only tested.
- Given the same tolerance, `to_stepped` succeeds on the answer of `to_continuous`. In each block, the a that it gives is within that block's residual of yours, and so within the tolerance. So is each input's column of b, by itself.
- The chances of `split` and `to_table` are from 0 to 1, and each row adds up to within 1e-12 of 1.
- The residual of `split` or `to_rates` is within the tolerance. Their blocks cover every state, and no block has a larger residual than that. Each is made from your table as you gave it and the answer as you get it.
- Given the same step and tolerance, `to_table` succeeds on the answer of `to_rates`.

It's proved that a round trip's comparison overlooks no entry and no NaN. The undoing, by products or an exponential, is only tested. For a fractional power, so are the comparison with the next whole power, and that the exponent is the one you asked for.

## What's only tested
Tests check these statements on chosen and drawn inputs, and nothing proves them.
- Answers are accurate, and one is found where it exists. Only the exact answers above are proved to be. The tests compare with closed forms, Taylor series and 80-digit references.
- A ruined answer is refused, and a good one isn't. The tests draw matrices and systems whose answers are known in closed form. The check on a fractional power's whole part is only tested too.
- A covariance gets its roots, and an indefinite matrix doesn't.
- A root or a logarithm is the principal one. Any other would pass the round trip too.
- A singular matrix is recognized, and refused a logarithm and an inverse. One that lacks an eigenvector is refused its roots and fractional powers.
- A table or a system with fast states gets the answers that it holds. The tests draw rates, and compare with those.
- A long one-way table is refused within seconds.
- A stepped system agrees with the continuous one at every step. The tests compare with step-by-step integration and a closed form.
- A repaired row is the nearest valid one, the right repairs are listed, the right rows are refused as bad, and a table has the right step.
- A split's figures are the nearest ones that add up, and a tie goes to the earlier column. `decimals` leaves the blocks' order and methods alone.
- Bad arguments are reported in a set order.
- A state that's never left has a chance of exactly 1, and not just one within 1e-12 of it.
- `to_stepped` and `to_table` report the right blocks, dividing a table's rows doesn't change its blocks, and each call reports the method that it used.
- A state that can't be reached from another in the same block stays that way, in `apply` and in a system.
- `apply` gives an exact power of 2^53 or more where floats can hold it.
- No input causes a panic. The tests try entries from the smallest float to the largest.

## Limits
- A small residual says that the answer is right for a matrix very near yours. If yours is ill-conditioned, the exact answer may still differ by more. "Near" goes by the block's largest entry, and a logarithm or a negative power depends most on the smallest eigenvalues. So where a block's entries span dozens of orders of magnitude, a root, a logarithm or a power can pass its round trip and still be far off, and so can a split or rates. In trials on such matrices, fewer than 1 in 10,000 did. Fast states, below, says when a table can.
- Rates or a split can be refused at the default tolerance, though the table settles them to within 1e-6. That happens where a yearly table has several stages of about two weeks with slow ones between, and mostly in a split into hundreds of parts. The failure tells you the tolerance that's needed, which can be up to about 1e-5.
- An exponential's error is usually about 1e-16 times the matrix's norm, and a positive power's about 1e-16 times its exponent. So fast two-way rates, fast rotations and high powers of transitions tend to be refused from about 1e10. It can be far sooner if the eigenvectors are nearly parallel. Roots and logarithms of those matrices tend to fail their round trips.
- A covariance's smallest eigenvalues are lost in the rounding of its entries, which leaves its square root uncertain by about 1e-8 of the largest entry, and a higher root by more.
- The principal root of a transition matrix can have negative entries. `apply` returns them as they are, and `split` repairs them. It repairs each row by itself, so some other valid table may have a smaller residual. The same goes for rounding to `decimals`.
- Decimals can round a rare move to zero, and that isn't listed as a repair.
- A fast cycle comes back as other rates. `to_rates` and `to_continuous` give the ones that turn by less than half a cycle in a step.
- A table that has fully mixed is split as if it mixed at once.
- A step that's large in a system's units can spoil the b that's converted back, though its residual is tiny.
- A negative fractional power has only its round trip, even where the inverse is ruined. One below -1 also has the check on its whole part.
- Whole powers of whole numbers are exact or overflow. You can't ask for a rounded one, so the square of [[1e10]] overflows.
- Time grows with the cube of a block's size. On one core, a dense block of 500 rows takes about 0.3 s for an exponential, 2 to 4 s for a logarithm, and up to 7 s for a root that needs eigenvectors. A matrix of 4,000 rows in blocks of four takes under 0.2 s for a logarithm.
- A one-way table of 500 stages, whose root or logarithm is too large to lead back, is refused in under a second.
- On a dense block, `split`, `to_rates` and `to_table` take up to a quarter longer than the plain root, logarithm and exponential. A split's round trip has 32 digits, so a billion parts take about three times as long as twelve. With 4,000 rows in blocks of four, each takes under a second.
- Those times include the estimate of the error. If it needs 32 digits, which is from a norm or an exponent of about 1e7, or with nearly parallel eigenvectors, the call takes up to about ten times as long.

## The fine print on methods and rounding

### Methods and round trips
| Function | Method, for a block larger than one number | Round trip, for a block A and its answer X |
|-|-|-|
| `:exp` | Padé approximant, with scaling and squaring | None |
| `:log` | Square roots, and then a Padé approximant | exp(X) against A |
| `:sqrt`, `:root(2)`, `:power(0.5)` | Denman-Beavers iteration, corrected by Newton's method, on each group of indexes that all lead to each other. One-way links follow by substitution | X² against A |
| `:root(p)` | exp(log(A) / p) | X^p against A |
| `:power(t)`, t an integer | Repeated squaring, which is exact if t ≥ 0 and every entry is an integer | None |
| `:power(t)`, any other t | A whole power times exp(f log(A)), where f is t's fraction | X A^(n-t) against A^n, where n is t rounded up. Also A^f A^(1-f) against A, without f's sign |

Against A^n, a residual is a share of that power's largest entry, or of the terms that were added up for an entry, if those are larger. `to_continuous` has the logarithm's round trip. It also steps its answer again, and compares each block's a, and each input's column of its b, with yours.

### Ruined answers
An exponential, a rounded whole power, a stepped system or a table from rates has no round trip and reports no residual. It's either accurate, or fails with `:ruined_by_rounding` and its estimated error. Accurate means that no entry is off by more than 1e-6 of the largest entry in its block's true answer, or by your tolerance if that's larger. A stepped system's a goes by itself, and so does each input's column of its b. An answer below 2e-308 has faded to zero, and its error is a share of that. The whole part of a fractional power has the same check. An exact power needs none.

To estimate the error, the answer is worked out again with its entries nudged at every step. If that moves it by more than 1e-8, it's worked out with about 32 digits, and compared with that. So large entries alone cause no refusal.

The estimate can be fooled in these ways:
- The nudged answer can land on the first by chance. In trials with 750,000 ruined answers, four got through, and the worst was off by 3e-5.
- Every run has a float's range. If the entries of a block, or of a power on the way, span more than about 300 orders of magnitude, all of the runs can lose the same term to underflow. A good answer can be refused there too.
- Even 32 digits can be lost, with rates above about 1e30, or terms that cancel by as much. That gives a wrong answer only if the runs go wrong in the same way. But from about 1e23, an answer may be refused that went wrong on the way and was right in the end, as when a fast rotation fades to zero.

### Fast states
A stage that lasts days has a yearly chance of staying such as 1e-87. If it's never returned to, its table still has a logarithm, roots, powers, splits and rates, and a stepped system can be converted back. That goes for rates of up to 365 a step, in any order, and beside slow states that go both ways. Where the table's floats settle the answer, it's right to within 1e-6 of its block's largest entry.

They don't always settle it. If a slower state lies between two fast ones, and both are faster than it by more than about 25 a step, the table's last digits decide the rate from one fast state to the other. Stages in a row with rates of 200, 1 and 120 are an example. A state that's never stayed in counts as a fast one here. **You then get a refusal, or an answer that passes its round trip and may be far from the rates that you began with.** Longer steps are less in doubt, so that table's powers 0.95 and 1.5 are right.

Just short of that line, rounding can make an entry of a root or a logarithm slightly negative. `split` and `to_rates` first look for a table that's the same but for rounding and has no such entry, so it isn't a repair. If they miss one, the noise is repaired, and the call may be refused, as Limits says.

### Singular blocks
A singular block has roots and fractional powers only if its zero eigenvalues have a full set of eigenvectors. Otherwise they all fail with `:singular`, apart from the first root, which is the block itself.

The line is the one for being singular. An eigenvector counts as missing if rounding could make it so, which is a change in an entry of 1.4e-14 (64 times a float's epsilon) of the terms that elimination adds up there. So being small doesn't count, and [[1e-20, 1], [0, 1e-20]] has its roots. Rounding blurs the line itself if the block is within 1,000 times that change of having a lower rank still, and such a block can fall on either side. A fast state can rarely hide a missing eigenvector too, and it's then the round trip that fails.

### Covariances
In a symmetric block, an eigenvalue that's negative only by as much as rounding could cause counts as zero. The block has roots and positive powers, but no logarithm and no negative power. If the methods above fail on it, Jacobi's method finds its `:eigenvectors`, and the answer has the same round trip.

The line is drawn on the block's correlations, which are its entries divided by the square roots of their two diagonal entries, so units make no difference. Their lowest eigenvalue must be above -1.4e-14 (64 times a float's epsilon) times the largest sum of magnitudes in one of their rows. For the kernel exp(-(i - j)² / 50) on 50 points, that's -1.8e-13. Every diagonal entry must be positive.

A block counts as symmetric if each correlation is within 1.4e-14 of its mirror image. The eigenvectors are then those of the mean of the two, and the round trip is against your matrix as you gave it.
