# matfun
Exponentials, roots, logarithms and powers of square matrices, and conversion of linear systems between continuous and stepped time. It finds a matrix's independent blocks, works on each by itself, and tells you the method that it chose. A root or a logarithm also comes with the residual of undoing it. An answer that rounding has ruined is refused. It also splits transition tables, and converts between them and rates, with answers that are always valid.

Add it to a project with `stet add PATH_TO_THIS_FOLDER numerics/matfun`.

```stet
import numerics/matfun { Continuous, Matrix }

fn main() {
  // Yearly transition rates, as monthly ones.
  yearly = Matrix([[0.9, 0.1], [0.2, 0.8]])
  monthly = matfun.apply(yearly, :root(12))
  Console.print(monthly.value.at(0, 1).to_fixed(6))  // 0.009762
  Console.print("{monthly.blocks[0].method}")        // exp_of_log(0)

  // A pushed mass, dx/dt = a x + b u, in steps of half a second.
  mass = Continuous { a: Matrix([[0, 1], [0, 0]]), b: Matrix([[0], [1]]) }
  stepped = mass.to_stepped(0.5).system
  Console.print("{stepped.a} {stepped.b}")  // [[1, 0.5], [0, 1]] [[0.125], [0.5]]

  Console.print("{matfun.integer_power([[1, 1], [1, 0]], 10)}")  // [[89, 55], [55, 34]]
}
```
demo/main.stet is a longer example, which `stet build demo/main.stet -o tmp/demo` builds.

## Calls
| Call | What it returns |
|-|-|
| `Matrix(rows)` | A matrix of F64s. It has `rows`, `at(row, column)`, `times`, `plus`, `minus` and `scaled`. |
| `apply(matrix, function, tolerance = 1e-10)` | The `value`, the `blocks` (each with its `indexes`, `method` and `residual`), and the largest `residual`. |
| `integer_power(rows, exponent)` | An exact power of a matrix of Ints. |
| `Continuous { a, b }.to_stepped(step, tolerance = 1e-10)` | The stepped `system`, with its `blocks`. The input is held constant through each step. |
| `Stepped { a, b, step }.to_continuous(tolerance = 1e-10)` | The continuous `system`, with its `blocks` and their largest `residual`. |
| `Table { chances, step }.split(parts, tolerance = 1e-10, decimals = none)` | The Table for one part as its `value`, with the `blocks`, their largest `residual` and the `repairs`. |
| `Table { chances, step }.to_rates(tolerance = 1e-10)` | The same, with Rates per unit of time as the `value`. |
| `Rates { matrix }.to_table(step, tolerance = 1e-10)` | The Table for that step as its `value`, with the `blocks`. It has no `residual` and lists no `repairs`. |

Each of them fails with a `Problem`, such as `:singular`, `:negative_eigenvalue`, `:overflow`, `:failed_round_trip(residual)` or `:ruined_by_rounding(error)`. problem.stet lists them all.

| Function | Method, for a block larger than one number | Round trip, for a block A and its answer X |
|-|-|-|
| `:exp` | Padé approximant, with scaling and squaring | None |
| `:log` | Square roots, and then a Padé approximant | exp(X) against A |
| `:sqrt`, `:root(2)`, `:power(0.5)` | Denman-Beavers iteration, corrected by Newton's method, on each group of indexes that all lead to each other. One-way links follow by substitution | X² against A |
| `:root(p)` | exp(log(A) / p) | X^p against A |
| `:power(t)`, t an integer | Repeated squaring, which is exact if t ≥ 0 and every entry is an integer | None |
| `:power(t)`, any other t | A whole power times exp(f log(A)), where f is t's fraction | X A^(n-t) against A^n, where n is t rounded up. Also A^f A^(1-f) against A, without f's sign |

A residual is the round trip's largest miss, as a share of the block's largest entry. Against A^n, it's a share of that power's largest entry, or of the terms that were added up for an entry, if those are larger. `to_continuous` also steps its answer again, and compares each block's a, and each input's column of its b, with yours.

## Transition tables and rates
Row i says where state i goes. The plain root of a table often has negative "chances", and `split` repairs them. Here a good borrower never defaults within a year, though they can turn poor and a poor one can default. No monthly table gives exactly that.

```stet
import numerics/matfun { Matrix, Table }

fn main() {
  yearly = Table { chances: Matrix([[0.95, 0.05, 0], [0.1, 0.85, 0.05], [0, 0, 1]]), step: 1.0 }

  // The default tolerance only allows for a float's rounding. The failure says what's needed.
  _ = yearly.split(12) catch :failed_round_trip(residual) {
    Console.print(residual.to_fixed(6))  // 0.001269
  }

  monthly = yearly.split(12, tolerance: 0.002)
  good = monthly.value.chances.rows[0]
  Console.print(good.map(x => x.to_fixed(5)).join(" "))  // 0.99545 0.00455 0.00000
  for repair in monthly.repairs {
    Console.print("{repair.row} {repair.column} {repair.value.to_fixed(6)}")  // 0 2 -0.000110
  }
}
```

**Choosing the tolerance.** It's how much repair you'll accept. The residual is how far the repaired answer lands from your table as you gave it, as a share of the block's largest entry. A split is raised to the number of parts for that, and rates go through `to_table`. So 0.002 above says that twelve months may miss no yearly chance by more than 0.2 percentage points. Choose the largest miss that you can live with. Rows that don't add up count too, so a table that's published to four places needs about 1e-4 even with no repairs, and 0.001 is a fair start. If that's too tight, the failure tells you the residual. A tolerance near 1 checks almost nothing, and can even pass a table that has no root.

**What you give** may be rounded. A table has no negative entry, and each row adds up to within 0.01 of 1, and is then divided by its sum. Rates have no negative entry off the diagonal, and each row adds up to 0 to within 1% of its diagonal, which is then taken as minus the sum of the others. Anything else fails with `:bad_row(row)`, for the first bad row, counting from 0.

**What you get** is valid. Chances are from 0 to 1, and each row adds up to within 1e-12 of 1. No rate off the diagonal is negative, and each one on it is minus the sum of the others. If yours has no path from one state to another, that entry is exactly zero. A state that's never left has a chance of exactly 1, or rates that are all zero.

**Repairs.** `split` starts from the principal root, and `to_rates` from the principal logarithm, and they fail as `apply` does if there's none. Each row is replaced by the valid one with the least sum of squared changes. `repairs` lists each entry of the root, or of the logarithm off its diagonal, that was below -1e-12, in order of `row` and then `column`. Its `value` isn't divided by the step.

### Figures to publish
Give `split` a number of `decimals` from 1 to 12, and each chance is the float nearest to a figure with at most that many. Any other number fails with `:bad_decimals`.

```stet
import numerics/matfun { Matrix, Table }

fn main() {
  yearly = Table { chances: Matrix([[0.95, 0.05, 0], [0.1, 0.85, 0.05], [0, 0, 1]]), step: 1.0 }
  monthly = yearly.split(12, tolerance: 0.002, decimals: 4).value
  Console.print("{monthly.chances}")  // [[0.9955, 0.0045, 0], [0.0092, 0.9863, 0.0045], [0, 0, 1]]

  // With three decimals, twelve months miss the year by more than the tolerance.
  _ = yearly.split(12, tolerance: 0.002, decimals: 3) catch :failed_round_trip(residual) {
    Console.print(residual.to_fixed(6))  // 0.005635
  }
}
```

**Each row's figures add up to exactly 1.** They're the nearest ones that do, and each is less than one unit of the last decimal from the chance that you'd get without the option. So a figure isn't always what you'd get by rounding it alone: three thirds become 0.34, 0.33 and 0.33. A zero stays zero, and a chance below one unit may become zero.

**The residual is that of the figures,** so your tolerance has to allow for them. They can add about one unit of the last decimal for each part, which is 0.0012 for twelve parts at four decimals. The default tolerance is seldom enough below 12 decimals. The step, the blocks, their methods and the repairs are as they are without the option, with all their digits.

## Ruined answers
An exponential, a rounded whole power, a stepped system or a table from rates has no round trip and reports no residual. It's either accurate, or fails with `:ruined_by_rounding` and its estimated error. Accurate means that no entry is off by more than 1e-6 of the largest entry in its block's true answer, or by your tolerance if that's larger. A stepped system's a goes by itself, and so does each input's column of its b. An answer below 2e-308 has faded to zero, and its error is a share of that. The whole part of a fractional power has the same check. An exact power needs none.

To estimate the error, the answer is worked out again with its entries nudged at every step. If that moves it by more than 1e-8, it's worked out with about 32 digits, and compared with that. So large entries alone cause no refusal.

The estimate can be fooled in these ways:
- The nudged answer can land on the first by chance. In trials with 750,000 ruined answers, four got through, and the worst was off by 3e-5.
- Every run has a float's range. If the entries of a block, or of a power on the way, span more than about 300 orders of magnitude, all of the runs can lose the same term to underflow. A good answer can be refused there too.
- Even 32 digits can be lost, with rates above about 1e30, or terms that cancel by as much. That gives a wrong answer only if the runs go wrong in the same way. But from about 1e23, an answer may be refused that went wrong on the way and was right in the end, as when a fast rotation fades to zero.

## Fast states
A stage that lasts days has a yearly chance of staying such as 1e-87. If it's never returned to, its table still has a logarithm, roots, powers, splits and rates, and a stepped system can be converted back. That goes for rates of up to 365 a step, in any order, and beside slow states that go both ways. Where the table's floats settle the answer, it's right to within 1e-6 of its block's largest entry.

They don't always settle it. If a slower state lies between two fast ones, and both are faster than it by more than about 25 a step, the table's last digits decide the rate from one fast state to the other. Stages in a row with rates of 200, 1 and 120 are an example. A state that's never stayed in counts as a fast one here. **You then get a refusal, or an answer that passes its round trip and may be far from the rates that you began with.** Longer steps are less in doubt, so that table's powers 0.95 and 1.5 are right.

Just short of that line, rounding can make an entry of a root or a logarithm slightly negative. `split` and `to_rates` first look for a table that's the same but for rounding and has no such entry, so it isn't a repair. They can miss one if several stages are near the line, mostly in a split into hundreds of parts. The noise is then repaired, and the failure tells you the tolerance that's needed, which can be up to about 1e-5.

## Singular blocks
A singular block has roots and fractional powers only if its zero eigenvalues have a full set of eigenvectors. Otherwise they all fail with `:singular`, apart from the first root, which is the block itself.

The line is the one for being singular. An eigenvector counts as missing if rounding could make it so, which is a change in an entry of 1.4e-14 (64 times a float's epsilon) of the terms that elimination adds up there. So being small doesn't count, and [[1e-20, 1], [0, 1e-20]] has its roots. Rounding blurs the line itself if the block is within 1,000 times that change of having a lower rank still, and such a block can fall on either side. A fast state can rarely hide a missing eigenvector too, and it's then the round trip that fails.

## Covariances
In a symmetric block, an eigenvalue that's negative only by as much as rounding could cause counts as zero. The block has roots and positive powers, but no logarithm and no negative power. If the methods above fail on it, Jacobi's method finds its `:eigenvectors`, and the answer has the same round trip.

The line is drawn on the block's correlations, which are its entries divided by the square roots of their two diagonal entries, so units make no difference. Their lowest eigenvalue must be above -1.4e-14 (64 times a float's epsilon) times the largest sum of magnitudes in one of their rows. For the kernel exp(-(i - j)² / 50) on 50 points, that's -1.8e-13. Every diagonal entry must be positive.

A block counts as symmetric if each correlation is within 1.4e-14 of its mirror image. The eigenvectors are then those of the mean of the two, and the round trip is against your matrix as you gave it.

## What's proved
These hold for every call that doesn't panic or run forever. Apart from the exact answers, they only say what's true of an answer if you get one. They don't say that you'll get one, or that it's close to the true one.

**Blocks**
- If only zeros link two parts of a matrix, only zeros link them in the answer of `apply`.
- The blocks that `apply` reports cover every index. Each is independent of the rest, and can't be split.
- If only zeros link two parts of a system's a, only zeros link them after `to_stepped` or `to_continuous`. An input that doesn't drive a part still doesn't.

**Tables and rates**
- If your table or rates have no path from one state to another, that entry is exactly zero in the answer of `split`, `to_rates` or `to_table`.
- In the rates of `to_rates`, none off the diagonal is negative, and each one on it is minus the sum of the others, as floats add them up.
- With `decimals`, each chance of a split is the float nearest to a figure with at most that many decimals. Each row's figures add up to exactly 1 as decimals, though their floats can miss it by rounding. `decimals` outside 1 to 12 never gets an answer.
- If a split succeeds both with and without `decimals`, at the same tolerance, the two have the same step and repairs. Each figure is less than one unit of the last decimal from the unrounded chance.

**Exact answers**
- The exponential of a zero matrix is exactly the identity.
- Given a square matrix and an exponent of 0 or more, `integer_power` returns the true power or fails with `:overflow`. It only fails if that power or a lower one has an entry that doesn't fit an Int.
- Given a square matrix whose entries are all integers, a valid tolerance and an exponent of 0, 1, 2… within an Int's range, `apply` does the same. It may also overflow if an entry of the answer is 2^53 or more in size.

**Checked on every call**

Each call tests its own answer for these, and fails if one doesn't hold. What's proved is that no answer gets past the test.
- `apply`, `to_stepped`, `to_continuous` and `to_rates` never return an entry that's infinite or NaN.
- Every block of a root, a logarithm or a fractional power has a residual within the tolerance. It's the residual of the round trip listed under Calls, made from your matrix and the answer as you get it.
- An exponential, a rounded whole power, a stepped system or a table from rates has an estimated error within 1e-6, or within your tolerance if that's larger. It's the estimate for the answer as you get it. That the estimate is any good, and misses no block, is only tested.
- Given the same tolerance, `to_stepped` succeeds on the answer of `to_continuous`. In each block, the a that it gives is within that block's residual of yours, and so within the tolerance. So is each input's column of b, by itself.
- The chances of `split` and `to_table` are from 0 to 1, and each row adds up to within 1e-12 of 1.
- The residual of `split` or `to_rates` is within the tolerance. Their blocks cover every state, and no block has a larger residual than that. Each is made from your table as you gave it and the answer as you get it.
- Given the same step and tolerance, `to_table` succeeds on the answer of `to_rates`.

A round trip undoes the answer, and compares the result with what you gave. It's proved that the comparison overlooks no entry and no NaN. The undoing, by products or an exponential, is only tested. For a fractional power, so are the comparison with the next whole power, and that the exponent is the one you asked for.

## What's only tested
- Accuracy, and that an answer is found where one exists, apart from the exact answers above. The tests compare with closed forms, Taylor series and 80-digit references.
- That a ruined answer is refused, and that a good one isn't. The tests draw matrices and systems whose answers are known in closed form. The check on a fractional power's whole part is only tested too.
- That a covariance gets its roots, and that an indefinite matrix doesn't.
- That a root or a logarithm is the principal one, since any other would pass the round trip too.
- That a singular matrix is recognized, and refused a logarithm and an inverse, and that one which lacks an eigenvector is refused its roots and fractional powers.
- That a table or a system with fast states gets the answers that it holds. The tests draw rates, and compare with those.
- That a long one-way table is refused within seconds.
- That a stepped system agrees with the continuous one at every step. The tests compare with step-by-step integration and a closed form.
- That a repaired row is the nearest valid one, which repairs are listed, which rows are refused as bad, and a table's step.
- That a split's figures are the nearest ones that add up, how a tie goes, that `decimals` leaves the blocks' order and methods alone, and which problem comes first.
- That a state which is never left has a chance of exactly 1, and not just within 1e-12 of it.
- Which blocks `to_stepped` and `to_table` report, that dividing a table's rows doesn't change its blocks, and which method any call reports.
- That a state which can't be reached from another in the same block stays that way, in `apply` and in a system.
- That `apply` gives an exact power of 2^53 or more where floats can hold it.
- That no input causes a panic. The tests try entries from the smallest float to the largest.

## Limits
- A small residual says that the answer is right for a matrix very near yours. If yours is ill-conditioned, the exact answer may still differ by more. "Near" goes by the block's largest entry, and a logarithm or a negative power depends most on the smallest eigenvalues. So where a block's entries span dozens of orders of magnitude, a root, a logarithm or a power can pass its round trip and still be far off, and so can a split or rates. In trials on such matrices, fewer than 1 in 10,000 did. Fast states, above, says when a table can.
- An exponential's error is usually about 1e-16 times the matrix's norm, and a positive power's about 1e-16 times its exponent. So fast two-way rates, fast rotations and high powers of transitions tend to be refused from about 1e10. It can be far sooner if the eigenvectors are nearly parallel. Roots and logarithms of those matrices tend to fail their round trips.
- A covariance's smallest eigenvalues are lost in the rounding of its entries, which leaves its square root uncertain by about 1e-8 of the largest entry, and a higher root by more.
- The principal root of a transition matrix can have negative entries. `apply` returns them as they are, and `split` repairs them. It repairs each row by itself, so some other valid table may have a smaller residual. The same goes for rounding to `decimals`.
- Decimals can round a rare move to zero, and that isn't listed as a repair.
- A fast cycle comes back as other rates. `to_rates` and `to_continuous` give the ones that turn by less than half a cycle in a step.
- A table that has fully mixed is split as if it mixed at once.
- A step that's large in a system's units can spoil the b that's converted back, though its residual is tiny.
- A negative fractional power has only its round trip, even where the inverse is ruined. One below -1 also has the check on its whole part.
- Whole powers of whole numbers are exact or overflow. You can't ask for a rounded one, so the square of [[1e10]] overflows.
- Time grows with the cube of a block's size. On one core, a dense block of 500 rows takes about 0.3 s for an exponential, 2 to 4 s for a logarithm, and up to 7 s for a root that needs eigenvectors. A matrix of 4,000 rows in blocks of four takes under 0.2 s for a logarithm.
- A one-way table of 500 stages, whose root or logarithm is too large to lead back, is refused in under a second.
- On a dense block, `split`, `to_rates` and `to_table` take up to a quarter longer than the plain root, logarithm and exponential. A split's round trip has 32 digits, so a billion parts take about three times as long as twelve. With 4,000 rows in blocks of four, each takes under a second.
- Those times include the estimate of the error. If it needs 32 digits, which is from a norm or an exponent of about 1e7, or with nearly parallel eigenvectors, the call takes up to about ten times as long.
