import ./helpers {
  Extreme, are_nearest_figures, failure_of, is_accurate_or_refused, is_close, is_publishable,
  plain_nearest_row, plain_power, plain_product, random_matrix, rounded, with_diagonal,
}

fn yearly(take rows: List<List<F64>>) -> Table { Table { chances: Matrix(rows), step: 1.0 } }

fn ratings() -> Table {
  yearly([
    [0.8910, 0.0963, 0.0078, 0.0019, 0.0030, 0, 0, 0],
    [0.0086, 0.9010, 0.0747, 0.0099, 0.0029, 0.0029, 0, 0],
    [0.0009, 0.0291, 0.8894, 0.0649, 0.0101, 0.0045, 0, 0.0009],
    [0.0006, 0.0043, 0.0656, 0.8427, 0.0644, 0.0160, 0.0018, 0.0045],
    [0.0004, 0.0022, 0.0079, 0.0719, 0.7764, 0.1043, 0.0127, 0.0241],
    [0, 0.0019, 0.0031, 0.0066, 0.0517, 0.8246, 0.0435, 0.0685],
    [0, 0, 0.0116, 0.0116, 0.0203, 0.0754, 0.6493, 0.2319],
    [0, 0, 0, 0, 0, 0, 0, 1],
  ])
}

const rating_repairs: List<(Int, Int)> = [
  (0, 5),
  (0, 6),
  (0, 7),
  (1, 6),
  (1, 7),
  (2, 6),
  (5, 0),
  (6, 0),
  (6, 1),
]

fn places(repairs: [Repair]) -> List<(Int, Int)> { repairs.map(entry => (entry.row, entry.column)) }

fn rounds_to(residual: F64?, expected: F64) -> Bool { residual?.round_to(6) == expected }

test "a rating table is made monthly, if the tolerance allows its repairs" {
  expect failure_of(() => ratings().split(12)) is some(:failed_round_trip(needed))
    and rounds_to(needed, 0.000316)
  found = ratings().split(12, 0.001)
  expect rounds_to(found.residual, 0.000316) and found.value.step == 1.0 / 12.0
  expect rounded(found.value.chances, 8)[0]
    == [0.99038234, 0.00886674, 0.00037156, 0.00010815, 0.00027121, 0, 0, 0]
  expect found.value.chances.rows[7] == [0, 0, 0, 0, 0, 0, 0, 1]
  expect places(found.repairs) == rating_repairs
  expect found.repairs[0].value.round_to(8) == -0.00003096
}

test "a valid root needs no repairs" {
  found = Table { chances: Matrix([[0.9, 0.1], [0.2, 0.8]]), step: 12.0 }.split(12)
  expect rounded(found.value.chances) == [[0.990238, 0.009762], [0.019524, 0.980476]]
  expect found.value.step == 1.0 and found.repairs.is_empty()
  expect found.blocks.map(block => block.method) == [:exp_of_log(0)]
}

fn two_blocks() -> Table {
  yearly([
    [0.8, 0, 0.2, 0, 0],
    [0, 0.9, 0, 0.1, 0],
    [0, 0, 0.7, 0, 0.3],
    [0, 0.2, 0, 0.8, 0],
    [0, 0, 0, 0, 1],
  ])
}

test "each block of a split has its own residual" {
  found = two_blocks().split(2, 0.02)
  expect rounded(found.value.chances)[0] == [0.889446, 0, 0.110554, 0, 0]
  expect rounded(found.value.chances)[1] == [0, 0.945553, 0, 0.054447, 0]
  expect found.blocks.map(block => block.indexes) == [[0, 2, 4], [1, 3]]
  expect rounds_to(found.blocks[0].residual, 0.018058)
  expect found.blocks[1].residual is some(residual) and residual <= 1e-10
  expect places(found.repairs) == [(0, 4)] and rounds_to(found.repairs[0].value, -0.009962)
  expect failure_of(() => two_blocks().split(2, 0.01)) is some(:failed_round_trip(needed))
    and found.residual == needed
}

test "dividing a row by its sum doesn't lose the smallest link" {
  given = yearly([[1.01, 5e-324], [0, 1]])
  expect given.split(2, 0.1).blocks.map(block => block.indexes) == [[0, 1]]
  expect given.to_rates(0.1).blocks.map(block => block.indexes) == [[0, 1]]
}

test "a singular table is split" {
  found = yearly([[0.9, 0.1, 0], [0, 0, 1], [0, 0, 1]]).split(2, 0.1)
  expect rounded(found.value.chances) == [[0.921637, 0.078363, 0], [0, 0, 1], [0, 0, 1]]
  expect rounds_to(found.residual, 0.078363)
}

test "the residual goes by the table as it was given, before its rows were divided" {
  found = yearly([[0.666, 0.333], [0.25, 0.75]]).split(1, 0.001)
  expect rounded(found.value.chances) == [[0.666667, 0.333333], [0.25, 0.75]]
  expect found.repairs.is_empty() and rounds_to(found.residual, 0.000889)
}

test "a table's first bad row is named" {
  expect yearly([[0.9, 0.1], [0.2, 0.7]]).split(2) fails :bad_row(1)
  expect yearly([[1, 0], [-0.001, 1.001]]).split(2) fails :bad_row(1)
  expect yearly([[90, 10], [20, 80]]).split(2) fails :bad_row(0)
  expect yearly([[1, 0], [0, 0]]).split(2) fails :bad_row(1)
  expect yearly([[1e308, 1e308], [0, 1]]).split(2) fails :bad_row(0)
}

test "a row of a table may be 0.01 off, and no more" {
  expect yearly([[0.33, 0.33, 0.33], [0, 0.99, 0], [0, 0.07, 0.94]]).split(1, 0.1) succeeds
  expect yearly([[each(0.9899999999999, 1.0100000000001)]]).split(1, 0.1) fails :bad_row(0)
}

test "a split fails as a root does" {
  good = Matrix([[0.9, 0.1], [0.2, 0.8]])
  expect yearly([[0.2, 0.8], [0.7, 0.3]]).split(12, 1.0) fails :negative_eigenvalue
  expect yearly([[0, 1, 0], [0, 0, 1], [0, 0, 1]]).split(2, 1.0) fails :singular
  expect yearly([[0.5, 0.5]]).split(2) fails :not_square
  expect yearly([[F64.nan()]]).split(2) fails :not_finite
  for parts in [0, -1] { expect yearly(good.rows).split(parts) fails :bad_order }
  for bad in [-1.0, F64.infinity(), F64.nan()] {
    expect yearly(good.rows).split(2, bad) fails :bad_tolerance
  }

  for step in [0.0, 5e-324, -1.0, F64.infinity(), F64.nan()] {
    expect Table { chances: good, step }.split(2) fails :bad_step
  }
}

test "a refused split names the tolerance that it needs" {
  (parts, tolerance) = (each(2, 12, 1_000_000_000), each(0.0, 1e-10))

  // The second block needs more repair than the first.
  given = yearly([[0.999, 0, 0, 0], [0, 0.8, 0.2, 0], [0, 0, 0.7, 0.3], [0, 0, 0, 1]])
  some(:failed_round_trip(needed)) =
    failure_of(() => given.split(parts, tolerance)) else panic("it needs repair")
  expect given.split(parts, needed).residual == needed
}

test "the residual of very many parts isn't blurred by the round trip's own rounding" {
  parts = each(1_000_000, 1_000_000_000_000)
  found = yearly([[0.5, 0.5], [0, 1]]).split(parts, 0.01)
  (stays, leaves) = (found.value.chances.at(0, 0), found.value.chances.at(0, 1))
  stayed = stays.pow(F64(parts))
  miss = max((stayed - 0.5).abs(), (leaves * (1.0 - stayed) / (1.0 - stays) - 0.5).abs())
  expect found.residual is some(residual) and (residual - miss).abs() <= 1e-15
}

test "a smooth symmetric table keeps the roots that it has as a covariance" {
  size = each(24, 30, 36, 50)
  bell = List.filled_by(size, gap => {
    [-2, -1, 0, 1].sum(lap => (-F64((gap + lap * size).pow(2)) / 50.0).exp())
  })

  ring = Matrix.filled_by(size, size, (i, j) => bell[(i - j).abs()] / bell.sum())
  expect is_close(yearly(ring.rows).split(2, 1e-6).value.chances, apply(ring, :sqrt).value, 1e-6)
}

type State = Int where 0 <= it < 5

// The moves that can be made in one step, with a seed for how likely each one is.
data Moves { pairs: List<(State, State)>, seed: u32 }

fn Moves.weights(self) -> Matrix {
  noise = random_matrix(@seed, 5, 5)
  Matrix.filled_by(5, 5, (i, j) => {
    if i != j and @pairs.any(((from, to)) => from == i and to == j) {
      noise.at(i, j).abs()
    } else {
      0.0
    }
  })
}

fn shares(weights: Matrix) -> Matrix {
  Matrix(weights.rows.map(row => row.map(x => x / row.sum())))
}

// A state is likelier to stay than to leave, so there's a logarithm. The figures have three places.
fn Moves.published(self) -> Table {
  yearly(rounded(shares(@weights().plus(Matrix.identity(5), 4.1)), 3))
}

fn has_no_new_move(found: Matrix, given: Matrix) -> Bool {
  size = given.width
  links = Matrix.filled_by(size, size, (i, j) => if given.at(i, j) == 0.0 { 0.0 } else { 1.0 })
  var walks = Matrix.identity(size)
  for _ in 0..size { walks = walks.plus(plain_product(walks, links)) }
  found == Matrix.filled_by(size, size, (i, j) => min(walks.at(i, j), 1.0) * found.at(i, j))
}

fn is_valid_table(found: Matrix, given: Matrix) -> Bool {
  has_no_new_move(found, given) and found.rows.all(row => {
    row.all(x => 0.0 <= x <= 1.0)
      and (row.sum() - 1.0).abs() <= 1e-12
      and (row.has(1.0) or row.count(x => x > 0.0) > 1)
  })
}

// Whether each block's residual is how far `again` is from the given table.
fn are_residuals(found: [Block], again: Matrix, given: Matrix) -> Bool {
  found.all(block => {
    var miss = 0.0, largest = 0.0
    for i in block.indexes {
      for j in block.indexes {
        miss = max(miss, (again.at(i, j) - given.at(i, j)).abs())
        largest = max(largest, given.at(i, j))
      }
    }

    block.residual is some(residual) and (residual - miss / largest).abs() <= 1e-14
  })
}

fn places_below(square: Matrix, limit: F64) -> List<(Int, Int)> {
  size = square.width
  List.filled_by(size * size, k => (k / size, k % size)).filter(((i, j)) => square.at(i, j) < limit)
}

type Parts = Int where 1 <= it <= 13

test "a split is the nearest valid table to the root, and leads back" (moves: Moves, parts: Parts) {
  given = moves.published()
  (found, root) = (given.split(parts, 1.0), apply(shares(given.chances), :root(parts)).value)
  part = found.value.chances
  expect is_valid_table(part, given.chances)
  expect is_close(part, Matrix(root.rows.map(row => plain_nearest_row(row, 1.0))), 1e-13)
  expect places(found.repairs) == places_below(root, -1e-12)
  expect are_residuals(found.blocks, plain_power(part, parts), given.chances)
}

test "a singular table's split has no new move" (
  moves: Moves,
  twins: (State, State),
  parts: Parts,
) {
  var rows = moves.published().chances.rows
  rows[twins.0] = rows[twins.1]
  given = yearly(rows)

  // A heavy repair can miss by nearly 1, and the largest entry may be as small as a fifth.
  found = given.split(parts, 6.0)
  expect is_valid_table(found.value.chances, given.chances)
  expect are_residuals(found.blocks, plain_power(found.value.chances, parts), given.chances)
}

test "a split gives the figures to publish" {
  given = Table { chances: Matrix([[0.9, 0.1], [0.2, 0.8]]), step: 12.0 }
  (four, six) = (given.split(12, 0.001, decimals: 4), given.split(12, 0.001, decimals: 6))
  expect four.value.chances.rows == [[0.9902, 0.0098], [0.0195, 0.9805]]
  expect six.value.chances.rows == [[0.990238, 0.009762], [0.019524, 0.980476]]
  for found in [four, six] { expect found.value.step == 1.0 and found.repairs.is_empty() }
}

test "a root that has short figures needs no wider tolerance" {
  found = yearly([[0.83, 0.17], [0.34, 0.66]]).split(2, decimals: each(1, 12))
  expect "{found.value.chances}" == "[[0.9, 0.1], [0.2, 0.8]]"
}

test "with decimals, a split's step and repairs keep all their digits" {
  found = yearly([[0.95, 0.05, 0], [0.1, 0.85, 0.05], [0, 0, 1]]).split(12, 0.002, decimals: 4)
  expect "{found.value.chances}" == "[[0.9955, 0.0045, 0], [0.0092, 0.9863, 0.0045], [0, 0, 1]]"
  expect found.value.step == 1.0 / 12.0
  expect places(found.repairs) == [(0, 2)] and found.repairs[0].value.round_to(11) == -0.00010964345
}

test "a split into one part is rounded to its decimals" {
  found = yearly([[0.666, 0.333], [0.25, 0.75]]).split(1, 0.01, decimals: 2)
  expect found.value.chances.rows == [[0.67, 0.33], [0.25, 0.75]]
}

test "a singular table's split is rounded to its decimals" {
  found = yearly([[0.9, 0.1, 0], [0, 0, 1], [0, 0, 1]]).split(2, 0.1, decimals: 2)
  expect found.value.chances.rows == [[0.92, 0.08, 0], [0, 0, 1], [0, 0, 1]]
}

test "decimals can round a rare move to zero, which isn't a repair" {
  given = yearly([[0.9, 0.0995, 0.0005], [0.1, 0.8995, 0.0005], [0, 0, 1]])
  found = given.split(12, 0.001, decimals: 4)
  expect found.value.chances.rows == [[0.9908, 0.0092, 0], [0.0092, 0.9908, 0], [0, 0, 1]]
  expect rounds_to(found.residual, 0.000615) and found.repairs.is_empty()
}

test "bad decimals come after a bad order, and before a bad row" {
  given = Table { chances: Matrix([[0.9, 0.1], [0.2, 0.8]]), step: 12.0 }
  bad = each(0, -1, 13, Int.min_value(), Int.max_value())
  expect given.split(12, 0.001, decimals: bad) fails :bad_decimals
  expect yearly([[90, 10], [20, 80]]).split(2, decimals: bad) fails :bad_decimals
  expect yearly([]).split(2, decimals: bad) fails :bad_decimals
  expect given.split(0, decimals: bad) fails :bad_order
  expect Table { ..given, step: 5e-324 }.split(2, decimals: bad) fails :bad_step
}

test "a rating table's figures add up, though each one rounded by itself wouldn't" {
  found = ratings().split(12, 0.002, decimals: 4).value.chances
  expect found.rows[0] == [0.9904, 0.0088, 0.0004, 0.0001, 0.0003, 0, 0, 0]
  expect found.rows.all(row => is_publishable(row, 4))
}

test "figures that don't lead back are refused, with the tolerance that they need" {
  // To one decimal, nobody moves in a month, and so nobody does in a year.
  given = yearly([[0.9, 0.1], [0.2, 0.8]])
  some(:failed_round_trip(needed)) =
    failure_of(() => given.split(12, each(0.0, 0.2), decimals: 1)) else panic("it's far off")
  expect rounds_to(needed, 0.222222)
  found = given.split(12, needed, decimals: 1)
  expect found.value.chances == Matrix.identity(2) and found.residual == needed
  expect found.blocks.map(block => block.indexes) == [[0, 1]]
}

test "figures that lead back are given, even if the chances before rounding wouldn't" {
  // Dividing the first row by its sum takes it further from the square of these figures.
  given = yearly([[0.825, 0.165], [0.34, 0.66]])
  expect given.split(2, 0.007) fails :failed_round_trip(_)
  expect given.split(2, 0.007, decimals: 1).value.chances.rows == [[0.9, 0.1], [0.2, 0.8]]
}

test "decimals change only a split's chances and residuals" (
  moves: Moves,
  parts: Parts,
  decimals: Decimals,
) {
  given = moves.published()

  // Coarse figures can miss by a lot, but never by more than 1, and the largest entry is over half.
  (found, full) = (given.split(parts, 2.0, decimals), given.split(parts, 2.0))
  part = found.value.chances
  for i, row in part.rows {
    expect is_publishable(row, decimals)
    expect are_nearest_figures(row, full.value.chances.rows[i], decimals)
  }

  expect is_valid_table(part, given.chances)
  expect are_residuals(found.blocks, plain_power(part, parts), given.chances)
  expect found.value.step == full.value.step and found.repairs == full.repairs
  expect found.blocks.map(block => (block.indexes, block.method))
    == full.blocks.map(block => (block.indexes, block.method))
}

fn rates(take rows: List<List<F64>>) -> Rates { Rates { matrix: Matrix(rows) } }

test "rates become a table, with each diagonal entry taken from the rest of its row" {
  found = rates([[-0.301, 0.2, 0.1], [0.1, -0.5, 0.4], [0, 0, 0]]).to_table(0.25)
  expect rounded(found.value.chances)
    == [[0.928314, 0.045256, 0.026430], [0.022628, 0.883058, 0.094314], [0, 0, 1]]
  expect found.value.step == 0.25 and found.residual is none and found.repairs.is_empty()
}

test "fast rates give rows that add up to 1, though their plain exponential's don't" {
  fast = rates([[-1e8, 1e8], [2e8, -2e8]])
  found = fast.to_table(1.0).value.chances
  expect rounded(found) == [[0.666667, 0.333333], [0.666667, 0.333333]]
  expect is_valid_table(found, fast.matrix)
}

test "the first bad row of rates is named" {
  expect rates([[-1, 1], [2, -1]]).to_table(1.0) fails :bad_row(1)
  expect rates([[1, -1], [0, 0]]).to_table(1.0) fails :bad_row(0)
  expect rates([[0, 5e-324], [0, -1]]).to_table(1.0) fails :bad_row(0)
  expect rates([[0, 0], [0, -5e-324]]).to_table(1.0) fails :bad_row(1)
  expect rates([[-1e9, 1e9, -5e-324], [0, 0, 0], [0, 0, 0]]).to_table(1.0) fails :bad_row(0)
}

test "a row of rates may be off by 1% of its diagonal, and no more" {
  percent = each(99, 101)
  for thousandths in 1..=1000 {
    (leaving, arriving) = (F64(thousandths) / 1e3, F64(thousandths * percent) / 1e5)
    expect rates([[-leaving, arriving], [0, 0]]).to_table(1.0) succeeds
  }

  beyond = each(0.9899999999999, 1.0100000000001)
  expect rates([[-1, beyond], [0, 0]]).to_table(1.0) fails :bad_row(0)
}

test "rates fail as a continuous system does" {
  good = rates([[-2, 2], [1, -1]])
  expect rates([[-1, 1]]).to_table(1.0) fails :not_square
  expect rates([[F64.infinity()]]).to_table(1.0) fails :not_finite
  expect good.to_table(each(0.0, -1.0, F64.infinity(), F64.nan())) fails :bad_step
  expect good.to_table(1.0, -1.0) fails :bad_tolerance
  expect good.to_table(1e308) fails :overflow
}

test "a table from rates is their exponential, with its blocks and methods" (moves: Moves) {
  (given, step) = (with_diagonal(moves.weights()), each(1e-9, 0.3, 50.0))
  (found, plain) = (Rates { matrix: given }.to_table(step), apply(given.scaled(step), :exp))
  expect is_valid_table(found.value.chances, given)
  expect is_close(found.value.chances, plain.value, 1e-12) and found.blocks == plain.blocks
}

test "a table from rates reports a lone state as a scalar" {
  found = rates([[-1, 1, 0], [2, -2, 0], [0, 0, 0]]).to_table(1.0)
  expect found.blocks.map(block => block.indexes) == [[0, 1], [2]]
  expect found.blocks.map(block => block.method) == [:scaling_and_squaring(7, 2), :scalar]
  expect rounded(found.value.chances)[0] == [0.683262, 0.316738, 0]
}

// Two states swap so fast that they act as one, which is left at a rate of 1/2. From a speed of
// 1e8, that's right to within 1e-8.
fn leaking_pair(speed: F64) -> (Rates, Matrix) {
  (stays, leaves) = ((-0.5).exp() / 2.0, 1.0 - (-0.5).exp())
  (
    rates([[-speed, speed, 1], [speed, -speed, 0], [0, 0, 0]]),
    Matrix([[stays, stays, leaves], [stays, stays, leaves], [0, 0, 1]]),
  )
}

test "a slow rate beside fast ones is never lost without a refusal" (seed: u32) {
  power = 60.0 + 33.0 * random_matrix(seed, 1, 1).at(0, 0)
  (given, expected) = leaking_pair(2.0.pow(each(power, power.round(), 2.0 * power)))
  expect is_accurate_or_refused(expected, () => given.to_table(1.0).value.chances)
}

test "a wider tolerance accepts a table that rounding has put off" {
  (given, expected) = leaking_pair(1e13)
  expect given.to_table(1.0) fails :ruined_by_rounding(_)
  expect is_close(given.to_table(1.0, 0.01).value.chances, expected, 0.01)
}

test "a rating table becomes rates, if the tolerance allows its repairs" {
  found = ratings().to_rates(0.001)
  expect rounds_to(found.residual, 0.000343)
  expect failure_of(() => ratings().to_rates(each(0.0, 1e-10))) is some(:failed_round_trip(needed))
    and found.residual == needed
  expect rounded(found.value.matrix)[0]
    == [-0.116021, 0.107376, 0.004118, 0.001244, 0.003283, 0, 0, 0]
  expect "{found.value.matrix.rows[7]}" == "[0, 0, 0, 0, 0, 0, 0, 0]"
  expect places(found.repairs) == rating_repairs and rounds_to(found.repairs[0].value, -0.000409)
}

test "rates are per unit of time, but their repairs aren't" {
  found = Table { chances: Matrix([[0.9, 0.1], [0.2, 0.8]]), step: 12.0 }.to_rates()
  expect rounded(found.value.matrix) == [[-0.009908, 0.009908], [0.019815, -0.019815]]
  expect found.repairs.is_empty()
  expect Table { ..ratings(), step: 1e12 }.to_rates(0.001).repairs
    == ratings().to_rates(0.001).repairs
}

test "a fast cycle comes back as the rates of a slower one" {
  found = rates([[-3, 3, 0], [0, -3, 3], [3, 0, -3]]).to_table(2.0).value.to_rates()
  expect rounded(found.value.matrix)[0] == [-3, 1.186201, 1.813799] and found.repairs.is_empty()
}

test "a table that has fully mixed is split as if it mixed at once, and has no rates" {
  mixed = rates([[-20, 20], [20, -20]]).to_table(1.0).value
  expect rounded(mixed.split(12).value.chances) == [[0.5, 0.5], [0.5, 0.5]]
  expect mixed.to_rates() fails :singular
}

test "rates fail as a logarithm does" {
  expect yearly([[0.9, 0.1, 0], [0, 0, 1], [0, 0, 1]]).to_rates(0.1) fails :singular
  expect yearly([[0.2, 0.8], [0.7, 0.3]]).to_rates(1.0) fails :negative_eigenvalue
  expect yearly([[0.9, 0.1], [0.2, 0.7]]).to_rates() fails :bad_row(1)
  expect yearly([[0.5, 0.5]]).to_rates() fails :not_square
  expect yearly([[F64.nan()]]).to_rates() fails :not_finite
  good = yearly([[0.9, 0.1], [0.2, 0.8]])
  expect good.to_rates(-1.0) fails :bad_tolerance
  expect Table { ..good, step: 0.0 }.to_rates() fails :bad_step
  expect Table { ..good, step: 1e-320 }.to_rates() fails :overflow
}

fn are_valid_rates(found: Matrix, given: Matrix) -> Bool {
  for i, row in found.rows {
    if not (row.sum().abs() <= 1e-12 * row[i].abs()) { return false }
  }

  has_no_new_move(found, given) and places_below(found, 0.0).all(((i, j)) => i == j)
}

test "rates are the nearest valid ones to the logarithm, and lead back" (moves: Moves) {
  given = Table { ..moves.published(), step: each(1e-200, 12.0, 1e200) }
  (found, log) = (given.to_rates(1.0), apply(shares(given.chances), :log).value)
  nearest = Matrix(List.filled_by(5, i => plain_nearest_row(log.rows[i], 0.0, free: i)))
  expect are_valid_rates(found.value.matrix, given.chances)
  expect found.value.matrix.scaled(given.step).minus(nearest).largest_entry() <= 1e-13
  expect places(found.repairs) == places_below(log, -1e-12).filter(((i, j)) => i != j)
  again = apply(found.value.matrix.scaled(given.step), :exp).value
  expect are_residuals(found.blocks, again, given.chances)
}

test "a table or rates may have no states" {
  expect yearly([]).split(3).value.chances.rows.is_empty()
  expect yearly([]).split(3, decimals: 4).value.chances.rows.is_empty()
  expect yearly([]).to_rates().value.to_table(1.0).value.chances.rows.is_empty()
}

test "extreme tables give a valid answer or a failure" (entries: [Extreme; 16], step: Extreme) {
  weights = Matrix.filled_by(4, 4, (i, j) => entries[4 * i + j].value.abs())
  given = Table { chances: shares(weights), step: step.value.abs() }
  for parts in [1, 2, 12, Int.max_value()] {
    part = given.split(parts, F64.max_value()) catch _ { continue }
    expect is_valid_table(part.value.chances, given.chances)
  }

  found = given.to_rates(F64.max_value()) catch _ { return }
  expect are_valid_rates(found.value.matrix, given.chances)
}

test "extreme tables give valid figures or a failure" (entries: [Extreme; 16], decimals: Decimals) {
  given = yearly(shares(Matrix.filled_by(4, 4, (i, j) => entries[4 * i + j].value.abs())).rows)
  for parts in [1, 2, 12, Int.max_value()] {
    part = given.split(parts, F64.max_value(), decimals) catch _ { continue }
    expect is_valid_table(part.value.chances, given.chances)
    expect part.value.chances.rows.all(row => is_publishable(row, decimals))
  }
}

test "extreme rates give a valid table or a failure" (entries: [Extreme; 9], step: Extreme) {
  moves =
    Matrix.filled_by(3, 3, (i, j) => if i == j { 0.0 } else { entries[3 * i + j].value.abs() })
  given = with_diagonal(moves)
  found = Rates { matrix: given }.to_table(step.value.abs(), F64.max_value()) catch _ { return }
  expect is_valid_table(found.value.chances, given)
}
