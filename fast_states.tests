// A state that's left within days has a yearly chance of staying such as 1e-87. A round trip can't
// see so small an entry, so these tests compare answers with the rates that a table was made from.
import random
import ./helpers { is_close, random_matrix, rounded, with_diagonal }
import ./matfun { Continuous, Matrix, Rates, Table, apply }

// Each state goes to the next at its rate, and the last is never left.
fn chain(speeds: [F64]) -> Matrix {
  size = speeds.size + 1
  with_diagonal(Matrix.filled_by(size, size, (i, j) => if j == i + 1 { speeds[i] } else { 0.0 }))
}

fn table_of(rates: Matrix, step: F64 = 1.0) -> Table {
  Rates { matrix: rates }.to_table(step).value
}

fn shuffled(square: Matrix, seed: u32) -> Matrix {
  var rng = random.new(seed), order = List.filled_by(square.width, i => i)
  rng.shuffle(edit order)
  square.select(order)
}

test "fast stages in a row give their rates back" {
  rates = chain(each([120.0, 200.0, 52.0], [80.0, 150.0, 75.0]))
  expect is_close(apply(table_of(rates).chances, :log).value, rates, 1e-12)
  found = table_of(rates).to_rates()
  expect is_close(found.value.matrix, rates, 1e-12)
  expect found.repairs.all(repair => repair.value >= -1e-6)
}

test "fast stages in a row are split into days and months" {
  yearly = table_of(chain([120, 200, 52]))
  expect rounded(yearly.split(365).value.chances, 7)[0]
    == [0.7198106, 0.2125111, 0.0643489, 0.0033293]
  expect rounded(yearly.split(12).value.chances, 7)[0]
    == [0.0000454, 0.0000680, 0.0310965, 0.9687901]
}

test "a fast stage after slow ones has rates and a split, in any order" (seed: u32) {
  (rates, monthly) = each(
    (chain([1, 200]), [0.9200444, 0.0046233, 0.0753322][..]),
    (chain([1, 1, 80]), [0.9200444, 0.0766704, 0.0008233, 0.0024619][..]),
    (
      Matrix([[-0.5, 0.5, 0, 0], [2, -3, 1, 0], [0, 0, -200, 200], [0, 0, 0, 0]]),
      [0.9623020, 0.0361195, 0.0001711, 0.0014074][..],
    ),
  )

  expect rounded(table_of(rates).split(12).value.chances, 7)[0] == monthly
  reordered = shuffled(rates, seed)
  expect is_close(table_of(reordered).to_rates().value.matrix, reordered, 1e-12)
}

test "a tiny chance of staying doesn't cost a table its square root" {
  square = Matrix([[0.5, 0.1, 0.2, 0.2], [0, 1e-32, 0.5, 0.5], [0, 0, 0.5, 0.5], [0, 0, 0, 1]])
  expect rounded(apply(square, :sqrt).value, 7)[0] == [0.7071068, 0.1414214, 0.0707107, 0.0807612]
}

test "a stepped system with a fast state is converted back" {
  a = Matrix([[-1, 1, 0], [0, -200, 200], [0, 0, -0.5]])
  b = Matrix([[0], [0], [1]])
  back = Continuous { a, b }.to_stepped(1.0).system.to_continuous().system
  expect is_close(back.a, a, 1e-12) and is_close(back.b, b, 1e-12)
}

// Up to seven stages that are never returned to, with slow groups that go both ways before and
// after them, in any order. The stages get faster and then slower. So no slow state lies between
// two fast ones, and the table's floats settle its rates.
fn drawn_rates(seed: u32) -> Matrix {
  var rng = random.new(seed)
  (rising, falling) = (stage_speeds(edit rng, 4), stage_speeds(edit rng, 3).reversed())
  stages = (rising + falling).map(speed => Group { size: 1, speed })
  groups = slow_groups(edit rng) + stages + slow_groups(edit rng)
  places = List.filled_by(groups.size, k => List.filled(groups[k].size, k)).flatten()
  moves = List.filled_by(places.size, i => {
    weights = List.filled_by(places.size, j => {
      ahead = places[j] - places[i]
      is_linked = i != j and (0 <= ahead <= 1 or (ahead > 1 and rng.chance(0.3)))
      if is_linked { 0.1 + rng.float() } else { 0.0 }
    })

    weights.map(x => if x == 0.0 { 0.0 } else { groups[places[i]].speed * x / weights.sum() })
  })

  shuffled(with_diagonal(Matrix(moves)), seed)
}

// States that all lead to each other, and the rate at which each is left.
data Group { size: Size, speed: F64 }

fn stage_speeds(edit rng: random.Rng, most: Int) -> List<F64> {
  List.filled_by(rng.between(1, most), _ => (365.0 * rng.float().powi(2)).ceil()).sorted()
}

fn slow_groups(edit rng: random.Rng) -> List<Group> {
  List.filled_by(rng.between(0, 2), _ => Group {
    size: rng.between(2, 3),
    speed: 0.1 + rng.float(),
  })
}

test "a table with fast states has the logarithm, roots and powers of its rates" (seed: u32) {
  rates = drawn_rates(seed)
  yearly = table_of(rates)
  expect is_close(apply(yearly.chances, :log).value, rates, 1e-9)
  expect is_close(yearly.to_rates().value.matrix, rates, 1e-9)
  for parts in [2, 12, 365] {
    part = table_of(rates, 1.0 / F64(parts))
    expect is_close(yearly.split(parts).value.chances, part.chances, 1e-9)
  }

  for exponent in [-0.5, 0.25, 1.7] {
    expected = apply(rates.scaled(exponent), :exp).value
    expect is_close(apply(yearly.chances, :power(exponent)).value, expected, 1e-9)
  }
}

test "a system with fast states comes back from being stepped" (seed: u32) {
  rates = drawn_rates(seed)
  (a, b) = (rates.plus(Matrix.identity(rates.width), -0.5), random_matrix(seed, rates.width, 2))
  back = Continuous { a, b }.to_stepped(1.0).system.to_continuous().system
  expect is_close(back.a, a, 1e-9) and is_close(back.b, b, 1e-8)
}

test "a slow state between fast ones doesn't cost a table the powers that its floats settle" {
  (speeds, exponent) = each(
    ([200.0, 1.0, 120.0][..], 0.95),
    ([200.0, 1.0, 120.0][..], 2.5),
    ([365.0, 1.0, 365.0, 1.0, 365.0, 1.0, 365.0, 1.0, 365.0][..], 1.5),
  )

  found = apply(table_of(chain(speeds)).chances, :power(exponent)).value
  expect is_close(found, table_of(chain(speeds), exponent).chances, 1e-9)
}

test "a table is split into parts that are long enough for its fast states to empty" {
  rates = chain([192, 117, 365, 365, 0.12])
  expect is_close(table_of(rates).split(3).value.chances, table_of(rates, 1.0 / 3.0).chances, 1e-7)
}

test "stages of any speeds have their powers from 0.95 up" (seed: u32) {
  var rng = random.new(seed), speeds = stage_speeds(edit rng, 9)
  rng.shuffle(edit speeds)
  (rates, exponent) = (shuffled(chain(speeds), seed), each(0.95, 1.1, 2.5))
  found = apply(table_of(rates).chances, :power(exponent)).value
  expect is_close(found, table_of(rates, exponent).chances, 1e-7)
}

// The link is far too small for a round trip to see, but it's a huge entry of each root.
test "a tiny link between fast states is never lost from an answer" (seed: u32) {
  var rng = random.new(seed)
  (stay, exponent) = (10.0.pow(-60.0 - 90.0 * rng.float()), each(0.2, 1.0 / 3.0, 0.5, 0.7))
  entry = 10.0.pow(14.0 * rng.float())
  link = entry / exponent * stay.pow(1.0 - exponent)
  square = Matrix([[0.3, 0.1, 0.2, 0.4], [0, stay, link, 0.7], [0, 0, stay, 0.9], [0, 0, 0, 1]])
  found = apply(square, :power(exponent)).value catch :failed_round_trip(_) { return }
  expect (found.at(1, 2) / entry).is_near(1.0, 1e-9)
}

test "rounding isn't repaired at the cost of a table's rates or its split" {
  rates = chain([26, 0.18, 1.31, 1.33, 81.28])
  (found, daily) = (table_of(rates).to_rates(), table_of(rates).split(365))
  expect is_close(found.value.matrix, rates, 1e-6)
  expect is_close(daily.value.chances, table_of(rates, 1.0 / 365.0).chances, 1e-6)
  expect found.repairs.is_empty() and daily.repairs.is_empty()
}

test "stages that last weeks give their rates back, with slow ones between them" (seed: u32) {
  var rng = random.new(seed)
  count = each(3, 5, 7)
  speeds = List.filled_by(count, k => if k % 2 == 0 {
    17.0 + 6.0 * rng.float()
  } else {
    0.1 + rng.float()
  })

  // Some of those who leave a stage may go straight to the end.
  early = each(0.0, 0.2)
  moves = Matrix.filled_by(count + 1, count + 1, (i, j) => {
    if j == i + 1 {
      (1.0 - early) * speeds[i]
    } else if i < j and j == count {
      early * speeds[i]
    } else {
      0.0
    }
  })

  rates = shuffled(with_diagonal(moves), seed)
  expect is_close(table_of(rates).to_rates().value.matrix, rates, 1e-6)
}

test "a small negative rate that isn't rounding is still repaired" {
  rates = Matrix([[-1, 1.0 + 1e-8, -1e-8], [0, -30, 30], [0, 0, 0]])
  found = Table { chances: apply(rates, :exp).value, step: 1.0 }.to_rates(1e-6)
  expect found.repairs.map(repair => (repair.row, repair.column, repair.value.round_to(12)))
    == [(0, 2, -1e-8)]
}

// Adds a state that's never entered, and whose members go where those of its twin do.
fn with_twin(chances: Matrix, twin: Int) -> Matrix {
  Matrix((chances.rows + [chances.rows[twin]]).map(row => row + [0.0]))
}

test "a singular table's fast state isn't taken to be left at once" {
  rates = chain([2.56, 136.01, 1.14])
  found = apply(with_twin(table_of(rates).chances, 1), :root(365)).value
  expect is_close(found, with_twin(table_of(rates, 1.0 / 365.0).chances, 1), 1e-9)
}

test "a twin for one of its stages costs a table none of its powers" (seed: u32) {
  var rng = random.new(seed)
  rates = shuffled(chain(stage_speeds(edit rng, 4) + stage_speeds(edit rng, 3).reversed()), seed)
  (twin, exponent) = (rng.below(rates.width), each(1.0 / 365.0, 1.0 / 12.0, 0.5, 1.5))
  found = apply(with_twin(table_of(rates).chances, twin), :power(exponent)).value
  expect is_close(found, with_twin(table_of(rates, exponent).chances, twin), 1e-9)
}
