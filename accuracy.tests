// Exponentials, rounded whole powers and stepped systems are either accurate or refused.
import random
import ./helpers { is_accurate_or_refused, is_close, is_ruin, plain_product, rotation }
import ./matfun { Continuous, Stepped, apply }

test "an exponential whose terms cancel isn't returned 21% off" {
  square = Matrix([[999999, -1000000], [1000001, -1000002]])
  expected = Matrix([[232544.5258, -232544.1579], [232544.3905, -232544.0226]])
  expect is_accurate_or_refused(expected, () => apply(square, :exp).value)
}

test "fast rates don't give chances of 1e38" {
  rates = Matrix([[-1e18, 1e18], [2e18, -2e18]])
  expected = Matrix([[2, 1], [2, 1]]).scaled(1.0 / 3.0)
  expect is_accurate_or_refused(expected, () => apply(rates, :exp).value)
}

// A matrix, and a function of it that's known in closed form.
data Known { square: Matrix, expected: Matrix }

// Units that are powers of two change no digits, so the closed form stays true.
fn Known.in_units(self, edit rng: random.Rng, spread: Int) -> Known {
  units = List.filled_by(@square.width, _ => rng.between(-spread, spread))
  Known { square: converted(@square, units), expected: converted(@expected, units) }
}

fn converted(square: Matrix, units: [Int]) -> Matrix {
  Matrix.filled_by(square.width, square.width, (i, j) => square.at(i, j).ldexp(units[i] - units[j]))
}

// A matrix of integers whose square is zero, because its terms cancel.
fn cancelling(edit rng: random.Rng, size: F64) -> Matrix {
  (x, y) = (F64(rng.between(1, 9)), F64(rng.between(1, 9)))
  (column, row) = ([1.0, x, y], [x + y, -1.0, -1.0])
  Matrix.filled_by(3, 3, (i, j) => size.round() * column[i] * row[j])
}

// The ways that rounding can ruin an answer. Each does so from a strength of about 1e10.
type Hazard = equilibrium | turning | cancellation

fn known_exponential(edit rng: random.Rng, hazard: Hazard, strength: F64) -> Known {
  match hazard {
    :equilibrium => {
      (forth, back) = (strength * (1.0 + rng.float()), strength * (1.0 + rng.float()))
      rates = Matrix([[-forth, forth], [back, -back]])
      expected = Matrix.identity(2).plus(rates, -(-forth - back).expm1() / (forth + back))
      Known { square: rates, expected }
    }
    :turning => {
      (cos, sin) = (strength.cos_full_range(), strength.sin_full_range())
      Known {
        square: Matrix([[0, -strength], [strength, 0]]),
        expected: Matrix([[cos, -sin], [sin, cos]]),
      }
    }
    :cancellation => {
      (part, rate) = (cancelling(edit rng, strength.pow(0.25)), F64(rng.between(-3, 3)))
      identity = Matrix.identity(3)
      Known { square: part.plus(identity, rate), expected: identity.plus(part).scaled(rate.exp()) }
    }
  }
}

// Most strengths are near where ruin begins. The greatest make the answer fade away or overflow.
fn draw_strength(edit rng: random.Rng) -> F64 {
  digits = if rng.chance(0.75) { 16.0 } else { 45.0 }
  10.0.pow(digits * rng.float())
}

// Below this strength, an answer is far from ruin, so refusing it would be wrong.
const mild = 1e6

// An estimate may let an answer through that's near the limit.
const near_limit = 3e-6

test "an exponential is accurate or refused, and only refused if it's hard" (seed: u32) {
  var rng = random.new(seed)
  strength = draw_strength(edit rng)
  known = known_exponential(edit rng, each(Hazard.all), strength).in_units(edit rng, each(0, 60))
  found = apply(known.square, :exp) catch problem {
    expect is_ruin(problem, 1e-6) and strength > mild
    return
  }

  expect is_close(found.value, known.expected, near_limit) and found.residual is none
}

test "large entries alone are no reason to refuse an exponential, and nor is fading to zero" {
  (slow, third) = ((-1.0).exp(), 1.0 / 3.0)
  (square, expected) = each(
    (
      Matrix([[-1, 1, 0], [0, -1e18, 1e18], [0, 0, 0]]),
      Matrix([[slow, slow / 1e18, 1.0 - slow], [0, 0, 1], [0, 0, 1]]),
    ),
    (Matrix([[-1e6, 1e6], [2e6, -2e6]]), Matrix([[2, 1], [2, 1]]).scaled(third)),
    (Matrix([[0, 1e6], [-1e6, 0]]), rotation(-1e6)),
    (Matrix([[-1000, 1], [1, -1000]]), Matrix.zero(2, 2)),
    (Matrix([[-1000, 1e15], [-1e15, -1000]]), Matrix.zero(2, 2)),
    (
      Matrix([[0, 1e100, 0], [0, 0, 1e100], [0, 0, 0]]),
      Matrix([[1, 1e100, 5e199], [0, 1, 1e100], [0, 0, 1]]),
    ),
  )

  expect is_close(apply(square, :exp).value, expected, 1e-8)
}

// The fast rotation is out of phase on the way, but has died out by the end.
test "an exponential isn't refused for an error that dies out" {
  found = apply(Matrix([[-100, 1e13, 0], [-1e13, -100, 1], [0, 0, 0]]), :exp)
  expect is_close(found.value, Matrix([[0, 0, 1e-13], [0, 0, 0], [0, 0, 1]]), 1e-12)
}

test "an exponential isn't returned if scaling has lost an entry that matters" {
  (cosh, sinh) = (1.0.cosh(), 1.0.sinh())
  expected = Matrix([[cosh, 1e200 * sinh], [1e-200 * sinh, cosh]])
  expect is_accurate_or_refused(
    expected,
    () => apply(Matrix([[0, 1e200], [1e-200, 0]]), :exp).value,
  )
}

test "a refusal says how far off the answer was" {
  square = Matrix([[999999, -1000000], [1000001, -1000002]])
  _ = apply(square, :exp) catch problem {
    expect problem is :ruined_by_rounding(error) and error.is_near(0.2095, 1e-4)
    expect "{problem}".starts_with("rounding has ruined the answer: its estimated error is 0.209")
    return
  }

  expect false
}

test "a wide tolerance raises the limit, and a narrow one doesn't lower it" {
  (rates, expected) = (Matrix([[-1, 1], [2, -2]]), Matrix([[2, 1], [2, 1]]).scaled(1.0 / 3.0))
  expect is_close(apply(rates.scaled(each(1e10, 1e13)), :exp, 0.01).value, expected, 0.01)
  expect apply(rates.scaled(1e13), :exp) fails :ruined_by_rounding(_)
  expect apply(rates.scaled(1e17), :exp, 0.01) fails :ruined_by_rounding(_)
  expect is_close(apply(rates.scaled(1e8), :exp, 0.0).value, expected, 1e-6)
}

test "an overflow is only put down to rounding if the true answer wouldn't have it" {
  expect apply(Matrix([[-1e40, 1e40], [2e40, -2e40]]), :exp) fails :ruined_by_rounding(_)
  expect apply(Matrix([[1, 1], [2, 1]]).scaled(each(400.0, 1e40, 1e307)), :exp) fails :overflow
}

// Each has an eigenvalue of exactly zero, but comes out as all zeros. The first does so even with
// twice the digits.
test "an answer that only rounding has faded is refused" {
  square = each(
    Matrix([
      [-2.2080352021769533e35, -2.2080352021769533e35],
      [1.3891661324869988e35, 1.3891661324869988e35],
    ]),
    Matrix([[-1e21, 1e21], [2e21, -2e21]]),
  )

  expect apply(square, :exp) fails :ruined_by_rounding(_)
}

test "a slow exchange is judged with all its digits, beside a much faster one" {
  expected = Matrix([[1, 1], [0, 0]])
  expect is_accurate_or_refused(
    expected,
    () => apply(Matrix([[-1e11, 2e29], [1e11, -2e29]]), :exp).value,
  )
}

// A system with one input, and what it becomes in one step.
data KnownStep { system: Continuous, expected: Stepped }

// In each of these, the larger matrix that's exponentiated can be right while a or b is ruined.
fn known_step(edit rng: random.Rng, hazard: Hazard, strength: F64) -> KnownStep {
  match hazard {
    // The input only upsets the balance, which is soon restored.
    :equilibrium => {
      (rate, step, b) = (strength * (1.0 + rng.float()), 1.0 + rng.float(), Matrix([[1], [-1]]))
      a = Matrix([[-rate, 2.0 * rate], [rate, -2.0 * rate]])
      settled = -(-3.0 * rate * step).expm1() / (3.0 * rate)
      KnownStep {
        system: Continuous { a, b },
        expected: Stepped { a: Matrix.identity(2).plus(a, settled), b: b.scaled(settled), step },
      }
    }
    // The step is very nearly a whole cycle, so even rounding the angle matters.
    :turning => {
      speed = 1.0 + rng.float()
      step = 6.283185307179586 * (1.0 + 0.1 / strength) / speed
      excess = speed.mul_add(step, -6.283185307179586) - 2.4492935982947064e-16
      b = Matrix([[excess.sin()], [2.0 * (excess / 2.0).sin().powi(2)]]).scaled(1.0 / speed)
      KnownStep {
        system: Continuous { a: Matrix([[0, -speed], [speed, 0]]), b: Matrix([[1], [0]]) },
        expected: Stepped { a: rotation(excess), b, step },
      }
    }
    // The stepped a is far smaller than the stepped b.
    :cancellation => {
      (part, identity) = (cancelling(edit rng, strength.pow(0.25)), Matrix.identity(3))
      (b, left) = (Matrix([[1], [0], [0]]), (-50.0).exp())
      mean = identity.scaled(1.0 / 50.0).plus(part, 1.0 / 2500.0)
      KnownStep {
        system: Continuous { a: part.plus(identity, -50.0), b },
        expected: Stepped { a: identity.plus(part).scaled(left), b: mean.times(b), step: 1.0 },
      }
    }
  }
}

// Adds an independent state, and an input that drives the first state. Both are far larger.
fn with_large_neighbors(system: Continuous) -> Continuous {
  size = system.a.width
  Continuous {
    a: Matrix(system.a.rows.map(row => row + [0.0]) + [List.filled(size, 0.0) + [50.0]]),
    b: Matrix(List.filled_by(size + 1, i => {
      if i == size {
        [1e30, 1e30]
      } else {
        [system.b.at(i, 0), if i == 0 { 1e30 } else { 0.0 }]
      }
    })),
  }
}

test "a stepped system is accurate or refused, in its a and in each input" (seed: u32) {
  var rng = random.new(seed)
  strength = draw_strength(edit rng)
  KnownStep { system, expected } = known_step(edit rng, each(Hazard.all), strength)
  stepped = each(system, with_large_neighbors(system))
      .to_stepped(expected.step).system catch problem {
    expect is_ruin(problem, 1e-6) and strength > mild
    return
  }

  states = List.filled_by(system.a.width, i => i)
  expect is_close(stepped.a.select(states), expected.a, near_limit)
  expect is_close(stepped.b.select_column(states, 0), expected.b, near_limit)
}

test "a rounded power doesn't come back with the wrong sign in every entry" {
  square = Matrix([[100000.5, 100000], [-100000, -99999.5]])
  expected = Matrix([[-2047998976, -2048000000], [2048000000, 2048001024]])
  expect is_accurate_or_refused(expected, () => apply(square, :power(-10)).value)
}

// This comes out 0.5% too small, with a residual of 1e-16.
test "a fractional power doesn't hide a ruined whole one" {
  chances = Matrix([[0.875, 0.125], [0.3125, 0.6875]])
  expected = Matrix([[5, 2], [5, 2]]).scaled(1.0 / 7.0)
  expect is_accurate_or_refused(expected, () => apply(chances, :power(1e15 + 0.5)).value)
}

// Returns the exponent too. A float holds each of these entries exactly, but not their products.
fn known_power(edit rng: random.Rng, hazard: Hazard, strength: F64) -> (Known, F64) {
  (count, sign) = (min(strength, 1e18).round(), if rng.chance(0.5) { 1.0 } else { -1.0 })
  (p, q) = (F64(rng.between(1, 1 << 20)).ldexp(-21), F64(rng.between(1, 1 << 20)).ldexp(-21))
  match hazard {
    :equilibrium => {
      (change, identity) = (Matrix([[-p, p], [q, -q]]), Matrix.identity(2))
      expected = identity.plus(change, (1.0 - (1.0 - p - q).pow(count)) / (p + q))
      (Known { square: identity.plus(change), expected }, count)
    }
    // This one's cube is the identity.
    :turning => {
      square = Matrix([[p, 1], [-(1.0 + p + p * p), -1.0 - p]])
      var expected = Matrix.identity(2)
      for _ in 0..(sign * count).floor_mod(3.0).to_int_clamped(0, 2) {
        expected = plain_product(expected, square)
      }

      (Known { square, expected }, sign * count)
    }
    :cancellation => {
      (part, identity) = (cancelling(edit rng, min(strength, 1e20).pow(0.2)), Matrix.identity(3))
      exponent = sign * F64(rng.between(1, 12))
      expected = identity.plus(part, exponent / 1.5).scaled(1.5.pow(exponent))
      (Known { square: part.plus(identity, 1.5), expected }, exponent)
    }
  }
}

test "a rounded whole power is accurate or refused, and only refused if it's hard" (seed: u32) {
  var rng = random.new(seed)
  strength = draw_strength(edit rng)
  (plain, exponent) = known_power(edit rng, each(Hazard.all), strength)
  spread = each(0, 60)
  known = plain.in_units(edit rng, spread)
  found = apply(known.square, :power(exponent)) catch problem {
    expect is_ruin(problem, 1e-6) or (problem is :singular and exponent < 0.0)

    // In mixed units, even mild noise in one of the identity's zeros can outweigh its ones.
    expect strength > mild or (spread > 0 and known.expected == Matrix.identity(2))
    return
  }

  expect is_close(found.value, known.expected, near_limit) and found.residual is none
}

test "the whole part of a fractional power is accurate or refused" (seed: u32) {
  var rng = random.new(seed)
  strength = 10.0.pow(15.0 * rng.float())
  (known, whole) = known_power(edit rng, :equilibrium, strength)
  found = apply(known.square, :power(whole + 0.5)) catch problem {
    expect is_ruin(problem, 1e-6) and strength > mild
    return
  }

  expected = plain_product(known.expected, apply(known.square, :sqrt).value)
  expect is_close(found.value, expected, near_limit)
}

test "a high power isn't refused where rounding does no harm" {
  (square, exponent, expected) = each(
    (Matrix([[0.9, 0.1], [0.2, 0.8]]), 1e6, Matrix([[2, 1], [2, 1]]).scaled(1.0 / 3.0)),
    (Matrix([[0.9, 0.1], [0, 1]]), 1e18, Matrix([[0, 1], [0, 1]])),
    (Matrix([[0.5, 0.5], [0.5, 0.5]]), 1e18, Matrix([[0.5, 0.5], [0.5, 0.5]])),
    (Matrix([[1, 0.1], [0, 1]]), -1e18, Matrix([[1, -1e17], [0, 1]])),
    (Matrix([[0, 1], [1, 0]]), -1e18, Matrix.identity(2)),
    (Matrix([[0.3, 0.1], [0.2, 0.4]]), 1e18, Matrix.zero(2, 2)),
    (Matrix([[1e8 + 0.5, 1e8 + 0.5], [-1e8 - 0.5, -1e8 - 0.5]]), 2.0, Matrix.zero(2, 2)),
    (
      Matrix([[100000001, 1e8], [-1e8, -99999999]]),
      10.0,
      Matrix([[1e9 + 1.0, 1e9], [-1e9, 1.0 - 1e9]]),
    ),
  )

  expect is_close(apply(square, :power(exponent)).value, expected, 1e-9)
}

test "a power isn't refused for passing through the smallest floats as it fades" {
  for exponent in 1000..1100 {
    expect apply(Matrix([[0.3, 0.1], [0.2, 0.4]]), :power(F64(exponent))) succeeds
  }
}

// At an odd exponent, the diagonal is too small for a float just before it's multiplied by the
// corner.
test "a power isn't returned if underflow has lost a term that matters" {
  (corner, exponent) = (each(1e30, 1e100), each(1075, 1100, 1101))
  expected = Matrix([[0, (corner * F64(exponent)).ldexp(1 - exponent)], [0, 0]])
  square = Matrix([[0.5, corner], [0, 0.5]])
  expect is_accurate_or_refused(expected, () => apply(square, :power(F64(exponent))).value)
  expect apply(square, :power(2001)).value == Matrix.zero(2, 2)
}
