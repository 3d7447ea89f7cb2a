import ./helpers {
  Extreme, failure_of, is_accurate_or_refused, is_close, is_each_close, plain_product,
  random_matrix, rounded,
}

test "a pushed mass moves by half the step squared, though its matrix is singular" {
  mass = Continuous { a: Matrix([[0, 1], [0, 0]]), b: Matrix([[0], [1]]) }
  stepped = mass.to_stepped(0.5).system
  expect stepped.a == Matrix([[1, 0.5], [0, 1]])
  expect is_each_close(stepped.b, Matrix([[0.125], [0.5]]), 1e-15)
  back = stepped.to_continuous().system
  expect is_close(back.a, mass.a, 1e-15) and is_close(back.b, mass.b, 1e-15)
}

test "a system with no dynamics just adds up its input" {
  stepped = Continuous { a: Matrix.zero(2, 2), b: Matrix([[1], [3]]) }.to_stepped(0.25).system
  expect stepped.a == Matrix.identity(2) and stepped.b == Matrix([[0.25], [0.75]])
}

test "a shared input doesn't join independent blocks" {
  tanks = Continuous { a: Matrix([[-1, 0], [0, -2]]), b: Matrix([[1e30], [1]]) }
  found = tanks.to_stepped(1.0)
  expect found.blocks.map(block => block.indexes) == [[0], [1]] and found.residual is none
  expect is_each_close(found.system.a, Matrix([[(-1.0).exp(), 0], [0, (-2.0).exp()]]), 1e-15)
  filled = Matrix([[-1e30 * (-1.0).expm1()], [-(-2.0).expm1() / 2.0]])
  expect is_each_close(found.system.b, filled, 1e-15)
  expect is_each_close(found.system.to_continuous().system.a, tanks.a, 1e-15)
}

test "a system reports scaling and squaring even for a lone state" {
  (a, b) = (Matrix([[-1, 1, 0], [2, -2, 0], [0, 0, 0]]), Matrix([[1], [0], [1]]))
  found = Continuous { a, b }.to_stepped(1.0)
  expect found.blocks == [
    Block { indexes: [0, 1], method: :scaling_and_squaring(7, 2), residual: none },
    Block { indexes: [2], method: :scaling_and_squaring(7, 1), residual: none },
  ]

  expect rounded(found.system.a)[0] == [0.683262, 0.316738, 0]
  expect rounded(found.system.b) == [[0.772246], [0.455508], [1]]
}

fn random_system(seed: u32, states: Size, inputs: Size) -> Continuous {
  Continuous { a: random_matrix(seed, states, states), b: random_matrix(seed +% 1, states, inputs) }
}

type Group = a | b | c

// Only states in the same group are linked. Each group has an input of its own, and they share one.
fn grouped_system(seed: u32, groups: [Group]) -> Continuous {
  noise = random_system(seed, groups.size, 4)
  Continuous {
    a: Matrix.filled_by(groups.size, groups.size, (i, j) => if groups[i] == groups[j] {
      noise.a.at(i, j)
    } else {
      0.0
    }),
    b: Matrix.filled_by(groups.size, 4, (i, input) => if input == Int(groups[i]) or input == 3 {
      noise.b.at(i, input)
    } else {
      0.0
    }),
  }
}

test "each block of states is stepped as it would be alone" (seed: u32, groups: [Group; 6]) {
  system = grouped_system(seed, groups)
  found = system.to_stepped(0.3)
  expect found.blocks.flat_map(block => block.indexes).sorted() == [0, 1, 2, 3, 4, 5]
  for block in found.blocks {
    states = block.indexes
    expect states == List.filled_by(6, i => i).filter(i => groups[i] == groups[states[0]])
    part = Continuous { a: system.a.select(states), b: Matrix(states.map(i => system.b.rows[i])) }
    alone = part.to_stepped(0.3).system
    expect found.system.a.select(states) == alone.a
    expect is_close(Matrix(states.map(i => found.system.b.rows[i])), alone.b, 1e-14)
  }
}

// The classical Runge-Kutta method, in steps that are small enough to be nearly exact.
fn integrate(system: Continuous, start: Matrix, input: Matrix, time: F64) -> Matrix {
  (push, dt) = (plain_product(system.b, input), time / 200.0)
  var x = copy start
  for _ in 0..200 {
    k1 = plain_product(system.a, x).plus(push)
    k2 = plain_product(system.a, x.plus(k1, dt / 2.0)).plus(push)
    k3 = plain_product(system.a, x.plus(k2, dt / 2.0)).plus(push)
    k4 = plain_product(system.a, x.plus(k3, dt)).plus(push)
    x = x.plus(k1.plus(k2, 2.0).plus(k3, 2.0).plus(k4), dt / 6.0)
  }

  x
}

test "the stepped system meets the continuous one at every step" (seed: u32) {
  system = random_system(seed, 3, 2)
  stepped = system.to_stepped(0.4).system
  var by_steps = random_matrix(seed +% 2, 3, 1)
  var by_flow = copy by_steps
  for count in 0..3 {
    input = random_matrix(seed +% u32(3 + count), 2, 1)
    by_steps = plain_product(stepped.a, by_steps).plus(plain_product(stepped.b, input))
    by_flow = integrate(system, by_flow, input, 0.4)
    expect is_close(by_steps, by_flow, 1e-9)
  }
}

test "a stiff system agrees with its closed form, over short steps and long ones" {
  (fast, step) = (each(3.0, 1e6, 1e12), each(1e-9, 0.5, 20.0, 1e6))

  // The input fills a slow tank, which a fast sensor follows.
  system = Continuous { a: Matrix([[-1, 0], [fast, -fast]]), b: Matrix([[1], [0]]) }
  (slow_left, fast_left) = ((-step).exp(), (-fast * step).exp())
  (slow_gone, fast_gone) = (-(-step).expm1(), -(-fast * step).expm1())
  stepped = system.to_stepped(step).system
  followed = slow_left * -((1.0 - fast) * step).expm1() * fast / (fast - 1.0)
  expect is_each_close(stepped.a, Matrix([[slow_left, 0], [followed, fast_left]]), 1e-12)
  expect is_close(
    stepped.b,
    Matrix([[slow_gone], [(fast * slow_gone - fast_gone) / (fast - 1.0)]]),
    1e-12,
  )
}

test "with no dynamics, any step keeps the state exactly" {
  (size, step) = (each(0..4), each(5e-324, 0.1, 7.0, 1e300))
  stepped =
    Continuous { a: Matrix.zero(size, size), b: Matrix.identity(size) }.to_stepped(step).system
  expect stepped.a == Matrix.identity(size) and stepped.b == Matrix.identity(size).scaled(step)
}

test "extreme systems convert or fail, and never panic" (entries: [Extreme; 6], size: Extreme) {
  a = Matrix.filled_by(2, 2, (i, j) => entries[2 * i + j].value)
  (b, step) = (Matrix.filled_by(2, 1, (i, _) => entries[4 + i].value), size.value.abs())
  _ = failure_of(() => Continuous { a, b }.to_stepped(step))
  found = Stepped { a, b, step }.to_continuous() catch _ { return }
  again = found.system.to_stepped(step).system
  expect is_close(again.a, a, default_tolerance) and is_close(again.b, b, default_tolerance)
}

test "converting there and back gives the same system" (seed: u32, shape: (u8, u8)) {
  system = random_system(seed, shape.0 % 6, shape.1 % 3)
  found = system.to_stepped(0.5).system.to_continuous()
  expect is_close(found.system.a, system.a, 1e-11) and is_close(found.system.b, system.b, 1e-11)
  expect found.residual is some(residual) and residual < 1e-13
}

test "a fast swing comes back as a slower one" {
  swing = Continuous { a: Matrix([[0, 4], [-4, 0]]), b: Matrix([[0], [1]]) }
  back = swing.to_stepped(1.0).system.to_continuous().system
  expect rounded(back.a) == [[0, -2.283185], [2.283185, 0]]
  expect rounded(back.b) == [[0], [-0.570796]]
}

test "some stepped systems come from no continuous one" {
  b = Matrix([[1]])
  expect Stepped { a: Matrix([[0]]), b, step: 1.0 }.to_continuous() fails :singular
  expect Stepped { a: Matrix([[-0.5]]), b, step: 1.0 }.to_continuous() fails :negative_eigenvalue
}

test "an input that's lost to underflow fails the round trip" {
  stepped = Stepped { a: Matrix([[1]]), b: Matrix([[1e-300]]), step: 1e300 }
  expect stepped.to_continuous() fails :failed_round_trip(_)
}

test "a large block doesn't hide a small one's lost input" {
  stepped = Stepped { a: Matrix.identity(2), b: Matrix([[1e-300], [1]]), step: 1e300 }
  expect stepped.to_continuous() fails :failed_round_trip(_)
}

test "a large input doesn't hide a small one that's lost in the same block" {
  stepped = Stepped { a: Matrix([[1]]), b: Matrix([[1e-300, 1]]), step: 1e300 }
  expect stepped.to_continuous() fails :failed_round_trip(_)
}

test "a system that misses in several blocks fails with the first one's residual" {
  (b, expected) = each((Matrix([[1e-20], [1e-300]]), 0.0000111), (Matrix([[1e-300], [1e-20]]), 1.0))
  stepped = Stepped { a: Matrix.identity(2), b, step: 1e300 }
  expect failure_of(() => stepped.to_continuous()) is some(:failed_round_trip(residual))
    and residual.round_to(7) == expected
}

test "each block of states comes back, with its own residual" (seed: u32, groups: [Group; 6]) {
  system = grouped_system(seed, groups)
  stepped = system.to_stepped(0.3).system
  found = stepped.to_continuous()
  expect is_close(found.system.a, system.a, 1e-11) and is_close(found.system.b, system.b, 1e-11)
  again = found.system.to_stepped(0.3).system
  for block in found.blocks {
    (states, allowed) = (block.indexes, (block.residual else panic("it has one")) * 1.000001)
    expect allowed < 1e-13
    expect is_close(again.a.select(states), stepped.a.select(states), allowed)
    expect is_close(again.b.select_rows(states), stepped.b.select_rows(states), allowed)
  }

  expect found.residual == found.blocks.filter_map(block => block.residual).max()
}

test "bad systems are refused in both directions" {
  (one, wide) = (Matrix([[1]]), Matrix([[1, 1]]))
  (a, b, step, problem) = each(
    (wide, one, 1.0, Problem.not_square),
    (Matrix.identity(2), wide, 1.0, Problem.mismatched_inputs),
    (one, Matrix([[F64.nan()]]), 1.0, Problem.not_finite),
    (one, one, 0.0, Problem.bad_step),
    (one, one, -1.0, Problem.bad_step),
    (one, one, F64.nan(), Problem.bad_step),
  )

  expect failure_of(() => Continuous { a, b }.to_stepped(step)) == problem
  expect failure_of(() => Stepped { a, b, step }.to_continuous()) == problem
}

test "a system too large for floats is an overflow" {
  (one, huge) = (Matrix([[1]]), Matrix([[1e308]]))
  expect Continuous { a: huge, b: one }.to_stepped(10.0) fails :overflow
  expect Continuous { a: one, b: huge }.to_stepped(10.0) fails :overflow
  expect Stepped { a: one, b: huge, step: 0.1 }.to_continuous() fails :overflow
}

test "stepping a fast equilibrium by an hour makes no material" {
  reaction = Continuous { a: Matrix([[-1e11, 2e11], [1e11, -2e11]]), b: Matrix([[1], [0]]) }
  (a, b) = (Matrix([[2, 2], [1, 1]]).scaled(1.0 / 3.0), Matrix([[2400], [1200]]))
  expect is_accurate_or_refused(a, () => reaction.to_stepped(3600.0).system.a)
  expect is_accurate_or_refused(b, () => reaction.to_stepped(3600.0).system.b)
}

// What the second input does almost cancels over a whole cycle. The step is 2.4e-16 short of one.
test "a large input doesn't hide a small one that's ruined" {
  swing = Continuous { a: Matrix([[0, 1], [-1, 0]]), b: Matrix([[1e30, 1], [0, 0]]) }
  expect is_accurate_or_refused(Matrix([[-2.4492935982947064e-16], [0]]), () => {
    swing.to_stepped(6.283185307179586).system.b.select_column([0, 1], 1)
  })
}

// The input fills a tank that drains into another at once, and takes as much from that one.
test "an input that cancels exactly, but only in floats, isn't taken to be right" {
  (rate, step) = (3972827183483356.5, 11117.558767497252)
  tanks = Continuous { a: Matrix([[-rate, 0], [rate, 0]]), b: Matrix([[1], [-1]]) }
  expect is_accurate_or_refused(tanks.b.scaled(1.0 / rate), () => tanks.to_stepped(step).system.b)
}

test "stepping takes a tolerance, which can only raise the limit" {
  reaction = Continuous { a: Matrix([[-1e11, 2e11], [1e11, -2e11]]), b: Matrix([[1], [0]]) }
  expect reaction.to_stepped(3600.0) fails :ruined_by_rounding(_)
  expect is_close(reaction.to_stepped(3600.0, 0.1).system.b, Matrix([[2400], [1200]]), 0.1)
  expect reaction.to_stepped(0.001, 0.0).residual is none
  expect reaction.to_stepped(1.0, each(-1.0, F64.nan(), F64.infinity())) fails :bad_tolerance
}

test "fast rates that do no harm are still stepped" {
  chain = Continuous { a: Matrix([[-1, 0], [1, -1e18]]), b: Matrix([[0, 0], [0, 1]]) }
  stepped = chain.to_stepped(each(1e3, 1e30)).system
  expect stepped.a == Matrix.zero(2, 2)
  expect is_each_close(stepped.b, Matrix([[0, 0], [0, 1e-18]]), 1e-12)
}

// The terms of these cancel, so the larger they are, the less of an exponential is left.
test "whatever is made continuous can be stepped again, with the same tolerance" (seed: u32) {
  (tolerance, step) = (each(1e-10, 1e-4, 0.5), each(1.0, 0.3))
  size = 10.0.pow(3.0 + 3.0 * random_matrix(seed, 1, 1).at(0, 0)).round()
  stepped = Stepped {
    a: Matrix([[1.0 + size, size], [-size, 1.0 - size]]),
    b: Matrix([[1], [0]]),
    step,
  }

  found = stepped.to_continuous(tolerance) catch _ {
    expect size > 10.0
    return
  }

  again = found.system.to_stepped(step, tolerance).system
  expect is_close(again.a, stepped.a, tolerance) and is_close(again.b, stepped.b, tolerance)
}
