import ./helpers { Extreme, are_nearest_figures, is_publishable, random_matrix }

fn figures(row: [F64], decimals: Decimals) -> List<F64> {
  nearest_figures(Matrix([row]), decimals).rows[0]
}

expect figures([0.10000000000000002, 0.8999999999999999], each(1, 12)) == [0.1, 0.9]

test "a row adds up, where rounding each chance by itself gives too little or too much" {
  expect figures([0.333, 0.334, 0, 0.333], 2) == [0.33, 0.34, 0, 0.33]
  expect figures([0.17, 0, 0.16, 0.67], 1) == [0.2, 0, 0.1, 0.7]
}

test "a tie goes to the earlier column, and never to a zero" {
  expect figures([0, 0.25, 0.75], 1) == [0, 0.3, 0.7]
  expect figures(List.filled(40, 0.025), 1) == List.filled(10, 0.1) + List.filled(30, 0.0)
}

test "figures are kept, whichever side of them their floats are on" {
  decimals = Decimals.of(each(3..=12)) else panic("it's in range")
  for k in 0..=1000 {
    row = [0, F64.from_decimal(k, -3), F64.from_decimal(1000 - k, -3)]
    expect figures(row, decimals) == row
  }
}

test "remainders are told apart down to a chance's last bit" {
  // The first float is 2e-17 below its figure, and the second is as far above.
  expect figures([0.5000000000035, 0.4999999999965], 12) == [0.500000000003, 0.499999999997]
}

test "a row that's more than a unit off is refused, and not made up from its zeros" {
  expect figures([0, 0.5, each(0.25, 0.75)], 2) fails :ruined_by_rounding(_)
}

fn is_rounded_well(weights: [F64], decimals: Decimals) -> Bool {
  row = weights.map(x => x / weights.sum())
  found = figures(row, decimals)
  is_publishable(found, decimals) and are_nearest_figures(found, row, decimals)
}

test "figures are the nearest ones that add up to 1" (seed: u32, decimals: Decimals) {
  spread = each(1, 30)
  expect is_rounded_well(random_matrix(seed, 1, 7).rows[0].map(x => x.abs().powi(spread)), decimals)
}

test "the figures of extreme chances are the nearest ones that add up to 1" (
  entries: [Extreme; 5],
  decimals: Decimals,
) {
  expect is_rounded_well(entries.map(entry => entry.value.abs() / 8.0) + [0.125], decimals)
}

test "the figures of a very long row add up to 1" {
  weights = random_matrix(0, 1, 20_000).rows[0].map(x => x.abs())
  total = weights.sum()
  decimals: Decimals = each(1, 4, 12)
  expect is_publishable(figures(weights.map(x => x / total), decimals), decimals)
}
