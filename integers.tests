import big { Integer }

test "Fibonacci numbers are exact for as long as they fit" {
  step: List<List<Int>> = [[1, 1], [1, 0]]
  expect power(step, 0) == [[1, 0], [0, 1]]
  expect power(step, 91)[0] == [7540113804746346429, 4660046610375530309]
  expect power(step, 92) fails :overflow
}

test "both ends of an Int's range are reached" {
  expect power([[-2]], 63) == [[Int.min_value()]]
  expect power([[2]], 63) fails :overflow
  expect power([[1, 1], [0, 1]], Int.max_value()) == [[1, Int.max_value()], [0, 1]]
}

test "terms too large for an Int may cancel" {
  large = 1 << 62
  expect power([[large, large], [-large, -large]], 2) == [[0, 0], [0, 0]]
}

test "terms may cancel after their sum has outgrown 128 bits" {
  row = [1, 1, 1, -1, -1, -1].map(sign => sign * Int.max_value())
  expect power(List.filled(6, row), 2) == List.filled(6, List.filled(6, 0))
}

test "what's left after huge terms cancel is exact, whichever way the sum went first" {
  (large, sign) = (Int.max_value(), each(1, -1))
  row = [1, 1, 1, 1, 1, -1, -1, -1, -1, -1].map(x => sign * x * large) + [7]
  expect dot(row, nonzero_positions(row), List.filled(10, large) + [-3]) == -21
}

test "a sum too large even for 128 bits is an overflow" {
  expect power(List.filled(4, List.filled(4, Int.min_value())), 2) fails :overflow
}

fn big_product(a: [List<Integer>], b: [List<Int>]) -> List<List<Integer>> {
  a.map(row => List.filled_by(b.size, j => {
    var total = Integer.from_int(0)
    for k, entry in row { total = total.add(entry.mul_int(b[k][j])) }
    total
  }))
}

type Small = Int where -4 <= it <= 4

test "each power matches big integers until one doesn't fit" (entries: [Small; 9]) {
  rows = List.filled_by(3, i => List.filled_by(3, j => Int(entries[3 * i + j])))
  var expected = List.filled_by(3, i => List.filled_by(3, j => Integer.from_int(Int(i == j))))
  for exponent in 0..70 {
    if expected.flatten().any(entry => entry.to_int() is none) {
      expect power(rows, exponent) fails :overflow
      return
    }

    expect power(rows, exponent).map(row => row.map(n => Integer.from_int(n))) == expected
    expected = big_product(expected, rows)
  }
}

// A product that visits every term takes a billion steps here, so ten of them run out of time.
test "many small blocks take far less time than one large one" {
  set_time_limit(30s)
  rows = List.filled_by(1000, i => List.filled_by(1000, j => Int(i % 250 == j % 250)))
  expect power(rows, 31) == rows.map(row => row.map(n => n << 60))
}
