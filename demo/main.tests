import system { FakeLog, FakeStdout }

test "the demo prints each of its results" {
  var stdout = FakeStdout.new()
  code = with Console = edit stdout, Log = FakeLog.new() { main() }
  expect code == 0
  printed = stdout.out.utf8_lossy()
  lines = printed.lines()
  expect lines.has("   0.99085   0.00777   0.00138   0.00000   0.00000")
  expect lines.has("States [3, 4], by exp_of_log(2)")
  expect lines.has("   0.99545   0.00455   0.00000") and lines.has("(0, 2) was -0.000110")
  expect lines.has("To four decimals: [[0.9955, 0.0045, 0], [0.0092, 0.9863, 0.0045], [0, 0, 1]]")
  expect lines.has("  -0.05501   0.05501   0.00000") and lines.has("   0.99894   0.00106   0.00000")
  expect lines.has("   0.98033   0.09737")
  expect lines.has("Its stiffness, recovered from those: 4.00000")
  expect lines.has("   2.00000   1.00000")
  expect lines.has("Fibonacci number 90: 2880067194370816120")
  expect lines.has(
    "Fibonacci number 100: the answer, or a value on the way to it, is too large to hold"
  )
}
