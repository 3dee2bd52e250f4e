import system { FakeLog, FakeStdout }

test "the demo finds the known values, gives up on Q, and finds and corrects the circle" {
  var stdout = FakeStdout.new()
  code = with Console = edit stdout, Log = FakeLog.new() { main() }
  printed = stdout.out.utf8_lossy()
  expect code == 0
  expect printed.starts_with("Stern begins [0, 1, 1, 2, 1, 3, 2, 3, 1, 4], and ends with 71426\n")
  expect printed.contains("a(2^20) = 524288\n  a(2^19) = 262144\n  a(2^10) = 512\n")
  expect printed.contains(" recomputed\n  Q needs more memory, but a(1000) = 502\n")
  expect printed.ends_with(
    "circular dependency: 1 -> 4 -> 2 -> 1\nCollatz takes 111 steps from 27\n"
  )
}
