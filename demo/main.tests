import system { FakeLog, FakeStdout }

test "the demo recovers, and reads both versions of the line" {
  var stdout = FakeStdout.new()
  code = with Console = edit stdout, Log = FakeLog.new() { main() }
  expect code == 0

  printed = stdout.out.utf8_lossy()
  expect printed.contains("abandoned 101.") and printed.contains("that wound 1 block.")
  expect printed.contains("In index 2, north.xyz begins 41.5 41.5 41.5.")
  expect printed.contains("In index 3, north.xyz begins 41.5 39.0 41.5.")
}
