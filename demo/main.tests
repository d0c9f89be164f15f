import system { FakeLog, FakeStdout }

test "after a century, two quantities are in memory" {
  var stdout = FakeStdout.new()
  code = with Console = edit stdout, Log = FakeLog.new() { main() }
  expect code == 0
  expect stdout.out.ends_with(" 1200   1229.14  1228.81 ± 0.94   101.62 ± 1.04          2\n")
}
