import system { FakeLog, FakeStdout }

test "the last change is printed with its standard error" {
  var stdout = FakeStdout.new()
  code = with Console = edit stdout, Log = FakeLog.new() { main() }
  expect code == 0
  expect stdout.out.ends_with("\n1.00, standard error 0.49\n")
}
