import system { FakeLog, FakeStdout }

test "the demo finds the way around the hill" {
  var stdout = FakeStdout.new()
  code = with Console = edit stdout, Log = FakeLog.new() { main() }
  expect code == 0
  expect stdout.out.utf8_lossy().contains("The route (#) to the nearer well is 18.6 long.")
}
