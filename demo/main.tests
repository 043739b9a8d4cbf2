import system { FakeLog, FakeStdout }

test "the demo answers its three questions" {
  var stdout = FakeStdout.new()
  code = with Console = edit stdout, Log = FakeLog.new() { main() }
  expect code == 0
  printed = stdout.out.utf8_lossy()
  expect printed.contains("A roast's middle reaches 60 °C after 95.1 minutes.\n")
  expect printed.contains("A cable's sheath reaches 70 °C after 9.4 minutes.\n")
  expect printed.contains("A pond has 10 cm of ice after 4.0 days.\n")
}
