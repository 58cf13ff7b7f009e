import system { FakeLog, FakeStdout }

test "the demo stops Cy at the cap, and explains Dee's shortfall" {
  var stdout = FakeStdout.new()
  code = with Console = edit stdout, Log = FakeLog.new() { main() }
  printed = stdout.out.utf8_lossy()
  expect code == 0
  expect printed.contains("Cy has 1400 of 1500, handicap 53, full\n")
  expect printed.contains("Out of reach: Dee should get 514 items, but can get at most 241\n")
}
