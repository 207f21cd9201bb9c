import system { FakeLog, FakeStdout }

test "the second bridge is kept for the mill and the farm" {
  var stdout = FakeStdout.new()
  code = with Console = edit stdout, Log = FakeLog.new() { main() }
  lines = stdout.out.utf8_lossy()
  expect code == 0
  expect lines.contains("The nearest to (16, 4) is (14, 3), facing south.\n")
  expect lines.contains("  ......oooooxxxxxoooo,,,,\n")
  expect lines.ends_with("cuts_off_door at (17, 3)\nA tower at (13, 7): cuts_off_door at (19, 4)\n")
}
