import system { FakeLog, FakeStdout }

test "the demo's draft ends with the score that its first advice promised" {
  var stdout = FakeStdout.new()
  code = with Console = edit stdout, Log = FakeLog.new() { main() }
  output = stdout.out.utf8_lossy()
  lines = output.lines()
  expect code == 0 and lines[0] == "blue bans:" and lines[1].contains("exactly 14,")
  expect lines[lines.size - 2].ends_with("and scores 14")
}
