import system { FakeLog, FakeStdout }

test "the demo's draft ends with the score that its first advice promised" {
  var stdout = FakeStdout.new()
  code = with Console = edit stdout, Log = FakeLog.new() { main() }
  output = stdout.out.utf8_lossy()
  lines = output.lines()
  expect code == 0 and lines[0] == "blue bans:" and lines[1].contains("exactly 14,")
  expect lines[lines.size - 2].ends_with("and scores 14")
}

// Red would open with healer 4, who beats everyone. So blue does best to ban both healers.
test "a captain is told when a choice leaves both teams short of players" {
  draft = Draft.new(Setup {
    turns: [:ban(:blue), :ban(:blue), :pick(:red), :pick(:blue), :pick(:blue), :pick(:red)],
    roles: [[tank], [tank], [tank], [tank], [healer], [healer]],
    matchups: [0, 1, 2, 3, 5].map(second => Pair { first: 4, second, value: 10 }),
  })

  advice = draft.advise(Int.max_value()) else panic("no advice")
  expect describe_choice(advice.choices[0])
    .contains("exactly 0, leaving them short of players, leaving us short of players")
  expect not describe_choice(advice.choices[2]).contains("short of players")
}
