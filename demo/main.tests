import system { FakeLog, FakeStdout }

// Returns what the demo prints for each of its two drafts.
fn printed_drafts() -> List<Text> {
  var stdout = FakeStdout.new()
  code = with Console = edit stdout, Log = FakeLog.new() { main() }
  expect code == 0
  output = stdout.out.utf8_lossy()
  output.split_text("\n\n").map(part => copy part)
}

test "the demo's draft ends with the score that its first advice promised" {
  output = printed_drafts()[0]
  lines = output.lines()
  expect lines[0] == "blue bans:" and lines[1].contains("exactly 14,")
  expect lines[lines.size - 2].ends_with("and scores 14")
}

test "the second draft shows pools, comfort, a used-up hero and the lineups" {
  output = printed_drafts()[1]
  lines = output.lines()
  expect lines[1] == "If blue bans archer: that character was used up earlier in the series"
  expect lines[2] == "If blue picks golem: that character isn't in this team's pool"
  expect lines[4].contains("exactly 10,") and lines[lines.size - 2].ends_with("and scores 10")
  expect lines.has("  Lineup: brawler as tank or damage")
  expect lines.has("  Lineup: mage as damage, brawler as tank")
  expect not lines[2..].any(line => line.contains("archer"))
}

// Red would open with healer 4, who beats everyone. So blue does best to ban both healers.
test "a captain is told when a choice leaves both teams short of players" {
  draft = Draft.new(Setup {
    turns: [:ban(:blue), :ban(:blue), :pick(:red), :pick(:blue), :pick(:blue), :pick(:red)],
    roles: [[tank], [tank], [tank], [tank], [healer], [healer]],
    matchups: [0, 1, 2, 3, 5].map(second => Pair { first: 4, second, value: 10 }),
  })

  advice = draft.advise(Int.max_value()) else panic("no advice")
  expect describe_choice(advice.choices[0])
    .contains("exactly 0, leaving them short of players, leaving us short of players")
  expect not describe_choice(advice.choices[2]).contains("short of players")
}
