test "the benchmark's game is valid, and gives each team five picks" {
  expect Draft.new(random_setup(170)) succeeds
  expect Draft.new(with_players(random_setup(170), 10)) succeeds
  team = each(Team.all)
  expect turns.count(turn => turn == :pick(team)) == 5
}
