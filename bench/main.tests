test "the benchmark's game is valid, and gives each team five picks" {
  expect Draft.new(random_setup(170)) succeeds
  team = each(Team.all)
  expect turns.count(turn => turn == :pick(team)) == 5
}
