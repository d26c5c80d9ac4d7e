test "a match's setup is valid, and its values stay within a few hundred" {
  var rng = random.new(1)
  setup = random_setup(edit rng, 120, each(1, 3))
  expect Draft.new(setup) succeeds
  expect (setup.partnerships + setup.matchups).all(pair => pair.value.abs() <= 360)
}
