// A letter is a team's initial, and a capital one is a pick.
fn first_stage(letters: Str) -> Stage {
  require letters.size <= max_characters and letters.bytes.last() is some('B' | 'R')

  stages(letters.bytes.map(letter => {
    team: Team = if letter is 'b' | 'B' { :blue } else { :red }
    if letter is 'B' | 'R' { Turn.pick(team) } else { :ban(team) }
  }))[0]
}

test "a team can spoil a plan with each turn before the other's last pick" {
  (letters, count) =
    each(("BR", 0), ("BRB", 0), ("BBR", 1), ("BRbR", 1), ("BRbBRR", 2), ("BbrR", 1))
  expect first_stage(letters).spoilers == count
}

test "no plan is safe from a team that has a turn in the middle of it" {
  expect first_stage(each("BbRbR", "BrRBR", "BRbRBR")).spoilers is none
}
