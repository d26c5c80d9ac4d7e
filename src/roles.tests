type Lineup = List<Roles> where it.size <= 6

// The plain version tries each role for each character in turn.
fn can_assign(team: [Roles], used: Roles) -> Bool {
  [first, ..] = team else return true
  for role in 0..8 {
    bit = u8(1) << role
    if first & bit != 0 and used & bit == 0 and can_assign(team[1..], used | bit) { return true }
  }

  false
}

fn open_after(team: [Roles]) -> Roles {
  var assignments = Assignments.new()
  for roles in team { assignments = assignments.joined_by(roles) }
  assignments.open_roles()
}

test "a role is open when the team can be assigned without it" (team: Lineup) {
  for role in 0..8 {
    bit = u8(1) << role
    expect (open_after(team) & bit != 0) == can_assign(team, bit)
  }
}

test "flexible characters close their roles only when they need all of them" {
  expect open_after([0b011]) == 0b1111_1111
  expect open_after([0b011, 0b110]) == 0b1111_1111
  expect open_after([0b011, 0b110, 0b001]) == 0b1111_1000
}

test "eight characters fill every role" {
  expect open_after([0xff; 7]) == 0xff
  expect open_after([0xff; 8]) == 0
}
