// A team with too few roles is refused, and told which roles it has nobody for.
import pickban { Draft, Member, Setup, SetupError }

fn in_role(role: Int, characters: [Int]) -> List<Member> {
  characters.map(character => Member { character, roles: [role] })
}

const two_each: Setup = Setup {
  turns: [:pick(:blue), :pick(:red), :pick(:red), :pick(:blue)],
  roles: [[0], [0], [0], [1], [1], [1]],
}

fn refusal_of(setup: Setup) -> SetupError? {
  _ = Draft.new(setup) catch reason { return reason }
  none
}

test "a refusal names the role whose last character is used up" {
  setup = Setup { ..two_each, red_pool: in_role(0, [1, 2]) + in_role(1, [4]), used_up: [4] }
  expect refusal_of(setup)?.text()
    == "red has more picks than roles that it can fill, and no character for role 1"
}
