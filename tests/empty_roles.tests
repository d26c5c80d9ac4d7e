// A team with too few roles is refused, and told which roles it has nobody for.
import pickban { Draft, Member, Setup, SetupError, Team, Turn }
import random
import ./helpers { give_pool, in_role }
import ./model { Model }

const two_each: Setup = Setup {
  turns: [:pick(:blue), :pick(:red), :pick(:red), :pick(:blue)],
  roles: [[0], [0], [0], [1], [1], [1]],
}

fn refusal_of(setup: Setup) -> SetupError? {
  _ = Draft.new(setup) catch reason { return reason }
  none
}

test "a refusal names the role whose last character is used up" {
  setup = Setup { ..two_each, red_pool: in_role(0, [1, 2]) + in_role(1, [4]), used_up: [4] }
  expect Draft.new(setup) fails :more_picks_than_roles(:red, [1])
  expect refusal_of(setup)?.text()
    == "red has more picks than roles that it can fill, and no character for role 1"
}

test "a refused change of pool names its empty roles too" {
  var draft = Draft.new(two_each)
  expect draft.set_pool(:red, in_role(1, [3, 4])) fails :more_picks_than_roles(:red, [0])
  expect refusal_of_pool(edit draft, :blue, [])?.text()
    == "blue has more picks than roles that it can fill, and no character for roles 0, 1"
}

test "a refusal names no role if the team has somebody for each" {
  setup = Setup { ..two_each, turns: List.filled(3, Turn.pick(:blue)) }
  expect Draft.new(setup) fails :more_picks_than_roles(:blue, [])
  expect refusal_of(setup)?.text() == "blue has more picks than roles that it can fill"
}

test "a refused change of pool doesn't name a role that only the old pool has" {
  (blue_pool, named): (List<Member>?, List<Int>) = each((none, []), (in_role(5, [0]), [5]))
  var draft = Draft.new(Setup {
    turns: [:pick(:red), :pick(:red)],
    roles: [[0], [0], [0]],
    blue_pool,
    red_pool: in_role(0, [1]) + in_role(5, [2]),
  })

  expect refusal_of_pool(edit draft, :red, in_role(0, [1])) == :more_picks_than_roles(:red, named)
  expect draft.legal_choices() == [1, 2]
}

fn refusal_of_pool(edit draft: Draft, team: Team, pool: List<Member>?) -> SetupError? {
  draft.set_pool(team, pool) catch SetupError(reason) { return reason }
  none
}

fn few_roles(edit rng: random.Rng) -> List<Int> {
  rng.sample([0, 1, 2, 3, 4, 5, 6, 7], rng.below(3))
}

fn any_pool(edit rng: random.Rng) -> List<Member>? {
  if rng.chance(0.3) { return none }
  List.filled_by(rng.below(6), _ => Member { character: rng.below(10), roles: few_roles(edit rng) })
}

fn expect_right_refusal(given: SetupError?, setup: Setup, team: Team) {
  plain = Model { setup }
  expect (given is none) == (setup.turns.size <= plain.roles_covered(team))
  reason = given else return
  empty = plain.empty_roles(team)
  expect reason == :more_picks_than_roles(team, empty)
  expect reason.text().starts_with("{team.name} has more picks than roles that it can fill")
  expect reason.text().bytes.filter_map(byte => byte.to_digit(10)).map(role => Int(role)) == empty
}

test "a refused setup or pool names just the roles that the team has nobody for" (seed: Int) {
  var rng = random.new(seed)
  team = Team.all[rng.below(2)]
  var setup = Setup {
    turns: List.filled(1 + rng.below(7), Turn.pick(team)),
    roles: List.filled_by(10, _ => if rng.chance(0.6) { few_roles(edit rng) } else { [] }),
    blue_pool: any_pool(edit rng),
    red_pool: any_pool(edit rng),
    used_up: List.filled_by(rng.below(4), _ => rng.below(10)),
  }

  expect_right_refusal(refusal_of(setup), setup, team)
  var draft = Draft.new(setup) catch _ { return }
  pool = any_pool(edit rng)
  give_pool(edit setup, team, pool)
  expect_right_refusal(refusal_of_pool(edit draft, team, pool), setup, team)
}
