import ./setup { Comfort, Pair }

fn pair(first: Int, second: Int, value: Int) -> Pair { Pair { first, second, value } }

fn game_with(partnerships: List<Pair> = [], matchups: List<Pair> = []) -> Game {
  Game.new(Setup { turns: [], roles: [[0], [0, 1], []], partnerships, matchups })
}

test "a partnership helps both characters, and a matchup hurts the second" {
  scale = each(1, 30_000)
  game = game_with([pair(0, 1, 5 * scale)], [pair(0, 1, 7 * scale)])
  nobody = Roster {}
  expect game.gain(:blue, 1, roster.only(0), nobody) == 5 * scale
    and game.gain(:blue, 0, roster.only(1), nobody) == 5 * scale
    and game.gain(:blue, 2, roster.only(0), nobody) == 0
  expect game.gain(:blue, 0, nobody, roster.only(1)) == 7 * scale
    and game.gain(:blue, 1, nobody, roster.only(0)) == -7 * scale
}

test "characters are listed under each set that has one of their roles" {
  game = game_with()
  fillers = game.pool(each(Team.all)).fillers
  expect game.everyone.list() == [0, 1, 2]
  expect fillers[0b01].list() == [0, 1] and fillers[0b110].list() == [1]
  expect fillers[0].is_empty()
}

test "a pair may be repeated only with the same meaning" {
  expect game_with([pair(0, 1, 5), pair(1, 0, 5), pair(1, 1, 0)]) succeeds
  expect game_with(matchups: [pair(0, 1, 5), pair(1, 0, -5)]) succeeds
  expect game_with([pair(0, 1, 0), pair(1, 0, 5)]) fails :conflicting_value(_)
  expect game_with(matchups: [pair(0, 1, 5), pair(1, 0, 5)]) fails :conflicting_value(_)
}

test "a bad pair is refused" {
  expect game_with([pair(0, 3, 1)]) fails :unknown_character(_)
  expect game_with([pair(-1, 0, 1)]) fails :unknown_character(_)
  expect game_with([pair(1, 1, 1)]) fails :paired_with_itself(_)
  expect game_with([pair(0, 1, each(250_000, -250_000))]) succeeds
  expect game_with(matchups: [
    pair(0, 1, each(250_001, -250_001, Int.min_value())),
  ]) fails :value_too_large(_)
}

test "characters and roles have to fit their masks" {
  expect Game.new(Setup { turns: [], roles: List.filled(256, [7]) }) succeeds
  expect Game.new(Setup { turns: [], roles: List.filled(257, [7]) }) fails :too_many_characters(257)
  expect Game.new(Setup { turns: [], roles: [[each(-1, 8)]] }) fails :unknown_role(_)
}

test "a team can't have more picks than there are roles" {
  setup = Setup { turns: [:pick(:blue), :pick(:red), :pick(:red)], roles: [[3], [3], [3]] }
  expect Game.new(setup) fails :more_picks_than_roles(:red, [])
}

test "there has to be a character for every turn" {
  expect Game.new(Setup {
    turns: [:ban(:blue), :ban(:red)],
    roles: [[0]],
  }) fails :more_turns_than_characters
}

test "used-up characters count for neither turns nor roles" {
  setup = Setup { turns: [:pick(:blue), :pick(:blue), :ban(:red)], roles: [[0], [0], [0], [1]] }
  expect Game.new(Setup { ..setup, used_up: [2, 2] }) succeeds
  expect Game.new(Setup { ..setup, used_up: [2, 1] }) fails :more_turns_than_characters
  expect Game.new(Setup { ..setup, used_up: [3] }) fails :more_picks_than_roles(:blue, [1])
  unknown = each(-1, 4, 256)
  expect Game.new(Setup { ..setup, used_up: [unknown] }) fails :unknown_used_up(_)
}

test "a pool may name only characters and roles that exist" {
  setup = Setup { turns: [], roles: [[0], [0]] }
  stranger = Member { character: each(-1, 2, 256), roles: each([], [0]) }
  expect Game.new(Setup { ..setup, blue_pool: [stranger] }) fails :unknown_in_pool(:blue, _)
  expect Game.new(Setup { ..setup, red_pool: [stranger] }) fails :unknown_in_pool(:red, _)
  miscast = Member { character: 0, roles: [0, each(-1, 8)] }
  expect Game.new(Setup { ..setup, red_pool: [miscast] }) fails :unknown_role(_)
}

test "a pool may give a team more picks than there are shared roles" {
  pool: List<Member> = [Member { character: 0, roles: [6] }, Member { character: 1, roles: [7] }]
  setup = Setup { turns: [:pick(:red), :pick(:red)], roles: [[0], []] }
  expect Game.new(Setup { ..setup, red_pool: pool }) succeeds
  expect Game.new(Setup { ..setup, blue_pool: pool }) fails :more_picks_than_roles(:red, [6, 7])
}

test "a new pool replaces one team's whole, and none puts the team on the shared roles" {
  first: List<Member> = [Member { character: 0, roles: [5] }]
  game = Game.new(Setup { turns: [], roles: [[0], [1], []], blue_pool: first, red_pool: first })
  changed = game.with_pool(:red, [Member { character: 2, roles: [1, 2] }])
  expect changed.pool(:red).roles[..3] == [0, 0, 0b110] and changed.has_pool == [true, true]
  shared = changed.with_pool(:red, none)
  expect shared.pool(:red).roles[..3] == [0b01, 0b10, 0] and shared.has_pool == [true, false]
  expect shared.pool(:blue).roles[..3] == [0b10_0000, 0, 0]
}

test "a new pool is checked as the setup's is" {
  pool: List<Member> = [Member { character: 0, roles: [0] }, Member { character: 1, roles: [1] }]
  game = Game.new(Setup {
    turns: [:pick(:red), :pick(:red)],
    roles: [[0], [0], [1]],
    red_pool: pool,
    used_up: [2],
  })

  stranger = Member { character: each(-1, 3, 256), roles: [] }
  expect game.with_pool(:blue, pool + [stranger]) fails :unknown_in_pool(:blue, _)
  miscast = Member { character: 0, roles: [each(-1, 8)] }
  expect game.with_pool(:red, pool + [miscast]) fails :unknown_role(_)

  // Only the used-up character has role 1 in the last two.
  too_few: List<Member>? = each([], [pool[0], Member { character: 2, roles: [1] }], none)
  expect game.with_pool(:red, too_few) fails :more_picks_than_roles(:red, [.., 1])
  expect game.with_pool(:blue, too_few) succeeds
}

test "rows are narrow up to 192 characters, and up to the largest value that can't overflow one" {
  (characters, picks, value, is_narrow) = each(
    (192, 0, 1, true),
    (193, 0, 1, false),
    (8, 3, 4000, true),
    (8, 3, 4001, false),
    (8, 5, 3200, true),
    (8, 5, 3201, false),
  )
  pairs = [pair(0, characters - 1, each(value, -value))]
  turns = List.filled(picks, Turn.pick(:blue))
  roles: List<List<Int>> = List.filled_by(characters, character => [character % 8])
  setup = each(Setup { turns, roles, partnerships: pairs }, Setup { turns, roles, matchups: pairs })
  expect (Game.new(setup).values is :narrow(_)) == is_narrow
}

fn comfort(character: Int, value: Int) -> Comfort { Comfort { character, value } }

test "comfort takes its share of a narrow row" {
  (largest, value, is_narrow) = each(
    (6000, 2000, true),
    (6001, 2000, false),
    (6000, 2001, false),
    (15_995, 1, true),
    (16_001, 0, false),
  )
  plain = Setup {
    turns: List.filled(5, Turn.pick(:blue)),
    roles: List.filled_by(8, character => [character]),
    matchups: [pair(0, 1, value)],
  }

  listed: List<Comfort> = [comfort(0, each(largest, -largest))]
  setup = each(Setup { ..plain, blue_comfort: listed }, Setup { ..plain, red_comfort: listed })
  expect (Game.new(setup).values is :narrow(_)) == is_narrow
}

fn game_where_red_has(take red_comfort: List<Comfort>) -> Game {
  Game.new(Setup { turns: [], roles: [[0], [0]], red_comfort })
}

test "comfort that's listed twice counts once, and only for its own team" {
  game = game_where_red_has([comfort(1, 7), comfort(1, 7)])
  nobody = Roster {}
  expect game.gain(:red, 1, nobody, nobody) == 7 and game.gain(:blue, 1, nobody, nobody) == 0
}

test "bad comfort is refused" {
  expect game_where_red_has([comfort(1, each(0, 6)), comfort(1, 7)]) fails :conflicting_comfort(
    :red,
    1,
  )
  expect game_where_red_has([comfort(each(-1, 2, 256), 0)]) fails :unknown_in_comfort(:red, _)
  expect game_where_red_has([comfort(1, each(250_000, -250_000))]) succeeds
  too_large = each(250_001, -250_001, Int.min_value())
  expect game_where_red_has([comfort(1, too_large)]) fails :comfort_too_large(:red, 1)
}
