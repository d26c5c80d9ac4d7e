// Compares the advice in generated games with plainer searches, and with itself.
import pickban { Advice, Draft, Pair, Setup, Team, Turn }
import random
import ./advice_checks {
  expect_best_choices, expect_honest_lines, expect_textbook_advice, expected_depth,
}
import ./games
import ./helpers { advice_for }
import ./mirrored { Mirrored, random_position }
import ./model { Model }

test "the advice is that of trying every draft, wherever the budget runs out" (seed: Int) {
  var rng = random.new(seed)
  characters = 5 + rng.below(4)
  turn_count = characters - rng.below(4)
  setup = games.random_setup(edit rng, characters, turn_count)
  Mirrored { draft, plain } = random_position(edit rng, setup, 5)
  choice_count = 1 + rng.below(4)
  unlimited = draft.advise(Int.max_value(), choice_count)
  expect (unlimited is none) == (plain.steps.size == turn_count)

  full = unlimited else return
  expect plain.steps.size + full.turns_searched == turn_count
  budget = rng.below(full.drafts_examined)
  partial = advice_for(draft, budget, choice_count)
  expect partial.drafts_examined <= max(budget, 3 * characters)
  for advice in [full, partial] {
    expect_honest_lines(plain, advice)
    expect_best_choices(plain, advice, choice_count)
  }
}

// Skipping bans matters most when several come before the picks, and scarce roles make it delicate.
test "the advice is that of trying every draft, when bans come first" (seed: Int) {
  var rng = random.new(seed)
  var setup = games.random_setup(edit rng, 8, 3)
  for _ in 0..2 + rng.below(2) { setup.turns.insert(0, :ban(Team.all[rng.below(2)])) }
  choice_count = 1 + rng.below(8)
  advice = advice_for(Draft.new(setup), choice_count: choice_count)
  expect advice.turns_searched == setup.turns.size
  expect_honest_lines(Model { setup }, advice)
  expect_best_choices(Model { setup }, advice, choice_count)
}

test "the advice is that of trying every draft, when characters run out" (seed: Int) {
  var rng = random.new(seed)
  for choice_count in 1..=6 {
    setup = games.cramped_setup(edit rng)
    advice = advice_for(Draft.new(setup), choice_count: choice_count)
    expect advice.turns_searched == setup.turns.size
    expect_honest_lines(Model { setup }, advice)
    expect_best_choices(Model { setup }, advice, choice_count)
  }
}

test "the choices, their order and their scores are those of plain alpha-beta" (seed: Int) {
  var rng = random.new(seed)
  (characters, turns_left) = [(10, 8), (13, 7), (18, 6), (26, 5), (45, 4), (140, 3)][rng.below(6)]
  setup = games.tournament_setup(edit rng, characters, turns_left + 2)
  both = random_position(edit rng, setup, turns_left)
  choice_count = 1 + rng.below(5)
  expect_textbook_advice(both, choice_count)
}

test "with any limit on turns, the advice is that of plain alpha-beta to that depth" (seed: Int) {
  var rng = random.new(seed)
  setup = if rng.chance(0.5) {
    games.tournament_setup(edit rng, 12, 12)
  } else {
    games.random_setup(edit rng, 12, 12)
  }

  turns_left = 1 + rng.below(12)
  both = random_position(edit rng, setup, turns_left)
  for max_turns in -1..=5 { expect_textbook_advice(both, 3, max_turns) }
}

test "for real teams, the advice is that of trying every draft" (seed: Int) {
  var rng = random.new(seed)
  characters = 5 + rng.below(4)
  turn_count = characters - rng.below(4)
  shared_game = games.random_setup(edit rng, characters, turn_count)
  setup = games.for_real_teams(edit rng, shared_game)
  Mirrored { draft, plain } = random_position(edit rng, setup, 5)
  choice_count = 1 + rng.below(4)
  full = draft.advise(Int.max_value(), choice_count) else return
  expect plain.steps.size + full.turns_searched == turn_count
  partial = advice_for(draft, rng.below(full.drafts_examined), choice_count)
  for advice in [full, partial] {
    expect_honest_lines(plain, advice)
    expect_best_choices(plain, advice, choice_count)
  }
}

test "for real teams, the advice is that of plain alpha-beta to any depth" (seed: Int) {
  var rng = random.new(seed)
  (characters, turns_left) = [(11, 8), (14, 7), (18, 6), (26, 5), (45, 4), (140, 3)][rng.below(6)]
  shared_game = games.tournament_setup(edit rng, characters, turns_left + 2)
  setup = games.for_real_teams(edit rng, shared_game)
  both = random_position(edit rng, setup, turns_left)
  choice_count = 1 + rng.below(5)
  expect_textbook_advice(both, choice_count)
  expect_textbook_advice(both, choice_count, rng.below(turns_left))
}

test "the advice is that of plain alpha-beta when bans can empty a pool" (seed: Int) {
  var rng = random.new(seed)
  (setup, turns_left) = games.thin_pool_setup(edit rng)
  both = random_position(edit rng, setup, turns_left)
  expect_textbook_advice(both, 1 + rng.below(5))
}

test "an estimate is that of plain alpha-beta when roles can run out" (seed: Int) {
  var rng = random.new(seed)
  setup = games.few_each_setup(edit rng)
  turns_left = setup.turns.size - rng.below(4)
  both = random_position(edit rng, setup, turns_left)
  choice_count = 1 + rng.below(5)
  for max_turns in [1, 3 + rng.below(4)] { expect_textbook_advice(both, choice_count, max_turns) }
}

test "after a change of pool, the advice is that of plain alpha-beta" (seed: Int) {
  var rng = random.new(seed)
  (setup, turns_left) = games.thin_pool_setup(edit rng)
  var both = random_position(edit rng, setup, turns_left)
  for _ in 0..8 {
    team = Team.all[rng.below(2)]
    if not both.set_pool(team, games.next_pool(edit rng, both.plain, team)) { continue }
    expect_textbook_advice(both, 3)
    if both.next_turn() is not none { both.play_any(edit rng) }
  }
}

test "after missed bans, the advice is that of plain alpha-beta" (seed: Int) {
  var rng = random.new(seed)
  setup = if rng.chance(0.5) {
    games.crowded_setup(edit rng)
  } else {
    games.thin_pool_setup(edit rng).0
  }

  var both = Mirrored.new(setup)
  while both.next_turn() is some(turn) {
    expect_textbook_advice(both, 3, max_turns: 5)
    if turn is :ban(_) and rng.chance(0.5) { both.miss_ban(turn) } else { both.play_any(edit rng) }
  }
}

// Narrow rows hold 192 characters. The last few are made the strongest, so that the lanes at the
// end of a row decide the advice.
test "the advice is that of plain alpha-beta on both sides of each row's end" {
  characters = each(191, 192, 193, 256)
  turns: List<Turn> =
    each([:ban(:red), :pick(:blue), :pick(:red)], [:pick(:red), :pick(:blue), :pick(:blue)])
  var rng = random.new(characters)
  setup = games.top_heavy_setup(edit rng, characters, turns)
  both = Mirrored.new(setup)
  expect_textbook_advice(both, 3)
  expect advice_for(both.draft, choice_count: 3).choices
    .any(choice => choice.character == characters - 1)
}

// Blue picks three times in a row here, and may be left with nobody for the third.
test "a pick that lost with some partners is tried again with others" {
  // The game was found three draws into this seed. Without them, the seed gives another game.
  var rng = random.new(19_981)
  for size in [13, 8, 9] { _ = rng.below(size) }
  setup = games.random_setup(edit rng, 10, 10)
  expect setup.turns[5..8].all(turn => turn == :pick(:blue))
  expect_textbook_advice(Mirrored.new(setup), 3)
}

// These seeds were found by taking out the condition on what `Search.decide` stores in the memo.
test "the memo doesn't recall a loss that only some of a pick's partners were tried for" {
  var rng = random.new(each(498, 2387))
  expect_textbook_advice(Mirrored.new(games.random_setup(edit rng, 10, 10)), 3)
}

fn standings_for(team: Team, advice: Advice) -> List<(Int, Int)> {
  sign = if advice.turn.team() == team { 1 } else { -1 }
  advice.choices.map(choice => (sign * choice.forfeit_lead, sign * choice.score.points()))
}

// These games are too large for the model. Asking for every choice turns off the shortcuts in the
// next turn, so each turn checks the ones that the turn before it took.
test "an exact score stays the same as a large draft is played out" (seed: Int) {
  var rng = random.new(seed)
  (characters, turns_left) = [(14, 8), (30, 6), (100, 4), (256, 3)][rng.below(4)]
  setup = games.random_setup(edit rng, characters, 10)
  var draft = random_position(edit rng, setup, turns_left).draft
  var promised: (Int, Int)? = none
  while draft.advise(Int.max_value(), 256) is some(advice) {
    standings = standings_for(:blue, advice)
    expect advice.choices[0].score is :exact(_)
    expect promised is none or promised == standings[0]
    expect draft.advise(Int.max_value(), 2) is some(top)
      and standings_for(:blue, top) == standings.first_items(2)

    chosen = rng.below(advice.choices.size)
    promised = standings[chosen]
    draft.play(advice.turn, advice.choices[chosen].character)
  }
}

// The same game, with the teams swapped, character c numbered numbers[c], and the values scaled.
// Each pair is listed either way round, or both.
fn rewritten(edit rng: random.Rng, setup: Setup, numbers: [Int], scale: Int) -> Setup {
  var roles = copy setup.roles
  for character, number in numbers { roles[number] = setup.roles[character] }
  Setup {
    turns: setup.turns.map(turn => match turn {
      :pick(team) => Turn.pick(team.other())
      :ban(team) => Turn.ban(team.other())
    }),
    roles,
    partnerships: relisted(edit rng, setup.partnerships, numbers, scale, 1),
    matchups: relisted(edit rng, setup.matchups, numbers, scale, -1),
  }
}

fn relisted(
  edit rng: random.Rng,
  pairs: [Pair],
  numbers: [Int],
  scale: Int,
  reverse_sign: Int,
) -> List<Pair> {
  var listed = List<Pair>()
  for pair in pairs {
    (first, second, value) = (numbers[pair.first], numbers[pair.second], scale * pair.value)
    ways = rng.below(3)
    if ways != 0 { listed.push(Pair { first, second, value }) }
    if ways != 1 {
      listed.push(Pair { first: second, second: first, value: reverse_sign * value })
    }
  }

  rng.shuffle(edit listed)
  listed
}

// New numbers send the search down other paths, and the larger scale takes wide rows.
test "a large game's scores don't depend on how it's written down" (seed: Int) {
  var rng = random.new(seed)
  characters = [30, 70, 130, 200][rng.below(4)]
  setup = games.sparse_setup(edit rng, characters)
  turns_left = 1 + rng.below(setup.turns.size)
  Mirrored { draft, plain } = random_position(edit rng, setup, turns_left)

  var numbers = List.filled_by(characters, character => character)
  rng.shuffle(edit numbers)
  scale = [1, 25_000][rng.below(2)]
  var twin = Draft.new(rewritten(edit rng, setup, numbers, scale))
  for step in plain.steps {
    if step is some(character) {
      twin.play(twin.next_turn() else panic("the twin ended early"), numbers[character])
    }
  }

  advice = draft.advise(Int.max_value(), 3, max_turns: 6) else return
  twin_advice = advice_for(twin, choice_count: 3, max_turns: 6)
  expect advice.turns_searched == expected_depth(plain, 6) == twin_advice.turns_searched
  expect twin_advice.choices.map(choice => (choice.forfeit_lead, choice.score.points()))
    == advice.choices.map(choice => (choice.forfeit_lead, scale * choice.score.points()))
}

test "lines are legal and honest in games of every size" (seed: Int, characters: u8) {
  var rng = random.new(seed)
  setup = games.random_setup(edit rng, characters + 1, min(Int(characters) + 1, 26))
  turns_left = 1 + rng.below(10)
  Mirrored { draft, plain } = random_position(edit rng, setup, turns_left)
  if draft.advise(3000, 2) is some(advice) { expect_honest_lines(plain, advice) }
}
