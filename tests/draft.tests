import pickban { Draft, Pair, Setup, Team, Turn, Undone }
import random
import ./games
import ./model { Model }

// Character 2 can fill either role.
fn small_draft() -> Draft {
  Draft.new(Setup {
    turns: [:ban(:red), :pick(:blue), :pick(:red), :pick(:red), :pick(:blue)],
    roles: [[0], [0], [0, 1], [1], [1], [0]],
    partnerships: [Pair { first: 0, second: 2, value: 10 }, Pair { first: 1, second: 3, value: 3 }],
    matchups: [Pair { first: 3, second: 2, value: 2 }],
  })
}

test "a draft is scored by its partnerships and matchups" {
  var draft = small_draft()
  draft.play(:ban(:red), 5)
  draft.play(:pick(:blue), 2)
  draft.play(:pick(:red), 1)
  draft.play(:pick(:red), 3)
  expect draft.legal_choices() == [0, 4]
  draft.play(:pick(:blue), 0)
  expect draft.lead(:blue) == 10 - 3 - 2 and draft.lead(:red) == -5
  expect draft.play(:pick(:blue), 4) fails :draft_over
}

test "a refusal says why" {
  var draft = small_draft()
  expect draft.play(each(:ban(:blue), :pick(:red)), 0) fails :out_of_turn
  expect draft.play(:ban(:red), each(-1, 6, 256)) fails :unknown_character
  draft.play(:ban(:red), 5)
  draft.play(:pick(:blue), 2)
  draft.play(:pick(:red), 1)
  expect draft.play(:pick(:red), 5) fails :banned
  expect draft.play(:pick(:red), each(1, 2)) fails :picked
  expect draft.play(:pick(:red), 0) fails :no_open_role
}

test "a used-up character can't be picked or banned" {
  turn: Turn = each(:pick(:blue), :ban(:blue))
  var draft = Draft.new(Setup { turns: [turn], roles: [[0], [0], []], used_up: [2, 0, 2] })
  expect draft.legal_choices() == [1]
  expect draft.play(turn, each(0, 2)) fails :used_up
  expect draft.play(turn, 3) fails :unknown_character
}

test "a draft agrees with the model through moves, refusals and undos" (seed: Int) {
  var rng = random.new(seed)
  characters = rng.below(24)
  turn_count = rng.below(characters + 1)
  setup = games.random_setup(edit rng, characters, turn_count)
  expect_to_agree(edit rng, setup)
  real = games.for_real_teams(edit rng, setup)
  expect_to_agree(edit rng, real)
}

test "a draft agrees with the model through changes of pool too" (seed: Int) {
  var rng = random.new(seed)
  characters = rng.below(14)
  turn_count = rng.below(characters + 1)
  shared_game = games.random_setup(edit rng, characters, turn_count)
  real = games.for_real_teams(edit rng, shared_game)
  for setup in [shared_game, real, games.cramped_setup(edit rng)] {
    expect_to_agree(edit rng, setup, pool_changes: 2)
  }
}

test "a draft agrees with the model through missed bans too" (seed: Int) {
  var rng = random.new(seed)
  characters = rng.below(14)
  turn_count = rng.below(characters + 1)
  shared_game = games.random_setup(edit rng, characters, turn_count)
  real = games.for_real_teams(edit rng, shared_game)
  for setup in [real, games.cramped_setup(edit rng), games.thin_pool_setup(edit rng).0] {
    expect_to_agree(edit rng, setup, pool_changes: 2, misses_bans: true)
  }
}

fn expect_same_miss(edit rng: random.Rng, edit draft: Draft, edit plain: Model) {
  team = Team.all[rng.below(2)]
  turn: Turn = if rng.chance(0.7) { :ban(team) } else { :pick(team) }
  match plain.setup.turns.get(plain.steps.size) {
    none => { expect draft.miss_ban(turn) fails :draft_over }
    some(next) if next != turn => { expect draft.miss_ban(turn) fails :out_of_turn }
    some(:pick(_)) => { expect draft.miss_ban(turn) fails :not_a_ban }
    some(:ban(_)) => {
      draft.miss_ban(turn)
      plain.steps.push(none)
      plain.skip_impossible_turns()
    }
  }
}

fn expect_same_change(edit rng: random.Rng, edit draft: Draft, edit plain: Model) {
  team = Team.all[rng.below(2)]
  pool = games.next_pool(edit rng, plain, team)
  if plain.with_pool(team, pool) is some(changed) {
    draft.set_pool(team, pool)
    plain = changed
  } else {
    expect draft.set_pool(team, pool) fails _
  }
}

// Before each move or undo, it tries up to `pool_changes` new pools.
fn expect_to_agree(
  edit rng: random.Rng,
  setup: Setup,
  pool_changes: Size = 0,
  misses_bans: Bool = false,
) {
  var draft = Draft.new(setup), plain = Model { setup }
  for _ in 0..60 {
    plain.skip_impossible_turns()
    if misses_bans { expect_same_miss(edit rng, edit draft, edit plain) }
    for _ in 0..pool_changes {
      if rng.chance(0.3) { expect_same_change(edit rng, edit draft, edit plain) }
    }

    legal = plain.legal_choices()
    expect draft.next_turn() == setup.turns.get(plain.steps.size) and draft.legal_choices() == legal
    for team in Team.all {
      expect draft.picks(team) == plain.picks(team).sorted()
        and draft.lead(team) == plain.lead(team)
      expect draft.lineup(team) == plain.lineup(team)
    }

    if draft.next_turn() is some(turn) and rng.chance(0.85) {
      character = rng.below(setup.roles.size + 1)
      if legal.has(character) {
        draft.play(turn, character)
        plain.steps.push(character)
      } else {
        expect draft.play(turn, character) fails _
      }
    } else if plain.last_move() is some(last) {
      expect draft.undo() == (plain.steps[last].map(c => Undone.character(c)) else :missed_ban)
      plain.steps.truncate(last)
    } else {
      expect draft.undo() is none
    }
  }
}
