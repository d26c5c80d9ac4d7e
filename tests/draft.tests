import pickban { Draft, Pair, Setup, Team, Turn }
import random
import ./games
import ./mirrored { Mirrored }

// Character 2 can fill either role.
fn small_draft() -> Draft {
  Draft.new(Setup {
    turns: [:ban(:red), :pick(:blue), :pick(:red), :pick(:red), :pick(:blue)],
    roles: [[0], [0], [0, 1], [1], [1], [0]],
    partnerships: [Pair { first: 0, second: 2, value: 10 }, Pair { first: 1, second: 3, value: 3 }],
    matchups: [Pair { first: 3, second: 2, value: 2 }],
  })
}

test "a draft is scored by its partnerships and matchups" {
  var draft = small_draft()
  draft.play(:ban(:red), 5)
  draft.play(:pick(:blue), 2)
  draft.play(:pick(:red), 1)
  draft.play(:pick(:red), 3)
  expect draft.legal_choices() == [0, 4]
  draft.play(:pick(:blue), 0)
  expect draft.lead(:blue) == 10 - 3 - 2 and draft.lead(:red) == -5
  expect draft.play(:pick(:blue), 4) fails :draft_over
}

test "a refusal says why" {
  var draft = small_draft()
  expect draft.play(each(:ban(:blue), :pick(:red)), 0) fails :out_of_turn
  expect draft.play(:ban(:red), each(-1, 6, 256)) fails :unknown_character
  draft.play(:ban(:red), 5)
  draft.play(:pick(:blue), 2)
  draft.play(:pick(:red), 1)
  expect draft.play(:pick(:red), 5) fails :banned
  expect draft.play(:pick(:red), each(1, 2)) fails :picked
  expect draft.play(:pick(:red), 0) fails :no_open_role
}

test "a used-up character can't be picked or banned" {
  turn: Turn = each(:pick(:blue), :ban(:blue))
  var draft = Draft.new(Setup { turns: [turn], roles: [[0], [0], []], used_up: [2, 0, 2] })
  expect draft.legal_choices() == [1]
  expect draft.play(turn, each(0, 2)) fails :used_up
  expect draft.play(turn, 3) fails :unknown_character
}

type Call = move_or_undo | missed_ban | new_pool

// Each game is played three times, since the other calls change which drafts the moves can reach.
const call_mixes: List<List<Call>> = [
  [:move_or_undo],
  [:new_pool, :new_pool, :move_or_undo],
  [:missed_ban, :new_pool, :new_pool, :move_or_undo],
]

test "a draft agrees with the model through every kind of call, refused or not" (seed: Int) {
  var rng = random.new(seed)
  var setups: List<Setup> = [games.cramped_setup(edit rng), games.thin_pool_setup(edit rng).0]
  for limit in [14, 24] {
    characters = rng.below(limit)
    turn_count = rng.below(characters + 1)
    shared_game = games.random_setup(edit rng, characters, turn_count)
    setups.append([games.for_real_teams(edit rng, shared_game), shared_game])
  }

  for setup in setups {
    for calls in call_mixes { expect_to_agree(edit rng, setup, calls) }
  }
}

fn expect_to_agree(edit rng: random.Rng, setup: Setup, calls: [Call]) {
  var both = Mirrored.new(setup)
  both.expect_agreement()
  for _ in 0..60 {
    for call in calls {
      make_random_call(edit rng, edit both, call)
      both.expect_agreement()
    }
  }
}

fn make_random_call(edit rng: random.Rng, edit both: Mirrored, call: Call) {
  team = Team.all[rng.below(2)]
  match call {
    :move_or_undo => if both.next_turn() is not none and rng.chance(0.85) {
      both.play(rng.below(both.plain.setup.roles.size + 1))
    } else {
      both.undo()
    }
    :missed_ban => both.miss_ban(if rng.chance(0.7) { :ban(team) } else { :pick(team) })
    :new_pool => if rng.chance(0.3) {
      _ = both.set_pool(team, games.next_pool(edit rng, both.plain, team))
    }
  }
}
