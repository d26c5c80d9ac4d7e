// Examples of giving a team a new pool in mid-draft.
import pickban { Comfort, Draft, Member, Pair, PoolError, Score, Setup, Team, Turn }
import ./games
import ./helpers { advice_for, draft_after, forfeits_in, in_role, scores_in }

const two_roles: List<List<Int>> = [[0], [0], [0], [1], [1], [1]]
const guess: List<Member> = in_role(0, [1, 2]) + in_role(1, [4])
const scores_by_guess: List<(Int, Score)> = [(1, :exact(-35)), (2, :exact(-40)), (4, :exact(-35))]

fn by_number(scores: [(Int, Score)]) -> List<(Int, Score)> { scores.sorted_by(choice => choice.0) }

fn guessed_draft() -> Draft {
  Draft.new(Setup {
    turns: [:pick(:blue), :pick(:red), :pick(:red), :pick(:blue)],
    roles: two_roles,
    partnerships: [Pair { first: 0, second: 3, value: 40 }, Pair { first: 1, second: 4, value: 5 }],
    red_pool: guess,
    red_comfort: [Comfort { character: 3, value: 6 }],
  })
}

test "a surprise pick is recorded once it's in the pool, and undo leaves it there" {
  var draft = guessed_draft()
  draft.play(:pick(:blue), 0)
  expect by_number(scores_in(advice_for(draft))) == scores_by_guess
  expect draft.play(:pick(:red), 3) fails :not_in_pool
  draft.set_pool(:red, guess + in_role(1, [3]))
  expect draft.picks(:blue) == [0]
  expect by_number(scores_in(advice_for(draft)))
    == [(1, :exact(6)), (2, :exact(6)), (3, :exact(6)), (4, :exact(-35))]
  draft.play(:pick(:red), 3)
  expect draft.lead(:red) == 6

  expect draft.undo() == :character(3)
  expect draft.undo() == :character(0)
  expect draft.undo() is none
  draft.play(:pick(:blue), 0)
  expect draft.play(:pick(:red), 3) succeeds
}

test "a team that's given no pool goes by the shared roles" {
  var draft = guessed_draft()
  draft.play(:pick(:blue), 0)
  draft.set_pool(:red, none)
  expect draft.legal_choices() == [1, 2, 3, 4, 5]
}

test "a pool that the setup would refuse is refused for the same reason" {
  var draft = guessed_draft()
  expect draft.set_pool(:red, guess + in_role(0, [6])) fails :unknown_in_pool(:red, 6)
  expect draft.set_pool(:red, guess + in_role(8, [3])) fails :unknown_role(8)
  expect draft.set_pool(:red, in_role(0, [1, 2])) fails :more_picks_than_roles(:red, [1])
  draft.play(:pick(:blue), 0)
  expect by_number(scores_in(advice_for(draft))) == scores_by_guess
}

test "a new pool may give a pick other roles" {
  others = in_role(0, [1]) + in_role(1, [3])
  var draft = Draft.new(Setup {
    turns: [:pick(:blue), :pick(:blue)],
    roles: two_roles,
    blue_pool: others + [Member { character: 0, roles: [0, 1] }],
  })

  draft.play(:pick(:blue), 0)
  expect draft.legal_choices() == [1, 3]
  draft.set_pool(:blue, others + in_role(1, [0]))
  expect draft.lineup(:blue) == in_role(1, [0]) and draft.legal_choices() == [1]
}

test "a pool that doesn't fit the team's picks is refused" {
  var draft = guessed_draft()
  draft.play(:pick(:blue), 0)
  draft.play(:pick(:red), 4)
  draft.play(:pick(:red), 1)
  roleless: List<Member> = each([], [Member { character: 1, roles: [] }])
  expect draft.set_pool(:red, in_role(0, [2]) + in_role(1, [4]) + roleless) fails :pick_left_out(1)
  expect draft.set_pool(:red, in_role(0, [1, 4]) + in_role(1, [5])) fails :pick_without_role(1)
  expect draft.set_pool(:red, in_role(0, [2]) + in_role(1, [5])) fails :pick_left_out(4)
  expect draft.set_pool(:red, in_role(0, [2])) fails :more_picks_than_roles(:red, [1])
  expect draft.lineup(:red) == in_role(0, [1]) + in_role(1, [4])
}

test "a team can't go back to shared roles that one of its picks has none of" {
  var draft = Draft.new(Setup { turns: [:pick(:red)], roles: [[0], []], red_pool: in_role(0, [1]) })
  draft.play(:pick(:red), 1)
  expect draft.set_pool(:red, none) fails :pick_without_role(1)
}

// Blue bans the only character that red plays.
fn after_forfeit(later_turns: List<Turn>) -> Draft {
  var draft = Draft.new(Setup {
    turns: [Turn.ban(:blue), :pick(:red)] + later_turns,
    roles: [[0], [0], [0], [0]],
    red_pool: in_role(0, [2]),
  })

  draft.play(:ban(:blue), 2)
  draft
}

test "a forfeit since the last move is decided again, even if the draft had ended" {
  var draft = after_forfeit([])
  expect draft.next_turn() is none
  draft.set_pool(:red, in_role(0, [2, 3]))
  expect draft.next_turn() == :pick(:red) and draft.legal_choices() == [3]
  expect forfeits_in(advice_for(draft, 1000)) == [(3, 0, 0)]
  draft.set_pool(:red, in_role(0, [2]))
  expect draft.next_turn() is none
}

test "a forfeit that a move has followed can't be filled until that move is taken back" {
  var draft = after_forfeit([:pick(:blue)])

  // Red could have had 3 then, even if blue has taken it since.
  pick = each(0, 3)
  draft.play(:pick(:blue), pick)
  expect draft.set_pool(:red, in_role(0, [2, 3])) fails :forfeit_filled(3)
  expect draft.next_turn() is none
  expect draft.set_pool(:red, in_role(1, [2])) succeeds
  expect draft.undo() == :character(pick)
  draft.set_pool(:red, in_role(0, [2, 3]))
  expect draft.next_turn() == :pick(:red)
}

test "when both teams have forfeited, only the one with the new pool gets its pick back" {
  var draft = after_forfeit([:pick(:blue)])
  draft.set_pool(:blue, in_role(0, [2]))
  expect draft.next_turn() is none
  team = each(Team.all)
  draft.set_pool(team, in_role(0, [3]))
  expect draft.advise(1000)?.choices[0].forfeit_lead == 1
  draft.play(:pick(team), 3)
  expect draft.next_turn() is none
}

test "the forfeits that are certain go by the latest pool" {
  first_pool = in_role(0, [0, 1]) + in_role(1, [3])
  setup = Setup { turns: games.turns_of("rBRRB"), roles: two_roles, blue_pool: first_pool }
  var draft = draft_after(setup, [3])
  first_advice = advice_for(draft, 0)
  expect forfeits_in(first_advice) == [(0, 1, -1), (1, 1, -1)]

  draft.set_pool(:blue, first_pool + in_role(1, [4]))
  expect forfeits_in(advice_for(draft, 0)) == [(0, 0, 0), (1, 0, 0), (4, 0, 0)]
  full = advice_for(draft, 1000)
  expect scores_in(full) == [4, 0, 1].map(character => (character, Score.exact(0)))
  expect forfeits_in(full) == [(4, 0, 0), (0, 1, -1), (1, 1, -1)]

  draft.set_pool(:blue, first_pool)
  expect advice_for(draft, 0) == first_advice
}

test "a pool's refusal names the character" {
  reason: PoolError = each(:pick_left_out(17), :pick_without_role(17), :forfeit_filled(17))
  expect "{reason}".contains("picked 17")
}
