// The terms that the claims on a Draft are stated in. A move's step is its character, or none for a
// missed ban.
part of pickban

spec fn is_waiting(now: Board) -> Bool {
  now.next_turn() is none or has_a_choice(now.game, now.steps)
}

// Whether its steps are the earlier ones, then a move with this step, and then any forfeited picks.
spec fn is_one_move_on(now: Board, earlier: [Character?], step: Int?) -> Bool {
  earlier.size < now.steps.size
    and now.steps[..earlier.size] == earlier
    and is_move(now.game, now.steps, earlier.size)
    and now.steps[earlier.size] == step
    and has_no_move_from(now, earlier.size + 1)
}

spec fn has_no_move_from(now: Board, from: Int) -> Bool {
  every at in from..now.steps.size { not is_move(now.game, now.steps, at) }
}

// Whether each turn has the same move in both, or has no move in either.
spec fn has_same_moves(now: Board, other: Board) -> Bool {
  every at in 0..max(now.steps.size, other.steps.size) {
    is_move(now.game, now.steps, at) == is_move(other.game, other.steps, at)
      and if is_move(now.game, now.steps, at) { now.steps[at] == other.steps[at] }
  }
}

spec fn step_of(undone: Undone) -> Int? {
  match undone {
    :character(character) => character
    :missed_ban => none
  }
}

// Whether each member is the pick in its place, with just the roles that the pick can take.
spec fn are_cast_from(members: [Member], rules: Game, team: Team, picks: [Character]) -> Bool {
  members.size <= picks.size and every index, member in members {
    member.character == picks[index] and every role: Int {
      member.roles.has(role) == can_take(rules.setup, team, picks, index, role)
    }
  }
}
