// Finds the best of the last one or two picks before the horizon, straight from the rows of gains.
// No move is made, and each scan of a row scores or rules out many drafts at once.
import ./board { Board }
import ./game { Team }
import ./node { Outcome }
import ./roster { Roster }
import ./rows { Row }

// Returns the outcome for the team that picks next. Returns none if the turns that are left aren't
// just one or two picks, or if one might be forfeited, which the general search has to weigh.
//
// Favored characters are used in place of the best ones wherever they settle the outcome too.
pub inline fn solve(
  position: Board,
  horizon: Size,
  favored: Roster,
  alpha: Int,
  beta: Int,
) -> Outcome? {
  match position.game.turns[position.turns_taken..horizon] {
    [:pick(team)] => favored_first(position.choices(:pick(team)), favored, beta, candidates => {
      single_pick(position, team, candidates, alpha)
    })
    [:pick(team), :pick(next)] if next == team => favored_first(
      position.choices(:pick(team)),
      favored,
      beta,
      candidates => { double_pick(position, team, candidates, alpha, beta) },
    )
    [:pick(team), :pick(_)] => answered_pick(position, team, favored, alpha, beta)
    else => none
  }
}

inline fn favored_first(
  choices: Roster,
  favored: Roster,
  beta: Int,
  best_among: fn(Roster) -> Outcome?,
) -> Outcome? {
  if best_among(choices.intersection(favored)) is some(outcome) and outcome.value >= beta {
    return outcome
  }

  best_among(choices)
}

inline fn single_pick(position: Board, team: Team, candidates: Roster, alpha: Int) -> Outcome? {
  if candidates.is_empty() { return none }

  best = rows.best_sum(position.gains(team), rows.zeros, candidates)
  value = position.value(team) + best.points
  if value <= alpha { return Outcome { value } }
  Outcome { value, choice: best.character, relies_on: roster.only(best.character) }
}

// One team picks twice. Order doesn't matter, so each pair is tried once, higher gain first.
inline fn double_pick(
  position: Board,
  team: Team,
  among: Roster,
  alpha: Int,
  beta: Int,
) -> Outcome? {
  gains = position.gains(team)
  var candidates = among, best = Outcome { value: alpha }, has_pair = false
  while not candidates.is_empty() {
    first = rows.best_sum(gains, rows.zeros, candidates)
    value_after_first = position.value(team) + first.points
    candidates = candidates.minus(first.character)
    partners = candidates.intersection(position.fillers_after(team, first.character))
    if not partners.is_empty() {
      has_pair = true
      second = rows.best_sum(gains, position.game.beside[first.character], partners)
      value = value_after_first + second.points
      if value > best.value {
        relies_on = roster.only(first.character).plus(second.character)
        best = Outcome { value, choice: first.character, relies_on }
      }
    }

    // If the first character has no partner, the second pick may be forfeited.
    if not has_pair { return none }
    if best.value >= beta { break }

    // No partner that's left gains more than `first`, so drop whoever would fall short even with
    // that gain and its own best partnership.
    candidates =
      rows.sums_above(gains, position.game.best_beside, best.value - value_after_first, candidates)
  }

  if has_pair { best } else { none }
}

// One team picks, and the other replies.
inline fn answered_pick(
  position: Board,
  team: Team,
  favored: Roster,
  alpha: Int,
  beta: Int,
) -> Outcome? {
  var candidates = position.choices(:pick(team))
  replies = position.choices(:pick(team.other()))
  if candidates.is_empty() or replies.count() < 2 { return none }

  gains = position.gains(team)
  their_gains = position.gains(team.other())
  var best = Outcome { value: alpha }, replies_used = Roster {}
  var pick = rows.best_sum(gains, rows.zeros, candidates).character
  loop {
    unanswered = position.value(team) + gains[pick]
    reply = find_reply(
      their_gains,
      position.game.against[pick],
      replies.minus(pick),
      favored,
      unanswered - best.value,
    )
    value = unanswered - reply.points
    if value > best.value {
      best = Outcome { value, choice: pick, relies_on: roster.only(pick) }
    }

    if best.value >= beta { return best }
    replies_used = replies_used.plus(reply.character)

    // The same reply answers many other picks well enough, though not the pick of that character.
    against_reply = position.game.against[reply.character]
    needed = best.value - position.value(team) + their_gains[reply.character]
    survivors = rows.sums_above(gains, against_reply, needed, candidates).plus(reply.character)
    candidates = candidates.intersection(survivors).minus(pick)
    if candidates.is_empty() {
      return Outcome { ..best, relies_on: best.relies_on.union(replies_used) }
    }

    pick = rows.best_sum(gains, against_reply, candidates).character
  }
}

// Returns a favored reply that gains enough points, or else the best reply of all.
inline fn find_reply(
  gains: Row,
  against_pick: Row,
  replies: Roster,
  favored: Roster,
  enough: Int,
) -> rows.Best {
  favored_replies = replies.intersection(favored)
  if not favored_replies.is_empty() {
    reply = rows.best_sum(gains, against_pick, favored_replies)
    if reply.points >= enough { return reply }
  }

  rows.best_sum(gains, against_pick, replies)
}
