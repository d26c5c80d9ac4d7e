// Turns the search's rankings into advice. The search only proposes: each of its lines is played
// out on a real board, which decides what's legal, what the score is and whether the draft has
// ended.
import ./board { Board, blue_value_after, forfeit_cost, seen_by }
import ./game { Game }
import ./legality {
  has_a_choice, has_assignable_teams, has_no_repeats, has_none_used_up, is_legal, is_played_fairly,
  keeps_to_pools, later_forfeits, misses_no_ban, players_short,
}
import ./ranking { Limits, Pass }
import ./roster { Character }
import ./search { Line }
import ./turns { Team, Turn }

// How far ahead the advised team will be, if both captains play their best. An exact score is for
// the finished draft, and an estimate counts only the picks that the search looked ahead to.
pub type Score = exact(Int) | estimate(Int)

pub data Move { turn: Turn, character: Int }

pub data Choice {
  character: Int,
  score: Score,

  // How many players the advised team would end the draft short, even if it could have everyone
  // who's available after the replies. It forfeits a pick whenever no character is left that fits
  // its open roles.
  forfeits: Int,

  // How many more picks the other team forfeits than this one. Choices are ranked by this first,
  // and then by score.
  forfeit_lead: Int,

  // The moves that are expected next, from both teams, as far as the search looked.
  replies: List<Move>,
}

pub data Advice {
  turn: Turn,

  // The best choice is first, and there is always at least one.
  choices: List<Choice>,

  // This includes the turn that's being advised on.
  turns_searched: Int,
  drafts_examined: Int,
}

pub fn Score.points(self) -> Int {
  match self {
    :exact(points) | :estimate(points) => points
  }
}

// The moves in the steps from `from` on.
spec fn moves_in(rules: Game, steps: [Character?], from: Int) -> [Move] {
  if steps.size <= from { return [] }
  step = steps.last() else return []
  earlier = moves_in(rules, steps[..steps.size - 1], from)
  turn = rules.turns.get(steps.size - 1) else return earlier
  if step is some(character) { earlier + [Move { turn, character }] } else { earlier }
}

// Whether the choice and its replies are these steps' continuation of the draft, by the rules, and
// they lead to its score.
spec fn is_told_by(start: Board, choice: Choice, steps: [Character?]) -> Bool {
  at = start.steps.size
  at < steps.size <= start.game.turns.size
    and steps[..at] == start.steps
    and steps[at] == choice.character
    and moves_in(start.game, steps, at + 1) == choice.replies
    and is_played_fairly(start.game, steps)
    and misses_no_ban(start.game, steps, at)
    and has_no_repeats(steps)
    and has_none_used_up(start.game, steps)
    and has_assignable_teams(start.game, steps)
    and keeps_to_pools(start.game, steps)
    and is_valued_at(choice, start.game, steps, start.game.turns[at].team())
}

// Whether the choice has the points of these steps, and the forfeits that they make certain.
spec fn is_valued_at(choice: Choice, rules: Game, steps: [Character?], team: Team) -> Bool {
  value = seen_by(team, blue_value_after(rules, steps))
  later_lead = later_forfeits(rules, steps, team.other()) - later_forfeits(rules, steps, team)
  choice.forfeits == players_short(rules, steps, team) + later_forfeits(rules, steps, team)
    and choice.score.points() + (choice.forfeit_lead - later_lead) * forfeit_cost == value
    and choice.score.points() == board.points_in(value)
}

// Whether this is the same draft with more turns taken, none of which is a missed ban.
spec fn is_played_on(start: Board, end: Board) -> Bool {
  end.follows(start) and misses_no_ban(end.game, end.steps, start.steps.size)
}

// Whether a choice can be played as it says, until `end` turns have been taken.
pub spec fn plays_out(start: Board, choice: Choice, end: Int) -> Bool {
  opaque

  any steps: List<Character?> { steps.size == end and is_told_by(start, choice, steps) }
}

// All that a captain is promised, apart from the choices being the best ones.
pub spec fn is_honest(start: Board, advice: Advice) -> Bool {
  end = start.steps.size + advice.turns_searched
  advice.turn == start.next_turn()
    and advice.choices.size >= 1
    and every choice in advice.choices { is_honest_choice(start, choice, end) }
}

spec fn is_honest_choice(start: Board, choice: Choice, end: Int) -> Bool {
  0 <= choice.character < 256
    and is_legal(start.game, start.steps, choice.character)
    and plays_out(start, choice, end)
    and (choice.score is :exact(_)) == (end == start.game.turns.size)
}

// Whether it counts no pick, after the next turn, that's more than `max_turns` turns away.
pub spec fn keeps_within(start: Board, advice: Advice, max_turns: Int) -> Bool {
  every ahead in 1..advice.turns_searched {
    ahead < max_turns or start.game.turns.get(start.steps.size + ahead) is some(:ban(_))
  }
}

// Returns none if the draft is over.
pub fn advise(start: Board, limits: Limits, is_time_up: fn() -> Bool) -> Advice? {
  proved require start.next_turn() is none or has_a_choice(start.game, start.steps)
  claim (result is none) == (start.next_turn() is none)
  claim if result is some(advice) {
    is_honest(start, advice) and keeps_within(start, advice, limits.max_turns)
  }

  if start.next_turn() is none { return none }
  advice_from(start, ranking.rank_choices(start, limits, is_time_up))
}

// Reports the deepest pass whose lines all play out. Only a bug in the search could spoil one, and
// a captain who's on the clock is better served by a shallower pass than by a panic.
fn advice_from(start: Board, found: ranking.Passes) -> Advice {
  proved require found.are_for(start)
  claim is_honest(start, result)
  claim result.turns_searched + start.steps.size == line_end(start.game, start.steps.size + 1)
    or any pass in found.deeper {
      result.turns_searched + start.steps.size == line_end(start.game, pass.horizon)
    }

  turn = start.game.turns[start.turns_taken()]
  for pass in reverse found.deeper {
    choices = checked_choices(start, pass) else continue
    turns_searched = line_end(start.game, pass.horizon) - start.turns_taken()
    return Advice { turn, choices, turns_searched, drafts_examined: found.examined }
  }

  Advice {
    turn,
    choices: found.first.map(character => unanswered_choice(start, character)),
    turns_searched: line_end(start.game, start.turns_taken() + 1) - start.turns_taken(),
    drafts_examined: found.examined,
  }
}

// Bans after the last pick can't change a score, so a search that gets that far has seen the end.
fn line_end(rules: Game, horizon: Size) -> Size {
  require horizon <= rules.turns.size
  claim horizon <= result <= rules.turns.size
  claim every at in horizon..result { rules.turns[at] is :ban(_) }

  if rules.turns[horizon..].all(turn => turn is :ban(_)) { rules.turns.size } else { horizon }
}

fn checked_choices(start: Board, pass: Pass) -> List<Choice>? {
  proved require start.steps.size < pass.horizon <= start.game.turns.size
  proved require has_a_choice(start.game, start.steps)
  claim if result is some(choices) {
    choices.size == pass.lines.size and every choice in choices {
      is_honest_choice(start, choice, line_end(start.game, pass.horizon))
    }
  }

  var choices = List<Choice>()
  for line in pass.lines {
    choices.push(choice_of(start, try board_after(start, line, pass.horizon)))
  }

  choices
}

// Returns none unless the line is legal, reaches the horizon and gains what it says.
fn board_after(start: Board, line: Line, horizon: Size) -> Board? {
  proved require start.steps.size < horizon <= start.game.turns.size
  claim if result is some(end) { is_played_on(start, end) and end.steps.size == horizon }

  var end = copy start, moves = copy line.moves
  for at in start.turns_taken()..horizon {
    invariant is_played_on(start, end) and end.steps.size == at

    first = end.choices().first() else {
      end.skip()
      continue
    }

    // A line may stop short of bans that can't change its value.
    character = moves.pop().map(move => Character(move))
      else if start.game.turns[at] is :ban(_) { first } else { return none }
    if not end.choices().has(character) { return none }
    end.make(character)
  }

  team = start.game.turns[start.turns_taken()].team()
  gain = end.value(team) - start.value(team) + end.later_forfeit_lead(team) * forfeit_cost
  if moves.is_empty() and gain == line.gain { end } else { none }
}

fn unanswered_choice(start: Board, character: Character) -> Choice {
  proved require is_legal(start.game, start.steps, character)
  claim is_honest_choice(start, result, line_end(start.game, start.steps.size + 1))

  var end = copy start
  end.make(character)
  choice_of(start, end)
}

// Tells the moves that lead from one board to a later one.
fn choice_of(start: Board, take horizon: Board) -> Choice {
  proved require is_played_on(start, horizon) and start.steps.size < horizon.steps.size
  proved require has_a_choice(start.game, start.steps)
  claim is_honest_choice(start, result, line_end(start.game, (old horizon).steps.size))

  // After the last pick, any ban is as good as another.
  var end = horizon
  last = line_end(start.game, end.turns_taken())
  for at in end.turns_taken()..last {
    invariant is_played_on(start, end) and end.steps.size == at

    if end.choices().first() is some(character) { end.make(character) } else { end.skip() }
  }

  at = start.turns_taken()
  proof board.fair_play_keeps_the_rules(end.game, end.steps)
  proof board.fair_play_starts_fairly(end.game, end.steps, at + 1)
  character = end.steps[at] else never
  team = start.game.turns[at].team()
  (points, lead_so_far) = board.split_value(end.value(team))
  score: Score = if end.next_turn() is none { :exact(points) } else { :estimate(points) }
  forfeits = end.forfeits(team) + end.later_forfeits(team)
  forfeit_lead = lead_so_far + end.later_forfeit_lead(team)
  choice = Choice { character, score, forfeits, forfeit_lead, replies: moves_after(end, at + 1) }
  prove is_told_by(start, choice, end.steps)
  choice
}

fn moves_after(end: Board, from: Size) -> List<Move> {
  proved require from <= end.steps.size
  claim result == moves_in(end.game, end.steps, from)

  var moves = List<Move>()
  for at in from..end.steps.size {
    if end.steps[at] is some(character) { moves.push(Move { turn: end.game.turns[at], character }) }
  }

  moves
}
