// Ranks the choices for the next turn, looking one pick further ahead in each pass until the draft
// ends or the search is stopped. Only a finished pass is ever reported.
import ./board { Board }
import ./game { Team, Turn }
import ./node { infinity }
import ./roster { Character }
import ./search { Search, Stopped }

pub type ChoiceCount = Int where it >= 1

// How far ahead the advised team will be, if both captains play their best. An exact score is for
// the finished draft, and an estimate counts only the picks that the search looked ahead to.
pub type Score = exact(Int) | estimate(Int)

pub data Move { turn: Turn, character: Int }

pub data Choice {
  character: Int,
  score: Score,

  // How many more picks the other team forfeits than this one, for lack of a character that fits
  // its open roles. Choices are ranked by this first, and then by score.
  forfeit_lead: Int,

  // The moves that are expected next, from both teams, as far as the search looked.
  replies: List<Move>,
}

pub data Advice {
  turn: Turn,

  // The best choice is first, and there is always at least one.
  choices: List<Choice>,

  // This includes the turn that's being advised on.
  turns_searched: Int,
  drafts_examined: Int,
}

pub fn Score.points(self) -> Int {
  match self {
    :exact(points) | :estimate(points) => points
  }
}

type Ranked { character: Character, value: Int }

// Returns none if the draft is over. Otherwise its next turn must have a legal choice.
pub fn advise(
  start: Board,
  choice_count: ChoiceCount,
  max_drafts: Int,
  max_turns: Int,
  is_time_up: fn() -> Bool,
) -> Advice? {
  turn = try start.next_turn()
  var searcher = Search.new(start)
  var order = first_order(searcher, turn)

  // The first pass is never stopped, so that there is always some advice.
  searcher.horizon = start.turns_taken + 1
  var latest = run_pass(edit searcher, turn, edit order, choice_count, is_time_up) catch _ {
    panic("the first pass can't be stopped")
  }

  searcher.allow_stopping(max_drafts)
  while next_horizon(start.game.turns, searcher.horizon) is some(horizon) {
    if horizon - start.turns_taken > max_turns { break }
    searcher.horizon = horizon
    latest = run_pass(edit searcher, turn, edit order, choice_count, is_time_up) catch _ { break }
  }

  Advice { ..latest, drafts_examined: searcher.examined }
}

// Returns the horizon that takes in one more pick. Bans after the last pick can't change a score.
fn next_horizon(turns: [Turn], horizon: Size) -> Size? {
  horizon + (try turns[horizon..].find_where(turn => turn is :pick(_))) + 1
}

fn first_order(searcher: Search, turn: Turn) -> List<Character> {
  var order = List<Character>(), left = searcher.board.choices(turn)
  while not left.is_empty() {
    character = searcher.most_promising(turn, left)
    order.push(character)
    left = left.minus(character)
  }

  order
}

// Searches to the current horizon, and moves the best choices to the front of the order.
fn run_pass(
  edit searcher: Search,
  turn: Turn,
  edit order: List<Character>,
  choice_count: ChoiceCount,
  is_time_up: fn() -> Bool,
) -> Advice fails Stopped {
  reaches_end = next_horizon(searcher.board.game.turns, searcher.horizon) is none
  line_end = if reaches_end { searcher.board.game.turns.size } else { searcher.horizon }
  ranking = rank(edit searcher, turn, order, choice_count, is_time_up)
  leaders = ranking.map(ranked => ranked.character)
  order = leaders + order.filter(character => not leaders.has(character))

  var choices = List<Choice>()
  for ranked in ranking {
    searcher.board.make(ranked.character)
    replies = best_line(edit searcher, turn.team(), ranked.value, line_end, is_time_up)
    searcher.board.unmake(ranked.character)
    (points, forfeit_lead) = board.split_value(ranked.value)
    score: Score = if reaches_end { :exact(points) } else { :estimate(points) }
    choices.push(Choice { character: ranked.character, score, forfeit_lead, replies })
  }

  Advice {
    turn,
    choices,
    turns_searched: line_end - searcher.board.turns_taken,
    drafts_examined: searcher.examined,
  }
}

// Returns the best few choices with their true values. The rest only have to be shown no better.
fn rank(
  edit searcher: Search,
  turn: Turn,
  order: [Character],
  count: ChoiceCount,
  is_time_up: fn() -> Bool,
) -> List<Ranked> fails Stopped {
  var ranking = List<Ranked>(), to_beat = -infinity, contenders = searcher.board.choices(turn)
  for character in order {
    if not contenders.has(character) { continue }
    searcher.board.make(character)
    after = if ranking.size < count {
      searcher.outcome_for(turn.team(), -infinity, infinity, is_time_up)
    } else {
      searcher.outcome_of_challenger(turn.team(), to_beat, infinity, is_time_up)
    }

    searcher.board.unmake(character)
    if after.value <= to_beat { continue }

    place = ranking.partition_point(ranked => ranked.value >= after.value)
    ranking.insert(place, Ranked { character, value: after.value })
    ranking.truncate(count)
    if ranking.size < count or ranking[count - 1].value == to_beat { continue }

    to_beat = ranking[count - 1].value
    if turn is :ban(team) {
      // If banning nobody is no better, then nor is any ban that this outcome doesn't rely on.
      skipped = searcher.outcome_of_skipping(team, to_beat, to_beat + 1, is_time_up)
      if skipped.value <= to_beat { contenders = contenders.intersection(skipped.relies_on) }
    }
  }

  ranking
}

// Returns the moves that lead from here to a value that the team is known to get.
// allow(may-not-terminate): each call takes a turn, and a draft has at most 256.
fn best_line(
  edit searcher: Search,
  team: Team,
  value: Int,
  line_end: Size,
  is_time_up: fn() -> Bool,
) -> List<Move> fails Stopped {
  if searcher.board.turns_taken >= line_end { return [] }
  turn = searcher.board.game.turns[searcher.board.turns_taken]
  choice = if searcher.board.turns_taken < searcher.horizon {
    searcher.outcome_for(team, value - 1, value + 1, is_time_up).choice
  } else {
    searcher.board.choices(turn).first()  // After the last pick, any ban is as good as another.
  }

  character = choice else {
    searcher.board.skip()
    rest = best_line(edit searcher, team, value, line_end, is_time_up)
    searcher.board.unskip()
    return rest
  }

  searcher.board.make(character)
  var line = best_line(edit searcher, team, value, line_end, is_time_up)
  searcher.board.unmake(character)
  line.insert(0, Move { turn, character })
  line
}
