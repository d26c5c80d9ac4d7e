// Ranks the choices for the next turn, looking one pick further ahead in each pass until the draft
// ends or the search is stopped. Only a finished pass is ever reported.
import ./board { Board }
import ./game { Team, Turn }
import ./meter { Meter, Stopped }
import ./position { Position, Rules }
import ./roster { Character, Roster }
import ./rows { Row }
import ./values { Values }
import ./search { Bounds, Line, Search, Spot }

pub type ChoiceCount = Int where it >= 1

// How far ahead the advised team will be, if both captains play their best. An exact score is for
// the finished draft, and an estimate counts only the picks that the search looked ahead to.
pub type Score = exact(Int) | estimate(Int)

pub data Move { turn: Turn, character: Int }

pub data Choice {
  character: Int,
  score: Score,

  // How many more picks the other team forfeits than this one, for lack of a character that fits
  // its open roles. Choices are ranked by this first, and then by score.
  forfeit_lead: Int,

  // The moves that are expected next, from both teams, as far as the search looked.
  replies: List<Move>,
}

pub data Advice {
  turn: Turn,

  // The best choice is first, and there is always at least one.
  choices: List<Choice>,

  // This includes the turn that's being advised on.
  turns_searched: Int,
  drafts_examined: Int,
}

pub fn Score.points(self) -> Int {
  match self {
    :exact(points) | :estimate(points) => points
  }
}

pub data Limits {
  choice_count: ChoiceCount,
  max_drafts: Int = Int.max_value(),
  max_turns: Int = Int.max_value(),
}

// `precedence` is the choice's place in the order that settles ties.
type Ranked { precedence: Size, line: Line }

// Returns none if the draft is over. Otherwise its next turn must have a legal choice.
pub fn advise(start: Board, limits: Limits, is_time_up: fn() -> Bool) -> Advice? {
  turn = try start.next_turn()
  match start.game.values {
    :narrow(table) => advise_with(start, table, turn, limits, is_time_up)
    :wide(table) => advise_with(start, table, turn, limits, is_time_up)
  }
}

fn advise_with<R: Row>(
  start: Board,
  table: Values<R>,
  turn: Turn,
  limits: Limits,
  is_time_up: fn() -> Bool,
) -> Advice {
  Limits { choice_count, max_drafts, max_turns } = limits
  root = Position.of(start, table)

  // A team tends to pick what it gains most from, and to ban what the other team would.
  gains = root.side(if turn is :pick(team) { team } else { turn.team().other() }).gains
  var order = start.choices().list()
  order.sort_by(character => -gains.at(character) - table.promise.at(character))

  // The first pass is never stopped, so that there is always some advice.
  var horizon = start.turns_taken() + 1, ranking = List<Ranked>()
  for precedence, character in order {
    gain = if turn is :pick(_) { gains.at(character) } else { 0 }
    if ranking.size < choice_count or gain > ranking[choice_count - 1].line.gain {
      admit(
        edit ranking,
        Ranked { precedence, line: Line { gain, steps: [u8(character)] } },
        choice_count,
      )
    }
  }

  var searcher =
    Search.new(Rules { game: start.game, values: table }, Meter.new(order.size, max_drafts))
  while next_horizon(start.game.turns, horizon) is some(next)
      and next - start.turns_taken() <= max_turns {
    leaders = ranking.map(ranked => order[ranked.precedence])
    order = leaders + order.filter(character => not leaders.has(character))
    searcher.set_horizon(next)
    ranking = rank(
      edit searcher,
      root,
      Spot { at: start.turns_taken() },
      order,
      choice_count,
      is_time_up,
    ) catch _ {
      break
    }

    horizon = next
  }

  is_exact = next_horizon(start.game.turns, horizon) is none
  line_end = if is_exact { start.game.turns.size } else { horizon }
  Advice {
    turn,
    choices: ranking.map(ranked => choice_of(start, ranked.line, line_end)),
    turns_searched: line_end - start.turns_taken(),
    drafts_examined: searcher.counter.examined,
  }
}

// Returns the horizon that takes in one more pick. Bans after the last pick can't change a score.
fn next_horizon(turns: [Turn], horizon: Size) -> Size? {
  horizon + (try turns[horizon..].find_where(turn => turn is :pick(_))) + 1
}

// Returns the best few choices with their true values. The rest only have to be shown no better.
fn rank<R: Row>(
  edit searcher: Search<R>,
  root: Position<R>,
  now: Spot,
  order: [Character],
  count: ChoiceCount,
  is_time_up: fn() -> Bool,
) -> List<Ranked> fails Stopped {
  is_ban = searcher.is_ban(now)

  // `partners` has every choice but those that have been shown to fall short.
  var ranking = List<Ranked>(), partners = roster.of(order)
  for precedence, character in order.first_items(count) {
    // Most bans change nothing, so they have the same value as the last.
    known = if is_ban and ranking.last() is some(last) {
      searcher.compare(root, now, character, last.line.gain, is_time_up)
    } else {
      Bounds {}
    }

    line = searcher.line_after(root, now, character, known, partners, is_time_up)
    admit(edit ranking, Ranked { precedence, line }, count)
  }

  var contenders = roster.of(order[ranking.size..]), may_be_tied = true
  while not contenders.is_empty() {
    // A choice that comes earlier in the order only has to tie. Bans often do, and then the
    // earliest is the one that's wanted.
    last = ranking[count - 1]
    earlier = order[..last.precedence].filter(character => contenders.has(character))
    need = last.line.gain + Int(earlier.is_empty())
    group =
      roster.of(if may_be_tied { earlier.first_items(1) } else { earlier[..] }).or_else(contenders)
    var left = copy group
    found = searcher.find_choice(root, now, need, edit left, partners.difference(group), is_time_up)
    partners = partners.difference(group.difference(left))
    contenders = contenders.intersection(partners)
    may_be_tied = found is not none

    (character, low) = found else continue
    contenders = contenders.minus(character)
    precedence = order.find(character) else panic("every choice is in the order")
    line = searcher.line_after(root, now, character, Bounds { low }, partners, is_time_up)
    admit(edit ranking, Ranked { precedence, line }, count)
  }

  ranking
}

fn admit(edit ranking: List<Ranked>, take entrant: Ranked, count: ChoiceCount) {
  place = ranking.partition_point(
    ranked => (-ranked.line.gain, ranked.precedence) < (-entrant.line.gain, entrant.precedence)
  )
  ranking.insert(place, entrant)
  ranking.truncate(count)
}

// Plays a line out until `line_end` turns have been taken.
fn choice_of(start: Board, line: Line, line_end: Size) -> Choice {
  var moves = List<Move>(), available = start.available
  for index, turn in start.game.turns[start.turns_taken()..line_end] {
    // After the last pick, any ban is as good as another.
    step = if index < line.steps.size {
      line.steps[line.steps.size - 1 - index].map(c => Character(c))
    } else {
      available.first()
    }

    character = step else continue
    available = available.minus(character)
    moves.push(Move { turn, character })
  }

  own = moves.remove(0)
  (points, forfeit_lead) = board.split_value(start.value(own.turn.team()) + line.gain)
  score: Score = if line_end == start.game.turns.size { :exact(points) } else { :estimate(points) }
  Choice { character: own.character, score, forfeit_lead, replies: moves }
}
