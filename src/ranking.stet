// Ranks the choices for the next turn, looking one pick further ahead in each pass until the draft
// ends or the search is stopped. Only a finished pass is kept.
import ./board { Board }
import ./forfeits/players_left
import ./legality { has_a_choice, is_legal }
import ./meter { Meter, Stopped }
import ./position { Position, Rules }
import ./roster { Character, Roster }
import ./rows { Row }
import ./search { Bounds, Line, Search, Spot }
import ./turns { Team, Turn, picks_among, picks_by }
import ./values { Values }

pub type ChoiceCount = Int where it >= 1

pub data Limits {
  choice_count: ChoiceCount,
  max_drafts: Int = Int.max_value(),
  max_turns: Int = Int.max_value(),
}

// `precedence` is the choice's place in the order that settles ties.
type Ranked { precedence: Size, line: Line }

// The best lines, in order, when a draft is scored once `horizon` turns have been taken. A horizon
// always counts the real draft's turns, even where the search is given fewer.
pub data Pass { horizon: Size, lines: List<Line> }

// `first` has the best choices by the next turn alone: by the forfeits that they make certain, and
// then by what they gain.
pub data Passes { first: List<Character>, deeper: List<Pass>, examined: Int }

pub spec fn Passes.are_for(self, start: Board) -> Bool {
  @first.size >= 1
    and (every character in @first { is_legal(start.game, start.steps, character) })
    and every pass in @deeper { pass.is_for(start) }
}

pub spec fn Pass.is_for(self, start: Board) -> Bool {
  @lines.size >= 1 and start.steps.size < @horizon <= start.game.turns.size
}

pub fn rank_choices(start: Board, limits: Limits, is_time_up: fn() -> Bool) -> Passes {
  proved require has_a_choice(start.game, start.steps)
  claim result.are_for(start)
  claim every pass in result.deeper { pass.horizon - start.steps.size <= limits.max_turns }

  match start.game.values {
    :narrow(table) => rank_with(start, table, limits, is_time_up)
    :wide(table) => rank_with(start, table, limits, is_time_up)
  }
}

fn rank_with<R: Row>(
  start: Board,
  table: Values<R>,
  limits: Limits,
  is_time_up: fn() -> Bool,
) -> Passes {
  proved require has_a_choice(start.game, start.steps)
  proved require table.beside.size == start.game.setup.roles.size
  proved require table.has_room_for(picks_among(start.game.turns))
  claim result.are_for(start)
  claim every pass in result.deeper { pass.horizon - start.steps.size <= limits.max_turns }

  rules = Rules.new(start.game, table)
  root = Position.of(start, rules)
  order = starting_order(start, rules, root)
  first = first_pass(start, rules, root, order, limits.choice_count)
  (deeper, examined) = deeper_passes(start, rules, root, order, first, limits, is_time_up)
  Passes { first, deeper, examined }
}

// A team tends to pick what it gains most from, and to ban what the other team would.
fn picker_for(turn: Turn) -> Team {
  if turn is :pick(team) { team } else { turn.team().other() }
}

// Returns the legal choices, with the likeliest first.
fn starting_order<R: Row>(start: Board, rules: Rules<R>, root: Position<R>) -> List<Character> {
  proved require has_a_choice(start.game, start.steps) and identical(start.game.value, rules.game)
  claim never panics
  claim result.size >= 1
  claim every character in result { is_legal(start.game, start.steps, character) }

  picker = root.side(picker_for(start.game.turns[start.turns_taken()]))
  likeliest = likeliest_first(start.choices(), picker.gains, rules.values)
  playable_first(likeliest, picker.pool(rules).members())
}

fn likeliest_first<R: Row>(choices: Roster, gains: R, table: Values<R>) -> List<Character> {
  proved require every c in 0..256 { c < table.beside.size or not choices.has(c) }
  claim never panics
  claim every character in result { choices.has(character) }
  claim result.size >= 1 or choices.is_empty()

  choices.list().sorted_by(character => -gains.at(character) - table.promise.at(character))
}

// In a tie, banning a character that the other team doesn't play comes last, whatever led before.
// This leaves the order of picks alone, since a team plays all that it may pick.
fn playable_first(order: [Character], playable: Roster) -> List<Character> {
  claim result.size == order.size and every character in result { order.has(character) }

  order.sorted_by(character => not playable.has(character))
}

// This pass is never stopped, so that there is always some advice.
fn first_pass<R: Row>(
  start: Board,
  rules: Rules<R>,
  root: Position<R>,
  order: [Character],
  count: ChoiceCount,
) -> List<Character> {
  proved require start.steps.size < start.game.turns.size and are_below(order, R.size())
  claim never panics
  claim result.size == min(count, order.size)
  claim every character in result { order.has(character) }

  // Any choice may cost the other team a player, and a ban may cost its own team one.
  turn = start.game.turns[start.turns_taken()]
  (team, other) = (turn.team(), turn.team().other())
  own = players_left.irreplaceable(rules, root.side(team), start.picks_left(team))
  theirs = players_left.irreplaceable(rules, root.side(other), start.picks_left(other))
  gains = root.side(team).gains
  best_first = order.sorted_by(character => match turn {
    :pick(_) => (-Int(theirs.has(character)), -gains.at(character))
    :ban(_) => (Int(own.has(character)) - Int(theirs.has(character)), 0)
  })

  copy best_first.first_items(count)
}

// Looks one pick further ahead each time, and tries the last pass's leaders first. It returns the
// passes that finished, and how many drafts were examined.
fn deeper_passes<R: Row>(
  start: Board,
  rules: Rules<R>,
  root: Position<R>,
  first_order: [Character],
  first_leaders: [Character],
  limits: Limits,
  is_time_up: fn() -> Bool,
) -> (List<Pass>, Int) {
  proved require start.steps.size < start.game.turns.size
    and identical(start.game.value, rules.game)
  proved require root.has_room(rules, picks_among(start.game.turns[start.steps.size..]))
  proved require first_order.size >= 1 and are_below(first_order, rules.values.beside.size)
  proved require are_below(first_leaders, rules.values.beside.size)
  claim every pass in result.0 {
    pass.is_for(start) and pass.horizon - start.steps.size <= limits.max_turns
  }

  Limits { choice_count, max_drafts, max_turns } = limits
  now = Spot { at: start.turns_taken() }
  playable = rules.game.pool(picker_for(start.game.turns[now.at])).members()
  var order = copy first_order, leaders = copy first_leaders
  var horizon = now.at + 1, deeper = List<Pass>()
  var searcher = Search.new(rules, Meter.new(order.size, max_drafts))
  var searched = List<Turn>(), lines = List<Line>()
  while next_horizon(start.game.turns, horizon) is some(next) and next - now.at <= max_turns {
    invariant start.steps.size < horizon <= start.game.turns.size
    invariant are_below(order, rules.values.beside.size)
      and are_below(leaders, rules.values.beside.size)
    invariant order.size >= 1 and (searched.is_empty() or lines.size >= 1)
    invariant every pass in deeper { pass.is_for(start) and pass.horizon - now.at <= max_turns }
    decreases start.game.turns.size - horizon

    // If the new pick is sure to be forfeited, there may be nothing new to search.
    turns = turns_to_search(start, next)
    if turns != searched {
      order =
        playable_first(leaders + order.filter(character => not leaders.has(character)), playable)
      searcher.start_pass(root, now.at, turns)
      ranking = rank(edit searcher, root, now, order, choice_count, is_time_up) catch _ { break }
      leaders = characters_of(ranking, order)
      (searched, lines) = (turns, ranking.map(ranked => ranked.line))
    }

    horizon = next
    deeper.push(Pass { horizon, lines })
  }

  (deeper, searcher.counter.examined)
}

// Returns the turns up to a horizon, without the picks that are sure to be forfeited, which would
// only get in the way of the search's shortcuts. It counts those with the picks past the horizon.
// The turns have to end with a pick, so the last forfeit stays if it follows bans that could
// matter.
fn turns_to_search(start: Board, horizon: Size) -> List<Turn> {
  proved require start.steps.size < horizon <= start.game.turns.size
  proved require start.game.turns[horizon - 1] is :pick(_)
  claim start.steps.size < result.size <= horizon and result[result.size - 1] is :pick(_)
  claim picks_among(result[start.steps.size..]) <= picks_among(start.game.turns[start.steps.size..])

  (all, from) = (start.game.turns, start.turns_taken())
  var ahead = List<Turn>()
  for at in from..horizon - 1 {
    invariant ahead.size <= at - from and picks_among(ahead) <= picks_among(all[from..at])

    if not is_certain_forfeit(start, at) { ahead.push(all[at]) }
  }

  if is_certain_forfeit(start, horizon - 1)
      and ahead.find_last_where(turn => turn is :pick(_)) is some(last)
      and (last == ahead.size - 1 or not can_pick_from(start, horizon)) {
    prove ahead == ahead[..last + 1] + ahead[last + 1..]
    ahead.truncate(last + 1)
  } else {
    ahead.push(all[horizon - 1])
  }

  prove picks_among(ahead) <= picks_among(all[from..horizon])
  prove all[from..] == all[from..horizon] + all[horizon..]
  all[..from] + ahead
}

fn can_pick_from(start: Board, from: Size) -> Bool {
  for at in from..start.game.turns.size {
    if start.game.turns[at] is :pick(_) and not is_certain_forfeit(start, at) { return true }
  }

  false
}

// The picks that a team forfeits are its last ones.
fn is_certain_forfeit(start: Board, at: Size) -> Bool {
  proved require at < start.game.turns.size

  :pick(team) = start.game.turns[at] else return false
  picks_by(team, start.game.turns[at..]) <= start.later_forfeits(team)
}

fn characters_of(ranking: [Ranked], order: [Character]) -> List<Character> {
  proved require every ranked in ranking { ranked.precedence < order.size }
  claim result.size == ranking.size and every character in result { order.has(character) }

  ranking.map(ranked => order[ranked.precedence])
}

spec fn are_below(characters: [Character], count: Int) -> Bool {
  every character in characters { character < count }
}

// Returns the horizon that takes in one more pick. Bans after the last pick can't change a score.
fn next_horizon(turns: [Turn], horizon: Size) -> Size? {
  proved require horizon <= turns.size
  claim if result is some(next) { horizon < next <= turns.size and turns[next - 1] is :pick(_) }

  horizon + (try turns[horizon..].find_where(turn => turn is :pick(_))) + 1
}

// Returns the best few choices with their true values. The rest only have to be shown no better.
fn rank<R: Row>(
  edit searcher: Search<R>,
  root: Position<R>,
  now: Spot,
  order: [Character],
  count: ChoiceCount,
  is_time_up: fn() -> Bool,
) -> List<Ranked> fails Stopped {
  proved require searcher.can_take_turn(root, now) and now.banned.is_empty()
  proved require are_below(order, searcher.rules.values.beside.size)
  claim if succeeds { result.size == min(count, order.size) }
  claim if succeeds {
    every ranked in result { ranked.precedence < order.size }
  }

  is_ban = searcher.is_ban(now)

  // `partners` has every choice but those that have been shown to fall short.
  var ranking = List<Ranked>(), partners = roster.of(order)
  for precedence, character in order.first_items(count) {
    invariant ranking.size == precedence
      and every ranked in ranking { ranked.precedence < order.size }

    // Most bans change nothing, so they have the same value as the last.
    known = if is_ban and ranking.last() is some(last) {
      searcher.compare(root, now, character, last.line.gain, is_time_up)
    } else {
      Bounds {}
    }

    line = searcher.line_after(root, now, character, known, partners, is_time_up)
    admit(edit ranking, Ranked { precedence, line }, count)
  }

  var contenders = roster.of(order[ranking.size..]), may_be_tied = true
  while not contenders.is_empty() {
    invariant every ranked in ranking { ranked.precedence < order.size }
    invariant contenders.lies_in(roster.of(order)) and partners.lies_in(roster.of(order))
    decreases contenders.weight()

    // A choice that comes earlier in the order only has to tie. Bans often do, and then the
    // earliest is the one that's wanted.
    last = ranking[count - 1]
    earlier = order[..last.precedence].filter(character => contenders.has(character))
    need = last.line.gain + Int(earlier.is_empty())
    group =
      roster.of(if may_be_tied { earlier.first_items(1) } else { earlier[..] }).or_else(contenders)
    var left = copy group
    found = searcher.find_choice(root, now, need, edit left, partners.difference(group), is_time_up)
    partners = partners.difference(group.difference(left))
    spec before = contenders
    contenders = contenders.intersection(partners)
    may_be_tied = found is not none

    prove if found is none { contenders.weight() < before.weight() } by {
      roster.is_lighter(contenders, before)
    }

    (character, low) = found else continue
    contenders = contenders.minus(character)
    proof roster.is_lighter(contenders, before)
    precedence = order.find(character) else never
    line = searcher.line_after(root, now, character, Bounds { low }, partners, is_time_up)
    admit(edit ranking, Ranked { precedence, line }, count)
  }

  ranking
}

fn admit(edit ranking: List<Ranked>, take entrant: Ranked, count: ChoiceCount) {
  claim ranking.size == min(count, old ranking.size + 1)
  claim every ranked in ranking {
    ranked.precedence == entrant.precedence
      or any earlier in old ranking { earlier.precedence == ranked.precedence }
  }

  place = ranking.partition_point(
    ranked => (-ranked.line.gain, ranked.precedence) < (-entrant.line.gain, entrant.precedence)
  )
  ranking.insert(place, entrant)
  ranking.truncate(count)
}
