// A draft in progress, whose score is kept up to date as moves are made and unmade.
must only panic explicitly

part proofs/board

import ./game { Game }
import ./legality {
  Casting, can_go_by, filled_team, largest_team, is_move, has_a_choice, has_assignable_teams,
  has_no_repeats, has_none_used_up, is_casting, is_legal, is_played_fairly, keeps_to_pools,
  picks_in, players_short,
}
import ./roles { Assignments }
import ./roster { Character, Roster }
import ./turns { Team, Turn, picks_by }

// This is more than twice the points that a draft can have, so no lead makes up for a forfeited
// pick, and a value can be split into the two again.
pub const forfeit_cost = 1 << 32

pub type Board {
  pub readonly game: Frozen<Game>,

  // The character that was chosen in each turn so far, or none if it was forfeited or missed.
  pub readonly steps: List<Character?> = [],
  pub readonly available: Roster,
  pub readonly picked: [Roster; 2] = [Roster {}; 2],
  pub readonly assignments: [Assignments; 2] = [Assignments.new(); 2],
  blue_value: Int = 0,
}
  claim @steps.size <= @game.turns.size and is_played_fairly(@game, @steps)
  // The steps decide everything else, however many moves have been made and unmade on the way.
  claim @available == available_after(@game, @steps)
  claim @picked[0] == roster_of(picks_in(@game, @steps, :blue))
  claim @picked[1] == roster_of(picks_in(@game, @steps, :red))
  claim @assignments[0] == @game.pool(:blue).assignments_of(picks_in(@game, @steps, :blue))
  claim @assignments[1] == @game.pool(:red).assignments_of(picks_in(@game, @steps, :red))
  claim @blue_value == blue_value_after(@game, @steps)

pub fn Board.new(take rules: Game) -> Board {
  claim identical(result.game.value, rules) and result.steps.is_empty()

  Board { available: rules.usable, game: Frozen.of(rules) }
}

// Whether this is the same draft as an earlier board, with any number of turns more.
pub spec fn Board.follows(self, earlier: Board) -> Bool {
  identical(@game, earlier.game) and earlier.steps.is_prefix_of(@steps)
}

pub fn Board.turns_taken(self) -> Size { @steps.size }

// Is like `turns_taken`, but leaves out the picks that have been forfeited since the last move.
pub fn Board.turns_to_last_move(self) -> Size {
  claim result <= @steps.size and (result == 0 or is_move(@game, @steps, result - 1))
  claim every at in result..@steps.size { not is_move(@game, @steps, at) }

  for at, step in reverse @steps {
    if step is not none or @game.turns[at] is :ban(_) { return at + 1 }
  }

  0
}

pub fn Board.next_turn(self) -> Turn? { @game.turns.get(@steps.size) }

// Returns the characters that may be chosen in the next turn.
pub fn Board.choices(self) -> Roster {
  claim every c in 0..256 { result.has(c) == is_legal(@game, @steps, c) }
  claim result.is_empty() == not has_a_choice(@game, @steps)
  claim if @next_turn() is some(:ban(_)) { not result.is_empty() }

  turn = @next_turn() else return Roster {}
  proof each_turn_takes_one(@game, @steps)
  :pick(team) = turn else return @available
  prove every c in 0..256 {
    @game.pool(team).fillers[@assignments[Int(team)].open_roles()].has(c)
      == legality.is_assignable(@game.setup, team, picks_in(@game, @steps, team) + [c])
  } by {
    game.fillers_fit(@game, team, picks_in(@game, @steps, team), c)
  }

  @available.intersection(@game.pool(team).fillers[@assignments[Int(team)].open_roles()])
}

// Returns what the search maximizes for a team: its lead in points, and in picks not forfeited.
pub fn Board.value(self, team: Team) -> Int {
  claim result == seen_by(team, blue_value_after(@game, @steps))

  team.signed(@blue_value)
}

// Returns how many of a team's picks have gone by without a character.
pub fn Board.forfeits(self, team: Team) -> Int {
  claim result == players_short(@game, @steps, team)

  var count = 0
  for at, step in @steps {
    invariant 0 <= count <= at and count == players_short(@game, @steps[..at], team)

    if step is none and @game.turns[at] == :pick(team) { count += 1 }
  }

  count
}

pub fn Board.picks_left(self, team: Team) -> Int { picks_by(team, @game.turns[@steps.size..]) }

// Returns how many of its later picks a team would forfeit, even if it could have every character
// that's available. A pick that fits never costs it another player, so the order doesn't matter.
// This checks the search's own count, in forfeits/players_left.stet, so it mustn't share that code.
pub fn Board.later_forfeits(self, team: Team) -> Int {
  claim 0 <= result <= roster.max_characters
    and result == legality.later_forfeits(@game, @steps, team)

  pool = @game.pool(team)
  var short = @picks_left(team), assignments = @assignments[Int(team)]
  for character in 0..roster.max_characters {
    spec so_far = filled_team(@game, @steps, team, character)

    invariant assignments == pool.assignments_of(so_far)
    invariant 0 <= short <= roster.max_characters
      and short == largest_team(@game, @steps, team) - so_far.size

    proof game.fillers_fit(@game, team, so_far, character)
    if short > 0
        and @available.has(character)
        and pool.fillers[assignments.open_roles()].has(character) {
      (short, assignments) = (short - 1, assignments.joined_by(pool.roles[character]))
    }
  }

  short
}

// Returns how many more of its later picks the other team is sure to forfeit than this one.
pub fn Board.later_forfeit_lead(self, team: Team) -> Int {
  @later_forfeits(team.other()) - @later_forfeits(team)
}

// Splits a value into a lead in points, and how many more picks the other team has forfeited.
pub fn split_value(value: Int) -> (Int, Int) {
  require value.abs() <= 1 << 62
  claim result.0 == points_in(value) and result.0 + result.1 * forfeit_cost == value

  forfeits = (value + forfeit_cost / 2).floor_div(forfeit_cost)
  (value - forfeits * forfeit_cost, forfeits)
}

// Takes the next turn.
pub fn Board.make(edit self, character: Character) {
  proved require is_legal(@game, @steps, character)
  claim @steps == old @steps + [character]

  @available = @available.minus(character)
  if @game.turns[@steps.size] is :pick(team) {
    gain = @game.gain(team, character, @picked[Int(team)], @picked[Int(team.other())])
    @blue_value += team.signed(gain)
    @picked[Int(team)] = @picked[Int(team)].plus(character)
    @assignments[Int(team)] = @assignments[Int(team)].joined_by(@game.pool(team).roles[character])
  }

  @steps.push(character)
}

// Lets the next turn go by without a character. If it's a pick, the team forfeits it.
pub fn Board.skip(edit self) {
  proved require @steps.size < @game.turns.size and can_go_by(@game, @steps)
  claim @steps == old @steps + [none]

  if @game.turns[@steps.size] is :pick(team) { @blue_value -= team.signed(forfeit_cost) }
  @steps.push(none)
}

// Takes back the last turn, and returns its step.
pub fn Board.unmake(edit self) -> Character? {
  proved require not @steps.is_empty()
  claim old @steps == @steps + [result]

  step = @steps.remove(@steps.size - 1)
  turn = @game.turns[@steps.size]
  character = step else {
    if turn is :pick(team) { @blue_value += team.signed(forfeit_cost) }
    return none
  }

  proof undoes_itself(available_after(@game, @steps), character)
  @available = @available.plus(character)
  if turn is :pick(team) {
    proof picks_are_steps(@game, @steps, team)
    proof undoes_itself(roster_of(picks_in(@game, @steps, team)), character)
    @picked[Int(team)] = @picked[Int(team)].minus(character)
    gain = @game.gain(team, character, @picked[Int(team)], @picked[Int(team.other())])
    @blue_value -= team.signed(gain)
    @assignments[Int(team)] = assignments_after(@game, @steps, team)
  }

  character
}

fn assignments_after(rules: Game, steps: [Character?], team: Team) -> Assignments {
  proved require steps.size <= rules.turns.size
  claim result == rules.pool(team).assignments_of(picks_in(rules, steps, team))

  var assignments = Assignments.new()
  for at, step in steps {
    if step is some(pick) and rules.turns[at] == :pick(team) {
      assignments = assignments.joined_by(rules.pool(team).roles[pick])
    }
  }

  assignments
}
