// A draft in progress, whose score is kept up to date as moves are made and unmade.
import ./game { Game, Team, Turn }
import ./memo
import ./roles { Assignments, Roles, max_roles }
import ./roster { Character, Roster }
import ./rows { Row }

// This is more than twice the points that a draft can have, so no lead makes up for a forfeited
// pick, and a value can be split into the two again.
const forfeit_cost = 1 << 32

// What depends on the picks so far. Each pick fills in the next level, so unmaking one only has to
// step back.
type Level {
  // gains[t][c] is how much further ahead team t gets by picking c, if c is available.
  gains: [Row; 2],
  assignments: [Assignments; 2],
  open_roles: [Roles; 2],
}

pub type Board {
  pub readonly game: Game,
  pub readonly turns_taken: Size = 0,
  pub readonly available: Roster,
  pub readonly picked: [Roster; 2] = [Roster {}; 2],
  blue_value: Int = 0,
  pick_count: Size = 0,
  levels: List<Level>,
}

pub fn Board.new(take rules: Game) -> Board {
  nobody = Assignments.new()
  start = Level {
    gains: [rows.zeros; 2],
    assignments: [nobody; 2],
    open_roles: [nobody.open_roles(); 2],
  }

  Board { available: rules.everyone, game: rules, levels: List.filled(2 * max_roles + 1, start) }
}

pub inline fn Board.next_turn(self) -> Turn? { @game.turns.get(@turns_taken) }

pub inline fn Board.key(self) -> memo.Key {
  memo.Key {
    blue: @available.union(@picked[Int(Team.blue)]),
    red: @available.union(@picked[Int(Team.red)]),
    turns_taken: u16(@turns_taken),
  }
}

// Returns the characters that could be chosen if this turn came now.
pub inline fn Board.choices(self, turn: Turn) -> Roster {
  match turn {
    :ban(_) => @available
    :pick(team) =>
      @available.intersection(@game.fillers[@levels[@pick_count].open_roles[Int(team)]])
  }
}

// Returns the characters, available or not, that would still fit a team after it had picked this
// one.
pub inline fn Board.fillers_after(self, team: Team, character: Character) -> Roster {
  assignments = @levels[@pick_count].assignments[Int(team)].joined_by(@game.roles[character])
  @game.fillers[assignments.open_roles()]
}

// Returns how much further ahead a team would get by picking each available character.
pub inline fn Board.gains(self, team: Team) -> read Row { @levels[@pick_count].gains[Int(team)] }

// Returns what the search maximizes for a team: its lead in points, and in picks not forfeited.
pub inline fn Board.value(self, team: Team) -> Int { signed_for(team, @blue_value) }

// Splits a value into a lead in points, and how many more picks the other team has forfeited.
pub fn split_value(value: Int) -> (Int, Int) {
  forfeits = (value + forfeit_cost / 2).floor_div(forfeit_cost)
  (value - forfeits * forfeit_cost, forfeits)
}

// Takes the next turn. The character has to be one of its `choices`.
pub inline fn Board.make(edit self, character: Character) {
  require @available.has(character)

  @available = @available.minus(character)
  if @game.turns[@turns_taken] is :pick(team) { @add_to(team, character) }
  @turns_taken += 1
}

inline fn Board.add_to(edit self, team: Team, character: Character) {
  (own, other) = (Int(team), Int(team.other()))
  @picked[own] = @picked[own].plus(character)
  @blue_value += signed_for(team, @levels[@pick_count].gains[own][character])
  @levels.edit_two(@pick_count, @pick_count + 1, (edit now, edit next) => {
    rows.add(edit next.gains[own], now.gains[own], @game.beside[character], @available)
    rows.add(edit next.gains[other], now.gains[other], @game.against[character], @available)
    next.assignments[own] = now.assignments[own].joined_by(@game.roles[character])
    next.open_roles[own] = next.assignments[own].open_roles()
    next.assignments[other] = now.assignments[other]
    next.open_roles[other] = now.open_roles[other]
  })

  @pick_count += 1
}

// Takes back the last turn, in which this character was chosen.
pub inline fn Board.unmake(edit self, character: Character) {
  @turns_taken -= 1
  @available = @available.plus(character)
  if @game.turns[@turns_taken] is :pick(team) {
    @pick_count -= 1
    @picked[Int(team)] = @picked[Int(team)].minus(character)
    @blue_value -= signed_for(team, @levels[@pick_count].gains[Int(team)][character])
  }
}

// Lets the next turn go by without a character. If it's a pick, the team forfeits it.
pub inline fn Board.skip(edit self) {
  if @game.turns[@turns_taken] is :pick(team) { @blue_value -= signed_for(team, forfeit_cost) }
  @turns_taken += 1
}

pub inline fn Board.unskip(edit self) {
  @turns_taken -= 1
  if @game.turns[@turns_taken] is :pick(team) { @blue_value += signed_for(team, forfeit_cost) }
}

// Converts between blue's point of view and this team's.
inline fn signed_for(team: Team, value: Int) -> Int {
  if team is :blue { value } else { -value }
}
