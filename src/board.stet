// A draft in progress, whose score is kept up to date as moves are made and unmade.
import ./game { Game, Team, Turn }
import ./roles { Assignments }
import ./roster { Character, Roster }

// This is more than twice the points that a draft can have, so no lead makes up for a forfeited
// pick, and a value can be split into the two again.
pub const forfeit_cost = 1 << 32

pub type Board {
  pub readonly game: Game,
  pub readonly turns_taken: Size = 0,
  pub readonly available: Roster,
  pub readonly picked: [Roster; 2] = [Roster {}; 2],
  pub readonly assignments: [Assignments; 2] = [Assignments.new(); 2],
  blue_value: Int = 0,
}

pub fn Board.new(take rules: Game) -> Board { Board { available: rules.everyone, game: rules } }

pub fn Board.next_turn(self) -> Turn? { @game.turns.get(@turns_taken) }

// Returns the characters that could be chosen if this turn came now.
pub inline fn Board.choices(self, turn: Turn) -> Roster {
  match turn {
    :ban(_) => @available
    :pick(team) => @available.intersection(@game.fillers[@assignments[Int(team)].open_roles()])
  }
}

// Returns what the search maximizes for a team: its lead in points, and in picks not forfeited.
pub fn Board.value(self, team: Team) -> Int { team.signed(@blue_value) }

// Splits a value into a lead in points, and how many more picks the other team has forfeited.
pub fn split_value(value: Int) -> (Int, Int) {
  forfeits = (value + forfeit_cost / 2).floor_div(forfeit_cost)
  (value - forfeits * forfeit_cost, forfeits)
}

// Takes the next turn. The character has to be one of its `choices`.
pub inline fn Board.make(edit self, character: Character) {
  require @available.has(character)

  @available = @available.minus(character)
  if @game.turns[@turns_taken] is :pick(team) {
    @blue_value += team.signed(@gain(team, character))
    @picked[Int(team)] = @picked[Int(team)].plus(character)
    @assignments[Int(team)] = @assignments[Int(team)].joined_by(@game.roles[character])
  }

  @turns_taken += 1
}

// Takes back the last turn, in which this character was chosen.
pub fn Board.unmake(edit self, character: Character) {
  @turns_taken -= 1
  @available = @available.plus(character)
  :pick(team) = @game.turns[@turns_taken] else return
  @picked[Int(team)] = @picked[Int(team)].minus(character)
  @blue_value -= team.signed(@gain(team, character))
  @assignments[Int(team)] = Assignments.new()
  for member in @picked[Int(team)].list() {
    @assignments[Int(team)] = @assignments[Int(team)].joined_by(@game.roles[member])
  }
}

// Lets the next turn go by without a character. If it's a pick, the team forfeits it.
pub inline fn Board.skip(edit self) {
  if @game.turns[@turns_taken] is :pick(team) { @blue_value -= team.signed(forfeit_cost) }
  @turns_taken += 1
}

pub fn Board.unskip(edit self) {
  @turns_taken -= 1
  if @game.turns[@turns_taken] is :pick(team) { @blue_value += team.signed(forfeit_cost) }
}

// Returns how much further ahead a team would get by picking a character.
fn Board.gain(self, team: Team, character: Character) -> Int {
  @game.gain(character, @picked[Int(team)], @picked[Int(team.other())])
}
