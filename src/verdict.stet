// The search asks one question at a time: can blue gain at least a target, from here to the
// horizon? If so blue is the winner, and otherwise red is.
import ./game { Team }
import ./roster { Character, Roster }

pub data Verdict {
  winner: Team,

  // The winner still wins if its pool has just these characters, and the loser's gets no larger.
  relies_on: Roster = Roster {},

  // The winner's choice, if this turn is its own, and then its next one if it picks twice in a row.
  // Otherwise they're only a guess at its next picks.
  choice: u8 = 0,
  second_choice: u8 = 0,

  // The winner would also win if the target were this much harder for it.
  margin: Int = 0,
}

// Returns what a team has to gain in order to win. It also turns such a need back into a target.
pub inline fn need_of(team: Team, target: Int) -> Int {
  if team is :blue { target } else { 1 - target }
}
