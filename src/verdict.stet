// The search asks one question at a time: can blue gain at least a target, from here to the
// horizon? If so blue is the winner, and otherwise red is.
import ./roster { Character, Roster }
import ./turns { Team }

// These are far beyond the value of any draft. They're only there to rule out an overflow.
pub type Target = Int where -(1 << 53) < it <= 1 << 53
pub type Margin = Int where 0 <= it <= max_margin

pub const max_margin = 1 << 40

// A target's need, with a margin on top.
pub type Gain = Int where -(1 << 54) <= it <= 1 << 54

pub data Verdict {
  winner: Team,

  // The winner still wins if just these characters are available to it, and no more to the loser.
  relies_on: Roster = Roster {},

  // The winner's choice, if this turn is its own, and then its next one if it picks twice in a row.
  // Otherwise they're only a guess at its next picks.
  choice: u8 = 0,
  second_choice: u8 = 0,

  // The winner would also win if the target were this much harder for it.
  margin: Margin = 0,
}

// Whether the team that has this turn, if it wins, does so with one of these candidates.
pub spec fn Verdict.chooses_from(self, team: Team, candidates: Roster) -> Bool {
  @winner != team or candidates.has(@choice)
}

// Returns what a team has to gain in order to win. It also turns such a need back into a target.
pub inline fn need_of(team: Team, target: Target) -> Target {
  if team is :blue { target } else { 1 - target }
}
