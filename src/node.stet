// What the search knows about one draft. Values are from the point of view of one team. It already
// has a way to get alpha, and the other team has a way to hold it to beta.
import ./game { Turn }
import ./roster { Character, Roster }

// This is beyond the value of any draft.
pub const infinity = 1 << 48

pub data Outcome {
  // If this is at most alpha, the true value is no higher, and if it's at least beta, the true
  // value is no lower. In between, it's the true value, and `choice` achieves it.
  value: Int,
  choice: Character? = none,

  // What the value says would still hold if the bans that were skipped on the way here had removed
  // any characters but these.
  relies_on: Roster = Roster {},
}

// A draft whose choices are being tried, by the team whose turn it is.
pub data Node {
  turn: Turn,
  alpha: Int,
  beta: Int,

  // This is tried first, if it's legal.
  hint: Character?,
  untried: Roster,
  best: Outcome = Outcome { value: -infinity },
}

pub inline fn Node.to_beat(self) -> Int { max(@alpha, @best.value) }

pub inline fn Node.is_done(self) -> Bool { @best.value >= @beta or @untried.is_empty() }

// Takes in the outcome of one choice.
pub inline fn Node.record(edit self, tried: Outcome) {
  // Reaching beta takes only this choice, but staying below it takes an answer to every choice.
  // A choice that lost isn't relied on. Banning it can't help this team, even by leaving it no pick
  // at all, since a forfeit is worse than any pick.
  @best.relies_on = if tried.value >= @beta {
    tried.relies_on
  } else {
    @best.relies_on.union(tried.relies_on)
  }

  if tried.value > @to_beat() and tried.choice is some(choice) {
    @best.relies_on = @best.relies_on.plus(choice)
  }

  if tried.value > @best.value { @best = Outcome { ..tried, relies_on: @best.relies_on } }
}
