// An alpha-beta search of the turns up to a horizon. A value is always from the point of view of
// one team, and the other team's is its negative.
import ./board { Board }
import ./closing
import ./game { Team, Turn }
import ./memo { Entry, Memo }
import ./roster { Character, Roster }
import ./rows

// This is beyond the value of any draft.
pub const infinity = 1 << 48

// The caller is asked whether time is up once in this many drafts.
const poll_interval = 4096

pub data Stopped {}

// If the value is strictly between alpha and beta, it's the true one, and `choice` achieves it. If
// it's at most alpha, the true one is no higher, and if it's at least beta, the true one is no
// lower.
//
// All of that would still hold if the bans that were skipped on the way here had removed any
// characters outside `relies_on`.
pub data Outcome { value: Int, choice: Character? = none, relies_on: Roster = Roster {} }

pub inline fn Outcome.also_relying_on(self, more: Roster) -> Outcome {
  Outcome { ..self, relies_on: @relies_on.union(more) }
}

// A search that has failed with Stopped leaves its board partway through a line.
pub type Search {
  pub board: Board,

  // A draft is scored as it stands once this many turns have been taken.
  pub horizon: Size = 0,
  pub readonly examined: Int = 0,
  max_examined: Int = Int.max_value(),
  next_poll: Int = Int.max_value(),
  known: Memo = Memo.new(),

  // For each turn, the choice that was last best there. It's often best in a similar draft too.
  killers: List<Character?>,
}

pub fn Search.new(take start: Board) -> Search {
  Search { killers: List.filled(start.game.turns.size, none), board: start }
}

// Until this is called, the search never stops early.
pub fn Search.allow_stopping(edit self, max_examined: Int) {
  @max_examined = max_examined
  @next_poll = @examined
}

// Returns the outcome of the current draft for a team, whoever moves next.
pub inline fn Search.outcome_for(
  edit self,
  team: Team,
  alpha: Int,
  beta: Int,
  is_time_up: fn() -> Bool,
) -> Outcome fails Stopped {
  if @examined >= @next_poll {
    if @examined >= @max_examined or is_time_up() { fail Stopped {} }
    @next_poll = min(@examined + poll_interval, @max_examined)
  }

  @examined += 1
  if @board.turns_taken >= @horizon { return Outcome { value: @board.value(team) } }

  turn = @board.game.turns[@board.turns_taken]
  if turn.team() == team { return @best_move(turn, alpha, beta, is_time_up) }
  theirs = @best_move(turn, -beta, -alpha, is_time_up)
  Outcome { ..theirs, value: -theirs.value }
}

// Gives the same answer as `outcome_for`, and is faster if the value is unlikely to beat alpha.
pub inline fn Search.outcome_of_challenger(
  edit self,
  team: Team,
  alpha: Int,
  beta: Int,
  is_time_up: fn() -> Bool,
) -> Outcome fails Stopped {
  quick = @outcome_for(team, alpha, alpha + 1, is_time_up)
  if alpha < quick.value < beta {
    @outcome_for(team, quick.value - 1, beta, is_time_up)
  } else {
    quick
  }
}

// Returns the outcome for the team whose turn it is.
simd fn Search.best_move(
  edit self,
  turn: Turn,
  alpha: Int,
  beta: Int,
  is_time_up: fn() -> Bool,
) -> Outcome fails Stopped {
  if closing.solve(@board, @horizon, alpha, beta) is some(outcome) { return outcome }

  key = @board.key()
  var hint = @killers[@board.turns_taken]
  if @known.find(key) is some(entry) {
    if entry.choice is some(choice) { hint = Character(choice) }
    if entry.settles(@horizon, alpha, beta) {
      return Outcome {
        value: entry.value,
        choice: entry.choice.map(c => Character(c)),
        relies_on: entry.relies_on,
      }
    }
  }

  best = @try_choices(turn, hint, alpha, beta, is_time_up)
  if best.value > alpha { @killers[@board.turns_taken] = best.choice }
  bound = memo.bound_of(best.value, alpha, beta)
  @known.store(Entry {
    key,
    horizon: u16(@horizon),
    value: best.value,
    bound,
    choice: best.choice.map(c => u8(c)),
    relies_on: best.relies_on,
  })

  best
}

inline fn Search.try_choices(
  edit self,
  turn: Turn,
  hint: Character?,
  alpha: Int,
  beta: Int,
  is_time_up: fn() -> Bool,
) -> Outcome fails Stopped {
  team = turn.team()
  var untried = @board.choices(turn)
  if untried.is_empty() { return @outcome_of_skipping(team, alpha, beta, is_time_up) }

  // Removing a team's options can't help it, unless that leaves it none and so changes the turns.
  var relies_on = if untried.count() <= @board.game.ban_count and turn is :pick(_) {
    untried
  } else {
    Roster {}
  }

  var best = Outcome { value: -infinity }
  while not untried.is_empty() {
    character = if hint is some(hinted) and untried.has(hinted) {
      hinted
    } else {
      @most_promising(turn, untried)
    }

    untried = untried.minus(character)
    @board.make(character)
    after = if best.choice is none {
      @outcome_for(team, alpha, beta, is_time_up)
    } else {
      @outcome_of_challenger(team, max(alpha, best.value), beta, is_time_up)
    }

    @board.unmake(character)
    if after.value >= beta {
      return Outcome {
        value: after.value,
        choice: character,
        relies_on: after.relies_on.plus(character),
      }
    }

    has_new_target = best.choice is none or after.value > max(alpha, best.value)
    relies_on = relies_on.union(after.relies_on)
    if after.value > best.value { best = Outcome { value: after.value, choice: character } }
    if turn is :ban(_) and has_new_target {
      to_beat = max(alpha, best.value)
      if @refute_skipped_ban(team, to_beat, is_time_up) is some(refutation) {
        untried = untried.intersection(refutation.relies_on)
        relies_on = relies_on.union(refutation.relies_on)
        best.value = max(best.value, refutation.value)
      }
    }
  }

  if best.value > alpha and best.choice is some(choice) { relies_on = relies_on.plus(choice) }
  best.also_relying_on(relies_on)
}

// Returns how the other team holds this one to `to_beat` if the next ban is skipped, if it can.
// Only banning a character that this relies on can then do better, and that's usually a small share
// of them.
pub inline fn Search.refute_skipped_ban(
  edit self,
  team: Team,
  to_beat: Int,
  is_time_up: fn() -> Bool,
) -> Outcome? fails Stopped {
  skipped = @outcome_of_skipping(team, to_beat, to_beat + 1, is_time_up)
  if skipped.value <= to_beat { skipped } else { none }
}

inline fn Search.outcome_of_skipping(
  edit self,
  team: Team,
  alpha: Int,
  beta: Int,
  is_time_up: fn() -> Bool,
) -> Outcome fails Stopped {
  @board.skip()
  after = @outcome_for(team, alpha, beta, is_time_up)
  @board.unskip()
  Outcome { ..after, choice: none }
}

// A team tends to pick what it gains most from, and to ban what the other team would.
pub inline fn Search.most_promising(self, turn: Turn, candidates: Roster) -> Character {
  picker = if turn is :pick(team) { team } else { turn.team().other() }
  rows.best_sum(@board.gains(picker), rows.zeros, candidates).character
}
