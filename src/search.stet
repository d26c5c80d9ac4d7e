// An alpha-beta search of the turns up to a horizon. A value is always from the point of view of
// one team, and the other team's is its negative.
import ./board { Board }
import ./closing
import ./game { Team, Turn }
import ./memo { Entry, Memo }
import ./node { Node, Outcome, infinity }
import ./roster { Character, Roster }
import ./rows

// The caller is asked whether time is up once in this many drafts.
const poll_interval = 1000

pub data Stopped {}

// A search that has failed with Stopped leaves its board partway through a line.
pub type Search {
  pub board: Board,

  // A draft is scored as it stands once this many turns have been taken.
  pub horizon: Size = 0,
  pub readonly examined: Int = 0,
  max_examined: Int = Int.max_value(),
  next_poll: Int = Int.max_value(),
  known: Memo = Memo.new(),

  // For each turn, the choice that was last best there. It's often best in a similar draft too.
  killers: List<Character?>,

  // Below a skipped turn, these are the characters that its outcome already relies on. Using them
  // again, where they're good enough, leaves fewer bans to try. Elsewhere that isn't worth the
  // time.
  favored: Roster? = none,
}

pub fn Search.new(take start: Board) -> Search {
  Search { killers: List.filled(start.game.turns.size, none), board: start }
}

// Until this is called, the search never stops early.
pub fn Search.allow_stopping(edit self, max_examined: Int) {
  @max_examined = max_examined
  @next_poll = @examined
}

// Returns the outcome of the current draft for a team, whoever moves next.
// allow(may-not-terminate): each level takes a turn, and a draft has at most 256.
pub inline fn Search.outcome_for(
  edit self,
  team: Team,
  alpha: Int,
  beta: Int,
  is_time_up: fn() -> Bool,
) -> Outcome fails Stopped {
  if @examined >= @next_poll {
    if @examined >= @max_examined or is_time_up() { fail Stopped {} }
    @next_poll = min(@examined + poll_interval, @max_examined)
  }

  @examined += 1
  if @board.turns_taken >= @horizon { return Outcome { value: @board.value(team) } }

  turn = @board.game.turns[@board.turns_taken]
  if turn.team() == team { return @best_move(turn, alpha, beta, is_time_up) }
  theirs = @best_move(turn, -beta, -alpha, is_time_up)
  Outcome { ..theirs, value: -theirs.value }
}

// Gives the same answer as `outcome_for`, and is faster if the value is unlikely to beat alpha.
pub inline fn Search.outcome_of_challenger(
  edit self,
  team: Team,
  alpha: Int,
  beta: Int,
  is_time_up: fn() -> Bool,
) -> Outcome fails Stopped {
  quick = @outcome_for(team, alpha, alpha + 1, is_time_up)
  if alpha < quick.value < beta {
    @outcome_for(team, quick.value - 1, beta, is_time_up)
  } else {
    quick
  }
}

// Returns the outcome for the team whose turn it is.
simd fn Search.best_move(
  edit self,
  turn: Turn,
  alpha: Int,
  beta: Int,
  is_time_up: fn() -> Bool,
) -> Outcome fails Stopped {
  if closing.solve(@board, @horizon, @favored else Roster {}, alpha, beta) is some(outcome) {
    return outcome
  }

  key = @board.key()
  var hint = @killers[@board.turns_taken]
  if @known.find(key) is some(entry) {
    if entry.choice is some(choice) { hint = Character(choice) }
    if entry.settles(@horizon, alpha, beta) {
      return Outcome {
        value: entry.value,
        choice: entry.choice.map(c => Character(c)),
        relies_on: entry.relies_on,
      }
    }
  }

  var node = Node { turn, alpha, beta, hint, untried: @board.choices(turn) }
  match turn {
    :pick(_) => @try_picks(edit node, is_time_up)
    :ban(_) => @try_bans(edit node, is_time_up)
  }

  best = node.best
  if best.value > alpha and best.choice is not none { @killers[@board.turns_taken] = best.choice }
  bound = memo.bound_of(best.value, alpha, beta)
  @known.store(Entry {
    key,
    horizon: u16(@horizon),
    value: best.value,
    bound,
    choice: best.choice.map(c => u8(c)),
    relies_on: best.relies_on,
  })

  best
}

inline fn Search.try_picks(edit self, edit node: Node, is_time_up: fn() -> Bool) {
  if node.untried.is_empty() {
    node.best = @outcome_of_skipping(node.turn.team(), node.alpha, node.beta, is_time_up)
    return
  }

  while not node.is_done() { @try_next(edit node, is_time_up) }
}

// Most bans change nothing, and one search with no ban at all stands for every one of those. That
// leaves just the characters that its outcome relies on.
inline fn Search.try_bans(edit self, edit node: Node, is_time_up: fn() -> Bool) {
  // If the true value is wanted, a likely ban sets a much better target for that search than alpha.
  if node.beta > node.alpha + 1 { @try_next(edit node, is_time_up) }

  while not node.is_done() {
    target = node.to_beat()
    skipped = @outcome_of_skipping(node.turn.team(), target, target + 1, is_time_up)
    idle = node.untried.difference(skipped.relies_on)

    // A team has to ban someone, so it can match a skip only if other bans leave it an idle
    // character.
    can_match_skip = idle.count() > @board.game.ban_count
    if skipped.value <= target or (skipped.value >= node.beta and can_match_skip) {
      node.untried = node.untried.difference(idle)
      node.record(skipped)
    }

    while not node.is_done() and node.to_beat() == target { @try_next(edit node, is_time_up) }
  }
}

inline fn Search.try_next(edit self, edit node: Node, is_time_up: fn() -> Bool) {
  character = if node.hint is some(hint) and node.untried.has(hint) {
    hint
  } else {
    @most_promising(node.turn, node.untried)
  }

  node.untried = node.untried.minus(character)
  inherited = @favored
  @favored = inherited.map(favored => favored.union(node.best.relies_on))
  @board.make(character)
  after = if node.best.value == -infinity {
    @outcome_for(node.turn.team(), node.alpha, node.beta, is_time_up)
  } else {
    @outcome_of_challenger(node.turn.team(), node.to_beat(), node.beta, is_time_up)
  }

  @board.unmake(character)
  @favored = inherited
  node.record(Outcome { ..after, choice: character })
}

// Returns the outcome for a team if the next turn goes by without a character.
pub inline fn Search.outcome_of_skipping(
  edit self,
  team: Team,
  alpha: Int,
  beta: Int,
  is_time_up: fn() -> Bool,
) -> Outcome fails Stopped {
  inherited = @favored
  @favored = inherited else Roster {}
  @board.skip()
  after = @outcome_for(team, alpha, beta, is_time_up)
  @board.unskip()
  @favored = inherited
  Outcome { ..after, choice: none }
}

// A team tends to pick what it gains most from, and to ban what the other team would.
pub inline fn Search.most_promising(self, turn: Turn, candidates: Roster) -> Character {
  picker = if turn is :pick(team) { team } else { turn.team().other() }
  rows.best_sum(@board.gains(picker), @board.game.promise, candidates).character
}
