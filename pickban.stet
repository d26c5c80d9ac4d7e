// Advises a captain in a team game's draft, where two teams take turns to pick and ban characters.
//
// Characters are numbered from 0, in the order of the Setup's roles.

pub module

part src/proofs/pickban

import ./src/advice
import ./src/board { Board }
import ./src/game { Game }
import ./src/legality {
  can_take, has_a_choice, has_assignable_teams, has_no_repeats, has_none_used_up, is_legal, is_move,
  is_played_fairly, keeps_to_pools, picks_in, setup_with_pool,
}
import ./src/ranking
import ./src/roster { Character, Roster }
import ./src/setup
import ./src/setup_error
import ./src/turns

pub type Team = turns.Team
pub type Turn = turns.Turn
pub type Pair = setup.Pair
pub type Member = setup.Member
pub type Comfort = setup.Comfort
pub type Setup = setup.Setup
pub type SetupError = setup_error.SetupError
pub type Advice = advice.Advice
pub type Choice = advice.Choice
pub type ChoiceCount = ranking.ChoiceCount
pub type Move = advice.Move
pub type Score = advice.Score

pub type MoveError =
  | draft_over
  | out_of_turn
  | unknown_character
  | used_up
  | picked
  | banned
  | not_in_pool
  | no_open_role
  | not_a_ban

pub MoveError is Shown {
  fn text(self) -> Text {
    match self {
      :draft_over => "the draft is over"
      :out_of_turn => "another turn comes next"
      :unknown_character => "there is no such character"
      :used_up => "that character was used up earlier in the series"
      :picked => "that character has already been picked"
      :banned => "that character has been banned"
      :not_in_pool => "that character isn't in this team's pool"
      :no_open_role => "the team's characters couldn't all have different roles"
      :not_a_ban => "that turn is a pick, and only a ban can be missed"
    }
  }
}

// A move that has been taken back: the character that was picked or banned, or a missed ban.
pub type Undone = character(Int) | missed_ban

// Why a pool doesn't fit the moves that have been made. Each case holds a character: the team's
// pick, or one that it could have taken in place of a forfeit.
pub type PoolError = pick_left_out(Int) | pick_without_role(Int) | forfeit_filled(Int)

pub PoolError is Shown {
  fn text(self) -> Text {
    match self {
      :pick_left_out(character) => "the team has picked {character}, which isn't in that pool"
      :pick_without_role(character) =>
        "the team has picked {character}, which would have no open role"
      :forfeit_filled(character) =>
        "the team could have picked {character} in place of a forfeit that a move has followed"
    }
  }
}

pub type Draft { board: Board }
  // No character is picked twice, or picked after a ban.
  claim has_no_repeats(@board.steps)
  // A used-up character is never picked or banned.
  claim has_none_used_up(@board.game, @board.steps)
  // No pick is outside its team's pool.
  claim keeps_to_pools(@board.game, @board.steps)
  // Each team's characters can be given different roles, by its own pool.
  claim has_assignable_teams(@board.game, @board.steps)
  // Until the draft is over there is a legal move, since a pick that has none goes by at once.
  claim is_waiting(@board)

pub fn Draft.new(setup: Setup) -> Draft fails SetupError {
  claim terminates
  claim never panics
  claim if succeeds {
    result.board.game.turns == setup.turns
      and result.board.game.setup == setup
      and has_no_move_from(result.board, 0)
  }

  var start = Board.new(Game.new(setup))
  skip_forfeited_picks(edit start)
  Draft { board: start }
}

// Returns none once the draft is over.
pub fn Draft.next_turn(self) -> Turn? {
  claim terminates
  claim never panics
  claim result == @board.game.turns.get(@board.steps.size)

  @board.next_turn()
}

// Returns the characters that may be chosen in the next turn, in order of their numbers.
pub fn Draft.legal_choices(self) -> List<Int> {
  claim terminates
  claim never panics
  claim every c: Int {
    result.has(c) == (0 <= c < 256 and is_legal(@board.game, @board.steps, c))
  }

  numbers_of(@board.choices())
}

// Returns a team's characters, in order of their numbers.
pub fn Draft.picks(self, team: Team) -> List<Int> {
  claim terminates
  claim never panics
  claim every c: Int {
    result.has(c) == (0 <= c < 256 and picks_in(@board.game, @board.steps, team).has(c))
  }

  numbers_of(@board.picked[Int(team)])
}

// Returns a team's characters, in order of their numbers, each with the roles that it can still
// take. A role is listed just when the others can all be given different ones.
pub fn Draft.lineup(self, team: Team) -> List<Member> {
  claim terminates
  claim never panics
  claim result.map(member => member.character) == @picks(team)
  claim are_cast_from(result, @board.game, team, @board.picked[Int(team)].list())

  picks = @board.picked[Int(team)].list()
  var members = List<Member>()
  for index, character in picks {
    members.push(Member { character, roles: @board.game.roles_left(team, picks, index) })
  }

  members
}

// Returns how far ahead a team is: its partnerships and comfort, less the other team's, plus its
// matchups.
pub fn Draft.lead(self, team: Team) -> Int {
  claim terminates
  claim never panics
  claim result
    == board.points_in(board.seen_by(team, board.blue_value_after(@board.game, @board.steps)))

  board.split_value(@board.value(team)).0
}

// Records a captain's move, as in `draft.play(:ban(:red), 12)`. Naming the turn keeps a move from
// going to the wrong team when the caller has lost its place. A refused move changes nothing.
pub fn Draft.play(edit self, turn: Turn, character: Int) fails MoveError {
  claim terminates
  claim never panics

  // Every legal move is accepted, and no other.
  claim succeeds
    == (turn == (old self).next_turn()
      and 0 <= character < 256
      and is_legal(@board.game, old @board.steps, character))
  claim if succeeds { is_one_move_on(@board, old @board.steps, character) }

  claim identical(@board.game, old @board.game)

  // The character is then gone, and no other is.
  claim if succeeds {
    every other in 0..256 {
      @board.available.has(other) == ((old @board.available).has(other) and other != character)
    }
  }

  claim if fails { identical(self, old self) }

  @check_turn(turn)
  chosen = Character.of(character) else fail :unknown_character
  if not @board.choices().has(chosen) { fail @why_refused(turn.team(), chosen) }

  @board.make(chosen)
  skip_forfeited_picks(edit @board)
}

// Records that a captain let its ban lapse, as in `draft.miss_ban(:ban(:red))`. That's a move,
// which uses the turn and removes nobody. A refused one changes nothing.
pub fn Draft.miss_ban(edit self, turn: Turn) fails MoveError {
  claim terminates
  claim never panics
  claim succeeds == (turn == (old self).next_turn() and turn is :ban(_))
  claim if succeeds { is_one_move_on(@board, old @board.steps, none) }
  claim identical(@board.game, old @board.game) and @board.available == old @board.available
  claim if fails { identical(self, old self) }

  @check_turn(turn)
  if turn is :pick(_) { fail :not_a_ban }

  @board.skip()
  skip_forfeited_picks(edit @board)
}

// Takes back the last move and says what it was, or returns none if no move has been played.
pub fn Draft.undo(edit self) -> Undone? {
  claim terminates
  claim never panics
  claim (result is none) == has_no_move_from(old @board, 0)
  claim if result is none { identical(self, old self) }
  claim if result is some(undone) { is_one_move_on(old @board, @board.steps, step_of(undone)) }
  claim identical(@board.game, old @board.game)

  kept = @board.turns_to_last_move()
  if kept == 0 { return none }
  while @board.turns_taken() > kept {
    invariant @board.steps.is_prefix_of(old @board.steps) and kept <= @board.steps.size
    decreases @board.steps.size

    _ = @board.unmake()
  }

  step = @board.unmake()
  prove not @board.choices().is_empty()
  proof board.fair_play_keeps_the_rules(@board.game, @board.steps)
  if step is some(character) { :character(character) } else { :missed_ban }
}

// Gives a team a new pool in place of its old one, or the shared roles if it's none. The moves
// stay, so the pool has to fit them, but the forfeits since the last move are decided again. This
// isn't a move, and `undo` doesn't take it back. A refused change changes nothing.
pub fn Draft.set_pool(edit self, team: Team, pool: List<Member>?) fails SetupError | PoolError {
  claim terminates
  claim never panics
  claim has_same_moves(@board, old @board) and @board.game.turns == old @board.game.turns
  claim identical(@board.game.values, old @board.game.values)
  claim every side: Team { @lead(side) == (old self).lead(side) }
  claim if succeeds {
    @board.game.setup == setup_with_pool(old @board.game.setup, team, pool)
  }

  claim if fails { identical(self, old self) }

  kept = @board.turns_to_last_move()
  var replayed = replay(@board.game.with_pool(team, pool), @board.steps[..kept], team)
  skip_forfeited_picks(edit replayed)
  proof board.pools_change_no_value(@board.game, replayed.game, @board.steps[..kept])
  proof board.forfeits_change_no_points(@board.game, @board.steps, kept)
  proof board.forfeits_change_no_points(replayed.game, replayed.steps, kept)
  @board = replayed
}

// Ranks the best choices for the next turn, or returns none if the draft is over. It looks as far
// ahead as it can by examining `max_drafts` drafts, though it always scores the next turn itself.
// It counts no pick that's more than `max_turns` turns away. The same draft and limits give the
// same advice on every machine.
pub fn Draft.advise(
  self,
  max_drafts: Int,
  choice_count: ChoiceCount = 5,
  max_turns: Int = Int.max_value(),
) -> Advice? {
  claim terminates
  claim never panics except ["deep recursion"]
  claim (result is none) == (@next_turn() is none)
  claim if result is some(given) { advice.is_honest(@board, given) }
  claim if result is some(given) { advice.keeps_within(@board, given, max_turns) }

  advice.advise(@board, ranking.Limits { choice_count, max_drafts, max_turns }, () => false)
}

// Is like `advise`, but searches until the draft's end is reached or `is_time_up` returns true.
// That's called once in every thousand drafts.
pub fn Draft.advise_until(
  self,
  is_time_up: fn() -> Bool,
  choice_count: ChoiceCount = 5,
) -> Advice? {
  claim never panics except ["deep recursion"]
  claim (result is none) == (@next_turn() is none)
  claim if result is some(given) { advice.is_honest(@board, given) }

  advice.advise(@board, ranking.Limits { choice_count }, is_time_up)
}

fn Draft.check_turn(self, turn: Turn) fails MoveError {
  claim succeeds == (turn == @next_turn())

  expected = @next_turn() else fail :draft_over
  if turn != expected { fail :out_of_turn }
}

fn Draft.why_refused(self, team: Team, character: Character) -> MoveError {
  if not @board.game.everyone.has(character) { return :unknown_character }
  if not @board.game.usable.has(character) { return :used_up }
  if @board.picked.any(members => members.has(character)) { return :picked }
  if not @board.available.has(character) { return :banned }
  if @board.game.is_outside_pool(team, character) { :not_in_pool } else { :no_open_role }
}

// Takes a draft's steps again, in a game where this team has another pool.
fn replay(take rules: Game, steps: [Character?], team: Team) -> Board fails PoolError {
  proved require steps.size <= rules.turns.size
  claim succeeds == is_played_fairly(old rules, steps)
  claim if succeeds {
    identical(result.game.value, old rules) and result.steps == steps
  }

  var now = Board.new(rules)
  for at, step in steps {
    invariant identical(now.game.value, old rules) and now.steps == steps[..at]

    prove if is_played_fairly(now.game, steps) { is_played_fairly(now.game, steps[..at + 1]) } by {
      board.fair_play_starts_fairly(now.game, steps, at + 1)
    }

    if step is some(character) {
      if not now.choices().has(character) { fail why_unfit(now.game, team, character) }
      now.make(character)
    } else {
      if now.game.turns[at] is :pick(_) and now.choices().first() is some(character) {
        fail :forfeit_filled(character)
      }

      now.skip()
    }
  }

  now
}

fn why_unfit(rules: Game, team: Team, pick: Character) -> PoolError {
  if rules.is_outside_pool(team, pick) { :pick_left_out(pick) } else { :pick_without_role(pick) }
}

fn skip_forfeited_picks(edit now: Board) {
  claim is_waiting(now) and has_no_repeats(now.steps) and has_assignable_teams(now.game, now.steps)
  claim has_none_used_up(now.game, now.steps) and keeps_to_pools(now.game, now.steps)
  claim (old now.steps).is_prefix_of(now.steps)
  claim has_no_move_from(now, (old now.steps).size)
  claim identical(now.game, old now.game) and now.available == old now.available

  while now.next_turn() is not none and now.choices().is_empty() {
    decreases now.game.turns.size - now.steps.size

    now.skip()
  }

  proof board.fair_play_keeps_the_rules(now.game, now.steps)
}

fn numbers_of(members: Roster) -> List<Int> { members.list().map(member => Int(member)) }
