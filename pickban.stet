// Advises a captain in a team game's draft, where two teams take turns to pick and ban characters.
//
// Characters are numbered from 0, in the order of the Setup's roles.

pub module

import ./src/advice
import ./src/board { Board }
import ./src/game { Game }
import ./src/roster { Character, Roster }

pub type Team = game.Team
pub type Turn = game.Turn
pub type Pair = game.Pair
pub type Setup = game.Setup
pub type SetupError = game.SetupError
pub type Advice = advice.Advice
pub type Choice = advice.Choice
pub type ChoiceCount = advice.ChoiceCount
pub type Move = advice.Move
pub type Score = advice.Score

pub type MoveError = draft_over | out_of_turn | unknown_character | picked | banned | no_open_role

pub MoveError is Shown {
  fn text(self) -> Text {
    match self {
      :draft_over => "the draft is over"
      :out_of_turn => "another turn comes next"
      :unknown_character => "there is no such character"
      :picked => "that character has already been picked"
      :banned => "that character has been banned"
      :no_open_role => "the team's characters couldn't all have different roles"
    }
  }
}

// A turn in which no character may be chosen goes by at once, and is a `none` in the history. So
// until the draft is over, there is always a legal move.
pub type Draft { board: Board, history: List<Character?> = [] }

pub fn Draft.new(setup: Setup) -> Draft fails SetupError {
  var draft = Draft { board: Board.new(Game.new(setup)) }
  draft.skip_impossible_turns()
  draft
}

// Returns none once the draft is over.
pub fn Draft.next_turn(self) -> Turn? { @board.next_turn() }

// Returns the characters that may be chosen in the next turn, in order of their numbers.
pub fn Draft.legal_choices(self) -> List<Int> {
  turn = @next_turn() else return []
  numbers_of(@board.choices(turn))
}

// Returns a team's characters, in order of their numbers.
pub fn Draft.picks(self, team: Team) -> List<Int> { numbers_of(@board.picked[Int(team)]) }

// Returns how far ahead a team is: its partnerships, less the other team's, plus its matchups.
pub fn Draft.lead(self, team: Team) -> Int { board.split_value(@board.value(team)).0 }

// Records a captain's move, as in `draft.play(:ban(:red), 12)`. Naming the turn keeps a move from
// going to the wrong team when the caller has lost its place. A refused move changes nothing.
pub fn Draft.play(edit self, turn: Turn, character: Int) fails MoveError {
  // Only an available character can be chosen, and that takes it, and no other, out of the pool.
  claim if succeeds {
    0 <= character < 256 and (old @board.available).has(character)
  }

  claim if succeeds {
    every other in 0..256 {
      @board.available.has(other) == ((old @board.available).has(other) and other != character)
    }
  }

  claim if fails { identical(self, old self) }

  expected = @next_turn() else fail :draft_over
  if turn != expected { fail :out_of_turn }
  chosen = Character.of(character) else fail :unknown_character
  if not @board.choices(turn).has(chosen) { fail @why_refused(chosen) }

  @board.make(chosen)
  @history.push(chosen)
  @skip_impossible_turns()
}

// Takes back the last move and returns its character, or returns none if no move has been played.
pub fn Draft.undo(edit self) -> Int? {
  if @history.all(step => step is none) { return none }
  loop {
    if (try @history.pop()) is some(character) {
      @board.unmake(character)
      return character
    }

    @board.unskip()
  }
}

// Ranks the best choices for the next turn, or returns none if the draft is over. It looks as far
// ahead as it can by examining `max_drafts` drafts, though it always scores the next turn itself.
// It counts no pick that's more than `max_turns` turns away. The same draft and limits give the
// same advice on every machine.
pub fn Draft.advise(
  self,
  max_drafts: Int,
  choice_count: ChoiceCount = 5,
  max_turns: Int = Int.max_value(),
) -> Advice? {
  advice.advise(@board, advice.Limits { choice_count, max_drafts, max_turns }, () => false)
}

// Is like `advise`, but searches until the draft's end is reached or `is_time_up` returns true.
// That's called once in every thousand drafts.
pub fn Draft.advise_until(
  self,
  is_time_up: fn() -> Bool,
  choice_count: ChoiceCount = 5,
) -> Advice? {
  advice.advise(@board, advice.Limits { choice_count }, is_time_up)
}

fn Draft.why_refused(self, character: Character) -> MoveError {
  if not @board.game.everyone.has(character) { return :unknown_character }
  if @board.picked.any(members => members.has(character)) { return :picked }
  if @board.available.has(character) { :no_open_role } else { :banned }
}

fn Draft.skip_impossible_turns(edit self) {
  while @next_turn() is some(turn) and @board.choices(turn).is_empty() {
    @board.skip()
    @history.push(none)
  }
}

fn numbers_of(members: Roster) -> List<Int> { members.list().map(member => Int(member)) }
