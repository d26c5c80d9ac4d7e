// A draft and its model, kept in step. Each call is made on both, and the draft has to accept it
// just when the model does.
import pickban { Draft, Member, Setup, Team, Turn, Undone }
import random
import ./model { Model }

pub data Mirrored { draft: Draft, plain: Model }

pub fn Mirrored.new(setup: Setup) -> Mirrored {
  var plain = Model { setup }
  plain.skip_forfeited_picks()
  Mirrored { draft: Draft.new(setup), plain }
}

// Plays random moves until at most `turns_left` remain.
pub fn random_position(edit rng: random.Rng, setup: Setup, turns_left: Int) -> Mirrored {
  var both = Mirrored.new(setup)
  while setup.turns.size - both.plain.steps.size > turns_left { both.play_any(edit rng) }
  both
}

// This is the model's next turn.
pub fn Mirrored.next_turn(self) -> Turn? { @plain.setup.turns.get(@plain.steps.size) }

pub fn Mirrored.play_any(edit self, edit rng: random.Rng) {
  @play(rng.choice(@plain.legal_choices()) else panic("the draft is over"))
}

pub fn Mirrored.play(edit self, character: Int) {
  turn = @next_turn() else panic("the draft is over")
  if @plain.legal_choices().has(character) {
    @draft.play(turn, character)
    @record(character)
  } else {
    expect @draft.play(turn, character) fails _
  }
}

pub fn Mirrored.miss_ban(edit self, turn: Turn) {
  match @next_turn() {
    none => { expect @draft.miss_ban(turn) fails :draft_over }
    some(next) if next != turn => { expect @draft.miss_ban(turn) fails :out_of_turn }
    some(:pick(_)) => { expect @draft.miss_ban(turn) fails :not_a_ban }
    some(:ban(_)) => {
      @draft.miss_ban(turn)
      @record(none)
    }
  }
}

pub fn Mirrored.undo(edit self) {
  if @plain.last_move() is some(last) {
    expect @draft.undo() == (@plain.steps[last].map(c => Undone.character(c)) else :missed_ban)
    @plain.steps.truncate(last)
  } else {
    expect @draft.undo() is none
  }
}

// Returns false if the pool is refused.
pub fn Mirrored.set_pool(edit self, team: Team, pool: List<Member>?) -> Bool {
  changed = @plain.with_pool(team, pool) else {
    expect @draft.set_pool(team, pool) fails _
    return false
  }

  @draft.set_pool(team, pool)
  @plain = changed
  true
}

// Compares all that the calls which read a draft give.
pub fn Mirrored.expect_agreement(self) {
  expect @draft.next_turn() == @next_turn() and @draft.legal_choices() == @plain.legal_choices()
  for team in Team.all {
    expect @draft.picks(team) == @plain.picks(team).sorted()
    expect @draft.lead(team) == @plain.lead(team)
    expect @draft.lineup(team) == @plain.lineup(team)
  }
}

fn Mirrored.record(edit self, step: Int?) {
  @plain.steps.push(step)
  @plain.skip_forfeited_picks()
}
