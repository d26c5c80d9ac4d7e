// Rules about several calls.
import ./pickban { Draft, Turn }

// Taking a move back leaves the draft just as it was, and returns that move's character.
pub fn undo_takes_back_play(before: Draft, turn: Turn, character: Int) -> ProofOnly<Bool> {
  claim result

  var draft = copy before
  draft.play(turn, character) catch _ { return proof_only(identical(draft, before)) }
  taken_back = draft.undo()
  proof_only(taken_back == character and identical(draft, before))
}
