// Rules about several calls.
import ./pickban { Draft, Turn }

// Taking a move back leaves the draft just as it was, and returns that move's character.
pub fn undo_takes_back_play(before: Draft, turn: Turn, character: Int) -> ProofOnly<Bool> {
  claim result

  var draft = copy before
  draft.play(turn, character) catch _ { return proof_only(identical(draft, before)) }
  taken_back = draft.undo()
  proof_only(taken_back == :character(character) and identical(draft, before))
}

// So does taking back a missed ban.
pub fn undo_takes_back_missed_ban(before: Draft, turn: Turn) -> ProofOnly<Bool> {
  claim result

  var draft = copy before
  draft.miss_ban(turn) catch _ { return proof_only(identical(draft, before)) }
  taken_back = draft.undo()
  proof_only(taken_back == :missed_ban and identical(draft, before))
}
