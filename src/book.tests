// Red beats opener 0 with character `reply`, as long as 200 is banned.
fn beaten_with(reply: Character) -> Finding {
  Finding {
    verdict: Verdict { winner: :red, relies_on: roster.only(reply) },
    needs_banned: roster.only(200),
  }
}

fn Book.after(edit self, banned: Roster, target: Int = 0) -> Finding? {
  var missed = [Roster {}; 2]
  @finding(0, target, [banned; 2], edit missed)
}

test "a finding holds only for its target, its position and the bans that it allows" {
  var notes = Book.new()
  notes.note_finding(0, 0, beaten_with(1))
  expect notes.after(roster.of([200, 2])) == beaten_with(1)
  expect notes.after(roster.of([200, 1])) is none and notes.after(roster.of([2])) is none
  expect notes.after(roster.of([200]), -1) is none
  notes.turn_to([roster.anyone; 4])
  expect notes.after(roster.of([200])) is none
}

test "moving a note to the front loses no other" (wanted: List<u8>) {
  var notes = Book.new()
  for reply in 0..max_notes_read { notes.note_finding(0, 0, beaten_with(reply)) }
  for reply in wanted.map(number => number % max_notes_read) {
    expect notes.after(roster.anyone.minus(reply)) == beaten_with(reply)
  }
}

test "a full book starts again" {
  var notes = Book.new()
  for _ in 0..no_note { notes.note_finding(0, 0, beaten_with(1)) }
  notes.note_finding(0, 0, beaten_with(2))
  expect notes.findings.size == 1 and notes.after(roster.only(200)) == beaten_with(2)
}
