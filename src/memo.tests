const everyone = roster.anyone

fn question_for(
  blue: u8,
  red: u8,
  target: Int = 10,
  available: [Roster; 2] = [everyone; 2],
) -> Question {
  key = Key { blue: roster.only(blue), red: roster.only(red), turns_taken: 2 }
  Question { key, team: :blue, target, available }
}

// Returns the winner, if the memo settles the question.
fn Memo.winner(self, question: Question, among: Roster = everyone) -> Team? {
  var candidates = among
  recalled = @recall(question, edit candidates)
  if recalled.winner == question.team or candidates.is_empty() { recalled.winner } else { none }
}

test "an entry is found only by its own key, and the newest ones are kept" {
  var memo = Memo.new()
  questions = List.filled_by(4096, n => question_for(u8(n / 64 * 4), u8(n % 64 * 4)))
  for n, question in questions {
    expect memo.winner(question) is none
    memo.store(question, everyone, Verdict { winner: Team.all[n % 2] })
    expect memo.winner(question) == Team.all[n % 2]
  }

  for n, question in questions {
    expect memo.winner(question)
      == if n < questions.size - max_entries { none } else { Team.all[n % 2] }
  }
}

test "an entry settles only the targets that its margin shows, and only at its own horizon" {
  (winner, hardest, too_hard) = each((Team.blue, 13, 14), (Team.red, 7, 6))
  var memo = Memo.new()
  memo.store(question_for(0, 1), everyone, Verdict { winner, margin: 3 })
  expect memo.winner(question_for(0, 1, hardest)) == winner
  expect memo.winner(question_for(0, 1, too_hard)) is none
  memo.clear()
  expect memo.winner(question_for(0, 1)) is none
}

test "an entry holds after other bans, unless they hurt its winner or help its loser" {
  var memo = Memo.new()
  without_5 = everyone.minus(5)
  memo.store(question_for(0, 1, available: [without_5; 2]), roster.of([2, 3]), Verdict {
    winner: :red,
    relies_on: roster.only(7),
  })

  expect memo.winner(question_for(0, 1, available: [without_5.minus(6); 2]), roster.only(2)) == :red
  expect memo.winner(question_for(0, 1, available: [without_5.minus(7); 2]), roster.only(2)) is none
  expect memo.winner(question_for(0, 1), roster.only(2)) is none
  expect memo.winner(question_for(0, 1, available: [without_5; 2]), roster.of([2, 4])) is none
}

test "a memo that has run out of numbers starts again" {
  var memo = Memo.new()
  for _ in 0..max_entries {
    memo.store(question_for(0, 1), everyone, Verdict { winner: :red })
  }

  (memo.oldest, memo.stored) = (max_stored, max_stored)
  memo.store(question_for(2, 3), everyone, Verdict { winner: :blue })
  expect memo.winner(question_for(0, 1)) is none and memo.winner(question_for(2, 3)) == :blue
}
