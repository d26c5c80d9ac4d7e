// Checks a draft's advice against the model, and against textbook alpha-beta.
import pickban { Advice, Move }
import ./mirrored { Mirrored }
import ./model { Model }
import ./textbook

// Each choice and its replies must be legal, and lead to the promised score under the right label.
pub fn expect_honest_lines(start: Model, advice: Advice) {
  horizon = start.steps.size + advice.turns_searched
  for choice in advice.choices {
    var plain = copy start
    for move in [Move { turn: advice.turn, character: choice.character }] + choice.replies {
      expect plain.steps.size < horizon and move.turn == plain.setup.turns[plain.steps.size]
      expect plain.legal_choices().has(move.character)
      plain.steps.push(move.character)
      plain.skip_forfeited_picks()
    }

    expect plain.steps.size >= horizon
    plain.steps.truncate(horizon)
    expect plain.standing(advice.turn.team()) == (choice.forfeit_lead, choice.score.points())
    expect plain.forfeits(advice.turn.team()) == choice.forfeits
    expect (choice.score is :exact(_)) == (horizon == plain.setup.turns.size)
  }
}

// A reply is a best one if the best that can be had after it is still the promised score.
fn expect_best_replies(start: Model, advice: Advice) {
  horizon = start.steps.size + advice.turns_searched
  for choice in advice.choices {
    var plain = copy start
    plain.steps.push(choice.character)
    for reply in choice.replies {
      plain.skip_forfeited_picks()
      plain.steps.push(reply.character)
      expect textbook.best_standing(plain, advice.turn.team(), horizon)
        == (choice.forfeit_lead, choice.score.points())
    }
  }
}

// The choices have to be the best ones by trying every draft, in any order among those that tie.
pub fn expect_best_choices(take plain: Model, advice: Advice, choice_count: Size) {
  horizon = plain.steps.size + advice.turns_searched
  var standings = Map<Int, (Int, Int)>()
  for character in plain.legal_choices() {
    standings[character] = plain.standing_after(character, advice.turn.team(), horizon)
  }

  advised = Map.of(
    advice.choices,
    choice => (choice.character, (choice.forfeit_lead, choice.score.points())),
  )
  expect advised.size == advice.choices.size
  expect advised.all((character, standing) => standings.get(character) == standing)
  expect advised.values() == standings.values().sorted().reversed().first_items(choice_count)
  expect_best_replies(plain, advice)
}

// The search ends with the last pick that it may count, or with the draft if no pick is left.
pub fn expected_depth(plain: Model, max_turns: Int) -> Int {
  turns = plain.setup.turns[plain.steps.size..]
  var searched = 1
  for ahead, turn in turns {
    if turn is :ban(_) or ahead == 0 { continue }
    if ahead >= max_turns { return searched }
    searched = ahead + 1
  }

  turns.size
}

// Asks for advice with no budget, and compares it with textbook alpha-beta, ties included.
pub fn expect_textbook_advice(
  both: Mirrored,
  choice_count: Size,
  max_turns: Int = Int.max_value(),
) {
  Mirrored { draft, plain } = both
  advice = draft.advise(Int.max_value(), choice_count, max_turns) else return
  expect advice.turns_searched == expected_depth(plain, max_turns)
  expect_honest_lines(plain, advice)
  expect advice.choices.map(
    choice => (choice.character, choice.forfeit_lead, choice.score.points())
  ) == textbook.ranking(plain, advice.turns_searched, choice_count)
  expect_best_replies(plain, advice)
}
