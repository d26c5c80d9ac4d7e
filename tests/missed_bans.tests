// Examples of drafts in which a captain lets a ban lapse.
import pickban { Comfort, Draft, Score, Setup }
import ./games
import ./helpers { advice_for, draft_after, forfeits_in, in_role, scores_in }

fn ban_first() -> Draft {
  Draft.new(Setup {
    turns: [:ban(:red), :pick(:blue), :pick(:red)],
    roles: [[0], [0], [0], [1], [1], [1]],
    blue_comfort: [Comfort { character: 0, value: 9 }],
    red_comfort: [Comfort { character: 0, value: 7 }, Comfort { character: 1, value: 4 }],
  })
}

test "a missed ban uses its turn, removes nobody and isn't a forfeit" {
  var draft = ban_first()
  draft.miss_ban(:ban(:red))
  expect draft.next_turn() == :pick(:blue) and draft.legal_choices() == [0, 1, 2, 3, 4, 5]
  choices = advice_for(draft, 1000, 6).choices
  expect choices[0].character == 0
  expect choices.map(choice => choice.score) == [Score.exact(5)] + List.filled(5, Score.exact(-7))
  expect choices.all(choice => choice.forfeits == 0 and choice.forfeit_lead == 0)
}

test "a missed ban is refused with the first reason that applies" {
  var draft = ban_first()
  expect draft.miss_ban(each(:ban(:blue), :pick(:red))) fails :out_of_turn
  draft.miss_ban(:ban(:red))
  expect draft.miss_ban(:pick(:blue)) fails :not_a_ban
  draft.play(:pick(:blue), 0)
  draft.play(:pick(:red), 1)
  expect draft.miss_ban(each(:ban(:red), :pick(:red))) fails :draft_over
}

test "a missed ban outlasts a change of pool, and is taken back like any move" {
  var draft = ban_first()
  draft.miss_ban(:ban(:red))
  draft.play(:pick(:blue), 0)
  draft.play(:pick(:red), 1)
  draft.set_pool(:red, in_role(0, [1, 2]))
  expect draft.undo() == :character(1)
  expect draft.undo() == :character(0)
  expect draft.undo() == :missed_ban
  expect draft.undo() is none
  expect draft.next_turn() == :ban(:red) and draft.legal_choices() == [0, 1, 2, 3, 4, 5]
}

test "a forfeit that a missed ban has followed can't be filled until that's taken back" {
  var draft = Draft.new(Setup {
    turns: [:ban(:blue), :pick(:red), :ban(:red)],
    roles: [[0], [0], [0]],
    red_pool: in_role(0, [2]),
  })

  draft.play(:ban(:blue), 2)
  draft.miss_ban(:ban(:red))
  expect draft.set_pool(:red, in_role(0, [1, 2])) fails :forfeit_filled(1)
  expect draft.undo() == :missed_ban
  draft.set_pool(:red, in_role(0, [1, 2]))
  expect draft.next_turn() == :pick(:red)
}

test "a missed ban can end the draft" {
  setup = Setup {
    turns: games.turns_of("BRb"),
    roles: [[0], [0], [0], [1], [1], [1]],
    blue_comfort: [Comfort { character: 0, value: 9 }],
  }

  var draft = draft_after(setup, [0, 1])
  draft.miss_ban(:ban(:blue))
  expect draft.next_turn() is none and draft.advise(1000) is none and draft.lead(:blue) == 9
  expect draft.undo() == :missed_ban
  advice = advice_for(draft, 0)
  expect scores_in(advice) == [2, 3, 4, 5].map(character => (character, Score.exact(9)))
  expect advice.choices.all(choice => choice.replies.is_empty())
}

test "a forfeit that follows a missed ban is taken back with it" {
  setup = Setup {
    turns: games.turns_of("brRB"),
    roles: [[0], [0], [0], [1], [1], [1]],
    red_pool: in_role(0, [2]),
  }

  var draft = draft_after(setup, [2])
  draft.miss_ban(:ban(:red))
  expect draft.next_turn() == :pick(:blue)
  advice = advice_for(draft)
  expect scores_in(advice) == [0, 1, 3, 4, 5].map(character => (character, Score.exact(0)))
  expect forfeits_in(advice) == [0, 1, 3, 4, 5].map(character => (character, 0, 1))
  expect draft.undo() == :missed_ban
  expect draft.next_turn() == :ban(:red)
}
