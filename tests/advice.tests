// Small examples of advice, and of its limits.
import pickban { ChoiceCount, Draft, Move, Pair, Score, Setup, Turn }
import random
import ./games
import ./helpers { advice_for }

// Character 0 beats 1 and 2, but loses badly to 3.
fn duel(take turns: List<Turn>) -> Draft {
  matchups = [(0, 1, 4), (0, 2, 6), (3, 0, 9), (1, 2, 2), (1, 3, 1), (2, 3, 5)].map(
    ((first, second, value)) => Pair { first, second, value }
  )
  Draft.new(Setup { turns, roles: [[0], [0], [0], [0]], matchups })
}

test "a captain bans the counter to the pick that it wants" {
  advice = advice_for(duel([:ban(:blue), :pick(:blue), :pick(:red)]), 1000)
  best = advice.choices[0]
  expect advice.choices.size == 4 and best.character == 3 and best.score == :exact(4)
  expect best.replies
    == [Move { turn: :pick(:blue), character: 0 }, Move { turn: :pick(:red), character: 1 }]
}

test "a search with no time still gives legal choices, as estimates" {
  advice = duel([:pick(:blue), :pick(:red)]).advise_until(() => true)
  expect advice?.turns_searched == 1
  expect advice?.choices.map(choice => choice.score) == List.filled(4, Score.estimate(0))
}

test "a search counts no pick beyond its limit on turns, but always scores the next turn" {
  (max_turns, searched) = each((-1, 1), (1, 1), (2, 1), (3, 3), (4, 4), (9, 4))
  draft = duel([:ban(:blue), :ban(:red), :pick(:blue), :pick(:red)])
  expect draft.advise(1000, max_turns: max_turns)?.turns_searched == searched
}

test "with nothing else to go on, the strongest character is banned first" {
  advice = advice_for(duel([:ban(:blue), :pick(:red), :pick(:blue)]), 0)
  expect advice.choices[0].character == 3
}

test "a search ends as soon as it hears that time is up" {
  var rng = random.new(1), calls = 0
  draft = Draft.new(games.random_setup(edit rng, 100, 20))
  advice = draft.advise_until(() => {
    calls += 1
    calls == 3
  })

  expect calls == 3 and advice is some(given) and 2000 < given.drafts_examined < 2300
}

test "advice has five choices unless the caller asks for another number" {
  draft = Draft.new(Setup { turns: [:pick(:blue)], roles: List.filled(7, [0]) })
  expect draft.advise(0)?.choices.size == 5 and draft.advise_until(() => true)?.choices.size == 5
}

test "asking for more choices than there are gives all of them" {
  advice = duel([:ban(:blue), :pick(:red), :pick(:blue)]).advise(each(-1, 1000), Int.max_value())
  expect advice?.choices.size == 4
}

test "a caller can check a count of choices before asking" {
  expect ChoiceCount.of(each(0, -1)) is none and ChoiceCount.of(1) == 1
}

test "a finished draft gets no advice" { expect duel([]).advise(1000) is none }

test "a team takes the last healer, even if going without one would score more" {
  draft = Draft.new(Setup {
    turns: [:pick(:blue), :pick(:red), :pick(:blue)],
    roles: [[0], [0], [1]],
    matchups: [Pair { first: 0, second: 2, value: 250_000 }],
  })

  advice = advice_for(draft, 1000)
  expect advice.choices.map(choice => (choice.character, choice.forfeit_lead))
    == [(2, 0), (0, -1), (1, -1)]
}

// Characters 0 to 7 have the best possible value with each other and against the rest, who have the
// worst with each other.
test "the largest values and teams don't overflow" {
  largest = each(1000, 1001, 250_000)  // Narrow rows take values up to 1,000 in this game.
  var setup = Setup { turns: [], roles: [] }
  for first in 0..16 {
    setup.turns.push(:pick(if first < 8 { :blue } else { :red }))
    setup.roles.push([first % 8])
    for second in first + 1..16 {
      value = if first < 8 { largest } else { -largest }
      setup.partnerships.push(Pair { first, second, value })
      setup.matchups.push(Pair { first, second, value })
    }
  }

  var draft = Draft.new(setup)
  for character in 0..7 { draft.play(:pick(:blue), character) }
  advice = advice_for(draft)
  expect advice.choices[0].score == :exact((28 + 28 + 64) * largest)
}

test "bans after the last pick are played out to the end of the longest draft" {
  turns = [Turn.pick(:blue)] + List.filled(255, Turn.ban(:red))
  setup = Setup { turns, roles: List.filled(256, [0]) }
  advice = advice_for(Draft.new(setup), 0, 1)
  expect advice.choices[0].score == :exact(0) and advice.choices[0].replies.size == 255
}

test "the deepest search stops at its budget" {
  turns = List.filled(255, Turn.ban(:red)) + [Turn.pick(:blue)]
  advice = advice_for(Draft.new(Setup { turns, roles: List.filled(256, [0]) }), 5000)
  expect advice.drafts_examined == 5000 and advice.choices[0].score == :estimate(0)
}
