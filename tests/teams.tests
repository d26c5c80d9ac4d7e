// Examples of drafts for real teams: their pools, their comfort, and what a series has used up.
import pickban { Comfort, Draft, Member, Pair, Score, Setup, Turn }
import ./helpers { advice_for, scores_in }

fn member(character: Int, take roles: List<Int>) -> Member { Member { character, roles } }

fn comfort(values: [(Int, Int)]) -> List<Comfort> {
  values.map(((character, value)) => Comfort { character, value })
}

// Only blue picks.
fn five_characters(picks: Size, take blue_pool: List<Member>) -> Setup {
  Setup {
    turns: List.filled(picks, Turn.pick(:blue)),
    roles: [[0], [1], [2], [0, 1], [2]],
    blue_pool,
  }
}

test "a team picks only from its pool, and by those roles alone" {
  setup = five_characters(2, [member(0, [0]), member(3, [0]), member(2, [1])])
  var draft = Draft.new(setup)
  draft.play(:pick(:blue), 0)
  expect draft.legal_choices() == [2]
  expect draft.play(:pick(:blue), 3) fails :no_open_role
  expect draft.play(:pick(:blue), 1) fails :not_in_pool
  expect Draft.new(Setup { ..setup, used_up: [2] }) fails :more_picks_than_roles(:blue, [1, 2])
  expect Draft.new(five_characters(2, [])) fails :more_picks_than_roles(:blue, [0, 1, 2])
}

test "a lineup has the roles that each pick can still take" {
  pool: List<Member> = [
    member(0, [0]),
    member(0, [1]),
    member(1, [1, 2]),
    member(2, [2]),
    member(3, [0]),
  ]
  var draft = Draft.new(five_characters(3, pool))
  draft.play(:pick(:blue), 0)
  draft.play(:pick(:blue), 1)
  expect draft.lineup(:blue) == [member(0, [0, 1]), member(1, [1, 2])]
  draft.play(:pick(:blue), 3)
  expect draft.lineup(:blue) == [member(0, [1]), member(1, [2]), member(3, [0])]
  expect draft.undo() == :character(3)
  draft.play(:pick(:blue), 2)
  expect draft.lineup(:blue) == [member(0, [0]), member(1, [1]), member(2, [2])]
  expect draft.lineup(:red).is_empty()
}

test "a character that's outside the pool is refused for that only if it isn't gone" {
  var draft = Draft.new(Setup {
    turns: [:ban(:blue), :pick(:red), :pick(:blue)],
    roles: [[0], [0], [0], [0], [0], [0], []],
    blue_pool: [member(3, []), member(4, [0]), member(5, [0])],
    used_up: [2, 5],
  })

  draft.play(:ban(:blue), 0)
  expect draft.play(:pick(:red), 6) fails :no_open_role  // Red has no pool to be outside of.
  draft.play(:pick(:red), 1)
  expect draft.play(:pick(:blue), 0) fails :banned
  expect draft.play(:pick(:blue), 1) fails :picked
  expect draft.play(:pick(:blue), each(2, 5)) fails :used_up
  expect draft.play(:pick(:blue), each(3, 6)) fails :not_in_pool
  expect draft.legal_choices() == [4]
}

test "of two bans that tie, one that the other team plays comes first" {
  draft = Draft.new(Setup {
    turns: [:ban(:blue), :pick(:red)],
    roles: [[0], [0], [0], [0]],
    red_pool: [member(2, [0]), member(3, [0])],
  })

  expect scores_in(advice_for(draft, choice_count: 4))
    == [2, 3, 0, 1].map(character => (character, Score.exact(0)))
  expect draft.advise(each(0, 1000), 2)?.choices.map(choice => choice.character) == [2, 3]
}

test "a ban of a character with no roles comes last in a tie, even without pools" {
  draft = Draft.new(Setup { turns: [:ban(:blue), :pick(:red)], roles: [[], [0], [0]] })
  expect scores_in(advice_for(draft)).map(choice => choice.0) == [1, 2, 0]
}

// Red doesn't play 0. Before red's pick is in sight, banning 0 beats banning 1, which blue wants.
test "that rule for ties comes before what led in a shallower search" {
  draft = Draft.new(Setup {
    turns: [:ban(:blue), :pick(:blue), :pick(:red)],
    roles: [[0], [0], [0], [0]],
    matchups: [Pair { first: 3, second: 1, value: 5 }],
    blue_pool: [member(1, [0]), member(2, [0])],
    red_pool: [member(1, [0]), member(3, [0])],
    blue_comfort: comfort([(1, 5)]),
  })

  expect draft.advise(1000, 4, max_turns: 2)?.choices.map(choice => choice.character)
    == [3, 0, 2, 1]
  expect scores_in(advice_for(draft))[1..]
    == [1, 0, 2].map(character => (character, Score.exact(0)))
}

fn favorites() -> Setup {
  Setup {
    turns: [:ban(:blue), :pick(:blue), :pick(:red)],
    roles: [[0], [0], [0], [0]],
    blue_comfort: comfort([(0, 30), (1, 10)]),
    red_comfort: comfort([(2, 50), (3, 20)]),
  }
}

test "comfort counts in every score and in the lead" {
  var draft = Draft.new(favorites())

  // Banning 1 leads banning 0 in a shallower search, so it wins their tie.
  expect scores_in(advice_for(draft))
    == [(2, :exact(10)), (3, :exact(0)), (1, :exact(-20)), (0, :exact(-20))]
  expect draft.advise(1000)?.choices[0].replies.map(move => move.character) == [0, 3]
  draft.play(:ban(:blue), 2)
  draft.play(:pick(:blue), 0)
  expect draft.lead(:blue) == 30
  draft.play(:pick(:red), 3)
  expect draft.lead(:blue) == 10
  expect draft.undo() == :character(3) and draft.lead(:blue) == 30
}

test "a used-up favorite is neither suggested nor feared" {
  var draft = Draft.new(Setup { ..favorites(), used_up: [2, 2] })
  expect scores_in(advice_for(draft)) == [(3, :exact(30)), (1, :exact(10)), (0, :exact(0))]
  expect draft.play(:ban(:blue), 2) fails :used_up
  expect Draft.new(Setup { ..favorites(), used_up: [2, 2, 1] }) fails :more_turns_than_characters
}

test "one team may have a pool while the other has none" {
  var draft = Draft.new(Setup {
    turns: [:pick(:blue), :pick(:red), :pick(:red), :pick(:blue)],
    roles: [[0], [0], [0], [1], [1], [1]],
    partnerships: [Pair { first: 0, second: 3, value: 40 }, Pair { first: 1, second: 4, value: 5 }],
    blue_pool: [member(0, [0]), member(1, [0]), member(4, [1]), member(5, [1])],
    blue_comfort: comfort([(1, 8)]),
    red_comfort: comfort([(3, 6)]),
  })

  expect scores_in(advice_for(draft))
    == [(0, :exact(-6)), (1, :exact(-33)), (4, :exact(-33)), (5, :exact(-38))]
  glance = advice_for(draft, 1000, max_turns: 1)
  expect glance.choices[0].character == 1 and glance.choices[0].score == :estimate(8)
  expect draft.play(:pick(:blue), 3) fails :not_in_pool
  draft.play(:pick(:blue), 0)
  expect draft.play(:pick(:red), 3) succeeds
}

test "emptying the other team's pool beats any lead in points" {
  draft = Draft.new(Setup {
    turns: [:ban(:blue), :pick(:red), :pick(:blue)],
    roles: [[0], [0], [0], [0]],
    blue_pool: [member(0, [0]), member(1, [0])],
    red_pool: [member(2, [0])],
    blue_comfort: comfort([(0, 5), (1, 3)]),
    red_comfort: comfort([(2, -100)]),
  })

  expect scores_in(advice_for(draft))
    == [(2, :exact(5)), (1, :exact(105)), (3, :exact(105)), (0, :exact(103))]
  best = advice_for(draft, 1000).choices[0]
  expect best.forfeit_lead == 1 and best.forfeits == 0
}

// Blue plays 0 to 7 and red plays 8 to 15. Every value is as good for blue as it can be.
fn one_sided(pair_value: Int, comfort_value: Int) -> Setup {
  var setup = Setup {
    turns: List.filled_by(16, at => Turn.pick(if at % 2 == 0 { :blue } else { :red })),
    roles: List.filled_by(16, c => [c % 8]),
    blue_pool: List.filled_by(8, c => member(c, [c])),
    red_pool: List.filled_by(8, c => member(c + 8, [c])),
    blue_comfort: List.filled_by(8, c => Comfort { character: c, value: comfort_value }),
    red_comfort: List.filled_by(8, c => Comfort { character: c + 8, value: -comfort_value }),
  }

  for first in 0..16 {
    for second in first + 1..16 {
      pair = Pair { first, second, value: if first < 8 { pair_value } else { -pair_value } }
      if first < 8 <= second { setup.matchups.push(pair) } else { setup.partnerships.push(pair) }
    }
  }

  setup
}

test "the largest comfort doesn't overflow beside the largest values and teams" {
  advice = advice_for(Draft.new(one_sided(250_000, 250_000)), choice_count: 8)
  expect advice.choices.map(choice => choice.score) == List.filled(8, Score.exact(34_000_000))
  expect Draft.new(one_sided(250_000, 250_001)) fails :comfort_too_large(:blue, _)
}

// Narrow rows are just full with the first values, and wide rows with the last.
test "a character that's left over may gain the most from every pick, and from comfort" {
  (pair_value, comfort_value) = each((900, 1600), (900, 1601), (250_000, 250_000))
  var setup = one_sided(pair_value, comfort_value)
  setup.turns.push(:ban(:red))
  setup.roles.append([[0], [0]])
  setup.blue_comfort.push(Comfort { character: 17, value: comfort_value })
  for second in 0..16 {
    pair = Pair { first: 17, second, value: pair_value }
    if second < 8 { setup.partnerships.push(pair) } else { setup.matchups.push(pair) }
  }

  var draft = Draft.new(setup)
  for at in 0..16 {
    expect draft.advise(2000) is not none
    draft.play(setup.turns[at], at / 2 + 8 * (at % 2))
  }

  score = Score.exact(-120 * pair_value - 16 * comfort_value)
  expect scores_in(advice_for(draft)) == [(17, score), (16, score)]
}
