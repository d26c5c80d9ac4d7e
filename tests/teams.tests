// Examples of drafts for real teams: their pools, and what a series has used up.
import pickban { ChoiceCount, Draft, Member, Score, Setup, Turn }

fn member(character: Int, take roles: List<Int>) -> Member { Member { character, roles } }

fn ranked(draft: Draft, choice_count: ChoiceCount = 5) -> List<(Int, Score)> {
  advice = draft.advise(Int.max_value(), choice_count) else panic("no advice")
  advice.choices.map(choice => (choice.character, choice.score))
}

// Only blue picks.
fn five_characters(picks: Size, take blue_pool: List<Member>) -> Setup {
  Setup {
    turns: List.filled(picks, Turn.pick(:blue)),
    roles: [[0], [1], [2], [0, 1], [2]],
    blue_pool,
  }
}

test "a team picks only from its pool, and by those roles alone" {
  setup = five_characters(2, [member(0, [0]), member(3, [0]), member(2, [1])])
  var draft = Draft.new(setup)
  draft.play(:pick(:blue), 0)
  expect draft.legal_choices() == [2]
  expect draft.play(:pick(:blue), 3) fails :no_open_role
  expect draft.play(:pick(:blue), 1) fails :not_in_pool
  expect Draft.new(Setup { ..setup, used_up: [2] }) fails :more_picks_than_roles(:blue)
  expect Draft.new(five_characters(2, [])) fails :more_picks_than_roles(:blue)
}

test "a character that's outside the pool is refused for that only if it isn't gone" {
  var draft = Draft.new(Setup {
    turns: [:ban(:blue), :pick(:red), :pick(:blue)],
    roles: [[0], [0], [0], [0], [0], [0], []],
    blue_pool: [member(3, []), member(4, [0]), member(5, [0])],
    used_up: [2, 5],
  })

  draft.play(:ban(:blue), 0)
  expect draft.play(:pick(:red), 6) fails :no_open_role  // Red has no pool to be outside of.
  draft.play(:pick(:red), 1)
  expect draft.play(:pick(:blue), 0) fails :banned
  expect draft.play(:pick(:blue), 1) fails :picked
  expect draft.play(:pick(:blue), each(2, 5)) fails :used_up
  expect draft.play(:pick(:blue), each(3, 6)) fails :not_in_pool
  expect draft.legal_choices() == [4]
}

test "of two bans that tie, one that the other team plays comes first" {
  draft = Draft.new(Setup {
    turns: [:ban(:blue), :pick(:red)],
    roles: [[0], [0], [0], [0]],
    red_pool: [member(2, [0]), member(3, [0])],
  })

  expect ranked(draft, 4) == [2, 3, 0, 1].map(character => (character, Score.exact(0)))
  expect draft.advise(each(0, 1000), 2)?.choices.map(choice => choice.character) == [2, 3]
}

test "a ban of a character with no roles comes last in a tie, even without pools" {
  draft = Draft.new(Setup { turns: [:ban(:blue), :pick(:red)], roles: [[], [0], [0]] })
  expect ranked(draft).map(choice => choice.0) == [1, 2, 0]
}
