// Drafts in which a team is sure to end short of players, or soon could be.
import pickban { Comfort, Draft, Member, Pair, Score, Setup, Team, Turn }
import random
import ./games
import ./helpers { advice_for, draft_after, forfeits_in, give_pool, in_role, scores_in }

fn tournament() -> Setup {
  Setup { turns: games.turns_of("brbrbrBRRBBRrbrbRBBR"), roles: List.filled_by(170, c => [c % 5]) }
}

// The pool has those below `end` of roles 0 to 3, but only 4 and 9 of role 4.
fn thin_tournament(team: Team, end: Size) -> Setup {
  var setup = tournament()
  pool = List
    .filled_by(end, character => Member { character, roles: [character % 5] })
    .filter(member => member.roles != [4] or member.character <= 9)
  give_pool(edit setup, team, pool)
  setup
}

// Blue has only 4 and 9 for role 4, and they're red's favorites.
fn two_for_a_role(later_moves: [Int]) -> Draft {
  red_comfort = [4, 9].map(character => Comfort { character, value: 100 })
  draft_after(Setup { ..thin_tournament(:blue, 170), red_comfort }, [0, 1, 2, 3] + later_moves)
}

test "a ban that would cost the team its own player comes last" {
  advice = advice_for(two_for_a_role([]), choice_count: 166, max_turns: 3)
  ranked = forfeits_in(advice)
  expect ranked.size == 166 and ranked[164..].sorted() == [(4, 1, -1), (9, 1, -1)]
  expect ranked[..164].all(choice => choice is (_, 0, 0))
  expect advice.choices.all(choice => choice.score == :estimate(0))
}

test "a deep search doesn't advise that ban either" {
  set_time_limit(120s)
  ranked = forfeits_in(advice_for(two_for_a_role([]), 10_000_000))
  expect ranked.size == 5 and ranked.all(choice => choice.0 != 4 and choice.0 != 9)
}

test "a ban that empties a role counts at once, and in all later advice" {
  set_time_limit(120s)
  expect forfeits_in(advice_for(two_for_a_role([4]), 0))[0] == (9, 0, 1)
  ranked = forfeits_in(advice_for(two_for_a_role([4, 9]), each(0, 10_000_000)))
  expect ranked.size == 5 and ranked.all(choice => choice is (_, 1, -1))
}

test "a team is short if it can't fill its roles together, even with somebody for each" {
  setup = Setup { turns: games.turns_of("rBBB"), roles: [[0], [1, 2], [2], [0]] }
  expect forfeits_in(advice_for(Draft.new(setup), 0))
    == [(1, 0, 1), (2, 0, 1), (0, 0, 0), (3, 0, 0)]
  expect forfeits_in(advice_for(draft_after(setup, [2]), 1000, max_turns: each(1, 2, 3))).sorted()
    == [(0, 1, -1), (1, 1, -1), (3, 1, -1)]
}

test "a forfeit that isn't yet certain isn't counted" {
  draft = Draft.new(Setup {
    turns: games.turns_of("BRRB"),
    roles: [[0], [0], [0], [1]],
    blue_comfort: [Comfort { character: 0, value: 50 }],
  })

  glance = advice_for(draft, 0, 2)
  expect forfeits_in(glance) == [(3, 0, 1), (0, 0, 0)]
  expect glance.choices.map(choice => choice.score) == [Score.estimate(0), :estimate(50)]
  full = advice_for(draft, 1000, 2)
  expect forfeits_in(full)[1] == (0, 1, -1) and full.choices[1].score == :exact(50)
}

// Red is sure to forfeit, and can ban whichever of blue's two characters it doesn't pick first.
test "a ban counts even if only a forfeited pick follows it in the search" {
  setup = Setup {
    turns: games.turns_of("bBrRB"),
    roles: [[0], [1], [], [], []],
    red_pool: [Member { character: 2, roles: [0] }],
  }

  expect forfeits_in(advice_for(draft_after(setup, [2]), 1000, max_turns: 3))
    == [(0, 1, 0), (1, 1, 0)]
}

test "a team that bans have left without two roles forfeits two picks" {
  setup = Setup {
    turns: games.turns_of("rrBRBRB"),
    roles: [[0], [0], [0], [0], [1], [2], [2]],
    blue_pool: in_role(0, [0, 1]) + in_role(1, [4]) + in_role(2, [5]),
    blue_comfort: [Comfort { character: 1, value: 7 }],
  }

  draft = draft_after(setup, [4, 5])
  (glance, full) = (advice_for(draft, 0), advice_for(draft))
  expect scores_in(glance) == [(1, :estimate(7)), (0, :estimate(0))]
  expect scores_in(full) == [(1, :exact(7)), (0, :exact(0))]
  expect forfeits_in(glance) == forfeits_in(full) == [(1, 2, -2), (0, 2, -2)]
  expect full.choices.all(choice => choice.replies.map(move => move.turn) == games.turns_of("RR"))
}

// Gives each pair of the 170 characters a partnership and a matchup.
fn with_values(take plain: Setup) -> Setup {
  var setup = plain
  for a in 0..170 {
    for b in 0..a {
      setup.partnerships.push(Pair { first: a, second: b, value: (31 * a * b + a + b) % 201 - 100 })
      setup.matchups.push(Pair { first: a, second: b, value: (17 * a * b + a) % 199 - 99 })
    }
  }

  setup
}

test "a team takes the last character of a role that both need, whatever the points" {
  members = List.filled_by(20, character => Member { character, roles: [character % 5] })
  setup = Setup { ..tournament(), blue_pool: members[..15], red_pool: members[5..] }
  (max_turns, estimates) = each(
    (3, [(10, -178), (7, -59), (6, -64), (11, -102), (4, -108)]),
    (6, [(10, -151), (11, 35), (7, 0), (8, 0), (4, -3)]),
  )
  advice = advice_for(draft_after(with_values(setup), [5, 0, 15, 1, 16, 2]), max_turns: max_turns)
  expect scores_in(advice)
    == estimates.map(((character, points)) => (character, Score.estimate(points)))
  expect forfeits_in(advice)[0] == (10, 0, 1)
  expect forfeits_in(advice)[1..].all(choice => choice is (_, 1, -1))
}

fn choices_after_emptied_role(team: Team, moves: [Int], max_drafts: Int) -> List<(Int, Score)> {
  advice = advice_for(draft_after(with_values(thin_tournament(team, 50)), moves), max_drafts)
  expect advice.choices.all(choice => choice.forfeit_lead == 1 and choice.forfeits == 0)
  scores_in(advice)
}

// With the forfeited turn left out of the setup, these take 4.2 and 15.3 million drafts.
test "a draft is soon exact once bans have emptied one of blue's roles" {
  set_time_limit(120s)
  expect choices_after_emptied_role(:blue, [0, 4, 1, 9, 2, 3, 5], 5_000_000) == [
    (74, :exact(778)),
    (23, :exact(778)),
    (92, :exact(728)),
    (111, :exact(713)),
    (18, :exact(705)),
  ]
}

test "a draft is soon exact once bans have emptied one of red's roles" {
  set_time_limit(120s)
  expect choices_after_emptied_role(:red, [4, 0, 9, 1, 2, 3], 18_000_000) == [
    (121, :exact(547)),
    (48, :exact(541)),
    (82, :exact(539)),
    (110, :exact(538)),
    (45, :exact(520)),
  ]
}

// Blue can ban all that red plays. Trying every way to make the other bans takes millions of
// drafts.
test "a pool that can be banned out doesn't make a round of bans slow" {
  var rng = random.new(1)
  var setup = games.setup_with_turns(edit rng, 100, "rbrbRBB")
  setup.red_pool = in_role(0, [0, 1])
  advice = advice_for(Draft.new(setup), 20_000)
  expect advice.turns_searched == 7 and advice.choices[0].forfeit_lead == -1
}

// Only characters 0 and 1 have the role that red still needs.
test "a role that can be banned out doesn't make a round of bans slow, in a game without pools" {
  var rng = random.new(1)
  var setup = games.setup_with_turns(edit rng, 100, "RrbrbRB")
  setup.roles = List.filled_by(100, character => [Int(character < 2)])
  var draft = Draft.new(setup)
  draft.play(:pick(:red), 2)
  advice = advice_for(draft, 20_000)
  expect advice.turns_searched == 6 and advice.choices[0].forfeit_lead == -1
}

// Returns a game whose first bans take a team's only characters for up to two roles, those bans,
// and the game's turns without the picks that will be forfeited.
fn emptied_roles(edit rng: random.Rng) -> (Setup, List<Int>, List<Turn>) {
  var setup = games.setup_with_turns(edit rng, 32, "BBBBRRRR")
  setup.roles = List.filled_by(32, c => [c % 4])
  rng.shuffle(edit setup.turns)
  for _ in 0..rng.below(4) {
    setup.turns.insert(rng.below(8), :ban(Team.all[rng.below(2)]))
  }

  var played = copy setup.turns
  short = rng.below(2)
  for side, team in Team.all {
    lost = if side == short { 1 + rng.below(2) } else { rng.below(2) }
    pool = List
      .filled_by(32, character => Member { character, roles: [character % 4] })
      .filter(member => member.character < 4 or member.character % 4 >= lost)
    give_pool(edit setup, team, pool)
    for _ in 0..lost {
      _ = played.remove(played.find_last_where(turn => turn == :pick(team)) else panic("no pick"))
    }
  }

  bans = games.turns_of("br")
  (Setup { ..setup, turns: bans + setup.turns }, [0, 1], bans + played)
}

test "certain forfeits take little more searching than if their turns were left out" (seed: Int) {
  var rng = random.new(seed)
  (setup, bans, played) = emptied_roles(edit rng)
  plain = advice_for(draft_after(Setup { ..setup, turns: played }, bans), choice_count: 1)
  advice = advice_for(draft_after(setup, bans), 3 * plain.drafts_examined + 2000, 1)
  expect advice.choices[0].score == plain.choices[0].score
}
