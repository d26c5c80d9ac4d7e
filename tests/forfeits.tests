// Drafts in which a team is sure to end short of players, or soon could be.
import pickban { Draft, Member, Pair, Score, Setup, Team }
import ./games

// The pool has those below `end` of roles 0 to 3, but only 4 and 9 of role 4.
fn thin_tournament(team: Team, end: Size) -> Setup {
  var setup = Setup {
    turns: games.turns_of("brbrbrBRRBBRrbrbRBBR"),
    roles: List.filled_by(170, c => [c % 5]),
  }

  pool = List
    .filled_by(end, character => Member { character, roles: [character % 5] })
    .filter(member => member.roles != [4] or member.character <= 9)
  if team == :blue { setup.blue_pool = pool } else { setup.red_pool = pool }
  setup
}

fn draft_after(setup: Setup, moves: [Int]) -> Draft {
  var draft = Draft.new(setup)
  for character in moves {
    draft.play(draft.next_turn() else panic("the draft is over"), character)
  }

  draft
}

fn choices_after_emptied_role(team: Team, moves: [Int], max_drafts: Int) -> List<(Int, Score)> {
  var setup = thin_tournament(team, 50)
  for a in 0..170 {
    for b in 0..a {
      setup.partnerships.push(Pair { first: a, second: b, value: (31 * a * b + a + b) % 201 - 100 })
      setup.matchups.push(Pair { first: a, second: b, value: (17 * a * b + a) % 199 - 99 })
    }
  }

  choices = (draft_after(setup, moves).advise(max_drafts) else panic("no advice")).choices
  expect choices.all(choice => choice.forfeit_lead == 1 and choice.forfeits == 0)
  choices.map(choice => (choice.character, choice.score))
}

// With the forfeited turn left out of the setup, these take 4.2 and 15.3 million drafts.
test "a draft is soon exact once bans have emptied one of blue's roles" {
  set_time_limit(120s)
  expect choices_after_emptied_role(:blue, [0, 4, 1, 9, 2, 3, 5], 5_000_000) == [
    (74, :exact(778)),
    (23, :exact(778)),
    (92, :exact(728)),
    (111, :exact(713)),
    (18, :exact(705)),
  ]
}

test "a draft is soon exact once bans have emptied one of red's roles" {
  set_time_limit(120s)
  expect choices_after_emptied_role(:red, [4, 0, 9, 1, 2, 3], 18_000_000) == [
    (121, :exact(547)),
    (48, :exact(541)),
    (82, :exact(539)),
    (110, :exact(538)),
    (45, :exact(520)),
  ]
}
