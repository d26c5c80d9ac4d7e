// The rules of a draft, in the caller's terms. Only claims use these, and they mustn't call any of
// the code that they judge. Of a Game, they read only the turns and the setup.
import ./game { Game }
import ./roster { Character }
import ./setup { Member, Setup }
import ./turns { Team }

// A role for each member of a team.
pub spec data Casting { roles: List<Int> }

pub spec fn listed_pool(setup: Setup, team: Team) -> List<Member>? {
  match team {
    :blue => setup.blue_pool
    :red => setup.red_pool
  }
}

pub spec fn setup_with_pool(setup: Setup, team: Team, pool: List<Member>?) -> Setup {
  match team {
    :blue => Setup { ..setup, blue_pool: pool }
    :red => Setup { ..setup, red_pool: pool }
  }
}

// A team with a pool goes by that alone, and one with none goes by the shared roles.
pub spec fn can_play(setup: Setup, team: Team, character: Character, role: Int) -> Bool {
  match listed_pool(setup, team) {
    some(pool) => any member in pool { member.character == character and member.roles.has(role) }
    none => character < setup.roles.size and setup.roles[character].has(role)
  }
}

// Each pick has a role that the team plays it in, and no two have the same one.
pub spec fn is_casting(setup: Setup, team: Team, picks: [Character], casting: Casting) -> Bool {
  casting.roles.size == picks.size
    and (every i, pick in picks { can_play(setup, team, pick, casting.roles[i]) })
    and every j in 0..picks.size {
      every i in 0..j { casting.roles[i] != casting.roles[j] }
    }
}

pub spec fn is_assignable(setup: Setup, team: Team, picks: [Character]) -> Bool {
  any casting: Casting { is_casting(setup, team, picks, casting) }
}

// Whether some way of giving the picks different roles gives the one at this index that role.
pub spec fn can_take(setup: Setup, team: Team, picks: [Character], index: Int, role: Int) -> Bool {
  0 <= index < picks.size and any casting: Casting {
    is_casting(setup, team, picks, casting) and casting.roles[index] == role
  }
}

// A draft is a list of steps, one for each turn. A step is none if the turn went by with no
// character, as a forfeited pick or a missed ban.
pub spec fn picks_in(game: Game, steps: [Character?], team: Team) -> [Character] {
  step = steps.last() else return []
  earlier = picks_in(game, steps[..steps.size - 1], team)
  if step is some(character) and game.turns.get(steps.size - 1) == :pick(team) {
    earlier + [character]
  } else {
    earlier
  }
}

// How many fewer characters a team has than it has had turns to pick.
pub spec fn players_short(game: Game, steps: [Character?], team: Team) -> Int {
  game.turns.first_items(steps.size).count(turn => turn == :pick(team))
    - picks_in(game, steps, team).size
}

// How many of its later picks a team would forfeit, even if it could have everyone who's available.
pub spec fn later_forfeits(game: Game, steps: [Character?], team: Team) -> Int {
  largest_team(game, steps, team) - filled_team(game, steps, team, 256).size
}

// Its picks, and then each available character below `end` that fits, while it has turns for them.
pub spec fn filled_team(game: Game, steps: [Character?], team: Team, end: Int) -> [Character] {
  if not (1 <= end <= 256) { return picks_in(game, steps, team) }
  so_far = filled_team(game, steps, team, end - 1)
  character = Character(end - 1)
  fits = so_far.size < largest_team(game, steps, team)
    and is_available(game, steps, character)
    and is_assignable(game.setup, team, so_far + [character])
  if fits { so_far + [character] } else { so_far }
}

// How many characters a team would have if it forfeited no more picks.
pub spec fn largest_team(game: Game, steps: [Character?], team: Team) -> Int {
  picks_in(game, steps, team).size
    + game.turns[min(steps.size, game.turns.size)..].count(turn => turn == :pick(team))
}

spec fn is_available(game: Game, steps: [Character?], character: Character) -> Bool {
  character < game.setup.roles.size
    and not game.setup.used_up.has(character)
    and not steps.has(character)
}

// Whether the character may be chosen in the turn after these steps.
pub spec fn is_legal(game: Game, steps: [Character?], character: Character) -> Bool {
  steps.size < game.turns.size
    and is_available(game, steps, character)
    and if game.turns[steps.size] is :pick(team) {
      is_assignable(game.setup, team, picks_in(game, steps, team) + [character])
    }
}

pub spec fn has_a_choice(game: Game, steps: [Character?]) -> Bool {
  any character in 0..256 { is_legal(game, steps, character) }
}

// Every step is a move but a forfeited pick, which no captain makes.
pub spec fn is_move(game: Game, steps: [Character?], at: Int) -> Bool {
  0 <= at < steps.size and (steps[at] is not none or game.turns.get(at) is some(:ban(_)))
}

pub spec fn can_go_by(game: Game, steps: [Character?]) -> Bool {
  game.turns.get(steps.size) is some(:ban(_)) or not has_a_choice(game, steps)
}

// Each step was legal when it was taken, and no pick went by that had a choice.
pub spec fn is_played_fairly(game: Game, steps: [Character?]) -> Bool {
  step = steps.last() else return true
  earlier = steps[..steps.size - 1]
  is_played_fairly(game, earlier) and match step {
    some(character) => is_legal(game, earlier, character)
    none => can_go_by(game, earlier)
  }
}

pub spec fn misses_no_ban(game: Game, steps: [Character?], from: Int) -> Bool {
  every at, step in steps {
    at < from or step is not none or game.turns.get(at) is some(:pick(_))
  }
}

// No character is picked twice, picked after a ban, or banned once it's gone.
pub spec fn has_no_repeats(steps: [Character?]) -> Bool {
  every j in 0..steps.size {
    every i in 0..j { steps[j] is none or steps[i] != steps[j] }
  }
}

pub spec fn has_none_used_up(game: Game, steps: [Character?]) -> Bool {
  every step in steps {
    if step is some(character) { not game.setup.used_up.has(character) }
  }
}

pub spec fn has_assignable_teams(game: Game, steps: [Character?]) -> Bool {
  every team: Team { is_assignable(game.setup, team, picks_in(game, steps, team)) }
}

// A team that has a pool picks nobody but those that it lists with some role.
pub spec fn keeps_to_pools(game: Game, steps: [Character?]) -> Bool {
  every team: Team {
    if listed_pool(game.setup, team) is some(pool) {
      every pick in picks_in(game, steps, team) {
        any member in pool { member.character == pick and member.roles.size > 0 }
      }
    }
  }
}
