// Random games for the tests.
import pickban { Comfort, Member, Pair, Setup, Team, Turn }
import random
import ./helpers { give_pool }
import ./model { Model }

// The turns come in any order. Some games have scarce roles, some have many ties, and some have
// values up to the limit.
pub fn random_setup(edit rng: random.Rng, characters: Size, turn_count: Size) -> Setup {
  var role_names = [0, 1, 2, 3, 4, 5, 6, 7]
  rng.shuffle(edit role_names)
  in_play = role_names[..2 + rng.below(7)]
  roles =
    List.filled_by(characters, _ => rng.sample(in_play, [0, 1, 1, 1, 1, 1, 2, 2][rng.below(8)]))
  role_count = Set.of(roles.flatten()).size

  var turns = List<Turn>()
  for _ in 0..turn_count {
    team = Team.all[rng.below(2)]
    has_room = turns.count(turn => turn == :pick(team)) < role_count
    turns.push(if has_room and rng.chance(0.65) { :pick(team) } else { :ban(team) })
  }

  spread = [1, 20, 250_000][rng.below(3)]
  partnerships = random_pairs(edit rng, characters, spread)
  Setup { turns, roles, partnerships, matchups: random_pairs(edit rng, characters, spread) }
}

// Two roles, and a turn for every character, so that bans can leave a team with nothing to choose.
pub fn cramped_setup(edit rng: random.Rng) -> Setup {
  var turns: List<Turn> = [:pick(:blue), :pick(:blue), :pick(:red), :pick(:red)]
  rng.shuffle(edit turns)
  turns.truncate(2 + rng.below(3))
  while turns.size < 6 { turns.insert(rng.below(3), :ban(Team.all[rng.below(2)])) }

  roles: List<List<Int>> = [[0], [0], [0], [rng.below(2)], [rng.below(2)], [1]]
  partnerships = random_pairs(edit rng, 6, 20)
  Setup { turns, roles, partnerships, matchups: random_pairs(edit rng, 6, 20) }
}

pub fn setup_with_turns(edit rng: random.Rng, characters: Size, letters: Str) -> Setup {
  Setup { ..tournament_setup(edit rng, characters, 0), turns: turns_of(letters) }
}

pub fn turns_of(letters: Str) -> List<Turn> { letters.bytes.map(turn_for) }

// A letter is a team's initial, and a capital one is a pick.
fn turn_for(letter: u8) -> Turn {
  team: Team = if letter is 'b' | 'B' { :blue } else { :red }
  if letter is 'B' | 'R' { :pick(team) } else { :ban(team) }
}

// Every character is picked or banned, so a captain can be forced to ban one that it needs.
pub fn crowded_setup(edit rng: random.Rng) -> Setup {
  characters = 5 + rng.below(4)
  var setup = tournament_setup(edit rng, characters, 0)
  setup.turns = [:pick(:blue), :pick(:blue), :pick(:red), :pick(:red)]
  rng.shuffle(edit setup.turns)
  setup.turns.truncate(2 + rng.below(3))
  while setup.turns.size < characters {
    setup.turns.insert(rng.below(setup.turns.size), :ban(Team.all[rng.below(2)]))
  }

  setup
}

// After up to two picks come a round of bans and a few more turns. It also returns how many turns
// there are from the start of that round.
pub fn round_setup(edit rng: random.Rng) -> (Setup, Int) {
  characters = 10 + rng.below(4)
  var setup = tournament_setup(edit rng, characters, 0)
  for side in 0..rng.below(3) { setup.turns.push(:pick(Team.all[side])) }
  lead_in = setup.turns.size
  ban_count = 1 + rng.below(4)
  for _ in 0..ban_count { setup.turns.push(:ban(Team.all[rng.below(2)])) }

  var later: List<Turn> = [:pick(:blue), :pick(:blue), :pick(:red), :pick(:red)]
  rng.shuffle(edit later)
  later.truncate(6 - ban_count - rng.below(2))
  if rng.chance(0.3) {
    later.insert(1 + rng.below(later.size), :ban(Team.all[rng.below(2)]))
  }

  setup.turns.append(later)
  turns_left = setup.turns.size - lead_in
  (setup, turns_left)
}

// The three characters with the highest numbers beat all the others. Only they have any values.
pub fn top_heavy_setup(edit rng: random.Rng, characters: Size, turns: [Turn]) -> Setup {
  var setup = Setup { turns: copy turns, roles: List.filled_by(characters, c => [c % 3]) }
  for first in characters - 3..characters {
    for second in 0..first {
      setup.partnerships.push(Pair { first, second, value: rng.below(20) })
      setup.matchups.push(Pair { first, second, value: 100 + rng.below(20) })
    }
  }

  setup
}

// A tournament draft in which most pairs have no value, so that many choices tie.
pub fn sparse_setup(edit rng: random.Rng, characters: Size) -> Setup {
  share = [0.02, 0.2][rng.below(2)]
  Setup {
    turns: turns_of("brbrBRRBBrbRRBBR"),
    roles: List.filled_by(characters, c => if rng.chance(0.25) {
      [c % 5, rng.below(5)]
    } else {
      [c % 5]
    }),
    partnerships: random_pairs(edit rng, characters, 9).filter(_ => rng.chance(share)),
    matchups: random_pairs(edit rng, characters, 9).filter(_ => rng.chance(share)),
  }
}

fn random_pairs(edit rng: random.Rng, characters: Size, spread: Int) -> List<Pair> {
  var pairs = List<Pair>()
  for first in 0..characters {
    for second in 0..first {
      pairs.push(Pair { first, second, value: rng.below(2 * spread + 1) - spread })
    }
  }

  pairs
}

// Bans and picks come in rounds, as in a tournament, though not always in a tournament's order.
// Some characters are stronger than others.
pub fn tournament_setup(edit rng: random.Rng, characters: Size, turn_count: Size) -> Setup {
  role_count = 3 + rng.below(3)
  roles: List<List<Int>> = List.filled_by(characters, character => {
    if rng.chance(0.25) {
      [character % role_count, rng.below(role_count)]
    } else {
      [character % role_count]
    }
  })

  var turns = List<Turn>(), is_picking = rng.chance(0.5), side = rng.below(2)
  while turns.size < turn_count {
    team = Team.all[side]
    has_room = turns.count(turn => turn == :pick(team)) < role_count
    turns.push(
      if has_room and (is_picking or turns.size + 2 >= turn_count) {
        :pick(team)
      } else {
        :ban(team)
      }
    )
    if rng.chance(0.3) { is_picking = not is_picking }
    if rng.chance(0.7) { side = 1 - side }
  }

  spread = [2, 300, 100_000][rng.below(3)]
  strengths = List.filled_by(characters, _ => rng.below(spread))
  var matchups = random_pairs(edit rng, characters, spread)
  for edit pair in matchups { pair.value += strengths[pair.first] - strengths[pair.second] }
  Setup { turns, roles, partnerships: random_pairs(edit rng, characters, spread), matchups }
}

// The same game as two real teams would meet it, later in a series. Each of those additions may be
// left out. A pick that no longer fits becomes a ban, so that the setup is still valid.
pub fn for_real_teams(edit rng: random.Rng, take plain: Setup) -> Setup {
  var setup = plain
  characters = setup.roles.size
  if rng.chance(0.6) {
    for _ in 0..rng.below(min(characters - setup.turns.size, characters / 3) + 1) {
      setup.used_up.push(rng.below(characters))
    }
  }

  if rng.chance(0.75) { setup.blue_pool = random_pool(edit rng, setup) }
  if rng.chance(0.75) { setup.red_pool = random_pool(edit rng, setup) }
  if rng.chance(0.75) { setup.blue_comfort = random_comfort(edit rng, setup) }
  if rng.chance(0.75) { setup.red_comfort = random_comfort(edit rng, setup) }
  for team in Team.all {
    var room = Model { setup }.roles_covered(team)
    for edit turn in setup.turns {
      if turn != :pick(team) { continue }
      if room > 0 { room -= 1 } else { turn = :ban(team) }
    }
  }

  setup
}

// Is like `round_setup`, but a team has hardly more characters than picks.
pub fn thin_pool_setup(edit rng: random.Rng) -> (Setup, Int) {
  (shared_game, turns_left) = round_setup(edit rng)
  var setup = for_real_teams(edit rng, shared_game)
  usable = List.filled_by(setup.roles.size, c => c).filter(c => not setup.used_up.has(c))
  team = Team.all[rng.below(2)]
  picks = max(setup.turns.count(turn => turn == :pick(team)), 1)
  var pool = List<Member>()
  for index, character in rng.sample(usable, min(picks + rng.below(3), usable.size)) {
    pool.push(Member { character, roles: [index % picks] })
  }

  give_pool(edit setup, team, pool)
  (setup, turns_left)
}

// Each player has only a few characters, some of which the other team plays too. A team with no
// pool has a few more. The turns go on for longer than a search of this game will look.
pub fn few_each_setup(edit rng: random.Rng) -> Setup {
  role_count = 3 + rng.below(2)
  var setup = tournament_setup(edit rng, 14 + rng.below(5), 0)
  characters = List.filled_by(setup.roles.size, c => c)
  setup.roles = characters.map(c => if rng.chance(0.2) {
    [c % role_count, rng.below(role_count)]
  } else {
    [c % role_count]
  })

  for team in Team.all {
    setup.turns.grow_by(role_count - Int(rng.chance(0.2)), :pick(team))
    if rng.chance(0.2) { continue }

    var pool = List<Member>()
    for role in 0..role_count {
      fitting = if rng.chance(0.2) {
        copy characters
      } else {
        characters.filter(c => setup.roles[c].has(role))
      }

      for character in rng.sample(fitting, min(1 + rng.below(4), fitting.size)) {
        pool.push(Member { character, roles: [role] })
      }
    }

    give_pool(edit setup, team, pool)
  }

  rng.shuffle(edit setup.turns)
  for _ in 0..2 {
    at = rng.below(5)
    for _ in 0..rng.below(4) { setup.turns.insert(at, :ban(Team.all[rng.below(2)])) }
  }

  setup
}

// A pool for a team to change to in mid-draft. It may be none, a fresh one, or its old one with
// some characters dropped or added. That keeps those that are gone, so that it often fits the
// moves, and often leaves nobody for the next pick.
pub fn next_pool(edit rng: random.Rng, plain: Model, team: Team) -> List<Member>? {
  if rng.chance(0.1) { return none }
  fresh = random_pool(edit rng, plain.setup)
  if rng.chance(0.2) { return fresh }

  share = [0.0, 0.5, 1.0][rng.below(3)]
  var pool = rng.sample(fresh, min(rng.below(3), fresh.size))
  for character in 0..plain.setup.roles.size {
    if plain.is_gone(character) or rng.chance(share) {
      pool.push(Member { character, roles: plain.roles(team, character) })
    }
  }

  pool
}

// Most entries have their shared roles. Others have another character's, and some come twice.
fn random_pool(edit rng: random.Rng, setup: Setup) -> List<Member> {
  share = [0.3, 0.6, 0.9][rng.below(3)]
  var pool = List<Member>()
  for character, roles in setup.roles {
    if not rng.chance(share) { continue }
    if rng.chance(0.8) { pool.push(Member { character, roles }) }
    if rng.chance(0.3) {
      pool.push(Member { character, roles: setup.roles[rng.below(setup.roles.size)] })
    }
  }

  rng.shuffle(edit pool)
  pool
}

// It may be as large as the game's other values, or tiny, or up to the limit.
fn random_comfort(edit rng: random.Rng, setup: Setup) -> List<Comfort> {
  usual = setup.partnerships.map(pair => pair.value.abs()).max() else 0
  spread = [usual, usual, usual, 1, 15_000, 250_000][rng.below(6)]
  var listed = List<Comfort>()
  for character in 0..setup.roles.size {
    value = rng.below(2 * spread + 1) - spread
    listed.grow_by(rng.below(3), Comfort { character, value })
  }

  listed
}
