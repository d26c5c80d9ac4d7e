// A setup that has been checked, as the tables that the board and the search read in its place.
must only panic explicitly

part proofs/game

import ./legality {
  Casting, can_play, can_take, is_assignable, is_casting, listed_pool, setup_with_pool,
}
import ./pool { Pool }
import ./roles { Assignments, Role, Roles, has_role, max_roles }
import ./roster { Character, Roster, max_characters }
import ./rows { NarrowRow, Row, WideRow }
import ./setup { Comfort, Member, Pair, Setup }
import ./setup_error { SetupError }
import ./turns { Team, Turn, picks_among }
import ./values { Values, are_within }

// A wide row has room for a character's values with everyone on two full teams, and for comfort.
pub const max_value = rows.max_points / (2 * max_roles + 1)

pub type Table = narrow(Values<NarrowRow>) | wide(Values<WideRow>)

// Whether it has a row for each character, and room to add one up for each pick.
spec fn Table.suits(self, characters: Int, picks: Int) -> Bool {
  match self {
    :narrow(table) => table.beside.size == characters and table.has_room_for(picks)
    :wide(table) => table.beside.size == characters and table.has_room_for(picks)
  }
}

pub type Game {
  pub readonly turns: List<Turn>,
  pub readonly everyone: Roster,

  // Everyone who isn't used up.
  pub readonly usable: Roster,
  pub readonly pools: [Pool; 2],

  // Whether the caller gave each team a pool. One that has none goes by the shared roles.
  has_pool: [Bool; 2],
  shared_roles: List<Roles>,
  pub readonly values: Table,

  // What the caller gave, with each team's latest pool. The claims are stated in this.
  pub readonly setup: ProofOnly<Setup>,
}
  claim @turns.size <= @usable.size() and @setup.roles.size <= max_characters
  claim @values.suits(@setup.roles.size, picks_among(@turns))
  claim every c in 0..256 { @everyone.has(c) == (c < @setup.roles.size) }
  claim every c in 0..256 {
    @usable.has(c) == (c < @setup.roles.size and not @setup.used_up.has(c))
  }
  claim are_shared_roles(@shared_roles, @setup)
  claim is_pool_of(@pools[0].roles, @setup, :blue) and is_pool_of(@pools[1].roles, @setup, :red)
  claim every c in @setup.roles.size..256 { @pools[0].roles[c] == 0 and @pools[1].roles[c] == 0 }

// Whether these are just the roles that the setup gives the team for each character.
pub spec fn is_pool_of(role_sets: [Roles; max_characters], setup: Setup, team: Team) -> Bool {
  every c in 0..256 {
    every role: Int {
      can_play(setup, team, c, role) == (0 <= role < 8 and has_role(role_sets[c], role))
    }
  }
}

spec fn are_shared_roles(role_sets: [Roles], setup: Setup) -> Bool {
  role_sets.size == setup.roles.size and every c, listed in setup.roles {
    every role: Int {
      listed.has(role) == (0 <= role < 8 and has_role(role_sets[c], role))
    }
  }
}

pub fn Game.new(setup: Setup) -> Game fails SetupError {
  claim if succeeds { result.turns == setup.turns and result.setup == setup }

  count = setup.roles.size
  if count > max_characters { fail :too_many_characters(count) }
  var everyone = Roster {}
  for character in 0..count { everyone = everyone.plus(character) }
  usable = everyone.difference(used_up_in(setup))
  if setup.turns.size > usable.list().size { fail :more_turns_than_characters }

  var shared_roles = List<Roles>()
  for listed in setup.roles { shared_roles.push(role_set(listed)) }

  pools = [
    pool_for(:blue, setup.blue_pool, shared_roles, proof_only(setup)),
    pool_for(:red, setup.red_pool, shared_roles, proof_only(setup)),
  ]

  check_role_count(setup.turns, :blue, pools, shared_roles, usable)
  check_role_count(setup.turns, :red, pools, shared_roles, usable)
  table = table_for(setup)

  Game {
    turns: setup.turns,
    everyone,
    usable,
    pools,
    has_pool: [setup.blue_pool is not none, setup.red_pool is not none],
    shared_roles,
    values: table,
    setup: proof_only(setup),
  }
}

// Returns the game as it would be if the setup had given the team this pool.
pub fn Game.with_pool(self, team: Team, listed: List<Member>?) -> Game fails SetupError {
  claim if succeeds { result.setup == setup_with_pool(@setup, team, listed) }
  claim if succeeds { result.turns == @turns and identical(result.values, @values) }

  spec setup = setup_with_pool(@setup, team, listed)
  var pools = @pools, has_pool = @has_pool
  pools[Int(team)] = pool_for(team, listed, @shared_roles, proof_only(setup))
  has_pool[Int(team)] = listed is not none
  check_role_count(@turns, team, pools, @shared_roles, @usable)
  Game { ..self, pools, has_pool, setup: proof_only(setup) }
}

pub inline fn Game.pool(self, team: Team) -> read Pool {
  claim identical(result, @pools[Int(team)])
  claim every open in 0..256 {
    every c in @setup.roles.size..256 { not result.fillers[open].has(c) }
  } by {
    cases team
  }

  @pools[Int(team)]
}

// A team with no pool has none to be outside of.
pub fn Game.is_outside_pool(self, team: Team, character: Character) -> Bool {
  @has_pool[Int(team)] and not @pool(team).members().has(character)
}

// Returns the roles that one of a team's picks can take, while the others all have different ones.
pub fn Game.roles_left(self, team: Team, picks: [Character], index: Size) -> List<Int> {
  proved require index < picks.size
  claim every role: Int {
    result.has(role) == can_take(@setup, team, picks, index, role)
  }

  others = picks[..index] + picks[index + 1..]
  var assignments = Assignments.new()
  for at, other in others {
    invariant assignments == @pool(team).assignments_of(others[..at])

    assignments = assignments.joined_by(@pool(team).roles[other])
  }

  proof open_roles_fit(self, team, picks, index)
  roles.list(@pool(team).roles[picks[index]] & assignments.open_roles())
}

// This is -1 where there is no ban to make.
type TurnsTaken = Int where -1 <= it <= max_characters

// Whether someone outside this roster is sure to be available once this many turns have been taken.
pub inline fn Game.can_ban_outside(self, needed: Roster, turns_taken: TurnsTaken) -> Bool {
  needed.count() < @usable.count() - turns_taken
}

// Returns what a character is worth to a team, beside these partners and against these opponents.
pub fn Game.gain(
  self,
  team: Team,
  character: Character,
  partners: Roster,
  opponents: Roster,
) -> Int {
  proved require character < @setup.roles.size
  claim never panics
  claim result.abs() <= values.max_gain

  match @values {
    :narrow(table) => table.gain(team, character, partners, opponents)
    :wide(table) => table.gain(team, character, partners, opponents)
  }
}

fn used_up_in(setup: Setup) -> Roster fails SetupError {
  proved require setup.roles.size <= max_characters
  claim if succeeds {
    every c in 0..256 { result.has(c) == setup.used_up.has(c) }
  }

  var used_up = Roster {}
  for character in setup.used_up {
    if not (0 <= character < setup.roles.size) { fail :unknown_used_up(character) }
    used_up = used_up.plus(character)
  }

  used_up
}

fn pool_for(
  team: Team,
  listed: List<Member>?,
  shared_roles: [Roles],
  setup: ProofOnly<Setup>,
) -> Pool fails SetupError {
  proved require setup.roles.size <= max_characters and are_shared_roles(shared_roles, setup)
  proved require listed == listed_pool(setup, team)
  claim if succeeds { is_pool_of(result.roles, setup, team) }
  claim if succeeds {
    every c in setup.roles.size..256 { result.roles[c] == 0 }
  }

  var role_sets = [Roles(0); max_characters]
  members = listed else {
    for character, own_roles in shared_roles { role_sets[character] = own_roles }
    return Pool.new(role_sets)
  }

  for at, member in members {
    invariant every c in 0..256 {
      every role in 0..8 {
        has_role(role_sets[c], role)
          == any i in 0..at { members[i].character == c and members[i].roles.has(role) }
      }
    }

    character = member.character
    if not (0 <= character < shared_roles.size) { fail :unknown_in_pool(team, character) }
    role_sets[character] |= role_set(member.roles)
  }

  Pool.new(role_sets)
}

// A team with more picks than roles would forfeit in every draft, so the turns or the roles must be
// wrong.
fn check_role_count(
  turns: [Turn],
  team: Team,
  pools: [Pool; 2],
  shared_roles: [Roles],
  usable: Roster,
) fails SetupError {
  claim if succeeds { turns.count(turn => turn == :pick(team)) <= max_roles }

  covered = pools[Int(team)].roles_among(usable)
  if turns.count(turn => turn == :pick(team)) <= covered.count_ones() { return }

  var given = pools[0].roles_among(roster.anyone) | pools[1].roles_among(roster.anyone)
  for own_roles in shared_roles { given |= own_roles }
  fail :more_picks_than_roles(team, roles.list(given & ~covered))
}

fn table_for(setup: Setup) -> Table fails SetupError {
  proved require setup.roles.size <= max_characters and picks_among(setup.turns) <= 2 * max_roles
  claim if succeeds { result.suits(setup.roles.size, picks_among(setup.turns)) }

  comfort = [comfort_of(setup, :blue), comfort_of(setup, :red)]
  largest_comfort = max(largest_in(comfort[0]), largest_in(comfort[1]))

  // A row adds at most one value for each pick to a comfort, or four for a character's promise.
  limit =
    (rows.max_narrow_points - largest_comfort) / max(setup.turns.count(turn => turn is :pick(_)), 4)
  fits_narrow_rows = setup.roles.size <= rows.narrow_size
    and limit >= 1
    and setup.partnerships.all(pair => -limit <= pair.value <= limit)
    and setup.matchups.all(pair => -limit <= pair.value <= limit)
  if fits_narrow_rows {
    :narrow(values_of<NarrowRow>(setup, comfort, proof_only(limit)))
  } else {
    :wide(values_of<WideRow>(setup, comfort, proof_only(max_value)))
  }
}

// Each character's comfort for one team.
type Comforts = [ComfortValue; max_characters]
type ComfortValue = Int where -max_value <= it <= max_value

fn comfort_of(setup: Setup, team: Team) -> Comforts fails SetupError {
  proved require setup.roles.size <= max_characters

  listed = if team is :blue { setup.blue_comfort } else { setup.red_comfort }
  var comforts: Comforts = [0; max_characters], given = Roster {}
  for entry in listed {
    Comfort { character, value } = entry
    if not (0 <= character < setup.roles.size) { fail :unknown_in_comfort(team, character) }
    if not (-max_value <= value <= max_value) { fail :comfort_too_large(team, character) }
    if given.has(character) and comforts[character] != value {
      fail :conflicting_comfort(team, character)
    }

    comforts[character] = value
    given = given.plus(character)
  }

  comforts
}

fn largest_in(comforts: Comforts) -> Int {
  claim 0 <= result <= max_value and every value in comforts { -result <= value <= result }

  var largest = 0
  for value in comforts { largest = max(largest, value.abs()) }
  largest
}

fn comfort_row<R: Row>(comforts: Comforts) -> R {
  proved require every value in comforts { -R.capacity() <= value <= R.capacity() }
  claim every c in 0..R.size() { result.at(c) == comforts[c] }

  var row = R.zeros()
  for character in 0..R.size() { row.set(character, comforts[character]) }
  row
}

// Whether each pair's value is within the limit, or else will be refused.
spec fn are_small(pairs: [Pair], limit: Int) -> Bool {
  limit == max_value or every pair in pairs { -limit <= pair.value <= limit }
}

fn values_of<R: Row>(setup: Setup, comfort: [Comforts; 2], limit: ProofOnly<Int>) -> Values<R>
    fails SetupError {
  spec spare = R.capacity() - picks_among(setup.turns) * limit

  proved require setup.roles.size <= R.size() and 1 <= limit and 4 * limit <= R.capacity()
  proved require are_small(setup.partnerships, limit) and are_small(setup.matchups, limit)
  proved require every comforts in comfort {
    every value in comforts { -spare <= value <= spare }
  }

  claim if succeeds {
    result.beside.size == setup.roles.size and result.has_room_for(picks_among(setup.turns))
  }

  beside = value_rows<R>(setup.partnerships, setup.roles.size, 1, limit)
  against = value_rows<R>(setup.matchups, setup.roles.size, -1, limit)
  Values.new(beside, against, [comfort_row<R>(comfort[0]), comfort_row<R>(comfort[1])], limit)
}

fn role_set(listed: [Int]) -> Roles fails SetupError {
  claim if succeeds {
    every role in listed { 0 <= role < 8 }
  }

  claim if succeeds {
    every role in 0..8 { has_role(result, role) == listed.has(role) }
  }

  var set: Roles = 0
  for number in listed {
    role = Role.of(number) else fail :unknown_role(number)

    set |= u8(1) << role
  }

  set
}

// Returns rows in which [c][d] is what the pair of c and d is worth to d. A Pair gives its worth to
// its first character, and `sign` times that is its worth to the second.
fn value_rows<R: Row>(pairs: [Pair], count: Size, sign: Int, limit: ProofOnly<Int>) -> List<R>
    fails SetupError {
  proved require count <= R.size() and (sign == 1 or sign == -1)
  proved require 0 <= limit <= R.capacity() and are_small(pairs, limit)
  claim if succeeds { result.size == count and are_within(result, limit) }

  var table = List.filled(count, R.zeros()), given = List.filled(count, Roster {})
  for pair in pairs {
    Pair { first, second, value } = pair
    if not (0 <= first < count and 0 <= second < count) { fail :unknown_character(pair) }
    if not (-max_value <= value <= max_value) { fail :value_too_large(pair) }

    // A whole matrix is accepted, with each pair twice and zeros on its diagonal.
    if first == second and value != 0 { fail :paired_with_itself(pair) }
    if given[first].has(second) and table[second].at(first) != value {
      fail :conflicting_value(pair)
    }

    table[second].set(first, value)
    table[first].set(second, sign * value)
    given[first] = given[first].plus(second)
    given[second] = given[second].plus(first)
  }

  table
}
