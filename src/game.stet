// A setup that has been checked, as the tables that the board and the search read in its place.
must only panic explicitly

part proofs/game

import ./legality { Casting, can_take, is_assignable, is_casting, setup_with_pool }
import ./pool { Pool }
import ./roles { Assignments, Role, Roles, has_role }
import ./roster { Character, Roster, max_characters }
import ./setup { Member, Setup }
import ./setup_checks {
  are_shared_roles, check_role_count, is_pool_of, pool_for, role_set, used_up_in,
}
import ./setup_error { SetupError }
import ./turns { Team, Turn, picks_among }
import ./values
import ./values/build { Table, table_for }

pub type Game {
  pub readonly turns: List<Turn>,
  pub readonly everyone: Roster,

  // Everyone who isn't used up.
  pub readonly usable: Roster,
  pub readonly pools: [Pool; 2],

  // Whether the caller gave each team a pool. One that has none goes by the shared roles.
  has_pool: [Bool; 2],
  shared_roles: List<Roles>,
  pub readonly values: Table,

  // What the caller gave, with each team's latest pool. The claims are stated in this.
  pub readonly setup: ProofOnly<Setup>,
}
  claim @turns.size <= @usable.size() and @setup.roles.size <= max_characters
  claim @values.suits(@setup.roles.size, picks_among(@turns))
  claim every c in 0..256 { @everyone.has(c) == (c < @setup.roles.size) }
  claim every c in 0..256 {
    @usable.has(c) == (c < @setup.roles.size and not @setup.used_up.has(c))
  }
  claim are_shared_roles(@shared_roles, @setup)
  claim is_pool_of(@pools[0].roles, @setup, :blue) and is_pool_of(@pools[1].roles, @setup, :red)
  claim every c in @setup.roles.size..256 { @pools[0].roles[c] == 0 and @pools[1].roles[c] == 0 }

pub fn Game.new(setup: Setup) -> Game fails SetupError {
  claim if succeeds { result.turns == setup.turns and result.setup == setup }

  count = setup.roles.size
  if count > max_characters { fail :too_many_characters(count) }
  var everyone = Roster {}
  for character in 0..count { everyone = everyone.plus(character) }
  usable = everyone.difference(used_up_in(setup))

  // Game's first claim needs `usable.size()`. The list is proved to have that size, and `count()`
  // isn't.
  if setup.turns.size > usable.list().size { fail :more_turns_than_characters }

  var shared_roles = List<Roles>()
  for listed in setup.roles { shared_roles.push(role_set(listed)) }

  pools = [
    pool_for(:blue, setup.blue_pool, shared_roles, proof_only(setup)),
    pool_for(:red, setup.red_pool, shared_roles, proof_only(setup)),
  ]

  check_role_count(setup.turns, :blue, pools, shared_roles, usable)
  check_role_count(setup.turns, :red, pools, shared_roles, usable)
  table = table_for(setup)

  Game {
    turns: setup.turns,
    everyone,
    usable,
    pools,
    has_pool: [setup.blue_pool is not none, setup.red_pool is not none],
    shared_roles,
    values: table,
    setup: proof_only(setup),
  }
}

// Returns the game as it would be if the setup had given the team this pool.
pub fn Game.with_pool(self, team: Team, listed: List<Member>?) -> Game fails SetupError {
  claim if succeeds { result.setup == setup_with_pool(@setup, team, listed) }
  claim if succeeds { result.turns == @turns and identical(result.values, @values) }

  spec setup = setup_with_pool(@setup, team, listed)
  var pools = @pools, has_pool = @has_pool
  pools[Int(team)] = pool_for(team, listed, @shared_roles, proof_only(setup))
  has_pool[Int(team)] = listed is not none
  check_role_count(@turns, team, pools, @shared_roles, @usable)
  Game { ..self, pools, has_pool, setup: proof_only(setup) }
}

pub inline fn Game.pool(self, team: Team) -> read Pool {
  claim identical(result, @pools[Int(team)])
  claim every open in 0..256 {
    every c in @setup.roles.size..256 { not result.fillers[open].has(c) }
  } by {
    cases team
  }

  @pools[Int(team)]
}

// A team with no pool has none to be outside of.
pub fn Game.is_outside_pool(self, team: Team, character: Character) -> Bool {
  @has_pool[Int(team)] and not @pool(team).members().has(character)
}

// Returns the roles that one of a team's picks can take, while the others all have different ones.
pub fn Game.roles_left(self, team: Team, picks: [Character], index: Size) -> List<Int> {
  proved require index < picks.size
  claim every role: Int {
    result.has(role) == can_take(@setup, team, picks, index, role)
  }

  others = picks[..index] + picks[index + 1..]
  var assignments = Assignments.new()
  for at, other in others {
    invariant assignments == @pool(team).assignments_of(others[..at])

    assignments = assignments.joined_by(@pool(team).roles[other])
  }

  proof open_roles_fit(self, team, picks, index)
  roles.list(@pool(team).roles[picks[index]] & assignments.open_roles())
}

// This is -1 where there is no ban to make.
type TurnsTaken = Int where -1 <= it <= max_characters

// Whether someone outside this roster is sure to be available once this many turns have been taken.
pub inline fn Game.can_ban_outside(self, needed: Roster, turns_taken: TurnsTaken) -> Bool {
  needed.count() < @usable.count() - turns_taken
}

// Returns what a character is worth to a team, beside these partners and against these opponents.
pub fn Game.gain(
  self,
  team: Team,
  character: Character,
  partners: Roster,
  opponents: Roster,
) -> Int {
  proved require character < @setup.roles.size
  claim never panics
  claim result.abs() <= values.max_gain

  match @values {
    :narrow(table) => table.gain(team, character, partners, opponents)
    :wide(table) => table.gain(team, character, partners, opponents)
  }
}
