// Checks a setup's roles, pools and used-up characters, and turns them into bitmasks. Its values
// are checked in values/build.stet, as their rows are built.
must only panic explicitly

import ./legality { can_play, listed_pool }
import ./pool { Pool }
import ./roles { Role, Roles, has_role, max_roles }
import ./roster { Roster, max_characters }
import ./setup { Member, Setup }
import ./setup_error { SetupError }
import ./turns { Team, Turn, picks_by }

// Whether these are just the roles that the setup gives the team for each character.
pub spec fn is_pool_of(role_sets: [Roles; max_characters], setup: Setup, team: Team) -> Bool {
  every c in 0..256 {
    every role: Int {
      can_play(setup, team, c, role) == (0 <= role < 8 and has_role(role_sets[c], role))
    }
  }
}

pub spec fn are_shared_roles(role_sets: [Roles], setup: Setup) -> Bool {
  role_sets.size == setup.roles.size and every c, listed in setup.roles {
    every role: Int {
      listed.has(role) == (0 <= role < 8 and has_role(role_sets[c], role))
    }
  }
}

pub fn role_set(listed: [Int]) -> Roles fails SetupError {
  claim if succeeds {
    every role in listed { 0 <= role < 8 }
  }

  claim if succeeds {
    every role in 0..8 { has_role(result, role) == listed.has(role) }
  }

  var set: Roles = 0
  for number in listed {
    role = Role.of(number) else fail :unknown_role(number)

    set |= u8(1) << role
  }

  set
}

pub fn used_up_in(setup: Setup) -> Roster fails SetupError {
  proved require setup.roles.size <= max_characters
  claim if succeeds {
    every c in 0..256 { result.has(c) == setup.used_up.has(c) }
  }

  var used_up = Roster {}
  for character in setup.used_up {
    if not (0 <= character < setup.roles.size) { fail :unknown_used_up(character) }
    used_up = used_up.plus(character)
  }

  used_up
}

pub fn pool_for(
  team: Team,
  listed: List<Member>?,
  shared_roles: [Roles],
  setup: ProofOnly<Setup>,
) -> Pool fails SetupError {
  proved require setup.roles.size <= max_characters and are_shared_roles(shared_roles, setup)
  proved require listed == listed_pool(setup, team)
  claim if succeeds { is_pool_of(result.roles, setup, team) }
  claim if succeeds {
    every c in setup.roles.size..256 { result.roles[c] == 0 }
  }

  var role_sets = [Roles(0); max_characters]
  members = listed else {
    for character, own_roles in shared_roles { role_sets[character] = own_roles }
    return Pool.new(role_sets)
  }

  for at, member in members {
    invariant every c in 0..256 {
      every role in 0..8 {
        has_role(role_sets[c], role)
          == any i in 0..at { members[i].character == c and members[i].roles.has(role) }
      }
    }

    character = member.character
    if not (0 <= character < shared_roles.size) { fail :unknown_in_pool(team, character) }
    role_sets[character] |= role_set(member.roles)
  }

  Pool.new(role_sets)
}

// A team with more picks than roles would forfeit in every draft, so the turns or the roles must be
// wrong.
pub fn check_role_count(
  turns: [Turn],
  team: Team,
  pools: [Pool; 2],
  shared_roles: [Roles],
  usable: Roster,
) fails SetupError {
  claim if succeeds { turns.count(turn => turn == :pick(team)) <= max_roles }

  covered = pools[Int(team)].roles_among(usable)
  if picks_by(team, turns) <= covered.count_ones() { return }

  var given = pools[0].roles_among(roster.anyone) | pools[1].roles_among(roster.anyone)
  for own_roles in shared_roles { given |= own_roles }
  fail :more_picks_than_roles(team, roles.list(given & ~covered))
}
