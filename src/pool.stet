// The characters that one team plays, and in which roles. If a team has been given no pool, this
// has the shared roles. It also has those that are used up or gone.
must only panic explicitly

import ./roles { Assignments, Roles, max_roles }
import ./roster { Character, Roster, max_characters }

pub type Pool {
  pub readonly roles: [Roles; max_characters],

  // fillers[s] has the characters that can fill some role in the set s.
  pub readonly fillers: [Roster; 256],
}
  claim every open in 0..256 {
    every c in 0..256 { @fillers[open].has(c) == (@roles[c] & Roles(open) != 0) }
  }

pub fn Pool.new(role_sets: [Roles; max_characters]) -> Pool {
  claim result.roles == role_sets

  var fillers = [Roster {}; 256]
  for character, own_roles in role_sets {
    invariant every open in 0..256 {
      every c in 0..256 {
        fillers[open].has(c) == (c < character and role_sets[c] & Roles(open) != 0)
      }
    }

    if own_roles != 0 { add_filler(edit fillers, character, own_roles) }
  }

  Pool { roles: role_sets, fillers }
}

pub inline fn Pool.members(self) -> Roster { @fillers[0xff] }

// Returns the roles that at least one of these characters can fill.
pub inline fn Pool.roles_among(self, characters: Roster) -> Roles {
  var covered: Roles = 0
  for role in 0..max_roles { covered |= u8(@fillers[1 << role].meets(characters)) << role }
  covered
}

// Returns the members that have just one role.
pub fn Pool.specialists(self) -> Roster {
  var found = Roster {}
  for role in 0..max_roles {
    found = found.union(@members().difference(@fillers[~(u8(1) << role)]))
  }

  found
}

// Returns a team's assignments once these characters have joined it.
pub inline fn Pool.joined(self, start: Assignments, picks: Roster) -> Assignments {
  var assignments = start, left = picks
  while left.first() is some(pick) {
    decreases left.weight()

    (assignments, left) = (assignments.joined_by(@roles[pick]), left.minus(pick))
  }

  assignments
}

// Returns the bitset for a team that has picked these characters.
pub spec fn Pool.assignments_of(self, picks: [Character]) -> Assignments {
  last = picks.last() else return Assignments.new()
  @assignments_of(picks[..picks.size - 1]).joined_by(@roles[last])
}

// Returns every member but those whose only role is this character's only role too.
pub inline fn Pool.possible_partners(self, character: Character) -> Roster {
  own = @roles[character]
  @fillers[if own.count_ones() == 1 { ~own } else { 0xff }]
}

fn add_filler(edit fillers: [Roster; 256], character: Character, own_roles: Roles) {
  claim every open in 0..256 {
    fillers[open]
      == if own_roles & Roles(open) != 0 {
        (old fillers)[open].plus(character)
      } else {
        (old fillers)[open]
      }
  }

  for open in 0..256 {
    if own_roles & Roles(open) != 0 { fillers[open] = fillers[open].plus(character) }
  }
}
