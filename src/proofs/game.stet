// Shows that the bitset of assignments allows a pick just when the team would still be assignable.
part of game

// The bitset's promise is kept: this casting gives the team just the roles in `filled`.
spec fn casting_for(game: Game, team: [Character], filled: Int) -> Casting {
  last = team.last() else return Casting { roles: [] }
  rest = team[..team.size - 1]
  role = last_role(game.assignments_of(rest), game.roles[last], filled)
  Casting { roles: casting_for(game, rest, filled ^ (1 << role)).roles + [role] }
}

spec fn last_role(before: Assignments, own: Roles, filled: Int) -> Role {
  claim if 0 <= filled < 256 and before.joined_by(own).can_fill(filled) {
    has_role(own, result) and has_role(filled, result) and before.can_fill(filled ^ (1 << result))
  }

  for role in 0..8 {
    invariant every r in 0..role {
      not (has_role(own, r) and has_role(filled, r) and before.can_fill(filled ^ (1 << r)))
    }

    if has_role(own, role) and has_role(filled, role) and before.can_fill(filled ^ (1 << role)) {
      return role
    }
  }

  0
}

proof fn flips_one_role(set: Int, role: Role) {
  require 0 <= set < 256
  claim 0 <= set ^ (1 << role) < 256 by bits
  claim (set ^ (1 << role)) ^ (1 << role) == set by bits
  claim every other in 0..8 {
    has_role(set ^ (1 << role), other) == (has_role(set, other) != (other == role))
  } by bits
}

proof fn each_bit_has_a_casting(game: Game, team: [Character], filled: Int) {
  require game.assignments_of(team).can_fill(filled)
  claim is_casting(game.setup.roles, team, casting_for(game, team, filled))
  claim every role in casting_for(game, team, filled).roles {
    0 <= role < 8 and has_role(filled, role)
  }

  if team.last() is some(last) {
    rest = team[..team.size - 1]
    role = last_role(game.assignments_of(rest), game.roles[last], filled)
    each_bit_has_a_casting(game, rest, filled ^ (1 << role))
  }
}

// The set of roles that a casting uses.
spec fn set_of(given: [Int]) -> Int {
  claim 0 <= result < 256

  last = given.last() else return 0
  before = set_of(given[..given.size - 1])
  if 0 <= last < 8 {
    proof flips_one_role(before, last)
    before ^ (1 << last)
  } else {
    before
  }
}

proof fn each_casting_has_a_bit(game: Game, team: [Character], casting: Casting) {
  require is_casting(game.setup.roles, team, casting)
  claim game.assignments_of(team).can_fill(set_of(casting.roles))
  claim every role in 0..8 {
    has_role(set_of(casting.roles), role) == casting.roles.has(role)
  }

  if team.size > 0 {
    rest = casting.roles[..team.size - 1]
    role = casting.roles[team.size - 1]
    each_casting_has_a_bit(game, team[..team.size - 1], Casting { roles: rest })
    prove 0 <= role < 8 and has_role(game.roles[team[team.size - 1]], role)
    prove not rest.has(role)
    flips_one_role(set_of(rest), role)
  }
}

proof fn sets_meet(a: Roles, b: Roles) {
  claim (a & b != 0) == any role in 0..8 { has_role(a, role) and has_role(b, role) } by bits
}

// A character is among the fillers of a team's open roles just when the team is assignable with it.
pub proof fn fillers_fit(game: Game, team: [Character], character: Character) {
  claim game.fillers[game.assignments_of(team).open_roles()].has(character)
    == is_assignable(game.setup.roles, team + [character])

  bits = game.assignments_of(team)
  own = game.roles[character]
  sets_meet(own, bits.open_roles())
  prove every filled in 0..256 {
    every role in 0..8 {
      if bits.can_fill(filled) and has_role(own, role) and not has_role(filled, role) {
        is_assignable(game.setup.roles, team + [character])
      }
    }
  } by {
    each_bit_has_a_casting(game, team, filled)
    casting = Casting { roles: casting_for(game, team, filled).roles + [role] }
    prove is_casting(game.setup.roles, team + [character], casting)
  }

  prove every casting: Casting {
    if is_casting(game.setup.roles, team + [character], casting) { own & bits.open_roles() != 0 }
  } by {
    rest = casting.roles[..team.size]
    role = casting.roles[team.size]
    prove (team + [character])[team.size] == character
    prove is_casting(game.setup.roles, team, Casting { roles: rest })
    each_casting_has_a_bit(game, team, Casting { roles: rest })
    prove 0 <= role < 8 and has_role(own, role) and not rest.has(role)
    prove has_role(bits.open_roles(), role)
  }
}
