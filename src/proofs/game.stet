// Shows that the bitset of assignments allows a pick just when the team would still be assignable.
part of game

// The bitset's promise is kept: this casting gives the team just the roles in `filled`.
spec fn casting_for(game: Game, team: Team, picks: [Character], filled: Int) -> Casting {
  last = picks.last() else return Casting { roles: [] }
  rest = picks[..picks.size - 1]
  role = last_role(game.pool(team).assignments_of(rest), game.pool(team).roles[last], filled)
  Casting { roles: casting_for(game, team, rest, filled ^ (1 << role)).roles + [role] }
}

spec fn last_role(before: Assignments, own: Roles, filled: Int) -> Role {
  claim if 0 <= filled < 256 and before.joined_by(own).can_fill(filled) {
    has_role(own, result) and has_role(filled, result) and before.can_fill(filled ^ (1 << result))
  }

  for role in 0..8 {
    invariant every r in 0..role {
      not (has_role(own, r) and has_role(filled, r) and before.can_fill(filled ^ (1 << r)))
    }

    if has_role(own, role) and has_role(filled, role) and before.can_fill(filled ^ (1 << role)) {
      return role
    }
  }

  0
}

proof fn flips_one_role(set: Int, role: Role) {
  require 0 <= set < 256
  claim 0 <= set ^ (1 << role) < 256 by bits
  claim (set ^ (1 << role)) ^ (1 << role) == set by bits
  claim every other in 0..8 {
    has_role(set ^ (1 << role), other) == (has_role(set, other) != (other == role))
  } by bits
}

proof fn each_bit_has_a_casting(game: Game, team: Team, picks: [Character], filled: Int) {
  require game.pool(team).assignments_of(picks).can_fill(filled)
  claim is_casting(game.setup, team, picks, casting_for(game, team, picks, filled))
  claim every role in casting_for(game, team, picks, filled).roles {
    0 <= role < 8 and has_role(filled, role)
  }

  if picks.last() is some(last) {
    rest = picks[..picks.size - 1]
    role = last_role(game.pool(team).assignments_of(rest), game.pool(team).roles[last], filled)
    each_bit_has_a_casting(game, team, rest, filled ^ (1 << role))
  }
}

// The set of roles that a casting uses.
spec fn set_of(given: [Int]) -> Int {
  claim 0 <= result < 256

  last = given.last() else return 0
  before = set_of(given[..given.size - 1])
  if 0 <= last < 8 {
    proof flips_one_role(before, last)
    before ^ (1 << last)
  } else {
    before
  }
}

proof fn each_casting_has_a_bit(game: Game, team: Team, picks: [Character], casting: Casting) {
  require is_casting(game.setup, team, picks, casting)
  claim game.pool(team).assignments_of(picks).can_fill(set_of(casting.roles))
  claim every role in 0..8 {
    has_role(set_of(casting.roles), role) == casting.roles.has(role)
  }

  if picks.size > 0 {
    rest = casting.roles[..picks.size - 1]
    role = casting.roles[picks.size - 1]
    each_casting_has_a_bit(game, team, picks[..picks.size - 1], Casting { roles: rest })
    prove 0 <= role < 8 and has_role(game.pool(team).roles[picks[picks.size - 1]], role)
    prove not rest.has(role)
    flips_one_role(set_of(rest), role)
  }
}

proof fn sets_meet(a: Roles, b: Roles) {
  claim (a & b != 0) == any role in 0..8 { has_role(a, role) and has_role(b, role) } by bits
}

// A character is among the fillers of a team's open roles just when the team is assignable with it.
pub proof fn fillers_fit(game: Game, team: Team, picks: [Character], character: Character) {
  claim game.pool(team).fillers[game.pool(team).assignments_of(picks).open_roles()].has(character)
    == is_assignable(game.setup, team, picks + [character])

  bits = game.pool(team).assignments_of(picks)
  own = game.pool(team).roles[character]
  sets_meet(own, bits.open_roles())
  prove every filled in 0..256 {
    every role in 0..8 {
      if bits.can_fill(filled) and has_role(own, role) and not has_role(filled, role) {
        is_assignable(game.setup, team, picks + [character])
      }
    }
  } by {
    each_bit_has_a_casting(game, team, picks, filled)
    casting = Casting { roles: casting_for(game, team, picks, filled).roles + [role] }
    prove is_casting(game.setup, team, picks + [character], casting)
  }

  prove every casting: Casting {
    if is_casting(game.setup, team, picks + [character], casting) { own & bits.open_roles() != 0 }
  } by {
    rest = casting.roles[..picks.size]
    role = casting.roles[picks.size]
    prove (picks + [character])[picks.size] == character
    prove is_casting(game.setup, team, picks, Casting { roles: rest })
    each_casting_has_a_bit(game, team, picks, Casting { roles: rest })
    prove 0 <= role < 8 and has_role(own, role) and not rest.has(role)
    prove has_role(bits.open_roles(), role)
  }
}

// A pick can take just those of its own roles that the team's other picks leave open.
proof fn open_roles_fit(game: Game, team: Team, picks: [Character], index: Int) {
  require 0 <= index < picks.size

  spec others = picks[..index] + picks[index + 1..]
  spec bits = game.pool(team).assignments_of(others)
  spec own = game.pool(team).roles[picks[index]]

  claim every role: Int {
    can_take(game.setup, team, picks, index, role)
      == (0 <= role < 8 and has_role(own & bits.open_roles(), role))
  }

  prove every filled in 0..256 {
    every role in 0..8 {
      if bits.can_fill(filled) and has_role(own, role) and not has_role(filled, role) {
        can_take(game.setup, team, picks, index, role)
      }
    }
  } by {
    each_bit_has_a_casting(game, team, others, filled)
    given = casting_for(game, team, others, filled).roles
    casting = Casting { roles: given[..index] + [role] + given[index..] }
    prove is_casting(game.setup, team, picks, casting)
  }

  prove every casting: Casting {
    if is_casting(game.setup, team, picks, casting) {
      0 <= casting.roles[index] < 8 and has_role(own & bits.open_roles(), casting.roles[index])
    }
  } by {
    rest = casting.roles[..index] + casting.roles[index + 1..]
    role = casting.roles[index]
    each_casting_has_a_bit(game, team, others, Casting { roles: rest })
    prove 0 <= role < 8 and has_role(own, role) and not rest.has(role)
  }
}
