// The rules of a draft, in the caller's terms. Only claims use these, and they mustn't call any of
// the code that they judge. `roles[c]` lists the roles that character c can fill.
import ./roster { Character }

// A role for each member of a team.
pub spec data Casting { roles: List<Int> }

// Each member has one of its own roles, and no two have the same one.
pub spec fn is_casting(roles: [List<Int>], team: [Character], casting: Casting) -> Bool {
  casting.roles.size == team.size
    and (every i, member in team { member < roles.size and roles[member].has(casting.roles[i]) })
    and every j in 0..team.size {
      every i in 0..j { casting.roles[i] != casting.roles[j] }
    }
}

pub spec fn is_assignable(roles: [List<Int>], team: [Character]) -> Bool {
  any casting: Casting { is_casting(roles, team, casting) }
}
