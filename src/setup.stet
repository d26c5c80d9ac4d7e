// What the caller says about a game.
import ./turns { Turn }

// Two characters, by their numbers, and what they're worth together or against each other.
pub data Pair { first: Int, second: Int, value: Int }

// A character, by its number, and roles in which a team plays it.
pub data Member { character: Int, roles: List<Int> }

// What a team gains by picking a character, in whatever role.
pub data Comfort { character: Int, value: Int }

pub data Setup {
  turns: List<Turn>,

  // roles[c] lists the roles, from 0 to 7, that character c can fill.
  roles: List<List<Int>>,

  // A team that has both characters gains the value. A pair that isn't listed is worth 0.
  partnerships: List<Pair> = [],

  // When the two are opponents, the first one's team leads by the value.
  matchups: List<Pair> = [],

  // A team with a pool picks only from it, and by its roles alone. One with none uses `roles`.
  blue_pool: List<Member>? = none,
  red_pool: List<Member>? = none,

  // A character that isn't listed is worth 0.
  blue_comfort: List<Comfort> = [],
  red_comfort: List<Comfort> = [],

  // Nobody may pick or ban these characters, which were used up earlier in the series.
  used_up: List<Int> = [],
}
