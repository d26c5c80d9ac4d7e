// Checks a setup's partnerships, matchups and comfort, and builds their rows. This is apart from
// ../values.stet, which the search calls, because that can't have the next line.
must only panic explicitly

import ../roles { max_roles }
import ../roster { Roster, max_characters }
import ../rows { NarrowRow, Row, WideRow }
import ../setup { Comfort, Pair, Setup }
import ../setup_error { SetupError }
import ../turns { Team, picks_among }
import ../values { Values, are_within }

// A wide row has room for a character's values with everyone on two full teams, and for comfort.
pub const max_value = rows.max_points / (2 * max_roles + 1)

// The values, in the narrowest rows that they fit.
pub type Table = narrow(Values<NarrowRow>) | wide(Values<WideRow>)

// Whether it has a row for each character, and room to add one up for each pick.
pub spec fn Table.suits(self, characters: Int, picks: Int) -> Bool {
  match self {
    :narrow(table) => table.beside.size == characters and table.has_room_for(picks)
    :wide(table) => table.beside.size == characters and table.has_room_for(picks)
  }
}

pub fn table_for(setup: Setup) -> Table fails SetupError {
  proved require setup.roles.size <= max_characters and picks_among(setup.turns) <= 2 * max_roles
  claim if succeeds { result.suits(setup.roles.size, picks_among(setup.turns)) }

  comfort = [comfort_of(setup, :blue), comfort_of(setup, :red)]
  largest_comfort = max(largest_in(comfort[0]), largest_in(comfort[1]))

  // A row adds at most one value for each pick to a comfort, or four for a character's promise.
  limit =
    (rows.max_narrow_points - largest_comfort) / max(setup.turns.count(turn => turn is :pick(_)), 4)
  fits_narrow_rows = setup.roles.size <= rows.narrow_size
    and limit >= 1
    and setup.partnerships.all(pair => -limit <= pair.value <= limit)
    and setup.matchups.all(pair => -limit <= pair.value <= limit)
  if fits_narrow_rows {
    :narrow(values_of<NarrowRow>(setup, comfort, proof_only(limit)))
  } else {
    :wide(values_of<WideRow>(setup, comfort, proof_only(max_value)))
  }
}

// Each character's comfort for one team.
type Comforts = [ComfortValue; max_characters]
type ComfortValue = Int where -max_value <= it <= max_value

fn comfort_of(setup: Setup, team: Team) -> Comforts fails SetupError {
  proved require setup.roles.size <= max_characters

  listed = if team is :blue { setup.blue_comfort } else { setup.red_comfort }
  var comforts: Comforts = [0; max_characters], given = Roster {}
  for entry in listed {
    Comfort { character, value } = entry
    if not (0 <= character < setup.roles.size) { fail :unknown_in_comfort(team, character) }
    if not (-max_value <= value <= max_value) { fail :comfort_too_large(team, character) }
    if given.has(character) and comforts[character] != value {
      fail :conflicting_comfort(team, character)
    }

    comforts[character] = value
    given = given.plus(character)
  }

  comforts
}

fn largest_in(comforts: Comforts) -> Int {
  claim 0 <= result <= max_value and every value in comforts { -result <= value <= result }

  var largest = 0
  for value in comforts { largest = max(largest, value.abs()) }
  largest
}

fn comfort_row<R: Row>(comforts: Comforts) -> R {
  proved require every value in comforts { -R.capacity() <= value <= R.capacity() }
  claim every c in 0..R.size() { result.at(c) == comforts[c] }

  var row = R.zeros()
  for character in 0..R.size() { row.set(character, comforts[character]) }
  row
}

// Whether each pair's value is within the limit, or else will be refused.
spec fn are_small(pairs: [Pair], limit: Int) -> Bool {
  limit == max_value or every pair in pairs { -limit <= pair.value <= limit }
}

fn values_of<R: Row>(setup: Setup, comfort: [Comforts; 2], limit: ProofOnly<Int>) -> Values<R>
    fails SetupError {
  spec comfort_limit = R.capacity() - picks_among(setup.turns) * limit

  proved require setup.roles.size <= R.size() and 1 <= limit and 4 * limit <= R.capacity()
  proved require are_small(setup.partnerships, limit) and are_small(setup.matchups, limit)
  proved require every comforts in comfort {
    every value in comforts { -comfort_limit <= value <= comfort_limit }
  }

  claim if succeeds {
    result.beside.size == setup.roles.size and result.has_room_for(picks_among(setup.turns))
  }

  beside = value_rows<R>(setup.partnerships, setup.roles.size, 1, limit)
  against = value_rows<R>(setup.matchups, setup.roles.size, -1, limit)
  Values.new(beside, against, [comfort_row<R>(comfort[0]), comfort_row<R>(comfort[1])], limit)
}

// Returns rows in which [c][d] is what the pair of c and d is worth to d. A Pair gives its worth to
// its first character, and `sign` times that is its worth to the second.
fn value_rows<R: Row>(pairs: [Pair], count: Size, sign: Int, limit: ProofOnly<Int>) -> List<R>
    fails SetupError {
  proved require count <= R.size() and (sign == 1 or sign == -1)
  proved require 0 <= limit <= R.capacity() and are_small(pairs, limit)
  claim if succeeds { result.size == count and are_within(result, limit) }

  var table = List.filled(count, R.zeros()), given = List.filled(count, Roster {})
  for pair in pairs {
    Pair { first, second, value } = pair
    if not (0 <= first < count and 0 <= second < count) { fail :unknown_character(pair) }
    if not (-max_value <= value <= max_value) { fail :value_too_large(pair) }

    // A whole matrix is accepted, with each pair twice and zeros on its diagonal.
    if first == second and value != 0 { fail :paired_with_itself(pair) }
    if given[first].has(second) and table[second].at(first) != value {
      fail :conflicting_value(pair)
    }

    table[second].set(first, value)
    table[first].set(second, sign * value)
    given[first] = given[first].plus(second)
    given[second] = given[second].plus(first)
  }

  table
}
