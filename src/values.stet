// A game's partnerships, matchups and comfort, laid out in rows for the search to scan.
must only panic explicitly

import ./roles { max_roles }
import ./roster { Character, Roster, max_characters }
import ./rows { NarrowRow, Row, WideRow }
import ./setup { Comfort, Pair, Setup }
import ./setup_error { SetupError }
import ./turns { Team, picks_among }

// A wide row has room for a character's values with everyone on two full teams, and for comfort.
pub const max_value = rows.max_points / (2 * max_roles + 1)

// No pick gains more than this, or loses more.
pub const max_gain = (2 * max_characters + 1) * rows.max_points

pub type Values<R: Row> {
  // Once c is picked, beside[c][d] is what that adds to picking d for the same team, and
  // against[c][d] is what it adds to picking d for the other.
  pub readonly beside: List<R>,
  pub readonly against: List<R>,

  // What each team gains from each character before anyone has been picked.
  pub readonly comfort: [R; 2],

  // pair_share[c] is half of c's best partnership, rounded up.
  pub readonly pair_share: R,

  // trio_share[c] is a third of the most that the partnerships in a trio with c can be worth,
  // rounded up.
  pub readonly trio_share: R,

  // A guess at what each character will gain from picks that haven't been made yet. It only decides
  // the order in which choices are tried, and so which comes first in a tie.
  pub readonly promise: R,

  // The negative of `promise`.
  pub readonly weakness: R,

  // No pair's value is beyond this, either way.
  limit: ProofOnly<Int>,
} where beside.size == against.size and beside.size <= max_characters
  claim @is_sound()

pub spec fn Values.is_sound(self) -> Bool {
  @beside.size == @against.size <= R.size()
    and @limit >= 1
    and are_within(@beside, @limit)
    and are_within(@against, @limit)
}

spec fn are_within<R: Row>(table: [R], limit: Int) -> Bool {
  every row in table {
    every c in 0..R.size() { -limit <= row.at(c) <= limit }
  }
}

// How many more picks' values can be added to these gains before one could overflow.
pub spec fn Values.room(self, gains: R) -> Int {
  opaque

  (R.capacity() - magnitude(gains, R.size())) / @limit
}

// Whether both teams' gains can take this many picks, from the start of a draft.
pub spec fn Values.has_room_for(self, picks: Int) -> Bool {
  @room(@comfort[0]) >= picks and @room(@comfort[1]) >= picks
}

// The most points, either way, that any of the first few characters has.
spec fn magnitude<R: Row>(row: R, count: Int) -> Int {
  require count <= R.size()
  claim result >= 0
  claim every c in 0..count { -result <= row.at(c) <= result }
  claim result == 0 or any c in 0..count { row.at(c) == result or row.at(c) == -result }

  if count <= 0 { return 0 }
  points = row.at(count - 1)
  max(magnitude(row, count - 1), max(points, -points))
}

fn Values.new(
  take beside: List<R>,
  take against: List<R>,
  comfort: [R; 2],
  limit: ProofOnly<Int>,
) -> Values<R> {
  require beside.size == against.size and beside.size <= max_characters
  proved require beside.size <= R.size()
  proved require 1 <= limit and 4 * limit <= R.capacity()
  proved require are_within(beside, limit) and are_within(against, limit)
  claim never panics
  claim result.beside.size == beside.size
  claim every picks in 0..17 {
    if are_within(comfort, R.capacity() - picks * limit) { result.has_room_for(picks) }
  }

  var pair_share = R.zeros(), trio_share = R.zeros(), promise = R.zeros(), weakness = R.zeros()
  prove roster.anyone.has(0) and roster.anyone.has(1)
  best_partners = beside.map(row => row.best(roster.anyone))
  best_of_all = best_partners.map(best => best.points).max() else 0
  for character, row in beside {
    best = best_partners[character]
    second_best = row.best(roster.anyone.minus(best.character))
    pair_share.set(character, best.points.ceil_div(2))
    trio_share.set(character, (best.points + second_best.points + best_of_all).ceil_div(3))

    // This is the character's worth with two average partners and two average opponents.
    var total = 0
    for other in 0..beside.size {
      invariant -2 * limit * other <= total <= 2 * limit * other

      total += row.at(other) - against[character].at(other)
    }

    promise.set(character, 2 * total / beside.size)
    weakness.set(character, -promise.at(character))
  }

  Values { beside, against, comfort, pair_share, trio_share, promise, weakness, limit }
}

// Returns a team's gains after a pick, which is its own or the other team's.
pub inline fn Values.after(self, gains: R, pick: Character, is_own: Bool) -> R {
  proved require pick < @beside.size and @room(gains) >= 1
  claim never panics
  claim @room(result) >= @room(gains) - 1

  // This is why no lane overflows.
  prove magnitude(gains, R.size()) + @limit <= R.capacity()
  sums = gains.plus(@effect(pick, is_own))
  prove magnitude(sums, R.size()) <= magnitude(gains, R.size()) + @limit
  sums
}

inline fn Values.effect(self, pick: Character, is_own: Bool) -> read R {
  if is_own { @beside[pick] } else { @against[pick] }
}

// Returns what a character is worth to a team, beside these partners and against these opponents.
pub fn Values.gain(
  self,
  team: Team,
  character: Character,
  partners: Roster,
  opponents: Roster,
) -> Int {
  proved require character < @beside.size
  claim never panics
  claim result.abs() <= max_gain

  var total: Int = @comfort[Int(team)].at(character)
  for other in 0..@beside.size {
    invariant total.abs() <= (2 * other + 1) * rows.max_points

    if partners.has(other) { total += @beside[other].at(character) }
    if opponents.has(other) { total += @against[other].at(character) }
  }

  total
}

// The values, in the narrowest rows that they fit.
pub type Table = narrow(Values<NarrowRow>) | wide(Values<WideRow>)

// Whether it has a row for each character, and room to add one up for each pick.
pub spec fn Table.suits(self, characters: Int, picks: Int) -> Bool {
  match self {
    :narrow(table) => table.beside.size == characters and table.has_room_for(picks)
    :wide(table) => table.beside.size == characters and table.has_room_for(picks)
  }
}

// Checks a setup's partnerships, matchups and comfort, and builds their rows.
pub fn table_for(setup: Setup) -> Table fails SetupError {
  proved require setup.roles.size <= max_characters and picks_among(setup.turns) <= 2 * max_roles
  claim if succeeds { result.suits(setup.roles.size, picks_among(setup.turns)) }

  comfort = [comfort_of(setup, :blue), comfort_of(setup, :red)]
  largest_comfort = max(largest_in(comfort[0]), largest_in(comfort[1]))

  // A row adds at most one value for each pick to a comfort, or four for a character's promise.
  limit =
    (rows.max_narrow_points - largest_comfort) / max(setup.turns.count(turn => turn is :pick(_)), 4)
  fits_narrow_rows = setup.roles.size <= rows.narrow_size
    and limit >= 1
    and setup.partnerships.all(pair => -limit <= pair.value <= limit)
    and setup.matchups.all(pair => -limit <= pair.value <= limit)
  if fits_narrow_rows {
    :narrow(values_of<NarrowRow>(setup, comfort, proof_only(limit)))
  } else {
    :wide(values_of<WideRow>(setup, comfort, proof_only(max_value)))
  }
}

// Each character's comfort for one team.
type Comforts = [ComfortValue; max_characters]
type ComfortValue = Int where -max_value <= it <= max_value

fn comfort_of(setup: Setup, team: Team) -> Comforts fails SetupError {
  proved require setup.roles.size <= max_characters

  listed = if team is :blue { setup.blue_comfort } else { setup.red_comfort }
  var comforts: Comforts = [0; max_characters], given = Roster {}
  for entry in listed {
    Comfort { character, value } = entry
    if not (0 <= character < setup.roles.size) { fail :unknown_in_comfort(team, character) }
    if not (-max_value <= value <= max_value) { fail :comfort_too_large(team, character) }
    if given.has(character) and comforts[character] != value {
      fail :conflicting_comfort(team, character)
    }

    comforts[character] = value
    given = given.plus(character)
  }

  comforts
}

fn largest_in(comforts: Comforts) -> Int {
  claim 0 <= result <= max_value and every value in comforts { -result <= value <= result }

  var largest = 0
  for value in comforts { largest = max(largest, value.abs()) }
  largest
}

fn comfort_row<R: Row>(comforts: Comforts) -> R {
  proved require every value in comforts { -R.capacity() <= value <= R.capacity() }
  claim every c in 0..R.size() { result.at(c) == comforts[c] }

  var row = R.zeros()
  for character in 0..R.size() { row.set(character, comforts[character]) }
  row
}

// Whether each pair's value is within the limit, or else will be refused.
spec fn are_small(pairs: [Pair], limit: Int) -> Bool {
  limit == max_value or every pair in pairs { -limit <= pair.value <= limit }
}

fn values_of<R: Row>(setup: Setup, comfort: [Comforts; 2], limit: ProofOnly<Int>) -> Values<R>
    fails SetupError {
  spec comfort_limit = R.capacity() - picks_among(setup.turns) * limit

  proved require setup.roles.size <= R.size() and 1 <= limit and 4 * limit <= R.capacity()
  proved require are_small(setup.partnerships, limit) and are_small(setup.matchups, limit)
  proved require every comforts in comfort {
    every value in comforts { -comfort_limit <= value <= comfort_limit }
  }

  claim if succeeds {
    result.beside.size == setup.roles.size and result.has_room_for(picks_among(setup.turns))
  }

  beside = value_rows<R>(setup.partnerships, setup.roles.size, 1, limit)
  against = value_rows<R>(setup.matchups, setup.roles.size, -1, limit)
  Values.new(beside, against, [comfort_row<R>(comfort[0]), comfort_row<R>(comfort[1])], limit)
}

// Returns rows in which [c][d] is what the pair of c and d is worth to d. A Pair gives its worth to
// its first character, and `sign` times that is its worth to the second.
fn value_rows<R: Row>(pairs: [Pair], count: Size, sign: Int, limit: ProofOnly<Int>) -> List<R>
    fails SetupError {
  proved require count <= R.size() and (sign == 1 or sign == -1)
  proved require 0 <= limit <= R.capacity() and are_small(pairs, limit)
  claim if succeeds { result.size == count and are_within(result, limit) }

  var table = List.filled(count, R.zeros()), given = List.filled(count, Roster {})
  for pair in pairs {
    Pair { first, second, value } = pair
    if not (0 <= first < count and 0 <= second < count) { fail :unknown_character(pair) }
    if not (-max_value <= value <= max_value) { fail :value_too_large(pair) }

    // A whole matrix is accepted, with each pair twice and zeros on its diagonal.
    if first == second and value != 0 { fail :paired_with_itself(pair) }
    if given[first].has(second) and table[second].at(first) != value {
      fail :conflicting_value(pair)
    }

    table[second].set(first, value)
    table[first].set(second, sign * value)
    given[first] = given[first].plus(second)
    given[second] = given[second].plus(first)
  }

  table
}
