// A game's partnerships, matchups and comfort, laid out in rows for the search to scan.
// values/build.stet makes them from a setup.
import ./roster { Character, Roster }
import ./rows { Row }
import ./turns { Team }

// No pick gains more than this, or loses more.
pub const max_gain = (2 * roster.max_characters + 1) * rows.max_points

pub type Values<R: Row> {
  // Once c is picked, beside[c][d] is what that adds to picking d for the same team, and
  // against[c][d] is what it adds to picking d for the other.
  pub readonly beside: List<R>,
  pub readonly against: List<R>,

  // What each team gains from each character before anyone has been picked.
  pub readonly comfort: [R; 2],

  // pair_share[c] is half of c's best partnership, rounded up.
  pub readonly pair_share: R,

  // trio_share[c] is a third of the most that the partnerships in a trio with c can be worth,
  // rounded up.
  pub readonly trio_share: R,

  // A guess at what each character will gain from picks that haven't been made yet. It only decides
  // the order in which choices are tried, and so which comes first in a tie.
  pub readonly promise: R,

  // The negative of `promise`.
  pub readonly weakness: R,

  // No pair's value is beyond this, either way.
  limit: ProofOnly<Int>,
} where beside.size == against.size and beside.size <= roster.max_characters
  claim @is_sound()

pub spec fn Values.is_sound(self) -> Bool {
  @beside.size == @against.size <= R.size()
    and @limit >= 1
    and are_within(@beside, @limit)
    and are_within(@against, @limit)
}

pub spec fn are_within<R: Row>(table: [R], limit: Int) -> Bool {
  every row in table {
    every c in 0..R.size() { -limit <= row.at(c) <= limit }
  }
}

// How many more picks' values can be added to these gains before one could overflow.
pub spec fn Values.room(self, gains: R) -> Int {
  opaque

  (R.capacity() - magnitude(gains, R.size())) / @limit
}

// Whether both teams' gains can take this many picks, from the start of a draft.
pub spec fn Values.has_room_for(self, picks: Int) -> Bool {
  @room(@comfort[0]) >= picks and @room(@comfort[1]) >= picks
}

// The most points, either way, that any of the first few characters has.
spec fn magnitude<R: Row>(row: R, count: Int) -> Int {
  require count <= R.size()
  claim result >= 0
  claim every c in 0..count { -result <= row.at(c) <= result }
  claim result == 0 or any c in 0..count { row.at(c) == result or row.at(c) == -result }

  if count <= 0 { return 0 }
  points = row.at(count - 1)
  max(magnitude(row, count - 1), max(points, -points))
}

pub fn Values.new(
  take beside: List<R>,
  take against: List<R>,
  comfort: [R; 2],
  limit: ProofOnly<Int>,
) -> Values<R> {
  require beside.size == against.size and beside.size <= roster.max_characters
  proved require beside.size <= R.size()
  proved require 1 <= limit and 4 * limit <= R.capacity()
  proved require are_within(beside, limit) and are_within(against, limit)
  claim never panics
  claim result.beside.size == beside.size
  claim every picks in 0..17 {
    if are_within(comfort, R.capacity() - picks * limit) { result.has_room_for(picks) }
  }

  var pair_share = R.zeros(), trio_share = R.zeros(), promise = R.zeros(), weakness = R.zeros()
  prove roster.anyone.has(0) and roster.anyone.has(1)
  best_partners = beside.map(row => row.best(roster.anyone))
  best_of_all = best_partners.map(best => best.points).max() else 0
  for character, row in beside {
    best = best_partners[character]
    second_best = row.best(roster.anyone.minus(best.character))
    pair_share.set(character, best.points.ceil_div(2))
    trio_share.set(character, (best.points + second_best.points + best_of_all).ceil_div(3))

    // This is the character's worth with two average partners and two average opponents.
    var total = 0
    for other in 0..beside.size {
      invariant -2 * limit * other <= total <= 2 * limit * other

      total += row.at(other) - against[character].at(other)
    }

    promise.set(character, 2 * total / beside.size)
    weakness.set(character, -promise.at(character))
  }

  Values { beside, against, comfort, pair_share, trio_share, promise, weakness, limit }
}

// Returns a team's gains after a pick, which is its own or the other team's.
pub inline fn Values.after(self, gains: R, pick: Character, is_own: Bool) -> R {
  proved require pick < @beside.size and @room(gains) >= 1
  claim never panics
  claim @room(result) >= @room(gains) - 1

  // This is why no lane overflows.
  prove magnitude(gains, R.size()) + @limit <= R.capacity()
  sums = gains.plus(@effect(pick, is_own))
  prove magnitude(sums, R.size()) <= magnitude(gains, R.size()) + @limit
  sums
}

inline fn Values.effect(self, pick: Character, is_own: Bool) -> read R {
  if is_own { @beside[pick] } else { @against[pick] }
}

// Returns what a character is worth to a team, beside these partners and against these opponents.
pub fn Values.gain(
  self,
  team: Team,
  character: Character,
  partners: Roster,
  opponents: Roster,
) -> Int {
  proved require character < @beside.size
  claim never panics
  claim result.abs() <= max_gain

  var total: Int = @comfort[Int(team)].at(character)
  for other in 0..@beside.size {
    invariant total.abs() <= (2 * other + 1) * rows.max_points

    if partners.has(other) { total += @beside[other].at(character) }
    if opponents.has(other) { total += @against[other].at(character) }
  }

  total
}
