// A game's partnerships and matchups, laid out in rows for the search to scan.
import ./roster { Character, Roster }
import ./rows { Row }

// No pick gains more than this, or loses more.
pub const max_gain = 2 * roster.max_characters * rows.max_points

pub type Values<R: Row> {
  // Once c is picked, beside[c][d] is what that adds to picking d for the same team, and
  // against[c][d] is what it adds to picking d for the other.
  pub readonly beside: List<R>,
  pub readonly against: List<R>,

  // pair_share[c] is half of c's best partnership, rounded up.
  pub readonly pair_share: R,

  // trio_share[c] is a third of the most that the partnerships in a trio with c can be worth,
  // rounded up.
  pub readonly trio_share: R,

  // A guess at what each character will gain from picks that haven't been made yet. It only decides
  // the order in which choices are tried, and so which comes first in a tie.
  pub readonly promise: R,

  // The negative of `promise`.
  pub readonly weakness: R,
}
  claim @beside.size == @against.size <= R.size()

pub fn Values.new(take beside: List<R>, take against: List<R>) -> Values<R> {
  proved require beside.size == against.size <= R.size()
  claim result.beside == beside and result.against == against

  var pair_share = R.zeros(), trio_share = R.zeros(), promise = R.zeros(), weakness = R.zeros()
  best_partners = beside.map(row => row.best(roster.anyone))
  best_of_all = best_partners.map(best => best.points).max() else 0
  for character, row in beside {
    best = best_partners[character]
    second_best = row.best(roster.anyone.minus(best.character))
    pair_share.set(character, best.points.ceil_div(2))
    trio_share.set(character, (best.points + second_best.points + best_of_all).ceil_div(3))

    // This is the character's worth with two average partners and two average opponents.
    var total = 0
    for other in 0..beside.size { total += row.at(other) - against[character].at(other) }
    promise.set(character, 2 * total / beside.size)
    weakness.set(character, -promise.at(character))
  }

  Values { beside, against, pair_share, trio_share, promise, weakness }
}

// Returns what a pick adds to the gains of its own team, or of the other.
pub inline fn Values.effect(self, pick: Character, is_own: Bool) -> read R {
  if is_own { @beside[pick] } else { @against[pick] }
}

// Returns what a character is worth beside these partners and against these opponents.
pub fn Values.gain(self, character: Character, partners: Roster, opponents: Roster) -> Int {
  proved require character < @beside.size
  claim never panics
  claim result.abs() <= max_gain

  var total = 0
  for other in 0..@beside.size {
    invariant total.abs() <= 2 * other * rows.max_points

    if partners.has(other) { total += @beside[other].at(character) }
    if opponents.has(other) { total += @against[other].at(character) }
  }

  total
}

// Returns `gain` for every character.
pub fn Values.gains(self, partners: Roster, opponents: Roster) -> R {
  var total = R.zeros()
  for partner in partners.list() { total = total.plus(@beside[partner]) }
  for opponent in opponents.list() { total = total.plus(@against[opponent]) }
  total
}
