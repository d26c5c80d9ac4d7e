// A game's partnerships and matchups, laid out in rows for the search to scan.
import ./roster { Character, Roster }
import ./rows { Points, Row }

pub type Values {
  // Once c is picked, beside[c][d] is what that adds to picking d for the same team, and
  // against[c][d] is what it adds to picking d for the other.
  pub readonly beside: List<Row>,
  pub readonly against: List<Row>,

  // pair_share[c] is half of c's best partnership, rounded up.
  pub readonly pair_share: Row,

  // trio_share[c] is a third of the most that the partnerships in a trio with c can be worth,
  // rounded up.
  pub readonly trio_share: Row,

  // A guess at what each character will gain from picks that haven't been made yet. It only decides
  // the order in which choices are tried, and so which comes first in a tie.
  pub readonly promise: Row,

  // The negative of `promise`.
  pub readonly weakness: Row,
}

pub fn Values.new(take beside: List<Row>, take against: List<Row>) -> Values {
  var pair_share = rows.zeros, trio_share = rows.zeros, promise = rows.zeros, weakness = rows.zeros
  best_partners = beside.map(row => rows.best(row, roster.anyone))
  best_of_all = best_partners.map(best => best.points).max() else 0
  for character, row in beside {
    best = best_partners[character]
    second_best = rows.best(row, roster.anyone.minus(best.character))
    pair_share[character] = Points(best.points.ceil_div(2))
    trio_share[character] = Points((best.points + second_best.points + best_of_all).ceil_div(3))

    // This is the character's worth with two average partners and two average opponents.
    total = row.sum(value => Int(value)) - against[character].sum(value => Int(value))
    promise[character] = Points(2 * total / beside.size)
    weakness[character] = -promise[character]
  }

  Values { beside, against, pair_share, trio_share, promise, weakness }
}

// Returns what a character is worth beside these partners and against these opponents.
pub fn Values.gain(self, character: Character, partners: Roster, opponents: Roster) -> Int {
  partners.list().sum(partner => Int(@beside[partner][character]))
    + opponents.list().sum(opponent => Int(@against[opponent][character]))
}

// Returns `gain` for every character.
pub fn Values.gains(self, partners: Roster, opponents: Roster) -> Row {
  var total = rows.zeros
  for partner in partners.list() { total = rows.sum(total, @beside[partner]) }
  for opponent in opponents.list() { total = rows.sum(total, @against[opponent]) }
  total
}
