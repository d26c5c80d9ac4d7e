import random
import ./board { Board }
import ./game { Game }
import ./setup { Pair, Setup }

const character_count = 12

// Character c has the one role c % 4.
fn random_board(edit rng: random.Rng) -> Board {
  var setup = Setup { turns: [:pick(:blue)], roles: List.filled_by(character_count, c => [c % 4]) }
  for first in 0..character_count {
    for second in 0..first {
      setup.partnerships.push(Pair { first, second, value: rng.below(9) - 4 })
    }
  }

  var draft = Board.new(Game.new(setup))
  draft.make(0)
  draft
}

test "the scans find the members of every pair and trio that's above the floor" (seed: Int) {
  var rng = random.new(seed)
  draft = random_board(edit rng)
  :narrow(table) = draft.game.values else panic("the values are small")
  rules = Rules.new(draft.game, table)
  start = Position.of(draft, rules)
  own = start.side(:blue)
  members = own.legal_picks(rules)
  floor = rng.below(30) - 10

  var in_pairs = Roster {}, in_trios = Roster {}, examined = 0
  for a in members.list() {
    for b in members.list().filter(b => b % 4 != a % 4) {
      pair = table.gain(:blue, a, roster.of([0]), Roster {})
        + table.gain(:blue, b, roster.of([0, a]), Roster {})
      if pair > floor { in_pairs = in_pairs.plus(a) }
      for c in members.list().filter(c => c % 4 != a % 4 and c % 4 != b % 4) {
        if pair + table.gain(:blue, c, roster.of([0, a, b]), Roster {}) > floor {
          in_trios = in_trios.plus(a)
        }
      }
    }
  }

  expect in_pairs_above(rules, own, own.gains, members, floor, edit examined) == in_pairs
  expect in_trios_above(rules, own, own.gains, members, floor, edit examined) == in_trios
}
