import ./ranking { Passes }
import ./setup { Pair, Setup }

// Characters 0 and 1 have the same role, and 0 gains 5 with 2.
fn opening() -> Board {
  Board.new(Game.new(Setup {
    turns: [:pick(:blue), :ban(:red), :pick(:blue), :ban(:red)],
    roles: [[0], [0], [1], [1], [1]],
    partnerships: [Pair { first: 0, second: 2, value: 5 }],
  }))
}

fn advice_after(moves: List<u8>, gain: Int) -> Advice {
  pass = Pass { horizon: 3, lines: [Line { gain, moves: moves.reversed() }] }
  advice_from(opening(), Passes { first: [1], deeper: [pass], examined: 0 })
}

test "a line that plays out is reported, with the bans after it" {
  advice = advice_after([0, 3, 2], 5)
  expect advice.turns_searched == 4 and advice.choices[0].score == :exact(5)
  expect advice.choices[0].replies.map(move => move.character) == [3, 2, 1]
}

test "if the search proposes a bad line, the captain gets the pass before it" {
  (moves, gain): (List<u8>, Int) = each(
    ([0, 2, 2], 5),           // It picks a banned character.
    ([0, 3, 0], 0),           // It picks a character twice.
    ([0, 3, 1], 0),           // It picks two for one role.
    ([0, 3, 9], 0),           // There is no such character.
    ([0, 3], -forfeit_cost),  // It forfeits a pick that could be made.
    ([0, 2], 5),              // It expects a ban to be missed.
    ([0, 3], 0),              // It stops short of the horizon.
    ([0, 3, 2, 1], 5),        // It goes past the horizon.
    ([0, 3, 2], 6),           // It doesn't gain what it says.
  )
  advice = advice_after(moves, gain)
  expect advice.turns_searched == 1
  expect advice.choices
    == [Choice { character: 1, score: :estimate(0), forfeits: 0, forfeit_lead: 0, replies: [] }]
}
