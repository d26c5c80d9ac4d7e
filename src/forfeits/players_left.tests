import random
import /tests/games
import ../board { Board }
import ../game { Game }
import ../setup { Setup }

fn expect_same_players<R: Row>(draft: Board, rules: Rules<R>, horizon: Size) {
  (root, at) = (Position.of(draft, rules), draft.turns_taken())
  ahead = draft.game.turns[at..horizon]
  for team in Team.all {
    own = Supply.new(rules, root, team, at, ahead)
    (side, picks) = (root.side(team), picks_by(team, ahead))
    players = draft.picks_left(team) - draft.later_forfeits(team)
    expect own.players(rules, side, picks) == players == own.reserve(rules, side, picks).players
  }
}

test "both ways of counting a team's players agree with the board" (seed: Int) {
  var rng = random.new(seed)
  var draft = Board.new(Game.new(games.few_each_setup(edit rng)))
  while draft.next_turn() is not none {
    horizon = draft.turns_taken() + rng.below(draft.game.turns.size - draft.turns_taken()) + 1
    match draft.game.values {
      :narrow(table) => expect_same_players(draft, Rules.new(draft.game, table), horizon)
      :wide(table) => expect_same_players(draft, Rules.new(draft.game, table), horizon)
    }

    if rng.choice(draft.choices().list()) is some(choice) {
      draft.make(choice)
    } else {
      draft.skip()
    }
  }
}

// Role 0 has one character, and role 1 has plenty.
test "a team that was denied its pick can't make up for it from a plentiful role" {
  turns = games.turns_of("rBB")
  draft = Board.new(Game.new(Setup { turns, roles: [[0], [1], [1], [1]] }))
  :narrow(table) = draft.game.values else panic("the values are small")
  rules = Rules.new(draft.game, table)
  var root = Position.of(draft, rules)
  own = Supply.new(rules, root, :blue, 0, turns[..2])
  expect own.is_scarce and own.plentiful == 0b10
  root.deny(:blue, roster.anyone)
  expect own.reserve(rules, root.side(:blue), 0).players == 0
}
