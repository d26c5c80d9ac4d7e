// A slip in a shortcut seldom changes the advice. It far more often leaves a verdict that says more
// than is true, which a later question may or may not lean on. So these tests check all that each
// verdict says, by trying every draft.
import random
import /tests/games
import ./board { Board }
import ./game { Game }
import ./position { Side }
import ./roles
import ./setup { Setup }
import ./turns { Turn }
import ./values { Values }

// What blue gains over these turns, when each team picks only characters that it's `allowed`.
fn Search.plain_value(
  self,
  position: Position<R>,
  turns: [Turn],
  allowed: [Roster; 2],
  low: Int,
  high: Int,
) -> Int {
  [turn, ..] = turns else {
    short = Team.all.map(team => @plain_forfeits(position.side(team), allowed[Int(team)]))
    return (short[1] - short[0]) * forfeit_cost
  }

  team = turn.team()
  side = position.side(team)
  choices = if turn is :pick(_) {
    side.legal_picks(@rules).intersection(allowed[Int(team)])
  } else {
    side.available
  }

  if choices.is_empty() {
    gain = -team.signed(forfeit_cost)
    return gain + @plain_value(position, turns[1..], allowed, low - gain, high - gain)
  }

  var alpha = low, beta = high
  for choice in choices.list() {
    gain = if turn is :pick(_) { team.signed(side.gains.at(choice)) } else { 0 }
    var next = position
    if turn is :ban(_) {
      next.ban(roster.only(choice))
    } else {
      next = position.after_pick(@rules, team, choice)
    }

    value = gain + @plain_value(next, turns[1..], allowed, alpha - gain, beta - gain)
    if team is :blue { alpha = max(alpha, value) } else { beta = min(beta, value) }
    if alpha >= beta { break }
  }

  if team is :blue { alpha } else { beta }
}

// How many of its picks past the horizon a team would forfeit. It may count on a plentiful role.
fn Search.plain_forfeits(self, side: Side<R>, allowed: Roster) -> Int {
  Supply { team_size, later_picks, plentiful, .. } = @supplies[Int(side.team)]
  if later_picks == 0 or side.picked.count() + later_picks < team_size { return later_picks }

  var short = later_picks, assignments = side.assignments
  offered = side.available.intersection(allowed).list().map(c => side.pool(@rules).roles[c])
  for own_roles in offered + roles.list(plentiful).map(role => u8(1) << role) {
    if short > 0 and own_roles & assignments.open_roles() != 0 {
      (short, assignments) = (short - 1, assignments.joined_by(own_roles))
    }
  }

  short
}

// The winner has to win by its margin, with no picks but those that it relies on.
fn Search.expect_true(self, verdict: Verdict, position: Position<R>, at: Size, target: Int) {
  var allowed = [roster.anyone; 2]
  allowed[Int(verdict.winner)] = verdict.relies_on
  harder = target + verdict.winner.signed(verdict.margin)
  turns = @rules.game.turns[at..@stages.size]
  value = @plain_value(position, turns, allowed, harder - 1, harder)
  expect (value >= harder) == (verdict.winner is :blue)
}

// A finding has to hold with no bans but those that it needs.
fn Search.expect_found(self, found: Finding, position: Position<R>, at: Size, target: Int) {
  var after_bans = position
  after_bans.ban(found.needs_banned)
  @expect_true(found.verdict, after_bans, at, target)
}

fn Search.expect_true_notes(self, position: Position<R>, at: Size, target: Int) {
  available = position.side(:blue).available.list()
  for first in available {
    for second in available.filter(second => second >= first) {
      banned = roster.of([first, second])
      if @books[@stages[at].round].finding_after(banned, target) is some(found) {
        @expect_found(found, position, at + banned.count(), target)
      }
    }
  }
}

fn expect_true_verdicts(edit rng: random.Rng, setup: Setup, turns_left: Int, end: Size = 256) {
  horizon = (setup.turns.first_items(end).find_last_where(turn => turn is :pick(_)) else return) + 1
  var start = Board.new(Game.new(setup))
  while start.turns_taken() + turns_left < horizon {
    if rng.choice(start.choices().list()) is some(choice) {
      start.make(choice)
    } else {
      start.skip()
    }
  }

  match start.game.values {
    :narrow(table) => expect_true_from(edit rng, start, table, horizon)
    :wide(table) => expect_true_from(edit rng, start, table, horizon)
  }
}

// Asks one search about targets near the true value, so that later answers are built from earlier
// ones.
fn expect_true_from<R: Row>(edit rng: random.Rng, start: Board, table: Values<R>, horizon: Size) {
  rules = Rules.new(start.game, table)
  var searcher = Search.new(rules, Meter.new(0, Int.max_value()))
  at = start.turns_taken()
  root = Position.of(start, rules)
  searcher.start_pass(root, at, start.game.turns[..horizon])

  value = searcher.plain_value(
    root,
    start.game.turns[at..horizon],
    [roster.anyone; 2],
    -infinity,
    infinity,
  )
  near = [value + 1, value, value - rng.below(20), value + 1 + rng.below(20)]
  for target in near + [1, -1, 2, -2].map(forfeits => value + forfeits * forfeit_cost) {
    // This leaves the memo with an answer for only some of the candidates.
    if searcher.stages[at].is_pick and searcher.stages[at].run == 1 {
      some_candidates = roster.of(start.choices().list().filter(_ => rng.chance(0.5)))
      _ = searcher.decide(root, at, target, some_candidates, () => false)
    }

    verdict = searcher.decide(root, at, target, roster.anyone, () => false)
    expect (verdict.winner is :blue) == (value >= target)
    searcher.expect_true(verdict, root, at, target)
    if not searcher.stages[at].is_pick { searcher.expect_true_notes(root, at, target) }
  }
}

type GameKind = any_order | round_first | crowded | split_reply

// Returns a game, and how many of its turns are to be searched.
fn game_of(edit rng: random.Rng, kind: GameKind) -> (Setup, Int) {
  match kind {
    :any_order => {
      characters = 7 + rng.below(6)
      (games.random_setup(edit rng, characters, 7), 6)
    }
    :round_first => games.round_setup(edit rng)
    :crowded => (games.crowded_setup(edit rng), 5 + rng.below(4))
    :split_reply => (games.setup_with_turns(edit rng, 14, "BbBRbR"), 5)
  }
}

fn expect_true_in_game(kind: GameKind, seed: Int) {
  var rng = random.new(seed)
  (setup, turns_left) = game_of(edit rng, kind)
  expect_true_verdicts(edit rng, setup, turns_left)
}

fn expect_true_for_real_teams(kind: GameKind, seed: Int) {
  var rng = random.new(seed)
  (shared_game, turns_left) = game_of(edit rng, kind)
  setup = games.for_real_teams(edit rng, shared_game)
  expect_true_verdicts(edit rng, setup, turns_left)
}

test "every verdict is true, with just the picks that it relies on" (seed: Int) {
  expect_true_in_game(:any_order, seed)
}

test "every verdict and note on a round of bans is true" (seed: Int) {
  expect_true_in_game(:round_first, seed)
}

test "every verdict is true when a captain may have to ban what it needs" (seed: Int) {
  expect_true_in_game(:crowded, seed)
}

test "every verdict is true when a ban comes between a team's replies" (seed: Int) {
  expect_true_in_game(:split_reply, seed)
}

test "every verdict and note is true for real teams" (kind: GameKind, seed: Int) {
  expect_true_for_real_teams(kind, seed)
}

test "every verdict and note is true when bans can empty a pool" (seed: Int) {
  var rng = random.new(seed)
  (setup, turns_left) = games.thin_pool_setup(edit rng)
  expect_true_verdicts(edit rng, setup, turns_left)
}

test "every verdict and note is true when roles can run out past the horizon" (seed: Int) {
  var rng = random.new(seed)
  setup = games.few_each_setup(edit rng)
  expect_true_verdicts(edit rng, setup, 3 + rng.below(4), end: 4 + rng.below(7))
}

// Each of these shows a slip that few generated games do, some only one in tens of thousands. They
// were found by taking the named check out. A change to the generators makes them ordinary games.
test "every verdict is true in the rare games that need each of the search's checks" {
  rare_games: List<(GameKind, Int)> = [
    (:round_first, 224),  // decide_after_ban's `is_complete`
    (:crowded, 219),
    (:crowded, 39),  // decide_round's `can_ban_outside`
    (:crowded, 280),
    (:crowded, 376),  // decide_ban's need for the candidates that were already banned
    (:crowded, 876),
    (:crowded, 12),  // won_by_ban's `can_ban_outside`
    (:crowded, 267),
    (:crowded, 7682),  // won_by_ban's `fragile`
    (:crowded, 9867),
    (:any_order, 249),  // What try_openers relies on for the openers that a plan beat
    (:round_first, 1794),
    (:crowded, 217),  // outlast_bans's `can_ban_outside`
    (:crowded, 557),
    (:crowded, 78),  // The bans that sift_openers's wins need
    (:round_first, 101),
    (:crowded, 21),  // The bans that its shields need
    (:round_first, 2),
    (:split_reply, 54),  // beat_openers_by_plan's test of `reply_run`
    (:split_reply, 111),
    (:crowded, 19_841),  // plans.beat's `can_keep_plan`
    (:crowded, 26_505),
  ]

  (kind, seed) = rare_games[each(0..rare_games.size)]
  expect_true_in_game(kind, seed)
}
