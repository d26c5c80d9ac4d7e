// What a board's fields are, given its steps.
part of board

pub spec fn available_after(game: Game, steps: [Character?]) -> Roster {
  claim every c in 0..256 {
    result.has(c)
      == (c < game.setup.roles.size and not game.setup.used_up.has(c) and not steps.has(c))
  }

  step = steps.last() else return game.usable
  earlier = available_after(game, steps[..steps.size - 1])
  if step is some(character) { earlier.minus(character) } else { earlier }
}

pub spec fn roster_of(picks: [Character]) -> Roster {
  claim every c in 0..256 { result.has(c) == picks.has(c) }

  last = picks.last() else return Roster {}
  roster_of(picks[..picks.size - 1]).plus(last)
}

pub spec fn seen_by(team: Team, value: Int) -> Int {
  if team is :blue { value } else { -value }
}

// The points in a value, without its forfeits.
pub spec fn points_in(value: Int) -> Int {
  (value + forfeit_cost / 2).floor_mod(forfeit_cost) - forfeit_cost / 2
}

pub spec fn blue_value_after(game: Game, steps: [Character?]) -> Int {
  claim -steps.size * forfeit_cost <= result <= steps.size * forfeit_cost

  step = steps.last() else return 0
  earlier = steps[..steps.size - 1]
  before = blue_value_after(game, earlier)
  some(:pick(team)) = game.turns.get(earlier.size) else return before
  character = step else return before - seen_by(team, forfeit_cost)
  if character >= game.setup.roles.size { return before }
  partners = roster_of(picks_in(game, earlier, team))
  opponents = roster_of(picks_in(game, earlier, team.other()))
  before + seen_by(team, game.gain(team, character, partners, opponents))
}

proof fn picks_are_steps(game: Game, steps: [Character?], team: Team) {
  claim every pick in picks_in(game, steps, team) { steps.has(pick) }

  if steps.size > 0 { picks_are_steps(game, steps[..steps.size - 1], team) }
}

// A game has a character for every turn, so this shows that there's always somebody to ban.
proof fn each_turn_takes_one(game: Game, steps: [Character?]) {
  require is_played_fairly(game, steps)
  claim available_after(game, steps).size() >= game.usable.size() - steps.size

  if steps.last() is some(step) {
    earlier = steps[..steps.size - 1]
    each_turn_takes_one(game, earlier)
    if step is some(character) {
      roster.has_one_fewer(available_after(game, earlier), character)
    }
  }
}

pub proof fn fair_play_keeps_the_rules(game: Game, steps: [Character?]) {
  require is_played_fairly(game, steps)
  claim has_no_repeats(steps) and has_none_used_up(game, steps)
  claim has_assignable_teams(game, steps) and keeps_to_pools(game, steps)

  if steps.size > 0 { fair_play_keeps_the_rules(game, steps[..steps.size - 1]) }
}

pub proof fn fair_play_starts_fairly(game: Game, steps: [Character?], count: Int) {
  require is_played_fairly(game, steps) and 0 <= count <= steps.size
  claim is_played_fairly(game, steps[..count])

  if count < steps.size {
    fair_play_starts_fairly(game, steps[..steps.size - 1], count)
  }
}

pub proof fn pools_change_no_value(game: Game, other: Game, steps: [Character?]) {
  require game.turns == other.turns and identical(game.values, other.values)
  claim every team: Team { picks_in(game, steps, team) == picks_in(other, steps, team) }
  claim blue_value_after(game, steps) == blue_value_after(other, steps)

  if steps.size > 0 { pools_change_no_value(game, other, steps[..steps.size - 1]) }
}

pub proof fn forfeits_change_no_points(game: Game, steps: [Character?], count: Int) {
  require 0 <= count <= steps.size and every at in count..steps.size { steps[at] is none }
  claim every team: Team {
    points_in(seen_by(team, blue_value_after(game, steps)))
      == points_in(seen_by(team, blue_value_after(game, steps[..count])))
  }

  if count < steps.size {
    forfeits_change_no_points(game, steps[..steps.size - 1], count)
  }
}

proof fn undoes_itself(members: Roster, character: Character) {
  claim if members.has(character) { members.minus(character).plus(character) == members } by {
    cases character
  }

  claim if not members.has(character) { members.plus(character).minus(character) == members } by {
    cases character
  }
}
