// Textbook alpha-beta, with none of the package's shortcuts. It reaches larger games than the model
// does, and it also knows how ties are ranked. This uses only the package's input types.
import pickban { Setup, Team }
import ./model { Model }

const forfeit_cost = 1 << 40
const infinity = 1 << 50

type Plain {
  setup: Setup,

  // roles[t][c] has the roles in which team t plays character c.
  roles: List<List<List<Int>>>,
  comfort: List<List<Int>>,
  partnership: List<List<Int>>,
  matchup: List<List<Int>>,
  team_sizes: List<Int>,
  is_used: List<Bool>,
  picks: [List<Int>; 2] = [[], []],
}

// Returns the best choices, each with its lead in forfeits and in points.
pub fn ranking(start: Model, turns_searched: Int, count: Size) -> List<(Int, Int, Int)> {
  var plain = Plain.new(start)
  at = start.steps.size
  turn = start.setup.turns[at]
  lead = start.lead(plain.mover(at))
  picker = if turn is :pick(_) { Int(plain.mover(at)) } else { 1 - Int(plain.mover(at)) }
  var order = start.legal_choices().sorted_by(c => -plain.gain(picker, c) - plain.promise(c))
  var leaders = List<(Int, Int)>()
  for horizon in at + 1..=at + turns_searched {
    if horizon > at + 1 and start.setup.turns[horizon - 1] is :ban(_) { continue }
    if turn is :ban(_) {
      order = order.filter(c => not plain.roles[picker][c].is_empty())
        + order.filter(c => plain.roles[picker][c].is_empty())
    }

    leaders = plain.leaders(order, at, horizon, count)
    first = leaders.map(leader => leader.0)
    order = first + order.filter(character => not first.has(character))
  }

  leaders.map(((character, value)) => {
    (forfeits, points) = split(value)
    (character, forfeits, lead + points)
  })
}

// Returns a team's standing once `horizon` turns have been taken, if both teams play their best.
pub fn best_standing(start: Model, team: Team, horizon: Int) -> (Int, Int) {
  at = start.steps.size
  if at == horizon { return start.standing(team) }

  var plain = Plain.new(start)
  value = plain.value(at, horizon, -infinity, infinity)
  (forfeits, points) = split(if plain.mover(at) == team { value } else { -value })
  (forfeits, start.lead(team) + points)
}

fn split(value: Int) -> (Int, Int) {
  forfeits = (value + forfeit_cost / 2).floor_div(forfeit_cost)
  (forfeits, value - forfeits * forfeit_cost)
}

fn Plain.new(start: Model) -> Plain {
  count = start.setup.roles.size
  var partnership = List.filled(count, List.filled(count, 0)), matchup = copy partnership
  for pair in start.setup.partnerships {
    partnership[pair.first][pair.second] = pair.value
    partnership[pair.second][pair.first] = pair.value
  }

  for pair in start.setup.matchups {
    matchup[pair.first][pair.second] = pair.value
    matchup[pair.second][pair.first] = -pair.value
  }

  is_used = List.filled_by(count, character => start.is_gone(character))
  picks = [start.picks(:blue), start.picks(:red)]
  roles = Team.all.map(team => List.filled_by(count, character => start.roles(team, character)))
  comfort = Team.all.map(team => List.filled_by(count, character => start.comfort(team, character)))
  team_sizes = Team.all.map(team => start.setup.turns.count(turn => turn == :pick(team)))
  Plain { setup: start.setup, roles, comfort, partnership, matchup, team_sizes, is_used, picks }
}

fn Plain.leaders(edit self, order: [Int], at: Int, horizon: Int, count: Size) -> List<(Int, Int)> {
  var leaders = List<(Int, Int)>()
  for character in order {
    to_beat = leaders.get(count - 1).map(last => last.1) else -infinity
    leaders.push((character, @value_after(character, at, horizon, to_beat, infinity)))
    leaders.sort_by(leader => -leader.1)
    leaders.truncate(count)
  }

  leaders
}

// Returns the points that the team that has this turn gains from here to the horizon, and its lead
// in forfeits there.
fn Plain.value(edit self, at: Int, horizon: Int, alpha: Int, beta: Int) -> Int {
  var best: Int? = none
  for character in 0..@is_used.size {
    if not @is_legal(at, character) { continue }
    value = max(best else alpha, @value_after(character, at, horizon, best else alpha, beta))
    if value >= beta { return value }
    best = value
  }

  best else @value_from_next_turn(0, at, horizon, alpha, beta)
}

fn Plain.value_after(
  edit self,
  character: Int,
  at: Int,
  horizon: Int,
  alpha: Int,
  beta: Int,
) -> Int {
  (team, is_pick) = (Int(@mover(at)), @setup.turns[at] is :pick(_))
  gain = if is_pick { @gain(team, character) } else { 0 }
  @is_used[character] = true
  if is_pick { @picks[team].push(character) }
  value = @value_from_next_turn(gain, at, horizon, alpha, beta)
  if is_pick { _ = @picks[team].pop() }
  @is_used[character] = false
  value
}

fn Plain.value_from_next_turn(
  edit self,
  gain: Int,
  at: Int,
  horizon: Int,
  alpha: Int,
  beta: Int,
) -> Int {
  if at + 1 == horizon {
    team = Int(@mover(at))
    return gain + (@forfeits(1 - team) - @forfeits(team)) * forfeit_cost
  }

  if @mover(at + 1) == @mover(at) {
    return gain + @value(at + 1, horizon, alpha - gain, beta - gain)
  }

  gain - @value(at + 1, horizon, gain - beta, gain - alpha)
}

// How many players a team would end short if it could have everyone who's left. This is the
// textbook matching, which moves those who have a role to another whenever that makes room.
fn Plain.forfeits(self, team: Int) -> Int {
  var short = @team_sizes[team], holders = [-1; 8]
  for character, is_used in @is_used {
    if short == 0 { break }
    if is_used and not @picks[team].has(character) { continue }
    var tried = [false; 8]
    if @give_role(team, character, edit holders, edit tried) { short -= 1 }
  }

  short
}

fn Plain.give_role(
  self,
  team: Int,
  character: Int,
  edit holders: [Int; 8],
  edit tried: [Bool; 8],
) -> Bool {
  for role in @roles[team][character] {
    if replace(edit tried[role], true) { continue }
    if holders[role] == -1 or @give_role(team, holders[role], edit holders, edit tried) {
      holders[role] = character
      return true
    }
  }

  false
}

fn Plain.mover(self, at: Int) -> Team {
  match @setup.turns[at] {
    :pick(team) | :ban(team) => team
  }
}

fn Plain.is_legal(self, at: Int, character: Int) -> Bool {
  if @is_used[character] { return false }
  :pick(team) = @setup.turns[at] else return true
  @roles[Int(team)][character].any(role => @can_assign(team, @picks[Int(team)], 1 << role))
}

fn Plain.can_assign(self, team: Team, picks: [Int], used: Int) -> Bool {
  [first, ..] = picks else return true
  @roles[Int(team)][first].any(
    role => (used >> role) & 1 == 0 and @can_assign(team, picks[1..], used | (1 << role))
  )
}

fn Plain.gain(self, team: Int, character: Int) -> Int {
  @comfort[team][character]
    + @picks[team].sum(partner => @partnership[character][partner])
    + @picks[1 - team].sum(opponent => @matchup[character][opponent])
}

fn Plain.promise(self, character: Int) -> Int {
  2 * (@partnership[character].sum() + @matchup[character].sum()) / @is_used.size
}
