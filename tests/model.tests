// The rules of a draft, written slowly and plainly. This uses only the package's input types.
import pickban { Member, Setup, Team, Turn }

// Each step is the character that was chosen in that turn, or none for a forfeit or a missed ban.
pub data Model { setup: Setup, steps: List<Int?> = [] }

pub fn Model.picks(self, team: Team) -> List<Int> {
  var picks = List<Int>()
  for at, step in @steps {
    if @setup.turns[at] == :pick(team) and step is some(character) { picks.push(character) }
  }

  picks
}

pub fn Model.is_gone(self, character: Int) -> Bool {
  @steps.has(character) or @setup.used_up.has(character)
}

pub fn Model.legal_choices(self) -> List<Int> {
  turn = @setup.turns.get(@steps.size) else return []
  unused = List.filled_by(@setup.roles.size, c => c).filter(c => not @is_gone(c))
  :pick(team) = turn else return unused
  picks = @picks(team)
  unused.filter(character => @can_assign(team, picks + [character], []))
}

// How many roles a team has some character for, before any are picked or banned.
pub fn Model.roles_covered(self, team: Team) -> Int { Set.of(@usable_roles(team)).size }

// The roles that the setup gives to anybody, and that this team has no usable character for.
pub fn Model.empty_roles(self, team: Team) -> List<Int> {
  members = (@setup.blue_pool else []) + (@setup.red_pool else [])
  given = @setup.roles.flatten() + members.flat_map(member => member.roles)
  [0, 1, 2, 3, 4, 5, 6, 7].filter(role => given.has(role) and not @usable_roles(team).has(role))
}

fn Model.usable_roles(self, team: Team) -> List<Int> {
  usable = List.filled_by(@setup.roles.size, c => c).filter(c => not @setup.used_up.has(c))
  usable.flat_map(character => @roles(team, character))
}

pub fn Model.roles(self, team: Team, character: Int) -> List<Int> {
  listed = if team == :red { @setup.red_pool } else { @setup.blue_pool }
  pool = listed else return @setup.roles[character]
  pool.filter(member => member.character == character).flat_map(member => member.roles)
}

fn Model.can_assign(self, team: Team, picks: [Int], used: [Int]) -> Bool {
  [first, ..] = picks else return true
  @roles(team, first)
    .any(role => not used.has(role) and @can_assign(team, picks[1..], used + [role]))
}

pub fn Model.lineup(self, team: Team) -> List<Member> {
  picks = @picks(team).sorted()
  picks.map(character => {
    others = picks.filter(other => other != character)
    roles = [0, 1, 2, 3, 4, 5, 6, 7].filter(
      role => @roles(team, character).has(role) and @can_assign(team, others, [role])
    )
    Member { character, roles }
  })
}

pub fn Model.skip_forfeited_picks(edit self) {
  while @steps.size < @setup.turns.size and @legal_choices().is_empty() { @steps.push(none) }
}

// Returns the turn of the last move, which may be a missed ban.
pub fn Model.last_move(self) -> Int? {
  List.filled_by(@steps.size, at => at).find_last_where(at => not @is_forfeit(at))
}

fn Model.is_forfeit(self, at: Int) -> Bool { @steps[at] is none and @setup.turns[at] is :pick(_) }

// Returns the draft with a team's new pool, or none if the pool is refused.
pub fn Model.with_pool(self, team: Team, pool: List<Member>?) -> Model? {
  var next = copy self
  if team == :red { next.setup.red_pool = pool } else { next.setup.blue_pool = pool }
  if next.roles_covered(team) < @setup.turns.count(turn => turn == :pick(team)) { return none }
  if not next.can_assign(team, @picks(team), []) { return none }

  next.steps.truncate((@last_move() else -1) + 1)
  for at in 0..next.steps.size {
    before = Model { setup: next.setup, steps: copy next.steps[..at] }
    if @is_forfeit(at) and not before.legal_choices().is_empty() { return none }
  }

  next.skip_forfeited_picks()
  next
}

pub fn Model.comfort(self, team: Team, character: Int) -> Int {
  listed = if team == :red { @setup.red_comfort } else { @setup.blue_comfort }
  listed.first_where(entry => entry.character == character)?.value else 0
}

pub fn Model.lead(self, team: Team) -> Int {
  (own, theirs) = (@picks(team), @picks(rival(team)))
  var lead = own.sum(c => @comfort(team, c)) - theirs.sum(c => @comfort(rival(team), c))
  for pair in @setup.partnerships {
    if own.has(pair.first) and own.has(pair.second) { lead += pair.value }
    if theirs.has(pair.first) and theirs.has(pair.second) { lead -= pair.value }
  }

  for pair in @setup.matchups {
    if own.has(pair.first) and theirs.has(pair.second) { lead += pair.value }
    if theirs.has(pair.first) and own.has(pair.second) { lead -= pair.value }
  }

  lead
}

// How many players a team would end the whole draft short, even if it could have every character
// that's still available.
pub fn Model.forfeits(self, team: Team) -> Int {
  picks = @picks(team)
  most = picks.size + @setup.turns[@steps.size..].count(turn => turn == :pick(team))
  unused = List.filled_by(@setup.roles.size, c => c).filter(c => not @is_gone(c))

  // These are all the sets of roles, as bits, that its picks and some of the others could fill.
  var fillable = Set.of([0]), players = picks.size
  for index, character in picks + unused {
    if players == most { break }
    var next = if index < picks.size { Set<Int>() } else { copy fillable }
    for role in @roles(team, character) {
      for filled in fillable {
        if (filled >> role) & 1 == 1 { continue }
        next.add(filled | (1 << role))
        players = max(players, filled.count_ones() + 1)
      }
    }

    fillable = next
  }

  @setup.turns.count(turn => turn == :pick(team)) - players
}

// A team wants to forfeit fewer picks than its rival, and then to lead in points.
pub fn Model.standing(self, team: Team) -> (Int, Int) {
  (@forfeits(rival(team)) - @forfeits(team), @lead(team))
}

// Takes a step, and then tries every draft until `horizon` turns have been taken.
pub fn Model.standing_after(edit self, step: Int?, team: Team, horizon: Int) -> (Int, Int) {
  @steps.push(step)
  standing = @minimax(team, horizon)
  _ = @steps.pop()
  standing
}

fn Model.minimax(edit self, team: Team, horizon: Int) -> (Int, Int) {
  if @steps.size == horizon { return @standing(team) }
  is_own_turn = [Turn.pick(team), :ban(team)].has(@setup.turns[@steps.size])
  var standings = List<(Int, Int)>()
  for character in @legal_choices() { standings.push(@standing_after(character, team, horizon)) }
  best = if is_own_turn { standings.max() } else { standings.min() }
  best else @standing_after(none, team, horizon)
}

fn rival(team: Team) -> Team {
  if team == :red { :blue } else { :red }
}
