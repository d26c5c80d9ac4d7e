// Rules out many of a team's candidates at once. If the other team names all of its picks in
// advance, it can only do worse than by waiting. Against such a plan, a draft's value is a plain
// sum, and a few scans find every candidate that could still be part of a high enough one.
import cpu/simd512
import ./board { forfeit_cost }
import ./closing { pair_leaders }
import ./position { Position, Rules, Side }
import ./roles { Assignments }
import ./roster { Character, Roster }
import ./rows { Row }
import ./schedule { Stage, TurnCount }
import ./turns { Team }
import ./verdict { Gain, Target, Verdict, need_of }

// These only limit the effort. A candidate that isn't ruled out gets searched.
const max_picks = 3
const max_spoilers = 5
const extra_plans = 4
const max_pair_leaders = 40
const max_trio_leaders = 30

// `sure_picks` has those that all of the plans start with.
pub data Beaten {
  candidates: Roster = Roster {},
  relies_on: Roster = Roster {},
  sure_picks: Roster = Roster {},
}

// The team to pick, and what it would take to beat it.
pub data Attack {
  stage: Stage,
  target: Target,
  candidates: Roster,

  // The characters that its later picks can come from.
  teammates: Roster,

  // How many of the other team's picks come before it can take or ban any of them, and how many
  // turns it has to do that to the rest.
  sure_picks: TurnCount,
  spoilers: Size,
}

pub spec fn Attack.suits<R: Row>(self, rules: Rules<R>, position: Position<R>) -> Bool {
  @stage.picks[Int(@stage.team)] >= 1
    and @sure_picks <= @stage.picks[Int(@stage.team.other())]
    and rules.covers(@teammates)
    and position.has_room(rules, @stage.picks[0] + @stage.picks[1])
}

// No plan's scans examine more drafts than this.
const max_scanned = 1 << 14

// Some picks by the other team. The team to pick has to get above the floor, by these gains.
type Plan<R: Row> {
  gains: R,
  floor: Gain,
  their_team: Team,
  their_gains: R,
  assignments: Assignments,
  members: Roster,
}

// Whether the plan can take this many more picks, and then one by the team to pick.
spec fn Plan.has_room(self, rules: Rules<R>, picks: Int) -> Bool {
  rules.values.room(@gains) > picks
    and rules.values.room(@their_gains) > picks
    and @floor.abs() + picks * rows.max_points <= 1 << 54
}

// The plans start with the picks in `hint`, if there is one, and don't use banned characters. Each
// draft whose last pick is scanned for adds 1 to `examined`.
pub simd fn beat<R: Row>(
  rules: Rules<R>,
  position: Position<R>,
  attack: Attack,
  banned: Roster,
  hint: Verdict?,
  edit examined: Int,
) -> Beaten {
  proved require attack.suits(rules, position) and examined == 0
  claim 0 <= examined <= 10 * max_scanned and result.candidates.lies_in(attack.candidates)

  simd512.enable()
  team = attack.stage.team
  if attack.stage.picks[Int(team)] > max_picks
      or attack.spoilers > max_spoilers
      or need_of(team, attack.target) < -forfeit_cost / 2 {
    return Beaten {}
  }

  own = position.side(team)
  other = position.side(team.other())
  var start = Plan {
    gains: own.gains,
    floor: need_of(team, attack.target) - 1,
    their_team: other.team,
    their_gains: other.gains,
    assignments: other.assignments,
    members: Roster {},
  }

  available = other.available.difference(banned)
  for index in 0..attack.sure_picks {
    invariant start.has_room(rules, attack.stage.picks[Int(team.other())] - index)

    wanted =
      hint.map(found => Character(if index == 0 { found.choice } else { found.second_choice }))
    if not start.extend(rules, available, wanted) { return Beaten {} }
  }

  beaten = if attack.sure_picks == attack.stage.picks[Int(team.other())] {
    Beaten { candidates: start.beats(rules, own, attack, edit examined), relies_on: start.members }
  } else {
    beat_despite_spoilers(rules, own, attack, start, available, edit examined)
  }

  can_keep_plan = rules.game.can_ban_outside(beaten.relies_on, attack.stage.last_reply_ban)
  if beaten.candidates.is_empty() or not can_keep_plan { return Beaten {} }
  Beaten { ..beaten, sure_picks: start.members }
}

// Finishes the plan in several ways that share no character. A candidate loses if more of those
// beat it than its team can spoil.
inline fn beat_despite_spoilers<R: Row>(
  rules: Rules<R>,
  own: Side<R>,
  attack: Attack,
  start: Plan<R>,
  available: Roster,
  edit examined: Int,
) -> Beaten {
  proved require attack.spoilers <= max_spoilers
    and rules.covers(attack.teammates)
    and examined == 0
  proved require attack.sure_picks <= attack.stage.picks[Int(attack.stage.team.other())]
  proved require start.has_room(
    rules,
    attack.stage.picks[Int(attack.stage.team.other())] - attack.sure_picks,
  )
  claim 0 <= examined <= 10 * max_scanned and result.candidates.lies_in(attack.candidates)

  // beaten_by[n] has the candidates that more than n plans beat.
  var beaten_by = [Roster {}; max_spoilers + 1], beaten = Beaten {}, used = start.members
  their_picks = attack.stage.picks[Int(attack.stage.team.other())]
  for tried in 0..attack.spoilers + extra_plans + 1 {
    invariant 0 <= examined <= tried * max_scanned and beaten.candidates.lies_in(attack.candidates)
    invariant every beaten_so_often in beaten_by { beaten_so_often.lies_in(attack.candidates) }

    var plan = copy start
    for made in attack.sure_picks..their_picks {
      invariant plan.has_room(rules, their_picks - made)

      if not plan.extend(rules, available.difference(used), none) { return beaten }
    }

    used = used.union(plan.members)
    losers = plan.beats(rules, own, attack, edit examined).difference(beaten.candidates)
    if losers.is_empty() { break }
    for n in reverse 0..attack.spoilers {
      beaten_by[n + 1] = beaten_by[n + 1].union(beaten_by[n].intersection(losers))
    }

    beaten_by[0] = beaten_by[0].union(losers)
    if beaten_by[attack.spoilers].meets(losers) {
      beaten = Beaten { candidates: beaten_by[attack.spoilers], relies_on: used }
      if attack.candidates.is_within(beaten.candidates) { break }
    }
  }

  beaten
}

// Adds the wanted pick if it's legal, and otherwise the likeliest. Returns false if there is none.
inline fn Plan.extend(edit self, rules: Rules<R>, available: Roster, wanted: Character?) -> Bool {
  proved require @has_room(rules, 1)
  claim never panics
  claim every picks in 1..257 {
    if (old self).has_room(rules, picks) { @has_room(rules, picks - 1) }
  }

  pool = rules.game.pool(@their_team)
  legal = available.difference(@members).intersection(pool.fillers[@assignments.open_roles()])
  if legal.is_empty() { return false }

  pick = if wanted is some(character) and legal.has(character) {
    character
  } else {
    @their_gains.best_sum(rules.values.promise, legal).character
  }

  @floor += @their_gains.at(pick)
  @gains = rules.values.after(@gains, pick, is_own: false)
  @their_gains = rules.values.after(@their_gains, pick, is_own: true)
  @assignments = @assignments.joined_by(pool.roles[pick])
  @members = @members.plus(pick)
  true
}

// Returns candidates that lose to the whole plan.
inline fn Plan.beats(
  self,
  rules: Rules<R>,
  own: Side<R>,
  attack: Attack,
  edit examined: Int,
) -> Roster {
  proved require @has_room(rules, 0) and rules.covers(attack.teammates) and examined <= 1 << 32
  claim old examined <= examined <= old examined + max_scanned
  claim result.lies_in(attack.candidates)

  examined += 1
  survivors = match attack.stage.picks[Int(attack.stage.team)] {
    1 => @gains.above(@floor)
    2 => in_pairs_above(rules, own, @gains, attack.teammates, @floor, edit examined)
    else => in_trios_above(rules, own, @gains, attack.teammates, @floor, edit examined)
  }

  attack.candidates.difference(survivors).difference(@members)
}

// Returns every member that's in a pair which gains more than the floor, and maybe some others.
inline fn in_pairs_above<R: Row>(
  rules: Rules<R>,
  own: Side<R>,
  gains: R,
  members: Roster,
  floor: Int,
  edit examined: Int,
) -> Roster {
  proved require rules.covers(members) and floor.abs() <= 1 << 56 and examined <= 1 << 34
  claim never panics
  claim old examined <= examined <= old examined + max_pair_leaders

  var leaders = members.intersection(pair_leaders(rules, gains, floor)), found = Roster {}
  if leaders.count() > max_pair_leaders { return members }
  examined += leaders.count()

  while leaders.first() is some(leader) {
    invariant rules.covers(leaders)
    decreases leaders.weight()

    leaders = leaders.minus(leader)
    partners = gains.sums_above(rules.values.beside[leader], floor - gains.at(leader))
      .intersection(members)
      .intersection(own.pool(rules).possible_partners(leader))
    found = found.union(partners)
    if not partners.is_empty() { found = found.plus(leader) }
  }

  found
}

// Does the same for three. Some member of such a trio accounts for over a third of the floor.
inline fn in_trios_above<R: Row>(
  rules: Rules<R>,
  own: Side<R>,
  gains: R,
  members: Roster,
  floor: Int,
  edit examined: Int,
) -> Roster {
  proved require rules.covers(members) and floor.abs() <= 1 << 55 and examined <= 1 << 33
  proved require rules.values.room(gains) >= 1
  claim never panics
  claim old examined <= examined < old examined + max_scanned

  var leaders = members.intersection(gains.sums_above(rules.values.trio_share, floor.floor_div(3)))
  if leaders.count() > max_trio_leaders { return members }
  examined += leaders.count()

  var rest = members, found = Roster {}
  while leaders.first() is some(leader) {
    invariant rules.covers(leaders) and old examined <= examined
    invariant examined + max_pair_leaders * leaders.size()
      <= old examined + max_trio_leaders + max_pair_leaders * 256
    decreases leaders.weight()

    proof roster.has_one_fewer(leaders, leader)
    (leaders, rest) = (leaders.minus(leader), rest.minus(leader))
    with_leader = rules.values.after(gains, leader, is_own: true)
    partners = in_pairs_above(
      rules,
      own,
      with_leader,
      rest.intersection(own.fillers_after(rules, leader)),
      floor - gains.at(leader),
      edit examined,
    )
    if not partners.is_empty() { found = found.union(partners).plus(leader) }
  }

  found
}
