// Decides the last picks before the horizon straight from the rows of gains: one or two by a team,
// and then up to two in reply. No move is made, and each scan of a row rules out many drafts at
// once.
import cpu/simd512
import ./board { forfeit_cost }
import ./meter { Meter, Stopped }
import ./position { Position, Rules, Side }
import ./roster { Character, Roster }
import ./rows { Row }
import ./schedule { Stage }
import ./verdict { Target, Verdict, need_of }

const max_kept_replies = 8

// What a team has to gain, when no forfeit comes into it, and a floor that's worked out from that.
type Need = Int where -forfeit_cost <= it <= forfeit_cost
type Floor = Int where -2 * forfeit_cost <= it <= 2 * forfeit_cost

// One or two picks by a team, and what they gain. A single pick is both `first` and `second`.
type Picks { first: Character, second: Character, points: Int }

spec fn Picks.is_from(self, candidates: Roster) -> Bool {
  candidates.has(@first) and candidates.has(@second) and @points.abs() <= 3 * rows.max_points
}

inline fn Picks.members(self) -> Roster { roster.only(@first).plus(@second) }

// A reply that has beaten one choice, and may beat others. It beats any choice that leaves its
// members free and, by these gains, doesn't get above the floor.
type Reply<R: Row> { gains: R, floor: Floor, members: Roster }

// Whether `decide` can be used. If the target is so far off that it takes a forfeit to reach or to
// miss it, the general search has to weigh that.
pub inline fn applies(stage: Stage, target: Target) -> Bool {
  1 <= stage.run <= 2
    and stage.reply_run <= 2
    and stage.run + stage.reply_run == stage.picks[0] + stage.picks[1]
    and target.abs() < forfeit_cost / 2
}

// Decides whether the team to pick wins with some of these legal candidates. Returns none if both
// teams might forfeit a pick.
pub inline fn decide<R: Row>(
  rules: Rules<R>,
  position: Position<R>,
  stage: Stage,
  target: Target,
  candidates: Roster,
  edit counter: Meter,
  is_time_up: fn() -> Bool,
) -> Verdict? fails Stopped {
  proved require applies(stage, target) and rules.can_choose(candidates)
  proved require position.has_room(rules, stage.picks[0] + stage.picks[1])
  claim if succeeds and result is some(found) { found.chooses_from(stage.team, candidates) }

  need = need_of(stage.team, target)
  if stage.reply_run == 0 {
    return unanswered(rules, position.side(stage.team), stage, need, candidates)
  }

  if stage.run == 1 {
    return answered_pick(rules, position, stage, need, candidates, edit counter, is_time_up)
  }

  answered_pair(rules, position, stage, need, candidates, edit counter, is_time_up)
}

inline fn unanswered<R: Row>(
  rules: Rules<R>,
  own: Side<R>,
  stage: Stage,
  need: Need,
  candidates: Roster,
) -> Verdict {
  picks = find_picks(rules, own, own.gains, candidates, stage.run, need)
  if picks.points >= need { return won_with(stage, picks, picks.points - need) }
  Verdict { winner: stage.team.other(), margin: need - 1 - picks.points }
}

simd fn answered_pick<R: Row>(
  rules: Rules<R>,
  position: Position<R>,
  stage: Stage,
  need: Need,
  among: Roster,
  edit counter: Meter,
  is_time_up: fn() -> Bool,
) -> Verdict fails Stopped {
  proved require rules.can_choose(among) and position.has_room(rules, 2)
  claim if succeeds { result.chooses_from(stage.team, among) }

  simd512.enable()
  own = position.side(stage.team)
  other = position.side(stage.team.other())
  replies = other.legal_picks(rules)
  var candidates = among, relies_on = Roster {}
  var pick = own.gains.best_sum(rules.values.promise, candidates).character
  loop {
    invariant candidates.has(pick) and candidates.lies_in(among)
    decreases candidates.weight()

    counter.count_draft(is_time_up)
    lead = own.gains.at(pick) - need
    their_gains = rules.values.after(other.gains, pick, is_own: false)
    answer = find_picks(rules, other, their_gains, replies.minus(pick), stage.reply_run, lead + 1)
    if answer.points <= lead {
      return won_with(stage, Picks { first: pick, second: pick, points: 0 }, lead - answer.points)
    }

    reply = reply_of(rules, own, other, answer, need)
    relies_on = relies_on.union(reply.members)
    candidates =
      candidates.minus(pick).intersection(reply.gains.above(reply.floor).union(reply.members))
    if candidates.is_empty() { return Verdict { winner: stage.team.other(), relies_on } }
    pick = reply.gains.best(candidates).character
  }
}

// The order of the two picks doesn't matter, so each pair is tried once.
simd fn answered_pair<R: Row>(
  rules: Rules<R>,
  position: Position<R>,
  stage: Stage,
  need: Need,
  among: Roster,
  edit counter: Meter,
  is_time_up: fn() -> Bool,
) -> Verdict? fails Stopped {
  proved require rules.can_choose(among) and position.has_room(rules, 2)
  claim if succeeds and result is some(found) { found.chooses_from(stage.team, among) }

  simd512.enable()
  own = position.side(stage.team)
  other = position.side(stage.team.other())
  replies = other.legal_picks(rules)
  var kept = [Reply { gains: R.zeros(), floor: 0, members: Roster {} }; max_kept_replies]
  var kept_count = 0, newest = max_kept_replies - 1

  // Every pair that no reply has beaten is within `untried`, and has a member in `leaders`.
  var untried = among, leaders = among, relies_on = Roster {}
  var first = own.gains.best_sum(rules.values.promise, leaders).character
  loop {
    invariant leaders.has(first) and leaders.lies_in(untried) and untried.lies_in(among)
    decreases untried.weight()

    counter.count_draft(is_time_up)
    (untried, leaders) = (untried.minus(first), leaders.minus(first))
    beside = rules.values.beside[first]
    var partners = untried.intersection(own.pool(rules).possible_partners(first))
    var is_answered = false
    for reply in kept[..kept_count] {
      if reply.members.has(first) { continue }
      partners = partners.intersection(reply.unbeaten_partners(first, beside))
      is_answered = true
      if partners.is_empty() { break }
    }

    if not is_answered or not partners.is_empty() {
      fitting = own.available.intersection(own.fillers_after(rules, first)).minus(first)
      if fitting.is_empty() { return none }
      partners = partners.intersection(fitting)
    }

    has_new_reply = not partners.is_empty()
    while not partners.is_empty() {
      invariant partners.lies_in(untried) and leaders.lies_in(untried)
      decreases partners.weight()

      counter.count_draft(is_time_up)
      second = own.gains.best_sum(beside, partners)
      pair = Picks { first, second: second.character, points: own.gains.at(first) + second.points }
      lead = pair.points - need
      after_first = rules.values.after(other.gains, first, is_own: false)
      their_gains = rules.values.after(after_first, pair.second, is_own: false)
      answer = find_picks(
        rules,
        other,
        their_gains,
        replies.difference(pair.members()),
        stage.reply_run,
        lead + 1,
      )
      if answer.points <= lead { return won_with(stage, pair, lead - answer.points) }

      (newest, kept_count) =
        ((newest + 1) % max_kept_replies, min(kept_count + 1, max_kept_replies))
      edit reply = kept[newest]
      reply = reply_of(rules, own, other, answer, need)
      relies_on = relies_on.union(reply.members)
      partners = partners.minus(pair.second).intersection(reply.unbeaten_partners(first, beside))
      fewer =
        untried.intersection(pair_leaders(rules, reply.gains, reply.floor).union(reply.members))
      if fewer.count() < leaders.count() { leaders = fewer }
    }

    first = leaders.first() else return Verdict { winner: stage.team.other(), relies_on }
    if has_new_reply { first = kept[newest].gains.best(leaders).character }
  }
}

inline fn reply_of<R: Row>(
  rules: Rules<R>,
  own: Side<R>,
  other: Side<R>,
  answer: Picks,
  need: Need,
) -> Reply<R> {
  proved require answer.first < rules.values.beside.size
    and answer.second < rules.values.beside.size
  proved require rules.values.room(own.gains) >= 2

  var gains = rules.values.after(own.gains, answer.first, is_own: false)
  var floor = need - 1 + other.gains.at(answer.first)
  if answer.second != answer.first {
    gains = rules.values.after(gains, answer.second, is_own: false)
    floor += other.gains.at(answer.second) + rules.values.beside[answer.first].at(answer.second)
  }

  Reply { gains, floor, members: answer.members() }
}

inline fn Reply.unbeaten_partners(self, first: Character, beside: R) -> Roster {
  @gains.sums_above(beside, @floor - @gains.at(first)).union(@members)
}

// Returns one or two candidates that gain what's needed. If there are none, the result's points are
// less than that, and no candidates gain more than they say.
inline fn find_picks<R: Row>(
  rules: Rules<R>,
  side: Side<R>,
  gains: R,
  candidates: Roster,
  count: Int,
  need: Int,
) -> Picks {
  proved require rules.covers(candidates) and need.abs() <= 2 * forfeit_cost
  claim never panics
  claim result.points == need - 1 or result.is_from(candidates)

  too_few = Picks { first: 0, second: 0, points: need - 1 }
  if count == 2 {
    return find_pair(rules, side, gains, candidates, need) else too_few
  }

  if candidates.is_empty() { return too_few }
  best = gains.best(candidates)
  Picks { first: best.character, second: best.character, points: best.points }
}

inline fn find_pair<R: Row>(
  rules: Rules<R>,
  side: Side<R>,
  gains: R,
  candidates: Roster,
  need: Int,
) -> Picks? {
  proved require rules.covers(candidates) and need.abs() <= 2 * forfeit_cost
  claim never panics
  claim if result is some(picks) { picks.is_from(candidates) }

  var leaders = candidates.intersection(pair_leaders(rules, gains, need - 1))
  if leaders.is_empty() { return none }

  var first = gains.best(leaders).character
  loop {
    invariant leaders.has(first) and leaders.lies_in(candidates)
    decreases leaders.weight()

    strong = candidates.intersection(
      gains.sums_above(rules.values.beside[first], need - 1 - gains.at(first))
    )
    if not strong.is_empty() {
      partners = strong.intersection(side.fillers_after(rules, first)).minus(first)
      if not partners.is_empty() {
        second = gains.best_sum(rules.values.beside[first], partners)
        return Picks { first, second: second.character, points: gains.at(first) + second.points }
      }
    }

    leaders = leaders.minus(first)
    first = try leaders.first()
  }
}

// If two picks together gain more than the floor, the one that gains more alone is among these.
pub inline fn pair_leaders<R: Row>(rules: Rules<R>, gains: R, floor: Int) -> Roster {
  gains.sums_above(rules.values.pair_share, floor >> 1)
}

inline fn won_with(stage: Stage, picks: Picks, margin: Int) -> Verdict {
  Verdict {
    winner: stage.team,
    relies_on: picks.members(),
    choice: u8(picks.first),
    second_choice: u8(picks.second),
    margin,
  }
}
