// Finds a choice's true value, and the moves that lead to it. At each turn it takes the value of
// one choice, and then keeps asking the search for a better one until there is none.
part of search

// This is beyond the value of any draft.
pub const infinity = 1 << 48

// No turn gains or loses more than a forfeit, whether it's before the horizon or after it.
pub type LineGain = Int where -512 * forfeit_cost <= it <= 512 * forfeit_cost

pub data Line {
  // What the team that moves first gains, from there to the horizon, and by the forfeits that are
  // then certain.
  gain: LineGain,

  // The last move comes first. A forfeited pick isn't a move.
  moves: List<u8>,
}

// A gain is known to be from `low` to `high`.
pub data Bounds { low: Target = -infinity, high: Target = infinity }

// Each turn can move a bound by a margin and a gain, which is less than 2^42.
pub spec fn Bounds.are_near(self, at: Int, slack: Int) -> Bool {
  @low.abs() <= infinity + (at << 42) + slack and @high.abs() <= infinity + (at << 42) + slack
}

// A turn, with the bans that have been made since the position's last pick.
pub data Spot { at: Size, banned: Roster = Roster {} }

spec fn Search.max_gain_from(self, now: Spot) -> Int {
  (@stages.size - now.at + roster.max_characters) * forfeit_cost
}

pub spec fn Search.can_take_turn(self, position: Position<R>, now: Spot) -> Bool {
  @can_reach(position, now.at) and now.at < @stages.size
}

// Whether these are characters that can be tried in this turn.
pub spec fn Search.can_try(self, position: Position<R>, now: Spot, candidates: Roster) -> Bool {
  @can_take_turn(position, now)
    and @rules.covers(candidates)
    and (now.banned.is_empty()
      or not @stages[now.at].is_pick
      or candidates.lies_in(
        position.side(@stages[now.at].team).legal_picks(@rules).difference(now.banned)
      ))
}

// Returns a candidate that gains what's needed, and what it's known to gain. Candidates that don't
// may be dropped. If the same turn comes again, it's taken from the candidates and `partners`.
pub fn Search.find_choice(
  edit self,
  position: Position<R>,
  now: Spot,
  need: Target,
  edit candidates: Roster,
  partners: Roster,
  is_time_up: fn() -> Bool,
) -> (Character, Gain)? fails Stopped {
  proved require @can_try(position, now, candidates)
    and @rules.covers(partners)
    and need.abs() <= 1 << 51
  claim candidates.lies_in(old candidates)
  claim if succeeds and result is none { candidates.is_empty() }
  claim if succeeds and result is some((choice, gain)) {
    (old candidates).has(choice) and need <= gain <= need + verdict.max_margin
  }

  if candidates.is_empty() { return none }

  team = @stages[now.at].team
  found = @try_candidates(position, now, need_of(team, need), edit candidates, partners, is_time_up)
  if found.winner == team { return (Character(found.choice), need + found.margin) }
  candidates = Roster {}
  none
}

// Finds out whether a choice gains more than a guess, less, or just that.
pub fn Search.compare(
  edit self,
  position: Position<R>,
  now: Spot,
  choice: Character,
  guess: LineGain,
  is_time_up: fn() -> Bool,
) -> Bounds fails Stopped {
  proved require @can_take_turn(position, now)
    and now.banned.is_empty()
    and choice < @rules.values.beside.size
  claim if succeeds { result.are_near(0, 0) }

  var high = infinity
  for need in [guess + 1, guess] {
    invariant high.abs() <= infinity

    var candidates = roster.only(choice)
    if @find_choice(
      position,
      now,
      need,
      edit candidates,
      position.side(@stages[now.at].team).available,
      is_time_up,
    ) is some((_, low)) {
      return Bounds { low, high }
    }

    high = need - 1
  }

  Bounds { high }
}

pub fn Search.is_ban(self, now: Spot) -> Bool {
  proved require now.at < @stages.size

  not @stages[now.at].is_pick
}

simd fn Search.try_candidates(
  edit self,
  position: Position<R>,
  now: Spot,
  target: Target,
  edit candidates: Roster,
  partners: Roster,
  is_time_up: fn() -> Bool,
) -> Verdict fails Stopped {
  proved require @can_try(position, now, candidates) and not candidates.is_empty()
  proved require @rules.covers(partners) and target.abs() <= 1 << 52
  claim candidates.lies_in(old candidates)
  claim if succeeds { result.chooses_from(@stages[now.at].team, old candidates) }

  simd512.enable()
  stage = @stages[now.at]
  if not stage.is_pick or not now.banned.is_empty() {
    round = @open_round(position, now.at, now.banned)
    if stage.is_pick {
      return @try_openers(
        position,
        now.at,
        target,
        Round { ..round, openers: candidates },
        is_time_up,
      ).verdict
    }

    return @decide_ban(
      position,
      now.at,
      target,
      round,
      edit candidates,
      partners,
      is_time_up,
    ).verdict
  }

  if (stage.run == 1 or partners.is_empty())
      and @decide_closing(
        position,
        now.at,
        @outlook(position, stage, target),
        candidates,
        is_time_up,
      ) is some(found) {
    return found
  }

  @try_picks(position, now.at, target, edit candidates, partners, is_time_up)
}

// Returns the best line that starts with this step. If the same turn comes again, it's taken from
// `partners`.
// allow(deep-input): each level takes a turn, and a draft has at most 256.
pub simd fn Search.line_after(
  edit self,
  position: Position<R>,
  now: Spot,
  step: Character?,
  known: Bounds,
  partners: Roster,
  is_time_up: fn() -> Bool,
) -> Line fails Stopped {
  proved require @can_take_turn(position, now) and known.are_near(now.at, 1 << 41)
  proved require if step is some(character) { character < @rules.values.beside.size }
  claim if succeeds { result.gain.abs() <= @max_gain_from(now) }
  decreases (@stages.size - now.at, 0)

  simd512.enable()
  @counter.count_draft(is_time_up)
  stage = @stages[now.at]
  var next = position, later = Spot { at: now.at + 1 }, gain = 0
  match step {
    some(ban) if not stage.is_pick => later.banned = now.banned.plus(ban)
    some(pick) => {
      gain = position.side(stage.team).gains.at(pick)
      next = position.after_pick(@rules, stage.team, pick)
    }
    none => gain = -forfeit_cost
  }

  if stage.is_pick { next.ban(now.banned) }
  var line = Line { gain: 0, moves: [] }
  if later.at < @stages.size {
    among = if stage.run > 1 { partners } else { roster.anyone }
    if @stages[later.at].team == stage.team {
      line = @best_line(
        next,
        later,
        Bounds { low: known.low - gain, high: known.high - gain },
        among,
        is_time_up,
      )
    } else {
      line = @best_line(
        next,
        later,
        Bounds { low: gain - known.high, high: gain - known.low },
        among,
        is_time_up,
      )
      line.gain = -line.gain
    }
  } else {
    line.gain = stage.team.signed(@at_horizon(next).0)
  }

  line.gain += gain
  if step is some(character) { line.moves.push(u8(character)) }
  line
}

// If no choice reaches a bound that's known, the line has no moves, and so won't play out.
simd fn Search.best_line(
  edit self,
  position: Position<R>,
  now: Spot,
  known: Bounds,
  among: Roster,
  is_time_up: fn() -> Bool,
) -> Line fails Stopped {
  proved require @can_take_turn(position, now) and known.are_near(now.at, 0)
  claim if succeeds { result.gain.abs() <= @max_gain_from(now) }
  decreases (@stages.size - now.at, 1)

  simd512.enable()
  stage = @stages[now.at]
  side = position.side(stage.team)
  legal =
    (if stage.is_pick { side.legal_picks(@rules) } else { side.available }).difference(now.banned)
  if legal.is_empty() {
    return @line_after(position, now, none, known, roster.anyone, is_time_up)
  }

  var candidates = legal.intersection(among), best = Line { gain: 0, moves: [] }, need = known.low
  if known.low < -infinity / 2 and not candidates.is_empty() {
    first = @likely_choice(position, now, candidates)
    best = @line_after(position, now, first, known, candidates, is_time_up)
    (candidates, need) = (candidates.minus(first), best.gain + 1)
  }

  while need <= known.high {
    invariant candidates.lies_in(legal) and need.abs() <= infinity + (now.at << 42)
    invariant best.gain.abs() <= @max_gain_from(now)
    decreases candidates.weight()

    spec before = candidates
    (better, low) =
      @find_choice(position, now, need, edit candidates, Roster {}, is_time_up) else break
    best =
      @line_after(position, now, better, Bounds { low, high: known.high }, candidates, is_time_up)
    proof roster.is_lighter(candidates.minus(better), before)
    (candidates, need) = (candidates.minus(better), best.gain + 1)
  }

  best
}

inline fn Search.likely_choice(
  edit self,
  position: Position<R>,
  now: Spot,
  candidates: Roster,
) -> Character {
  proved require now.at < @stages.size and @rules.can_choose(candidates)
  claim never panics
  claim candidates.has(result)

  stage = @stages[now.at]
  gainer = if stage.is_pick { stage.team } else { stage.team.other() }
  urgent = @urgent_choices(position, now.at, now.banned, candidates)
  if not urgent.is_empty() or (stage.is_pick and now.banned.is_empty()) {
    return position.side(gainer).gains
      .best_sum(@rules.values.promise, urgent.or_else(candidates)).character
  }

  _ = @open_round(position, now.at, now.banned)
  winners = candidates.intersection(@books[stage.round].winners)
  likely = if gainer == @stages[stage.next_pick].team {
    winners
  } else {
    candidates.difference(winners)
  }

  position.side(gainer).gains.best_sum(@rules.values.promise, likely.or_else(candidates)).character
}
