// Searches a round of bans. The team that picks first afterward is the picker, that pick is its
// opener, and the other team is the defender.
//
// A ban doesn't change the position. It's only applied when a verdict turns out to rely on the
// character, so that one search of an opener serves for most ways that the round can go.
part of search

// A finding that took fewer drafts than this isn't worth keeping.
const min_drafts_to_note = 16

// How a round stands.
type Round {
  banned: Roster,

  // The picker's legal openers, banned or not, apart from those that have been set aside because
  // they lose whatever else it bans.
  openers: Roster,

  // If the defender bans one of these, some of those openers may have to be brought back.
  fragile: Roster = Roster {},
}

inline fn Search.open_round(edit self, position: Position<R>, at: Size, banned: Roster) -> Round {
  proved require at < @stages.size
  claim @rules.covers(result.openers) and result.banned == banned

  blue = position.side(:blue)
  red = position.side(:red)
  @books[@stages[at].round].turn_to([blue.picked, red.picked, blue.available, red.available])
  picker = @stages[@stages[at].next_pick].team
  Round { banned, openers: position.side(picker).legal_picks(@rules) }
}

// allow(deep-input): each level takes a turn, and a draft has at most 256.
inline fn Search.decide_round(
  edit self,
  position: Position<R>,
  at: Size,
  target: Target,
  is_time_up: fn() -> Bool,
) -> Verdict fails Stopped {
  proved require @can_ask_of_ban(position, at, target)
  decreases (@stages.size - at, 2)

  stage = @stages[at]
  picker = @stages[stage.next_pick].team
  outlook = @outlook(position, @stages[stage.next_pick], target)
  (wins, relies_on) = @separate_closing_wins(position, stage, outlook, is_time_up)
  if wins > stage.bans[Int(picker.other())]
      and @rules.game.can_ban_outside(relies_on, stage.next_pick - 1)
      and @keep_players(position, outlook, Defense { team: picker, at, relies_on }) is some(all) {
    return Verdict { winner: picker, relies_on: all }
  }

  question = @question(position, at, target)
  var unsettled = roster.anyone
  recalled = @known.recall(question, edit unsettled)
  if recalled.winner == stage.team or unsettled.is_empty() { return recalled }

  round = @open_round(position, at, Roster {})
  @books[stage.round].add_winners(relies_on)
  var candidates = position.side(stage.team).available
  found = @decide_ban(position, at, target, round, edit candidates, Roster {}, is_time_up).verdict
  @known.store(question, roster.anyone, found)
  found
}

// If the picks after this round close the draft, this counts the picker's ways to win that share no
// character, until the defender can't ban them all. It also returns the characters in them.
inline fn Search.separate_closing_wins(
  edit self,
  position: Position<R>,
  stage: Stage,
  outlook: Outlook,
  is_time_up: fn() -> Bool,
) -> (Int, Roster) fails Stopped {
  proved require position.has_room(@rules, outlook.stage.picks[0] + outlook.stage.picks[1])

  (opening, target) = (outlook.stage, outlook.target)
  var wins = 0, used = Roster {}
  if outlook.player_lead(opening.team) < 0 { return (wins, used) }

  while closing.applies(opening, target) and wins <= stage.bans[Int(opening.team.other())] {
    decreases stage.bans[Int(opening.team.other())] - wins

    left = position.side(opening.team).legal_picks(@rules).difference(used)
    if left.is_empty() { break }
    found =
      closing.decide(@rules, position, opening, target, left, edit @counter, is_time_up) else break
    if found.winner != opening.team { break }
    (wins, used) = (wins + 1, used.union(found.relies_on))
  }

  (wins, used)
}

// Like `try_picks`, this drops the candidates that lose. They may include characters that are
// already banned, so that the finding can say whether it needs them to be.
simd fn Search.decide_ban(
  edit self,
  position: Position<R>,
  at: Size,
  target: Target,
  start: Round,
  edit candidates: Roster,
  partners: Roster,
  is_time_up: fn() -> Bool,
) -> Finding fails Stopped {
  proved require @can_ask_of_ban(position, at, target) and @rules.covers(start.openers)
  proved require @rules.covers(candidates) and @rules.covers(partners)
  claim candidates.lies_in(old candidates)
  claim if succeeds {
    result.verdict.chooses_from(@stages[at].team, old candidates)
  }

  decreases (@stages.size - at, 1)

  simd512.enable()
  @counter.count_draft(is_time_up)
  stage = @stages[at]
  set_aside_count = @books[stage.round].set_aside.size
  var round = start, found = Finding { verdict: Verdict { winner: stage.team.other() } }
  if stage.team == @stages[stage.next_pick].team {
    (lost, wins) = @sift_openers(position, at, stage, target, edit round, is_time_up)
    found = @outlast_bans(position, stage, wins, candidates.difference(round.banned)) else lost
  }

  var is_first = true
  while found.verdict.winner != stage.team {
    invariant candidates.lies_in(old candidates)
    decreases candidates.weight()

    if candidates.is_within(round.banned) {
      found.needs_banned = found.needs_banned.union(candidates)
      break
    }

    ban = @likely_ban(position, at, round, candidates.difference(round.banned), is_first)
    after =
      @decide_after_ban(position, at, target, round, ban, candidates.union(partners), is_time_up)
    if after.verdict.winner == stage.team {
      if not is_first { @killers[at] = ban }
      found = @won_by_ban(at, round, ban, after)
      break
    }

    // Unless the other team needed that ban, it wins the same way after any that it doesn't rely
    // on.
    candidates = candidates.minus(ban)
    if not after.needs_banned.has(ban) {
      candidates = candidates.intersection(after.verdict.relies_on)
    }

    found.absorb(after.verdict.relies_on, after.needs_banned.minus(ban))
    is_first = false
  }

  @books[stage.round].set_aside.truncate(set_aside_count)
  found
}

// The picker first tries a ban that's unlikely to matter, to learn which ones could. The defender
// starts with the picker's best openers. But either starts with a role that it could empty.
inline fn Search.likely_ban(
  self,
  position: Position<R>,
  at: Size,
  round: Round,
  candidates: Roster,
  is_first: Bool,
) -> Character {
  proved require at < @stages.size and @rules.can_choose(candidates)
  claim never panics
  claim candidates.has(result)

  stage = @stages[at]
  var likely = @urgent_choices(position, at, round.banned, candidates)
  if not likely.is_empty() {
    if likely.has(@killers[at]) { return @killers[at] }
  } else if stage.team != @stages[stage.next_pick].team {
    openers = candidates.intersection(round.openers)
    likely = openers.intersection(@books[stage.round].winners)
    if is_first {
      likely = likely
        .or_else(candidates.difference(round.fragile).intersection(openers))
        .or_else(candidates.difference(round.fragile))
    }
  } else if is_first {
    return @rules.values.weakness.best(candidates).character
  }

  if likely.is_empty() and candidates.has(@killers[at]) { return @killers[at] }
  position.side(stage.team.other()).gains
    .best_sum(@rules.values.promise, likely.or_else(candidates)).character
}

// If the same team bans again, it only tries the characters in `among`.
inline fn Search.decide_after_ban(
  edit self,
  position: Position<R>,
  at: Size,
  target: Target,
  before: Round,
  ban: Character,
  among: Roster,
  is_time_up: fn() -> Bool,
) -> Finding fails Stopped {
  proved require @can_ask_of_ban(position, at, target)
  proved require @rules.covers(before.openers) and @rules.covers(among)
  decreases (@stages.size - at, 0)

  stage = @stages[at]
  var round = Round { ..before, banned: before.banned.plus(ban) }
  if stage.team != @stages[stage.next_pick].team and round.fragile.has(ban) {
    for aside in @books[stage.round].set_aside {
      if aside.relies_on.has(ban)
          and aside.relies_on.intersection(round.banned).count() > aside.extra_layers {
        round.openers = round.openers.union(aside.openers)
      }
    }
  }

  if at + 1 == stage.next_pick {
    return @try_openers(position, at + 1, target, round, is_time_up)
  }

  if stage.run > 1 {
    var candidates = among.minus(ban)
    return @decide_ban(position, at + 1, target, round, edit candidates, Roster {}, is_time_up)
  }

  if @books[stage.round].finding_after(round.banned, target) is some(known) { return known }

  examined_before = @counter.examined
  var candidates = position.side(stage.team.other()).available
  found = @decide_ban(position, at + 1, target, round, edit candidates, Roster {}, is_time_up)

  // The defender's win doesn't stand by itself if it left out some openers.
  picker = @stages[stage.next_pick].team
  is_complete =
    found.verdict.winner == picker or round.openers == position.side(picker).legal_picks(@rules)
  if is_complete and @counter.examined - examined_before > min_drafts_to_note {
    @books[stage.round].note_finding_after(round.banned, target, found)
  }

  found
}

// If the other team had got to this ban first, the winner could ban someone else. So it only relies
// on the character when there might be nobody to spare.
inline fn Search.won_by_ban(
  self,
  at: Size,
  round: Round,
  ban: Character,
  after: Finding,
) -> Finding {
  proved require at < @stages.size
  claim result.verdict.choice == ban

  needed = after.verdict.relies_on
  relies_on = if @rules.game.can_ban_outside(needed.union(round.fragile), at) {
    needed
  } else {
    needed.plus(ban)
  }

  Finding {
    verdict: Verdict { winner: after.verdict.winner, relies_on, choice: u8(ban) },
    needs_banned: after.needs_banned.minus(ban),
  }
}
