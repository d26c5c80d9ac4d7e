// Searches a round of bans. The team that picks first afterward is the picker, that pick is its
// opener, and the other team is the defender.
//
// A ban doesn't change the position. It's only applied when a verdict turns out to rely on the
// character, so that one search of an opener serves for most ways that the round can go.
part of search

// A finding that took fewer drafts than this isn't worth keeping.
const min_drafts_to_note = 16

// How a round stands.
type Round {
  banned: Roster,

  // The picker's legal openers, banned or not, apart from those that have been set aside because
  // they lose whatever else it bans.
  openers: Roster,

  // If the defender bans one of these, some of those openers may have to be brought back.
  fragile: Roster = Roster {},
}

inline fn Search.open_round(edit self, position: Position<R>, at: Size, banned: Roster) -> Round {
  blue = position.side(:blue)
  red = position.side(:red)
  @books[@stages[at].round].turn_to([blue.picked, red.picked, blue.pool, red.pool])
  picker = @stages[@stages[at].next_pick].team
  Round { banned, openers: position.side(picker).legal_picks(@rules) }
}

inline fn Search.decide_round(
  edit self,
  position: Position<R>,
  at: Size,
  target: Int,
  is_time_up: fn() -> Bool,
) -> Verdict fails Stopped {
  stage = @stages[at]
  picker = @stages[stage.next_pick].team
  (wins, relies_on) = @separate_closing_wins(position, stage, target, is_time_up)
  if wins > stage.bans[Int(picker.other())]
      and @rules.game.can_ban_outside(relies_on, stage.next_pick - 1) {
    return Verdict { winner: picker, relies_on }
  }

  question = @question(position, at, target)
  var unsettled = roster.anyone
  recalled = @known.recall(question, edit unsettled)
  if recalled.winner == stage.team or unsettled.is_empty() { return recalled }

  round = @open_round(position, at, Roster {})
  @books[stage.round].add_winners(relies_on)
  var candidates = position.side(stage.team).pool
  found = @decide_ban(position, at, target, round, edit candidates, Roster {}, is_time_up).verdict
  @known.store(question, roster.anyone, found)
  found
}

// If the picks after this round close the draft, this counts the picker's ways to win that share no
// character, until the defender can't ban them all. It also returns the characters in them.
inline fn Search.separate_closing_wins(
  edit self,
  position: Position<R>,
  stage: Stage,
  target: Int,
  is_time_up: fn() -> Bool,
) -> (Int, Roster) fails Stopped {
  opening = @stages[stage.next_pick]
  var wins = 0, used = Roster {}
  while closing.applies(opening, target) and wins <= stage.bans[Int(opening.team.other())] {
    left = position.side(opening.team).legal_picks(@rules).difference(used)
    if left.is_empty() { break }
    found =
      closing.decide(@rules, position, opening, target, left, edit @counter, is_time_up) else break
    if found.winner != opening.team { break }
    (wins, used) = (wins + 1, used.union(found.relies_on))
  }

  (wins, used)
}

// Like `try_picks`, this drops the candidates that lose. They may include characters that are
// already banned, so that the finding can say whether it needs them to be.
simd fn Search.decide_ban(
  edit self,
  position: Position<R>,
  at: Size,
  target: Int,
  start: Round,
  edit candidates: Roster,
  partners: Roster,
  is_time_up: fn() -> Bool,
) -> Finding fails Stopped {
  simd512.enable()
  @counter.count_draft(is_time_up)
  stage = @stages[at]
  set_aside_count = @books[stage.round].set_aside.size
  var round = start, found = Finding { verdict: Verdict { winner: stage.team.other() } }
  if stage.team == @stages[stage.next_pick].team {
    found = @sift_openers(position, stage, target, edit round, candidates, is_time_up)
  }

  var is_first = true
  while found.verdict.winner != stage.team {
    if candidates.is_within(round.banned) {
      found.needs_banned = found.needs_banned.union(candidates)
      break
    }

    ban = @likely_ban(position, at, round, candidates.difference(round.banned), is_first)
    after =
      @decide_after_ban(position, at, target, round, ban, candidates.union(partners), is_time_up)
    if after.verdict.winner == stage.team {
      if not is_first { @killers[at] = ban }
      found = @won_by_ban(at, round, ban, after)
      break
    }

    // Unless the other team needed that ban, it wins the same way after any that it doesn't rely
    // on.
    candidates = candidates.minus(ban)
    if not after.needs_banned.has(ban) {
      candidates = candidates.intersection(after.verdict.relies_on)
    }

    found.absorb(after.verdict.relies_on, after.needs_banned.minus(ban))
    is_first = false
  }

  @books[stage.round].set_aside.truncate(set_aside_count)
  found
}

// The picker first tries a ban that's unlikely to matter, to learn which ones could. The defender
// starts with the picker's best openers.
inline fn Search.likely_ban(
  self,
  position: Position<R>,
  at: Size,
  round: Round,
  candidates: Roster,
  is_first: Bool,
) -> Character {
  stage = @stages[at]
  var likely = Roster {}
  if stage.team != @stages[stage.next_pick].team {
    openers = candidates.intersection(round.openers)
    likely = openers.intersection(@books[stage.round].winners)
    if is_first {
      likely = likely
        .or_else(candidates.difference(round.fragile).intersection(openers))
        .or_else(candidates.difference(round.fragile))
    }
  } else if is_first {
    return @rules.values.weakness.best(candidates).character
  }

  if likely.is_empty() and candidates.has(@killers[at]) { return @killers[at] }
  position.side(stage.team.other()).gains
    .best_sum(@rules.values.promise, likely.or_else(candidates)).character
}

// If the same team bans again, it only tries the characters in `among`.
inline fn Search.decide_after_ban(
  edit self,
  position: Position<R>,
  at: Size,
  target: Int,
  before: Round,
  ban: Character,
  among: Roster,
  is_time_up: fn() -> Bool,
) -> Finding fails Stopped {
  stage = @stages[at]
  var round = Round { ..before, banned: before.banned.plus(ban) }
  if stage.team != @stages[stage.next_pick].team and round.fragile.has(ban) {
    for aside in @books[stage.round].set_aside {
      if aside.relies_on.has(ban)
          and aside.relies_on.intersection(round.banned).count() > aside.spare {
        round.openers = round.openers.union(aside.openers)
      }
    }
  }

  if at + 1 == stage.next_pick {
    return @try_openers(position, at + 1, target, round, is_time_up)
  }

  if stage.run > 1 {
    var candidates = among.minus(ban)
    return @decide_ban(position, at + 1, target, round, edit candidates, Roster {}, is_time_up)
  }

  if @books[stage.round].finding_after(round.banned, target) is some(known) { return known }

  examined_before = @counter.examined
  var candidates = position.side(stage.team.other()).pool
  found = @decide_ban(position, at + 1, target, round, edit candidates, Roster {}, is_time_up)

  // The defender's win doesn't stand by itself if it left out some openers.
  picker = @stages[stage.next_pick].team
  is_complete =
    found.verdict.winner == picker or round.openers == position.side(picker).legal_picks(@rules)
  if is_complete and @counter.examined - examined_before > min_drafts_to_note {
    @books[stage.round].note_finding_after(round.banned, target, found)
  }

  found
}

// If the other team had got to this ban first, the winner could ban someone else. So it only relies
// on the character when there might be nobody to spare.
inline fn Search.won_by_ban(
  self,
  at: Size,
  round: Round,
  ban: Character,
  after: Finding,
) -> Finding {
  needed = after.verdict.relies_on
  relies_on = if @rules.game.can_ban_outside(needed.union(round.fragile), at) {
    needed
  } else {
    needed.plus(ban)
  }

  Finding {
    verdict: Verdict { winner: after.verdict.winner, relies_on, choice: u8(ban) },
    needs_banned: after.needs_banned.minus(ban),
  }
}

// Before a ban by the picker, this sets aside each opener that can be beaten in more ways than the
// picker has bans, and returns the finding on those. But if the picker has more ways to win than
// the defender has bans, it returns that win, with one of the candidates as its ban.
inline fn Search.sift_openers(
  edit self,
  position: Position<R>,
  stage: Stage,
  target: Int,
  edit round: Round,
  candidates: Roster,
  is_time_up: fn() -> Bool,
) -> Finding fails Stopped {
  (picker, defender) = (stage.team, stage.team.other())
  (own_bans, their_bans) = (stage.bans[Int(picker)], stage.bans[Int(defender)])
  var lost = Finding { verdict: Verdict { winner: defender } }
  var won = Finding { verdict: Verdict { winner: picker } }
  beaten = @beat_openers_by_plan(position, stage, target, round, is_time_up)
  if not beaten.candidates.is_empty() {
    @set_aside(stage, edit round, beaten.candidates, Shield {
      layers: own_bans + 1,
      relies_on: beaten.relies_on,
    })

    lost.verdict.relies_on = beaten.relies_on
  }

  var unsifted = round.openers.difference(round.banned)
  var left = unsifted.count(), wins = 0, separate_wins = 0

  // Sifting is wasted once the defender can ban every opener that's left, or is likely to lose.
  while not unsifted.is_empty() and left > their_bans and wins <= their_bans {
    opener = @likely_opener(position, stage.next_pick, unsifted)
    unsifted = unsifted.minus(opener)
    shield = @shield_against(position, stage, target, opener, round.banned, is_time_up)
    if shield.layers > own_bans {
      @set_aside(stage, edit round, roster.only(opener), shield)
      lost.absorb(shield.relies_on, shield.needs_banned)
      left -= 1
    } else if shield.layers == 0 {
      win = @decide_opener(
        position,
        stage.next_pick,
        target,
        opener,
        round.banned,
        Roster {},
        is_time_up,
      )
      @books[stage.round].add_winners(roster.only(opener))
      wins += 1
      if not win.verdict.relies_on.meets(won.verdict.relies_on) {
        won.absorb(win.verdict.relies_on, win.needs_banned)
        separate_wins += 1
      }
    }
  }

  needed = won.verdict.relies_on
  if separate_wins <= their_bans or not @rules.game.can_ban_outside(needed, stage.next_pick - 1) {
    return lost
  }

  idle = candidates.difference(round.banned).difference(needed)
  if idle.is_empty() { return lost }
  won.verdict.choice =
    u8(position.side(defender).gains.best_sum(@rules.values.promise, idle).character)
  won
}

inline fn Search.beat_openers_by_plan(
  edit self,
  position: Position<R>,
  stage: Stage,
  target: Int,
  round: Round,
  is_time_up: fn() -> Bool,
) -> Beaten fails Stopped {
  opening = @stages[stage.next_pick]
  defender = stage.team.other()
  spoilers = opening.spoilers else return Beaten {}

  // The plans all have to start after the picker's last chance to spoil them.
  if 0 < opening.reply_run < opening.picks[Int(defender)] { return Beaten {} }

  if not is_worth_planning(position, round.openers) { return Beaten {} }

  attack = Attack {
    stage: opening,
    target,
    candidates: round.openers,
    teammates: position.side(stage.team).legal_picks(@rules),
    sure_picks: 0,
    spoilers: spoilers + stage.bans[Int(stage.team)],
  }

  @beat_by_plan(position, attack, round.banned, none, is_time_up)
}

// Tries the reply that beat one opener on the others.
inline fn Search.beat_openers_like(
  edit self,
  position: Position<R>,
  at: Size,
  target: Int,
  openers: Roster,
  banned: Roster,
  reply: Verdict,
  is_time_up: fn() -> Bool,
) -> Beaten fails Stopped {
  stage = @stages[at]
  if stage.run > 1
      or not is_worth_planning(position, openers.difference(@books[stage.round].noted)) {
    return Beaten {}
  }

  spoilers = stage.spoilers else return Beaten {}
  teammates = position.side(stage.team).legal_picks(@rules)
  attack = Attack {
    stage,
    target,
    candidates: openers,
    teammates,
    sure_picks: stage.reply_run,
    spoilers,
  }

  @beat_by_plan(position, attack, banned, reply, is_time_up)
}

// What a plan beats isn't noted in the book. That's a loss before the first pick, where the book is
// read again and again.
inline fn is_worth_planning<R: Row>(position: Position<R>, openers: Roster) -> Bool {
  not position.side(:blue).picked.union(position.side(:red).picked).is_empty()
    and openers.count() > 6
}

inline fn Search.set_aside(
  edit self,
  stage: Stage,
  edit round: Round,
  openers: Roster,
  shield: Shield,
) {
  round.openers = round.openers.difference(openers)

  // The defender's own bans can spoil layers too.
  spare = shield.layers - 1 - stage.bans[Int(stage.team)]
  if spare < stage.bans[Int(stage.team.other())] {
    round.fragile = round.fragile.union(shield.relies_on)
    @books[stage.round].set_aside.push(book.SetAside {
      openers,
      relies_on: shield.relies_on,
      spare,
    })
  }
}

// Adds layers until the opener wins, or there are enough.
inline fn Search.shield_against(
  edit self,
  position: Position<R>,
  stage: Stage,
  target: Int,
  opener: Character,
  banned: Roster,
  is_time_up: fn() -> Bool,
) -> Shield fails Stopped {
  @counter.count_draft(is_time_up)
  ban_count = u8(stage.bans[0] + stage.bans[1])
  need = need_of(stage.team.other(), target)
  if @books[stage.round].shield(opener, ban_count, need, banned) is some(known) { return known }

  // Spare layers, for the defender's own bans, only pay in the first round, where they're used
  // most.
  enough = 1 + if stage.round == 0 { Int(ban_count) } else { stage.bans[Int(stage.team)] }
  var shield = Shield {}, margin = forfeit_cost
  while shield.layers < enough {
    layer = @decide_opener(
      position, stage.next_pick, target, opener, banned, shield.relies_on, is_time_up,
    )
    if layer.verdict.winner == stage.team { break }
    shield = Shield {
      layers: shield.layers + 1,
      relies_on: shield.relies_on.union(layer.verdict.relies_on),
      needs_banned: shield.needs_banned.union(layer.needs_banned),
    }

    margin = min(margin, layer.verdict.margin)
  }

  if shield.layers > stage.bans[Int(stage.team)] {
    @books[stage.round].note_shield(opener, ban_count, need + margin, shield)
  }

  shield
}

// Decides the draft at the end of a round.
simd fn Search.try_openers(
  edit self,
  position: Position<R>,
  at: Size,
  target: Int,
  round: Round,
  is_time_up: fn() -> Bool,
) -> Finding fails Stopped {
  simd512.enable()
  (picker, number) = (@stages[at].team, @stages[at].round)
  if position.side(picker).legal_picks(@rules).is_within(round.banned) {
    var next = position
    next.ban(round.banned)
    return Finding {
      verdict: @decide_forfeit(next, at, target, is_time_up),
      needs_banned: round.banned,
    }
  }

  // The banned openers come last. They're tried to see whether the defender needs them to be
  // banned.
  var lost = Finding { verdict: Verdict { winner: picker.other() } }, untried = round.openers
  while not untried.is_empty() {
    opener = @likely_opener(position, at, untried.difference(round.banned).or_else(untried))
    untried = untried.minus(opener)
    is_banned = round.banned.has(opener)
    if not is_banned or not @books[number].winners.has(opener) {
      found = @decide_opener(
        position,
        at,
        target,
        opener,
        round.banned.minus(opener),
        Roster {},
        is_time_up,
      )
      if found.verdict.winner != picker {
        beaten =
          @beat_openers_like(position, at, target, untried, round.banned, found.verdict, is_time_up)
        untried = untried.difference(beaten.candidates)
        lost.absorb(found.verdict.relies_on.union(beaten.relies_on), found.needs_banned)
        continue
      }

      @books[number].add_winners(roster.only(opener))
      if not is_banned { return found }
    }

    lost.needs_banned = lost.needs_banned.plus(opener)
  }

  lost
}

// Openers that have won come first, and then the others that the book may have an answer for.
inline fn Search.likely_opener(
  self,
  position: Position<R>,
  at: Size,
  openers: Roster,
) -> Character {
  round_book = @books[@stages[at].round]
  if openers.intersection(round_book.winners)
        .or_else(openers.intersection(round_book.noted))
        .first()
      is some(opener) {
    return opener
  }

  position.side(@stages[at].team).gains.best_sum(@rules.values.promise, openers).character
}

// Decides one opener after some bans. The defender also has to do without the `withheld`
// characters.
simd fn Search.decide_opener(
  edit self,
  position: Position<R>,
  at: Size,
  target: Int,
  opener: Character,
  banned: Roster,
  withheld: Roster,
  is_time_up: fn() -> Bool,
) -> Finding fails Stopped {
  simd512.enable()
  @counter.count_draft(is_time_up)
  (picker, number) = (@stages[at].team, @stages[at].round)
  var denied = [banned, banned], applied = [Roster {}; 2]
  denied[Int(picker.other())] = banned.union(withheld)
  applied[Int(picker.other())] = withheld
  if @books[number].finding(opener, target, denied, edit applied) is some(known) { return known }

  rest = target - picker.signed(position.side(picker).gains.at(opener))
  var next = position.after_pick(@rules, picker, opener)
  loop {
    next.deny(:blue, applied[Int(Team.blue)])
    next.deny(:red, applied[Int(Team.red)])
    var found = @decide(next, at + 1, rest, roster.anyone, is_time_up)
    if found.winner == picker {
      found = Verdict { ..found, relies_on: found.relies_on.plus(opener), choice: u8(opener) }
    }

    finding = Finding { verdict: found, needs_banned: applied[Int(found.winner.other())] }
    @books[number].note_finding(opener, target, finding)

    gone = found.relies_on.intersection(banned)
    if gone.is_empty() { return finding }
    applied[Int(found.winner)] = applied[Int(found.winner)].union(gone)
  }
}
