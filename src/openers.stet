// Decides the openers for a round of bans: at its end, and ahead of time for those that can't win.
part of search

// Fewer openers than this are searched one by one, which also notes them in the book.
const min_openers_for_plan = 7

// Decides the draft at the end of a round.
simd fn Search.try_openers(
  edit self,
  position: Position<R>,
  at: Size,
  target: Target,
  round: Round,
  is_time_up: fn() -> Bool,
) -> Finding fails Stopped {
  proved require @can_ask_of_pick(position, at, target) and @rules.covers(round.openers)
  claim if succeeds
      and not position.side(@stages[at].team).legal_picks(@rules).lies_in(round.banned) {
    result.verdict.chooses_from(@stages[at].team, round.openers)
  }

  decreases (@stages.size - at, 2)

  simd512.enable()
  (picker, number) = (@stages[at].team, @stages[at].round)
  if position.side(picker).legal_picks(@rules).is_within(round.banned) {
    return @decide_without_opener(position, at, target, round.banned, is_time_up)
  }

  var untried = round.openers
  var lost = @drop_harmless_openers(position, at, target, round.banned, edit untried)

  // The banned openers come last. They're tried to see whether the defender needs them to be
  // banned.
  while not untried.is_empty() {
    invariant untried.lies_in(round.openers) and lost.verdict.winner != picker
    decreases untried.weight()

    opener = @likely_opener(position, at, untried.difference(round.banned).or_else(untried))
    untried = untried.minus(opener)
    is_banned = round.banned.has(opener)
    if not is_banned or not @books[number].winners.has(opener) {
      found = @decide_opener(
        position,
        at,
        target,
        opener,
        round.banned.minus(opener),
        Roster {},
        is_time_up,
      )
      if found.verdict.winner != picker {
        beaten =
          @beat_openers_like(position, at, target, untried, round.banned, found.verdict, is_time_up)
        untried = untried.difference(beaten.candidates)
        lost.absorb(found.verdict.relies_on.union(beaten.relies_on), found.needs_banned)
        continue
      }

      @books[number].add_winners(roster.only(opener))
      if not is_banned {
        return Finding { ..found, verdict: Verdict { ..found.verdict, choice: u8(opener) } }
      }
    }

    lost.needs_banned = lost.needs_banned.plus(opener)
  }

  lost
}

// Drops the openers that lose by forfeits, whatever the points come to, and returns the finding on
// those.
inline fn Search.drop_harmless_openers(
  self,
  position: Position<R>,
  at: Size,
  target: Target,
  banned: Roster,
  edit openers: Roster,
) -> Finding {
  proved require at < @stages.size
  claim openers.lies_in(old openers) and result.verdict.winner != @stages[at].team

  picker = @stages[at].team
  var lost = Finding { verdict: Verdict { winner: picker.other() } }
  if @is_ample or openers.is_empty() { return lost }

  var after = position
  applied = @scarce_bans(position, picker, banned)
  after.deny(picker, applied)
  after.deny(picker.other(), banned)
  harmless = @beat_by_forfeits(after, at, @outlook(after, @stages[at], target), openers, Roster {})
  openers = openers.difference(harmless.candidates)
  if not harmless.candidates.is_empty() { lost.absorb(harmless.relies_on, applied) }
  lost
}

// Decides the draft once every opener has been banned, as with a small pool or a scarce role. The
// picker then forfeits all its picks, so no other ban matters to it. The defender only has to do
// without those that it turns out to rely on, or else every way to make the bans would be tried.
fn Search.decide_without_opener(
  edit self,
  position: Position<R>,
  at: Size,
  target: Target,
  banned: Roster,
  is_time_up: fn() -> Bool,
) -> Finding fails Stopped {
  proved require @can_ask_of_pick(position, at, target)
  decreases (@stages.size - at, 1)

  picker = @stages[at].team
  var applied = [Roster {}; 2]
  applied[Int(picker)] = position.side(picker).legal_picks(@rules)
  @decide_applying_bans(position, at, target, none, banned, edit applied, is_time_up)
}

// Openers that have won come first, and then the others that the book may have an answer for.
inline fn Search.likely_opener(
  self,
  position: Position<R>,
  at: Size,
  openers: Roster,
) -> Character {
  proved require at < @stages.size and @rules.can_choose(openers)
  claim never panics
  claim openers.has(result)

  round_book = @books[@stages[at].round]
  if openers.intersection(round_book.winners)
        .or_else(openers.intersection(round_book.noted))
        .first()
      is some(opener) {
    return opener
  }

  position.side(@stages[at].team).gains.best_sum(@rules.values.promise, openers).character
}

// Decides one opener after some bans. The defender also has to do without the `withheld`
// characters.
simd fn Search.decide_opener(
  edit self,
  position: Position<R>,
  at: Size,
  target: Target,
  opener: Character,
  banned: Roster,
  withheld: Roster,
  is_time_up: fn() -> Bool,
) -> Finding fails Stopped {
  proved require @can_ask_of_pick(position, at, target) and opener < @rules.values.beside.size
  decreases (@stages.size - at, 1)

  simd512.enable()
  @counter.count_draft(is_time_up)
  (picker, number) = (@stages[at].team, @stages[at].round)
  var denied = [banned, banned], applied = [Roster {}; 2]
  denied[Int(picker.other())] = banned.union(withheld)
  applied[Int(picker.other())] = withheld
  if @books[number].finding(opener, target, denied, edit applied) is some(known) { return known }
  if not @is_ample {
    for team in Team.all {
      applied[Int(team)] = applied[Int(team)].union(@scarce_bans(position, team, banned))
    }
  }

  @decide_applying_bans(position, at, target, opener, banned, edit applied, is_time_up)
}

// Decides the draft after an opener, or after a forfeit if it's none. Each team does without only
// its `applied` characters. If the winner relies on others that are banned, those are applied too,
// and the question is asked again.
inline fn Search.decide_applying_bans(
  edit self,
  position: Position<R>,
  at: Size,
  target: Target,
  opener: Character?,
  banned: Roster,
  edit applied: [Roster; 2],
  is_time_up: fn() -> Bool,
) -> Finding fails Stopped {
  proved require @can_ask_of_pick(position, at, target)
  proved require if opener is some(pick) { pick < @rules.values.beside.size }
  decreases (@stages.size - at, 0)

  (picker, number) = (@stages[at].team, @stages[at].round)
  gain: Int = if opener is some(pick) {
    position.side(picker).gains.at(pick)
  } else {
    -forfeit_cost
  }

  rest = target - picker.signed(gain)
  var next = if opener is some(pick) { position.after_pick(@rules, picker, pick) } else { position }
  loop {
    invariant @can_ask(next, at + 1, rest)
    decreases banned.difference(applied[0]).weight() + banned.difference(applied[1]).weight()

    next.deny(:blue, applied[Int(Team.blue)])
    next.deny(:red, applied[Int(Team.red)])
    found = @decide(next, at + 1, rest, roster.anyone, is_time_up)
    var finding = Finding { verdict: found, needs_banned: applied[Int(found.winner.other())] }
    if opener is some(pick) {
      if found.winner == picker { finding.verdict.relies_on = found.relies_on.plus(pick) }
      @books[number].note_finding(pick, target, finding)
    }

    gone = finding.verdict.relies_on.intersection(banned)
    if gone.is_empty() { return finding }
    apply_bans(edit applied[Int(found.winner)], gone, proof_only(banned))
  }
}

// Adds to the bans that a verdict's winner has to do without, before it's asked again.
inline fn apply_bans(edit applied: Roster, gone: Roster, banned: ProofOnly<Roster>) fails Stopped {
  proved require gone.lies_in(banned) and not gone.is_empty()
  claim if succeeds {
    banned.difference(applied).weight() < banned.difference(old applied).weight()
  }

  // No sound verdict relies on a character that its winner was denied. Asking again would never
  // end, so the pass is given up.
  if gone.meets(applied) { fail Stopped {} }
  spec unapplied = banned.difference(applied)
  applied = applied.union(gone)
  proof roster.is_lighter(banned.difference(applied), unapplied)
}

spec fn Search.can_sift(self, position: Position<R>, stage: Stage, target: Int) -> Bool {
  @can_ask_of_pick(position, stage.next_pick, target)
    and stage.is_sound()
    and stage.round < @books.size
}

// The openers that have been seen to win. `separate` counts those whose wins share no character,
// and the rosters are for those alone.
type Wins {
  count: Size = 0,
  separate: Size = 0,
  relies_on: Roster = Roster {},
  needs_banned: Roster = Roster {},
} where separate <= count

inline fn Wins.add(edit self, win: Finding) {
  proved require @count <= roster.max_characters

  @count += 1
  if win.verdict.relies_on.meets(@relies_on) { return }
  @separate += 1
  @relies_on = @relies_on.union(win.verdict.relies_on)
  @needs_banned = @needs_banned.union(win.needs_banned)
}

// Before a ban by the picker, this sets aside each opener that can be beaten in more ways than the
// picker has bans, and returns the finding on those. It also returns the wins that it came across,
// since looking for them separately would search the same openers again.
inline fn Search.sift_openers(
  edit self,
  position: Position<R>,
  at: Size,
  stage: Stage,
  target: Target,
  edit round: Round,
  is_time_up: fn() -> Bool,
) -> (Finding, Wins) fails Stopped {
  proved require @can_sift(position, stage, target) and at < @stages.size
  proved require @rules.covers(round.openers)
  claim @rules.covers(round.openers)
  claim if succeeds { result.0.verdict.winner != stage.team }
  decreases (@stages.size - stage.next_pick, 3)

  (picker, defender) = (stage.team, stage.team.other())
  (own_bans, their_bans) = (stage.bans[Int(picker)], stage.bans[Int(defender)])
  var lost = Finding { verdict: Verdict { winner: defender } }
  beaten = @beat_openers_by_plan(position, at, stage, target, round, is_time_up)
  if not beaten.candidates.is_empty() {
    @set_aside(stage, edit round, beaten.candidates, Shield {
      layers: own_bans + 1,
      relies_on: beaten.relies_on,
    })

    lost.verdict.relies_on = beaten.relies_on
  }

  // A shield's layers share no character, and a scarce role hasn't enough for that.
  if @supplies[Int(defender)].is_scarce { return (lost, Wins {}) }

  var unsifted = round.openers.difference(round.banned)
  var left = unsifted.count(), wins = Wins {}

  // Sifting is wasted once the defender can ban every opener that's left, or is likely to lose.
  while not unsifted.is_empty() and left > their_bans and wins.count <= their_bans {
    invariant @rules.covers(unsifted) and @rules.covers(round.openers)
    decreases unsifted.weight()

    opener = @likely_opener(position, stage.next_pick, unsifted)
    unsifted = unsifted.minus(opener)
    shield = @shield_against(position, stage, target, opener, round.banned, is_time_up)
    if shield.layers > own_bans {
      @set_aside(stage, edit round, roster.only(opener), shield)
      lost.absorb(shield.relies_on, shield.needs_banned)
      left -= 1
    } else if shield.layers == 0 {
      win = @decide_opener(
        position,
        stage.next_pick,
        target,
        opener,
        round.banned,
        Roster {},
        is_time_up,
      )
      @books[stage.round].add_winners(roster.only(opener))
      wins.add(win)
    }
  }

  (lost, wins)
}

// If the picker has more separate wins than the defender has bans, it needs none of its own bans.
// This returns that win, with a candidate that it doesn't rely on as the ban.
inline fn Search.outlast_bans(
  self,
  position: Position<R>,
  stage: Stage,
  wins: Wins,
  candidates: Roster,
) -> Finding? {
  proved require @rules.covers(candidates)
  claim if result is some(won) { won.verdict.chooses_from(stage.team, candidates) }

  Wins { separate, relies_on, needs_banned, .. } = wins
  defender = stage.team.other()
  if separate <= stage.bans[Int(defender)]
      or not @rules.game.can_ban_outside(relies_on, stage.next_pick - 1) {
    return none
  }

  idle = candidates.difference(relies_on)
  if idle.is_empty() { return none }
  ban = position.side(defender).gains.best_sum(@rules.values.promise, idle).character
  Finding { verdict: Verdict { winner: stage.team, relies_on, choice: u8(ban) }, needs_banned }
}

inline fn Search.set_aside(
  edit self,
  stage: Stage,
  edit round: Round,
  openers: Roster,
  shield: Shield,
) {
  proved require stage.round < @books.size and @rules.covers(openers)
  claim round.openers.lies_in(old round.openers)

  round.openers = round.openers.difference(openers)

  // The defender's own bans can spoil layers too.
  extra_layers = shield.layers - 1 - stage.bans[Int(stage.team)]
  if extra_layers < stage.bans[Int(stage.team.other())] {
    round.fragile = round.fragile.union(shield.relies_on)
    @books[stage.round].set_aside.push(book.SetAside {
      openers,
      relies_on: shield.relies_on,
      extra_layers,
    })
  }
}

// Adds layers until the opener wins, or there are enough.
// allow(may-not-terminate): `Draft.advise` claims that it ends.
inline fn Search.shield_against(
  edit self,
  position: Position<R>,
  stage: Stage,
  target: Target,
  opener: Character,
  banned: Roster,
  is_time_up: fn() -> Bool,
) -> Shield fails Stopped {
  proved require @can_sift(position, stage, target) and opener < @rules.values.beside.size
  decreases (@stages.size - stage.next_pick, 2)

  @counter.count_draft(is_time_up)
  ban_count = u8(stage.bans[0] + stage.bans[1])
  need = need_of(stage.team.other(), target)
  if @books[stage.round].shield(opener, ban_count, need, banned) is some(known) { return known }

  // Extra layers, for the defender's own bans, only pay in the first round, where they're used
  // most.
  enough = 1 + if stage.round == 0 { Int(ban_count) } else { stage.bans[Int(stage.team)] }
  var shield = Shield {}, margin = forfeit_cost
  while shield.layers < enough {
    decreases enough - shield.layers

    layer = @decide_opener(
      position, stage.next_pick, target, opener, banned, shield.relies_on, is_time_up,
    )
    if layer.verdict.winner == stage.team { break }
    shield = Shield {
      layers: shield.layers + 1,
      relies_on: shield.relies_on.union(layer.verdict.relies_on),
      needs_banned: shield.needs_banned.union(layer.needs_banned),
    }

    margin = min(margin, layer.verdict.margin)
  }

  if shield.layers > stage.bans[Int(stage.team)] {
    @books[stage.round].note_shield(opener, ban_count, need + margin, shield)
  }

  shield
}

inline fn Search.beat_openers_by_plan(
  edit self,
  position: Position<R>,
  at: Size,
  stage: Stage,
  target: Target,
  round: Round,
  is_time_up: fn() -> Bool,
) -> Beaten fails Stopped {
  proved require @can_sift(position, stage, target) and at < @stages.size
  claim if succeeds { result.candidates.lies_in(round.openers) }

  if round.openers.is_empty() { return Beaten {} }

  opening = @stages[stage.next_pick]
  outlook = @outlook(position, opening, target)
  harmless = @beat_by_forfeits(position, at, outlook, round.openers, round.banned)
  if not harmless.candidates.is_empty() { return harmless }

  defender = stage.team.other()

  // The plans all have to start after the picker's last chance to spoil them.
  if 0 < opening.reply_run < opening.picks[Int(defender)] { return Beaten {} }

  if not @supplies[Int(defender)].is_scarce and not is_worth_planning(position, round.openers) {
    return Beaten {}
  }

  teammates = position.side(stage.team).legal_picks(@rules)
  @beat_by_plan(position, at, outlook, round.openers, teammates, round.banned, none, is_time_up)
}

// Tries the reply that beat one opener on the others.
inline fn Search.beat_openers_like(
  edit self,
  position: Position<R>,
  at: Size,
  target: Target,
  openers: Roster,
  banned: Roster,
  reply: Verdict,
  is_time_up: fn() -> Bool,
) -> Beaten fails Stopped {
  proved require @can_ask_of_pick(position, at, target)

  stage = @stages[at]
  if stage.run > 1
      or stage.spoilers is none
      or not is_worth_planning(position, openers.difference(@books[stage.round].noted)) {
    return Beaten {}
  }

  outlook = @outlook(position, stage, target)
  teammates = position.side(stage.team).legal_picks(@rules)
  @beat_by_plan(position, at, outlook, openers, teammates, banned, reply, is_time_up)
}

// What a plan beats isn't noted in the book. That's a loss before the first pick, where the book is
// read again and again.
inline fn is_worth_planning<R: Row>(position: Position<R>, openers: Roster) -> Bool {
  position.sides.any(side => not side.picked.is_empty()) and openers.count() >= min_openers_for_plan
}
