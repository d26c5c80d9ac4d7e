// An alpha-beta search of the turns up to a horizon. Its window is as narrow as can be, so that
// each draft is just won or lost, and a team's first winning choice cuts off the rest.
//
// Its methods call one another, and their `decreases (turns left, rank)` lines show that this ends.
// A call either moves on to a later turn, or goes to a lower rank. So a method's rank is 0 if all
// its calls move on, and otherwise one more than the highest that it calls in the same turn.
part bans, forfeits, lines, openers

import cpu/simd512
import ./board { forfeit_cost }
import ./book { Book, Finding, Shield }
import ./closing
import ./forfeits/players_left { Supply }
import ./forfeits/sure_players { Defense }
import ./memo { Memo, Question }
import ./meter { Meter, Stopped }
import ./plans { Attack, Beaten }
import ./position { Position, Rules }
import ./roster { Character, Roster }
import ./rows { Row }
import ./schedule { Stage, TurnCount, is_sound_at, picks_from }
import ./turns { Team, Turn, picks_among }
import ./verdict { Gain, Target, Verdict, need_of }

// A plan isn't worth making against fewer candidates than this, which are quicker to search.
const min_picks_for_plan = 3

// In its methods, `at` is how many of the pass's turns have been taken. Those may leave out picks
// that are sure to be forfeited, so past the root it can be less than in the real draft. Once a
// method has failed with Stopped, the search can't be used again.
pub type Search<R: Row> {
  pub readonly rules: Rules<R>,
  pub readonly counter: Meter,

  // There is one for each of the pass's turns, and the horizon comes after the last.
  pub readonly stages: List<Stage> = [],
  known: Memo = Memo.new(),
  supplies: [Supply; 2] = [Supply {}; 2],

  // Whether no forfeit is certain, and none can become so before the horizon.
  is_ample: Bool = true,

  // There is one for each round of bans.
  books: List<Book> = [],

  // For each turn, the ban that last won there. It often wins in a similar draft too.
  killers: List<Character> = [],
}
  claim @stages.size <= min(@killers.size, roster.max_characters)
  claim every at in 0..@stages.size { is_sound_at(@stages, at) and @stages[at].round < @books.size }
  claim every round_book in @books {
    every aside in round_book.set_aside { @rules.covers(aside.openers) }
  }

// Whether the search can go on from this position, once `at` turns have been taken.
pub spec fn Search.can_reach(self, position: Position<R>, at: Int) -> Bool {
  0 <= at <= @stages.size and position.has_room(@rules, picks_from(@stages, at))
}

// Each turn moves a target by no more than a forfeit, so it never leaves its type.
spec fn Search.can_ask(self, position: Position<R>, at: Int, target: Int) -> Bool {
  @can_reach(position, at) and target.abs() <= (1 << 52) + at * forfeit_cost
}

spec fn Search.can_ask_of_pick(self, position: Position<R>, at: Int, target: Int) -> Bool {
  @can_ask(position, at, target) and at < @stages.size and @stages[at].is_pick
}

spec fn Search.can_ask_of_ban(self, position: Position<R>, at: Int, target: Int) -> Bool {
  @can_ask(position, at, target) and at < @stages.size and not @stages[at].is_pick
}

pub fn Search.new(take rules: Rules<R>, counter: Meter) -> Search<R> {
  claim identical(result.rules, rules)

  Search { rules, counter }
}

// A draft is scored as it stands once these turns have been taken. Those before `from` already have
// been, and led to the root.
pub fn Search.start_pass(edit self, root: Position<R>, from: Size, turns: [Turn]) {
  proved require from < turns.size <= @rules.game.turns.size and turns[turns.size - 1] is :pick(_)
  claim @stages.size == turns.size
  claim every at in 0..turns.size { picks_from(@stages, at) == picks_among(turns[at..]) }

  @stages = schedule.stages(turns)
  for team in Team.all {
    @supplies[Int(team)] = Supply.new(@rules, root, team, from, turns[from..])
  }

  @is_ample = @supplies.all(own => own.forfeits == 0 and not own.is_scarce)
  @known.clear()
  @books.grow_to(@stages[turns.size - 1].round + 1, Book.new())
  for edit round_book in @books { round_book.clear() }
  @killers.grow_to(turns.size, 0)
}

// If the turn is a pick, only the characters in `among` have to be tried for it.
simd fn Search.decide(
  edit self,
  position: Position<R>,
  at: Size,
  target: Target,
  among: Roster,
  is_time_up: fn() -> Bool,
) -> Verdict fails Stopped {
  proved require @can_ask(position, at, target)
  decreases (@stages.size - at, 3)

  simd512.enable()
  @counter.count_draft(is_time_up)
  if at == @stages.size {
    (gain, reserves) = @at_horizon(position)
    winner: Team = if target <= gain { :blue } else { :red }
    return Verdict { winner, relies_on: reserves[Int(winner)] }
  }

  outlook = @outlook(position, @stages[at], target)
  leader: Team = if outlook.blue_player_lead > 0 { :blue } else { :red }
  if @win_by_forfeits(position, outlook, Defense { team: leader, at }) is some(relies_on) {
    return Verdict { winner: leader, relies_on }
  }

  if not @stages[at].is_pick { return @decide_round(position, at, target, is_time_up) }

  team = @stages[at].team
  legal = position.side(team).legal_picks(@rules)
  if legal.is_empty() { return @decide_forfeit(position, at, target, is_time_up) }

  offered = legal.intersection(among)
  if offered.is_empty() { return Verdict { winner: team.other() } }
  if @decide_closing(position, at, outlook, offered, is_time_up) is some(found) { return found }

  question = @question(position, at, target)
  var candidates = copy offered
  recalled = @known.recall(question, edit candidates)
  if recalled.winner == team or candidates.is_empty() { return recalled }

  var found = @try_picks(position, at, target, edit candidates, Roster {}, is_time_up)
  if found.winner != team { found.relies_on = found.relies_on.union(recalled.relies_on) }

  // A candidate that lost with only some of its partners might win with another.
  if found.winner == team or @stages[at].run == 1 or offered == legal {
    @known.store(question, offered, found)
  }

  found
}

inline fn Search.question(self, position: Position<R>, at: Size, target: Target) -> Question {
  blue = position.side(:blue)
  red = position.side(:red)
  key = memo.Key { blue: blue.picked, red: red.picked, turns_taken: at }
  Question { key, team: @stages[at].team, target, available: [blue.available, red.available] }
}

fn Search.decide_forfeit(
  edit self,
  position: Position<R>,
  at: Size,
  target: Target,
  is_time_up: fn() -> Bool,
) -> Verdict fails Stopped {
  proved require @can_ask_of_pick(position, at, target)
  decreases (@stages.size - at, 0)

  @decide(
    position,
    at + 1,
    target + @stages[at].team.signed(forfeit_cost),
    roster.anyone,
    is_time_up,
  )
}

// Tries legal candidates until one wins, and drops those that lose.
//
// The order of a run of picks doesn't matter, so a candidate that has lost isn't tried again later
// in the run. Those picks come from the candidates that are left, and from `partners`.
simd fn Search.try_picks(
  edit self,
  position: Position<R>,
  at: Size,
  target: Target,
  edit candidates: Roster,
  partners: Roster,
  is_time_up: fn() -> Bool,
) -> Verdict fails Stopped {
  proved require @can_ask_of_pick(position, at, target)
  proved require @rules.covers(candidates) and @rules.covers(partners)
  claim candidates.lies_in(old candidates)
  claim if succeeds { result.chooses_from(@stages[at].team, old candidates) }
  decreases (@stages.size - at, 0)

  simd512.enable()
  stage = @stages[at]
  team = stage.team
  gains = position.side(team).gains
  outlook = @outlook(position, stage, target)
  harmless = @beat_by_forfeits(position, at, outlook, candidates, Roster {})
  candidates = candidates.difference(harmless.candidates)
  urgent = @urgent_choices(position, at, Roster {}, candidates, outlook.player_lead(team))
  var is_first = true
  var lost = Verdict { winner: team.other(), relies_on: harmless.relies_on }
  while not candidates.is_empty() {
    invariant candidates.lies_in(old candidates) and lost.winner != team
    decreases candidates.weight()

    pick = gains.best_sum(
      @rules.values.promise,
      candidates.intersection(urgent).or_else(candidates),
    ).character
    among = if stage.run > 1 { candidates.union(partners) } else { roster.anyone }
    next = position.after_pick(@rules, team, pick)
    found = @decide(next, at + 1, target - team.signed(gains.at(pick)), among, is_time_up)
    if found.winner == team {
      return Verdict {
        ..found,
        relies_on: found.relies_on.plus(pick),
        choice: u8(pick),
        second_choice: found.choice,
      }
    }

    candidates = candidates.minus(pick)
    lost = Verdict { ..found, relies_on: lost.relies_on.union(found.relies_on), margin: 0 }

    // Without a reply to learn from, the plans would be the same each time.
    has_new_plan = if stage.reply_run == 0 { is_first } else { stage.run == 1 }
    if has_new_plan and candidates.count() >= min_picks_for_plan {
      teammates = if stage.run == stage.picks[Int(team)] {
        candidates.union(partners)
      } else {
        position.side(team).legal_picks(@rules)
      }

      beaten =
        @beat_by_plan(position, at, outlook, candidates, teammates, Roster {}, found, is_time_up)
      candidates = candidates.difference(beaten.candidates)
      lost.relies_on = lost.relies_on.union(beaten.relies_on)
    }

    is_first = false
  }

  lost
}

// Rules out the candidates for the next pick that a plan beats. That pick may come after bans that
// start at `at`, and the outlook is the pick's. The team's later picks come from `teammates`.
inline fn Search.beat_by_plan(
  edit self,
  position: Position<R>,
  at: Size,
  outlook: Outlook,
  candidates: Roster,
  teammates: Roster,
  banned: Roster,
  hint: Verdict?,
  is_time_up: fn() -> Bool,
) -> Beaten fails Stopped {
  proved require at < @stages.size and @rules.covers(teammates)
  proved require position.has_room(@rules, outlook.stage.picks[0] + outlook.stage.picks[1])
  claim if succeeds { result.candidates.lies_in(candidates) }

  Outlook { stage, target, .. } = outlook
  defender = stage.team.other()
  spoilers = stage.spoilers else return Beaten {}
  if outlook.player_lead(defender) < 0 or stage.picks[Int(stage.team)] == 0 { return Beaten {} }

  // If bans come first, each of the team's can spoil a plan, and even the first reply isn't sure.
  now = @stages[at]
  attack = Attack {
    stage,
    target,
    candidates,
    teammates,
    sure_picks: if now.is_pick { min(now.reply_run, stage.picks[Int(defender)]) } else { 0 },
    spoilers: spoilers + now.bans[Int(stage.team)],
  }

  var examined = 0
  beaten = plans.beat(@rules, position, attack, banned, hint, edit examined)
  @counter.count_drafts(examined, is_time_up)
  if beaten.candidates.is_empty() { return beaten }
  defense = Defense {
    team: defender,
    at,
    relies_on: beaten.relies_on,
    picks: beaten.sure_picks,
    banned,
  }

  relies_on = @keep_players(position, outlook, defense) else return Beaten {}
  Beaten { ..beaten, relies_on }
}
