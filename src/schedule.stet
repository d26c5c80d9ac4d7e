// What lies between each turn and the horizon, which is where the search stops and scores a draft.
must only panic explicitly

import ./roster { max_characters }
import ./turns { Team, Turn, bans_by, picks_among, picks_by }

// A draft has no more turns than characters.
pub type TurnCount = Int where 0 <= it <= max_characters

type TurnOrNone = Int where -1 <= it < max_characters

// A run is one team's picks with no other turn between them, and a round is a series of bans.
pub data Stage {
  team: Team,
  is_pick: Bool,

  // How many picks each team has from this turn to the horizon.
  picks: [TurnCount; 2],

  // How many turns in a row, starting with this one, are the same as it.
  run: TurnCount,

  // How many picks the other team makes straight after those.
  reply_run: TurnCount,

  // How many more turns this team has before the other's last pick. It's none if one of those comes
  // between two of the other's picks that are after its reply run.
  spoilers: TurnCount?,

  // The other team's last ban before its last pick, or -1 if it has none.
  last_reply_ban: TurnOrNone,

  // The next turn that's a pick, which may be this one, and each team's bans until then.
  next_pick: TurnCount,
  bans: [TurnCount; 2],

  // How many rounds of bans have ended, with a pick after them, before this turn.
  round: Size,
}

// How many picks are left once `at` turns have been taken.
pub spec fn picks_from(all: [Stage], at: Int) -> Int {
  if 0 <= at < all.size { all[at].picks[0] + all[at].picks[1] } else { 0 }
}

// What the search relies on, as it goes from one of these stages to a later one.
pub spec fn is_sound_at(all: [Stage], at: Int) -> Bool {
  require 0 <= at < all.size

  stage = all[at]
  at <= stage.next_pick < all.size
    and stage.is_pick == (stage.next_pick == at)
    and all[stage.next_pick].is_pick
    and (stage.is_pick or all[at + 1].next_pick == stage.next_pick)
    and picks_from(all, at) == picks_from(all, stage.next_pick)
    and picks_from(all, at) == picks_from(all, at + 1) + Int(stage.is_pick)
    and stage.round <= all[all.size - 1].round
    and stage.is_sound()
}

pub spec fn Stage.is_sound(self) -> Bool {
  @run >= 1
    and @bans[0] + @bans[1] < max_characters
    and @reply_run <= @picks[Int(@team.other())]
    and (@picks[Int(@team)] >= 1 or not @is_pick)
}

// Returns a stage for each turn.
pub fn stages(turns: [Turn]) -> List<Stage> {
  proved require 1 <= turns.size <= max_characters and turns[turns.size - 1] is :pick(_)
  claim result.size == turns.size
  claim every at in 0..turns.size { is_sound_at(result, at) }
  claim every at in 0..turns.size { picks_from(result, at) == picks_among(turns[at..]) }

  var all = List<Stage>(), round = 0
  for at, turn in turns {
    invariant all.size == at and 0 <= round <= at
    invariant every i, stage in all { stage.describes(turns, i) and stage.round <= round }
    invariant every stage in all { stage.round <= all[at - 1].round }

    all.push(stage_at(turns, at, round))
    if turn is :pick(_) and turns.get(at - 1) is some(:ban(_)) { round += 1 }
  }

  prove every at in 0..turns.size { is_sound_at(all, at) } by {
    prove all[at].describes(turns, at)
      and all[all[at].next_pick].describes(turns, all[at].next_pick)
    prove at + 1 == turns.size or all[at + 1].describes(turns, at + 1)
  }

  all
}

spec fn Stage.describes(self, turns: [Turn], at: Int) -> Bool {
  0 <= at <= @next_pick < turns.size
    and @is_pick == (turns[at] is :pick(_))
    and turns[@next_pick] is :pick(_)
    and (every earlier in at..@next_pick { turns[earlier] is :ban(_) })
    and @picks[0] + @picks[1] == picks_among(turns[at..])
    and picks_among(turns[at..]) == picks_among(turns[@next_pick..])
    and @is_sound()
}

fn stage_at(turns: [Turn], at: Size, round: Size) -> Stage {
  proved require at < turns.size <= max_characters and turns[turns.size - 1] is :pick(_)
  claim result.describes(turns, at) and result.round == round

  turn = turns[at]
  rest = turns[at..]
  run = leading(rest, turn)
  prove rest[rest.size - 1] is :pick(_)
  ban_count = rest.find_where(later => later is :pick(_)) else never
  other = turn.team().other()
  reply_run = leading(rest[run..], :pick(other))
  contested = rest[..(rest.find_last_where(later => later == :pick(other)) else 0) + 1]
  prove rest == rest[..ban_count] + turns[at + ban_count..]
  prove rest == rest[..run] + rest[run..]

  // Without these steps, the claim takes a long search.
  prove picks_by(:blue, rest) + picks_by(:red, rest) == picks_among(rest)
  prove picks_among(rest[..ban_count]) == 0 and reply_run <= picks_by(other, rest)
  prove bans_by(:blue, rest[..ban_count]) + bans_by(:red, rest[..ban_count]) <= ban_count
  Stage {
    team: turn.team(),
    is_pick: turn is :pick(_),
    picks: [picks_by(:blue, rest), picks_by(:red, rest)],
    run,
    reply_run,
    spoilers: spoilers(contested, run + reply_run),
    last_reply_ban: contested
        .find_last_where(later => later == :ban(other))
        .map(index => at + index)
      else -1,
    next_pick: at + ban_count,
    bans: [bans_by(:blue, rest[..ban_count]), bans_by(:red, rest[..ban_count])],
    round,
  }
}

fn spoilers(contested: [Turn], reply_end: Size) -> TurnCount? {
  proved require 1 <= contested.size <= max_characters

  team = contested[0].team()
  var has_resumed = false
  for turn in contested[min(reply_end, contested.size)..] {
    if turn == :pick(team.other()) { has_resumed = true }
    if turn.team() == team and has_resumed { return none }
  }

  contested[1..].count(turn => turn.team() == team)
}

fn leading(turns: [Turn], wanted: Turn) -> Int {
  claim 0 <= result <= turns.count(turn => turn == wanted)
  claim result >= 1 or turns.first() != wanted

  turns.find_where(turn => turn != wanted) else turns.size
}
