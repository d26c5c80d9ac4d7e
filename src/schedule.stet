// What lies between each turn and the horizon, which is where the search stops and scores a draft.
import ./game { Team, Turn }

// A run is one team's picks with no other turn between them, and a round is a series of bans.
pub data Stage {
  team: Team,
  is_pick: Bool,

  // How many picks each team has from this turn to the horizon.
  picks: [Int; 2],

  // How many turns in a row, starting with this one, are the same as it.
  run: Int,

  // How many picks the other team makes straight after those.
  reply_run: Int,

  // How many more turns this team has before the other's last pick. It's none if one of those comes
  // between two of the other's picks that are after its reply run.
  spoilers: Int?,

  // The other team's last ban before its last pick, or -1 if it has none.
  last_reply_ban: Int,

  // The next turn that's a pick, which may be this one, and each team's bans until then.
  next_pick: Size,
  bans: [Int; 2],

  // How many rounds of bans have ended, with a pick after them, before this turn.
  round: Size,
}

// Returns a stage for each turn. The last turn has to be a pick.
pub fn stages(turns: [Turn]) -> List<Stage> {
  var all = List<Stage>(), round = 0
  for at, turn in turns {
    rest = turns[at..]
    run = leading(rest, turn)
    ban_count = rest.find_where(later => later is :pick(_)) else panic("the last turn is a pick")
    other = turn.team().other()
    reply_run = leading(rest[run..], :pick(other))
    contested = rest[..(rest.find_last_where(later => later == :pick(other)) else 0) + 1]
    all.push(Stage {
      team: turn.team(),
      is_pick: turn is :pick(_),
      picks: [occurrences(rest, :pick(:blue)), occurrences(rest, :pick(:red))],
      run,
      reply_run,
      spoilers: spoilers(contested, run + reply_run),
      last_reply_ban: contested
          .find_last_where(later => later == :ban(other))
          .map(index => at + index)
        else -1,
      next_pick: at + ban_count,
      bans: [
        occurrences(rest[..ban_count], :ban(:blue)),
        occurrences(rest[..ban_count], :ban(:red)),
      ],
      round,
    })

    if turn is :pick(_) and turns.get(at - 1) is some(:ban(_)) { round += 1 }
  }

  all
}

fn spoilers(contested: [Turn], reply_end: Int) -> Int? {
  team = contested[0].team()
  var has_resumed = false
  for turn in contested[min(reply_end, contested.size)..] {
    if turn == :pick(team.other()) { has_resumed = true }
    if turn.team() == team and has_resumed { return none }
  }

  contested[1..].count(turn => turn.team() == team)
}

fn leading(turns: [Turn], wanted: Turn) -> Int {
  turns.find_where(turn => turn != wanted) else turns.size
}

fn occurrences(turns: [Turn], wanted: Turn) -> Int { turns.count(turn => turn == wanted) }
