// What lies between each turn and the horizon, which is where the search stops and scores a draft.
import ./game { Team, Turn }

// A run is one team's picks with no other turn between them, and a round is a series of bans.
pub data Stage {
  team: Team,
  is_pick: Bool,

  // How many picks each team has from this turn to the horizon.
  picks: [Int; 2],

  // How many turns in a row, starting with this one, are the same as it.
  run: Int,

  // How many picks the other team makes straight after those.
  reply_run: Int,

  // The next turn that's a pick, which may be this one, and each team's bans until then.
  next_pick: Size,
  bans: [Int; 2],

  // How many rounds of bans have ended, with a pick after them, before this turn.
  round: Size,
}

// Returns a stage for each turn. The last turn has to be a pick.
pub fn stages(turns: [Turn]) -> List<Stage> {
  var all = List<Stage>(), round = 0
  for at, turn in turns {
    rest = turns[at..]
    run = leading(rest, turn)
    ban_count = rest.find_where(later => later is :pick(_)) else panic("the last turn is a pick")
    all.push(Stage {
      team: turn.team(),
      is_pick: turn is :pick(_),
      picks: [occurrences(rest, :pick(:blue)), occurrences(rest, :pick(:red))],
      run,
      reply_run: leading(rest[run..], :pick(turn.team().other())),
      next_pick: at + ban_count,
      bans: [
        occurrences(rest[..ban_count], :ban(:blue)),
        occurrences(rest[..ban_count], :ban(:red)),
      ],
      round,
    })

    if turn is :pick(_) and turns.get(at - 1) is some(:ban(_)) { round += 1 }
  }

  all
}

fn leading(turns: [Turn], wanted: Turn) -> Int {
  turns.find_where(turn => turn != wanted) else turns.size
}

fn occurrences(turns: [Turn], wanted: Turn) -> Int { turns.count(turn => turn == wanted) }
