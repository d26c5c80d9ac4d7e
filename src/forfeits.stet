// What forfeits mean for the search: for a draft's value, for a verdict, and for which choices are
// tried first. Read this file first. It puts two questions about a team to the ones in forfeits/:
// - players_left.stet counts how many more players it could get, if nobody stopped it.
// - sure_players.stet shows that it's sure to get some number of them, whatever the other does.
//
// The search's shortcuts count only points, so they suppose that no more forfeits become certain.
// The loser can only do worse than that, so a verdict stands if its winner is sure of its players.
part of search

// A question, once the forfeits that are already certain have been allowed for.
type Outlook {
  // This has only the picks whose points could matter, and the target is in points alone.
  stage: Stage,
  target: Target,

  // How many more players each team can get, before the horizon or after it.
  players: [TurnCount; 2] = [0; 2],

  // Blue's lead in players, beyond what the target asks of it. Points decide if blue goes on to
  // lose just this many more players than red does.
  blue_player_lead: PlayerLead = 0,
}

type PlayerLead = Int where -(1 << 22) <= it <= 1 << 22

inline fn Outlook.player_lead(self, team: Team) -> Int { team.signed(@blue_player_lead) }

spec fn Outlook.is_within(self, stage: Stage) -> Bool {
  @stage.team == stage.team
    and @stage.picks[0] <= stage.picks[0]
    and @stage.picks[1] <= stage.picks[1]
}

inline fn Search.outlook(self, position: Position<R>, stage: Stage, target: Target) -> Outlook {
  claim never panics
  claim result.is_within(stage)

  if @is_ample { Outlook { stage, target } } else { @short_outlook(position, stage, target) }
}

simd fn Search.short_outlook(self, position: Position<R>, stage: Stage, target: Target) -> Outlook {
  claim never panics
  claim result.is_within(stage)

  simd512.enable()
  players = [
    @supplies[0].players(@rules, position.sides[0], stage.picks[0]),
    @supplies[1].players(@rules, position.sides[1], stage.picks[1]),
  ]

  (points, needed_lead) = board.split_value(target)
  blue_player_lead = @forfeit_lead(stage.picks, players) - needed_lead

  // A team that leads by n players wins anyway if it gets any of its last n, so the points of those
  // don't count.
  counted = [
    max(players[0] - max(blue_player_lead, 0), 0),
    max(players[1] + min(blue_player_lead, 0), 0),
  ]
  Outlook {
    stage: Stage {
      ..stage,
      picks: [min(stage.picks[0], counted[0]), min(stage.picks[1], counted[1])],
      run: min(stage.run, counted[Int(stage.team)]),
      reply_run: min(stage.reply_run, counted[Int(stage.team.other())]),
    },
    target: points,
    players,
    blue_player_lead,
  }
}

// Returns how many more of its picks red forfeits than blue, from here to the end of the draft.
inline fn Search.forfeit_lead(self, picks: [TurnCount; 2], players: [TurnCount; 2]) -> Int {
  (picks[1] + @supplies[1].later_picks - players[1])
    - (picks[0] + @supplies[0].later_picks - players[0])
}

// Returns what blue gains by the forfeits past the horizon, and who each team would pick there.
inline fn Search.at_horizon(self, position: Position<R>) -> (LineGain, [Roster; 2]) {
  claim never panics
  claim result.0.abs() <= roster.max_characters * forfeit_cost

  blue = @supplies[0].reserve(@rules, position.sides[0], 0)
  red = @supplies[1].reserve(@rules, position.sides[1], 0)
  (@forfeit_lead([0, 0], [blue.players, red.players]) * forfeit_cost, [blue.members, red.members])
}

// Returns all that a team relies on to win, if it wins on points. It's none unless the team is sure
// to get the players that it needs past the horizon too.
inline fn Search.keep_players(
  self,
  position: Position<R>,
  outlook: Outlook,
  defense: Defense,
) -> Roster? {
  claim never panics except ["deep recursion"]

  team = defense.team
  if outlook.player_lead(team) < 0 { return none }
  wanted = outlook.players[Int(team)] - outlook.player_lead(team)
  if not @supplies[Int(team)].is_scarce or wanted <= outlook.stage.picks[Int(team)] {
    return defense.relies_on
  }

  sure_players.secure(@rules, position, @stages, @supplies[Int(team)].plentiful, defense, wanted)
}

// Returns what a team relies on, if it's sure to win by forfeits, whatever the points come to.
inline fn Search.win_by_forfeits(
  self,
  position: Position<R>,
  outlook: Outlook,
  defense: Defense,
) -> Roster? {
  claim never panics except ["deep recursion"]

  team = defense.team
  if outlook.player_lead(team) <= 0 { return none }
  wanted = outlook.players[Int(team)] - outlook.player_lead(team) + 1
  sure_players.secure(
    @rules,
    position,
    @stages,
    @supplies[Int(team)].plentiful,
    Defense { ..defense, is_free: true },
    wanted,
  )
}

// If the team that picks next can win only by costing the other a player, this rules out the picks
// that can't do that.
inline fn Search.beat_by_forfeits(
  self,
  position: Position<R>,
  at: Size,
  outlook: Outlook,
  candidates: Roster,
  banned: Roster,
) -> Beaten {
  claim never panics except ["deep recursion"]
  claim result.candidates.lies_in(candidates)

  defense = Defense { team: outlook.stage.team.other(), at, banned, is_next_pick_harmless: true }
  relies_on = @win_by_forfeits(position, outlook, defense) else return Beaten {}
  Beaten { candidates: candidates.difference(relies_on), relies_on }
}

// Returns the candidates that should be tried first in a turn, if a role is about to run out.
inline fn Search.urgent_choices(
  self,
  position: Position<R>,
  at: Size,
  banned: Roster,
  candidates: Roster,
  player_lead: Int = 0,
) -> Roster {
  proved require at < @stages.size
  claim never panics
  claim result.lies_in(candidates)

  if @is_ample { return Roster {} }

  (stage, team) = (@stages[at], @stages[at].team)
  (their_count, theirs) = @scarcest(position, team.other(), banned, candidates)
  if not stage.is_pick {
    return if their_count <= stage.bans[Int(team)] { theirs } else { Roster {} }
  }

  (own_count, own) = @scarcest(position, team, banned, candidates)
  if player_lead > 0 and not own.is_empty() { return own }
  if their_count == 1 { return theirs }
  if own_count <= @turns_before_pick(team, at + 1) { return own }
  if player_lead < 0 or their_count <= @turns_before_pick(team.other(), at) {
    theirs
  } else {
    Roster {}
  }
}

inline fn Search.scarcest(
  self,
  position: Position<R>,
  team: Team,
  banned: Roster,
  candidates: Roster,
) -> (Int, Roster) {
  @supplies[Int(team)].scarcest(@rules, position.side(team), banned, candidates)
}

// How many turns the other team has, from `at` on, before this team's next pick or the horizon.
inline fn Search.turns_before_pick(self, team: Team, at: Size) -> Int {
  proved require at <= @stages.size

  ahead = @stages[at..]
  end = ahead.find_where(stage => stage.is_pick and stage.team == team) else ahead.size
  ahead[..end].count(stage => stage.team != team)
}

// Returns the bans that take characters from a team's scarce roles. Nearly every verdict would turn
// out to rely on those, so they're applied from the start.
inline fn Search.scarce_bans(self, position: Position<R>, team: Team, banned: Roster) -> Roster {
  banned.intersection(@supplies[Int(team)].scarce_characters(@rules, position.side(team)))
}

// Decides the last picks before the horizon, if `closing` can.
inline fn Search.decide_closing(
  edit self,
  position: Position<R>,
  at: Size,
  outlook: Outlook,
  candidates: Roster,
  is_time_up: fn() -> Bool,
) -> Verdict? fails Stopped {
  proved require @rules.can_choose(candidates)
  proved require position.has_room(@rules, outlook.stage.picks[0] + outlook.stage.picks[1])
  claim if succeeds and result is some(found) { found.chooses_from(outlook.stage.team, candidates) }

  Outlook { stage, target, .. } = outlook
  if not closing.applies(stage, target) { return none }
  found = try closing.decide(@rules, position, stage, target, candidates, edit @counter, is_time_up)
  picks = if found.winner == stage.team { found.relies_on } else { Roster {} }
  defense = Defense { team: found.winner, at, relies_on: found.relies_on, picks }
  Verdict { ..found, relies_on: try @keep_players(position, outlook, defense) }
}
