// The two teams, and the turns that they take.
must only panic explicitly

pub type Team = blue | red
pub type Turn = pick(Team) | ban(Team)

pub inline fn Team.other(self) -> Team {
  if self is :blue { :red } else { :blue }
}

type Lead = Int where -(1 << 52) <= it <= 1 << 52

// Converts a value between blue's point of view and this team's.
pub inline fn Team.signed(self, value: Lead) -> Lead {
  if self is :blue { value } else { -value }
}

pub inline fn Turn.team(self) -> Team {
  match self {
    :pick(team) | :ban(team) => team
  }
}

pub fn picks_by(team: Team, turns: [Turn]) -> Int { turns.count(turn => turn == :pick(team)) }

pub fn bans_by(team: Team, turns: [Turn]) -> Int { turns.count(turn => turn == :ban(team)) }

// This is for claims, which do their own counting so that a slip in `picks_by` can't change them.
pub spec fn picks_among(turns: [Turn]) -> Int {
  claim result
    == turns.count(turn => turn == :pick(:blue)) + turns.count(turn => turn == :pick(:red))

  turns.count(turn => turn is :pick(_))
}
