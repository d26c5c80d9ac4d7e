// Counts how many more players a team could get, if it had everyone who's available. A forfeit
// counts as soon as it's certain, so a draft's value at the horizon depends on who is left for the
// picks beyond it. ../forfeits.stet says how the search uses this.
import ../position { Position, Rules, Side }
import ../roles { Roles }
import ../roster { Character, Roster, max_characters }
import ../rows { Row }
import ../schedule { TurnCount }
import ../turns { Team, Turn, picks_by }

// One team's supply of characters, as a pass of the search begins.
pub data Supply {
  // How many picks the team has in the whole draft, and how many of those left aren't searched.
  team_size: TurnCount = 0,
  later_picks: TurnCount = 0,

  // How many of the picks that are left it's already sure to forfeit.
  forfeits: TurnCount = 0,

  // The roles that can't run out before the horizon. No verdict has to say who would fill these.
  plentiful: Roles = 0,

  // The characters that it plays in just one role.
  specialists: Roster = Roster {},

  // Whether more forfeits could become certain before the horizon.
  is_scarce: Bool = false,
}

// How many more players a team can get, and who they could be, apart from those in plentiful roles.
pub data Reserve { players: TurnCount, members: Roster = Roster {} }

// The search goes from the root, where `at` turns have been taken, through the turns `ahead`.
pub fn Supply.new<R: Row>(
  rules: Rules<R>,
  root: Position<R>,
  team: Team,
  at: Size,
  ahead: [Turn],
) -> Supply {
  proved require at <= rules.game.turns.size
  claim never panics

  side = root.side(team)
  left = picks_by(team, rules.game.turns[at..])
  players = reserve_from(rules, side, side.available, 0, left).players
  plentiful = plentiful_roles(rules, side, root.side(team.other()), ahead)
  Supply {
    team_size: picks_by(team, rules.game.turns),
    later_picks: max(left - picks_by(team, ahead), 0),
    forfeits: left - players,
    plentiful,
    specialists: side.pool(rules).specialists(),
    is_scarce: reserve_from(rules, side, Roster {}, plentiful, left).players < players,
  }
}

// The team has `picks` more turns to pick before the horizon, and those count too.
pub inline fn Supply.reserve<R: Row>(
  self,
  rules: Rules<R>,
  side: Side<R>,
  picks: TurnCount,
) -> Reserve {
  claim never panics
  claim result.players <= picks + @later_picks

  left = min(picks + @later_picks, max_characters)
  if not @is_scarce { return Reserve { players: max(left - @forfeits, 0) } }

  // A team that has forfeited a pick forfeits the rest. That has to hold even if the search only
  // denied it some characters, or else it could do better by having fewer.
  if side.picked.count() + left < @team_size { return Reserve { players: 0 } }
  reserve_from(rules, side, side.available, @plentiful, left)
}

// Is like `reserve`, but only counts. That's quick if each open role has a specialist or nobody.
pub inline fn Supply.players<R: Row>(
  self,
  rules: Rules<R>,
  side: Side<R>,
  picks: TurnCount,
) -> TurnCount {
  claim never panics

  if @is_scarce and side.picked.count() + picks + @later_picks == @team_size {
    pool = side.pool(rules)
    covered = @plentiful | pool.roles_among(side.available.union(side.picked))
    sure = @plentiful | pool.roles_among(side.available.intersection(@specialists))
    if side.open_roles & covered & ~sure == 0 {
      return max(min(covered.count_ones(), @team_size) - side.picked.count(), 0)
    }
  }

  @reserve(rules, side, picks).players
}

// Returns the characters, available or not, of the team's open roles that could run out.
pub inline fn Supply.scarce_characters<R: Row>(self, rules: Rules<R>, side: Side<R>) -> Roster {
  side.pool(rules).fillers[@scarce_roles(side)]
}

// Of the roles that could run out and have one of the candidates, this finds those with the fewest
// characters left. It returns how many that is, and their candidates.
pub inline fn Supply.scarcest<R: Row>(
  self,
  rules: Rules<R>,
  side: Side<R>,
  banned: Roster,
  candidates: Roster,
) -> (Int, Roster) {
  claim never panics
  claim result.1.lies_in(candidates)

  var fewest = max_characters, found = Roster {}
  if not @is_scarce { return (fewest, found) }
  for role in 0..roles.max_roles {
    stock = side.available.difference(banned)
      .intersection(side.pool(rules).fillers[@scarce_roles(side) & (u8(1) << role)])
    if not stock.meets(candidates) or stock.count() > fewest { continue }
    (fewest, found) =
      (stock.count(), if stock.count() < fewest { stock } else { found.union(stock) })
  }

  (fewest, found.intersection(candidates))
}

inline fn Supply.scarce_roles<R: Row>(self, side: Side<R>) -> Roles {
  if @is_scarce { side.open_roles & ~@plentiful } else { 0 }
}

// Returns the characters whose loss would cost a team a player, with this many picks to come.
pub fn irreplaceable<R: Row>(rules: Rules<R>, side: Side<R>, picks: TurnCount) -> Roster {
  claim never panics

  all = reserve_from(rules, side, side.available, 0, picks)
  roster.of(all.members.list().filter(member => {
    reserve_from(rules, side, side.available.minus(member), 0, picks).players < all.players
  }))
}

// A pick that fits never costs a team another player, so this just takes whoever fits.
inline fn reserve_from<R: Row>(
  rules: Rules<R>,
  side: Side<R>,
  available: Roster,
  plentiful: Roles,
  limit: TurnCount,
) -> Reserve {
  claim never panics
  claim result.players <= limit

  pool = side.pool(rules)
  var assignments = side.assignments, open = side.open_roles
  var unused_plentiful = plentiful, members = Roster {}
  for players in 0..limit {
    var own_roles = roles.first(unused_plentiful & open)
    unused_plentiful &= ~own_roles
    if own_roles == 0 {
      member = available.difference(members).intersection(pool.fillers[open]).first()
        else return Reserve { players, members }
      (members, own_roles) = (members.plus(member), pool.roles[member])
    }

    assignments = assignments.joined_by(own_roles)
    open = assignments.open_roles()
  }

  Reserve { players: limit, members }
}

// A role is plentiful if every set of roles that includes it is sure to keep as many characters as
// it has roles. A team may ban its own characters, so all the bans count against it.
fn plentiful_roles<R: Row>(rules: Rules<R>, side: Side<R>, other: Side<R>, ahead: [Turn]) -> Roles {
  claim never panics

  bans = ahead.count(turn => turn is :ban(_))
  picks = picks_by(other.team, ahead)
  covered = side.pool(rules).roles_among(side.available.union(side.picked))
  var plentiful = covered
  for set in 1..256 {
    if Roles(set) & ~covered != 0 { continue }
    fillers = side.pool(rules).fillers[set]
    needed = Roles(set).count_ones() - fillers.intersection(side.picked).count()
    stock = fillers.intersection(side.available)
    surplus = stock.count() - bans - needed
    if needed > 0 and surplus < picks and surplus < other.most_picks_from(rules, stock) {
      plentiful &= ~Roles(set)
    }
  }

  plentiful
}
