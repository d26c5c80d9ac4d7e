// Shows that a team is sure to get some number of players, whatever the other team picks and bans.
// It's given a stock of characters for each role, and the other team hasn't the turns to empty
// enough of those. This may fail to show what's true, and then the draft is searched.
// ../forfeits.stet says how the search uses this.
import cpu/simd512
import ../pool { Pool }
import ../position { Position, Rules }
import ../roles { Assignments, Roles, max_roles }
import ../roster { Roster, max_characters }
import ../rows { Row }
import ../schedule { Stage }
import ../turns { Team }

// What a team has to get through, from turn `at` to the horizon.
pub data Defense {
  team: Team,
  at: Size,

  // What it already relies on, and the picks among those that it makes before it can be stopped.
  relies_on: Roster = Roster {},
  picks: Roster = Roster {},

  // The bans that the position doesn't show.
  banned: Roster = Roster {},

  // Whether it may spend its picks on its scarcest roles, since points don't matter.
  is_free: Bool = false,

  // Whether the other team's next pick is known not to come from the stocks.
  is_next_pick_harmless: Bool = false,
}

type Count = Int where 0 <= it <= max_characters

// Turns in which the other team could take characters.
type Threat { bans: Count = 0, picks: Count = 0 }

// `before[n]` is what comes before the team's nth free pick, or else before the horizon.
type Threats { before: [Threat; max_roles], free_picks: Count, last_own_ban: Int }
  where -1 <= last_own_ban < max_characters

// The other team could pick as many as `takers` of these characters, and has to ban the rest.
type Stock { size: Count = 0, takers: Count = 0 }

// The turns that it takes the other team to empty some stocks, and how many of those could be
// picks.
type Cost { turns: Count = 0, most_picks: Count = 0 }

// Returns all that the team relies on to get this many more players.
pub simd fn secure<R: Row>(
  rules: Rules<R>,
  position: Position<R>,
  stages: [Stage],
  plentiful: Roles,
  defense: Defense,
  players: Int,
) -> Roster? {
  proved require stages.size <= max_characters
  claim never panics except ["deep recursion"]

  simd512.enable()
  if players <= defense.picks.count() { return defense.relies_on }

  (side, other) = (position.side(defense.team), position.side(defense.team.other()))
  pool = side.pool(rules)
  threats = threats_to(defense, stages)
  var wanted = players - defense.picks.count()
  var assignments = pool.joined(side.assignments, defense.picks)

  // A plentiful role needs no stock, unless it's to be filled before the horizon.
  while wanted > threats.free_picks and assignments.open_roles() & plentiful != 0 {
    decreases wanted

    assignments = assignments.joined_by(roles.first(assignments.open_roles() & plentiful))
    wanted -= 1
  }

  available = side.available.difference(defense.banned).difference(defense.picks)
  (chosen, count) =
    fullest_roles(pool, assignments, available, wanted, threats.before[max_roles - 1])
  if count < wanted { return none }

  // The scarcest role is filled first. A stock needs only one more than could be taken by then.
  var stocks = [Stock {}; max_roles], used = Roster {}
  takeable = other.legal_picks(rules)
  for slot in 0..count {
    Threat { bans, picks } = threats.before[slot]
    fitting = available.difference(used).intersection(pool.fillers[chosen[count - 1 - slot]])
    safe = if picks == 0 { fitting } else { fitting.difference(takeable) }
    (members, takers) = if safe.count() > bans {
      (safe, 0)
    } else {
      (fitting, other.most_picks_from(rules, fitting))
    }

    kept = members.first_few(bans + min(picks, takers) + 1)
    used = used.union(kept)
    stocks[slot] = Stock { size: kept.count(), takers }
  }

  if can_empty(stocks[..count], threats.before, count - wanted + 1, Cost {}) { return none }
  relies_on = used.union(defense.relies_on)
  if rules.game.can_ban_outside(relies_on, threats.last_own_ban) { relies_on } else { none }
}

inline fn threats_to(defense: Defense, stages: [Stage]) -> Threats {
  proved require stages.size <= max_characters
  claim never panics

  var before = [Threat {}; max_roles], free_picks = 0, last_own_ban = -1
  var bans = 0, picks = 0, is_harmless = defense.is_next_pick_harmless
  for at in defense.at..stages.size {
    stage = stages[at]
    if stage.team != defense.team {
      if not stage.is_pick {
        bans += 1
      } else if is_harmless {
        is_harmless = false
      } else {
        picks += 1
      }
    } else if not stage.is_pick {
      last_own_ban = at
    } else if defense.is_free and free_picks < max_roles {
      before[free_picks] = Threat { bans, picks }
      free_picks += 1
    }
  }

  for slot in free_picks..max_roles { before[slot] = Threat { bans, picks } }
  Threats { before, free_picks, last_own_ban }
}

// Returns roles that the team could fill together, from the one with the most characters down, and
// how many there are. It takes more than are wanted, if it can, unless those can't be emptied.
inline fn fullest_roles(
  pool: Pool,
  start: Assignments,
  available: Roster,
  wanted: Int,
  threat: Threat,
) -> ([Roles; max_roles], Count) {
  claim never panics
  claim result.1 <= max_roles

  var sizes = [0; max_roles], chosen = [Roles(0); max_roles], assignments = start
  if wanted == 0 { return (chosen, 0) }
  for role in 0..max_roles {
    sizes[role] = available.intersection(pool.fillers[1 << role]).count()
  }

  for count in 0..max_roles {
    open = assignments.open_roles()
    var most = 0
    for role in 0..max_roles {
      if (open >> role) & 1 == 1 and sizes[role] > most {
        (chosen[count], most) = (u8(1) << role, sizes[role])
      }
    }

    if most == 0 { return (chosen, count) }
    if count + 1 == wanted and most > threat.bans + threat.picks { return (chosen, count + 1) }
    assignments = assignments.joined_by(chosen[count])
  }

  (chosen, max_roles)
}

// Whether the other team could empty this many of the stocks, as well as those that it has `spent`
// turns on. The team picks from them in order, and passes over any that's empty.
// allow(deep-input): each level takes a stock, and there's one for each role.
fn can_empty(stocks: [Stock], threats: [Threat], count: Int, spent: Cost) -> Bool {
  proved require stocks.size <= threats.size
  claim never panics except ["deep recursion"]
  decreases stocks.size

  if count <= 0 { return true }
  for slot, stock in stocks {
    Threat { bans, picks } = threats[slot]
    turns = spent.turns + stock.size
    most_picks = spent.most_picks + stock.takers
    if turns <= min(bans + min(picks, most_picks), max_characters)
        and can_empty(stocks[slot + 1..], threats[slot..], count - 1, Cost {
          turns,
          most_picks: min(most_picks, turns),
        }) {
      return true
    }
  }

  false
}
