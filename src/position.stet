// A draft as the search sees it. A pick makes a new position from the last one, so unmaking the
// pick is just going back to that.
import ./board { Board }
import ./game { Game, Team }
import ./roles { Assignments, Roles }
import ./roster { Character, Roster }
import ./rows { Row }
import ./values { Values }

// What a search reads and never changes.
pub data Rules<R: Row> { game: read Game, values: read Values<R> }

// One team's half of a position.
pub data Side<R: Row> {
  // gains[c] is how much further ahead the team gets by picking c.
  gains: R,

  // The characters that the team may choose from. In a real draft both teams have the same pool,
  // but the search also asks what would happen if only one of them had to do without a character.
  pool: Roster,
  picked: Roster,
  assignments: Assignments,
  open_roles: Roles,
}

pub data Position<R: Row> { sides: [Side<R>; 2] }

pub fn Position.of(draft: Board, table: Values<R>) -> Position<R> {
  Position { sides: [side_of(draft, table, 0), side_of(draft, table, 1)] }
}

fn side_of<R: Row>(draft: Board, table: Values<R>, team: Int) -> Side<R> {
  Side {
    gains: table.gains(draft.picked[team], draft.picked[1 - team]),
    pool: draft.available,
    picked: draft.picked[team],
    assignments: draft.assignments[team],
    open_roles: draft.assignments[team].open_roles(),
  }
}

pub inline fn Position.side(self, team: Team) -> edit Side<R> { @sides[Int(team)] }

pub inline fn Position.after_pick(
  self,
  rules: Rules<R>,
  team: Team,
  pick: Character,
) -> Position<R> {
  Position {
    sides: [
      @sides[0].after_pick(rules, pick, team is :blue),
      @sides[1].after_pick(rules, pick, team is :red),
    ],
  }
}

inline fn Side.after_pick(self, rules: Rules<R>, pick: Character, is_own: Bool) -> Side<R> {
  assignments = if is_own { @assignments.joined_by(rules.game.roles[pick]) } else { @assignments }
  Side {
    gains: @gains.plus(rules.values.effect(pick, is_own)),
    pool: @pool.minus(pick),
    picked: if is_own { @picked.plus(pick) } else { @picked },
    assignments,
    open_roles: if is_own { assignments.open_roles() } else { @open_roles },
  }
}

// Takes characters out of one team's pool.
pub inline fn Position.deny(edit self, team: Team, characters: Roster) {
  edit denied = @side(team)
  denied.pool = denied.pool.difference(characters)
}

// Takes characters out of both pools.
pub inline fn Position.ban(edit self, characters: Roster) {
  @deny(:blue, characters)
  @deny(:red, characters)
}

pub inline fn Side.legal_picks(self, rules: Rules<R>) -> Roster {
  @pool.intersection(rules.game.fillers[@open_roles])
}

// Returns the characters, in the pool or not, that would still fit the team after a pick.
pub inline fn Side.fillers_after(self, rules: Rules<R>, pick: Character) -> Roster {
  rules.game.fillers[@assignments.joined_by(rules.game.roles[pick]).open_roles()]
}
