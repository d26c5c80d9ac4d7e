// A draft as the search sees it. A pick makes a new position from the last one, so unmaking the
// pick is just going back to that.
import ./board { Board }
import ./game { Game }
import ./pool { Pool }
import ./roles { Assignments, Roles }
import ./roster { Character, Roster }
import ./rows { Row }
import ./turns { Team, picks_among }
import ./values { Values }

// What a search reads and never changes.
pub type Rules<R: Row> { pub readonly game: read Game, pub readonly values: read Values<R> }
  claim @values.is_sound() and @values.beside.size == @game.setup.roles.size
  claim @values.has_room_for(picks_among(@game.turns))

pub fn Rules.new(checked: read Game, table: read Values<R>) -> Rules<R> {
  proved require table.beside.size == checked.setup.roles.size
  proved require table.has_room_for(picks_among(checked.turns))
  claim identical(result.game, checked)

  Rules { game: checked, values: table }
}

// Whether these are all characters of the game, which are the only ones that have rows.
pub spec fn Rules.covers(self, members: Roster) -> Bool {
  @values.is_sound() and every c in 0..256 { c < @values.beside.size or not members.has(c) }
}

pub spec fn Rules.can_choose(self, candidates: Roster) -> Bool {
  @covers(candidates) and not candidates.is_empty()
}

// One team's half of a position.
pub data Side<R: Row> {
  team: Team,

  // gains[c] is how much further ahead the team gets by picking c.
  gains: R,

  // The characters that aren't gone. In a real draft they're the same for both teams, but the
  // search also asks what would happen if only one of them had to do without a character.
  available: Roster,
  picked: Roster,
  assignments: Assignments,
  open_roles: Roles,
}

pub data Position<R: Row> { sides: [Side<R>; 2] }

// Whether it has only the game's characters, and its gains can take this many more picks.
pub spec fn Position.has_room(self, rules: Rules<R>, picks: Int) -> Bool {
  rules.covers(@sides[0].available)
    and rules.covers(@sides[1].available)
    and rules.values.room(@sides[0].gains) >= picks
    and rules.values.room(@sides[1].gains) >= picks
}

pub fn Position.of(draft: Board, rules: Rules<R>) -> Position<R> {
  proved require identical(draft.game.value, rules.game)
  claim result.has_room(rules, picks_among(rules.game.turns[draft.steps.size..]))

  Position { sides: [side_of(draft, rules, :blue), side_of(draft, rules, :red)] }
}

fn side_of<R: Row>(draft: Board, rules: Rules<R>, team: Team) -> Side<R> {
  proved require identical(draft.game.value, rules.game)
  claim rules.covers(result.available)
  claim rules.values.room(result.gains) >= picks_among(rules.game.turns[draft.steps.size..])

  var gains = rules.values.comfort[Int(team)]
  prove rules.values.room(gains) >= picks_among(rules.game.turns) by { cases team }
  for at, step in draft.steps {
    invariant rules.values.room(gains) >= picks_among(rules.game.turns[at..])

    if step is some(pick) and rules.game.turns[at] is :pick(picker) {
      proof board.fair_play_starts_fairly(draft.game, draft.steps, at + 1)
      gains = rules.values.after(gains, pick, picker == team)
    }
  }

  Side {
    team,
    gains,
    available: draft.available,
    picked: draft.picked[Int(team)],
    assignments: draft.assignments[Int(team)],
    open_roles: draft.assignments[Int(team)].open_roles(),
  }
}

pub inline fn Position.side(self, team: Team) -> edit Side<R> { @sides[Int(team)] }

pub inline fn Position.after_pick(
  self,
  rules: Rules<R>,
  team: Team,
  pick: Character,
) -> Position<R> {
  proved require pick < rules.values.beside.size and @has_room(rules, 1)
  claim every picks in 1..513 {
    if @has_room(rules, picks) { result.has_room(rules, picks - 1) }
  }

  Position {
    sides: [
      @sides[0].after_pick(rules, pick, team is :blue),
      @sides[1].after_pick(rules, pick, team is :red),
    ],
  }
}

inline fn Side.after_pick(self, rules: Rules<R>, pick: Character, is_own: Bool) -> Side<R> {
  proved require pick < rules.values.beside.size and rules.values.room(@gains) >= 1
  claim rules.values.room(result.gains) >= rules.values.room(@gains) - 1
  claim result.available == @available.minus(pick)

  assignments = if is_own { @assignments.joined_by(@pool(rules).roles[pick]) } else { @assignments }
  Side {
    team: @team,
    gains: rules.values.after(@gains, pick, is_own),
    available: @available.minus(pick),
    picked: if is_own { @picked.plus(pick) } else { @picked },
    assignments,
    open_roles: if is_own { assignments.open_roles() } else { @open_roles },
  }
}

// Takes characters away from one team.
pub inline fn Position.deny(edit self, team: Team, characters: Roster) {
  edit denied = @side(team)
  denied.available = denied.available.difference(characters)
}

// Takes characters away from both teams.
pub inline fn Position.ban(edit self, characters: Roster) {
  @deny(:blue, characters)
  @deny(:red, characters)
}

pub inline fn Side.pool(self, rules: Rules<R>) -> read Pool { rules.game.pool(@team) }

pub inline fn Side.legal_picks(self, rules: Rules<R>) -> Roster {
  claim rules.covers(result)

  @available.intersection(@pool(rules).fillers[@open_roles])
}

// Returns the characters, available or not, that would still fit the team after a pick.
pub inline fn Side.fillers_after(self, rules: Rules<R>, pick: Character) -> Roster {
  claim rules.covers(result)

  @pool(rules).fillers[@assignments.joined_by(@pool(rules).roles[pick]).open_roles()]
}

// The team can't pick more than this many of these characters, since each needs a role.
pub inline fn Side.most_picks_from(self, rules: Rules<R>, characters: Roster) -> Int {
  claim 0 <= result <= roles.max_roles

  legal = @legal_picks(rules).intersection(characters)
  min((@pool(rules).roles_among(legal) & @open_roles).count_ones(), legal.count())
}
