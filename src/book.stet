// What is known about the first pick after a round of bans, which is called an opener here. A round
// has a great many ways to go, but most of them leave the verdict on most openers as it was.
import ./roster { Character, Roster, max_characters }
import ./verdict { Gain, Target, Verdict, need_of }

// Notes are chained by 16-bit numbers, and this one ends a chain.
const no_note: u16 = 0xffff

// Reading further along a chain would cost more than searching again. A note that's found some way
// along is moved to the front.
const max_notes_read = 128

// A verdict that holds whenever none of the characters that it relies on have been banned in this
// round, and all of those in `needs_banned` have.
pub data Finding { verdict: Verdict, needs_banned: Roster = Roster {} }

pub type Layers = Int where 0 <= it <= 2 * max_characters

// Several ways to beat an opener. No two rely on the same character, so a ban spoils at most one.
pub data Shield {
  layers: Layers = 0,
  relies_on: Roster = Roster {},
  needs_banned: Roster = Roster {},
}

// Openers that the search has set aside. Their shield has `extra_layers` beyond those that it needs
// against the picker's bans, so they stay aside until more of its characters than that are banned.
pub data SetAside { openers: Roster, relies_on: Roster, extra_layers: Int }

// `gain` is the most that the winner is known to gain.
type FindingNote { finding: Finding, gain: Gain, earlier: u16 }
type ShieldNote { shield: Shield, gain: Gain, ban_count: u8, earlier: u16 }

type BansNote { finding: Finding, gain: Gain }

pub type Book {
  // Both teams' picks and available characters, as the round began.
  subject: [Roster; 4] = [Roster {}; 4],
  findings: List<FindingNote> = [],
  shields: List<ShieldNote> = [],

  // Findings on the rest of the round, by who has been banned. This merges different orders of
  // bans.
  after_bans: Map<Roster, BansNote> = Map(),

  // The openers that have chains of notes, and where those start.
  pub readonly noted: Roster = Roster {},
  latest_finding: [u16; max_characters] = [no_note; max_characters],
  latest_shield: [u16; max_characters] = [no_note; max_characters],

  // The openers that have won after some bans. They're the first to be tried, and to be banned.
  pub readonly winners: Roster = Roster {},

  // This is a stack, which has entries from each ban that's being searched.
  pub set_aside: List<SetAside> = [],
}
  // Each chain has only notes that exist, and a chain of shields only leads back to older ones.
  claim @findings.size <= no_note and @shields.size <= no_note
  claim every note in @findings { links_below(note.earlier, @findings.size) }
  claim every number, note in @shields { links_below(note.earlier, number) }
  claim every opener in 0..256 {
    if @noted.has(opener) {
      links_below(@latest_finding[opener], @findings.size)
        and links_below(@latest_shield[opener], @shields.size)
    }
  }

spec fn links_below(link: u16, end: Int) -> Bool { link == no_note or link < end }

pub fn Book.new() -> Book { Book {} }

pub fn Book.clear(edit self) {
  (@noted, @winners) = (Roster {}, Roster {})
  @findings.clear()
  @shields.clear()
  if not @after_bans.is_empty() { @after_bans.clear() }
}

pub inline fn Book.add_winners(edit self, openers: Roster) { @winners = @winners.union(openers) }

// Forgets everything, unless it was about the same subject.
pub inline fn Book.turn_to(edit self, subject: [Roster; 4]) {
  if subject == @subject { return }
  @subject = subject
  @clear()
}

// Returns a finding that holds when each team has to do without its `denied` characters. For any
// that fails just because its winner relies on some of those, they're added to its `missed` ones.
pub inline fn Book.finding(
  edit self,
  opener: Character,
  target: Target,
  denied: [Roster; 2],
  edit missed: [Roster; 2],
) -> Finding? {
  if not @noted.has(opener) { return none }

  var number = @latest_finding[opener], previous = no_note
  for place in 0..max_notes_read {
    // Both notes exist, so a note that's found can be moved to the front.
    invariant links_below(number, @findings.size) and (place == 0 or previous < @findings.size)

    if number == no_note { break }
    if @findings[number].holds(target, denied, edit missed) is some(found) {
      if place >= max_notes_read / 16 {
        @findings[previous].earlier = @findings[number].earlier
        @findings[number].earlier = replace(edit @latest_finding[opener], number)
      }

      return found
    }

    (previous, number) = (number, @findings[number].earlier)
  }

  none
}

inline fn FindingNote.holds(
  self,
  target: Target,
  denied: [Roster; 2],
  edit missed: [Roster; 2],
) -> Finding? {
  found = @finding.verdict
  margin = @gain - need_of(found.winner, target)
  if margin < 0 or not @finding.needs_banned.is_within(denied[Int(found.winner.other())]) {
    return none
  }

  gone = found.relies_on.intersection(denied[Int(found.winner)])
  if gone.is_empty() {
    return Finding {
      ..@finding,
      verdict: Verdict { ..found, margin: min(margin, verdict.max_margin) },
    }
  }

  missed[Int(found.winner)] = missed[Int(found.winner)].union(gone)
  none
}

pub inline fn Book.note_finding(edit self, opener: Character, target: Target, finding: Finding) {
  @make_room(opener)
  gain = need_of(finding.verdict.winner, target) + finding.verdict.margin
  earlier = replace(edit @latest_finding[opener], u16(@findings.size))
  @findings.push(FindingNote { finding, gain, earlier })
}

pub inline fn Book.finding_after(self, banned: Roster, target: Target) -> Finding? {
  note = try @after_bans.get(banned)
  if need_of(note.finding.verdict.winner, target) <= note.gain { note.finding } else { none }
}

pub fn Book.note_finding_after(edit self, banned: Roster, target: Target, finding: Finding) {
  if @after_bans.size == no_note { @after_bans.clear() }
  @after_bans[banned] = BansNote { finding, gain: need_of(finding.verdict.winner, target) }
}

// Returns the shield that was last made for this many bans to come, if it's still whole and gains
// what's needed.
pub inline fn Book.shield(
  self,
  opener: Character,
  ban_count: u8,
  need: Int,
  banned: Roster,
) -> Shield? {
  note = @shields[try @find_shield(opener, ban_count)]
  is_whole = note.shield.needs_banned.is_within(banned) and not note.shield.relies_on.meets(banned)
  if is_whole and need <= note.gain { note.shield } else { none }
}

pub inline fn Book.note_shield(
  edit self,
  opener: Character,
  ban_count: u8,
  gain: Gain,
  shield: Shield,
) {
  if @find_shield(opener, ban_count) is some(number) {
    @shields[number] = ShieldNote { shield, gain, ban_count, earlier: @shields[number].earlier }
    return
  }

  @make_room(opener)
  earlier = replace(edit @latest_shield[opener], u16(@shields.size))
  @shields.push(ShieldNote { shield, gain, ban_count, earlier })
}

inline fn Book.find_shield(self, opener: Character, ban_count: u8) -> u16? {
  claim if result is some(number) { number < @shields.size }

  if not @noted.has(opener) { return none }

  var number = @latest_shield[opener]
  while number != no_note {
    invariant links_below(number, @shields.size)
    decreases if number == no_note { -1 } else { Int(number) }

    if @shields[number].ban_count == ban_count { return number }
    number = @shields[number].earlier
  }

  none
}

// A full book starts again, since whatever it forgets can be searched for.
inline fn Book.make_room(edit self, opener: Character) {
  claim @noted.has(opener) and @findings.size < no_note and @shields.size < no_note

  if max(@findings.size, @shields.size) == no_note { @clear() }
  if @noted.has(opener) { return }
  @noted = @noted.plus(opener)
  (@latest_finding[opener], @latest_shield[opener]) = (no_note, no_note)
}

pub inline fn Finding.absorb(edit self, relies_on: Roster, needs_banned: Roster) {
  @verdict.relies_on = @verdict.relies_on.union(relies_on)
  @needs_banned = @needs_banned.union(needs_banned)
}
