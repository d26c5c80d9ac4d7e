// A transposition table. Drafts that reach the same rosters share their verdicts, even after
// different bans, as long as those bans don't matter to the verdict.
import ./roster { Roster }
import ./turns { Team }
import ./verdict { Gain, Target, Verdict, need_of }

const max_entries = 1 << 11
const max_stored = 1 << 48
const slot_count = 1 << 12

// Whole keys are compared, since a hash collision could falsify an exact score.
pub data Key { blue: Roster, red: Roster, turns_taken: Size }

// Asks whether the team to pick wins with one of its candidates.
pub data Question { key: Key, team: Team, target: Target, available: [Roster; 2] }

type Entry {
  key: Key,
  verdict: Verdict,

  // The most that the winner is known to gain, and what the loser had to choose from.
  gain: Gain,
  available_to_loser: Roster,
  candidates: Roster,

  // The number of the entry before this one in its slot.
  earlier: Int,
}

// Entries are numbered as they're stored, and kept in a ring, where the newest replaces the oldest.
pub type Memo {
  entries: List<Entry> = [],
  latest: List<Int> = [],
  oldest: Size = 0,
  stored: Size = 0,
}
  claim @entries.size == min(@stored, max_entries) and @stored - max_entries <= @oldest
  claim @latest.size == 0 or @latest.size == slot_count
  claim every number in @latest { number < @stored }
  claim every number in @oldest..@stored { @entries[number % max_entries].earlier < number }

pub fn Memo.new() -> Memo { Memo {} }

// A verdict for another horizon counts different picks, so it's of no use.
pub fn Memo.clear(edit self) { @oldest = @stored }

// Returns a win for the team to pick, if one is known. Otherwise it drops the candidates that are
// known to lose, and returns the verdict on those.
pub inline fn Memo.recall(self, question: Question, edit candidates: Roster) -> Verdict {
  var lost = Verdict { winner: question.team.other() }
  var number = @latest.get(slot_of(question.key)) else return lost
  while number >= @oldest {
    invariant number < @stored
    decreases number

    entry = @entries[number % max_entries]
    number = entry.earlier
    if not entry.answers(question) { continue }
    if entry.verdict.winner == question.team {
      if candidates.has(entry.verdict.choice) { return entry.verdict }
    } else if candidates.meets(entry.candidates) {
      candidates = candidates.difference(entry.candidates)
      lost = Verdict { ..entry.verdict, relies_on: lost.relies_on.union(entry.verdict.relies_on) }
    }
  }

  lost
}

inline fn Entry.answers(self, question: Question) -> Bool {
  winner = @verdict.winner
  @key == question.key
    and need_of(winner, question.target) <= @gain
    and @verdict.relies_on.is_within(question.available[Int(winner)])
    and question.available[Int(winner.other())].is_within(@available_to_loser)
}

pub inline fn Memo.store(edit self, question: Question, candidates: Roster, found: Verdict) {
  // A memo that has run out of numbers starts again.
  if @stored >= max_stored { self = Memo.new() }

  // A short search never gets here, and so doesn't pay for the slots.
  if @latest.is_empty() { @latest.grow_to(slot_count, -1) }

  entry = Entry {
    key: question.key,
    verdict: Verdict { ..found, margin: 0 },
    gain: need_of(found.winner, question.target) + found.margin,
    available_to_loser: question.available[Int(found.winner.other())],
    candidates,
    earlier: replace(edit @latest[slot_of(question.key)], @stored),
  }

  if @entries.size < max_entries {
    @entries.push(entry)
  } else {
    @entries[@stored % max_entries] = entry
  }

  @stored += 1
  @oldest = max(@oldest, @stored - max_entries)
}

inline fn slot_of(key: Key) -> Int {
  var hash = u64(key.turns_taken)
  for index in 0..4 {
    hash = hash.rotate_left(13) ^ mix(key.blue.words[index] ^ key.red.words[index].rotate_left(29))
  }

  Int(mix(hash) % slot_count)
}

inline fn mix(word: u64) -> u64 {
  factor = u64(0xd6e8_feb8_6659_fd93)
  (word *% factor) ^ word.mul_high(factor)
}
