// A transposition table. Drafts that reach the same rosters in a different order share an entry.
import ./roster { Character, Roster }

const initial_size = 1 << 8
const max_size = 1 << 18

// Each roster has a team's picks and the characters that are still available, so together they also
// say who is banned. Whole keys are compared, since a hash collision could falsify an exact score.
pub data Key { blue: Roster, red: Roster, turns_taken: u16 }

// Says how the true value compares with the one that's stored.
pub type Bound = equal | at_least | at_most

// No search has a horizon of 0, so that marks an empty slot.
pub data Entry {
  key: Key,
  horizon: u16,
  value: Int,
  bound: Bound,
  choice: u8?,
  relies_on: Roster = Roster {},
}

// The size is a power of two. A new entry replaces whatever was in its slot.
pub type Memo { slots: List<Entry>, stores: Int = 0 } where slots.size > 0

pub fn Memo.new() -> Memo { Memo { slots: empty_slots(initial_size) } }

pub inline fn Memo.find(self, key: Key) -> read Entry? {
  entry = @slots[slot_of(key, @slots.size)]
  if entry.key == key and entry.horizon != 0 { entry } else { none }
}

pub inline fn Memo.store(edit self, entry: Entry) {
  @slots[slot_of(entry.key, @slots.size)] = entry
  @stores += 1
  if @stores > @slots.size / 2 and @slots.size < max_size { @grow() }
}

// Growing on demand spares a short search the time that it takes to clear a large table.
fn Memo.grow(edit self) {
  var larger = empty_slots(4 * @slots.size)
  for entry in @slots {
    if entry.horizon != 0 { larger[slot_of(entry.key, larger.size)] = entry }
  }

  @slots = larger
}

// Returns what a search between alpha and beta has shown about the value that it returned.
pub inline fn bound_of(value: Int, alpha: Int, beta: Int) -> Bound {
  if value <= alpha { :at_most } else if value >= beta { :at_least } else { :equal }
}

// Whether this entry can stand in for a search between alpha and beta. A value for any other
// horizon counts different picks, so it never can.
pub inline fn Entry.settles(self, horizon: Size, alpha: Int, beta: Int) -> Bool {
  @horizon == horizon and (@bound is :equal or @bound == bound_of(@value, alpha, beta))
}

fn empty_slots(size: Size) -> List<Entry> {
  key = Key { blue: Roster {}, red: Roster {}, turns_taken: 0 }
  List.filled(size, Entry { key, horizon: 0, value: 0, bound: :equal, choice: none })
}

inline fn slot_of(key: Key, size: Size) -> Int {
  require size > 0

  var hash = u64(key.turns_taken)
  for index in 0..4 {
    hash = mix(hash ^ mix(key.blue.words[index])) ^ key.red.words[index]
  }

  Int(mix(hash) & u64(size - 1))
}

inline fn mix(word: u64) -> u64 {
  factor = u64(0xd6e8_feb8_6659_fd93)
  (word *% factor) ^ word.mul_high(factor)
}
