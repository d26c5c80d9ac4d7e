// Sets of characters, as bitmasks.

pub const max_characters = 256

pub type Character = Int where 0 <= it < max_characters

// Character c is bit c % 64 of word c / 64.
pub data Roster { words: [u64; 4] = [0; 4] }

pub const anyone = Roster { words: [u64.max_value(); 4] }

pub fn of(members: [Int]) -> Roster {
  var all = Roster {}
  for member in members { all = all.plus(member) }
  all
}

pub inline fn Roster.has(self, character: Character) -> Bool {
  (@words[character >> 6] >> (character & 63)) & 1 == 1
}

pub inline fn Roster.plus(self, character: Character) -> Roster {
  claim every other in 0..256 { result.has(other) == (@has(other) or other == character) } by bits

  @union(only(character))
}

pub inline fn Roster.minus(self, character: Character) -> Roster {
  claim every other in 0..256 { result.has(other) == (@has(other) and other != character) } by bits

  @difference(only(character))
}

pub inline fn Roster.union(self, other: Roster) -> Roster { combine(self, other, (a, b) => a | b) }

pub inline fn Roster.intersection(self, other: Roster) -> Roster {
  combine(self, other, (a, b) => a & b)
}

pub inline fn Roster.difference(self, other: Roster) -> Roster {
  combine(self, other, (a, b) => a & ~b)
}

pub inline fn Roster.is_empty(self) -> Bool { (@words[0] | @words[1] | @words[2] | @words[3]) == 0 }

pub inline fn Roster.meets(self, other: Roster) -> Bool { not @intersection(other).is_empty() }

pub inline fn Roster.is_within(self, other: Roster) -> Bool { @difference(other).is_empty() }

pub inline fn Roster.or_else(self, fallback: Roster) -> Roster {
  if @is_empty() { fallback } else { self }
}

pub inline fn Roster.count(self) -> Int {
  @words[0].count_ones() + @words[1].count_ones() + @words[2].count_ones() + @words[3].count_ones()
}

// Returns the member with the lowest number.
pub inline fn Roster.first(self) -> Character? {
  if @is_empty() { return none }

  // Which word it's in can't be predicted, so this takes no branches.
  low = lowest_bit(@words[0], @words[1])
  Character(low + (low >> 7) * lowest_bit(@words[2], @words[3]))
}

// Returns 128 if no bit is set.
inline fn lowest_bit(low: u64, high: u64) -> Int {
  low.trailing_zeros() + (low.trailing_zeros() >> 6) * high.trailing_zeros()
}

pub fn Roster.list(self) -> List<Int> {
  var members = List<Int>(), left = self
  while left.first() is some(character) {
    members.push(character)
    left = left.minus(character)
  }

  members
}

// Returns the roster that has just this character.
pub inline fn only(character: Character) -> Roster {
  Roster {
    words: [bit_in(0, character), bit_in(1, character), bit_in(2, character), bit_in(3, character)],
  }
}

// Working out every word, and not indexing one, lets a roster stay in registers.
inline fn bit_in(word: Int, character: Character) -> u64 {
  u64(character >> 6 == word) << (character & 63)
}

inline fn combine(left: Roster, right: Roster, merge: fn(u64, u64) -> u64) -> Roster {
  (a, b) = (left.words, right.words)
  Roster { words: [merge(a[0], b[0]), merge(a[1], b[1]), merge(a[2], b[2]), merge(a[3], b[3])] }
}
