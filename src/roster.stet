// Sets of characters, as bitmasks.
must only panic explicitly

pub const max_characters = 256

pub type Character = Int where 0 <= it < max_characters

// Character c is bit c % 64 of word c / 64.
pub data Roster { words: [u64; 4] = [0; 4] }

pub const anyone = Roster { words: [u64.max_value(); 4] }

pub fn of(members: [Character]) -> Roster {
  claim every character in 0..256 { result.has(character) == members.has(character) }

  var all = Roster {}
  for member in members { all = all.plus(member) }

  all
}

pub inline fn Roster.has(self, character: Character) -> Bool {
  (@words[character >> 6] >> (character & 63)) & 1 == 1
}

pub spec fn Roster.lies_in(self, other: Roster) -> Bool {
  every c in 0..256 { other.has(c) or not @has(c) }
}

// Gets smaller whenever a member is dropped, which shows that a loop ends.
pub spec fn Roster.weight(self) -> Int { @words[0] + @words[1] + @words[2] + @words[3] }

pub inline fn Roster.plus(self, character: Character) -> Roster {
  claim every other in 0..256 { result.has(other) == (@has(other) or other == character) } by bits

  @union(only(character))
}

pub inline fn Roster.minus(self, character: Character) -> Roster {
  claim every other in 0..256 { result.has(other) == (@has(other) and other != character) } by bits
  claim result.weight() <= @weight() - Int(@has(character))

  @difference(only(character))
}

pub inline fn Roster.union(self, other: Roster) -> Roster {
  claim every c in 0..256 { result.has(c) == (@has(c) or other.has(c)) } by bits

  combine(self, other, (a, b) => a | b)
}

pub inline fn Roster.intersection(self, other: Roster) -> Roster {
  claim every c in 0..256 { result.has(c) == (@has(c) and other.has(c)) } by bits
  claim result.weight() <= @weight()

  combine(self, other, (a, b) => a & b)
}

pub inline fn Roster.difference(self, other: Roster) -> Roster {
  claim every c in 0..256 { result.has(c) == (@has(c) and not other.has(c)) } by bits
  claim result.weight() <= @weight()

  combine(self, other, (a, b) => a & ~b)
}

pub inline fn Roster.is_empty(self) -> Bool {
  claim result == every c in 0..256 { not @has(c) } by bits

  (@words[0] | @words[1] | @words[2] | @words[3]) == 0
}

pub inline fn Roster.meets(self, other: Roster) -> Bool {
  claim result == any c in 0..256 { @has(c) and other.has(c) }

  not @intersection(other).is_empty()
}

pub inline fn Roster.is_within(self, other: Roster) -> Bool {
  claim result == @lies_in(other)

  @difference(other).is_empty()
}

pub inline fn Roster.or_else(self, fallback: Roster) -> Roster {
  if @is_empty() { fallback } else { self }
}

// Counts the members quickly, for the search. Claims use `size`.
pub inline fn Roster.count(self) -> Int {
  @words[0].count_ones() + @words[1].count_ones() + @words[2].count_ones() + @words[3].count_ones()
}

// Returns the member with the lowest number.
pub inline fn Roster.first(self) -> Character? {
  claim (result is none) == @is_empty()
  claim if result is some(lowest) { @has(lowest) } by bits

  if @is_empty() { return none }

  // Which word it's in can't be predicted, so this takes no branches.
  low = lowest_bit(@words[0], @words[1])
  Character(low + (low >> 7) * lowest_bit(@words[2], @words[3]))
}

// Returns this many of the members with the lowest numbers, or all of them if there are fewer.
pub inline fn Roster.first_few(self, count: Int) -> Roster {
  var left = self
  for _ in 0..count { left = left.minus(left.first() else break) }
  @difference(left)
}

// Returns 128 if no bit is set.
inline fn lowest_bit(low: u64, high: u64) -> Int {
  low.trailing_zeros() + (low.trailing_zeros() >> 6) * high.trailing_zeros()
}

pub fn Roster.list(self) -> List<Character> {
  claim every character in 0..256 { result.has(character) == @has(character) }
  claim result.size == @size()
  claim terminates
  claim never panics

  var members = List<Character>(), left = self
  while left.first() is some(character) {
    invariant every other in 0..256 { (members.has(other) or left.has(other)) == @has(other) }
    invariant members.size + left.size() == @size()
    decreases left.weight()

    proof has_one_fewer(left, character)
    members.push(character)
    left = left.minus(character)
  }

  members
}

// Returns the roster that has just this character.
pub inline fn only(character: Character) -> Roster {
  claim every other in 0..256 { result.has(other) == (other == character) } by bits

  Roster {
    words: [bit_in(0, character), bit_in(1, character), bit_in(2, character), bit_in(3, character)],
  }
}

// Working out every word, and not indexing one, lets a roster stay in registers.
inline fn bit_in(word: Int, character: Character) -> u64 {
  u64(character >> 6 == word) << (character & 63)
}

inline fn combine(left: Roster, right: Roster, merge: fn(u64, u64) -> u64) -> Roster {
  (a, b) = (left.words, right.words)
  Roster { words: [merge(a[0], b[0]), merge(a[1], b[1]), merge(a[2], b[2]), merge(a[3], b[3])] }
}

// This is the same number as `count`, but counted one member at a time, which the proofs can
// follow. No proof links it to the bits that `count` adds up, only to the size of `list`.
pub spec fn Roster.size(self) -> Int {
  claim 0 <= result <= max_characters

  range_list(0, max_characters).count(c => 0 <= c < max_characters and @has(c))
}

pub proof fn has_one_fewer(members: Roster, member: Character) {
  require members.has(member)
  claim members.minus(member).size() == members.size() - 1

  fewer = members.minus(member)
  count_differs_at(
    range_list(0, max_characters),
    member,
    c => 0 <= c < max_characters and members.has(c),
    c => 0 <= c < max_characters and fewer.has(c),
  )
}

pub proof fn is_lighter(part: Roster, all: Roster) {
  require part.lies_in(all) and not all.lies_in(part)
  claim part.weight() < all.weight()

  prove part.difference(all).is_empty() and not all.difference(part).is_empty()

  for_word(part.words[0], all.words[0])
  for_word(part.words[1], all.words[1])
  for_word(part.words[2], all.words[2])
  for_word(part.words[3], all.words[3])
}

proof fn for_word(part: u64, all: u64) {
  claim if part & ~all == 0 { part <= all and (part < all or all & ~part == 0) } by bits
}
