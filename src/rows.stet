// A row has a number of points for each character. These are the search's inner loops, which become
// vector instructions when they're inlined into a `simd fn`.
import masks
import ./roster { Character, Roster, max_characters }

// What any row can hold for a character, and what two can add up to.
pub type Points = Int where -max_points <= it <= max_points
type SumOfPoints = Int where -2 * max_points <= it <= 2 * max_points

pub data Best { character: Character, points: SumOfPoints }

pub type Width = Int where 0 <= it <= max_characters

pub trait Row: Plain {
  // How many characters a row has room for, and how many points each may have either way.
  size() -> Width uses nothing
  capacity() -> Size uses nothing

  zeros() -> Self uses nothing
  at(self, character: Character) -> Points uses nothing
  set(edit self, character: Character, points: Int) uses nothing
  plus(self, other: Self) -> Self uses nothing

  // These return the candidate with the most points. In a tie, that's the one with the lowest
  // number.
  best(self, candidates: Roster) -> Best uses nothing
  best_sum(self, other: Self, candidates: Roster) -> Best uses nothing

  // These return the characters with more points than the floor.
  above(self, floor: Int) -> Roster uses nothing
  sums_above(self, other: Self, floor: Int) -> Roster uses nothing
}

// Most games fit in narrow rows, which take under half the time to scan. The sum of two of their
// numbers fits in a 16-bit lane.
pub const narrow_size = 192
pub const max_narrow_points = 16_000

type NarrowPoints = i16 where -max_narrow_points <= it <= max_narrow_points
pub type NarrowRow { points: [NarrowPoints; narrow_size] }

pub NarrowRow is Row {
  inline fn size() -> Width { narrow_size }
  inline fn capacity() -> Size { max_narrow_points }
  inline fn zeros() -> NarrowRow { NarrowRow { points: [0; narrow_size] } }
  inline fn at(self, character: Character) -> Points { @points[character] }

  inline fn set(edit self, character: Character, points: Int) {
    @points[character] = NarrowPoints(points)
  }

  inline fn plus(self, other: NarrowRow) -> NarrowRow {
    claim every k in 0..narrow_size { result.points[k] == @points[k] + other.points[k] }

    var sums = NarrowRow { points: [0; narrow_size] }
    for k in 0..narrow_size { sums.points[k] = @points[k] + other.points[k] }
    sums
  }

  inline fn best(self, candidates: Roster) -> Best { narrow_best(candidates, k => @points[k]) }

  inline fn best_sum(self, other: NarrowRow, candidates: Roster) -> Best {
    narrow_best(candidates, k => @points[k] + other.points[k])
  }

  inline fn above(self, floor: Int) -> Roster {
    lane_floor = i16(nearest_floor(floor, max_narrow_points))
    members_where<narrow_size>(k => @points[k] > lane_floor)
  }

  inline fn sums_above(self, other: NarrowRow, floor: Int) -> Roster {
    lane_floor = i16(nearest_floor(floor, max_narrow_points))
    members_where<narrow_size>(k => @points[k] + other.points[k] > lane_floor)
  }
}

// Wide rows hold any game.
pub const max_points = 4_250_000

type WidePoints = i32 where -max_points <= it <= max_points
pub type WideRow { points: [WidePoints; max_characters] }

pub WideRow is Row {
  inline fn size() -> Width { max_characters }
  inline fn capacity() -> Size { max_points }
  inline fn zeros() -> WideRow { WideRow { points: [0; max_characters] } }
  inline fn at(self, character: Character) -> Points { @points[character] }

  inline fn set(edit self, character: Character, points: Int) {
    @points[character] = WidePoints(points)
  }

  inline fn plus(self, other: WideRow) -> WideRow {
    claim every k in 0..max_characters { result.points[k] == @points[k] + other.points[k] }

    var sums = WideRow { points: [0; max_characters] }
    for k in 0..max_characters { sums.points[k] = @points[k] + other.points[k] }
    sums
  }

  inline fn best(self, candidates: Roster) -> Best { wide_best(candidates, k => @points[k]) }

  inline fn best_sum(self, other: WideRow, candidates: Roster) -> Best {
    wide_best(candidates, k => @points[k] + other.points[k])
  }

  inline fn above(self, floor: Int) -> Roster {
    lane_floor = i32(nearest_floor(floor, max_points))
    members_where<max_characters>(k => @points[k] > lane_floor)
  }

  inline fn sums_above(self, other: WideRow, floor: Int) -> Roster {
    lane_floor = i32(nearest_floor(floor, max_points))
    members_where<max_characters>(k => @points[k] + other.points[k] > lane_floor)
  }
}

// A floor that's beyond every possible sum gives the same answer as one that's just beyond them.
inline fn nearest_floor(floor: Int, limit: Int) -> Int { floor.clamp(-2 * limit - 1, 2 * limit) }

type Lane<size> = Int where 0 <= it < size

inline fn members_where<size>(is_member: fn(Lane<size>) -> Bool) -> Roster {
  claim every c in 0..256 { result.has(c) == (c < size and is_member(c)) }

  var words = [u64(0); 4]
  for word in 0..size / 64 {
    words[word] = masks.bitmask_x64(k => is_member(64 * word + k))
  }

  Roster { words }
}

inline fn has_narrow_member(members: Roster) -> Bool {
  claim result == any c in 0..192 { members.has(c) } by bits

  (members.words[0] | members.words[1] | members.words[2]) != 0
}

inline fn narrow_best(candidates: Roster, points: fn(Lane<narrow_size>) -> i16) -> Best {
  proved require every c in 0..narrow_size { points(c) > i16.min_value() }
  require has_narrow_member(candidates)
  claim never panics
  claim result.character < narrow_size and candidates.has(result.character)
  claim result.points == points(result.character)

  var lanes = [i16.min_value(); 32]
  for group in 0..narrow_size / 32 {
    invariant every j in 0..32 {
      lanes[j] == i16.min_value()
        or any c in 0..narrow_size { candidates.has(c) and points(c) == lanes[j] }
    }

    invariant every c in 0..32 * group { not candidates.has(c) or lanes[c % 32] >= points(c) }

    bits = u32.wrap(candidates.words[group / 2] >> (32 * (group % 2)))

    for k in 0..32 {
      lane = points(32 * group + k)
      lanes[k] = max(lanes[k], if bits & (u32(1) << k) != 0 { lane } else { i16.min_value() })
    }
  }

  var top = i16.min_value()
  for k in 0..32 {
    invariant top == i16.min_value()
      or any c in 0..narrow_size { candidates.has(c) and points(c) == top }
    invariant every j in 0..k { lanes[j] <= top }

    top = max(top, lanes[k])
  }

  character =
    candidates.intersection(members_where<narrow_size>(k => points(k) == top)).first() else never
  Best { character, points: top }
}

// The characters come in 16 groups of 16, and each lane takes one from every group. A lane has 16
// times its points, with a group below them, so that one maximum finds both. It has no room for a
// whole character.
inline fn wide_best(candidates: Roster, points: fn(Character) -> i32) -> Best {
  proved require every c in 0..256 { -2 * max_points <= points(c) <= 2 * max_points }
  require not candidates.is_empty()
  claim candidates.has(result.character) and result.points == points(result.character)
  claim never panics

  var lanes = [i32.min_value(); 16]
  for word in 0..4 {
    invariant every j in 0..16 { is_packed(lanes[j], j, candidates, points) }
    invariant every c in 0..64 * word { not candidates.has(c) or lanes[c % 16] > i32.min_value() }

    members = candidates.words[word]
    if members == 0 { continue }
    for quarter in 0..4 {
      group = 4 * word + quarter
      bits = u32.wrap(members >> (16 * quarter))

      for k in 0..16 {
        invariant every c in 0..16 * group + k {
          not candidates.has(c) or lanes[c % 16] > i32.min_value()
        }

        packed = 16 * points(16 * group + k) + i32(15 - group)
        lanes[k] = max(lanes[k], if bits & (u32(1) << k) != 0 { packed } else { i32.min_value() })
      }
    }
  }

  top = top_lane(lanes)
  Best { character: 255 - (top & 255), points: top >> 8 }
}

// Returns 16 times the highest lane, with its place below it. In a tie, that's the first.
inline fn top_lane(lanes: [i32; 16]) -> Int {
  claim result >> 4 == lanes[15 - (result & 15)]
  claim every j in 0..16 { lanes[j] <= result >> 4 }

  var top = Int.min_value()
  for k in 0..16 { top = max(top, 16 * Int(lanes[k]) + 15 - k) }
  top
}

// Whether a lane is empty, or has a candidate's group and its points.
spec fn is_packed(
  packed: i32,
  lane: Int,
  candidates: Roster,
  points: fn(Character) -> i32,
) -> Bool {
  character = 16 * (15 - (packed & 15)) + lane
  packed == i32.min_value()
    or (0 <= lane < 16 and candidates.has(character) and packed >> 4 == points(character))
}
