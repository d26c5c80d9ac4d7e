// A row has a number of points for each character. These are the search's inner loops, which become
// vector instructions when they're inlined into a `simd fn`.
import masks
import ./roster { Character, Roster, max_characters }

pub data Best { character: Character, points: Int }

pub trait Row: Plain {
  // How many characters a row has room for.
  size() -> Size uses nothing
  zeros() -> Self uses nothing
  at(self, character: Character) -> Int uses nothing
  set(edit self, character: Character, points: Int) uses nothing
  plus(self, other: Self) -> Self uses nothing

  // These return the candidate with the most points. In a tie, that's the one with the lowest
  // number.
  best(self, candidates: Roster) -> Best uses nothing
  best_sum(self, other: Self, candidates: Roster) -> Best uses nothing

  // These return the characters with more points than the floor.
  above(self, floor: Int) -> Roster uses nothing
  sums_above(self, other: Self, floor: Int) -> Roster uses nothing
}

// Most games fit in narrow rows, which take under half the time to scan. The sum of two of their
// numbers fits in a 16-bit lane.
pub const narrow_size = 192
pub const max_narrow_points = 16_000

type NarrowPoints = i16 where -max_narrow_points <= it <= max_narrow_points
pub type NarrowRow { points: [NarrowPoints; narrow_size] }

pub NarrowRow is Row {
  inline fn size() -> Size { narrow_size }
  inline fn zeros() -> NarrowRow { NarrowRow { points: [0; narrow_size] } }
  inline fn at(self, character: Character) -> Int { @points[character] }

  inline fn set(edit self, character: Character, points: Int) {
    @points[character] = NarrowPoints(points)
  }

  inline fn plus(self, other: NarrowRow) -> NarrowRow {
    var sums = NarrowRow { points: [0; narrow_size] }
    for k in 0..narrow_size { sums.points[k] = @points[k] + other.points[k] }
    sums
  }

  inline fn best(self, candidates: Roster) -> Best { narrow_best(candidates, k => @points[k]) }

  inline fn best_sum(self, other: NarrowRow, candidates: Roster) -> Best {
    narrow_best(candidates, k => @points[k] + other.points[k])
  }

  inline fn above(self, floor: Int) -> Roster {
    lane_floor = i16(nearest_floor(floor, max_narrow_points))
    members_where<narrow_size>(k => @points[k] > lane_floor)
  }

  inline fn sums_above(self, other: NarrowRow, floor: Int) -> Roster {
    lane_floor = i16(nearest_floor(floor, max_narrow_points))
    members_where<narrow_size>(k => @points[k] + other.points[k] > lane_floor)
  }
}

// Wide rows hold any game.
pub const max_points = 4_000_000

type WidePoints = i32 where -max_points <= it <= max_points
pub type WideRow { points: [WidePoints; max_characters] }

pub WideRow is Row {
  inline fn size() -> Size { max_characters }
  inline fn zeros() -> WideRow { WideRow { points: [0; max_characters] } }
  inline fn at(self, character: Character) -> Int { @points[character] }

  inline fn set(edit self, character: Character, points: Int) {
    @points[character] = WidePoints(points)
  }

  inline fn plus(self, other: WideRow) -> WideRow {
    var sums = WideRow { points: [0; max_characters] }
    for k in 0..max_characters { sums.points[k] = @points[k] + other.points[k] }
    sums
  }

  inline fn best(self, candidates: Roster) -> Best { wide_best(candidates, k => @points[k] * 256) }

  inline fn best_sum(self, other: WideRow, candidates: Roster) -> Best {
    wide_best(candidates, k => (@points[k] + other.points[k]) * 256)
  }

  inline fn above(self, floor: Int) -> Roster {
    lane_floor = i32(nearest_floor(floor, max_points))
    members_where<max_characters>(k => @points[k] > lane_floor)
  }

  inline fn sums_above(self, other: WideRow, floor: Int) -> Roster {
    lane_floor = i32(nearest_floor(floor, max_points))
    members_where<max_characters>(k => @points[k] + other.points[k] > lane_floor)
  }
}

// A floor that's beyond every possible sum gives the same answer as one that's just beyond them.
inline fn nearest_floor(floor: Int, limit: Int) -> Int { floor.clamp(-2 * limit - 1, 2 * limit) }

type Lane<size> = Int where 0 <= it < size

inline fn members_where<size>(is_member: fn(Lane<size>) -> Bool) -> Roster {
  var words = [u64(0); 4]
  for word in 0..size / 64 {
    words[word] = masks.bitmask_x64(k => is_member(64 * word + k))
  }

  Roster { words }
}

inline fn narrow_best(candidates: Roster, points: fn(Lane<narrow_size>) -> i16) -> Best {
  var lanes = [i16.min_value(); 32]
  for group in 0..narrow_size / 32 {
    bits = u32.wrap(candidates.words[group / 2] >> (32 * (group % 2)))
    for k in 0..32 {
      lane = points(32 * group + k)
      lanes[k] = max(lanes[k], if bits & (u32(1) << k) != 0 { lane } else { i16.min_value() })
    }
  }

  var top = i16.min_value()
  for k in 0..32 { top = max(top, lanes[k]) }
  character = candidates.intersection(members_where<narrow_size>(k => points(k) == top)).first()
    else panic("there is always a candidate")
  Best { character, points: top }
}

// Each lane has 256 times its points, with a character below them, so that one maximum finds both.
inline fn wide_best(candidates: Roster, shifted_points: fn(Character) -> i32) -> Best {
  require not candidates.is_empty()

  var lanes = [i32.min_value(); 16]
  for word in 0..4 {
    members = candidates.words[word]
    if members == 0 { continue }
    for group in 0..4 {
      at = 64 * word + 16 * group
      bits = u32.wrap(members >> (16 * group))
      for k in 0..16 {
        packed = shifted_points(at + k) | i32(255 - at - k)
        lanes[k] = max(lanes[k], if bits & (u32(1) << k) != 0 { packed } else { i32.min_value() })
      }
    }
  }

  var top = i32.min_value()
  for k in 0..16 { top = max(top, lanes[k]) }
  Best { character: 255 - (top & 255), points: top >> 8 }
}
