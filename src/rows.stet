// A row has a number of points for each character. These are the search's inner loops, which become
// vector instructions when they're inlined into a `simd fn`.
import masks
import ./roster { Character, Roster, max_characters }

// The sum of two of these fits in a 32-bit lane, with 8 bits to spare for a character.
pub const max_points = 4_000_000

pub type Points = i32 where -max_points <= it <= max_points
pub type Row = [Points; max_characters]

pub data Best { character: Character, points: Int }

pub const zeros: Row = [0; max_characters]

// Returns the candidate whose points in the two rows have the highest sum. In a tie, that's the one
// with the lowest number.
pub inline fn best_sum(left: Row, right: Row, candidates: Roster) -> Best {
  require not candidates.is_empty()

  // Each lane has a sum above a character, so that one maximum finds both.
  var lanes = [i32.min_value(); 8]
  for word in 0..4 {
    members = candidates.words[word]
    if members == 0 { continue }
    for group in 0..8 {
      at = 64 * word + 8 * group
      bits = u32.wrap(members >> (8 * group))
      for k in 0..8 {
        packed = (left[at + k] + right[at + k]) * 256 + i32(255 - at - k)
        lanes[k] = max(lanes[k], if bits & (u32(1) << k) != 0 { packed } else { i32.min_value() })
      }
    }
  }

  var top = i32.min_value()
  for k in 0..8 { top = max(top, lanes[k]) }
  Best { character: 255 - (top & 255), points: top >> 8 }
}

pub inline fn best(row: Row, candidates: Roster) -> Best { best_sum(row, zeros, candidates) }

// Returns the characters whose points in the two rows add up to more than the floor.
pub inline fn sums_above(left: Row, right: Row, floor: Int) -> Roster {
  // A floor that's beyond every possible sum gives the same answer as one that's just beyond them.
  lane_floor = i32(floor.clamp(-2 * max_points - 1, 2 * max_points))
  var words = [u64(0); 4]
  for word in 0..4 {
    words[word] = masks.bitmask_x64(k => left[64 * word + k] + right[64 * word + k] > lane_floor)
  }

  Roster { words }
}

pub inline fn above(row: Row, floor: Int) -> Roster { sums_above(row, zeros, floor) }

pub inline fn sum(left: Row, right: Row) -> Row {
  var sums = zeros
  for k in 0..max_characters { sums[k] = left[k] + right[k] }
  sums
}
