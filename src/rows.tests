import random

// With few different values, there are many ties.
fn random_row(edit rng: random.Rng) -> Row {
  var row = zeros
  for edit points in row { points = Points((rng.below(9) - 4) * (max_points / 4)) }
  row
}

test "best_sum agrees with a plain loop" (seed: Int, first: u8, others: List<u8>) {
  var rng = random.new(seed), candidates = roster.only(first)
  for other in others { candidates = candidates.plus(other) }
  (left, right) = (random_row(edit rng), random_row(edit rng))
  character = candidates.list().sorted_by(c => -(left[c] + right[c]))[0]
  expect best_sum(left, right, candidates)
    == Best { character, points: left[character] + right[character] }
}

test "the lowest possible sum still beats a character that isn't a candidate" {
  lowest: Row = [-max_points; max_characters]
  expect best_sum(lowest, lowest, roster.only(255))
    == Best { character: 255, points: -2 * max_points }
}

test "sums_above agrees with a plain filter" (seed: Int, members: List<u8>, any_floor: Int) {
  var rng = random.new(seed), candidates = Roster {}
  for member in members { candidates = candidates.plus(member) }
  (left, right) = (random_row(edit rng), random_row(edit rng))
  for floor in [any_floor, -2 * max_points, 0, 2 * max_points - 1] {
    expect sums_above(left, right, floor).intersection(candidates).list()
      == candidates.list().filter(c => left[c] + right[c] > floor)
  }
}
