import random

// With few different values, there are many ties.
fn random_row(edit rng: random.Rng) -> Row {
  var row = zeros
  for edit points in row { points = Points((rng.below(9) - 4) * (max_points / 4)) }
  row
}

test "best_sum agrees with a plain loop" (seed: Int, first: u8, others: List<u8>) {
  var rng = random.new(seed), candidates = roster.only(first)
  for other in others { candidates = candidates.plus(other) }
  (left, right) = (random_row(edit rng), random_row(edit rng))
  character = candidates.list().sorted_by(c => -(left[c] + right[c]))[0]
  expect best_sum(left, right, candidates)
    == Best { character, points: left[character] + right[character] }
}

test "the lowest possible sum still beats a character that isn't a candidate" {
  lowest: Row = [-max_points; max_characters]
  expect best_sum(lowest, lowest, roster.only(255))
    == Best { character: 255, points: -2 * max_points }
}
