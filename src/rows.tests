import random

// With few different values, there are many ties.
fn random_row<R: Row>(edit rng: random.Rng, size: Int, limit: Int) -> R {
  var row = R.zeros()
  for character in 0..size { row.set(character, (rng.below(9) - 4) * (limit / 4)) }
  row
}

fn expect_plain_answers<R: Row>(size: Int, limit: Int, seed: Int, members: [u8], any_floor: Int) {
  var rng = random.new(seed)
  (left, right) = (random_row<R>(edit rng, size, limit), random_row<R>(edit rng, size, limit))
  candidates = roster.of(members.map(member => Character(member % size)))
  by_sum = candidates.list().sorted_by(c => -(left.at(c) + right.at(c)))[0]
  expect left.best_sum(right, candidates)
    == Best { character: by_sum, points: left.at(by_sum) + right.at(by_sum) }
  alone = candidates.list().sorted_by(c => -left.at(c))[0]
  expect left.best(candidates) == Best { character: alone, points: left.at(alone) }

  everyone = List.filled_by(size, c => c)
  for floor in [any_floor, -2 * limit, 0, 2 * limit - 1] {
    expect left.sums_above(right, floor).list()
      == everyone.filter(c => left.at(c) + right.at(c) > floor)
    expect left.above(floor).list() == everyone.filter(c => left.at(c) > floor)
  }
}

test "the scans agree with plain loops" (seed: Int, first: u8, others: List<u8>, any_floor: Int) {
  members = [first] + others
  expect_plain_answers<NarrowRow>(narrow_size, max_narrow_points, seed, members, any_floor)
  expect_plain_answers<WideRow>(max_characters, max_points, seed, members, any_floor)
}

test "the lowest possible sum still beats a character that isn't a candidate" {
  narrow = NarrowRow { points: [-max_narrow_points; narrow_size] }
  expect narrow.best_sum(narrow, roster.only(191))
    == Best { character: 191, points: -2 * max_narrow_points }
  wide = WideRow { points: [-max_points; max_characters] }
  expect wide.best_sum(wide, roster.only(255)) == Best { character: 255, points: -2 * max_points }
}
