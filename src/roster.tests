fn roster_of(members: [u8]) -> Roster {
  var roster = Roster {}
  for member in members { roster = roster.plus(member) }
  roster
}

fn in_order(members: Set<u8>) -> List<Int> { members.map(member => Int(member)).sorted() }

test "a roster behaves like a Set" (left: List<u8>, right: List<u8>) {
  (a, b) = (roster_of(left), roster_of(right))
  (set_a, set_b) = (Set.of(left), Set.of(right))
  expect a.list() == in_order(set_a)
  expect a.count() == set_a.size and a.is_empty() == left.is_empty()
  expect a.union(b).list() == in_order(set_a.union(set_b))
  expect a.intersection(b).list() == in_order(set_a.intersection(set_b))
  expect a.difference(b).list() == in_order(set_a.difference(set_b))
}

test "every character has a bit of its own" {
  for character in 0..max_characters {
    expect only(character).first() == character and only(character).minus(character).is_empty()
    for other in 0..max_characters { expect only(character).has(other) == (other == character) }
  }
}
