fn entry_for(blue: u8, red: u8, bound: Bound = :equal) -> Entry {
  key = Key { blue: roster.only(blue), red: roster.only(red), turns_taken: 2 }
  Entry { key, horizon: 4, value: 256 * Int(blue) + red, bound, choice: none }
}

test "an entry is found only by its own key, and most survive the table's growth" {
  var memo = Memo.new(), kept = 0
  entries = List.filled_by(4096, n => entry_for(u8(n / 64 * 4), u8(n % 64 * 4)))
  for entry in entries {
    expect memo.find(entry.key) is none
    memo.store(entry)
    expect memo.find(entry.key) == entry
  }

  for entry in entries {
    found = memo.find(entry.key) else continue
    expect found == entry
    kept += 1
  }

  expect kept > 3000
}

test "an entry settles only what its bound shows, and only at its own horizon" {
  expect entry_for(0, 10).settles(4, 0, 20) and not entry_for(0, 10).settles(each(3, 5), 0, 20)
  (floor, ceiling) = (entry_for(0, 10, :at_least), entry_for(0, 10, :at_most))
  expect floor.settles(4, 0, 10) and not floor.settles(4, 0, 11) and not floor.settles(4, 10, 20)
  expect ceiling.settles(4, 10, 20)
    and not ceiling.settles(4, 9, 20)
    and not ceiling.settles(4, 0, 10)
}
