test "counting drafts in bulk is the same as counting them one by one" (
  counts: List<u8>,
  budget: u16,
) {
  var bulk = Meter.new(0, budget), single = Meter.new(0, budget), polls = [0, 0]
  for count in counts {
    bulk.count_drafts(10 * Int(count), () => {
      polls[0] += 1
      false
    }) catch _ {}

    for _ in 0..10 * Int(count) {
      single.count_draft(() => {
        polls[1] += 1
        false
      }) catch _ {
        break
      }
    }

    expect bulk.examined == single.examined and bulk.examined <= budget and polls[0] == polls[1]
  }
}
