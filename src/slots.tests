fn Slots.expect_counts(edit self, items: [u32], slot_count: Size) {
  var ranks = List.filled(items.size, u32(9)), starts = List.filled(slot_count, u32(9))
  @refill(items, edit ranks, edit starts)
  for at, slot in items {
    expect ranks[at] == items[..at].count(other => other == slot)
  }

  for slot, start in starts { expect start == items.count(other => other < slot) }
}

test "each generation counts its own items, and no others" (generations: List<List<u8>>) {
  var slots = Slots { generation: each(0, u32.max_value() - 5) }
  for items in generations {
    slot_count = 16 * (1 + items.size % 3)
    slots.expect_counts(items.map(item => u32(item % slot_count)), slot_count)
  }
}

test "clearing doesn't write to the slots" {
  var slots = Slots.new()
  slots.expect_counts([0, 7, 7], 16)
  before = copy slots.marks
  slots.expect_counts([], 16)
  expect slots.marks == before
}

test "old slots stay empty when the generation number starts again" {
  var slots = Slots { marks: List.filled(16, u32(1)), generation: u32.max_value() - 4 }
  for _ in 0..4 { slots.expect_counts([1, 1], 16) }
  expect slots.generation == 2
}
