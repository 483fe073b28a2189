fn items_in(chains: Chains<Int>, slot: Int) -> List<Int> {
  var items = List<Int>(), link = chains.newest_in(slot)
  while link != end_of_chain {
    items.push(chains.entries[link - 1].item)
    link = chains.entries[link - 1].older
  }

  items
}

test "a chain has its own slot's items, newest first" {
  var chains = Chains<Int>.new(3)
  for item in 0..5 { chains.add(item % 2, item) }
  expect List.filled_by(3, slot => items_in(chains, slot)) == [[4, 2, 0], [3, 1], []]
}

test "clearing doesn't write to the slots" {
  var chains = Chains<Int>.new(2)
  chains.add(0, 7)
  before = copy chains.slots
  chains.clear()
  expect chains.slots == before
  expect items_in(chains, 0).is_empty()
}

test "old slots stay empty when the generation number starts again" {
  stale = Slot { generation: 1, newest: 1 }
  var chains = Chains<Int> { slots: [stale, Slot {}], entries: [], generation: u32.max_value() - 1 }
  for item in 1..4 {
    chains.clear()
    expect items_in(chains, 1).is_empty()
    chains.add(1, item)
    expect items_in(chains, 0).is_empty() and items_in(chains, 1) == [item]
  }

  expect chains.generation == 2
}
