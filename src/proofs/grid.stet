// Why the grid's table has just the boxes that it was built from.
part of grid

spec fn Listed.home(self, slot_bits: SlotBits) -> Int {
  opaque

  claim 0 <= result < 1 << slot_bits

  slot_of(@bounds.left, @bounds.bottom, slot_bits)
}

spec fn Entries.has(self, at: Int, id: Int, low: u32, high: u32, depth: Int) -> Bool {
  0 <= at < @ids.size
    and @ids[at] == id
    and @lows[at] == low
    and @highs[at] == high
    and @depths[at] == depth
}

spec fn Entries.has_box(self, at: Int, id: Int, boxes: [Listed]) -> Bool {
  0 <= id < boxes.size
    and @has(at, id, boxes[id].bounds.low_corner(), boxes[id].bounds.high_corner(), boxes[id].depth)
}

spec fn is_in_slot(id: Int, slot: Int, starts: [u32], ids: [u32]) -> Bool {
  0 <= slot < starts.size - 1
    and any at in starts[slot]..starts[slot + 1] { at < ids.size and ids[at] == id }
}

spec fn is_table_of(boxes: [Listed], slot_bits: SlotBits, starts: [u32], entries: Entries) -> Bool {
  slot_count = 1 << slot_bits
  last = slot_count + most_rows - 1
  last < starts.size
    and (every later in 0..last + 1 {
      every earlier in 0..later { starts[earlier] <= starts[later] }
    })
    and starts[last] <= entries.ids.size
    and (every at in 0..starts[last] { entries.has_box(at, entries.ids[at], boxes) })
    and every id, box in boxes {
      home = box.home(slot_bits)
      is_in_slot(id, home, starts, entries.ids)
        and (slot_count + home >= last or is_in_slot(id, slot_count + home, starts, entries.ids))
    }
}

// Where a slot's entries start, even if it's one of those that are repeated.
spec fn start_of(homes: [u32], slot_count: Int, slot: Int) -> Int {
  if slot < slot_count {
    items_before(homes, slot)
  } else {
    homes.size + items_before(homes, slot - slot_count)
  }
}

// Where a box's entry goes.
spec fn spot_of(homes: [u32], id: Int) -> Int {
  opaque

  claim if 0 <= id < homes.size {
    0 <= items_before(homes, homes[id]) <= result < items_before(homes, homes[id] + 1) <= homes.size
  }

  if not 0 <= id < homes.size { return id }
  items_before(homes, homes[id]) + items_in(homes[..id], homes[id])
}

proof fn spots_differ(homes: [u32], early: Int, late: Int) {
  require 0 <= early < late < homes.size
  claim spot_of(homes, early) != spot_of(homes, late)

  if homes[early] == homes[late] {
    prove items_in(homes[..early], homes[early]) < items_in(homes[..late], homes[early])
  }
}

proof fn spots_are_distinct(homes: [u32]) {
  claim every late in 0..homes.size {
    every early in 0..late { spot_of(homes, early) != spot_of(homes, late) }
  } by {
    spots_differ(homes, early, late)
  }
}

// So no entry is left over from an earlier sun.
proof fn every_spot_is_taken(homes: [u32]) {
  claim every at in 0..homes.size {
    any id in 0..homes.size { spot_of(homes, id) == at }
  }

  spots_are_distinct(homes)
  pigeonhole_in_range(range_list(0, homes.size), id => spot_of(homes, id), 0, homes.size)
}

proof fn placed_boxes_make_a_table(
  boxes: [Listed],
  slot_bits: SlotBits,
  homes: [u32],
  starts: [u32],
  entries: Entries,
) {
  spec slot_count = 1 << slot_bits
  spec repeated = items_before(homes, most_rows - 1)

  require homes.size == boxes.size, every id, box in boxes { homes[id] == box.home(slot_bits) }
  require slot_count + most_rows <= starts.size, boxes.size + repeated <= entries.ids.size
  require every slot in 0..slot_count + most_rows {
    starts[slot] == start_of(homes, slot_count, slot)
  }

  require every id in 0..boxes.size { entries.has_box(spot_of(homes, id), id, boxes) }
  require every at in 0..repeated {
    entries.has(
      boxes.size + at,
      entries.ids[at],
      entries.lows[at],
      entries.highs[at],
      entries.depths[at],
    )
  }

  claim is_table_of(boxes, slot_bits, starts, entries)

  prove every later in 0..slot_count + most_rows {
    every earlier in 0..later { starts[earlier] <= starts[later] }
  }

  every_spot_is_taken(homes)
  prove every at in 0..boxes.size { entries.has_box(at, entries.ids[at], boxes) }
  prove every at in boxes.size..boxes.size + repeated {
    entries.has_box(at, entries.ids[at], boxes)
  }

  prove every id, home in homes { is_in_slot(id, home, starts, entries.ids) }
}
