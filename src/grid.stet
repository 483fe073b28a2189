// A hashed grid of square cells, which finds the boxes that overlap a given one.
//
// The table doesn't store cells. Two that hash alike share a chain, and comparing boxes sorts them
// out.
import ./chains { Chains, end_of_chain }

const cell_bits = 8
pub const ticks_per_cell = 1 << cell_bits

// A box in the sun's view, in ticks. It includes its edges.
pub data Bounds { left: i32, bottom: i32, right: i32, top: i32 }

pub inline fn Bounds.overlaps(self, other: Bounds) -> Bool {
  claim if intersect(self, self) and intersect(other, other) { result == intersect(self, other) }

  (@left <= other.right) & (other.left <= @right) & (@bottom <= other.top) & (other.bottom <= @top)
}

// Two boxes have a point in common. Only an empty box has none in common with itself.
pub spec fn intersect(a: Bounds, b: Bounds) -> Bool {
  max(a.left, b.left) <= min(a.right, b.right) and max(a.bottom, b.bottom) <= min(a.top, b.top)
}

// The id is the box's position in the list that the grid was built from.
type Item { bounds: Bounds, id: u32 }

pub type Grid { chains: Chains<Item>, pub readonly boxes: ProofOnly<List<Bounds>> }
  claim @chains.slots.size > 0

  // The table has the latest boxes, and nothing else.
  claim every entry in @chains.entries { @boxes.get(entry.item.id) == entry.item.bounds }
  claim every id, box in @boxes { is_listed(@chains, id, box) }

spec fn is_listed(chains: Chains<Item>, id: Int, box: Bounds) -> Bool {
  every row in cell_of(box.bottom)..=cell_of(box.top) {
    every column in cell_of(box.left)..=cell_of(box.right) { is_in_cell(chains, id, column, row) }
  }
}

spec fn is_in_cell(chains: Chains<Item>, id: Int, column: Int, row: Int) -> Bool {
  chains.slots.size > 0 and any entry in chains.entries {
    entry.item.id == id and entry.slot == slot_of(column, row, chains.slots.size)
  }
}

// Any number of boxes fit, but the chains are short only up to about `expected_boxes`.
pub fn Grid.new(expected_boxes: Size) -> Grid {
  var slot_count = 1
  while slot_count < 4 * expected_boxes { slot_count *= 2 }
  Grid { chains: Chains<Item>.new(slot_count), boxes: proof_only([]) }
}

// Forgets the earlier boxes, and lists each of these in every cell that it touches.
pub fn Grid.rebuild(edit self, boxes: [Bounds]) {
  claim @boxes == boxes

  @chains.clear()
  for id, bounds in boxes {
    for row in cell_of(bounds.bottom)..cell_of(bounds.top) + 1 {
      for column in cell_of(bounds.left)..cell_of(bounds.right) + 1 {
        @chains.add(slot_of(column, row, @chains.slots.size), Item { bounds, id: u32(id) })
      }
    }
  }

  @boxes = proof_only(boxes)
}

// Replaces `found` with the ids of the boxes that overlap this one. A box can be there more than
// once, if two of its own cells hash alike.
pub fn Grid.find_overlaps(self, bounds: Bounds, edit found: List<u32>) {
  claim every id, box in @boxes {
    if intersect(box, bounds) { has_id(found, id) }
  }

  claim every id in found { id < @boxes.size and bounds.overlaps(@boxes[id]) }

  found.clear()
  for row in cell_of(bounds.bottom)..cell_of(bounds.top) + 1 {
    invariant every id, box in @boxes {
      if intersect(box, bounds) and cell_of(max(box.bottom, bounds.bottom)) < row {
        has_id(found, id)
      }
    }

    for column in cell_of(bounds.left)..cell_of(bounds.right) + 1 {
      invariant every id, box in @boxes {
        if intersect(box, bounds)
            and cell_of(max(box.bottom, bounds.bottom)) == row
            and cell_of(max(box.left, bounds.left)) < column {
          has_id(found, id)
        }
      }

      @search_cell(bounds, column, row, edit found)
    }
  }
}

inline fn Grid.search_cell(self, bounds: Bounds, column: Int, row: Int, edit found: List<u32>) {
  claim every id, box in @boxes {
    if intersect(box, bounds) and meet_in_cell(bounds, box, column, row) { has_id(found, id) }
  }

  claim every id in old found { found.has(id) }
  claim every id in found {
    (old found).has(id) or (id < @boxes.size and bounds.overlaps(@boxes[id]))
  }

  slot = slot_of(column, row, @chains.slots.size)
  var link = @chains.newest_in(slot)
  while link != end_of_chain {
    invariant link == end_of_chain
      or (link <= @chains.entries.size and @chains.entries[link - 1].slot == slot)
    invariant every at, entry in @chains.entries {
      if at >= link
          and entry.slot == slot
          and meet_in_cell(bounds, entry.item.bounds, column, row) {
        found.has(entry.item.id)
      }
    }

    decreases link

    entry = @chains.entries[link - 1]
    if meet_in_cell(bounds, entry.item.bounds, column, row) { found.push(entry.item.id) }
    link = entry.older
  }
}

spec fn has_id(found: [u32], id: Int) -> Bool {
  any each in found { each == id }
}

// Two boxes can share several cells, so they only meet in the one that has the lower left corner
// of their overlap.
inline fn meet_in_cell(a: Bounds, b: Bounds, column: Int, row: Int) -> Bool {
  a.overlaps(b)
    & (cell_of(max(a.left, b.left)) == column)
    & (cell_of(max(a.bottom, b.bottom)) == row)
}

inline fn cell_of(ticks: i32) -> Int { Int(ticks) >> cell_bits }

// Each row starts at a scattered slot, and its cells follow in order, so neighbors tend to share a
// cache line. The factor is 2^64 over the golden ratio.
inline fn slot_of(column: Int, row: Int, slot_count: Size) -> Int {
  require slot_count > 0

  row_start = (u64.wrap(row) *% 0x9e37_79b9_7f4a_7c15) >> 32
  Int((row_start +% u64.wrap(column)) & u64(slot_count - 1))
}
