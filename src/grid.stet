// A hashed grid of square cells, which finds the boxes that overlap a given one.
//
// Each slot of the table leads to a chain of entries, and counts only if it was written in the
// current generation. So the whole table is emptied by adding 1 to that number. Slots don't store
// their cells. Two cells that hash alike share a chain, and comparing boxes sorts them out.

const cell_bits = 8
pub const ticks_per_cell = 1 << cell_bits

// A box in the sun's view, in ticks. It includes its edges.
pub data Bounds { left: i32, bottom: i32, right: i32, top: i32 }

pub inline fn Bounds.overlaps(self, other: Bounds) -> Bool {
  (@left <= other.right) & (other.left <= @right) & (@bottom <= other.top) & (other.bottom <= @top)
}

// A link is an entry's position plus 1, or 0 at the end of a chain.
type Link = u32
const end_of_chain: Link = 0

// No generation has the number 0, so a slot that has it is empty.
type Slot { generation: u32 = 0, newest: Link = end_of_chain }
type Entry { bounds: Bounds, id: u32, older: Link }

pub type Grid { slots: List<Slot>, entries: List<Entry>, generation: u32 } where slots.size > 0

// Any number of boxes fit, but the chains are short only up to about `expected_boxes`.
pub fn Grid.new(expected_boxes: Size) -> Grid {
  var slot_count = 1
  while slot_count < 4 * expected_boxes { slot_count *= 2 }
  Grid { slots: List.filled(slot_count, Slot {}), entries: [], generation: 1 }
}

pub fn Grid.clear(edit self) {
  @entries.clear()
  if @generation == u32.max_value() {
    // The numbers are about to be used again, which would bring old slots back to life.
    @slots.fill(Slot {})
    @generation = 0
  }

  @generation += 1
}

// Lists the box in every cell that it touches.
pub fn Grid.insert(edit self, id: u32, bounds: Bounds) {
  for row in cell_of(bounds.bottom)..=cell_of(bounds.top) {
    for column in cell_of(bounds.left)..=cell_of(bounds.right) {
      slot = slot_of(column, row, @slots.size)
      @entries.push(Entry { bounds, id, older: @newest_in(slot) })
      @slots[slot] = Slot { generation: @generation, newest: u32(@entries.size) }
    }
  }
}

// Replaces `found` with the ids of the boxes that overlap this one. A box can be there more than
// once, if two of its own cells hash alike.
pub fn Grid.find_overlaps(self, bounds: Bounds, edit found: List<u32>) {
  found.clear()
  for row in cell_of(bounds.bottom)..=cell_of(bounds.top) {
    for column in cell_of(bounds.left)..=cell_of(bounds.right) {
      var link = @newest_in(slot_of(column, row, @slots.size))
      while link != end_of_chain {
        entry = @entries[link - 1]
        if meet_in_cell(bounds, entry.bounds, column, row) { found.push(entry.id) }
        link = entry.older
      }
    }
  }
}

inline fn Grid.newest_in(self, slot: Int) -> Link {
  if @slots[slot].generation == @generation { @slots[slot].newest } else { end_of_chain }
}

// Two boxes can share several cells, so they only meet in the one that has the lower left corner
// of their overlap.
inline fn meet_in_cell(a: Bounds, b: Bounds, column: Int, row: Int) -> Bool {
  a.overlaps(b)
    & (cell_of(max(a.left, b.left)) == column)
    & (cell_of(max(a.bottom, b.bottom)) == row)
}

inline fn cell_of(ticks: i32) -> Int { Int(ticks) >> cell_bits }

// Each row starts at a scattered slot, and its cells follow in order, so neighbors tend to share a
// cache line. The factor is 2^64 over the golden ratio.
inline fn slot_of(column: Int, row: Int, slot_count: Size) -> Int {
  require slot_count > 0

  row_start = (u64.wrap(row) *% 0x9e37_79b9_7f4a_7c15) >> 32
  Int((row_start +% u64.wrap(column)) & u64(slot_count - 1))
}
