// A hashed grid, which finds the boxes that overlap a given one.
//
// Each box is listed once, in the cell that has its lower left corner. A box is never larger than
// `largest_side`, so those that can reach a query are all in a few cells of two columns. A column's
// cells have consecutive slots, and the entries are in order of slot, so a query only has to test
// two runs of entries, which it does 16 at a time.
//
// Lengths are in ticks, and wrap around. The table doesn't store cells, and keeps only 15 bits of
// an edge, so now and then it finds a box that's a multiple of 32,768 ticks away as well.
part queries, search, proofs/grid, proofs/search

import masks
import ./pairs { Depth, Hits, Pair, Pairs, can_list, is_hit, receiver_in }
import ./scratch { grow, grown }
import ./slots { Slots, items_before, items_in }

pub const largest_side = 256
const column_width = 2 * largest_side
const row_height = 64

// A query looks at no more cells of a column than this.
const most_rows = 2 * largest_side / row_height + 1

// A box in the sun's view. It includes its edges.
pub data Bounds { left: u32, bottom: u32, right: u32, top: u32 }

spec fn Bounds.fits(self, width: Int, height: Int) -> Bool {
  @right -% @left <= width and @top -% @bottom <= height
}

// Two boxes have a point in common.
pub spec fn Bounds.overlaps(self, other: Bounds) -> Bool { @meets(other, u32.max_value()) }

// They would have, if one were moved by a multiple of 32,768 ticks along each axis.
pub spec fn Bounds.overlaps_echo_of(self, other: Bounds) -> Bool { @meets(other, 0x7fff) }

// Along each axis, one of the two starts within the other, going by these bits of the ticks.
spec fn Bounds.meets(self, other: Bounds, bits: u32) -> Bool {
  ((other.left -% @left) & bits <= @right -% @left
      or (@left -% other.left) & bits <= other.right -% other.left)
    and ((other.bottom -% @bottom) & bits <= @top -% @bottom
      or (@bottom -% other.bottom) & bits <= other.top -% other.bottom)
}

// One of the boxes that a grid was built from.
pub spec data Listed { bounds: Bounds, depth: Depth }

// Boxes and their depths, with a list for each part so that loops over them are vectorized.
pub data Boxes {
  left: List<u32> = [],
  bottom: List<u32> = [],
  right: List<u32> = [],
  top: List<u32> = [],
  depths: List<Depth> = [],
} where left.size == bottom.size == right.size == top.size == depths.size

pub fn Boxes.grown(take self, size: Size) -> Boxes {
  Boxes { left, bottom, right, top, depths } = take self
  Boxes {
    left: grown(left, size, 0),
    bottom: grown(bottom, size, 0),
    right: grown(right, size, 0),
    top: grown(top, size, 0),
    depths: grown(depths, size, 0),
  }
}

pub inline fn Boxes.at(self, id: Int) -> Bounds {
  Bounds { left: @left[id], bottom: @bottom[id], right: @right[id], top: @top[id] }
}

pub spec fn Boxes.first(self, count: Int) -> List<Listed> {
  require 0 <= count <= @left.size
  claim result.size == count
  claim every id, box in result {
    box.bounds == Bounds { left: @left[id], bottom: @bottom[id], right: @right[id], top: @top[id] }
      and box.depth == @depths[id]
  }

  range_list(0, count).map(id => Listed {
    bounds: Bounds { left: @left[id], bottom: @bottom[id], right: @right[id], top: @top[id] },
    depth: @depths[id],
  })
}

// A corner has 15 bits of x and of y in one word. A high corner has a 1 above each, so that a low
// one can be subtracted from it with no borrow between the two.
inline fn Bounds.low_corner(self) -> u32 { (@left & 0x7fff) | ((@bottom & 0x7fff) << 16) }

inline fn Bounds.high_corner(self) -> u32 { (@right & 0xffff) | (@top <<% 16) | 0x8000_8000 }

inline fn corners_overlap(low: u32, high: u32, other_low: u32, other_high: u32) -> Bool {
  ((high -% other_low) | (other_high -% low)) & 0x4000_4000 == 0
}

// The id is the box's position in the list that the grid was built from.
type Entries {
  lows: List<u32> = [],
  highs: List<u32> = [],
  depths: List<Depth> = [],
  ids: List<u32> = [],
} where lows.size == highs.size == depths.size == ids.size

// With more slots than a column has rows, its cells wouldn't be consecutive where the ticks wrap.
const most_slot_bits = 26

type SlotBits = Int where 6 <= it <= most_slot_bits

pub type Grid {
  slots: Slots = Slots.new(),
  slot_bits: SlotBits = 6,
  widest: u32 = 0,
  tallest: u32 = 0,

  // Where each slot's entries start. The first few slots are repeated after the last, along with
  // their entries, so that no run wraps around.
  starts: List<u32> = List.filled((1 << 6) + most_rows, 0),
  entries: Entries = Entries {},

  // These are only used while the grid is rebuilt, and have an item for each box.
  lows: List<u32> = [],
  highs: List<u32> = [],
  homes: List<u32> = [],
  ranks: List<u32> = [],

  // What it was last built from.
  pub readonly boxes: ProofOnly<List<Listed>> = proof_only([]),
}
  claim max(@widest, @tallest) <= largest_side
  claim every box in @boxes { box.bounds.fits(@widest, @tallest) }

  // The slots have each of those boxes, and nothing else.
  claim is_table_of(@boxes, @slot_bits, @starts, @entries)

pub fn Grid.new() -> Grid { Grid {} }

// Each column starts at a scattered slot. From one to the next is 2^32 over the golden ratio.
inline fn slot_of(x: u32, y: u32, slot_bits: SlotBits) -> u32 {
  claim result < 1 << slot_bits

  column_start = ((x & ~u32(column_width - 1)) *% (0x9e37_79b9 / column_width)) >> (32 - slot_bits)
  (column_start +% y / row_height) & ((u32(1) << slot_bits) - 1)
}

// Forgets the earlier boxes, and lists the first `count` of these.
pub fn Grid.rebuild(edit self, boxes: Boxes, count: Size) {
  claim count <= boxes.left.size and @boxes == boxes.first(count)

  @slot_bits = min(max(count, 63).bit_width(), most_slot_bits)
  slot_count = 1 << @slot_bits
  grow(edit @lows, count, 0)
  grow(edit @highs, count, 0)
  grow(edit @homes, count, 0)
  grow(edit @ranks, count, 0)
  grow(edit @starts, slot_count + most_rows, 0)

  (@widest, @tallest) =
    pack(boxes, @slot_bits, edit @lows[..count], edit @highs[..count], edit @homes[..count])
  homes = @homes[..count]
  @slots.refill(homes, edit @ranks[..count], edit @starts[..slot_count])
  for slot in 0..most_rows {
    invariant every early in 0..slot_count + slot {
      @starts[early] == start_of(homes, slot_count, early)
    }

    @starts[slot_count + slot] = u32(count + @starts[slot])
  }

  // A search may read 16 entries from the very end.
  repeated = Int(@starts[most_rows - 1])
  room = count + repeated + 16
  if @entries.ids.size < room { @entries = replace(edit @entries, Entries {}).grown(room) }
  @entries.place(
    @lows[..count],
    @highs[..count],
    boxes.depths[..count],
    homes,
    @ranks[..count],
    @starts[..slot_count],
  )
  @entries.repeat(count, repeated)
  @boxes = proof_only(boxes.first(count))
  proof placed_boxes_make_a_table(@boxes, @slot_bits, homes, @starts, @entries)
}

fn Entries.grown(take self, size: Size) -> Entries {
  Entries { lows, highs, depths, ids } = take self
  Entries {
    lows: grown(lows, size, 0),
    highs: grown(highs, size, 0),
    depths: grown(depths, size, 0),
    ids: grown(ids, size, 0),
  }
}

// Works out each box's corners and slot, and returns the greatest width and height.
simd fn pack(
  boxes: Boxes,
  slot_bits: SlotBits,
  edit lows: [u32],
  edit highs: [u32],
  edit homes: [u32],
) -> (u32, u32) {
  require lows.size == highs.size == homes.size, lows.size <= boxes.left.size
  claim max(result.0, result.1) <= largest_side
  claim every id, box in boxes.first(lows.size) {
    box.bounds.fits(result.0, result.1)
      and lows[id] == box.bounds.low_corner()
      and highs[id] == box.bounds.high_corner()
      and homes[id] == box.home(slot_bits)
  }

  var widest: u32 = 0, tallest: u32 = 0
  for id in 0..lows.size {
    box = boxes.at(id)
    lows[id] = box.low_corner()
    highs[id] = box.high_corner()
    homes[id] = slot_of(box.left, box.bottom, slot_bits)
    widest = max(widest, box.right -% box.left)
    tallest = max(tallest, box.top -% box.bottom)
  }

  if max(widest, tallest) > largest_side { panic("a box is too large for the grid") }
  (widest, tallest)
}

// Writes each box's entry, after those of the earlier boxes in its slot.
fn Entries.place(
  edit self,
  lows: [u32],
  highs: [u32],
  depths: [Depth],
  homes: [u32],
  ranks: [u32],
  starts: [u32],
) {
  require lows.size == highs.size == depths.size == homes.size == ranks.size
  proved require homes.size <= min(@ids.size, u32.max_value())
  proved require every id, home in homes { ranks[id] == items_in(homes[..id], home) }
  proved require every slot, start in starts { start == items_before(homes, slot) }
  claim @ids.size == old @ids.size
  claim every id in 0..homes.size {
    @has(spot_of(homes, id), id, lows[id], highs[id], depths[id])
  }

  proof spots_are_distinct(homes)
  for id in 0..homes.size {
    // No entry is written over, since no two boxes have the same spot.
    invariant every done in 0..id {
      @has(spot_of(homes, done), done, lows[done], highs[done], depths[done])
    }

    at = Int(starts[homes[id]]) + ranks[id]
    @lows[at] = lows[id]
    @highs[at] = highs[id]
    @depths[at] = depths[id]
    @ids[at] = u32.wrap(id)
  }
}

// Copies the first few entries to just after the last.
inline fn Entries.repeat(edit self, count: Size, repeated: Size) {
  proved require repeated <= count and count + repeated <= @ids.size
  claim @ids.size == old @ids.size
  claim every at in 0..count {
    @has(at, (old @ids)[at], (old @lows)[at], (old @highs)[at], (old @depths)[at])
  }

  claim every at in 0..repeated {
    @has(count + at, @ids[at], @lows[at], @highs[at], @depths[at])
  }

  @lows.copy_items(0, count, repeated)
  @highs.copy_items(0, count, repeated)
  @depths.copy_items(0, count, repeated)
  @ids.copy_items(0, count, repeated)
}
