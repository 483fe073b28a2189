// A hashed grid, which finds the boxes that overlap a given one.
//
// Each box is listed once, in the cell that has its lower left corner. A box is never larger than
// `largest_side`, so those that can reach a query are all in a few cells of two columns. A column's
// cells have consecutive slots, and the entries are in order of slot, so a query only has to test
// two runs of entries, which it does 16 at a time.
//
// Lengths are in ticks, and wrap around. The table doesn't store cells, and keeps only 15 bits of
// an edge, so now and then it finds a box that's a multiple of 32,768 ticks away as well.
part proofs/grid, proofs/search

import masks
import ./pairs { Depth, Hits, Pairs, can_list, receiver_in }
import ./scratch { grow, grown }
import ./slots { Slots, items_before, items_in }

pub const largest_side = 256
const column_width = 2 * largest_side
const row_height = 64

// A query looks at no more cells of a column than this.
const most_rows = 2 * largest_side / row_height + 1

// A box in the sun's view. It includes its edges.
pub data Bounds { left: u32, bottom: u32, right: u32, top: u32 }

spec fn Bounds.fits(self, width: Int, height: Int) -> Bool {
  @right -% @left <= width and @top -% @bottom <= height
}

// Two boxes have a point in common.
pub spec fn Bounds.overlaps(self, other: Bounds) -> Bool { @meets(other, u32.max_value()) }

// They would have, if one were moved by a multiple of 32,768 ticks along each axis.
pub spec fn Bounds.overlaps_echo_of(self, other: Bounds) -> Bool { @meets(other, 0x7fff) }

// Along each axis, one of the two starts within the other, going by these bits of the ticks.
spec fn Bounds.meets(self, other: Bounds, bits: u32) -> Bool {
  ((other.left -% @left) & bits <= @right -% @left
      or (@left -% other.left) & bits <= other.right -% other.left)
    and ((other.bottom -% @bottom) & bits <= @top -% @bottom
      or (@bottom -% other.bottom) & bits <= other.top -% other.bottom)
}

// One of the boxes that a grid was built from.
pub spec data Listed { bounds: Bounds, depth: Depth }

// Boxes and their depths, with a list for each part so that loops over them are vectorized.
pub data Boxes {
  left: List<u32> = [],
  bottom: List<u32> = [],
  right: List<u32> = [],
  top: List<u32> = [],
  depths: List<Depth> = [],
} where left.size == bottom.size == right.size == top.size == depths.size

pub fn Boxes.grown(take self, size: Size) -> Boxes {
  Boxes { left, bottom, right, top, depths } = take self
  Boxes {
    left: grown(left, size, 0),
    bottom: grown(bottom, size, 0),
    right: grown(right, size, 0),
    top: grown(top, size, 0),
    depths: grown(depths, size, 0),
  }
}

pub inline fn Boxes.at(self, id: Int) -> Bounds {
  Bounds { left: @left[id], bottom: @bottom[id], right: @right[id], top: @top[id] }
}

pub spec fn Boxes.first(self, count: Int) -> List<Listed> {
  require 0 <= count <= @left.size
  claim result.size == count
  claim every id, box in result {
    box.bounds == Bounds { left: @left[id], bottom: @bottom[id], right: @right[id], top: @top[id] }
      and box.depth == @depths[id]
  }

  range_list(0, count).map(id => Listed {
    bounds: Bounds { left: @left[id], bottom: @bottom[id], right: @right[id], top: @top[id] },
    depth: @depths[id],
  })
}

pub inline fn Boxes.set(edit self, id: Int, bounds: Bounds, depth: Depth) {
  @left[id] = bounds.left
  @bottom[id] = bounds.bottom
  @right[id] = bounds.right
  @top[id] = bounds.top
  @depths[id] = depth
}

// A corner has 15 bits of x and of y in one word. A high corner has a 1 above each, so that a low
// one can be subtracted from it with no borrow between the two.
inline fn Bounds.low_corner(self) -> u32 { (@left & 0x7fff) | ((@bottom & 0x7fff) << 16) }

inline fn Bounds.high_corner(self) -> u32 { (@right & 0xffff) | (@top <<% 16) | 0x8000_8000 }

inline fn corners_overlap(low: u32, high: u32, other_low: u32, other_high: u32) -> Bool {
  ((high -% other_low) | (other_high -% low)) & 0x4000_4000 == 0
}

// The id is the box's position in the list that the grid was built from.
type Entries {
  lows: List<u32> = [],
  highs: List<u32> = [],
  depths: List<Depth> = [],
  ids: List<u32> = [],
} where lows.size == highs.size == depths.size == ids.size

// With more slots than a column has rows, its cells wouldn't be consecutive where the ticks wrap.
const most_slot_bits = 26

type SlotBits = Int where 6 <= it <= most_slot_bits

pub type Grid {
  slots: Slots = Slots.new(),
  slot_bits: SlotBits = 6,
  widest: u32 = 0,
  tallest: u32 = 0,

  // Where each slot's entries start. The first few slots are repeated after the last, along with
  // their entries, so that no run wraps around.
  starts: List<u32> = List.filled((1 << 6) + most_rows, 0),
  entries: Entries = Entries {},

  // These are only used while the grid is rebuilt, and have an item for each box.
  lows: List<u32> = [],
  highs: List<u32> = [],
  homes: List<u32> = [],
  ranks: List<u32> = [],

  // What it was last built from.
  pub readonly boxes: ProofOnly<List<Listed>> = proof_only([]),
}
  claim max(@widest, @tallest) <= largest_side
  claim every box in @boxes { box.bounds.fits(@widest, @tallest) }

  // The slots have each of those boxes, and nothing else.
  claim is_table_of(@boxes, @slot_bits, @starts, @entries)

pub fn Grid.new() -> Grid { Grid {} }

// Each column starts at a scattered slot. From one to the next is 2^32 over the golden ratio.
inline fn slot_of(x: u32, y: u32, slot_bits: SlotBits) -> u32 {
  claim result < 1 << slot_bits

  column_start = ((x & ~u32(column_width - 1)) *% (0x9e37_79b9 / column_width)) >> (32 - slot_bits)
  (column_start +% y / row_height) & ((u32(1) << slot_bits) - 1)
}

// Forgets the earlier boxes, and lists the first `count` of these.
pub fn Grid.rebuild(edit self, boxes: Boxes, count: Size) {
  claim count <= boxes.left.size and @boxes == boxes.first(count)

  @slot_bits = min(max(count, 63).bit_width(), most_slot_bits)
  slot_count = 1 << @slot_bits
  grow(edit @lows, count, 0)
  grow(edit @highs, count, 0)
  grow(edit @homes, count, 0)
  grow(edit @ranks, count, 0)
  grow(edit @starts, slot_count + most_rows, 0)

  (@widest, @tallest) =
    pack(boxes, @slot_bits, edit @lows[..count], edit @highs[..count], edit @homes[..count])
  homes = @homes[..count]
  @slots.refill(homes, edit @ranks[..count], edit @starts[..slot_count])
  for slot in 0..most_rows {
    invariant every early in 0..slot_count + slot {
      @starts[early] == start_of(homes, slot_count, early)
    }

    @starts[slot_count + slot] = u32(count + @starts[slot])
  }

  // A search may read 16 entries from the very end.
  repeated = Int(@starts[most_rows - 1])
  room = count + repeated + 16
  if @entries.ids.size < room { @entries = replace(edit @entries, Entries {}).grown(room) }
  @entries.place(
    @lows[..count],
    @highs[..count],
    boxes.depths[..count],
    homes,
    @ranks[..count],
    @starts[..slot_count],
  )
  @entries.repeat(count, repeated)
  @boxes = proof_only(boxes.first(count))
  proof placed_boxes_make_a_table(@boxes, @slot_bits, homes, @starts, @entries)
}

fn Entries.grown(take self, size: Size) -> Entries {
  Entries { lows, highs, depths, ids } = take self
  Entries {
    lows: grown(lows, size, 0),
    highs: grown(highs, size, 0),
    depths: grown(depths, size, 0),
    ids: grown(ids, size, 0),
  }
}

// Works out each box's corners and slot, and returns the greatest width and height.
simd fn pack(
  boxes: Boxes,
  slot_bits: SlotBits,
  edit lows: [u32],
  edit highs: [u32],
  edit homes: [u32],
) -> (u32, u32) {
  require lows.size == highs.size == homes.size, lows.size <= boxes.left.size
  claim max(result.0, result.1) <= largest_side
  claim every id, box in boxes.first(lows.size) {
    box.bounds.fits(result.0, result.1)
      and lows[id] == box.bounds.low_corner()
      and highs[id] == box.bounds.high_corner()
      and homes[id] == box.home(slot_bits)
  }

  var widest: u32 = 0, tallest: u32 = 0
  for id in 0..lows.size {
    box = boxes.at(id)
    lows[id] = box.low_corner()
    highs[id] = box.high_corner()
    homes[id] = slot_of(box.left, box.bottom, slot_bits)
    widest = max(widest, box.right -% box.left)
    tallest = max(tallest, box.top -% box.bottom)
  }

  if max(widest, tallest) > largest_side { panic("a box is too large for the grid") }
  (widest, tallest)
}

// Writes each box's entry, after those of the earlier boxes in its slot.
fn Entries.place(
  edit self,
  lows: [u32],
  highs: [u32],
  depths: [Depth],
  homes: [u32],
  ranks: [u32],
  starts: [u32],
) {
  require lows.size == highs.size == depths.size == homes.size == ranks.size
  proved require homes.size <= min(@ids.size, u32.max_value())
  proved require every id, home in homes { ranks[id] == items_in(homes[..id], home) }
  proved require every slot, start in starts { start == items_before(homes, slot) }
  claim @ids.size == old @ids.size
  claim every id in 0..homes.size {
    @has(spot_of(homes, id), id, lows[id], highs[id], depths[id])
  }

  proof spots_are_distinct(homes)
  for id in 0..homes.size {
    invariant @ids.size == old @ids.size
    invariant every done in 0..id {
      @has(spot_of(homes, done), done, lows[done], highs[done], depths[done])
    }

    at = Int(starts[homes[id]]) + ranks[id]
    prove at == spot_of(homes, id) by { unfold spot_of(homes, id) }
    @lows[at] = lows[id]
    @highs[at] = highs[id]
    @depths[at] = depths[id]
    @ids[at] = u32.wrap(id)
  }
}

// Copies the first few entries to just after the last.
inline fn Entries.repeat(edit self, count: Size, repeated: Size) {
  proved require repeated <= count and count + repeated <= @ids.size
  claim @ids.size == old @ids.size
  claim every at in 0..count {
    @has(at, (old @ids)[at], (old @lows)[at], (old @highs)[at], (old @depths)[at])
  }

  claim every at in 0..repeated {
    @has(count + at, @ids[at], @lows[at], @highs[at], @depths[at])
  }

  @lows.copy_items(0, count, repeated)
  @highs.copy_items(0, count, repeated)
  @depths.copy_items(0, count, repeated)
  @ids.copy_items(0, count, repeated)
}

pub const most_queries = pairs.most_receivers

type Column = [u32; most_queries]

// Each query is a receiver, a box that's no larger than `largest_side`, and the least depth to look
// at. They're in order of receiver.
pub type Queries {
  pub readonly size: Int where 0 <= it <= most_queries = 0,
  receivers: Column = [0; most_queries],
  left: Column = [0; most_queries],
  bottom: Column = [0; most_queries],
  right: Column = [0; most_queries],
  top: Column = [0; most_queries],
  nearest: Column = [0; most_queries],

  // `aim` works these out. The two runs are from slots [0] to [1], and from [2] to [3].
  lows: Column = [0; most_queries],
  highs: Column = [0; most_queries],
  slots: [Column; 4] = [[0; most_queries]; 4],

  // The queries that overlap boxes beyond the layer that was searched.
  unfinished: List<u8> = [],
}
  claim every later in 0..@size {
    @receivers[later] < most_queries
      and every earlier in 0..later { @receivers[earlier] < @receivers[later] }
  }

pub spec data Query { receiver: Int, bounds: Bounds, nearest: Int }

pub spec fn Queries.at(self, query: Int) -> Query {
  require 0 <= query < most_queries

  bounds = Bounds {
    left: @left[query],
    bottom: @bottom[query],
    right: @right[query],
    top: @top[query],
  }

  Query { receiver: @receivers[query], bounds, nearest: @nearest[query] }
}

// They ask the same things.
pub spec fn Queries.are_as_in(self, other: Queries) -> Bool {
  @size == other.size
    and @receivers == other.receivers
    and @nearest == other.nearest
    and @left == other.left
    and @bottom == other.bottom
    and @right == other.right
    and @top == other.top
}

pub fn Queries.new() -> Queries { Queries {} }

// Makes a query for each receiver up to `count`, of a box and a least depth.
pub inline fn Queries.fill(edit self, count: Size, query: fn(Int) -> (Bounds, u32)) {
  require count <= most_queries

  @size = 0
  for receiver in 0..count {
    (bounds, nearest) = query(receiver)
    @set(receiver, u32(receiver), bounds, nearest)
  }

  @size = count
}

pub fn Queries.clear(edit self) { @size = 0 }

pub inline fn Queries.push(edit self, receiver: u8, bounds: Bounds, nearest: u32) {
  require @size == 0 or @receivers[@size - 1] < receiver

  @set(@size, receiver, bounds, nearest)
  @size += 1
}

inline fn Queries.set(edit self, query: Int, receiver: u32, bounds: Bounds, nearest: u32) {
  proved require query >= @size

  @receivers[query] = receiver
  @left[query] = bounds.left
  @bottom[query] = bounds.bottom
  @right[query] = bounds.right
  @top[query] = bounds.top
  @nearest[query] = nearest
}

// Moves on to what's beyond the layer that was just searched. `narrow` gives the box that's still
// of interest for a receiver, or none if there's no need to go on.
pub inline fn Queries.go_deeper(edit self, thickness: u32, narrow: fn(u8) -> Bounds?) {
  @size = 0
  for at in 0..@unfinished.size {
    query = @unfinished[at]
    receiver = u8(@receivers[query])
    if narrow(receiver) is some(bounds) { @push(receiver, bounds, @nearest[query] + thickness) }
  }
}

// Works out which slots each query has to look in.
simd fn Queries.aim(edit self, grid: Grid) {
  claim @are_as_in(old self) and @unfinished.is_empty() and @are_aimed_at(grid)

  (widest, tallest, slot_bits) = (grid.widest, grid.tallest, grid.slot_bits)
  var longest: u32 = 0
  for query in 0..@size {
    invariant every done in 0..query { @at(done).bounds.fits(longest, longest) }
    invariant every done in 0..query {
      @lows[done] == @at(done).bounds.low_corner()
        and @highs[done] == @at(done).bounds.high_corner()
    }

    invariant every done in 0..query {
      @slots_at(done) == slots_around(@at(done).bounds, widest, tallest, slot_bits)
    }

    box = Bounds {
      left: @left[query],
      bottom: @bottom[query],
      right: @right[query],
      top: @top[query],
    }

    slots = slots_around(box, widest, tallest, slot_bits)
    @lows[query] = box.low_corner()
    @highs[query] = box.high_corner()
    @slots[0][query] = slots.0
    @slots[1][query] = slots.1
    @slots[2][query] = slots.2
    @slots[3][query] = slots.3
    longest = max(longest, max(box.right -% box.left, box.top -% box.bottom))
  }

  if longest > largest_side { panic("a query's box is too large for the grid") }
  @unfinished.clear()
  prove every query in 0..@size { @is_aimed_at(query, grid) } by {
    slots_have_every_overlap(@at(query).bounds, grid)
  }
}

// The ends of two runs of slots, which have every box of up to this size that overlaps this one.
inline fn slots_around(
  box: Bounds,
  widest: u32,
  tallest: u32,
  slot_bits: SlotBits,
) -> (u32, u32, u32, u32) {
  (x, y) = (box.left -% widest, box.bottom -% tallest)
  rows = (box.top -% (y & ~u32(row_height - 1))) / row_height + 1
  (first, second) = (slot_of(x, y, slot_bits), slot_of(box.right, y, slot_bits))
  (first, first +% rows, second, if first == second { second } else { second +% rows })
}

// A layer of this thickness has every depth.
pub const every_depth: u32 = 1 << pairs.depth_bits

// Pairs each query's receiver with every box that overlaps it, from its least depth on. It passes
// them to `handle` some whole queries at a time, in order of receiver and then of depth.
//
// Where there are many boxes, it stops at the end of a layer of this thickness. `go_deeper` then
// makes the queries for the rest.
pub inline fn Grid.search(
  self,
  edit queries: Queries,
  thickness: u32,
  edit found: Pairs,
  handle: fn(Pairs),
) {
  queries.aim(self)
  var next = 0
  while next < queries.size {
    (end, count) = @find_hits(next, edit queries, thickness, edit found.hits)
    found.list(count, @entries.depths, @entries.ids)
    handle(found)
    next = end
  }
}

// A search hands over its pairs when it has this many hits, so that they stay in the cache.
const enough_hits = 1024

// Returns the first query that's left for the next call, and the number of hits.
simd fn Grid.find_hits(
  self,
  from: Size,
  edit queries: Queries,
  thickness: u32,
  edit all_hits: List<Hits>,
) -> (Int, Size) {
  claim result.1 <= all_hits.size and can_list(all_hits[..result.1])

  all_hits.grow_to(enough_hits + 2 * most_queries + @entries.ids.size / 8 + 4, 0)
  edit hits = all_hits[..]
  starts = @starts[..]
  var count: Size = 0
  for query in from..queries.size {
    invariant count <= hits.size and can_list(hits[..count])
    invariant every one in hits[..count] {
      query > 0 and receiver_in(one) <= queries.receivers[query - 1]
    }

    (low, high, nearest) = (queries.lows[query], queries.highs[query], queries.nearest[query])
    receiver = u8.wrap(queries.receivers[query])
    runs = [
      (starts[queries.slots[0][query]], starts[queries.slots[1][query]]),
      (starts[queries.slots[2][query]], starts[queries.slots[3][query]]),
    ]
    sizes = [runs[0].1 -% runs[0].0, runs[1].1 -% runs[1].0]
    if sizes[0] | sizes[1] < 16 {
      for run in 0..2 {
        invariant count <= hits.size and can_list(hits[..count])
        invariant every one in hits[..count] { receiver_in(one) <= receiver }

        at = runs[run].0
        found = @entries.test(at, low, high, nearest) & first_lanes(sizes[run] & 15)
        hits[count] = pairs.hits(receiver, at, found)
        count += Int(found != 0)
      }

      continue
    }

    end_of_layer = nearest +% thickness
    var beyond: u32 = 0
    for run in 0..2 {
      invariant count <= hits.size and can_list(hits[..count])
      invariant every one in hits[..count] { receiver_in(one) <= receiver }

      for at in runs[run].0..runs[run].1 by 16 {
        invariant count <= hits.size and can_list(hits[..count])
        invariant every one in hits[..count] { receiver_in(one) <= receiver }

        ahead =
          @entries.test(u32(at), low, high, nearest) & first_lanes(u32(min(runs[run].1 - at, 16)))
        depths = @entries.depths[at..at + 16]
        found = ahead & masks.bitmask_x16(k => depths[k] < end_of_layer)
        hits[count] = pairs.hits(receiver, u32(at), found)
        count += Int(found != 0)
        beyond |= ahead ^ found
      }
    }

    if beyond != 0 { queries.unfinished.push(u8(query)) }
    if count >= enough_hits { return (query + 1, count) }
  }

  (queries.size, count)
}

inline fn first_lanes(count: u32) -> u32 { (u32(1) << count) - 1 }

// Returns a bit for each of 16 entries that overlaps the box and is at least this deep.
inline fn Entries.test(self, at: u32, low: u32, high: u32, nearest: u32) -> u32 {
  (start, end) = (Int(at), Int(at) + 16)
  (lows, highs, depths) = (@lows[start..end], @highs[start..end], @depths[start..end])
  masks.bitmask_x16(k => corners_overlap(low, high, lows[k], highs[k]) & (depths[k] >= nearest))
}
