// A hashed grid, which finds the boxes that overlap a given one.
//
// Each box is listed once, in the cell that has its lower left corner. A box is never larger than
// `largest_side`, so those that can reach a query are all in a few cells of two columns. A column's
// cells have consecutive slots, and the entries are in order of slot, so a query only has to test
// two runs of entries, which it does 16 at a time.
//
// Lengths are in ticks, and wrap around. The table doesn't store cells, and keeps only 15 bits of
// an edge, so now and then it finds a box that's a multiple of 32,768 ticks away as well.
part proofs/grid, proofs/search

import masks
import ./pairs { Depth, Hits, Pair, Pairs, can_list, is_hit, receiver_in }
import ./scratch { grow, grown }
import ./slots { Slots, items_before, items_in }

pub const largest_side = 256
const column_width = 2 * largest_side
const row_height = 64

// A query looks at no more cells of a column than this.
const most_rows = 2 * largest_side / row_height + 1

// A box in the sun's view. It includes its edges.
pub data Bounds { left: u32, bottom: u32, right: u32, top: u32 }

spec fn Bounds.fits(self, width: Int, height: Int) -> Bool {
  @right -% @left <= width and @top -% @bottom <= height
}

// Two boxes have a point in common.
pub spec fn Bounds.overlaps(self, other: Bounds) -> Bool { @meets(other, u32.max_value()) }

// They would have, if one were moved by a multiple of 32,768 ticks along each axis.
pub spec fn Bounds.overlaps_echo_of(self, other: Bounds) -> Bool { @meets(other, 0x7fff) }

// Along each axis, one of the two starts within the other, going by these bits of the ticks.
spec fn Bounds.meets(self, other: Bounds, bits: u32) -> Bool {
  ((other.left -% @left) & bits <= @right -% @left
      or (@left -% other.left) & bits <= other.right -% other.left)
    and ((other.bottom -% @bottom) & bits <= @top -% @bottom
      or (@bottom -% other.bottom) & bits <= other.top -% other.bottom)
}

// One of the boxes that a grid was built from.
pub spec data Listed { bounds: Bounds, depth: Depth }

// Boxes and their depths, with a list for each part so that loops over them are vectorized.
pub data Boxes {
  left: List<u32> = [],
  bottom: List<u32> = [],
  right: List<u32> = [],
  top: List<u32> = [],
  depths: List<Depth> = [],
} where left.size == bottom.size == right.size == top.size == depths.size

pub fn Boxes.grown(take self, size: Size) -> Boxes {
  Boxes { left, bottom, right, top, depths } = take self
  Boxes {
    left: grown(left, size, 0),
    bottom: grown(bottom, size, 0),
    right: grown(right, size, 0),
    top: grown(top, size, 0),
    depths: grown(depths, size, 0),
  }
}

pub inline fn Boxes.at(self, id: Int) -> Bounds {
  Bounds { left: @left[id], bottom: @bottom[id], right: @right[id], top: @top[id] }
}

pub spec fn Boxes.first(self, count: Int) -> List<Listed> {
  require 0 <= count <= @left.size
  claim result.size == count
  claim every id, box in result {
    box.bounds == Bounds { left: @left[id], bottom: @bottom[id], right: @right[id], top: @top[id] }
      and box.depth == @depths[id]
  }

  range_list(0, count).map(id => Listed {
    bounds: Bounds { left: @left[id], bottom: @bottom[id], right: @right[id], top: @top[id] },
    depth: @depths[id],
  })
}

pub inline fn Boxes.set(edit self, id: Int, bounds: Bounds, depth: Depth) {
  @left[id] = bounds.left
  @bottom[id] = bounds.bottom
  @right[id] = bounds.right
  @top[id] = bounds.top
  @depths[id] = depth
}

// A corner has 15 bits of x and of y in one word. A high corner has a 1 above each, so that a low
// one can be subtracted from it with no borrow between the two.
inline fn Bounds.low_corner(self) -> u32 { (@left & 0x7fff) | ((@bottom & 0x7fff) << 16) }

inline fn Bounds.high_corner(self) -> u32 { (@right & 0xffff) | (@top <<% 16) | 0x8000_8000 }

inline fn corners_overlap(low: u32, high: u32, other_low: u32, other_high: u32) -> Bool {
  ((high -% other_low) | (other_high -% low)) & 0x4000_4000 == 0
}

// The id is the box's position in the list that the grid was built from.
type Entries {
  lows: List<u32> = [],
  highs: List<u32> = [],
  depths: List<Depth> = [],
  ids: List<u32> = [],
} where lows.size == highs.size == depths.size == ids.size

// With more slots than a column has rows, its cells wouldn't be consecutive where the ticks wrap.
const most_slot_bits = 26

type SlotBits = Int where 6 <= it <= most_slot_bits

pub type Grid {
  slots: Slots = Slots.new(),
  slot_bits: SlotBits = 6,
  widest: u32 = 0,
  tallest: u32 = 0,

  // Where each slot's entries start. The first few slots are repeated after the last, along with
  // their entries, so that no run wraps around.
  starts: List<u32> = List.filled((1 << 6) + most_rows, 0),
  entries: Entries = Entries {},

  // These are only used while the grid is rebuilt, and have an item for each box.
  lows: List<u32> = [],
  highs: List<u32> = [],
  homes: List<u32> = [],
  ranks: List<u32> = [],

  // What it was last built from.
  pub readonly boxes: ProofOnly<List<Listed>> = proof_only([]),
}
  claim max(@widest, @tallest) <= largest_side
  claim every box in @boxes { box.bounds.fits(@widest, @tallest) }

  // The slots have each of those boxes, and nothing else.
  claim is_table_of(@boxes, @slot_bits, @starts, @entries)

pub fn Grid.new() -> Grid { Grid {} }

// Each column starts at a scattered slot. From one to the next is 2^32 over the golden ratio.
inline fn slot_of(x: u32, y: u32, slot_bits: SlotBits) -> u32 {
  claim result < 1 << slot_bits

  column_start = ((x & ~u32(column_width - 1)) *% (0x9e37_79b9 / column_width)) >> (32 - slot_bits)
  (column_start +% y / row_height) & ((u32(1) << slot_bits) - 1)
}

// Forgets the earlier boxes, and lists the first `count` of these.
pub fn Grid.rebuild(edit self, boxes: Boxes, count: Size) {
  claim count <= boxes.left.size and @boxes == boxes.first(count)

  @slot_bits = min(max(count, 63).bit_width(), most_slot_bits)
  slot_count = 1 << @slot_bits
  grow(edit @lows, count, 0)
  grow(edit @highs, count, 0)
  grow(edit @homes, count, 0)
  grow(edit @ranks, count, 0)
  grow(edit @starts, slot_count + most_rows, 0)

  (@widest, @tallest) =
    pack(boxes, @slot_bits, edit @lows[..count], edit @highs[..count], edit @homes[..count])
  homes = @homes[..count]
  @slots.refill(homes, edit @ranks[..count], edit @starts[..slot_count])
  for slot in 0..most_rows {
    invariant every early in 0..slot_count + slot {
      @starts[early] == start_of(homes, slot_count, early)
    }

    @starts[slot_count + slot] = u32(count + @starts[slot])
  }

  // A search may read 16 entries from the very end.
  repeated = Int(@starts[most_rows - 1])
  room = count + repeated + 16
  if @entries.ids.size < room { @entries = replace(edit @entries, Entries {}).grown(room) }
  @entries.place(
    @lows[..count],
    @highs[..count],
    boxes.depths[..count],
    homes,
    @ranks[..count],
    @starts[..slot_count],
  )
  @entries.repeat(count, repeated)
  @boxes = proof_only(boxes.first(count))
  proof placed_boxes_make_a_table(@boxes, @slot_bits, homes, @starts, @entries)
}

fn Entries.grown(take self, size: Size) -> Entries {
  Entries { lows, highs, depths, ids } = take self
  Entries {
    lows: grown(lows, size, 0),
    highs: grown(highs, size, 0),
    depths: grown(depths, size, 0),
    ids: grown(ids, size, 0),
  }
}

// Works out each box's corners and slot, and returns the greatest width and height.
simd fn pack(
  boxes: Boxes,
  slot_bits: SlotBits,
  edit lows: [u32],
  edit highs: [u32],
  edit homes: [u32],
) -> (u32, u32) {
  require lows.size == highs.size == homes.size, lows.size <= boxes.left.size
  claim max(result.0, result.1) <= largest_side
  claim every id, box in boxes.first(lows.size) {
    box.bounds.fits(result.0, result.1)
      and lows[id] == box.bounds.low_corner()
      and highs[id] == box.bounds.high_corner()
      and homes[id] == box.home(slot_bits)
  }

  var widest: u32 = 0, tallest: u32 = 0
  for id in 0..lows.size {
    box = boxes.at(id)
    lows[id] = box.low_corner()
    highs[id] = box.high_corner()
    homes[id] = slot_of(box.left, box.bottom, slot_bits)
    widest = max(widest, box.right -% box.left)
    tallest = max(tallest, box.top -% box.bottom)
  }

  if max(widest, tallest) > largest_side { panic("a box is too large for the grid") }
  (widest, tallest)
}

// Writes each box's entry, after those of the earlier boxes in its slot.
fn Entries.place(
  edit self,
  lows: [u32],
  highs: [u32],
  depths: [Depth],
  homes: [u32],
  ranks: [u32],
  starts: [u32],
) {
  require lows.size == highs.size == depths.size == homes.size == ranks.size
  proved require homes.size <= min(@ids.size, u32.max_value())
  proved require every id, home in homes { ranks[id] == items_in(homes[..id], home) }
  proved require every slot, start in starts { start == items_before(homes, slot) }
  claim @ids.size == old @ids.size
  claim every id in 0..homes.size {
    @has(spot_of(homes, id), id, lows[id], highs[id], depths[id])
  }

  proof spots_are_distinct(homes)
  for id in 0..homes.size {
    // No entry is written over, since no two boxes have the same spot.
    invariant every done in 0..id {
      @has(spot_of(homes, done), done, lows[done], highs[done], depths[done])
    }

    at = Int(starts[homes[id]]) + ranks[id]
    @lows[at] = lows[id]
    @highs[at] = highs[id]
    @depths[at] = depths[id]
    @ids[at] = u32.wrap(id)
  }
}

// Copies the first few entries to just after the last.
inline fn Entries.repeat(edit self, count: Size, repeated: Size) {
  proved require repeated <= count and count + repeated <= @ids.size
  claim @ids.size == old @ids.size
  claim every at in 0..count {
    @has(at, (old @ids)[at], (old @lows)[at], (old @highs)[at], (old @depths)[at])
  }

  claim every at in 0..repeated {
    @has(count + at, @ids[at], @lows[at], @highs[at], @depths[at])
  }

  @lows.copy_items(0, count, repeated)
  @highs.copy_items(0, count, repeated)
  @depths.copy_items(0, count, repeated)
  @ids.copy_items(0, count, repeated)
}

pub const most_queries = pairs.most_receivers

type Column = [u32; most_queries]

// Each query is a receiver, a box that's no larger than `largest_side`, and the least depth to look
// at. They're in order of receiver.
pub type Queries {
  pub readonly size: Int where 0 <= it <= most_queries = 0,
  receivers: Column = [0; most_queries],
  left: Column = [0; most_queries],
  bottom: Column = [0; most_queries],
  right: Column = [0; most_queries],
  top: Column = [0; most_queries],
  nearest: Column = [0; most_queries],

  // `aim` works these out. The two runs are from slots [0] to [1], and from [2] to [3].
  lows: Column = [0; most_queries],
  highs: Column = [0; most_queries],
  slots: [Column; 4] = [[0; most_queries]; 4],

  // The layer that was searched, and the queries that overlap boxes beyond it.
  pub readonly thickness: u32 = 0,
  unfinished: List<u8> = [],
}
  claim every later in 0..@size {
    @receivers[later] < most_queries
      and every earlier in 0..later { @receivers[earlier] < @receivers[later] }
  }

pub spec data Query { receiver: Int, bounds: Bounds, nearest: Int }

pub spec fn Queries.at(self, query: Int) -> Query {
  require 0 <= query < most_queries

  bounds = Bounds {
    left: @left[query],
    bottom: @bottom[query],
    right: @right[query],
    top: @top[query],
  }

  Query { receiver: @receivers[query], bounds, nearest: @nearest[query] }
}

// They ask the same things.
pub spec fn Queries.are_as_in(self, other: Queries) -> Bool {
  @size == other.size
    and @receivers == other.receivers
    and @nearest == other.nearest
    and @left == other.left
    and @bottom == other.bottom
    and @right == other.right
    and @top == other.top
}

// The search stopped at the end of the layer for this query.
pub spec fn Queries.is_unfinished(self, query: Int) -> Bool {
  any each in @unfinished { each == query }
}

// A search leaves its unfinished queries in order.
pub spec fn Queries.were_searched(self) -> Bool {
  every later, query in @unfinished {
    query < @size and every earlier in 0..later { @unfinished[earlier] < query }
  }
}

// The queries before `next` have been searched in this grid, and the rest are waiting. A layer that
// has every depth leaves none unfinished.
pub spec fn Queries.is_ready_for(self, next: Int, grid: Grid) -> Bool {
  0 <= next <= @size
    and @are_aimed_at(grid)
    and @were_searched()
    and every query in @unfinished { query < next and @thickness < every_depth }
}

// It's the same search, and nothing has changed for the queries before `from`.
pub spec fn Queries.continues(self, earlier: Queries, from: Int) -> Bool {
  @are_as_in(earlier)
    and @thickness == earlier.thickness
    and @lows == earlier.lows
    and @highs == earlier.highs
    and @slots == earlier.slots
    and every query in 0..from { @is_unfinished(query) == earlier.is_unfinished(query) }
}

// The search for this query went over this depth.
pub spec fn Queries.has_searched(self, query: Int, depth: Int) -> Bool {
  require 0 <= query < most_queries

  @nearest[query] <= depth and (depth < @nearest[query] + @thickness or not @is_unfinished(query))
}

// A search has to pair this query with this box.
pub spec fn Queries.needs(self, query: Int, box: Listed) -> Bool {
  require 0 <= query < most_queries

  @at(query).bounds.overlaps(box.bounds) and @has_searched(query, box.depth)
}

pub spec fn Queries.pair(self, query: Int, id: Int, box: Listed) -> Pair {
  require 0 <= query < most_queries

  Pair { receiver: @receivers[query], depth: box.depth, caster: id }
}

// A search may give this pair for one of these queries.
pub spec fn Queries.allows(self, pair: Pair, boxes: [Listed], from: Int, end: Int) -> Bool {
  0 <= pair.caster < boxes.size and any query in max(from, 0)..min(end, @size) {
    box = boxes[pair.caster]
    pair == @pair(query, pair.caster, box)
      and @at(query).bounds.overlaps_echo_of(box.bounds)
      and @has_searched(query, box.depth)
  }
}

pub fn Queries.new() -> Queries { Queries {} }

// Makes a query for each receiver up to `count`, of a box and a least depth.
pub inline fn Queries.fill(edit self, count: Size, query: fn(Int) -> (Bounds, u32)) {
  require count <= most_queries
  claim @size == count
  claim every receiver in 0..count {
    @at(receiver) == Query { receiver, bounds: query(receiver).0, nearest: query(receiver).1 }
  }

  @size = 0
  for receiver in 0..count {
    invariant every done in 0..receiver {
      @at(done) == Query { receiver: done, bounds: query(done).0, nearest: query(done).1 }
    }

    (bounds, nearest) = query(receiver)
    @set(receiver, u32(receiver), bounds, nearest)
  }

  @size = count
}

pub fn Queries.clear(edit self) { @size = 0 }

pub inline fn Queries.push(edit self, receiver: u8, bounds: Bounds, nearest: u32) {
  require @size == 0 or @receivers[@size - 1] < receiver
  claim @size == old @size + 1 and @at(old @size) == Query { receiver, bounds, nearest }
  claim every query in 0..most_queries { query == old @size or @at(query) == (old self).at(query) }

  @set(@size, receiver, bounds, nearest)
  @size += 1
}

inline fn Queries.set(edit self, query: Int, receiver: u32, bounds: Bounds, nearest: u32) {
  proved require query >= @size

  @receivers[query] = receiver
  @left[query] = bounds.left
  @bottom[query] = bounds.bottom
  @right[query] = bounds.right
  @top[query] = bounds.top
  @nearest[query] = nearest
}

// What a query still has to ask, after its layer.
spec fn Queries.beyond(self, query: u8, bounds: Bounds) -> Query {
  Query { receiver: @receivers[query], bounds, nearest: @nearest[query] + @thickness }
}

// Moves on to what's beyond the layer that was just searched. `narrow` gives the box that's still
// of interest for a receiver, or none if there's no need to go on.
pub inline fn Queries.go_deeper(edit self, narrow: fn(u8) -> Bounds?) {
  proved require @were_searched()
  spec before = old self

  // Each unfinished query goes on from just where its layer ended, and there are no others.
  claim every query in before.unfinished {
    if narrow(u8(before.receivers[query])) is some(bounds) {
      any next in 0..@size { @at(next) == before.beyond(query, bounds) }
    }
  }

  claim every next in 0..@size {
    any query in before.unfinished {
      narrow(u8(before.receivers[query])) is some(bounds)
        and @at(next) == before.beyond(query, bounds)
    }
  }

  @size = 0
  for at in 0..@unfinished.size {
    invariant @unfinished == before.unfinished and @thickness == before.thickness
    invariant @size <= if at == 0 { 0 } else { @unfinished[at - 1] + 1 }
    invariant every query in @size..most_queries { @at(query) == before.at(query) }
    invariant every query in before.unfinished[..at] {
      if narrow(u8(before.receivers[query])) is some(bounds) {
        any next in 0..@size { @at(next) == before.beyond(query, bounds) }
      }
    }

    invariant every next in 0..@size {
      any query in before.unfinished {
        narrow(u8(before.receivers[query])) is some(bounds)
          and @at(next) == before.beyond(query, bounds)
      }
    }

    query = @unfinished[at]
    receiver = u8(@receivers[query])
    if narrow(receiver) is some(bounds) { @push(receiver, bounds, @nearest[query] + @thickness) }
  }
}

// Starts a search of a layer of this thickness, by working out which slots each query looks in.
pub simd fn Queries.aim(edit self, grid: Grid, thickness: u32) {
  claim @thickness == thickness
  claim @are_as_in(old self) and @is_ready_for(0, grid)

  (widest, tallest, slot_bits) = (grid.widest, grid.tallest, grid.slot_bits)
  var longest: u32 = 0
  for query in 0..@size {
    invariant every done in 0..query { @at(done).bounds.fits(longest, longest) }
    invariant every done in 0..query {
      @slots_at(done) == slots_around(@at(done).bounds, widest, tallest, slot_bits)
    }

    box = Bounds {
      left: @left[query],
      bottom: @bottom[query],
      right: @right[query],
      top: @top[query],
    }

    slots = slots_around(box, widest, tallest, slot_bits)
    @lows[query] = box.low_corner()
    @highs[query] = box.high_corner()
    @slots[0][query] = slots.0
    @slots[1][query] = slots.1
    @slots[2][query] = slots.2
    @slots[3][query] = slots.3
    longest = max(longest, max(box.right -% box.left, box.top -% box.bottom))
  }

  if longest > largest_side { panic("a query's box is too large for the grid") }
  @thickness = thickness
  @unfinished.clear()
  prove every query in 0..@size { @is_aimed_at(query, grid) } by {
    slots_have_every_overlap(@at(query).bounds, grid)
  }
}

// The ends of two runs of slots, which have every box of up to this size that overlaps this one.
inline fn slots_around(
  box: Bounds,
  widest: u32,
  tallest: u32,
  slot_bits: SlotBits,
) -> (u32, u32, u32, u32) {
  (x, y) = (box.left -% widest, box.bottom -% tallest)
  rows = (box.top -% (y & ~u32(row_height - 1))) / row_height + 1
  (first, second) = (slot_of(x, y, slot_bits), slot_of(box.right, y, slot_bits))
  (first, first +% rows, second, if first == second { second } else { second +% rows })
}

// A layer of this thickness has every depth.
pub const every_depth: u32 = 1 << pairs.depth_bits

// Replaces the pairs with those of the next few queries, and returns the first query that's left.
// Each query's receiver is paired with every box that overlaps it, from its least depth on.
//
// Where there are many boxes, it stops at the end of the layer that `aim` was given. `go_deeper`
// then makes the queries for the rest.
pub inline fn Grid.search(self, from: Size, edit queries: Queries, edit found: Pairs) -> Size {
  proved require from < queries.size and queries.is_ready_for(from, self)
  claim from < result
    and queries.is_ready_for(result, self)
    and queries.continues(old queries, from)

  // No box that overlaps a query is missed, among the depths that were searched.
  claim every query in from..result {
    every id, box in @boxes {
      if queries.needs(query, box) { found.items.has(queries.pair(query, id, box)) }
    }
  }

  // No other box is found, unless it's a multiple of 32,768 ticks from overlapping.
  claim every pair in found.items { queries.allows(pair, @boxes, from, result) }

  (end, count) = @find_hits(from, edit queries, edit found.hits)
  found.list(count, @entries.depths, @entries.ids)
  prove every query in from..end {
    every id, box in @boxes {
      if queries.needs(query, box) { found.items.has(queries.pair(query, id, box)) }
    }
  } by {
    overlap_has_a_match(self, queries, query, id)
  }

  prove every query in from..end {
    every at in 0..@entries.ids.size {
      if @matches(queries, query, at) {
        @entries.has_box(at, @entries.ids[at], @boxes)
          and queries.at(query).bounds.overlaps_echo_of(@boxes[@entries.ids[at]].bounds)
      }
    }
  } by {
    match_is_an_overlap(self, queries, query, at)
  }

  end
}

// A search hands over its pairs when it has this many hits, so that they stay in the cache.
const enough_hits = 1024

// Returns the first query that's left for the next call, and the number of hits.
simd fn Grid.find_hits(
  self,
  from: Size,
  edit queries: Queries,
  edit all_hits: List<Hits>,
) -> (Size, Size) {
  proved require from < queries.size and queries.is_ready_for(from, self)
  claim from < result.0
    and queries.is_ready_for(result.0, self)
    and queries.continues(old queries, from)
  claim result.1 <= all_hits.size and can_list(all_hits[..result.1])
  claim @has_hits(all_hits[..result.1], queries, from, result.0)

  all_hits.grow_to(enough_hits + 2 * most_queries + @entries.ids.size / 8 + 4, 0)
  edit hits = all_hits[..]
  starts = @starts[..]
  var count: Size = 0
  for query in from..queries.size {
    invariant queries.is_ready_for(query, self) and queries.continues(old queries, from)
    invariant is_listed_until(
      hits,
      count,
      if query > 0 { queries.receivers[query - 1] } else { -1 },
    )
    invariant @has_hits(hits[..count], queries, from, query)

    (low, high, nearest) = (queries.lows[query], queries.highs[query], queries.nearest[query])
    probe = Probe { receiver: u8.wrap(queries.receivers[query]), low, high, nearest }
    runs = [
      (starts[queries.slots[0][query]], starts[queries.slots[1][query]]),
      (starts[queries.slots[2][query]], starts[queries.slots[3][query]]),
    ]
    spec (listed, earlier) = (hits[..count], queries)
    prove probe == queries.probe(query)
      and queries.is_aimed_at(query, self)
      and not queries.is_unfinished(query)
    prove every at: Int {
      @matches(queries, query, at)
        == (@entries.matches(probe, runs[0], at) or @entries.matches(probe, runs[1], at))
    }

    if (runs[0].1 -% runs[0].0) | (runs[1].1 -% runs[1].0) < 16 {
      count = @entries.scan_short_run(runs[0], probe, edit hits, count)
      count = @entries.scan_short_run(runs[1], probe, edit hits, count)
      continue
    }

    end_of_layer = nearest.saturating_add(queries.thickness)
    first = @entries.scan_run(runs[0], probe, end_of_layer, edit hits, count)
    second = @entries.scan_run(runs[1], probe, end_of_layer, edit hits, first.count)
    count = second.count
    if first.has_more | second.has_more { queries.unfinished.push(u8(query)) }
    proof one_more_query(self, listed, hits[..count], earlier, queries, from, query)
    if count >= enough_hits { return (query + 1, count) }
  }

  (queries.size, count)
}

// What a query's entries are tested against.
data Probe { receiver: u8, low: u32, high: u32, nearest: u32 }

// Adds the hits of a run of fewer than 16 entries after the first `count`, and returns the total.
inline fn Entries.scan_short_run(
  self,
  run: (u32, u32),
  probe: Probe,
  edit hits: [Hits],
  count: Size,
) -> Size {
  proved require run.0 <= run.1 < run.0 + 16 and is_listed_until(hits, count, probe.receiver)
  claim is_listed_until(hits, result, probe.receiver)
  claim every receiver: Int {
    every at: Int {
      is_hit(hits[..result], receiver, at)
        == (is_hit((old hits)[..count], receiver, at)
          or (receiver == probe.receiver and @matches(probe, run, at)))
    }
  }

  add_hits(probe.receiver, run.0, @test(run.0, (run.1 -% run.0) & 15, probe), edit hits, count)
}

// How many hits there are in all, and whether some entries were left out for being too deep.
data Scanned { count: Size, has_more: Bool }

// The same for a run of any length, but only as far as the end of a layer.
inline fn Entries.scan_run(
  self,
  run: (u32, u32),
  probe: Probe,
  end_of_layer: u32,
  edit hits: [Hits],
  count: Size,
) -> Scanned {
  proved require is_listed_until(hits, count, probe.receiver)
  claim is_listed_until(hits, result.count, probe.receiver)
  claim every receiver: Int {
    every at: Int {
      is_hit(hits[..result.count], receiver, at)
        == (is_hit((old hits)[..count], receiver, at)
          or (receiver == probe.receiver
            and @matches(probe, run, at)
            and @depths[at] < end_of_layer))
    }
  }

  claim every at: Int {
    if @matches(probe, run, at) and @depths[at] >= end_of_layer { result.has_more }
  }

  claim if result.has_more { end_of_layer < every_depth }

  var total = count, beyond: u32 = 0
  for first in run.0..run.1 by 16 {
    invariant first >= run.0 and is_listed_until(hits, total, probe.receiver)
    invariant every receiver: Int {
      every at: Int {
        is_hit(hits[..total], receiver, at)
          == (is_hit((old hits)[..count], receiver, at)
            or (receiver == probe.receiver
              and at < first
              and @matches(probe, run, at)
              and @depths[at] < end_of_layer))
      }
    }

    invariant every at in 0..first {
      if @matches(probe, run, at) and @depths[at] >= end_of_layer { beyond != 0 }
    }

    invariant if beyond != 0 { end_of_layer < every_depth }

    ahead = @test(u32(first), u32(min(run.1 - first, 16)), probe)
    depths = @depths[first..first + 16]
    in_layer = u32(masks.bitmask_x16(k => depths[k] < end_of_layer))
    found = ahead & in_layer
    proof bits_in_both(ahead, in_layer)
    prove every at: Int {
      has_bit(found, at - first)
        == (first <= at < first + 16 and @matches(probe, run, at) and @depths[at] < end_of_layer)
    }

    total = add_hits(probe.receiver, u32(first), found, edit hits, total)
    beyond |= ahead ^ found
  }

  Scanned { count: total, has_more: beyond != 0 }
}

// It's always written, but only counted if it has an entry, so that there's no branch.
inline fn add_hits(receiver: u8, first: u32, found: u32, edit hits: [Hits], count: Size) -> Size {
  proved require found < 1 << 16 and is_listed_until(hits, count, receiver)
  claim is_listed_until(hits, result, receiver)
  claim every other: Int {
    every at: Int {
      is_hit(hits[..result], other, at)
        == (is_hit((old hits)[..count], other, at)
          or (other == receiver and has_bit(found, at - first)))
    }
  }

  hits[count] = pairs.hits(receiver, first, found)
  count + Int(found != 0)
}

inline fn first_lanes(count: u32) -> u32 { (u32(1) << count) - 1 }

// Returns a bit for each of up to 16 entries that overlaps the box and is deep enough.
inline fn Entries.test(self, first: u32, size: u32, probe: Probe) -> u32 {
  proved require size <= 16
  claim result < 1 << 16
  claim every at: Int {
    has_bit(result, at - first) == (first <= at < first + size and @passes(probe, at))
  }

  (start, end) = (Int(first), Int(first) + 16)
  (lows, highs, depths) = (@lows[start..end], @highs[start..end], @depths[start..end])
  passed = u32(
    masks.bitmask_x16(
      k => corners_overlap(probe.low, probe.high, lows[k], highs[k]) & (depths[k] >= probe.nearest)
    )
  )
  passed & first_lanes(size)
}
