// Finds the boxes that overlap each query.
part of grid

// Starts a search of a layer of this thickness, by working out which slots each query looks in.
pub simd fn Queries.aim(edit self, grid: Grid, thickness: u32) {
  claim @thickness == thickness
  claim @are_as_in(old self) and @is_ready_for(0, grid)

  (widest, tallest, slot_bits) = (grid.widest, grid.tallest, grid.slot_bits)
  var longest: u32 = 0
  for query in 0..@size {
    invariant every done in 0..query { @at(done).bounds.fits(longest, longest) }
    invariant every done in 0..query {
      @slots_at(done) == slots_around(@at(done).bounds, widest, tallest, slot_bits)
    }

    box = Bounds {
      left: @left[query],
      bottom: @bottom[query],
      right: @right[query],
      top: @top[query],
    }

    slots = slots_around(box, widest, tallest, slot_bits)
    @lows[query] = box.low_corner()
    @highs[query] = box.high_corner()
    @slots[0][query] = slots.0
    @slots[1][query] = slots.1
    @slots[2][query] = slots.2
    @slots[3][query] = slots.3
    longest = max(longest, max(box.right -% box.left, box.top -% box.bottom))
  }

  if longest > largest_side { panic("a query's box is too large for the grid") }
  @thickness = thickness
  @unfinished.clear()
  prove every query in 0..@size { @is_aimed_at(query, grid) } by {
    slots_have_every_overlap(@at(query).bounds, grid)
  }
}

// The ends of two runs of slots, which have every box of up to this size that overlaps this one.
inline fn slots_around(
  box: Bounds,
  widest: u32,
  tallest: u32,
  slot_bits: SlotBits,
) -> (u32, u32, u32, u32) {
  (x, y) = (box.left -% widest, box.bottom -% tallest)
  rows = (box.top -% (y & ~u32(row_height - 1))) / row_height + 1
  (first, second) = (slot_of(x, y, slot_bits), slot_of(box.right, y, slot_bits))
  (first, first +% rows, second, if first == second { second } else { second +% rows })
}

// A layer of this thickness has every depth.
pub const every_depth: u32 = 1 << pairs.depth_bits

// Replaces the pairs with those of the next few queries, and returns the first query that's left.
// Each query's receiver is paired with every box that overlaps it, from its least depth on.
//
// Where there are many boxes, it stops at the end of the layer that `aim` was given. `go_deeper`
// then makes the queries for the rest.
pub inline fn Grid.search(self, from: Size, edit queries: Queries, edit found: Pairs) -> Size {
  proved require from < queries.size and queries.is_ready_for(from, self)
  claim from < result
    and queries.is_ready_for(result, self)
    and queries.continues(old queries, from)

  // No box that overlaps a query is missed, among the depths that were searched.
  claim every query in from..result {
    every id, box in @boxes {
      if queries.needs(query, box) { found.items.has(queries.pair(query, id, box)) }
    }
  }

  // No other box is found, unless it's a multiple of 32,768 ticks from overlapping.
  claim every pair in found.items { queries.allows(pair, @boxes, from, result) }

  (end, count) = @find_hits(from, edit queries, edit found.hits)
  found.list(count, @entries.depths, @entries.ids)
  prove every query in from..end {
    every id, box in @boxes {
      if queries.needs(query, box) { found.items.has(queries.pair(query, id, box)) }
    }
  } by {
    overlap_has_a_match(self, queries, query, id)
  }

  prove every query in from..end {
    every at in 0..@entries.ids.size {
      if @matches(queries, query, at) {
        @entries.has_box(at, @entries.ids[at], @boxes)
          and queries.at(query).bounds.overlaps_echo_of(@boxes[@entries.ids[at]].bounds)
      }
    }
  } by {
    match_is_an_overlap(self, queries, query, at)
  }

  end
}

// A search hands over its pairs when it has this many hits, so that they stay in the cache.
const enough_hits = 1024

// Returns the first query that's left for the next call, and the number of hits.
simd fn Grid.find_hits(
  self,
  from: Size,
  edit queries: Queries,
  edit all_hits: List<Hits>,
) -> (Size, Size) {
  proved require from < queries.size and queries.is_ready_for(from, self)
  claim from < result.0
    and queries.is_ready_for(result.0, self)
    and queries.continues(old queries, from)
  claim result.1 <= all_hits.size and can_list(all_hits[..result.1])
  claim @has_hits(all_hits[..result.1], queries, from, result.0)

  all_hits.grow_to(enough_hits + 2 * most_queries + @entries.ids.size / 8 + 4, 0)
  edit hits = all_hits[..]
  starts = @starts[..]
  var count: Size = 0
  for query in from..queries.size {
    invariant queries.is_ready_for(query, self) and queries.continues(old queries, from)
    invariant is_listed_until(
      hits,
      count,
      if query > 0 { queries.receivers[query - 1] } else { -1 },
    )
    invariant @has_hits(hits[..count], queries, from, query)

    (low, high, nearest) = (queries.lows[query], queries.highs[query], queries.nearest[query])
    probe = Probe { receiver: u8.wrap(queries.receivers[query]), low, high, nearest }
    runs = [
      (starts[queries.slots[0][query]], starts[queries.slots[1][query]]),
      (starts[queries.slots[2][query]], starts[queries.slots[3][query]]),
    ]
    spec (listed, earlier) = (hits[..count], queries)
    prove probe == queries.probe(query)
      and queries.is_aimed_at(query, self)
      and not queries.is_unfinished(query)
    prove every at: Int {
      @matches(queries, query, at)
        == (@entries.matches(probe, runs[0], at) or @entries.matches(probe, runs[1], at))
    }

    if (runs[0].1 -% runs[0].0) | (runs[1].1 -% runs[1].0) < 16 {
      count = @entries.scan_short_run(runs[0], probe, edit hits, count)
      count = @entries.scan_short_run(runs[1], probe, edit hits, count)
      continue
    }

    end_of_layer = nearest.saturating_add(queries.thickness)
    first = @entries.scan_run(runs[0], probe, end_of_layer, edit hits, count)
    second = @entries.scan_run(runs[1], probe, end_of_layer, edit hits, first.count)
    count = second.count
    if first.has_more | second.has_more { queries.unfinished.push(u8(query)) }
    proof one_more_query(self, listed, hits[..count], earlier, queries, from, query)
    if count >= enough_hits { return (query + 1, count) }
  }

  (queries.size, count)
}

// What a query's entries are tested against.
data Probe { receiver: u8, low: u32, high: u32, nearest: u32 }

// Adds the hits of a run of fewer than 16 entries after the first `count`, and returns the total.
inline fn Entries.scan_short_run(
  self,
  run: (u32, u32),
  probe: Probe,
  edit hits: [Hits],
  count: Size,
) -> Size {
  proved require run.0 <= run.1 < run.0 + 16 and is_listed_until(hits, count, probe.receiver)
  claim is_listed_until(hits, result, probe.receiver)
  claim every receiver: Int {
    every at: Int {
      is_hit(hits[..result], receiver, at)
        == (is_hit((old hits)[..count], receiver, at)
          or (receiver == probe.receiver and @matches(probe, run, at)))
    }
  }

  add_hits(probe.receiver, run.0, @test(run.0, (run.1 -% run.0) & 15, probe), edit hits, count)
}

// How many hits there are in all, and whether some entries were left out for being too deep.
data Scanned { count: Size, has_more: Bool }

// The same for a run of any length, but only as far as the end of a layer.
inline fn Entries.scan_run(
  self,
  run: (u32, u32),
  probe: Probe,
  end_of_layer: u32,
  edit hits: [Hits],
  count: Size,
) -> Scanned {
  proved require is_listed_until(hits, count, probe.receiver)
  claim is_listed_until(hits, result.count, probe.receiver)
  claim every receiver: Int {
    every at: Int {
      is_hit(hits[..result.count], receiver, at)
        == (is_hit((old hits)[..count], receiver, at)
          or (receiver == probe.receiver
            and @matches(probe, run, at)
            and @depths[at] < end_of_layer))
    }
  }

  claim every at: Int {
    if @matches(probe, run, at) and @depths[at] >= end_of_layer { result.has_more }
  }

  claim if result.has_more { end_of_layer < every_depth }

  var total = count, beyond: u32 = 0
  for first in run.0..run.1 by 16 {
    invariant first >= run.0 and is_listed_until(hits, total, probe.receiver)
    invariant every receiver: Int {
      every at: Int {
        is_hit(hits[..total], receiver, at)
          == (is_hit((old hits)[..count], receiver, at)
            or (receiver == probe.receiver
              and at < first
              and @matches(probe, run, at)
              and @depths[at] < end_of_layer))
      }
    }

    invariant every at in 0..first {
      if @matches(probe, run, at) and @depths[at] >= end_of_layer { beyond != 0 }
    }

    invariant if beyond != 0 { end_of_layer < every_depth }

    ahead = @test(u32(first), u32(min(run.1 - first, 16)), probe)
    depths = @depths[first..first + 16]
    in_layer = u32(masks.bitmask_x16(k => depths[k] < end_of_layer))
    found = ahead & in_layer
    proof bits_in_both(ahead, in_layer)
    prove every at: Int {
      has_bit(found, at - first)
        == (first <= at < first + 16 and @matches(probe, run, at) and @depths[at] < end_of_layer)
    }

    total = add_hits(probe.receiver, u32(first), found, edit hits, total)
    beyond |= ahead ^ found
  }

  Scanned { count: total, has_more: beyond != 0 }
}

// It's always written, but only counted if it has an entry, so that there's no branch.
inline fn add_hits(receiver: u8, first: u32, found: u32, edit hits: [Hits], count: Size) -> Size {
  proved require found < 1 << 16 and is_listed_until(hits, count, receiver)
  claim is_listed_until(hits, result, receiver)
  claim every other: Int {
    every at: Int {
      is_hit(hits[..result], other, at)
        == (is_hit((old hits)[..count], other, at)
          or (other == receiver and has_bit(found, at - first)))
    }
  }

  hits[count] = pairs.hits(receiver, first, found)
  count + Int(found != 0)
}

inline fn first_lanes(count: u32) -> u32 { (u32(1) << count) - 1 }

// Returns a bit for each of up to 16 entries that overlaps the box and is deep enough.
inline fn Entries.test(self, first: u32, size: u32, probe: Probe) -> u32 {
  proved require size <= 16
  claim result < 1 << 16
  claim every at: Int {
    has_bit(result, at - first) == (first <= at < first + size and @passes(probe, at))
  }

  (start, end) = (Int(first), Int(first) + 16)
  (lows, highs, depths) = (@lows[start..end], @highs[start..end], @depths[start..end])
  passed = u32(
    masks.bitmask_x16(
      k => corners_overlap(probe.low, probe.high, lows[k], highs[k]) & (depths[k] >= probe.nearest)
    )
  )
  passed & first_lanes(size)
}
