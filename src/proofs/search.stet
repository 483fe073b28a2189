// Why a search finds the boxes that overlap each query, and no others.
part of grid

proof fn corners_show_overlap(box: Bounds, other: Bounds) {
  require box.fits(largest_side, largest_side), other.fits(largest_side, largest_side)
  claim corners_overlap(
    box.low_corner(),
    box.high_corner(),
    other.low_corner(),
    other.high_corner(),
  ) == box.overlaps_echo_of(other) by bits
  claim if box.overlaps(other) { box.overlaps_echo_of(other) } by bits
}

spec fn Queries.slots_at(self, query: Int) -> (u32, u32, u32, u32) {
  require 0 <= query < most_queries

  (@slots[0][query], @slots[1][query], @slots[2][query], @slots[3][query])
}

// This is true of slots and the runs of them, and also of entries.
spec fn is_in_runs(at: Int, ends: (u32, u32, u32, u32)) -> Bool {
  ends.0 <= at < ends.1 or ends.2 <= at < ends.3
}

// The runs are in the table, and one of them has the slot of each box that overlaps, or its repeat.
spec fn have_every_overlap(ends: (u32, u32, u32, u32), bounds: Bounds, grid: Grid) -> Bool {
  slot_count = 1 << grid.slot_bits
  ends.0 <= ends.1 < slot_count + most_rows
    and ends.2 <= ends.3 < slot_count + most_rows
    and every box in grid.boxes {
      home = box.home(grid.slot_bits)
      not bounds.overlaps(box.bounds)
        or is_in_runs(home, ends)
        or is_in_runs(slot_count + home, ends)
    }
}

spec fn Queries.is_aimed_at(self, query: Int, grid: Grid) -> Bool {
  require 0 <= query < most_queries

  bounds = @at(query).bounds
  bounds.fits(largest_side, largest_side)
    and @lows[query] == bounds.low_corner()
    and @highs[query] == bounds.high_corner()
    and have_every_overlap(@slots_at(query), bounds, grid)
}

spec fn Queries.are_aimed_at(self, grid: Grid) -> Bool {
  every query in 0..@size { @is_aimed_at(query, grid) }
}

// A box that overlaps has its corner in one of two columns, and in one of a few rows.
proof fn corner_is_near(bounds: Bounds, box: Bounds, widest: u32, tallest: u32) {
  require max(widest, tallest) <= largest_side, box.fits(widest, tallest)
  require bounds.fits(largest_side, largest_side), bounds.overlaps(box)

  spec column = ~u32(column_width - 1)
  spec floor = (bounds.bottom -% tallest) & ~u32(row_height - 1)
  claim box.left & column == (bounds.left -% widest) & column
    or box.left & column == bounds.right & column by bits
  claim (box.bottom -% floor) / row_height <= (bounds.top -% floor) / row_height by bits
}

proof fn rows_are_consecutive(x: u32, y: u32, other_x: u32, other_y: u32, slot_bits: SlotBits) {
  spec rows = (other_y -% (y & ~u32(row_height - 1))) / row_height

  require x & ~u32(column_width - 1) == other_x & ~u32(column_width - 1), rows < most_rows

  spec slot = slot_of(x, y, slot_bits) + rows
  spec other = slot_of(other_x, other_y, slot_bits)
  claim slot == other or slot == other + (1 << slot_bits) by bits
}

proof fn slots_have_every_overlap(bounds: Bounds, grid: Grid) {
  require bounds.fits(largest_side, largest_side)

  spec ends = slots_around(bounds, grid.widest, grid.tallest, grid.slot_bits)
  claim have_every_overlap(ends, bounds, grid)

  (x, y) = (bounds.left -% grid.widest, bounds.bottom -% grid.tallest)
  prove every box in grid.boxes {
    home = box.home(grid.slot_bits)
    if bounds.overlaps(box.bounds) {
      is_in_runs(home, ends) or is_in_runs((1 << grid.slot_bits) + home, ends)
    }
  } by {
    // This is why two runs are enough.
    corner_is_near(bounds, box.bounds, grid.widest, grid.tallest)
    is_first = box.bounds.left & ~u32(column_width - 1) == x & ~u32(column_width - 1)
    rows_are_consecutive(
      if is_first { x } else { bounds.right },
      y,
      box.bounds.left,
      box.bounds.bottom,
      grid.slot_bits,
    )
  }
}

proof fn bits_in_both(a: u32, b: u32) {
  claim every k in 0..64 { has_bit(a & b, k) == (has_bit(a, k) and has_bit(b, k)) }
  claim (a ^ (a & b) != 0) == any k in 0..32 { has_bit(a, k) and not has_bit(b, k) }
}

spec fn is_listed_until(hits: [Hits], count: Int, receiver: Int) -> Bool {
  0 <= count <= hits.size
    and can_list(hits[..count])
    and every at in 0..count { receiver_in(hits[at]) <= receiver }
}

spec fn Queries.probe(self, query: Int) -> Probe {
  require 0 <= query < most_queries

  Probe {
    receiver: u8.wrap(@receivers[query]),
    low: @lows[query],
    high: @highs[query],
    nearest: @nearest[query],
  }
}

spec fn Entries.passes(self, probe: Probe, at: Int) -> Bool {
  0 <= at < @ids.size
    and corners_overlap(probe.low, probe.high, @lows[at], @highs[at])
    and @depths[at] >= probe.nearest
}

spec fn Entries.matches(self, probe: Probe, run: (u32, u32), at: Int) -> Bool {
  run.0 <= at < run.1 and @passes(probe, at)
}

// The entry is in one of the query's runs, and passes its test.
spec fn Grid.matches(self, queries: Queries, query: Int, at: Int) -> Bool {
  require 0 <= query < most_queries

  (a, b, c, d) = queries.slots_at(query)
  max(max(a, b), max(c, d)) < @starts.size
    and is_in_runs(at, (@starts[a], @starts[b], @starts[c], @starts[d]))
    and @entries.passes(queries.probe(query), at)
}

spec fn Grid.is_found(self, queries: Queries, query: Int, at: Int) -> Bool {
  require 0 <= query < most_queries

  @matches(queries, query, at) and queries.has_searched(query, @entries.depths[at])
}

// The hits are just the entries that are to be found for these queries.
spec fn Grid.has_hits(self, hits: [Hits], queries: Queries, from: Int, end: Int) -> Bool {
  0 <= from and end <= queries.size and every receiver: Int {
    every at: Int {
      is_hit(hits, receiver, at) == any query in from..end {
        queries.receivers[query] == receiver and @is_found(queries, query, at)
      }
    }
  }
}

proof fn one_more_query(
  grid: Grid,
  listed: [Hits],
  hits: [Hits],
  earlier: Queries,
  queries: Queries,
  from: Int,
  query: Int,
) {
  require 0 <= from <= query < queries.size, queries.continues(earlier, query)
  require grid.has_hits(listed, earlier, from, query)
  require every receiver: Int {
    every at: Int {
      is_hit(hits, receiver, at)
        == (is_hit(listed, receiver, at)
          or (receiver == queries.receivers[query] and grid.is_found(queries, query, at)))
    }
  }

  claim grid.has_hits(hits, queries, from, query + 1)
}

proof fn overlap_has_a_match(grid: Grid, queries: Queries, query: Int, id: Int) {
  require 0 <= query < queries.size, 0 <= id < grid.boxes.size, queries.is_aimed_at(query, grid)

  spec box = grid.boxes[id]
  claim if queries.needs(query, box) {
    any at in 0..grid.entries.ids.size {
      grid.is_found(queries, query, at) and grid.entries.has_box(at, id, grid.boxes)
    }
  }

  corners_show_overlap(queries.at(query).bounds, box.bounds)
}

proof fn match_is_an_overlap(grid: Grid, queries: Queries, query: Int, at: Int) {
  require 0 <= query < queries.size, queries.is_aimed_at(query, grid)
  claim if grid.matches(queries, query, at) {
    grid.entries.has_box(at, grid.entries.ids[at], grid.boxes)
      and queries.at(query).bounds.overlaps_echo_of(grid.boxes[grid.entries.ids[at]].bounds)
  }

  if grid.matches(queries, query, at) {
    corners_show_overlap(queries.at(query).bounds, grid.boxes[grid.entries.ids[at]].bounds)
  }
}
