// What's asked of the grid for a batch of receivers, one layer of depths at a time.
part of grid

pub const most_queries = pairs.most_receivers

type Column = [u32; most_queries]

// Each query is a receiver, a box that's no larger than `largest_side`, and the least depth to look
// at. They're in order of receiver.
pub type Queries {
  pub readonly size: Int where 0 <= it <= most_queries = 0,
  receivers: Column = [0; most_queries],
  left: Column = [0; most_queries],
  bottom: Column = [0; most_queries],
  right: Column = [0; most_queries],
  top: Column = [0; most_queries],
  nearest: Column = [0; most_queries],

  // `aim` works these out. The two runs are from slots [0] to [1], and from [2] to [3].
  lows: Column = [0; most_queries],
  highs: Column = [0; most_queries],
  slots: [Column; 4] = [[0; most_queries]; 4],

  // The layer that was searched, and the queries that overlap boxes beyond it.
  pub readonly thickness: u32 = 0,
  unfinished: List<u8> = [],
}
  claim every later in 0..@size {
    @receivers[later] < most_queries
      and every earlier in 0..later { @receivers[earlier] < @receivers[later] }
  }

pub spec data Query { receiver: Int, bounds: Bounds, nearest: Int }

pub spec fn Queries.at(self, query: Int) -> Query {
  require 0 <= query < most_queries

  bounds = Bounds {
    left: @left[query],
    bottom: @bottom[query],
    right: @right[query],
    top: @top[query],
  }

  Query { receiver: @receivers[query], bounds, nearest: @nearest[query] }
}

// They ask the same things.
pub spec fn Queries.are_as_in(self, other: Queries) -> Bool {
  @size == other.size
    and @receivers == other.receivers
    and @nearest == other.nearest
    and @left == other.left
    and @bottom == other.bottom
    and @right == other.right
    and @top == other.top
}

// The search stopped at the end of the layer for this query.
pub spec fn Queries.is_unfinished(self, query: Int) -> Bool {
  any each in @unfinished { each == query }
}

// A search leaves its unfinished queries in order.
pub spec fn Queries.were_searched(self) -> Bool {
  every later, query in @unfinished {
    query < @size and every earlier in 0..later { @unfinished[earlier] < query }
  }
}

// The queries before `next` have been searched in this grid, and the rest are waiting. A layer that
// has every depth leaves none unfinished.
pub spec fn Queries.is_ready_for(self, next: Int, grid: Grid) -> Bool {
  0 <= next <= @size
    and @are_aimed_at(grid)
    and @were_searched()
    and every query in @unfinished { query < next and @thickness < every_depth }
}

// It's the same search, and nothing has changed for the queries before `from`.
pub spec fn Queries.continues(self, earlier: Queries, from: Int) -> Bool {
  @are_as_in(earlier)
    and @thickness == earlier.thickness
    and @lows == earlier.lows
    and @highs == earlier.highs
    and @slots == earlier.slots
    and every query in 0..from { @is_unfinished(query) == earlier.is_unfinished(query) }
}

// The search for this query went over this depth.
pub spec fn Queries.has_searched(self, query: Int, depth: Int) -> Bool {
  require 0 <= query < most_queries

  @nearest[query] <= depth and (depth < @nearest[query] + @thickness or not @is_unfinished(query))
}

// A search has to pair this query with this box.
pub spec fn Queries.needs(self, query: Int, box: Listed) -> Bool {
  require 0 <= query < most_queries

  @at(query).bounds.overlaps(box.bounds) and @has_searched(query, box.depth)
}

pub spec fn Queries.pair(self, query: Int, id: Int, box: Listed) -> Pair {
  require 0 <= query < most_queries

  Pair { receiver: @receivers[query], depth: box.depth, caster: id }
}

// A search may give this pair for one of these queries.
pub spec fn Queries.allows(self, pair: Pair, boxes: [Listed], from: Int, end: Int) -> Bool {
  0 <= pair.caster < boxes.size and any query in max(from, 0)..min(end, @size) {
    box = boxes[pair.caster]
    pair == @pair(query, pair.caster, box)
      and @at(query).bounds.overlaps_echo_of(box.bounds)
      and @has_searched(query, box.depth)
  }
}

pub fn Queries.new() -> Queries { Queries {} }

// Makes a query for each receiver up to `count`, of a box and a least depth.
pub inline fn Queries.fill(edit self, count: Size, query: fn(Int) -> (Bounds, u32)) {
  require count <= most_queries
  claim @size == count
  claim every receiver in 0..count {
    @at(receiver) == Query { receiver, bounds: query(receiver).0, nearest: query(receiver).1 }
  }

  @size = 0
  for receiver in 0..count {
    invariant every done in 0..receiver {
      @at(done) == Query { receiver: done, bounds: query(done).0, nearest: query(done).1 }
    }

    (bounds, nearest) = query(receiver)
    @set(receiver, u32(receiver), bounds, nearest)
  }

  @size = count
}

pub fn Queries.clear(edit self) { @size = 0 }

pub inline fn Queries.push(edit self, receiver: u8, bounds: Bounds, nearest: u32) {
  require @size == 0 or @receivers[@size - 1] < receiver
  claim @size == old @size + 1 and @at(old @size) == Query { receiver, bounds, nearest }
  claim every query in 0..most_queries { query == old @size or @at(query) == (old self).at(query) }

  @set(@size, receiver, bounds, nearest)
  @size += 1
}

inline fn Queries.set(edit self, query: Int, receiver: u32, bounds: Bounds, nearest: u32) {
  proved require query >= @size

  @receivers[query] = receiver
  @left[query] = bounds.left
  @bottom[query] = bounds.bottom
  @right[query] = bounds.right
  @top[query] = bounds.top
  @nearest[query] = nearest
}

// What a query still has to ask, after its layer.
spec fn Queries.beyond(self, query: u8, bounds: Bounds) -> Query {
  Query { receiver: @receivers[query], bounds, nearest: @nearest[query] + @thickness }
}

// Moves on to what's beyond the layer that was just searched. `narrow` gives the box that's still
// of interest for a receiver, or none if there's no need to go on.
pub inline fn Queries.go_deeper(edit self, narrow: fn(u8) -> Bounds?) {
  proved require @were_searched()
  spec before = old self

  // Each unfinished query goes on from just where its layer ended, and there are no others.
  claim every query in before.unfinished {
    if narrow(u8(before.receivers[query])) is some(bounds) {
      any next in 0..@size { @at(next) == before.beyond(query, bounds) }
    }
  }

  claim every next in 0..@size {
    any query in before.unfinished {
      narrow(u8(before.receivers[query])) is some(bounds)
        and @at(next) == before.beyond(query, bounds)
    }
  }

  @size = 0
  for at in 0..@unfinished.size {
    invariant @unfinished == before.unfinished and @thickness == before.thickness
    invariant @size <= if at == 0 { 0 } else { @unfinished[at - 1] + 1 }
    invariant every query in @size..most_queries { @at(query) == before.at(query) }
    invariant every query in before.unfinished[..at] {
      if narrow(u8(before.receivers[query])) is some(bounds) {
        any next in 0..@size { @at(next) == before.beyond(query, bounds) }
      }
    }

    invariant every next in 0..@size {
      any query in before.unfinished {
        narrow(u8(before.receivers[query])) is some(bounds)
          and @at(next) == before.beyond(query, bounds)
      }
    }

    query = @unfinished[at]
    receiver = u8(@receivers[query])
    if narrow(receiver) is some(bounds) { @push(receiver, bounds, @nearest[query] + @thickness) }
  }
}
