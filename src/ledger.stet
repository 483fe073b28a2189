// Adds up the blame of a tile's mirrors, by their seats.
//
// Suns that are close together blame the same few neighbors. So each mirror has 16 running totals,
// which one vector instruction searches, and its whole list is only needed when one has to make
// way.
import masks
import ./blame { Blame, MirrorIndex, points_of, total_points }
import ./samples { Samples }
import ./tracking { Weight }

// A total of 0 is free, whichever neighbor it last had.
type Recent { neighbors: [MirrorIndex; 16] = [0; 16], points: [u32; 16] = [0; 16] }

spec fn Recent.points_of(self, neighbor: MirrorIndex, lanes: Int) -> Int {
  range_list(0, min(lanes, 16))
    .sum(k => if @neighbors[k] == neighbor { Int(@points[k]) } else { 0 })
}

pub type Ledger {
  recent: List<Recent>,
  older: List<Blame>,

  // Which running total is the next to make way.
  turns: List<u8>,

  // It's 1 for each seat that may have blame, and has a multiple of 64 items.
  touched: List<u8>,
}
  claim @recent.size == @older.size and @older.size <= @touched.size and @touched.size % 64 == 0
  claim every seat in 0..@older.size {
    if @touched[seat] == 0 { is_blank(@recent[seat], @older[seat]) }
  }

spec fn is_blank(recent: Recent, older: Blame) -> Bool {
  older.shares.is_empty() and every points in recent.points { points == 0 }
}

// How many of a mirror's points the ledger blames on this neighbor.
pub spec fn Ledger.points(self, seat: Int, neighbor: MirrorIndex) -> Int {
  if not 0 <= seat < @older.size { return 0 }
  points_of(@older[seat].shares, neighbor) + @recent[seat].points_of(neighbor, 16)
}

// The same, for all of its neighbors together.
pub spec fn Ledger.total(self, seat: Int) -> Int {
  if not 0 <= seat < @older.size { return 0 }
  total_points(@older[seat].shares) + @recent[seat].points.sum()
}

pub spec fn Ledger.is_empty(self) -> Bool {
  every seat: Int {
    every neighbor: MirrorIndex { @points(seat, neighbor) == 0 }
  }
}

pub fn Ledger.new(seats: Size) -> Ledger {
  claim result.is_empty()

  Ledger {
    recent: List.filled(seats, Recent {}),
    older: List.filled_by(seats, _ => Blame.new()),
    turns: List.filled(seats, 0),
    touched: List.filled(seats.round_up(64), 0),
  }
}

// A running total only grows while it's under 2^31, so it has room for this much more.
type Addition = u32 where it <= 1 << 31

pub inline fn Ledger.add(edit self, seat: Int, neighbor: MirrorIndex, points: Addition) {
  claim every one: Int {
    every other: MirrorIndex {
      @points(one, other)
        == (old self).points(one, other)
          + if one == seat and other == neighbor { points } else { 0 }
    }
  }

  claim every one: Int {
    @total(one) == (old self).total(one) + if one == seat { points } else { 0 }
  }

  edit recent = @recent[seat]
  @touched[seat] = 1
  matches = masks.bitmask_x16(k => recent.neighbors[k] == neighbor)
  if matches != 0 {
    edit total = recent.points[matches.trailing_zeros()]
    if total < 1 << 31 {
      total += points
      return
    }
  }

  turn = @turns[seat] % 16
  @turns[seat] = turn + 1
  if recent.points[turn] > 0 {
    @older[seat].add(recent.neighbors[turn], recent.points[turn])
  }

  (recent.neighbors[turn], recent.points[turn]) = (neighbor, points)
}

// Adds the weight to a mirror's blame for each shaded point, and leaves every point in the sun.
pub inline fn Ledger.add_samples(edit self, seat: Int, edit samples: Samples, weight: Weight) {
  claim every one: Int {
    every neighbor: MirrorIndex {
      @points(one, neighbor)
        == (old self).points(one, neighbor)
          + if one == seat { weight * (old samples).shaded_by(neighbor) } else { 0 }
    }
  }

  claim every one: Int {
    @total(one)
      == (old self).total(one) + if one == seat { weight * (old samples).shaded() } else { 0 }
  }

  claim every per_side: Int {
    samples.are_fresh(per_side) == (old samples).has_side(per_side)
  }

  @touched[seat] = 1
  samples.move_to(edit @older[seat], weight)
}

// Passes on the blame of each seat that may have any, in order, and starts again from nothing.
pub inline fn Ledger.drain(edit self, visit: fn(Int, Blame)) {
  // Each seat that has blame is passed on once, with just what the ledger held for it.
  claim before pass_on(seat, blame, _) {
    every neighbor: MirrorIndex {
      points_of(blame.shares, neighbor) == (old self).points(seat, neighbor)
    }
  }

  claim before pass_on(seat, _, _) {
    every pass_on(earlier, _, _) returned _ { earlier < seat }
  }

  claim every seat: Int {
    every neighbor: MirrorIndex {
      (old self).points(seat, neighbor) == 0 or pass_on(seat) returned _
    }
  }

  claim @is_empty()

  spec before = self
  spec var done = 0
  var whole = Blame.new()
  for first in 0..@touched.size by 64 {
    // The earlier seats have been passed on if they were touched, and no later one has.
    invariant done <= first and whole.shares.is_empty()
    invariant is_drained_until(first, @recent, @older, before)
    invariant every seat in first..@touched.size { @touched[seat] == before.touched[seat] }
    invariant every pass_on(seat, _, _) returned _ { seat < done }
    invariant every seat in 0..first { before.touched[seat] == 0 or pass_on(seat) returned _ }

    edit touched = @touched[first..first + 64]
    var seats = masks.bitmask_x64(k => touched[k] != 0)
    touched.fill(0)
    spec done = first
    while seats != 0 {
      invariant first <= done <= first + 64 and whole.shares.is_empty()
      invariant every k in 0..64 {
        has_bit(seats, k) == (first + k >= done and before.touched[first + k] != 0)
      }

      invariant is_drained_until(done, @recent, @older, before)
      invariant every pass_on(seat, _, _) returned _ { seat < done }
      invariant every seat in 0..done { before.touched[seat] == 0 or pass_on(seat) returned _ }

      seat = first + masks.first_set_bit(seats)
      prove every skipped in done..seat {
        not has_bit(seats, skipped - first) and before.touched[skipped] == 0
      }

      seats = masks.clear_first_set_bit(seats)
      if not @older[seat].shares.is_empty() { whole = replace(edit @older[seat], Blame.new()) }
      @recent[seat].move_to(edit whole)
      pass_on(seat, whole, visit)
      whole.clear()
      spec done = seat + 1
    }

    prove every skipped in done..first + 64 {
      not has_bit(seats, skipped - first) and before.touched[skipped] == 0
    }
  }
}

// The seats before this one are blank, and the rest are as they were.
spec fn is_drained_until(end: Int, recent: [Recent], older: [Blame], before: Ledger) -> Bool {
  recent.size == older.size == before.older.size and every seat in 0..older.size {
    if seat < end {
      is_blank(recent[seat], older[seat])
    } else {
      recent[seat] == before.recent[seat] and older[seat] == before.older[seat]
    }
  }
}

// Claims can't name the calls of `visit`, so they name this function's.
inline fn pass_on(seat: Int, blame: Blame, visit: fn(Int, Blame)) { visit(seat, blame) }

inline fn Recent.move_to(edit self, edit blame: Blame) {
  claim every neighbor: MirrorIndex {
    points_of(blame.shares, neighbor)
      == points_of(old blame.shares, neighbor) + (old self).points_of(neighbor, 16)
  }

  claim every points in @points { points == 0 }

  var totals = u64(masks.bitmask_x16(k => @points[k] != 0))
  spec var from = 0
  while totals != 0 {
    invariant 0 <= from <= 16
    invariant every k in 0..64 { has_bit(totals, k) == (from <= k < 16 and @points[k] != 0) }
    invariant every neighbor: MirrorIndex {
      points_of(blame.shares, neighbor)
        == points_of(old blame.shares, neighbor) + @points_of(neighbor, from)
    }

    lane = masks.first_set_bit(totals)
    totals = masks.clear_first_set_bit(totals)
    blame.add(@neighbors[lane], @points[lane])
    spec from = lane + 1
  }

  @points = [0; 16]
}
