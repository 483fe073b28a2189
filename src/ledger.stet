// Adds up the blame of a tile's mirrors.
//
// Suns that are close together blame the same few neighbors. So each mirror has 16 running totals,
// which one vector instruction searches, and its whole list is only needed when one has to make
// way.
import masks
import ./blame { Blame, MirrorIndex, points_of, total_points }
import ./samples { Samples }
import ./tracking { Weight }

// A total of 0 is free, whichever neighbor it last had.
type Recent { neighbors: [MirrorIndex; 16] = [0; 16], points: [u32; 16] = [0; 16] }

spec fn Recent.points_of(self, neighbor: MirrorIndex, lanes: Int) -> Int {
  range_list(0, min(lanes, 16))
    .sum(k => if @neighbors[k] == neighbor { Int(@points[k]) } else { 0 })
}

pub type Ledger {
  recent: List<Recent>,
  older: List<Blame>,

  // Which running total is the next to make way.
  turns: List<u8>,

  // It's 1 for each mirror that may have blame, and has a multiple of 64 items.
  touched: List<u8>,
}
  claim @recent.size == @older.size and @older.size <= @touched.size and @touched.size % 64 == 0
  claim every mirror in 0..@older.size {
    if @touched[mirror] == 0 { is_blank(@recent[mirror], @older[mirror]) }
  }

spec fn is_blank(recent: Recent, older: Blame) -> Bool {
  older.shares.is_empty() and every points in recent.points { points == 0 }
}

// How many of a mirror's points the ledger blames on this neighbor.
pub spec fn Ledger.points(self, mirror: Int, neighbor: MirrorIndex) -> Int {
  if not 0 <= mirror < @older.size { return 0 }
  points_of(@older[mirror].shares, neighbor) + @recent[mirror].points_of(neighbor, 16)
}

// The same, for all of its neighbors together.
pub spec fn Ledger.total(self, mirror: Int) -> Int {
  if not 0 <= mirror < @older.size { return 0 }
  total_points(@older[mirror].shares) + @recent[mirror].points.sum()
}

pub spec fn Ledger.is_empty(self) -> Bool {
  every mirror: Int {
    every neighbor: MirrorIndex { @points(mirror, neighbor) == 0 }
  }
}

pub fn Ledger.new(mirrors: Size) -> Ledger {
  claim result.is_empty()

  Ledger {
    recent: List.filled(mirrors, Recent {}),
    older: List.filled_by(mirrors, _ => Blame.new()),
    turns: List.filled(mirrors, 0),
    touched: List.filled(mirrors.round_up(64), 0),
  }
}

// A running total only grows while it's under 2^31, so it has room for this much more.
type Addition = u32 where it <= 1 << 31

pub inline fn Ledger.add(edit self, mirror: Int, neighbor: MirrorIndex, points: Addition) {
  claim every one: Int {
    every other: MirrorIndex {
      @points(one, other)
        == (old self).points(one, other)
          + if one == mirror and other == neighbor { points } else { 0 }
    }
  }

  claim every one: Int {
    @total(one) == (old self).total(one) + if one == mirror { points } else { 0 }
  }

  edit recent = @recent[mirror]
  @touched[mirror] = 1
  matches = masks.bitmask_x16(k => recent.neighbors[k] == neighbor)
  if matches != 0 {
    edit total = recent.points[matches.trailing_zeros()]
    if total < 1 << 31 {
      total += points
      return
    }
  }

  turn = @turns[mirror] % 16
  @turns[mirror] = turn + 1
  if recent.points[turn] > 0 {
    @older[mirror].add(recent.neighbors[turn], recent.points[turn])
  }

  (recent.neighbors[turn], recent.points[turn]) = (neighbor, points)
}

// Adds the weight to a mirror's blame for each shaded point, and leaves every point in the sun.
pub inline fn Ledger.add_samples(edit self, mirror: Int, edit samples: Samples, weight: Weight) {
  claim every one: Int {
    every neighbor: MirrorIndex {
      @points(one, neighbor)
        == (old self).points(one, neighbor)
          + if one == mirror { weight * (old samples).shaded_by(neighbor) } else { 0 }
    }
  }

  claim every one: Int {
    @total(one)
      == (old self).total(one) + if one == mirror { weight * (old samples).shaded() } else { 0 }
  }

  claim every per_side: Int {
    samples.are_fresh(per_side) == (old samples).has_side(per_side)
  }

  @touched[mirror] = 1
  samples.move_to(edit @older[mirror], weight)
}

// Passes on the blame of each mirror that may have any, in order, and starts again from nothing.
pub inline fn Ledger.drain(edit self, visit: fn(Int, Blame)) {
  // Each mirror that has blame is passed on once, with just what the ledger held for it.
  claim before pass_on(mirror, blame, _) {
    every neighbor: MirrorIndex {
      points_of(blame.shares, neighbor) == (old self).points(mirror, neighbor)
    }
  }

  claim before pass_on(mirror, _, _) {
    every pass_on(earlier, _, _) returned _ { earlier < mirror }
  }

  claim every mirror: Int {
    every neighbor: MirrorIndex {
      (old self).points(mirror, neighbor) == 0 or pass_on(mirror) returned _
    }
  }

  claim @is_empty()

  spec before = self
  spec var done = 0
  var whole = Blame.new()
  for first in 0..@touched.size by 64 {
    // The earlier mirrors have been passed on if they were touched, and no later one has.
    invariant done <= first and whole.shares.is_empty()
    invariant is_drained_until(first, @recent, @older, before)
    invariant every mirror in first..@touched.size { @touched[mirror] == before.touched[mirror] }
    invariant every pass_on(mirror, _, _) returned _ { mirror < done }
    invariant every mirror in 0..first { before.touched[mirror] == 0 or pass_on(mirror) returned _ }

    edit touched = @touched[first..first + 64]
    var mirrors = masks.bitmask_x64(k => touched[k] != 0)
    touched.fill(0)
    spec done = first
    while mirrors != 0 {
      invariant first <= done <= first + 64 and whole.shares.is_empty()
      invariant every k in 0..64 {
        has_bit(mirrors, k) == (first + k >= done and before.touched[first + k] != 0)
      }

      invariant is_drained_until(done, @recent, @older, before)
      invariant every pass_on(mirror, _, _) returned _ { mirror < done }
      invariant every mirror in 0..done {
        before.touched[mirror] == 0 or pass_on(mirror) returned _
      }

      mirror = first + masks.first_set_bit(mirrors)
      prove every skipped in done..mirror {
        not has_bit(mirrors, skipped - first) and before.touched[skipped] == 0
      }

      mirrors = masks.clear_first_set_bit(mirrors)
      if not @older[mirror].shares.is_empty() { whole = replace(edit @older[mirror], Blame.new()) }
      @recent[mirror].move_to(edit whole)
      pass_on(mirror, whole, visit)
      whole.clear()
      spec done = mirror + 1
    }

    prove every skipped in done..first + 64 {
      not has_bit(mirrors, skipped - first) and before.touched[skipped] == 0
    }
  }
}

// The mirrors before this one are blank, and the rest are as they were.
spec fn is_drained_until(end: Int, recent: [Recent], older: [Blame], before: Ledger) -> Bool {
  recent.size == older.size == before.older.size and every mirror in 0..older.size {
    if mirror < end {
      is_blank(recent[mirror], older[mirror])
    } else {
      recent[mirror] == before.recent[mirror] and older[mirror] == before.older[mirror]
    }
  }
}

// Claims can't name the calls of `visit`, so they name this function's.
inline fn pass_on(mirror: Int, blame: Blame, visit: fn(Int, Blame)) { visit(mirror, blame) }

inline fn Recent.move_to(edit self, edit blame: Blame) {
  claim every neighbor: MirrorIndex {
    points_of(blame.shares, neighbor)
      == points_of(old blame.shares, neighbor) + (old self).points_of(neighbor, 16)
  }

  claim every points in @points { points == 0 }

  var totals = u64(masks.bitmask_x16(k => @points[k] != 0))
  spec var from = 0
  while totals != 0 {
    invariant 0 <= from <= 16
    invariant every k in 0..64 { has_bit(totals, k) == (from <= k < 16 and @points[k] != 0) }
    invariant every neighbor: MirrorIndex {
      points_of(blame.shares, neighbor)
        == points_of(old blame.shares, neighbor) + @points_of(neighbor, from)
    }

    lane = masks.first_set_bit(totals)
    totals = masks.clear_first_set_bit(totals)
    blame.add(@neighbors[lane], @points[lane])
    spec from = lane + 1
  }

  @points = [0; 16]
}
