// Why the pairs are those of the hits, and end up in order.
part of pairs

spec fn pair_of(key: u32, caster: u32) -> Pair {
  Pair { receiver: key >> depth_bits, depth: key % (1 << depth_bits), caster }
}

// It's one of the first `size` pairs.
spec fn has_pair(keys: [u32], casters: [u32], size: Int, pair: Pair) -> Bool {
  any at in 0..min(size, min(keys.size, casters.size)) { pair_of(keys[at], casters[at]) == pair }
}

spec fn is_from(all: [Hits], depths: [Depth], ids: [u32], pair: Pair) -> Bool {
  any entry in 0..min(depths.size, ids.size) {
    is_hit(all, pair.receiver, entry) and pair.depth == depths[entry] and pair.caster == ids[entry]
  }
}

spec fn entries_in(all: [Hits]) -> Int {
  claim result >= 0

  all.sum(one => (one & 0xffff).count_ones())
}

// They're the same, except that some entries may have been taken out.
spec fn is_rest_of(rest: Hits, whole: Hits) -> Bool {
  rest >> 16 == whole >> 16 and rest & whole == rest
}

proof fn taking_the_first_entry(one: Hits, whole: Hits, depth: Depth) {
  require one & 0xffff != 0, is_rest_of(one, whole)

  spec rest = one & (one -% 1)
  spec first = (one >> 32) + one.trailing_zeros()
  spec key = (u32.wrap(one) & 0xff00_0000) | depth
  claim is_rest_of(rest, whole)
  claim (rest & 0xffff).count_ones() == (one & 0xffff).count_ones() - 1
  claim has_entry(whole, first)
  claim every entry: Int {
    has_entry(rest, entry) == (has_entry(one, entry) and entry != first)
  }

  claim if rest & 0xffff == 0 {
    every entry: Int { not has_entry(rest, entry) }
  }

  claim key >> depth_bits == receiver_in(whole) and key % (1 << depth_bits) == depth

  prove rest >> 32 == one >> 32
  prove every lane in 0..16 {
    has_bit(rest, lane) == (has_bit(one, lane) and lane != one.trailing_zeros())
  }
}

// The keys are in order of receiver.
spec fn is_in_runs(keys: [u32]) -> Bool {
  every later, key in keys {
    every earlier in 0..later { keys[earlier] >> depth_bits <= key >> depth_bits }
  }
}

spec fn has_same_runs(keys: [u32], others: [u32]) -> Bool {
  keys.size == others.size
    and every at, key in keys { key >> depth_bits == others[at] >> depth_bits }
}

// The spare keys on each side are already in order.
spec fn is_padded(keys: [u32], size: Int) -> Bool {
  keys.size == size + 16 + 2 * short_run and size >= 0 and every at, key in keys {
    if at < short_run { key == 0 } else { at < short_run + size or key == u32.max_value() }
  }
}

// No two keys that are `short_run` or more apart are out of order.
spec fn is_nearly_sorted(keys: [u32]) -> Bool {
  every later, key in keys {
    every earlier in 0..later - short_run + 1 { keys[earlier] <= key }
  }
}

// That's so of each key before `end`, and no long run crosses there.
spec fn is_sorted_until(end: Int, keys: [u32], size: Int) -> Bool {
  size <= keys.size and every later in 0..size {
    every earlier in 0..min(end, later - short_run + 1) {
      keys[earlier] >> depth_bits < keys[later] >> depth_bits
        or (later < end and keys[earlier] <= keys[later])
    }
  }
}

// Where a stable sort would put this key.
spec fn rank(keys: [u32], at: Int) -> Int {
  opaque

  claim if 0 <= at < keys.size { 0 <= result < keys.size }

  if not 0 <= at < keys.size { return at }
  keys[..at].count(key => key <= keys[at]) + keys[at + 1..].count(key => key < keys[at])
}

// How far the key moves for those that are within `reach` of it, and on the wrong side.
spec fn net_move(keys: [u32], at: Int, reach: Int) -> Int {
  require 0 <= reach <= at, at + reach < keys.size
  decreases reach
  claim -reach <= result <= reach

  if reach == 0 { return 0 }
  net_move(keys, at, reach - 1)
    + Int(keys[at + reach] < keys[at])
    - Int(keys[at - reach] > keys[at])
}

// Every key that's farther from this one than `reach` is on the right side of it.
spec fn is_settled_beyond(keys: [u32], at: Int, reach: Int) -> Bool {
  0 <= at < keys.size and every other, key in keys {
    if other < at - reach { key <= keys[at] } else { other <= at + reach or keys[at] <= key }
  }
}

proof fn net_move_counts(keys: [u32], at: Int, reach: Int) {
  require 0 <= reach <= at, at + reach < keys.size
  decreases reach
  claim net_move(keys, at, reach) + reach
    == keys[at - reach..at].count(key => key <= keys[at])
      + keys[at + 1..at + reach + 1].count(key => key < keys[at])

  if reach > 0 { net_move_counts(keys, at, reach - 1) }
}

proof fn net_move_reaches_rank(keys: [u32], at: Int, reach: Int) {
  require 0 <= reach <= at, at + reach < keys.size, is_settled_beyond(keys, at, reach)
  claim at + net_move(keys, at, reach) == rank(keys, at)

  net_move_counts(keys, at, reach)
  prove keys[..at - reach].count(key => key <= keys[at]) == at - reach
}

proof fn ranks_follow_keys(keys: [u32], early: Int, late: Int) {
  require 0 <= early < late < keys.size
  claim if keys[early] <= keys[late] {
    rank(keys, early) < rank(keys, late)
  } else {
    rank(keys, early) > rank(keys, late)
  }

  (a, b) = (keys[early], keys[late])
  (left, middle, right) = (keys[..early], keys[early + 1..late], keys[late + 1..])
  unfold rank(keys, early)
  unfold rank(keys, late)
  prove rank(keys, early)
    == left.count(key => key <= a)
      + middle.count(key => key < a)
      + Int(b < a)
      + right.count(key => key < a)
  prove rank(keys, late)
    == left.count(key => key <= b)
      + Int(a <= b)
      + middle.count(key => key <= b)
      + right.count(key => key < b)
}

proof fn ranks_are_distinct(keys: [u32]) {
  claim every late in 0..keys.size {
    every early in 0..late { rank(keys, early) != rank(keys, late) }
  } by {
    ranks_follow_keys(keys, early, late)
  }
}

// A key's rank is in its own run, and a spare key's is where it already is.
proof fn rank_stays_in_run(size: Int, keys: [u32], at: Int) {
  require is_padded(keys, size), is_in_runs(keys), 0 <= at < keys.size
  claim keys[rank(keys, at)] >> depth_bits == keys[at] >> depth_bits
  claim (short_run <= at < short_run + size) == (short_run <= rank(keys, at) < short_run + size)

  to = rank(keys, at)
  if keys[to] >> depth_bits > keys[at] >> depth_bits { rank_is_before(keys, at, to) }
  if keys[to] >> depth_bits < keys[at] >> depth_bits { rank_is_after(keys, at, to) }
  if at >= short_run { rank_is_after(keys, at, short_run - 1) }

  if at < short_run + size {
    rank_is_before(keys, at, short_run + size)
  } else {
    rank_is_after(keys, at, short_run + size - 1)
  }
}

proof fn rank_is_before(keys: [u32], at: Int, limit: Int) {
  require 0 <= at < limit <= keys.size, every other in limit..keys.size { keys[at] <= keys[other] }
  claim rank(keys, at) < limit

  prove keys[limit..].count(key => key < keys[at]) == 0
}

proof fn rank_is_after(keys: [u32], at: Int, limit: Int) {
  require 0 <= limit < at < keys.size, every other in 0..limit + 1 { keys[other] <= keys[at] }
  claim rank(keys, at) > limit

  prove keys[..limit + 1].count(key => key <= keys[at]) == limit + 1
}

// Which key a stable sort would put here.
spec fn source(keys: [u32], to: Int) -> Int {
  opaque

  require 0 <= to < keys.size
  claim 0 <= result < keys.size and rank(keys, result) == to by {
    ranks_are_distinct(keys)
    pigeonhole_in_range(range_list(0, keys.size), at => rank(keys, at), 0, keys.size)
  }

  range_list(0, keys.size).find_where(at => rank(keys, at) == to) else 0
}

// Each of the first `count` casters is at its key's rank.
spec fn is_placed(count: Int, keys: [u32], unsorted: [u32], casters: [u32]) -> Bool {
  count <= unsorted.size
    and short_run + count <= keys.size
    and keys.size <= casters.size
    and every at in 0..count { casters[rank(keys, short_run + at)] == unsorted[at] }
}

spec fn placed_pairs(size: Int, keys: [u32], casters: [u32]) -> List<Pair> {
  opaque

  require 0 <= size, short_run + size <= min(keys.size, casters.size)
  claim result.size == size
  claim every at, pair in result {
    pair == pair_of(keys[source(keys, short_run + at)], casters[short_run + at])
  }

  range_list(0, size)
    .map(at => pair_of(keys[source(keys, short_run + at)], casters[short_run + at]))
}

proof fn placed_pairs_are_sorted(size: Int, keys: [u32], unsorted: [u32], casters: [u32]) {
  require is_padded(keys, size), is_in_runs(keys), is_placed(size, keys, unsorted, casters)

  spec placed = placed_pairs(size, keys, casters)
  claim every at, pair in placed { pair.receiver == keys[short_run + at] >> depth_bits } by {
    rank_stays_in_run(size, keys, source(keys, short_run + at))
  }

  claim every later in 0..size {
    every earlier in 0..later { comes_by(placed[earlier], placed[later]) }
  } by {
    (a, b) = (source(keys, short_run + earlier), source(keys, short_run + later))
    ranks_follow_keys(keys, min(a, b), max(a, b))
  }

  claim every at, pair in placed { has_pair(keys[short_run..], unsorted, size, pair) } by {
    from = source(keys, short_run + at) - short_run
    rank_stays_in_run(size, keys, short_run + from)
  }

  claim every at in 0..size { placed.has(pair_of(keys[short_run + at], unsorted[at])) } by {
    rank_stays_in_run(size, keys, short_run + at)
    ranks_are_distinct(keys)
  }
}
