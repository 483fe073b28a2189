// The casters that were found for a batch of receivers, which are then put in order of depth.
part proofs/pairs

import masks
import sorted/numbers

// How far toward the sun a mirror's center is, in steps.
pub const depth_bits = 24
pub type Depth = u32 where it < 1 << depth_bits

pub const most_receivers = 256

// Which of 16 entries were found for a receiver. From the top, it has the first entry's position,
// the receiver, 8 spare bits, and a bit for each entry.
pub type Hits = u64

pub spec fn receiver_in(one: Hits) -> Int { (one >> depth_bits) & 0xff }

pub spec fn has_entry(one: Hits, entry: Int) -> Bool {
  lane = entry - (one >> 32)
  0 <= lane < 16 and has_bit(one, lane)
}

pub spec fn is_hit(all: [Hits], receiver: Int, entry: Int) -> Bool {
  any one in all { receiver_in(one) == receiver and has_entry(one, entry) }
}

// They're in order of receiver, and none is empty.
pub spec fn can_list(all: [Hits]) -> Bool {
  every later, one in all {
    one & 0xffff != 0
      and every earlier in 0..later { receiver_in(all[earlier]) <= receiver_in(one) }
  }
}

pub inline fn hits(receiver: u8, first: u32, found: u32) -> Hits {
  proved require found < 1 << 16
  claim receiver_in(result) == receiver and result >> 32 == first and result & 0xffff == found
  claim every entry: Int { has_entry(result, entry) == has_bit(found, entry - first) }

  (u64(first) << 32) | (u64(receiver) << depth_bits) | u64(found)
}

// A receiver's pairs are a run. Those of up to this many are sorted with vector instructions.
const short_run = 32

pub spec data Pair { receiver: Int, depth: Int, caster: Int }

// A key is the receiver's number in its batch, above the caster's depth. There are `short_run`
// spare keys and casters before the first, and the lists have room to read past the last.
pub type Pairs {
  pub hits: List<Hits> = [],
  pub readonly size: Size = 0,
  keys: List<u32> = [],
  unsorted: List<u32> = [],
  casters: List<u32> = [],
  pub readonly items: ProofOnly<List<Pair>> = proof_only([]),
}
  claim every at in 0..min(short_run, @keys.size) { @keys[at] == 0 }

  // The items are what `receiver`, `caster` and `row` give.
  claim @items.size == @size
  claim every at, pair in @items {
    short_run + at < min(@keys.size, @casters.size)
      and pair.receiver == @keys[short_run + at] >> depth_bits
      and pair.caster == @casters[short_run + at]
  }

  // They're in order of receiver, and each receiver's nearest casters come first.
  claim every later, pair in @items {
    every earlier in 0..later { comes_by(@items[earlier], pair) }
  }

pub spec fn comes_by(a: Pair, b: Pair) -> Bool {
  a.receiver < b.receiver or (a.receiver == b.receiver and a.depth <= b.depth)
}

pub fn Pairs.new() -> Pairs { Pairs {} }

pub inline fn Pairs.receiver(self, pair: Int) -> u8 { receiver_of(@keys[short_run + pair]) }

pub inline fn Pairs.caster(self, pair: Int) -> u32 { @casters[short_run + pair] }

// The keys and casters of 16 pairs. Any that are past the last have 0 for both.
pub inline fn Pairs.row(self, at: Size) -> ([u32], [u32]) {
  (@keys[short_run + at..][..16], @casters[short_run + at..][..16])
}

pub inline fn receiver_of(key: u32) -> u8 { u8(key >> depth_bits) }

// Replaces the pairs with those of the first `count` hits. There's a spare one after them.
pub simd fn Pairs.list(edit self, count: Size, depths: [Depth], ids: [u32]) {
  require depths.size == ids.size
  proved require count <= @hits.size and can_list(@hits[..count])
  claim @hits == old @hits

  // No hit is lost, and no pair is made up.
  claim every receiver in 0..most_receivers {
    every entry in 0..ids.size {
      if is_hit(@hits[..count], receiver, entry) {
        @items.has(Pair { receiver, depth: depths[entry], caster: ids[entry] })
      }
    }
  }

  claim every pair in @items {
    any entry in 0..ids.size {
      is_hit(@hits[..count], pair.receiver, entry)
        and pair.depth == depths[entry]
        and pair.caster == ids[entry]
    }
  }

  hits = @hits[..count + 1]
  var size: Size = 0
  for done, one in hits[..count] {
    invariant size == entries_in(hits[..done])

    size += (one & 0xffff).count_ones()
  }

  (@size, @items) = (size, proof_only([]))
  if size == 0 { return }

  @unsorted.grow_to(size + 16, 0)
  @casters.grow_to(size + 128, 0)
  @keys.grow_to(size + 16 + 2 * short_run, 0)
  edit keys = @keys[..size + 16 + 2 * short_run]
  unpack(hits, depths, ids, edit keys[short_run..][..size], edit @unsorted[..size])
  keys[short_run + size..].fill(u32.max_value())
  @items = sort(size, edit keys, edit @unsorted[..size + 16], edit @casters)
  keys[short_run + size..][..16].fill(0)
  @casters[short_run + size..][..16].fill(0)
}

inline fn unpack(hits: [Hits], depths: [Depth], ids: [u32], edit keys: [u32], edit casters: [u32]) {
  require depths.size == ids.size, keys.size == casters.size, hits.size > 0
  spec listed = hits[..hits.size - 1]
  proved require can_list(listed) and keys.size == entries_in(listed)
  claim is_in_runs(keys)
  claim every one in listed {
    every entry in 0..ids.size {
      if has_entry(one, entry) {
        has_pair(keys, casters, keys.size, Pair {
          receiver: receiver_in(one),
          depth: depths[entry],
          caster: ids[entry],
        })
      }
    }
  }

  claim every at in 0..keys.size { is_from(listed, depths, ids, pair_of(keys[at], casters[at])) }

  // This has no branch on how many entries each one has, which couldn't be predicted.
  var next = 1, current = hits[0]
  for pair in 0..keys.size {
    invariant 1 <= next <= hits.size
    invariant if next < hits.size {
      current & 0xffff != 0 and is_rest_of(current, hits[next - 1])
    }

    invariant pair
        + (if next < hits.size {
          (current & 0xffff).count_ones() + entries_in(listed[next..])
        } else {
          0
        })
      == keys.size
    invariant is_in_runs(keys[..pair])
    invariant if next < hits.size {
      every at in 0..pair { keys[at] >> depth_bits <= receiver_in(hits[next - 1]) }
    }

    invariant every at in 0..pair { is_from(listed, depths, ids, pair_of(keys[at], casters[at])) }
    invariant every number in 0..min(next, listed.size) {
      every entry in 0..ids.size {
        if has_entry(hits[number], entry)
            and not (number == next - 1 and has_entry(current, entry)) {
          has_pair(keys, casters, pair, Pair {
            receiver: receiver_in(hits[number]),
            depth: depths[entry],
            caster: ids[entry],
          })
        }
      }
    }

    entry = Int(current >> 32) + current.trailing_zeros()
    keys[pair] = (u32.wrap(current) & 0xff00_0000) | depths[entry]
    casters[pair] = ids[entry]
    rest = current & (current -% 1)
    is_done = rest & 0xffff == 0
    proof taking_the_first_entry(current, hits[next - 1], depths[entry])
    prove has_entry(hits[next - 1], entry) and is_hit(listed, receiver_in(hits[next - 1]), entry)
    prove pair_of(keys[pair], casters[pair])
      == Pair { receiver: receiver_in(hits[next - 1]), depth: depths[entry], caster: ids[entry] }
    current = rest ^ ((rest ^ hits[next]) & (0 -% u64(is_done)))
    prove current == if is_done { hits[next] } else { rest }
    next += Int(is_done)
  }
}

// Fills `casters`, with each receiver's in order of depth. A pair moves one place for each pair of
// its run that's on the wrong side of it, and those are counted for 16 pairs at a time.
inline fn sort(
  size: Size,
  edit keys: [u32],
  edit unsorted: [u32],
  edit casters: [u32],
) -> ProofOnly<List<Pair>> {
  require keys.size == size + 16 + 2 * short_run,
    unsorted.size == size + 16,
    casters.size >= size + 128
  proved require is_padded(keys, size) and is_in_runs(keys)
  claim is_padded(keys, size) and result.size == size
  claim every at, pair in result {
    pair.receiver == keys[short_run + at] >> depth_bits and pair.caster == casters[short_run + at]
  }

  claim every later, pair in result {
    every earlier in 0..later { comes_by(result[earlier], pair) }
  }

  claim every pair: Pair {
    result.has(pair) == has_pair((old keys)[short_run..], old unsorted, size, pair)
  }

  sort_long_runs(size, edit keys[short_run..], edit unsorted)
  place(size, keys, unsorted, edit casters)
  proof placed_pairs_are_sorted(size, keys, unsorted, casters)
  proof_only(placed_pairs(size, keys, casters))
}

inline fn place(size: Size, keys: [u32], unsorted: [u32], edit casters: [u32]) {
  require keys.size == size + 16 + 2 * short_run,
    unsorted.size == size + 16,
    casters.size >= size + 128
  proved require is_padded(keys, size) and is_in_runs(keys) and is_nearly_sorted(keys)
  claim is_placed(size, keys, unsorted, casters)

  proof ranks_are_distinct(keys)
  var first: Size = 0
  while first < size {
    moves = moves_at(first, size, keys)

    // The spare keys after the last stay where they are. No move needs the mask, which saves a
    // guard.
    edit window = casters[first..first + 128]
    row = unsorted[first..first + 16]
    var targets = [u32(0); 16]
    for k in 0..16 { targets[k] = u32.wrap(moves[k]) +% u32(short_run + k) }

    // Each pair goes just where a stable sort would put it.
    prove every k in 0..16 {
      first + (targets[k] & 127) == rank(keys, short_run + first + k)
    }

    for k in 0..16 {
      invariant is_placed(first + k, keys, unsorted, casters)

      window[targets[k] & 127] = row[k]
    }

    first += 16
  }
}

// How far each of 16 pairs has to move.
inline fn moves_at(first: Size, size: Size, all_keys: [u32]) -> [i32; 16] {
  proved require first < size
    and is_padded(all_keys, size)
    and is_in_runs(all_keys)
    and is_nearly_sorted(all_keys)
  claim every k in 0..16 {
    -short_run < result[k] < short_run
      and short_run + first + k + result[k] == rank(all_keys, short_run + first + k)
  }

  present = (u32(1) << min(size - first, 16)) - 1
  around = all_keys[first..first + 16 + 2 * short_run]
  keys = around[short_run..][..16]
  var moves = [i32(0); 16]
  spec var reach = 0
  for gap in 1..short_run {
    invariant reach == gap - 1
    invariant every k in 0..16 { moves[k] == net_move(all_keys, short_run + first + k, reach) }

    (before, after) = (around[short_run - gap..][..16], around[short_run + gap..][..16])
    for k in 0..16 {
      moves[k] = moves[k] +% i32(after[k] < keys[k]) -% i32(before[k] > keys[k])
    }

    spec reach = gap
    in_run = masks.bitmask_x16(k => min(keys[k] ^ before[k], keys[k] ^ after[k]) < 1 << depth_bits)
    if present & in_run == 0 {
      prove every k in 0..min(size - first, 16) { not has_bit(in_run, k) }
      prove every k in 0..min(size - first, 16) {
        before[k] >> depth_bits != keys[k] >> depth_bits
          and after[k] >> depth_bits != keys[k] >> depth_bits
      }

      break
    }
  }

  prove every k in 0..16 {
    short_run + first + k + moves[k] == rank(all_keys, short_run + first + k)
  } by {
    net_move_reaches_rank(all_keys, short_run + first + k, reach)
  }

  moves
}

// Returns a bit for each of 16 keys that's in the same run as the one this far after it.
inline fn same_run(keys: [u32], gap: Size) -> u32 {
  claim result < 1 << 16
  claim every k in 0..16 {
    has_bit(result, k) == (keys[k] >> depth_bits == keys[k + gap] >> depth_bits)
  }

  (these, those) = (keys[..16], keys[gap..][..16])
  masks.bitmask_x16(k => these[k] ^ those[k] < 1 << depth_bits)
}

// Sorts the runs that are too long for `place`. The keys have no spare ones before them.
inline fn sort_long_runs(size: Size, edit keys: [u32], edit casters: [u32]) {
  require keys.size == size + 16 + short_run, casters.size >= size
  proved require is_in_runs(keys)
  claim has_same_runs(keys, old keys) and every at in size..keys.size { keys[at] == (old keys)[at] }
  claim is_sorted_until(size, keys, size)
  claim every pair: Pair {
    has_pair(keys, casters, size, pair) == has_pair(old keys, old casters, size, pair)
  }

  var at: Size = 0
  while at < size {
    invariant is_in_runs(keys) and is_sorted_until(min(at, size), keys, size)

    long = same_run(keys[at..], short_run)
    if long == 0 {
      at += 16
      continue
    }

    first = at + masks.first_set_bit(long)
    at = if first < size { sort_run(first, edit keys[..size], edit casters[..size]) } else { size }
  }
}

// Sorts the rest of the run that this pair is in, if that's long, and returns where it ends.
fn sort_run(first: Size, edit keys: [u32], edit casters: [u32]) -> Size {
  require first < keys.size, keys.size == casters.size
  proved require is_in_runs(keys) and is_sorted_until(first, keys, keys.size)
  claim first < result <= keys.size
  claim has_same_runs(keys, old keys) and is_sorted_until(result, keys, keys.size)
  claim every pair: Pair {
    has_pair(keys, casters, keys.size, pair) == has_pair(old keys, old casters, keys.size, pair)
  }

  var end = first + 1
  while end < keys.size and receiver_of(keys[end]) == receiver_of(keys[first]) {
    invariant first < end <= keys.size
      and every at in first..end { keys[at] >> depth_bits == keys[first] >> depth_bits }

    end += 1
  }

  if end - first > short_run {
    sort_together(edit keys[first..end], edit casters[first..end])
  }

  end
}

fn sort_together(edit keys: [u32], edit casters: [u32]) {
  require keys.size == casters.size
  claim every later, key in keys {
    every earlier in 0..later { keys[earlier] <= key }
  }

  claim every at in 0..keys.size {
    any from in 0..keys.size {
      keys[at] == (old keys)[from] and casters[at] == (old casters)[from]
    }
  }

  claim every from in 0..keys.size {
    any at in 0..keys.size {
      keys[at] == (old keys)[from] and casters[at] == (old casters)[from]
    }
  }

  var run = List.filled_by(keys.size, at => (u64(keys[at]) << 32) | u64(casters[at]))
  spec packed = run
  prove every at, pair in packed { pair >> 32 == keys[at] and u32.wrap(pair) == casters[at] }
  numbers.sort_u64s(edit run)
  for at, pair in run { (keys[at], casters[at]) = (u32(pair >> 32), u32.wrap(pair)) }
}
