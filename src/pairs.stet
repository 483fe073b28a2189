// The casters that were found for a batch of receivers, which are then put in order of depth.
import masks
import sorted/numbers

// How far toward the sun a mirror's center is, in steps.
pub const depth_bits = 24
pub type Depth = u32 where it < 1 << depth_bits

pub const most_receivers = 256

// Which of 16 entries were found for a receiver. From the top, it has the first entry's position,
// the receiver, 8 spare bits, and a bit for each entry.
pub type Hits = u64

pub inline fn hits(receiver: u8, first: u32, found: u32) -> Hits {
  (u64(first) << 32) | (u64(receiver) << depth_bits) | u64(found)
}

// A receiver's pairs are a run. Those of up to this many are sorted with vector instructions.
const short_run = 32

// A key is the receiver's number in its batch, above the caster's depth. There are `short_run`
// spare keys and casters before the first, and the lists have room to read past the last.
pub type Pairs {
  pub hits: List<Hits> = [],
  pub readonly size: Size = 0,
  keys: List<u32> = [],
  unsorted: List<u32> = [],
  casters: List<u32> = [],
}

pub fn Pairs.new() -> Pairs { Pairs {} }

pub inline fn Pairs.receiver(self, pair: Int) -> u8 { receiver_of(@keys[short_run + pair]) }

pub inline fn Pairs.caster(self, pair: Int) -> u32 { @casters[short_run + pair] }

// The keys and casters of 16 pairs. Any that are past the last have 0 for both.
pub inline fn Pairs.row(self, at: Size) -> ([u32], [u32]) {
  (@keys[short_run + at..][..16], @casters[short_run + at..][..16])
}

pub inline fn receiver_of(key: u32) -> u8 { u8(key >> depth_bits) }

// Replaces the pairs with those of the first `count` hits, which are in order of receiver. None of
// them is empty, and there's a spare one after them.
pub simd fn Pairs.list(edit self, count: Size, depths: [Depth], ids: [u32]) {
  require depths.size == ids.size

  hits = @hits[..count + 1]
  var size: Size = 0
  for one in hits[..count] { size += (one & 0xffff).count_ones() }
  @size = size
  if size == 0 { return }

  @unsorted.grow_to(size + 16, 0)
  @casters.grow_to(size + 128, 0)
  @keys.grow_to(size + 16 + 2 * short_run, 0)
  edit keys = @keys[short_run..][..size]
  edit unsorted = @unsorted[..size]

  // This has no branch on how many entries each one has, which couldn't be predicted.
  var next = 1, current = hits[0]
  for pair in 0..size {
    entry = Int(current >> 32) + current.trailing_zeros()
    keys[pair] = (u32.wrap(current) & 0xff00_0000) | depths[entry]
    unsorted[pair] = ids[entry]
    rest = current & (current -% 1)
    is_done = rest & 0xffff == 0
    current = rest ^ ((rest ^ hits[next]) & (0 -% u64(is_done)))
    next += Int(is_done)
  }

  @sort()
}

// Fills `casters`, with each receiver's in order of depth. A pair moves one place for each pair of
// its run that's on the wrong side of it, and those are counted for 16 pairs at a time.
inline fn Pairs.sort(edit self) {
  @keys[short_run + @size..][..16 + short_run].fill(u32.max_value())
  var sorted_until: Size = 0
  for first in 0..@size by 16 {
    present = (u32(1) << min(@size - first, 16)) - 1
    if present & same_run(@keys[first + short_run..], short_run) != 0 {
      sorted_until = @sort_long_runs(max(first, sorted_until), first + 16)
    }

    around = @keys[first..first + 16 + 2 * short_run]
    keys = around[short_run..][..16]
    var moves = [i32(0); 16]
    for gap in 1..short_run {
      (before, after) = (around[short_run - gap..][..16], around[short_run + gap..][..16])
      for k in 0..16 {
        moves[k] = moves[k] +% i32(after[k] < keys[k]) -% i32(before[k] > keys[k])
      }

      in_run =
        masks.bitmask_x16(k => min(keys[k] ^ before[k], keys[k] ^ after[k]) < 1 << depth_bits)
      if present & in_run == 0 { break }
    }

    // The spare keys after the last stay where they are. No move needs the mask, which saves a
    // guard.
    edit window = @casters[first..first + 128]
    unsorted = @unsorted[first..first + 16]
    var targets = [u32(0); 16]
    for k in 0..16 { targets[k] = u32.wrap(moves[k]) +% u32(short_run + k) }
    for k in 0..16 { window[targets[k] & 127] = unsorted[k] }
  }

  @keys[short_run + @size..][..16].fill(0)
  @casters[short_run + @size..][..16].fill(0)
}

// Returns a bit for each of 16 keys that's in the same run as the one this far after it.
inline fn same_run(keys: [u32], gap: Size) -> u32 {
  (these, those) = (keys[..16], keys[gap..][..16])
  masks.bitmask_x16(k => these[k] ^ those[k] < 1 << depth_bits)
}

// Sorts each long run that starts in this range, and returns where the last of them ends.
fn Pairs.sort_long_runs(edit self, from: Size, until: Size) -> Size {
  var first = from
  while first < min(until, @size) {
    var end = first + 1
    while end < @size and @receiver(end) == @receiver(first) { end += 1 }
    if end - first > short_run {
      edit keys = @keys[short_run + first..short_run + end]
      edit casters = @unsorted[first..end]
      var run = List.filled_by(keys.size, at => (u64(keys[at]) << 32) | u64(casters[at]))
      numbers.sort_u64s(edit run)
      for at, pair in run { (keys[at], casters[at]) = (u32(pair >> 32), u32.wrap(pair)) }
    }

    first = end
  }

  first
}
