// The casters that were found for a batch of receivers, which are then put in order of depth.
import masks

// How far toward the sun a mirror's center is, in steps.
pub const depth_bits = 24
pub type Depth = u32 where it < 1 << depth_bits

pub const most_receivers = 256

// A receiver's pairs are a run. `sort` only orders runs of up to this many.
const short_run = 32

// A key is the receiver's number in its batch, above the caster's depth. There are `short_run`
// spare keys before the first, and both lists have room for `sort` to read past the last.
pub type Pairs {
  pub readonly size: Size = 0,
  keys: List<u32> = List.filled(short_run, 0),
  unsorted: List<u32> = [],
  pub readonly casters: List<u32> = [],
}

pub fn Pairs.new() -> Pairs { Pairs {} }

pub inline fn Pairs.receiver(self, pair: Int) -> u8 { u8(@keys[short_run + pair] >> depth_bits) }

// The receivers and casters of 16 pairs. Any that are past the last have 0 for both.
pub inline fn Pairs.row(self, at: Size) -> ([u8; 16], [u32]) {
  keys = @keys[short_run + at..][..16]
  var receivers = [u8(0); 16]
  for k in 0..16 { receivers[k] = u8(keys[k] >> depth_bits) }
  (receivers, @casters[at..][..16])
}

pub fn Pairs.clear(edit self) { @size = 0 }

// Receivers have to be added in order, with a call of `end_run` after each.
pub inline fn Pairs.push(edit self, receiver: u8, depth: Depth, caster: u32) {
  if @size >= @unsorted.size { @grow() }
  @keys[short_run + @size] = (u32(receiver) << depth_bits) | depth
  @unsorted[@size] = caster
  @size += 1
}

fn Pairs.grow(edit self) {
  room = max(2 * @unsorted.size, 256)
  @unsorted.grow_to(room, 0)
  @casters.grow_to(room + 16, 0)
  @keys.grow_to(room + 16 + 2 * short_run, 0)
}

// Ends the run that began with this pair.
pub inline fn Pairs.end_run(edit self, first: Size) {
  if @size - first > short_run { @sort_long_run(first) }
}

fn Pairs.sort_long_run(edit self, first: Size) {
  var run = List.filled_by(
    @size - first,
    at => (u64(@keys[short_run + first + at]) << 32) | u64(@unsorted[first + at]),
  )
  run.sort()
  for at, pair in run {
    @keys[short_run + first + at] = u32(pair >> 32)
    @unsorted[first + at] = u32.wrap(pair)
  }
}

// Fills `casters`, with each receiver's in order of depth. A pair moves one place for each pair of
// its run that's on the wrong side of it, and those are counted for 16 pairs at a time.
pub simd fn Pairs.sort(edit self) {
  if @size == 0 { return }

  @keys[short_run + @size..][..16 + short_run].fill(u32.max_value())
  for first in 0..@size by 16 {
    around = @keys[first..first + 16 + 2 * short_run]
    var moves = [i32(0); 16]
    for gap in 1..short_run {
      var in_run: u16 = 0
      (keys, before, after) = (
        around[short_run..][..16],
        around[short_run - gap..][..16],
        around[short_run + gap..][..16],
      )
      for k in 0..16 {
        moves[k] = moves[k] +% i32(after[k] < keys[k]) -% i32(before[k] > keys[k])
      }

      in_run =
        masks.bitmask_x16(k => min(keys[k] ^ before[k], keys[k] ^ after[k]) < 1 << depth_bits)
      if u32(in_run) & ((u32(1) << min(@size - first, 16)) - 1) == 0 { break }
    }

    for k in 0..min(@size - first, 16) { @casters[first + k + moves[k]] = @unsorted[first + k] }
  }

  @keys[short_run + @size..][..16].fill(0)
  @casters[@size..][..16].fill(0)
}
