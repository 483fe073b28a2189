// Tracks which sample points of a batch of mirrors are still in the sun, as shadows are added from
// the nearest to the farthest.
//
// The shadows come in the order of their casters' centers, and a point belongs to the first that
// covers it. If that's an unusual mirror's, the order can't be trusted, and the point is set aside
// for the exact test.
part proofs/light

import masks
import cpu/simd512
import ./blame { MirrorIndex }
import ./cover { Covers, Edges, Lattice }
import ./lanewise { lanes }
import ./ledger { Ledger }
import ./pairs { Pair, Pairs, most_receivers, receiver_of }
import ./point_sets { Packing, PerRow, ones_are_counted, words_for }
import ./samples { position }
import ./scene { Patch, Scene }
import ./shade_map { ShadeMap }
import ./shadow { Shadow }
import ./silhouette { Silhouette }
import ./tracking { Weight }

pub type Light {
  pub readonly lattice: Lattice,
  words: Int where it == 1 or it == 4 or it == 16,
  every_point: List<u64>,

  // Each has a set of points for every receiver.
  lit: List<u64>,
  doubtful: List<u64>,

  // The receivers that have doubtful points.
  doubted: [u64; most_receivers / 64] = [0; most_receivers / 64],

  // For each of the latest pairs, its caster and how many points it's to blame for.
  blamed: List<MirrorIndex> = [],
  counts: List<u32> = [],

  // Every shadow that was added since the last reset, in order.
  pub readonly shades: ProofOnly<List<Shade>> = proof_only([]),
}
  claim @words == words_for(@lattice.per_side) and @every_point.size == @words
  claim @lit.size == @words * most_receivers and @doubtful.size == @lit.size
  claim every bit in 0..64 * @words {
    has_point(@every_point, bit) == is_sample(bit, @lattice.per_side, @words)
  }

  // Only sample points are lit or doubtful, and none is both.
  claim every at, points in @lit {
    points & @doubtful[at] == 0 and (points | @doubtful[at]) & ~@every_point[at % @words] == 0
  }

  claim every at, points in @doubtful { points == 0 or has_point(@doubted, at / @words) }

  // A point is lit until a shadow covers it, and then belongs to that shadow and no other.
  claim every receiver in 0..most_receivers {
    every bit in 0..64 * @words {
      (@fate(receiver, bit) is :lit)
        == (is_sample(bit, @lattice.per_side, @words) and is_clear(@shades, receiver, bit))
    }
  }
  claim every at, shade in @shades {
    0 <= shade.pair.receiver < most_receivers
      and shade.taken.size == @words
      and every bit in 0..64 * @words {
        has_point(shade.taken, bit)
          == (is_sample(bit, @lattice.per_side, @words)
            and has_point(shade.covered, bit)
            and is_clear(@shades[..at], shade.pair.receiver, bit))
      }
  }

  // The shadows' counts add up to the points that are neither lit nor doubtful.
  claim every receiver in 0..most_receivers {
    @points(receiver, :counted) == counted_for(@shades, receiver)
  }

  // A point's fate is final, once it isn't lit. So the exact test never gets one that was counted.
  claim every method except [reset] { @follows(old self) }

// A pair's shadow covered some points, and took those that were lit. An unusual one sets them
// aside, and any other counts them.
pub spec data Shade { pair: Pair, covered: List<u64>, taken: List<u64>, is_unusual: Bool }

pub spec fn Shade.count(self) -> Int {
  opaque

  claim result >= 0

  if @is_unusual {
    0
  } else {
    range_list(0, 64 * @taken.size).count(bit => has_point(@taken, bit))
  }
}

// It stands for a call of `doubt`, and has no caster.
pub spec fn Shade.is_doubt(self) -> Bool { @is_unusual and @pair.depth == -1 }

pub spec fn counted_for(shades: [Shade], receiver: Int) -> Int {
  shades.sum(shade => if shade.pair.receiver == receiver { shade.count() } else { 0 })
}

// None of these shadows covers the receiver's point.
spec fn is_clear(shades: [Shade], receiver: Int, bit: Int) -> Bool {
  every shade in shades {
    shade.pair.receiver != receiver or not has_point(shade.covered, bit)
  }
}

// A point that's neither lit nor doubtful has been counted by the quick test.
pub spec type Fate = lit | doubtful | counted

// A point is given by its bit in a set.
pub spec fn Light.fate(self, receiver: Int, bit: Int) -> Fate {
  if not 0 <= bit < 64 * @words { return :counted }
  at = receiver * @words + bit / 64
  if has_bit(@lit.get(at) else 0, bit % 64) { return :lit }
  if has_bit(@doubtful.get(at) else 0, bit % 64) { :doubtful } else { :counted }
}

// How many of a receiver's sample points have this fate.
pub spec fn Light.points(self, receiver: Int, fate: Fate) -> Int {
  range_list(0, 64 * @words)
    .count(bit => is_sample(bit, @lattice.per_side, @words) and @fate(receiver, bit) == fate)
}

pub spec fn Light.follows(self, earlier: Light) -> Bool {
  identical(@lattice, earlier.lattice)
    and @words == earlier.words
    and every receiver in 0..most_receivers {
      every bit in 0..64 * @words {
        earlier.fate(receiver, bit) is :lit or @fate(receiver, bit) == earlier.fate(receiver, bit)
      }
    }
}

pub fn Light.new(lattice: Lattice) -> Light {
  claim identical(result.lattice, lattice)

  words = words_for(lattice.per_side)
  packing = Packing.in_words(words)
  var every_point = List.filled(words, u64(0))
  for row in 0..lattice.per_side {
    invariant every bit in 0..64 * words {
      has_point(every_point, bit)
        == (bit < row * packing.row_bits and is_sample(bit, lattice.per_side, words))
    }

    bit = packing.bit_of(0, row)
    proof adding_a_row(every_point[bit / 64], bit % 64, lattice.per_side)
    every_point[bit / 64] |= ((u64(1) << lattice.per_side) - 1) << (bit % 64)
  }

  lit = List.filled_by(words * most_receivers, at => every_point[at % words])
  Light { lattice, words, every_point, lit, doubtful: List.filled(lit.size, u64(0)) }
}

// Puts every point in the sun.
pub fn Light.reset(edit self) {
  claim identical(@lattice, old @lattice)
  claim @shades.is_empty()

  @lit[..@words].copy_from(@every_point)
  var filled = @words
  while filled < @lit.size {
    invariant filled > 0 and filled % @words == 0 and @lit.size == @words * most_receivers
    invariant every at in 0..min(filled, @lit.size) { @lit[at] == @every_point[at % @words] }

    @lit.copy_items(0, filled, filled)
    filled *= 2
  }

  if @doubted.any(bits => bits != 0) { @doubtful.fill(0) }
  prove every points in @doubtful { points == 0 }
  @doubted.fill(0)
  @shades = proof_only([])
  prove every receiver in 0..most_receivers {
    every bit in 0..64 * @words {
      (@fate(receiver, bit) is :lit) == is_sample(bit, @lattice.per_side, @words)
    }
  }

  prove every receiver in 0..most_receivers { @points(receiver, :counted) == 0 }
}

const every_bit = [u64.max_value(); 16]

// Sets aside all of a receiver's lit points, as an unusual shadow in front of all others would.
pub fn Light.doubt(edit self, receiver: u8) {
  spec pair = Pair { receiver, depth: -1, caster: -1 }
  claim @shades == old @shades + [(old self).shade_of(pair, every_bit[..@words], true)]

  @set_aside(receiver, every_bit[..@words], proof_only(pair))
}

// Makes those of these points that are lit doubtful.
inline fn Light.set_aside(edit self, receiver: u8, set: [u64], pair: ProofOnly<Pair>) {
  require set.size == @words
  proved require pair.receiver == receiver
  claim @shades == old @shades + [(old self).shade_of(pair, set, true)]
  claim @blamed == old @blamed and @counts == old @counts

  spec (before, first) = (self, receiver * @words)
  var all_moved: u64 = 0
  for word, points in set {
    invariant @lit.size == before.lit.size and @doubtful.size == @lit.size
    invariant every at in 0..@lit.size {
      moved = if first <= at < first + word { before.lit[at] & set[at - first] } else { 0 }
      @lit[at] == before.lit[at] ^ moved
        and @doubtful[at] == before.doubtful[at] | moved
        and (all_moved != 0 or moved == 0)
    }

    moved = @lit[receiver * set.size + word] & points
    @lit[receiver * set.size + word] ^= moved
    @doubtful[receiver * set.size + word] |= moved
    all_moved |= moved
  }

  @doubted[receiver / 64] |= u64(all_moved != 0) << (receiver % 64)
  @shades = proof_only(@shades + [before.shade_of(pair, set, true)])
  prove @settles(before, receiver, set, :doubtful)
}

// Adds those of the first `count` receivers that have doubtful points to an empty list, in order.
pub fn Light.list_doubted(self, count: Size, edit receivers: List<u8>) {
  proved require receivers.is_empty()
  claim every receiver in receivers { receiver < count }
  claim every receiver in 0..min(count, most_receivers) {
    every bit: Int {
      if @fate(receiver, bit) is :doubtful { receivers.has(u8(receiver)) }
    }
  }

  if @doubted.all(bits => bits == 0) { return }
  for receiver in 0..count {
    invariant every done in 0..min(receiver, most_receivers) {
      if has_point(@doubted, done) { receivers.has(u8(done)) }
    }

    if (@doubted[receiver / 64] >> (receiver % 64)) & 1 == 1 { receivers.push(u8(receiver)) }
  }
}

inline fn each_bit(words: [u64], visit: fn(Int)) {
  for word, all in words {
    var bits = all
    while bits != 0 {
      visit(64 * word + masks.first_set_bit(bits))
      bits = masks.clear_first_set_bit(bits)
    }
  }
}

pub spec fn Light.doubts(self, receiver: Int, column: Int, row: Int) -> Bool {
  @fate(receiver, row * Packing.in_words(@words).row_bits + column) is :doubtful
}

// The points that were counted and those that are doubtful are different ones.
pub proof fn Light.leaves_room(self, receiver: Int) {
  require 0 <= receiver < most_receivers

  spec side = @lattice.per_side
  claim counted_for(@shades, receiver)
      + range_list(0, side * side).count(point => @doubts(receiver, point % side, point / side))
    <= side * side

  bits_are_points(side, @words, bit => @fate(receiver, bit) is :counted)
}

pub inline fn Light.is_doubtful(self, receiver: u8, column: Int, row: Int) -> Bool {
  claim if 0 <= column < @lattice.per_side and 0 <= row < @lattice.per_side {
    result == @doubts(receiver, column, row)
  }

  bit = Packing.in_words(@words).bit_of(column, row)
  (@doubtful[receiver * @words + bit / 64] >> (bit % 64)) & 1 == 1
}

pub spec fn Light.has_counted(self, receiver: Int, bit: Int) -> Bool {
  0 <= bit < 64 * @words
    and is_sample(bit, @lattice.per_side, @words)
    and @fate(receiver, bit) is :counted
}

// Adds the points of a receiver that the quick test has counted to the map, at this seat.
pub inline fn Light.add_to_map(self, receiver: Size, seat: Int, edit map: ShadeMap) {
  claim every one: Int {
    every bit: Int {
      map.has(one, bit)
        == ((old map).has(one, bit) or (one == seat and @has_counted(receiver, bit)))
    }
  }

  for word, points in @every_point {
    invariant every one: Int {
      every bit: Int {
        map.has(one, bit)
          == ((old map).has(one, bit)
            or (one == seat and bit < 64 * word and @has_counted(receiver, bit)))
      }
    }

    at = receiver * @words + word
    map.add(seat, word, points & ~(@lit[at] | @doubtful[at]))
  }
}

// The smallest patch that holds the receiver's lit points, or none if it has none.
pub fn Light.lit_patch(self, receiver: u8) -> Patch? {
  bits = Packing.in_words(@words).row_bits
  var columns: u64 = 0, first_bit = 64 * @words, end_bit = 0
  for word, points in @lit.chunk(receiver, @words) {
    columns |= points
    if points != 0 {
      first_bit = min(first_bit, 64 * word + points.trailing_zeros())
      end_bit = 64 * word + points.bit_width()
    }
  }

  if columns == 0 { return none }
  columns |= columns >> 32
  if bits <= 16 { columns |= columns >> 16 }
  if bits <= 8 { columns |= columns >> 8 }
  columns &= (u64(1) << bits) - 1

  // A row's bits are a power of two, so this finds a bit's row without dividing.
  shift = bits.bit_width() - 1
  per_step = 1.0 / F32(@lattice.per_side)
  (left, right) = (columns.trailing_zeros(), columns.bit_width() - 1)
  (bottom, top) = (first_bit >> shift, (end_bit - 1) >> shift)
  Patch {
    s: F32(left + right + 1) * per_step - 1.0,
    t: F32(bottom + top + 1) * per_step - 1.0,
    half_s: F32(right - left) * per_step,
    half_t: F32(top - bottom) * per_step,
  }
}

// After the earlier shadows come those of the first few pairs, in order, and their counts are kept.
pub spec fn Light.has_added(self, earlier: [Shade], pairs: Pairs, size: Int) -> Bool {
  0 <= size <= min(pairs.size, @counts.size)
    and @shades.size == earlier.size + size
    and @shades[..earlier.size] == earlier
    and every at in 0..size {
      shade = @shades[earlier.size + at]
      shade.pair == pairs.items[at] and @counts[at] == shade.count()
    }
}

// Each of the first few pairs is blamed on its own caster.
pub spec fn Light.blames(self, pairs: Pairs, silhouettes: [Silhouette], size: Int) -> Bool {
  size <= min(pairs.size, @blamed.size) and every at in 0..size {
    caster = pairs.items[at].caster
    caster < silhouettes.size and @blamed[at] == silhouettes[caster].index()
  }
}

spec fn is_as_drawn<words>(shade: Shade, found: Covers<words>, lane: Int) -> Bool {
  0 <= lane < lanes
    and shade.is_unusual == has_bit(found.unusual, lane)
    and shade.covered.size == words
    and every word, points in shade.covered {
      drawn = found.points[word][lane]
      if has_bit(found.unsure, lane) and not shade.is_unusual {
        points & ~drawn == 0
      } else {
        points == drawn
      }
    }
}

// Adds each pair's shadow, and counts the points that it's sure to be the nearest for. The batch's
// receivers have the ids from `first` on, and `exact_shadow` takes a caster's id and a receiver's.
pub inline fn Light.add_shadows(
  edit self,
  silhouettes: [Silhouette],
  first: Size,
  pairs: Pairs,
  exact_shadow: fn(Int, Int) -> Shadow?,
) {
  claim @has_added(old @shades, pairs, pairs.size)
  claim @blames(pairs, silhouettes, pairs.size)

  @blamed.grow_to(pairs.size.round_up(64), 0)
  @counts.grow_to(pairs.size.round_up(64), 0)
  match @words {
    1 => @add_shadows_of<1>(silhouettes, first, pairs, exact_shadow)
    4 => @add_shadows_of<4>(silhouettes, first, pairs, exact_shadow)
    else => @add_shadows_of<16>(silhouettes, first, pairs, exact_shadow)
  }
}

// Each of these shadows' counts, times the weight, has gone to its receiver and its caster, and
// nothing else has.
pub spec fn are_entered(
  shades: [Shade],
  seen: Scene,
  first: Int,
  weight: Int,
  before: Ledger,
  after: Ledger,
) -> Bool {
  every seat: Int {
    after.total(seat)
        == before.total(seat) + weight * shades.sum(shade => shade.count_on(seat, seen, first))
      and every neighbor: MirrorIndex {
        after.points(seat, neighbor)
          == before.points(seat, neighbor)
            + weight * shades.sum(shade => if seen.neighbor(shade.pair.caster) == neighbor {
              shade.count_on(seat, seen, first)
            } else {
              0
            })
      }
  }
}

pub spec fn Shade.count_on(self, seat: Int, seen: Scene, first: Int) -> Int {
  if seen.seat(first + @pair.receiver) == seat { @count() } else { 0 }
}

// Adds the counts of the pairs that `add_shadows` was just given to the ledger.
pub simd fn Light.enter(
  self,
  pairs: Pairs,
  seen: Scene,
  first: Size,
  weight: Weight,
  edit ledger: Ledger,
) {
  proved require pairs.size <= @shades.size
  spec start = @shades.size - pairs.size
  proved require @has_added(@shades[..start], pairs, pairs.size)
    and @blames(pairs, seen.silhouettes, pairs.size)
  claim are_entered(@shades[start..], seen, first, weight, old ledger, ledger)

  spec latest = @shades[start..]
  spec var done = 0
  var at: Size = 0
  while at < pairs.size {
    // The ledger has the counts of the pairs so far.
    invariant done == min(at, pairs.size)
      and are_entered(latest[..done], seen, first, weight, old ledger, ledger)

    (counts, blamed) = (@counts[at..at + 64], @blamed[at..at + 64])
    spec end = min(at + 64, pairs.size)
    present = u64.max_value() >> (64 - min(pairs.size - at, 64))
    var left = masks.bitmask_x64(k => counts[k] != 0) & present
    while left != 0 {
      invariant at <= done <= end
        and are_entered(latest[..done], seen, first, weight, old ledger, ledger)
      invariant every k in 0..64 {
        has_bit(left, k) == (done <= at + k < end and counts[k] != 0)
      }

      k = masks.first_set_bit(left)
      proof blank_shades_add_nothing(latest, done, at + k, seen, first, weight, old ledger, ledger)
      left = masks.clear_first_set_bit(left)
      ledger.add(seen.seat_of(first + pairs.receiver(at + k)), blamed[k], u32(weight * counts[k]))
      spec done = at + k + 1
    }

    proof blank_shades_add_nothing(latest, done, end, seen, first, weight, old ledger, ledger)
    spec done = end
    at += 64
  }
}

simd fn Light.add_shadows_of<words>(
  edit self,
  silhouettes: [Silhouette],
  first: Size,
  pairs: Pairs,
  exact_shadow: fn(Int, Int) -> Shadow?,
) {
  proved require @words == words
  claim @has_added(old @shades, pairs, pairs.size)
  claim @blames(pairs, silhouettes, pairs.size)

  // Left to itself, the compiler makes no AVX-512 version for 4 words, and a run takes a tenth
  // longer.
  simd512.enable()
  if pairs.size == 0 { return }

  // Finding edges is one long chain of steps, so it's done a row early, to overlap with the
  // drawing.
  lattice = @lattice
  var next = edges_at(0, silhouettes, first, pairs, lattice)
  for at in 0..pairs.size by lanes {
    invariant @follows(old self) and @has_added(old @shades, pairs, min(at, pairs.size))
    invariant @blames(pairs, silhouettes, min(at, pairs.size))

    invariant every k in 0..min(pairs.size - at, lanes) {
      pairs.items[at + k].caster < silhouettes.size
        and next.casters[k] == silhouettes[pairs.items[at + k].caster].index()
    }

    edges = next
    if at + lanes < pairs.size {
      next = edges_at(at + lanes, silhouettes, first, pairs, lattice)
    }

    @blamed[at..at + lanes].copy_from(edges.casters)
    @add_row<words>(edges.draw<words>(), at, first, pairs, exact_shadow)
  }
}

// Adds the shadows of up to 16 pairs, from `at` on.
inline fn Light.add_row<words>(
  edit self,
  found: Covers<words>,
  at: Size,
  first: Size,
  pairs: Pairs,
  exact_shadow: fn(Int, Int) -> Shadow?,
) {
  proved require @words == words and at < pairs.size and at <= @shades.size
  spec earlier = (old @shades)[..old @shades.size - at]
  proved require @has_added(earlier, pairs, at)
  claim @has_added(earlier, pairs, min(at + lanes, pairs.size)) and @blamed == old @blamed

  // Each covers what was drawn for it, unless that's unsure.
  claim every k in 0..min(pairs.size - at, lanes) {
    is_as_drawn<words>(@shades[earlier.size + at + k], found, k)
  }

  (keys, casters) = pairs.row(at)
  size = min(pairs.size - at, lanes)
  if size == lanes and found.unsure | found.unusual == 0 {
    for k in 0..lanes {
      invariant @follows(old self) and @has_added(earlier, pairs, at + k) and @blamed == old @blamed
      invariant every done in 0..k {
        is_as_drawn<words>(@shades[earlier.size + at + done], found, done)
      }

      @counts[at + k] =
        @take_points<words>(receiver_of(keys[k]), found.of_pair(k), proof_only(pairs.items[at + k]))
    }

    return
  }

  for k in 0..size {
    invariant @follows(old self) and @has_added(earlier, pairs, at + k) and @blamed == old @blamed
    invariant every done in 0..k {
      is_as_drawn<words>(@shades[earlier.size + at + done], found, done)
    }

    receiver = receiver_of(keys[k])
    var points = found.of_pair(k)
    if (found.unusual >> k) & 1 == 1 {
      @set_aside(receiver, points, proof_only(pairs.items[at + k]))
      @counts[at + k] = 0
      continue
    }

    if (found.unsure >> k) & 1 == 1 {
      for word in 0..words { points[word] &= @lit[receiver * words + word] }
      if points.any(word => word != 0) {
        points =
          shaded_among<words>(points, exact_shadow(casters[k], first + receiver), @lattice.per_side)
      }
    }

    @counts[at + k] = @take_points<words>(receiver, points, proof_only(pairs.items[at + k]))
  }
}

inline fn edges_at(
  at: Size,
  silhouettes: [Silhouette],
  first: Size,
  pairs: Pairs,
  lattice: Lattice,
) -> Edges {
  claim every k in 0..min(pairs.size - at, lanes) {
    pairs.items[at + k].caster < silhouettes.size
      and result.casters[k] == silhouettes[pairs.items[at + k].caster].index()
  }

  (keys, casters) = pairs.row(at)
  Edges.of(silhouettes[first..], k => receiver_of(keys[k]), silhouettes, k => casters[k], lattice)
}

// Puts these points of a receiver in the shade, and returns how many of them were lit.
inline fn Light.take_points<words>(
  edit self,
  receiver: u8,
  set: [u64; words],
  pair: ProofOnly<Pair>,
) -> u32 {
  proved require @words == words and pair.receiver == receiver
  claim @shades == old @shades + [(old self).shade_of(pair, set, false)]
  claim result == (old self).shade_of(pair, set, false).count()
  claim @blamed == old @blamed and @counts == old @counts

  edit lit = @lit[..words * most_receivers]
  spec first = receiver * words
  spec before = old self
  var count = 0
  for word in 0..words {
    invariant every at in 0..lit.size {
      lit[at]
        == if first <= at < first + word {
          before.lit[at] & ~set[at - first]
        } else {
          before.lit[at]
        }
    }

    invariant count == range_list(0, 64 * word)
      .count(bit => has_point(set, bit) and before.fate(receiver, bit) is :lit)

    taken = lit[receiver * words + word] & set[word]
    proof ones_are_counted(
      taken,
      64 * word,
      bit => has_point(set, bit) and before.fate(receiver, bit) is :lit,
    )
    lit[receiver * words + word] ^= taken
    count += taken.count_ones()
  }

  spec shade = before.shade_of(pair, set, false)
  @shades = proof_only(@shades + [shade])
  prove @settles(before, receiver, set, :counted)
  prove count == shade.count()
  prove @points(receiver, :counted) == before.points(receiver, :counted) + count
  u32(count)
}

fn shaded_among<words>(points: [u64; words], cast: Shadow?, per_side: Int) -> [u64; words] {
  claim every word in 0..words { result[word] & ~points[word] == 0 }

  var shaded = [u64(0); words]
  shadow = cast else return shaded
  each_bit(points, bit => {
    (column, row) = Packing.in_words(words).point_at(bit)
    distance = shadow.distance_at(position(column, per_side), position(row, per_side))
    shaded[bit / 64] |= u64(distance < F64.infinity()) << (bit % 64)
  })

  for word in 0..words { shaded[word] &= points[word] }
  shaded
}
