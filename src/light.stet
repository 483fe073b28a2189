// Tracks which sample points of a batch of mirrors are still in the sun, as shadows are added from
// the nearest to the farthest.
//
// The shadows come in the order of their casters' centers, and a point belongs to the first that
// covers it. If that's an unusual mirror's, the order can't be trusted, and the point is set aside
// for the exact test.
import masks
import ./blame { MirrorIndex }
import ./cover { Edges, Lattice, row_bits, words_for }
import ./block { lanes }
import ./pairs { Pairs, most_receivers, receiver_of }
import ./samples { position }
import ./shadow { Shadow }
import ./scene { Patch, Silhouette }

pub type Light {
  lattice: Lattice,
  words: Size,
  every_point: List<u64>,

  // Each has a set of points for every receiver.
  lit: List<u64>,
  doubtful: List<u64>,

  // The receivers that have doubtful points.
  doubted: [u64; most_receivers / 64] = [0; most_receivers / 64],

  // For each of the latest pairs, its caster and how many points it's to blame for.
  blamed: List<MirrorIndex> = [],
  counts: List<u32> = [],
}

pub fn Light.new(lattice: Lattice) -> Light {
  words = words_for(lattice.per_side)
  var every_point = List.filled(words, u64(0))
  for row in 0..lattice.per_side {
    bit = row * row_bits(words)
    every_point[bit / 64] |= ((u64(1) << lattice.per_side) - 1) << (bit % 64)
  }

  sets = List.filled(words * most_receivers, u64(0))
  Light { lattice, words, every_point, lit: sets, doubtful: sets }
}

// Puts every point in the sun.
pub fn Light.reset(edit self) {
  @lit[..@words].copy_from(@every_point)
  var filled = @words
  while filled < @lit.size {
    @lit.copy_items(0, filled, filled)
    filled *= 2
  }

  if @doubted.any(bits => bits != 0) { @doubtful.fill(0) }
  @doubted.fill(0)
}

// Sets aside all of a receiver's points.
pub fn Light.doubt(edit self, receiver: u8) {
  @doubtful.chunk(receiver, @words).copy_from(@every_point)
  @lit.chunk(receiver, @words).fill(0)
  @doubted[receiver / 64] |= u64(1) << (receiver % 64)
}

inline fn Light.set_aside(edit self, receiver: u8, set: [u64]) {
  for word, points in set {
    @lit[receiver * set.size + word] ^= points
    @doubtful[receiver * set.size + word] |= points
  }

  @doubted[receiver / 64] |= u64(1) << (receiver % 64)
}

pub inline fn Light.each_doubted(self, visit: fn(u8)) { each_bit(@doubted, bit => visit(u8(bit))) }

inline fn each_bit(words: [u64], visit: fn(Int)) {
  for word, all in words {
    var bits = all
    while bits != 0 {
      visit(64 * word + masks.first_set_bit(bits))
      bits = masks.clear_first_set_bit(bits)
    }
  }
}

pub inline fn Light.is_doubtful(self, receiver: u8, column: Int, row: Int) -> Bool {
  bit = row * row_bits(@words) + column
  (@doubtful[receiver * @words + bit / 64] >> (bit % 64)) & 1 == 1
}

// The smallest patch that holds the receiver's lit points, or none if it has none.
pub fn Light.lit_patch(self, receiver: u8) -> Patch? {
  bits = row_bits(@words)
  var columns: u64 = 0, first_bit = 64 * @words, end_bit = 0
  for word, points in @lit.chunk(receiver, @words) {
    columns |= points
    if points != 0 {
      first_bit = min(first_bit, 64 * word + points.trailing_zeros())
      end_bit = 64 * word + points.bit_width()
    }
  }

  if columns == 0 { return none }
  columns |= columns >> 32
  if bits <= 16 { columns |= columns >> 16 }
  if bits <= 8 { columns |= columns >> 8 }
  columns &= (u64(1) << bits) - 1

  shift = bits.bit_width() - 1
  per_step = 1.0 / F32(@lattice.per_side)
  (left, right) = (columns.trailing_zeros(), columns.bit_width() - 1)
  (bottom, top) = (first_bit >> shift, (end_bit - 1) >> shift)
  Patch {
    s: F32(left + right + 1) * per_step - 1.0,
    t: F32(bottom + top + 1) * per_step - 1.0,
    half_s: F32(right - left) * per_step,
    half_t: F32(top - bottom) * per_step,
  }
}

// Adds each pair's shadow, and counts the points that it's sure to be the nearest for. The batch's
// receivers have the ids from `first` on, and `exact_shadow` takes a caster's id and a receiver's.
pub inline fn Light.add_shadows(
  edit self,
  silhouettes: [Silhouette],
  first: Size,
  pairs: Pairs,
  exact_shadow: fn(Int, Int) -> Shadow?,
) {
  @blamed.grow_to(pairs.size.round_up(64), 0)
  @counts.grow_to(pairs.size.round_up(64), 0)
  match @words {
    1 => @add_shadows_of<1>(silhouettes, first, pairs, exact_shadow)
    4 => @add_shadows_of<4>(silhouettes, first, pairs, exact_shadow)
    else => @add_shadows_of<16>(silhouettes, first, pairs, exact_shadow)
  }
}

// Visits the receiver, the caster and the count of each of those pairs that has any points.
pub inline fn Light.each_blame(self, pairs: Pairs, visit: fn(u8, MirrorIndex, u16)) {
  for at in 0..pairs.size by 64 {
    (counts, blamed) = (@counts[at..at + 64], @blamed[at..at + 64])
    present = u64.max_value() >> (64 - min(pairs.size - at, 64))
    each_bit(
      [masks.bitmask_x64(k => counts[k] != 0) & present],
      k => visit(pairs.receiver(at + k), blamed[k], u16(counts[k])),
    )
  }
}

simd fn Light.add_shadows_of<words>(
  edit self,
  silhouettes: [Silhouette],
  first: Size,
  pairs: Pairs,
  exact_shadow: fn(Int, Int) -> Shadow?,
) {
  if pairs.size == 0 { return }

  // Finding edges is one long chain of steps, so it's done a row early, to overlap with the
  // drawing.
  lattice = @lattice
  var next = edges_at(0, silhouettes, first, pairs, lattice)
  for at in 0..pairs.size by lanes {
    edges = next
    if at + lanes < pairs.size {
      next = edges_at(at + lanes, silhouettes, first, pairs, lattice)
    }

    found = edges.draw<words>()
    (keys, casters) = pairs.row(at)
    @blamed[at..at + lanes].copy_from(edges.casters)
    size = min(pairs.size - at, lanes)
    if size == lanes and found.unsure == 0 {
      edit lit = @lit[..words * most_receivers]
      edit counts = @counts[at..at + lanes]
      for k in 0..lanes {
        counts[k] =
          take_points<words>(edit lit, receiver_of(keys[k]), word => found.points[word][k])
      }

      continue
    }

    for k in 0..size {
      receiver = receiver_of(keys[k])
      var points = [u64(0); words]
      for word in 0..words {
        points[word] = @lit[receiver * words + word] & found.points[word][k]
      }

      if (found.unsure >> k) & 1 == 1 and points.any(word => word != 0) {
        if (found.unusual >> k) & 1 == 1 {
          @set_aside(receiver, points)
        } else {
          points = shaded_among<words>(
            points,
            exact_shadow(casters[k], first + receiver),
            lattice.per_side,
          )
        }
      }

      @counts[at + k] = take_points<words>(edit @lit, receiver, word => points[word])
    }
  }
}

inline fn edges_at(
  at: Size,
  silhouettes: [Silhouette],
  first: Size,
  pairs: Pairs,
  lattice: Lattice,
) -> Edges {
  (keys, casters) = pairs.row(at)
  Edges.of(silhouettes[first..], k => receiver_of(keys[k]), silhouettes, k => casters[k], lattice)
}

// Puts these points of a receiver in the shade, and returns how many of them were lit.
inline fn take_points<words>(edit lit: [u64], receiver: u8, points: fn(Int) -> u64) -> u32 {
  var count = 0
  for word in 0..words {
    taken = lit[receiver * words + word] & points(word)
    lit[receiver * words + word] ^= taken
    count += taken.count_ones()
  }

  u32(count)
}

fn shaded_among<words>(points: [u64; words], cast: Shadow?, per_side: Int) -> [u64; words] {
  var shaded = [u64(0); words]
  shadow = cast else return shaded
  each_bit(points, bit => {
    (column, row) = (bit % row_bits(words), bit / row_bits(words))
    distance = shadow.distance_at(position(column, per_side), position(row, per_side))
    shaded[bit / 64] |= u64(distance < F64.infinity()) << (bit % 64)
  })

  shaded
}
