// Tracks which sample points of a batch of mirrors are still in the sun, as shadows are added from
// the nearest to the farthest.
//
// The shadows come in the order of their casters' centers, and a point belongs to the first that
// covers it. If that's an unusual mirror's, the order can't be trusted, and the point is set aside
// for the exact test.
import hint
import masks
import ./blame { MirrorIndex }
import ./cover { Lattice, covers, row_bits, words_for }
import ./block { lanes }
import ./pairs { Pairs, most_receivers, receiver_of }
import ./samples { position }
import ./shadow { Shadow }
import ./scene { Patch, Silhouette }

// Some points of one of the batch's mirrors, and the caster that's to blame for them.
pub data Claim { caster: MirrorIndex, points: u16, receiver: u8 }

pub type Light {
  lattice: Lattice,
  words: Size,
  every_point: List<u64>,

  // Each has a set of points for every receiver.
  lit: List<u64>,
  doubtful: List<u64>,

  // The receivers that have doubtful points.
  doubted: [u64; most_receivers / 64] = [0; most_receivers / 64],
  claims: List<Claim> = [],
}

pub fn Light.new(lattice: Lattice) -> Light {
  words = words_for(lattice.per_side)
  var every_point = List.filled(words, u64(0))
  for row in 0..lattice.per_side {
    bit = row * row_bits(words)
    every_point[bit / 64] |= ((u64(1) << lattice.per_side) - 1) << (bit % 64)
  }

  sets = List.filled(words * most_receivers, u64(0))
  Light { lattice, words, every_point, lit: sets, doubtful: sets }
}

// Puts every point in the sun.
pub fn Light.reset(edit self) {
  @lit[..@words].copy_from(@every_point)
  var filled = @words
  while filled < @lit.size {
    @lit.copy_items(0, filled, filled)
    filled *= 2
  }

  if @doubted.any(bits => bits != 0) { @doubtful.fill(0) }
  @doubted.fill(0)
}

// Sets aside all of a receiver's points.
pub fn Light.doubt(edit self, receiver: u8) {
  @doubtful.chunk(receiver, @words).copy_from(@every_point)
  @lit.chunk(receiver, @words).fill(0)
  @doubted[receiver / 64] |= u64(1) << (receiver % 64)
}

inline fn Light.set_aside(edit self, receiver: u8, set: [u64]) {
  for word, points in set {
    @lit[receiver * set.size + word] ^= points
    @doubtful[receiver * set.size + word] |= points
  }

  @doubted[receiver / 64] |= u64(1) << (receiver % 64)
}

pub inline fn Light.each_doubted(self, visit: fn(u8)) { each_bit(@doubted, bit => visit(u8(bit))) }

inline fn each_bit(words: [u64], visit: fn(Int)) {
  for word, all in words {
    var bits = all
    while bits != 0 {
      visit(64 * word + masks.first_set_bit(bits))
      bits = masks.clear_first_set_bit(bits)
    }
  }
}

pub inline fn Light.is_doubtful(self, receiver: u8, column: Int, row: Int) -> Bool {
  bit = row * row_bits(@words) + column
  (@doubtful[receiver * @words + bit / 64] >> (bit % 64)) & 1 == 1
}

// The smallest patch that holds the receiver's lit points, or none if it has none.
pub fn Light.lit_patch(self, receiver: u8) -> Patch? {
  bits = row_bits(@words)
  var columns: u64 = 0, first_bit = 64 * @words, end_bit = 0
  for word, points in @lit.chunk(receiver, @words) {
    columns |= points
    if points != 0 {
      first_bit = min(first_bit, 64 * word + points.trailing_zeros())
      end_bit = 64 * word + points.bit_width()
    }
  }

  if columns == 0 { return none }
  columns |= columns >> 32
  if bits <= 16 { columns |= columns >> 16 }
  if bits <= 8 { columns |= columns >> 8 }
  columns &= (u64(1) << bits) - 1

  shift = bits.bit_width() - 1
  per_step = 1.0 / F32(@lattice.per_side)
  (left, right) = (columns.trailing_zeros(), columns.bit_width() - 1)
  (bottom, top) = (first_bit >> shift, (end_bit - 1) >> shift)
  Patch {
    s: F32(left + right + 1) * per_step - 1.0,
    t: F32(bottom + top + 1) * per_step - 1.0,
    half_s: F32(right - left) * per_step,
    half_t: F32(top - bottom) * per_step,
  }
}

// Adds each pair's shadow, and passes on the points that it's sure to be the nearest for. The
// batch's receivers have the ids from `first` on, and `exact_shadow` takes a caster's id and a
// receiver's.
pub inline fn Light.add_shadows(
  edit self,
  silhouettes: [Silhouette],
  first: Size,
  pairs: Pairs,
  exact_shadow: fn(Int, Int) -> Shadow?,
  handle: fn([Claim]),
) {
  @claims.grow_to(pairs.size + lanes, Claim { caster: 0, points: 0, receiver: 0 })
  count = match @words {
    1 => @claim_points<1>(silhouettes, first, pairs, exact_shadow)
    4 => @claim_points<4>(silhouettes, first, pairs, exact_shadow)
    else => @claim_points<16>(silhouettes, first, pairs, exact_shadow)
  }

  handle(@claims[..count])
}

// Returns how many claims it made.
simd fn Light.claim_points<words>(
  edit self,
  silhouettes: [Silhouette],
  first: Size,
  pairs: Pairs,
  exact_shadow: fn(Int, Int) -> Shadow?,
) -> Size {
  lattice = @lattice
  var count: Size = 0
  for at in 0..pairs.size by lanes {
    (keys, casters) = pairs.row(at)
    found = covers<words>(silhouettes, k => first + receiver_of(keys[k]), k => casters[k], lattice)
    for k in 0..min(pairs.size - at, lanes) {
      receiver = receiver_of(keys[k])
      var taken = [u64(0); words]
      for word in 0..words {
        taken[word] = @lit[receiver * words + word] & found.points[word][k]
      }

      if (found.unsure >> k) & 1 == 1 and taken.any(points => points != 0) {
        hint.cold_path()
        if (found.unusual >> k) & 1 == 1 {
          @set_aside(receiver, taken)
          continue
        }

        taken =
          shaded_among<words>(taken, exact_shadow(casters[k], first + receiver), lattice.per_side)
      }

      var points = 0
      for word in 0..words {
        @lit[receiver * words + word] ^= taken[word]
        points += taken[word].count_ones()
      }

      @claims[count] = Claim { caster: found.casters[k], points: u16(points), receiver }
      count += Int(points > 0)
    }
  }

  count
}

fn shaded_among<words>(points: [u64; words], cast: Shadow?, per_side: Int) -> [u64; words] {
  var shaded = [u64(0); words]
  shadow = cast else return shaded
  each_bit(points, bit => {
    (column, row) = (bit % row_bits(words), bit / row_bits(words))
    distance = shadow.distance_at(position(column, per_side), position(row, per_side))
    shaded[bit / 64] |= u64(distance < F64.infinity()) << (bit % 64)
  })

  shaded
}
