// Tracks which sample points of a batch of mirrors are still in the sun, as shadows are added from
// the nearest to the farthest.
//
// Two mirrors that aren't unusual have bounding spheres that don't touch, so every ray that meets
// both meets them in the order of their centers' depths. So a point belongs to the first shadow
// that covers it. If that shadow isn't sure, the point is set aside for the exact test.
import hint
import masks
import ./blame { MirrorIndex }
import ./cover { Lattice, covers, row_bits, words_for }
import ./field { lanes }
import ./pairs { Pairs, most_receivers, receiver_of }
import ./scene { Patch, Silhouette }

// Some points of one of the batch's mirrors, and the caster that's to blame for them.
pub data Claim { caster: MirrorIndex, points: u16, receiver: u8 }

pub type Light {
  lattice: Lattice,
  words: Size,
  every_point: List<u64>,

  // Each has a set of points for every receiver.
  lit: List<u64>,
  doubtful: List<u64>,

  // The receivers that have doubtful points.
  doubted: [u64; most_receivers / 64] = [0; most_receivers / 64],
  claims: List<Claim> = [],
}

pub fn Light.new(lattice: Lattice) -> Light {
  words = words_for(lattice.per_side)
  var every_point = List.filled(words, u64(0))
  for row in 0..lattice.per_side {
    bit = row * row_bits(words)
    every_point[bit / 64] |= ((u64(1) << lattice.per_side) - 1) << (bit % 64)
  }

  sets = List.filled(words * most_receivers, u64(0))
  Light { lattice, words, every_point, lit: sets, doubtful: sets }
}

// Puts every point in the sun.
pub fn Light.reset(edit self) {
  @lit[..@words].copy_from(@every_point)
  var filled = @words
  while filled < @lit.size {
    @lit.copy_items(0, filled, filled)
    filled *= 2
  }

  if @doubted.any(bits => bits != 0) { @doubtful.fill(0) }
  @doubted.fill(0)
}

// Sets aside all of a receiver's points.
pub fn Light.doubt(edit self, receiver: u8) {
  @doubtful.chunk(receiver, @words).copy_from(@every_point)
  @lit.chunk(receiver, @words).fill(0)
  @doubted[receiver / 64] |= u64(1) << (receiver % 64)
}

pub inline fn Light.each_doubted(self, visit: fn(u8)) {
  for word, all in @doubted {
    var bits = all
    while bits != 0 {
      visit(u8(64 * word + masks.first_set_bit(bits)))
      bits = masks.clear_first_set_bit(bits)
    }
  }
}

pub inline fn Light.is_doubtful(self, receiver: u8, column: Int, row: Int) -> Bool {
  bit = row * row_bits(@words) + column
  (@doubtful[receiver * @words + bit / 64] >> (bit % 64)) & 1 == 1
}

// The smallest patch that holds the receiver's lit points, or none if it has none.
pub fn Light.lit_patch(self, receiver: u8) -> Patch? {
  bits = row_bits(@words)
  var columns: u64 = 0, first_bit = 64 * @words, end_bit = 0
  for word, points in @lit.chunk(receiver, @words) {
    columns |= points
    if points != 0 {
      first_bit = min(first_bit, 64 * word + points.trailing_zeros())
      end_bit = 64 * word + points.bit_width()
    }
  }

  if columns == 0 { return none }
  columns |= columns >> 32
  if bits <= 16 { columns |= columns >> 16 }
  if bits <= 8 { columns |= columns >> 8 }
  columns &= (u64(1) << bits) - 1

  shift = bits.bit_width() - 1
  per_step = 1.0 / F32(@lattice.per_side)
  (left, right) = (columns.trailing_zeros(), columns.bit_width() - 1)
  (bottom, top) = (first_bit >> shift, (end_bit - 1) >> shift)
  Patch {
    s: F32(left + right + 1) * per_step - 1.0,
    t: F32(bottom + top + 1) * per_step - 1.0,
    half_s: F32(right - left) * per_step,
    half_t: F32(top - bottom) * per_step,
  }
}

// Adds each pair's shadow, and passes on the points that it's sure to be the nearest for. The
// batch's receivers have the ids from `first` on.
pub inline fn Light.add_shadows(
  edit self,
  silhouettes: [Silhouette],
  first: Size,
  pairs: Pairs,
  blame: fn(Claim),
) {
  @claims.grow_to(pairs.size + lanes, Claim { caster: 0, points: 0, receiver: 0 })
  count = match @words {
    1 => @claim_points<1>(silhouettes, first, pairs)
    4 => @claim_points<4>(silhouettes, first, pairs)
    else => @claim_points<16>(silhouettes, first, pairs)
  }

  for found in @claims[..count] { blame(found) }
}

// Returns how many claims it made.
simd fn Light.claim_points<words>(
  edit self,
  silhouettes: [Silhouette],
  first: Size,
  pairs: Pairs,
) -> Size {
  edit lit = @lit[..words * most_receivers]
  lattice = @lattice
  var count: Size = 0
  for at in 0..pairs.size by lanes {
    (keys, casters) = pairs.row(at)
    found = covers<words>(silhouettes, k => first + receiver_of(keys[k]), k => casters[k], lattice)
    edit claims = @claims[count..count + lanes]
    var made: Size = 0
    for k in 0..min(pairs.size - at, lanes) {
      receiver = receiver_of(keys[k])
      if (found.unsure >> k) & 1 == 1 {
        hint.cold_path()
        for word in 0..words {
          taken = lit[receiver * words + word] & found.points[word][k]
          lit[receiver * words + word] ^= taken
          @doubtful[receiver * words + word] |= taken
          if taken != 0 { @doubted[receiver / 64] |= u64(1) << (receiver % 64) }
        }

        continue
      }

      var points = 0
      for word in 0..words {
        taken = lit[receiver * words + word] & found.points[word][k]
        lit[receiver * words + word] ^= taken
        points += taken.count_ones()
      }

      claims[made] = Claim { caster: found.casters[k], points: u16(points), receiver }
      made += Int(points > 0)
    }

    count += made
  }

  count
}
