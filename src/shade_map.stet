// Which sample points of a tile's mirrors are shaded under one sun, as a bit for each.
import ./point_sets { Packing }
import ./samples { PerSide, Samples }

// The bit for a point of `Samples`.
spec fn bit_of(point: Int, per_side: PerSide) -> Int {
  point / per_side * Packing.of(per_side).row_bits + point % per_side
}

// It has a set for each seat. A set ends with its last word that has any shade, so a
// mirror in full sun costs nothing, however many points it has.
pub type ShadeMap { sets: List<List<u64>> }

// This is `shaded` for claims, which need an answer for any seat.
pub spec fn ShadeMap.word_of(self, seat: Int, word: Int) -> u64 {
  if 0 <= seat < @sets.size and 0 <= word < @sets[seat].size { @sets[seat][word] } else { 0 }
}

pub spec fn ShadeMap.has(self, seat: Int, bit: Int) -> Bool {
  bit >= 0 and has_bit(@word_of(seat, bit / 64), bit % 64)
}

pub fn ShadeMap.new(seats: Size) -> ShadeMap {
  // The survey's claims about marking points only apply to a map that's used.
  claim if seats > 0 { result.is_used() }

  ShadeMap { sets: List.filled_by(seats, _ => List<u64>()) }
}

// A map with no seats, for a run without blocking. A survey spends no time on marking it.
pub fn ShadeMap.unused() -> ShadeMap { ShadeMap { sets: [] } }

pub inline fn ShadeMap.is_used(self) -> Bool { not @sets.is_empty() }

pub fn ShadeMap.clear(edit self) {
  claim every set in @sets { set.is_empty() }

  for edit set in @sets { set.clear() }
}

// The shaded points in one word of a mirror's set.
pub inline fn ShadeMap.shaded(self, seat: Int, word: Int) -> u64 {
  claim result == @word_of(seat, word)

  @sets[seat].get(word) else 0
}

pub inline fn ShadeMap.add(edit self, seat: Int, word: Size, points: u64) {
  claim every one: Int {
    every bit: Int {
      @has(one, bit)
        == ((old self).has(one, bit)
          or (one == seat and bit >= 0 and bit / 64 == word and has_bit(points, bit % 64)))
    }
  }

  if points == 0 { return }
  edit set = @sets[seat]
  set.grow_to(word + 1, 0)
  set[word] |= points
}

pub fn ShadeMap.add_samples(edit self, seat: Int, samples: Samples, per_side: PerSide) {
  claim @has_added(old self, seat, samples, per_side, per_side * per_side)

  packing = Packing.of(per_side)
  for point in 0..per_side * per_side {
    invariant @has_added(old self, seat, samples, per_side, point)

    if samples.has_caster(point) {
      bit = packing.bit_of(point % per_side, point / per_side)
      @add(seat, bit / 64, u64(1) << (bit % 64))
    }
  }
}

// The map has gained those of the first few points that are shaded, and no other.
spec fn ShadeMap.has_added(
  self,
  earlier: ShadeMap,
  seat: Int,
  samples: Samples,
  per_side: PerSide,
  count: Int,
) -> Bool {
  every one: Int {
    every bit: Int {
      @has(one, bit)
        == (earlier.has(one, bit)
          or (one == seat and any point in 0..count {
            samples.is_shaded(point) and bit_of(point, per_side) == bit
          }))
    }
  }
}
