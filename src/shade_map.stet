// Which sample points of a tile's mirrors are shaded under one sun, as a bit for each.
import ./cover { PerRow }
import ./samples { PerSide, Samples }

// A mirror's points go row by row, and a row takes this many bits. That's as in the quick test's
// sets, for the sizes that it handles.
pub fn bits_per_row(per_side: PerSide) -> PerSide {
  per_row = PerRow.of(per_side) else return per_side
  cover.row_bits(cover.words_for(per_row))
}

// The bit for a point of `Samples`.
spec fn bit_of(point: Int, per_side: PerSide) -> Int {
  point / per_side * bits_per_row(per_side) + point % per_side
}

// It has a set for each place in the tile. A set ends with its last word that has any shade, so a
// mirror in full sun costs nothing, however many points it has.
pub type ShadeMap { sets: List<List<u64>> }

// This is `shaded` for claims, which need an answer for any mirror.
pub spec fn ShadeMap.word_of(self, mirror: Int, word: Int) -> u64 {
  if 0 <= mirror < @sets.size and 0 <= word < @sets[mirror].size { @sets[mirror][word] } else { 0 }
}

pub spec fn ShadeMap.has(self, mirror: Int, bit: Int) -> Bool {
  bit >= 0 and has_bit(@word_of(mirror, bit / 64), bit % 64)
}

pub fn ShadeMap.new(mirrors: Size) -> ShadeMap {
  ShadeMap { sets: List.filled_by(mirrors, _ => List<u64>()) }
}

pub fn ShadeMap.clear(edit self) {
  claim every set in @sets { set.is_empty() }

  for edit set in @sets { set.clear() }
}

// The shaded points in one word of a mirror's set.
pub inline fn ShadeMap.shaded(self, mirror: Int, word: Int) -> u64 {
  claim result == @word_of(mirror, word)

  @sets[mirror].get(word) else 0
}

pub inline fn ShadeMap.add(edit self, mirror: Int, word: Size, points: u64) {
  claim every one: Int {
    every bit: Int {
      @has(one, bit)
        == ((old self).has(one, bit)
          or (one == mirror and bit >= 0 and bit / 64 == word and has_bit(points, bit % 64)))
    }
  }

  if points == 0 { return }
  edit set = @sets[mirror]
  set.grow_to(word + 1, 0)
  set[word] |= points
}

pub fn ShadeMap.add_samples(edit self, mirror: Int, samples: Samples, per_side: PerSide) {
  claim @has_added(old self, mirror, samples, per_side, per_side * per_side)

  row_bits = bits_per_row(per_side)
  for point in 0..per_side * per_side {
    invariant @has_added(old self, mirror, samples, per_side, point)

    if samples.has_caster(point) {
      bit = point / per_side * row_bits + point % per_side
      @add(mirror, bit / 64, u64(1) << (bit % 64))
    }
  }
}

// The map has gained those of the first few points that are shaded, and no other.
spec fn ShadeMap.has_added(
  self,
  earlier: ShadeMap,
  mirror: Int,
  samples: Samples,
  per_side: PerSide,
  count: Int,
) -> Bool {
  every one: Int {
    every bit: Int {
      @has(one, bit)
        == (earlier.has(one, bit)
          or (one == mirror and any point in 0..count {
            samples.is_shaded(point) and bit_of(point, per_side) == bit
          }))
    }
  }
}
