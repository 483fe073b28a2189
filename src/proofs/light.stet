// Why the quick test counts a point once, for the first shadow that covers it.
part of light

spec fn has_point(set: [u64], bit: Int) -> Bool {
  0 <= bit < 64 * set.size and has_bit(set[bit / 64], bit % 64)
}

// The other bits are past the last column or row.
spec fn is_sample(bit: Int, per_side: Int, words: Int) -> Bool {
  if words == 1 { return bit % 8 < per_side and bit / 8 < per_side }
  if words == 4 { return bit % 16 < per_side and bit / 16 < per_side }
  bit % 32 < per_side and bit / 32 < per_side
}

proof fn adding_a_row(word: u64, shift: Int, size: Int) {
  require 0 <= shift, 0 < size < 32, shift + size <= 64
  claim every k in 0..64 {
    has_bit(word | (((u64(1) <<% size) -% 1) <<% shift), k)
      == (has_bit(word, k) or shift <= k < shift + size)
  }
}

// The receiver's lit points that are in the set now have this fate, and the rest are as they were.
spec fn Light.settles(self, earlier: Light, receiver: Int, set: [u64], fate: Fate) -> Bool {
  identical(@lattice, earlier.lattice)
    and @words == earlier.words
    and every other in 0..most_receivers {
      every bit in 0..64 * @words {
        was = earlier.fate(other, bit)
        @fate(other, bit)
          == if other == receiver and was is :lit and has_point(set, bit) { fate } else { was }
      }
    }
}

// What a shadow that covers these points would take, if it were added next.
spec fn Light.shade_of(self, pair: Pair, covered: [u64], is_unusual: Bool) -> Shade {
  opaque

  require 0 <= pair.receiver < most_receivers, covered.size == @words
  claim result.pair == pair
    and result.covered == covered
    and result.is_unusual == is_unusual
    and result.taken.size == @words
  claim every bit in 0..64 * @words {
    has_point(result.taken, bit) == (has_point(covered, bit) and @fate(pair.receiver, bit) is :lit)
  }

  claim if is_unusual { result.count() == 0 }

  taken = range_list(0, @words)
    .map(word => (covered.get(word) else 0) & (@lit.get(pair.receiver * @words + word) else 0))
  Shade { pair, covered, taken, is_unusual }
}

proof fn blank_shades_add_nothing(
  shades: [Shade],
  from: Int,
  end: Int,
  seen: Scene,
  first: Int,
  weight: Int,
  before: Ledger,
  after: Ledger,
) {
  require 0 <= from <= end <= shades.size, every at in from..end { shades[at].count() == 0 }
  require are_entered(shades[..from], seen, first, weight, before, after)
  decreases end - from
  claim are_entered(shades[..end], seen, first, weight, before, after)

  if from < end {
    blank_shades_add_nothing(shades, from, end - 1, seen, first, weight, before, after)
  }
}

// The points go row by row, as in `Samples`.
spec fn bit_of(point: Int, per_side: Int, words: Int) -> Int {
  require per_side > 0

  point / per_side * (if words == 1 { 8 } else if words == 4 { 16 } else { 32 }) + point % per_side
}

proof fn first_bits_are_points(count: Int, per_side: PerRow, words: Int, is_in: fn(Int) -> Bool) {
  require 0 <= count <= per_side * per_side, words == words_for(per_side)
  decreases count
  claim range_list(0, bit_of(count, per_side, words))
      .count(bit => is_sample(bit, per_side, words) and is_in(bit))
    == range_list(0, count).count(point => is_in(bit_of(point, per_side, words)))

  if count > 0 {
    first_bits_are_points(count - 1, per_side, words, is_in)
    (last, next) = (bit_of(count - 1, per_side, words), bit_of(count, per_side, words))
    prove 0 <= last < next and is_sample(last, per_side, words) by { cases per_side }
    prove every bit in last + 1..next { not is_sample(bit, per_side, words) }
    prove range_list(last + 1, next).count(bit => is_sample(bit, per_side, words) and is_in(bit))
      == 0
  }
}

proof fn bits_are_points(per_side: PerRow, words: Int, is_in: fn(Int) -> Bool) {
  require words == words_for(per_side)
  claim range_list(0, 64 * words).count(bit => is_sample(bit, per_side, words) and is_in(bit))
    == range_list(0, per_side * per_side).count(point => is_in(bit_of(point, per_side, words)))

  first_bits_are_points(per_side * per_side, per_side, words, is_in)
  end = bit_of(per_side * per_side, per_side, words)
  prove range_list(end, 64 * words).count(bit => is_sample(bit, per_side, words) and is_in(bit))
    == 0
}
