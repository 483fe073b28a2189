// How a set of a mirror's sample points is kept, as a bit for each.
//
// The quick test, the map of shade and the reflected rays all number the bits in this way, so a
// word of one's set can be combined with the same word of another's.
part proofs/point_sets

import ./samples { PerSide }

// The quick test's sets take 1, 4 or 16 words, for rows of 8, 16 or 32 bits. A row has fewer than
// 32 points, so that its end is a valid shift.
pub const most_per_side = 31
pub type PerRow = Int where 1 <= it <= most_per_side

pub fn words_for(per_side: PerRow) -> Int {
  if per_side <= 8 { 1 } else if per_side <= 16 { 4 } else { 16 }
}

// The points go row by row, and each row takes this many bits, of which the last may be spare.
pub type Packing { pub readonly row_bits: PerSide }

// Rows that are too long for the quick test have no spare bits.
pub fn Packing.of(per_side: PerSide) -> Packing {
  per_row = PerRow.of(per_side) else return Packing { row_bits: per_side }
  Packing.in_words(words_for(per_row))
}

// The quick test is compiled for each number of words, so that its packing is a constant.
pub inline fn Packing.in_words(words: Int) -> Packing {
  Packing { row_bits: if words == 1 { 8 } else if words == 4 { 16 } else { 32 } }
}

pub inline fn Packing.bit_of(self, column: Int, row: Int) -> Int { row * @row_bits + column }

// Returns a bit's column and row. For a spare bit, one of those is past the last.
pub inline fn Packing.point_at(self, bit: Int) -> (Int, Int) { (bit % @row_bits, bit / @row_bits) }
