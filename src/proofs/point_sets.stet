// Why a word's count of ones is the number of its points.
part of point_sets

proof fn low_ones_are_counted(word: u64, first: Int, size: Int, is_in: fn(Int) -> Bool) {
  require 0 <= size <= 64,
    0 <= first,
    every bit in first..first + 64 { has_bit(word, bit - first) == is_in(bit) }
  decreases size
  claim range_list(0, first + size).count(is_in)
    == range_list(0, first).count(is_in) + low_ones(word, size)

  if size > 0 {
    low_ones_are_counted(word, first, size - 1, is_in)
    one_more_bit(word, size - 1)
  }
}

spec fn low_ones(word: u64, size: Int) -> Int {
  if size <= 0 {
    0
  } else if size >= 64 {
    word.count_ones()
  } else {
    (word & ((u64(1) <<% size) -% 1)).count_ones()
  }
}

proof fn one_more_bit(word: u64, size: Int) {
  require 0 <= size < 64
  claim low_ones(word, size + 1) == low_ones(word, size) + Int(has_bit(word, size))
}

pub proof fn ones_are_counted(word: u64, first: Int, is_in: fn(Int) -> Bool) {
  require 0 <= first, every bit in first..first + 64 { has_bit(word, bit - first) == is_in(bit) }
  claim range_list(0, first + 64).count(is_in)
    == range_list(0, first).count(is_in) + word.count_ones()

  low_ones_are_counted(word, first, 64, is_in)
}
