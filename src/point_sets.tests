test "each point has a bit of its own, which fits the quick test's set if there is one" {
  per_side = each(1..=34)
  packing = Packing.of(per_side)
  for row in 0..per_side {
    for column in 0..per_side {
      bit = packing.bit_of(column, row)
      expect packing.point_at(bit) == (column, row)
      if PerRow.of(per_side) is some(per_row) { expect bit < 64 * words_for(per_row) }
    }
  }
}
