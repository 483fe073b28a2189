fn Light.take(edit self, receiver: u8, set: [u64]) {
  @set_aside(receiver, set, proof_only(Pair { receiver, depth: 0, caster: 0 }))
}

test "the lit patch is the smallest that holds a receiver's lit points" (
  per_side: PerRow,
  receiver: u8,
  spots: List<(u8, u8)>,
) {
  var light = Light.new(Lattice { per_side, half_width: 1.0, half_height: 1.0 })
  lit = spots.first_items(4).map(((column, row)) => (column % per_side, row % per_side))
  var others = List.filled(light.words, u64.max_value())
  for (column, row) in lit {
    bit = row * Packing.in_words(light.words).row_bits + column
    others[bit / 64] &= ~(u64(1) << (bit % 64))
  }

  light.take(receiver, others)
  patch = light.lit_patch(receiver) else {
    expect lit.is_empty()
    return
  }

  (columns, rows) = (lit.map(spot => spot.0).sorted(), lit.map(spot => spot.1).sorted())
  ends = [
    (patch.s - patch.half_s, columns[0]),
    (patch.s + patch.half_s, columns[lit.size - 1]),
    (patch.t - patch.half_t, rows[0]),
    (patch.t + patch.half_t, rows[lit.size - 1]),
  ]
  for (end, step) in ends { expect (F64(end) - position(step, per_side)).abs() < 1e-6 }
}
