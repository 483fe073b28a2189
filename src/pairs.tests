test "each receiver's casters are put in order of depth" (runs: List<List<u8>>, stretch: u8) {
  var found = Pairs.new(), depths = List<Depth>(), expected = List<(u8, u32)>()
  for number, run in runs.first_items(most_receivers) {
    // The last receiver's deepest keys are the same as the spare ones after them.
    receiver = u8(if number == runs.size - 1 { most_receivers - 1 } else { number })
    var casters = List<(Depth, u32)>()
    for _ in 0..=stretch % 8 {
      for part in run.chunks(8) {
        // Every other entry is a hit.
        found.hits.push(
          hits(receiver, u32(depths.size), 0xaaaa & ((u32(1) << (2 * part.size)) - 1))
        )
        for depth in part {
          depths.extend([0, u32(depth) * 0x01_0101])
          casters.push((u32(depth) * 0x01_0101, u32(depths.size - 1)))
        }
      }
    }

    for (_, caster) in casters.sorted() { expected.push((receiver, caster)) }
  }

  found.hits.push(0)
  found.list(found.hits.size - 1, depths, List.filled_by(depths.size, id => u32(id)))
  expect List.filled_by(found.size, pair => (found.receiver(pair), found.caster(pair))) == expected
}
