test "each receiver's casters are put in order of depth" (runs: List<List<u8>>, stretch: u8) {
  var found = Pairs.new(), expected = List<(u8, u32)>()
  for number, run in runs.first_items(most_receivers) {
    // The last receiver's deepest keys are the same as the spare ones after them.
    receiver = u8(if number == runs.size - 1 { most_receivers - 1 } else { number })
    first = found.size
    var casters = List<(Depth, u32)>()
    for _ in 0..=stretch % 8 {
      for depth in run {
        casters.push((u32(depth) * 0x01_0101, u32(first + casters.size)))
      }
    }

    for (depth, caster) in casters { found.push(receiver, depth, caster) }
    found.end_run(first)
    for (_, caster) in casters.sorted() { expected.push((receiver, caster)) }
  }

  found.sort()
  expect List.filled_by(found.size, pair => (found.receiver(pair), found.casters[pair])) == expected
}
