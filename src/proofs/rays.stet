// Why counting each blocker's hits in turn counts each blocked point once.
part of rays

// How many lit points hit one of the first few blockers.
spec fn hits_before(end: Int, hits: [Int; 64], lit: u64) -> Int {
  range_list(0, 64).count(bit => has_bit(lit, bit) and 0 <= hits[bit] < end)
}

// How many of those hit this neighbor.
spec fn hits_on(
  neighbor: MirrorIndex,
  blockers: [Caster],
  end: Int,
  hits: [Int; 64],
  lit: u64,
) -> Int {
  range_list(0, 64).count(
    bit => has_bit(lit, bit)
      and 0 <= hits[bit] < min(end, blockers.size)
      and blockers[hits[bit]].index == neighbor
  )
}

proof fn one_more_blocker(blockers: [Caster], at: Int, hits: [Int; 64], lit: u64, blocked: u64) {
  require 0 <= at < blockers.size
  require every bit in 0..64 {
    has_bit(blocked, bit) == (has_bit(lit, bit) and hits[bit] == at)
  }

  claim hits_before(at + 1, hits, lit) == hits_before(at, hits, lit) + blocked.count_ones()
  claim every neighbor: MirrorIndex {
    hits_on(neighbor, blockers, at + 1, hits, lit)
      == hits_on(neighbor, blockers, at, hits, lit)
        + if neighbor == blockers[at].index { blocked.count_ones() } else { 0 }
  }

  point_sets.ones_are_counted(blocked, 0, bit => 0 <= bit < 64 and has_bit(blocked, bit))
}

proof fn Bundle.hits_are_blocked(
  self,
  shaded: u64,
  blockers: [Caster],
  lengths: Lengths,
  hits: [Int; 64],
  lit: u64,
) {
  require every bit in 0..64 { has_bit(lit, bit) == @is_lit(bit, shaded) }
  require every bit in 0..64 { @is_hit(bit, hits[bit], blockers, lengths) }
  claim hits_before(blockers.size, hits, lit) == @blocked(shaded, blockers, lengths)
  claim every neighbor: MirrorIndex {
    hits_on(neighbor, blockers, blockers.size, hits, lit)
      == @blocked_by(neighbor, shaded, blockers, lengths)
  }
}

// So what ties with the nearest blocker is within a micrometer beyond any other.
proof fn rounding_keeps_order(near: F64, far: F64) {
  claim if near <= far { near + micrometer <= far + micrometer }
}
