// Follows a mirror's reflected rays, 64 at a time. A blocked ray is blamed on the first-listed
// mirror that it meets no more than a micrometer beyond the nearest.
//
// It's all in double precision, with the same arithmetic as testing every pair.
part proofs/rays

import masks { Lane64 }
import ./blame { MirrorIndex }
import ./lanewise { lower }
import ./ledger { Ledger }
import ./point_sets { Packing }
import ./samples { PerSide, position }
import ./shade_map { ShadeMap }
import ./shadow { Caster, is_tied, micrometer }
import ./tracking { Pose, Vector, Weight }

// The ray from the point (s, t) ends at the tower's plane, after `middle + s * per_s + t * per_t`.
pub data Lengths { middle: F64, per_s: F64, per_t: F64 }

// A ray stops short by this share of its length, so that rounding doesn't bring what's at the plane
// in front of it.
const rounding = 16.0 * F64.epsilon()

pub inline fn Lengths.of(ray: Vector, pose: Pose) -> Lengths {
  Lengths {
    middle: -pose.center.dot(ray) * (1.0 - rounding),
    per_s: -pose.across.dot(ray),
    per_t: -pose.up.dot(ray),
  }
}

pub inline fn Lengths.at(self, s: F64, t: F64) -> F64 { @middle + @per_s * s + @per_t * t }

// The rays that one word of a shade map stands for. `points` has the bits that are sample points.
type Bundle { s: [F64; 64], t: [F64; 64], points: u64 }

fn Bundle.new(word: Size, per_side: PerSide) -> Bundle {
  packing = Packing.of(per_side)
  var s = [0.0; 64], t = [0.0; 64], points: u64 = 0
  for k in 0..64 {
    (column, row) = packing.point_at(64 * word + k)
    (s[k], t[k]) = (position(column, per_side), position(row, per_side))
    points |= u64(column < per_side and row < per_side) << k
  }

  Bundle { s, t, points }
}

// How far the ray of this bit goes before it meets the blocker, if it goes on past the tower.
spec fn Bundle.distance(self, bit: Lane64, blocker: Caster) -> F64 {
  blocker.shadow.distance_at(@s[bit], @t[bit])
}

spec fn Bundle.meets(self, bit: Lane64, blocker: Caster, lengths: Lengths) -> Bool {
  @distance(bit, blocker) < lengths.at(@s[bit], @t[bit])
}

// The ray meets this blocker, no more than a micrometer beyond any other.
spec fn Bundle.ties(
  self,
  bit: Lane64,
  blocker: Caster,
  blockers: [Caster],
  lengths: Lengths,
) -> Bool {
  @meets(bit, blocker, lengths) and every other in blockers {
    @distance(bit, blocker) <= @distance(bit, other) + micrometer
  }
}

// The blocker at this position is the earliest that ties.
spec fn Bundle.blames(self, bit: Lane64, at: Int, blockers: [Caster], lengths: Lengths) -> Bool {
  0 <= at < blockers.size
    and @ties(bit, blockers[at], blockers, lengths)
    and every earlier in 0..at { not @ties(bit, blockers[earlier], blockers, lengths) }
}

// The hit is the blocker to blame, or -1 if the ray meets none.
spec fn Bundle.is_hit(self, bit: Lane64, hit: Int, blockers: [Caster], lengths: Lengths) -> Bool {
  if hit == -1 {
    every blocker in blockers { not @meets(bit, blocker, lengths) }
  } else {
    @blames(bit, hit, blockers, lengths)
  }
}

// It goes from the last blocker to the first, so any that ties with the nearest so far takes over.
inline fn Bundle.first_hits(self, blockers: [Caster], lengths: Lengths) -> [Int; 64] {
  claim every bit in 0..64 { @is_hit(bit, result[bit], blockers, lengths) }

  var ends = [0.0; 64], nearest = [F64.infinity(); 64], hits = [-1; 64]
  for k in 0..64 { ends[k] = lengths.at(@s[k], @t[k]) }
  for at, blocker in reverse blockers {
    invariant every bit in 0..64 {
      @has_followed(bit, at, hits[bit], nearest[bit], blockers, lengths)
    }

    for k in 0..64 {
      invariant every bit in 0..k {
        @has_followed(bit, at, hits[bit], nearest[bit], blockers, lengths)
      }

      invariant every bit in k..64 {
        @has_followed(bit, at + 1, hits[bit], nearest[bit], blockers, lengths)
      }

      distance = blocker.shadow.distance_at(@s[k], @t[k])
      nearest[k] = lower(distance, nearest[k])
      is_blamed = (distance < ends[k]) & is_tied(distance, nearest[k])
      hits[k] = if is_blamed { at } else { hits[k] }
    }
  }

  prove every bit in 0..64 {
    every other in blockers {
      nearest[bit] + micrometer <= @distance(bit, other) + micrometer
    }
  } by {
    rounding_keeps_order(nearest[bit], @distance(bit, other))
  }

  hits
}

// The nearest distance and the hit are right for the blockers from this position on.
spec fn Bundle.has_followed(
  self,
  bit: Lane64,
  from: Size,
  hit: Int,
  nearest: F64,
  blockers: [Caster],
  lengths: Lengths,
) -> Bool {
  (every at in from..blockers.size { nearest <= @distance(bit, blockers[at]) })
    and (nearest == F64.infinity()
      or any at in from..blockers.size { identical(nearest, @distance(bit, blockers[at])) })
    and if hit == -1 {
      not nearest < lengths.at(@s[bit], @t[bit])
    } else {
      from <= hit < blockers.size
        and @meets(bit, blockers[hit], lengths)
        and is_tied(@distance(bit, blockers[hit]), nearest)
        and every at in from..hit {
          not (@meets(bit, blockers[at], lengths)
            and is_tied(@distance(bit, blockers[at]), nearest))
        }
    }
}

// How many of the points that aren't shaded have a ray that meets a blocker.
spec fn Bundle.blocked(self, shaded: u64, blockers: [Caster], lengths: Lengths) -> Int {
  range_list(0, 64).count(
    bit => @is_lit(bit, shaded) and any blocker in blockers { @meets(bit, blocker, lengths) }
  )
}

// How many of them are blamed on this neighbor.
spec fn Bundle.blocked_by(
  self,
  neighbor: MirrorIndex,
  shaded: u64,
  blockers: [Caster],
  lengths: Lengths,
) -> Int {
  range_list(0, 64).count(
    bit => @is_lit(bit, shaded) and any at, blocker in blockers {
      blocker.index == neighbor and @blames(bit, at, blockers, lengths)
    }
  )
}

spec fn Bundle.is_lit(self, bit: Int, shaded: u64) -> Bool {
  0 <= bit < 64 and has_bit(@points, bit) and not has_bit(shaded, bit)
}

inline fn Bundle.trace(
  self,
  seat: Int,
  shaded: u64,
  blockers: [Caster],
  lengths: Lengths,
  weight: Weight,
  edit ledger: Ledger,
) {
  claim every one: Int {
    ledger.total(one)
      == (old ledger).total(one)
        + if one == seat { weight * @blocked(shaded, blockers, lengths) } else { 0 }
  }

  claim every one: Int {
    every neighbor: MirrorIndex {
      ledger.points(one, neighbor)
        == (old ledger).points(one, neighbor)
          + if one == seat { weight * @blocked_by(neighbor, shaded, blockers, lengths) } else { 0 }
    }
  }

  // Whatever is in the way, a mirror can't lose more light than the shade left it.
  claim ledger.total(seat) - (old ledger).total(seat)
    <= weight * range_list(0, 64).count(bit => @is_lit(bit, shaded))

  lit = @points & ~shaded
  prove every bit in 0..64 { has_bit(lit, bit) == @is_lit(bit, shaded) }
  if lit == 0 { return }

  hits = @first_hits(blockers, lengths)
  for at, blocker in blockers {
    invariant every one: Int {
      ledger.total(one)
        == (old ledger).total(one)
          + if one == seat { weight * hits_before(at, hits, lit) } else { 0 }
    }

    invariant every one: Int {
      every neighbor: MirrorIndex {
        ledger.points(one, neighbor)
          == (old ledger).points(one, neighbor)
            + if one == seat { weight * hits_on(neighbor, blockers, at, hits, lit) } else { 0 }
      }
    }

    blocked = lit & masks.bitmask_x64(k => hits[k] == at)
    proof one_more_blocker(blockers, at, hits, lit, blocked)
    ledger.add(seat, blocker.index, u32(weight * blocked.count_ones()))
  }

  proof @hits_are_blocked(shaded, blockers, lengths, hits, lit)
}

pub type Rays { bundles: List<Bundle> }

pub fn Rays.new(per_side: PerSide) -> Rays {
  words = (Packing.of(per_side).row_bits * per_side).ceil_div(64)
  Rays { bundles: List.filled_by(words, word => Bundle.new(word, per_side)) }
}

// Adds up a count over the first few bundles, each with its word of the mirror's shade.
spec fn Rays.sum(self, words: Int, seat: Int, map: ShadeMap, count: fn(Bundle, u64) -> Int) -> Int {
  range_list(0, min(words, @bundles.size))
    .sum(word => count(@bundles[word], map.word_of(seat, word)))
}

// Adds the weight to a mirror's blame for each unshaded point whose ray is blocked. A tie goes to
// the blocker that's earlier in the list.
pub inline fn Rays.trace(
  self,
  seat: Int,
  map: ShadeMap,
  blockers: [Caster],
  lengths: Lengths,
  weight: Weight,
  edit ledger: Ledger,
) {
  claim @are_entered(@bundles.size, seat, map, blockers, lengths, weight, old ledger, ledger)

  for word, bundle in @bundles {
    invariant @are_entered(word, seat, map, blockers, lengths, weight, old ledger, ledger)

    bundle.trace(seat, map.shaded(seat, word), blockers, lengths, weight, edit ledger)
  }
}

// Each blocked point of the first few bundles has counted once, for the blocker that's to
// blame, and nothing else has.
spec fn Rays.are_entered(
  self,
  words: Int,
  seat: Int,
  map: ShadeMap,
  blockers: [Caster],
  lengths: Lengths,
  weight: Int,
  before: Ledger,
  after: Ledger,
) -> Bool {
  every one: Int {
    times = if one == seat { weight } else { 0 }
    after.total(one)
        == before.total(one)
          + times * @sum(
            words,
            seat,
            map,
            (bundle, shaded) => bundle.blocked(shaded, blockers, lengths),
          )
      and every neighbor: MirrorIndex {
        after.points(one, neighbor)
          == before.points(one, neighbor)
            + times * @sum(
              words,
              seat,
              map,
              (bundle, shaded) => bundle.blocked_by(neighbor, shaded, blockers, lengths),
            )
      }
  }
}
