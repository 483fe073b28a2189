// Follows a mirror's reflected rays, 64 at a time, and blames each on the first mirror in its way.
//
// It's all in double precision, with the same arithmetic as testing every pair.
import masks
import ./blame { MirrorIndex }
import ./ledger { Ledger }
import ./samples { PerSide, position }
import ./shade_map { ShadeMap, bits_per_row }
import ./shadow { Shadow }
import ./tracking { Pose, Vector, Weight }

// A mirror that may be in the way, and its shadow along the rays.
pub data Blocker { index: MirrorIndex, shadow: Shadow }

// The ray from the point (s, t) ends at the tower's plane, after `middle + s * per_s + t * per_t`.
pub data Lengths { middle: F64, per_s: F64, per_t: F64 }

// A ray stops short by this share of its length, so that rounding doesn't bring what's at the plane
// in front of it.
const rounding = 16.0 * F64.epsilon()

pub inline fn Lengths.of(ray: Vector, pose: Pose) -> Lengths {
  Lengths {
    middle: -pose.center.dot(ray) * (1.0 - rounding),
    per_s: -pose.across.dot(ray),
    per_t: -pose.up.dot(ray),
  }
}

pub inline fn Lengths.at(self, s: F64, t: F64) -> F64 { @middle + @per_s * s + @per_t * t }

// The rays that one word of a shade map stands for. `points` has the bits that are sample points.
type Bundle { s: [F64; 64], t: [F64; 64], points: u64 }

fn Bundle.new(word: Size, per_side: PerSide) -> Bundle {
  (first, row_bits) = (64 * word, bits_per_row(per_side))
  var s = [0.0; 64], t = [0.0; 64]
  for k in 0..64 {
    s[k] = position((first + k) % row_bits, per_side)
    t[k] = position((first + k) / row_bits, per_side)
  }

  points =
    masks.bitmask_x64(k => (first + k) % row_bits < per_side and (first + k) / row_bits < per_side)
  Bundle { s, t, points }
}

// Returns the position of the first blocker along each ray, or -1 if the ray meets none.
inline fn Bundle.first_hits(self, blockers: [Blocker], lengths: Lengths) -> [Int; 64] {
  var nearest = [0.0; 64], hits = [-1; 64]
  for k in 0..64 { nearest[k] = lengths.at(@s[k], @t[k]) }
  for at, blocker in blockers {
    for k in 0..64 {
      distance = blocker.shadow.distance_at(@s[k], @t[k])
      is_nearer = distance < nearest[k]
      nearest[k] = if is_nearer { distance } else { nearest[k] }
      hits[k] = if is_nearer { at } else { hits[k] }
    }
  }

  hits
}

pub type Rays { bundles: List<Bundle> }

pub fn Rays.new(per_side: PerSide) -> Rays {
  words = (bits_per_row(per_side) * per_side).ceil_div(64)
  Rays { bundles: List.filled_by(words, word => Bundle.new(word, per_side)) }
}

// Adds the weight to a mirror's blame for each unshaded point whose ray is blocked. A tie goes to
// the blocker that's earlier in the list.
pub inline fn Rays.trace(
  self,
  mirror: Int,
  map: ShadeMap,
  blockers: [Blocker],
  lengths: Lengths,
  weight: Weight,
  edit ledger: Ledger,
) {
  for word, bundle in @bundles {
    lit = bundle.points & ~map.shaded(mirror, word)
    if lit == 0 { continue }

    hits = bundle.first_hits(blockers, lengths)
    for at, blocker in blockers {
      blocked = lit & masks.bitmask_x64(k => hits[k] == at)
      ledger.add(mirror, blocker.index, u32(weight * blocked.count_ones()))
    }
  }
}
