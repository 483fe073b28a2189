// The sample points of one mirror, and the nearest caster that has been found for each.
import ./blame { Blame, MirrorIndex }
import ./shadow { Shadow }

pub type PerSide = Int where 1 <= it <= 1000

// The mirror is divided into equal rectangles, with a point at the center of each. Every field has
// a list of its own, so that the loop over the points is vectorized.
pub type Samples {
  s: List<F64>,
  t: List<F64>,
  distances: List<F64>,  // It's infinity for a point that's in the sun.
  casters: List<MirrorIndex>,
} where s.size == t.size == distances.size == casters.size

pub fn Samples.new(per_side: PerSide) -> Samples {
  count = per_side * per_side
  Samples {
    s: List.filled_by(count, point => position(point % per_side, per_side)),
    t: List.filled_by(count, point => position(point / per_side, per_side)),
    distances: List.filled(count, F64.infinity()),
    casters: List.filled(count, u32(0)),
  }
}

fn position(step: Int, per_side: PerSide) -> F64 { F64(2 * step + 1 - per_side) / F64(per_side) }

// Gives the caster each point that it shades, unless a nearer one has it. Ties go to the lower
// index, so it doesn't matter in what order shadows are added, or how often.
pub simd fn Samples.add_shadow(edit self, shadow: Shadow, caster: MirrorIndex) {
  for point in 0..@s.size {
    distance = shadow.distance_at(@s[point], @t[point])
    nearest = @distances[point]
    blamed = @casters[point]
    is_nearer = (distance < nearest) | ((distance == nearest) & (caster < blamed))
    @distances[point] = if is_nearer { distance } else { nearest }
    @casters[point] = if is_nearer { caster } else { blamed }
  }
}

// Adds each shaded point to the blame once, and leaves every point in the sun for the next mirror.
pub fn Samples.move_to(edit self, edit blame: Blame) {
  // Points that follow one another tend to have the same caster, so they're added together.
  var caster: MirrorIndex = 0, run: Size = 0
  for point in 0..@distances.size {
    is_shaded = @distances[point] < F64.infinity()
    if is_shaded & (@casters[point] != caster) {
      if run > 0 { blame.add(caster, run) }
      (caster, run) = (@casters[point], 0)
    }

    run += Int(is_shaded)
  }

  if run > 0 { blame.add(caster, run) }
  @distances.fill(F64.infinity())
}
