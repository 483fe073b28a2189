// The sample points of one mirror, and the nearest caster that has been found for each.
import ./blame { Blame, MirrorIndex, points_of, total_points }
import ./shadow { Shadow }
import ./tracking { Weight }

pub type PerSide = Int where 1 <= it <= 1000

// The mirror is divided into equal rectangles, with a point at the center of each. Every field has
// a list of its own, so that the loop over the points is vectorized.
pub type Samples {
  s: List<F64>,
  t: List<F64>,
  distances: List<F64>,  // It's infinity for a point that's in the sun.
  casters: List<MirrorIndex>,
} where s.size == t.size == distances.size == casters.size

// Every one of this many by this many points is in the sun.
pub spec fn Samples.are_fresh(self, per_side: Int) -> Bool {
  @has_side(per_side) and every distance in @distances { distance == F64.infinity() }
}

pub spec fn Samples.has_side(self, per_side: Int) -> Bool { @s.size == per_side * per_side }

pub spec fn Samples.is_shaded(self, point: Int) -> Bool {
  0 <= point < @s.size and @distances[point] < F64.infinity()
}

pub spec fn Samples.shaded(self) -> Int {
  claim result == range_list(0, @s.size).count(point => @is_shaded(point))

  @distances.count(distance => distance < F64.infinity())
}

pub spec fn Samples.shaded_by(self, neighbor: MirrorIndex) -> Int {
  points_shaded_by(neighbor, @distances, @casters, @s.size)
}

pub fn Samples.new(per_side: PerSide) -> Samples {
  claim result.are_fresh(per_side)

  count = per_side * per_side
  Samples {
    s: List.filled_by(count, point => position(point % per_side, per_side)),
    t: List.filled_by(count, point => position(point / per_side, per_side)),
    distances: List.filled(count, F64.infinity()),
    casters: List.filled(count, u32(0)),
  }
}

pub inline fn Samples.has_caster(self, point: Int) -> Bool {
  claim result == @is_shaded(point)

  @distances[point] < F64.infinity()
}

pub fn position(step: Int, per_side: PerSide) -> F64 {
  F64(2 * step + 1 - per_side) / F64(per_side)
}

// Gives the caster each point that it shades, unless a nearer one has it. Ties go to the lower
// index, so it doesn't matter in what order shadows are added, or how often.
pub simd fn Samples.add_shadow(edit self, shadow: Shadow, caster: MirrorIndex) {
  claim every point in 0..@s.size {
    distance = shadow.distance_at(@s[point], @t[point])
    (nearest, blamed) = ((old @distances)[point], (old @casters)[point])
    if distance < nearest or (distance == nearest and caster < blamed) {
      identical(@distances[point], distance) and @casters[point] == caster
    } else {
      identical(@distances[point], nearest) and @casters[point] == blamed
    }
  }

  for point in 0..@s.size {
    distance = shadow.distance_at(@s[point], @t[point])
    nearest = @distances[point]
    blamed = @casters[point]
    is_nearer = (distance < nearest) | ((distance == nearest) & (caster < blamed))
    @distances[point] = if is_nearer { distance } else { nearest }
    @casters[point] = if is_nearer { caster } else { blamed }
  }
}

// Puts each point back in the sun unless `keep` is true of its column and row.
pub inline fn Samples.keep_only(edit self, per_side: PerSide, keep: fn(Int, Int) -> Bool) {
  proved require @has_side(per_side)
  claim @has_side(per_side) and @casters == old @casters
  claim every point, distance in @distances {
    identical(
      distance,
      if keep(point % per_side, point / per_side) {
        (old @distances)[point]
      } else {
        F64.infinity()
      },
    )
  }

  for row in 0..per_side {
    invariant every point, distance in @distances {
      identical(
        distance,
        if point >= row * per_side or keep(point % per_side, point / per_side) {
          (old @distances)[point]
        } else {
          F64.infinity()
        },
      )
    }

    for column in 0..per_side {
      invariant every point, distance in @distances {
        identical(
          distance,
          if point >= row * per_side + column or keep(point % per_side, point / per_side) {
            (old @distances)[point]
          } else {
            F64.infinity()
          },
        )
      }

      edit distance = @distances[row * per_side + column]
      distance = if keep(column, row) { distance } else { F64.infinity() }
    }
  }
}

// Adds the weight to the blame once for each shaded point, and leaves every point in the sun for
// the next mirror.
pub fn Samples.move_to(edit self, edit blame: Blame, weight: Weight) {
  claim total_points(blame.shares) == total_points(old blame.shares) + weight * (old self).shaded()
  claim every neighbor: MirrorIndex {
    points_of(blame.shares, neighbor)
      == points_of(old blame.shares, neighbor) + weight * (old self).shaded_by(neighbor)
  }

  claim every distance in @distances { distance == F64.infinity() }

  // Points that follow one another tend to have the same caster, so they're added together.
  var caster: MirrorIndex = 0, run: Size = 0
  for point in 0..@distances.size {
    invariant total_points(blame.shares) + weight * run
      == total_points(old blame.shares)
        + weight * @distances[..point].count(distance => distance < F64.infinity())
    invariant every neighbor: MirrorIndex {
      points_of(blame.shares, neighbor) + (if neighbor == caster { weight * run } else { 0 })
        == points_of(old blame.shares, neighbor)
          + weight * points_shaded_by(neighbor, @distances, @casters, point)
    }

    is_shaded = @distances[point] < F64.infinity()
    if is_shaded & (@casters[point] != caster) {
      if run > 0 { blame.add(caster, weight * run) }
      (caster, run) = (@casters[point], 0)
    }

    run += Int(is_shaded)
  }

  if run > 0 { blame.add(caster, weight * run) }
  @distances.fill(F64.infinity())
}

// How many of the first `count` points are shaded, with this neighbor as the nearest caster.
spec fn points_shaded_by(
  neighbor: MirrorIndex,
  distances: [F64],
  casters: [MirrorIndex],
  count: Int,
) -> Int {
  if count <= 0 or count > distances.size or count > casters.size { return 0 }
  is_its = distances[count - 1] < F64.infinity() and casters[count - 1] == neighbor
  points_shaded_by(neighbor, distances, casters, count - 1) + Int(is_its)
}
