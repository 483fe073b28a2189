// The sample points of one mirror, and the caster that's to blame for each.
import ./blame { Blame, MirrorIndex, points_of, total_points }
import ./lanewise { lower }
import ./shadow { Caster, is_tied, micrometer }
import ./tracking { Weight }

pub type PerSide = Int where 1 <= it <= 1000

// The mirror is divided into equal rectangles, with a point at the center of each. Every field has
// a list of its own, so that the loop over the points is vectorized.
pub type Samples {
  s: List<F64>,
  t: List<F64>,
  distances: List<F64>,  // To the nearest caster, or infinity for a point that's in the sun.
  casters: List<MirrorIndex>,
} where s.size == t.size == distances.size == casters.size

// Every one of this many by this many points is in the sun.
pub spec fn Samples.are_fresh(self, per_side: Int) -> Bool {
  @has_side(per_side) and every distance in @distances { distance == F64.infinity() }
}

pub spec fn Samples.has_side(self, per_side: Int) -> Bool { @s.size == per_side * per_side }

pub spec fn Samples.is_shaded(self, point: Int) -> Bool {
  0 <= point < @s.size and @distances[point] < F64.infinity()
}

pub spec fn Samples.shaded(self) -> Int {
  claim result == range_list(0, @s.size).count(point => @is_shaded(point))

  @distances.count(distance => distance < F64.infinity())
}

pub spec fn Samples.shaded_by(self, neighbor: MirrorIndex) -> Int {
  points_shaded_by(neighbor, @distances, @casters, @s.size)
}

pub fn Samples.new(per_side: PerSide) -> Samples {
  claim result.are_fresh(per_side)

  count = per_side * per_side
  Samples {
    s: List.filled_by(count, point => position(point % per_side, per_side)),
    t: List.filled_by(count, point => position(point / per_side, per_side)),
    distances: List.filled(count, F64.infinity()),
    casters: List.filled(count, u32(0)),
  }
}

pub inline fn Samples.has_caster(self, point: Int) -> Bool {
  claim result == @is_shaded(point)

  @distances[point] < F64.infinity()
}

pub fn position(step: Int, per_side: PerSide) -> F64 {
  F64(2 * step + 1 - per_side) / F64(per_side)
}

// Gives each shaded point to the first-listed caster that ties with its nearest. It goes from the
// last listed to the first, so any that ties with the nearest so far takes over.
pub simd fn Samples.add_shadows(edit self, edit casters: [Caster]) {
  proved require every distance in @distances { distance == F64.infinity() }
  claim @are_blamed_on(casters) and is_permutation(casters, old casters)

  casters.sort_by_int(caster => caster.index)
  for at, caster in reverse casters {
    invariant @are_blamed_on(casters[at..])

    @add_shadow(caster)
  }
}

// Each point has the distance to its nearest caster, and is blamed on the first listed that ties.
spec fn Samples.are_blamed_on(self, casters: [Caster]) -> Bool {
  every point, nearest in @distances {
    (s, t, blamed) = (@s[point], @t[point], @casters[point])
    (every caster in casters { nearest <= caster.shadow.distance_at(s, t) })
      and (nearest == F64.infinity()
        or ((any caster in casters { nearest == caster.shadow.distance_at(s, t) })
          and (any caster in casters { caster.index == blamed and ties(caster, s, t, nearest) })
          and every caster in casters {
            caster.index >= blamed or not ties(caster, s, t, nearest)
          }))
  }
}

spec fn ties(caster: Caster, s: F64, t: F64, nearest: F64) -> Bool {
  caster.shadow.distance_at(s, t) <= nearest + micrometer
}

inline fn Samples.add_shadow(edit self, caster: Caster) {
  claim every point in 0..@s.size {
    distance = caster.shadow.distance_at(@s[point], @t[point])
    identical(@distances[point], lower(distance, (old @distances)[point]))
      and @casters[point]
        == if is_tied(distance, @distances[point]) { caster.index } else { (old @casters)[point] }
  }

  for point in 0..@s.size {
    distance = caster.shadow.distance_at(@s[point], @t[point])
    nearest = lower(distance, @distances[point])
    @distances[point] = nearest
    @casters[point] = if is_tied(distance, nearest) { caster.index } else { @casters[point] }
  }
}

// Puts each point back in the sun unless `keep` is true of its column and row.
pub inline fn Samples.keep_only(edit self, per_side: PerSide, keep: fn(Int, Int) -> Bool) {
  proved require @has_side(per_side)
  claim @has_side(per_side) and @casters == old @casters
  claim every point, distance in @distances {
    identical(
      distance,
      if keep(point % per_side, point / per_side) {
        (old @distances)[point]
      } else {
        F64.infinity()
      },
    )
  }

  for row in 0..per_side {
    invariant every point, distance in @distances {
      identical(
        distance,
        if point >= row * per_side or keep(point % per_side, point / per_side) {
          (old @distances)[point]
        } else {
          F64.infinity()
        },
      )
    }

    for column in 0..per_side {
      invariant every point, distance in @distances {
        identical(
          distance,
          if point >= row * per_side + column or keep(point % per_side, point / per_side) {
            (old @distances)[point]
          } else {
            F64.infinity()
          },
        )
      }

      edit distance = @distances[row * per_side + column]
      distance = if keep(column, row) { distance } else { F64.infinity() }
    }
  }
}

// Adds the weight to the blame once for each shaded point, and leaves every point in the sun for
// the next mirror.
pub fn Samples.move_to(edit self, edit blame: Blame, weight: Weight) {
  claim total_points(blame.shares) == total_points(old blame.shares) + weight * (old self).shaded()
  claim every neighbor: MirrorIndex {
    points_of(blame.shares, neighbor)
      == points_of(old blame.shares, neighbor) + weight * (old self).shaded_by(neighbor)
  }

  claim every distance in @distances { distance == F64.infinity() }

  // Points that follow one another tend to have the same caster, so they're added together.
  var caster: MirrorIndex = 0, run: Size = 0
  for point in 0..@distances.size {
    invariant total_points(blame.shares) + weight * run
      == total_points(old blame.shares)
        + weight * @distances[..point].count(distance => distance < F64.infinity())
    invariant every neighbor: MirrorIndex {
      points_of(blame.shares, neighbor) + (if neighbor == caster { weight * run } else { 0 })
        == points_of(old blame.shares, neighbor)
          + weight * points_shaded_by(neighbor, @distances, @casters, point)
    }

    is_shaded = @distances[point] < F64.infinity()
    if is_shaded & (@casters[point] != caster) {
      if run > 0 { blame.add(caster, weight * run) }
      (caster, run) = (@casters[point], 0)
    }

    run += Int(is_shaded)
  }

  if run > 0 { blame.add(caster, weight * run) }
  @distances.fill(F64.infinity())
}

// How many of the first `count` points are shaded, and blamed on this neighbor.
spec fn points_shaded_by(
  neighbor: MirrorIndex,
  distances: [F64],
  casters: [MirrorIndex],
  count: Int,
) -> Int {
  if count <= 0 or count > distances.size or count > casters.size { return 0 }
  is_its = distances[count - 1] < F64.infinity() and casters[count - 1] == neighbor
  points_shaded_by(neighbor, distances, casters, count - 1) + Int(is_its)
}
