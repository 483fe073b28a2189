// Made-up plants, and the plain way to count their points, for the tests of shade and of blocking.
import random
import vectors { vec3 }
import ./blame { Blame }
import ./field { Choice }
import ./tracking { Mirror, Shape, Sun, Vector }

// For each mirror, how many of its points are blamed on each neighbor.
pub type Counts = List<Map<Int, Int>>

pub data Plant { shape: Shape, mirrors: List<Mirror> }

pub type FewPerSide = Int where 1 <= it <= 5
pub const heliostat = Shape { width: 12.0, height: 10.0 }

pub fn counts_of(blame: Blame) -> Map<Int, Int> {
  Map.of(blame.shares, share => (Int(share.neighbor), Int(share.points)))
}

pub fn plant_of(shape: Shape, centers: [Vector], tower: Vector) -> Plant {
  Plant { shape, mirrors: centers.filter_map(center => Mirror.at(center, tower)) }
}

// Asks `distance` about every point of every mirror and every other mirror, and blames the first
// that's no more than a micrometer beyond the nearest.
pub fn count_every_pair(
  count: Int,
  per_side: Int,
  weight: Int,
  distance: fn(Int, Int, F64, F64) -> F64,
) -> Counts {
  steps = List.filled_by(per_side, step => F64(2 * step + 1 - per_side) / F64(per_side))
  var counts = List.filled_by(count, _ => Map<Int, Int>())
  for receiver in 0..count {
    for s in steps {
      for t in steps {
        var nearest = F64.infinity(), hits = List<(Int, F64)>()
        for caster in 0..count {
          if caster == receiver { continue }
          found = distance(caster, receiver, s, t)
          if found.is_finite() { hits.push((caster, found)) }
          nearest = min(nearest, found)
        }

        (neighbor, _) = hits.first_where(((_, found)) => found - nearest <= 1e-6) else continue
        counts[receiver].get_or_insert(neighbor, 0) += weight
      }
    }
  }

  counts
}

// Mirrors on a patch of rough ground, so close together that most are shaded and some collide.
pub fn scattered(edit rng: random.Rng, count: Size, spread: F64) -> List<Vector> {
  var centers = List<Vector>()
  for _ in 0..count {
    centers.push(
      vec3((rng.float() - 0.5) * spread, (rng.float() - 0.5) * spread, rng.float() * 4.0)
    )
  }

  centers
}

// Mirrors in rows, which is how a real plant has them. With no jitter, many points are on edges.
pub fn in_rows(
  edit rng: random.Rng,
  columns: Int,
  rows: Int,
  spacing: F64,
  jitter: F64,
) -> List<Vector> {
  var centers = List<Vector>()
  for at in 0..columns * rows {
    spot = vec3(F64(at % columns), F64(at / columns), 0.0).scale(spacing)
    centers.push(spot + vec3(rng.float(), rng.float(), rng.float()).scale(jitter))
  }

  centers
}

// Mirrors that tie, in no order. Some are on the plane x = 0 and some are each other's reflections
// in it, so their ties are exact if the sun and the tower are in it too. Others are in clusters a
// few micrometers wide, where one may tie with a second, and that with a third, but not with both.
pub fn with_ties(edit rng: random.Rng, shape: Shape) -> List<Vector> {
  var centers = List<Vector>()
  for _ in 0..3 {
    spots = List.filled_by(
      3,
      _ => vec3(rng.float() - 0.5, 8.0 * rng.float(), rng.float()).scale(shape.width / 2.0),
    )
    centers.extend([Vector { ..spots[0], x: 0.0 }, spots[1], Vector { ..spots[1], x: -spots[1].x }])
    for _ in 0..4 {
      centers.push(spots[2] + vec3(rng.float(), rng.float(), rng.float()).scale(3e-6))
    }
  }

  rng.shuffle(edit centers)
  centers
}

// A sun in the plane x = 0, written in any of the ways that it can be.
pub fn north_or_south(edit rng: random.Rng) -> Sun {
  Sun { azimuth: F64(rng.below(5) - 2) * 180.0, elevation: rng.float() * 90.0 }
}

// Most are low, where the shadows are long.
pub fn random_sun(edit rng: random.Rng) -> Sun {
  Sun { azimuth: rng.float() * 360.0, elevation: rng.float().powi(3) * 90.0 }
}

// A number from `least` to 1, which is as likely to be of one order of magnitude as of another.
pub fn of_any_order(edit rng: random.Rng, least: F64) -> F64 { least.pow(rng.float()) }

pub fn either_sign(edit rng: random.Rng) -> F64 { F64(2 * rng.below(2) - 1) }

// Chooses anything from a mirror or two to nearly all of them.
pub fn random_choice(edit rng: random.Rng, count: Size) -> Choice {
  share = of_any_order(edit rng, 0.02)
  List.filled_by(count, _ => rng.float() < share)
}

// The same counts, but with none for the mirrors that weren't chosen.
pub fn just_chosen(counts: Counts, choice: Choice) -> Counts {
  List.filled_by(counts.size, mirror => if choice[mirror] { counts[mirror] } else { Map() })
}
