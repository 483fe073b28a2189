// The test of one pair of mirrors: where the caster's shadow falls on the receiver.
//
// A mirror that blocks reflected light casts a shadow too, along the rays to the tower.
import vectors { vec3 }
import ./blame { MirrorIndex }
import ./tracking { Outline, Pose, Shape, Vector, tiny_angle }

// A caster has to be more than this many meters away. Otherwise rounding would decide whether two
// mirrors in the same plane shade each other.
const least_distance = 1e-6

// A mirror that a ray meets no more than this many meters beyond the nearest ties with it.
// Otherwise rounding would decide which of two that are equally far is blamed.
pub const tie_distance = 1e-6

pub inline fn is_tied(distance: F64, nearest: F64) -> Bool { distance <= nearest + tie_distance }

// The claims about ties give the rule's own figure, and don't use `tie_distance`. If they did, a
// slip in that would change them along with the code, and they'd still be proved.
pub const micrometer = 1e-6

// The ray from the receiver's point (s, t) meets the caster's plane at
// `middle + s * per_s + t * per_t`. There, x and y are the caster's own s and t, and z is how far
// the ray has gone.
pub type Shadow { middle: Vector, per_s: Vector, per_t: Vector }

// A mirror that may be in the way of a receiver's rays, to the sun or the tower, and its shadow.
pub data Caster { index: MirrorIndex, shadow: Shadow }

// Returns none if the caster is edge-on to the sun.
pub inline fn Shadow.cast(caster: Outline, receiver: Outline) -> Shadow? {
  if caster.is_edge_on { return none }

  per_area = 1.0 / caster.across.xy().cross(caster.up.xy())
  Shadow {
    middle: follow_ray(receiver.center - caster.center, caster, per_area),
    per_s: follow_ray(receiver.across, caster, per_area),
    per_t: follow_ray(receiver.up, caster, per_area),
  }
}

inline fn follow_ray(from_center: Vector, caster: Outline, per_area: F64) -> Vector {
  s = from_center.xy().cross(caster.up.xy()) * per_area
  t = caster.across.xy().cross(from_center.xy()) * per_area
  vec3(s, t, s * caster.across.z + t * caster.up.z - from_center.z)
}

// The same for rays in any direction. Returns none if the caster is edge-on to them.
pub inline fn Shadow.along(ray: Vector, caster: Pose, receiver: Pose, shape: Shape) -> Shadow? {
  area = caster.normal.dot(ray)
  if area.abs() < tiny_angle * shape.width * shape.height / 4.0 { return none }

  per_area = 1.0 / area
  rows = [caster.up.cross(ray), ray.cross(caster.across), caster.normal]
  Shadow {
    middle: solve(receiver.center - caster.center, rows, per_area),
    per_s: solve(receiver.across, rows, per_area),
    per_t: solve(receiver.up, rows, per_area),
  }
}

// Cramer's rule, for `from_center + z * ray == x * across + y * up`.
inline fn solve(from_center: Vector, rows: [Vector; 3], per_area: F64) -> Vector {
  vec3(from_center.dot(rows[0]), from_center.dot(rows[1]), -from_center.dot(rows[2]))
    .scale(per_area)
}

// Returns the distance from the receiver's point (s, t) to the caster, along its ray, or infinity
// if the caster doesn't shade that point.
pub inline fn Shadow.distance_at(self, s: F64, t: F64) -> F64 {
  hit = @middle + @per_s.scale(s) + @per_t.scale(t)
  is_shaded = (hit.x.abs() <= 1.0) & (hit.y.abs() <= 1.0) & (hit.z > least_distance)
  if is_shaded { hit.z } else { F64.infinity() }
}

// Returns true if the whole receiver is beside the caster or in front of it. The sums are in the
// same order as in `distance_at`, so rounding can't make the two disagree.
pub inline fn Shadow.misses(self) -> Bool {
  (@middle.x.abs() - @per_s.x.abs() - @per_t.x.abs() > 1.0)
    | (@middle.y.abs() - @per_s.y.abs() - @per_t.y.abs() > 1.0)
    | (@middle.z + @per_s.z.abs() + @per_t.z.abs() <= least_distance)
}

// Returns true if the caster is well to one side of the whole receiver.
pub inline fn Shadow.is_well_aside(self) -> Bool {
  (@middle.x.abs() - @per_s.x.abs() - @per_t.x.abs() > 1.01)
    | (@middle.y.abs() - @per_s.y.abs() - @per_t.y.abs() > 1.01)
}

// The least distance toward the sun from any point of the receiver to the caster's plane.
pub inline fn Shadow.least_gap(self) -> F64 { @middle.z - @per_s.z.abs() - @per_t.z.abs() }
