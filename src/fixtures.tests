// Single mirrors for the tests to share. Whole plants are in plants.tests.
import vectors { vec3 }
import ./tracking { Mirror, Outline, Pose, Shape, Vector }

pub const origin = vec3(0.0, 0.0, 0.0)
pub const upward = vec3(0.0, 0.0, 1.0)
pub const four_by_two = Shape { width: 4.0, height: 2.0 }

pub fn mirror_at(center: Vector, tower: Vector = origin) -> Mirror {
  Mirror.at(center, tower) else panic("the mirror is at the tower")
}

// A 4 by 2 mirror that faces the sun squarely.
pub fn facing_sun(x: F64, y: F64, z: F64) -> Outline {
  Outline {
    center: vec3(x, y, z),
    across: vec3(2.0, 0.0, 0.0),
    up: vec3(0.0, 1.0, 0.0),
    is_edge_on: false,
  }
}

// A 4 by 2 mirror that lies flat, with its face up if `face` is 1 and down if it's -1.
pub fn lying_at(x: F64, y: F64, z: F64, face: F64 = 1.0) -> Pose {
  (across, up) = (vec3(2.0 * face, 0.0, 0.0), vec3(0.0, 1.0, 0.0))
  Pose { center: vec3(x, y, z), across, up, normal: across.cross(up) }
}
