// Turns a mirror so that it reflects the sun onto the tower, and projects it as the sun sees it.
//
// Lengths are in meters. On the ground, x is east, y is north and z is up. In the sun's view, x is
// to the right, y is up and z is toward the sun, so a point can only be shaded from a greater z.
import vectors { Vec3, vec3 }

pub type Vector = Vec3<F64>

// These ranges are far wider than any plant needs. They keep rounding errors much smaller than the
// margin that's left around each outline in the grid.
pub type Coordinate = F64 where -1e8 <= it <= 1e8, "must be from -100000000 to 100000000 meters"
pub type Side = F64 where 0.001 <= it <= 1000.0, "must be from 0.001 to 1000 meters"

pub type Azimuth = F64 where -360.0 <= it <= 360.0, "must be from -360 to 360 degrees"
pub type Elevation = F64 where 0.0 <= it <= 90.0, "must be from 0 to 90 degrees"

// A sun counts as if it were listed this many times.
pub type Weight = Int where 1 <= it <= 100_000

// The azimuth is clockwise from north, and the elevation is above the horizon.
pub data Sun { azimuth: Azimuth, elevation: Elevation, weight: Weight = 1 }

// Every mirror is a flat rectangle of this size, whose top and bottom edges stay level.
pub data Shape { width: Side, height: Side }

pub fn Shape.diagonal(self) -> F64 { @width.hypot(@height) }

// Where a mirror's center is. It's measured from the tower, so that large map coordinates cost no
// precision later. `per_distance` is 1 over its distance from there.
pub data Mirror { from_tower: Vector, per_distance: F64 }

// Returns none if the mirror is within a millimeter of the tower, where it has nothing to aim at.
pub fn Mirror.at(center: Vector, tower: Vector) -> Mirror? {
  from_tower = center - tower
  distance = from_tower.length()
  if distance < 0.001 { return none }
  Mirror { from_tower, per_distance: 1.0 / distance }
}

// The direction of the tower.
pub inline fn Mirror.aim(self) -> Vector { @from_tower.scale(-@per_distance) }

// The axes of the sun's view, in ground coordinates.
pub data View { right: Vector, up: Vector, sunward: Vector }

pub fn View.from(sun: Sun) -> View {
  azimuth = sun.azimuth.to_radians()
  elevation = sun.elevation.to_radians()
  right = vec3(-azimuth.cos(), azimuth.sin(), 0.0)
  sunward = vec3(azimuth.sin() * elevation.cos(), azimuth.cos() * elevation.cos(), elevation.sin())
  View { right, up: sunward.cross(right), sunward }
}

pub inline fn View.project(self, ground: Vector) -> Vector {
  vec3(ground.dot(@right), ground.dot(@up), ground.dot(@sunward))
}

// A sun as the survey and blocking take it.
pub data WeightedView { view: View, weight: Weight }

pub fn WeightedView.from(sun: Sun) -> WeightedView {
  WeightedView { view: View.from(sun), weight: sun.weight }
}

// Suns that follow one another in this order tend to blame the same neighbors.
pub fn views_of(suns: [Sun]) -> List<WeightedView> {
  suns.sorted_by(sun => sun.azimuth).map(sun => WeightedView.from(sun))
}

// A mirror in the sun's view. Its points are `center + s * across + t * up`, for s and t from -1
// to 1. One that's edge-on to the sun casts no shadow.
pub data Outline { center: Vector, across: Vector, up: Vector, is_edge_on: Bool }

// An angle of less than this many radians is treated as none.
pub const tiny_angle = 1e-6

pub inline fn Mirror.outline(self, shape: Shape, view: View) -> Outline {
  Axes { level, slope, is_edge_on } = @axes(view)
  Outline {
    center: view.project(@from_tower),
    across: view.project(level).scale(shape.width / 2.0),
    up: view.project(slope).scale(shape.height / 2.0),
    is_edge_on,
  }
}

// The same rectangle as an outline, in ground coordinates. Its normal is `across.cross(up)`, whose
// length is a quarter of its area.
pub data Pose { center: Vector, across: Vector, up: Vector, normal: Vector }

pub inline fn Mirror.pose(self, shape: Shape, view: View) -> Pose {
  Axes { level, slope, .. } = @axes(view)
  (across, up) = (level.scale(shape.width / 2.0), slope.scale(shape.height / 2.0))
  Pose { center: @from_tower, across, up, normal: across.cross(up) }
}

// The directions of a mirror's edges, in ground coordinates.
data Axes { level: Vector, slope: Vector, is_edge_on: Bool }

inline fn Mirror.axes(self, view: View) -> Axes {
  // The mirror faces halfway between the sun and the tower. If those are opposite each other, any
  // direction at right angles to them would do, so it takes the highest.
  halfway = view.sunward + @aim()
  length = halfway.length()
  is_edge_on = length < tiny_angle
  normal = if is_edge_on { view.up } else { halfway.scale(1.0 / length) }

  // Every edge of a mirror that lies flat is level, so its width is taken to run east and west.
  tilt = normal.xy().length()
  level = if tilt < tiny_angle {
    vec3(1.0, 0.0, 0.0)
  } else {
    vec3(-normal.y, normal.x, 0.0).scale(1.0 / tilt)
  }

  Axes { level, slope: normal.cross(level), is_edge_on }
}
