// The mirrors' poses under one sun. A group's are worked out when one of them is first needed.
import vectors { vec3 }
import ./field { Field }
import ./group { Group }
import ./lanewise { lanes }
import ./tracking { Pose, Shape, Sun, Vector, View }

pub type Poses {
  pub readonly view: View = View.from(Sun { azimuth: 0.0, elevation: 0.0 }),

  // These have an item for each group.
  poses: List<GroupPoses>,
  is_known: List<Bool>,
}

pub fn Poses.new(field: Field) -> Poses {
  groups = field.groups.size
  Poses { poses: List.filled(groups, GroupPoses {}), is_known: List.filled(groups, false) }
}

// Every pose that's known is that of the field's mirror under this sun.
pub spec fn Poses.are_for(self, field: Field, view: View) -> Bool {
  identical(@view, view) and every number, is_known in @is_known {
    if is_known {
      number < min(@poses.size, field.groups.size)
        and @poses[number].are_for(field.groups[number], field.shape, view, lanes)
    }
  }
}

// Forgets the last sun's poses.
pub fn Poses.reset(edit self, view: View) {
  claim every field: Field { @are_for(field, view) }

  @view = view
  @is_known.fill(false)
}

pub inline fn Poses.at(edit self, field: Field, place: Size) -> Pose {
  proved require @are_for(field, @view)
  claim @are_for(field, old @view)
  claim identical(result, field.mirror_at(place).pose(field.shape, @view))

  (number, lane) = (place / lanes, place % lanes)
  if not @is_known[number] {
    @poses[number].aim(field.groups[number], field.shape, @view)
    @is_known[number] = true
  }

  @poses[number].at(field.groups[number], lane)
}

type GroupPoses {
  across: Vectors = Vectors {},
  up: Vectors = Vectors {},
  normal: Vectors = Vectors {},
}

inline fn GroupPoses.at(self, group: Group, lane: Int) -> Pose {
  Pose {
    center: group.mirror(lane).from_tower,
    across: @across.at(lane),
    up: @up.at(lane),
    normal: @normal.at(lane),
  }
}

spec fn GroupPoses.are_for(self, group: Group, shape: Shape, view: View, count: Int) -> Bool {
  every lane in 0..min(count, lanes) {
    identical(@at(group, lane), group.mirror(lane).pose(shape, view))
  }
}

simd fn GroupPoses.aim(edit self, group: Group, shape: Shape, view: View) {
  claim @are_for(group, shape, view, lanes)

  for k in 0..lanes {
    pose = group.mirror(k).pose(shape, view)
    @across.set(k, pose.across)
    @up.set(k, pose.up)
    @normal.set(k, pose.normal)
  }
}

// A vector for each lane.
type Vectors {
  x: [F64; lanes] = [0.0; lanes],
  y: [F64; lanes] = [0.0; lanes],
  z: [F64; lanes] = [0.0; lanes],
}

inline fn Vectors.at(self, lane: Int) -> Vector { vec3(@x[lane], @y[lane], @z[lane]) }

inline fn Vectors.set(edit self, lane: Int, one: Vector) {
  (@x[lane], @y[lane], @z[lane]) = (one.x, one.y, one.z)
}
