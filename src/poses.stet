// The mirrors' poses under one sun. A block's are worked out when one of them is first needed.
import vectors { vec3 }
import ./block { Block, lanes }
import ./field { Field }
import ./tracking { Pose, Shape, Sun, Vector, View }

pub type Poses {
  view: View = View.from(Sun { azimuth: 0.0, elevation: 0.0 }),

  // These have an item for each block.
  poses: List<BlockPoses>,
  is_known: List<Bool>,
}

pub fn Poses.new(field: Field) -> Poses {
  blocks = field.blocks.size
  Poses { poses: List.filled(blocks, BlockPoses {}), is_known: List.filled(blocks, false) }
}

// Forgets the last sun's poses.
pub fn Poses.reset(edit self, view: View) {
  @view = view
  @is_known.fill(false)
}

pub inline fn Poses.at(edit self, field: Field, place: Size) -> Pose {
  (number, lane) = (place / lanes, place % lanes)
  if not @is_known[number] {
    @poses[number].aim(field.blocks[number], field.shape, @view)
    @is_known[number] = true
  }

  known = @poses[number]
  Pose {
    center: field.mirror_at(place).from_tower,
    across: known.across.at(lane),
    up: known.up.at(lane),
    normal: known.normal.at(lane),
  }
}

type BlockPoses {
  across: Vectors = Vectors {},
  up: Vectors = Vectors {},
  normal: Vectors = Vectors {},
}

simd fn BlockPoses.aim(edit self, block: Block, shape: Shape, view: View) {
  for k in 0..lanes {
    pose = block.mirror(k).pose(shape, view)
    @across.set(k, pose.across)
    @up.set(k, pose.up)
    @normal.set(k, pose.normal)
  }
}

// A vector for each lane.
type Vectors {
  x: [F64; lanes] = [0.0; lanes],
  y: [F64; lanes] = [0.0; lanes],
  z: [F64; lanes] = [0.0; lanes],
}

inline fn Vectors.at(self, lane: Int) -> Vector { vec3(@x[lane], @y[lane], @z[lane]) }

inline fn Vectors.set(edit self, lane: Int, one: Vector) {
  (@x[lane], @y[lane], @z[lane]) = (one.x, one.y, one.z)
}
