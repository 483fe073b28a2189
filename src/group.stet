// Sixteen mirrors that are near one another, laid out to fill the lanes of a vector.
import masks
import vectors { vec3 }
import ./blame { MirrorIndex }
import ./lanewise { lanes }
import ./tracking { Mirror }

// A group may have fewer than 16 mirrors. It repeats one of them in the spare lanes.
pub data Group {
  x: [F64; lanes],
  y: [F64; lanes],
  z: [F64; lanes],
  per_distance: [F64; lanes],
  indexes: [MirrorIndex; lanes],
  size: Int where 1 <= it <= lanes,

  // This has a bit for each mirror that has another's center within reach of its own.
  crowded: u16 = 0,
}

pub inline fn Group.mirror(self, lane: Int) -> Mirror {
  Mirror { from_tower: vec3(@x[lane], @y[lane], @z[lane]), per_distance: @per_distance[lane] }
}

// `index_at` says which of the mirrors goes in each lane.
pub fn Group.of(mirrors: [Mirror], size: Size, index_at: fn(Int) -> MirrorIndex) -> Group {
  zeros = [0.0; lanes]
  var group = Group { x: zeros, y: zeros, z: zeros, per_distance: zeros, indexes: [0; lanes], size }
  for lane in 0..lanes {
    index = index_at(min(lane, size - 1))
    Mirror { from_tower, per_distance } = mirrors[index]
    (group.x[lane], group.y[lane], group.z[lane]) = (from_tower.x, from_tower.y, from_tower.z)
    (group.per_distance[lane], group.indexes[lane]) = (per_distance, index)
  }

  group
}

// Returns a bit for each mirror that's within reach of a different one in the other group.
pub simd fn Group.near(self, other: Group, is_same: Bool, reach: F64) -> u16 {
  var found: u16 = 0
  for lane in 0..other.size {
    center = other.mirror(lane).from_tower
    near =
      masks.bitmask_x16(k => (@mirror(k).from_tower - center).length_squared() <= reach * reach)
    found |= near & ~(u16(is_same) << lane)
  }

  found & u16((1 << @size) - 1)
}
