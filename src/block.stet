// Sixteen mirrors that are near one another, laid out to fill the lanes of a vector.
import arrays
import masks
import vectors { vec3 }
import ./blame { MirrorIndex }
import ./tracking { Mirror }

pub const lanes = 16

// A block may have fewer than 16 mirrors. It repeats one of them in the spare lanes.
pub data Block {
  x: [F64; lanes],
  y: [F64; lanes],
  z: [F64; lanes],
  per_distance: [F64; lanes],
  indexes: [MirrorIndex; lanes],
  size: Int where 1 <= it <= lanes,

  // This has a bit for each mirror that has another's center within reach of its own.
  crowded: u16 = 0,
}

pub inline fn Block.mirror(self, lane: Int) -> Mirror {
  Mirror { from_tower: vec3(@x[lane], @y[lane], @z[lane]), per_distance: @per_distance[lane] }
}

// `index_at` says which of the mirrors goes in each lane.
pub fn Block.of(mirrors: [Mirror], size: Size, index_at: fn(Int) -> MirrorIndex) -> Block {
  indexes: [MirrorIndex; lanes] = arrays.filled_by(lane => index_at(min(lane, size - 1)))
  Block {
    x: arrays.map(indexes, index => mirrors[index].from_tower.x),
    y: arrays.map(indexes, index => mirrors[index].from_tower.y),
    z: arrays.map(indexes, index => mirrors[index].from_tower.z),
    per_distance: arrays.map(indexes, index => mirrors[index].per_distance),
    indexes,
    size,
  }
}

// Returns a bit for each mirror that's within reach of a different one in the other block.
pub simd fn Block.near(self, other: Block, is_same: Bool, reach: F64) -> u16 {
  var found: u16 = 0
  for lane in 0..other.size {
    center = other.mirror(lane).from_tower
    near =
      masks.bitmask_x16(k => (@mirror(k).from_tower - center).length_squared() <= reach * reach)
    found |= near & ~(u16(is_same) << lane)
  }

  found & u16((1 << @size) - 1)
}

// These take one vector instruction, where `max` and `min` take three to deal with NaNs.
pub inline fn higher<T: Ordered + Plain>(a: T, b: T) -> T {
  if a > b { a } else { b }
}

pub inline fn lower<T: Ordered + Plain>(a: T, b: T) -> T {
  if a < b { a } else { b }
}
