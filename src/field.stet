// The mirrors, in an order that keeps neighbors together.
//
// A position in that order is called a place. Sixteen places make a block, which fills the lanes of
// a vector, and a run of blocks makes a tile, which one core surveys at a time.
import arrays
import masks
import parallel
import sorted
import vectors { vec3 }
import ./blame { MirrorIndex }
import ./tracking { Mirror, Shape, Vector }

pub const lanes = 16

// The last block may have fewer than 16 mirrors. It repeats one of them in the spare lanes.
pub data Block {
  x: [F64; lanes],
  y: [F64; lanes],
  z: [F64; lanes],
  per_distance: [F64; lanes],
  indexes: [MirrorIndex; lanes],
  size: Int where 1 <= it <= lanes,

  // This has a bit for each mirror that has another's center within reach of its own.
  crowded: u16 = 0,
}

pub inline fn Block.mirror(self, lane: Int) -> Mirror {
  Mirror { from_tower: vec3(@x[lane], @y[lane], @z[lane]), per_distance: @per_distance[lane] }
}

// A box on the ground that holds some mirrors' centers.
pub data Extent { low: Vector, high: Vector }

pub inline fn Extent.middle(self) -> Vector { (@low + @high).scale(0.5) }

inline fn Extent.half_size(self) -> Vector { (@high - @low).scale(0.5) }

fn extent_of(count: Size, part: fn(Int) -> Extent) -> Extent {
  var whole = part(0)
  for at in 1..count {
    next = part(at)
    whole = Extent { low: whole.low.min(next.low), high: whole.high.max(next.high) }
  }

  whole
}

inline fn point(center: Vector) -> Extent { Extent { low: center, high: center } }

// A node of a tree over the blocks, with the middle and half the size of each child's extent.
type Node { middles: [[F64; lanes]; 3], half_sizes: [[F64; lanes]; 3], size: Int }

fn Node.over(children: [Extent]) -> Node {
  var node = Node { middles: [[0.0; lanes]; 3], half_sizes: [[0.0; lanes]; 3], size: children.size }
  for lane, child in children {
    for axis in 0..3 {
      node.middles[axis][lane] = components(child.middle())[axis]
      node.half_sizes[axis][lane] = components(child.half_size())[axis]
    }
  }

  node
}

inline fn components(vector: Vector) -> [F64; 3] { [vector.x, vector.y, vector.z] }

pub data Tile { first_block: Size, end_block: Size, size: Size, extent: Extent }

pub type Field {
  pub readonly shape: Shape,
  pub readonly diagonal: F64,
  pub readonly blocks: List<Block>,
  pub readonly tiles: List<Tile>,

  // Every tile but the last has this many mirrors.
  pub readonly tile_size: Size,

  // The place of each mirror, by its index in the input.
  pub readonly places: List<u32>,

  // The children of the first level's nodes are blocks, and the last level has only the root.
  levels: List<List<Node>>,
}

// A larger tile has less border for its area, but has to fit in a core's cache.
const largest_tile = 2048
const smallest_tile = 64

// A small field has smaller tiles, so that there are enough to share among the cores.
const least_tiles = 16

pub fn Field.new(shape: Shape, mirrors: [Mirror]) -> Field {
  var tile_size = largest_tile
  while tile_size > smallest_tile and mirrors.size < least_tiles * tile_size { tile_size /= 2 }

  var order = List.filled_by(mirrors.size, index => u64(index))
  arrange(edit order, mirrors)
  var places = List.filled(mirrors.size, u32(0))
  for place, item in order { places[index_of(item)] = u32(place) }

  blocks = parallel.filled_by(
    order.size.ceil_div(lanes),
    block => block_of(order[block * lanes..min((block + 1) * lanes, order.size)], mirrors),
  )
  extents = blocks.map(block => extent_of(block.size, lane => point(block.mirror(lane).from_tower)))
  tiles = List.filled_by(mirrors.size.ceil_div(tile_size), tile => {
    first_block = tile * tile_size / lanes
    size = min(tile_size, mirrors.size - tile * tile_size)
    count = size.ceil_div(lanes)
    extent = extent_of(count, at => extents[first_block + at])
    Tile { first_block, end_block: first_block + count, size, extent }
  })

  var field = Field {
    shape,
    diagonal: shape.diagonal(),
    blocks,
    tiles,
    tile_size,
    places,
    levels: levels_over(extents),
  }

  crowded = parallel.filled_by(extents.size, block => field.crowded_in(block, extents[block]))
  for number, edit block in field.blocks { block.crowded = crowded[number] }
  field
}

// While the mirrors are arranged, an item has a mirror's index below the key that it's sorted by.
inline fn index_of(item: u64) -> MirrorIndex { u32.wrap(item) }

// Cuts the mirrors in two across their longest side, and then each part. The first part's size is a
// power of two, so no tile, block or node lies on both sides of a cut that's larger than it.
fn arrange(edit order: [u64], mirrors: [Mirror]) {
  if order.size <= lanes { return }

  extent = extent_of(order.size, at => point(mirrors[index_of(order[at])].from_tower))
  axis = extent.half_size().dominant_axis()
  middle = extent.middle().component(axis)
  for edit item in order {
    index = index_of(item)
    key = F32(mirrors[index].from_tower.component(axis) - middle).ordered_bits()
    item = (u64(key) << 32) | u64(index)
  }

  cut = 1 << ((order.size - 1).bit_width() - 1)
  sorted.select_nth(edit order, cut, (a, b) => a < b)
  if order.size > largest_tile {
    parallel.parts(edit order, [0, cut, order.size], (_, edit part) => arrange(edit part, mirrors))
  } else {
    arrange(edit order[..cut], mirrors)
    arrange(edit order[cut..], mirrors)
  }
}

fn block_of(items: [u64], mirrors: [Mirror]) -> Block {
  indexes: [MirrorIndex; lanes] =
    arrays.filled_by(lane => index_of(items[min(lane, items.size - 1)]))
  Block {
    x: arrays.map(indexes, index => mirrors[index].from_tower.x),
    y: arrays.map(indexes, index => mirrors[index].from_tower.y),
    z: arrays.map(indexes, index => mirrors[index].from_tower.z),
    per_distance: arrays.map(indexes, index => mirrors[index].per_distance),
    indexes,
    size: items.size,
  }
}

fn levels_over(take extents: List<Extent>) -> List<List<Node>> {
  var levels = List<List<Node>>(), children = extents
  loop {
    levels.push(children.chunks(lanes).map(part => Node.over(part)))
    if children.size <= lanes { return levels }
    children = children.chunks(lanes).map(part => extent_of(part.size, at => part[at]))
  }
}

pub inline fn Field.mirror(self, index: MirrorIndex) -> Mirror {
  place = @places[index]
  @blocks[place / lanes].mirror(place % lanes)
}

// No ray joins two mirrors whose centers are this far apart, as seen along it. The 1% is far more
// than any rounding error.
pub fn Field.reach(self) -> F64 { 1.01 * @diagonal }

fn Field.crowded_in(self, number: Int, extent: Extent) -> u16 {
  var crowded: u16 = 0
  @search(@levels.size - 1, 0, @beam(extent, vec3(0.0, 0.0, 0.0)), other => {
    if crowded != u16.max_value() {
      crowded |= @blocks[number].near(@blocks[other], other == number, @reach())
    }
  })

  crowded & u16((1 << @blocks[number].size) - 1)
}

// Returns a bit for each mirror that's within reach of a different one in the other block.
simd fn Block.near(self, other: Block, is_same: Bool, reach: F64) -> u16 {
  var found: u16 = 0
  for lane in 0..other.size {
    center = other.mirror(lane).from_tower
    near =
      masks.bitmask_x16(k => (@mirror(k).from_tower - center).length_squared() <= reach * reach)
    found |= near & ~(u16(is_same) << lane)
  }

  found
}

// Replaces `found` with the tile's own blocks, and then the others that could shade it.
pub fn Field.blocks_in_view(self, tile: Tile, sunward: Vector, edit found: List<u32>) {
  found.clear()
  for block in tile.first_block..tile.end_block { found.push(u32(block)) }
  @search(@levels.size - 1, 0, @beam(tile.extent, sunward), block => {
    if not (tile.first_block <= block < tile.end_block) { found.push(u32(block)) }
  })
}

// The space that a box sweeps as it moves away forever in one direction.
type Beam { middle: [F64; 3], half_size: [F64; 3], direction: [F64; 3] }

fn Field.beam(self, extent: Extent, direction: Vector) -> Beam {
  reach = @reach()
  Beam {
    middle: components(extent.middle()),
    half_size: components(extent.half_size() + vec3(reach, reach, reach)),
    direction: components(direction),
  }
}

// Visits each block under the node whose extent the beam touches.
fn Field.search(self, level: Int, node: Int, beam: Beam, visit: fn(Int)) {
  var children = u64(@levels[level][node].touched_by(beam))
  while children != 0 {
    child = node * lanes + masks.first_set_bit(children)
    children = masks.clear_first_set_bit(children)
    if level == 0 { visit(child) } else { @search(level - 1, child, beam, visit) }
  }
}

// A beam misses a box if it starts beside it and moves away, or passes it as seen along an axis.
simd fn Node.touched_by(self, beam: Beam) -> u32 {
  var offsets = [[0.0; lanes]; 3], spans = [[0.0; lanes]; 3]
  for axis in 0..3 {
    for k in 0..lanes {
      offsets[axis][k] = @middles[axis][k] - beam.middle[axis]
      spans[axis][k] = @half_sizes[axis][k] + beam.half_size[axis]
    }
  }

  var missed: u16 = 0
  for axis in 0..3 {
    next = (axis + 1) % 3
    (step, next_step) = (beam.direction[axis], beam.direction[next])
    missed |= masks.bitmask_x16(k => {
      (offset, span) = (offsets[axis][k], spans[axis][k])
      aside = offset * next_step - offsets[next][k] * step
      ((offset.abs() > span) & (offset * step <= 0.0))
        | (aside.abs() > span * next_step.abs() + spans[next][k] * step.abs())
    })
  }

  u32(~missed) & ((u32(1) << @size) - 1)
}
