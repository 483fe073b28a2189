// The mirrors that matter to one tile, as the sun sees them. They're projected 16 at a time.
//
// A mirror's position in these lists is its id, and the tile's own mirrors come first.
import masks { Lane16 }
import ./blame { MirrorIndex }
import ./field { Block, Field, Tile, lanes }
import ./grid { Bounds, Boxes }
import ./pairs { Depth, depth_bits }
import ./tracking { Vector, View }

// With its margins, the box around an outline still fits the grid.
const ticks_per_diagonal = 248.0

const steps_per_diagonal = 64.0
const deepest = (1 << depth_bits) - 1

// A mirror that's more than this many steps behind another can't shade it.
pub const depth_reach = 66

pub type Scene {
  pub readonly size: Size = 0,
  pub readonly boxes: Boxes = Boxes {},
  pub readonly places: List<u32> = [],
  pub readonly indexes: List<MirrorIndex> = [],
  blocks: List<u32> = [],
}

pub fn Scene.new() -> Scene { Scene {} }

// All that's needed to project a mirror. Positions are measured from the middle of the tile.
type Camera {
  view: View,
  origin: Vector,
  ticks_per_meter: F64,
  steps_per_meter: F64,
  half_width: F32,
  half_height: F32,
}

pub fn Scene.project(edit self, field: Field, tile: Tile, view: View) {
  field.blocks_in_view(tile, view.sunward, edit @blocks)
  room = @blocks.size * lanes
  if @places.size < room { @boxes = Boxes.with_room(room + room / 8) }
  @places.grow_to(@boxes.depths.size, 0)
  @indexes.grow_to(@boxes.depths.size, 0)

  ticks_per_meter = ticks_per_diagonal / field.diagonal
  @project_blocks(field.blocks, Camera {
    view,
    origin: view.project(tile.extent.middle()),
    ticks_per_meter,
    steps_per_meter: steps_per_diagonal / field.diagonal,
    half_width: F32(field.shape.width / 2.0 * ticks_per_meter),
    half_height: F32(field.shape.height / 2.0 * ticks_per_meter),
  })
}

// If the square of the halfway vector's level part is less than this, the mirror may be flat or
// edge-on, and `Mirror.outline` has a rule of its own for it.
const least_level_squared: F32 = 1e-10

// This is `Mirror.outline` in single precision. Each part of `across` is off by less than 16 units
// of 2^-24 of half the width, and of `up` by less than 28 such units of half the height.
simd fn Scene.project_blocks(edit self, blocks: [Block], camera: Camera) {
  (right, up) = (camera.view.right.to_f32(), camera.view.up.to_f32())
  var at: Size = 0
  for number in @blocks {
    block = blocks[number]
    var x = [u32(0); lanes], y = [u32(0); lanes], depth = [u32(0); lanes]
    var east = [F32(0); lanes], north = [F32(0); lanes], rise = [F32(0); lanes]
    for k in 0..lanes {
      mirror = block.mirror(k)
      center = camera.view.project(mirror.from_tower) - camera.origin
      x[k] = round_and_wrap(center.x * camera.ticks_per_meter)
      y[k] = round_and_wrap(center.y * camera.ticks_per_meter)
      depth[k] =
        u32((center.z * camera.steps_per_meter + F64(deepest) / 2.0).to_int_clamped(0, deepest))

      // The two directions can nearly cancel, so they're added before they're rounded.
      halfway = (camera.view.sunward + mirror.aim()).to_f32()
      (east[k], north[k], rise[k]) = (halfway.x, halfway.y, halfway.z)
    }

    var half_x = [u32(0); lanes], half_y = [u32(0); lanes]
    for k in 0..lanes {
      level_squared = max(east[k].mul_add(east[k], north[k] * north[k]), least_level_squared)
      (level, length) = (level_squared.sqrt(), rise[k].mul_add(rise[k], level_squared).sqrt())
      per_both = 1.0 / (level * length)
      width = camera.half_width * (length * per_both)
      lean = -camera.half_height * (rise[k] * per_both)
      height = camera.half_height * (level_squared * per_both)
      across_x = width * east[k].mul_add(right.y, -north[k] * right.x)
      across_y = width * east[k].mul_add(up.y, -north[k] * up.x)
      up_x = lean * east[k].mul_add(right.x, north[k] * right.y)
      up_y = lean.mul_add(east[k].mul_add(up.x, north[k] * up.y), height * up.z)

      is_odd = level_squared <= least_level_squared
      half_x[k] =
        half_side(if is_odd { F32(ticks_per_diagonal / 2.0) } else { across_x.abs() + up_x.abs() })
      half_y[k] =
        half_side(if is_odd { F32(ticks_per_diagonal / 2.0) } else { across_y.abs() + up_y.abs() })
    }

    edit boxes = @boxes
    store(edit boxes.left, at, k => x[k] -% half_x[k])
    store(edit boxes.bottom, at, k => y[k] -% half_y[k])
    store(edit boxes.right, at, k => x[k] +% half_x[k])
    store(edit boxes.top, at, k => y[k] +% half_y[k])
    store(edit boxes.depths, at, k => depth[k])
    store(edit @places, at, k => (number <<% 4) +% u32(k))
    store(edit @indexes, at, k => block.indexes[k])
    at += block.size
  }

  @size = at
}

inline fn store<T: Plain>(edit list: [T], at: Size, item: fn(Lane16) -> T) {
  edit row = list[at..at + lanes]
  for k in 0..lanes { row[k] = item(k) }
}

// Adding 1.5 times 2^52 leaves the nearest integer in a float's low bits, if it's under 2^51.
inline fn round_and_wrap(number: F64) -> u32 { u32.wrap((number + 6_755_399_441_055_744.0).bits()) }

// This adds at least 0.6 ticks, of which 0.5 are for rounding the center.
inline fn half_side(ticks: F32) -> u32 { u32((ticks + 1.6).to_int_clamped(0, 1000)) }
