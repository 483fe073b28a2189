// The mirrors that matter to one tile, as the sun sees them. They're projected 16 at a time.
//
// A mirror's position in these lists is its id, and the tile's own mirrors, which are the
// receivers, come first.
import masks { Lane16 }
import ./blame { MirrorIndex }
import ./field { Field, Tile }
import ./grid { Bounds, Boxes }
import ./group { Group }
import ./lanewise { higher, lanes }
import ./pairs { Depth, depth_bits }
import ./samples { PerSide }
import ./scratch
import ./shadow
import ./silhouette { Silhouette, Silhouettes, Status, crowded, inexact, tangled, usual }
import ./tracking { Vector, View }

// With its margins, the box around an outline still fits the grid.
const ticks_per_diagonal = 248.0

const steps_per_tick = 0.25
const deepest = (1 << depth_bits) - 1

// Two mirrors whose depths are this many steps apart have bounding spheres that don't touch.
pub const depth_reach = 64

// No mirror is this many ticks from a tile, even at the limits of size and distance.
type Ticks = F64 where it.abs() <= 1e15

inline fn depth_of(ticks: F64) -> Depth {
  u32(ticks.mul_add(steps_per_tick, F64(deepest) / 2.0).to_int_clamped(0, deepest))
}

// Mirrors that could touch are within `depth_reach`, with a tick to spare for rounding.
pub proof fn depth_reach_is_enough(back: Ticks, front: Ticks) {
  claim if front - back <= ticks_per_diagonal + 1.0 {
    depth_of(front) - depth_of(back) < depth_reach
  }
}

// Take two mirrors on one ray, which aren't crowded or too far away. Their centers are at most a
// diagonal apart as the sun sees them, so the one in front has the greater depth.
pub proof fn uncrowded_depths_differ(back: Ticks, front: Ticks) {
  require max(back.abs(), front.abs()) <= 64.0 * farthest + 2.0

  spec reach = field.reach_of(ticks_per_diagonal)
  spec (ahead, aside) = (front - back, ticks_per_diagonal + 1.0)
  claim if ahead > 0.0 and ahead * ahead + aside * aside >= reach * reach {
    depth_of(front) > depth_of(back)
  }

  two_steps = 2.0 / steps_per_tick
  prove if 0.0 < ahead < two_steps { ahead * ahead + aside * aside < reach * reach }
}

// A silhouette's lengths are in units that are this much finer than a tick.
const units_per_tick = 4096.0

// The quick test's error bound takes a unit to be at most a millionth of the diagonal.
claim units_per_tick * ticks_per_diagonal >= 1e6

// Beyond this many ticks from the tile's middle, the offset between two centers could overflow. A
// depth can go 64 times as far before it's clamped.
const farthest = 250_000.0

claim 2.0 * (farthest + 1.0) * units_per_tick < F64(i32.max_value())

// Even the smallest mirror's sphere is too far from any other for a tie, unless it's crowded.
claim field.reach_of(0.001) - 0.001 > 9.0 * shadow.tie_distance

pub type Scene {
  pub readonly size: Size = 0,
  pub readonly receivers: Size = 0,
  pub readonly boxes: Boxes = Boxes {},
  pub readonly silhouettes: List<Silhouette> = [],
  groups: List<u32> = [],
  first_group: u32 = 0,  // This is the tile's, which may not be in the scene.

  // The ids of the mirrors whose status isn't `usual`, in order.
  pub readonly suspects: List<u32> = [],
}

pub inline fn Scene.index_of(self, id: Int) -> MirrorIndex {
  claim result == @neighbor(id)

  @silhouettes[id].index()
}

// A receiver's seat in its tile.
pub inline fn Scene.seat_of(self, id: Size) -> Int {
  claim result == @seat(id)

  (Int(@groups[id / lanes]) - @first_group) * lanes + id % lanes
}

// These are the same for claims, which need an answer for any id.
pub spec fn Scene.neighbor(self, id: Int) -> Int {
  if 0 <= id < @silhouettes.size { @silhouettes[id].index() } else { -1 }
}

pub spec fn Scene.seat(self, id: Int) -> Int {
  if 0 <= id < @groups.size * lanes {
    (@groups[id / lanes] - @first_group) * lanes + id % lanes
  } else {
    -1
  }
}

pub inline fn Scene.status_of(self, id: Int) -> Status { @silhouettes[id].status() }

pub inline fn Scene.mark_tangled(edit self, id: Int) {
  @silhouettes[id].set_status(max(@status_of(id), tangled))
}

// A rectangle on a mirror, by its middle and half its sides. The whole mirror is from -1 to 1.
pub data Patch { s: F32, t: F32, half_s: F32, half_t: F32 }

// The box around a patch of a mirror that isn't unusual.
pub inline fn Scene.bounds_of(self, id: Int, patch: Patch) -> Bounds {
  (box, across, up) = (@boxes.at(id), @silhouettes[id].across(), @silhouettes[id].up())
  (left, right) = patch.span(box.left, box.right, across.0, up.0)
  (bottom, top) = patch.span(box.bottom, box.top, across.1, up.1)
  Bounds { left, bottom, right, top }
}

// The patch's ends along one axis, given the whole box's. Like those, they have 0.6 ticks to spare.
inline fn Patch.span(self, low: u32, high: u32, across: F32, up: F32) -> (u32, u32) {
  middle = (@s * across + @t * up) / F32(units_per_tick) + F32(high -% low) / 2.0
  half = (@half_s * across.abs() + @half_t * up.abs()) / F32(units_per_tick)
  (
    low +% u32((middle - half - 0.6).to_int_clamped(0, grid.largest_side)),
    low +% u32((middle + half + 1.6).to_int_clamped(0, grid.largest_side)),
  )
}

// The box around a mirror's sample points, if it isn't unusual.
pub inline fn Scene.bounds_of_points(self, id: Int, per_side: PerSide) -> Bounds {
  box = @boxes.at(id)

  // This is the share of half its width or height that's outside them, in 256ths.
  border = u32(256 / per_side)

  // Up to 2 ticks of each half are spare, and aren't part of the outline.
  x = ((max(box.right -% box.left, 4) - 4) *% border) / 512
  y = ((max(box.top -% box.bottom, 4) - 4) *% border) / 512
  Bounds { left: box.left +% x, bottom: box.bottom +% y, right: box.right -% x, top: box.top -% y }
}

// About how deep a layer has to be to have a few casters for each of the tile's mirrors.
pub fn layer_thickness(field: Field, tile: Tile) -> u32 {
  sides = (tile.extent.high - tile.extent.low).scale(1.0 / field.diagonal)
  room_each = (sides.x + 1.0) * (sides.y + 1.0) / F64(tile.size)
  u32((3.0 * room_each * ticks_per_diagonal * steps_per_tick).to_int_clamped(1, deepest))
}

// Half a mirror's width and height, in a silhouette's units.
pub fn half_sides(field: Field) -> (F32, F32) {
  scale = units_per_tick * ticks_per_diagonal / field.diagonal / 2.0
  (F32(field.shape.width * scale), F32(field.shape.height * scale))
}

pub fn Scene.new() -> Scene { Scene {} }

// All that's needed to project a mirror. Positions are measured from the middle of the tile.
type Camera { view: View, origin: Vector, ticks_per_meter: F64, half_width: F32, half_height: F32 }

pub fn Scene.project(edit self, field: Field, tile: Tile, view: View) {
  @receivers = field.groups_in_view(tile, view.sunward, edit @groups)
  @first_group = u32(tile.first_group)
  room = @groups.size * lanes
  if @silhouettes.size < room {
    @boxes = replace(edit @boxes, Boxes {}).grown(room)
    scratch.grow(edit @silhouettes, room, Silhouette.blank())
  }

  @suspects.clear()
  (half_width, half_height) = half_sides(field)
  @project_groups(field.groups, Camera {
    view,
    origin: view.project(tile.extent.middle()),
    ticks_per_meter: ticks_per_diagonal / field.diagonal,
    half_width,
    half_height,
  })
}

// If the square of the halfway vector's level part is less than this, the mirror may be flat or
// edge-on, and `Mirror.outline` has a rule of its own for it.
const least_level_squared: F32 = 1e-10

// That vector is at most 2 long, and this leaves as much again for rounding.
claim F64(least_level_squared) >= 16.0 * tracking.tiny_angle * tracking.tiny_angle

// This is `Mirror.outline` in single precision. Each part of `across` is off by less than 16 units
// of 2^-24 of half the width, and of `up` by less than 28 such units of half the height.
simd fn Scene.project_groups(edit self, groups: [Group], camera: Camera) {
  (right, up) = (camera.view.right.to_f32(), camera.view.up.to_f32())
  var at: Size = 0
  for number in @groups {
    group = groups[number]
    var x = [u32(0); lanes], y = [u32(0); lanes], depth = [u32(0); lanes]
    var fine_x = [u32(0); lanes], fine_y = [u32(0); lanes], spread = [F32(0); lanes]
    var east = [F32(0); lanes], north = [F32(0); lanes], rise = [F32(0); lanes]
    for k in 0..lanes {
      mirror = group.mirror(k)
      center =
        (camera.view.project(mirror.from_tower) - camera.origin).scale(camera.ticks_per_meter)
      (x[k], y[k]) = (round_and_wrap(center.x, 1.0), round_and_wrap(center.y, 1.0))
      fine_x[k] = round_and_wrap(center.x, units_per_tick)
      fine_y[k] = round_and_wrap(center.y, units_per_tick)
      depth[k] = depth_of(center.z)
      spread[k] = F32(higher(higher(center.x.abs(), center.y.abs()), center.z.abs() / 64.0))

      // The two directions can nearly cancel, so they're added before they're rounded.
      halfway = (camera.view.sunward + mirror.aim()).to_f32()
      (east[k], north[k], rise[k]) = (halfway.x, halfway.y, halfway.z)
    }

    var half_x = [u32(0); lanes], half_y = [u32(0); lanes], silhouettes = Silhouettes.blank()
    for k in 0..lanes {
      level_squared = higher(east[k].mul_add(east[k], north[k] * north[k]), least_level_squared)
      (level, length) = (level_squared.sqrt(), rise[k].mul_add(rise[k], level_squared).sqrt())
      per_both = 1.0 / (level * length)
      width = camera.half_width * (length * per_both)
      lean = -camera.half_height * (rise[k] * per_both)
      height = camera.half_height * (level_squared * per_both)
      across_x = width * east[k].mul_add(right.y, -north[k] * right.x)
      across_y = width * east[k].mul_add(up.y, -north[k] * up.x)
      up_x = lean * east[k].mul_add(right.x, north[k] * right.y)
      up_y = lean.mul_add(east[k].mul_add(up.x, north[k] * up.y), height * up.z)

      may_turn = level_squared <= least_level_squared
      half_x[k] = half_side(across_x.abs() + up_x.abs(), may_turn)
      half_y[k] = half_side(across_y.abs() + up_y.abs(), may_turn)
      is_crowded = u32(group.crowded) & (u32(1) << k) != 0
      status = if may_turn | (spread[k] > F32(farthest)) {
        inexact
      } else if is_crowded {
        crowded
      } else {
        usual
      }

      center = (fine_x[k], fine_y[k])
      silhouettes.set(
        k,
        Silhouette.new(center, (across_x, across_y), (up_x, up_y), status, group.indexes[k]),
      )
    }

    silhouettes.store(edit @silhouettes, at)
    statuses = silhouettes.statuses()
    var suspects = u64(masks.bitmask_x16(k => statuses[k] != usual)) & ((u64(1) << group.size) - 1)
    while suspects != 0 {
      @suspects.push(u32(at + masks.first_set_bit(suspects)))
      suspects = masks.clear_first_set_bit(suspects)
    }

    edit boxes = @boxes
    store(edit boxes.left, at, k => x[k] -% half_x[k])
    store(edit boxes.bottom, at, k => y[k] -% half_y[k])
    store(edit boxes.right, at, k => x[k] +% half_x[k])
    store(edit boxes.top, at, k => y[k] +% half_y[k])
    store(edit boxes.depths, at, k => depth[k])
    at += group.size
  }

  @size = at
}

inline fn store<T: Plain>(edit list: [T], at: Size, item: fn(Lane16) -> T) {
  edit row = list[at..at + lanes]
  for k in 0..lanes { row[k] = item(k) }
}

// Adding 1.5 times 2^52 leaves the nearest integer in a float's low bits, if it's under 2^51. Any
// number of ticks is, and so is any number of units for a mirror that isn't `inexact`.
inline fn round_and_wrap(number: F64, scale: F64) -> u32 {
  u32.wrap(number.mul_add(scale, 6_755_399_441_055_744.0).bits())
}

// Returns half a box's side in ticks, with at least 0.6 to spare, of which 0.5 are for rounding the
// center. If the mirror may be turned any way, the box holds it however it is.
inline fn half_side(units: F32, may_turn: Bool) -> u32 {
  spec wanted = if may_turn { ticks_per_diagonal / 2.0 } else { F64(units) / units_per_tick }
  claim if 0.0 <= wanted <= ticks_per_diagonal / 2.0 + 1.0 {
    F64(result) >= wanted + 0.59 and 2 * result <= grid.largest_side
  }

  ticks = if may_turn { F32(ticks_per_diagonal / 2.0) } else { units / F32(units_per_tick) }
  u32((ticks + 1.6).to_int_clamped(0, grid.largest_side))
}
