import random
import vectors { vec3 }
import ./fixtures { mirror_at }
import ./plants { heliostat }
import ./point_sets { PerRow }
import ./tracking { Mirror, Shape, Sun }

// The first mirror lies flat under a sun that's overhead, and the second is edge-on to one on the
// northern horizon.
fn field_of(seed: u32) -> Field {
  var rng = random.new(seed), centers = [vec3(0.0, 0.0, -50.0), vec3(0.0, 50.0, 0.0)].map(x => x)

  // Each mirror has a twin in the same spot, so that none is left out for being in the clear.
  for _ in 0..20 {
    centers.push(vec3(rng.float() - 0.5, rng.float() - 0.5, rng.float() - 0.8).scale(300.0))
  }

  shape = Shape { width: 0.1 + rng.float() * 12.0, height: 0.1 + rng.float() * 12.0 }
  Field.new(shape, (centers + centers).filter_map(center => Mirror.at(center, vec3(0.0, 0.0, 0.0))))
}

test "a mirror's box holds its outline" (seed: u32, any_sun: Sun) {
  field = field_of(seed)
  view = View.from(
    each(any_sun, Sun { azimuth: 0.0, elevation: 90.0 }, Sun { azimuth: 0.0, elevation: 0.0 })
  )
  var scene = Scene.new()
  scene.project(field, field.tiles[0], view)
  expect scene.size == field.places.size

  scale = ticks_per_diagonal / field.diagonal
  for id in 0..scene.size {
    outline = field.mirror(scene.index_of(id)).outline(field.shape, view)
    center = outline.center - view.project(field.tiles[0].extent.middle())
    half = outline.across.abs() + outline.up.abs()
    (low, high, box) =
      ((center - half).scale(scale), (center + half).scale(scale), scene.boxes.at(id))
    expect F64(i32.wrap(box.left)) < low.x and high.x < F64(i32.wrap(box.right))
    expect F64(i32.wrap(box.bottom)) < low.y and high.y < F64(i32.wrap(box.top))
  }
}

// Where a point of a mirror is, in ticks.
fn ticks_of(field: Field, view: View, index: MirrorIndex, s: F64, t: F64) -> Vector {
  outline = field.mirror(index).outline(field.shape, view)
  point = outline.center + outline.across.scale(s) + outline.up.scale(t)
  (point - view.project(field.tiles[0].extent.middle())).scale(ticks_per_diagonal / field.diagonal)
}

fn holds(box: Bounds, point: Vector) -> Bool {
  F64(i32.wrap(box.left)) <= point.x <= F64(i32.wrap(box.right))
    and F64(i32.wrap(box.bottom)) <= point.y <= F64(i32.wrap(box.top))
}

test "a query's box holds the corners of its patch, or of all the sample points" (
  seed: u32,
  sun: Sun,
  per_side: PerRow,
) {
  (field, view) = (field_of(seed), View.from(sun))
  var scene = Scene.new(), rng = random.new(seed)
  scene.project(field, field.tiles[0], view)
  for id in 0..scene.size {
    if scene.status_of(id) == inexact { continue }
    steps = List.filled_by(4, _ => samples.position(rng.below(per_side), per_side))
    patch = Patch {
      s: F32((steps[0] + steps[1]) / 2.0),
      t: F32((steps[2] + steps[3]) / 2.0),
      half_s: F32((steps[0] - steps[1]).abs() / 2.0),
      half_t: F32((steps[2] - steps[3]).abs() / 2.0),
    }

    (index, ends) =
      (scene.index_of(id), [0, per_side - 1].map(step => samples.position(step, per_side)))
    for (a, b) in [(0, 0), (0, 1), (1, 0), (1, 1)] {
      expect holds(scene.bounds_of(id, patch), ticks_of(field, view, index, steps[a], steps[2 + b]))
      expect holds(
        scene.bounds_of_points(id, per_side),
        ticks_of(field, view, index, ends[a], ends[b]),
      )
    }
  }
}

// The errors are worst for a mirror that's nearly flat or edge-on, so most of these are.
test "a silhouette is within the errors that the quick test allows for" (seed: u32, sun: Sun) {
  var rng = random.new(seed), mirrors = List<Mirror>()
  view = View.from(sun)
  for _ in 0..lanes {
    nudge = vec3(rng.float() - 0.5, rng.float() - 0.5, rng.float() - 0.5)
      .scale(1e-7.pow(rng.float()) * 4.0)
    center =
      vec3(view.sunward.x, view.sunward.y, view.sunward.z * F64(2 * rng.below(2) - 1)) + nudge
    mirror = Mirror.at(center.scale(100.0), vec3(0.0, 0.0, 0.0)) else continue
    mirrors.extend([mirror, mirror])
  }

  field =
    Field.new(Shape { width: 0.1 + rng.float() * 12.0, height: 0.1 + rng.float() * 12.0 }, mirrors)
  var scene = Scene.new()
  scene.project(field, field.tiles[0], view)
  (half_width, half_height) = half_sides(field)
  for id in 0..scene.size {
    if scene.status_of(id) == inexact { continue }
    found = scene.silhouettes[id]
    axes = [
      (found.center().0, found.across().0, found.up().0),
      (found.center().1, found.across().1, found.up().1),
    ]
    [center, right, top] = [(0.0, 0.0), (1.0, 0.0), (0.0, 1.0)].map(
      ((s, t)) => ticks_of(field, view, scene.index_of(id), s, t).scale(units_per_tick)
    ) else panic("there are three")
    for axis, (found_center, found_across, found_up) in axes {
      across = F64(found_across) - (right - center).component(axis)
      up = F64(found_up) - (top - center).component(axis)
      expect (F64(i32.wrap(found_center)) - center.component(axis)).abs() < 0.501
      expect across.abs() < 16.0 * F64(half_width) / F64(1 << 24)
      expect up.abs() < 28.0 * F64(half_height) / F64(1 << 24)
    }
  }
}

test "each receiver has its own mirror's seat in the tile" (seed: u32, sun: Sun) {
  var rng = random.new(seed), mirrors = List<Mirror>()
  for _ in 0..150 {
    center = vec3(rng.float() * 2000.0, rng.float() * 2000.0, -100.0)
    mirrors.push(mirror_at(center))
  }

  field = Field.new(heliostat, mirrors)
  var scene = Scene.new()
  for tile in field.tiles {
    scene.project(field, tile, View.from(sun))
    seats = List.filled_by(scene.receivers, id => scene.seat_of(id))
    expect Set.of(seats).size == seats.size
    for id, seat in seats {
      expect field.places[scene.index_of(id)] == tile.place_of(seat)
    }
  }
}
