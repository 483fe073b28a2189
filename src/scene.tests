import random
import vectors { vec3 }
import ./tracking { Mirror, Shape, Sun }

// The first mirror lies flat under a sun that's overhead, and the second is edge-on to one on the
// northern horizon.
fn field_of(seed: u32) -> Field {
  var rng = random.new(seed), centers = [vec3(0.0, 0.0, -50.0), vec3(0.0, 50.0, 0.0)].map(x => x)

  // Each mirror has a twin in the same spot, so that none is left out for being in the clear.
  for _ in 0..20 {
    centers.push(vec3(rng.float() - 0.5, rng.float() - 0.5, rng.float() - 0.8).scale(300.0))
  }

  shape = Shape { width: 0.1 + rng.float() * 12.0, height: 0.1 + rng.float() * 12.0 }
  Field.new(shape, (centers + centers).filter_map(center => Mirror.at(center, vec3(0.0, 0.0, 0.0))))
}

test "a mirror's box holds its outline" (seed: u32, any_sun: Sun) {
  field = field_of(seed)
  view = View.from(
    each(any_sun, Sun { azimuth: 0.0, elevation: 90.0 }, Sun { azimuth: 0.0, elevation: 0.0 })
  )
  var scene = Scene.new()
  scene.project(field, field.tiles[0], view)
  expect scene.size == field.places.size

  scale = ticks_per_diagonal / field.diagonal
  for id in 0..scene.size {
    outline = field.mirror(scene.index_of(id)).outline(field.shape, view)
    center = outline.center - view.project(field.tiles[0].extent.middle())
    half = outline.across.abs() + outline.up.abs()
    (low, high, box) =
      ((center - half).scale(scale), (center + half).scale(scale), scene.boxes.at(id))
    expect F64(i32.wrap(box.left)) < low.x and high.x < F64(i32.wrap(box.right))
    expect F64(i32.wrap(box.bottom)) < low.y and high.y < F64(i32.wrap(box.top))
  }
}
