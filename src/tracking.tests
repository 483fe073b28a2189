import ./fixtures { four_by_two, mirror_at }

fn is_near(a: Vector, b: Vector) -> Bool { (a - b).length() < 1e-9 }

test "the azimuth is clockwise from north, and the elevation is above the horizon" {
  expect is_near(View.from(Sun { azimuth: 0.0, elevation: 0.0 }).sunward, vec3(0.0, 1.0, 0.0))
  expect is_near(View.from(Sun { azimuth: 90.0, elevation: 0.0 }).sunward, vec3(1.0, 0.0, 0.0))
  expect is_near(
    View.from(Sun { azimuth: 180.0, elevation: 30.0 }).sunward,
    vec3(0.0, -(0.75.sqrt()), 0.5),
  )
}

test "a mirror reflects the sun onto the tower, and keeps its size and a level edge" (
  sun: Sun,
  east: i16,
  north: i16,
) {
  view = View.from(sun)
  mirror = mirror_at(vec3(F64(east), F64(north) + 0.5, -100.0))
  outline = mirror.outline(four_by_two, view)
  normal = outline.across.cross(outline.up).normalize_or_zero()
  reflected = normal.scale(2.0 * normal.z) - vec3(0.0, 0.0, 1.0)
  expect is_near(reflected, outline.center.scale(-1.0).normalize_or_zero())
  expect outline.across.length().is_near(2.0, 1e-9) and outline.up.length().is_near(1.0, 1e-9)
  expect outline.across.dot(outline.up).abs() < 1e-9
  expect outline.across.dot(view.project(vec3(0.0, 0.0, 1.0))).abs() < 1e-9
}

test "a mirror that lies flat has its width running east and west" {
  view = View.from(Sun { azimuth: 37.0, elevation: 90.0 })
  outline = mirror_at(vec3(0.0, 0.0, -100.0)).outline(four_by_two, view)
  expect is_near(outline.across, view.project(vec3(2.0, 0.0, 0.0)))
  expect is_near(outline.up, view.project(vec3(0.0, 1.0, 0.0)))
}

test "a mirror between the sun and the tower is edge-on" {
  outline = mirror_at(vec3(0.0, 50.0, 0.0))
    .outline(four_by_two, View.from(Sun { azimuth: 0.0, elevation: 0.0 }))
  expect outline.is_edge_on
  expect outline.across.length() == 2.0 and outline.up.length() == 1.0
}

test "a mirror can't be at the tower" {
  expect Mirror.at(vec3(1.0, 2.0, 3.0), vec3(1.0, 2.0, 3.0)) is none
}

test "a mirror's pose is its outline on the ground, even if it's flat or edge-on" (
  sun: Sun,
  east: i16,
) {
  view = View.from(sun)
  from = each(
    vec3(F64(east), 70.0, -100.0),
    view.sunward,
    vec3(view.sunward.x, view.sunward.y, -view.sunward.z),
  )
  mirror = mirror_at(from)
  (pose, outline) = (mirror.pose(four_by_two, view), mirror.outline(four_by_two, view))
  expect is_near(view.project(pose.center), outline.center)
  expect is_near(view.project(pose.across), outline.across)
  expect is_near(view.project(pose.up), outline.up)
  expect is_near(view.project(pose.normal), outline.across.cross(outline.up))
}
