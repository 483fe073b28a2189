import ./fixtures { facing_sun, four_by_two, lying_at, upward }

fn shadow_of(caster: Outline) -> Shadow {
  Shadow.cast(caster, facing_sun(0.0, 0.0, 0.0)) else panic("the caster is edge-on")
}

test "a mirror shades what's behind it, up to and including its edge" {
  shadow = shadow_of(facing_sun(2.0, 1.0, 7.0))
  expect not shadow.misses()
  expect shadow.distance_at(0.5, 0.5) == 7.0
  expect shadow.distance_at(0.0, 0.0) == 7.0
  expect shadow.distance_at(-0.01, 0.5) == F64.infinity()
  expect shadow.distance_at(0.5, -0.01) == F64.infinity()
}

test "a mirror doesn't shade one that's in front of it, beside it or in its plane" {
  shadow = shadow_of(
    each(
      facing_sun(0.0, 0.0, -7.0),
      facing_sun(4.1, 0.0, 7.0),
      facing_sun(0.0, -2.1, 7.0),
      facing_sun(0.0, 0.0, 0.0),
    )
  )
  expect shadow.misses()
  expect shadow.distance_at(0.0, 0.0) == F64.infinity()
}

test "a mirror that passes through another shades only the part behind it" {
  shadow = shadow_of(Outline { ..facing_sun(0.0, 0.0, -0.25), across: vec3(2.0, 0.0, 1.0) })
  expect not shadow.misses()
  expect shadow.distance_at(0.75, 0.0) == 0.5
  expect shadow.distance_at(0.0, 0.0) == F64.infinity()
}

test "an edge-on mirror casts no shadow" {
  edge_on = Outline { ..facing_sun(0.0, 0.0, 7.0), up: vec3(0.0, 0.0, 1.0), is_edge_on: true }
  expect Shadow.cast(edge_on, facing_sun(0.0, 0.0, 0.0)) is none
}

fn small_vector(parts: [i8; 3], step: F64) -> Vector {
  vec3(F64(parts[0]), F64(parts[1]), F64(parts[2])).scale(step)
}

test "a shadow that misses shades no point" (middle: [i8; 3], per_s: [i8; 3], per_t: [i8; 3]) {
  shadow = Shadow {
    middle: small_vector(middle, 0.1),
    per_s: small_vector(per_s, 0.05),
    per_t: small_vector(per_t, 0.05),
  }

  steps = [-1.0, -0.3, 0.0, 0.3, 1.0]
  shades_any = steps.any(s => steps.any(t => shadow.distance_at(s, t).is_finite()))
  expect not (shadow.misses() and shades_any)
}

fn distance_along(ray: Vector, caster: Pose, s: F64, t: F64) -> F64? {
  Shadow.along(ray, caster, lying_at(0.0, 0.0, 0.0), four_by_two)
    .map(shadow => shadow.distance_at(s, t))
}

test "either face of a mirror blocks a ray, up to and including its edge" {
  caster = lying_at(2.0, 1.0, 7.0, each(1.0, -1.0))
  expect distance_along(upward, caster, 0.5, 0.5) == 7.0
  expect distance_along(upward, caster, 0.0, 0.0) == 7.0
  expect distance_along(upward, caster, -0.01, 0.5) == F64.infinity()
  expect distance_along(upward, caster, 0.5, -0.01) == F64.infinity()
}

test "a mirror only blocks a ray from more than a micrometer ahead" {
  expect distance_along(upward, lying_at(0.0, 0.0, 1.1e-6), 0.0, 0.0) == 1.1e-6
  expect distance_along(upward, lying_at(0.0, 0.0, each(1e-6, 0.0, -7.0)), 0.0, 0.0)
    == F64.infinity()
}

test "a mirror that's edge-on to a ray doesn't block it, but one that's nearly so does" {
  expect distance_along(vec3(0.0, 1.0, each(0.0, 9e-7, -9e-7)), lying_at(0.0, 8.0, 0.0), 0.0, 0.0)
    is none
  expect distance_along(vec3(0.0, 1.0, 2e-6), lying_at(0.0, 8.0, 16e-6), 0.0, 0.0) is some(distance)
    and distance.is_near(8.0, 1e-9)
}
