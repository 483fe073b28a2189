import random
import vectors { vec3 }
import ./field { Choice }
import ./fixtures { four_by_two, mirror_at, origin }
import ./plants {
  Counts, FewPerSide, Plant, count_every_pair, counts_of, either_sign, heliostat, in_rows,
  just_chosen, north_or_south, of_any_order, plant_of, random_choice, random_sun, scattered,
  with_ties,
}
import ./survey { Survey }
import ./tracking { Shape, Sun, Vector, View, views_of }

fn counts_for(
  plant: Plant,
  per_side: PerSide,
  suns: [Sun],
  least_tiles: Size = 16,
  choice: Choice? = none,
) -> Counts {
  whole = Field.new(plant.shape, plant.mirrors, least_tiles, choice)
  lines = Sightlines.of(whole)
  var survey = Survey.new(whole, per_side), blocking = Blocking.new(whole, per_side)
  var by_place = List.filled_by(whole.places.size, _ => Map<Int, Int>())
  for tile in whole.tiles {
    for sun in views_of(suns) {
      survey.add_and_map_sun(whole, tile, sun, edit blocking.shade)
      blocking.add_sun(whole, lines, tile, sun)
    }

    survey.drain((_, _) => {})
    blocking.drain((seat, blame) => { by_place[tile.place_of(seat)] = counts_of(blame) })
  }

  whole.places.map(place => by_place[place])
}

// The plain version has the same pair tests, so it has to agree even on a blocker's very edge. It
// has no sightlines, no map of the shade and no shortcut for a miss.
fn plain_counts(plant: Plant, per_side: Int, sun: Sun) -> Counts {
  poses = plant.mirrors.map(mirror => mirror.pose(plant.shape, View.from(sun)))
  outlines = plant.mirrors.map(mirror => mirror.outline(plant.shape, View.from(sun)))
  everyone = List.filled_by(poses.size, index => index)
  count_every_pair(poses.size, per_side, sun.weight, (blocker, own, s, t) => {
    ray = plant.mirrors[own].aim()
    shadow = Shadow.along(ray, poses[blocker], poses[own], plant.shape) else return F64.infinity()
    distance = shadow.distance_at(s, t)
    if distance >= Lengths.of(ray, poses[own]).at(s, t) { return F64.infinity() }

    is_shaded = everyone.any(
      caster => caster != own
        and Shadow.cast(outlines[caster], outlines[own]) is some(cast)
        and cast.distance_at(s, t).is_finite()
    )
    if is_shaded { F64.infinity() } else { distance }
  })
}

// The model shares no geometry with the program.
data Panel { center: Vector, normal: Vector, level: Vector, slope: Vector }

fn Panel.new(center: Vector, tower: Vector, sunward: Vector) -> Panel {
  normal = (sunward + (tower - center).normalize_or_zero()).normalize_or_zero()
  level = vec3(0.0, 0.0, 1.0).cross(normal).normalize_or_zero()
  Panel { center, normal, level, slope: normal.cross(level) }
}

fn Panel.distance_from(self, point: Vector, ray: Vector, shape: Shape) -> F64? {
  distance = (@center - point).dot(@normal) / ray.dot(@normal)
  hit = point + ray.scale(distance) - @center
  is_inside =
    hit.dot(@level).abs() <= shape.width / 2.0 and hit.dot(@slope).abs() <= shape.height / 2.0
  if is_inside and distance > 1e-6 { distance } else { none }
}

fn ray_counts(shape: Shape, centers: [Vector], tower: Vector, per_side: Int, sun: Sun) -> Counts {
  (azimuth, zenith) = (sun.azimuth.to_radians(), (90.0 - sun.elevation).to_radians())
  sunward = vec3(zenith.sin() * azimuth.sin(), zenith.sin() * azimuth.cos(), zenith.cos())
  panels = centers.map(center => Panel.new(center, tower, sunward))
  count_every_pair(panels.size, per_side, sun.weight, (blocker, own, s, t) => {
    Panel { center, normal, level, slope } = panels[own]
    point = center + level.scale(s * shape.width / 2.0) + slope.scale(t * shape.height / 2.0)
    ray = normal.scale(2.0 * sunward.dot(normal)) - sunward
    distance = panels[blocker].distance_from(point, ray, shape) else return F64.infinity()
    is_blocked = (point + ray.scale(distance) - tower).dot(ray) < 0.0
      and panels.all(panel => panel.distance_from(point, sunward, shape) is none)
    if is_blocked { distance } else { F64.infinity() }
  })
}

// The tower is often among the mirrors, so that many rays end inside the field.
test "the counts are those from following every unshaded point's ray to every mirror" (
  seed: u32,
  per_side: FewPerSide,
) {
  var rng = random.new(seed)
  shape = Shape { width: 1.0 + rng.float() * 12.0, height: 1.0 + rng.float() * 12.0 }
  tower =
    vec3(rng.float(), rng.float(), rng.float() - 0.2).scale(200.0 * of_any_order(edit rng, 0.01))
  centers = scattered(edit rng, 24, 60.0)
  sun = Sun { ..random_sun(edit rng), weight: 1 + rng.below(100_000) }
  expect counts_for(plant_of(shape, centers, tower), per_side, [sun])
    == ray_counts(shape, centers, tower, per_side, sun)
}

test "a point is blamed on the first blocker that's within a micrometer of the nearest" (
  seed: u32,
  per_side: FewPerSide,
) {
  var rng = random.new(seed)
  side = 10.0 * of_any_order(edit rng, 1e-4)
  shape = Shape { width: 1.2 * side, height: side }
  tower = vec3(0.0, -100.0, 20.0 * rng.float()).scale(side)
  centers = with_ties(edit rng, shape)
  sun = north_or_south(edit rng)
  choice = random_choice(edit rng, centers.size)
  plant = plant_of(shape, centers, tower)
  expected = ray_counts(shape, centers, tower, per_side, sun)
  expect counts_for(plant, per_side, [sun]) == expected
  expect counts_for(plant, per_side, [sun], choice: choice) == just_chosen(expected, choice)
}

// A small lattice makes ties: mirrors in one place, in one plane or edge-on, and points on edges.
type Step = Int where -2 <= it <= 2
type Spots = List<(Step, Step, Step)> where it.size <= 16

test "the counts are those from testing every pair, even with ties" (
  spots: Spots,
  turn: u8,
  per_side: FewPerSide,
) {
  centers = spots.map(((x, y, z)) => vec3(F64(x), F64(y), F64(z)))
  plant = plant_of(four_by_two, centers, vec3(0.0, 0.0, each(0.0, 1e8)))
  sun = Sun { azimuth: F64(turn % 8) * 45.0, elevation: each(0.0, 45.0, 90.0) }
  expect counts_for(plant, per_side, [sun]) == plain_counts(plant, per_side, sun)
}

test "the counts are those from testing every pair, at the limits of size and distance" (
  seed: u32,
  sun: Sun,
) {
  var rng = random.new(seed)
  shape = Shape { width: each(0.001, 1000.0), height: each(0.001, 1000.0) }
  corner = vec3(0.9999e8, 0.9999e8, 0.9999e8)
  tower = each(-corner, corner + vec3(0.0, 0.0, 9000.0))
  var centers = scattered(edit rng, 10, 2.0).map(center => corner + center.scale(shape.height))
  for edit center in centers[5..] { center += (tower - corner).scale(rng.float()) }
  plant = plant_of(shape, centers, tower)
  expect counts_for(plant, 2, [sun]) == plain_counts(plant, 2, sun)
}

test "the counts are those from testing every pair, for each size of a set of points" {
  per_side = each(7, 8, 9, 16, 17, 31, 32, 33, 65)
  var rng = random.new(per_side)
  plant = plant_of(heliostat, in_rows(edit rng, 2, 4, 15.0, 3.0), vec3(30.0, -200.0, 40.0))
  sun = Sun { azimuth: 120.0, elevation: 20.0 }
  counts = counts_for(plant, per_side, [sun])
  expect counts == plain_counts(plant, per_side, sun)
  expect counts.count(shares => shares.size > 0) >= 6
}

// Under the high sun, the survey leaves out the mirrors that can't be shaded.
test "several tiles, or one tile of several batches, agree with testing every pair" {
  var rng = random.new(1)
  plant = plant_of(heliostat, in_rows(edit rng, 15, 20, 22.0, 6.0), vec3(100.0, -200.0, 60.0))
  sun = Sun { azimuth: 110.0, elevation: each(15.0, 60.0, 89.0) }
  expected = plain_counts(plant, 2, sun)
  for least_tiles in [0, 16] { expect counts_for(plant, 2, [sun], least_tiles) == expected }
  expect expected.count(shares => shares.size > 0) > 100
}

test "chosen mirrors are blocked as in the whole field, and no others are tested" (seed: u32) {
  var rng = random.new(seed)
  spacing = 8.0 + 30.0 * rng.float()
  centers = in_rows(edit rng, 10, 1 + rng.below(15), spacing, 6.0)
  plant = plant_of(heliostat, centers, vec3(100.0, -200.0, 60.0))
  suns = List.filled_by(2, _ => random_sun(edit rng))
  choice = random_choice(edit rng, centers.size)
  expect counts_for(plant, 3, suns, least_tiles: rng.below(3), choice: choice)
    == just_chosen(counts_for(plant, 3, suns), choice)
}

test "earlier suns don't affect a later one, and the totals add them all up" (seed: u32) {
  var rng = random.new(seed)
  plant = plant_of(heliostat, scattered(edit rng, 20, 80.0), vec3(0.0, -80.0, 30.0))
  suns = List.filled_by(3, _ => random_sun(edit rng))
  var totals = List.filled_by(20, _ => Map<Int, Int>())
  for sun in suns {
    for mirror, shares in counts_for(plant, 3, [sun]) {
      for blocker, points in shares { totals[mirror].get_or_insert(blocker, 0) += points }
    }
  }

  expect counts_for(plant, 3, suns) == totals
}

test "the heaviest suns add up exactly" {
  plant = plant_of(heliostat, [origin, vec3(0.0, 30.0, 0.0)], vec3(0.0, -1e6, 0.0))
  suns = List.filled(100, Sun { azimuth: 180.0, elevation: 90.0, weight: 100_000 })
  expect counts_for(plant, 32, suns) == [Map(), Map.of_pairs([(0, 100 * 100_000 * 32 * 32)])]
}

// How the blocker is turned depends on where it is, so placing it takes a few tries.
test "a corner's ray is blocked by the tip of a mirror, however distant" (seed: u32) {
  var rng = random.new(seed)
  sun = Sun { azimuth: 180.0, elevation: 20.0 + 70.0 * rng.float() }
  own = mirror_at(vec3(rng.float() - 0.5, 1.0, 0.0).scale(1e8 * of_any_order(edit rng, 1e-4)))
  pose = own.pose(heliostat, View.from(sun))
  (s, t) = (either_sign(edit rng), either_sign(edit rng))
  spot = pose.center.scale(0.1 + 0.8 * rng.float())
    + (pose.across.scale(s) + pose.up.scale(t)).scale(samples.position(15, 16))
  var center = spot
  for _ in 0..5 {
    other = mirror_at(center).pose(heliostat, View.from(sun))
    center = spot + (other.across.scale(s) + other.up.scale(t)).scale(0.999)
  }

  plant = Plant { shape: heliostat, mirrors: [own, mirror_at(center)] }
  expect counts_for(plant, 16, [sun]) == [Map.of_pairs([(1, 1)]), Map()]
}

// The sun is on the northern horizon, so a mirror that's due north of the tower lies flat.
const from_north = Sun { azimuth: 0.0, elevation: 0.0 }

test "a mirror that's edge-on to the sun blocks and is blocked" {
  edge_on = vec3(0.0, 3.0, 0.0)
  below = plant_of(heliostat, [edge_on, vec3(0.0, 0.0, -50.0) + edge_on.scale(4.0)], origin)
  expect counts_for(below, 4, [from_north]) == [Map(), Map.of_pairs([(0, 8)])]

  // The upright mirror is in the plane y = 3x - 5. It stops the rays at x = 4.5, but only meets
  // those at x = 1.5 past the tower.
  upright = plant_of(heliostat, [vec3(0.0, 90.0, 0.0), vec3(3.0, 4.0, 0.0)], origin)
  expect counts_for(upright, 4, [from_north]) == [Map.of_pairs([(1, 4)]), Map()]
}

test "mirrors that are edge-on to one another's rays block nothing" {
  plant = plant_of(heliostat, [vec3(0.0, 30.0, 0.0), vec3(0.0, 60.0, 0.0)], origin)
  expect counts_for(plant, 3, [from_north]) == [Map(), Map()]
}

test "a mirror that lies in the tower's plane doesn't block a ray" (depth: u16) {
  below = vec3(0.0, 0.0, -20.0 - F64(depth) / 7.0)
  plant = plant_of(heliostat, [vec3(0.0, 1.0, 0.0), below], origin)
  expect counts_for(plant, 5, [from_north]) == [Map(), Map()]
}

// The plain version shares the least distance, so comparing with it can't show this.
test "two mirrors in one place don't block each other, however they're turned" (
  seed: u32,
  sun: Sun,
  shape: Shape,
) {
  var rng = random.new(seed)
  center = scattered(edit rng, 1, 1000.0)[0]
  plant = plant_of(shape, [center, center], vec3(0.0, 0.0, 100.0))
  expect counts_for(plant, 4, [sun]) == [Map(), Map()]
}
