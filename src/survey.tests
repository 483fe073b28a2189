import random
import vectors { vec3 }
import ./field { Choice }
import ./fixtures { four_by_two, mirror_at }
import ./plants {
  Counts, FewPerSide, Plant, count_every_pair, counts_of, either_sign, heliostat, in_rows,
  just_chosen, north_or_south, of_any_order, plant_of, random_choice, random_sun, scattered,
  with_ties,
}
import ./tracking { Mirror, Shape, Sun, Vector, View, views_of }
import ./shadow { Shadow }

fn counts_for(plant: Plant, per_side: PerSide, suns: [Sun], choice: Choice? = none) -> Counts {
  whole = Field.new(plant.shape, plant.mirrors, choice: choice)
  var survey = Survey.new(whole, per_side)
  survey.counts(whole, suns)
}

fn Survey.counts(edit self, whole: Field, suns: [Sun]) -> Counts {
  var by_place = List.filled_by(whole.places.size, _ => Map<Int, Int>())
  for tile in whole.tiles {
    for sun in views_of(suns) { @add_sun(whole, tile, sun) }
    @drain((seat, blame) => { by_place[tile.place_of(seat)] = counts_of(blame) })
  }

  whole.places.map(place => by_place[place])
}

// The plain version has the same pair test, so it has to agree even on a shadow's very edge. It has
// no grid, no boxes and no shortcut for a miss.
fn plain_counts(plant: Plant, per_side: Int, sun: Sun) -> Counts {
  outlines = plant.mirrors.map(mirror => mirror.outline(plant.shape, View.from(sun)))
  count_every_pair(outlines.size, per_side, sun.weight, (caster, receiver, s, t) => {
    shadow = Shadow.cast(outlines[caster], outlines[receiver]) else return F64.infinity()
    shadow.distance_at(s, t)
  })
}

// The model shares no geometry with the program. It follows rays in ground coordinates.
fn ray_counts(shape: Shape, centers: [Vector], tower: Vector, per_side: Int, sun: Sun) -> Counts {
  (azimuth, zenith) = (sun.azimuth.to_radians(), (90.0 - sun.elevation).to_radians())
  ray = vec3(zenith.sin() * azimuth.sin(), zenith.sin() * azimuth.cos(), zenith.cos())
  normals = centers.map(center => (ray + (tower - center).normalize_or_zero()).normalize_or_zero())
  levels = normals.map(normal => vec3(0.0, 0.0, 1.0).cross(normal).normalize_or_zero())
  slopes = List.filled_by(centers.size, i => normals[i].cross(levels[i]))
  count_every_pair(centers.size, per_side, sun.weight, (caster, receiver, s, t) => {
    point = centers[receiver]
      + levels[receiver].scale(s * shape.width / 2.0)
      + slopes[receiver].scale(t * shape.height / 2.0)
    distance = (centers[caster] - point).dot(normals[caster]) / ray.dot(normals[caster])
    hit = point + ray.scale(distance) - centers[caster]
    is_inside = hit.dot(levels[caster]).abs() <= shape.width / 2.0
      and hit.dot(slopes[caster]).abs() <= shape.height / 2.0
    if is_inside and distance > 1e-6 { distance } else { F64.infinity() }
  })
}

test "the counts are those from following every ray to every mirror" (
  seed: u32,
  per_side: FewPerSide,
) {
  var rng = random.new(seed)
  shape = Shape { width: 1.0 + rng.float() * 12.0, height: 1.0 + rng.float() * 12.0 }
  tower = vec3(rng.float() * 100.0, rng.float() * 100.0, rng.float() * 100.0 - 10.0)
  centers = scattered(edit rng, 30, 60.0)
  sun = random_sun(edit rng)
  expect counts_for(plant_of(shape, centers, tower), per_side, [sun])
    == ray_counts(shape, centers, tower, per_side, sun)
}

test "a point is blamed on the first caster that's within a micrometer of the nearest" (
  seed: u32,
  per_side: FewPerSide,
) {
  var rng = random.new(seed)
  side = 10.0 * of_any_order(edit rng, 1e-4)
  shape = Shape { width: 1.2 * side, height: side }
  tower = vec3(0.0, -100.0, 20.0 * rng.float()).scale(side)
  centers = with_ties(edit rng, shape)
  sun = north_or_south(edit rng)
  choice = random_choice(edit rng, centers.size)
  plant = plant_of(shape, centers, tower)
  expected = ray_counts(shape, centers, tower, per_side, sun)
  expect counts_for(plant, per_side, [sun]) == expected
  expect counts_for(plant, per_side, [sun], choice: choice) == just_chosen(expected, choice)
}

// A small lattice makes ties: mirrors in one place, in one plane or edge-on, and points on edges.
type Step = Int where -2 <= it <= 2
type Spots = List<(Step, Step, Step)> where it.size <= 24

test "the counts are those from testing every pair, even with ties" (
  spots: Spots,
  turn: u8,
  per_side: FewPerSide,
) {
  centers = spots.map(((x, y, z)) => vec3(F64(x), F64(y), F64(z)))
  tower = vec3(0.0, 0.0, each(0.0, 1e8))
  plant = plant_of(four_by_two, centers, tower)
  sun = Sun { azimuth: F64(turn % 8) * 45.0, elevation: each(0.0, 45.0, 90.0) }
  expect counts_for(plant, per_side, [sun]) == plain_counts(plant, per_side, sun)
}

test "the counts are those from testing every pair, at the limits of size and distance" (
  seed: u32,
  sun: Sun,
) {
  var rng = random.new(seed)
  shape = Shape { width: each(0.001, 1000.0), height: each(0.001, 1000.0) }
  corner = vec3(0.9999e8, 0.9999e8, 0.9999e8)
  centers = scattered(edit rng, 12, 2.0).map(center => corner + center.scale(shape.height))
  plant = plant_of(shape, centers, each(corner.scale(-1.0), corner + vec3(0.0, 0.0, 9000.0)))
  expect counts_for(plant, 2, [sun]) == plain_counts(plant, 2, sun)
}

test "a field of several tiles agrees with testing every pair" {
  var rng = random.new(1)
  plant = plant_of(heliostat, scattered(edit rng, 1033, 600.0), vec3(0.0, 0.0, 150.0))
  sun = Sun { azimuth: 110.0, elevation: 8.0 }
  counts = counts_for(plant, 1, [sun])
  expect counts == plain_counts(plant, 1, sun)
  expect counts.count(shares => shares.size > 0) > 300
}

// The mirrors may collide, or be so far apart that whole groups are in the clear.
test "chosen mirrors are shaded as in the whole field, and no others are tested" (seed: u32) {
  var rng = random.new(seed)
  spacing = 8.0 + 30.0 * rng.float()
  centers = in_rows(edit rng, 10, 1 + rng.below(15), spacing, 6.0)
  plant = plant_of(heliostat, centers, vec3(100.0, -200.0, 60.0))
  suns = List.filled_by(2, _ => random_sun(edit rng))
  choice = random_choice(edit rng, centers.size)
  few = Field.new(plant.shape, plant.mirrors, least_tiles: rng.below(3), choice: choice)
  var survey = Survey.new(few, 3)
  expect survey.counts(few, suns) == just_chosen(counts_for(plant, 3, suns), choice)
}

test "chosen mirrors agree with testing every pair, in several batches or by the exact test" {
  (rows, per_side) = each((40, 2), (2, 32))
  var rng = random.new(1)
  plant = plant_of(heliostat, in_rows(edit rng, 9, rows, 15.0, 3.0), vec3(30.0, -200.0, 90.0))
  sun = Sun { azimuth: 172.0, elevation: 5.0 }
  choice = List.filled_by(plant.mirrors.size, index => index % 5 != 0)
  most = Field.new(plant.shape, plant.mirrors, least_tiles: 0, choice: choice)
  var survey = Survey.new(most, per_side)
  expect survey.counts(most, [sun]) == just_chosen(plain_counts(plant, per_side, sun), choice)
}

test "earlier suns don't affect a later one, and the totals add them all up" (seed: u32) {
  var rng = random.new(seed)
  plant = plant_of(heliostat, scattered(edit rng, 40, 100.0), vec3(0.0, -80.0, 60.0))
  suns = List.filled_by(5, _ => random_sun(edit rng))
  whole = Field.new(plant.shape, plant.mirrors)
  var survey = Survey.new(whole, 3), totals = List.filled_by(40, _ => Map<Int, Int>())
  for sun in suns {
    alone = counts_for(plant, 3, [sun])
    expect survey.counts(whole, [sun]) == alone
    for mirror, shares in alone {
      for neighbor, points in shares { totals[mirror].get_or_insert(neighbor, 0) += points }
    }
  }

  expect counts_for(plant, 3, suns) == totals
}

// Some of the mirrors collide, so both the quick and the exact test count points.
test "a sun of weight k counts as it would if it were listed k times" (seed: u32) {
  var rng = random.new(seed)
  plant = plant_of(heliostat, scattered(edit rng, 20, 80.0), vec3(0.0, -80.0, 60.0))
  suns = List.filled_by(3, _ => Sun { ..random_sun(edit rng), weight: 1 + rng.below(5) })
  repeated = suns.flat_map(sun => List.filled(sun.weight, Sun { ..sun, weight: 1 }))
  expect counts_for(plant, 3, suns) == counts_for(plant, 3, repeated)
}

test "the heaviest suns add up exactly, on each side of the quick test's limit" {
  per_side = each(31, 32)
  plant = plant_of(heliostat, [vec3(0.0, 0.0, 0.0), vec3(0.0, 30.0, 0.0)], vec3(0.0, -1e6, 0.0))
  suns = List.filled(100, Sun { azimuth: 180.0, elevation: 0.0, weight: 100_000 })
  expect counts_for(plant, per_side, suns)
    == [Map(), Map.of_pairs([(0, 100 * 100_000 * per_side * per_side)])]
}

test "an empty field, and a mirror by itself, have no shade" {
  suns = [Sun { azimuth: 180.0, elevation: 0.0 }]
  tower = vec3(0.0, 0.0, 100.0)
  expect counts_for(plant_of(heliostat, [], tower), 8, suns).is_empty()
  expect counts_for(plant_of(heliostat, [vec3(0.0, 50.0, 0.0)], tower), 8, suns) == [Map()]
}

test "the counts are those from testing every pair, for mirrors that have room to turn" (
  seed: u32,
  per_side: FewPerSide,
) {
  var rng = random.new(seed)
  shape = Shape { width: 1.0 + rng.float() * 12.0, height: 1.0 + rng.float() * 12.0 }
  tower = vec3(rng.float() * 100.0, rng.float() * 100.0, rng.float() * 100.0 - 10.0)
  centers = in_rows(edit rng, 6, 6, shape.diagonal() * (1.0 + rng.float() / 2.0), rng.float() * 4.0)
  plant = plant_of(shape, centers, tower)
  sun = random_sun(edit rng)
  expect counts_for(plant, per_side, [sun]) == plain_counts(plant, per_side, sun)
}

test "the counts are those from testing every pair, for each size of a set of points" {
  per_side = each(7, 8, 9, 16, 17, 31, 32)
  var rng = random.new(per_side)
  plant = plant_of(heliostat, in_rows(edit rng, 2, 5, 18.0, 3.0), vec3(30.0, -200.0, 90.0))
  sun = Sun { azimuth: 172.0, elevation: 5.0 }
  counts = counts_for(plant, per_side, [sun])
  expect counts == plain_counts(plant, per_side, sun)
  expect counts.count(shares => shares.size > 0) >= 8
}

// The tower is overhead, level with the mirrors, or so far off that they're all but parallel.
test "the counts are those from testing every pair, for exact rows" {
  var rng = random.new(1)
  centers = in_rows(edit rng, 4, 4, 5.0, 0.0)
  tower = each(vec3(5.0, 5.0, 9.0), vec3(5.0, -30.0, 0.0), vec3(0.0, 1e8, 0.0), vec3(0.0, 0.0, 1e8))
  plant = plant_of(four_by_two, centers, tower)
  sun = Sun {
    azimuth: each(0.0, 45.0, 90.0, 180.0, 0.25.atan().to_degrees()),
    elevation: each(0.0, 0.05.atan().to_degrees(), 0.15.asin().to_degrees(), 90.0),
  }

  expect counts_for(plant, 4, [sun]) == plain_counts(plant, 4, sun)
}

// The distances are where the grid's ticks, the silhouettes' units and the depths wrap or end.
test "the counts are those from testing every pair, for groups that are far apart" (seed: u32) {
  var rng = random.new(seed)
  sun = random_sun(edit rng)
  view = View.from(sun)
  distance = (1 << rng.below(16)) * 16_384
  way = [view.right, view.up, view.sunward][rng.below(3)]
  offset = way.scale(F64(distance) * heliostat.diagonal() / 248.0)
  group = in_rows(edit rng, 3, 3, 19.0, 3.0)
  plant = plant_of(heliostat, group + group.map(center => center + offset), vec3(0.0, -80.0, 60.0))
  expect counts_for(plant, 3, [sun]) == plain_counts(plant, 3, sun)
}

test "the counts are those from testing every pair, down long rows toward a low sun" {
  seed = each(0..4)
  var rng = random.new(seed)
  plant = plant_of(heliostat, in_rows(edit rng, 2, 45, 24.0, 7.0), vec3(300.0, 400.0, 150.0))
  sun = Sun { azimuth: 180.0 + rng.float(), elevation: rng.float() / 4.0 }
  per_side = [3, 4, 5, 9][seed]
  expect counts_for(plant, per_side, [sun]) == plain_counts(plant, per_side, sun)
}

test "the counts are those from testing every pair, for mirrors that nearly collide" (seed: u32) {
  var rng = random.new(seed)
  shape = Shape { width: 2.0 + rng.float() * 10.0, height: 2.0 + rng.float() * 10.0 }
  tower = vec3(rng.float() * 100.0 - 30.0, rng.float() * 100.0 - 30.0, rng.float() * 60.0)
  spacing = shape.diagonal() * (0.3 + 0.7 * rng.float())
  plant = plant_of(shape, in_rows(edit rng, 6, 6, spacing, spacing * rng.float() / 2.0), tower)
  sun = random_sun(edit rng)
  expect counts_for(plant, 4, [sun]) == plain_counts(plant, 4, sun)
}

// The mirror whose point (s, t) is at this spot of the sun's view. How it's turned depends on where
// it is, so that takes a few tries.
fn mirror_through(spot: Vector, s: F64, t: F64, shape: Shape, view: View) -> Mirror {
  var center = spot
  for _ in 0..4 {
    outline = mirror_seen_at(center, view).outline(shape, view)
    center = spot - outline.across.scale(s) - outline.up.scale(t)
  }

  mirror_seen_at(center, view)
}

// The center is in the sun's view.
fn mirror_seen_at(center: Vector, view: View) -> Mirror {
  mirror_at(view.right.scale(center.x) + view.up.scale(center.y) + view.sunward.scale(center.z))
}

// Each caster has a corner on the ray from a corner sample of one mirror, so their centers
// are as far apart as they can be. Some only just shade it, or are only just in front of another.
fn corner_to_corner(edit rng: random.Rng, per_side: PerSide, view: View) -> Plant {
  (long, short) = (14.0, 14.0 * of_any_order(edit rng, 0.003))
  shape = [Shape { width: long, height: short }, Shape { width: short, height: long }][rng.below(2)]

  // Mirrors lie along the rays when the sun is behind the tower's far side, and across them when
  // it's behind the tower.
  skew = vec3(rng.float() - 0.5, rng.float() - 0.5, 0.0).scale(4.0 * of_any_order(edit rng, 0.01))
  center = (skew + vec3(0.0, 0.0, either_sign(edit rng))).scale(2e4)
  var mirrors = [mirror_seen_at(center, view)].map(mirror => mirror)

  first = mirrors[0].outline(shape, view)
  corner = samples.position(per_side - 1, per_side)
  (s, t) = (either_sign(edit rng), either_sign(edit rng))
  var spot = first.center + first.across.scale(s * corner) + first.up.scale(t * corner)
  for _ in 0..=rng.below(3) {
    spot += vec3(0.0, 0.0, [1.0, 200.0][rng.below(2)] * of_any_order(edit rng, 1e-4))
    inside = (1.0 - of_any_order(edit rng, 1e-7) / 10.0) * [-1.0, -1.0, 1.0][rng.below(3)]
    mirrors.push(mirror_through(spot, s * inside, t * inside, shape, view))
  }

  rng.shuffle(edit mirrors)
  Plant { shape, mirrors }
}

test "the counts are those from testing every pair, for mirrors that meet corner to corner" (
  seed: u32,
) {
  var rng = random.new(seed)
  per_side = [2, 8, 16, 31, 32][rng.below(5)]
  sun = random_sun(edit rng)
  plant = corner_to_corner(edit rng, per_side, View.from(sun))
  expect counts_for(plant, per_side, [sun]) == plain_counts(plant, per_side, sun)
}

// They lie along the rays and overlap like roof tiles, with their centers 0.98 diagonals apart.
test "a long mirror is shaded by the tip of one whose center is far behind its own" {
  sun = Sun { azimuth: 0.0, elevation: 0.0 }
  (view, shape, per_side) = (View.from(sun), Shape { width: 14.0, height: 0.6 }, each(16, 31, 32))
  receiver = mirror_seen_at(vec3(2e3, 0.0, 2e4), view)
  outline = receiver.outline(shape, view)
  back = -outline.across.z.abs() / outline.across.z
  spot = outline.center + outline.across.scale(back * samples.position(per_side - 1, per_side))
  caster = mirror_through(spot + vec3(0.0, 0.0, 0.01), -0.999 * back, 0.0, shape, view)
  expect view.project(receiver.from_tower - caster.from_tower).z > 0.96 * shape.diagonal()

  shaded = each(0, 1)
  plant = Plant {
    shape,
    mirrors: if shaded == 0 { [receiver, caster] } else { [caster, receiver] },
  }

  counts = counts_for(plant, per_side, [sun])
  expect counts == plain_counts(plant, per_side, sun)
  expect counts[shaded].has(1 - shaded)
}

// Only a field of 8,192 mirrors or more would have such a tile.
fn expect_every_pair_in_one_tile(centers: [Vector], tower: Vector, sun: Sun) {
  plant = plant_of(four_by_two, centers, tower)
  whole = Field.new(plant.shape, plant.mirrors, least_tiles: 0)
  expect whole.tiles.size == 1 and whole.tiles[0].size > most_queries

  var survey = Survey.new(whole, 2)
  counts = survey.counts(whole, [sun])
  expect counts == plain_counts(plant, 2, sun)
  expect counts.count(shares => shares.size > 0) > 150
}

test "a tile of several batches agrees with testing every pair, for mirrors that collide" {
  var rng = random.new(1)
  (spread, elevation) = each((160.0, 2.0), (30.0, 50.0))
  expect_every_pair_in_one_tile(scattered(edit rng, 300, spread), vec3(0.0, -90.0, 40.0), Sun {
    azimuth: 110.0,
    elevation,
  })
}

test "a tile of several batches agrees with testing every pair, down long rows" {
  var rng = random.new(1)
  expect_every_pair_in_one_tile(in_rows(edit rng, 3, 100, 7.0, 2.0), vec3(0.0, -90.0, 40.0), Sun {
    azimuth: 181.0,
    elevation: 0.1,
  })
}

// Every other row is shifted so that its shadows' edges are a hair past a column of points.
test "a tile of several batches agrees with testing every pair, on the edges of shadows" {
  var rng = random.new(1), centers = in_rows(edit rng, 20, 15, 5.0, 0.0)
  for at, edit center in centers { center.x += F64(at / 20 % 2) * (1.0 - 1e-7) }
  sun = Sun { azimuth: 0.0, elevation: each(0.0, 0.1.asin().to_degrees()) }
  expect_every_pair_in_one_tile(centers, vec3(0.0, 1e8, 0.0), sun)
}

// The mirrors are strung out toward the sun, over any distance, and so far to each side that
// the near ones don't hide the rest. With twins, every receiver needs the exact test.
test "a shadow is counted however far away its caster is" (seed: u32, has_twins: Bool) {
  var rng = random.new(seed), mirrors = List<Mirror>()

  // A field that covers little ground is searched in many thin layers.
  sun = each(random_sun(edit rng), Sun { azimuth: 0.0, elevation: 90.0 })
  length = 1e8 * of_any_order(edit rng, 1e-5)
  for _ in 0..30 {
    center = vec3(rng.float() * 20.0, 100.0 + rng.float() * 20.0, -rng.float() * length)
    mirror = mirror_seen_at(center, View.from(sun))
    mirrors.grow_by(if has_twins { 2 } else { 1 }, mirror)
  }

  plant = Plant { shape: heliostat, mirrors }
  expect counts_for(plant, 3, [sun]) == plain_counts(plant, 3, sun)
}

// Its silhouette can't be trusted, and that mustn't be forgotten when it's marked as tangled.
test "a nearly flat mirror that collides with another still casts its whole shadow" (seed: u32) {
  var rng = random.new(seed)
  sun = Sun { azimuth: rng.float() * 360.0, elevation: 10.0 + rng.float() * 80.0 }
  sunward = View.from(sun).sunward
  centers = scattered(edit rng, 2, 12.0)
  tilt = vec3(rng.float() - 0.5, rng.float() - 0.5, 0.0).scale(2e-5)
  tower = centers[0] + (vec3(-sunward.x, -sunward.y, sunward.z) + tilt).scale(100.0)
  plant = plant_of(heliostat, centers + [centers[0] - sunward.scale(40.0)], tower)
  expect counts_for(plant, 4, [sun]) == plain_counts(plant, 4, sun)
}

// The plain version shares the least distance, so comparing with it can't show this.
test "two mirrors in one place don't shade each other, however they're turned" (
  seed: u32,
  sun: Sun,
  shape: Shape,
) {
  var rng = random.new(seed)
  center = scattered(edit rng, 1, 1000.0)[0]
  plant = plant_of(shape, [center, center], vec3(0.0, 0.0, 100.0))
  expect counts_for(plant, 4, [sun]) == [Map(), Map()]
}

// The two groups share their slots in the grid. Each mirror is seen as a sliver that points at the
// other group, which is where rounding comes closest to making up a shadow.
test "an echo casts no shadow, even if it's nearly edge-on" (seed: u32) {
  var rng = random.new(seed), mirrors = List<Mirror>()
  sun = random_sun(edit rng)
  shape = Shape { width: 0.1, height: 0.1 * of_any_order(edit rng, 0.01) }
  apart = F64(32_768 << rng.below(4)) * shape.diagonal() / 248.0
  aside = 1e8 * of_any_order(edit rng, 1e-6)
  for at in 0..8 {
    center = vec3(aside, F64(at % 2) * apart, 1e8 + F64(at))
    mirrors.push(mirror_seen_at(center, View.from(sun)))
  }

  for mirror, shares in counts_for(Plant { shape, mirrors }, 8, [sun]) {
    expect shares.all((neighbor, _) => neighbor % 2 == mirror % 2)
  }
}

// The bits that a map should have for one mirror, from testing it against every other.
fn plain_set(outlines: [tracking.Outline], receiver: Int, per_side: PerSide) -> List<u64> {
  row_bits = point_sets.Packing.of(per_side).row_bits
  var set = List.filled(row_bits.pow(2).ceil_div(64), u64(0))
  for caster, outline in outlines {
    if caster == receiver { continue }
    shadow = Shadow.cast(outline, outlines[receiver]) else continue
    for row in 0..per_side {
      for column in 0..per_side {
        distance =
          shadow.distance_at(samples.position(column, per_side), samples.position(row, per_side))
        bit = row * row_bits + column
        set[bit / 64] |= u64(distance.is_finite()) << (bit % 64)
      }
    }
  }

  set
}

// Some of the mirrors collide, so both the quick and the exact test find shade.
test "each sun's map has just its shaded points, and keeping it changes no count" {
  per_side = each(1, 5, 8, 9, 17, 31, 32, 33)
  var rng = random.new(per_side)
  plant = plant_of(heliostat, scattered(edit rng, 18, 80.0), vec3(0.0, -80.0, 60.0))
  suns = List.filled_by(3, _ => random_sun(edit rng))
  whole = Field.new(plant.shape, plant.mirrors)
  var survey = Survey.new(whole, per_side), map = ShadeMap.new(whole.plot_size)
  for sun in views_of(suns) {
    survey.add_and_map_sun(whole, whole.tiles[0], sun, edit map)
    outlines = plant.mirrors.map(mirror => mirror.outline(plant.shape, sun.view))
    for receiver, seat in whole.places {
      for word, points in plain_set(outlines, receiver, per_side) {
        expect map.shaded(seat, word) == points
      }
    }
  }

  // It has no more suns to add, so these are the counts of those that were mapped.
  expect survey.counts(whole, []) == counts_for(plant, per_side, suns)
}
