import random
import vectors { vec3 }
import ./extents { extent_of, point }
import ./tracking { Mirror, Sun, View }

// Five groups of mirrors in a line, at this spacing and on a slope. The reach is 1.
fn groups_on_slope(edit rng: random.Rng, spacing: F64, slope: F64) -> List<Group> {
  var mirrors = List<Mirror>()
  for at in 0..75 {
    (x, y) = (F64(at / 4) + 0.2 * rng.float(), F64(at % 4) + 0.2 * rng.float())
    center = vec3(x, y, slope * (x + rng.float())).scale(spacing)
    mirrors.push(Mirror { from_tower: center, per_distance: 1.0 })
  }

  List.filled_by(
    5,
    at => Group.of(mirrors, min(lanes, 75 - at * lanes), lane => u32(at * lanes + lane)),
  )
}

fn horizon_in(groups: [Group], number: Int) -> Horizon {
  boxes = groups.map(group => extent_of(group.size, lane => point(group.mirror(lane).from_tower)))
  Horizon.of(number, groups, boxes, Tree.over(boxes), 1.0)
}

// For each pair, it tries a sun from which they're only just in reach.
test "the horizon is above every sun for which two mirrors are in reach" (seed: u32) {
  var rng = random.new(seed)
  groups = groups_on_slope(edit rng, 1.0 + 6.0 * rng.float().powi(2), 2.0 * rng.float().powi(4))
  number = seed % 5
  horizon = horizon_in(groups, number)
  own = groups[number].mirror(rng.below(groups[number].size)).from_tower
  for group in groups {
    for lane in 0..group.size {
      offset = group.mirror(lane).from_tower - own
      if offset == vec3(0.0, 0.0, 0.0) { continue }
      toward = offset.scale(if offset.z < 0.0 { -1.0 } else { 1.0 }).normalize_or_zero()
      edge = min(0.99 / offset.length(), 1.0)
      level = vec3(-toward.y, toward.x, 0.0).normalize_or_zero()
      turn = (rng.float() - 0.5) * pi
      aside = toward.cross(level).scale(turn.cos()) + level.scale(turn.sin())
      sunward = toward.scale((1.0 - edge * edge).sqrt()) + aside.scale(edge)
      expect horizon.is_above(SkySpot.of(sunward))
    }
  }
}

test "on level ground, a sun is clear once it's a little above the nearest neighbor" {
  var rng = random.new(1)
  horizon = horizon_in(groups_on_slope(edit rng, 2.0, 0.0), 2)
  azimuth = each(0.0, 45.0, 90.0, 180.0, 300.0, 360.0)
  expect horizon.is_above(SkySpot.of(View.from(Sun { azimuth, elevation: 15.0 }).sunward))
  expect not horizon.is_above(SkySpot.of(View.from(Sun { azimuth, elevation: 40.0 }).sunward))
}

// The highest sun at this azimuth, or the opposite one, from which the offset is within reach.
fn highest_in_reach(offset: Vector, azimuth: F64) -> Vector? {
  (east, north) = (azimuth.sin(), azimuth.cos())
  (aside, along) = (offset.x * north - offset.y * east, offset.x * east + offset.y * north)
  room = 0.9999 - aside * aside
  if room <= 0.0 { return none }
  turn = min(room.sqrt() / along.hypot(offset.z), 1.0).asin()
  elevation = min(offset.z.abs().atan2(along.abs()) + turn, pi / 2.0)
  vec3(east * elevation.cos(), north * elevation.cos(), elevation.sin())
}

// With only two mirrors, no other pair's shadow hides a margin that's too small.
test "a lone pair's horizon covers each sector from edge to edge" (seed: u32) {
  var rng = random.new(seed)
  (run, bearing) = (1.0 + 12.0 * rng.float().powi(3), 2.0 * pi * rng.float())
  rise = run * [0.0, 0.05, -0.3, 2.0][rng.below(4)] * rng.float()
  offset = vec3(run * bearing.sin(), run * bearing.cos(), rise)
  mirrors =
    [vec3(0.0, 0.0, 0.0), offset].map(center => Mirror { from_tower: center, per_distance: 1.0 })
  groups = if rng.below(2) == 0 {
    List.filled_by(1, _ => Group.of(mirrors, 2, lane => u32(lane)))
  } else {
    List.filled_by(2, at => Group.of(mirrors, 1, _ => u32(at)))
  }

  horizon = horizon_in(groups, 0)
  for sector in 0..2 * sectors {
    for share in [1e-9, 0.25, 0.5, 0.75, 1.0 - 1e-9] {
      sunward = highest_in_reach(offset, (F64(sector) + share) * sector_angle) else continue
      expect horizon.is_above(SkySpot.of(sunward))
    }
  }
}

// The groups fill more than one node of the tree, and the steepest is the last to be searched.
test "the search goes on until no group can raise the horizon" {
  rises = [0.0] + List.filled(38, each(1.0, 3.2, 3.9, 9.0)) + [50.0]
  centers = rises.map(rise => vec3(0.0, if rise == 0.0 { 0.0 } else { 5.0 }, rise))
  mirrors = centers.map(center => Mirror { from_tower: center, per_distance: 1.0 })
  horizon = horizon_in(List.filled_by(40, at => Group.of(mirrors, 1, _ => u32(at))), 0)
  expect highest_in_reach(centers[39], 0.0) is some(sunward)
    and horizon.is_above(SkySpot.of(sunward))
}
