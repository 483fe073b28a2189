// How high the sun has to be for a group's mirrors to be clear of all others, in its view. Above
// that they can't shade or be shaded, so they needn't be put in the grid.
//
// Lengths here are in reaches. Say that one mirror is `aside` from another across the sun's
// azimuth, `along` it, and `rise` higher or lower. Their outlines can only overlap if `aside` is
// under 1, and the sine of the sun's elevation is under (sqrt(1 - aside^2) + rise) / along.
import masks
import math { pi }
import ./extents { Extent, Tree }
import ./group { Group }
import ./lanewise { lanes }
import ./tracking { Vector }

// Half a turn of azimuth is cut into sectors. Opposite directions are in the same one.
const sectors = 16
const sector_angle = pi / F64(sectors)

// A sine is kept in this many steps, rounded to the safe side.
const steps = 250.0

pub type Horizon { sines: [u8; sectors] }

pub type SkySpot { sector: Int where 0 <= it < sectors, sine: u8 }

pub fn SkySpot.of(sunward: Vector) -> SkySpot {
  SkySpot {
    sector: (sunward.x.atan2(sunward.y) / sector_angle).floor()
      .to_int_clamped(-sectors, sectors)
      .floor_mod(sectors),
    sine: u8((sunward.z * steps).to_int_clamped(0, 255)),
  }
}

pub inline fn Horizon.is_above(self, sun: SkySpot) -> Bool { sun.sine <= @sines[sun.sector] }

// No horizon is lower than this sine, which lets the search stop a few mirrors away.
const lowest = 0.3

// A group that's farther than this is judged by its box, and raises the horizon all around.
const nearby = 4.0

pub fn Horizon.of(
  number: Int,
  groups: [Group],
  extents: [Extent],
  tree: Tree,
  reach: F64,
) -> Horizon {
  if groups[number].crowded != 0 { return Horizon { sines: [255; sectors] } }

  var all_around = lowest, sines = [F32(0); sectors]
  tree.search(
    edit all_around,
    (sine, node) => if sine > 1.0 { 0 } else { node.steeper_than(sine, extents[number], reach) },
    (edit sine, other) => {
      slope = extents[number].slope_to(extents[other])
      if slope.run > nearby * reach {
        sine = max(sine, (reach + slope.rise) / slope.run)
      } else {
        raise(edit sines, groups[number], groups[other], other == number, reach)
      }
    },
  )

  var rounded = [u8(0); sectors]
  for k, sine in sines {
    rounded[k] = u8((max(F64(sine), all_around) * steps).to_int_clamped(0, 255))
  }

  Horizon { sines: rounded }
}

fn of_each_middle(part: fn(F64) -> F64) -> [F32; sectors] {
  var parts = [F32(0); sectors]
  for k in 0..sectors { parts[k] = F32(part((F64(k) + 0.5) * sector_angle)) }
  parts
}

// The direction of each sector's middle, and how far its edges are from that, with 1% to spare.
const easts = of_each_middle(azimuth => azimuth.sin())
const norths = of_each_middle(azimuth => azimuth.cos())
const edge_sine = F32((0.505 * sector_angle).sin())
const edge_cosine = F32((0.505 * sector_angle).cos())

// The sectors' edges meet or overlap, even after rounding, so no azimuth is left out.
const half_sector = ((sector_angle / 2.0).sin(), (sector_angle / 2.0).cos())

claim F64(edge_sine) >= half_sector.0 + 1e-5 and F64(edge_cosine) <= half_sector.1 - 1e-5

// Raises each sector's sine to clear every pair of a mirror from each group.
simd fn raise(edit sines: [F32; sectors], group: Group, other: Group, is_same: Bool, reach: F64) {
  var highest = sines
  for lane in 0..other.size {
    center = other.mirror(lane).from_tower
    var east = [F32(0); lanes], north = [F32(0); lanes], rise = [F32(0); lanes]
    for k in 0..lanes {
      offset = (group.mirror(k).from_tower - center).scale(1.0 / reach).to_f32()
      (east[k], north[k], rise[k]) = (offset.x, offset.y, offset.z.abs())
    }

    steep = masks.bitmask_x16(k => {
      run = (1.0 + rise[k]) * F32(1.0 / lowest)
      east[k] * east[k] + north[k] * north[k] < run * run
    })

    // Within one group, each pair only has to be seen once.
    var pairs = u64(steep) & ((u64(1) << (if is_same { lane } else { group.size })) - 1)
    while pairs != 0 {
      pair = masks.first_set_bit(pairs)
      pairs = masks.clear_first_set_bit(pairs)
      (x, y) = (east[pair], north[pair])
      squared = x * x + y * y

      // The first part of the bound is greatest where `aside` is least, and the second at 1.
      lift = if squared < 1.05 { F32.infinity() } else { rise[pair] / (squared - 1.0).sqrt() }
      for k in 0..sectors {
        (across, along) =
          ((x * norths[k] - y * easts[k]).abs(), (x * easts[k] + y * norths[k]).abs())
        aside = max(across * edge_cosine - along * edge_sine, 0.0)
        clear = max(1.0 - aside * aside, 0.0)
        sine = (clear / max(squared - aside * aside, 0.05)).sqrt() + lift
        highest[k] = if aside < 1.0 { max(highest[k], sine) } else { highest[k] }
      }
    }
  }

  sines = highest
}
