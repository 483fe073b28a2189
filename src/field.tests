import random
import ./fixtures { mirror_at }
import ./plants { heliostat, random_choice, scattered }
import ./tracking { Sun, View }

// The ground is stretched to 900 by 600 m, and 30 m high, with the tower at its southern edge.
fn on_hills(seed: u32, count: Size) -> List<Mirror> {
  var rng = random.new(seed)
  scattered(edit rng, count, 600.0)
    .map(spot => mirror_at(vec3(1.5 * spot.x, spot.y, 7.5 * spot.z), vec3(-50.0, -300.0, 200.0)))
}

test "every mirror has a place of its own, in one tile" {
  mirrors = on_hills(1, each(0, 1, 16, 17, 64, 65, 257, 4200))
  field = Field.new(heliostat, mirrors)
  for index, place in field.places {
    group = field.groups[place / lanes]
    expect place % lanes < group.size and group.indexes[place % lanes] == index
    expect group.mirror(place % lanes) == mirrors[index]
    tile = field.tiles[place / field.plot_size]
    expect tile.first_group <= place / lanes < tile.end_group
  }

  expect field.groups.sum(group => group.size) == mirrors.size
  expect field.tiles.sum(tile => tile.size) == mirrors.size
}

test "the tiles have each chosen mirror once, and no other" (seed: u32) {
  var rng = random.new(seed)
  mirrors = on_hills(seed, rng.below(300))
  choice = random_choice(edit rng, mirrors.size)
  field = Field.new(heliostat, mirrors, least_tiles: rng.below(3), choice: choice)
  var times = List.filled(mirrors.size, 0)
  for tile in field.tiles {
    expect 0 < tile.size <= field.plot_size
    for place in tile.first_group * lanes..tile.first_group * lanes + tile.size {
      times[field.groups[place / lanes].indexes[place % lanes]] += 1
    }
  }

  expect times == choice.map(one => if one { 1 } else { 0 })
  for index, mirror in mirrors { expect field.mirror(u32(index)) == mirror }
}

test "the seatings are the chosen mirrors in order, each where its tile has it" (seed: u32) {
  var rng = random.new(seed)
  mirrors = on_hills(seed, rng.below(300))
  choice = random_choice(edit rng, mirrors.size)
  field = Field.new(heliostat, mirrors, least_tiles: rng.below(3), choice: choice)
  everyone = List.filled_by(mirrors.size, index => u32(index))
  expect field.seatings().map(seating => seating.index) == everyone.filter(index => choice[index])
  for Seating { index, tile, seat } in field.seatings() {
    expect seat < field.tiles[tile].size
    expect field.tiles[tile].place_of(seat) == field.places[index]
  }
}

test "a tile's view has each group that could shade it, once" (seed: u32, sun: Sun) {
  mirrors = on_hills(seed, 300)
  field = Field.new(heliostat, mirrors)
  view = View.from(sun)
  tile = field.tiles[seed % 5]
  var found: List<u32> = [999]
  own = field.groups_in_view(tile, view.sunward, edit found)
  expect Set.of(found).size == found.size
  own_groups = found.filter(group => tile.first_group <= group < tile.end_group)
  expect found[..own_groups.size] == own_groups.sorted()
  expect own == own_groups.sum(group => field.groups[group].size)

  for receiver, place in field.places {
    if place / field.plot_size != seed % 5 { continue }
    for caster, mirror in mirrors {
      offset = view.project(mirror.from_tower - mirrors[receiver].from_tower)

      // One that's behind can only shade the receiver if their bounding spheres meet.
      from_ray = if offset.z > 0.0 { offset.xy().length() } else { offset.length() }
      if caster != receiver and from_ray <= heliostat.diagonal() {
        expect found.has(place / lanes) and found.has(field.places[caster] / lanes)
      }
    }
  }
}

test "a high sun leaves most groups out of a tile's view" {
  field = Field.new(heliostat, on_hills(1, 2000))
  var found = List<u32>()
  _ = field.groups_in_view(field.tiles[7], vec3(0.0, 0.6, 0.8), edit found)
  expect found.size < field.groups.size / 4
}

test "a mirror is crowded if another is within reach" (seed: u32, count: u8) {
  mirrors = on_hills(seed, count)
  field = Field.new(heliostat, mirrors)
  for index, place in field.places {
    center = mirrors[index].from_tower
    within_reach =
      mirrors.count(other => (other.from_tower - center).length() <= reach_of(field.diagonal))
    expect ((field.groups[place / lanes].crowded >> (place % lanes)) & 1 == 1) == (within_reach > 1)
  }
}

// Each tile is a heap in one spot, so its box adds nothing to the margin.
test "a tile's view has mirrors that are a whole diagonal beside its rays, or behind it" {
  sun = Sun { azimuth: each(0.0, 90.0, 180.0, 200.0), elevation: each(0.0, 30.0, 90.0) }
  view = View.from(sun)
  aside = each(view.right, view.up).scale(each(-1.0, 1.0) * heliostat.diagonal())
  offset = each(aside, aside + view.sunward.scale(900.0), view.sunward.scale(-heliostat.diagonal()))
  heap = vec3(300.0, 200.0, -100.0)
  centers = List.filled(smallest_plot, heap) + List.filled(smallest_plot, heap + offset)
  field = Field.new(heliostat, centers.filter_map(center => Mirror.at(center, vec3(0.0, 0.0, 0.0))))
  var found = List<u32>()
  _ = field.groups_in_view(field.tiles[field.places[0] / field.plot_size], view.sunward, edit found)
  expect found.size == field.groups.size
}

test "two lone mirrors are in view when the sun sees them a whole diagonal apart" {
  view = View.from(Sun { azimuth: each(0.0, 95.0, 200.0), elevation: each(20.0, 40.0, 60.0) })
  ahead = view.up.z / view.sunward.z
  level = (view.sunward.scale(ahead) - view.up).scale(heliostat.diagonal())
  centers = [vec3(300.0, 200.0, -100.0), vec3(300.0, 200.0, -100.0) + level]
  field = Field.new(heliostat, centers.filter_map(center => Mirror.at(center, vec3(0.0, 0.0, 0.0))))
  var found = List<u32>()
  expect field.groups_in_view(field.tiles[0], view.sunward, edit found) == 2
}
