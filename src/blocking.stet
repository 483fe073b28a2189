// Counts the blocked points of one tile, from the map of each sun's shade.
import ./blame { Blame }
import ./field { Field, Tile }
import ./lanewise { lanes }
import ./ledger { Ledger }
import ./poses { Poses }
import ./rays { Lengths, Rays }
import ./samples { PerSide }
import ./shade_map { ShadeMap }
import ./shadow { Caster, Shadow }
import ./sightlines { Obstacle, Sightlines }
import ./tracking { Pose, Vector, View, WeightedView }

// Only the ledger carries anything from one sun to the next.
pub type Blocking {
  pub shade: ShadeMap,  // A survey fills this in before each sun is added.
  rays: Rays,
  ledger: Ledger,
  poses: Poses,
  blockers: List<Caster> = [],
}

pub fn Blocking.new(field: Field, per_side: PerSide) -> Blocking {
  Blocking {
    shade: ShadeMap.new(field.plot_size),
    rays: Rays.new(per_side),
    ledger: Ledger.new(field.plot_size),
    poses: Poses.new(field),
  }
}

// Adds the points that are blocked under this sun to the blame of each of the tile's mirrors.
pub simd fn Blocking.add_sun(
  edit self,
  field: Field,
  lines: Sightlines,
  tile: Tile,
  sun: WeightedView,
) {
  // Each mirror is traced at most once, with this sun's shade and weight.
  claim before Rays.trace(_, seat, shade, _, _, weight, _) {
    shade == old @shade
      and weight == sun.weight
      and every Rays.trace(_, earlier, _, _, _, _, _) returned _ { earlier < seat }
  }

  @poses.reset(sun.view)
  for seat in 0..tile.size {
    place = tile.place_of(seat)
    (ray, own) = (field.mirror_at(place).aim(), @poses.at(field, place))
    lines.with_obstacles(field, place, obstacles => @list_blockers(field, obstacles, ray, own))
    if @blockers.is_empty() { continue }
    @rays.trace(seat, @shade, @blockers, Lengths.of(ray, own), sun.weight, edit @ledger)
  }
}

// Keeps the obstacles that may be in the way of a mirror's rays, as they're all turned now.
inline fn Blocking.list_blockers(
  edit self,
  field: Field,
  obstacles: [Obstacle],
  ray: Vector,
  own: Pose,
) {
  proved require @poses.are_for(field, @poses.view)
  spec view = old @poses.view
  claim @poses.are_for(field, view)
  claim identical(@blockers, blockers_among(obstacles, field, view, ray, own))

  @blockers.clear()
  for at, obstacle in obstacles {
    invariant @poses.are_for(field, view)
    invariant identical(@blockers, blockers_among(obstacles[..at], field, view, ray, own))

    shadow = Shadow.along(ray, @poses.at(field, obstacle.place), own, field.shape) else continue
    if not shadow.misses() { @blockers.push(Caster { index: obstacle.index, shadow }) }
  }
}

// Each is aimed afresh for this sun, and is only left out if it's edge-on or its shadow misses.
spec fn blockers_among(
  obstacles: [Obstacle],
  field: Field,
  view: View,
  ray: Vector,
  own: Pose,
) -> List<Caster> {
  obstacles.filter_map(obstacle => {
    group = try field.groups.get(obstacle.place / lanes)
    pose = group.mirror(obstacle.place % lanes).pose(field.shape, view)
    shadow = try Shadow.along(ray, pose, own, field.shape)
    if shadow.misses() { none } else { some(Caster { index: obstacle.index, shadow }) }
  })
}

// Passes on the blame of each mirror that may have any, by its seat.
pub simd fn Blocking.drain(edit self, visit: fn(Int, Blame)) {
  claim @is_drained()

  @ledger.drain(visit)
}

pub spec fn Blocking.is_drained(self) -> Bool { @ledger.is_empty() }
