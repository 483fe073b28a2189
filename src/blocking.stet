// Counts the blocked points of one tile, from the map of each sun's shade.
import ./blame { Blame }
import ./block { lanes }
import ./field { Field, Tile }
import ./ledger { Ledger }
import ./poses { Poses }
import ./rays { Blocker, Lengths, Rays }
import ./samples { PerSide }
import ./shade_map { ShadeMap }
import ./shadow { Shadow }
import ./sightlines { Sightlines }
import ./survey { WeightedView }
import ./tracking { Weight }

// Only the ledger carries anything from one sun to the next.
pub type Blocking { rays: Rays, ledger: Ledger, poses: Poses, blockers: List<Blocker> = [] }

pub fn Blocking.new(field: Field, per_side: PerSide) -> Blocking {
  Blocking {
    rays: Rays.new(per_side),
    ledger: Ledger.new(field.tile_size),
    poses: Poses.new(field),
  }
}

// Adds the points that are blocked under this sun to the blame of each of the tile's mirrors.
pub simd fn Blocking.add_sun(
  edit self,
  field: Field,
  lines: Sightlines,
  tile: Tile,
  sun: WeightedView,
  map: ShadeMap,
) {
  @poses.reset(sun.view)
  for mirror in 0..tile.size {
    place = tile.first_block * lanes + mirror
    (ray, own) = (field.mirror_at(place).aim(), @poses.at(field, place))
    @blockers.clear()
    lines.each_obstacle(field, place, obstacle => {
      shadow = Shadow.along(ray, @poses.at(field, obstacle.place), own, field.shape) else return
      if not shadow.misses() { @blockers.push(Blocker { index: obstacle.index, shadow }) }
    })

    if @blockers.is_empty() { continue }
    @rays.trace(mirror, map, @blockers, Lengths.of(ray, own), sun.weight, edit @ledger)
  }
}

// Passes on the blame of each mirror that may have any, by its place in the tile, and starts again
// from nothing.
pub simd fn Blocking.drain(edit self, visit: fn(Int, Blame)) { @ledger.drain(visit) }
