// Finds the shaded points of one tile, one sun position at a time.
//
// For each sun it projects the mirrors, rebuilds the grid, and marks the mirrors whose order along
// a ray is unclear (tangles.stet). It then takes the receivers in batches. The quick test settles
// nearly every point (quick.stet), and the exact test gets the few that are left (exact.stet).
part tangles, quick, exact

import ./blame { Blame }
import ./cover { Lattice }
import ./field { Field, Tile }
import ./grid { Grid, Queries, most_queries }
import ./ledger { Ledger }
import ./light { Light, Shade, are_entered, counted_for }
import ./outlines { Outlines }
import ./pairs { Pair, Pairs }
import ./point_sets { PerRow }
import ./samples { PerSide, Samples }
import ./scene { Scene, depth_reach }
import ./shade_map { ShadeMap }
import ./shadow { Caster }
import ./silhouette { crowded, tangled, usual }
import ./tracking { Weight, WeightedView }

// All but the ledger is rebuilt for each sun position, and is only kept so that its memory is
// reused.
pub type Survey {
  per_side: PerSide,
  light: Light?,  // It's none if a row has too many points for the quick test.
  samples: Samples,
  ledger: Ledger,
  scene: Scene = Scene.new(),
  outlines: Outlines = Outlines.new(),
  grid: Grid = Grid.new(),
  queries: Queries = Queries.new(),
  pairs: Pairs = Pairs.new(),

  // The receivers of this batch that need the exact test.
  doubted: List<u8> = [],

  // The mirrors that may shade one of those.
  casters: List<Caster> = [],
}
  claim if @light is some(light) { light.lattice.per_side == @per_side }

  // No shadow is left from an earlier mirror or sun.
  claim @samples.are_fresh(@per_side) and @casters.is_empty()

pub fn Survey.new(field: Field, per_side: PerSide) -> Survey {
  (half_width, half_height) = scene.half_sides(field)
  light = PerRow.of(per_side)
    .map(per_row => Light.new(Lattice { per_side: per_row, half_width, half_height }))
  Survey { per_side, light, samples: Samples.new(per_side), ledger: Ledger.new(field.plot_size) }
}

// Adds the points that are shaded under this sun to the blame of each of the tile's mirrors.
pub fn Survey.add_sun(edit self, field: Field, tile: Tile, sun: WeightedView) {
  var no_map = ShadeMap.unused()
  @add_and_map_sun(field, tile, sun, edit no_map)
}

// The same, but it also leaves just those points in the map.
pub simd fn Survey.add_and_map_sun(
  edit self,
  field: Field,
  tile: Tile,
  sun: WeightedView,
  edit map: ShadeMap,
) {
  map.clear()
  @scene.project(field, tile, sun.view)
  if @scene.receivers == 0 { return }

  @grid.rebuild(@scene.boxes, @scene.size)
  @outlines.reset(sun.view)
  if @light is not none { @find_tangles(field) }

  thickness = scene.layer_thickness(field, tile)
  for first in 0..@scene.receivers by most_queries {
    count = min(most_queries, @scene.receivers - first)
    @test_batch(field, first, count, thickness, sun.weight, edit map)
  }
}

// Passes on the blame of each mirror that may have any, by its seat.
pub simd fn Survey.drain(edit self, visit: fn(Int, Blame)) {
  claim @is_drained()

  @ledger.drain(visit)
}

pub spec fn Survey.is_drained(self) -> Bool { @ledger.is_empty() }

// Blames the shaded points of `count` receivers, from the id `first` on.
fn Survey.test_batch(
  edit self,
  field: Field,
  first: Size,
  count: Size,
  thickness: u32,
  weight: Weight,
  edit map: ShadeMap,
) {
  require count <= most_queries
  proved require is_grid_of(@scene, @grid)

  // The two tests together never blame more points than a mirror has, times the sun's weight.
  claim every receiver in 0..count {
    if has_own_seat(@scene, first, count, receiver) {
      gain(old @ledger, @ledger, @scene.seat(first + receiver)) <= weight * (@per_side * @per_side)
    }
  }

  // The map gets the quick test's points, once those are final.
  claim Survey.map_quick_shade(_, first, count, _) returned _
  claim before Survey.map_quick_shade(_, _, _, _) { Survey.test_quickly returned _ }

  @test_quickly(field, first, count, thickness, weight)
  prove every receiver in 0..count {
    if has_own_seat(@scene, first, count, receiver) {
      gain(old @ledger, @ledger, @scene.seat(first + receiver)) + weight * @left_for_exact(receiver)
        <= weight * (@per_side * @per_side)
    }
  } by {
    if @light is some(light) {
      light.leaves_room(receiver)
      prove light.shades.sum(shade => shade.count_on(@scene.seat(first + receiver), @scene, first))
        == counted_for(light.shades, receiver)
    }
  }

  @map_quick_shade(first, count, edit map)
  @test_exactly(field, first, proof_only(count), weight, edit map)
}

// The grid has this sun's mirrors.
spec fn is_grid_of(seen: Scene, table: Grid) -> Bool {
  seen.size <= seen.boxes.depths.size and table.boxes == seen.boxes.first(seen.size)
}

spec fn gain(before: Ledger, after: Ledger, seat: Int) -> Int {
  after.total(seat) - before.total(seat)
}

// No other receiver of the batch is the same mirror.
spec fn has_own_seat(seen: Scene, first: Int, count: Int, receiver: Int) -> Bool {
  every other in 0..count {
    other == receiver or seen.seat(first + other) != seen.seat(first + receiver)
  }
}

// How many of a receiver's points the quick test has passed on.
spec fn Survey.left_for_exact(self, receiver: Int) -> Int {
  side = @per_side
  light = @light else return side * side
  range_list(0, side * side).count(point => light.doubts(receiver, point % side, point / side))
}

// Adds a query for every mirror that could shade this one, wherever its center is.
inline fn Survey.ask_about_all(edit self, receiver: u8, id: Int) {
  @queries.push(receiver, @scene.boxes.at(id), @scene.boxes.depths[id].saturating_sub(depth_reach))
}
