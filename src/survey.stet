// Finds the shaded points of one tile, one sun position at a time.
//
// For each sun it projects the mirrors, rebuilds the grid, and takes the receivers in batches. The
// quick test settles nearly every point, and the exact test gets the few that it can't be sure of.
import ./blame { Blame }
import ./cover { Lattice, PerRow }
import ./field { Field, Tile }
import ./grid { Grid, Queries, most_queries }
import ./ledger { Ledger }
import ./light { Light, Shade, are_entered, counted_for }
import ./outlines { Outlines }
import ./pairs { Pair, Pairs }
import ./samples { Caster, PerSide, Samples }
import ./scene { Scene, crowded, depth_reach, tangled, usual }
import ./shade_map { ShadeMap }
import ./tracking { Sun, View, Weight }

pub data WeightedView { view: View, weight: Weight }

pub fn WeightedView.from(sun: Sun) -> WeightedView {
  WeightedView { view: View.from(sun), weight: sun.weight }
}

// Suns that follow one another in this order tend to blame the same neighbors.
pub fn views_of(suns: [Sun]) -> List<WeightedView> {
  suns.sorted_by(sun => sun.azimuth).map(sun => WeightedView.from(sun))
}

// All but the ledger is rebuilt for each sun position, and is only kept so that its memory is
// reused.
pub type Survey {
  per_side: PerSide,
  light: Light?,  // It's none if a row has too many points for the quick test.
  samples: Samples,
  ledger: Ledger,
  map: ShadeMap?,  // It's none unless it was asked for.
  scene: Scene = Scene.new(),
  outlines: Outlines = Outlines.new(),
  grid: Grid = Grid.new(),
  queries: Queries = Queries.new(),
  pairs: Pairs = Pairs.new(),

  // The receivers of this batch that need the exact test.
  doubted: List<u8> = [],

  // The mirrors that may shade one of those.
  casters: List<Caster> = [],
}
  claim if @light is some(light) { light.lattice.per_side == @per_side }

  // No shadow is left from an earlier mirror or sun.
  claim @samples.are_fresh(@per_side) and @casters.is_empty()

pub fn Survey.new(field: Field, per_side: PerSide, has_map: Bool = false) -> Survey {
  (half_width, half_height) = scene.half_sides(field)
  light = PerRow.of(per_side)
    .map(per_row => Light.new(Lattice { per_side: per_row, half_width, half_height }))
  map = if has_map { some(ShadeMap.new(field.plot_size)) } else { none }
  Survey {
    per_side,
    light,
    samples: Samples.new(per_side),
    ledger: Ledger.new(field.plot_size),
    map,
  }
}

// Passes on the blame of each of the tile's mirrors that may have any, over all of these views. A
// mirror is given by its seat. A survey that has a map passes that on after each sun.
pub simd fn Survey.run(
  edit self,
  field: Field,
  tile: Tile,
  views: [WeightedView],
  visit_map: fn(WeightedView, ShadeMap),
  visit: fn(Int, Blame),
) {
  // Nothing is left for the next tile or sun.
  claim @ledger.is_empty()

  for sun in views {
    if edit @map is some(map) { map.clear() }
    @add_sun(field, tile, sun.view, sun.weight)
    if @map is some(map) { visit_map(sun, map) }
  }

  @ledger.drain(visit)
}

// Adds the points that are shaded in this view to the blame of each of the tile's mirrors.
fn Survey.add_sun(edit self, field: Field, tile: Tile, view: View, weight: Weight) {
  @scene.project(field, tile, view)
  if @scene.receivers == 0 { return }

  @grid.rebuild(@scene.boxes, @scene.size)
  @outlines.reset(view)
  if @light is not none { @find_tangles(field) }

  thickness = scene.layer_thickness(field, tile)
  for first in 0..@scene.receivers by most_queries {
    @test_batch(field, first, min(most_queries, @scene.receivers - first), thickness, weight)
  }
}

// Blames the shaded points of `count` receivers, from the id `first` on.
fn Survey.test_batch(
  edit self,
  field: Field,
  first: Size,
  count: Size,
  thickness: u32,
  weight: Weight,
) {
  require count <= most_queries
  proved require is_grid_of(@scene, @grid)

  // The two tests together never blame more points than a mirror has, times the sun's weight.
  claim every receiver in 0..count {
    if has_own_seat(@scene, first, count, receiver) {
      gain(old @ledger, @ledger, @scene.seat(first + receiver)) <= weight * (@per_side * @per_side)
    }
  }

  // The map gets the quick test's points, once those are final.
  claim Survey.map_quick_shade(_, first, count) returned _
  claim before Survey.map_quick_shade(_, _, _) { Survey.test_quickly returned _ }

  @test_quickly(field, first, count, thickness, weight)
  prove every receiver in 0..count {
    if has_own_seat(@scene, first, count, receiver) {
      gain(old @ledger, @ledger, @scene.seat(first + receiver)) + weight * @left_for_exact(receiver)
        <= weight * (@per_side * @per_side)
    }
  } by {
    if @light is some(light) {
      light.leaves_room(receiver)
      prove light.shades.sum(shade => shade.count_on(@scene.seat(first + receiver), @scene, first))
        == counted_for(light.shades, receiver)
    }
  }

  @map_quick_shade(first, count)
  @test_exactly(field, first, proof_only(count), weight)
}

// Adds the points that the quick test counted to the map, if there is one.
fn Survey.map_quick_shade(edit self, first: Size, count: Size) {
  claim if @light is some(light) and old @map is some(before) {
    @map is some(after) and are_mapped(light, @scene, first, count, before, after)
  }

  light = @light else return
  edit map = @map else return
  for receiver in 0..count {
    light.add_to_map(receiver, @scene.seat_of(first + receiver), edit map)
  }
}

// The map has gained the points that the quick test counted for these receivers, and no other.
spec fn are_mapped(
  light: Light,
  seen: Scene,
  first: Int,
  count: Int,
  before: ShadeMap,
  after: ShadeMap,
) -> Bool {
  every seat: Int {
    every bit: Int {
      after.has(seat, bit)
        == (before.has(seat, bit) or any receiver in 0..count {
          seen.seat(first + receiver) == seat and light.has_counted(receiver, bit)
        })
    }
  }
}

spec fn gain(before: Ledger, after: Ledger, seat: Int) -> Int {
  after.total(seat) - before.total(seat)
}

// No other receiver of the batch is the same mirror.
spec fn has_own_seat(seen: Scene, first: Int, count: Int, receiver: Int) -> Bool {
  every other in 0..count {
    other == receiver or seen.seat(first + other) != seen.seat(first + receiver)
  }
}

// How many of a receiver's points the quick test has passed on.
spec fn Survey.left_for_exact(self, receiver: Int) -> Int {
  side = @per_side
  light = @light else return side * side
  range_list(0, side * side).count(point => light.doubts(receiver, point % side, point / side))
}

// Marks each crowded mirror that may overlap another, and not be on the side of it that their
// centers' depths say. In a heap of mirrors, the first few mark all the rest, so it takes a few at
// a time and skips those that are marked.
simd fn Survey.find_tangles(edit self, field: Field) {
  // This is far more than the rounding errors, the least distance at which a mirror shades, and the
  // distance within which two tie.
  clear_gap = field.diagonal / 1000.0 + 1e-5
  for first in 0..@scene.suspects.size by 32 {
    @queries.clear()
    for at in first..min(first + 32, @scene.suspects.size) {
      id = @scene.suspects[at]
      if @scene.status_of(id) == crowded { @ask_about_all(u8(at - first), id) }
    }

    @queries.aim(@grid, 2 * depth_reach)
    var next: Size = 0
    while next < @queries.size {
      next = @grid.search(next, edit @queries, edit @pairs)
      for pair in 0..@pairs.size {
        (one, other) = (@scene.suspects[first + @pairs.receiver(pair)], @pairs.caster(pair))
        steps = Int(@scene.boxes.depths[other]) - @scene.boxes.depths[one]
        status = @scene.status_of(other)
        is_settled = status == usual or (status == crowded and other <= one) or steps >= depth_reach
        if is_settled or min(status, @scene.status_of(one)) >= tangled { continue }

        (back, front) = if steps > 0 { (one, other) } else { (other, one) }
        is_clear = @outlines.shadow(front, back, field, @scene) is some(shadow)
          and (shadow.is_well_aside() or (steps != 0 and shadow.least_gap() > clear_gap))
        if not is_clear {
          @scene.mark_tangled(front)
          @scene.mark_tangled(back)
        }
      }
    }
  }
}

// Adds a query for every mirror that could shade this one, wherever its center is.
inline fn Survey.ask_about_all(edit self, receiver: u8, id: Int) {
  @queries.push(receiver, @scene.boxes.at(id), @scene.boxes.depths[id].saturating_sub(depth_reach))
}

// Blames the points that single precision can decide, and lists the receivers that have others.
fn Survey.test_quickly(
  edit self,
  field: Field,
  first: Size,
  count: Size,
  first_thickness: u32,
  weight: Weight,
) {
  proved require is_grid_of(@scene, @grid)

  // The ledger gets what the shadows counted. They came nearest first, and all from in front.
  claim if @light is some(light) {
    are_entered(light.shades, @scene, first, weight, old @ledger, @ledger)
      and are_nearest_first(light.shades)
      and are_from_in_front(light.shades, @scene, first, count)
  }

  claim if @light is none { identical(@ledger, old @ledger) }

  // It doesn't stop while a query is waiting for a deeper layer.
  claim if @light is not none { @queries.size == 0 }

  // Every receiver that has a point left for the exact test is listed.
  claim every receiver in @doubted { receiver < count }
  claim every receiver in 0..min(count, most_queries) {
    @left_for_exact(receiver) == 0 or @doubted.has(u8(receiver))
  }

  @doubted.clear()
  edit light = @light else {
    for receiver in 0..count { @doubted.push(u8(receiver)) }
    return
  }

  light.reset()
  for id in @scene.suspects[@scene.suspects.partition_point(id => id < first)..] {
    invariant are_entered(light.shades, @scene, first, weight, old @ledger, @ledger)
    invariant every shade in light.shades { shade.is_doubt() and shade.pair.receiver < count }

    if id >= first + count { break }
    if @scene.status_of(id) >= tangled { light.doubt(u8(id - first)) }
  }

  // Under a low sun, the nearest casters hide most of the others. So it goes a layer at a time, and
  // only looks for casters of the points that are still lit.
  ask_about_points(@scene, first, count, @per_side, edit @queries)
  var thickness = first_thickness
  while @queries.size > 0 {
    invariant look_in_front(@queries, @scene, first, count)
      and are_searched(light.shades, @queries, 0)

    @queries.aim(@grid, thickness)
    var next: Size = 0
    while next < @queries.size {
      invariant @queries.is_ready_for(next, @grid)
      invariant are_entered(light.shades, @scene, first, weight, old @ledger, @ledger)
      invariant are_nearest_first(light.shades)
        and are_from_in_front(light.shades, @scene, first, count)
      invariant look_in_front(@queries, @scene, first, count)
        and are_searched(light.shades, @queries, next)

      spec (from, earlier) = (next, light.shades)
      next = @grid.search(next, edit @queries, edit @pairs)
      light.add_shadows(
        @scene.silhouettes,
        first,
        @pairs,
        (caster, receiver) => @outlines.shadow(caster, receiver, field, @scene),
      )
      light.enter(@pairs, @scene, first, weight, edit @ledger)
      prove every at in earlier.size..light.shades.size {
        light.shades[at].pair == @pairs.items[at - earlier.size]
          and @queries.allows(light.shades[at].pair, @grid.boxes, from, next)
      }
    }

    @queries.go_deeper(
      receiver => @scene.bounds_of(first + receiver, try light.lit_patch(receiver))
    )
    thickness = min(3 * thickness, grid.every_depth)
  }

  light.list_doubted(count, edit @doubted)
}

// The grid has this sun's mirrors.
spec fn is_grid_of(seen: Scene, table: Grid) -> Bool {
  seen.size <= seen.boxes.depths.size and table.boxes == seen.boxes.first(seen.size)
}

spec fn are_nearest_first(shades: [Shade]) -> Bool {
  every later, shade in shades {
    every earlier in 0..later {
      shades[earlier].pair.receiver != shade.pair.receiver
        or shades[earlier].pair.depth <= shade.pair.depth
    }
  }
}

// Each pair has its caster's depth, which is greater than its receiver's. So no mirror shades
// itself.
spec fn are_from_in_front(shades: [Shade], seen: Scene, first: Int, count: Int) -> Bool {
  depths = seen.boxes.depths
  every shade in shades {
    Pair { receiver, depth, caster } = shade.pair
    receiver < count
      and (shade.is_doubt()
        or (depths.get(caster) == depth
          and depths.get(first + receiver) is some(own)
          and own < depth))
  }
}

spec fn look_in_front(queries: Queries, seen: Scene, first: Int, count: Int) -> Bool {
  every at in 0..queries.size {
    query = queries.at(at)
    query.receiver < count
      and seen.boxes.depths.get(first + query.receiver) is some(own)
      and own < query.nearest
  }
}

// Each shadow is from an earlier layer, or from this one if its query is before `next`.
spec fn are_searched(shades: [Shade], queries: Queries, next: Int) -> Bool {
  every shade in shades {
    every at in 0..queries.size {
      query = queries.at(at)
      shade.pair.receiver != query.receiver
        or shade.pair.depth < query.nearest
        or (at < next and queries.has_searched(at, shade.pair.depth))
    }
  }
}

// Makes a query for what's in front of each receiver's sample points.
simd fn ask_about_points(
  seen: Scene,
  first: Size,
  count: Size,
  per_side: PerSide,
  edit queries: Queries,
) {
  require count <= most_queries, first + count <= seen.boxes.depths.size
  claim queries.size == count and look_in_front(queries, seen, first, count)

  // It leaves out no caster that's in front.
  claim every at in 0..count {
    queries.at(at).receiver == at and queries.at(at).nearest == seen.boxes.depths[first + at] + 1
  }

  queries.fill(
    count,
    receiver => (
      seen.bounds_of_points(first + receiver, per_side),
      seen.boxes.depths[first + receiver] + 1,
    ),
  )
}

// Blames the doubtful points, with the same arithmetic as testing every pair.
simd fn Survey.test_exactly(
  edit self,
  field: Field,
  first: Size,
  count: ProofOnly<Int>,
  weight: Weight,
) {
  proved require every receiver in @doubted { receiver < count }
  claim every receiver in 0..count {
    if has_own_seat(@scene, first, count, receiver) {
      gain(old @ledger, @ledger, @scene.seat(first + receiver))
        <= weight * @left_for_exact(receiver)
    }
  }

  // No search stops short of the farthest caster.
  claim if not @doubted.is_empty() {
    every query in 0..@queries.size { not @queries.is_unfinished(query) }
  }

  if @doubted.is_empty() { return }

  @queries.clear()
  for at in 0..@doubted.size { @ask_about_all(@doubted[at], first + @doubted[at]) }

  @queries.aim(@grid, grid.every_depth)
  var next: Size = 0
  spec var done = 0
  while next < @queries.size {
    // No receiver has a second turn, since they come in order.
    invariant @has_tested(done, old @ledger, first, count, weight)
    invariant every query in next..@queries.size { done <= @queries.at(query).receiver < count }

    next = @grid.search(next, edit @queries, edit @pairs)
    var pair: Size = 0
    while pair < @pairs.size {
      invariant @has_tested(done, old @ledger, first, count, weight)
      invariant every at in pair..@pairs.size { done <= @pairs.items[at].receiver < count }
      invariant every query in next..@queries.size { done <= @queries.at(query).receiver }

      spec done = @pairs.items[pair].receiver + 1
      pair = @test_receiver(field, first, pair, weight)
    }
  }
}

// The receivers before `done` have had their turn, and the rest have gained nothing.
spec fn Survey.has_tested(
  self,
  done: Int,
  before: Ledger,
  first: Int,
  count: Int,
  weight: Int,
) -> Bool {
  every receiver in 0..count {
    if has_own_seat(@scene, first, count, receiver) {
      gain(before, @ledger, @scene.seat(first + receiver))
        <= if receiver < done { weight * @left_for_exact(receiver) } else { 0 }
    }
  }
}

// Blames the doubtful points of the receiver whose pairs start here, and returns where they end.
inline fn Survey.test_receiver(
  edit self,
  field: Field,
  first: Size,
  start: Size,
  weight: Weight,
) -> Size {
  proved require start < @pairs.size
  spec own = (old @pairs).items[start].receiver
  claim start < result and every at in result..@pairs.size { @pairs.items[at].receiver > own }
  claim every seat: Int {
    gain(old @ledger, @ledger, seat)
      <= if seat == @scene.seat(first + own) { weight * @left_for_exact(own) } else { 0 }
  }

  // It only counts points that the quick test set aside, and so didn't count.
  claim before Ledger.add_samples(_, _, shaded, _) {
    side = old @per_side
    every point in 0..side * side {
      if old @light is some(light) and shaded.is_shaded(point) {
        light.doubts(own, point % side, point / side)
      }
    }
  }

  // Those points weigh as much as the quick test's.
  claim before Ledger.add_samples(_, _, _, used) { used == weight }

  // If there's a map, the same points go in it.
  claim before Ledger.add_samples(_, seat, shaded, _) {
    old @map is none or ShadeMap.add_samples(_, seat, shaded, old @per_side) returned _
  }

  // It's never tested against itself.
  claim before Outlines.shadow(_, caster, shaded, _, _) {
    shaded == first + own and caster != shaded
  }

  receiver = @pairs.receiver(start)
  var pair = start
  while pair < @pairs.size and @pairs.receiver(pair) == receiver {
    invariant start <= pair

    caster = @pairs.caster(pair)
    pair += 1
    if caster == first + receiver { continue }
    shadow = @outlines.shadow(caster, first + receiver, field, @scene) else continue
    if shadow.misses() { continue }
    @casters.push(Caster { index: @scene.index_of(caster), shadow })
  }

  if @casters.is_empty() { return pair }
  @samples.add_shadows(edit @casters)
  @casters.clear()
  if @light is some(light) {
    @samples.keep_only(@per_side, (column, row) => light.is_doubtful(receiver, column, row))
    prove every point in 0..@per_side * @per_side {
      if @samples.is_shaded(point) { light.doubts(receiver, point % @per_side, point / @per_side) }
    }
  }

  seat = @scene.seat_of(first + receiver)
  if edit @map is some(map) { map.add_samples(seat, @samples, @per_side) }
  @ledger.add_samples(seat, edit @samples, weight)
  pair
}
