// Finds the shaded points of one tile, one sun position at a time.
import masks
import ./blame { Blame }
import ./block { lanes }
import ./cover { Lattice, PerRow }
import ./field { Field, Tile }
import ./grid { Grid, Queries, most_queries }
import ./ledger { Ledger }
import ./light { Claim, Light }
import ./pairs { Pairs }
import ./samples { PerSide, Samples }
import ./scene { Scene, depth_reach }
import ./shadow { Shadow }
import ./tracking { Outline, Sun, View }

// Suns that follow one another in this order tend to blame the same neighbors.
pub fn views_of(suns: [Sun]) -> List<View> {
  suns.sorted_by(sun => sun.azimuth).map(sun => View.from(sun))
}

// All but the ledger is rebuilt for each sun position, and is only kept so that its memory is
// reused.
pub type Survey {
  per_side: PerSide,
  light: Light?,  // It's none if a row has too many points for the quick test.
  samples: Samples,
  ledger: Ledger,
  scene: Scene = Scene.new(),
  grid: Grid = Grid.new(),
  queries: Queries = Queries.new(),
  pairs: Pairs = Pairs.new(),

  // The ids of the receivers that need the exact test.
  doubted: List<u8> = [],
}

pub fn Survey.new(field: Field, per_side: PerSide) -> Survey {
  (half_width, half_height) = scene.half_sides(field)
  light = PerRow.of(per_side)
    .map(per_row => Light.new(Lattice { per_side: per_row, half_width, half_height }))
  Survey { per_side, light, samples: Samples.new(per_side), ledger: Ledger.new(field.tile_size) }
}

// Passes on the blame of each of the tile's mirrors that may have any, over all of these views. A
// mirror is given by its place in the tile.
pub simd fn Survey.run(edit self, field: Field, tile: Tile, views: [View], visit: fn(Int, Blame)) {
  for view in views { @add_sun(field, tile, view) }
  @ledger.drain(visit)
}

// Adds the points that are shaded in this view to the blame of each of the tile's mirrors.
fn Survey.add_sun(edit self, field: Field, tile: Tile, view: View) {
  @scene.project(field, tile, view)
  if @scene.receivers == 0 { return }

  @grid.rebuild(@scene.boxes, @scene.size)
  thickness = scene.layer_thickness(field, tile)
  for first in 0..@scene.receivers by most_queries {
    count = min(most_queries, @scene.receivers - first)
    @test_quickly(field, view, first, count, thickness)
    @test_exactly(field, view, first)
  }
}

// Blames the points that single precision can decide, and lists the receivers that have others.
fn Survey.test_quickly(
  edit self,
  field: Field,
  view: View,
  first: Size,
  count: Size,
  first_thickness: u32,
) {
  @doubted.clear()
  edit light = @light else {
    for receiver in 0..count { @doubted.push(u8(receiver)) }
    return
  }

  light.reset()
  for block in 0..count.ceil_div(lanes) {
    var unusual = u64(@scene.unusual[first / lanes + block])
    while unusual != 0 {
      receiver = block * lanes + masks.first_set_bit(unusual)
      unusual = masks.clear_first_set_bit(unusual)
      if receiver < count { light.doubt(u8(receiver)) }
    }
  }

  // Under a low sun, the nearest casters hide most of the others. So it goes a layer at a time, and
  // only looks for casters of the points that are still lit.
  ask_about_points(@scene, first, count, u32(256 / @per_side), edit @queries)
  var thickness = first_thickness
  while @queries.size > 0 {
    @grid.search(edit @queries, thickness, edit @pairs, pairs => {
      light.add_shadows(
        @scene.silhouettes,
        first,
        pairs,
        (caster, receiver) => Shadow.cast(
          @scene.outline(caster, field, view),
          @scene.outline(receiver, field, view),
        ),
        claims => enter(claims, @scene, first, field.tile_size, edit @ledger),
      )
    })

    @queries.go_deeper(
      thickness,
      receiver => @scene.bounds_of(first + receiver, try light.lit_patch(receiver)),
    )
    thickness = min(3 * thickness, grid.every_depth)
  }

  light.each_doubted(receiver => @doubted.push(receiver))
}

simd fn enter(claims: [Claim], seen: Scene, first: Size, tile_size: Size, edit ledger: Ledger) {
  for found in claims {
    ledger.add(seen.place_of(first + found.receiver) & (tile_size - 1), found.caster, found.points)
  }
}

simd fn ask_about_points(
  seen: Scene,
  first: Size,
  count: Size,
  border: u32,
  edit queries: Queries,
) {
  require count <= most_queries, first + count <= seen.boxes.depths.size

  queries.fill(
    count,
    receiver => (
      seen.bounds_of_points(first + receiver, border),
      seen.boxes.depths[first + receiver] + 1,
    ),
  )
}

// Blames the doubtful points, with the same arithmetic as testing every pair.
fn Survey.test_exactly(edit self, field: Field, view: View, first: Size) {
  if @doubted.is_empty() { return }

  @queries.clear()
  for receiver in @doubted {
    id = first + receiver
    @queries.push(
      receiver,
      @scene.boxes.at(id),
      @scene.boxes.depths[id].saturating_sub(depth_reach),
    )
  }

  @grid.search(edit @queries, grid.every_depth, edit @pairs, pairs => {
    var pair = 0
    while pair < pairs.size {
      receiver = pairs.receiver(pair)
      own = @scene.index_of(first + receiver)
      outline = @scene.outline(first + receiver, field, view)
      var has_shadow = false
      while pair < pairs.size and pairs.receiver(pair) == receiver {
        caster = @scene.index_of(pairs.casters[pair])
        pair += 1
        if caster == own { continue }
        shadow = Shadow.cast(field.mirror(caster).outline(field.shape, view), outline) else continue
        if shadow.misses() { continue }
        @samples.add_shadow(shadow, caster)
        has_shadow = true
      }

      if not has_shadow { continue }
      if @light is some(light) {
        @samples.keep_only(@per_side, (column, row) => light.is_doubtful(receiver, column, row))
      }

      @ledger.edit_blame(
        @scene.place_of(first + receiver) % field.tile_size,
        (edit blame) => @samples.move_to(edit blame),
      )
    }
  })
}
