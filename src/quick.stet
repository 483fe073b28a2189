// Runs the quick test on a batch of receivers, a layer of casters at a time.
part of survey

// Blames the points that single precision can decide, and lists the receivers that have others.
fn Survey.test_quickly(
  edit self,
  field: Field,
  first: Size,
  count: Size,
  first_thickness: u32,
  weight: Weight,
) {
  proved require is_grid_of(@scene, @grid)

  // The ledger gets what the shadows counted. They came nearest first, and all from in front.
  claim if @light is some(light) {
    are_entered(light.shades, @scene, first, weight, old @ledger, @ledger)
      and are_nearest_first(light.shades)
      and are_from_in_front(light.shades, @scene, first, count)
  }

  claim if @light is none { identical(@ledger, old @ledger) }

  // It doesn't stop while a query is waiting for a deeper layer.
  claim if @light is not none { @queries.size == 0 }

  // Every receiver that has a point left for the exact test is listed.
  claim every receiver in @doubted { receiver < count }
  claim every receiver in 0..min(count, most_queries) {
    @left_for_exact(receiver) == 0 or @doubted.has(u8(receiver))
  }

  @doubted.clear()
  edit light = @light else {
    for receiver in 0..count { @doubted.push(u8(receiver)) }
    return
  }

  light.reset()
  for id in @scene.suspects[@scene.suspects.partition_point(id => id < first)..] {
    invariant are_entered(light.shades, @scene, first, weight, old @ledger, @ledger)
    invariant every shade in light.shades { shade.is_doubt() and shade.pair.receiver < count }

    if id >= first + count { break }
    if @scene.status_of(id) >= tangled { light.doubt(u8(id - first)) }
  }

  // Under a low sun, the nearest casters hide most of the others. So it goes a layer at a time, and
  // only looks for casters of the points that are still lit.
  ask_about_points(@scene, first, count, @per_side, edit @queries)
  var thickness = first_thickness
  while @queries.size > 0 {
    invariant look_in_front(@queries, @scene, first, count)
      and are_searched(light.shades, @queries, 0)

    @queries.aim(@grid, thickness)
    var next: Size = 0
    while next < @queries.size {
      invariant @queries.is_ready_for(next, @grid)
      invariant are_entered(light.shades, @scene, first, weight, old @ledger, @ledger)
      invariant are_nearest_first(light.shades)
        and are_from_in_front(light.shades, @scene, first, count)
      invariant look_in_front(@queries, @scene, first, count)
        and are_searched(light.shades, @queries, next)

      spec (from, earlier) = (next, light.shades)
      next = @grid.search(next, edit @queries, edit @pairs)
      light.add_shadows(
        @scene.silhouettes,
        first,
        @pairs,
        (caster, receiver) => @outlines.shadow(caster, receiver, field, @scene),
      )
      light.enter(@pairs, @scene, first, weight, edit @ledger)
      prove every at in earlier.size..light.shades.size {
        light.shades[at].pair == @pairs.items[at - earlier.size]
          and @queries.allows(light.shades[at].pair, @grid.boxes, from, next)
      }
    }

    @queries.go_deeper(
      receiver => @scene.bounds_of(first + receiver, try light.lit_patch(receiver))
    )
    thickness = min(3 * thickness, grid.every_depth)
  }

  light.list_doubted(count, edit @doubted)
}

spec fn are_nearest_first(shades: [Shade]) -> Bool {
  every later, shade in shades {
    every earlier in 0..later {
      shades[earlier].pair.receiver != shade.pair.receiver
        or shades[earlier].pair.depth <= shade.pair.depth
    }
  }
}

// Each pair has its caster's depth, which is greater than its receiver's. So no mirror shades
// itself.
spec fn are_from_in_front(shades: [Shade], seen: Scene, first: Int, count: Int) -> Bool {
  depths = seen.boxes.depths
  every shade in shades {
    Pair { receiver, depth, caster } = shade.pair
    receiver < count
      and (shade.is_doubt()
        or (depths.get(caster) == depth
          and depths.get(first + receiver) is some(own)
          and own < depth))
  }
}

spec fn look_in_front(queries: Queries, seen: Scene, first: Int, count: Int) -> Bool {
  every at in 0..queries.size {
    query = queries.at(at)
    query.receiver < count
      and seen.boxes.depths.get(first + query.receiver) is some(own)
      and own < query.nearest
  }
}

// Each shadow is from an earlier layer, or from this one if its query is before `next`.
spec fn are_searched(shades: [Shade], queries: Queries, next: Int) -> Bool {
  every shade in shades {
    every at in 0..queries.size {
      query = queries.at(at)
      shade.pair.receiver != query.receiver
        or shade.pair.depth < query.nearest
        or (at < next and queries.has_searched(at, shade.pair.depth))
    }
  }
}

// Makes a query for what's in front of each receiver's sample points.
simd fn ask_about_points(
  seen: Scene,
  first: Size,
  count: Size,
  per_side: PerSide,
  edit queries: Queries,
) {
  require count <= most_queries, first + count <= seen.boxes.depths.size
  claim queries.size == count and look_in_front(queries, seen, first, count)

  // It leaves out no caster that's in front.
  claim every at in 0..count {
    queries.at(at).receiver == at and queries.at(at).nearest == seen.boxes.depths[first + at] + 1
  }

  queries.fill(
    count,
    receiver => (
      seen.bounds_of_points(first + receiver, per_side),
      seen.boxes.depths[first + receiver] + 1,
    ),
  )
}

// Adds the points that the quick test counted to the map.
fn Survey.map_quick_shade(self, first: Size, count: Size, edit map: ShadeMap) {
  claim if @light is some(light) and (old map).is_used() {
    are_mapped(light, @scene, first, count, old map, map)
  }

  if not map.is_used() { return }
  light = @light else return
  for receiver in 0..count {
    light.add_to_map(receiver, @scene.seat_of(first + receiver), edit map)
  }
}

// The map has gained the points that the quick test counted for these receivers, and no other.
spec fn are_mapped(
  light: Light,
  seen: Scene,
  first: Int,
  count: Int,
  before: ShadeMap,
  after: ShadeMap,
) -> Bool {
  every seat: Int {
    every bit: Int {
      after.has(seat, bit)
        == (before.has(seat, bit) or any receiver in 0..count {
          seen.seat(first + receiver) == seat and light.has_counted(receiver, bit)
        })
    }
  }
}
