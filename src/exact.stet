// Runs the exact test on the points of a batch that the quick test set aside.
part of survey

// Blames the doubtful points, with the same arithmetic as testing every pair.
simd fn Survey.test_exactly(
  edit self,
  field: Field,
  first: Size,
  count: ProofOnly<Int>,
  weight: Weight,
  edit map: ShadeMap,
) {
  proved require every receiver in @doubted { receiver < count }
  claim every receiver in 0..count {
    if has_own_seat(@scene, first, count, receiver) {
      gain(old @ledger, @ledger, @scene.seat(first + receiver))
        <= weight * @left_for_exact(receiver)
    }
  }

  // No search stops short of the farthest caster.
  claim if not @doubted.is_empty() {
    every query in 0..@queries.size { not @queries.is_unfinished(query) }
  }

  if @doubted.is_empty() { return }

  @queries.clear()
  for at in 0..@doubted.size { @ask_about_all(@doubted[at], first + @doubted[at]) }

  @queries.aim(@grid, grid.every_depth)
  var next: Size = 0
  spec var done = 0
  while next < @queries.size {
    // No receiver has a second turn, since they come in order.
    invariant @has_tested(done, old @ledger, first, count, weight)
    invariant every query in next..@queries.size { done <= @queries.at(query).receiver < count }

    next = @grid.search(next, edit @queries, edit @pairs)
    var pair: Size = 0
    while pair < @pairs.size {
      invariant @has_tested(done, old @ledger, first, count, weight)
      invariant every at in pair..@pairs.size { done <= @pairs.items[at].receiver < count }
      invariant every query in next..@queries.size { done <= @queries.at(query).receiver }

      spec done = @pairs.items[pair].receiver + 1
      pair = @test_receiver(field, first, pair, weight, edit map)
    }
  }
}

// The receivers before `done` have had their turn, and the rest have gained nothing.
spec fn Survey.has_tested(
  self,
  done: Int,
  before: Ledger,
  first: Int,
  count: Int,
  weight: Int,
) -> Bool {
  every receiver in 0..count {
    if has_own_seat(@scene, first, count, receiver) {
      gain(before, @ledger, @scene.seat(first + receiver))
        <= if receiver < done { weight * @left_for_exact(receiver) } else { 0 }
    }
  }
}

// Blames the doubtful points of the receiver whose pairs start here, and returns where they end.
inline fn Survey.test_receiver(
  edit self,
  field: Field,
  first: Size,
  start: Size,
  weight: Weight,
  edit map: ShadeMap,
) -> Size {
  proved require start < @pairs.size
  spec own = (old @pairs).items[start].receiver
  claim start < result and every at in result..@pairs.size { @pairs.items[at].receiver > own }
  claim every seat: Int {
    gain(old @ledger, @ledger, seat)
      <= if seat == @scene.seat(first + own) { weight * @left_for_exact(own) } else { 0 }
  }

  // It only counts points that the quick test set aside, and so didn't count.
  claim before Ledger.add_samples(_, _, shaded, _) {
    side = old @per_side
    every point in 0..side * side {
      if old @light is some(light) and shaded.is_shaded(point) {
        light.doubts(own, point % side, point / side)
      }
    }
  }

  // Those points weigh as much as the quick test's.
  claim before Ledger.add_samples(_, _, _, used) { used == weight }

  // If the map is used, the same points go in it.
  claim before Ledger.add_samples(_, seat, shaded, _) {
    not (old map).is_used() or ShadeMap.add_samples(_, seat, shaded, old @per_side) returned _
  }

  // It's never tested against itself.
  claim before Outlines.shadow(_, caster, shaded, _, _) {
    shaded == first + own and caster != shaded
  }

  receiver = @pairs.receiver(start)
  var pair = start
  while pair < @pairs.size and @pairs.receiver(pair) == receiver {
    invariant start <= pair

    caster = @pairs.caster(pair)
    pair += 1
    if caster == first + receiver { continue }
    shadow = @outlines.shadow(caster, first + receiver, field, @scene) else continue
    if shadow.misses() { continue }
    @casters.push(Caster { index: @scene.index_of(caster), shadow })
  }

  if @casters.is_empty() { return pair }
  @samples.add_shadows(edit @casters)
  @casters.clear()
  if @light is some(light) {
    @samples.keep_only(@per_side, (column, row) => light.is_doubtful(receiver, column, row))
    prove every point in 0..@per_side * @per_side {
      if @samples.is_shaded(point) { light.doubts(receiver, point % @per_side, point / @per_side) }
    }
  }

  seat = @scene.seat_of(first + receiver)
  if map.is_used() { map.add_samples(seat, @samples, @per_side) }
  @ledger.add_samples(seat, edit @samples, weight)
  pair
}
