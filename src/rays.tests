import vectors { vec3 }
import ./fixtures { four_by_two, lying_at, upward }
import ./shadow { Shadow }

// Each blocker is its index, how far it is to the side, and how far it is above a mirror
// that's 20 below the tower.
fn shares_of(
  others: [(u32, F64, F64)],
  per_side: PerSide = 4,
  shaded: u64 = 0,
  weight: Weight = 1,
  tilt: F64 = 0.0,
) -> List<(u32, Int)> {
  own = Pose { ..lying_at(0.0, 0.0, -20.0), across: vec3(2.0, 0.0, tilt) }
  blockers = others.map(((index, x, z)) => Caster {
    index,
    shadow: Shadow.along(upward, lying_at(x, 0.0, z - 20.0), own, four_by_two)
      else panic("it isn't edge-on"),
  })

  var map = ShadeMap.new(1), ledger = Ledger.new(1), shares = List<(u32, Int)>()
  map.add(0, 0, shaded)
  Rays.new(per_side).trace(0, map, blockers, Lengths.of(upward, own), weight, edit ledger)
  ledger.drain((_, blame) => {
    shares = blame.worst(9).map(share => (share.neighbor, Int(share.points)))
  })

  shares
}

test "a ray that meets two mirrors counts once, for the nearer" {
  near = (u32(8), 3.0, 5.0)
  far = (u32(1), 1.0, 9.0)
  expect shares_of([far]) == [(1, 12)]
  expect shares_of(each([near, far], [far, near])) == [(1, 8), (8, 4)]
}

test "a tie goes to the earlier blocker, and the other has no share" {
  expect shares_of([(3, 0.0, 5.0), (4, 0.0, 5.0)]) == [(3, 16)]
}

test "a tie reaches a micrometer beyond the nearest blocker, and no farther" {
  expect shares_of([(3, 0.0, 5.0 + 0.999e-6), (4, 0.0, 5.0)]) == [(3, 16)]
  expect shares_of([(3, 0.0, 5.0 + 1.001e-6), (4, 0.0, 5.0)]) == [(4, 16)]
  expect shares_of([(3, 0.0, 5.0 + 1.4e-6), (4, 0.0, 5.0 + 0.7e-6), (5, 0.0, 5.0)]) == [(4, 16)]
}

test "a mirror that's past the tower's plane doesn't tie with one that's before it" {
  expect shares_of([(3, 0.0, 20.0 + 1e-7), (4, 0.0, 20.0 - 1e-7)]) == [(4, 16)]
}

test "a shaded point isn't blocked" {
  expect shares_of([(3, 2.0, 5.0)]) == [(3, 8)]
  expect shares_of([(3, 2.0, 5.0)], shaded: 0x0703) == [(3, 7)]
  expect shares_of([(3, 2.0, 5.0)], shaded: each(0x0c0c0c0c, 0x0f0f0f0f)).is_empty()
}

test "nothing at or past the tower's plane blocks a ray, wherever it starts" {
  tilt = each(0.0, 2.0)
  expect shares_of([(3, 0.0, 20.0 - 1e-9)], tilt: tilt) == [(3, 16)]
  expect shares_of([(3, 0.0, each(20.0, 20.1))], tilt: tilt).is_empty()
}

test "every point has one ray, which counts as the sun's weight" {
  per_side = each(1..=34)
  expect shares_of([(3, 0.0, 5.0)], per_side, weight: 100_000)
    == [(3, 100_000 * per_side * per_side)]
}
