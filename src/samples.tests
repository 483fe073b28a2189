import ./fixtures { facing_sun }
import ./shadow { Shadow }

// Each caster is its index, how far it is to the side, and how far it is in front.
fn shares_of(edit samples: Samples, casters: [(u32, F64, F64)]) -> List<(u32, Int)> {
  var found = casters.map(((index, x, z)) => Caster {
    index,
    shadow: Shadow.cast(facing_sun(x, 0.0, z), facing_sun(0.0, 0.0, 0.0))
      else panic("it isn't edge-on"),
  })

  samples.add_shadows(edit found)

  var blame = Blame.new()
  samples.move_to(edit blame, 1)
  blame.worst(casters.size + 1).map(share => (share.neighbor, Int(share.points)))
}

test "the points are at the centers of equal rectangles" {
  expect Samples.new(1).s == [0.0]
  expect Samples.new(2).s == [-0.5, 0.5, -0.5, 0.5]
  expect Samples.new(2).t == [-0.5, -0.5, 0.5, 0.5]
}

test "a point that two mirrors shade counts once, for the nearer" {
  var samples = Samples.new(4)
  near = (u32(8), 3.0, 5.0)
  far = (u32(1), 1.0, 9.0)
  expect shares_of(edit samples, [far]) == [(1, 12)]
  expect shares_of(edit samples, each([near, far], [far, near])) == [(1, 8), (8, 4)]
}

test "of two mirrors that are equally near, the one that's listed first is blamed" {
  var samples = Samples.new(4)
  first = (u32(3), 0.0, 5.0)
  second = (u32(4), 0.0, 5.0)
  expect shares_of(edit samples, each([first, second], [second, first])) == [(3, 16)]
}

test "a shadow that's added twice counts once, and isn't left for the next mirror" {
  var samples = Samples.new(3)
  expect shares_of(edit samples, [(2, 0.0, 5.0), (2, 0.0, 5.0)]) == [(2, 9)]
  expect shares_of(edit samples, []).is_empty()
}
