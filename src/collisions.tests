import random

const four_by_three = Shape { width: 4.0, height: 3.0 }

// The plain version asks about every pair.
fn from_every_pair(count: Size, could_meet: fn(Int, Int) -> Bool) -> Collisions? {
  var pairs = List<(Int, Int)>()
  for one in 0..count {
    for other in 0..count {
      if one != other and could_meet(one, other) { pairs.push((one, other)) }
    }
  }

  (first, partner) = try pairs.first()
  Collisions { count: Set.of(pairs.map(pair => pair.0)).size, first, partner }
}

type Step = Int where -6 <= it <= 6

// The model has only whole numbers, so it's exact where mirrors are just a diagonal apart.
test "the collisions are those from testing every pair, even with ties" (
  spots: List<(Step, Step, Step)>,
) {
  centers = spots.map(((x, y, z)) => Point { x: F64(x), y: F64(y), z: F64(z) })
  expect among(centers, four_by_three) == from_every_pair(spots.size, (one, other) => {
    (a, b) = (spots[one], spots[other])
    (a.0 - b.0).pow(2) + (a.1 - b.1).pow(2) + (a.2 - b.2).pow(2) < 25
  })
}

test "the collisions are those from testing every pair, at any size and place" (seed: u32) {
  var rng = random.new(seed)
  sides = [0.001, 0.7, 12.0, 1000.0]
  shape = Shape { width: sides[rng.below(4)], height: sides[rng.below(4)] }
  corner = [-1e8, -5.0 * shape.diagonal(), 0.999e8][rng.below(3)]
  spread = shape.diagonal() * 14.0 * rng.float()
  centers = List.filled_by(80, _ => Point {
    x: corner + rng.float() * spread,
    y: corner + rng.float() * spread,
    z: corner + rng.float() * spread,
  })

  expect among(centers, shape) == from_every_pair(centers.size, (one, other) => {
    (centers[one].vector() - centers[other].vector()).length() < shape.diagonal()
  })
}

test "exactly a diagonal is clear, even if its length has to be rounded" {
  shape = Shape { width: F64(each(1..13)), height: F64(each(1..13)) }
  origin = Point { x: 0.0, y: 0.0, z: 0.0 }
  corner = Point { x: shape.height, y: 0.0, z: shape.width }
  expect among([origin, corner], shape) is none
  expect among([origin, Point { ..corner, z: corner.z - 1e-9 }], shape)
    == Collisions { count: 2, first: 0, partner: 1 }
}

test "the partner is the first that's listed, and not the nearest" {
  centers = [50.0, 0.0, 8.0, 4.0, 1.0].map(x => Point { x, y: 0.0, z: 0.0 })
  expect among(centers, four_by_three) == Collisions { count: 4, first: 1, partner: 3 }
}
