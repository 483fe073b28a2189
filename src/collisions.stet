// Finds the mirrors that could collide, which are those whose centers are less than a diagonal
// apart.
//
// It doesn't use the Field, which can be slow to build, and has rounded the centers by measuring
// them from the tower.
part proofs/collisions

import ./input { Point }
import ./tracking { Coordinate, Shape }

// How many mirrors could collide, the first of those, and the first that it could collide with.
pub data Collisions { count: Size, first: Size, partner: Size }

pub fn among(centers: [Point], shape: Shape) -> Collisions? {
  // It misses no mirror that could collide, and counts none that couldn't.
  claim (result is none) == every one in 0..centers.size { not is_at_risk(centers, shape, one) }
  claim if result is some(found) {
    found.count == range_list(0, centers.size).count(one => is_at_risk(centers, shape, one))
      and could_collide(centers, shape, found.first, found.partner)
      and every one in 0..found.first { not is_at_risk(centers, shape, one) }
      and every other in 0..found.partner { not could_collide(centers, shape, found.first, other) }
  }

  marks = mark_all(centers, shape)
  first = try marks.find(true)
  for partner in 0..centers.size {
    if partner != first and are_close(centers[first], centers[partner], shape) {
      return Collisions { count: marks.count(is_marked => is_marked), first, partner }
    }
  }

  panic("a marked mirror has a partner")
}

spec fn could_collide(centers: [Point], shape: Shape, one: Int, other: Int) -> Bool {
  0 <= one < centers.size
    and 0 <= other < centers.size
    and one != other
    and are_close(centers[one], centers[other], shape)
}

spec fn is_at_risk(centers: [Point], shape: Shape, one: Int) -> Bool {
  any other in 0..centers.size { could_collide(centers, shape, one, other) }
}

// It compares squares, since a square root would round an exact tie to one side.
fn are_close(a: Point, b: Point, shape: Shape) -> Bool {
  (x, y, z) = (gap(a.x, b.x), gap(a.y, b.y), gap(a.z, b.z))
  x * x + y * y + z * z < shape.width * shape.width + shape.height * shape.height
}

fn gap(a: Coordinate, b: Coordinate) -> F64 { max(a, b) - min(a, b) }

// Says of each mirror whether it could collide.
//
// A search marks all that it finds, and a marked mirror needs no search of its own. So the mirrors
// that search are a diagonal apart, and only a few hundred can look into a cube that holds a heap.
fn mark_all(centers: [Point], shape: Shape) -> List<Bool> {
  claim result.size == centers.size
  claim every one in 0..centers.size { result[one] == is_at_risk(centers, shape, one) }

  cubes = Cubes.new(centers, reach_of(shape))
  var marks = List.filled(centers.size, false), nearby = List<Size>()
  for one, center in centers {
    invariant marks.size == centers.size
    invariant every at in 0..centers.size {
      if marks[at] { is_at_risk(centers, shape, at) }
    }

    // No earlier mirror was missed.
    invariant every at in 0..one {
      if is_at_risk(centers, shape, at) { marks[at] }
    }

    if marks[one] { continue }
    cubes.list_near(center, edit nearby)
    prove every other in 0..centers.size {
      if could_collide(centers, shape, one, other) { nearby.has(other) }
    } by {
      close_is_in_reach(center, centers[other], shape)
    }

    for done, other in nearby {
      invariant marks.size == centers.size
      invariant every at in 0..centers.size {
        if marks[at] { is_at_risk(centers, shape, at) }
      }

      invariant every at in 0..one {
        if is_at_risk(centers, shape, at) { marks[at] }
      }

      invariant marks[one]
        or every at in 0..done { not could_collide(centers, shape, one, nearby[at]) }

      if other != one and are_close(center, centers[other], shape) {
        proof closeness_is_mutual(center, centers[other], shape)
        marks[one] = true
        marks[other] = true
      }
    }
  }

  marks
}

// Cubes are measured in ticks of about a millimeter, from beyond the least coordinate.
const ticks_per_meter = 1024.0

fn ticks(coordinate: Coordinate) -> Size {
  claim never panics

  ((coordinate + 2e8) * ticks_per_meter).to_int() else panic("a coordinate is in range")
}

type Reach = Int where 1 <= it <= 3_000_000

// Mirrors that could collide are at most this many ticks apart along each axis.
fn reach_of(shape: Shape) -> Reach {
  ((shape.width + shape.height) * ticks_per_meter + 3.0).to_int() else panic("a side is in range")
}

type Cube = (Int, Int, Int)

// The mirrors whose centers are in each cube of space.
type Cubes { reach: Reach, mirrors: Map<Cube, List<Size>>, centers: ProofOnly<List<Point>> }
  claim every mirror, center in @centers { is_listed(@mirrors, cube_of(center, @reach), mirror) }

spec fn is_listed(mirrors: Map<Cube, List<Size>>, cube: Cube, mirror: Int) -> Bool {
  mirrors.get(cube) is some(inside) and any listed in inside { listed == mirror }
}

fn cube_at(tick: Int, reach: Reach) -> Int { tick / (4 * reach) }

fn cube_of(center: Point, reach: Reach) -> Cube {
  (
    cube_at(ticks(center.x), reach),
    cube_at(ticks(center.y), reach),
    cube_at(ticks(center.z), reach),
  )
}

fn Cubes.new(centers: [Point], reach: Reach) -> Cubes {
  var mirrors = Map<Cube, List<Size>>()
  for mirror, center in centers {
    invariant every done in 0..mirror { is_listed(mirrors, cube_of(centers[done], reach), done) }

    mirrors.get_or_insert(cube_of(center, reach), []).push(mirror)
  }

  Cubes { reach, mirrors, centers: proof_only(centers) }
}

// The cubes along one axis that are within reach of a coordinate.
data Span { first: Int, end: Int }

fn span_around(coordinate: Coordinate, reach: Reach) -> Span {
  claim every other: Coordinate {
    if is_in_reach(coordinate, other, reach) {
      result.first <= cube_at(ticks(other), reach) < result.end
    }
  }

  tick = ticks(coordinate)
  Span { first: cube_at(tick - reach, reach), end: cube_at(tick + reach, reach) + 1 }
}

// Replaces `found` with the mirrors of every cube that's within reach of a point.
fn Cubes.list_near(self, center: Point, edit found: List<Size>) {
  claim every mirror, other in @centers {
    if are_in_reach(center, other, @reach) { found.has(mirror) }
  }

  (xs, ys, zs) =
    (span_around(center.x, @reach), span_around(center.y, @reach), span_around(center.z, @reach))
  prove every other in @centers {
    (x, y, z) = cube_of(other, @reach)
    if are_in_reach(center, other, @reach) {
      xs.first <= x < xs.end and ys.first <= y < ys.end and zs.first <= z < zs.end
    }
  }

  found.clear()
  for x in xs.first..xs.end {
    invariant @has_listed(found, center, x, ys.first, zs.first)

    for y in ys.first..ys.end {
      // As in the other two loops, every cube before this one has been listed.
      invariant @has_listed(found, center, x, y, zs.first)

      for z in zs.first..zs.end {
        invariant @has_listed(found, center, x, y, z)

        if @mirrors.get((x, y, z)) is some(mirrors) { found.extend(mirrors) }
      }
    }
  }
}
