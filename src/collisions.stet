// Finds the mirrors that could collide, which are those whose centers are less than a diagonal
// apart.
//
// It doesn't use the Field, which can be slow to build, and has rounded the centers by measuring
// them from the tower.
import ./input { Point }
import ./tracking { Coordinate, Shape }

// How many mirrors could collide, the first of those, and the first that it could collide with.
pub data Collisions { count: Size, first: Size, partner: Size }

pub fn among(centers: [Point], shape: Shape) -> Collisions? {
  marks = mark_all(centers, shape)
  first = try marks.find(true)
  for partner in 0..centers.size {
    if partner != first and are_close(centers[first], centers[partner], shape) {
      return Collisions { count: marks.count(is_marked => is_marked), first, partner }
    }
  }

  panic("a marked mirror has a partner")
}

// It compares squares, since a square root would round an exact tie to one side.
fn are_close(a: Point, b: Point, shape: Shape) -> Bool {
  (a.vector() - b.vector()).length_squared()
    < shape.width * shape.width + shape.height * shape.height
}

// Says of each mirror whether it could collide.
//
// A search marks all that it finds, and a marked mirror needs no search of its own. So the mirrors
// that search are a diagonal apart, and only a few hundred can look into a cube that holds a heap.
fn mark_all(centers: [Point], shape: Shape) -> List<Bool> {
  cubes = Cubes.new(centers, reach_of(shape))
  var marks = List.filled(centers.size, false), nearby = List<Size>()
  for one, center in centers {
    if marks[one] { continue }
    cubes.list_near(center, edit nearby)
    for other in nearby {
      if other != one and are_close(center, centers[other], shape) {
        marks[one] = true
        marks[other] = true
      }
    }
  }

  marks
}

// Cubes are measured in ticks of about a millimeter, from beyond the least coordinate.
const ticks_per_meter = 1024.0

fn ticks(coordinate: Coordinate) -> Size {
  ((coordinate + 2e8) * ticks_per_meter).to_int() else panic("a coordinate is in range")
}

type Reach = Int where 1 <= it <= 3_000_000

// Mirrors that could collide are at most this many ticks apart along each axis.
fn reach_of(shape: Shape) -> Reach {
  ((shape.width + shape.height) * ticks_per_meter + 3.0).to_int() else panic("a side is in range")
}

// The mirrors whose centers are in each cube of space.
type Cubes { reach: Reach, mirrors: Map<(Int, Int, Int), List<Size>> }

fn cube_at(tick: Int, reach: Reach) -> Int { tick / (4 * reach) }

fn cube_of(center: Point, reach: Reach) -> (Int, Int, Int) {
  (
    cube_at(ticks(center.x), reach),
    cube_at(ticks(center.y), reach),
    cube_at(ticks(center.z), reach),
  )
}

fn Cubes.new(centers: [Point], reach: Reach) -> Cubes {
  var mirrors = Map<(Int, Int, Int), List<Size>>()
  for mirror, center in centers {
    mirrors.get_or_insert(cube_of(center, reach), []).push(mirror)
  }

  Cubes { reach, mirrors }
}

// The cubes along one axis that are within reach of a coordinate.
data Span { first: Int, end: Int }

fn span_around(coordinate: Coordinate, reach: Reach) -> Span {
  tick = ticks(coordinate)
  Span { first: cube_at(tick - reach, reach), end: cube_at(tick + reach, reach) + 1 }
}

// Replaces `found` with the mirrors of every cube that's within reach of a point.
fn Cubes.list_near(self, center: Point, edit found: List<Size>) {
  (xs, ys, zs) =
    (span_around(center.x, @reach), span_around(center.y, @reach), span_around(center.z, @reach))
  found.clear()
  for x in xs.first..xs.end {
    for y in ys.first..ys.end {
      for z in zs.first..zs.end {
        if @mirrors.get((x, y, z)) is some(mirrors) { found.extend(mirrors) }
      }
    }
  }
}
