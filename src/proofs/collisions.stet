// Why looking in the nearby cubes finds every mirror that could collide, even after rounding.
part of collisions

proof fn closeness_is_mutual(a: Point, b: Point, shape: Shape) {
  claim are_close(a, b, shape) == are_close(b, a, shape)

  gap_is_mutual(a.x, b.x)
  gap_is_mutual(a.y, b.y)
  gap_is_mutual(a.z, b.z)
}

proof fn gap_is_mutual(a: Coordinate, b: Coordinate) { claim identical(gap(a, b), gap(b, a)) }

spec fn is_in_reach(a: Coordinate, b: Coordinate, reach: Int) -> Bool {
  (ticks(a) - ticks(b)).abs() <= reach
}

spec fn are_in_reach(a: Point, b: Point, reach: Int) -> Bool {
  is_in_reach(a.x, b.x, reach) and is_in_reach(a.y, b.y, reach) and is_in_reach(a.z, b.z, reach)
}

proof fn close_is_in_reach(a: Point, b: Point, shape: Shape) {
  require are_close(a, b, shape)
  claim are_in_reach(a, b, reach_of(shape))

  (x, y, z) = (gap(a.x, b.x), gap(a.y, b.y), gap(a.z, b.z))
  no_part_exceeds_sum(x * x, y * y, z * z)
  axis_is_in_reach(a.x, b.x, shape)
  axis_is_in_reach(a.y, b.y, shape)
  axis_is_in_reach(a.z, b.z, shape)
}

proof fn no_part_exceeds_sum(x: F64, y: F64, z: F64) {
  require 0.0 <= x <= 1e18, 0.0 <= y <= 1e18, 0.0 <= z <= 1e18
  claim x <= x + y + z and y <= x + y + z and z <= x + y + z
}

proof fn axis_is_in_reach(a: Coordinate, b: Coordinate, shape: Shape) {
  require gap(a, b) * gap(a, b) < shape.width * shape.width + shape.height * shape.height
  claim is_in_reach(a, b, reach_of(shape))

  diagonal_is_within_sides(gap(a, b), shape.width, shape.height)
  ticks_follow_gap(a, b)
}

proof fn diagonal_is_within_sides(length: F64, width: F64, height: F64) {
  require 0.001 <= width <= 1000.0, 0.001 <= height <= 1000.0, 0.0 <= length <= 1e9
  require length * length < width * width + height * height
  claim length <= width + height
}

proof fn ticks_follow_gap(a: Coordinate, b: Coordinate) {
  claim F64((ticks(a) - ticks(b)).abs()) <= gap(a, b) * ticks_per_meter + 1.5
}

// It has each mirror in reach whose cube comes before this one.
spec fn Cubes.has_listed(self, found: [Size], center: Point, x: Int, y: Int, z: Int) -> Bool {
  every mirror, other in @centers {
    cube = cube_of(other, @reach)
    is_earlier = cube.0 < x or (cube.0 == x and (cube.1 < y or (cube.1 == y and cube.2 < z)))
    if is_earlier and are_in_reach(center, other, @reach) { found.has(mirror) }
  }
}
