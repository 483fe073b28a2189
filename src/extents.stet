// A tree of boxes on the ground, in which a node's 16 children are tested at once.
import masks
import vectors { vec3 }
import ./lanewise { lanes }
import ./tracking { Vector }

// A box on the ground that holds some mirrors' centers.
pub data Extent { low: Vector, high: Vector }

pub inline fn Extent.middle(self) -> Vector { (@low + @high).scale(0.5) }

pub inline fn Extent.half_size(self) -> Vector { (@high - @low).scale(0.5) }

pub fn extent_of(count: Size, part: fn(Int) -> Extent) -> Extent {
  var whole = part(0)
  for at in 1..count {
    next = part(at)
    whole = Extent { low: whole.low.min(next.low), high: whole.high.max(next.high) }
  }

  whole
}

pub inline fn point(center: Vector) -> Extent { Extent { low: center, high: center } }

// The middle and half the size of each child's extent.
pub type Node { middles: [[F64; lanes]; 3], half_sizes: [[F64; lanes]; 3], size: Int }

fn Node.over(children: [Extent]) -> Node {
  var node = Node { middles: [[0.0; lanes]; 3], half_sizes: [[0.0; lanes]; 3], size: children.size }
  for lane, child in children {
    for axis in 0..3 {
      node.middles[axis][lane] = components(child.middle())[axis]
      node.half_sizes[axis][lane] = components(child.half_size())[axis]
    }
  }

  node
}

inline fn components(vector: Vector) -> [F64; 3] { [vector.x, vector.y, vector.z] }

// The children of the first level's nodes are the leaves, and the last level has only the root.
pub type Tree { levels: List<List<Node>> }

pub fn Tree.over(leaves: [Extent]) -> Tree {
  var levels = List<List<Node>>(), children = copy leaves
  loop {
    levels.push(children.chunks(lanes).map(part => Node.over(part)))
    if children.size <= lanes { return Tree { levels } }
    children = children.chunks(lanes).map(part => extent_of(part.size, at => part[at]))
  }
}

// Visits each leaf that `test` accepts, along with all the nodes above it. `test` returns a bit for
// each of a node's children, and can go by what the visits so far have found.
pub fn Tree.search<T: Any>(self, edit found: T, test: fn(T, Node) -> u16, visit: fn(edit T, Int)) {
  @search_under(@levels.size - 1, 0, edit found, test, visit)
}

fn Tree.search_under<T: Any>(
  self,
  level: Int,
  number: Int,
  edit found: T,
  test: fn(T, Node) -> u16,
  visit: fn(edit T, Int),
) {
  node = @levels[level][number]
  var children = u64(test(found, node)) & ((u64(1) << node.size) - 1)
  while children != 0 {
    child = number * lanes + masks.first_set_bit(children)
    children = masks.clear_first_set_bit(children)
    if level == 0 {
      visit(edit found, child)
    } else {
      @search_under(level - 1, child, edit found, test, visit)
    }
  }
}

// The space that a box sweeps as it moves away forever in one direction, if it moves at all.
pub type Beam { middle: [F64; 3], half_size: [F64; 3], direction: [F64; 3] }

pub fn Beam.new(extent: Extent, margin: F64, direction: Vector) -> Beam {
  Beam {
    middle: components(extent.middle()),
    half_size: components(extent.half_size().map(half => half + margin)),
    direction: components(direction),
  }
}

// A beam misses a box if it starts beside it and moves away, or passes it as seen along an axis.
pub simd fn Node.touched_by(self, beam: Beam) -> u16 {
  var offsets = [[0.0; lanes]; 3], spans = [[0.0; lanes]; 3]
  for axis in 0..3 {
    for k in 0..lanes {
      offsets[axis][k] = @middles[axis][k] - beam.middle[axis]
      spans[axis][k] = @half_sizes[axis][k] + beam.half_size[axis]
    }
  }

  var missed: u16 = 0
  for axis in 0..3 {
    next = (axis + 1) % 3
    (step, next_step) = (beam.direction[axis], beam.direction[next])
    missed |= masks.bitmask_x16(k => {
      (offset, span) = (offsets[axis][k], spans[axis][k])
      aside = offset * next_step - offsets[next][k] * step
      ((offset.abs() > span) & (offset * step <= 0.0))
        | (aside.abs() > span * next_step.abs() + spans[next][k] * step.abs())
    })
  }

  ~missed
}

// How one box lies from another: the least distance across the ground, and the greatest in height.
pub data Slope { run: F64, rise: F64 }

pub inline fn Extent.slope_to(self, other: Extent) -> Slope {
  slope(other.middle() - @middle(), other.half_size() + @half_size())
}

inline fn slope(offset: Vector, span: Vector) -> Slope {
  gap = (offset.abs() - span).map(length => max(length, 0.0))
  Slope { run: gap.xy().length(), rise: offset.z.abs() + span.z }
}

// Returns a bit for each child that's steeper than this from the box, with the margin added to its
// rise.
pub simd fn Node.steeper_than(self, steepness: F64, from: Extent, margin: F64) -> u16 {
  (middle, half_size) = (from.middle(), from.half_size())
  masks.bitmask_x16(k => {
    offset = vec3(@middles[0][k], @middles[1][k], @middles[2][k]) - middle
    found = slope(offset, vec3(@half_sizes[0][k], @half_sizes[1][k], @half_sizes[2][k]) + half_size)
    found.rise + margin > steepness * found.run
  })
}
