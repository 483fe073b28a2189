// Boxes of any size that fits, crowded around the origin, where the ticks wrap.
data SmallBox { x: i8, y: i8, width: u8, height: u8, depth: u8 }

fn SmallBox.bounds(self) -> Bounds { box(Int(@x) * 8, Int(@y) * 8, @width + 0, @height + 0) }

fn SmallBox.overlaps(self, other: SmallBox) -> Bool {
  (dx, dy) = (8 * (Int(other.x) - @x), 8 * (Int(other.y) - @y))
  -Int(other.width) <= dx <= @width and -Int(other.height) <= dy <= @height
}

fn box(left: Int, bottom: Int, width: Int, height: Int) -> Bounds {
  Bounds {
    left: u32.wrap(left),
    bottom: u32.wrap(bottom),
    right: u32.wrap(left + width),
    top: u32.wrap(bottom + height),
  }
}

fn square(left: Int, bottom: Int, side: Int) -> Bounds { box(left, bottom, side, side) }

fn Boxes.set(edit self, id: Int, bounds: Bounds, depth: Depth) {
  @left[id] = bounds.left
  @bottom[id] = bounds.bottom
  @right[id] = bounds.right
  @top[id] = bounds.top
  @depths[id] = depth
}

fn Grid.fill(edit self, items: [(Bounds, Depth)]) {
  var boxes = Boxes {}.grown(items.size)
  for id, (bounds, depth) in items { boxes.set(id, bounds, depth) }
  @rebuild(boxes, items.size)
}

// Returns the ids that were found for each query.
fn Grid.overlaps_of(self, wanted: [(Bounds, Depth)]) -> List<List<u32>> {
  var queries = Queries.new(), pairs = Pairs.new(), ids = wanted.map(_ => List<u32>())
  queries.fill(wanted.size, at => (wanted[at].0, wanted[at].1))
  var thickness: u32 = 7
  while queries.size > 0 {
    queries.aim(self, thickness)
    var next: Size = 0
    while next < queries.size {
      next = @search(next, edit queries, edit pairs)
      for pair in 0..pairs.size { ids[pairs.receiver(pair)].push(pairs.caster(pair)) }
    }

    queries.go_deeper(receiver => wanted[receiver].0)
    thickness *= 8
  }

  ids
}

test "each generation finds its own overlaps, and no others" (generations: List<List<SmallBox>>) {
  var grid = Grid.new()
  for boxes in generations {
    items: List<(Bounds, Depth)> = boxes.map(box => (box.bounds(), u32(box.depth)))
    grid.fill(items)
    for query, ids in grid.overlaps_of(items.first_items(most_queries)) {
      var expected = List<u32>()
      for id, box in boxes {
        if box.overlaps(boxes[query]) and box.depth >= boxes[query].depth { expected.push(u32(id)) }
      }

      expect ids.sorted() == expected
      expect ids.map(id => boxes[id].depth).is_sorted()
    }
  }
}

test "boxes that share four cells are found once" {
  var grid = Grid.new()
  grid.fill([(square(-100, -100, 200), 0), (square(-50, -50, 200), 1)])
  expect grid.overlaps_of([(square(-70, -70, 200), 0)]) == [[0, 1]]
}

test "boxes that only touch overlap, at the edge of a cell and at the ends of the range" {
  corner = each(-1, 0, 63, 64, 127, 128, 255, 256, 511, 512, 1 << 14, 1 << 15, 1 << 16, 1 << 31)
  side = each(10, largest_side)
  var grid = Grid.new()
  grid.fill([(square(corner - side, corner - side, side), 0)])
  expect grid.overlaps_of([(square(corner, corner, side), 0)]) == [[0]]
  expect grid.overlaps_of([(square(corner + 1, corner, side), 0)]) == [[]]
}

test "a box is found in every slot, and so where a run passes the end of the table" {
  var grid = Grid.new()
  for row in 0..64 {
    grid.fill([(square(0, row * row_height, largest_side), 0)])
    queries: List<(Bounds, Depth)> =
      [-256, 0, 256].map(up => (square(0, row * row_height + up, largest_side), u32(0)))
    expect grid.overlaps_of(queries) == [[0], [0], [0]]
  }
}

test "a heap of boxes is searched by layers, and makes more pairs than are handed over at once" {
  items: List<(Bounds, Depth)> =
    List.filled_by(250, id => (square(id / 4, id / 4, 100), u32(250 - id)))
  var grid = Grid.new()
  grid.fill(items)
  for query, ids in grid.overlaps_of(items) {
    expect ids == List.filled_by(query + 1, at => u32(query - at))
  }
}

test "a column's cells have consecutive slots where the ticks wrap, however large the table is" {
  slot_bits: SlotBits = each(6, most_slot_bits)
  (below, above) = (slot_of(0, u32.max_value(), slot_bits), slot_of(0, 0, slot_bits))
  expect (below + 1) % (1 << slot_bits) == above
}
