// Boxes of up to three cells a side, crowded around the origin.
data SmallBox { x: i8, y: i8, width: u8, height: u8 }

fn SmallBox.bounds(self) -> Bounds {
  (left, bottom) = (i32(@x) * 8, i32(@y) * 8)
  Bounds { left, bottom, right: left + i32(@width) * 2, top: bottom + i32(@height) * 2 }
}

fn square(left: i32, bottom: i32, side: i32) -> Bounds {
  Bounds { left, bottom, right: left + side, top: bottom + side }
}

fn Grid.overlaps_of(self, bounds: Bounds) -> List<u32> {
  var found: List<u32> = [999]
  @find_overlaps(bounds, edit found)
  found.sorted()
}

fn plain_overlaps(boxes: [Bounds], query: Bounds) -> Set<u32> {
  var found = Set<u32>()
  for index, box in boxes {
    if max(box.left, query.left) <= min(box.right, query.right)
        and max(box.bottom, query.bottom) <= min(box.top, query.top) {
      found.add(u32(index))
    }
  }

  found
}

// With no boxes expected there's one slot, so all the cells collide.
test "each generation finds its own overlaps, and no others" (generations: List<List<SmallBox>>) {
  var grid = Grid.new(each(0, 2, 64))
  for small_boxes in generations {
    boxes = small_boxes.map(box => box.bounds())
    grid.rebuild(boxes)
    for box in boxes {
      expect Set.of(grid.overlaps_of(box)) == plain_overlaps(boxes, box)
    }
  }
}

test "boxes that share four cells are found once" {
  var grid = Grid.new(64)
  grid.rebuild([square(-100, -100, 200), square(-50, -50, 200)])
  expect grid.overlaps_of(square(-70, -70, 200)) == [0, 1]
}

test "boxes that only touch overlap, at the edge of a cell and at the ends of the range" {
  corner: i32 = each(-1, 0, 255, 256, i32.min_value() + 10, i32.max_value() - 11)
  var grid = Grid.new(64)
  grid.rebuild([square(corner - 10, corner - 10, 10)])
  expect grid.overlaps_of(square(corner, corner, 10)) == [0]
  expect grid.overlaps_of(square(corner + 1, corner, 10)).is_empty()
}
