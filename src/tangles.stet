// Finds the mirrors that a ray may not meet in the order of their centers.
part of survey

// Marks each crowded mirror that may overlap another, and not be on the side of it that their
// centers' depths say. In a heap of mirrors, the first few mark all the rest, so it takes a few at
// a time and skips those that are marked.
simd fn Survey.find_tangles(edit self, field: Field) {
  // This is far more than the rounding errors, the least distance at which a mirror shades, and the
  // distance within which two tie.
  clear_gap = field.diagonal / 1000.0 + 1e-5
  for first in 0..@scene.suspects.size by 32 {
    @queries.clear()
    for at in first..min(first + 32, @scene.suspects.size) {
      id = @scene.suspects[at]
      if @scene.status_of(id) == crowded { @ask_about_all(u8(at - first), id) }
    }

    @queries.aim(@grid, 2 * depth_reach)
    var next: Size = 0
    while next < @queries.size {
      next = @grid.search(next, edit @queries, edit @pairs)
      for pair in 0..@pairs.size {
        (one, other) = (@scene.suspects[first + @pairs.receiver(pair)], @pairs.caster(pair))
        steps = Int(@scene.boxes.depths[other]) - @scene.boxes.depths[one]
        status = @scene.status_of(other)
        is_settled = status == usual or (status == crowded and other <= one) or steps >= depth_reach
        if is_settled or min(status, @scene.status_of(one)) >= tangled { continue }

        (back, front) = if steps > 0 { (one, other) } else { (other, one) }
        is_clear = @outlines.shadow(front, back, field, @scene) is some(shadow)
          and (shadow.is_well_aside() or (steps != 0 and shadow.least_gap() > clear_gap))
        if not is_clear {
          @scene.mark_tangled(front)
          @scene.mark_tangled(back)
        }
      }
    }
  }
}
