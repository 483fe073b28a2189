// Finds the shaded points of one tile, one sun position at a time.
import ./blame { Blame }
import ./field { Field, Tile, lanes }
import ./grid { Bounds, Grid }
import ./samples { PerSide, Samples }
import ./shadow { Shadow }
import ./tracking { Outline, Sun, View }

// Returns each mirror's blame for all of these suns, in the order of the input.
pub fn blames_for(field: Field, per_side: PerSide, suns: [Sun]) -> List<Blame> {
  views = suns.map(sun => View.from(sun))
  var by_place = List.filled_by(field.places.size, _ => Blame.new())
  by_place.parallel_chunks(field.tile_size, (first, edit blames) => {
    var survey = Survey.new(field, per_side)
    for view in views {
      survey.add_sun(field, field.tiles[first / field.tile_size], view, edit blames)
    }
  })

  var blames = List.filled_by(by_place.size, _ => Blame.new())
  for index, place in field.places { swap(edit blames[index], edit by_place[place]) }
  blames
}

// Everything here is rebuilt for each sun position, and is only kept so that its memory is reused.
type Survey { samples: Samples, blocks: List<u32> = [], grid: Grid }

fn Survey.new(field: Field, per_side: PerSide) -> Survey {
  Survey { samples: Samples.new(per_side), grid: Grid.new(field.tile_size) }
}

// Adds the points that are shaded in this view to the blame of each of the tile's mirrors.
fn Survey.add_sun(edit self, field: Field, tile: Tile, view: View, edit blames: [Blame]) {
  field.blocks_in_view(tile, view.sunward, edit @blocks)
  var outlines = List<Outline>(), indexes = List<u32>()
  for number in @blocks {
    block = field.blocks[number]
    for lane in 0..block.size {
      outlines.push(block.mirror(lane).outline(field.shape, view))
      indexes.push(block.indexes[lane])
    }
  }

  scale = ticks_per_meter(field)
  boxes = outlines.map(outline => bounds_of(outline, scale))
  @grid.rebuild(boxes)

  var neighbors = List<u32>()
  for receiver in 0..tile.size {
    @grid.find_overlaps(boxes[receiver], edit neighbors)

    var has_shadow = false
    for caster in neighbors {
      if caster == receiver { continue }
      shadow = Shadow.cast(outlines[caster], outlines[receiver]) else continue
      if shadow.misses() { continue }
      @samples.add_shadow(shadow, indexes[caster])
      has_shadow = true
    }

    if has_shadow { @samples.move_to(edit blames[receiver]) }
  }
}

// A cell is as wide as a mirror's diagonal, so an outline touches few cells from any direction. If
// the field is millions of mirrors wide, the cells grow so that its ticks fit in an i32.
fn ticks_per_meter(field: Field) -> F64 {
  diagonal = field.shape.diagonal()
  var reach = diagonal
  for tile in field.tiles {
    reach = max(reach, tile.extent.low.abs().max(tile.extent.high.abs()).length() + diagonal)
  }

  min(F64(grid.ticks_per_cell) / diagonal, 1e9 / reach)
}

// The box has a tick to spare on each side, which is far more than the pair test's rounding errors.
inline fn bounds_of(outline: Outline, ticks_per_meter: F64) -> Bounds {
  half_width = outline.across.x.abs() + outline.up.x.abs()
  half_height = outline.across.y.abs() + outline.up.y.abs()
  Bounds {
    left: to_ticks(outline.center.x - half_width, ticks_per_meter) - 1,
    bottom: to_ticks(outline.center.y - half_height, ticks_per_meter) - 1,
    right: to_ticks(outline.center.x + half_width, ticks_per_meter) + 1,
    top: to_ticks(outline.center.y + half_height, ticks_per_meter) + 1,
  }
}

inline fn to_ticks(meters: F64, ticks_per_meter: F64) -> i32 {
  ticks = (meters * ticks_per_meter).floor().to_int(-1_000_000_001, 1_000_000_001)
    else panic("the scale was chosen to fit the whole field")
  i32(ticks)
}
