// Finds the shaded points of a whole field, one sun position at a time.
import parallel
import ./blame { Blame, MirrorIndex }
import ./grid { Bounds, Grid }
import ./samples { PerSide, Samples }
import ./shadow { Shadow }
import ./tracking { Mirror, Outline, Shape, Sun, View }

pub data Field { shape: Shape, mirrors: List<Mirror> }

// A core takes this many mirrors at a time, and they share its scratch space.
const batch_size = 512

// Each list here has an item for each mirror, in an order that keeps neighbors close in memory. A
// position in these lists is called a place, and `indexes` has each place's index in the field.
//
// The grid is rebuilt for each sun position, and is only kept here so that its slots are reused.
pub type Survey {
  shape: Shape,
  per_side: PerSide,
  ticks_per_meter: F64,
  indexes: List<MirrorIndex>,
  mirrors: List<Mirror>,
  blames: List<Blame>,
  grid: Grid,
}

pub fn Survey.new(field: Field, per_side: PerSide) -> Survey {
  indexes = order_by_strips(field)
  Survey {
    shape: field.shape,
    per_side,
    ticks_per_meter: ticks_per_meter(field),
    mirrors: indexes.map(index => field.mirrors[index]),
    blames: indexes.map(_ => Blame.new()),
    grid: Grid.new(indexes.size),
    indexes,
  }
}

// Goes through the field from west to east, in strips that are a few mirrors wide.
fn order_by_strips(field: Field) -> List<MirrorIndex> {
  strip_width = 8.0 * field.shape.diagonal()
  var indexes = List.filled_by(field.mirrors.size, index => u32(index))
  indexes.sort_by(index => {
    center = field.mirrors[index].from_tower
    ((center.y / strip_width).floor(), center.x)
  })

  indexes
}

// A cell is as wide as a mirror's diagonal, so an outline touches few cells from any direction. If
// the field is millions of mirrors wide, the cells grow so that its ticks fit in an i32.
fn ticks_per_meter(field: Field) -> F64 {
  diagonal = field.shape.diagonal()
  var reach = diagonal
  for mirror in field.mirrors { reach = max(reach, mirror.from_tower.length() + diagonal) }
  min(F64(grid.ticks_per_cell) / diagonal, 1e9 / reach)
}

// Adds the points that are shaded from this direction to each mirror's blame.
pub fn Survey.add_sun(edit self, sun: Sun) {
  view = View.from(sun)
  outlines = parallel.map(@mirrors, mirror => mirror.outline(@shape, view))
  boxes = parallel.map(outlines, outline => bounds_of(outline, @ticks_per_meter))
  @grid.rebuild(boxes)

  @blames.parallel_chunks(batch_size, (first, edit blames) => {
    var samples = Samples.new(@per_side), neighbors = List<u32>()
    for offset in 0..blames.size {
      receiver = first + offset
      @grid.find_overlaps(boxes[receiver], edit neighbors)

      var has_shadow = false
      for caster in neighbors {
        if caster == receiver { continue }
        shadow = Shadow.cast(outlines[caster], outlines[receiver]) else continue
        if shadow.misses() { continue }
        samples.add_shadow(shadow, @indexes[caster])
        has_shadow = true
      }

      if has_shadow { samples.move_to(edit blames[offset]) }
    }
  })
}

// Returns each mirror's blame in the field's order, and starts counting again from nothing.
pub fn Survey.take_blames(edit self) -> List<Blame> {
  var blames = List.filled_by(@blames.size, _ => Blame.new())
  for place, index in @indexes { swap(edit blames[index], edit @blames[place]) }
  blames
}

// The box has a tick to spare on each side, which is far more than the pair test's rounding errors.
inline fn bounds_of(outline: Outline, ticks_per_meter: F64) -> Bounds {
  half_width = outline.across.x.abs() + outline.up.x.abs()
  half_height = outline.across.y.abs() + outline.up.y.abs()
  Bounds {
    left: to_ticks(outline.center.x - half_width, ticks_per_meter) - 1,
    bottom: to_ticks(outline.center.y - half_height, ticks_per_meter) - 1,
    right: to_ticks(outline.center.x + half_width, ticks_per_meter) + 1,
    top: to_ticks(outline.center.y + half_height, ticks_per_meter) + 1,
  }
}

inline fn to_ticks(meters: F64, ticks_per_meter: F64) -> i32 {
  ticks = (meters * ticks_per_meter).floor().to_int(-1_000_000_001, 1_000_000_001)
    else panic("the scale was chosen to fit the whole field")
  i32(ticks)
}
