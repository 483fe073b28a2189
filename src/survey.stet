// Finds the shaded points of a whole field, one sun position at a time.
import parallel
import ./blame { Blame, MirrorIndex }
import ./grid { Bounds, Grid }
import ./samples { PerSide, Samples }
import ./shadow { Shadow }
import ./tracking { Mirror, Outline, Shape, Sun, View }

pub data Field { shape: Shape, mirrors: List<Mirror> }

// A core takes this many mirrors at a time, and they share its scratch space.
const batch_size = 512

// The outlines, the bounds and the grid are rebuilt for each sun position. They're only kept here
// so that their memory is reused.
pub type Survey {
  field: Field,
  per_side: PerSide,
  ticks_per_meter: F64,
  outlines: List<Outline>,
  bounds: List<Bounds>,
  grid: Grid,
  pub readonly blames: List<Blame>,  // There's one for each mirror.
}

pub fn Survey.new(take field: Field, per_side: PerSide) -> Survey {
  count = field.mirrors.size
  Survey {
    per_side,
    ticks_per_meter: ticks_per_meter(field),
    outlines: [],
    bounds: [],
    grid: Grid.new(count),
    blames: List.filled_by(count, _ => Blame.new()),
    field,
  }
}

// A cell is as wide as a mirror's diagonal, so an outline touches few cells from any direction. If
// the field is millions of mirrors wide, the cells grow so that its ticks fit in an i32.
fn ticks_per_meter(field: Field) -> F64 {
  diagonal = field.shape.diagonal()
  var reach = diagonal
  for mirror in field.mirrors { reach = max(reach, mirror.from_tower.length() + diagonal) }
  min(F64(grid.ticks_per_cell) / diagonal, 1e9 / reach)
}

// Adds the points that are shaded from this direction to each mirror's blame.
pub fn Survey.add_sun(edit self, sun: Sun) {
  view = View.from(sun)
  @outlines = parallel.map(@field.mirrors, mirror => mirror.outline(@field.shape, view))
  @bounds = parallel.map(@outlines, outline => bounds_of(outline, @ticks_per_meter))

  @grid.clear()
  for mirror, bounds in @bounds { @grid.insert(u32(mirror), bounds) }

  @blames.parallel_chunks(batch_size, (first, edit blames) => {
    var samples = Samples.new(@per_side), neighbors = List<MirrorIndex>()
    for offset in 0..blames.size {
      receiver = first + offset
      @grid.find_overlaps(@bounds[receiver], edit neighbors)
      if add_shadows(@outlines, receiver, neighbors, edit samples) {
        samples.move_to(edit blames[offset])
      }
    }
  })
}

pub fn Survey.shaded_points(self) -> Int { @blames.sum(blame => blame.shaded_points()) }

pub fn Survey.clear_blames(edit self) {
  for edit blame in @blames { blame.clear() }
}

// Returns false if no shadow came near the receiver.
fn add_shadows(
  outlines: [Outline],
  receiver: Int,
  neighbors: [MirrorIndex],
  edit samples: Samples,
) -> Bool {
  var has_shadow = false
  for caster in neighbors {
    if caster == receiver { continue }
    shadow = Shadow.cast(outlines[caster], outlines[receiver]) else continue
    if shadow.misses() { continue }
    samples.add_shadow(shadow, caster)
    has_shadow = true
  }

  has_shadow
}

// The box has a tick to spare on each side, which is far more than the pair test's rounding errors.
inline fn bounds_of(outline: Outline, ticks_per_meter: F64) -> Bounds {
  half_width = outline.across.x.abs() + outline.up.x.abs()
  half_height = outline.across.y.abs() + outline.up.y.abs()
  Bounds {
    left: to_ticks(outline.center.x - half_width, ticks_per_meter) - 1,
    bottom: to_ticks(outline.center.y - half_height, ticks_per_meter) - 1,
    right: to_ticks(outline.center.x + half_width, ticks_per_meter) + 1,
    top: to_ticks(outline.center.y + half_height, ticks_per_meter) + 1,
  }
}

inline fn to_ticks(meters: F64, ticks_per_meter: F64) -> i32 {
  ticks = (meters * ticks_per_meter).floor().to_int(-1_000_000_001, 1_000_000_001)
    else panic("the scale was chosen to fit the whole field")
  i32(ticks)
}
