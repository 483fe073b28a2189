// The outlines that testing every pair would use, for the few mirrors of a scene that need them.
import ./field { Field }
import ./scene { Scene }
import ./shadow { Shadow }
import ./tracking { Outline, Sun, View }

pub type Outlines {
  view: View = View.from(Sun { azimuth: 0.0, elevation: 0.0 }),
  known: List<Outline> = [],

  // For each id, its position in `known` plus 1, or 0 if it hasn't been worked out.
  positions: List<u32> = [],
}

pub fn Outlines.new() -> Outlines { Outlines {} }

// Forgets the last sun's outlines.
pub fn Outlines.reset(edit self, view: View) {
  @view = view
  @known.clear()
  @positions.clear()
}

inline fn Outlines.position_of(edit self, id: Int, field: Field, seen: Scene) -> Int {
  @positions.grow_to(seen.size, 0)
  if @positions[id] == 0 {
    @known.push(field.mirror(seen.index_of(id)).outline(field.shape, @view))
    @positions[id] = u32(@known.size)
  }

  @positions[id] - 1
}

// Returns none if the caster is edge-on to the sun.
pub inline fn Outlines.shadow(
  edit self,
  caster: Int,
  receiver: Int,
  field: Field,
  seen: Scene,
) -> Shadow? {
  (from, to) = (@position_of(caster, field, seen), @position_of(receiver, field, seen))
  Shadow.cast(@known[from], @known[to])
}
