import random
import vectors { vec3 }
import ./field { Field }
import ./fixtures { four_by_two, mirror_at }
import ./point_sets { words_for }
import ./samples
import ./scene { Scene }
import ./shadow { Shadow }
import ./tracking { Mirror, Shape, Sun, View }

// Sixteen mirrors that are well apart, but all nearly in line with the sun.
fn in_line(edit rng: random.Rng, view: View) -> Field {
  shape = Shape { width: 0.5 + rng.float() * 12.0, height: 0.5 + rng.float() * 12.0 }
  tower = vec3(rng.float() - 0.5, rng.float() - 0.5, rng.float()).scale(900.0)
  var mirrors = List<Mirror>()
  for step in 0..lanes {
    aside = view.right.scale(rng.float() * shape.width) + view.up.scale(rng.float() * shape.height)
    center = view.sunward.scale(20.0 * F64(step)) + aside
    mirrors.push(mirror_at(center, tower))
  }

  Field.new(shape, mirrors)
}

// Compares the others' shadows on the farthest mirror with the exact test's, and returns how many
// were sure.
fn compare<words>(field: Field, view: View, per_side: PerRow) -> Int {
  var seen = Scene.new()
  seen.project(field, field.tiles[0], view)
  (half_width, half_height) = scene.half_sides(field)
  lattice = Lattice { per_side, half_width, half_height }
  edges = Edges.of(seen.silhouettes, _ => 0, seen.silhouettes, k => k, lattice)
  found = edges.draw<words>()

  steps = List.filled_by(per_side, step => F64(2 * step + 1 - per_side) / F64(per_side))
  for caster in 1..lanes {
    expect edges.casters[caster] == caster
    shadow = Shadow.cast(
      field.mirror(u32(caster)).outline(field.shape, view),
      field.mirror(0).outline(field.shape, view),
    ) else panic("the caster is edge-on")
    is_unsure = (found.unsure >> caster) & 1 == 1
    for row, t in steps {
      for column, s in steps {
        bit = row * Packing.in_words(words).row_bits + column
        is_covered = (found.points[bit / 64][caster] >> (bit % 64)) & 1 == 1
        expect is_covered == shadow.distance_at(s, t).is_finite() or (is_covered and is_unsure)
      }
    }
  }

  (~found.unsure >> 1).count_ones()
}

test "a cover has every shaded point, and no other if it's sure" (
  seed: u32,
  sun: Sun,
  per_side: PerRow,
) {
  var rng = random.new(seed)
  view = View.from(sun)
  field = in_line(edit rng, view)
  _ = match words_for(per_side) {
    1 => compare<1>(field, view, per_side)
    4 => compare<4>(field, view, per_side)
    else => compare<16>(field, view, per_side)
  }
}

test "nearly every cover is sure" {
  var rng = random.new(1), sure = 0
  view = View.from(Sun { azimuth: 110.0, elevation: 12.0 })
  for _ in 0..20 { sure += compare<1>(in_line(edit rng, view), view, 8) }
  expect sure >= 290
}

// The mirrors face the sun squarely, and every shadow's edge runs through a line of points.
test "a cover whose edge is on a point isn't sure" {
  view = View.from(Sun { azimuth: 0.0, elevation: 0.0 })
  (right, up) = each((1.5, 0.0), (-1.5, 0.0), (0.0, 0.25), (0.0, -0.25))
  centers = List.filled_by(
    lanes,
    step => vec3(right, 0.0, up).scale(F64(min(step, 1))) + vec3(0.0, 20.0 * F64(step), 0.0),
  )
  mirrors = centers.filter_map(center => Mirror.at(center, vec3(0.0, 1e8, 0.0)))
  expect compare<1>(Field.new(four_by_two, mirrors), view, 4) == 0
}

// Moves each caster sideways, until one of its edges is next to a sample point of the first mirror.
fn on_edges(edit rng: random.Rng, field: Field, view: View, per_side: PerRow) -> Field {
  own = field.mirror(0).outline(field.shape, view)
  var mirrors = List.filled_by(lanes, index => field.mirror(u32(index)))
  for edit mirror in mirrors[1..] {
    [s, t] =
      [0, 1].map(_ => samples.position(rng.below(per_side), per_side)) else panic("there are two")
    point = own.center + own.across.scale(s) + own.up.scale(t)
    (edge, along) =
      (1.0 + (rng.float() - 0.5) * 1e-7.pow(rng.float()) / 100.0, 2.0 * rng.float() - 1.0)
    (across, up) = [(edge, along), (-edge, along), (along, edge), (along, -edge)][rng.below(4)]
    for _ in 0..6 {
      outline = mirror.outline(field.shape, view)
      miss = point - outline.center - outline.across.scale(across) - outline.up.scale(up)
      center = mirror.from_tower + view.right.scale(miss.x) + view.up.scale(miss.y)
      mirror = mirror_at(center)
    }
  }

  Field.new(field.shape, mirrors)
}

test "a cover is only sure if it's right, however near its edge is to a point" (
  seed: u32,
  sun: Sun,
) {
  var rng = random.new(seed)
  (view, per_side) = (View.from(sun), 1 + rng.below(8))
  _ = compare<1>(on_edges(edit rng, in_line(edit rng, view), view, per_side), view, per_side)
}
