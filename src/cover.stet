// Finds which sample points a shadow covers, as a bit for each, for 16 pairs of mirrors at a time.
//
// It works in single precision, with a bound on its errors. It draws each shadow twice, a little
// too large and a little too small, and is only sure of the answer if both cover the same points.
import masks
import ./blame { MirrorIndex }
import ./lanewise { higher, lanes, lower }
import ./point_sets { Packing, PerRow, most_per_side }
import ./silhouette { Silhouette, Silhouettes, Status, inexact, tangled }

// The sample points of a mirror. Its half width and half height are in the silhouettes' units.
pub data Lattice { per_side: PerRow, half_width: F32, half_height: F32 }

// Each pair's set holds every point that's shaded. If its bit in `unsure` is set, it may hold
// others too. It may also have bits beyond the last column or row. An unusual caster is never sure.
pub data Covers<words> { points: [[u64; lanes]; words], unsure: u16, unusual: u16 }

pub inline fn Covers.of_pair(self, lane: Int) -> [u64; words] {
  claim if 0 <= lane < lanes {
    every word in 0..words { result[word] == @points[word][lane] }
  }

  var set = [u64(0); words]
  for word in 0..words { set[word] = @points[word][lane] }
  set
}

// Whether a point is between two opposite edges of a caster depends on a cross product, of its
// offset from the center and one of the caster's half sides. This bounds the error in that, as a
// share of that half side's length times half the diagonal. In units of 2^-24, up to 93 come from
// the offset, 168 from the half side, 62 from the area that it's compared with, and 90 from the
// arithmetic here. It's 512 in all.
const error_bound: F32 = 1.0 / 32_768.0

// Those four parts are worked out by hand. This only keeps the bound from falling below their sum.
claim F64(error_bound) * F64(1 << 24) >= 93.0 + 168.0 + 62.0 + 90.0

// The points between two opposite edges. In row `j`, they're within `outer` of the column
// `middle + j * slope`, and certainly include those within `inner`. Columns are counted from 1.
data Band { middle: F32, slope: F32, outer: F32, inner: F32 }

// The cross product is `at_center + s * per_s + t * per_t`, and has to be within `area` of 0.
inline fn band(at_center: F32, per_s: F32, per_t: F32, area: F32, error: F32, side: F32) -> Band {
  // An edge that runs exactly along a row is turned by far less than the error.
  least = error / 64.0
  per_column = 1.0 / (if per_s.abs() < least { least } else { per_s })
  slope = -per_t * per_column
  columns = per_column * (side / 2.0)
  Band {
    middle: slope.mul_add((1.0 - side) / 2.0, at_center.mul_add(-columns, (side + 1.0) / 2.0)),
    slope,
    outer: (area + error) * columns.abs(),
    inner: (area - error) * columns.abs(),
  }
}

inline fn cross(a: (F32, F32), b: (F32, F32)) -> F32 { a.0.mul_add(b.1, -a.1 * b.0) }

// Where each of 16 shadows' edges are, which is all that's needed to draw them.
pub type Edges {
  bands: [Bands; 2],
  statuses: [Status; lanes],
  pub readonly casters: [MirrorIndex; lanes],
}

// A `Band` for each lane.
type Bands {
  middles: [F32; lanes],
  slopes: [F32; lanes],
  outers: [F32; lanes],
  inners: [F32; lanes],
}

inline fn Bands.set(edit self, lane: Int, one: Band) {
  (@middles[lane], @slopes[lane]) = (one.middle, one.slope)
  (@outers[lane], @inners[lane]) = (one.outer, one.inner)
}

pub inline fn Edges.of(
  receivers: [Silhouette],
  receiver_at: fn(Int) -> Int,
  casters: [Silhouette],
  caster_at: fn(Int) -> Int,
  lattice: Lattice,
) -> Edges {
  claim every k in 0..lanes {
    0 <= caster_at(k) < casters.size and result.casters[k] == casters[caster_at(k)].index()
  }

  (behind, in_front) = Silhouettes.of_pairs(receivers, receiver_at, casters, caster_at)
  side = F32(lattice.per_side)
  half_diagonal =
    lattice.half_width.mul_add(lattice.half_width, lattice.half_height * lattice.half_height).sqrt()
  zeros = [F32(0); lanes]
  var bands = [Bands { middles: zeros, slopes: zeros, outers: zeros, inners: zeros }; 2]
  for k in 0..lanes {
    (receiver, caster) = (behind.at(k), in_front.at(k))
    (to, from) = (receiver.center(), caster.center())
    offset = (F32(i32.wrap(to.0 -% from.0)), F32(i32.wrap(to.1 -% from.1)))
    (per_s, per_t) = (receiver.across(), receiver.up())
    (across, up) = (caster.across(), caster.up())
    area = cross(across, up)

    // The grid can pair mirrors that are far apart, and then the errors are larger.
    error = error_bound * higher(half_diagonal, (offset.0.abs() + offset.1.abs()) / 4.0)
    first = band(
      cross(offset, up),
      cross(per_s, up),
      cross(per_t, up),
      area,
      error * lattice.half_height,
      side,
    )
    second = band(
      cross(offset, across),
      cross(per_s, across),
      cross(per_t, across),
      area,
      error * lattice.half_width,
      side,
    )
    bands[0].set(k, first)
    bands[1].set(k, second)
  }

  Edges { bands, statuses: in_front.statuses(), casters: in_front.indexes() }
}

pub inline fn Edges.draw<words>(self) -> Covers<words> {
  (first, second) = (@bands[0], @bands[1])
  var points = [[u64(0); lanes]; words], doubts = [u32(0); lanes]
  bits = Packing.in_words(words).row_bits
  for word in 0..words {
    var halves = [[u32(0); lanes]; 2]
    for half in 0..2 {
      for step in 0..32 / bits {
        row = F32((2 * word + half) * (32 / bits) + step)
        ones = u32.max_value() <<% (step * bits)
        for k in 0..lanes {
          (a, b) = (
            first.slopes[k].mul_add(row, first.middles[k]),
            second.slopes[k].mul_add(row, second.middles[k]),
          )
          start = column(higher(a - first.outers[k], b - second.outers[k]), bits)
          end = column(lower(a + first.outers[k], b + second.outers[k]), bits)
          sure_start = column(higher(a - first.inners[k], b - second.inners[k]), bits)
          sure_end = column(lower(a + first.inners[k], b + second.inners[k]), bits)
          doubts[k] |= (start ^ sure_start) | (end ^ sure_end)
          halves[half][k] |= (ones <<% Int(start)) & ~(ones <<% Int(end))
        }
      }
    }

    for k in 0..lanes {
      anywhere = if @statuses[k] == inexact { u32.max_value() } else { 0 }
      points[word][k] = u64(halves[0][k] | anywhere) | (u64(halves[1][k] | anywhere) << 32)
    }
  }

  Covers {
    points,
    unsure: masks.bitmask_x16(k => (doubts[k] != 0) | (@statuses[k] >= tangled)),
    unusual: masks.bitmask_x16(k => @statuses[k] >= tangled),
  }
}

type Column = u32 where it <= most_per_side

// How many columns come before this position in a row.
inline fn column(position: F32, bits: Int) -> Column {
  u32(position.to_int_clamped(0, min(bits, most_per_side)))
}
