// What the quick test needs to find a mirror's shadow. Only this module knows how that's laid out.
import ./blame { MirrorIndex }
import ./lanewise { lanes }

// A mirror that's `usual` or `crowded` meets every ray in the order of its center's depth, among
// all the mirrors on that ray. For the first, that's because its bounding sphere touches no other.
// The second is only so once a survey has checked its neighbors, and marked it `tangled` otherwise.
//
// An `inexact` mirror is nearly flat or edge-on, or very far from the tile's middle, so its
// silhouette can't be trusted. That and a tangled one are unusual, and need the exact test.
pub type Status = u32
pub const usual: Status = 0
pub const crowded: Status = 1
pub const tangled: Status = 2
pub const inexact: Status = 3

// Its parts are in one row, so that it takes one load.
pub type Silhouette { parts: [u32; part_count] }

// Where each part is in that row. Those of `across` and `up` are the bits of F32s.
const center_x = 0
const center_y = 1
const across_x = 2
const across_y = 3
const up_x = 4
const up_y = 5
const status_part = 6
const index_part = 7
const part_count = 8

// `center`, `across` and `up` are each an x and a y of the mirror's `Outline`, in a scene's units.
// The center's are integers that wrap around.
pub inline fn Silhouette.new(
  center: (u32, u32),
  across: (F32, F32),
  up: (F32, F32),
  status: Status,
  index: MirrorIndex,
) -> Silhouette {
  var parts = [u32(0); part_count]
  (parts[center_x], parts[center_y]) = center
  (parts[across_x], parts[across_y]) = (across.0.bits(), across.1.bits())
  (parts[up_x], parts[up_y]) = (up.0.bits(), up.1.bits())
  (parts[status_part], parts[index_part]) = (status, index)
  Silhouette { parts }
}

pub inline fn Silhouette.blank() -> Silhouette { Silhouette { parts: [0; part_count] } }

pub inline fn Silhouette.center(self) -> (u32, u32) { (@parts[center_x], @parts[center_y]) }

pub inline fn Silhouette.across(self) -> (F32, F32) {
  (F32.from_bits(@parts[across_x]), F32.from_bits(@parts[across_y]))
}

pub inline fn Silhouette.up(self) -> (F32, F32) {
  (F32.from_bits(@parts[up_x]), F32.from_bits(@parts[up_y]))
}

pub inline fn Silhouette.status(self) -> Status { @parts[status_part] }

pub inline fn Silhouette.set_status(edit self, status: Status) { @parts[status_part] = status }

pub inline fn Silhouette.index(self) -> MirrorIndex { @parts[index_part] }

// A silhouette for each lane, with a vector for each part.
pub type Silhouettes { parts: [[u32; lanes]; part_count] }

pub inline fn Silhouettes.blank() -> Silhouettes { Silhouettes { parts: [[0; lanes]; part_count] } }

pub inline fn Silhouettes.at(self, lane: Int) -> Silhouette {
  var one = Silhouette.blank()
  for part in 0..part_count { one.parts[part] = @parts[part][lane] }
  one
}

pub inline fn Silhouettes.set(edit self, lane: Int, one: Silhouette) {
  for part in 0..part_count { @parts[part][lane] = one.parts[part] }
}

pub inline fn Silhouettes.statuses(self) -> [Status; lanes] { @parts[status_part] }

pub inline fn Silhouettes.indexes(self) -> [MirrorIndex; lanes] { @parts[index_part] }

pub inline fn Silhouettes.store(self, edit list: [Silhouette], at: Size) {
  edit row = list[at..at + lanes]
  for k in 0..lanes {
    for part in 0..part_count { row[k].parts[part] = @parts[part][k] }
  }
}

// Loads a receiver and a caster for each lane. A pair's parts fill one vector, with the caster's
// after the receiver's, so it's quicker to turn both from rows to lanes at once.
pub inline fn Silhouettes.of_pairs(
  receivers: [Silhouette],
  receiver_at: fn(Int) -> Int,
  casters: [Silhouette],
  caster_at: fn(Int) -> Int,
) -> (Silhouettes, Silhouettes) {
  claim every k in 0..lanes {
    0 <= caster_at(k) < casters.size and result.1.indexes()[k] == casters[caster_at(k)].index()
  }

  var rows = [[u32(0); 2 * part_count]; lanes]
  for pair in 0..lanes {
    (receiver, caster) = (receivers[receiver_at(pair)].parts, casters[caster_at(pair)].parts)
    for k in 0..2 * part_count {
      rows[pair][k] = if k < part_count { receiver[k % part_count] } else { caster[k % part_count] }
    }
  }

  var parts = [[u32(0); lanes]; 2 * part_count]
  for part in 0..2 * part_count {
    for k in 0..lanes { parts[part][k] = rows[k][part] }
  }

  var of_receivers = Silhouettes.blank(), of_casters = Silhouettes.blank()
  for part in 0..part_count {
    of_receivers.parts[part] = parts[part]
    of_casters.parts[part] = parts[part_count + part]
  }

  (of_receivers, of_casters)
}
