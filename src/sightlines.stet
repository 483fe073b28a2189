// Finds the mirrors that could be in the way of each one's reflected light.
//
// A mirror's sightline runs from its center to the tower's point, whatever the sun. All of its rays
// stay within half a diagonal of that line, so a blocker's center is within a whole one.
import masks
import parallel
import ./blame { MirrorIndex }
import ./extents { Beam, point }
import ./field { Field, reach_of }
import ./group { Group }
import ./lanewise { higher, lanes, lower }
import ./tracking { Mirror }

// A mirror whose center is within reach of another's sightline.
pub data Obstacle { index: MirrorIndex, place: u32 }

// Each mirror's obstacles, by its place. It's none if the mirror wasn't chosen, or if there are too
// many to keep.
pub type Sightlines { kept: List<List<Obstacle>?> }

// A real plant's mirrors have under a dozen each. In a heap they have all the others, which would
// take gigabytes, so those are found again for each sun.
const most_kept = 128

pub fn Sightlines.of(field: Field) -> Sightlines {
  Sightlines {
    kept: parallel.filled_by(field.places.size, place => {
      if not field.is_chosen_at(place) { return none }
      found = obstacles_of(field, place)
      if found.size <= most_kept { some(found) } else { none }
    }),
  }
}

// Passes on the obstacles of the mirror at this place, which are in the order of the input.
pub inline fn Sightlines.with_obstacles(self, field: Field, place: Size, visit: fn([Obstacle])) {
  if @kept[place] is some(obstacles) { visit(obstacles) } else { visit(obstacles_of(field, place)) }
}

fn obstacles_of(field: Field, place: Size) -> List<Obstacle> {
  // No mirror blocks itself, and of two that tie, the first listed comes first.
  claim every obstacle in result { obstacle.place != place }
  claim every at in 1..result.size { result[at - 1].index <= result[at].index }

  (mirror, reach) = (field.mirror_at(place), reach_of(field.diagonal))
  var obstacles = List<Obstacle>()
  beam = Beam.new(point(mirror.from_tower), reach, mirror.aim())
  field.search(beam, edit obstacles, (edit found, number) => {
    group = field.groups[number]
    var near = u64(near_sightline(group, mirror, reach))
    while near != 0 {
      lane = masks.first_set_bit(near)
      near = masks.clear_first_set_bit(near)
      found.push(Obstacle { index: group.indexes[lane], place: u32(number * lanes + lane) })
    }
  })

  obstacles.retain(obstacle => obstacle.place != place)
  obstacles.sort_by_int(obstacle => obstacle.index)
  obstacles
}

// Returns a bit for each of the group's mirrors that's within reach of this one's sightline.
simd fn near_sightline(group: Group, mirror: Mirror, reach: F64) -> u16 {
  (aim, length) = (mirror.aim(), mirror.from_tower.length())
  near = masks.bitmask_x16(k => {
    offset = group.mirror(k).from_tower - mirror.from_tower
    nearest = aim.scale(lower(higher(offset.dot(aim), 0.0), length))
    (offset - nearest).length_squared() <= reach * reach
  })

  near & u16((1 << group.size) - 1)
}
