// The mirrors, in an order that keeps neighbors together.
//
// Sixteen mirrors in that order make a group, and a run of groups makes a plot. A plot's chosen
// mirrors come first in it. They make a tile, which one core surveys at a time, while the rest
// only shade and block.
//
// A mirror is known by one of these numbers, which have the same names everywhere:
// - Its index is its position in the input.
// - Its place is its position in the field's order.
// - Its seat is its position in its tile, so only a chosen mirror has one.
import parallel
import sorted
import vectors { vec3 }
import ./blame { MirrorIndex }
import ./extents { Beam, Extent, Tree, extent_of, point }
import ./group { Group }
import ./horizon { Horizon, SkySpot }
import ./lanewise { lanes }
import ./tracking { Mirror, Shape, Vector }

// Its last group may go on with mirrors that weren't chosen. Its size and extent leave those out.
pub data Tile { first_group: Size, end_group: Size, size: Size, extent: Extent }

pub inline fn Tile.place_of(self, seat: Int) -> Int { @first_group * lanes + seat }

// Where a chosen mirror is surveyed: its tile's number, and its seat in that tile.
pub data Seating { index: MirrorIndex, tile: u32, seat: u32 }

// Whether each mirror is to be reported on, by its index.
pub type Choice = List<Bool>

pub fn size_of(choice: Choice) -> Size { choice.count(is_chosen => is_chosen) }

pub type Field {
  pub readonly shape: Shape,
  pub readonly diagonal: F64,
  pub readonly groups: List<Group>,
  pub readonly tiles: List<Tile>,

  // Every plot but the last has this many mirrors, so no tile has more.
  pub readonly plot_size: Size,

  // The place of each mirror, by its index.
  pub readonly places: List<u32>,

  choice: Choice,

  // These have an item or a leaf for each group.
  horizons: List<Horizon>,
  tree: Tree,
}

// A larger plot has less border for its area, but has to fit in a core's cache.
const largest_plot = 1024
const smallest_plot = 64

// Without a choice, every mirror is chosen.
pub fn Field.new(
  shape: Shape,
  mirrors: [Mirror],
  least_tiles: Size = 16,
  choice: Choice? = none,
) -> Field {
  // It has all the mirrors, and just the choice that it was given.
  claim result.places.size == mirrors.size
  claim result.choice == (choice else List.filled(mirrors.size, true))

  full_choice = choice else List.filled(mirrors.size, true)
  plot_size = plot_size_for(size_of(full_choice), least_tiles)
  var order = List.filled_by(mirrors.size, index => u64(index))
  arrange(edit order, mirrors)
  tiles = cut_tiles(edit order, mirrors, full_choice, plot_size)
  places = places_in(order)

  var groups = groups_in(order, mirrors)
  extents = groups.map(group => extent_of(group.size, lane => point(group.mirror(lane).from_tower)))
  tree = Tree.over(extents)
  diagonal = shape.diagonal()
  reach = reach_of(diagonal)
  mark_crowded(edit groups, extents, tree, reach)
  horizons =
    parallel.filled_by(groups.size, number => Horizon.of(number, groups, extents, tree, reach))

  Field { shape, diagonal, groups, tiles, plot_size, places, choice: full_choice, horizons, tree }
}

// If few mirrors are chosen, the plots are smaller, so that there are `least_tiles` to share among
// the cores.
fn plot_size_for(choice_size: Size, least_tiles: Size) -> Size {
  var size = largest_plot
  while size > smallest_plot and choice_size < least_tiles * size { size /= 2 }
  size
}

// While the mirrors are arranged, an item has a mirror's index below the key that it's sorted by.
inline fn index_of(item: u64) -> MirrorIndex { u32.wrap(item) }

// Cuts the mirrors in two across their longest side, and then each part. The first part's size is a
// power of two, so no plot, group or node lies on both sides of a cut that's larger than it.
fn arrange(edit order: [u64], mirrors: [Mirror]) {
  if order.size <= lanes { return }

  extent = extent_of(order.size, at => point(mirrors[index_of(order[at])].from_tower))
  axis = extent.half_size().dominant_axis()
  middle = extent.middle().component(axis)
  for edit item in order {
    index = index_of(item)
    key = F32(mirrors[index].from_tower.component(axis) - middle).ordered_bits()
    item = (u64(key) << 32) | u64(index)
  }

  cut = 1 << ((order.size - 1).bit_width() - 1)
  sorted.select_nth(edit order, cut, (a, b) => a < b)
  if order.size > largest_plot {
    parallel.parts(edit order, [0, cut, order.size], (_, edit part) => arrange(edit part, mirrors))
  } else {
    arrange(edit order[..cut], mirrors)
    arrange(edit order[cut..], mirrors)
  }
}

// Moves each plot's chosen mirrors to its start, and returns a tile for each plot that has any.
fn cut_tiles(edit order: [u64], mirrors: [Mirror], choice: Choice, plot_size: Size) -> List<Tile> {
  var tiles = List<Tile>()
  for first in 0..order.size by plot_size {
    edit plot = order[first..min(first + plot_size, order.size)]
    size = plot.count(item => choice[index_of(item)])
    if size == 0 { continue }
    if size < plot.size { plot.sort_by(item => not choice[index_of(item)]) }
    tiles.push(Tile {
      first_group: first / lanes,
      end_group: (first + size).ceil_div(lanes),
      size,
      extent: extent_of(size, seat => point(mirrors[index_of(plot[seat])].from_tower)),
    })
  }

  tiles
}

fn places_in(order: [u64]) -> List<u32> {
  claim result.size == order.size

  var places = List.filled(order.size, u32(0))
  for place, item in order { places[index_of(item)] = u32(place) }
  places
}

fn groups_in(order: [u64], mirrors: [Mirror]) -> List<Group> {
  List.filled_by(order.size.ceil_div(lanes), number => {
    first = number * lanes
    Group.of(mirrors, min(lanes, order.size - first), lane => index_of(order[first + lane]))
  })
}

fn mark_crowded(edit groups: [Group], extents: [Extent], tree: Tree, reach: F64) {
  crowded = parallel.filled_by(
    groups.size,
    number => crowded_in(number, groups, extents[number], tree, reach),
  )
  for number, edit group in groups { group.crowded = crowded[number] }
}

fn crowded_in(number: Int, groups: [Group], extent: Extent, tree: Tree, reach: F64) -> u16 {
  around = Beam.new(extent, reach, vec3(0.0, 0.0, 0.0))
  var crowded: u16 = 0
  tree.search(
    edit crowded,
    (found, node) => if found == u16.max_value() { 0 } else { node.touched_by(around) },
    (edit found, other) => {
      found |= groups[number].near(groups[other], other == number, reach)
    },
  )

  crowded
}

pub inline fn Field.mirror(self, index: MirrorIndex) -> Mirror { @mirror_at(@places[index]) }

pub inline fn Field.mirror_at(self, place: Size) -> Mirror {
  @groups[place / lanes].mirror(place % lanes)
}

pub fn Field.is_chosen_at(self, place: Size) -> Bool {
  @choice[@groups[place / lanes].indexes[place % lanes]]
}

// The chosen mirrors, in the order of the input.
pub fn Field.seatings(self) -> List<Seating> {
  // Each chosen mirror is listed once, and no other is.
  claim result.map(seating => Int(seating.index))
    == range_list(0, @places.size).filter(at => @choice[at])

  var seatings = List<Seating>()
  for index, place in @places {
    invariant seatings.map(seating => Int(seating.index))
      == range_list(0, index).filter(at => @choice[at])

    if not @choice[index] { continue }
    tile = @tiles.partition_point(one => one.end_group * lanes <= place)
    seatings.push(Seating { index: u32(index), tile: u32(tile), seat: u32(place % @plot_size) })
  }

  seatings
}

// No ray joins two mirrors whose centers are this far apart, as seen along it. The 1% is far more
// than any rounding error.
pub fn reach_of(diagonal: F64) -> F64 { 1.01 * diagonal }

// Replaces `found` with the tile's groups that could be shaded or cast shade, and then the other
// groups that could shade it. Returns how many of the tile's own mirrors are in them.
pub fn Field.groups_in_view(self, tile: Tile, sunward: Vector, edit found: List<u32>) -> Size {
  sun = SkySpot.of(sunward)
  found.clear()
  var own: Size = 0
  for group in tile.first_group..tile.end_group {
    if @horizons[group].is_above(sun) {
      found.push(u32(group))
      own += min(lanes, tile.size - (group - tile.first_group) * lanes)
    }
  }

  if own == 0 { return 0 }
  beam = Beam.new(tile.extent, reach_of(@diagonal), sunward)
  @tree.search(
    edit found,
    (_, node) => node.touched_by(beam),
    (edit groups, group) => {
      is_own = tile.first_group <= group < tile.end_group
      if not is_own and @horizons[group].is_above(sun) { groups.push(u32(group)) }
    },
  )

  own
}

// Visits each group whose box the beam touches.
pub fn Field.search<T: Any>(self, beam: Beam, edit found: T, visit: fn(edit T, Int)) {
  @tree.search(edit found, (_, node) => node.touched_by(beam), visit)
}
