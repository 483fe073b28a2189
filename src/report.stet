// Writes each mirror's shaded points, and the neighbors most to blame, as CSV.
//
// A row's ending is all that follows the mirror's id. The cores write those as they survey their
// tiles, and the rows are then put together in the order of the input.
import csv
import ./blame { Blame, Points, Share }
import ./pieces { Buffer, Piece, Pieces }
import ./tracking { Sun }

pub type Top = Int where 0 <= it <= 1000

pub type Table {
  // Each id as a cell, in quotes if it needs them.
  ids: Pieces,

  // How many neighbors each row has room for.
  pub readonly top: Top,

  // Its one piece is the end of a row that has no neighbors.
  blanks: Pieces,
}

pub fn Table.new(take ids: Pieces, top: Top) -> Table {
  var blanks = Pieces.new()
  blanks.add(",,".repeat(top) + "\n")
  Table { ids: as_cells(ids), top, blanks }
}

fn as_cells(take ids: Pieces) -> Pieces {
  if is_plain(ids.text.contents()) { return ids }

  var cells = Pieces.new()
  for mirror in 0..ids.count() {
    id = ids.at(mirror).bytes()
    if is_plain(id) {
      cells.add(id)
    } else {
      cells.add(row_of(["", id.utf8() else panic("an id is text")])[1..])
    }
  }

  cells
}

// Text that's plain is sure not to need quotes.
fn is_plain(text: [u8]) -> Bool { text.all(byte => byte is ' ' | '#'..='+' | '-'..='~') }

fn row_of(cells: [Text]) -> Text {
  var out = csv.Writer.for_programs(',', line_ending: :lf)
  for cell in cells { out.write_cell(cell) }
  out.take_text().trim_suffix("\n")
}

pub fn Table.header(self, has_sun: Bool) -> Text {
  var header = if has_sun { "azimuth,elevation,id,samples,shaded" } else { "id,samples,shaded" }
  for rank in 1..=@top { header.add(",neighbor_{rank},points_{rank}") }
  header + "\n"
}

// The mirrors of a tile that have shade, each with its neighbors that are most to blame.
pub type Rankings {
  mirrors: List<Ranking> = [],
  shares: List<Share> = [],
  text: Pieces = Pieces.new(),
}

data Ranking { mirror: Size, shaded: Points, listed: Size }

pub fn Rankings.new() -> Rankings { Rankings {} }

pub inline fn Rankings.add(edit self, mirror: Int, blame: Blame, top: Top) {
  // The row gets the whole count, and the neighbors that are most to blame.
  claim @mirrors
    == old @mirrors
      + [Ranking { mirror, shaded: blame.shaded_points(), listed: blame.worst(top).size }]
  claim @shares == old @shares + blame.worst(top)

  listed = min(blame.shares.size, top)
  @mirrors.push(Ranking { mirror, shaded: blame.shaded_points(), listed })
  if blame.shares.size == 1 and top > 0 {
    @shares.push(blame.shares[0])
  } else {
    for share in blame.worst(top) { @shares.push(share) }
  }
}

// The endings of one tile's rows. Those of mirrors with no shade all share the first piece.
pub type Endings { pieces: Pieces, chosen: List<u16>, pub readonly shaded: Points }

// Writes the endings of a tile of this many mirrors, and empties the rankings. `samples` is how
// many points were tested on each.
pub simd fn Table.take_endings(
  self,
  edit rankings: Rankings,
  mirrors: Size,
  samples: Points,
) -> Endings {
  // The neighbors' ids can be anywhere in memory, so they're all asked for at once.
  for share in rankings.shares { @ids.prefetch(share.neighbor) }

  var samples_cell = Pieces.new()
  samples_cell.add(",{samples},")

  var chosen = List.filled(mirrors, u16(0)), shaded: Points = 0, first = 0
  rankings.text.clear()
  @add_ending(edit rankings.text, samples_cell.at(0), 0, [])
  for ranking in rankings.mirrors {
    chosen[ranking.mirror] = u16(rankings.text.count())
    @add_ending(
      edit rankings.text,
      samples_cell.at(0),
      ranking.shaded,
      rankings.shares[first..][..ranking.listed],
    )
    shaded += ranking.shaded
    first += ranking.listed
  }

  rankings.mirrors.clear()
  rankings.shares.clear()
  Endings { pieces: rankings.text.trimmed(), chosen, shaded }
}

inline fn Table.add_ending(
  self,
  edit endings: Pieces,
  samples: Piece,
  shaded: Points,
  worst: [Share],
) {
  edit out = endings.text
  out.add_piece(samples)
  out.add_number(shaded)
  for share in worst {
    out.push(',')
    out.add_piece(@ids.at(share.neighbor))
    out.push(',')
    out.add_number(share.points)
  }

  out.add_piece(@blanks.at(0).last(2 * (@top - worst.size) + 1))
  endings.end_piece()
}

// Rows are printed about this many bytes at a time, which stay in the cache.
const print_size = 128 * 1024

// Prints a row for each mirror. Its place says which tile has its ending, and where.
pub simd fn Table.print_rows<E>(
  self,
  sun: Sun?,
  places: [u32],
  tile_size: Size,
  tiles: [Endings],
  print: fn([u8]) fails E,
) {
  require places.size == @ids.count(), tile_size.is_power_of_two()

  var start = Pieces.new(), out = Buffer.with_capacity(print_size + 16_384)
  start.add(if sun is some(one) { "{one.azimuth},{one.elevation}," } else { "" })

  // Other cores wrote the endings, and it's far quicker to fetch them in order than as they come.
  for endings in tiles {
    endings.pieces.prefetch_all()
    pieces.prefetch_all(endings.chosen, 2)
  }

  tile_bits = tile_size.trailing_zeros()
  prefix = start.at(0)
  for mirror, place in places {
    endings = tiles[place >> tile_bits]
    ending = endings.pieces.at(endings.chosen[place & (tile_size - 1)])
    if sun is none and @ids.at(mirror).bytes() == `\.` {
      // At the start of a line, this id would end a Postgres COPY.
      out.add(`"\."`)
      out.add(ending.bytes())
    } else {
      out.add_three(prefix, @ids.at(mirror), ending)
    }

    if out.size >= print_size {
      print(out.contents())
      out.clear()
    }
  }

  print(out.contents())
}

// One line for the whole field, by which to compare layouts.
pub fn summary(mirrors: Size, suns: [Sun], samples_each: Int, shaded: Points) -> Text {
  counts = "{mirrors.with_noun("mirror", "mirrors")}, {suns.size.with_noun("sun", "suns")}"
  samples = suns.sum(sun => i128(sun.weight)) * mirrors * samples_each
  if samples == 0 { return "{counts}: no points to test" }
  percent = 100.0 * F64(shaded) / F64(samples)
  "{counts}: {shaded} of {samples} points shaded ({percent.to_fixed(3)}%)"
}
