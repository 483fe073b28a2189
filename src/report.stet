// Writes each mirror's shaded points, and the neighbors most to blame, as CSV.
//
// A row's ending is all that follows the mirror's id. The cores write those as they survey their
// tiles, and the rows are then put together in the order of the input.
import csv
import ./blame { Blame }
import ./pieces { Buffer, Pieces }
import ./tracking { Sun }

pub type Top = Int where 0 <= it <= 1000

pub type Table {
  // Each id as a cell, in quotes if it needs them.
  ids: Pieces,

  // How many neighbors each row has room for.
  top: Top,

  // The first of these is the cell for how many points were tested on each mirror, with its commas.
  // The second is the cells of a neighbor that's missing.
  fixed: Pieces,
}

pub fn Table.new(ids: [Text], top: Top, samples: Int) -> Table {
  var cells = Pieces.new(), fixed = Pieces.new()
  for id in ids {
    is_plain = id.bytes.all(byte => byte is ' ' | '#'..='+' | '-'..='~')
    if is_plain { cells.add(id) } else { cells.add(row_of(["", id])[1..]) }
  }

  fixed.add(",{samples},")
  fixed.add(",,")
  Table { ids: cells, top, fixed }
}

fn row_of(cells: [Text]) -> Text {
  var out = csv.Writer.for_programs(',', line_ending: :lf)
  for cell in cells { out.write_cell(cell) }
  out.take_text().trim_suffix("\n")
}

pub fn Table.header(self, has_sun: Bool) -> Text {
  var header = if has_sun { "azimuth,elevation,id,samples,shaded" } else { "id,samples,shaded" }
  for rank in 1..=@top { header.add(",neighbor_{rank},points_{rank}") }
  header + "\n"
}

// The endings of one tile's rows. Those of mirrors with no shade all share the first piece.
pub type Endings { pieces: Pieces, chosen: List<u16>, pub readonly shaded: Int = 0 }

pub fn Table.new_endings(self, mirrors: Size) -> Endings {
  var endings = Endings { pieces: Pieces.new(), chosen: List.filled(mirrors, 0) }
  @add_ending(edit endings, 0, Blame.new())
  endings
}

pub fn Table.add_ending(self, edit endings: Endings, mirror: Int, blame: Blame) {
  shaded = blame.shaded_points()
  worst = blame.worst(@top)
  edit out = endings.pieces.text
  out.add_piece(@fixed, 0)
  out.add_number(shaded)
  for share in worst {
    out.push(',')
    out.add_piece(@ids, share.neighbor)
    out.push(',')
    out.add_number(share.points)
  }

  for _ in worst.size..@top { out.add_piece(@fixed, 1) }
  out.push('\n')
  endings.chosen[mirror] = u16(endings.pieces.count())
  endings.pieces.end_piece()
  endings.shaded += shaded
}

// Rows are printed about this many bytes at a time, which stay in the cache.
const print_size = 128 * 1024

// Prints a row for each mirror. Its place says which tile has its ending, and where.
pub simd fn Table.print_rows<E>(
  self,
  sun: Sun?,
  places: [u32],
  tile_size: Size,
  tiles: [Endings],
  print: fn([u8]) fails E,
) {
  require places.size == @ids.count(), tile_size.is_power_of_two()

  var start = Pieces.new(), out = Buffer.new()
  start.add(if sun is some(one) { "{one.azimuth},{one.elevation}," } else { "" })
  tile_bits = tile_size.trailing_zeros()
  for mirror, place in places {
    out.add_piece(start, 0)

    // At the start of a line, this would end a Postgres COPY.
    if sun is none and @ids.at(mirror) == `\.` {
      out.add(`"\."`)
    } else {
      out.add_piece(@ids, mirror)
    }

    endings = tiles[place >> tile_bits]
    out.add_piece(endings.pieces, endings.chosen[place & (tile_size - 1)])
    if out.size >= print_size {
      print(out.contents())
      out.clear()
    }
  }

  print(out.contents())
}

// One line for the whole field, by which to compare layouts.
pub fn summary(mirrors: Size, suns: Size, samples_each: Int, shaded: Int) -> Text {
  counts = "{mirrors.with_noun("mirror", "mirrors")}, {suns.with_noun("sun", "suns")}"
  samples = mirrors * suns * samples_each
  if samples == 0 { return "{counts}: no points to test" }
  percent = 100.0 * F64(shaded) / F64(samples)
  "{counts}: {shaded} of {samples} points shaded ({percent.to_fixed(3)}%)"
}
