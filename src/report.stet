// Writes each mirror's shaded and blocked points, and the neighbors most to blame, as CSV.
//
// A row's ending is all that follows the mirror's id. The cores write those as they survey their
// tiles, and the rows are then put together in the order of the input.
import csv
import ./blame { Blame, Points, Share }
import ./field { Seating }
import ./pieces { Buffer, Piece, Pieces }
import ./tracking { Sun }

pub type Top = Int where 0 <= it <= 1000

pub type Table {
  // Each id as a cell, in quotes if it needs them.
  ids: Pieces,

  // How many neighbors each row has room for.
  pub readonly top: Top,

  // Its one piece is the end of a row that has no neighbors.
  blanks: Pieces,
}

pub fn Table.new(take ids: Pieces, top: Top) -> Table {
  var blanks = Pieces.new()
  blanks.add(",,".repeat(top) + "\n")
  Table { ids: as_cells(ids), top, blanks }
}

fn as_cells(take ids: Pieces) -> Pieces {
  if is_plain(ids.text.contents()) { return ids }

  var cells = Pieces.new()
  for index in 0..ids.count() {
    id = ids.at(index).bytes()
    if is_plain(id) {
      cells.add(id)
    } else {
      cells.add(row_of(["", id.utf8() else panic("an id is text")])[1..])
    }
  }

  cells
}

// Text that's plain is sure not to need quotes.
fn is_plain(text: [u8]) -> Bool { text.all(byte => byte is ' ' | '#'..='+' | '-'..='~') }

fn row_of(cells: [Text]) -> Text {
  var out = csv.Writer.for_programs(',', line_ending: :lf)
  for cell in cells { out.write_cell(cell) }
  out.take_text().trim_suffix("\n")
}

pub fn Table.header(self, has_sun: Bool, has_blocking: Bool = false) -> Text {
  var header = if has_sun { "azimuth,elevation,id,samples,shaded" } else { "id,samples,shaded" }
  for rank in 1..=@top { header.add(",neighbor_{rank},points_{rank}") }
  if has_blocking {
    header.add(",blocked")
    for rank in 1..=@top { header.add(",blocker_{rank},blocked_{rank}") }
  }

  header + "\n"
}

// The mirrors of a tile that have one kind of loss, each with its neighbors that are most to blame.
pub type Rankings {
  ranked: List<Ranking> = [],
  shares: List<Share> = [],
  text: Pieces = Pieces.new(),
}

data Ranking { seat: Size, total: Points, listed: Size }

pub fn Rankings.new() -> Rankings { Rankings {} }

pub inline fn Rankings.add(edit self, seat: Int, blame: Blame, top: Top) {
  // The row gets the whole count, and the neighbors that are most to blame.
  claim @ranked
    == old @ranked + [Ranking { seat, total: blame.total(), listed: blame.worst(top).size }]
  claim @shares == old @shares + blame.worst(top)

  listed = min(blame.shares.size, top)
  @ranked.push(Ranking { seat, total: blame.total(), listed })
  if blame.shares.size == 1 and top > 0 {
    @shares.push(blame.shares[0])
  } else {
    for share in blame.worst(top) { @shares.push(share) }
  }
}

pub data Losses { shaded: Points = 0, blocked: Points = 0 }

pub fn Losses.add(edit self, more: Losses) {
  @shaded += more.shaded
  @blocked += more.blocked
}

// The endings of one tile's rows.
pub type Endings { cells: Cells, pub readonly losses: Losses }

// The last cells of each of a tile's rows, with its newline. Rows may share a piece.
type Cells { pieces: Pieces, piece_of_seat: List<u16> }

inline fn Cells.of_row(self, seat: Int) -> Piece { @pieces.at(@piece_of_seat[seat]) }

// Writes the endings of a tile of this many seats, and empties the rankings. `samples` is how
// many points were tested on each.
pub fn Table.take_endings(self, edit rankings: Rankings, seats: Size, samples: Points) -> Endings {
  (cells, shaded) = @take_cells(edit rankings, seats, ",{samples},")
  Endings { cells, losses: Losses { shaded } }
}

// Adds the columns for these rankings of blockers to each ending, and empties the rankings.
pub fn Table.add_blocking(self, edit endings: Endings, edit rankings: Rankings) {
  seats = endings.cells.piece_of_seat.size
  (cells, blocked) = @take_cells(edit rankings, seats, ",")
  edit joined = rankings.text
  joined.clear()
  for seat in 0..seats {
    joined.text.add_piece(endings.cells.of_row(seat).without_last_byte())
    joined.text.add_piece(cells.of_row(seat))
    joined.end_piece()
  }

  endings.cells = Cells {
    pieces: joined.trimmed(),
    piece_of_seat: List.filled_by(seats, at => u16(at)),
  }

  endings.losses.blocked = blocked
}

// Writes each mirror's count and neighbors after `lead`, and also returns the sum of the counts.
// Mirrors that have no ranking all share the first piece.
simd fn Table.take_cells(self, edit rankings: Rankings, seats: Size, lead: Str) -> (Cells, Points) {
  // The neighbors' ids can be anywhere in memory, so they're all asked for at once.
  for share in rankings.shares { @ids.prefetch(share.neighbor) }

  var start = Pieces.new()
  start.add(lead)

  var piece_of_seat = List.filled(seats, u16(0)), total: Points = 0, first = 0
  rankings.text.clear()
  @add_ending(edit rankings.text, start.at(0), 0, [])
  for ranking in rankings.ranked {
    piece_of_seat[ranking.seat] = u16(rankings.text.count())
    @add_ending(
      edit rankings.text,
      start.at(0),
      ranking.total,
      rankings.shares[first..][..ranking.listed],
    )
    total += ranking.total
    first += ranking.listed
  }

  rankings.ranked.clear()
  rankings.shares.clear()
  (Cells { pieces: rankings.text.trimmed(), piece_of_seat }, total)
}

inline fn Table.add_ending(self, edit endings: Pieces, lead: Piece, total: Points, worst: [Share]) {
  edit out = endings.text
  out.add_piece(lead)
  out.add_number(total)
  for share in worst {
    out.push(',')
    out.add_piece(@ids.at(share.neighbor))
    out.push(',')
    out.add_number(share.points)
  }

  out.add_piece(@blanks.at(0).last(2 * (@top - worst.size) + 1))
  endings.end_piece()
}

// Rows are printed about this many bytes at a time, which stay in the cache.
const print_size = 128 * 1024

// Prints a row for each seating, which says which tile has its ending, and where.
pub simd fn Table.print_rows<E>(
  self,
  sun: Sun?,
  seatings: [Seating],
  tiles: [Endings],
  print: fn([u8]) fails E,
) {
  var start = Pieces.new(), out = Buffer.with_capacity(print_size + 16_384)
  start.add(if sun is some(one) { "{one.azimuth},{one.elevation}," } else { "" })

  // Other cores wrote the endings, and it's far quicker to fetch them in order than as they come.
  for endings in tiles {
    endings.cells.pieces.prefetch_all()
    pieces.prefetch_all(endings.cells.piece_of_seat, 2)
  }

  prefix = start.at(0)
  for Seating { index, tile, seat } in seatings {
    ending = tiles[tile].cells.of_row(seat)
    if sun is none and @ids.at(index).bytes() == `\.` {
      // At the start of a line, this id would end a Postgres COPY.
      out.add(`"\."`)
      out.add(ending.bytes())
    } else {
      out.add_three(prefix, @ids.at(index), ending)
    }

    if out.size >= print_size {
      print(out.contents())
      out.clear()
    }
  }

  print(out.contents())
}

// What a report covers. `choice_size` is none if it's the whole field.
pub data Scope {
  mirrors: Size,
  choice_size: Size? = none,
  suns: [Sun],
  samples_each: Int,
  has_blocking: Bool = false,
}

// One line for the whole field, by which to compare layouts, or for the mirrors that were chosen.
pub fn summary(scope: Scope, losses: Losses) -> Text {
  Scope { mirrors, choice_size, suns, samples_each, has_blocking } = scope
  lead = if choice_size is some(size) { "{size.with_commas()} of " } else { "" }
  counts = "{lead}{mirrors.with_noun("mirror", "mirrors")}, {suns.size.with_noun("sun", "suns")}"
  samples = suns.sum(sun => i128(sun.weight)) * (choice_size else mirrors) * samples_each
  if samples == 0 { return "{counts}: no points to test" }

  Losses { shaded, blocked } = losses
  shade = "{counts}: {shaded} of {samples} points shaded ({percent(shaded, samples)})"
  if not has_blocking { return shade }
  lost = shaded + blocked
  "{shade}, {blocked} blocked ({percent(blocked, samples)}), {lost} lost ({percent(lost, samples)})"
}

fn percent(part: Points, whole: Points) -> Text {
  "{(100.0 * F64(part) / F64(whole)).to_fixed(3)}%"
}
