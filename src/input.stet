// Reads the mirrors, the sun directions and the chosen ids, which are CSV files with a header row.
import csv
import vectors { vec3 }
import sorted/numbers
import ./field { Choice }
import ./pieces { Pieces }
import ./tracking { Azimuth, Coordinate, Elevation, Mirror, Sun, Vector, Weight }

pub data Point { x: Coordinate, y: Coordinate, z: Coordinate }

pub fn Point.vector(self) -> Vector { vec3(@x, @y, @z) }

data MirrorRow { id: Text, x: Coordinate, y: Coordinate, z: Coordinate }

MirrorRow is csv.Csv

// The lists are in the file's order.
pub data Layout { ids: Pieces, centers: List<Point>, mirrors: List<Mirror> }

pub fn Layout.id_of(self, index: Size) -> Str {
  @ids.at(index).bytes().utf8() else panic("an id is text")
}

pub data BadInput { message: Text }

const trimmed = csv.RecordOptions { trim_cells: true }

const mirror_columns: [Str] = ["id", "x", "y", "z"]

pub fn read_layout(text: Str, tower: Point) -> Layout {
  read_simple_layout(text, tower) else read_any_layout(text, tower)
}

fn read_any_layout(text: Str, tower: Point) -> Layout {
  var taken = Set<Text>(), ids = Pieces.new(), centers = List<Point>(), mirrors = List<Mirror>()
  each_row(text, mirror_columns, reader => {
    row = reader.decode<MirrorRow>(trimmed)
    if row.id.is_blank() { fail at_line(reader.line, "the id is blank") }
    if taken.has(row.id) {
      fail at_line(reader.line, "the id {row.id} is already taken")
    }

    center = Point { x: row.x, y: row.y, z: row.z }
    mirror = Mirror.at(center.vector(), tower.vector())
      else fail at_line(reader.line, "the mirror is at the tower, so it can't aim at it")
    taken.add(row.id)
    ids.add(row.id)
    centers.push(center)
    mirrors.push(mirror)
  })

  Layout { ids, centers, mirrors }
}

// Reads a file that has no quotes, without copying its cells. It returns none if anything is wrong
// or in doubt, and leaves `read_any_layout` to say what.
simd fn read_simple_layout(text: Str, tower: Point) -> Layout? {
  if text.has('"') { return none }
  (header, some(body)) = text.cut('\n') else return none
  reader = open(text[..header.size + 1], mirror_columns) catch _ { return none }

  // Each column's position in `mirror_columns`, or a later one if it isn't needed.
  roles = reader.names.map(name => mirror_columns.find(name) else mirror_columns.size)

  var ids = Pieces.new(), centers = List<Point>(), mirrors = List<Mirror>(), hashes = List<u64>()
  rows = body.bytes.count(byte => byte == '\n') + 1
  ids.reserve(rows, body.size)
  centers.reserve(rows)
  mirrors.reserve(rows)
  hashes.reserve(rows)

  var at = 0
  while at < body.size {
    end = at + body[at..].find_or_end('\n')
    line = if end < body.size { body[at..end].trim_suffix("\r") } else { body[at..] }
    at = end + 1
    if line.is_empty() { continue }
    if line.has('\r') { return none }

    var center = [0.0; 3], column = 0
    for whole in line.split(',') {
      role = try roles.get(column)
      cell = whole.trim_chars(blanks)
      column += 1
      if role == 0 {
        if cell.is_blank() { return none }
        ids.add(cell)
        hashes.push(hash(cell))
      } else if role <= 3 {
        center[role - 1] = try Coordinate.of(try cell.to_float())
      }
    }

    if column != roles.size { return none }
    centers.push(Point { x: center[0], y: center[1], z: center[2] })
    mirrors.push(try Mirror.at(vec3(center[0], center[1], center[2]), tower.vector()))
  }

  numbers.sort_u64s(edit hashes)
  for later in 1..hashes.size {
    if hashes[later] == hashes[later - 1] { return none }
  }

  Layout { ids, centers, mirrors }
}

const blanks = ascii_set(" \t")

// This is FNV-1a.
fn hash(bytes: [u8]) -> u64 {
  var state: u64 = 0xcbf2_9ce4_8422_2325
  for byte in bytes { state = (state ^ u64(byte)) *% 0x100_0000_01b3 }
  state
}

data SunRow { azimuth: Azimuth, elevation: Elevation }

SunRow is csv.Csv

// A row of weight 0 may be below the horizon.
data WeightlessRow { azimuth: Azimuth, elevation: AnyElevation }
type AnyElevation = F64 where -90.0 <= it <= 90.0, "must be from -90 to 90 degrees"

WeightlessRow is csv.Csv

const sun_columns: [Str] = ["azimuth", "elevation"]

// A row of weight 0 is checked, and then left out.
pub fn read_suns(text: Str, weights: WeightColumn?) -> List<Sun> {
  var suns = List<Sun>(), columns = copy sun_columns
  if weights is some(column) { columns.push(column.name) }
  each_row(text, columns, reader => {
    weight = if weights is some(column) { read_weight(reader, column) } else { 1 }
    if weight == 0 {
      _ = reader.decode<WeightlessRow>(trimmed)
    } else {
      SunRow { azimuth, elevation } = reader.decode<SunRow>(trimmed)
      suns.push(Sun { azimuth, elevation, weight })
    }
  })

  suns
}

// A float would round a tiny fraction away, and this never does.
type WholeNumber = Decimal(0)

fn read_weight(reader: csv.Reader, column: WeightColumn) -> Int {
  cell = reader.get(column.name) else panic("the header was checked")
  if WholeNumber.read(cell.trim_chars(blanks)) is some(number) {
    if number.units == 0 or Weight.of(number.units) is not none { return number.units }
  }

  fail at_line(reader.line, "{column.name}: must be a whole number from 0 to 100000")
}

data ChoiceRow { id: Text }

ChoiceRow is csv.Csv

// Chooses those of the layout's mirrors that the file names.
pub fn read_choice(text: Str, layout: Layout) -> Choice {
  var indexes = Map<Text, Size>(), choice = List.filled(layout.mirrors.size, false)
  for index in 0..layout.mirrors.size { indexes[layout.id_of(index)] = index }
  each_row(text, ["id"], reader => {
    ChoiceRow { id } = reader.decode<ChoiceRow>(trimmed)
    if id.is_blank() { fail at_line(reader.line, "the id is blank") }
    index = indexes.get(id) else fail at_line(reader.line, "no mirror has the id {id}")
    choice[index] = true
  })

  choice
}

// The header is checked first, so that the wrong file is refused even if it has no other rows.
fn open(text: Str, columns: [Str]) -> csv.Reader {
  var reader = csv.named_reader(text, ',')
  reader.rename_columns(name => column_name(name))
  for column in columns {
    if not reader.names.has(column) {
      fail BadInput { message: "the header has no {column} column" }
    }
  }

  reader
}

fn column_name(written: Str) -> Text { written.trim().lower_ascii() }

fn each_row(text: Str, columns: [Str], visit: fn(csv.Reader) fails BadInput | csv.RecordError) {
  {
    var reader = open(text, columns)
    while reader.next() { visit(reader) }
  } catch e {
    fail match e {
      BadInput(problem) => problem
      csv.ParseError(problem) => BadInput { message: "{problem}" }
      csv.RecordError(problem) => BadInput { message: "{problem}" }
    }
  }
}

fn at_line(line: Int, problem: Str) -> BadInput {
  BadInput { message: "{problem}, on line {line}" }
}

// Reads X,Y,Z, as it's written on the command line.
pub Point is FromText {
  misfit = "must be X,Y,Z, each from -100000000 to 100000000 meters"

  fn read(text: Str) -> Point? {
    [x, y, z] = text.split(',').list() else return none
    Point { x: try read_coordinate(x), y: try read_coordinate(y), z: try read_coordinate(z) }
  }
}

pub Point is Shown {
  fn text(self) -> Text { "{@x},{@y},{@z}" }
}

fn read_coordinate(text: Str) -> Coordinate? { Coordinate.of(try text.trim().to_float()) }

// The column of the suns' file that has their weights.
pub type WeightColumn { name: Text }

pub WeightColumn is FromText {
  misfit = "must name a column of SUNS other than azimuth and elevation"

  fn read(text: Str) -> WeightColumn? {
    name = column_name(text)
    if name.is_blank() or sun_columns.has(name) { return none }
    WeightColumn { name }
  }
}

pub WeightColumn is Shown {
  fn text(self) -> Text { @name }
}
