// Reads the mirrors and the sun directions, which are CSV files with a header row.
import csv
import vectors { vec3 }
import ./tracking { Coordinate, Mirror, Sun, Vector }

pub data Point { x: Coordinate, y: Coordinate, z: Coordinate }

pub fn Point.vector(self) -> Vector { vec3(@x, @y, @z) }

data MirrorRow { id: Text, x: Coordinate, y: Coordinate, z: Coordinate }

MirrorRow is csv.Csv

// The two lists are in the file's order.
pub data Layout { ids: List<Text>, mirrors: List<Mirror> }

pub data BadInput { message: Text }

const trimmed = csv.RecordOptions { trim_cells: true }

pub fn read_layout(text: Str, tower: Point) -> Layout {
  var ids = Set<Text>(), mirrors = List<Mirror>()
  each_row(text, ["id", "x", "y", "z"], reader => {
    row = reader.decode<MirrorRow>(trimmed)
    if row.id.is_empty() { fail at_line(reader.line, "the id is blank") }
    if ids.has(row.id) {
      fail at_line(reader.line, "the id {row.id} is already taken")
    }

    mirror = Mirror.at(vec3(row.x, row.y, row.z), tower.vector())
      else fail at_line(reader.line, "the mirror is at the tower, so it can't aim at it")
    ids.add(row.id)
    mirrors.push(mirror)
  })

  Layout { ids: ids.keys(), mirrors }
}

pub fn read_suns(text: Str) -> List<Sun> {
  var suns = List<Sun>()
  each_row(text, ["azimuth", "elevation"], reader => suns.push(reader.decode<Sun>(trimmed)))
  suns
}

// The header is checked first, so that the wrong file is refused even if it has no other rows.
fn each_row(text: Str, columns: [Str], visit: fn(csv.Reader) fails BadInput | csv.RecordError) {
  {
    var reader = csv.named_reader(text, ',')
    reader.rename_columns(name => name.trim().lower_ascii())
    for column in columns {
      if not reader.names.has(column) {
        fail BadInput { message: "the header has no {column} column" }
      }
    }

    while reader.next() { visit(reader) }
  } catch e {
    fail match e {
      BadInput(problem) => problem
      csv.ParseError(problem) => BadInput { message: "{problem}" }
      csv.RecordError(problem) => BadInput { message: "{problem}" }
    }
  }
}

fn at_line(line: Int, problem: Str) -> BadInput {
  BadInput { message: "{problem}, on line {line}" }
}

// Reads X,Y,Z, as it's written on the command line.
pub Point is FromText {
  misfit = "must be X,Y,Z, each from -100000000 to 100000000 meters"

  fn read(text: Str) -> Point? {
    [x, y, z] = text.split(',').list() else return none
    Point { x: try read_coordinate(x), y: try read_coordinate(y), z: try read_coordinate(z) }
  }
}

pub Point is Shown {
  fn text(self) -> Text { "{@x},{@y},{@z}" }
}

fn read_coordinate(text: Str) -> Coordinate? { Coordinate.of(try text.trim().to_float()) }
