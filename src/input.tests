import sim

const tower = Point { x: 0.0, y: 0.0, z: 100.0 }

fn Layout.names(self) -> List<Text> {
  List.filled_by(@ids.count(), mirror => @ids.at(mirror).bytes().utf8_lossy())
}

fn layout_problem(text: Str) -> Text {
  _ = read_layout(text, tower) catch e { return e.message }
  "none"
}

fn suns_problem(text: Str) -> Text {
  _ = read_suns(text, none) catch e { return e.message }
  "none"
}

test "columns are found by name, and others are ignored" {
  layout =
    read_layout("\u{feff}Z, y ,X,ring,ID\r\n1.5, 20 ,-3e1,a, north 1\r\n\r\n0,0,7,b,\"a,b\"", tower)
  expect layout.names() == ["north 1", "a,b"]
  expect layout.mirrors.map(mirror => mirror.from_tower)
    == [vec3(-30.0, 20.0, -98.5), vec3(7.0, 0.0, -100.0)]
  expect read_suns("time,elevation,azimuth\n09:00,0,-90\n12:00,90,360\n", none)
    == [Sun { azimuth: -90.0, elevation: 0.0 }, Sun { azimuth: 360.0, elevation: 90.0 }]
}

test layout_problem {
  "id,x,y,z\n"                     => "none"
  ""                               => "the header has no id column"
  "id,x,y\n"                       => "the header has no z column"
  "id,x,y,z,X\n"                   => "two columns have the same name, on line 1"
  "id,x,y,z\na,1,2\n"              => "a row has a different number of cells than the header, on line 2"
  "id,x,y,z\na,1,2,\n"             => "z: is empty, but must be a number, on line 2"
  "id,x,y,z\na,1,2,3\nb,nan,2,3\n" => "x: must be from -100000000 to 100000000 meters, on line 3"
  "id,x,y,z\na,1,2e8,3\n"          => "y: must be from -100000000 to 100000000 meters, on line 2"
  "id,x,y,z\n ,1,2,3\n"            => "the id is blank, on line 2"
  "id,x,y,z\na,1,2,3\na,4,5,6\n"   => "the id a is already taken, on line 3"
  "id,x,y,z\na,0,0,100\n"          => "the mirror is at the tower, so it can't aim at it, on line 2"
}

// A file that has quotes goes to the other reader.
test "an id that's only white space is refused, whatever kind it is" {
  id = each("\u{a0}", " \u{202f} ", "\u{c}", "\u{200b}", "\"\u{a0}\"", "\"\n\"")
  expect layout_problem("id,x,y,z\n{id},1,2,3\n") == "the id is blank, on line 2"
}

test suns_problem {
  "azimuth,elevation\n"           => "none"
  "azimuth,elevation,note,Note\n" => "two columns have the same name, on line 1"
  "180,30\n"                      => "the header has no azimuth column"
  "azimuth,elevation\n180,-0.1\n" => "elevation: must be from 0 to 90 degrees, on line 2"
  "azimuth,elevation\n30,180\n"   => "elevation: must be from 0 to 90 degrees, on line 2"
  "azimuth,elevation\n361,30\n"   => "azimuth: must be from -360 to 360 degrees, on line 2"
}

fn weights_in(rows: Str) -> Text {
  suns = read_suns("azimuth,elevation, DNI\n{rows}", WeightColumn.read("Dni ")) catch e {
    return e.message
  }

  "{suns.map(sun => sun.weight)}"
}

test weights_in {
  "0,5,1\n0,5,0\n0,5,100000" => "[1, 100000]"
  "0,-90,0\n0,90,-0.0"       => "[]"
  "0,-90.1,0"                => "elevation: must be from -90 to 90 degrees, on line 2"
  "0,90.1,0"                 => "elevation: must be from -90 to 90 degrees, on line 2"
  "0,,0"                     => "elevation: is empty, but must be a number, on line 2"
  "361,-5,0"                 => "azimuth: must be from -360 to 360 degrees, on line 2"
  "0,-5,0\n\n0,-0.1,1"       => "elevation: must be from 0 to 90 degrees, on line 4"
}

test "a weight is a whole number, however it's written" {
  cell = each("850", "850.0", " 850\t", "\"850\"", "+850", "0850.", "8.500000000000000000000e+02")
  expect weights_in("0,5,{cell}") == "[850]"
}

test "any other weight is refused, with its line" {
  fractions: List<Text> = ["850.5", "850.00000000000000000001", "1e-400"]
  cell = each(fractions + ["", " ", "-1", "100001", "1e30", "x", "nan", "inf", "\"1,000\""])
  expect weights_in("0,5,1\n0,5,{cell}")
    == "dni: must be a whole number from 0 to 100000, on line 3"
}

test "the weights can't be in a column that's blank or has the sun's direction" {
  expect WeightColumn.read(each("", " ", "\u{a0}", "azimuth", " Elevation")) is none
}

fn chosen_by(text: Str) -> Text {
  layout = read_layout("id,x,y,z\na,1,0,0\nA,2,0,0\n\"b, c\",3,0,0\n07,4,0,0\n", tower)
  choice = read_choice(text, layout) catch e { return e.message }
  choice.map(one => if one { "x" } else { "-" }).join("")
}

test chosen_by {
  "id"                               => "----"
  "id\n07\na\n07\n"                  => "x--x"
  "\u{feff}n, ID \r\n1, A\t\r\n\r\n" => "-x--"
  "id\n\n\"b, c\"\n\n"               => "--x-"
  "id,neighbor_1\na,A\n"             => "x---"
  ""                                 => "the header has no id column"
  "name\na\n"                        => "the header has no id column"
  "id,Id\na,a\n"                     => "two columns have the same name, on line 1"
  "id\nb, c\n"                       => "a row has a different number of cells than the header, on line 2"
  "id\na\n\n7\n"                     => "no mirror has the id 7, on line 4"
  "id\n\"B, C\"\n"                   => "no mirror has the id B, C, on line 2"
  "id\na\u{a0}\n"                    => "no mirror has the id a\u{a0}, on line 2"
  "id\na\n \t\n"                     => "the id is blank, on line 3"
  "id\n\"\"\n"                       => "the id is blank, on line 2"
  "id,n\n,1\n"                       => "the id is blank, on line 2"
}

test "a cell that's an id in the layout chooses that mirror, whichever reader took it" {
  cell = each(odd_cells + ["\" 1 \"", "\"1\n\"", `\.`])
  layout = read_layout("id,x,y,z\nother,1,2,3\n{cell},4,5,6\n", tower) catch _ { return }
  expect read_choice("id,n\n{cell},0\n", layout) == [false, true]
}

test "a point is three numbers in range" {
  expect Point.read("-1, 2.5,3") == Point { x: -1.0, y: 2.5, z: 3.0 }
  expect Point.read(each("", "1,2", "1,2,3,4", "1,2,x", "1,2,inf", "1e9,2,3")) is none
}

// Checks that the quick reader agrees with the library's, and returns whether it answered.
fn compare_readers(text: Str) -> Bool {
  quick = read_simple_layout(text, tower) else return false
  plain = read_any_layout(text, tower)
  expect quick.names() == plain.names() and quick.mirrors == plain.mirrors
  expect quick.centers == plain.centers
  true
}

test "the quick reader takes an ordinary file" {
  ending = each("\n", "\r\n", "\n\n")
  expect compare_readers(
    "\u{feff}Z, y ,X,ring,ID{ending}1.5, 20 ,-3e1,a, north 1{ending}0,0,7,,é{each("", ending)}"
  )
}

const odd_cells: List<Text> = [
  "",
  " ",
  "a",
  " 1\t",
  "1 2",
  "+1",
  "-0",
  ".5",
  "5.",
  "1.500",
  "1e3",
  "1E-400",
  "1e9",
  "0x10",
  "1_000",
  "007",
  "inf",
  "nan",
  "-",
  "'1",
  "=1",
  "#",
  "\"1\"",
  "\"",
  "1,2",
  "1\r",
  "\r1",
  "1\n",
  "\u{0}",
  "\u{b}1",
  "1\u{c}",
  "\u{a0}1",
  "\u{feff}1",
  "100",
]

test "the quick reader agrees on an odd cell in any column" {
  var cells: List<Text> = ["m", "0", "0", "7", "note"]
  cells[each(0..5)] = each(odd_cells)
  _ = compare_readers("id,x,y,z,note\na,1,2,3,\n{cells.join(",")}{each("", "\n")}")
}

test "the quick reader agrees on generated files" (rows: u8, other: Text) {
  header =
    sim.one_of(["id,x,y,z", "z,id,y,x", " X,y,z,Id,", "id,x,y,z,x", "\nid,x,y,z", "id,x,y,z\r"])
  var text = "{header}"
  for _ in 0..rows % 5 {
    cells = header.split(',').map(_ => match Sim.below(20) {
      0 => sim.one_of(odd_cells)
      1 => other
      else => "{Sim.below(30)}"
    })

    text.add("{sim.one_of(["\n", "\n", "\r\n", "\n\n", "\n\r\n", "\n \n"])}{cells.join(",")}")
  }

  _ = compare_readers(text)
}
