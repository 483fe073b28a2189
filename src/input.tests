const tower = Point { x: 0.0, y: 0.0, z: 100.0 }

fn layout_problem(text: Str) -> Text {
  _ = read_layout(text, tower) catch e { return e.message }
  "none"
}

fn suns_problem(text: Str) -> Text {
  _ = read_suns(text) catch e { return e.message }
  "none"
}

test "columns are found by name, and others are ignored" {
  layout =
    read_layout("\u{feff}Z, y ,X,ring,ID\r\n1.5, 20 ,-3e1,a, north 1\r\n\r\n0,0,7,b,\"a,b\"", tower)
  expect layout.ids == ["north 1", "a,b"]
  expect layout.mirrors.map(mirror => mirror.from_tower)
    == [vec3(-30.0, 20.0, -98.5), vec3(7.0, 0.0, -100.0)]
  expect read_suns("time,elevation,azimuth\n09:00,0,-90\n12:00,90,360\n")
    == [Sun { azimuth: -90.0, elevation: 0.0 }, Sun { azimuth: 360.0, elevation: 90.0 }]
}

test layout_problem {
  "id,x,y,z\n"                     => "none"
  ""                               => "the header has no id column"
  "id,x,y\n"                       => "the header has no z column"
  "id,x,y,z,X\n"                   => "two columns have the same name, on line 1"
  "id,x,y,z\na,1,2\n"              => "a row has a different number of cells than the header, on line 2"
  "id,x,y,z\na,1,2,\n"             => "z: is empty, but must be a number, on line 2"
  "id,x,y,z\na,1,2,3\nb,nan,2,3\n" => "x: must be from -100000000 to 100000000 meters, on line 3"
  "id,x,y,z\na,1,2e8,3\n"          => "y: must be from -100000000 to 100000000 meters, on line 2"
  "id,x,y,z\n ,1,2,3\n"            => "the id is blank, on line 2"
  "id,x,y,z\na,1,2,3\na,4,5,6\n"   => "the id a is already taken, on line 3"
  "id,x,y,z\na,0,0,100\n"          => "the mirror is at the tower, so it can't aim at it, on line 2"
}

test suns_problem {
  "azimuth,elevation\n"           => "none"
  "180,30\n"                      => "the header has no azimuth column"
  "azimuth,elevation\n180,-0.1\n" => "elevation: must be from 0 to 90 degrees, on line 2"
  "azimuth,elevation\n30,180\n"   => "elevation: must be from 0 to 90 degrees, on line 2"
  "azimuth,elevation\n361,30\n"   => "azimuth: must be from -360 to 360 degrees, on line 2"
}

test "a point is three numbers in range" {
  expect Point.read("-1, 2.5,3") == Point { x: -1.0, y: 2.5, z: 3.0 }
  expect Point.read(each("", "1,2", "1,2,3,4", "1,2,x", "1,2,inf", "1e9,2,3")) is none
}
