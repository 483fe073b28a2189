// Files and options that are refused, and those that only look as if they might be.
import server/scenarios { CommandResult, run_command, write_file }
import /src/main {
  demo_plant, demo_shape, expect_refused, four_mirrors, only_few, six_mirrors, south_plant,
  south_suns, two_mirrors, with_input,
}

test "a bad file is refused, with no report" with scenarios {
  with_input(four_mirrors, south_suns, () => {
    write_file("night", "azimuth,elevation\n180,10\n0,-20\n")
    expect_refused("nothing suns {south_plant}", "nothing: no such file or folder")
    expect_refused("mirrors nothing {south_plant}", "nothing: no such file or folder")
    expect_refused("suns mirrors {south_plant}", "suns: the header has no id column")
    expect_refused(
      "mirrors night {south_plant} --each-sun",
      "night: elevation: must be from 0 to 90 degrees, on line 3",
    )
  })
}

test "a bad layout is reported before bad suns" with scenarios {
  repeated_id = "id,x,y,z\nA1,-8,100,6\nA2,8,100,6\nA1,0,114,6\n"
  with_input(repeated_id, "azimuth,elevation\n130,-10\n", () => {
    expect_refused("mirrors suns {demo_plant}", "mirrors: the id A1 is already taken, on line 4")
  })
}

test "bad or missing suns are reported before a bad or missing choice" with scenarios {
  layout = "id,x,y,z\nA1,-8,100,6\nA2,8,100,6\n"
  with_input(layout, "azimuth,elevation\n130,10\n361,10\n", () => {
    write_file("few", "id\nnobody\n")
    expect_refused(only_few, "suns: azimuth: must be from -360 to 360 degrees, on line 3")
    expect_refused("mirrors gone {demo_plant} --only lost", "gone: no such file or folder")
  })
}

test "a bad option is refused, with no report" with scenarios {
  with_input(four_mirrors, south_suns, () => {
    expect_refused("mirrors suns --width 4 --height 2", "--tower is needed (see --help)")
    expect_refused(
      "mirrors suns --width 4 --height 2 --tower 1,2",
      "--tower must be X,Y,Z, each from -100000000 to 100000000 meters (see --help)",
    )
    expect_refused(
      "mirrors suns --width 0 --height 2 --tower 1,2,3",
      "--width: must be from 0.001 to 1000 meters (see --help)",
    )
    expect_refused(
      "mirrors suns {south_plant} --samples 0",
      "--samples must be 1 to 1000 (see --help)",
    )
    expect_refused("mirrors suns {south_plant} --top -1", "--top must be 0 to 1000 (see --help)")
    expect_refused(
      "mirrors suns {south_plant} --weight Azimuth",
      "--weight must name a column of SUNS other than azimuth and elevation (see --help)",
    )
  })
}

test "a second --only or --weight is refused" with scenarios {
  (options, name) =
    each(("--only a --only b", "--only"), ("--weight dni --weight=hours", "--weight"))
  with_input(two_mirrors, "azimuth,elevation,dni,hours\n130,10,420,3\n", () => {
    write_file("a", "id\nA1\n")
    write_file("b", "id\nB2\n")
    expect_refused("mirrors suns {demo_plant} {options}", "{name} was given twice (see --help)")
  })
}

// The options come from the help, so a new one fails this until it's given a value here.
test "every option that takes a value is refused if it's repeated, and no flag is" with scenarios {
  values = Map.of_pairs([
    ("--tower", "0,0,120"),
    ("--width", "12"),
    ("--height", "10"),
    ("--samples", "8"),
    ("--top", "3"),
    ("--weight", "dni"),
    ("--only", "few"),
  ])
  command = "mirrors suns " + values.map((name, value) => "{name} {value}").join(" ")
  with_input(six_mirrors, "azimuth,elevation,dni\n130,10,420\n", () => {
    write_file("few", "id\nB1\n")
    options = run_command("--help").stdout.lines().filter(line => line.starts_with("  --"))
    expect options.size > values.size
    for line in options {
      (name, placeholder) = line.trim().cut_text("  ").0.cut(' ')
      if placeholder is none {
        once = run_command("{command} {name}")
        expect once.exit_code == 0 and once != run_command(command)
        expect run_command("{name} {command} {name}") == once
        continue
      }

      value = values.get(name) else panic("the option needs a value above")
      for repeated in ["{name} {value} {command}", "{command} {name}={value}"] {
        expect_refused(repeated, "{name} was given twice (see --help)")
      }
    }
  })
}

test "untidy files and repeated flags still give each sun's rows" with scenarios {
  layout = "\u{feff}Z, y ,X,ring,ID\r\n0,5.2e2,2,b, north 1\r\n\r\n1.5,500,0,a,south 1"
  options = "--tower 0,0,100 {demo_shape} --samples 13 --top 1"
  with_input(layout, "time,Elevation,Azimuth\r\n11:20,6,170\r\n15:30,45,-90", () => {
    expect run_command("mirrors suns {options} --each-sun --blocking --each-sun --blocking")
      == CommandResult {
        stdout: """
          azimuth,elevation,id,samples,shaded,neighbor_1,points_1,blocked,blocker_1,blocked_1
          170,6,north 1,169,84,south 1,84,40,south 1,40
          170,6,south 1,169,0,,,0,,
          -90,45,north 1,169,0,,,108,south 1,108
          -90,45,south 1,169,0,,,0,,

          """,
        stderr: "2 mirrors, 2 suns: 84 of 676 points shaded (12.426%), 148 blocked (21.893%), 232 lost (34.320%)\n",
      }
  })
}
