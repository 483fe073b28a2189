// These tests run the real main on a simulated machine. They cover the plain report, and those in
// runs/ cover a subject each, with the helpers here.
import server/scenarios { CommandResult, run_command, write_file }
import ./point_sets

// Gives the machine the files `mirrors` and `suns`. A scene that needs others writes them.
pub fn with_input(layout: Str, suns: Str, scene: fn()) {
  files = [("mirrors", layout.bytes), ("suns", suns.bytes)]
  scenarios.run(main, autostart: false, files: files, scene)
}

pub fn expect_refused(arguments: Str, message: Str) {
  result = run_command(arguments)
  expect result.exit_code == 2 and result.stdout == ""
  expect result.stderr.lines()[0] == "shadows: {message}"
}

pub const too_far = "shadows: warning: the tower is more than 10 km from every mirror"
pub const too_low = "shadows: warning: the tower is below every mirror"

pub const demo_shape = "--width 12 --height 10"
pub const demo_plant = "--tower 0,0,120 {demo_shape}"
pub const only_few = "mirrors suns {demo_plant} --only few"

pub const two_mirrors = "id,x,y,z\nA1,-8,100,6\nB2,0,114,6\n"

pub const six_mirrors =
  "id,x,y,z\nA1,-8,100,6\nA2,8,100,6\nB1,-16,114,6\nB2,0,114,6\nB3,16,114,6\nC1,0,128,6\n"

pub const no_suns = "azimuth,elevation\n"
pub const three_suns = "azimuth,elevation\n130,10\n180,35\n235,8\n"

// The tower is far to the south, so with the sun on the southern horizon the mirrors stand upright
// and face it.
pub const south_plant = "--tower 0,-1000000,0 --width 4 --height 2"
pub const south_suns = "azimuth,elevation\n180,0\n180,60\n180,0\n"

// Under that low sun, front covers the east half of middle, and the east quarter of back. Middle
// covers the east three quarters of back, and is nearer to it.
pub const four_mirrors = "id,x,y,z\nfront,3,0,0\nmiddle,1,10,0\nback,0,20,0\naside,50,0,0\n"

// A row of mirrors that runs north, in no order. Returns how many steps along it each one is, and
// their layout. In the south plant, each is wholly shaded by the one before it under the low sun,
// and wholly blocked by it under the high one.
pub fn shuffled_row(count: Size) -> (List<Int>, Text) {
  steps = List.filled_by(count, at => at * 37 % count)
  (steps, "id,x,y,z\n" + steps.map(step => "m{step},0,{10 * step},0\n").join(""))
}

test "the report adds up all the suns" with scenarios {
  with_input(four_mirrors, south_suns, () => {
    expect run_command("mirrors suns {south_plant}") == CommandResult {
      stdout: """
        id,samples,shaded,neighbor_1,points_1,neighbor_2,points_2,neighbor_3,points_3
        front,192,0,,,,,,
        middle,192,64,front,64,,,,
        back,192,96,middle,96,,,,
        aside,192,0,,,,,,

        """,
      stderr: "{too_far}\n4 mirrors, 3 suns: 160 of 768 points shaded (20.833%)\n",
    }
  })
}

test "each sun can be reported by itself" with scenarios {
  with_input(four_mirrors, south_suns, () => {
    low = "180,0,front,16,0,,\n180,0,middle,16,8,front,8\n180,0,back,16,12,middle,12\n180,0,aside,16,0,,\n"
    high = "180,60,front,16,0,,\n180,60,middle,16,0,,\n180,60,back,16,0,,\n180,60,aside,16,0,,\n"
    expect run_command("mirrors suns {south_plant} --each-sun --samples 4 --top 1")
      == CommandResult {
        stdout: "azimuth,elevation,id,samples,shaded,neighbor_1,points_1\n{low}{high}{low}",
        stderr: "{too_far}\n4 mirrors, 3 suns: 40 of 192 points shaded (20.833%)\n",
      }
  })
}

test "several cores work on a field of several tiles, and the rows stay in order" with scenarios {
  (steps, layout) = shuffled_row(200)
  var low = "", high = "", totals = ""
  for step in steps {
    low.add(if step == 0 { "180,0,m0,4,0,,\n" } else { "180,0,m{step},4,4,m{step - 1},4\n" })
    high.add("180,60,m{step},4,0,,\n")
    totals.add(if step == 0 { "m0,12,0,,\n" } else { "m{step},12,8,m{step - 1},8\n" })
  }

  with_input(layout, south_suns, () => {
    header = "id,samples,shaded,neighbor_1,points_1\n"
    expect run_command("mirrors suns {south_plant} --samples 2 --top 1").stdout == header + totals
    expect run_command("mirrors suns {south_plant} --samples 2 --top 1 --each-sun").stdout
      == "azimuth,elevation,{header}{low}{high}{low}"
  })
}

test "either list can be empty" with scenarios {
  with_input(four_mirrors, south_suns, () => {
    write_file("no-mirrors", "id,x,y,z\n")
    write_file("no-suns", no_suns)
    expect run_command("no-mirrors suns {south_plant} --top 0") == CommandResult {
      stdout: "id,samples,shaded\n",
      stderr: "0 mirrors, 3 suns: no points to test\n",
    }

    expect run_command("mirrors no-suns {south_plant} --top 0") == CommandResult {
      stdout: "id,samples,shaded\nfront,0,0\nmiddle,0,0\nback,0,0\naside,0,0\n",
      stderr: "{too_far}\n4 mirrors, 0 suns: no points to test\n",
    }
  })
}

test "the help says what more than the quick test's samples cost" with scenarios {
  with_input(four_mirrors, south_suns, () => {
    expect run_command("--help").stdout
      .contains("Going above --samples {point_sets.most_per_side} takes ten or more times as long.")
  })
}
