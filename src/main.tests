// These tests run the real main on a simulated machine. They cover the plain report, and those in
// runs/ cover a subject each, with the helpers here.
import server/scenarios { CommandResult, run_command, write_file }
import ./point_sets

// Gives the machine the files `mirrors` and `suns`. A scene that needs others writes them.
pub fn with_input(layout: Str, suns: Str, scene: fn()) {
  files = [("mirrors", layout.bytes), ("suns", suns.bytes)]
  scenarios.run(main, autostart: false, files: files, scene)
}

pub fn expect_refused(arguments: Str, message: Str) {
  result = run_command(arguments)
  expect result.exit_code == 2 and result.stdout == ""
  expect result.stderr.lines()[0] == "shadows: {message}"
}

pub const too_far = "shadows: warning: the tower is more than 10 km from every mirror"
pub const too_low = "shadows: warning: the tower is below every mirror"

pub const demo_shape = "--width 12 --height 10"
pub const demo_plant = "--tower 0,0,120 {demo_shape}"
pub const only_few = "mirrors suns {demo_plant} --only few"

pub const two_mirrors = "id,x,y,z\nA1,-8,100,6\nB2,0,114,6\n"

pub const six_mirrors =
  "id,x,y,z\nA1,-8,100,6\nA2,8,100,6\nB1,-16,114,6\nB2,0,114,6\nB3,16,114,6\nC1,0,128,6\n"

pub const no_suns = "azimuth,elevation\n"
pub const three_suns = "azimuth,elevation\n130,10\n180,35\n235,8\n"

// The tower is far to the south, so with the sun on the southern horizon the mirrors stand upright
// and face it.
pub const south_plant = "--tower 0,-1000000,0 --width 4 --height 2"
pub const south_suns = "azimuth,elevation\n180,0\n180,60\n180,0\n"

// Under that low sun, front covers the east half of middle, and the east quarter of back. Middle
// covers the east three quarters of back, and is nearer to it.
pub const four_mirrors = "id,x,y,z\nfront,3,0,0\nmiddle,1,10,0\nback,0,20,0\naside,50,0,0\n"

// A row of mirrors that runs north, in no order. Returns how many steps along it each one is, and
// their layout. In the south plant, each is wholly shaded by the one before it under the low sun,
// and wholly blocked by it under the high one.
pub fn shuffled_row(count: Size) -> (List<Int>, Text) {
  steps = List.filled_by(count, at => at * 37 % count)
  (steps, "id,x,y,z\n" + steps.map(step => "m{step},0,{10 * step},0\n").join(""))
}

test "the report adds up all the suns" with scenarios {
  with_input(four_mirrors, south_suns, () => {
    expect run_command("mirrors suns {south_plant}") == CommandResult {
      stdout: """
        id,samples,shaded,neighbor_1,points_1,neighbor_2,points_2,neighbor_3,points_3
        front,192,0,,,,,,
        middle,192,64,front,64,,,,
        back,192,96,middle,96,,,,
        aside,192,0,,,,,,

        """,
      stderr: "{too_far}\n4 mirrors, 3 suns: 160 of 768 points shaded (20.833%)\n",
    }
  })
}

test "each sun can be reported by itself" with scenarios {
  with_input(four_mirrors, south_suns, () => {
    low = "180,0,front,16,0,,\n180,0,middle,16,8,front,8\n180,0,back,16,12,middle,12\n180,0,aside,16,0,,\n"
    high = "180,60,front,16,0,,\n180,60,middle,16,0,,\n180,60,back,16,0,,\n180,60,aside,16,0,,\n"
    expect run_command("mirrors suns {south_plant} --each-sun --samples 4 --top 1")
      == CommandResult {
        stdout: "azimuth,elevation,id,samples,shaded,neighbor_1,points_1\n{low}{high}{low}",
        stderr: "{too_far}\n4 mirrors, 3 suns: 40 of 192 points shaded (20.833%)\n",
      }
  })
}

test "several cores work on a field of several tiles, and the rows stay in order" with scenarios {
  (steps, layout) = shuffled_row(200)
  var low = "", high = "", totals = ""
  for step in steps {
    low.add(if step == 0 { "180,0,m0,4,0,,\n" } else { "180,0,m{step},4,4,m{step - 1},4\n" })
    high.add("180,60,m{step},4,0,,\n")
    totals.add(if step == 0 { "m0,12,0,,\n" } else { "m{step},12,8,m{step - 1},8\n" })
  }

  with_input(layout, south_suns, () => {
    header = "id,samples,shaded,neighbor_1,points_1\n"
    expect run_command("mirrors suns {south_plant} --samples 2 --top 1").stdout == header + totals
    expect run_command("mirrors suns {south_plant} --samples 2 --top 1 --each-sun").stdout
      == "azimuth,elevation,{header}{low}{high}{low}"
  })
}

test "either list can be empty" with scenarios {
  with_input(four_mirrors, south_suns, () => {
    write_file("no-mirrors", "id,x,y,z\n")
    write_file("no-suns", no_suns)
    expect run_command("no-mirrors suns {south_plant} --top 0") == CommandResult {
      stdout: "id,samples,shaded\n",
      stderr: "0 mirrors, 3 suns: no points to test\n",
    }

    expect run_command("mirrors no-suns {south_plant} --top 0") == CommandResult {
      stdout: "id,samples,shaded\nfront,0,0\nmiddle,0,0\nback,0,0\naside,0,0\n",
      stderr: "{too_far}\n4 mirrors, 0 suns: no points to test\n",
    }
  })
}

test "blocking adds its columns after those for shade, and goes on with the summary"
    with scenarios {
  options = "--tower 0,0,120 {demo_shape} --top 2"
  with_input(six_mirrors, three_suns, () => {
    expect run_command("mirrors suns {options} --blocking") == CommandResult {
      stdout: """
        id,samples,shaded,neighbor_1,points_1,neighbor_2,points_2,blocked,blocker_1,blocked_1,blocker_2,blocked_2
        A1,192,4,A2,4,,,0,,,,
        A2,192,7,A1,7,,,0,,,,
        B1,192,41,A1,23,A2,12,3,A1,3,,
        B2,192,57,A2,26,A1,24,0,,,,
        B3,192,48,A2,21,A1,20,2,A2,2,,
        C1,192,92,B1,35,B3,35,0,,,,

        """,
      stderr: """
        shadows: warning: 2 mirrors could collide, such as B2 and C1
        6 mirrors, 3 suns: 249 of 1152 points shaded (21.615%), 5 blocked (0.434%), 254 lost (22.049%)

        """,
    }
  })
}

test "a mirror in full sun can be blocked" with scenarios {
  options = "--tower 0,0,100 {demo_shape} --top 1"
  layout = "id,x,y,z\nfront,0,500,0\nback,0,520,0\n"
  with_input(layout, "azimuth,elevation\n180,90\n", () => {
    expect run_command("mirrors suns {options} --blocking") == CommandResult {
      stdout: """
        id,samples,shaded,neighbor_1,points_1,blocked,blocker_1,blocked_1
        front,64,0,,,0,,
        back,64,0,,,32,front,32

        """,
      stderr: """
        2 mirrors, 1 sun: 0 of 128 points shaded (0.000%), 32 blocked (25.000%), 32 lost (25.000%)

        """,
    }
  })
}

test "a shaded point isn't blocked, but a shaded mirror blocks" with scenarios {
  options = "--tower 0,0,60 {demo_shape}"
  layout = "id,x,y,z\nfar,-3,900,1\nlast,0,960,0\nmid,5,920,0\nnear,-7,940,0\n"
  with_input(layout, "azimuth,elevation\n170,12\n", () => {
    expect run_command("mirrors suns {options} --blocking") == CommandResult {
      stdout: """
        id,samples,shaded,neighbor_1,points_1,neighbor_2,points_2,neighbor_3,points_3,blocked,blocker_1,blocked_1,blocker_2,blocked_2,blocker_3,blocked_3
        far,64,0,,,,,,,0,,,,,,
        last,64,11,mid,6,near,5,,,40,mid,26,near,14,,
        mid,64,0,,,,,,,24,far,24,,,,
        near,64,20,far,12,mid,8,,,26,far,26,,,,

        """,
      stderr: """
        4 mirrors, 1 sun: 31 of 256 points shaded (12.109%), 90 blocked (35.156%), 121 lost (47.266%)

        """,
    }
  })
}

test "a distant mirror blocks, unless it's past the tower" with scenarios {
  options = "--tower 0,0,100 {demo_shape} --top 2"
  layout = "id,x,y,z\nvalley,0,3000,0\nridge,5,600,82\nbeyond,0,-300,110\n"
  with_input(layout, "azimuth,elevation\n100,50\n", () => {
    expect run_command("mirrors suns {options} --blocking") == CommandResult {
      stdout: """
        id,samples,shaded,neighbor_1,points_1,neighbor_2,points_2,blocked,blocker_1,blocked_1,blocker_2,blocked_2
        valley,64,0,,,,,24,ridge,24,,
        ridge,64,0,,,,,0,,,,
        beyond,64,0,,,,,0,,,,

        """,
      stderr: """
        3 mirrors, 1 sun: 0 of 192 points shaded (0.000%), 24 blocked (12.500%), 24 lost (12.500%)

        """,
    }
  })
}

test "of two blockers in one place, the first listed is blamed" with scenarios {
  options = "--tower 0,0,100 {demo_shape} --samples 5 --top 2"
  layout = "id,x,y,z\nback,2,520,0\ntwin2,0,500,0\ntwin1,0,500,0\n"
  with_input(layout, "azimuth,elevation\n150,60\n", () => {
    expect run_command("mirrors suns {options} --blocking") == CommandResult {
      stdout: """
        id,samples,shaded,neighbor_1,points_1,neighbor_2,points_2,blocked,blocker_1,blocked_1,blocker_2,blocked_2
        back,25,0,,,,,12,twin2,12,,
        twin2,25,0,,,,,0,,,,
        twin1,25,0,,,,,0,,,,

        """,
      stderr: """
        shadows: warning: 2 mirrors could collide, such as twin2 and twin1
        3 mirrors, 1 sun: 0 of 75 points shaded (0.000%), 12 blocked (16.000%), 12 lost (16.000%)

        """,
    }
  })
}

test "each sun's blocked points have its own weight" with scenarios {
  options = "--tower 0,0,40 {demo_shape} --samples 4 --top 1 --each-sun --weight dni"
  with_input(six_mirrors, "azimuth,elevation,dni\n20,-55,0\n130,10,420\n180,70,900\n", () => {
    expect run_command("mirrors suns {options} --blocking") == CommandResult {
      stdout: """
        azimuth,elevation,id,samples,shaded,neighbor_1,points_1,blocked,blocker_1,blocked_1
        130,10,A1,6720,0,,,0,,
        130,10,A2,6720,0,,,0,,
        130,10,B1,6720,4200,A1,2520,0,,
        130,10,B2,6720,2520,A2,2520,840,A2,840
        130,10,B3,6720,0,,,2100,A2,2100
        130,10,C1,6720,4620,B3,4620,420,B2,420
        180,70,A1,14400,0,,,0,,
        180,70,A2,14400,0,,,0,,
        180,70,B1,14400,0,,,3600,A1,3600
        180,70,B2,14400,0,,,3600,A1,1800
        180,70,B3,14400,0,,,3600,A2,3600
        180,70,C1,14400,0,,,7200,B2,7200

        """,
      stderr: """
        shadows: warning: 2 mirrors could collide, such as B2 and C1
        6 mirrors, 2 suns: 11340 of 126720 points shaded (8.949%), 21360 blocked (16.856%), 32700 lost (25.805%)

        """,
    }
  })
}

test "with no blockers listed, there's still the weighted total" with scenarios {
  options = "--tower 0,0,40 {demo_shape} --top 0 --weight dni"
  with_input(six_mirrors, "azimuth,elevation,dni\n130,10,420\n180,35,100000\n235,8,35\n", () => {
    expect run_command("mirrors suns {options} --blocking") == CommandResult {
      stdout: """
        id,samples,shaded,blocked
        A1,6429120,0,0
        A2,6429120,245,0
        B1,6429120,317220,1700630
        B2,6429120,1210955,1805180
        B3,6429120,301575,1706300
        C1,6429120,817955,3200350

        """,
      stderr: """
        shadows: warning: 2 mirrors could collide, such as B2 and C1
        6 mirrors, 3 suns: 2647950 of 38574720 points shaded (6.864%), 8412460 blocked (21.808%), 11060410 lost (28.673%)

        """,
    }
  })
}

test "with no points to test, blocking adds nothing to the summary" with scenarios {
  options = "--tower 0,0,120 {demo_shape} --top 1"
  layout = "id,x,y,z\nA1,-8,100,6\nA2,8,100,6\n"
  with_input(layout, no_suns, () => {
    expect run_command("mirrors suns {options} --blocking") == CommandResult {
      stdout: """
        id,samples,shaded,neighbor_1,points_1,blocked,blocker_1,blocked_1
        A1,0,0,,,0,,
        A2,0,0,,,0,,

        """,
      stderr: """
        2 mirrors, 0 suns: no points to test

        """,
    }
  })
}

test "several cores count blocked points, and the rows stay in order" with scenarios {
  (steps, layout) = shuffled_row(200)
  var low = "", high = "", totals = ""
  for step in steps {
    all = if step == 0 { "0,," } else { "4,m{step - 1},4" }
    low.add("180,0,m{step},4,{all},0,,\n")
    high.add("180,60,m{step},4,0,,,{all}\n")
    totals.add("m{step},8,{all},{all}\n")
  }

  with_input(layout, "azimuth,elevation\n180,0\n180,60\n", () => {
    command = "mirrors suns {south_plant} --samples 2 --top 1 --blocking"
    header = "id,samples,shaded,neighbor_1,points_1,blocked,blocker_1,blocked_1\n"
    expect run_command(command).stdout == header + totals
    expect run_command("{command} --each-sun").stdout == "azimuth,elevation,{header}{low}{high}"
  })
}

const three_pairs = "id,x,y,z\nN1,-8,100,6\nE1,600,-300,0\nN2,8,100,6\nW1,-500,-400,0\nE2,618,-309,0\nW2,-516,-413,0\n"

test "the report has just the chosen mirrors, in the layout's order" with scenarios {
  with_input(three_pairs, three_suns, () => {
    write_file("few", "id\nN2\nN1\n")
    expect run_command("{only_few} --top 2") == CommandResult {
      stdout: """
        id,samples,shaded,neighbor_1,points_1,neighbor_2,points_2
        N1,192,4,N2,4,,
        N2,192,7,N1,7,,

        """,
      stderr: "2 of 6 mirrors, 3 suns: 11 of 384 points shaded (2.865%)\n",
    }
  })
}

test "rows from an earlier report can choose the mirrors" with scenarios {
  few = "id,samples,shaded\nW2,192,9\nE2,192,8\nE1,192,0\nW1,192,0\n"
  with_input(three_pairs, three_suns, () => {
    write_file("few", few)
    expect run_command("{only_few} --top 1 --blocking") == CommandResult {
      stdout: """
        id,samples,shaded,neighbor_1,points_1,blocked,blocker_1,blocked_1
        E1,192,0,,,0,,
        W1,192,0,,,0,,
        E2,192,0,,,70,E1,70
        W2,192,0,,,60,W1,60

        """,
      stderr: "4 of 6 mirrors, 3 suns: 0 of 768 points shaded (0.000%), 130 blocked (16.927%), 130 lost (16.927%)\n",
    }
  })
}

test "a choice works with all the other options, and a repeated id counts once" with scenarios {
  suns = "azimuth,elevation,dni\n130,10,300\n0,-20,0\n235,8,250\n"
  few = "azimuth,elevation, ID\n130,10,E2\n130,10, E1 \n235,8,E2\n"
  with_input(three_pairs, suns, () => {
    write_file("few", few)
    expect run_command("{only_few} --top 1 --samples 4 --each-sun --weight dni --blocking")
      == CommandResult {
        stdout: """
          azimuth,elevation,id,samples,shaded,neighbor_1,points_1,blocked,blocker_1,blocked_1
          130,10,E1,4800,0,,,0,,
          130,10,E2,4800,0,,,0,,
          235,8,E1,4000,0,,,0,,
          235,8,E2,4000,0,,,3000,E1,3000

          """,
        stderr: "2 of 6 mirrors, 2 suns: 0 of 17600 points shaded (0.000%), 3000 blocked (17.045%), 3000 lost (17.045%)\n",
      }
  })
}

test "a chosen id can need quotes" with scenarios {
  layout = "id,x,y,z\nN1,-8,100,6\n\"east, 7\",600,-300,0\nN2,8,100,6\n"
  with_input(layout, "azimuth,elevation\n130,10\n", () => {
    write_file("few", "id\n\"east, 7\"\n")
    expect run_command("{only_few} --top 0") == CommandResult {
      stdout: "id,samples,shaded\n\"east, 7\",64,0\n",
      stderr: "1 of 3 mirrors, 1 sun: 0 of 64 points shaded (0.000%)\n",
    }
  })
}

test "a file with only its header chooses none" with scenarios {
  (option, sun_columns) = each(("", ""), (" --each-sun", "azimuth,elevation,"))
  with_input(three_pairs, three_suns, () => {
    write_file("few", "id\n")
    expect run_command("{only_few} --top 1 --blocking{option}") == CommandResult {
      stdout: "{sun_columns}id,samples,shaded,neighbor_1,points_1,blocked,blocker_1,blocked_1\n",
      stderr: "0 of 6 mirrors, 3 suns: no points to test\n",
    }
  })
}

test "the summary has both numbers even if every mirror is chosen" with scenarios {
  with_input("id,x,y,z\nsolo,0,100,6\n", "azimuth,elevation\n130,10\n", () => {
    write_file("few", "id\nsolo\nsolo\n")
    expect run_command("{only_few} --top 1") == CommandResult {
      stdout: "id,samples,shaded,neighbor_1,points_1\nsolo,64,0,,\n",
      stderr: "1 of 1 mirror, 1 sun: 0 of 64 points shaded (0.000%)\n",
    }
  })
}

test "a bad choice is refused, with no report" with scenarios {
  (few, message) = each(
    ("id\nN1\nn2\n", "few: no mirror has the id n2, on line 3"),
    ("id,note\nN1,\n ,worst\n", "few: the id is blank, on line 3"),
    ("name\nN1\n", "few: the header has no id column"),
  )
  with_input(three_pairs, three_suns, () => {
    write_file("few", few)
    expect_refused("{only_few} --top 1", message)
  })
}

test "a choice that can't be read is refused, with no warning" with scenarios {
  with_input(six_mirrors, three_suns, () => {
    expect run_command(only_few)
      == CommandResult { exit_code: 2, stderr: "shadows: few: no such file or folder\n" }
  })
}

test "mirrors that weren't chosen still shade, block and get their warning" with scenarios {
  with_input(six_mirrors, three_suns, () => {
    write_file("few", "id\nB1\n")
    expect run_command("{only_few} --top 2 --blocking") == CommandResult {
      stdout: """
        id,samples,shaded,neighbor_1,points_1,neighbor_2,points_2,blocked,blocker_1,blocked_1,blocker_2,blocked_2
        B1,192,41,A1,23,A2,12,3,A1,3,,

        """,
      stderr: """
        shadows: warning: 2 mirrors could collide, such as B2 and C1
        1 of 6 mirrors, 3 suns: 41 of 192 points shaded (21.354%), 3 blocked (1.563%), 44 lost (22.917%)

        """,
    }
  })
}

// The choice skips a stretch that's longer than a tile.
test "several cores work on chosen mirrors, whose rows are those of the whole report"
    with scenarios {
  (steps, layout) = shuffled_row(400)
  ids = steps.filter(step => step % 3 == 0 and not 50 < step < 200).map(step => "m{step}")
  (option, id_column) = each(("", 0), (" --each-sun", 2))
  with_input(layout, "azimuth,elevation\n180,0\n180,60\n", () => {
    write_file("few", "id\n{ids.sorted().join("\n")}")
    command = "mirrors suns {south_plant} --samples 2 --top 1 --blocking{option}"
    whole = run_command(command).stdout
    few = run_command("{command} --only few")
    expect few.stdout.lines() == whole.lines()
      .filter(row => row.split(',').get(id_column) is some(id) and (id == "id" or ids.has(id)))
    expect few.stderr
      == "{too_far}\n84 of 400 mirrors, 2 suns: 332 of 672 points shaded (49.405%), 332 blocked (49.405%), 664 lost (98.810%)\n"
  })
}

// These are the same sun. It and the tower are in the plane x = 0, and A is B's reflection in that
// plane, so the rays from C's middle column meet both at once.
const due_south = "azimuth,elevation\n180,10\n-180,10\n"
const tied_plant = "--tower 0,0,50 --width 10 --height 10 --top 2 --each-sun"

test "a tie in shade goes to the first listed, however the sun is written" with scenarios {
  with_input("id,x,y,z\nA,-5,110,0\nB,5,110,0\nC,0,115,0\n", due_south, () => {
    expect run_command("mirrors suns {tied_plant} --samples 3") == CommandResult {
      stdout: """
        azimuth,elevation,id,samples,shaded,neighbor_1,points_1,neighbor_2,points_2
        180,10,A,9,0,,,,
        180,10,B,9,0,,,,
        180,10,C,9,7,A,4,B,3
        -180,10,A,9,0,,,,
        -180,10,B,9,0,,,,
        -180,10,C,9,7,A,4,B,3

        """,
      stderr: """
        shadows: warning: 3 mirrors could collide, such as A and B
        3 mirrors, 2 suns: 14 of 54 points shaded (25.926%)

        """,
    }
  })
}

test "a tie goes to the first listed, even if neither is chosen" with scenarios {
  with_input("id,x,y,z\nB,5,110,0\nA,-5,110,0\nC,0,115,0\n", due_south, () => {
    write_file("few", "id\nC\n")
    expect run_command("mirrors suns {tied_plant} --samples 3 --only few") == CommandResult {
      stdout: """
        azimuth,elevation,id,samples,shaded,neighbor_1,points_1,neighbor_2,points_2
        180,10,C,9,7,B,4,A,3
        -180,10,C,9,7,B,4,A,3

        """,
      stderr: """
        shadows: warning: 3 mirrors could collide, such as B and A
        1 of 3 mirrors, 2 suns: 14 of 18 points shaded (77.778%)

        """,
    }
  })
}

test "a tie in blocking goes to the first listed, however the sun is written" with scenarios {
  layout = "id,x,y,z\nA,-3,496,2\nB,3,496,2\nC,0,530,0\n"
  with_input(layout, "azimuth,elevation\n180,20\n-180,20\n", () => {
    expect run_command("mirrors suns {tied_plant} --samples 9 --blocking") == CommandResult {
      stdout: """
        azimuth,elevation,id,samples,shaded,neighbor_1,points_1,neighbor_2,points_2,blocked,blocker_1,blocked_1,blocker_2,blocked_2
        180,20,A,81,18,B,18,,,0,,,,
        180,20,B,81,18,A,18,,,0,,,,
        180,20,C,81,0,,,,,72,A,40,B,32
        -180,20,A,81,18,B,18,,,0,,,,
        -180,20,B,81,18,A,18,,,0,,,,
        -180,20,C,81,0,,,,,72,A,40,B,32

        """,
      stderr: """
        shadows: warning: 2 mirrors could collide, such as A and B
        3 mirrors, 2 suns: 72 of 486 points shaded (14.815%), 144 blocked (29.630%), 216 lost (44.444%)

        """,
    }
  })
}

// Far is within a micrometer of mid, but not of near.
test "a tie is measured from the nearest mirror" with scenarios {
  layout = "id,x,y,z\nfar,0,99.9999986,0\nmid,0,99.9999993,0\nnear,0,100,0\nback,2,120,0\n"
  with_input(layout, "azimuth,elevation\n180,0\n", () => {
    write_file("few", "id\nback\n")
    expect run_command("{only_few} --top 2") == CommandResult {
      stdout: "id,samples,shaded,neighbor_1,points_1,neighbor_2,points_2\nback,64,56,mid,56,,\n",
      stderr: """
        shadows: warning: 3 mirrors could collide, such as far and mid
        1 of 4 mirrors, 1 sun: 56 of 64 points shaded (87.500%)

        """,
    }
  })
}

test "the help says what more than the quick test's samples cost" with scenarios {
  with_input(four_mirrors, south_suns, () => {
    expect run_command("--help").stdout
      .contains("Going above --samples {point_sets.most_per_side} takes ten or more times as long.")
  })
}

test "shade and blocking are counted on each side of the quick test's limit" with scenarios {
  command = "mirrors suns --tower 0,0,40 {demo_shape} --top 1 --blocking"
  with_input(six_mirrors, three_suns, () => {
    expect run_command("{command} --samples 31") == CommandResult {
      stdout: """
        id,samples,shaded,neighbor_1,points_1,blocked,blocker_1,blocked_1
        A1,2883,33,A2,33,0,,
        A2,2883,108,A1,108,0,,
        B1,2883,683,A1,407,446,A1,446
        B2,2883,849,A2,396,499,A2,269
        B3,2883,731,A2,331,467,A2,467
        C1,2883,1304,B3,569,564,B2,552

        """,
      stderr: """
        shadows: warning: 2 mirrors could collide, such as B2 and C1
        6 mirrors, 3 suns: 3708 of 17298 points shaded (21.436%), 1976 blocked (11.423%), 5684 lost (32.859%)

        """,
    }

    expect run_command("{command} --samples 32") == CommandResult {
      stdout: """
        id,samples,shaded,neighbor_1,points_1,blocked,blocker_1,blocked_1
        A1,3072,36,A2,36,0,,
        A2,3072,112,A1,112,0,,
        B1,3072,719,A1,429,500,A1,500
        B2,3072,894,A2,417,533,A2,287
        B3,3072,779,A2,360,510,A2,510
        C1,3072,1390,B3,607,600,B2,588

        """,
      stderr: """
        shadows: warning: 2 mirrors could collide, such as B2 and C1
        6 mirrors, 3 suns: 3930 of 18432 points shaded (21.322%), 2143 blocked (11.627%), 6073 lost (32.948%)

        """,
    }
  })
}

test "a mirror that lies flat shades and blocks one that's under it" with scenarios {
  options = "--tower 0,0,100 --width 12 --height 4 --samples 8 --top 1"
  with_input("id,x,y,z\nflat,0,0,10\nunder,5,1,-20\n", "azimuth,elevation\n37,90\n", () => {
    expect run_command("mirrors suns {options} --blocking") == CommandResult {
      stdout: """
        id,samples,shaded,neighbor_1,points_1,blocked,blocker_1,blocked_1
        flat,64,0,,,0,,
        under,64,17,flat,17,7,flat,7

        """,
      stderr: "2 mirrors, 1 sun: 17 of 128 points shaded (13.281%), 7 blocked (5.469%), 24 lost (18.750%)\n",
    }
  })
}

test "with no mirrors, each sun's blocking has only the header" with scenarios {
  with_input("id,x,y,z\n", three_suns, () => {
    expect run_command("mirrors suns {demo_plant} --samples 8 --top 1 --each-sun --blocking")
      == CommandResult {
        stdout: "azimuth,elevation,id,samples,shaded,neighbor_1,points_1,blocked,blocker_1,blocked_1\n",
        stderr: "0 mirrors, 3 suns: no points to test\n",
      }
  })
}
