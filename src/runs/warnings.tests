// The warnings about mirrors that could collide, and about a misplaced tower.
import random
import server/scenarios { CommandResult, run_command, write_file }
import /src/main {
  demo_plant, demo_shape, no_suns, only_few, six_mirrors, three_suns, too_far, too_low, with_input,
}

// E1 and E2 are exactly a diagonal apart, and Up is well above P. The weights aren't asked for.
test "mirrors that could collide get a warning, and the run goes on" with scenarios {
  layout = "id,x,y,z\nE1,40,100,6\nE2,45,100,6\nP,0,100,6\nQ,4.5,100,6\nR,0,103,6\nUp,0,100,12\n"
  with_input(layout, "azimuth,elevation,weight\n130,10,7\n185,20,x\n", () => {
    expect run_command("mirrors suns --tower 0,0,120 --width 4 --height 3 --top 1")
      == CommandResult {
        stdout: """
          id,samples,shaded,neighbor_1,points_1
          E1,128,0,,
          E2,128,0,,
          P,128,14,Q,14
          Q,128,0,,
          R,128,86,P,61
          Up,128,0,,

          """,
        stderr: """
          shadows: warning: 3 mirrors could collide, such as P and Q
          6 mirrors, 2 suns: 100 of 768 points shaded (13.021%)

          """,
      }
  })
}

test "the warning comes even with no suns, and is one line whatever the ids" with scenarios {
  with_input("id,x,y,z\n\"a,\nb\",0,9,0\n é\u{1b}[31m 2 ,0,9,0\n", no_suns, () => {
    expect run_command("mirrors suns {demo_plant}").stderr.lines() == [
      `shadows: warning: 2 mirrors could collide, such as a,\x0ab and é\x1b[31m 2`,
      "2 mirrors, 0 suns: no points to test",
    ]
  })
}

// Measured from this tower, they'd be 4.999999999999999 apart.
test "the tower doesn't bring mirrors within a diagonal" with scenarios {
  with_input("id,x,y,z\na,4,100,6\nb,9,100,6\n", no_suns, () => {
    expect run_command("mirrors suns --tower 0.3,0,120 --width 4 --height 3").stderr
      == "2 mirrors, 0 suns: no points to test\n"
  })
}

test "a tower that isn't in the mirrors' map coordinates gets a warning" with scenarios {
  layout = """
    id,x,y,z
    A1,699992,3430100,1256
    A2,700008,3430100,1256
    B1,699984,3430114,1256
    B2,700000,3430114,1256
    B3,700016,3430114,1256
    C1,700000,3430128,1256

    """
  with_input(layout, three_suns, () => {
    expect run_command("mirrors suns {demo_plant} --top 1") == CommandResult {
      stdout: """
        id,samples,shaded,neighbor_1,points_1
        A1,192,0,,
        A2,192,7,A1,7
        B1,192,44,A1,24
        B2,192,52,A2,24
        B3,192,48,A2,21
        C1,192,84,B3,40

        """,
      stderr: """
        {too_far}
        shadows: warning: 2 mirrors could collide, such as B2 and C1
        6 mirrors, 3 suns: 235 of 1152 points shaded (20.399%)

        """,
    }
  })
}

// The chosen mirror is 20 km from the tower, but the others aren't.
test "a tower that lacks the mirrors' altitude gets a warning" with scenarios {
  layout = six_mirrors.replace(",6\n", ",1256\n") + "far,0,20000,1256\n"
  with_input(layout, three_suns, () => {
    write_file("few", "id\nfar\n")
    expect run_command("{only_few} --top 1") == CommandResult {
      stdout: "id,samples,shaded,neighbor_1,points_1\nfar,192,0,,\n",
      stderr: """
        {too_low}
        shadows: warning: 2 mirrors could collide, such as B2 and C1
        1 of 7 mirrors, 3 suns: 0 of 192 points shaded (0.000%)

        """,
    }
  })
}

// Whole meters keep the sums exact. Many of these are level with the tower, just 10 km from it or a
// meter off either, and some are only that far in three dimensions.
fn offset_from_tower(edit rng: random.Rng) -> [Int; 3] {
  var offset = [[0, 0, 10_000], [0, 6000, 8000], [3600, 4800, 8000], [0, 90, 90]][rng.below(4)]
  rng.shuffle(edit offset)
  offset[rng.below(3)] += [-1, 0, 0, 1, 1, 3_000_000][rng.below(6)]
  for edit part in offset { part *= 2 * rng.below(2) - 1 }
  offset
}

// The first mirror has a twin, so there's a collision warning too. None is chosen.
test "wherever the tower is, it gets the first warning that's true of every mirror" (seed: u32)
    with scenarios {
  var rng = random.new(seed)
  tower = List.filled_by(3, _ => (rng.below(2001) - 1000) * [1, 90_000][rng.below(2)])
  var offsets = List.filled_by(rng.below(4), _ => offset_from_tower(edit rng))
  if offsets.first() is some(twin) { offsets.push(twin) }

  var layout = "id,x,y,z\n"
  for at, [x, y, z] in offsets {
    layout.add("m{at},{tower[0] + x},{tower[1] + y},{tower[2] + z}\n")
  }

  expected: List<Str> = if offsets.is_empty() {
    []
  } else if offsets.all(offset => offset.sum(part => part * part) > 10_000 * 10_000) {
    [too_far]
  } else if offsets.all(offset => offset[2] > 0) {
    [too_low]
  } else {
    []
  }

  suns = [no_suns, three_suns][rng.below(2)]
  with_input(layout, suns, () => {
    write_file("few", "id\n")
    result =
      run_command("mirrors suns --tower {tower[0]},{tower[1]},{tower[2]} {demo_shape} --only few")
    expect result.exit_code == 0

    lines = result.stderr.lines()
    expect lines[..lines.size - if offsets.is_empty() { 1 } else { 2 }] == expected
  })
}

test "refused input gets no warning" with scenarios {
  with_input(six_mirrors, "azimuth\n", () => {
    expect run_command("mirrors suns {demo_plant}") == CommandResult {
      exit_code: 2,
      stderr: "shadows: suns: the header has no elevation column\n",
    }
  })
}
