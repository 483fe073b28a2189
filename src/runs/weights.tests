// Runs with --weight.
import server/scenarios { CommandResult, run_command }
import /src/main { demo_plant, expect_refused, six_mirrors, two_mirrors, with_input }

test "weights multiply the totals, and decide the ranking" with scenarios {
  suns = "azimuth,elevation,DNI\n20,-55,0\n130,10,420\n180,35,850.0\n200,30,0\n235,8,35\n"
  with_input(six_mirrors, suns, () => {
    expect run_command("mirrors suns {demo_plant} --weight dni --top 2") == CommandResult {
      stdout: """
        id,samples,shaded,neighbor_1,points_1,neighbor_2,points_2
        A1,83520,1680,A2,1680,,
        A2,83520,245,A1,245,,
        B1,83520,18510,A1,10950,A2,5040
        B2,83520,19475,A2,13500,A1,5730
        B3,83520,4125,A2,3180,A1,700
        C1,83520,32045,B2,16120,B3,14700

        """,
      stderr: """
        shadows: warning: 2 mirrors could collide, such as B2 and C1
        6 mirrors, 3 suns: 76080 of 501120 points shaded (15.182%)

        """,
    }
  })
}

test "each sun's rows have its own weight, and one of weight 0 has no rows" with scenarios {
  with_input(two_mirrors, "azimuth,hours,elevation\n130,3,10\n0,0,-90\n180,20,35\n", () => {
    expect run_command("mirrors suns {demo_plant} --weight Hours --each-sun --top 1")
      == CommandResult {
        stdout: """
          azimuth,elevation,id,samples,shaded,neighbor_1,points_1
          130,10,A1,192,0,,
          130,10,B2,192,0,,
          180,35,A1,1280,0,,
          180,35,B2,1280,120,A1,120

          """,
        stderr: "2 mirrors, 2 suns: 120 of 2944 points shaded (4.076%)\n",
      }
  })
}

test "the heaviest suns can have many samples" with scenarios {
  with_input(two_mirrors, "azimuth,elevation,weight\n208,3,100000\n211,4,100000\n", () => {
    expect run_command("mirrors suns {demo_plant} --weight weight --samples 200 --top 1")
      == CommandResult {
        stdout: """
          id,samples,shaded,neighbor_1,points_1
          A1,8000000000,0,,
          B2,8000000000,6827300000,A1,6827300000

          """,
        stderr: "2 mirrors, 2 suns: 6827300000 of 16000000000 points shaded (42.671%)\n",
      }
  })
}

test "a file whose weights are all 0 has no suns" with scenarios {
  with_input(two_mirrors, "azimuth,elevation,dni\n20,-55,0\n180,35,0\n", () => {
    expect run_command("mirrors suns {demo_plant} --weight dni --top 0") == CommandResult {
      stdout: "id,samples,shaded\nA1,0,0\nB2,0,0\n",
      stderr: "2 mirrors, 0 suns: no points to test\n",
    }
  })
}

test "bad weights are refused, with no report" with scenarios {
  (rest, message) = each(
    (",dni\n130,10,420\n180,35,850.5\n", "dni: must be a whole number from 0 to 100000, on line 3"),
    (
      ",dni\n20,-55,0\n130,10,420\n250,-0.5,1\n",
      "elevation: must be from 0 to 90 degrees, on line 4",
    ),
    ("\n130,10\n", "the header has no dni column"),
    ("\n", "the header has no dni column"),
  )
  with_input(two_mirrors, "azimuth,elevation{rest}", () => {
    expect_refused("mirrors suns {demo_plant} --weight dni", "suns: {message}")
  })
}
