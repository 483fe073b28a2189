// Who is blamed when a ray meets several mirrors at once.
import server/scenarios { CommandResult, run_command, write_file }
import /src/main { demo_shape, only_few, with_input }

// These are the same sun. It and the tower are in the plane x = 0, and A is B's reflection in that
// plane, so the rays from C's middle column meet both at once.
const due_south = "azimuth,elevation\n180,10\n-180,10\n"
const tied_plant = "--tower 0,0,50 --width 10 --height 10 --top 2 --each-sun"

test "a tie in shade goes to the first listed, however the sun is written" with scenarios {
  with_input("id,x,y,z\nA,-5,110,0\nB,5,110,0\nC,0,115,0\n", due_south, () => {
    expect run_command("mirrors suns {tied_plant} --samples 3") == CommandResult {
      stdout: """
        azimuth,elevation,id,samples,shaded,neighbor_1,points_1,neighbor_2,points_2
        180,10,A,9,0,,,,
        180,10,B,9,0,,,,
        180,10,C,9,7,A,4,B,3
        -180,10,A,9,0,,,,
        -180,10,B,9,0,,,,
        -180,10,C,9,7,A,4,B,3

        """,
      stderr: """
        shadows: warning: 3 mirrors could collide, such as A and B
        3 mirrors, 2 suns: 14 of 54 points shaded (25.926%)

        """,
    }
  })
}

test "a tie goes to the first listed, even if neither is chosen" with scenarios {
  with_input("id,x,y,z\nB,5,110,0\nA,-5,110,0\nC,0,115,0\n", due_south, () => {
    write_file("few", "id\nC\n")
    expect run_command("mirrors suns {tied_plant} --samples 3 --only few") == CommandResult {
      stdout: """
        azimuth,elevation,id,samples,shaded,neighbor_1,points_1,neighbor_2,points_2
        180,10,C,9,7,B,4,A,3
        -180,10,C,9,7,B,4,A,3

        """,
      stderr: """
        shadows: warning: 3 mirrors could collide, such as B and A
        1 of 3 mirrors, 2 suns: 14 of 18 points shaded (77.778%)

        """,
    }
  })
}

// Far is within a micrometer of mid, but not of near.
test "a tie is measured from the nearest mirror" with scenarios {
  layout = "id,x,y,z\nfar,0,99.9999986,0\nmid,0,99.9999993,0\nnear,0,100,0\nback,2,120,0\n"
  with_input(layout, "azimuth,elevation\n180,0\n", () => {
    write_file("few", "id\nback\n")
    expect run_command("{only_few} --top 2") == CommandResult {
      stdout: "id,samples,shaded,neighbor_1,points_1,neighbor_2,points_2\nback,64,56,mid,56,,\n",
      stderr: """
        shadows: warning: 3 mirrors could collide, such as far and mid
        1 of 4 mirrors, 1 sun: 56 of 64 points shaded (87.500%)

        """,
    }
  })
}

test "a tie in blocking goes to the first listed, however the sun is written" with scenarios {
  layout = "id,x,y,z\nA,-3,496,2\nB,3,496,2\nC,0,530,0\n"
  with_input(layout, "azimuth,elevation\n180,20\n-180,20\n", () => {
    expect run_command("mirrors suns {tied_plant} --samples 9 --blocking") == CommandResult {
      stdout: """
        azimuth,elevation,id,samples,shaded,neighbor_1,points_1,neighbor_2,points_2,blocked,blocker_1,blocked_1,blocker_2,blocked_2
        180,20,A,81,18,B,18,,,0,,,,
        180,20,B,81,18,A,18,,,0,,,,
        180,20,C,81,0,,,,,72,A,40,B,32
        -180,20,A,81,18,B,18,,,0,,,,
        -180,20,B,81,18,A,18,,,0,,,,
        -180,20,C,81,0,,,,,72,A,40,B,32

        """,
      stderr: """
        shadows: warning: 2 mirrors could collide, such as A and B
        3 mirrors, 2 suns: 72 of 486 points shaded (14.815%), 144 blocked (29.630%), 216 lost (44.444%)

        """,
    }
  })
}

test "of two blockers in one place, the first listed is blamed" with scenarios {
  options = "--tower 0,0,100 {demo_shape} --samples 5 --top 2"
  layout = "id,x,y,z\nback,2,520,0\ntwin2,0,500,0\ntwin1,0,500,0\n"
  with_input(layout, "azimuth,elevation\n150,60\n", () => {
    expect run_command("mirrors suns {options} --blocking") == CommandResult {
      stdout: """
        id,samples,shaded,neighbor_1,points_1,neighbor_2,points_2,blocked,blocker_1,blocked_1,blocker_2,blocked_2
        back,25,0,,,,,12,twin2,12,,
        twin2,25,0,,,,,0,,,,
        twin1,25,0,,,,,0,,,,

        """,
      stderr: """
        shadows: warning: 2 mirrors could collide, such as twin2 and twin1
        3 mirrors, 1 sun: 0 of 75 points shaded (0.000%), 12 blocked (16.000%), 12 lost (16.000%)

        """,
    }
  })
}
