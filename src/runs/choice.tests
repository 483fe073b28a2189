// Runs with --only.
import server/scenarios { CommandResult, run_command, write_file }
import /src/main {
  expect_refused, only_few, shuffled_row, six_mirrors, south_plant, three_suns, too_far, with_input,
}

const three_pairs = "id,x,y,z\nN1,-8,100,6\nE1,600,-300,0\nN2,8,100,6\nW1,-500,-400,0\nE2,618,-309,0\nW2,-516,-413,0\n"

test "the report has just the chosen mirrors, in the layout's order" with scenarios {
  with_input(three_pairs, three_suns, () => {
    write_file("few", "id\nN2\nN1\n")
    expect run_command("{only_few} --top 2") == CommandResult {
      stdout: """
        id,samples,shaded,neighbor_1,points_1,neighbor_2,points_2
        N1,192,4,N2,4,,
        N2,192,7,N1,7,,

        """,
      stderr: "2 of 6 mirrors, 3 suns: 11 of 384 points shaded (2.865%)\n",
    }
  })
}

test "rows from an earlier report can choose the mirrors" with scenarios {
  few = "id,samples,shaded\nW2,192,9\nE2,192,8\nE1,192,0\nW1,192,0\n"
  with_input(three_pairs, three_suns, () => {
    write_file("few", few)
    expect run_command("{only_few} --top 1 --blocking") == CommandResult {
      stdout: """
        id,samples,shaded,neighbor_1,points_1,blocked,blocker_1,blocked_1
        E1,192,0,,,0,,
        W1,192,0,,,0,,
        E2,192,0,,,70,E1,70
        W2,192,0,,,60,W1,60

        """,
      stderr: "4 of 6 mirrors, 3 suns: 0 of 768 points shaded (0.000%), 130 blocked (16.927%), 130 lost (16.927%)\n",
    }
  })
}

test "a choice works with all the other options, and a repeated id counts once" with scenarios {
  suns = "azimuth,elevation,dni\n130,10,300\n0,-20,0\n235,8,250\n"
  few = "azimuth,elevation, ID\n130,10,E2\n130,10, E1 \n235,8,E2\n"
  with_input(three_pairs, suns, () => {
    write_file("few", few)
    expect run_command("{only_few} --top 1 --samples 4 --each-sun --weight dni --blocking")
      == CommandResult {
        stdout: """
          azimuth,elevation,id,samples,shaded,neighbor_1,points_1,blocked,blocker_1,blocked_1
          130,10,E1,4800,0,,,0,,
          130,10,E2,4800,0,,,0,,
          235,8,E1,4000,0,,,0,,
          235,8,E2,4000,0,,,3000,E1,3000

          """,
        stderr: "2 of 6 mirrors, 2 suns: 0 of 17600 points shaded (0.000%), 3000 blocked (17.045%), 3000 lost (17.045%)\n",
      }
  })
}

test "a chosen id can need quotes" with scenarios {
  layout = "id,x,y,z\nN1,-8,100,6\n\"east, 7\",600,-300,0\nN2,8,100,6\n"
  with_input(layout, "azimuth,elevation\n130,10\n", () => {
    write_file("few", "id\n\"east, 7\"\n")
    expect run_command("{only_few} --top 0") == CommandResult {
      stdout: "id,samples,shaded\n\"east, 7\",64,0\n",
      stderr: "1 of 3 mirrors, 1 sun: 0 of 64 points shaded (0.000%)\n",
    }
  })
}

test "a file with only its header chooses none" with scenarios {
  (option, sun_columns) = each(("", ""), (" --each-sun", "azimuth,elevation,"))
  with_input(three_pairs, three_suns, () => {
    write_file("few", "id\n")
    expect run_command("{only_few} --top 1 --blocking{option}") == CommandResult {
      stdout: "{sun_columns}id,samples,shaded,neighbor_1,points_1,blocked,blocker_1,blocked_1\n",
      stderr: "0 of 6 mirrors, 3 suns: no points to test\n",
    }
  })
}

test "the summary has both numbers even if every mirror is chosen" with scenarios {
  with_input("id,x,y,z\nsolo,0,100,6\n", "azimuth,elevation\n130,10\n", () => {
    write_file("few", "id\nsolo\nsolo\n")
    expect run_command("{only_few} --top 1") == CommandResult {
      stdout: "id,samples,shaded,neighbor_1,points_1\nsolo,64,0,,\n",
      stderr: "1 of 1 mirror, 1 sun: 0 of 64 points shaded (0.000%)\n",
    }
  })
}

test "mirrors that weren't chosen still shade, block and get their warning" with scenarios {
  with_input(six_mirrors, three_suns, () => {
    write_file("few", "id\nB1\n")
    expect run_command("{only_few} --top 2 --blocking") == CommandResult {
      stdout: """
        id,samples,shaded,neighbor_1,points_1,neighbor_2,points_2,blocked,blocker_1,blocked_1,blocker_2,blocked_2
        B1,192,41,A1,23,A2,12,3,A1,3,,

        """,
      stderr: """
        shadows: warning: 2 mirrors could collide, such as B2 and C1
        1 of 6 mirrors, 3 suns: 41 of 192 points shaded (21.354%), 3 blocked (1.563%), 44 lost (22.917%)

        """,
    }
  })
}

// The choice skips a stretch that's longer than a tile.
test "several cores work on chosen mirrors, whose rows are those of the whole report"
    with scenarios {
  (steps, layout) = shuffled_row(400)
  ids = steps.filter(step => step % 3 == 0 and not 50 < step < 200).map(step => "m{step}")
  (option, id_column) = each(("", 0), (" --each-sun", 2))
  with_input(layout, "azimuth,elevation\n180,0\n180,60\n", () => {
    write_file("few", "id\n{ids.sorted().join("\n")}")
    command = "mirrors suns {south_plant} --samples 2 --top 1 --blocking{option}"
    whole = run_command(command).stdout
    few = run_command("{command} --only few")
    expect few.stdout.lines() == whole.lines()
      .filter(row => row.split(',').get(id_column) is some(id) and (id == "id" or ids.has(id)))
    expect few.stderr
      == "{too_far}\n84 of 400 mirrors, 2 suns: 332 of 672 points shaded (49.405%), 332 blocked (49.405%), 664 lost (98.810%)\n"
  })
}

test "a bad choice is refused, with no report" with scenarios {
  (few, message) = each(
    ("id\nN1\nn2\n", "few: no mirror has the id n2, on line 3"),
    ("id,note\nN1,\n ,worst\n", "few: the id is blank, on line 3"),
    ("name\nN1\n", "few: the header has no id column"),
  )
  with_input(three_pairs, three_suns, () => {
    write_file("few", few)
    expect_refused("{only_few} --top 1", message)
  })
}

test "a choice that can't be read is refused, with no warning" with scenarios {
  with_input(six_mirrors, three_suns, () => {
    expect run_command(only_few)
      == CommandResult { exit_code: 2, stderr: "shadows: few: no such file or folder\n" }
  })
}
