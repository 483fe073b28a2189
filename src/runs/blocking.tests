// Runs with --blocking.
import server/scenarios { CommandResult, run_command }
import /src/main {
  demo_plant, demo_shape, no_suns, shuffled_row, six_mirrors, south_plant, three_suns, with_input,
}

test "blocking adds its columns after those for shade, and goes on with the summary"
    with scenarios {
  options = "--tower 0,0,120 {demo_shape} --top 2"
  with_input(six_mirrors, three_suns, () => {
    expect run_command("mirrors suns {options} --blocking") == CommandResult {
      stdout: """
        id,samples,shaded,neighbor_1,points_1,neighbor_2,points_2,blocked,blocker_1,blocked_1,blocker_2,blocked_2
        A1,192,4,A2,4,,,0,,,,
        A2,192,7,A1,7,,,0,,,,
        B1,192,41,A1,23,A2,12,3,A1,3,,
        B2,192,57,A2,26,A1,24,0,,,,
        B3,192,48,A2,21,A1,20,2,A2,2,,
        C1,192,92,B1,35,B3,35,0,,,,

        """,
      stderr: """
        shadows: warning: 2 mirrors could collide, such as B2 and C1
        6 mirrors, 3 suns: 249 of 1152 points shaded (21.615%), 5 blocked (0.434%), 254 lost (22.049%)

        """,
    }
  })
}

test "a mirror in full sun can be blocked" with scenarios {
  options = "--tower 0,0,100 {demo_shape} --top 1"
  layout = "id,x,y,z\nfront,0,500,0\nback,0,520,0\n"
  with_input(layout, "azimuth,elevation\n180,90\n", () => {
    expect run_command("mirrors suns {options} --blocking") == CommandResult {
      stdout: """
        id,samples,shaded,neighbor_1,points_1,blocked,blocker_1,blocked_1
        front,64,0,,,0,,
        back,64,0,,,32,front,32

        """,
      stderr: """
        2 mirrors, 1 sun: 0 of 128 points shaded (0.000%), 32 blocked (25.000%), 32 lost (25.000%)

        """,
    }
  })
}

test "a shaded point isn't blocked, but a shaded mirror blocks" with scenarios {
  options = "--tower 0,0,60 {demo_shape}"
  layout = "id,x,y,z\nfar,-3,900,1\nlast,0,960,0\nmid,5,920,0\nnear,-7,940,0\n"
  with_input(layout, "azimuth,elevation\n170,12\n", () => {
    expect run_command("mirrors suns {options} --blocking") == CommandResult {
      stdout: """
        id,samples,shaded,neighbor_1,points_1,neighbor_2,points_2,neighbor_3,points_3,blocked,blocker_1,blocked_1,blocker_2,blocked_2,blocker_3,blocked_3
        far,64,0,,,,,,,0,,,,,,
        last,64,11,mid,6,near,5,,,40,mid,26,near,14,,
        mid,64,0,,,,,,,24,far,24,,,,
        near,64,20,far,12,mid,8,,,26,far,26,,,,

        """,
      stderr: """
        4 mirrors, 1 sun: 31 of 256 points shaded (12.109%), 90 blocked (35.156%), 121 lost (47.266%)

        """,
    }
  })
}

test "a distant mirror blocks, unless it's past the tower" with scenarios {
  options = "--tower 0,0,100 {demo_shape} --top 2"
  layout = "id,x,y,z\nvalley,0,3000,0\nridge,5,600,82\nbeyond,0,-300,110\n"
  with_input(layout, "azimuth,elevation\n100,50\n", () => {
    expect run_command("mirrors suns {options} --blocking") == CommandResult {
      stdout: """
        id,samples,shaded,neighbor_1,points_1,neighbor_2,points_2,blocked,blocker_1,blocked_1,blocker_2,blocked_2
        valley,64,0,,,,,24,ridge,24,,
        ridge,64,0,,,,,0,,,,
        beyond,64,0,,,,,0,,,,

        """,
      stderr: """
        3 mirrors, 1 sun: 0 of 192 points shaded (0.000%), 24 blocked (12.500%), 24 lost (12.500%)

        """,
    }
  })
}

test "a mirror that lies flat shades and blocks one that's under it" with scenarios {
  options = "--tower 0,0,100 --width 12 --height 4 --samples 8 --top 1"
  with_input("id,x,y,z\nflat,0,0,10\nunder,5,1,-20\n", "azimuth,elevation\n37,90\n", () => {
    expect run_command("mirrors suns {options} --blocking") == CommandResult {
      stdout: """
        id,samples,shaded,neighbor_1,points_1,blocked,blocker_1,blocked_1
        flat,64,0,,,0,,
        under,64,17,flat,17,7,flat,7

        """,
      stderr: "2 mirrors, 1 sun: 17 of 128 points shaded (13.281%), 7 blocked (5.469%), 24 lost (18.750%)\n",
    }
  })
}

test "shade and blocking are counted on each side of the quick test's limit" with scenarios {
  command = "mirrors suns --tower 0,0,40 {demo_shape} --top 1 --blocking"
  with_input(six_mirrors, three_suns, () => {
    expect run_command("{command} --samples 31") == CommandResult {
      stdout: """
        id,samples,shaded,neighbor_1,points_1,blocked,blocker_1,blocked_1
        A1,2883,33,A2,33,0,,
        A2,2883,108,A1,108,0,,
        B1,2883,683,A1,407,446,A1,446
        B2,2883,849,A2,396,499,A2,269
        B3,2883,731,A2,331,467,A2,467
        C1,2883,1304,B3,569,564,B2,552

        """,
      stderr: """
        shadows: warning: 2 mirrors could collide, such as B2 and C1
        6 mirrors, 3 suns: 3708 of 17298 points shaded (21.436%), 1976 blocked (11.423%), 5684 lost (32.859%)

        """,
    }

    expect run_command("{command} --samples 32") == CommandResult {
      stdout: """
        id,samples,shaded,neighbor_1,points_1,blocked,blocker_1,blocked_1
        A1,3072,36,A2,36,0,,
        A2,3072,112,A1,112,0,,
        B1,3072,719,A1,429,500,A1,500
        B2,3072,894,A2,417,533,A2,287
        B3,3072,779,A2,360,510,A2,510
        C1,3072,1390,B3,607,600,B2,588

        """,
      stderr: """
        shadows: warning: 2 mirrors could collide, such as B2 and C1
        6 mirrors, 3 suns: 3930 of 18432 points shaded (21.322%), 2143 blocked (11.627%), 6073 lost (32.948%)

        """,
    }
  })
}

test "each sun's blocked points have its own weight" with scenarios {
  options = "--tower 0,0,40 {demo_shape} --samples 4 --top 1 --each-sun --weight dni"
  with_input(six_mirrors, "azimuth,elevation,dni\n20,-55,0\n130,10,420\n180,70,900\n", () => {
    expect run_command("mirrors suns {options} --blocking") == CommandResult {
      stdout: """
        azimuth,elevation,id,samples,shaded,neighbor_1,points_1,blocked,blocker_1,blocked_1
        130,10,A1,6720,0,,,0,,
        130,10,A2,6720,0,,,0,,
        130,10,B1,6720,4200,A1,2520,0,,
        130,10,B2,6720,2520,A2,2520,840,A2,840
        130,10,B3,6720,0,,,2100,A2,2100
        130,10,C1,6720,4620,B3,4620,420,B2,420
        180,70,A1,14400,0,,,0,,
        180,70,A2,14400,0,,,0,,
        180,70,B1,14400,0,,,3600,A1,3600
        180,70,B2,14400,0,,,3600,A1,1800
        180,70,B3,14400,0,,,3600,A2,3600
        180,70,C1,14400,0,,,7200,B2,7200

        """,
      stderr: """
        shadows: warning: 2 mirrors could collide, such as B2 and C1
        6 mirrors, 2 suns: 11340 of 126720 points shaded (8.949%), 21360 blocked (16.856%), 32700 lost (25.805%)

        """,
    }
  })
}

test "with no blockers listed, there's still the weighted total" with scenarios {
  options = "--tower 0,0,40 {demo_shape} --top 0 --weight dni"
  with_input(six_mirrors, "azimuth,elevation,dni\n130,10,420\n180,35,100000\n235,8,35\n", () => {
    expect run_command("mirrors suns {options} --blocking") == CommandResult {
      stdout: """
        id,samples,shaded,blocked
        A1,6429120,0,0
        A2,6429120,245,0
        B1,6429120,317220,1700630
        B2,6429120,1210955,1805180
        B3,6429120,301575,1706300
        C1,6429120,817955,3200350

        """,
      stderr: """
        shadows: warning: 2 mirrors could collide, such as B2 and C1
        6 mirrors, 3 suns: 2647950 of 38574720 points shaded (6.864%), 8412460 blocked (21.808%), 11060410 lost (28.673%)

        """,
    }
  })
}

test "with no points to test, blocking adds nothing to the summary" with scenarios {
  options = "--tower 0,0,120 {demo_shape} --top 1"
  layout = "id,x,y,z\nA1,-8,100,6\nA2,8,100,6\n"
  with_input(layout, no_suns, () => {
    expect run_command("mirrors suns {options} --blocking") == CommandResult {
      stdout: """
        id,samples,shaded,neighbor_1,points_1,blocked,blocker_1,blocked_1
        A1,0,0,,,0,,
        A2,0,0,,,0,,

        """,
      stderr: """
        2 mirrors, 0 suns: no points to test

        """,
    }
  })
}

test "with no mirrors, each sun's blocking has only the header" with scenarios {
  with_input("id,x,y,z\n", three_suns, () => {
    expect run_command("mirrors suns {demo_plant} --samples 8 --top 1 --each-sun --blocking")
      == CommandResult {
        stdout: "azimuth,elevation,id,samples,shaded,neighbor_1,points_1,blocked,blocker_1,blocked_1\n",
        stderr: "0 mirrors, 3 suns: no points to test\n",
      }
  })
}

test "several cores count blocked points, and the rows stay in order" with scenarios {
  (steps, layout) = shuffled_row(200)
  var low = "", high = "", totals = ""
  for step in steps {
    all = if step == 0 { "0,," } else { "4,m{step - 1},4" }
    low.add("180,0,m{step},4,{all},0,,\n")
    high.add("180,60,m{step},4,0,,,{all}\n")
    totals.add("m{step},8,{all},{all}\n")
  }

  with_input(layout, "azimuth,elevation\n180,0\n180,60\n", () => {
    command = "mirrors suns {south_plant} --samples 2 --top 1 --blocking"
    header = "id,samples,shaded,neighbor_1,points_1,blocked,blocker_1,blocked_1\n"
    expect run_command(command).stdout == header + totals
    expect run_command("{command} --each-sun").stdout == "azimuth,elevation,{header}{low}{high}"
  })
}
