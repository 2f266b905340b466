// Counting by set, and holding each two sets to a share.
import server/scenarios { CommandResult, read_file, run_command, write_file }
import /src/main { fractures_csv, ramp, run_on, sets_csv, three_sets, walls_csv, with_tool }

test "the size of every set follows the report's first line" with scenarios {
  with_tool(() => {
    rows = "60,135,30\n".repeat(1200) + "40,180,30\n"
    ran = run_on(fractures_csv(rows), ramp(65.0), sets: sets_csv("J1,60,135,20\nJ\t2,60,225,20\n"))
    expect ran.stdout.lines()[1] == "By set: 1,200 in J1, 0 in J\u{fffd}2, 1 in other."
  })
}

test "each wall gets a table of its pairs by set" with scenarios {
  stdout = """
    6 fractures make 15 pairs. Those under 2° apart are too nearly parallel to judge.
    By set: 2 in J1, 2 in J2, 1 in Bedding, 1 in other.

    Ramp: 65° slope, facing 180°
      able to slide        9  60.00%
      too nearly parallel  0   0.00%
      unable to slide      6  40.00%

      slope  able to slide   share
        65°              9  60.00%  ██████████████████████████████
        60°              9  60.00%  ██████████████████████████████
        45°              5  33.34%  █████████████████
        30°              0   0.00%

      sets             able  parallel  unable  share of judged
      J1 + J1             1         0       0          100.00%
      J1 + J2             4         0       0          100.00%
      J1 + other          2         0       0          100.00%
      J2 + other          2         0       0          100.00%
      J1 + Bedding        0         0       2            0.00%
      J2 + J2             0         0       1            0.00%
      J2 + Bedding        0         0       2            0.00%
      Bedding + other     0         0       1            0.00%

      Warning: 2 of 6 fractures could slide alone at 65°.
      By set: 1 in J1, 0 in J2, 0 in Bedding, 1 in other.
      None could at 39°.

    South: 55° slope, facing 0°
      able to slide         0    0.00%
      too nearly parallel   0    0.00%
      unable to slide      15  100.00%

      slope  able to slide  share
        55°              0  0.00%

      sets             able  parallel  unable  share of judged
      J1 + J1             0         0       1            0.00%
      J1 + J2             0         0       4            0.00%
      J1 + Bedding        0         0       2            0.00%
      J1 + other          0         0       2            0.00%
      J2 + J2             0         0       1            0.00%
      J2 + Bedding        0         0       2            0.00%
      J2 + other          0         0       2            0.00%
      Bedding + other     0         0       1            0.00%

    """

  rows = "60,135,30\n54,142,30\n60,225,30\n66,218,30\n10,0,25\n40,180,30\n"
  with_tool(() => {
    ran = run_on(
      fractures_csv(rows),
      walls_csv("Ramp,65,180\nSouth,55,0\n"),
      "--step 15",
      sets: three_sets,
    )
    expect ran == CommandResult { stdout }
  })
}

test "a steep set takes fractures that dip the other way, and an unused set has no row"
    with scenarios {
  stdout = """
    6 fractures make 15 pairs. Those under 2° apart are too nearly parallel to judge.
    By set: 4 in Upright, 1 in East, 0 in Unused, 1 in other.

    Ramp: 60° slope, facing 180°
      able to slide        5  33.34%
      too nearly parallel  1   6.67%
      unable to slide      9  60.00%

      slope  able to slide   share
        60°              5  33.34%  ██████████████████████████████
        30°              0   0.00%

      sets               able  parallel  unable  share of judged
      Upright + other       4         0       0          100.00%
      East + other          1         0       0          100.00%
      Upright + Upright     0         0       6            0.00%
      Upright + East        0         1       3            0.00%

    """

  rows = "88,90,30\n88,270,30\n73,90,30\n72.9,90,30\n80,90,30\n40,180,45\n"
  with_tool(() => {
    ran = run_on(
      fractures_csv(rows),
      ramp(60.0),
      "--step 30",
      sets: sets_csv("Upright,88,90,15\nEast,70,90,15\nUnused,20,300,5\n"),
    )
    expect ran == CommandResult { stdout }
  })
}

test "a threshold that's a number of pairs holds no row" with scenarios {
  stdout = """
    10 fractures make 45 pairs. Those under 2° apart are too nearly parallel to judge.
    By set: 2 in J1, 2 in J2, 6 in Bedding, 0 in other.

    Ramp: 65° slope, facing 180°
      able to slide         5  11.12%
      too nearly parallel   0   0.00%
      unable to slide      40  88.88%

      slope  able to slide   share
        65°              5  11.12%  ██████████████████████████████
        60°              5  11.12%  ██████████████████████████████
        45°              1   2.23%  ██████
        30°              0   0.00%

      sets               able  parallel  unable  share of judged
      J1 + J1               1         0       0          100.00%
      J1 + J2               4         0       0          100.00%
      J1 + Bedding          0         0      12            0.00%
      J2 + J2               0         0       1            0.00%
      J2 + Bedding          0         0      12            0.00%
      Bedding + Bedding     0         0      15            0.00%

      Meets the threshold of 5 pairs as it stands.
      Checked pair by pair at 65°: 5 pairs able to slide or too nearly parallel (11.12%).

      Warning: 1 of 10 fractures could slide alone at 65°.
      By set: 1 in J1, 0 in J2, 0 in Bedding, 0 in other.
      None could at 60°.

    """

  rows = "60,135,30\n54,142,30\n60,225,30\n66,218,30\n"
    + "10,0,25\n14,20,25\n6,340,25\n17,350,25\n12,45,25\n8,70,25\n"
  with_tool(() => {
    ran = run_on(fractures_csv(rows), ramp(65.0), "--threshold 5 --step 15", sets: three_sets)
    expect ran == CommandResult { stdout }
  })
}

test "a row with none judged comes last, and isn't held to the threshold" with scenarios {
  stdout = """
    5 fractures make 10 pairs. Those under 2° apart are too nearly parallel to judge.
    By set: 2 in J1, 0 in J2, 2 in Bedding, 1 in other.

    Ramp: 65° slope, facing 180°
      able to slide        0   0.00%
      too nearly parallel  1  10.00%
      unable to slide      9  90.00%

      slope  able to slide  share
        65°              0  0.00%

      sets               able  parallel  unable  share of judged
      J1 + Bedding          0         0       4            0.00%
      J1 + other            0         0       2            0.00%
      Bedding + Bedding     0         0       1            0.00%
      Bedding + other       0         0       2            0.00%
      J1 + J1               0         1       0                -

      Meets the threshold of 10% as it stands.
      Checked pair by pair at 65°: 1 pair able to slide or too nearly parallel (10.00%).

    """

  rows = "60,135,30\n60,136,30\n10,0,25\n16,10,25\n50,20,30\n"
  with_tool(() => {
    ran = run_on(fractures_csv(rows), ramp(65.0), "--threshold 10%", sets: three_sets)
    expect ran == CommandResult { stdout }
  })
}

test "parallel pairs still count against the whole wall" with scenarios {
  stdout = """
    5 fractures make 10 pairs. Those under 2° apart are too nearly parallel to judge.
    By set: 2 in J1, 0 in J2, 2 in Bedding, 1 in other.

    Ramp: 65° slope, facing 180°
      able to slide        0   0.00%
      too nearly parallel  1  10.00%
      unable to slide      9  90.00%

      slope  able to slide  share
        65°              0  0.00%

      sets               able  parallel  unable  share of judged
      J1 + Bedding          0         0       4            0.00%
      J1 + other            0         0       2            0.00%
      Bedding + Bedding     0         0       1            0.00%
      Bedding + other       0         0       2            0.00%
      J1 + J1               0         1       0                -

      Over the threshold of 5%, and no flatter slope meets it.
      Even at 1°: 1 pair able to slide or too nearly parallel (10.00%).
      No slope clears a pair that's too nearly parallel. See --ignore-parallel.

    """

  rows = "60,135,30\n60,136,30\n10,0,25\n16,10,25\n50,20,30\n"
  with_tool(() => {
    ran = run_on(fractures_csv(rows), ramp(65.0), "--threshold 5%", sets: three_sets)
    expect ran == CommandResult { exit_code: 1, stdout }
  })
}

test "a row that's over a share flattens a wall that would meet it as a whole" with scenarios {
  stdout = """
    10 fractures make 45 pairs. Those under 2° apart are too nearly parallel to judge.
    By set: 2 in J1, 2 in J2, 6 in Bedding, 0 in other.

    Ramp: 65° slope, facing 180°
      able to slide         4   8.89%
      too nearly parallel   0   0.00%
      unable to slide      41  91.11%

      slope  able to slide  share
        65°              4  8.89%  ██████████████████████████████
        60°              4  8.89%  ██████████████████████████████
        45°              0  0.00%

      sets               able  parallel  unable  share of judged
      J1 + J2               4         0       0          100.00%
      J1 + J1               0         0       1            0.00%
      J1 + Bedding          0         0      12            0.00%
      J2 + J2               0         0       1            0.00%
      J2 + Bedding          0         0      12            0.00%
      Bedding + Bedding     0         0      15            0.00%

      Over the threshold of 25%. Suggested slope: 50°.
      Checked pair by pair at 50°: 1 pair able to slide or too nearly parallel (2.23%).
      Highest share at 50°: J1 + J2, 1 of 4 judged (25.00%).

      Warning: 1 of 10 fractures could slide alone at 65°.
      By set: 1 in J1, 0 in J2, 0 in Bedding, 0 in other.
      At the suggested 50°, 0 could.
      None could at 62°.

    """

  rows = "60,135,30\n54,135,30\n60,225,30\n66,225,30\n"
    + "10,0,25\n14,20,25\n6,340,25\n17,350,25\n12,45,25\n8,70,25\n"
  with_tool(() => {
    ran = run_on(fractures_csv(rows), ramp(65.0), "--threshold 25% --step 15", sets: three_sets)
    expect ran == CommandResult { exit_code: 1, stdout }
  })
}

test "flat joints dilute the wall's share, but not a row's" with scenarios {
  rows = "60,135,30\n60,225,30\n58,180,30\n" + "10,0,25\n".repeat(40)
  options = "--threshold 5% --ignore-parallel"
  with_tool(() => {
    expect run_on(fractures_csv(rows), ramp(65.0), options).exit_code == 0
    ran = run_on(fractures_csv(rows), ramp(65.0), "{options} --plot p.svg", sets: three_sets)
    expect ran.exit_code == 1 and ran.stdout.contains("Suggested slope: 50°.")
    expect ran.stdout.contains("At the suggested 50°, 0 could.")
    expect not ran.stdout.contains("Highest share")
    expect read_file("p.svg") is some(svg) and svg.contains("suggested slope, 50°")
    expect read_file("p.svg") is some(sheet) and sheet.contains(">Bedding<")
  })
}

test "the highest share is given for a wall that meets it, and for one that can't" with scenarios {
  // The first three meet in a level line, which slides at any slope.
  rows = "60,135,0\n60,135,0\n60,315,0\n" + "10,0,25\n"
  with_tool(() => {
    expect run_on(
      fractures_csv(rows),
      walls_csv("Ramp,65,90\n"),
      "--threshold 99%",
      sets: three_sets,
    ).stdout
      .contains(
        "  Over the threshold of 99%, and no flatter slope meets it.\n"
          + "  Even at 1°: 3 pairs able to slide or too nearly parallel (50.00%).\n"
          + "  Highest share at 1°: J1 + other, 2 of 2 judged (100.00%).\n"
          + "  No slope clears a pair that's too nearly parallel."
      )
    met = run_on(
      fractures_csv(rows),
      walls_csv("Ramp,62.5,90\n"),
      "--threshold 100%",
      sets: three_sets,
    )
    expect met.exit_code == 0
    expect met.stdout.contains(").\n  Highest share at 62.5°: J1 + Bedding, 2 of 2 judged")
  })
}

test "the list of wedges names each fracture's set" with scenarios {
  expected = """
    wall,first,second,trend,plunge,friction,first_set,second_set
    Ramp,A,B,180.00,50.77,30,J2,J1
    Ramp,A,C,162.52,38.67,30,J2,other
    Ramp,B,C,197.48,38.67,30,J1,other

    """

  with_tool(() => {
    ran = run_on(
      "id,dip,dip_direction,friction\nA,60,225,30\nB,60,135,32\nC,40,180,30\n",
      ramp(65.0),
      "--wedges /dev/stdout",
      sets: three_sets,
    )
    expect ran.exit_code == 0 and ran.stdout == expected
    expect run_command("f.csv w.csv --sets s.csv --wedges out.csv").exit_code == 0
    expect read_file("out.csv") == expected

    write_file("s.csv", sets_csv("=J1,60,135,20\n"))
    expect run_command("f.csv w.csv --sets s.csv --wedges /dev/stdout").stdout.count("'=J1") == 2
  })
}
