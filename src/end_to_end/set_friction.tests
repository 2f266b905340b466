// A friction angle that's given for a whole set.
import server/scenarios { CommandResult, read_file, run_command, write_file }
import /src/main { fractures_csv, friction_sets_csv, held_rows, ramp, run_on, sets_csv, with_tool }

test "a column of empty frictions changes nothing" with scenarios {
  stdout = """
    4 fractures make 6 pairs. Those under 2° apart are too nearly parallel to judge.
    By set: 2 in J1, 2 in J2, 0 in other.

    Ramp: 60° slope, facing 180°
      able to slide        0    0.00%
      too nearly parallel  0    0.00%
      unable to slide      6  100.00%

      slope  able to slide  share
        60°              0  0.00%

      sets     able  parallel  unable  share of judged
      J1 + J1     0         0       1            0.00%
      J1 + J2     0         0       4            0.00%
      J2 + J2     0         0       1            0.00%

    """

  with_tool(() => {
    ran = run_on(
      fractures_csv(held_rows),
      ramp(60.0),
      "--step 15",
      sets: sets_csv("J1,45,125,15\nJ2,45,235,15\n"),
    )
    expect ran == CommandResult { stdout }

    write_file("s.csv", "Friction,name,dip,dip_direction,radius\n,J1,45,125,15\n  ,J2,45,235,15\n")
    expect run_command("f.csv w.csv --sets s.csv --step 15") == ran
  })
}

test "the counts and the suggestion go by a set's friction" with scenarios {
  stdout = """
    5 fractures make 10 pairs. Those under 2° apart are too nearly parallel to judge.
    By set: 2 in J1, 2 in J2, 1 in Bedding, 0 in other.
    Friction by set: 22° in J2.

    Ramp: 60° slope, facing 180°
      able to slide        4  40.00%
      too nearly parallel  0   0.00%
      unable to slide      6  60.00%

      slope  able to slide   share
        60°              4  40.00%  ██████████████████████████████
        45°              4  40.00%  ██████████████████████████████
        30°              4  40.00%  ██████████████████████████████
        15°              0   0.00%

      sets          able  parallel  unable  share of judged
      J1 + J2          4         0       0          100.00%
      J1 + J1          0         0       1            0.00%
      J1 + Bedding     0         0       2            0.00%
      J2 + J2          0         0       1            0.00%
      J2 + Bedding     0         0       2            0.00%

    """

  suggestion = "\n  Over the threshold of 0 pairs. Suggested slope: 26°.\n"
    + "  Checked pair by pair at 26°: 0 pairs able to slide or too nearly parallel (0.00%).\n"
  (rows, set_rows) = (held_rows + "10,0,30\n", "J1,45,125,15,\nJ2,45,235,15,22\nBedding,10,0,15,\n")
  with_tool(() => {
    expect run_on(fractures_csv(rows), ramp(60.0), "--step 15", sets: friction_sets_csv(set_rows))
      == CommandResult { stdout }
    expect run_on(
      fractures_csv(rows),
      ramp(60.0),
      "--step 15 --threshold 0",
      sets: friction_sets_csv(set_rows),
    ) == CommandResult { exit_code: 1, stdout: stdout + suggestion }
  })
}

test "a warning goes by a set's friction, and has no line for it" with scenarios {
  stdout = """
    4 fractures make 6 pairs. Those under 2° apart are too nearly parallel to judge.
    By set: 1 in J2, 2 in Bedding, 1 in other.
    Friction by set: 22° in J2, 18.5° in Bedding.

    Ramp: 60° slope, facing 180°
      able to slide        3  50.00%
      too nearly parallel  0   0.00%
      unable to slide      3  50.00%

      slope  able to slide   share
        60°              3  50.00%  ██████████████████████████████
        45°              3  50.00%  ██████████████████████████████
        30°              3  50.00%  ██████████████████████████████
        15°              0   0.00%

      sets               able  parallel  unable  share of judged
      J2 + Bedding          2         0       0          100.00%
      Bedding + other       1         0       1           50.00%
      J2 + other            0         0       1            0.00%
      Bedding + Bedding     0         0       1            0.00%

      Over the threshold of 10%. Suggested slope: 19°.
      Checked pair by pair at 19°: 0 pairs able to slide or too nearly parallel (0.00%).

      Warning: 2 of 4 fractures could slide alone at 60°.
      By set: 0 in J2, 2 in Bedding, 0 in other.
      At the suggested 19°, 0 could.
      None could at 20°.

    """

  rows = "24,180,30\n20,170,28\n80,90,35\n26,260,30\n"
  set_rows = "J2,80,90,15,22\nBedding,22,180,15,18.5\n"
  with_tool(() => {
    expect run_on(
      fractures_csv(rows),
      ramp(60.0),
      "--step 15 --threshold 10%",
      sets: friction_sets_csv(set_rows),
    ) == CommandResult { exit_code: 1, stdout }
  })
}

test "the list and the plot go by a set's friction" with scenarios {
  expected = """
    wall,first,second,trend,plunge,friction,first_set,second_set
    Ramp,A,B,180.00,29.84,22,J1,J2
    Ramp,A,D,140.78,43.90,31,J1,other
    Ramp,B,C,197.67,38.49,22,J2,J1
    Ramp,C,D,163.80,56.62,31,J1,other

    """

  with_tool(() => {
    ran = run_on(
      "id,dip,dip_direction,friction\nA,45,125,35\nB,45,235,35\nC,60,135,32\nD,62,200,31\n",
      ramp(60.0),
      "--wedges /dev/stdout --plot p.svg",
      sets: friction_sets_csv("J1,50,130,20,\nJ2,45,235,15,22\n"),
    )
    expect ran.exit_code == 0 and ran.stdout == expected
    expect read_file("p.svg") is some(svg) and svg.contains("lowest friction, 22°")
  })
}

test "the friction of a set with no fractures is given, and changes nothing else" with scenarios {
  stdout = """
    4 fractures make 6 pairs. Those under 2° apart are too nearly parallel to judge.
    By set: 2 in J1, 2 in J2, 0 in Fault, 0 in other.
    Friction by set: 0° in Fault.

    Ramp: 60° slope, facing 180°
      able to slide        0    0.00%
      too nearly parallel  0    0.00%
      unable to slide      6  100.00%

      slope  able to slide  share
        60°              0  0.00%

      sets     able  parallel  unable  share of judged
      J1 + J1     0         0       1            0.00%
      J1 + J2     0         0       4            0.00%
      J2 + J2     0         0       1            0.00%

    """

  set_rows = "J1,45,125,15,\nJ2,45,235,15,\nFault,45,230,20,0\n"
  with_tool(() => {
    ran = run_on(
      fractures_csv(held_rows),
      ramp(60.0),
      "--step 15 --plot p.svg",
      sets: friction_sets_csv(set_rows),
    )
    expect ran == CommandResult { stdout }
    expect read_file("p.svg") is some(svg) and svg.contains("lowest friction, 34°")
  })
}

test "where two sets overlap, the later one's friction doesn't reach the fracture" with scenarios {
  stdout = """
    2 fractures make 1 pair. Those under 2° apart are too nearly parallel to judge.
    By set: 1 in Wide, 0 in J2, 1 in other.
    Friction by set: 22° in J2.

    Ramp: 60° slope, facing 180°
      able to slide        0    0.00%
      too nearly parallel  0    0.00%
      unable to slide      1  100.00%

      slope  able to slide  share
        60°              0  0.00%

      sets          able  parallel  unable  share of judged
      Wide + other     0         0       1            0.00%

      Meets the threshold of 0 pairs as it stands.
      Checked pair by pair at 60°: 0 pairs able to slide or too nearly parallel (0.00%).

    """

  with_tool(() => {
    ran = run_on(
      fractures_csv("45,125,35\n45,235,35\n"),
      ramp(60.0),
      "--step 15 --threshold 0",
      sets: friction_sets_csv("Wide,50,220,30,\nJ2,45,235,15,22\n"),
    )
    expect ran == CommandResult { stdout }
  })
}

test "a set's higher friction doesn't clear a wall" with scenarios {
  (rows, options) = ("45,125,22\n45,235,22\n", "--threshold 0")
  with_tool(() => {
    before =
      run_on(fractures_csv(rows), ramp(60.0), options, sets: friction_sets_csv("J\t1,45,180,50,\n"))
    after = run_on(
      fractures_csv(rows),
      ramp(60.0),
      options,
      sets: friction_sets_csv("J\t1,45,180,50,40\n"),
    )
    expect before.exit_code == 1 and after.exit_code == 1
    expect after.stdout
      == before.stdout.replace("other.\n\n", "other.\nFriction by set: 40° in J\u{fffd}1.\n\n")
  })
}

test "a set's friction above its fractures' own is shown, and isn't used" with scenarios {
  stdout = """
    2 fractures make 1 pair. Those under 2° apart are too nearly parallel to judge.
    By set: 2 in All, 0 in other.
    Friction by set: 40° in All.

    Ramp: 60° slope, facing 180°
      able to slide        1  100.00%
      too nearly parallel  0    0.00%
      unable to slide      0    0.00%

      slope  able to slide    share
        60°              1  100.00%  ██████████████████████████████
        45°              1  100.00%  ██████████████████████████████
        30°              1  100.00%  ██████████████████████████████
        15°              0    0.00%

      sets       able  parallel  unable  share of judged
      All + All     1         0       0          100.00%

      Over the threshold of 0 pairs. Suggested slope: 29°.
      Checked pair by pair at 29°: 0 pairs able to slide or too nearly parallel (0.00%).

    """

  with_tool(() => {
    ran = run_on(
      fractures_csv("45,125,22\n45,235,22\n"),
      ramp(60.0),
      "--step 15 --threshold 0",
      sets: friction_sets_csv("All,45,180,50,40\n"),
    )
    expect ran == CommandResult { exit_code: 1, stdout }
  })
}

test "a set's lower friction doesn't clear a wall that has no pair to judge" with scenarios {
  // They're exactly 2° apart, and meet in a level line, which slides only with no friction.
  (rows, options) = ("70,180,30\n72,180,30\n", "--threshold 1 --ignore-parallel")
  with_tool(() => {
    expect run_on(fractures_csv(rows), ramp(60.0), options).exit_code == 1
    ran = run_on(
      fractures_csv(rows),
      ramp(60.0),
      options,
      sets: friction_sets_csv("J1,70,180,5,0\n"),
    )
    expect ran.exit_code == 1 and ran.stdout.contains("  able to slide        1  100.00%\n")
    expect ran.stdout.ends_with(
      "\n  Over the threshold of 1 pair, and no flatter slope meets it.\n"
        + "  Without the sets' friction, no pair can be judged at 60°.\n"
    )
  })
}

test "a wall stays over if only a set's friction lets its pair be judged" with scenarios {
  stdout = """
    2 fractures make 1 pair. Those under 2° apart are too nearly parallel to judge.
    By set: 2 in J1, 0 in other.
    Friction by set: 0° in J1.

    Ramp: 60° slope, facing 180°
      able to slide        1  100.00%
      too nearly parallel  0    0.00%
      unable to slide      0    0.00%

      slope  able to slide    share
        60°              1  100.00%  ██████████████████████████████

      sets     able  parallel  unable  share of judged
      J1 + J1     1         0       0          100.00%

      Over the threshold of 1 pair, and no flatter slope meets it.
      Without the sets' friction, no pair can be judged at 60°.

    """

  with_tool(() => {
    ran = run_on(
      fractures_csv("70,180,30\n72,180,30\n"),
      ramp(60.0),
      "--step 15 --threshold 1 --ignore-parallel",
      sets: friction_sets_csv("J1,70,180,5,0\n"),
    )
    expect ran == CommandResult { exit_code: 1, stdout }
  })
}

test "a wall whose pairs all slide may still meet a threshold that it met without sets"
    with scenarios {
  rows = each("70,180,0\n72,180,30\n", "45,125,35\n45,235,35\n")
  with_tool(() => {
    ran = run_on(
      fractures_csv(rows),
      ramp(60.0),
      "--threshold 1 --ignore-parallel",
      sets: friction_sets_csv("All,0,0,90,0\n"),
    )
    expect ran.exit_code == 0 and ran.stdout.contains("Meets the threshold of 1 pair as it stands.")
  })
}
