// Files and options that are refused, and odd ones that aren't.
import server/scenarios { CommandResult, read_file, run_command, write_file }
import /src/main {
  four_fractures, fractures_csv, friction_sets_csv, held_pair, held_rows, ramp, refused,
  refused_for_line_break, run_on, sets_csv, with_tool,
}

const ditto_marks = """
  dip,dip_direction,friction,rock,infill,logger
  45,125,25,granite,clay,JB
  10,0,25,",","
  45,235,25,",","

  """

test "bad input stops the run before anything is printed" with scenarios {
  with_tool(() => {
    write_file("bad.csv", "{four_fractures}\nE,95,0,30\n")
    expect run_command("bad.csv w.csv") == refused("bad.csv: dip: must be from 0 to 90, on line 6")
    expect run_command("f.csv x.csv") == refused("x.csv: no such file or folder")
  })
}

test "a blank line counts toward the line that a message names" with scenarios {
  with_tool(() => {
    ran = run_on(fractures_csv("45,125,25\n\n45,361,25\n45,235,25\n"), ramp(60.0))
    expect ran == refused("f.csv: dip_direction: must be from 0 to 360, on line 4")
  })
}

test "a bad file of sets stops the run, and is named" with scenarios {
  rows = "60,135,30\n54,142,30\n60,225,30\n66,218,30\n"
  with_tool(() => {
    expect run_on(fractures_csv(rows), ramp(65.0), sets: sets_csv("J1,60,135,20\nJ1,60,225,20\n"))
      == refused("s.csv: name: an earlier set is also called J1, on line 3")
    expect run_on(fractures_csv(rows), ramp(65.0), sets: sets_csv("J1,60,135,0\n"))
      == refused("s.csv: radius: must be above 0 and at most 90, on line 2")
    expect run_command("f.csv w.csv --sets x.csv") == refused("x.csv: no such file or folder")
  })
}

test "a set's bad friction stops the run, and the file and the fault are named" with scenarios {
  (cell, fault) = each(("clay", "must be a number"), ("90.5", "must be from 0 to 90"))
  with_tool(() => {
    expect run_on(
      fractures_csv(held_rows),
      ramp(60.0),
      sets: friction_sets_csv("J1,45,125,15,\nJ2,45,235,15,{cell}\n"),
    ) == refused("s.csv: friction: {fault}, on line 3")
  })
}

test "ditto marks in a column of notes don't hide a fracture" with scenarios {
  // The last two make a wedge that slides out of the north wall.
  dittos = "dip,dip_direction,friction,note\n10,0,30,wet\n60,135,30,\"\n60,225,30,\"\n"
  with_tool(() => {
    write_file("dittos.csv", dittos)
    expect run_command("dittos.csv w.csv --threshold 0") == refused_for_line_break("dittos.csv", 3)
  })
}

test "ditto marks in three columns don't hide a fracture or a wall" with scenarios {
  ditto_walls = "name,slope,dip_direction,bench,road,logger\n"
    + "South,60,0,B1,H1,JB\nEast,20,270,\",\",\"\nRamp,60,180,\",\",\"\n"
  with_tool(() => {
    expect run_on(ditto_marks, ramp(60.0), "--threshold 0") == refused_for_line_break("f.csv", 3)

    expect run_on(fractures_csv("45,125,25\n10,0,25\n45,235,25\n"), ditto_walls, "--threshold 0")
      == refused_for_line_break("w.csv", 3)
  })
}

test "a real note of several lines is refused too" with scenarios {
  text = "name,dip,dip_direction,radius,friction,note\nJ2,45,235,15,22,\"clay\nsee photo\"\n"
  with_tool(() => {
    expect run_on(fractures_csv(held_pair), ramp(60.0), "--threshold 0", sets: text)
      == refused_for_line_break("s.csv", 2)
  })
}

test "blank lines, and quoted cells within one line, are read" with scenarios {
  stdout = """
    3 fractures make 3 pairs. Those under 2° apart are too nearly parallel to judge.

    Ramp: 60° slope, facing 180°
      able to slide        1  33.34%
      too nearly parallel  0   0.00%
      unable to slide      2  66.66%

      slope  able to slide   share
        60°              1  33.34%  ██████████████████████████████
        45°              1  33.34%  ██████████████████████████████
        30°              1  33.34%  ██████████████████████████████
        15°              0   0.00%

      Over the threshold of 0 pairs. Suggested slope: 29°.
      Checked pair by pair at 29°: 0 pairs able to slide or too nearly parallel (0.00%).

    """

  marks = `,""""`.repeat(3)
  text = "dip,dip_direction,friction,rock,infill,logger\r\n"
    + "45,125,25,granite,\"clay, 2, wet\",JB\r\n\r\n10,0,25{marks}\r\n45,235,25{marks}\r\n"
  with_tool(() => {
    expect run_on(text, ramp(60.0), "--threshold 0 --step 15")
      == CommandResult { exit_code: 1, stdout }
  })
}

test "a set's friction is found under a heading that has a no-break space" with scenarios {
  stdout = """
    2 fractures make 1 pair. Those under 2° apart are too nearly parallel to judge.
    By set: 1 in J2, 1 in other.
    Friction by set: 22° in J2.

    Ramp: 60° slope, facing 180°
      able to slide        1  100.00%
      too nearly parallel  0    0.00%
      unable to slide      0    0.00%

      slope  able to slide    share
        60°              1  100.00%  ██████████████████████████████
        45°              1  100.00%  ██████████████████████████████
        30°              1  100.00%  ██████████████████████████████
        15°              0    0.00%

      sets        able  parallel  unable  share of judged
      J2 + other     1         0       0          100.00%

      Over the threshold of 0 pairs. Suggested slope: 29°.
      Checked pair by pair at 29°: 0 pairs able to slide or too nearly parallel (0.00%).

    """

  text = "name,dip,dip_direction,radius,friction\u{a0},Note,\nJ2,45,235,15,22,clay,\n"
  with_tool(() => {
    expect run_on(fractures_csv(held_pair), ramp(60.0), "--threshold 0 --step 15", sets: text)
      == CommandResult { exit_code: 1, stdout }

    write_file("f.csv", "\u{a0}dip,dip_direction,friction\n{held_pair}")
    expect run_command("f.csv w.csv --threshold 0 --step 15 --sets s.csv")
      == CommandResult { exit_code: 1, stdout }
  })
}

test "a set's friction under any other heading stops the run" with scenarios {
  (heading, fault) = each(
    ("friction_angle", `column 5, "friction_angle", isn't allowed`),
    ("Friction (deg)", `column 5, "Friction (deg)", isn't allowed`),
    ("", "column 5 has no heading, but isn't empty on line 2"),
  )

  allowed = "the columns may be name, dip, dip_direction, radius, friction, note"
  with_tool(() => {
    expect run_on(
      fractures_csv(held_pair),
      ramp(60.0),
      "--threshold 0",
      sets: "name,dip,dip_direction,radius,{heading}\nJ2,45,235,15,22\n",
    ) == refused("s.csv: {fault} ({allowed})")
  })
}

test "an option with a value can't be given twice, however it's written" with scenarios {
  (option, first, other) = each(
    ("--sets", "s.csv", "more.csv"),
    ("--threshold", "0", "5"),
    ("--parallel", "2", "3"),
    ("--step", "5", "15"),
    ("--plot", "a", "b"),
    ("--wedges", "a", "b"),
  )

  with_tool(() => {
    write_file("s.csv", friction_sets_csv("J2,45,235,15,22\n"))
    write_file("more.csv", sets_csv("J1,45,125,15\n"))
    for second in [first, other] {
      for (a, b) in [(" ", " "), (" ", "="), ("=", " "), ("=", "=")] {
        expect run_command("{option}{a}{first} f.csv w.csv {option}{b}{second}")
          == refused("{option} was given twice (see --help)")
      }
    }

    expect read_file("a") is none and read_file("b") is none
  })
}

test "a flag may be given twice, since nothing is dropped" with scenarios {
  command = "f.csv w.csv --threshold 2 --ignore-parallel"
  with_tool(() => {
    expect run_command("{command} --ignore-parallel") == run_command(command)
  })
}
