// These tests run the real main on a simulated machine.
import random
import server/scenarios { CommandResult, read_file, run_command, write_file }
import ./samples

// A and B are the same plane. Each meets C in a line that plunges due south at 50.77°.
const four_fractures = """
  id,dip,dip_direction,friction
  A,60,135,30
  B,60,135,35
  C,60,225,40
  D,10,0,30
  """

const two_walls = "name,slope,dip_direction\nNorth,62.5,180\nSouth,45,0\n"

// The machine starts with those two files, as f.csv and w.csv.
fn with_tool(scene: fn()) {
  scenarios.run(
    main,
    autostart: false,
    files: [("f.csv", four_fractures), ("w.csv", two_walls)],
    scene,
  )
}

// Writes f.csv, w.csv and any s.csv, and runs the command on them.
fn run_on(fractures: Str, walls: Str, options: Str = "", sets: Str? = none) -> CommandResult {
  write_file("f.csv", fractures)
  write_file("w.csv", walls)
  text = sets else return run_command("f.csv w.csv {options}")
  write_file("s.csv", text)
  run_command("f.csv w.csv --sets s.csv {options}")
}

// Each of these puts a header on some rows.
fn fractures_csv(rows: Str) -> Text { "dip,dip_direction,friction\n{rows}" }
fn walls_csv(rows: Str) -> Text { "name,slope,dip_direction\n{rows}" }
fn sets_csv(rows: Str) -> Text { "name,dip,dip_direction,radius\n{rows}" }
fn friction_sets_csv(rows: Str) -> Text { "name,dip,dip_direction,radius,friction\n{rows}" }

// A file with one wall, which faces south.
fn ramp(slope: F64) -> Text { walls_csv("Ramp,{slope},180\n") }

const three_sets = sets_csv("J1,60,135,20\nJ2,60,225,20\nBedding,10,0,20\n")

// The first two meet the last two in lines that plunge at about 30°.
const held_rows = "45,125,35\n48,120,36\n45,235,35\n42,240,34\n"

// Their wedge plunges at 29.84°, so it slides only with a set's friction.
const held_pair = "45,125,35\n45,235,35\n"

fn refused(message: Str) -> CommandResult {
  CommandResult { exit_code: 2, stderr: "wedgecheck: {message}\n" }
}

fn refused_for_line_break(file: Str, line: Int) -> CommandResult {
  refused(
    "{file}: a cell or heading holds a line break, on line {line}"
      + " (one line is one row, so look for ditto marks or a note of several lines)"
  )
}

test "each wall gets its own counts" with scenarios {
  stdout = """
    4 fractures make 6 pairs. Those under 2° apart are too nearly parallel to judge.

    North: 62.5° slope, facing 180°
      able to slide        2  33.34%
      too nearly parallel  1  16.67%
      unable to slide      3  50.00%

      slope  able to slide   share
      62.5°              2  33.34%  ██████████████████████████████
        60°              2  33.34%  ██████████████████████████████
        55°              2  33.34%  ██████████████████████████████
        50°              0   0.00%

    South: 45° slope, facing 0°
      able to slide        0   0.00%
      too nearly parallel  1  16.67%
      unable to slide      5  83.33%

      slope  able to slide  share
        45°              0  0.00%

    """

  with_tool(() => {
    expect run_command("f.csv w.csv") == CommandResult { stdout }
  })
}

test "--step changes which slopes are listed" with scenarios {
  with_tool(() => {
    lines = run_command("f.csv w.csv --step 3").stdout.lines().map(line => Text(line.trim()))
    expect lines[8..14].map(line => Text(line.cut(' ').0)).join(" ") == "62.5° 60° 57° 54° 51° 48°"
  })
}

test "--parallel changes which pairs are judged" with scenarios {
  with_tool(() => {
    expect run_command("f.csv w.csv --parallel 80").stdout.contains("parallel  6  100.00%")
    expect run_command("f.csv w.csv --parallel 0").exit_code == 2
  })
}

test "a wall that's over the threshold gets the steepest slope that meets it" with scenarios {
  with_tool(() => {
    ran = run_command("f.csv w.csv --threshold 1")
    expect ran.exit_code == 1
    expect ran.stdout.contains(
      "Over the threshold of 1 pair. Suggested slope: 50°.\n"
        + "  Checked pair by pair at 50°: 1 pair able to slide or too nearly parallel (16.67%).\n"
    )
    expect ran.stdout.contains("Meets the threshold of 1 pair as it stands.")
    expect run_command("f.csv w.csv --threshold 50%").exit_code == 0
    expect run_command("f.csv w.csv --threshold 49.9999%").exit_code == 1
    expect run_command("f.csv w.csv --threshold lots").exit_code == 2
  })
}

test "pairs that can't be judged count against the threshold, unless ignored" with scenarios {
  with_tool(() => {
    counted = run_command("f.csv w.csv --threshold 0")
    expect counted.exit_code == 1 and counted.stdout.count("no flatter slope meets it") == 2
    expect counted.stdout.contains("See --ignore-parallel")
    expect run_command("f.csv w.csv --threshold 0 --ignore-parallel").stdout
      .contains("at 50°: 0 pairs able to slide (0.00% of those judged).")
    unjudged = run_command("f.csv w.csv --threshold 9 --ignore-parallel --parallel 80")
    expect unjudged.exit_code == 1 and unjudged.stdout.contains("no pair can be judged")
    expect run_command("f.csv w.csv --ignore-parallel").exit_code == 2
  })
}

test "--wedges lists the pairs that can slide" with scenarios {
  expected = """
    wall,first,second,trend,plunge,friction
    North,A,C,180.00,50.77,30
    North,B,C,180.00,50.77,35

    """

  with_tool(() => {
    expect run_command("f.csv w.csv --wedges out.csv").exit_code == 0
    expect read_file("out.csv") == expected
    expect run_command("f.csv w.csv --wedges /dev/stdout").stdout == expected
    expect run_command("f.csv w.csv --wedges missing/out.csv").exit_code == 3
  })
}

test "--plot saves a sheet, which the list of wedges can't overwrite" with scenarios {
  with_tool(() => {
    expect run_command("f.csv w.csv --plot p.svg") == run_command("f.csv w.csv")
    expect read_file("p.svg") is some(svg) and svg.contains("South: 45° slope")
    both = run_command("f.csv w.csv --plot both --wedges both")
    expect both.exit_code == 2
    expect both.stderr
      == "wedgecheck: writing both would overwrite both, so the list wasn't saved\n"
    expect read_file("both") == read_file("p.svg")
  })
}

test "an output on standard output is alone, and the whole report moves aside" with scenarios {
  (option, other) = each(("--plot", "--wedges"), ("--wedges", "--plot"))
  name = each("/dev/stdout", "/dev/fd/1")
  command = "f.csv w.csv --threshold {each(1, 6)}"
  with_tool(() => {
    write_file("f.csv", "{four_fractures}\nE,50,180,30")
    usual = run_command("{command} {option} saved")
    stdout = read_file("saved") else panic("it was saved")
    expect usual.stdout.contains("Warning")
    expect run_command("{command} {option} {name}")
      == CommandResult { exit_code: usual.exit_code, stdout, stderr: usual.stdout }

    both = run_command("{command} {option} {name} {other} /dev/stdout")
    expect both.exit_code == 2 and both.stdout == ""
  })
}

test "an output never overwrites an input" with scenarios {
  with_tool(() => {
    expect run_command("f.csv w.csv --wedges ./f.csv")
      == refused("writing ./f.csv would overwrite f.csv")
    expect run_command("f.csv w.csv --plot w.csv") == refused("writing w.csv would overwrite w.csv")
    expect read_file("f.csv") == four_fractures and read_file("w.csv") == two_walls
  })
}

test "bad input stops the run before anything is printed" with scenarios {
  with_tool(() => {
    write_file("bad.csv", "{four_fractures}\nE,95,0,30\n")
    expect run_command("bad.csv w.csv") == refused("bad.csv: dip: must be from 0 to 90, on line 6")
    expect run_command("f.csv x.csv") == refused("x.csv: no such file or folder")
  })
}

test "ditto marks in a column of notes don't hide a fracture" with scenarios {
  // The last two make a wedge that slides out of the north wall.
  dittos = "dip,dip_direction,friction,note\n10,0,30,wet\n60,135,30,\"\n60,225,30,\"\n"
  with_tool(() => {
    write_file("dittos.csv", dittos)
    expect run_command("dittos.csv w.csv --threshold 0") == refused_for_line_break("dittos.csv", 3)
  })
}

test "a wall that meets the threshold still gets its warning" with scenarios {
  stdout = """
    2 fractures make 1 pair. Those under 2° apart are too nearly parallel to judge.

    Ramp: 62.5° slope, facing 180°
      able to slide        0    0.00%
      too nearly parallel  0    0.00%
      unable to slide      1  100.00%

      slope  able to slide  share
      62.5°              0  0.00%

      Meets the threshold of 0 pairs as it stands.
      Checked pair by pair at 62.5°: 0 pairs able to slide or too nearly parallel (0.00%).

      Warning: 1 of 2 fractures could slide alone at 62.5°.
      None could at 49°.

    """

  with_tool(() => {
    ran = run_on(fractures_csv("50,180,30\n85,200,30\n"), ramp(62.5), "--threshold 0")
    expect ran == CommandResult { stdout }
  })
}

test "a warning counts the fractures again at the suggested slope" with scenarios {
  stdout = """
    4 fractures make 6 pairs. Those under 2° apart are too nearly parallel to judge.

    Ramp: 65° slope, facing 180°
      able to slide        4  66.67%
      too nearly parallel  0   0.00%
      unable to slide      2  33.33%

      slope  able to slide   share
        65°              4  66.67%  ██████████████████████████████
        60°              4  66.67%  ██████████████████████████████
        45°              1  16.67%  ████████
        30°              0   0.00%

      Over the threshold of 1 pair. Suggested slope: 50°.
      Checked pair by pair at 50°: 1 pair able to slide or too nearly parallel (16.67%).

      Warning: 2 of 4 fractures could slide alone at 65°.
      At the suggested 50°, 1 could.
      None could at 35°.

    """

  with_tool(() => {
    ran = run_on(
      fractures_csv("60,135,30\n60,225,30\n58,180,30\n35,170,30\n"),
      ramp(65.0),
      "--threshold 1 --step 15",
    )
    expect ran == CommandResult { exit_code: 1, stdout }
  })
}

test "a fracture that faces aside is a warning only for the walls that it comes out of"
    with scenarios {
  stdout = """
    2 fractures make 1 pair. Those under 2° apart are too nearly parallel to judge.

    North: 60° slope, facing 180°
      able to slide        0    0.00%
      too nearly parallel  0    0.00%
      unable to slide      1  100.00%

      slope  able to slide  share
        60°              0  0.00%

      Warning: 1 of 2 fractures could slide alone at 60°.
      None could at 59°.

    Low: 59° slope, facing 180°
      able to slide        0    0.00%
      too nearly parallel  0    0.00%
      unable to slide      1  100.00%

      slope  able to slide  share
        59°              0  0.00%

    South: 90° slope, facing 0°
      able to slide        0    0.00%
      too nearly parallel  0    0.00%
      unable to slide      1  100.00%

      slope  able to slide  share
        90°              0  0.00%

    """

  with_tool(() => {
    ran = run_on(
      fractures_csv("40,240,30\n10,100,30\n"),
      walls_csv("North,60,180\nLow,59,180\nSouth,90,0\n"),
    )
    expect ran == CommandResult { stdout }
  })
}

test "fractures exactly at the wall's slope or their friction angle are in the warning"
    with scenarios {
  stdout = """
    4 fractures make 6 pairs. Those under 2° apart are too nearly parallel to judge.

    West: 60° slope, facing 90°
      able to slide        0   0.00%
      too nearly parallel  1  16.67%
      unable to slide      5  83.33%

      slope  able to slide  share
        60°              0  0.00%

      Warning: 2 of 4 fractures could slide alone at 60°.
      None could at 44°.

    """

  with_tool(() => {
    ran = run_on(
      fractures_csv("45,90,45\n60,90,30\n40,90,40.01\n60.01,90,20\n"),
      walls_csv("West,60,90\n"),
    )
    expect ran == CommandResult { stdout }
  })
}

test "no slope stops a level fracture with no friction" with scenarios {
  stdout = """
    2 fractures make 1 pair. Those under 2° apart are too nearly parallel to judge.

    Cut: 90° slope, facing 180°
      able to slide        1  100.00%
      too nearly parallel  0    0.00%
      unable to slide      0    0.00%

      slope  able to slide    share
        90°              1  100.00%  ██████████████████████████████

      Warning: 2 of 2 fractures could slide alone at 90°.
      No flatter slope stops them all.

    Bench: 70° slope, facing 180°
      able to slide        1  100.00%
      too nearly parallel  0    0.00%
      unable to slide      0    0.00%

      slope  able to slide    share
        70°              1  100.00%  ██████████████████████████████

      Warning: 1 of 2 fractures could slide alone at 70°.
      No flatter slope stops them all.

    """

  with_tool(() => {
    ran = run_on(
      fractures_csv("0,0,0\n90,45,30\n"),
      walls_csv("Cut,90,180\nBench,70,180\n"),
      "--step 45",
    )
    expect ran == CommandResult { stdout }
  })
}

test "the slope at which none could slide alone may be steeper than the suggested one"
    with scenarios {
  stdout = """
    3 fractures make 3 pairs. Those under 2° apart are too nearly parallel to judge.

    Ramp: 65° slope, facing 180°
      able to slide        3  100.00%
      too nearly parallel  0    0.00%
      unable to slide      0    0.00%

      slope  able to slide    share
        65°              3  100.00%  ██████████████████████████████
        60°              3  100.00%  ██████████████████████████████
        45°              0    0.00%

      Over the threshold of 0 pairs. Suggested slope: 50°.
      Checked pair by pair at 50°: 0 pairs able to slide or too nearly parallel (0.00%).

      Warning: 1 of 3 fractures could slide alone at 65°.
      At the suggested 50°, 0 could.
      None could at 57°.

    """

  with_tool(() => {
    ran = run_on(
      fractures_csv("60,135,30\n60,225,30\n58,180,30\n"),
      ramp(65.0),
      "--threshold 0 --step 15",
    )
    expect ran == CommandResult { exit_code: 1, stdout }
  })
}

test "a list on standard output has it to itself" with scenarios {
  with_tool(() => {
    ran = run_on(
      fractures_csv("60,135,30\n60,225,30\n"),
      ramp(62.5),
      "--threshold 0 --wedges /dev/stdout",
    )
    expect ran.stdout
      == "wall,first,second,trend,plunge,friction\nRamp,line 2,line 3,180.00,50.77,30\n"
    expect ran.exit_code == 1 and ran.stderr.contains("Suggested")
  })
}

test "a warning's counts have commas" with scenarios {
  rows = "60,135,30\n60,225,30\n" + "35,180,30\n".repeat(1200) + "58,180,30\n"
  with_tool(() => {
    ran = run_on(fractures_csv(rows), ramp(65.0), "--threshold 2400 --ignore-parallel")
    expect ran.stdout.ends_with(
      "\n\n  Warning: 1,201 of 1,203 fractures could slide alone at 65°.\n"
        + "  At the suggested 50°, 1,200 could.\n  None could at 34°.\n"
    )
  })
}

test "the size of every set follows the report's first line" with scenarios {
  with_tool(() => {
    rows = "60,135,30\n".repeat(1200) + "40,180,30\n"
    ran = run_on(fractures_csv(rows), ramp(65.0), sets: sets_csv("J1,60,135,20\nJ\t2,60,225,20\n"))
    expect ran.stdout.lines()[1] == "By set: 1,200 in J1, 0 in J\u{fffd}2, 1 in other."
  })
}

test "a bad file of sets stops the run, and is named" with scenarios {
  rows = "60,135,30\n54,142,30\n60,225,30\n66,218,30\n"
  with_tool(() => {
    expect run_on(fractures_csv(rows), ramp(65.0), sets: sets_csv("J1,60,135,20\nJ1,60,225,20\n"))
      == refused("s.csv: name: an earlier set is also called J1, on line 3")
    expect run_on(fractures_csv(rows), ramp(65.0), sets: sets_csv("J1,60,135,0\n"))
      == refused("s.csv: radius: must be above 0 and at most 90, on line 2")
    expect run_command("f.csv w.csv --sets x.csv") == refused("x.csv: no such file or folder")
  })
}

test "an output never overwrites the sets" with scenarios {
  option = each("--plot", "--wedges")
  with_tool(() => {
    expect run_on(
      fractures_csv("60,135,30\n60,225,30\n"),
      ramp(65.0),
      "{option} ./s.csv",
      sets: three_sets,
    ) == refused("writing ./s.csv would overwrite s.csv")
    expect read_file("s.csv") == three_sets
  })
}

test "a warning is counted by set as the wall stands, and not at the suggestion" with scenarios {
  with_tool(() => {
    rows = "60,135,30\n60,225,30\n58,180,30\n35,170,30\n10,0,30\n"
    expect run_on(
      fractures_csv(rows),
      walls_csv("Ramp,70,190\n"),
      "--threshold 1",
      sets: three_sets,
    ).stdout
      .ends_with(
        "\n\n  Warning: 3 of 5 fractures could slide alone at 70°.\n"
          + "  By set: 0 in J1, 1 in J2, 0 in Bedding, 2 in other.\n"
          + "  At the suggested 51°, 1 could.\n  None could at 36°.\n"
      )
  })
}

test "each wall gets a table of its pairs by set" with scenarios {
  stdout = """
    6 fractures make 15 pairs. Those under 2° apart are too nearly parallel to judge.
    By set: 2 in J1, 2 in J2, 1 in Bedding, 1 in other.

    Ramp: 65° slope, facing 180°
      able to slide        9  60.00%
      too nearly parallel  0   0.00%
      unable to slide      6  40.00%

      slope  able to slide   share
        65°              9  60.00%  ██████████████████████████████
        60°              9  60.00%  ██████████████████████████████
        45°              5  33.34%  █████████████████
        30°              0   0.00%

      sets             able  parallel  unable  share of judged
      J1 + J1             1         0       0          100.00%
      J1 + J2             4         0       0          100.00%
      J1 + other          2         0       0          100.00%
      J2 + other          2         0       0          100.00%
      J1 + Bedding        0         0       2            0.00%
      J2 + J2             0         0       1            0.00%
      J2 + Bedding        0         0       2            0.00%
      Bedding + other     0         0       1            0.00%

      Warning: 2 of 6 fractures could slide alone at 65°.
      By set: 1 in J1, 0 in J2, 0 in Bedding, 1 in other.
      None could at 39°.

    South: 55° slope, facing 0°
      able to slide         0    0.00%
      too nearly parallel   0    0.00%
      unable to slide      15  100.00%

      slope  able to slide  share
        55°              0  0.00%

      sets             able  parallel  unable  share of judged
      J1 + J1             0         0       1            0.00%
      J1 + J2             0         0       4            0.00%
      J1 + Bedding        0         0       2            0.00%
      J1 + other          0         0       2            0.00%
      J2 + J2             0         0       1            0.00%
      J2 + Bedding        0         0       2            0.00%
      J2 + other          0         0       2            0.00%
      Bedding + other     0         0       1            0.00%

    """

  rows = "60,135,30\n54,142,30\n60,225,30\n66,218,30\n10,0,25\n40,180,30\n"
  with_tool(() => {
    ran = run_on(
      fractures_csv(rows),
      walls_csv("Ramp,65,180\nSouth,55,0\n"),
      "--step 15",
      sets: three_sets,
    )
    expect ran == CommandResult { stdout }
  })
}

test "a steep set takes fractures that dip the other way, and an unused set has no row"
    with scenarios {
  stdout = """
    6 fractures make 15 pairs. Those under 2° apart are too nearly parallel to judge.
    By set: 4 in Upright, 1 in East, 0 in Unused, 1 in other.

    Ramp: 60° slope, facing 180°
      able to slide        5  33.34%
      too nearly parallel  1   6.67%
      unable to slide      9  60.00%

      slope  able to slide   share
        60°              5  33.34%  ██████████████████████████████
        30°              0   0.00%

      sets               able  parallel  unable  share of judged
      Upright + other       4         0       0          100.00%
      East + other          1         0       0          100.00%
      Upright + Upright     0         0       6            0.00%
      Upright + East        0         1       3            0.00%

    """

  rows = "88,90,30\n88,270,30\n73,90,30\n72.9,90,30\n80,90,30\n40,180,45\n"
  with_tool(() => {
    ran = run_on(
      fractures_csv(rows),
      ramp(60.0),
      "--step 30",
      sets: sets_csv("Upright,88,90,15\nEast,70,90,15\nUnused,20,300,5\n"),
    )
    expect ran == CommandResult { stdout }
  })
}

test "a threshold that's a number of pairs holds no row" with scenarios {
  stdout = """
    10 fractures make 45 pairs. Those under 2° apart are too nearly parallel to judge.
    By set: 2 in J1, 2 in J2, 6 in Bedding, 0 in other.

    Ramp: 65° slope, facing 180°
      able to slide         5  11.12%
      too nearly parallel   0   0.00%
      unable to slide      40  88.88%

      slope  able to slide   share
        65°              5  11.12%  ██████████████████████████████
        60°              5  11.12%  ██████████████████████████████
        45°              1   2.23%  ██████
        30°              0   0.00%

      sets               able  parallel  unable  share of judged
      J1 + J1               1         0       0          100.00%
      J1 + J2               4         0       0          100.00%
      J1 + Bedding          0         0      12            0.00%
      J2 + J2               0         0       1            0.00%
      J2 + Bedding          0         0      12            0.00%
      Bedding + Bedding     0         0      15            0.00%

      Meets the threshold of 5 pairs as it stands.
      Checked pair by pair at 65°: 5 pairs able to slide or too nearly parallel (11.12%).

      Warning: 1 of 10 fractures could slide alone at 65°.
      By set: 1 in J1, 0 in J2, 0 in Bedding, 0 in other.
      None could at 60°.

    """

  rows = "60,135,30\n54,142,30\n60,225,30\n66,218,30\n"
    + "10,0,25\n14,20,25\n6,340,25\n17,350,25\n12,45,25\n8,70,25\n"
  with_tool(() => {
    ran = run_on(fractures_csv(rows), ramp(65.0), "--threshold 5 --step 15", sets: three_sets)
    expect ran == CommandResult { stdout }
  })
}

test "a row with none judged comes last, and isn't held to the threshold" with scenarios {
  stdout = """
    5 fractures make 10 pairs. Those under 2° apart are too nearly parallel to judge.
    By set: 2 in J1, 0 in J2, 2 in Bedding, 1 in other.

    Ramp: 65° slope, facing 180°
      able to slide        0   0.00%
      too nearly parallel  1  10.00%
      unable to slide      9  90.00%

      slope  able to slide  share
        65°              0  0.00%

      sets               able  parallel  unable  share of judged
      J1 + Bedding          0         0       4            0.00%
      J1 + other            0         0       2            0.00%
      Bedding + Bedding     0         0       1            0.00%
      Bedding + other       0         0       2            0.00%
      J1 + J1               0         1       0                -

      Meets the threshold of 10% as it stands.
      Checked pair by pair at 65°: 1 pair able to slide or too nearly parallel (10.00%).

    """

  rows = "60,135,30\n60,136,30\n10,0,25\n16,10,25\n50,20,30\n"
  with_tool(() => {
    ran = run_on(fractures_csv(rows), ramp(65.0), "--threshold 10%", sets: three_sets)
    expect ran == CommandResult { stdout }
  })
}

test "parallel pairs still count against the whole wall" with scenarios {
  stdout = """
    5 fractures make 10 pairs. Those under 2° apart are too nearly parallel to judge.
    By set: 2 in J1, 0 in J2, 2 in Bedding, 1 in other.

    Ramp: 65° slope, facing 180°
      able to slide        0   0.00%
      too nearly parallel  1  10.00%
      unable to slide      9  90.00%

      slope  able to slide  share
        65°              0  0.00%

      sets               able  parallel  unable  share of judged
      J1 + Bedding          0         0       4            0.00%
      J1 + other            0         0       2            0.00%
      Bedding + Bedding     0         0       1            0.00%
      Bedding + other       0         0       2            0.00%
      J1 + J1               0         1       0                -

      Over the threshold of 5%, and no flatter slope meets it.
      Even at 1°: 1 pair able to slide or too nearly parallel (10.00%).
      No slope clears a pair that's too nearly parallel. See --ignore-parallel.

    """

  rows = "60,135,30\n60,136,30\n10,0,25\n16,10,25\n50,20,30\n"
  with_tool(() => {
    ran = run_on(fractures_csv(rows), ramp(65.0), "--threshold 5%", sets: three_sets)
    expect ran == CommandResult { exit_code: 1, stdout }
  })
}

test "a row that's over a share flattens a wall that would meet it as a whole" with scenarios {
  stdout = """
    10 fractures make 45 pairs. Those under 2° apart are too nearly parallel to judge.
    By set: 2 in J1, 2 in J2, 6 in Bedding, 0 in other.

    Ramp: 65° slope, facing 180°
      able to slide         4   8.89%
      too nearly parallel   0   0.00%
      unable to slide      41  91.11%

      slope  able to slide  share
        65°              4  8.89%  ██████████████████████████████
        60°              4  8.89%  ██████████████████████████████
        45°              0  0.00%

      sets               able  parallel  unable  share of judged
      J1 + J2               4         0       0          100.00%
      J1 + J1               0         0       1            0.00%
      J1 + Bedding          0         0      12            0.00%
      J2 + J2               0         0       1            0.00%
      J2 + Bedding          0         0      12            0.00%
      Bedding + Bedding     0         0      15            0.00%

      Over the threshold of 25%. Suggested slope: 50°.
      Checked pair by pair at 50°: 1 pair able to slide or too nearly parallel (2.23%).
      Highest share at 50°: J1 + J2, 1 of 4 judged (25.00%).

      Warning: 1 of 10 fractures could slide alone at 65°.
      By set: 1 in J1, 0 in J2, 0 in Bedding, 0 in other.
      At the suggested 50°, 0 could.
      None could at 62°.

    """

  rows = "60,135,30\n54,135,30\n60,225,30\n66,225,30\n"
    + "10,0,25\n14,20,25\n6,340,25\n17,350,25\n12,45,25\n8,70,25\n"
  with_tool(() => {
    ran = run_on(fractures_csv(rows), ramp(65.0), "--threshold 25% --step 15", sets: three_sets)
    expect ran == CommandResult { exit_code: 1, stdout }
  })
}

test "flat joints dilute the wall's share, but not a row's" with scenarios {
  rows = "60,135,30\n60,225,30\n58,180,30\n" + "10,0,25\n".repeat(40)
  options = "--threshold 5% --ignore-parallel"
  with_tool(() => {
    expect run_on(fractures_csv(rows), ramp(65.0), options).exit_code == 0
    ran = run_on(fractures_csv(rows), ramp(65.0), "{options} --plot p.svg", sets: three_sets)
    expect ran.exit_code == 1 and ran.stdout.contains("Suggested slope: 50°.")
    expect ran.stdout.contains("At the suggested 50°, 0 could.")
    expect not ran.stdout.contains("Highest share")
    expect read_file("p.svg") is some(svg) and svg.contains("suggested slope, 50°")
    expect read_file("p.svg") is some(sheet) and sheet.contains(">Bedding<")
  })
}

test "the highest share is given for a wall that meets it, and for one that can't" with scenarios {
  // The first three meet in a level line, which slides at any slope.
  rows = "60,135,0\n60,135,0\n60,315,0\n" + "10,0,25\n"
  with_tool(() => {
    expect run_on(
      fractures_csv(rows),
      walls_csv("Ramp,65,90\n"),
      "--threshold 99%",
      sets: three_sets,
    ).stdout
      .contains(
        "  Over the threshold of 99%, and no flatter slope meets it.\n"
          + "  Even at 1°: 3 pairs able to slide or too nearly parallel (50.00%).\n"
          + "  Highest share at 1°: J1 + other, 2 of 2 judged (100.00%).\n"
          + "  No slope clears a pair that's too nearly parallel."
      )
    met = run_on(
      fractures_csv(rows),
      walls_csv("Ramp,62.5,90\n"),
      "--threshold 100%",
      sets: three_sets,
    )
    expect met.exit_code == 0
    expect met.stdout.contains(").\n  Highest share at 62.5°: J1 + Bedding, 2 of 2 judged")
  })
}

test "the list of wedges names each fracture's set" with scenarios {
  expected = """
    wall,first,second,trend,plunge,friction,first_set,second_set
    Ramp,A,B,180.00,50.77,30,J2,J1
    Ramp,A,C,162.52,38.67,30,J2,other
    Ramp,B,C,197.48,38.67,30,J1,other

    """

  with_tool(() => {
    ran = run_on(
      "id,dip,dip_direction,friction\nA,60,225,30\nB,60,135,32\nC,40,180,30\n",
      ramp(65.0),
      "--wedges /dev/stdout",
      sets: three_sets,
    )
    expect ran.exit_code == 0 and ran.stdout == expected
    expect run_command("f.csv w.csv --sets s.csv --wedges out.csv").exit_code == 0
    expect read_file("out.csv") == expected

    write_file("s.csv", sets_csv("=J1,60,135,20\n"))
    expect run_command("f.csv w.csv --sets s.csv --wedges /dev/stdout").stdout.count("'=J1") == 2
  })
}

test "a set's bad friction stops the run, and the file and the fault are named" with scenarios {
  (cell, fault) = each(("clay", "must be a number"), ("90.5", "must be from 0 to 90"))
  with_tool(() => {
    expect run_on(
      fractures_csv(held_rows),
      ramp(60.0),
      sets: friction_sets_csv("J1,45,125,15,\nJ2,45,235,15,{cell}\n"),
    ) == refused("s.csv: friction: {fault}, on line 3")
  })
}

test "a column of empty frictions changes nothing" with scenarios {
  stdout = """
    4 fractures make 6 pairs. Those under 2° apart are too nearly parallel to judge.
    By set: 2 in J1, 2 in J2, 0 in other.

    Ramp: 60° slope, facing 180°
      able to slide        0    0.00%
      too nearly parallel  0    0.00%
      unable to slide      6  100.00%

      slope  able to slide  share
        60°              0  0.00%

      sets     able  parallel  unable  share of judged
      J1 + J1     0         0       1            0.00%
      J1 + J2     0         0       4            0.00%
      J2 + J2     0         0       1            0.00%

    """

  with_tool(() => {
    ran = run_on(
      fractures_csv(held_rows),
      ramp(60.0),
      "--step 15",
      sets: sets_csv("J1,45,125,15\nJ2,45,235,15\n"),
    )
    expect ran == CommandResult { stdout }

    write_file("s.csv", "Friction,name,dip,dip_direction,radius\n,J1,45,125,15\n  ,J2,45,235,15\n")
    expect run_command("f.csv w.csv --sets s.csv --step 15") == ran
  })
}

test "the counts and the suggestion go by a set's friction" with scenarios {
  stdout = """
    5 fractures make 10 pairs. Those under 2° apart are too nearly parallel to judge.
    By set: 2 in J1, 2 in J2, 1 in Bedding, 0 in other.
    Friction by set: 22° in J2.

    Ramp: 60° slope, facing 180°
      able to slide        4  40.00%
      too nearly parallel  0   0.00%
      unable to slide      6  60.00%

      slope  able to slide   share
        60°              4  40.00%  ██████████████████████████████
        45°              4  40.00%  ██████████████████████████████
        30°              4  40.00%  ██████████████████████████████
        15°              0   0.00%

      sets          able  parallel  unable  share of judged
      J1 + J2          4         0       0          100.00%
      J1 + J1          0         0       1            0.00%
      J1 + Bedding     0         0       2            0.00%
      J2 + J2          0         0       1            0.00%
      J2 + Bedding     0         0       2            0.00%

    """

  suggestion = "\n  Over the threshold of 0 pairs. Suggested slope: 26°.\n"
    + "  Checked pair by pair at 26°: 0 pairs able to slide or too nearly parallel (0.00%).\n"
  (rows, set_rows) = (held_rows + "10,0,30\n", "J1,45,125,15,\nJ2,45,235,15,22\nBedding,10,0,15,\n")
  with_tool(() => {
    expect run_on(fractures_csv(rows), ramp(60.0), "--step 15", sets: friction_sets_csv(set_rows))
      == CommandResult { stdout }
    expect run_on(
      fractures_csv(rows),
      ramp(60.0),
      "--step 15 --threshold 0",
      sets: friction_sets_csv(set_rows),
    ) == CommandResult { exit_code: 1, stdout: stdout + suggestion }
  })
}

test "a warning goes by a set's friction, and has no line for it" with scenarios {
  stdout = """
    4 fractures make 6 pairs. Those under 2° apart are too nearly parallel to judge.
    By set: 1 in J2, 2 in Bedding, 1 in other.
    Friction by set: 22° in J2, 18.5° in Bedding.

    Ramp: 60° slope, facing 180°
      able to slide        3  50.00%
      too nearly parallel  0   0.00%
      unable to slide      3  50.00%

      slope  able to slide   share
        60°              3  50.00%  ██████████████████████████████
        45°              3  50.00%  ██████████████████████████████
        30°              3  50.00%  ██████████████████████████████
        15°              0   0.00%

      sets               able  parallel  unable  share of judged
      J2 + Bedding          2         0       0          100.00%
      Bedding + other       1         0       1           50.00%
      J2 + other            0         0       1            0.00%
      Bedding + Bedding     0         0       1            0.00%

      Over the threshold of 10%. Suggested slope: 19°.
      Checked pair by pair at 19°: 0 pairs able to slide or too nearly parallel (0.00%).

      Warning: 2 of 4 fractures could slide alone at 60°.
      By set: 0 in J2, 2 in Bedding, 0 in other.
      At the suggested 19°, 0 could.
      None could at 20°.

    """

  rows = "24,180,30\n20,170,28\n80,90,35\n26,260,30\n"
  set_rows = "J2,80,90,15,22\nBedding,22,180,15,18.5\n"
  with_tool(() => {
    expect run_on(
      fractures_csv(rows),
      ramp(60.0),
      "--step 15 --threshold 10%",
      sets: friction_sets_csv(set_rows),
    ) == CommandResult { exit_code: 1, stdout }
  })
}

test "the list and the plot go by a set's friction" with scenarios {
  expected = """
    wall,first,second,trend,plunge,friction,first_set,second_set
    Ramp,A,B,180.00,29.84,22,J1,J2
    Ramp,A,D,140.78,43.90,31,J1,other
    Ramp,B,C,197.67,38.49,22,J2,J1
    Ramp,C,D,163.80,56.62,31,J1,other

    """

  with_tool(() => {
    ran = run_on(
      "id,dip,dip_direction,friction\nA,45,125,35\nB,45,235,35\nC,60,135,32\nD,62,200,31\n",
      ramp(60.0),
      "--wedges /dev/stdout --plot p.svg",
      sets: friction_sets_csv("J1,50,130,20,\nJ2,45,235,15,22\n"),
    )
    expect ran.exit_code == 0 and ran.stdout == expected
    expect read_file("p.svg") is some(svg) and svg.contains("lowest friction, 22°")
  })
}

test "the friction of a set with no fractures is given, and changes nothing else" with scenarios {
  stdout = """
    4 fractures make 6 pairs. Those under 2° apart are too nearly parallel to judge.
    By set: 2 in J1, 2 in J2, 0 in Fault, 0 in other.
    Friction by set: 0° in Fault.

    Ramp: 60° slope, facing 180°
      able to slide        0    0.00%
      too nearly parallel  0    0.00%
      unable to slide      6  100.00%

      slope  able to slide  share
        60°              0  0.00%

      sets     able  parallel  unable  share of judged
      J1 + J1     0         0       1            0.00%
      J1 + J2     0         0       4            0.00%
      J2 + J2     0         0       1            0.00%

    """

  set_rows = "J1,45,125,15,\nJ2,45,235,15,\nFault,45,230,20,0\n"
  with_tool(() => {
    ran = run_on(
      fractures_csv(held_rows),
      ramp(60.0),
      "--step 15 --plot p.svg",
      sets: friction_sets_csv(set_rows),
    )
    expect ran == CommandResult { stdout }
    expect read_file("p.svg") is some(svg) and svg.contains("lowest friction, 34°")
  })
}

test "a set's higher friction doesn't clear a wall" with scenarios {
  (rows, options) = ("45,125,22\n45,235,22\n", "--threshold 0")
  with_tool(() => {
    before =
      run_on(fractures_csv(rows), ramp(60.0), options, sets: friction_sets_csv("J\t1,45,180,50,\n"))
    after = run_on(
      fractures_csv(rows),
      ramp(60.0),
      options,
      sets: friction_sets_csv("J\t1,45,180,50,40\n"),
    )
    expect before.exit_code == 1 and after.exit_code == 1
    expect after.stdout
      == before.stdout.replace("other.\n\n", "other.\nFriction by set: 40° in J\u{fffd}1.\n\n")
  })
}

test "a set's lower friction doesn't clear a wall that has no pair to judge" with scenarios {
  // They're exactly 2° apart, and meet in a level line, which slides only with no friction.
  (rows, options) = ("70,180,30\n72,180,30\n", "--threshold 1 --ignore-parallel")
  with_tool(() => {
    expect run_on(fractures_csv(rows), ramp(60.0), options).exit_code == 1
    ran = run_on(
      fractures_csv(rows),
      ramp(60.0),
      options,
      sets: friction_sets_csv("J1,70,180,5,0\n"),
    )
    expect ran.exit_code == 1 and ran.stdout.contains("  able to slide        1  100.00%\n")
    expect ran.stdout.ends_with(
      "\n  Over the threshold of 1 pair, and no flatter slope meets it.\n"
        + "  Without the sets' friction, no pair can be judged at 60°.\n"
    )
  })
}

test "a wall whose pairs all slide may still meet a threshold that it met without sets"
    with scenarios {
  rows = each("70,180,0\n72,180,30\n", "45,125,35\n45,235,35\n")
  with_tool(() => {
    ran = run_on(
      fractures_csv(rows),
      ramp(60.0),
      "--threshold 1 --ignore-parallel",
      sets: friction_sets_csv("All,0,0,90,0\n"),
    )
    expect ran.exit_code == 0 and ran.stdout.contains("Meets the threshold of 1 pair as it stands.")
  })
}

const ditto_marks = """
  dip,dip_direction,friction,rock,infill,logger
  45,125,25,granite,clay,JB
  10,0,25,",","
  45,235,25,",","

  """

test "ditto marks in three columns don't hide a fracture or a wall" with scenarios {
  ditto_walls = "name,slope,dip_direction,bench,road,logger\n"
    + "South,60,0,B1,H1,JB\nEast,20,270,\",\",\"\nRamp,60,180,\",\",\"\n"
  with_tool(() => {
    expect run_on(ditto_marks, ramp(60.0), "--threshold 0") == refused_for_line_break("f.csv", 3)

    expect run_on(fractures_csv("45,125,25\n10,0,25\n45,235,25\n"), ditto_walls, "--threshold 0")
      == refused_for_line_break("w.csv", 3)
  })
}

test "a real note of several lines is refused too" with scenarios {
  text = "name,dip,dip_direction,radius,friction,note\nJ2,45,235,15,22,\"clay\nsee photo\"\n"
  with_tool(() => {
    expect run_on(fractures_csv(held_pair), ramp(60.0), "--threshold 0", sets: text)
      == refused_for_line_break("s.csv", 2)
  })
}

test "blank lines, and quoted cells within one line, are read" with scenarios {
  stdout = """
    3 fractures make 3 pairs. Those under 2° apart are too nearly parallel to judge.

    Ramp: 60° slope, facing 180°
      able to slide        1  33.34%
      too nearly parallel  0   0.00%
      unable to slide      2  66.66%

      slope  able to slide   share
        60°              1  33.34%  ██████████████████████████████
        45°              1  33.34%  ██████████████████████████████
        30°              1  33.34%  ██████████████████████████████
        15°              0   0.00%

      Over the threshold of 0 pairs. Suggested slope: 29°.
      Checked pair by pair at 29°: 0 pairs able to slide or too nearly parallel (0.00%).

    """

  marks = `,""""`.repeat(3)
  text = "dip,dip_direction,friction,rock,infill,logger\r\n"
    + "45,125,25,granite,\"clay, 2, wet\",JB\r\n\r\n10,0,25{marks}\r\n45,235,25{marks}\r\n"
  with_tool(() => {
    expect run_on(text, ramp(60.0), "--threshold 0 --step 15")
      == CommandResult { exit_code: 1, stdout }
  })
}

test "a set's friction is found under a heading that has a no-break space" with scenarios {
  stdout = """
    2 fractures make 1 pair. Those under 2° apart are too nearly parallel to judge.
    By set: 1 in J2, 1 in other.
    Friction by set: 22° in J2.

    Ramp: 60° slope, facing 180°
      able to slide        1  100.00%
      too nearly parallel  0    0.00%
      unable to slide      0    0.00%

      slope  able to slide    share
        60°              1  100.00%  ██████████████████████████████
        45°              1  100.00%  ██████████████████████████████
        30°              1  100.00%  ██████████████████████████████
        15°              0    0.00%

      sets        able  parallel  unable  share of judged
      J2 + other     1         0       0          100.00%

      Over the threshold of 0 pairs. Suggested slope: 29°.
      Checked pair by pair at 29°: 0 pairs able to slide or too nearly parallel (0.00%).

    """

  text = "name,dip,dip_direction,radius,friction\u{a0},Note,\nJ2,45,235,15,22,clay,\n"
  with_tool(() => {
    expect run_on(fractures_csv(held_pair), ramp(60.0), "--threshold 0 --step 15", sets: text)
      == CommandResult { exit_code: 1, stdout }

    write_file("f.csv", "\u{a0}dip,dip_direction,friction\n{held_pair}")
    expect run_command("f.csv w.csv --threshold 0 --step 15 --sets s.csv")
      == CommandResult { exit_code: 1, stdout }
  })
}

test "a set's friction under any other heading stops the run" with scenarios {
  (heading, fault) = each(
    ("friction_angle", `column 5, "friction_angle", isn't allowed`),
    ("Friction (deg)", `column 5, "Friction (deg)", isn't allowed`),
    ("", "column 5 has no heading, but isn't empty on line 2"),
  )

  allowed = "the columns may be name, dip, dip_direction, radius, friction, note"
  with_tool(() => {
    expect run_on(
      fractures_csv(held_pair),
      ramp(60.0),
      "--threshold 0",
      sets: "name,dip,dip_direction,radius,{heading}\nJ2,45,235,15,22\n",
    ) == refused("s.csv: {fault} ({allowed})")
  })
}

test "an option with a value can't be given twice, however it's written" with scenarios {
  (option, first, other) = each(
    ("--sets", "s.csv", "more.csv"),
    ("--threshold", "0", "5"),
    ("--parallel", "2", "3"),
    ("--step", "5", "15"),
    ("--plot", "a", "b"),
    ("--wedges", "a", "b"),
  )

  with_tool(() => {
    write_file("s.csv", friction_sets_csv("J2,45,235,15,22\n"))
    write_file("more.csv", sets_csv("J1,45,125,15\n"))
    for second in [first, other] {
      for (a, b) in [(" ", " "), (" ", "="), ("=", " "), ("=", "=")] {
        expect run_command("{option}{a}{first} f.csv w.csv {option}{b}{second}")
          == refused("{option} was given twice (see --help)")
      }
    }

    expect read_file("a") is none and read_file("b") is none
  })
}

test "a flag may be given twice, since nothing is dropped" with scenarios {
  command = "f.csv w.csv --threshold 2 --ignore-parallel"
  with_tool(() => {
    expect run_command("{command} --ignore-parallel") == run_command(command)
  })
}

const parallel_notice = "Pairs too nearly parallel to judge weren't held against the threshold."

// The words of each piece of text in the plot, in order.
fn plotted_words() -> List<Text> {
  svg = read_file("p.svg") else panic("it was saved")
  svg.split_text("</text>").map(piece => Text(piece.cut_last('>').1 else "").replace("&#39;", "'"))
}

test "a plot that clears a wall has its warning, and says what was ignored" with scenarios {
  options = "--threshold 0 --ignore-parallel --plot p.svg"
  with_tool(() => {
    expect run_on(fractures_csv("45,180,25\n45,181,25\n10,0,25\n"), ramp(60.0), options).exit_code
      == 0
    words = plotted_words()
    expect words.has("Meets the threshold of 0 pairs as it stands.")
    expect words.has("Warning: 2 of 3 fractures could slide alone at 60°.")
    expect words.has("None could at 44°.")
    expect words.has(parallel_notice)
  })
}

// Each wall's title, and then all that's concluded or warned about it. Every such line ends in a
// period, but so do the ones that only give evidence, which the plot leaves out.
fn verdicts_in(lines: [Text]) -> List<Text> {
  evidence = [
    "Checked pair", "Even at", "Highest share", "No slope clears", "By set", "Without the",
  ]
  first_wall = lines.find_where(line => line.starts_with("Wall ")) else panic("there are walls")
  lines[first_wall..]
    .filter(line => line.starts_with("Wall ") or line.ends_with("."))
    .filter(line => not evidence.any(start => line.starts_with(start)))
}

test "the plot concludes and warns just what the report does, wall by wall" (
  seed: u64,
  style: samples.Style,
) with scenarios {
  var rng = random.new(seed)
  surveyed = samples.fractures(edit rng, style, 2 + rng.below(5))
  faces = List.filled_by(1 + rng.below(5), _ => samples.wall(edit rng, style))
  given = samples.sets_with_friction(edit rng, style)
  thresholds = ["", "--threshold 1", "--threshold 30%", "--threshold 0 --ignore-parallel"]
  options = thresholds[rng.below(4)] + if rng.below(2) == 0 { " --sets s.csv" } else { "" }

  fracture_rows = surveyed.map(f => Text("{f.dip},{f.dip_direction},{f.friction}\n"))
  wall_rows =
    List.filled_by(faces.size, w => Text("Wall {w},{faces[w].slope},{faces[w].dip_direction}\n"))
  set_rows =
    given.map(s => Text("{s.name},{s.dip},{s.dip_direction},{s.radius},{s.friction else 90.0}\n"))

  with_tool(() => {
    write_file("s.csv", friction_sets_csv(set_rows.join("")))
    ran = run_on(
      fractures_csv(fracture_rows.join("")),
      walls_csv(wall_rows.join("")),
      "{options} --plot p.svg",
    )
    plotted = verdicts_in(plotted_words())
    expect plotted.filter(line => line != parallel_notice)
      == verdicts_in(ran.stdout.lines().map(line => Text(line.trim())))
    expect plotted.count(line => line == parallel_notice)
      == if options.contains("--ignore-parallel") { faces.size } else { 0 }
  })
}

const one_wedge = "id,dip,dip_direction,friction\nA,45,125,25\nB,45,235,25\n"
const wedge_list = "wall,first,second,trend,plunge,friction\nRamp,A,B,180.00,29.84,25\n"

fn write_old_outputs() {
  write_file("p.svg", "the last run's")
  write_file("old.csv", "the last run's")
}

test "the outputs are saved even if the report's reader has gone" with scenarios {
  with_tool(() => {
    write_file("f.csv", one_wedge)
    write_file("w.csv", ramp(60.0))
    write_old_outputs()
    process = scenarios.start_command("f.csv w.csv --threshold 0 --plot p.svg --wedges old.csv")
    process.close_output()
    _ = process.wait_for_exit(10s)
    expect read_file("p.svg") is some(svg) and svg.ends_with("</svg>\n")
    expect read_file("old.csv") == wedge_list
    expect process.exit_code() == 141 and process.stderr() == ""
  })
}

test "one output's failure doesn't stop the other, and each failure is named" with scenarios {
  command = "f.csv w.csv --threshold 0"
  no_plot = "wedgecheck: missing/p.svg: no such file or folder, so the plot wasn't saved\n"
  no_list = "wedgecheck: missing/l.csv: no such file or folder, so the list wasn't saved\n"
  with_tool(() => {
    write_old_outputs()
    report = run_on(one_wedge, ramp(60.0), "--threshold 0").stdout
    expect run_command("{command} --plot missing/p.svg --wedges old.csv").exit_code == 3
    expect read_file("old.csv") == wedge_list
    expect run_command("{command} --plot missing/p.svg --wedges /dev/stdout")
      == CommandResult { exit_code: 3, stdout: wedge_list, stderr: report + no_plot }
    expect run_command("{command} --plot missing/p.svg --wedges missing/l.csv")
      == CommandResult { exit_code: 3, stdout: report, stderr: no_plot + no_list }
  })
}

test "with --ignore-parallel, a share is of the pairs that were judged" with scenarios {
  stdout = """
    5 fractures make 10 pairs. Those under 2° apart are too nearly parallel to judge.

    Ramp: 65° slope, facing 180°
      able to slide        2  20.00%
      too nearly parallel  1  10.00%
      unable to slide      7  70.00%

      slope  able to slide   share
        65°              2  20.00%  ██████████████████████████████
        60°              2  20.00%  ██████████████████████████████
        45°              0   0.00%

      Over the threshold of 20%. Suggested slope: 51°.
      Checked pair by pair at 51°: 1 pair able to slide (11.12% of those judged).

    """

  with_tool(() => {
    ran = run_on(
      fractures_csv("60,135,30\n60,136,30\n60,225,30\n10,0,30\n20,90,30\n"),
      ramp(65.0),
      "--step 15 --threshold 20% --ignore-parallel",
    )
    expect ran == CommandResult { exit_code: 1, stdout }
  })
}

test "a pair exactly at the parallel angle is able to slide if it would slip" with scenarios {
  stdout = """
    3 fractures make 3 pairs. Those under 10° apart are too nearly parallel to judge.

    Cut: 90° slope, facing 180°
      able to slide        2  66.67%
      too nearly parallel  1  33.34%
      unable to slide      0   0.00%

      slope  able to slide   share
        90°              2  66.67%  ██████████████████████████████
        45°              0   0.00%

      Warning: 3 of 3 fractures could slide alone at 90°.
      None could at 89°.

    Bench: 70° slope, facing 180°
      able to slide        0   0.00%
      too nearly parallel  2  66.67%
      unable to slide      1  33.33%

      slope  able to slide  share
        70°              0  0.00%

    """

  with_tool(() => {
    ran = run_on(
      fractures_csv("90,90,30\n90,100,30\n90,109,30\n"),
      walls_csv("Cut,90,180\nBench,70,180\n"),
      "--step 45 --parallel 10",
    )
    expect ran == CommandResult { stdout }
  })
}

test "a wall stays over if only a set's friction lets its pair be judged" with scenarios {
  stdout = """
    2 fractures make 1 pair. Those under 2° apart are too nearly parallel to judge.
    By set: 2 in J1, 0 in other.
    Friction by set: 0° in J1.

    Ramp: 60° slope, facing 180°
      able to slide        1  100.00%
      too nearly parallel  0    0.00%
      unable to slide      0    0.00%

      slope  able to slide    share
        60°              1  100.00%  ██████████████████████████████

      sets     able  parallel  unable  share of judged
      J1 + J1     1         0       0          100.00%

      Over the threshold of 1 pair, and no flatter slope meets it.
      Without the sets' friction, no pair can be judged at 60°.

    """

  with_tool(() => {
    ran = run_on(
      fractures_csv("70,180,30\n72,180,30\n"),
      ramp(60.0),
      "--step 15 --threshold 1 --ignore-parallel",
      sets: friction_sets_csv("J1,70,180,5,0\n"),
    )
    expect ran == CommandResult { exit_code: 1, stdout }
  })
}

test "where two sets overlap, the later one's friction doesn't reach the fracture" with scenarios {
  stdout = """
    2 fractures make 1 pair. Those under 2° apart are too nearly parallel to judge.
    By set: 1 in Wide, 0 in J2, 1 in other.
    Friction by set: 22° in J2.

    Ramp: 60° slope, facing 180°
      able to slide        0    0.00%
      too nearly parallel  0    0.00%
      unable to slide      1  100.00%

      slope  able to slide  share
        60°              0  0.00%

      sets          able  parallel  unable  share of judged
      Wide + other     0         0       1            0.00%

      Meets the threshold of 0 pairs as it stands.
      Checked pair by pair at 60°: 0 pairs able to slide or too nearly parallel (0.00%).

    """

  with_tool(() => {
    ran = run_on(
      fractures_csv("45,125,35\n45,235,35\n"),
      ramp(60.0),
      "--step 15 --threshold 0",
      sets: friction_sets_csv("Wide,50,220,30,\nJ2,45,235,15,22\n"),
    )
    expect ran == CommandResult { stdout }
  })
}

test "a set's friction above its fractures' own is shown, and isn't used" with scenarios {
  stdout = """
    2 fractures make 1 pair. Those under 2° apart are too nearly parallel to judge.
    By set: 2 in All, 0 in other.
    Friction by set: 40° in All.

    Ramp: 60° slope, facing 180°
      able to slide        1  100.00%
      too nearly parallel  0    0.00%
      unable to slide      0    0.00%

      slope  able to slide    share
        60°              1  100.00%  ██████████████████████████████
        45°              1  100.00%  ██████████████████████████████
        30°              1  100.00%  ██████████████████████████████
        15°              0    0.00%

      sets       able  parallel  unable  share of judged
      All + All     1         0       0          100.00%

      Over the threshold of 0 pairs. Suggested slope: 29°.
      Checked pair by pair at 29°: 0 pairs able to slide or too nearly parallel (0.00%).

    """

  with_tool(() => {
    ran = run_on(
      fractures_csv("45,125,22\n45,235,22\n"),
      ramp(60.0),
      "--step 15 --threshold 0",
      sets: friction_sets_csv("All,45,180,50,40\n"),
    )
    expect ran == CommandResult { exit_code: 1, stdout }
  })
}

test "the list quotes names, and knows a fracture with no id by its line" with scenarios {
  stdout = """
    wall,first,second,trend,plunge,friction
    "Ramp, upper",A1,line 3,180.00,50.77,30.5
    "Ramp, upper",A1,"C, wet",197.48,38.67,30.5
    "Ramp, upper",line 3,"C, wet",162.52,38.67,32

    """

  with_tool(() => {
    ran = run_on(
      "id,dip,dip_direction,friction\nA1,60,135,30.5\n,60,225,35\n\"C, wet\",40,180,32\n",
      "name,slope,dip_direction\n\"Ramp, upper\",65,180\n",
      "--wedges /dev/stdout",
    )
    expect ran.exit_code == 0 and ran.stdout == stdout
  })
}

test "a blank line counts toward the line that a message names" with scenarios {
  with_tool(() => {
    ran = run_on(fractures_csv("45,125,25\n\n45,361,25\n45,235,25\n"), ramp(60.0))
    expect ran == refused("f.csv: dip_direction: must be from 0 to 360, on line 4")
  })
}

test "an output never overwrites the walls under another name" with scenarios {
  with_tool(() => {
    ran = run_on(fractures_csv("45,125,25\n45,235,25\n"), ramp(60.0), "--plot ./w.csv")
    expect ran == refused("writing ./w.csv would overwrite w.csv")
  })
}
