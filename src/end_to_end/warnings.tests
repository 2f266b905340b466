// Fractures that could slide alone, in the report and on the plot.
import random
import server/scenarios { CommandResult, read_file, write_file }
import /src/main {
  fractures_csv, friction_sets_csv, ramp, run_on, three_sets, walls_csv, with_tool,
}
import /src/samples

const parallel_notice = "Pairs too nearly parallel to judge weren't held against the threshold."

// The words of each piece of text in the plot, in order.
fn plotted_words() -> List<Text> {
  svg = read_file("p.svg") else panic("it was saved")
  svg.split_text("</text>").map(piece => Text(piece.cut_last('>').1 else "").replace("&#39;", "'"))
}

// Each wall's title, and then all that's concluded or warned about it. Every such line ends in a
// period, but so do the ones that only give evidence, which the plot leaves out.
fn verdicts_in(lines: [Text]) -> List<Text> {
  evidence = [
    "Checked pair", "Even at", "Highest share", "No slope clears", "By set", "Without the",
  ]
  first_wall = lines.find_where(line => line.starts_with("Wall ")) else panic("there are walls")
  lines[first_wall..]
    .filter(line => line.starts_with("Wall ") or line.ends_with("."))
    .filter(line => not evidence.any(start => line.starts_with(start)))
}

test "a wall that meets the threshold still gets its warning" with scenarios {
  stdout = """
    2 fractures make 1 pair. Those under 2° apart are too nearly parallel to judge.

    Ramp: 62.5° slope, facing 180°
      able to slide        0    0.00%
      too nearly parallel  0    0.00%
      unable to slide      1  100.00%

      slope  able to slide  share
      62.5°              0  0.00%

      Meets the threshold of 0 pairs as it stands.
      Checked pair by pair at 62.5°: 0 pairs able to slide or too nearly parallel (0.00%).

      Warning: 1 of 2 fractures could slide alone at 62.5°.
      None could at 49°.

    """

  with_tool(() => {
    ran = run_on(fractures_csv("50,180,30\n85,200,30\n"), ramp(62.5), "--threshold 0")
    expect ran == CommandResult { stdout }
  })
}

test "a warning counts the fractures again at the suggested slope" with scenarios {
  stdout = """
    4 fractures make 6 pairs. Those under 2° apart are too nearly parallel to judge.

    Ramp: 65° slope, facing 180°
      able to slide        4  66.67%
      too nearly parallel  0   0.00%
      unable to slide      2  33.33%

      slope  able to slide   share
        65°              4  66.67%  ██████████████████████████████
        60°              4  66.67%  ██████████████████████████████
        45°              1  16.67%  ████████
        30°              0   0.00%

      Over the threshold of 1 pair. Suggested slope: 50°.
      Checked pair by pair at 50°: 1 pair able to slide or too nearly parallel (16.67%).

      Warning: 2 of 4 fractures could slide alone at 65°.
      At the suggested 50°, 1 could.
      None could at 35°.

    """

  with_tool(() => {
    ran = run_on(
      fractures_csv("60,135,30\n60,225,30\n58,180,30\n35,170,30\n"),
      ramp(65.0),
      "--threshold 1 --step 15",
    )
    expect ran == CommandResult { exit_code: 1, stdout }
  })
}

test "a fracture that faces aside is a warning only for the walls that it comes out of"
    with scenarios {
  stdout = """
    2 fractures make 1 pair. Those under 2° apart are too nearly parallel to judge.

    North: 60° slope, facing 180°
      able to slide        0    0.00%
      too nearly parallel  0    0.00%
      unable to slide      1  100.00%

      slope  able to slide  share
        60°              0  0.00%

      Warning: 1 of 2 fractures could slide alone at 60°.
      None could at 59°.

    Low: 59° slope, facing 180°
      able to slide        0    0.00%
      too nearly parallel  0    0.00%
      unable to slide      1  100.00%

      slope  able to slide  share
        59°              0  0.00%

    South: 90° slope, facing 0°
      able to slide        0    0.00%
      too nearly parallel  0    0.00%
      unable to slide      1  100.00%

      slope  able to slide  share
        90°              0  0.00%

    """

  with_tool(() => {
    ran = run_on(
      fractures_csv("40,240,30\n10,100,30\n"),
      walls_csv("North,60,180\nLow,59,180\nSouth,90,0\n"),
    )
    expect ran == CommandResult { stdout }
  })
}

test "fractures exactly at the wall's slope or their friction angle are in the warning"
    with scenarios {
  stdout = """
    4 fractures make 6 pairs. Those under 2° apart are too nearly parallel to judge.

    West: 60° slope, facing 90°
      able to slide        0   0.00%
      too nearly parallel  1  16.67%
      unable to slide      5  83.33%

      slope  able to slide  share
        60°              0  0.00%

      Warning: 2 of 4 fractures could slide alone at 60°.
      None could at 44°.

    """

  with_tool(() => {
    ran = run_on(
      fractures_csv("45,90,45\n60,90,30\n40,90,40.01\n60.01,90,20\n"),
      walls_csv("West,60,90\n"),
    )
    expect ran == CommandResult { stdout }
  })
}

test "no slope stops a level fracture with no friction" with scenarios {
  stdout = """
    2 fractures make 1 pair. Those under 2° apart are too nearly parallel to judge.

    Cut: 90° slope, facing 180°
      able to slide        1  100.00%
      too nearly parallel  0    0.00%
      unable to slide      0    0.00%

      slope  able to slide    share
        90°              1  100.00%  ██████████████████████████████

      Warning: 2 of 2 fractures could slide alone at 90°.
      No flatter slope stops them all.

    Bench: 70° slope, facing 180°
      able to slide        1  100.00%
      too nearly parallel  0    0.00%
      unable to slide      0    0.00%

      slope  able to slide    share
        70°              1  100.00%  ██████████████████████████████

      Warning: 1 of 2 fractures could slide alone at 70°.
      No flatter slope stops them all.

    """

  with_tool(() => {
    ran = run_on(
      fractures_csv("0,0,0\n90,45,30\n"),
      walls_csv("Cut,90,180\nBench,70,180\n"),
      "--step 45",
    )
    expect ran == CommandResult { stdout }
  })
}

test "the slope at which none could slide alone may be steeper than the suggested one"
    with scenarios {
  stdout = """
    3 fractures make 3 pairs. Those under 2° apart are too nearly parallel to judge.

    Ramp: 65° slope, facing 180°
      able to slide        3  100.00%
      too nearly parallel  0    0.00%
      unable to slide      0    0.00%

      slope  able to slide    share
        65°              3  100.00%  ██████████████████████████████
        60°              3  100.00%  ██████████████████████████████
        45°              0    0.00%

      Over the threshold of 0 pairs. Suggested slope: 50°.
      Checked pair by pair at 50°: 0 pairs able to slide or too nearly parallel (0.00%).

      Warning: 1 of 3 fractures could slide alone at 65°.
      At the suggested 50°, 0 could.
      None could at 57°.

    """

  with_tool(() => {
    ran = run_on(
      fractures_csv("60,135,30\n60,225,30\n58,180,30\n"),
      ramp(65.0),
      "--threshold 0 --step 15",
    )
    expect ran == CommandResult { exit_code: 1, stdout }
  })
}

test "a warning's counts have commas" with scenarios {
  rows = "60,135,30\n60,225,30\n" + "35,180,30\n".repeat(1200) + "58,180,30\n"
  with_tool(() => {
    ran = run_on(fractures_csv(rows), ramp(65.0), "--threshold 2400 --ignore-parallel")
    expect ran.stdout.ends_with(
      "\n\n  Warning: 1,201 of 1,203 fractures could slide alone at 65°.\n"
        + "  At the suggested 50°, 1,200 could.\n  None could at 34°.\n"
    )
  })
}

test "a warning is counted by set as the wall stands, and not at the suggestion" with scenarios {
  with_tool(() => {
    rows = "60,135,30\n60,225,30\n58,180,30\n35,170,30\n10,0,30\n"
    expect run_on(
      fractures_csv(rows),
      walls_csv("Ramp,70,190\n"),
      "--threshold 1",
      sets: three_sets,
    ).stdout
      .ends_with(
        "\n\n  Warning: 3 of 5 fractures could slide alone at 70°.\n"
          + "  By set: 0 in J1, 1 in J2, 0 in Bedding, 2 in other.\n"
          + "  At the suggested 51°, 1 could.\n  None could at 36°.\n"
      )
  })
}

test "a plot that clears a wall has its warning, and says what was ignored" with scenarios {
  options = "--threshold 0 --ignore-parallel --plot p.svg"
  with_tool(() => {
    expect run_on(fractures_csv("45,180,25\n45,181,25\n10,0,25\n"), ramp(60.0), options).exit_code
      == 0
    words = plotted_words()
    expect words.has("Meets the threshold of 0 pairs as it stands.")
    expect words.has("Warning: 2 of 3 fractures could slide alone at 60°.")
    expect words.has("None could at 44°.")
    expect words.has(parallel_notice)
  })
}

test "the plot concludes and warns just what the report does, wall by wall" (
  seed: u64,
  style: samples.Style,
) with scenarios {
  var rng = random.new(seed)
  surveyed = samples.fractures(edit rng, style, 2 + rng.below(5))
  faces = List.filled_by(1 + rng.below(5), _ => samples.wall(edit rng, style))
  given = samples.sets_with_friction(edit rng, style)
  thresholds = ["", "--threshold 1", "--threshold 30%", "--threshold 0 --ignore-parallel"]
  options = thresholds[rng.below(4)] + if rng.below(2) == 0 { " --sets s.csv" } else { "" }

  fracture_rows = surveyed.map(f => Text("{f.dip},{f.dip_direction},{f.friction}\n"))
  wall_rows =
    List.filled_by(faces.size, w => Text("Wall {w},{faces[w].slope},{faces[w].dip_direction}\n"))
  set_rows =
    given.map(s => Text("{s.name},{s.dip},{s.dip_direction},{s.radius},{s.friction else 90.0}\n"))

  with_tool(() => {
    write_file("s.csv", friction_sets_csv(set_rows.join("")))
    ran = run_on(
      fractures_csv(fracture_rows.join("")),
      walls_csv(wall_rows.join("")),
      "{options} --plot p.svg",
    )
    plotted = verdicts_in(plotted_words())
    expect plotted.filter(line => line != parallel_notice)
      == verdicts_in(ran.stdout.lines().map(line => Text(line.trim())))
    expect plotted.count(line => line == parallel_notice)
      == if options.contains("--ignore-parallel") { faces.size } else { 0 }
  })
}
