// The counts, and the advice for a threshold.
import server/scenarios { CommandResult, run_command }
import /src/main { fractures_csv, ramp, run_on, walls_csv, with_tool }

test "each wall gets its own counts" with scenarios {
  stdout = """
    4 fractures make 6 pairs. Those under 2° apart are too nearly parallel to judge.

    North: 62.5° slope, facing 180°
      able to slide        2  33.34%
      too nearly parallel  1  16.67%
      unable to slide      3  50.00%

      slope  able to slide   share
      62.5°              2  33.34%  ██████████████████████████████
        60°              2  33.34%  ██████████████████████████████
        55°              2  33.34%  ██████████████████████████████
        50°              0   0.00%

    South: 45° slope, facing 0°
      able to slide        0   0.00%
      too nearly parallel  1  16.67%
      unable to slide      5  83.33%

      slope  able to slide  share
        45°              0  0.00%

    """

  with_tool(() => {
    expect run_command("f.csv w.csv") == CommandResult { stdout }
  })
}

test "--step changes which slopes are listed" with scenarios {
  with_tool(() => {
    lines = run_command("f.csv w.csv --step 3").stdout.lines().map(line => Text(line.trim()))
    expect lines[8..14].map(line => Text(line.cut(' ').0)).join(" ") == "62.5° 60° 57° 54° 51° 48°"
  })
}

test "--parallel changes which pairs are judged" with scenarios {
  with_tool(() => {
    expect run_command("f.csv w.csv --parallel 80").stdout.contains("parallel  6  100.00%")
    expect run_command("f.csv w.csv --parallel 0").exit_code == 2
  })
}

test "a pair exactly at the parallel angle is able to slide if it would slip" with scenarios {
  stdout = """
    3 fractures make 3 pairs. Those under 10° apart are too nearly parallel to judge.

    Cut: 90° slope, facing 180°
      able to slide        2  66.67%
      too nearly parallel  1  33.34%
      unable to slide      0   0.00%

      slope  able to slide   share
        90°              2  66.67%  ██████████████████████████████
        45°              0   0.00%

      Warning: 3 of 3 fractures could slide alone at 90°.
      None could at 89°.

    Bench: 70° slope, facing 180°
      able to slide        0   0.00%
      too nearly parallel  2  66.67%
      unable to slide      1  33.33%

      slope  able to slide  share
        70°              0  0.00%

    """

  with_tool(() => {
    ran = run_on(
      fractures_csv("90,90,30\n90,100,30\n90,109,30\n"),
      walls_csv("Cut,90,180\nBench,70,180\n"),
      "--step 45 --parallel 10",
    )
    expect ran == CommandResult { stdout }
  })
}

test "a wall that's over the threshold gets the steepest slope that meets it" with scenarios {
  with_tool(() => {
    ran = run_command("f.csv w.csv --threshold 1")
    expect ran.exit_code == 1
    expect ran.stdout.contains(
      "Over the threshold of 1 pair. Suggested slope: 50°.\n"
        + "  Checked pair by pair at 50°: 1 pair able to slide or too nearly parallel (16.67%).\n"
    )
    expect ran.stdout.contains("Meets the threshold of 1 pair as it stands.")
    expect run_command("f.csv w.csv --threshold 50%").exit_code == 0
    expect run_command("f.csv w.csv --threshold 49.9999%").exit_code == 1
    expect run_command("f.csv w.csv --threshold lots").exit_code == 2
  })
}

test "pairs that can't be judged count against the threshold, unless ignored" with scenarios {
  with_tool(() => {
    counted = run_command("f.csv w.csv --threshold 0")
    expect counted.exit_code == 1 and counted.stdout.count("no flatter slope meets it") == 2
    expect counted.stdout.contains("See --ignore-parallel")
    expect run_command("f.csv w.csv --threshold 0 --ignore-parallel").stdout
      .contains("at 50°: 0 pairs able to slide (0.00% of those judged).")
    unjudged = run_command("f.csv w.csv --threshold 9 --ignore-parallel --parallel 80")
    expect unjudged.exit_code == 1 and unjudged.stdout.contains("no pair can be judged")
    expect run_command("f.csv w.csv --ignore-parallel").exit_code == 2
  })
}

test "with --ignore-parallel, a share is of the pairs that were judged" with scenarios {
  stdout = """
    5 fractures make 10 pairs. Those under 2° apart are too nearly parallel to judge.

    Ramp: 65° slope, facing 180°
      able to slide        2  20.00%
      too nearly parallel  1  10.00%
      unable to slide      7  70.00%

      slope  able to slide   share
        65°              2  20.00%  ██████████████████████████████
        60°              2  20.00%  ██████████████████████████████
        45°              0   0.00%

      Over the threshold of 20%. Suggested slope: 51°.
      Checked pair by pair at 51°: 1 pair able to slide (11.12% of those judged).

    """

  with_tool(() => {
    ran = run_on(
      fractures_csv("60,135,30\n60,136,30\n60,225,30\n10,0,30\n20,90,30\n"),
      ramp(65.0),
      "--step 15 --threshold 20% --ignore-parallel",
    )
    expect ran == CommandResult { exit_code: 1, stdout }
  })
}
