// Saving the plot and the list: where they go, what they mustn't overwrite, and what's lost.
import server/scenarios { CommandResult, read_file, run_command, write_file }
import /src/main {
  four_fractures, fractures_csv, ramp, refused, run_on, three_sets, two_walls, with_tool,
}

const one_wedge = "id,dip,dip_direction,friction\nA,45,125,25\nB,45,235,25\n"
const wedge_list = "wall,first,second,trend,plunge,friction\nRamp,A,B,180.00,29.84,25\n"

fn write_old_outputs() {
  write_file("p.svg", "the last run's")
  write_file("old.csv", "the last run's")
}

test "--wedges lists the pairs that can slide" with scenarios {
  expected = """
    wall,first,second,trend,plunge,friction
    North,A,C,180.00,50.77,30
    North,B,C,180.00,50.77,35

    """

  with_tool(() => {
    expect run_command("f.csv w.csv --wedges out.csv").exit_code == 0
    expect read_file("out.csv") == expected
    expect run_command("f.csv w.csv --wedges /dev/stdout").stdout == expected
    expect run_command("f.csv w.csv --wedges missing/out.csv").exit_code == 3
  })
}

test "the list quotes names, and knows a fracture with no id by its line" with scenarios {
  stdout = """
    wall,first,second,trend,plunge,friction
    "Ramp, upper",A1,line 3,180.00,50.77,30.5
    "Ramp, upper",A1,"C, wet",197.48,38.67,30.5
    "Ramp, upper",line 3,"C, wet",162.52,38.67,32

    """

  with_tool(() => {
    ran = run_on(
      "id,dip,dip_direction,friction\nA1,60,135,30.5\n,60,225,35\n\"C, wet\",40,180,32\n",
      "name,slope,dip_direction\n\"Ramp, upper\",65,180\n",
      "--wedges /dev/stdout",
    )
    expect ran.exit_code == 0 and ran.stdout == stdout
  })
}

test "--plot saves a sheet, which the list of wedges can't overwrite" with scenarios {
  with_tool(() => {
    expect run_command("f.csv w.csv --plot p.svg") == run_command("f.csv w.csv")
    expect read_file("p.svg") is some(svg) and svg.contains("South: 45° slope")
    both = run_command("f.csv w.csv --plot both --wedges both")
    expect both.exit_code == 2
    expect both.stderr
      == "wedgecheck: writing both would overwrite both, so the list wasn't saved\n"
    expect read_file("both") == read_file("p.svg")
  })
}

test "an output on standard output is alone, and the whole report moves aside" with scenarios {
  (option, other) = each(("--plot", "--wedges"), ("--wedges", "--plot"))
  name = each("/dev/stdout", "/dev/fd/1")
  command = "f.csv w.csv --threshold {each(1, 6)}"
  with_tool(() => {
    write_file("f.csv", "{four_fractures}\nE,50,180,30")
    usual = run_command("{command} {option} saved")
    stdout = read_file("saved") else panic("it was saved")
    expect usual.stdout.contains("Warning")
    expect run_command("{command} {option} {name}")
      == CommandResult { exit_code: usual.exit_code, stdout, stderr: usual.stdout }

    both = run_command("{command} {option} {name} {other} /dev/stdout")
    expect both.exit_code == 2 and both.stdout == ""
  })
}

test "a list on standard output has it to itself" with scenarios {
  with_tool(() => {
    ran = run_on(
      fractures_csv("60,135,30\n60,225,30\n"),
      ramp(62.5),
      "--threshold 0 --wedges /dev/stdout",
    )
    expect ran.stdout
      == "wall,first,second,trend,plunge,friction\nRamp,line 2,line 3,180.00,50.77,30\n"
    expect ran.exit_code == 1 and ran.stderr.contains("Suggested")
  })
}

test "an output never overwrites an input" with scenarios {
  with_tool(() => {
    expect run_command("f.csv w.csv --wedges ./f.csv")
      == refused("writing ./f.csv would overwrite f.csv")
    expect run_command("f.csv w.csv --plot w.csv") == refused("writing w.csv would overwrite w.csv")
    expect read_file("f.csv") == four_fractures and read_file("w.csv") == two_walls
  })
}

test "an output never overwrites the walls under another name" with scenarios {
  with_tool(() => {
    ran = run_on(fractures_csv("45,125,25\n45,235,25\n"), ramp(60.0), "--plot ./w.csv")
    expect ran == refused("writing ./w.csv would overwrite w.csv")
  })
}

test "an output never overwrites the sets" with scenarios {
  option = each("--plot", "--wedges")
  with_tool(() => {
    expect run_on(
      fractures_csv("60,135,30\n60,225,30\n"),
      ramp(65.0),
      "{option} ./s.csv",
      sets: three_sets,
    ) == refused("writing ./s.csv would overwrite s.csv")
    expect read_file("s.csv") == three_sets
  })
}

test "the outputs are saved even if the report's reader has gone" with scenarios {
  with_tool(() => {
    write_file("f.csv", one_wedge)
    write_file("w.csv", ramp(60.0))
    write_old_outputs()
    process = scenarios.start_command("f.csv w.csv --threshold 0 --plot p.svg --wedges old.csv")
    process.close_output()
    _ = process.wait_for_exit(10s)
    expect read_file("p.svg") is some(svg) and svg.ends_with("</svg>\n")
    expect read_file("old.csv") == wedge_list
    expect process.exit_code() == 141 and process.stderr() == ""
  })
}

test "one output's failure doesn't stop the other, and each failure is named" with scenarios {
  command = "f.csv w.csv --threshold 0"
  no_plot = "wedgecheck: missing/p.svg: no such file or folder, so the plot wasn't saved\n"
  no_list = "wedgecheck: missing/l.csv: no such file or folder, so the list wasn't saved\n"
  with_tool(() => {
    write_old_outputs()
    report = run_on(one_wedge, ramp(60.0), "--threshold 0").stdout
    expect run_command("{command} --plot missing/p.svg --wedges old.csv").exit_code == 3
    expect read_file("old.csv") == wedge_list
    expect run_command("{command} --plot missing/p.svg --wedges /dev/stdout")
      == CommandResult { exit_code: 3, stdout: wedge_list, stderr: report + no_plot }
    expect run_command("{command} --plot missing/p.svg --wedges missing/l.csv")
      == CommandResult { exit_code: 3, stdout: report, stderr: no_plot + no_list }
  })
}
