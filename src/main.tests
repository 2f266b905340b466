// Runs the real main on a simulated machine, for the tests in src/end_to_end.
import server/scenarios { CommandResult, run_command, write_file }

// A and B are the same plane. Each meets C in a line that plunges due south at 50.77°.
pub const four_fractures = """
  id,dip,dip_direction,friction
  A,60,135,30
  B,60,135,35
  C,60,225,40
  D,10,0,30
  """

pub const two_walls = "name,slope,dip_direction\nNorth,62.5,180\nSouth,45,0\n"

// The machine starts with those two files, as f.csv and w.csv.
pub fn with_tool(scene: fn()) {
  scenarios.run(
    main,
    autostart: false,
    files: [("f.csv", four_fractures), ("w.csv", two_walls)],
    scene,
  )
}

// Writes f.csv, w.csv and any s.csv, and runs the command on them.
pub fn run_on(fractures: Str, walls: Str, options: Str = "", sets: Str? = none) -> CommandResult {
  write_file("f.csv", fractures)
  write_file("w.csv", walls)
  text = sets else return run_command("f.csv w.csv {options}")
  write_file("s.csv", text)
  run_command("f.csv w.csv --sets s.csv {options}")
}

// Each of these puts a header on some rows.
pub fn fractures_csv(rows: Str) -> Text { "dip,dip_direction,friction\n{rows}" }
pub fn walls_csv(rows: Str) -> Text { "name,slope,dip_direction\n{rows}" }
pub fn sets_csv(rows: Str) -> Text { "name,dip,dip_direction,radius\n{rows}" }
pub fn friction_sets_csv(rows: Str) -> Text { "name,dip,dip_direction,radius,friction\n{rows}" }

// A file with one wall, which faces south.
pub fn ramp(slope: F64) -> Text { walls_csv("Ramp,{slope},180\n") }

pub const three_sets = sets_csv("J1,60,135,20\nJ2,60,225,20\nBedding,10,0,20\n")

// The first two meet the last two in lines that plunge at about 30°.
pub const held_rows = "45,125,35\n48,120,36\n45,235,35\n42,240,34\n"

// Their wedge plunges at 29.84°, so it slides only with a set's friction.
pub const held_pair = "45,125,35\n45,235,35\n"

pub fn refused(message: Str) -> CommandResult {
  CommandResult { exit_code: 2, stderr: "wedgecheck: {message}\n" }
}

pub fn refused_for_line_break(file: Str, line: Int) -> CommandResult {
  refused(
    "{file}: a cell or heading holds a line break, on line {line}"
      + " (one line is one row, so look for ditto marks or a note of several lines)"
  )
}
