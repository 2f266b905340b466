// What the geologist measures, and the CSV files that hold it. All angles are in degrees.
import csv
import printf
import unicode

// An angle from the horizontal.
pub type Inclination = F64 where 0.0 <= it <= 90.0, "must be from 0 to 90"

// A compass direction, clockwise from north.
pub type Azimuth = F64 where 0.0 <= it <= 360.0, "must be from 0 to 360"

pub type Slope = F64 where 0.0 < it <= 90.0, "must be above 0 and at most 90"

pub data Fracture { id: Text, dip: Inclination, dip_direction: Azimuth, friction: Inclination }

// `dip_direction` is the way that the wall faces, toward the pit.
pub data Wall { name: Text, slope: Slope, dip_direction: Azimuth }

Wall is csv.Csv

pub type Radius = F64 where 0.0 < it <= 90.0, "must be above 0 and at most 90"

// The fractures whose planes are within `radius` of this one.
pub data FractureSet {
  name: Text,
  dip: Inclination,
  dip_direction: Azimuth,
  radius: Radius,
  friction: Inclination? = none,
}

FractureSet is csv.Csv { skip friction }

data FrictionCell { friction: Inclination }

FrictionCell is csv.Csv

// The name for the fractures that are in no set.
pub const other_set = "other"
const most_sets = 20

data FractureRow { id: Text?, dip: Inclination, dip_direction: Azimuth, friction: Inclination }

FractureRow is csv.Csv

// With nothing to count, a report would look like good news.
pub table Shortage | message: LogLine {
  no_pairs         | "it takes at least two fractures to make a wedge"
  no_walls         | "there are no walls"
  no_sets          | "there are no sets"
}

pub Shortage is Shown {
  fn text(self) -> LogLine { @message }
}

// `line` is where the row starts.
pub data LineBreak { line: Int }

pub LineBreak is Shown {
  fn text(self) -> Text {
    "a cell or heading holds a line break, on line {@line}"
      + " (one line is one row, so look for ditto marks or a note of several lines)"
  }
}

pub type SetFault = too_many | unnamed | reserved | repeated(Text)

pub data BadSet { fault: SetFault, line: Int }

pub BadSet is Shown {
  fn text(self) -> Text {
    words: Text = match @fault {
      :too_many => "there are more than {most_sets} sets"
      :unnamed => "name: can't be empty"
      :reserved => "name: {other_set} is kept for the fractures that are in no set"
      :repeated(name) => "name: an earlier set is also called {printf.replace_control_chars(name)}"
    }

    "{words}, on line {@line}"
  }
}

// A set's friction is optional, so it would be lost if a column with a mistyped heading were
// ignored.
const set_columns: List<Text> = ["name", "dip", "dip_direction", "radius", "friction", "note"]

// A column of the sets file that isn't allowed. Columns are numbered from 1.
pub type BadColumn = unknown(column: Int, heading: Text) | unheaded(column: Int, line: Int)

pub BadColumn is Shown {
  fn text(self) -> Text {
    words: Text = match self {
      :unknown(column, heading) =>
        "column {column}, \"{printf.replace_control_chars(heading)}\", isn't allowed"
      :unheaded(column, line) => "column {column} has no heading, but isn't empty on line {line}"
    }

    "{words} (the columns may be {set_columns.join(", ")})"
  }
}

const blanks = ascii_set(" \t")

fn number_in(cell: [u8]) -> F64? { cell.trim_chars(blanks).to_float() }

const line_breaks = ascii_set("\n\r")

// To CSV, all that's between two stray quote marks, such as ditto marks, is one cell. It can't be
// told from a real note of several lines, so neither is allowed.
fn refuse_line_breaks(rows: csv.Reader) {
  if rows.row.any(cell => cell.find_in(line_breaks) is not none) {
    fail LineBreak { line: rows.line }
  }
}

// Reads the next row, which has to be one line. Returns false if there's none.
fn next_row(edit rows: csv.Reader) -> Bool {
  has_row = rows.next() catch e {
    refuse_line_breaks(rows)  // CSV's own error would name a later line than the stray mark's.
    fail e
  }

  refuse_line_breaks(rows)
  has_row
}

// The header's cells, as they were typed.
fn headings_of(text: Str) -> List<Text> {
  var rows = csv.reader(text, ',')
  if next_row(edit rows) { rows.row } else { [] }
}

// Columns are found by name, and "Dip Direction" will do for dip_direction.
fn column_name(heading: Str) -> Text { unicode.trim(heading).lower_ascii().replace(" ", "_") }

fn rows_of(text: Str) -> csv.Reader {
  claim if succeeds { not result.is_exact() }

  // Only the header has been read.
  claim if succeeds {
    any csv.named_reader(given, _, _) returned fresh {
      given == text and rows_left(result) == rows_left(fresh)
    }
  }

  _ = headings_of(text)  // The header has to be one line too.
  var rows = csv.named_reader(text, ',')
  rows.rename_columns(column_name)
  rows
}

// Where a fracture's cells are in a row.
data Columns { id: Int?, dip: Int, dip_direction: Int, friction: Int }

spec fn Columns.are_in(self, names: [Text]) -> Bool {
  names.get(@dip) == "dip"
    and names.get(@dip_direction) == "dip_direction"
    and names.get(@friction) == "friction"
}

fn columns_of(names: [Text]) -> Columns? {
  claim (result is not none)
    == (names.has("dip") and names.has("dip_direction") and names.has("friction"))
  claim if result is some(columns) { columns.are_in(names) }

  Columns {
    id: names.find("id"),
    dip: try names.find("dip"),
    dip_direction: try names.find("dip_direction"),
    friction: try names.find("friction"),
  }
}

// Whether a row has a cell at `at` that spells this number.
spec fn spells(row: [List<u8>], at: Int, number: F64) -> Bool {
  row.get(at) is some(cell)
    and cell.size <= 1 << 48
    and number_in(cell) is some(spelled)
    and identical(spelled, number)
}

spec fn Fracture.is_in(self, row: [List<u8>], columns: Columns) -> Bool {
  spells(row, columns.dip, @dip)
    and spells(row, columns.dip_direction, @dip_direction)
    and spells(row, columns.friction, @friction)
}

spec fn is_angle(cell: Str, most: F64) -> Bool {
  number_in(cell) is some(number) and 0.0 <= number <= most
}

fn fracture_in(row: [Text], columns: Columns, line: Int) -> Fracture? {
  require 0 <= columns.dip < row.size,
    0 <= columns.dip_direction < row.size,
    0 <= columns.friction < row.size
  claim if result is some(fracture) {
    identical(number_in(row[columns.dip]), some(F64(fracture.dip)))
      and identical(number_in(row[columns.dip_direction]), some(F64(fracture.dip_direction)))
      and identical(number_in(row[columns.friction]), some(F64(fracture.friction)))
  }

  claim (result is not none)
    == (is_angle(row[columns.dip], 90.0)
      and is_angle(row[columns.dip_direction], 360.0)
      and is_angle(row[columns.friction], 90.0))

  dip = try Inclination.of(try number_in(row[columns.dip]))
  dip_direction = try Azimuth.of(try number_in(row[columns.dip_direction]))
  friction = try Inclination.of(try number_in(row[columns.friction]))
  id = if columns.id is some(at) { row[at].trim_chars(blanks) } else { "" }
  Fracture { id: if id.is_empty() { "line {line}" } else { id }, dip, dip_direction, friction }
}

// Says what's wrong with a row that has been refused. The library only words the message.
fn fault_in(rows: csv.Reader) -> csv.RecordError {
  _ = rows.decode<FractureRow>(csv.RecordOptions {
    allow_missing: ["id"],
    trim_cells: true,
  }) catch e {
    return e
  }

  csv.RecordError { column: "", line: rows.line, message: "a measurement can't be read" }
}

// The cells of the rows that haven't been read yet.
spec fn rows_left(rows: csv.Reader) -> [List<List<u8>>] {
  csv.table_of(rows.remaining(), rows.separator_byte())
}

fn add_fractures(edit fractures: List<Fracture>, edit rows: csv.Reader, columns: Columns?) {
  require fractures.is_empty()
  proved require not rows.is_exact()
  spec table = rows_left(old rows)

  // No row is skipped, and each fracture has the numbers in its own row.
  claim if succeeds { fractures.size == table.size }
  claim if succeeds {
    every i, fracture in fractures { columns is some(found) and fracture.is_in(table[i], found) }
  }

  while next_row(edit rows) {
    invariant not rows.is_exact()
      and fractures.size <= table.size
      and rows_left(rows) == table[fractures.size..]

    found = columns else fail fault_in(rows)
    fracture = fracture_in(rows.row, found, rows.line) else fail fault_in(rows)
    fractures.push(fracture)
  }
}

const shortest_row = "0,0,0\n".size

pub fn read_fractures(text: Str) -> List<Fracture> {
  claim if succeeds {
    any rows_of(given) returned rows {
      given == text and result.size == rows_left(rows).size and any columns: Columns {
        columns.are_in(rows.names)
          and every i, fracture in result { fracture.is_in(rows_left(rows)[i], columns) }
      }
    }
  }

  var rows = rows_of(text), fractures = List<Fracture>()
  fractures.reserve_exact(min(text.count("\n"), text.size / shortest_row))
  add_fractures(edit fractures, edit rows, columns_of(rows.names))
  if fractures.size < 2 { fail Shortage.no_pairs }
  fractures
}

pub fn read_walls(text: Str) -> List<Wall> {
  claim if succeeds {
    any rows_of(given) returned rows { given == text and result.size == rows_left(rows).size }
  }

  var rows = rows_of(text), walls = List<Wall>()
  spec size = rows_left(rows).size
  while next_row(edit rows) {
    invariant not rows.is_exact() and walls.size + rows_left(rows).size == size

    walls.push(rows.decode<Wall>(csv.RecordOptions { trim_cells: true }))
  }

  if walls.is_empty() { fail Shortage.no_walls }
  walls
}

fn fault_in_set(name: Str, earlier: [FractureSet]) -> SetFault? {
  if earlier.size >= most_sets { return :too_many }
  if name.is_empty() { return :unnamed }
  if name == other_set { return :reserved }
  if earlier.any(set => set.name == name) { :repeated(name) } else { none }
}

// A cell that looks empty is, whatever white space a spreadsheet has left in it.
fn looks_empty(cell: Str) -> Bool { unicode.trim(cell).is_empty() }

fn refuse_unknown_columns(headings: [Text]) {
  for at, heading in headings {
    if not looks_empty(heading) and not set_columns.has(column_name(heading)) {
      fail BadColumn.unknown(at + 1, heading)
    }
  }
}

fn refuse_unheaded_cells(rows: csv.Reader) {
  for at, cell in rows.row {
    if rows.names[at].is_empty() and not looks_empty(cell) {
      fail BadColumn.unheaded(at + 1, rows.line)
    }
  }
}

fn friction_of_set(rows: csv.Reader) -> Inclination? {
  if looks_empty(try rows.get("friction")) { return none }
  rows.decode<FrictionCell>(csv.RecordOptions { trim_cells: true }).friction
}

pub fn read_sets(text: Str) -> List<FractureSet> {
  claim if succeeds {
    any rows_of(given) returned rows { given == text and result.size == rows_left(rows).size }
  }

  refuse_unknown_columns(headings_of(text))
  var rows = rows_of(text), sets = List<FractureSet>()
  spec size = rows_left(rows).size
  while next_row(edit rows) {
    invariant not rows.is_exact() and sets.size + rows_left(rows).size == size

    refuse_unheaded_cells(rows)
    set = rows.decode<FractureSet>(csv.RecordOptions { trim_cells: true })
    name = unicode.trim(set.name)
    if fault_in_set(name, sets) is some(fault) { fail BadSet { fault, line: rows.line } }
    sets.push(FractureSet { ..set, name, friction: friction_of_set(rows) })
  }

  if sets.is_empty() { fail Shortage.no_sets }
  sets
}
