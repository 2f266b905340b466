// What the geologist measures, and the CSV files that hold it. All angles are in degrees.
import csv

// An angle from the horizontal.
pub type Inclination = F64 where 0.0 <= it <= 90.0, "must be from 0 to 90"

// A compass direction, clockwise from north.
pub type Azimuth = F64 where 0.0 <= it <= 360.0, "must be from 0 to 360"

pub type Slope = F64 where 0.0 < it <= 90.0, "must be above 0 and at most 90"

pub data Fracture { id: Text, dip: Inclination, dip_direction: Azimuth, friction: Inclination }

// `dip_direction` is the way that the wall faces, toward the pit.
pub data Wall { name: Text, slope: Slope, dip_direction: Azimuth }

Wall is csv.Csv

data FractureRow { id: Text?, dip: Inclination, dip_direction: Azimuth, friction: Inclination }

FractureRow is csv.Csv

// With nothing to count, a report would look like good news.
pub table Shortage | message: LogLine {
  no_pairs         | "it takes at least two fractures to make a wedge"
  no_walls         | "there are no walls"
}

pub Shortage is Shown {
  fn text(self) -> LogLine { @message }
}

// Columns are found by name, and "Dip Direction" will do for dip_direction.
fn rows_of(text: Str) -> csv.Reader {
  var rows = csv.named_reader(text, ',')
  rows.rename_columns(name => name.trim().lower_ascii().replace(" ", "_"))
  rows
}

fn decode_fracture(rows: csv.Reader) -> Fracture {
  row = rows.decode<FractureRow>(csv.RecordOptions { allow_missing: ["id"], trim_cells: true })
  Fracture {
    id: row.id else "line {rows.line}",
    dip: row.dip,
    dip_direction: row.dip_direction,
    friction: row.friction,
  }
}

// Where a fracture's cells are in a row.
data Columns { id: Int?, dip: Int, dip_direction: Int, friction: Int }

fn columns_of(names: [Text]) -> Columns? {
  Columns {
    id: names.find("id"),
    dip: try names.find("dip"),
    dip_direction: try names.find("dip_direction"),
    friction: try names.find("friction"),
  }
}

const digits = ascii_set("0123456789")

// Only takes digits, with perhaps a point between them.
fn simple_number(cell: Str) -> F64? {
  point = cell.skip(0, digits)
  if point == 0 { return none }
  if point == cell.size {
    return if point <= 9 { F64(try cell.parse_digits(10)) } else { none }
  }

  is_decimal =
    cell[point] == '.' and point + 1 < cell.size and cell.skip(point + 1, digits) == cell.size
  if is_decimal { cell.to_float() } else { none }
}

// A quick way to read the usual row. Any other, good or bad, is left to `decode_fracture`.
fn simple_fracture(rows: csv.Reader, columns: Columns) -> Fracture? {
  dip = try Inclination.of(try simple_number(rows.row[columns.dip]))
  dip_direction = try Azimuth.of(try simple_number(rows.row[columns.dip_direction]))
  friction = try Inclination.of(try simple_number(rows.row[columns.friction]))
  at = columns.id else return Fracture { id: "line {rows.line}", dip, dip_direction, friction }
  id = rows.row[at]
  if id.is_empty() or id.trim().size != id.size { return none }
  Fracture { id, dip, dip_direction, friction }
}

const shortest_row = "0,0,0\n".size

pub fn read_fractures(text: Str) -> List<Fracture> {
  var rows = rows_of(text), fractures = List<Fracture>()
  fractures.reserve_exact(min(text.count("\n"), text.size / shortest_row))
  columns = columns_of(rows.names)
  while rows.next() {
    // The first row is always decoded, in case that finds fault with the header.
    simple = if columns is some(found) and not fractures.is_empty() {
      simple_fracture(rows, found)
    } else {
      none
    }

    fractures.push(simple else decode_fracture(rows))
  }

  if fractures.size < 2 { fail Shortage.no_pairs }
  fractures
}

pub fn read_walls(text: Str) -> List<Wall> {
  var rows = rows_of(text), walls = List<Wall>()
  while rows.next() {
    walls.push(rows.decode<Wall>(csv.RecordOptions { trim_cells: true }))
  }

  if walls.is_empty() { fail Shortage.no_walls }
  walls
}
