// What the geologist measures, and the CSV files that hold it. All angles are in degrees.
import csv

// An angle from the horizontal.
pub type Inclination = F64 where 0.0 <= it <= 90.0, "must be from 0 to 90"

// A compass direction, clockwise from north.
pub type Azimuth = F64 where 0.0 <= it <= 360.0, "must be from 0 to 360"

pub type Slope = F64 where 0.0 < it <= 90.0, "must be above 0 and at most 90"

pub data Fracture { id: Text, dip: Inclination, dip_direction: Azimuth, friction: Inclination }

// `dip_direction` is the way that the wall faces, toward the pit.
pub data Wall { name: Text, slope: Slope, dip_direction: Azimuth }

Wall is csv.Csv

data FractureRow { id: Text?, dip: Inclination, dip_direction: Azimuth, friction: Inclination }

FractureRow is csv.Csv

// With nothing to count, a report would look like good news.
pub table Shortage | message: LogLine {
  no_pairs         | "it takes at least two fractures to make a wedge"
  no_walls         | "there are no walls"
}

pub Shortage is Shown {
  fn text(self) -> LogLine { @message }
}

// Columns are found by name, and "Dip Direction" will do for dip_direction.
fn rows_of(text: Str) -> csv.Reader {
  var rows = csv.named_reader(text, ',')
  rows.rename_columns(name => name.trim().lower_ascii().replace(" ", "_"))
  rows
}

pub fn read_fractures(text: Str) -> List<Fracture> {
  var rows = rows_of(text), fractures = List<Fracture>()
  while rows.next() {
    row = rows.decode<FractureRow>(csv.RecordOptions { allow_missing: ["id"], trim_cells: true })
    fractures.push(Fracture {
      id: row.id else "line {rows.line}",
      dip: row.dip,
      dip_direction: row.dip_direction,
      friction: row.friction,
    })
  }

  if fractures.size < 2 { fail Shortage.no_pairs }
  fractures
}

pub fn read_walls(text: Str) -> List<Wall> {
  var rows = rows_of(text), walls = List<Wall>()
  while rows.next() {
    walls.push(rows.decode<Wall>(csv.RecordOptions { trim_cells: true }))
  }

  if walls.is_empty() { fail Shortage.no_walls }
  walls
}
