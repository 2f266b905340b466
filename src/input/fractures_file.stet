// Reads the fractures.
//
// Walls and sets are decoded by the CSV library, but fractures are read by hand. That's faster on a
// large survey, and lets it be proved that each fracture has the numbers in its own row.
import csv
import /src/survey { Azimuth, Fracture, Inclination }
import ./csv_file { CsvFile, Shortage, next_row, rows_left }

const blanks = ascii_set(" \t")

fn number_in(cell: [u8]) -> F64? { cell.trim_chars(blanks).to_float() }

// Where a fracture's cells are in a row.
data Columns { id: Int?, dip: Int, dip_direction: Int, friction: Int }

spec fn Columns.are_in(self, names: [Text]) -> Bool {
  names.get(@dip) == "dip"
    and names.get(@dip_direction) == "dip_direction"
    and names.get(@friction) == "friction"
}

fn columns_of(names: [Text]) -> Columns? {
  claim (result is not none)
    == (names.has("dip") and names.has("dip_direction") and names.has("friction"))
  claim if result is some(columns) { columns.are_in(names) }

  Columns {
    id: names.find("id"),
    dip: try names.find("dip"),
    dip_direction: try names.find("dip_direction"),
    friction: try names.find("friction"),
  }
}

// Whether a row has a cell at `at` that spells this number.
spec fn spells(row: [List<u8>], at: Int, number: F64) -> Bool {
  row.get(at) is some(cell)
    and cell.size <= 1 << 48
    and number_in(cell) is some(spelled)
    and identical(spelled, number)
}

spec fn is_in(fracture: Fracture, row: [List<u8>], columns: Columns) -> Bool {
  spells(row, columns.dip, fracture.dip)
    and spells(row, columns.dip_direction, fracture.dip_direction)
    and spells(row, columns.friction, fracture.friction)
}

spec fn is_angle(cell: Str, most: F64) -> Bool {
  number_in(cell) is some(number) and 0.0 <= number <= most
}

fn fracture_in(row: [Text], columns: Columns, line: Int) -> Fracture? {
  require 0 <= columns.dip < row.size,
    0 <= columns.dip_direction < row.size,
    0 <= columns.friction < row.size
  claim if result is some(fracture) {
    identical(number_in(row[columns.dip]), some(F64(fracture.dip)))
      and identical(number_in(row[columns.dip_direction]), some(F64(fracture.dip_direction)))
      and identical(number_in(row[columns.friction]), some(F64(fracture.friction)))
  }

  claim (result is not none)
    == (is_angle(row[columns.dip], 90.0)
      and is_angle(row[columns.dip_direction], 360.0)
      and is_angle(row[columns.friction], 90.0))

  dip = try Inclination.of(try number_in(row[columns.dip]))
  dip_direction = try Azimuth.of(try number_in(row[columns.dip_direction]))
  friction = try Inclination.of(try number_in(row[columns.friction]))
  id = if columns.id is some(at) { row[at].trim_chars(blanks) } else { "" }
  Fracture { id: if id.is_empty() { "line {line}" } else { id }, dip, dip_direction, friction }
}

// Says what's wrong with a row that `fracture_in` has refused. The library's decoder only words the
// message, so that it reads like those for the other files.
fn explain_refusal(rows: csv.Reader) -> csv.RecordError {
  _ = rows.decode<Fracture>(csv.RecordOptions { allow_missing: ["id"], trim_cells: true }) catch e {
    return e
  }

  csv.RecordError { column: "", line: rows.line, message: "a measurement can't be read" }
}

fn add_fractures(edit fractures: List<Fracture>, edit rows: csv.Reader, columns: Columns?) {
  require fractures.is_empty()
  proved require not rows.is_exact()
  spec table = rows_left(old rows)

  // No row is skipped, and each fracture has the numbers in its own row.
  claim if succeeds { fractures.size == table.size }
  claim if succeeds {
    every i, fracture in fractures { columns is some(found) and is_in(fracture, table[i], found) }
  }

  while next_row(edit rows) {
    invariant not rows.is_exact()
      and fractures.size <= table.size
      and rows_left(rows) == table[fractures.size..]

    found = columns else fail explain_refusal(rows)
    fracture = fracture_in(rows.row, found, rows.line) else fail explain_refusal(rows)
    fractures.push(fracture)
  }
}

const shortest_row = "0,0,0\n".size

pub fn parse(text: Str) -> List<Fracture> {
  claim if succeeds {
    any CsvFile.rows(file) returned rows {
      file.text == text and result.size == rows_left(rows).size and any columns: Columns {
        columns.are_in(rows.names)
          and every i, fracture in result { is_in(fracture, rows_left(rows)[i], columns) }
      }
    }
  }

  var rows = CsvFile(text).rows(), fractures = List<Fracture>()
  fractures.reserve_exact(min(text.count("\n"), text.size / shortest_row))
  add_fractures(edit fractures, edit rows, columns_of(rows.names))
  if fractures.size < 2 { fail Shortage.no_pairs }
  fractures
}
