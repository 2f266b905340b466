// Reads the walls.
import csv
import /src/survey { Wall }
import ./csv_file { CsvFile, Shortage, next_row, rows_left }

pub fn parse(text: Str) -> List<Wall> {
  claim if succeeds {
    any CsvFile.rows(file) returned rows {
      file.text == text and result.size == rows_left(rows).size
    }
  }

  var rows = CsvFile(text).rows(), walls = List<Wall>()
  spec size = rows_left(rows).size
  while next_row(edit rows) {
    invariant not rows.is_exact() and walls.size + rows_left(rows).size == size

    walls.push(rows.decode<Wall>(csv.RecordOptions { trim_cells: true }))
  }

  if walls.is_empty() { fail Shortage.no_walls }
  walls
}
