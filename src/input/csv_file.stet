// What the three input files have in common: columns are found by name, and one line is one row.
import csv
import unicode

// With nothing to count, a report would look like good news.
pub table Shortage | message: LogLine {
  no_pairs         | "it takes at least two fractures to make a wedge"
  no_walls         | "there are no walls"
  no_sets          | "there are no sets"
}

pub Shortage is Shown {
  fn text(self) -> LogLine { @message }
}

// `line` is where the row starts.
pub data LineBreak { line: Int }

pub LineBreak is Shown {
  fn text(self) -> Text {
    "a cell or heading holds a line break, on line {@line}"
      + " (one line is one row, so look for ditto marks or a note of several lines)"
  }
}

const line_breaks = ascii_set("\n\r")

// To CSV, all that's between two stray quote marks, such as ditto marks, is one cell. It can't be
// told from a real note of several lines, so neither is allowed.
fn refuse_line_breaks(rows: csv.Reader) {
  if rows.row.any(cell => cell.find_in(line_breaks) is not none) {
    fail LineBreak { line: rows.line }
  }
}

// Reads the next row, which has to be one line. Returns false if there's none.
pub fn next_row(edit rows: csv.Reader) -> Bool {
  has_row = rows.next() catch e {
    refuse_line_breaks(rows)  // CSV's own error would name a later line than the stray mark's.
    fail e
  }

  refuse_line_breaks(rows)
  has_row
}

// The cells of the rows that haven't been read yet.
pub spec fn rows_left(rows: csv.Reader) -> [List<List<u8>>] {
  csv.table_of(rows.remaining(), rows.separator_byte())
}

// Columns are found by name, and "Dip Direction" will do for dip_direction.
pub fn column_name(heading: Str) -> Text { unicode.trim(heading).lower_ascii().replace(" ", "_") }

// A file whose header is one line. `headings` has that line's cells, as they were typed.
pub type CsvFile { pub readonly text: Str, pub readonly headings: List<Text> }

// The header is looked at by itself first. The library's named reader would refuse a repeated
// heading before a line break or an unknown column could be named.
pub fn CsvFile.new(text: Str) -> CsvFile {
  claim if succeeds { result.text == text }

  var header = csv.reader(text, ',')
  CsvFile { text, headings: if next_row(edit header) { header.row } else { [] } }
}

// The rows below the header, to be read with `next_row`.
pub fn CsvFile.rows(self) -> csv.Reader {
  claim if succeeds { not result.is_exact() }

  // Only the header has been read.
  claim if succeeds {
    any csv.named_reader(given, _, _) returned fresh {
      given == @text and rows_left(result) == rows_left(fresh)
    }
  }

  var rows = csv.named_reader(@text, ',')
  rows.rename_columns(column_name)
  rows
}
