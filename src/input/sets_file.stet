// Reads the fracture sets.
import csv
import printf
import unicode
import /src/survey { FractureSet, Inclination, other_set }
import ./csv_file { CsvFile, Shortage, column_name, next_row, rows_left }

const most_sets = 20

pub type SetFault = too_many | unnamed | reserved | repeated(Text)

pub data BadSet { fault: SetFault, line: Int }

pub BadSet is Shown {
  fn text(self) -> Text {
    words: Text = match @fault {
      :too_many => "there are more than {most_sets} sets"
      :unnamed => "name: can't be empty"
      :reserved => "name: {other_set} is kept for the fractures that are in no set"
      :repeated(name) => "name: an earlier set is also called {printf.replace_control_chars(name)}"
    }

    "{words}, on line {@line}"
  }
}

// A set's friction is optional, so it would be lost if a column with a mistyped heading were
// ignored.
const set_columns: List<Text> = ["name", "dip", "dip_direction", "radius", "friction", "note"]

// A column of the sets file that isn't allowed. Columns are numbered from 1.
pub type BadColumn = unknown(column: Int, heading: Text) | unheaded(column: Int, line: Int)

pub BadColumn is Shown {
  fn text(self) -> Text {
    words: Text = match self {
      :unknown(column, heading) =>
        "column {column}, \"{printf.replace_control_chars(heading)}\", isn't allowed"
      :unheaded(column, line) => "column {column} has no heading, but isn't empty on line {line}"
    }

    "{words} (the columns may be {set_columns.join(", ")})"
  }
}

// Why a set with this name can't join the earlier ones, if it can't.
fn reason_to_refuse(name: Str, earlier: [FractureSet]) -> SetFault? {
  if earlier.size >= most_sets { return :too_many }
  if name.is_empty() { return :unnamed }
  if name == other_set { return :reserved }
  if earlier.any(set => set.name == name) { :repeated(name) } else { none }
}

// A cell that looks empty is, whatever white space a spreadsheet has left in it.
fn looks_empty(cell: Str) -> Bool { unicode.trim(cell).is_empty() }

fn refuse_unknown_columns(headings: [Text]) {
  for at, heading in headings {
    if not looks_empty(heading) and not set_columns.has(column_name(heading)) {
      fail BadColumn.unknown(at + 1, heading)
    }
  }
}

fn refuse_unheaded_cells(rows: csv.Reader) {
  for at, cell in rows.row {
    if rows.names[at].is_empty() and not looks_empty(cell) {
      fail BadColumn.unheaded(at + 1, rows.line)
    }
  }
}

// A set's friction is decoded by itself, and only if it's filled in. As part of the whole row, a
// cell that only looks empty would be refused.
data FrictionCell { friction: Inclination }

FrictionCell is csv.Csv

fn friction_in(rows: csv.Reader) -> Inclination? {
  if looks_empty(try rows.get("friction")) { return none }
  rows.decode<FrictionCell>(csv.RecordOptions { trim_cells: true }).friction
}

pub fn parse(text: Str) -> List<FractureSet> {
  claim if succeeds {
    any CsvFile.rows(file) returned rows {
      file.text == text and result.size == rows_left(rows).size
    }
  }

  file = CsvFile(text)
  refuse_unknown_columns(file.headings)
  var rows = file.rows(), sets = List<FractureSet>()
  spec size = rows_left(rows).size
  while next_row(edit rows) {
    invariant not rows.is_exact() and sets.size + rows_left(rows).size == size

    refuse_unheaded_cells(rows)
    set = rows.decode<FractureSet>(csv.RecordOptions { trim_cells: true })
    name = unicode.trim(set.name)
    if reason_to_refuse(name, sets) is some(fault) { fail BadSet { fault, line: rows.line } }
    sets.push(FractureSet { ..set, name, friction: friction_in(rows) })
  }

  if sets.is_empty() { fail Shortage.no_sets }
  sets
}
