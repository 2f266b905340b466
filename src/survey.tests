import csv
import random
import sim

test "columns are found by name, and a fracture with no id is known by its line" {
  text = "\u{feff}Friction, Dip Direction ,note,DIP,id\r\n30, 135,wet,60.5,J1\r\n\r\n0,360,,90,\r\n"
  expect read_fractures(text) == [
    Fracture { id: "J1", dip: 60.5, dip_direction: 135.0, friction: 30.0 },
    Fracture { id: "line 4", dip: 90.0, dip_direction: 360.0, friction: 0.0 },
  ]
}

test "a bad measurement is refused, with its line" {
  row = each("91,0,30", "-1,0,30", "5,361,30", "5,0,91", "5,0,", "NaN,0,30", "inf,0,30", "5,NE,30")
  expect read_fractures("dip,dip_direction,friction\n1,2,3\n{row}\n4,5,6\n") fails csv.RecordError {
    line: 3,
    ..,
  }
}

test "a missing cell or column is refused" {
  expect read_fractures("dip,dip_direction,friction\n1,2,3\n4,5\n") fails csv.ParseError { .. }
  expect read_fractures("dip,dip_direction\n1,2\n4,5\n") fails csv.RecordError { .. }
}

expect read_fractures("dip,dip_direction,friction\n1,2,3\n") fails Shortage.no_pairs
expect read_walls("name,slope,dip_direction\n") fails Shortage.no_walls
expect read_walls("name,slope,dip_direction\nFloor,0,10\n") fails csv.RecordError { line: 2, .. }

expect read_walls("name,slope,dip_direction\n\"Ramp, upper\",67.5,10\n")
  == [Wall { name: "Ramp, upper", slope: 67.5, dip_direction: 10.0 }]

fn decode_fracture(rows: csv.Reader) -> Fracture {
  row = rows.decode<FractureRow>(csv.RecordOptions { allow_missing: ["id"], trim_cells: true })
  Fracture {
    id: row.id else "line {rows.line}",
    dip: row.dip,
    dip_direction: row.dip_direction,
    friction: row.friction,
  }
}

// What `read_fractures` has to return.
fn decoded_fractures(text: Str) -> List<Fracture> {
  var rows = rows_of(text), fractures = List<Fracture>()
  while next_row(edit rows) { fractures.push(decode_fracture(rows)) }
  if fractures.size < 2 { fail Shortage.no_pairs }
  fractures
}

fn expect_as_decoded(text: Str) {
  quick = "{read_fractures(text)}" catch e { "{e}" }
  decoded = "{decoded_fractures(text)}" catch e { "{e}" }
  expect quick == decoded
}

const odd_cells: List<Text> = [
  "",
  " ",
  "0",
  "00",
  "045",
  "90",
  "91",
  "360",
  "361",
  "1.500",
  "007.50",
  "90.0000000000000001",
  "90.001",
  "1.",
  ".5",
  "1.2.3",
  "1e1",
  "-0",
  "+5",
  " 5",
  "5\t",
  "\"5\"",
  "\"1,5\"",
  "0x10",
  "1_0",
  "0000000000005",
  "99999999999999999999",
  "NULL",
  "null",
  "NA",
  "'7",
  "5°",
  "\u{a0}5",
  "\"a\nb\"",
  "\"5\n\"",
  "\"\r5\"",
  "5\u{b}",
  "\u{c}5",
  "1e-400",
  "1e400",
  "Infinity",
]

test "an odd cell is read, or refused, just as decoding would" {
  var cells: List<Text> = ["J2", "10", "20", "30"]
  cells[each(0..4)] = each(odd_cells)
  expect_as_decoded("id,dip,dip_direction,friction\nJ1,1,2,3\n{cells.join(",")}\n")
}

test "so is a file with any columns" (rows: u8) {
  var names: List<Text> = ["dip", "Dip Direction", "friction"]
  for _ in 0..Sim.below(3) {
    names.insert(
      Sim.below(names.size + 1),
      sim.one_of(["id", " ID", "note", "", "dip", "Dip-Direction"]),
    )
  }

  var text = names.join(",")
  for _ in 0..rows % 6 {
    cells = names.map(_ => if Sim.below(12) == 0 {
      sim.one_of(odd_cells)
    } else {
      "{F64(Sim.below(900)) / 10.0}"
    })

    text.add("\n{cells.join(",")}")
  }

  expect_as_decoded(text)
}

test "so is every short cell that could pass for a number" {
  (column, first) = (each(0, 2), each("0", "9", ".", "-", "+", "e", " ", "_"))
  letters = ["", "0", "9", ".", "-", "+", "e", " ", "_"]
  for second in letters {
    for third in letters {
      var cells: List<Text> = ["J2", "10", "20", "30"]
      cells[column] = "{first}{second}{third}"
      expect_as_decoded("id,dip,dip_direction,friction\nJ1,1,2,3\n{cells.join(",")}\n")
    }
  }
}

// What someone might type in a column of notes, with no thought for CSV's quotes.
const typed_notes: List<Text> = [
  "", "wet", "\"", "\"", "\"wet", "\"wet, rough", "gap of 5\"", "\"wet, rough\"", "\"\"",
]

// It will do for fractures or for walls. It has a header and then `count` lines of measurements.
fn typed_file(count: Int) -> Text {
  places = List.filled_by(1 + Sim.below(2), _ => Sim.below(6))
  ending: Text = sim.one_of(["\n", "\r\n", "\n\n"])
  var text = ""
  for line in 0..=count {
    var cells: List<Text> = if line == 0 {
      ["name", "slope", "dip", "dip_direction", "friction"]
    } else {
      ["N{line}", "60", "45.5", " 180", "30"]
    }

    for place in places { cells.insert(place, sim.one_of(typed_notes)) }
    text.add(cells.join(",") + ending)
  }

  text
}

test "whatever is typed in the notes, each line is read or else the file is refused" (size: u8) {
  count = 2 + Int(size % 3)
  for _ in 0..40 {
    text = typed_file(count)
    expect (read_fractures(text).size catch _ { count }) == count
    expect (read_walls(text).size catch _ { count }) == count
  }
}

// The columns that each file is tried with: those with numbers, and those with whatever was typed.
table Input | measured: Str                            | typed: Str {
  fractures | "dip,dip_direction,friction"             | "id,rock,infill,logger"
  walls     | "slope,dip_direction"                    | "name,bench,road,logger"
  sets      | "name,dip,dip_direction,radius,friction" | "note"
}

// The direction in each row that's read, or else the line that the refusal names.
fn Input.outcome(self, text: Str) -> Text {
  directions = match self {
    :fractures => read_fractures(text).map(row => F64(row.dip_direction))
    :walls => read_walls(text).map(row => F64(row.dip_direction))
    :sets => read_sets(text).map(row => F64(row.dip_direction))
  } catch e {
    return "line {"{e}".cut_text(", on line ").1?.cut(' ').0 else "unknown"}"
  }

  "{directions}"
}

fn is_row_by_itself(line: Str, width: Size) -> Bool {
  rows = csv.rows(line, ',') catch _ { return false }
  not line.has('\r') and rows.map(row => row.size) == [width]
}

const broken_notes: List<Text> = ["\"a\nb\"", "\"a\r\nb\"", "\"a\rb\"", "a\rb", "\"\n\""]

test "one line is one row: each is read, or the first that isn't a row is named" (seed: u64) {
  var rng = random.new(seed)
  for turn in 0..30 {
    input = Input.all[turn % Input.all.size]
    typed = input.typed.split(',').list()
    var columns = input.measured.split(',').list() + typed[..1 + rng.below(typed.size)]
    if rng.below(2) == 0 { rng.shuffle(edit columns) }
    notes: List<Text> = match rng.below(4) {
      0 => ["\""]
      1 => ["\"", "wet"]
      2 => typed_notes + broken_notes
      else => ["", "wet", "\"wet, 5\"", "\"\"\"\""]
    }

    ending: Text = if rng.below(2) == 0 { "\n" } else { "\r\n" }
    var text = columns.join(",") + ending, directions = List<F64>()
    for row in 0..2 + rng.below(4) {
      cells = columns.map(name => if typed.has(name) {
        notes[rng.below(notes.size)]
      } else {
        Text("{row + 1}")
      })

      text.add(cells.join(",") + ending.repeat(1 + rng.below(2)))
      directions.push(F64(row + 1))
    }

    broken =
      text.lines().find_where(line => not (line.is_empty() or is_row_by_itself(line, columns.size)))
    expect input.outcome(text) == if broken is some(at) { "line {at + 1}" } else { "{directions}" }
  }
}

test "stray quotes that merge every two lines, the header too, are refused" {
  text = "a,name,slope,dip_direction,\"\n\",N1,60,180,b\nc,N2,60,180,\"\n\",N3,60,180,d\n"
  expect read_walls(text) fails LineBreak { line: 1 }
}

test "a note or a heading of several lines is refused, even as a spreadsheet saves it" {
  note = each("wet\nrough", "wet, rough, open,\nplanar, stained", "gap:\r\n5\r\n0,5", "wet\rrough")
  (header, rows) = ("dip,dip_direction,friction", "1,2,3,\"1,2,3,4\"\n\n4,5,6")
  expect read_fractures("{header},note\n{rows},\"{note}\"\n") fails LineBreak { line: 4 }
  expect read_fractures("\n{header},\"{note}\"\n{rows},\n") fails LineBreak { line: 2 }
}

test "a stray quote mark is named where its row starts, whatever it runs into" {
  later = each("\"wet, rough\"", "\",x,y", "\",5\"", "\",\"")
  expect read_walls("slope,dip_direction,name\n1,2,\"\n3,4,B\n5,6,{later}\n") fails LineBreak {
    line: 2,
  }

  expect read_walls("slope,dip_direction,\"\n3,4,B\n5,6,{later}\n") fails LineBreak { line: 1 }
}

fn sets_file(rows: Str) -> Text { "name,dip,dip_direction,radius\n{rows}" }

test "sets are read like the other inputs, with their names trimmed" {
  text =
    "\u{feff}Radius, Dip Direction ,note,DIP,Name\r\n90, 135,,60.5, J 1\u{a0}\r\n0.1,0,,0,Other"
  expect read_sets(text) == [
    FractureSet { name: "J 1", dip: 60.5, dip_direction: 135.0, radius: 90.0 },
    FractureSet { name: "Other", dip: 0.0, dip_direction: 0.0, radius: 0.1 },
  ]
}

test "a set's bad angle is refused, with its line" {
  row = each("91,0,9", "-1,0,9", "5,361,9", "5,0,0", "5,0,90.01", "5,0,", "5,0,NaN")
  expect read_sets(sets_file("A,1,2,3\nB,{row}\n")) fails csv.RecordError { line: 3, .. }
}

fn friction_read_from(cell: Str) -> Inclination? {
  read_sets("name, Friction ,dip,dip_direction,radius\nA,30,1,2,3\nB,{cell},4,5,6\n")[1].friction
}

expect friction_read_from("0") == 0.0
expect friction_read_from(" 18.5\t") == 18.5
expect friction_read_from("90") == 90.0
expect friction_read_from(each("", "\"\"", "  ", " \t\u{a0}")) is none

test "any other friction for a set is refused, with its line" {
  cell = each("clay", "-", "NaN", "inf", "-1", "90.001", "22°", "2 2", "\"18,5\"")
  expect friction_read_from(cell) fails csv.RecordError { column: "friction", line: 3, .. }
}

// Unicode's white space, but for the two line breaks.
const spaces = "\t\u{b}\u{c} \u{85}\u{a0}\u{1680}\u{2000}\u{2001}\u{2002}\u{2003}\u{2004}\u{2005}"
  + "\u{2006}\u{2007}\u{2008}\u{2009}\u{200a}\u{2028}\u{2029}\u{202f}\u{205f}\u{3000}"

test "white space of any kind around any heading changes nothing, in any file" {
  space = each(spaces.char_list())
  pad = each("{space}", " {space} ")
  names: List<Text> = ["name", "dip", "Dip Direction", "radius", "friction", "id", "slope"]
  rows = "\nA,1,2,3,4,a,5\nB,6,7,8,9,b,10\n"
  (bare, padded) = (names.join(","), names.map(name => Text("{pad}{name}{pad}")).join(","))
  expect read_sets(padded.split(',').list()[..5].join(",") + "\nA,1,2,3,4\n")
    == [FractureSet { name: "A", dip: 1.0, dip_direction: 2.0, radius: 3.0, friction: 4.0 }]
  expect read_fractures(padded + rows) == read_fractures(bare + rows)
  expect read_walls(padded + rows) == read_walls(bare + rows)
}

const heading_parts: List<Text> = [
  "friction",
  "Friction",
  "phi",
  "_angle",
  "(deg)",
  "°",
  "s",
  " ",
  "\u{a0}",
  "\u{200b}",
  "\u{feff}",
]

test "whatever its heading, a set's friction is read, or else its column is named" (seed: u64) {
  var rng = random.new(seed)
  for _ in 0..20 {
    heading =
      List.filled_by(rng.below(4), _ => heading_parts[rng.below(heading_parts.size)]).join("")
    (column, weak) = (1 + rng.below(5), rng.below(3))
    var header: List<Text> = ["name", "dip", "dip_direction", "radius", "note"]
    header.insert(column, heading)
    var text = header.join(",")
    for set in 0..3 {
      var cells: List<Text> = ["J{set}", "45", "235", "15", "clay"]
      cells.insert(column, if set == weak { "22" } else { "" })
      text.add("\n{cells.join(",")}")
    }

    sets = read_sets(text) catch e {
      expect "{e}".starts_with("column {column + 1}")
      continue
    }

    expect sets[weak].friction == 22.0
  }
}

test "a column of sets with no heading is ignored only if all its cells are empty" {
  text = ",name,dip,dip_direction,radius,\u{a0}\n,A,1,2,3, \n\t,B,4,5,6,"
  expect read_sets(text).size == 2
  expect read_sets(text + "22") fails BadColumn.unheaded(6, 3)
}

test "an unknown column of sets is named, even if it's empty or repeated" {
  expect read_sets("name,dip,dip_direction,radius,Lab,Lab\nA,1,2,3,,\n") fails BadColumn.unknown(
    5,
    "Lab",
  )
}

test "a set's name can't be empty, other or an earlier set's" {
  (name, message) = each(
    ("", "can't be empty"),
    ("\" \"", "can't be empty"),
    (" other ", "other is kept for the fractures that are in no set"),
    ("J1\t", "an earlier set is also called J1"),
  )

  outcome = "{read_sets(sets_file("J1,1,2,3\nJ2,1,2,3\n{name},4,5,6\n"))}" catch e { "{e}" }
  expect outcome == "name: {message}, on line 4"
}

test "there are from 1 to 20 sets" {
  rows = List.filled_by(21, i => Text("J{i},1,2,3\n"))
  expect read_sets(sets_file("")) fails Shortage.no_sets
  expect read_sets(sets_file(rows[..20].join(""))).size == 20
  expect read_sets(sets_file(rows.join(""))) fails BadSet { fault: :too_many, line: 22 }
}

expect read_sets("name,dip,dip_direction\nJ1,1,2\n") fails csv.RecordError { .. }
expect read_sets(sets_file("\",1,2,3\n\",4,5,6\n")) fails LineBreak { line: 2 }
