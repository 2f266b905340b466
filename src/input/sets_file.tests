import random
import ./csv_file { LineBreak }

fn with_header(rows: Str) -> Text { "name,dip,dip_direction,radius\n{rows}" }

test "sets are read like the other inputs, with their names trimmed" {
  text =
    "\u{feff}Radius, Dip Direction ,note,DIP,Name\r\n90, 135,,60.5, J 1\u{a0}\r\n0.1,0,,0,Other"
  expect parse(text) == [
    FractureSet { name: "J 1", dip: 60.5, dip_direction: 135.0, radius: 90.0 },
    FractureSet { name: "Other", dip: 0.0, dip_direction: 0.0, radius: 0.1 },
  ]
}

test "a set's bad angle is refused, with its line" {
  row = each("91,0,9", "-1,0,9", "5,361,9", "5,0,0", "5,0,90.01", "5,0,", "5,0,NaN")
  expect parse(with_header("A,1,2,3\nB,{row}\n")) fails csv.RecordError { line: 3, .. }
}

fn friction_read_from(cell: Str) -> Inclination? {
  parse("name, Friction ,dip,dip_direction,radius\nA,30,1,2,3\nB,{cell},4,5,6\n")[1].friction
}

expect friction_read_from("0") == 0.0
expect friction_read_from(" 18.5\t") == 18.5
expect friction_read_from("90") == 90.0
expect friction_read_from(each("", "\"\"", "  ", " \t\u{a0}")) is none

test "any other friction for a set is refused, with its line" {
  cell = each("clay", "-", "NaN", "inf", "-1", "90.001", "22°", "2 2", "\"18,5\"")
  expect friction_read_from(cell) fails csv.RecordError { column: "friction", line: 3, .. }
}

test "a bad name is reported before a bad friction, and a friction of NaN is out of range" {
  (name, message) = each(("", "name: can't be empty"), ("J1", "friction: must be from 0 to 90"))
  text = "name,dip,dip_direction,radius,friction\n{name},1,2,3,NaN\n"
  expect ("{parse(text)}" catch e { "{e}" }) == "{message}, on line 2"
}

const heading_parts: List<Text> = [
  "friction",
  "Friction",
  "phi",
  "_angle",
  "(deg)",
  "°",
  "s",
  " ",
  "\u{a0}",
  "\u{200b}",
  "\u{feff}",
]

test "whatever its heading, a set's friction is read, or else its column is named" (seed: u64) {
  var rng = random.new(seed)
  for _ in 0..20 {
    heading =
      List.filled_by(rng.below(4), _ => heading_parts[rng.below(heading_parts.size)]).join("")
    (column, weak) = (1 + rng.below(5), rng.below(3))
    var header: List<Text> = ["name", "dip", "dip_direction", "radius", "note"]
    header.insert(column, heading)
    var text = header.join(",")
    for set in 0..3 {
      var cells: List<Text> = ["J{set}", "45", "235", "15", "clay"]
      cells.insert(column, if set == weak { "22" } else { "" })
      text.add("\n{cells.join(",")}")
    }

    sets = parse(text) catch e {
      expect "{e}".starts_with("column {column + 1}")
      continue
    }

    expect sets[weak].friction == 22.0
  }
}

test "a column of sets with no heading is ignored only if all its cells are empty" {
  text = ",name,dip,dip_direction,radius,\u{a0}\n,A,1,2,3, \n\t,B,4,5,6,"
  expect parse(text).size == 2
  expect parse(text + "22") fails BadColumn.unheaded(6, 3)
}

test "an unknown column of sets is named, even if it's empty or repeated" {
  expect parse("name,dip,dip_direction,radius,Lab,Lab\nA,1,2,3,,\n") fails BadColumn.unknown(
    5,
    "Lab",
  )
}

test "a set's name can't be empty, other or an earlier set's" {
  (name, message) = each(
    ("", "can't be empty"),
    ("\" \"", "can't be empty"),
    (" other ", "other is kept for the fractures that are in no set"),
    ("J1\t", "an earlier set is also called J1"),
  )

  outcome = "{parse(with_header("J1,1,2,3\nJ2,1,2,3\n{name},4,5,6\n"))}" catch e { "{e}" }
  expect outcome == "name: {message}, on line 4"
}

test "there are from 1 to 20 sets" {
  rows = List.filled_by(21, i => Text("J{i},1,2,3\n"))
  expect parse(with_header("")) fails Shortage.no_sets
  expect parse(with_header(rows[..20].join(""))).size == 20
  expect parse(with_header(rows.join(""))) fails BadSet { fault: :too_many, line: 22 }
}

expect parse("name,dip,dip_direction\nJ1,1,2\n") fails csv.RecordError { .. }
expect parse(with_header("\",1,2,3\n\",4,5,6\n")) fails LineBreak { line: 2 }
