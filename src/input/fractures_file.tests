import csv
import sim

test "columns are found by name, and a fracture with no id is known by its line" {
  text = "\u{feff}Friction, Dip Direction ,note,DIP,id\r\n30, 135,wet,60.5,J1\r\n\r\n0,360,,90,\r\n"
  expect parse(text) == [
    Fracture { id: "J1", dip: 60.5, dip_direction: 135.0, friction: 30.0 },
    Fracture { id: "line 4", dip: 90.0, dip_direction: 360.0, friction: 0.0 },
  ]
}

test "a bad measurement is refused, with its line" {
  row = each("91,0,30", "-1,0,30", "5,361,30", "5,0,91", "5,0,", "NaN,0,30", "inf,0,30", "5,NE,30")
  expect parse("dip,dip_direction,friction\n1,2,3\n{row}\n4,5,6\n") fails csv.RecordError {
    line: 3,
    ..,
  }
}

test "a missing cell or column is refused" {
  expect parse("dip,dip_direction,friction\n1,2,3\n4,5\n") fails csv.ParseError { .. }
  expect parse("dip,dip_direction\n1,2\n4,5\n") fails csv.RecordError { .. }
}

expect parse("dip,dip_direction,friction\n1,2,3\n") fails Shortage.no_pairs

data FractureRow { id: Text?, dip: Inclination, dip_direction: Azimuth, friction: Inclination }

FractureRow is csv.Csv

fn decode_fracture(rows: csv.Reader) -> Fracture {
  row = rows.decode<FractureRow>(csv.RecordOptions { allow_missing: ["id"], trim_cells: true })
  Fracture {
    id: row.id else "line {rows.line}",
    dip: row.dip,
    dip_direction: row.dip_direction,
    friction: row.friction,
  }
}

// What `parse` has to return.
fn decoded_fractures(text: Str) -> List<Fracture> {
  var rows = CsvFile(text).rows(), fractures = List<Fracture>()
  while next_row(edit rows) { fractures.push(decode_fracture(rows)) }
  if fractures.size < 2 { fail Shortage.no_pairs }
  fractures
}

fn expect_as_decoded(text: Str) {
  quick = "{parse(text)}" catch e { "{e}" }
  decoded = "{decoded_fractures(text)}" catch e { "{e}" }
  expect quick == decoded
}

const odd_cells: List<Text> = [
  "",
  " ",
  "0",
  "00",
  "045",
  "90",
  "91",
  "360",
  "361",
  "1.500",
  "007.50",
  "90.0000000000000001",
  "90.001",
  "1.",
  ".5",
  "1.2.3",
  "1e1",
  "-0",
  "+5",
  " 5",
  "5\t",
  "\"5\"",
  "\"1,5\"",
  "0x10",
  "1_0",
  "0000000000005",
  "99999999999999999999",
  "NULL",
  "null",
  "NA",
  "'7",
  "5°",
  "\u{a0}5",
  "\"a\nb\"",
  "\"5\n\"",
  "\"\r5\"",
  "5\u{b}",
  "\u{c}5",
  "1e-400",
  "1e400",
  "Infinity",
]

test "an odd cell is read, or refused, just as decoding would" {
  var cells: List<Text> = ["J2", "10", "20", "30"]
  cells[each(0..4)] = each(odd_cells)
  expect_as_decoded("id,dip,dip_direction,friction\nJ1,1,2,3\n{cells.join(",")}\n")
}

test "a file with any columns is read, or refused, just as decoding would" (rows: u8) {
  var names: List<Text> = ["dip", "Dip Direction", "friction"]
  for _ in 0..Sim.below(3) {
    names.insert(
      Sim.below(names.size + 1),
      sim.one_of(["id", " ID", "note", "", "dip", "Dip-Direction"]),
    )
  }

  var text = names.join(",")
  for _ in 0..rows % 6 {
    cells = names.map(_ => if Sim.below(12) == 0 {
      sim.one_of(odd_cells)
    } else {
      "{F64(Sim.below(900)) / 10.0}"
    })

    text.add("\n{cells.join(",")}")
  }

  expect_as_decoded(text)
}

test "every short cell that could pass for a number is read, or refused, just as decoding would" {
  (column, first) = (each(0, 2), each("0", "9", ".", "-", "+", "e", " ", "_"))
  letters = ["", "0", "9", ".", "-", "+", "e", " ", "_"]
  for second in letters {
    for third in letters {
      var cells: List<Text> = ["J2", "10", "20", "30"]
      cells[column] = "{first}{second}{third}"
      expect_as_decoded("id,dip,dip_direction,friction\nJ1,1,2,3\n{cells.join(",")}\n")
    }
  }
}
