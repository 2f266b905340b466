import csv

test "columns are found by name, and a fracture with no id is known by its line" {
  text = "\u{feff}Friction, Dip Direction ,note,DIP,id\r\n30, 135,wet,60.5,J1\r\n\r\n0,360,,90,\r\n"
  expect read_fractures(text) == [
    Fracture { id: "J1", dip: 60.5, dip_direction: 135.0, friction: 30.0 },
    Fracture { id: "line 4", dip: 90.0, dip_direction: 360.0, friction: 0.0 },
  ]
}

test "a bad measurement is refused, with its line" {
  row = each("91,0,30", "-1,0,30", "5,361,30", "5,0,91", "5,0,", "NaN,0,30", "inf,0,30", "5,NE,30")
  expect read_fractures("dip,dip_direction,friction\n1,2,3\n{row}\n4,5,6\n") fails csv.RecordError {
    line: 3,
    ..,
  }
}

test "a missing cell or column is refused" {
  expect read_fractures("dip,dip_direction,friction\n1,2,3\n4,5\n") fails csv.ParseError { .. }
  expect read_fractures("dip,dip_direction\n1,2\n4,5\n") fails csv.RecordError { .. }
}

expect read_fractures("dip,dip_direction,friction\n1,2,3\n") fails Shortage.no_pairs
expect read_walls("name,slope,dip_direction\n") fails Shortage.no_walls
expect read_walls("name,slope,dip_direction\nFloor,0,10\n") fails csv.RecordError { line: 2, .. }

expect read_walls("name,slope,dip_direction\n\"Ramp, upper\",67.5,10\n")
  == [Wall { name: "Ramp, upper", slope: 67.5, dip_direction: 10.0 }]
