expect parse("name,slope,dip_direction\n") fails Shortage.no_walls
expect parse("name,slope,dip_direction\nFloor,0,10\n") fails csv.RecordError { line: 2, .. }

expect parse("name,slope,dip_direction\n\"Ramp, upper\",67.5,10\n")
  == [Wall { name: "Ramp, upper", slope: 67.5, dip_direction: 10.0 }]
