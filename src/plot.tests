import ./advice { Threshold }
import ./wedge { Rock }

test shade_of {
  0, 100       => none
  1, 1_000_000 => 0
  25, 100      => 3
  50, 100      => 4
  51, 100      => 5
  100, 100     => 5
}

test tick_size {
  0         => 1
  5         => 1
  6         => 2
  4_095_555 => 1_000_000
}

fn sheet(fractures: [Fracture], walls: [Wall], threshold: Threshold?) -> Text {
  rock = Rock(fractures, 2.0)
  groups = Groups(rock)
  var svg = List<u8>()
  write_sheet(
    fractures,
    groups,
    advice.examine(groups, walls, threshold),
    piece => svg.extend(piece),
  )
  svg.utf8_lossy()
}

test "every pole and wall is drawn, across pieces, and every group is closed" {
  fractures = List.filled_by(2 * poles_in_piece + 1, i => Fracture {
    id: "",
    dip: 60.0,
    dip_direction: F64(i % 3 * 90),
    friction: 30.0,
  })

  svg = sheet(
    fractures,
    List.filled_by(5, w => Wall { name: "Wall {w}", slope: 60.0, dip_direction: 0.0 }),
    none,
  )
  expect svg.count("r='2.0'") == fractures.size
  expect List
    .filled_by(5, w => svg.find_bytes("Wall {w}:") else panic("a wall is missing"))
    .is_sorted()
  expect svg.count("<g ") == svg.count("</g>") and svg.ends_with("</g>\n</svg>\n")
}

test "a wall is drawn on the side that it faces, with its name escaped" {
  fractures = [
    Fracture { id: "A", dip: 60.0, dip_direction: 135.0, friction: 30.0 },
    Fracture { id: "B", dip: 90.0, dip_direction: 270.0, friction: 35.0 },
  ]
  walls = [Wall { name: "<Ramp> & road", slope: 60.0, dip_direction: 180.0 }]
  svg = sheet(fractures, walls, Threshold { limit: :pairs(0) })
  expect svg.contains("&lt;Ramp&gt; &amp; road")
  expect svg.contains("suggested slope, 50°") and svg.contains("lowest friction, 30°")

  // The wall's dip is 192 × √2 × sin 15° below the center, and B's pole is on the east rim.
  expect svg.contains("0.0 70.3L")
  expect svg.replace("\"", "'").contains("<circle cx='192.0'")
}
