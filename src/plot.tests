import ./advice { Threshold }
import ./wedge { Rock }

test shade_of {
  0, 100       => none
  1, 1_000_000 => 0
  25, 100      => 3
  50, 100      => 4
  51, 100      => 5
  100, 100     => 5
}

test tick_size {
  0         => 1
  5         => 1
  6         => 2
  4_095_555 => 1_000_000
}

test "a wall is drawn on the side that it faces, with its name escaped" {
  fractures = [
    Fracture { id: "A", dip: 60.0, dip_direction: 135.0, friction: 30.0 },
    Fracture { id: "B", dip: 90.0, dip_direction: 270.0, friction: 35.0 },
  ]
  rock = Rock(fractures, 2.0)
  walls = [Wall { name: "<Ramp> & road", slope: 60.0, dip_direction: 180.0 }]
  svg = sheet(
    fractures,
    Groups(rock),
    advice.examine(Groups(rock), walls, Threshold { limit: :pairs(0) }),
  )
  expect svg.contains("&lt;Ramp&gt; &amp; road")
  expect svg.contains("suggested slope, 50°") and svg.contains("lowest friction, 30°")

  // The wall's dip is 192 × √2 × sin 15° below the center, and B's pole is on the east rim.
  expect svg.contains("0.0 70.3L")
  expect svg.replace("\"", "'").contains("<circle cx='192.0'")
}
