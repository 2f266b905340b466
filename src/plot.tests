import random
import ./advice { Threshold }
import ./samples
import ./wedge { Face, Rock }

test shade_of {
  0, 100       => none
  1, 1_000_000 => 0
  25, 100      => 3
  50, 100      => 4
  51, 100      => 5
  100, 100     => 5
}

test tick_size {
  0         => 1
  5         => 1
  6         => 2
  4_095_555 => 1_000_000
}

fn sheet(
  fractures: [Fracture],
  walls: [Wall],
  threshold: Threshold?,
  sets: [FractureSet] = [],
) -> Text {
  rock = Rock(fractures, 2.0)
  groups = Groups(rock)
  var svg = List<u8>()
  write_sheet(
    fractures,
    sets,
    groups,
    advice.examine(groups, walls, threshold),
    piece => svg.extend(piece),
  )
  svg.utf8_lossy()
}

test "every pole and wall is drawn, across pieces, and every group is closed" {
  fractures = List.filled_by(2 * poles_in_piece + 1, i => Fracture {
    id: "",
    dip: 60.0,
    dip_direction: F64(i % 3 * 90),
    friction: 30.0,
  })

  svg = sheet(
    fractures,
    List.filled_by(5, w => Wall { name: "Wall {w}", slope: 60.0, dip_direction: 0.0 }),
    none,
  )
  expect svg.count("r='2.0'") == fractures.size
  expect List
    .filled_by(5, w => svg.find_bytes("Wall {w}:") else panic("a wall is missing"))
    .is_sorted()
  expect svg.count("<g ") == svg.count("</g>") and svg.ends_with("</g>\n</svg>\n")
}

test "a wall is drawn on the side that it faces, with its name escaped" {
  fractures = [
    Fracture { id: "A", dip: 60.0, dip_direction: 135.0, friction: 30.0 },
    Fracture { id: "B", dip: 90.0, dip_direction: 270.0, friction: 35.0 },
  ]
  walls = [Wall { name: "<Ramp> & road", slope: 60.0, dip_direction: 180.0 }]
  svg = sheet(fractures, walls, Threshold { limit: :pairs(0) })
  expect svg.contains("&lt;Ramp&gt; &amp; road")
  expect svg.contains("suggested slope, 50°") and svg.contains("lowest friction, 30°")

  // The wall's dip is 192 × √2 × sin 15° below the center, and B's pole is on the east rim.
  expect svg.contains("0.0 70.3L")
  expect svg.replace("\"", "'").contains("<circle cx='192.0'")
}

fn numbers_in(path: Str) -> List<F64> {
  path.split_in(ascii_set("MLhvz ")).filter_map(part => part.to_float())
}

fn path_in(element: Str) -> Text { element.cut_text("d='").1?.cut('\'').0 else "" }

// The centers of the cells that show red, on a sheet with one wall. A cell is 4 pixels wide.
fn red_cells(svg: Str) -> List<Vec2<F64>> {
  var centers = List<Vec2<F64>>()
  for element in svg.lines() {
    if not reds.any(shade => element.contains(shade)) { continue }
    for run in numbers_in(path_in(element)).chunks(5) {
      for across in 2..run[2].to_int_clamped(0, 400) by 4 {
        centers.push(vec2(run[0] + F64(across), run[1] + 2.0))
      }
    }
  }

  centers
}

fn fracture(dip: F64, dip_direction: F64, friction: F64) -> Fracture {
  Fracture { id: "", dip, dip_direction, friction }
}

test "a line in an upright wall's face is red, whichever way the wall faces" {
  wall = Wall { name: "", slope: 90.0, dip_direction: each(0.0, 90.0, 180.0, 270.0) }
  fractures = [fracture(90.0, 10.0, 30.0), fracture(90.0, 80.0, 30.0)]
  expect red_cells(sheet(fractures, [wall], none)).size == 1
}

test "a level line with no friction is red, whichever end it's plotted at" {
  wall = Wall { name: "", slope: 60.0, dip_direction: each(0.0, 180.0) }
  fractures = [fracture(40.0, 90.0, 0.0), fracture(40.0, 270.0, 0.0)]
  expect red_cells(sheet(fractures, [wall], none)).size == 1
}

test "a wedge that can slide is red, and one that's well clear isn't" (
  seed: u64,
  style: samples.Style,
) {
  var rng = random.new(seed)
  fractures = samples.fractures(edit rng, style, 2)
  rock = Rock(fractures, 2.0)
  line = wedge.intersect(rock.planes[0], rock.planes[1])

  // Half of the walls have the line in their face.
  in_face = Wall {
    name: "",
    slope: max(fractures[0].dip, 0.5),
    dip_direction: fractures[0].dip_direction,
  }

  wall = if rng.below(2) == 0 { in_face } else { samples.wall(edit rng, style) }
  face = Face(wall.slope, wall.dip_direction)
  red = red_cells(sheet(fractures, [wall], none))

  if line.judge(face, rock.cutoff) == :able {
    at = on_net(stereonet.project(line.direction))
    expect red.size == 1
    expect (red[0] - at).length() < 3.0 or (line.is_level() and (red[0] + at).length() < 3.0)
  } else {
    // A cell is under 4° from corner to corner.
    is_near = line.direction.dot(face.normal) > -line.length * F64(4).to_radians()
    is_steep = line.is_steep_enough() and not line.is_too_close(rock.cutoff)
    expect red.is_empty() or (is_steep and is_near)
  }
}

test "a set's cone surrounds its pole, and is named on each side that it shows on" {
  sets = [
    FractureSet { name: "<Flat>\u{1}", dip: 30.0, dip_direction: 180.0, radius: 30.0 },
    FractureSet { name: "Upright", dip: 88.0, dip_direction: 90.0, radius: 15.0 },
  ]

  fractures = [fracture(30.0, 180.0, 30.0), fracture(88.0, 270.0, 30.0)]
  svg = sheet(fractures, [Wall { name: "", slope: 60.0, dip_direction: 0.0 }], none, sets)
  expect svg.count(">&lt;Flat&gt;\u{fffd}<") == 1 and svg.count(">Upright<") == 2
  expect svg.count("<g ") == svg.count("</g>")

  // A plane that dips at d has its pole 192 × √2 × sin(d / 2) from the center, opposite its dip.
  outlines = svg.lines().filter(element => element.contains("stroke='{purple}'"))
  points = outlines.map(element => numbers_in(path_in(element)))
  expect points.map(path => (path[120], path[121])) == [(0.0, 0.0), (-161.5, 0.0), (169.0, 0.0)]
  expect (points[0][0], points[0][1]) == (0.0, -135.8)
}
