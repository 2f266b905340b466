import random
import ./advice { Threshold }
import ./alone
import ./samples { fracture_at, wall_at }
import ./survey { FractureSet }
import ./wedge { Face, Rock }

test shade_of {
  0, 100       => none
  1, 1_000_000 => 0
  25, 100      => 3
  50, 100      => 4
  51, 100      => 5
  100, 100     => 5
}

test tick_size {
  0         => 1
  5         => 1
  6         => 2
  4_095_555 => 1_000_000
}

fn sheet(
  fractures: [Fracture],
  walls: [Wall],
  threshold: Threshold?,
  given_sets: List<FractureSet>? = none,
) -> Text {
  mass = RockMass(fractures, 2.0, given_sets)
  var svg = List<u8>()
  findings = advice.examine(mass, walls, threshold)
  warnings = alone.warnings(mass, findings)
  write_sheet(mass, findings, warnings, piece => svg.extend(piece))
  svg.utf8_lossy()
}

test "every pole and wall is drawn, across pieces, and every group is closed" {
  fractures = List.filled_by(2 * poles_in_piece + 1, i => Fracture {
    id: "",
    dip: 60.0,
    dip_direction: F64(i % 3 * 90),
    friction: 30.0,
  })

  svg = sheet(fractures, List.filled_by(5, w => wall_at(60.0, 0.0, "Wall {w}")), none)
  expect svg.count("r='2.0'") == fractures.size
  expect List
    .filled_by(5, w => svg.find_bytes("Wall {w}:") else panic("a wall is missing"))
    .is_sorted()
  expect svg.count("<g ") == svg.count("</g>") and svg.ends_with("</g>\n</svg>\n")
}

test "a wall is drawn on the side that it faces, with its name escaped" {
  fractures = [fracture_at(60.0, 135.0, 30.0, "A"), fracture_at(90.0, 270.0, 35.0, "B")]
  walls = [wall_at(60.0, 180.0, "<Ramp> & road")]
  svg = sheet(fractures, walls, Threshold { limit: :pairs(0) })
  expect svg.contains("&lt;Ramp&gt; &amp; road")
  expect svg.contains("suggested slope, 50°") and svg.contains("lowest friction, 30°")

  // The wall's dip is 192 × √2 × sin 15° below the center, and B's pole is on the east rim.
  expect svg.contains("0.0 70.3L")
  expect svg.replace("\"", "'").contains("<circle cx='192.0'")
}

fn numbers_in(path: Str) -> List<F64> {
  path.split_in(ascii_set("MLhvz ")).filter_map(part => part.to_float())
}

fn path_in(element: Str) -> Text { element.cut_text("d='").1?.cut('\'').0 else "" }

// The centers of the cells that show red, on a sheet with one wall. A cell is 4 pixels wide.
fn red_cells(svg: Str) -> List<Vec2<F64>> {
  var centers = List<Vec2<F64>>()
  for element in svg.lines() {
    if not reds.any(shade => element.contains(shade)) { continue }
    for run in numbers_in(path_in(element)).chunks(5) {
      for across in 2..run[2].to_int_clamped(0, 400) by 4 {
        centers.push(vec2(run[0] + F64(across), run[1] + 2.0))
      }
    }
  }

  centers
}

test "a line in an upright wall's face is red, whichever way the wall faces" {
  wall = wall_at(90.0, each(0.0, 90.0, 180.0, 270.0))
  fractures = [fracture_at(90.0, 10.0, 30.0), fracture_at(90.0, 80.0, 30.0)]
  expect red_cells(sheet(fractures, [wall], none)).size == 1
}

test "a level line with no friction is red, whichever end it's plotted at" {
  wall = wall_at(60.0, each(0.0, 180.0))
  fractures = [fracture_at(40.0, 90.0, 0.0), fracture_at(40.0, 270.0, 0.0)]
  expect red_cells(sheet(fractures, [wall], none)).size == 1
}

test "a wedge that can slide is red, and one that's well clear isn't" (
  seed: u64,
  style: samples.Style,
) {
  var rng = random.new(seed)
  fractures = samples.fractures(edit rng, style, 2)
  rock = Rock(fractures, 2.0)
  line = wedge.intersect(rock.planes[0], rock.planes[1])

  // Half of the walls have the line in their face.
  in_face = wall_at(max(fractures[0].dip, 0.5), fractures[0].dip_direction)

  wall = if rng.below(2) == 0 { in_face } else { samples.wall(edit rng, style) }
  face = Face(wall.slope, wall.dip_direction)
  red = red_cells(sheet(fractures, [wall], none))

  if line.judge(face, rock.cutoff) == :able {
    at = on_net(stereonet.project(line.direction))
    expect red.size == 1
    expect (red[0] - at).length() < 3.0 or (line.is_level() and (red[0] + at).length() < 3.0)
  } else {
    // A cell is under 4° from corner to corner.
    is_near = line.direction.dot(face.normal) > -line.length * F64(4).to_radians()
    is_steep = line.is_steep_enough() and not line.is_too_close(rock.cutoff)
    expect red.is_empty() or (is_steep and is_near)
  }
}

test "a set's cone surrounds its pole, and is named on each side that it shows on" {
  given_sets: List<FractureSet> = [
    FractureSet { name: "<Flat>\u{1}", dip: 30.0, dip_direction: 180.0, radius: 30.0 },
    FractureSet { name: "Upright", dip: 88.0, dip_direction: 90.0, radius: 15.0 },
  ]

  fractures = [fracture_at(30.0, 180.0, 30.0), fracture_at(88.0, 270.0, 30.0)]
  svg = sheet(fractures, [wall_at(60.0, 0.0)], none, given_sets)
  expect svg.count(">&lt;Flat&gt;\u{fffd}<") == 1 and svg.count(">Upright<") == 2
  expect svg.count("<g ") == svg.count("</g>")

  // A plane that dips at d has its pole 192 × √2 × sin(d / 2) from the center, opposite its dip.
  outlines = svg.lines().filter(element => element.contains("stroke='{purple}'"))
  points = outlines.map(element => numbers_in(path_in(element)))
  expect points.map(path => (path[120], path[121])) == [(0.0, 0.0), (-161.5, 0.0), (169.0, 0.0)]
  expect (points[0][0], points[0][1]) == (0.0, -135.8)
}

// An element, and how far down the sheet it starts and ends.
data Placed { element: Text, top: F64, bottom: F64 }

fn attribute(element: Str, name: Str) -> F64 {
  value = element.cut_text(" {name}='").1?.cut('\'').0 else panic("it has no {name}")
  value.to_float() else panic("it isn't a number")
}

// All the text, boxes and lines but the background. Shaded cells and dots lie within the lines.
fn placed_in(svg: Str) -> List<Placed> {
  var placed = List<Placed>(), origins: List<F64> = [0.0]
  for element in svg.replace("\"", "'").split('<') {
    y = origins[origins.size - 1]
    if element.starts_with("g transform") {
      origins.push(y + numbers_in(element.replace(")", " "))[0])
    } else if element.starts_with("g ") {
      origins.push(y)
    } else if element.starts_with("/g") {
      _ = origins.pop()
    } else if element.starts_with("text") {
      (baseline, size) = (y + attribute(element, "y"), attribute(element, "font-size"))
      placed.push(Placed { element, top: baseline - size, bottom: baseline + size / 4.0 })
    } else if element.starts_with("rect x") {
      top = y + attribute(element, "y")
      placed.push(Placed { element, top, bottom: top + attribute(element, "height") })
    } else if element.contains("fill='none'") {
      downs = numbers_in(path_in(element)).chunks(2).map(point => y + point[1]).sorted()
      placed.push(Placed { element, top: downs[0], bottom: downs[downs.size - 1] })
    }
  }

  placed
}

test "notices are boxed and bold, and overlap nothing, in any mix of walls" {
  fractures = [
    fracture_at(60.0, 135.0, 30.0),
    fracture_at(60.0, 225.0, 30.0),
    fracture_at(58.0, 180.0, 30.0),
  ]
  walls = [180.0, 0.0, 175.0, 0.0, 185.0].map(
    dip_direction => wall_at(65.12345678901234, dip_direction, "Wall")
  )

  ignores_parallel = each(false, true)
  threshold: Threshold? = each(none, Threshold { limit: :pairs(0), ignores_parallel })
  svg = sheet(fractures, walls, threshold)
  placed = placed_in(svg)
  boxes = placed.filter(part => part.element.starts_with("rect"))
  expect boxes.size == if threshold?.ignores_parallel == true { 8 } else { 3 }
  expect svg.count("<g font-weight='bold'>") == boxes.size
  expect placed.all(part => part.bottom < attribute(svg.replace("\"", "'"), "height"))

  // A box goes right across the sheet, so only its own lines may be level with it.
  for box in boxes {
    var free_from = box.top
    for part in placed.filter(p => p != box and p.top < box.bottom and box.top < p.bottom) {
      expect part.element.ends_with(".") and attribute(part.element, "font-size") == 15.0
      expect free_from < part.top and part.bottom < box.bottom
      expect part.element.cut('>').1?.char_count() is some(letters) and letters * 11 < 950
      free_from = part.bottom
    }

    expect free_from > box.top
  }
}

test "a wall with no notice keeps its place on the sheet" {
  walls = List.filled(2, wall_at(60.0, 0.0))
  svg = sheet([fracture_at(60.0, 135.0, 30.0), fracture_at(58.0, 180.0, 30.0)], walls, none)
  expect svg.contains("height=\"1630\"") and svg.contains("translate(0 1080)")
  expect svg.count("translate(260 275)") == 3 and svg.count("translate(600 460)") == 2
}
