import csv
import random
import sim
import tasks
import ./plain
import ./samples { fracture_at, wall_at }
import ./sets { Sets }
import ./survey { Fracture, FractureSet }

// What a listing has to hold.
fn plain_listing(fractures: [Fracture], rock: Rock, walls: [Wall], sets: Sets?) -> Text {
  var out = csv.Writer.for_people(',', line_ending: :lf)
  header: List<Text> = [
    "wall", "first", "second", "trend", "plunge", "friction", "first_set", "second_set",
  ]
  out.write_row(header[..if sets is none { 6 } else { 8 }])
  for wall in walls {
    face = Face(wall.slope, wall.dip_direction)
    for i, first in fractures {
      for j in i + 1..fractures.size {
        line = wedge.intersect(rock.planes[i], rock.planes[j])
        if line.judge(face, rock.cutoff) != :able { continue }

        out.write_cell(wall.name)
        out.write_cell(first.id)
        out.write_cell(fractures[j].id)
        out.write_cell(line.trend().to_fixed(2))
        out.write_cell(line.plunge().to_fixed(2))
        out.write_cell("{min(first.friction, fractures[j].friction)}")
        if sets is some(known) {
          for at in [i, j] { out.write_cell(known.names[known.places[at]]) }
        }

        out.end_row()
      }
    }
  }

  out.take_text()
}

fn expect_plain_listing(
  fractures: [Fracture],
  walls: [Wall],
  pairs_in_piece: Int = piece_pairs,
  given: List<FractureSet>? = none,
) {
  rock = Rock(fractures, 2.0)
  sets = given.map(all => Sets(all, fractures))
  var listed = List<u8>()
  counted = walls.map(wall => plain.count(rock, Face(wall.slope, wall.dip_direction)).able)
  Listing(RockMass(fractures, 2.0, given), walls, counted)
    .stream(piece => listed.extend(piece), pairs_in_piece)
  expect listed.utf8_lossy() == plain_listing(fractures, rock, walls, sets)
}

test "the list is the plain one, however it's cut into pieces" (seed: u64, style: samples.Style) {
  var rng = random.new(seed)
  size = rng.below(24)
  fractures = samples.fractures(edit rng, style, size)
  walls = [samples.wall(edit rng, style), samples.wall(edit rng, style)]
  expect_plain_listing(fractures, walls, 1 + rng.below(60))
  expect_plain_listing(fractures, walls, 1 + rng.below(60), samples.sets(edit rng, style))
}

test "the list is the plain one over several blocks, with more wedges in a span than fit at once" {
  // The first fracture meets each of the others in a line that plunges at about 50°.
  fractures = List.filled_by(330, i => Fracture {
    id: "J{i}",
    dip: 60.0,
    dip_direction: if i == 0 { 135.0 } else { 225.0 + F64(i) / 100.0 },
    friction: F64(20 + i % 20),
  })

  expect_plain_listing(fractures, [wall_at(70.0, 180.0, "North")])
}

const odd_names: List<Text> = [
  "",
  "J 1",
  "a,b",
  "say \"no\"",
  "=1+1",
  "-1",
  "+x",
  "a;=b",
  "me@pit",
  " lead",
  "two\nlines",
  "Équipe",
  "x".repeat(31),
  "y".repeat(32),
  "z".repeat(70),
]

test "odd names and frictions are written as the CSV writer would" {
  var rng = random.new(5)
  frictions = [0.0, -0.0, 1e-7, 30.0, 30.125, 100.0 / 3.0]
  fractures = List.filled_by(2 * odd_names.size, i => Fracture {
    id: odd_names[i % odd_names.size],
    dip: F64(40 + rng.below(50)),
    dip_direction: F64(rng.below(360)),
    friction: frictions[rng.below(frictions.size)],
  })

  expect_plain_listing(fractures, [wall_at(80.0, 0.0, each(odd_names))])
}

test "odd names of sets are written as the CSV writer would, in rows that have no room to spare" {
  var rng = random.new(5)
  names = odd_names[1..].list() + ["w".repeat(30), "7"]
  given = List.filled_by(names.size, s => FractureSet {
    name: names[s],
    dip: 60.0,
    dip_direction: F64(20 * s),
    radius: 5.0,
  })

  fractures = List.filled_by(54, i => Fracture {
    id: "x".repeat(31),
    dip: 60.0,
    dip_direction: F64(i * 20 % 360),
    friction: if rng.below(2) == 0 { 30.0 } else { 20.123456789012 },
  })

  walls = [wall_at(80.0, each(0.0, 180.0), "n".repeat(31))]
  expect_plain_listing(fractures, walls, given: given)
}

test "angles that are halfway between two hundredths are rounded as the plain list does" {
  upright = fracture_at(90.0, 90.125, 30.0, "A")
  inclined = fracture_at(each(45.375, 50.005), 0.125, 30.0, "B")
  expect_plain_listing([upright, inclined], [wall_at(80.0, 0.0, "W")])
}

test "a list that differs from any wall's count stops the program" {
  sim.allow_panics(1)
  fractures = [fracture_at(60.0, 135.0, 30.0, "A"), fracture_at(60.0, 225.0, 30.0, "B")]

  mass = RockMass(fractures, 2.0)
  walls = [180.0, 0.0].map(toward => wall_at(70.0, toward))
  Listing(mass, walls, [1, 0]).stream(_ => {})
  wrong = each([0, 0], [1, 1], [0, 1])
  expect tasks.isolated(() => Listing(mass, walls, wrong).stream(_ => {})) fails tasks.StopReport {
    reason: :panic,
    ..,
  }
}
