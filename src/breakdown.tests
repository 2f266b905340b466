import random
import ./samples
import ./sets { Sets }

// What the rows have to be. It takes each pair of the whole survey in turn, and looks up its row.
fn plain_rows(rock: Rock, sets: Sets, face: Face) -> List<SetPairRow> {
  var tallies = Map<(Size, Size), Tally>()
  for second in 0..sets.names.size {
    for first in 0..=second { tallies[(first, second)] = Tally {} }
  }

  for j, b in rock.planes {
    for i, a in rock.planes[..j] {
      (s, t) = (sets.places[i], sets.places[j])
      edit tally = tallies.get((min(s, t), max(s, t))) else panic("each two sets have a row")
      match wedge.intersect(a, b).judge(face, rock.cutoff) {
        :unable => tally.unable += 1
        :able => tally.able += 1
        :parallel => tally.parallel += 1
      }
    }
  }

  tallies.map((place, tally) => SetPairRow { first: place.0, second: place.1, tally })
}

test "each pair is in its own row, fast or recounted, and the rows add up" (
  seed: u64,
  style: samples.Style,
) {
  var rng = random.new(seed)
  size = rng.below(40)
  fractures = samples.fractures(edit rng, style, size)
  parallel_angle = [0.01, 2.0, 15.0][rng.below(3)]
  mass = RockMass(fractures, parallel_angle, samples.sets(edit rng, style))
  rock = Rock(fractures, parallel_angle)
  sets = mass.sets else panic("sets were given")
  walls = [samples.wall(edit rng, style), samples.wall(edit rng, style)]
  for w, curve in curves(mass, walls, 30) {
    faces = curve.map(step => Face(step.slope, walls[w].dip_direction))
    expected = faces.map(face => (plain.count(rock, face), plain_rows(rock, sets, face)))
    expect curve.map(step => (step.tally, step.rows)) == expected
    expect recounts(mass, faces) == expected
  }
}

test "rows are ranked by exact share, then by their sets, with those that have none judged last" {
  // The first two differ by less than an F64 can tell, and their products don't fit in 64 bits.
  many = 1_000_000_000_000
  in_order = [
    SetPairRow { first: 3, second: 3, tally: Tally { able: many + 1, unable: 1 } },
    SetPairRow { first: 2, second: 2, tally: Tally { able: many, unable: 1 } },
    SetPairRow { first: 0, second: 2, tally: Tally { able: 1, unable: 2, parallel: 90 } },
    SetPairRow { first: 0, second: 3, tally: Tally { able: 3, unable: 6 } },
    SetPairRow { first: 1, second: 1, tally: Tally { able: 2, unable: 4 } },
    SetPairRow { first: 2, second: 3, tally: Tally { unable: 5 } },
    SetPairRow { first: 0, second: 0, tally: Tally { parallel: 1 } },
    SetPairRow { first: 1, second: 2, tally: Tally { parallel: 7 } },
  ]

  var rows = in_order.list(), rng = random.new(u64(each(0..20)))
  rows.push(SetPairRow { first: 0, second: 1, tally: Tally {} })
  rng.shuffle(edit rows)
  expect ranked(rows) == in_order
}
