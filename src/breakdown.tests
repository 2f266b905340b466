import random
import ./samples
import ./sets { Sets }

// What the rows have to be. It takes each pair of the whole survey in turn, and looks up its row.
fn plain_rows(rock: Rock, sets: Sets, face: Face) -> List<Row> {
  var tallies = Map<(Size, Size), Tally>()
  for second in 0..sets.names.size {
    for first in 0..=second { tallies[(first, second)] = Tally {} }
  }

  for j, b in rock.planes {
    for i, a in rock.planes[..j] {
      (s, t) = (sets.places[i], sets.places[j])
      edit tally = tallies.get((min(s, t), max(s, t))) else panic("each two sets have a row")
      match wedge.intersect(a, b).judge(face, rock.cutoff) {
        :unable => tally.unable += 1
        :able => tally.able += 1
        :parallel => tally.parallel += 1
      }
    }
  }

  tallies.map((place, tally) => Row { first: place.0, second: place.1, tally })
}

test "each pair is in its own row, fast or recounted, and the rows add up" (
  seed: u64,
  style: samples.Style,
) {
  var rng = random.new(seed)
  size = rng.below(40)
  rock = Rock(samples.fractures(edit rng, style, size), [0.01, 2.0, 15.0][rng.below(3)])
  sets = Sets(samples.sets(edit rng, style), rock)
  rocks = sets.divide(rock)
  (whole, grouped) = (Groups(rock), rocks.map(part => Groups(part)))
  walls = [samples.wall(edit rng, style), samples.wall(edit rng, style)]
  for w, curve in curves(whole, grouped, walls, 30) {
    faces = curve.map(step => Face(step.slope, walls[w].dip_direction))
    expected = faces.map(face => (plain.count(rock, face), plain_rows(rock, sets, face)))
    expect curve.map(step => (step.tally, step.rows)) == expected
    expect recounts(whole, grouped, faces) == expected
  }
}
