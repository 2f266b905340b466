import random
import ./samples
import ./wedge { Rock }

fn expect_plain_tallies(rock: Rock, faces: [Face]) {
  expect tallies(Groups(rock), faces) == faces.map(face => plain.count(rock, face))
}

test "the recount is the plain count" (seed: u64, style: samples.Style) {
  var rng = random.new(seed)
  size = rng.below(50)
  parallel_angle = [0.01, 2.0, 15.0, 89.0][rng.below(4)]
  rock = Rock(samples.fractures(edit rng, style, size), parallel_angle)
  walls = List.filled_by(3, _ => samples.wall(edit rng, style))
  expect_plain_tallies(rock, walls.map(wall => Face(wall.slope, wall.dip_direction)))
}

test "the recount is the plain count when each share has several groups" {
  var rng = random.new(2)
  rock = Rock(samples.fractures(edit rng, :whole_degrees, 818), 2.0)
  expect_plain_tallies(rock, [Face(60.0, 100.0)])
}

test "the recount is the plain count when a group has to be split" {
  expect_plain_tallies(Rock(samples.crowded(), 2.0), [Face(70.0, 180.0), Face(45.0, 180.0)])
}

test "the recount takes each pair once, at the edges of blocks" {
  // Upright fractures all meet in upright lines, which lie in an upright wall.
  size = each(0, 1, 2, 15, 16, 17, 63, 64, 65, 129, 514)
  planes = List.filled_by(size, i => Plane(90.0, F64(i) * 0.25, 30.0))
  rock = Rock { planes, cutoff: wedge.Cutoff(0.1) }
  expect tallies(Groups(rock), [Face(90.0, 10.0)]) == [Tally { able: size * (size - 1) / 2 }]
}

test "between two lots, the recount judges each pair once" (seed: u64, style: samples.Style) {
  var rng = random.new(seed)
  (size, other_size) = (rng.below(40), rng.below(40))
  parallel_angle = [0.01, 2.0, 15.0, 89.0][rng.below(4)]
  rock = Rock(samples.fractures(edit rng, style, size), parallel_angle)
  other = Rock(samples.fractures(edit rng, style, other_size), parallel_angle)
  walls = List.filled_by(3, _ => samples.wall(edit rng, style))
  faces = walls.map(wall => Face(wall.slope, wall.dip_direction))
  expect tallies_of(Pairing.between(Groups(rock), Groups(other)), faces)
    == faces.map(face => samples.count_between(rock, other, face))
}

test "the recount judges each pair once between lots of the same orientations, in split groups" {
  (rock, face) = (Rock(samples.crowded(), 2.0), Face(70.0, 180.0))
  expect tallies_of(Pairing.between(Groups(rock), Groups(rock)), [face])
    == [samples.count_between(rock, rock, face)]
}
