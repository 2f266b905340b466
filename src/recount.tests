import random
import ./samples
import ./wedge { Rock }

fn expect_plain_tallies(rock: Rock, faces: [Face]) {
  expect tallies(Groups(rock), faces) == faces.map(face => plain.count(rock, face))
}

test "the recount is the plain count" (seed: u64, style: samples.Style) {
  var rng = random.new(seed)
  size = rng.below(50)
  parallel_angle = [0.01, 2.0, 15.0, 89.0][rng.below(4)]
  rock = Rock(samples.fractures(edit rng, style, size), parallel_angle)
  walls = List.filled_by(3, _ => samples.wall(edit rng, style))
  expect_plain_tallies(rock, walls.map(wall => Face(wall.slope, wall.dip_direction)))
}

test "they agree over more than one batch" {
  var rng = random.new(2)
  rock = Rock(samples.fractures(edit rng, :whole_degrees, batch_size * lanes + 50), 2.0)
  expect_plain_tallies(rock, [Face(60.0, 100.0)])
}

test "they agree when a group has to be split" {
  expect_plain_tallies(Rock(samples.crowded(), 2.0), [Face(70.0, 180.0), Face(45.0, 180.0)])
}
