import random
import ./samples
import ./wedge { Plane }

// What `curves` has to return.
fn plain_curves(rock: Rock, walls: [Wall]) -> List<Curve> {
  walls.map(wall => slopes_of(wall)
    .map(slope => Step { slope, tally: plain.count(rock, Face(slope, wall.dip_direction)) }))
}

test "a wall is tried at each whole degree, and at its own slope" {
  expect slopes_of(Wall { name: "", slope: 3.0, dip_direction: 0.0 }) == [1.0, 2.0, 3.0]
  expect slopes_of(Wall { name: "", slope: 2.5, dip_direction: 0.0 }) == [1.0, 2.0, 2.5]
  expect slopes_of(Wall { name: "", slope: 0.5, dip_direction: 0.0 }) == [0.5]
}

test "the arctangent is well within its slack" {
  for i in 0..=90_000 {
    angle = (F64(i) / 1000.0).to_radians()
    error = F64(apparent_dip(F32(angle.cos()), F32(angle.sin()))) - angle.to_degrees()
    expect error.abs() < F64(arctangent_slack) / 3.0
  }
}

test "the fast count is the plain count, at every slope" (seed: u64, style: samples.Style) {
  var rng = random.new(seed)
  size = rng.below(24)
  parallel_angle = [0.01, 2.0, 15.0, 89.0][rng.below(4)]
  rock = Rock(samples.fractures(edit rng, style, size), parallel_angle)
  walls = [samples.wall(edit rng, style), samples.wall(edit rng, style)]
  expect curves(rock, walls) == plain_curves(rock, walls)
}

test "they agree on an upright wall, over more than one block" {
  var rng = random.new(7)
  rock = Rock(samples.fractures(edit rng, each(samples.Style.all), 100), each(0.01, 15.0))
  walls = [Wall { name: "", slope: 90.0, dip_direction: 180.0 }]
  expect curves(rock, walls) == plain_curves(rock, walls)
}

test "they agree when every pair of a full batch can slide" {
  // Upright fractures all meet in upright lines.
  planes = List.filled_by(600, i => Plane(90.0, F64(i) * 0.25, 30.0))
  wall = Wall { name: "", slope: 90.0, dip_direction: 10.0 }
  rock = Rock { planes, cutoff: Cutoff(0.1) }
  curve = curves(rock, [wall])[0]
  expect curve[88].tally == Tally { unable: 179_700 }
  expect curve[89].tally == Tally { able: 179_700 }
  expect curve[89].tally == plain.count(rock, Face(90.0, 10.0))
}
