import random
import ./samples
import ./wedge { Cutoff, Plane }

test "each pair is counted under its verdict" {
  // The first two are the same plane, and each makes a wedge with the third.
  planes: List<Plane> = [
    Plane(60.0, 135.0, 30.0),
    Plane(60.0, 135.0, 30.0),
    Plane(60.0, 225.0, 30.0),
    Plane(10.0, 0.0, 30.0),
  ]

  expect count(Rock { planes, cutoff: Cutoff(2.0) }, Face(70.0, 180.0))
    == Tally { unable: 3, able: 2, parallel: 1 }
}

expect count(Rock([], 2.0), Face(70.0, 180.0)) == Tally {}

test "order never changes a count, and flattening never raises it" (
  seed: u64,
  style: samples.Style,
) {
  var rng = random.new(seed)
  var fractures = samples.fractures(edit rng, style, 30)
  wall = samples.wall(edit rng, style)
  before = count(Rock(fractures, 2.0), Face(wall.slope, wall.dip_direction))
  rng.shuffle(edit fractures)
  shuffled = Rock(fractures, 2.0)
  expect before.total() == 435
  expect count(shuffled, Face(wall.slope, wall.dip_direction)) == before
  for share in [0.1, 0.5, 0.9, 0.9999] {
    flatter = count(shuffled, Face(wall.slope * share, wall.dip_direction))
    expect flatter.able <= before.able and flatter.unable >= before.unable
  }
}
