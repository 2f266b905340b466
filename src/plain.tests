import random
import ./samples
import ./wedge { Cutoff, Plane }

test "each pair is counted under its verdict" {
  // The first two are the same plane, and each makes a wedge with the third.
  planes: List<Plane> = [
    Plane(60.0, 135.0, 30.0),
    Plane(60.0, 135.0, 30.0),
    Plane(60.0, 225.0, 30.0),
    Plane(10.0, 0.0, 30.0),
  ]

  expect count(Rock { planes, cutoff: Cutoff(2.0) }, Face(70.0, 180.0))
    == Tally { unable: 3, able: 2, parallel: 1 }
}

expect count(Rock([], 2.0), Face(70.0, 180.0)) == Tally {}

test "order never changes a count, and flattening never raises it" (
  seed: u64,
  style: samples.Style,
) {
  var rng = random.new(seed)
  var fractures = samples.fractures(edit rng, style, 30)
  wall = samples.wall(edit rng, style)
  before = count(Rock(fractures, 2.0), Face(wall.slope, wall.dip_direction))
  rng.shuffle(edit fractures)
  shuffled = Rock(fractures, 2.0)
  expect before.total() == 435
  expect count(shuffled, Face(wall.slope, wall.dip_direction)) == before
  for share in [0.1, 0.5, 0.9, 0.9999] {
    flatter = count(shuffled, Face(wall.slope * share, wall.dip_direction))
    expect flatter.able <= before.able and flatter.unable >= before.unable
  }
}

test "flattening by the least that a number can change never raises a count" {
  // The first fracture lies in the face, so rounding alone says whether its line comes out.
  (slope, toward, other) = each(
    (70.0, 246.0, Plane(7.0, 271.0, 1.0)),
    (25.0, 306.0, Plane(3.0, 97.0, 1.0)),
    (31.0, 52.0, Plane(2.0, 132.0, 1.0)),
  )

  rock = Rock { planes: [Plane(slope + 0.005, toward, 1.0), other], cutoff: Cutoff(2.0) }
  steeper = F64.from_bits(slope.bits() + each(1, 2))
  expect count(rock, Face(slope, toward)).able <= count(rock, Face(steeper, toward)).able
}

test "no tiny flattening raises a count, where lines lie in the face" (seed: u64) {
  var rng = random.new(seed)
  (slope, toward) = (F64(1 + rng.below(89)), F64(rng.below(360)))
  in_face = Plane(slope + 0.005, toward, 0.0)
  for other in Rock(samples.fractures(edit rng, :whole_degrees, 40), 2.0).planes {
    line = wedge.intersect(in_face, other)
    verdicts = [-1e-6, -1e-13, -2e-14, 0.0, 2e-14, 1e-13, 1e-6].map(
      change => line.is_able(Face(slope + change, toward), Cutoff(0.01))
    )
    expect verdicts.is_sorted()
  }
}
