import random
import sim
import tasks
import ./recount
import ./samples { wall_at }
import ./wedge { Plane, Rock }

// What `curves` has to return.
fn plain_curves(rock: Rock, walls: [Wall]) -> List<Curve> {
  walls.map(wall => slopes_of(wall, 1)
    .map(slope => Step { slope, tally: plain.count(rock, Face(slope, wall.dip_direction)) }))
}

test "a wall is tried at each whole degree, and at its own slope" {
  expect slopes_of(wall_at(3.0, 0.0), 1) == [1.0, 2.0, 3.0]
  expect slopes_of(wall_at(2.5, 0.0), 1) == [1.0, 2.0, 2.5]
  expect slopes_of(wall_at(0.5, 0.0), 1) == [0.5]
}

test "the fast count is the plain count, at every slope" (seed: u64, style: samples.Style) {
  var rng = random.new(seed)
  size = rng.below(24)
  parallel_angle = [0.01, 2.0, 15.0, 89.0][rng.below(4)]
  rock = Rock(samples.fractures(edit rng, style, size), parallel_angle)
  walls = [samples.wall(edit rng, style), samples.wall(edit rng, style)]
  expect curves(Groups(rock), walls) == plain_curves(rock, walls)
}

test "the fast and plain counts agree on an upright wall, over more than one block" {
  var rng = random.new(7)
  rock = Rock(samples.fractures(edit rng, each(samples.Style.all), 100), each(0.01, 15.0))
  walls = [wall_at(90.0, 180.0)]
  expect curves(Groups(rock), walls) == plain_curves(rock, walls)
}

test "the fast and plain counts agree when every pair of a full batch can slide" {
  // Upright fractures all meet in upright lines.
  planes = List.filled_by(600, i => Plane(90.0, F64(i) * 0.25, 30.0))
  wall = wall_at(90.0, 10.0)
  rock = Rock { planes, cutoff: Cutoff(0.1) }
  curve = curves(Groups(rock), [wall])[0]
  expect curve[88].tally == Tally { unable: 179_700 }
  expect curve[89].tally == Tally { able: 179_700 }
  expect curve[89].tally == plain.count(rock, Face(90.0, 10.0))
}

test "the fast and plain counts agree when a group has to be split" {
  rock = Rock(samples.crowded(), 2.0)
  counted = curves(Groups(rock), [wall_at(70.0, 180.0)], 50)[0]
  expect counted.map(step => F64(step.slope)) == [1.0, 50.0, 70.0]
  expect counted.all(step => step.tally == plain.count(rock, Face(step.slope, 180.0)))
}

test "the fast and plain counts agree when a fracture lies in a wall's face, or is level" {
  var rng = random.new(4)
  odd = Plane(each(50.005, 50.0050001, 0.0), 120.0, each(0.0, 30.0))
  rock = Rock {
    planes: [odd, odd] + Rock(samples.fractures(edit rng, :scattered, 40), 2.0).planes,
    cutoff: Cutoff(2.0),
  }

  walls = [wall_at(60.0, 120.0)]
  expect curves(Groups(rock), walls) == plain_curves(rock, walls)
}

test "the fast and plain counts agree on more faces than are cut at a time" {
  var rng = random.new(5)
  rock = Rock(samples.fractures(edit rng, :whole_degrees, 40), 2.0)
  walls = List.filled_by(5, w => wall_at(77.5, F64(70 * w)))
  expect curves(Groups(rock), walls) == plain_curves(rock, walls)
}

test "a longer interval only leaves steps out" (
  seed: u64,
  style: samples.Style,
  interval: Interval,
) {
  var rng = random.new(seed)
  rock = Rock(samples.fractures(edit rng, style, 12), 2.0)
  wall = samples.wall(edit rng, style)
  kept = curves(Groups(rock), [wall])[0].filter(step => {
    step.slope == 1.0 or step.slope == wall.slope or step.slope.floor_mod(F64(interval)) == 0.0
  })

  expect curves(Groups(rock), [wall], interval)[0] == kept
}

test "the fast count takes each pair once, at the edges of blocks" {
  size = each(0, 1, 2, 15, 16, 17, 63, 64, 65, 129, 514)
  planes = List.filled_by(size, i => Plane(90.0, F64(i) * 0.25, 30.0))
  rock = Rock { planes, cutoff: Cutoff(0.1) }
  curve = curves(Groups(rock), [wall_at(90.0, 10.0)])[0]
  expect as_it_stands(curve).tally == Tally { able: size * (size - 1) / 2 }
}

test "the fast and plain counts agree on lines that are within rounding of a wall's face" {
  // Larger groups come first, so the last plane's lines are placed in the others' fans.
  var rng = random.new(8)
  others = Rock(samples.fractures(edit rng, :scattered, 30), 2.0).planes
  last = Plane(each(50.0049999, 50.0050001), 120.0, 10.0)
  rock = Rock { planes: others + others + [last], cutoff: Cutoff(2.0) }
  walls = [wall_at(50.0, 120.0)]
  expect curves(Groups(rock), walls) == plain_curves(rock, walls)
}

test "counts that miss a pair, repeat one or fall as the wall steepens stop the program" {
  sim.allow_panics(3)
  planes = List.filled_by(3, i => Plane(90.0, F64(i) * 20.0, 30.0))
  rock = Rock { planes, cutoff: Cutoff(2.0) }
  sound = Counts { able: [1, 2], changes: [Change {}, Change {}], seen: 3 }
  expect sound.curve([1.0, 2.0], 0, Pairing.among(Groups(rock)))[1].tally
    == Tally { unable: 1, able: 2 }
  for counts in [
    Counts { ..sound, seen: 2 },
    Counts { ..sound, seen: 4 },
    Counts { ..sound, able: [2, 1] },
  ] {
    expect tasks.isolated(
      () => counts.curve([1.0, 2.0], 0, Pairing.among(Groups(rock)))
    ) fails tasks.StopReport { reason: :panic, .. }
  }
}

// The recount is proved to be the plain count, and is quick enough for surveys that fill the bins.
test "the fast and plain counts agree on hundreds of fractures, in any order" (
  seed: u64,
  style: samples.Style,
) {
  set_time_limit(120s)
  var rng = random.new(seed)
  var fractures = samples.fractures(edit rng, style, 150 + rng.below(150))
  parallel_angle = [0.01, 0.29, 2.0, 15.0][rng.below(4)]
  walls = [samples.wall(edit rng, style), samples.wall(edit rng, style)]
  rock = Rock(fractures, parallel_angle)
  rng.shuffle(edit fractures)
  shuffled = Rock(fractures, parallel_angle)
  for w, curve in curves(Groups(shuffled), walls, 3) {
    faces = curve.map(step => Face(step.slope, walls[w].dip_direction))
    expect curve.map(step => step.tally) == recount.tallies(Groups(rock), faces)
  }
}

test "the fast and plain counts agree on short lines almost in a face, which rounding moves most" (
  seed: u64,
) {
  var rng = random.new(seed)
  (slope, toward) = (F64(10 + rng.below(70)), F64(10 + rng.below(340)))
  spread = [1e-3, 0.3, 1.0][rng.below(3)]
  var planes = List.filled_by(
    40,
    _ => Plane(slope + (rng.float() - 0.5) * spread, toward + (rng.float() - 0.5) * 2.0, 5.0),
  )

  planes.push(Plane(slope + 0.005 + (rng.float() - 0.5) * 1e-6, toward, 5.0))
  rock = Rock { planes: planes[..40] + planes, cutoff: Cutoff(0.01) }
  curve = curves(Groups(rock), [wall_at(slope, toward)], 90)[0]
  expect curve.all(step => step.tally == plain.count(rock, Face(step.slope, toward)))
}

test "between two lots, the fast count judges each pair once, at every slope" (
  seed: u64,
  style: samples.Style,
) {
  var rng = random.new(seed)
  (size, other_size) = (rng.below(10), rng.below(24))
  parallel_angle = [0.01, 2.0, 15.0, 89.0][rng.below(4)]
  rock = Rock(samples.fractures(edit rng, style, size), parallel_angle)
  other = Rock(samples.fractures(edit rng, style, other_size), parallel_angle)
  wall = samples.wall(edit rng, style)
  for step in curves_of(Pairing.between(Groups(rock), Groups(other)), [wall], 1)[0] {
    expect step.tally == samples.count_between(rock, other, Face(step.slope, wall.dip_direction))
  }
}

test "the fast count judges each pair once when a small group meets full ones, one parallel to it" {
  (few, many) = (Rock(samples.crowded()[268..273], 2.0), Rock(samples.crowded(), 2.0))
  (rock, other) = if each(true, false) { (few, many) } else { (many, few) }
  wall = wall_at(70.0, 180.0)
  for step in curves_of(Pairing.between(Groups(rock), Groups(other)), [wall], 50)[0] {
    expect step.tally == samples.count_between(rock, other, Face(step.slope, 180.0))
  }
}
