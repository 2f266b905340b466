import random
import sim
import tasks
import ./samples { fracture_at, set_at, wall_at }
import ./sets { Sets }
import ./wedge { Rock }

fn read_limit(text: Str) -> Limit? { Limit.read(text) }

test read_limit {
  "0"      => :pairs(0)
  "2.5%"   => :percent(2.5)
  "100%"   => :percent(100)
  "100.1%" => none
  "-1"     => none
  "-1%"    => none
  "2.5"    => none
  "%"      => none
}

test "a threshold is met exactly at its limit, and not by one pair more" {
  threshold = Threshold { limit: each(Limit.pairs(3), Limit.percent(3)) }
  expect threshold.is_met(Tally { able: 2, parallel: 1, unable: 97 })
  expect not threshold.is_met(Tally { able: 2, parallel: 2, unable: 97 })
  expect not threshold.is_met(Tally { able: 3, parallel: 1, unable: 97 })
}

test "pairs that are ignored never help a wall to pass" {
  threshold = Threshold { limit: :percent(10), ignores_parallel: true }
  expect threshold.is_met(Tally { able: 1, parallel: 1000, unable: 9 })
  expect not threshold.is_met(Tally { able: 1, parallel: 1000, unable: 8 })
  expect not threshold.is_met(Tally { parallel: 1000 })
}

test "a curve that's too hopeful never becomes advice" {
  sim.allow_panics(1)
  var rng = random.new(3)
  mass = RockMass(samples.fractures(edit rng, :scattered, 20), 2.0)
  wall = wall_at(80.0, 0.0)
  curve: Curve = [Step { slope: 80.0, tally: Tally { unable: 190 } }]
  expect tasks.isolated(() => advise(mass, [wall], [curve], Threshold {
    limit: :pairs(0),
  })) fails tasks.StopReport { reason: :panic, .. }
}

test "the advice is what trying each slope plainly would find" (seed: u64, style: samples.Style) {
  var rng = random.new(seed)
  mass = RockMass(samples.fractures(edit rng, style, 16), 2.0)
  wall = samples.wall(edit rng, style)
  most = rng.below(12)

  var slope: F64 = wall.slope
  while slope > 0.0
      and 120 - plain.count(mass.groups.rock, Face(slope, wall.dip_direction)).unable > most {
    slope = slope.ceil() - 1.0
  }

  curves = sweep.curves(mass.groups, [wall])
  match advise(mass, [wall], curves, Threshold { limit: :pairs(most) })[0] {
    :keep(_) => expect slope == wall.slope
    :flatten(step) => expect step.slope == slope and slope < wall.slope
    :out_of_reach(_) => expect slope == 0.0
    :unjudged(_) => panic("there are no sets")
  }
}

test "each wall's advice has that wall's plain count" (seed: u64, style: samples.Style) {
  var rng = random.new(seed)
  mass = RockMass(samples.fractures(edit rng, style, 16), 2.0)
  walls = List.filled_by(4, _ => samples.wall(edit rng, style))
  threshold = Threshold { limit: :pairs(rng.below(12)) }
  for finding in examine(mass, walls, threshold) {
    (given, _) = finding.advice else panic("there's a threshold")
    step = given.approved() else continue
    expect step.tally == plain.count(mass.groups.rock, Face(step.slope, finding.wall.dip_direction))
    expect threshold.is_met(step.tally)
  }
}

test "a wrong count stops the program, whichever wall it's for" {
  sim.allow_panics(1)
  var rng = random.new(3)
  mass = RockMass(samples.fractures(edit rng, :scattered, 20), 2.0)
  walls = List.filled_by(3, w => wall_at(80.0, F64(100 * w)))
  var steps: List<Step?> = sweep.curves(mass.groups, walls).map(curve => curve.last())
  steps[1] = none
  confirm(mass, walls, steps)

  edit step = steps[each(0, 2)] else panic("it has a step")
  (able, parallel) = each((-1, 0), (0, 1))
  step.tally = Tally.out_of(190, step.tally.able + able, step.tally.parallel + parallel)
  expect tasks.isolated(() => confirm(mass, walls, steps)) fails tasks.StopReport {
    reason: :panic,
    ..,
  }
}

test "a survey is recounted unasked up to 4,000 orientations and 12 walls" {
  (size, wall_count, is_quick) =
    each((4000, 12, true), (4001, 1, false), (4000, 13, false), (2000, 48, true))
  planes = List.filled_by(size, i => wedge.Plane(45.0, F64(i) / 20.0, 30.0))
  rock = Rock { planes, cutoff: wedge.Cutoff(2.0) }
  walls = List.filled(wall_count, wall_at(60.0, 0.0))
  expect is_quick_to_recount(Groups(rock), walls) == is_quick
}

test "a steep survey of 4,000 orientations is recounted, though each was measured twice" {
  planes =
    List.filled_by(8000, i => wedge.Plane(F64(90 - i % 4000 / 360), F64(i % 4000 % 360), 30.0))
  rock = Rock { planes, cutoff: wedge.Cutoff(2.0) }
  expect is_quick_to_recount(Groups(rock), [wall_at(60.0, 0.0)])
}

test "a pair in the wrong row stops the program, though the wall's count is right" {
  sim.allow_panics(1)
  var rng = random.new(3)
  fractures = samples.fractures(edit rng, :scattered, 20)
  radius = fractures.map(fracture => F64(fracture.dip)).sorted()[7]
  gentle = set_at(0.0, 0.0, radius)
  mass = RockMass(fractures, 2.0, [gentle])
  expect mass.set_groups.map(set => set.rock.planes.size) == [8, 12]
  walls = [wall_at(80.0, 0.0)]
  var step = sweep.as_it_stands(breakdown.curves(mass, walls, 90)[0])
  confirm(mass, walls, [step])

  step.rows[0].tally.able -= 1
  step.rows[1].tally.able += 1
  expect tasks.isolated(() => confirm(mass, walls, [step])) fails tasks.StopReport {
    reason: :panic,
    ..,
  }
}

fn step_with(row: Tally) -> Step {
  rows = [SetPairRow { first: 0, second: 0, tally: row }]
  Step { slope: 60.0, tally: Tally { unable: 1_000_000 }, rows }
}

test "a row meets a share exactly at its limit, whatever is done with parallel pairs" {
  threshold = Threshold { limit: :percent(3), ignores_parallel: each(false, true) }
  parallel = each(0, 1000)
  expect threshold.is_met_at(step_with(Tally { able: 3, unable: 97, parallel }))
  expect not threshold.is_met_at(step_with(Tally { able: 3, unable: 96, parallel }))
  expect threshold.is_met_at(step_with(Tally { parallel }))
}

expect Threshold { limit: :pairs(0) }.is_met_at(step_with(Tally { able: 5 }))

// Whether a slope meets a whole percentage, for the wall and each two sets, pair by pair.
fn meets_plainly(rock: Rock, rocks: [Rock], face: Face, percent: Int, ignores: Bool) -> Bool {
  whole = plain.count(rock, face)
  risky = whole.able + if ignores { 0 } else { whole.parallel }
  if risky + whole.unable == 0 or 100 * risky > percent * (risky + whole.unable) { return false }
  for t, later in rocks {
    for s, earlier in rocks[..t + 1] {
      row = if s == t {
        plain.count(later, face)
      } else {
        samples.count_between(earlier, later, face)
      }

      if 100 * row.able > percent * (row.able + row.unable) { return false }
    }
  }

  true
}

// It's 0 if no slope will do.
fn approved_slope(finding: Finding) -> F64 {
  (given, _) = finding.advice else panic("there's a threshold")
  step = given.approved() else return 0.0
  step.slope
}

test "with sets, the advice is what trying each slope plainly finds, and is never steeper" (
  seed: u64,
  style: samples.Style,
  ignores_parallel: Bool,
) {
  var rng = random.new(seed)
  fractures = samples.fractures(edit rng, style, 16)
  rock = Rock(fractures, 2.0)
  given = samples.sets(edit rng, style)
  rocks = Sets(given, fractures).divide(rock)
  (wall, percent) = (samples.wall(edit rng, style), rng.below(51))
  limit = Limit.read("{percent}%") else panic("it's a share")
  threshold = Threshold { limit, ignores_parallel }

  var slope: F64 = wall.slope
  while slope > 0.0
      and not meets_plainly(
        rock,
        rocks,
        Face(slope, wall.dip_direction),
        percent,
        ignores_parallel,
      ) {
    slope = slope.ceil() - 1.0
  }

  with_sets = examine(RockMass(fractures, 2.0, given), [wall], threshold)[0]
  without = examine(RockMass(fractures, 2.0), [wall], threshold)[0]
  expect approved_slope(with_sets) == slope <= approved_slope(without)
  expect with_sets.is_over_threshold() == (slope < wall.slope)
}

test "no friction for a set steepens a suggestion or clears a wall" (
  seed: u64,
  style: samples.Style,
  ignores_parallel: Bool,
) {
  var rng = random.new(seed)
  size = 2 + rng.below(12)
  measured = samples.fractures(edit rng, style, size)
  given = samples.sets_with_friction(edit rng, style)
  words: Text = if rng.below(2) == 0 { "{rng.below(20)}" } else { "{rng.below(101)}%" }
  threshold = Threshold { limit: Limit.read(words) else panic("it's a limit"), ignores_parallel }
  walls = [samples.wall(edit rng, style)]
  without = examine(RockMass(measured, 2.0), walls, threshold)[0]
  with_sets = examine(RockMass(measured, 2.0, given), walls, threshold)[0]
  expect approved_slope(with_sets) <= approved_slope(without)
  expect with_sets.is_over_threshold() or not without.is_over_threshold()
}

test "a set's friction clears no wall whose only pair is borderline parallel" {
  // They're 75.52° apart, and meet in a line that plunges due south at 50.77°.
  (friction, slope) = (each(30.0, 60.0), each(45.0, 65.0))
  measured = [135.0, 225.0].map(toward => fracture_at(60.0, toward, friction))
  all = set_at(0.0, 0.0, 90.0, 20.0)
  wall = wall_at(slope, 180.0)
  threshold = Threshold { limit: each(Limit.pairs(1), Limit.percent(100)), ignores_parallel: true }
  without = examine(RockMass(measured, 75.52), [wall], threshold)[0]
  with_sets = examine(RockMass(measured, 75.52, [all]), [wall], threshold)[0]
  expect with_sets.is_over_threshold() == (friction > 51.0 or slope < 50.0)
  expect approved_slope(with_sets) == approved_slope(without)
}
