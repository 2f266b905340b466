import random
import ./samples { fracture_at }

// A plane is (dip, dip direction, friction), and a wall is (slope, dip direction).
fn judged(a: (F64, F64, F64), b: (F64, F64, F64), wall: (F64, F64)) -> Verdict {
  intersect(Plane(a.0, a.1, a.2), Plane(b.0, b.1, b.2)).judge(Face(wall.0, wall.1), Cutoff(2.0))
}

// These fractures meet in a line that plunges due south at atan(tan 60° × cos 45°) = 50.77°.
test "a wedge slides only between its friction angle and the wall's slope" {
  a = (60.0, 135.0, 30.0)
  b = (60.0, 225.0, 30.0)
  expect judged(a, b, (50.8, 180.0)) == :able
  expect judged(a, b, (50.7, 180.0)) == :unable
  expect judged(a, b, (90.0, 0.0)) == :unable
  expect judged((60.0, 135.0, 50.8), (60.0, 225.0, 50.8), (70.0, 180.0)) == :unable
  expect judged((60.0, 135.0, 80.0), (60.0, 225.0, 50.7), (70.0, 180.0)) == :able
}

test "a line exactly in the wall and exactly at the friction angle can slide" {
  for whole_dip in 1..=90 {
    for whole_direction in 0..=270 by 9 {
      (dip, toward) = (F64(whole_dip), F64(whole_direction))
      upright = (90.0, toward + 90.0, 90.0)
      expect judged((dip, toward, dip), upright, (dip, toward)) == :able
      expect judged((dip, toward, dip), upright, (dip - 0.01, toward)) == :unable
      expect judged((dip - 0.01, toward, dip), upright, (dip, toward)) == :unable
    }
  }
}

test "an upright line lies in an upright wall, whichever way that faces" {
  toward = F64(each(0..24) * 15)
  expect judged((90.0, 10.0, 30.0), (90.0, 80.0, 30.0), (90.0, toward)) == :able
}

test "a level line with no friction can slide either way" {
  toward = F64(each(0..24) * 15)
  expect judged((40.0, 90.0, 0.0), (40.0, 270.0, 0.0), (10.0, toward)) == :able
  expect judged((40.0, 90.0, 1.0), (40.0, 270.0, 1.0), (10.0, toward)) == :unable
}

test "fractures that are nearly the same plane aren't judged, however they're written" {
  wall = (70.0, 180.0)
  expect judged((50.0, 180.0, 30.0), (50.0, 180.0, 30.0), wall) == :parallel
  expect judged((50.0, 179.0, 30.0), (50.0, 181.0, 30.0), wall) == :parallel
  expect judged((50.0, 0.0, 30.0), (50.0, 360.0, 30.0), wall) == :parallel
  expect judged((89.5, 10.0, 30.0), (89.5, 190.0, 30.0), wall) == :parallel
  expect judged((0.0, 10.0, 30.0), (0.0, 100.0, 30.0), wall) == :parallel
}

test "a pair exactly at the parallel angle is never cleared" {
  expect judged((50.0, 180.0, 30.0), (52.0, 180.0, 30.0), (70.0, 180.0)) == :parallel
  expect judged((50.0, 180.0, 30.0), (52.01, 180.0, 30.0), (70.0, 180.0)) == :unable
  expect judged((90.0, 10.0, 30.0), (90.0, 12.0, 30.0), (90.0, 180.0)) == :able
  expect judged((90.0, 10.0, 30.0), (90.0, 11.99, 30.0), (90.0, 180.0)) == :parallel
}

fn tangent(degrees: F64) -> F64 { degrees.to_radians().tan() }

fn apparent_dip(dip: F64, dip_direction: F64, trend: F64) -> F64 {
  (tangent(dip) * (dip_direction - trend).to_radians().cos()).atan().to_degrees()
}

// Markland's test by the textbook's formulas for trend and plunge, with no vectors. It gives no
// answer within 0.01° of a limit.
fn textbook_verdict(a: (F64, F64, F64), b: (F64, F64, F64), wall: (F64, F64)) -> Verdict? {
  (dip_a, toward_a) = (a.0.to_radians(), a.1.to_radians())
  (dip_b, toward_b) = (b.0.to_radians(), b.1.to_radians())
  alignment = dip_a.cos() * dip_b.cos() + dip_a.sin() * dip_b.sin() * (toward_a - toward_b).cos()
  between = alignment.abs().acos().to_degrees()
  if (between - 2.0).abs() < 0.01 { return none }
  if between < 2.0 { return :parallel }

  rise = dip_a.tan() * toward_a.cos() - dip_b.tan() * toward_b.cos()
  run = dip_b.tan() * toward_b.sin() - dip_a.tan() * toward_a.sin()
  var trend = rise.atan2(run).to_degrees()
  if apparent_dip(a.0, a.1, trend) < 0.0 { trend += 180.0 }

  plunge = apparent_dip(a.0, a.1, trend)
  friction = min(a.2, b.2)
  if friction + 0.01 < plunge < apparent_dip(wall.0 - 0.01, wall.1, trend) { return :able }
  if friction - 0.01 < plunge < apparent_dip(wall.0 + 0.01, wall.1, trend) { return none }
  :unable
}

test "the rule agrees with the textbook's formulas, in either order" (seed: u64) {
  var rng = random.new(seed)
  for _ in 0..500 {
    a = (rng.float() * 90.0, rng.float() * 360.0, 1.0 + rng.float() * 50.0)
    b = (rng.float() * 90.0, rng.float() * 360.0, 1.0 + rng.float() * 50.0)
    wall = (0.1 + rng.float() * 89.8, rng.float() * 360.0)
    expect judged(a, b, wall) == judged(b, a, wall)
    if textbook_verdict(a, b, wall) is some(expected) { expect judged(a, b, wall) == expected }
  }
}

fn slides_alone(a: (F64, F64, F64), wall: (F64, F64)) -> Bool {
  fracture = fracture_at(a.0, a.1, a.2)
  dip_line(fracture).slips_from(Face(wall.0, wall.1))
}

test "a fracture exactly in the wall and exactly at its friction angle could slide alone" {
  for whole_dip in 1..=90 {
    for whole_direction in 0..=360 by 9 {
      (dip, toward) = (F64(whole_dip), F64(whole_direction))
      expect slides_alone((dip, toward, dip), (dip, toward))
      expect slides_alone((dip, toward, dip), (dip - 0.004, toward))
      expect slides_alone((dip - 0.004, toward, dip), (dip, toward))
      expect not slides_alone((dip, toward, dip), (dip - 0.006, toward))
      expect not slides_alone((dip - 0.006, toward, dip), (dip, toward))
    }
  }
}

// Seen along 240°, a wall that faces 180° is as steep as 40° when its slope is 59.21°.
test "a fracture that faces aside could slide alone if its dip comes out of the wall" {
  expect slides_alone((40.0, each(120.0, 240.0), 30.0), (59.3, 180.0))
  expect not slides_alone((40.0, each(120.0, 240.0), 30.0), (59.2, 180.0))
  expect slides_alone((40.0, 270.0, 30.0), (90.0, 180.0))
  expect not slides_alone((40.0, 271.0, 30.0), (90.0, 180.0))
}

test "level and upright fractures follow the rules for level and upright lines" {
  toward = F64(each(0..24) * 15)
  expect slides_alone((each(0.0, 0.005), 90.0, 0.0), (1.0, toward))
  expect not slides_alone((0.0, 90.0, 0.01), (90.0, toward))
  expect slides_alone((90.0, 10.0, 90.0), (90.0, toward))
  expect not slides_alone((90.0, 10.0, 30.0), (89.99, toward))
}

test "a fracture slides alone when the textbook's apparent dip says so" (seed: u64) {
  var rng = random.new(seed)
  for _ in 0..500 {
    (dip, toward, friction) = (rng.float() * 90.0, rng.float() * 360.0, 1.0 + rng.float() * 50.0)
    (slope, facing) = (0.1 + rng.float() * 89.8, rng.float() * 360.0)
    if slides_alone((dip, toward, friction), (slope, facing)) {
      expect friction - 0.006 < dip < apparent_dip(slope + 0.006, facing, toward)
    } else {
      expect not (friction - 0.004 <= dip <= apparent_dip(slope + 0.004, facing, toward))
    }
  }
}

test "minus is an ordinary subtraction" (a: F64, b: F64) {
  expect minus(a, b).bits() == (a - b).bits()
}

test "the checks on the margins pass for any angles" (
  fracture: Fracture,
  wall: Wall,
  angle: ParallelAngle,
) {
  expect Rock([fracture], angle).planes.size == 1
  expect checked_dip_line(fracture) == dip_line(fracture)
  expect Face.checked(wall.slope, wall.dip_direction) == Face(wall.slope, wall.dip_direction)
}

test "the checks on the margins pass at every whole degree, and at the ends of each range" {
  extreme: F64 = each(5e-324, 1e-160, 1e-9, 4.9e-7, 0.005, 89.995, 89.9999999, 90.0)
  for whole in 0..=360 {
    (toward, inclination) = (F64(whole), F64(whole % 91))
    fractures = [
      fracture_at(extreme, toward, inclination),
      fracture_at(inclination, toward, extreme),
    ]

    expect Rock(fractures, inclination.clamp(0.01, 89.0)).planes.size == 2
    expect fractures.map(checked_dip_line) == fractures.map(dip_line)
    for slope in [extreme, max(inclination, 1.0)] {
      expect Face.checked(slope, toward) == Face(slope, toward)
    }
  }
}

test "a face only counts as steeper if it leans further, the same way" {
  flat = upward_normal(50.0, 120.0)
  expect is_steeper(upward_normal(50.005, 120.0), flat)
  expect not is_steeper(upward_normal(each(50.0, 49.995), 120.0), flat)
  expect not is_steeper(upward_normal(50.005, each(120.001, 300.0)), flat)
}
