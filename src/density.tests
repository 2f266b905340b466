import random
import ./samples
import ./wedge { Rock }

test "a line falls in its own cell, whether or not it's in doubt" {
  // It plunges at 30° toward 120°, which is 29.39 cells east of the center and 16.97 south.
  friction = each(20.0, 30.00499, 40.0)
  planes: List<Plane> = [Plane(30.0, 120.0, friction), Plane(90.0, 30.0, 45.0)]
  counts = Density(Groups(Rock { planes, cutoff: Cutoff(2.0) }))
  cell = (48 + 16) * 96 + 48 + 29
  expect counts.all[cell] == 1
  expect counts.steep[cell] == Int(friction < 35.0)
}

test "every pair that has a line is plotted once" (seed: u64, style: samples.Style) {
  var rng = random.new(seed), lines = 0
  rock = Rock(samples.fractures(edit rng, style, 20), 15.0)
  for i, a in rock.planes {
    lines += rock.planes[..i].count(b => wedge.intersect(a, b).length >= rock.cutoff.low_sine)
  }

  expect Density(Groups(rock)).all.sum() == lines
}

// What a Density has to hold. It places each pair by itself, in 32 bits unless that's in doubt.
fn plain_density(rock: Rock) -> Density {
  var all = List.filled(grid * grid, 0), steep = List.filled(grid * grid, 0)
  var has_level = List.filled(grid * grid, false)
  for i, first in rock.planes {
    for second in rock.planes[i + 1..] {
      (a, b) = (first.normal.to_f32(), second.normal.to_f32())
      (x, y, z) = (a.y * b.z - a.z * b.y, a.z * b.x - a.x * b.z, a.x * b.y - a.y * b.x)
      length = (x * x + y * y + z * z).sqrt()
      excess = z.abs() - length * min(F32(first.friction_sine), F32(second.friction_sine))
      is_sure = length > F32(rock.cutoff.high_sine) + slack
        and (excess < -slack or (excess > slack and z.abs() > F32(wedge.level_sine) + slack))

      line = wedge.intersect(first, second)
      if line.separation(rock.cutoff) == :too_close { continue }

      scale = (if z > 0.0 { F32(-1) } else { F32(1) }) / (length * (length + z.abs())).sqrt()
      place = stereonet.project(line.direction).to_f32()
      cell = if is_sure { cell_at(x * scale, y * scale) } else { cell_at(place.x, place.y) }
      all[cell] += 1
      steep[cell] += Int(line.is_steep_enough())
      if line.is_steep_enough() and line.is_level() { has_level[cell] = true }
    }
  }

  Density { all, steep, has_level }
}

test "the cells are those that placing each pair by itself gives" (
  seed: u64,
  style: samples.Style,
) {
  var rng = random.new(seed)
  size = rng.below(60)
  parallel_angle = [0.01, 2.0, 15.0, 89.0][rng.below(4)]
  rock = Rock(samples.fractures(edit rng, style, size), parallel_angle)
  expect Density(Groups(rock)) == plain_density(rock)
}

test "the cells are the plain ones over more than one batch, and on large groups" {
  var rng = random.new(6)
  style = each(samples.Style.whole_degrees, samples.Style.round_numbers)
  rock = Rock(samples.fractures(edit rng, style, 600), 2.0)
  expect Density(Groups(rock)) == plain_density(rock)
}

test "a cell can hold more pairs than 32 bits would" {
  var counter = Counter {}
  for _ in 0..5 {
    counter.make_room(1_000_000_000)
    counter.add(7, packed(1_000_000_000, 900_000_000))
  }

  counter.join(copy counter)
  counts = counter.density()
  expect counts.all[7] == 10_000_000_000 and counts.steep[7] == 9_000_000_000
}

test "lines are well within the slack" (seed: u64, style: samples.Style) {
  var rng = random.new(seed)
  planes = Rock(samples.fractures(edit rng, style, 30), 2.0).planes
  for i, a in planes {
    for b in planes[i + 1..] {
      (rough, line) = (RoughLine(a.normal.to_f32(), b.normal.to_f32()), wedge.intersect(a, b))
      expect is_close(rough.length, line.length) and is_close(rough.down, -line.direction.z)
      if may_be_level(rough.down) { continue }
      expect is_close(rough.east, line.direction.x) and is_close(rough.north, line.direction.y)
    }
  }
}

fn is_close(fast: F32, exact: F64) -> Bool { (F64(fast) - exact).abs() < F64(slack) / 4.0 }

test "every cell that a face passes through reaches out of it" (seed: u64) {
  var rng = random.new(seed)
  for _ in 0..10 {
    wall = samples.wall(edit rng, samples.Style.all[rng.below(samples.Style.all.size)])
    face = Face(wall.slope, wall.dip_direction)
    for place in stereonet.great_circle(wall.slope, wall.dip_direction) {
      expect reaches_out_of(face, Int(cell_at(F32(place.x), F32(place.y))))
    }
  }
}
