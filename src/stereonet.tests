import random
import ./samples
import ./wedge { Cutoff, Plane }

fn is_at(place: Vec2<F64>, x: F64, y: F64) -> Bool { (place.x - x).hypot(place.y - y) < 1e-9 }

test "level lines are on the rim, and half of the area plunges more than 30°" {
  expect is_at(point(0.0, 0.0), 0.0, 1.0)
  expect is_at(point(90.0, 0.0), 1.0, 0.0)
  expect is_at(point(123.0, 90.0), 0.0, 0.0)
  expect is_at(point(180.0, 30.0), 0.0, -F64(0.5).sqrt())
}

test "a great circle joins the ends of the strike, through the dip" {
  circle = great_circle(30.0, 90.0)
  expect is_at(circle[0], 0.0, 1.0) and is_at(circle[60], 0.0, -1.0)
  expect is_at(circle[30], F64(0.5).sqrt(), 0.0)
  expect is_at(daylight_zone(30.0, 90.0)[91], 1.0, 0.0)
}

test "a line falls in its own cell, whether or not it's in doubt" {
  // It plunges at 30° toward 120°, which is 29.39 cells east of the center and 16.97 south.
  friction = each(20.0, 30.00499, 40.0)
  planes: List<Plane> = [Plane(30.0, 120.0, friction), Plane(90.0, 30.0, 45.0)]
  counts = density(Rock { planes, cutoff: Cutoff(2.0) })
  cell = (48 + 16) * 96 + 48 + 29
  expect counts.all[cell] == 1
  expect counts.steep[cell] == Int(friction < 35.0)
}

test "every pair that has a line is plotted once" (seed: u64, style: samples.Style) {
  var rng = random.new(seed), lines = 0
  rock = Rock(samples.fractures(edit rng, style, 20), 15.0)
  for i, a in rock.planes {
    lines += rock.planes[..i].count(b => wedge.intersect(a, b).length >= rock.cutoff.low_sine)
  }

  expect density(rock).all.sum() == lines
}
