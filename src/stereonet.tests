fn is_at(place: Vec2<F64>, x: F64, y: F64) -> Bool { (place.x - x).hypot(place.y - y) < 1e-9 }

test "level lines are on the rim, and half of the area plunges more than 30°" {
  expect is_at(point(0.0, 0.0), 0.0, 1.0)
  expect is_at(point(90.0, 0.0), 1.0, 0.0)
  expect is_at(point(123.0, 90.0), 0.0, 0.0)
  expect is_at(point(180.0, 30.0), 0.0, -F64(0.5).sqrt())
}

test "a great circle joins the ends of the strike, through the dip" {
  circle = great_circle(30.0, 90.0)
  expect is_at(circle[0], 0.0, 1.0) and is_at(circle[60], 0.0, -1.0)
  expect is_at(circle[30], F64(0.5).sqrt(), 0.0)
}

test "a place's direction is drawn at that place" {
  place = point(each(0.0, 100.0, 225.0), each(0.0, 35.0, 90.0))
  expect (direction_at(place).length() - 1.0).abs() < 1e-9
  expect is_at(project(direction_at(place)), place.x, place.y)
}

test "a cone's outline is at its radius all the way round, and stays on the net" {
  (trend, plunge) = (each(0.0, 130.0, 315.0), each(0.0, 2.0, 30.0, 89.0, 90.0))
  radius = each(0.1, 15.0, 30.0, 30.001, 90.0)
  axis = direction_at(point(trend, plunge))
  arcs = cone(trend, plunge, radius)
  expect arcs.size == if radius > plunge { 2 } else { 1 }
  for outline in arcs {
    for place in outline {
      expect place.length() < 1.0 + 1e-9
      expect (direction_at(place).dot(axis).abs() - radius.to_radians().cos()).abs() < 1e-9
    }
  }

  // It's closed, or else it leaves at the rim and comes back in straight opposite.
  (start, end) = (arcs[0][0], arcs[0][120])
  if arcs.get(1) is some(far) {
    expect (start.length() - 1.0).abs() < 1e-9
    expect is_at(far[120], -start.x, -start.y) and is_at(far[0], -end.x, -end.y)
  } else {
    expect is_at(start, end.x, end.y)
  }
}
