fn is_at(place: Vec2<F64>, x: F64, y: F64) -> Bool { (place.x - x).hypot(place.y - y) < 1e-9 }

test "level lines are on the rim, and half of the area plunges more than 30°" {
  expect is_at(point(0.0, 0.0), 0.0, 1.0)
  expect is_at(point(90.0, 0.0), 1.0, 0.0)
  expect is_at(point(123.0, 90.0), 0.0, 0.0)
  expect is_at(point(180.0, 30.0), 0.0, -F64(0.5).sqrt())
}

test "a great circle joins the ends of the strike, through the dip" {
  circle = great_circle(30.0, 90.0)
  expect is_at(circle[0], 0.0, 1.0) and is_at(circle[60], 0.0, -1.0)
  expect is_at(circle[30], F64(0.5).sqrt(), 0.0)
  expect is_at(daylight_zone(30.0, 90.0)[91], 1.0, 0.0)
}
