fn is_at(place: Vec2<F64>, x: F64, y: F64) -> Bool { (place.x - x).hypot(place.y - y) < 1e-9 }

test "level lines are on the rim, and half of the area plunges more than 30°" {
  expect is_at(point(0.0, 0.0), 0.0, 1.0)
  expect is_at(point(90.0, 0.0), 1.0, 0.0)
  expect is_at(point(123.0, 90.0), 0.0, 0.0)
  expect is_at(point(180.0, 30.0), 0.0, -F64(0.5).sqrt())
}

test "a great circle joins the ends of the strike, through the dip" {
  circle = great_circle(30.0, 90.0)
  expect is_at(circle[0], 0.0, 1.0) and is_at(circle[60], 0.0, -1.0)
  expect is_at(circle[30], F64(0.5).sqrt(), 0.0)
}

test "a place's direction is drawn at that place" {
  place = point(each(0.0, 100.0, 225.0), each(0.0, 35.0, 90.0))
  expect (direction_at(place).length() - 1.0).abs() < 1e-9
  expect is_at(project(direction_at(place)), place.x, place.y)
}
