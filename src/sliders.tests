test "the arctangent is well within its slack" {
  for i in 0..=90_000 {
    radians = (F64(i) / 1000.0).to_radians()
    expect (angle(radians.sin(), radians.cos()) - F64(i) / 10.0).abs() < angle_slack / 10.0
  }
}

test "an angle is only rounded if it's clear of a half, and of 360°" {
  expect rounded(0.0) == 0.0 and rounded(12.49) == 12.0 and rounded(12.51) == 13.0
  expect rounded(35_999.9) == 36_000.0
  expect rounded(each(12.500001, 35_999.9999999, F64.nan())) == F64(unsure)
}
