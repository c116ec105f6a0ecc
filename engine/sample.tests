test "a position that's too far away, or isn't a number, is refused" {
  bad = each(F64.nan(), F64.infinity(), 1_000_000.5, -1_000_000.5)
  expect Sample(bad, 0.0) fails :bad_position
  expect Sample(0.0, bad) fails :bad_position
}

test "pressure outside 0 to 1 is refused" {
  expect Sample(0.0, 0.0, each(F64.nan(), -0.01, 1.01)) fails :bad_pressure
}

test "tilt beyond lying down is refused" {
  bad = each(F64.nan(), 90.1, -90.1)
  expect Sample(0.0, 0.0, tilt_x: bad) fails :bad_tilt
  expect Sample(0.0, 0.0, tilt_y: bad) fails :bad_tilt
}

test "the ends of each range are accepted" {
  expect Sample(-1_000_000.0, 1_000_000.0, each(0.0, 1.0), -90.0, 90.0) succeeds
}
