test "the sky lightens as the stars go out, but it's day only when the last has gone" {
  expect daylight(591, 591) == 0.0
  expect 0.0 < daylight(143, 591) < daylight(1, 591) < 0.7
  expect daylight(0, 591) == 1.0
}
