test "the checks on sin and cos pass at the ends of their ranges" {
  angle = each(5e-324, 1e-300, 1e-8, pi / 2.0, pi.nextafter(0.0), pi, tau) * each(1.0, -1.0)
  expect sine(angle) == angle.sin() and cosine(angle) == angle.cos()
  expect sinc(angle) == angle.sin() / angle
}

test "the checks on sin and cos pass for any angle at all" (angle: F64) {
  expect sine(angle) succeeds
  expect cosine(angle) succeeds
  expect sinc(angle) succeeds
}
