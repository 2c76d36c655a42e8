// Why a wedge's largest radius is never negative or NaN.

part of wedges

proof fn norm_is_finite(x: F64, y: F64) {
  require x.abs() <= 2e121, y.abs() <= 2e121

  claim 0.0 <= (x * x + y * y).sqrt() <= 1e122

  bounds.product_within(x, x, 2e121, 2e121)
  bounds.product_within(y, y, 2e121, 2e121)
  bounds.sum_within(x * x, y * y, 1e243)
  prove 0.0 <= x * x + y * y <= 2e243
  prove (x * x + y * y).sqrt() <= (2e243).sqrt()
}

proof fn turn_is_finite(arriving: Point, leaving: Point) {
  require is_bounded(arriving), is_bounded(leaving)

  claim 0.0 <= (leaving - arriving).length() <= 1e122
  claim 0.0 <= (leaving + arriving).length() <= 1e122

  bounds.difference_within(leaving.x, arriving.x, 1e121)
  bounds.difference_within(leaving.y, arriving.y, 1e121)
  bounds.sum_within(leaving.x, arriving.x, 1e121)
  bounds.sum_within(leaving.y, arriving.y, 1e121)
  norm_is_finite(leaving.x - arriving.x, leaving.y - arriving.y)
  norm_is_finite(leaving.x + arriving.x, leaving.y + arriving.y)
}

proof fn halves_are_finite(apart: F64, opening: F64) {
  require 0.0 <= apart <= 1e122, 0.0 <= opening <= 1e122

  claim are_halves(apart / 2.0, if opening < negligible_angle { 0.0 } else { opening / 2.0 })
}

proof fn bends_are_finite(direction: F64, before: F64, after: F64) {
  require direction == 1.0 or direction == -1.0, before.abs() <= 3e60, after.abs() <= 3e60

  claim (direction * before).abs() <= 3e60 and (direction * after).abs() <= 3e60

  // The two sides are bounded in the same way.
  bounds.product_within(direction, before, 1.0, 3e60)
  bounds.product_within(direction, after, 1.0, 3e60)
}

// No term overflows before it's multiplied by one that may be 0, and only a cusp's numerator is 0.
proof fn terms_are_finite(half_sine: F64, half_cosine: F64, first: F64, second: F64) {
  require are_in_range(half_sine, half_cosine, first, second)

  claim (first + second).is_finite() and (4.0 * (first * second)).is_finite()
  claim (half_sine * half_sine).is_finite() and (2.0 * (half_cosine * half_cosine)).is_finite()
  claim half_cosine == 0.0 or half_cosine * half_cosine >= 1e-21

  bounds.sum_within(first, second, 3e60)
  bounds.product_within(first, second, 3e60, 3e60)
  bounds.product_within(4.0, first * second, 4.0, 1e121)
  bounds.product_within(half_sine, half_sine, 1e122, 1e122)
  bounds.product_within(half_cosine, half_cosine, 1e122, 1e122)
  bounds.product_within(2.0, half_cosine * half_cosine, 2.0, 1e245)
}

proof fn opposite_bends_give_a_radius(first: F64, second: F64, root: F64) {
  require first.abs() <= 3e60, second.abs() <= 3e60, first > 0.0 or second > 0.0
  require first + second < 0.0, root >= 0.0, (4.0 * (first * second)).is_finite()

  claim (first + second - root) / (2.0 * (first * second)) >= 0.0

  // The product may underflow, but then it's -0, so the quotient is still positive.
  prove first * second < 0.0 or identical(first * second, -0.0)
  prove 2.0 * (first * second) < 0.0 or identical(2.0 * (first * second), -0.0)
  prove first + second - root < 0.0
}

spec fn are_halves(half_sine: F64, half_cosine: F64) -> Bool {
  0.0 <= half_sine <= 1e122 and (half_cosine == 0.0 or 1e-10 <= half_cosine <= 1e122)
}

spec fn are_in_range(half_sine: F64, half_cosine: F64, first: F64, second: F64) -> Bool {
  are_halves(half_sine, half_cosine) and first.abs() <= 3e60 and second.abs() <= 3e60
}
