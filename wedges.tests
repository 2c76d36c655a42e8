import math { pi }

// Returns an edge of length 1 that leaves the origin in a given direction.
fn leaving(heading: F64, curvature: F64) -> Edge {
  half = curvature / 2.0
  chord = if half == 0.0 { 1.0 } else { half.sin() / half }
  end = Point { x: (heading + half).cos(), y: (heading + half).sin() } * chord
  Edge { start: Point.zero(), end, sweep: curvature }
}

// Returns an edge that reaches the origin along the x axis.
fn arriving(curvature: F64) -> Edge { leaving(pi, -curvature).reversed() }

fn wedge_of(curvature_before: F64, turn: F64, curvature_after: F64) -> Wedge {
  Wedge.between(arriving(curvature_before), leaving(turn, curvature_after), Tolerance(1e-9))
    else panic("it's smooth")
}

// Returns the point that's `offset` to the left of a point on an edge.
fn beside(edge: Edge, distance: F64, offset: F64) -> Point {
  ahead = edge.direction_at(distance)
  edge.point_at(distance) + Point { x: -ahead.y, y: ahead.x } * offset
}

test "between two lines, the setback is the radius times the tangent of half the turn" {
  turn = each(0.001, 1.0, pi / 2.0, 3.0) * each(1.0, -1.0)
  wedge = wedge_of(0.0, turn, 0.0)
  setback = wedge.setback(each(Arm.all), 2.0)
  expect setback.is_near(2.0 * (turn / 2.0).tan().abs(), 1e-12)
  expect wedge.sweep(setback, setback).is_near(turn, 1e-12)
  expect wedge.max_radius == F64.infinity()
}

test "a half disc holds a circle of half its radius, and the arc is what limits it" {
  wedge = wedge_of(0.0, pi / 2.0, 1.0)
  expect wedge.max_radius.is_near(0.5, 1e-12) and wedge.tighter_arm() == :after
  expect wedge_of(1.0, pi / 2.0, 0.0).tighter_arm() == :before

  // With a radius of 1/4, the center is 3/4 from the disc's center and 1/4 above the diameter.
  expect wedge.setback(:before, 0.25).is_near(1.0 - (0.5).sqrt(), 1e-12)
  expect wedge.setback(:after, 0.25).is_near((1.0 / 3.0).asin(), 1e-12)
}

test "a cusp is rounded on the side where it opens, whichever way float error tipped it" {
  direction = each(1.0, -1.0)
  wedge = wedge_of(0.0, pi + each(-1e-12, 0.0, 1e-12), -direction)

  // Two touching circles of radius 1 and 1/4 meet their common tangent 1 apart.
  (before, after) = (wedge.setback(:before, 0.25), wedge.setback(:after, 0.25))
  expect before.is_near(1.0, 1e-9)
  expect wedge.sweep(before, after).is_near(direction * (pi - (0.8).asin()), 1e-9)
}

test "the smallest radius there is uses next to nothing of a cusp" {
  expect 0.0 <= wedge_of(0.0, pi, 0.3).setback(each(Arm.all), 5e-324) < 1e-100
}

test "no circle fits where an edge goes back along the one before" {
  curvature = each(0.0, 1.0, -3.0)
  expect wedge_of(curvature, pi, -curvature).max_radius == 0.0
}

test "edges that meet smoothly make no wedge" {
  expect Wedge.between(
    arriving(each(0.0, 2.0)),
    leaving(each(0.0, 1e-12), each(0.0, -1.0)),
    Tolerance(1e-9),
  ) is none
}

test "the circle is tangent to both sides, for every mix of lines and arcs" {
  curvatures = [0.0, 1e-13, 0.3, -0.3, 1.0, -1.0, 4.0, -4.0]
  for turn in [1e-7, 8e-4, 0.01, 1.0, pi / 2.0, 3.0, pi - 1e-7, pi, -0.5, -2.5] {
    for first in curvatures {
      for second in curvatures { expect_tangent_circles(first, turn, second) }
    }
  }
}

fn expect_tangent_circles(first: F64, turn: F64, second: F64) {
  (before, after) = (arriving(first).reversed(), leaving(turn, second))
  wedge = wedge_of(first, turn, second)
  for fraction in [1e-9, 0.1, 0.9, 1.0] {
    radius = min(wedge.max_radius, 5.0) * fraction
    if radius == 0.0 { continue }
    (back, forward) = (wedge.setback(:before, radius), wedge.setback(:after, radius))
    expect back > 0.0 and forward > 0.0

    // Stepping off either side by the radius has to reach the same center.
    offset = radius * wedge.direction
    gap = beside(before, back, -offset) - beside(after, forward, offset)
    expect gap.length() <= 1e-12 * (radius + back + forward)

    // The rounding takes the short way around, and the largest one is a half circle.
    sweep = wedge.sweep(back, forward) * wedge.direction
    expect 0.0 < sweep <= pi + 1e-6
    if radius == wedge.max_radius { expect sweep.is_near(pi, 1e-7) }
  }
}

test "where a circle touches one side says what its radius is, and where it touches the other" {
  curvatures = [0.0, 1e-13, 0.3, -0.3, 4.0, -4.0]
  for turn in [0.01, 1.0, 3.0, pi, -2.5] {
    for first in curvatures {
      for second in curvatures { expect_nearness_agrees(wedge_of(first, turn, second)) }
    }
  }
}

fn expect_nearness_agrees(wedge: Wedge) {
  for fraction in [1e-9, 0.1, 0.9] {
    radius = min(wedge.max_radius, 5.0) * fraction
    if radius == 0.0 { continue }
    for arm in Arm.all {
      nearness = wedge.nearness(arm, wedge.reach(arm, radius))
      across = wedge.reach(arm.opposite(), radius)
      expect wedge.grows_to(nearness) and wedge.radius_at(nearness).is_near(radius, 1e-9 * radius)
      expect wedge.reach_at(arm.opposite(), nearness).is_near(across, 1e-9 * across)
    }
  }
}

test "no circle touches past the top of a half disc, or past where two sides have flared right out" {
  half_disc = wedge_of(0.0, pi / 2.0, 1.0)
  expect half_disc.grows_to(half_disc.nearness(:after, pi / 2.0))
  expect not half_disc.grows_to(half_disc.nearness(:after, each(1.6, 7.0, F64.infinity())))

  flared = wedge_of(-1.0, pi / 2.0, -1.0)
  expect flared.grows_to(flared.nearness(:after, 0.78))
  expect not flared.grows_to(flared.nearness(:after, 0.79))
}

test "a touch behind the corner gives a negative radius, and one at the corner gives none" {
  (square, distance) = (wedge_of(0.0, pi / 2.0, 0.0), each(-3.0, 0.0))
  nearness = square.nearness(:before, distance)
  expect square.radius_at(nearness).is_near(distance, 1e-12)
  expect square.reach_at(:after, nearness).is_near(distance, 1e-12)
}
