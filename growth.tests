import math { pi }
import ./outlines { Outline, Vertex }
import ./sides { sides_of }
import ./stretches { stretches_of }
import ./tolerances { Tolerance }

// Grows the circle in the one real corner of an open outline, whose vertices are x, y and a sweep.
fn growth_in(vertices: [(F64, F64, F64)], asked: F64 = 1e9) -> Growth {
  outline = Outline.open(vertices.map(((x, y, sweep)) => Vertex { x, y, sweep }))
  tolerance = Tolerance(0.1)
  [first, second, _] = sides_of(outline, tolerance) else panic("it has one real corner")
  (before, after) = (stretches_of(outline, first, :before), stretches_of(outline, second, :after))
  wedge = Wedge.between(before[0].whole, after[0].whole, tolerance) else panic("it's a corner")
  Growth(
    wedge,
    Flank { stretches: before, length: first.length },
    Flank { stretches: after, length: second.length },
    asked,
    lag: 0,
  )
}

// A right angle at the origin, whose second side starts along the x axis and goes on like this.
fn square_then(rest: [(F64, F64, F64)], asked: F64 = 1e9) -> Growth {
  growth_in([(0.0, 30.0, 0.0), (0.0, 0.0, 0.0)] + rest, asked)
}

fn touches(growth: Growth, radius: F64) -> (F64, F64) {
  (growth.setback(:before, radius).round_to(6), growth.setback(:after, radius).round_to(6))
}

test "a circle rolls from a line onto an arc, and stops where the sides stop opening" {
  hook = square_then([(2.0, 0.0, pi), (2.0, 40.0, 0.0)])
  expect touches(hook, 1.0) == (1.0, 1.0) and touches(hook, 5.0) == (5.303062, 6.027158)
  expect hook.sweep(5.0).is_near(pi / 2.0 + (0.2).asin(), 1e-12)
  expect hook.max_radius().is_near(11.0, 1e-12) and hook.tightest() == (:after, 1)
  expect touches(hook, hook.max_radius()) == (20.0, 33.415927) and hook.ending == :too_narrow
  expect hook.sweep(hook.max_radius()).is_near(pi, 1e-12)
}

test "nothing stops a circle that rolls onto an arc that bends away" {
  hook = square_then([(2.0, 0.0, -pi), (2.0, -40.0, 0.0)])
  expect touches(hook, 5.0) == (4.819347, 4.405798) and hook.max_radius() == F64.infinity()
  expect hook.ending == :unlimited
}

test "a circle isn't grown much further than was asked" {
  hook = square_then([(2.0, 0.0, pi), (2.0, 40.0, 0.0)], asked: 1.0)
  expect touches(hook, 1.0) == (1.0, 1.0) and hook.stages.size == 1
  expect hook.ending == :large_enough and hook.max_radius().is_near(2.0, 1e-12)
}

test "a circle stops at an arc that's at least as tight, even if there's more room beyond" {
  radius = each(1.0, 4.0)
  (x, y) = (4.0 + radius * 0.6, radius * 0.2)
  bend = square_then([(4.0, 0.0, (0.6).asin()), (x, y, 0.0), (x + 80.0, y + 60.0, 0.0)])
  expect bend.max_radius().is_near(4.0, 1e-12) and bend.tightest() == (:after, 1)
  expect touches(bend, bend.max_radius()) == (4.0, 4.0)
}

test "a circle stops where the sides become parallel, even if they open again" {
  slot =
    square_then([(1.0, 0.0, pi / 2.0), (5.0, 4.0, 0.0), (5.0, 10.0, -pi / 2.0), (15.0, 20.0, 0.0)])

  expect slot.max_radius().is_near(2.5, 1e-12) and slot.tightest() == (:after, 1)
  expect touches(slot, slot.max_radius()) == (4.0, 7.283185)
}

test "a circle pivots on a joint that turns away from it" {
  sloped = square_then([(3.0, 0.0, 0.0), (103.0, -1.0, 0.0)])
  expect touches(sloped, 3.01) == (3.009983, 3.0) and touches(sloped, 10.0) == (9.9305, 9.90035)
  expect sloped.sweep(3.01).is_near(pi / 2.0 - (0.01 / 3.01).asin(), 1e-12)
}

test "at a joint that turns toward it, the circle of each radius is the one nearest the corner" {
  sloped = square_then([(3.0, 0.0, 0.0), (103.0, 1.0, 0.0)])
  expect touches(sloped, 2.999999) == (2.999999, 2.999999)

  // The center is then one radius from the y axis, and one from the slope.
  expect touches(sloped, 3.000001) == (3.000151, 3.030001)
}

test "a circle that has to jump a joint to grow is stopped by a tight arc that it would jump" {
  sloped = square_then([(3.0, 0.0, 0.0), (3.01, 0.0001, pi / 2.0), (4.0, 1.0101, 0.0)])
  expect sloped.max_radius().is_near(3.0, 1e-12) and sloped.tightest() == (:after, 2)
  expect touches(sloped, sloped.max_radius()) == (3.0, 3.0)
}

// One side is the x axis. The other dips below it, and then rises to cross it at this distance.
fn crossed_at(crossing: F64, asked: F64) -> Growth {
  dip = (crossing / 2.0, -0.02 * crossing, 0.0)
  growth_in([(100.0, 0.0, 0.0), (0.0, 0.0, 0.0), dip, (crossing + 100.0, 4.0, 0.0)], asked)
}

test "sides that cross within a hundredth of each are rounded beyond that, past any joint" {
  radius = each(1e-6, 1.0)
  setback = radius / ((0.04).atan() / 2.0).tan()
  beyond = crossed_at(0.99, radius)
  expect beyond.setback(:before, radius).is_near(0.99 + setback, 1e-9)
  expect beyond.setback(:after, radius).is_near((0.99).hypot(0.0396) + setback, 1e-9)
  expect beyond.sweep(radius).is_near((0.04).atan() - pi, 1e-12)

  inside = crossed_at(1.01, 1.0)
  expect inside.max_radius() < 0.011 and inside.setback(:before, inside.max_radius()) < 0.51
}

test "sides may cross right at a joint" {
  rest = [(0.25, -0.01, 0.0), (0.5, 0.0, 0.0), (100.5, each(3.0, 5.0), 0.0)]
  growth = growth_in([(100.0, 0.0, 0.0), (0.0, 0.0, 0.0)] + rest)
  setback = 1.0 / ((rest[2].1 / 100.0).atan() / 2.0).tan()
  expect growth.setback(:before, 1.0).is_near(0.5 + setback, 1e-9)
}

test "a rounding that lags waits at a joint, and uses no more than the distance to it" {
  sloped = Growth { ..square_then([(3.0, 0.0, 0.0), (103.0, 1.0, 0.0)]), lag: 1 }
  expect 2.999999 < sloped.setback(:after, 3.0 + 2e-11) < 3.0
  expect sloped.setback(:after, 3.0 + 4e-11) > 3.02
}

test "neighbors have different lags, whether their ring is odd or even" {
  count = each(2..=7)
  for index in 0..count {
    expect lag_of(index, count) != lag_of((index + 1) % count, count)
  }
}
