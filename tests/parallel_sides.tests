// With `past_smooth_joints`, a rounding stops at a joint that leaves its sides nearly parallel.

import corners { Limit, Outline, Point, Report, Tolerance, Vertex, soften }
import math { pi }
import random
import ./helpers { only_cut, sizes }
import ./samples { backward, saved }
import ./textbook { turned }

// An open outline, whose vertices are x, y and a sweep. The one at the origin asks for a radius.
fn around_origin(radius: F64, vertices: [(F64, F64, F64)]) -> Outline {
  Outline.open(vertices.map(((x, y, sweep)) => {
    Vertex { x, y, sweep, cut: if x == 0.0 and y == 0.0 { :round(radius) } else { :sharp } }
  }))
}

// A bar that's 20 wide where a quarter circle runs into it, and has this width at its far end.
fn blade(width: F64, sweep: F64) -> Outline {
  vertices = [(0.0, 0.0, 0.0), (100.0, 0.0, 0.0), (100.0, width, 0.0), (20.0, 20.0, sweep)]
  Outline.closed(around_origin(15.0, vertices).vertices)
}

test "an error in the sixth decimal doesn't cut away a blade's bar, whatever the tolerance" {
  report = only_cut(blade(20.00001, 1.570796), Tolerance(each(1e-7, 1e-4, 0.1)))
  expect sizes(report, 4) == (10.0, 31.4159, 20.0)
  expect report.limit == Limit { edge: 3, reason: :too_narrow }
}

test "a rounding runs along a real taper, even if the tolerance is larger than its angle" {
  report = only_cut(blade(20.1, 1.57), Tolerance(0.01))
  expect report.received.round_to(6) == 10.049996
  expect report.limit == Limit { edge: 0, reason: :too_short }
}

test "the limit is 1e-4 radians beyond the joint, whichever way that turns" {
  (opening, stops) = each((0.99e-4, true), (1.01e-4, false))
  outline = blade(20.0 + 80.0 * opening, pi / 2.0 - each(1e-6, 0.05))
  report = only_cut(each(outline, backward(outline)), Tolerance(0.1))
  expect report.limit?.reason == if stops { :too_narrow } else { :too_short }
  expect (min(report.used_before, report.used_after) < 21.0) == stops
}

test "a rounding runs along a needle, past a spare point or a joint" {
  needle = [(1000.0, 0.01, 0.0), (500.0, 0.005, 0.0), (0.0, 0.0, 0.0), (1000.0, 0.0, 0.0)]
  report = only_cut(around_origin(0.004, needle))
  expect report.limit is none and sizes(report, 4) == (0.004, 800.0, 800.0)

  bent = [(1000.0, 0.015, 0.0)] + needle[1..]
  expect sizes(only_cut(around_origin(0.004, bent)), 4) == (0.004, 650.0, 650.0)
}

test "a needle that has opened out stops at a joint that makes it parallel" {
  edge = [(900.0, 0.03, 0.0), (200.0, 0.02, 0.0), (100.0, 0.005, 0.0), (0.0, 0.0, 0.0)]
  report = only_cut(around_origin(1.0, edge + [(900.0, 0.0, 0.0)]), Tolerance(1e-3))
  expect sizes(report, 4) == (0.01, 200.0, 200.0) and report.limit?.reason == :too_narrow
}

// Two half circles leave a cusp, and are parallel again where they run into lines.
test "a horn stops at its bar, though it only opens between its tip and its first joint" {
  horn = around_origin(9.0, [
    (-100.0, 10.0, 0.0),
    (1e-5, 10.0, -pi + 2e-6),
    (0.0, 0.0, pi - 2e-6),
    (2e-5, 20.0, 0.0),
    (-100.0, 20.0001, 0.0),
  ])

  report = only_cut(horn)
  expect sizes(report, 4) == (5.0, 15.708, 31.4159) and report.limit?.reason == :too_narrow
}

// The arc leaves the x axis at the origin. It's within 1e-4 of parallel to it from x = 140 to 160.
test "a spare point on a nearly parallel arc doesn't stop a rounding, even if it's a little off" {
  (radius, x) = (1e5, each(141.0, 145.0, 149.0))
  (first, second) = ((150.0 / radius).asin(), ((150.0 - x) / radius).asin())
  y = radius * (second.cos() - first.cos()) + each(0.0, 1e-9)
  arc = [(300.0, 0.0, first + second), (x, y, first - second), (0.0, 0.0, 0.0)]
  expect only_cut(around_origin(1.0, arc + [(300.0, 0.0, 0.0)])).used_after.is_near(150.0, 1e-3)
}

test "sides that cross just past the tip are rounded beyond that, though nearly parallel before" {
  dip = [(0.0, 0.0, 0.0), (0.1, -2e-5, 0.0), (0.2, -2.5e-5, 0.0), (0.3, -5e-6, 0.0)]
  rest = [(0.35, -2.5e-6, 0.0), (100.35, 1.0 - 2.5e-6, 0.0)]
  report = only_cut(around_origin(0.1, [(100.0, 0.0, 0.0)] + dip + rest), Tolerance(0.1))
  expect report.limit is none and report.used_before.round_to(2) == 20.35
}

test "a bar that's tilted and saved with six decimals is rounded as the exact one is" (seed: u64) {
  var rng = random.new(seed)
  (tilt, half_width) = (rng.float() * 2.0 * pi, 5.0 + 10.0 * rng.float())

  // The point is two arcs, which run into the bar's two walls.
  sweep = 0.5 + rng.float()
  nose = half_width / (sweep / 2.0).tan()
  bar = around_origin(99.0, [
    (200.0, half_width, 0.0),
    (nose, half_width, sweep),
    (0.0, 0.0, sweep),
    (nose, -half_width, 0.0),
    (200.0, -half_width, 0.0),
  ])

  report = only_cut(Outline.open(bar.vertices.map(vertex => {
    Point { x, y } = turned(vertex.point(), tilt)
    saved(Vertex { ..vertex, x, y })
  })))

  expect report.limit?.reason == :too_narrow and report.received.is_near(half_width, 1e-4)
  expect [report.used_before, report.used_after].all(it => it.is_near(bar.edge(1).length(), 1e-3))
}
