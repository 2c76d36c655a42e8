import math { pi }

fn point(x: F64, y: F64) -> Point { Point { x, y } }

fn is_at(found: Point?, x: F64, y: F64) -> Bool {
  found is some(at) and at.x.is_near(x, 1e-12) and at.y.is_near(y, 1e-12)
}

test "a line has a length and a direction, but no center" {
  line = Edge { start: point(1.0, 1.0), end: point(4.0, 5.0), sweep: 0.0 }
  expect line.length() == 5.0 and line.curvature() == 0.0
  expect line.radius() is none and line.center() is none
  expect is_at(line.point_at(2.5), 2.5, 3.0) and is_at(line.direction_at(1.0), 0.6, 0.8)
}

test "an arc follows its circle, whichever way it turns and however far" {
  sweep = each(0.5, pi / 2.0, pi, 5.0) * each(1.0, -1.0)
  arc = Edge { start: point(2.0, 0.0), end: point(sweep.cos(), sweep.sin()) * 2.0, sweep }
  expect arc.length().is_near(2.0 * sweep.abs(), 1e-12)
  expect arc.curvature().is_near(0.5 * sweep.sign(), 1e-12)
  expect is_at(arc.center(), 0.0, 0.0)

  (third, angle) = (arc.length() / 3.0, sweep / 3.0)
  expect is_at(arc.point_at(third), 2.0 * angle.cos(), 2.0 * angle.sin())
  expect is_at(arc.reversed().point_at(2.0 * third), 2.0 * angle.cos(), 2.0 * angle.sin())
  expect is_at(arc.direction_at(third) * sweep.sign(), -angle.sin(), angle.cos())
}

test "a nearly straight arc is nearly a line" {
  arc = Edge { start: point(0.0, 0.0), end: point(10.0, 0.0), sweep: each(1e-14, 5e-324) }
  expect arc.length() == 10.0 and is_at(arc.point_at(4.0), 4.0, 0.0)
}
