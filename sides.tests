import math { pi }
import ./outlines { Vertex }
import ./tolerances { default_tolerance }

// A 10 by 30 tab that's listed from the first of two spare points on its bottom side.
fn tab(is_closed: Bool) -> Outline {
  points = [(1.0, 0.0), (7.0, 0.0), (10.0, 0.0), (10.0, 30.0), (0.0, 30.0), (0.0, 0.0)]
  Outline { vertices: points.map(((x, y)) => Vertex { x, y }), is_closed }
}

fn described(outline: Outline) -> List<(Int, Int, F64)> {
  sides_of(outline, default_tolerance)
    .map(side => (side.start, side.count, side.length.round_to(6)))
}

test "every real corner ends a side, and a side may pass vertex 0" {
  expect described(tab(true)) == [(2, 1, 30.0), (3, 1, 10.0), (4, 1, 30.0), (5, 3, 10.0)]
}

test "an open outline's ends end sides too, and an empty side joins them" {
  expect described(tab(false))
    == [(0, 2, 9.0), (2, 1, 30.0), (3, 1, 10.0), (4, 1, 30.0), (5, 0, 0.0)]
}

test "a closed outline with one real corner, or none, is one side" {
  arc = Vertex { x: 16.0, y: -12.0, sweep: 4.0 * (2.0).atan() }
  teardrop = Outline.closed([arc, Vertex { x: 16.0, y: 12.0 }, Vertex { x: 0.0, y: 0.0 }])
  expect described(teardrop) == [(2, 3, 106.428923)]

  circle = Outline.closed([-1.0, 1.0].map(x => Vertex { x, y: 0.0, sweep: pi }))
  expect described(circle) == [(0, 2, 6.283185)]
}

// Returns the edge of the tab's bottom side on which a cut stops, and how far along it that is.
fn stop_of(arm: Arm, used: F64) -> (Int, F64, Bool) {
  bottom = sides_of(tab(true), default_tolerance)[3]
  stop = bottom.stop(tab(true), arm, used)
  (bottom.edge(tab(true), arm, stop.passed), stop.distance, stop.is_at_a_joint)
}

test "a cut is measured from its own corner" {
  expect stop_of(:after, 0.0) == (5, 0.0, false) and stop_of(:before, 0.0) == (1, 0.0, false)
  expect stop_of(:after, 4.0) == (0, 3.0, false) and stop_of(:before, 9.5) == (5, 0.5, false)
  expect stop_of(:after, 10.0) == (1, 3.0, false)
}

test "a cut that's within float error of a joint stops there, on the edge nearer its corner" {
  error = each(0.0, 1e-12, -1e-12)
  expect stop_of(:after, 7.0 + error) == (0, 6.0, true)
  expect stop_of(:before, 3.0 + error) == (1, 3.0, true)
}
