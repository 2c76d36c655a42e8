// Checks that with `past_smooth_joints`, it doesn't matter how lines and arcs are divided.

import corners { Outline, Point, Report, SmallestRadius, Tolerance, Vertex, soften }
import math { pi }
import random { Rng }
import ./helpers { is_near, precision }
import ./samples { Kind, assorted, with_joints }
import ./textbook { Piece, is_smooth, pieces }

// Puts a point on an edge, at this fraction of its length.
fn with_spare_point(outline: Outline, edge: Int, fraction: F64) -> Outline {
  (piece, sweep) = (pieces(outline)[edge], outline.vertices[edge].sweep)
  Point { x, y } = piece.point(fraction * piece.length())
  var divided = copy outline
  divided.vertices[edge].sweep = sweep * fraction
  divided.vertices.insert(edge + 1, Vertex { x, y, sweep: sweep * (1.0 - fraction) })
  divided
}

// Says whether two outlines pass through the same points, at the same distances from their starts.
fn are_same_shape(first: Outline, second: Outline) -> Bool {
  (a, b) = (pieces(first), pieces(second))
  length = a.sum(piece => piece.length())
  length.is_near(b.sum(piece => piece.length()), precision)
    and (a.is_empty()
      or b.is_empty()
      or List
        .filled_by(41, step => length * F64(step) / 40.0)
        .all(distance => is_near(point_along(a, distance), point_along(b, distance))))
}

fn point_along(path: [Piece], distance: F64) -> Point {
  var left = distance
  for piece in path {
    if left < piece.length() { return piece.point(left) }
    left -= piece.length()
  }

  path[path.size - 1].end
}

fn expect_no_difference(
  outline: Outline,
  tolerance: Tolerance,
  edge: Int,
  fraction: F64,
  smallest: SmallestRadius = SmallestRadius(0.0),
) {
  whole = soften(outline, tolerance, true, smallest)
  divided = soften(with_spare_point(outline, edge, fraction), tolerance, true, smallest)
  for index, report in divided.reports.filter(it => it.vertex != edge + 1) {
    expect is_same_cut(report, whole.reports[index])
  }

  expect are_same_shape(whole.outline, divided.outline)
}

fn is_same_cut(a: Report, b: Report) -> Bool {
  a.received.is_near(b.received, precision * (1.0 + b.received))
    and a.used_before.is_near(b.used_before, precision)
    and a.used_after.is_near(b.used_after, precision)
}

// Much nearer to an end than this, rounding the point would make a real corner of it.
fn some_fraction(edit rng: Rng, tolerance: Tolerance) -> F64 {
  least = 1e-12 / tolerance.radians
  near_an_end = least.pow(rng.float()) / 2.0
  rng.choice([0.5, near_an_end, 1.0 - near_an_end]) else never
}

test "a spare point changes neither what any corner receives nor the new shape" (seed: u64) {
  var rng = random.new(seed)
  for (outline, tolerance) in with_joints(seed, 5) {
    edge = rng.below(outline.edge_count())
    expect_no_difference(outline, tolerance, edge, some_fraction(edit rng, tolerance))
  }
}

test "a spare point doesn't decide which roundings stay sharp" (seed: u64) {
  var rng = random.new(seed)
  for (outline, tolerance) in with_joints(seed, 2) {
    alike = outline.with_every_corner(:round(4.0))
    (edge, smallest) = (rng.below(outline.edge_count()), SmallestRadius(F64(1 + rng.below(3))))
    fraction = some_fraction(edit rng, tolerance)
    for asked in [outline, alike] {
      expect_no_difference(asked, tolerance, edge, fraction, smallest)
    }
  }
}

test "a spare point doesn't decide which corners of a regular polygon stay sharp" {
  count = each(3..=8)
  polygon = Outline.closed(List.filled_by(count, index => {
    angle = 2.0 * pi * F64(index) / F64(count)
    Vertex { x: 3.0 * angle.cos(), y: 3.0 * angle.sin(), cut: :round(5.0) }
  }))

  divided = with_spare_point(polygon, each(0..count), each(0.1, 0.5, 0.7))
  expect soften(divided, Tolerance(1e-4), true, SmallestRadius(2.9)).outline
    == divided.with_every_corner(:sharp)
}

test "a spare point makes no difference between a tip and where its sides cross" {
  tip = Outline.open([
    Vertex { x: 10.0, y: 0.0 },
    Vertex { x: 0.0, y: 0.0, sweep: each(pi / 2.0, 1.575), cut: :round(1.0) },
    Vertex { x: 10.0, y: 10.0 },
  ])

  fraction = each(1e-9, 1e-3, 0.999, 1.0 - 1e-9)
  expect_no_difference(tip, Tolerance(1e-4), each(0, 1), fraction)
}

test "an outline with no smooth joint gets exactly the same answer either way" (seed: u64) {
  for (outline, tolerance) in assorted(seed, Kind.all) {
    without = soften(outline, tolerance)
    if not without.reports.any(report => is_smooth(outline, report.vertex, tolerance)) {
      expect soften(outline, tolerance, past_smooth_joints: true) == without
    }
  }
}

test "two roundings that both pivot on one joint keep growing" {
  ridge = Outline.open([
    Vertex { x: -3.0, y: 30.0 },
    Vertex { x: -3.0, y: -0.1, cut: :round(9.0) },
    Vertex { x: 0.0, y: 0.0 },
    Vertex { x: 3.0, y: -0.1, cut: :round(9.0) },
    Vertex { x: 3.0, y: 30.0 },
  ])

  fraction = F64(each(1..20)) / 20.0
  divided = with_spare_point(with_spare_point(ridge, 2, fraction), 1, fraction)
  for report in soften(divided, Tolerance(0.1), true).reports.filter(it => it.asked > 0.0) {
    expect report.received.is_near(3.0 / (1.0 - 0.1 / (3.0).hypot(0.1)), precision)
  }
}

test "two roundings pivot on one joint even if their distances to it overfill the side, in floats" {
  expect_no_difference(
    Outline.closed([
      Vertex { x: 5.0, y: 5.0, cut: :round(12.5), priority: 1 },
      Vertex { x: 6.34358656176781, y: 2.915839029291292, sweep: 0.44115860952219377 },
      Vertex {
        x: 6.995474157154139,
        y: 2.2736332222110867,
        cut: :round(8.341886884132041),
        priority: 2,
      },
      Vertex {
        x: 6.004579697120987,
        y: 0.3819265740295945,
        sweep: -1.281164842429543,
        cut: :round(19.658176457055188),
      },
      Vertex { x: 5.221527316185163, y: 0.005716155984575311, cut: :round(6.166171601504399) },
    ]),
    Tolerance(0.1),
    3,
    0.5,
  )
}

// The two corners are mirror images, so they come to the first joints of the floor together. At
// some widths there's only room for one of them to jump its joint.
test "a spare point doesn't decide which of two tied roundings gets to jump a joint" {
  (half_width, sweep) = (each(0.1, 0.3), 0.07 * F64(each(1..8)))
  bowl = Outline.open([
    Vertex { x: -6.0, y: 30.0, sweep },
    Vertex { x: -5.0, y: 0.4, cut: :round(9.0) },
    Vertex { x: -half_width, y: 0.0 },
    Vertex { x: half_width, y: 0.0 },
    Vertex { x: 5.0, y: 0.4, sweep, cut: :round(9.0) },
    Vertex { x: 6.0, y: 30.0 },
  ])

  expect_no_difference(bowl, Tolerance(0.1), each(0, 4), F64(each(1..20)) / 20.0)
}
