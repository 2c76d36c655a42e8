import math { pi }
import ./tests/helpers { corners_at, received, rounded, sketch }

fn polygon(points: [(F64, F64)]) -> Outline { Outline.closed(corners_at(points)) }

fn rectangle(width: F64, height: F64) -> Outline {
  polygon([(0.0, 0.0), (width, 0.0), (width, height), (0.0, height)])
}

test "a rectangle gets four quarter circles" {
  softened = soften(rectangle(10.0, 6.0).with_every_corner(:round(2.0)))
  expect sketch(softened.outline) == "0,2(90) 2,0 8,0(90) 10,2 10,4(90) 8,6 2,6(90) 0,4"
  expect softened.reports.map(report => report.vertex) == [0, 1, 2, 3]
  expect softened.reports.all(report => report.received == 2.0 and report.limit is none)
}

test "a square becomes a circle, which is a reduction only if the radius was too large" {
  asked = each(5.0, 5.001, 1e60)
  softened = soften(rectangle(10.0, 10.0).with_every_corner(:round(asked)))
  expect sketch(softened.outline) == "0,5(90) 5,0(90) 10,5(90) 5,10(90)"
  expect softened.reports.all(report => report.received == 5.0)
  expect softened.reports.all(report => (report.limit is none) == (asked == 5.0))
}

test "a long rectangle becomes a pill, and its short edges are named" {
  softened = soften(rectangle(20.0, 4.0).with_every_corner(:round(9.0)))
  expect sketch(softened.outline) == "0,2(90) 2,0 18,0(90) 20,2(90) 18,4 2,4(90)"
  expect softened.reports.map(report => report.limit?.edge else -1) == [3, 1, 1, 3]
}

test "a higher priority takes whole edges, and leaves its neighbors sharp" {
  var square = rectangle(10.0, 10.0).with_every_corner(:round(3.0))
  square.vertices[1] = Vertex { x: 10.0, y: 0.0, cut: :round(15.0), priority: 1 }
  softened = soften(square)
  expect softened.reports.map(report => report.received) == [0.0, 10.0, 0.0, 3.0]
  expect sketch(softened.outline) == "0,0(90) 10,10 3,10(90) 0,7"
}

test "a bevel and a rounding share an edge in proportion" {
  var box = rectangle(10.0, 50.0)
  box.vertices[0].cut = :bevel(8.0)
  box.vertices[1].cut = :round(12.0)
  expect sketch(soften(box).outline) == "0,4 4,0(90) 10,6 10,50 0,50"
}

test "an open outline keeps its ends, and has no reports for them" {
  step = Outline.open(corners_at([(0.0, 0.0), (2.0, 0.0), (2.0, 10.0), (9.0, 10.0)]))
  softened = soften(step.with_every_corner(:round(4.0)))
  expect sketch(softened.outline) == "0,0(90) 2,2 2,6(-90) 6,10 9,10"
  expect softened.reports.map(report => report.vertex) == [1, 2]
  expect softened.reports.map(report => report.limit?.edge else -1) == [0, -1]
}

test "an open outline's ends stay put, even if a cut stops less than 1e-60 from them" {
  bend = Outline.open(corners_at([(2e-60, 0.0), (0.0, 0.0), (0.0, 2e-60)]))
  softened = soften(bend.with_every_corner(:bevel(1.5e-60)))
  expect softened.outline.vertices == [bend.vertices[0], bend.vertices[2]]
}

test "an open outline that's cut away keeps both of its ends, unless they're the same point" {
  gap = each(0.0, 1e-70)
  spike = Outline.open(corners_at([(0.0, 0.0), (1.0, 0.0), (0.0, gap)]))
  left = soften(spike.with_every_corner(:bevel(5.0))).outline.vertices
  expect left.map(vertex => vertex.y) == if gap == 0.0 { [0.0] } else { [0.0, gap] }
}

test "a half disc is rounded up to the largest circle that it holds" {
  half_disc = Outline.closed([Vertex { x: -10.0, y: 0.0 }, Vertex { x: 10.0, y: 0.0, sweep: pi }])
  small = soften(half_disc.with_every_corner(:round(3.2)))
  expect sketch(small.outline)
    == "-8.823529,4.705882(118.072) -6,0 6,0(118.072) 8.823529,4.705882(123.855)"

  large = soften(half_disc.with_every_corner(:round(50.0)))
  expect received(large) == [5.0, 5.0]
  expect large.outline.edges().map(edge => rounded(edge.length(), 3)).filter(it => it > 0.0)
    == [15.708, 15.708]
}

test "a bevel on a half disc is measured along its arc" {
  right = Vertex { x: 10.0, y: 0.0, sweep: pi, cut: :bevel(5.0) }
  vertices = soften(Outline.closed([Vertex { x: -10.0, y: 0.0 }, right])).outline.vertices
  expect vertices.map(it => (rounded(it.x, 4), rounded(it.y, 4), rounded(it.sweep, 4)))
    == [(-10.0, 0.0, 0.0), (5.0, 0.0, 0.0), (8.7758, 4.7943, 2.6416)]
}

test "a lens that's too narrow names the arc that curves more" {
  (first, second, tighter) = each((2.0, 1.0, 0), (1.0, 2.0, 1))
  tip = Vertex { x: 10.0, y: 0.0, sweep: second, cut: :round(50.0) }
  lens = Outline.closed([Vertex { x: 0.0, y: 0.0, sweep: first }, tip])
  expect soften(lens).reports[1].limit == Limit { edge: tighter, reason: :too_narrow }
}

test "a spike with no width can't be rounded, but can be beveled" {
  spike = Outline.open(corners_at([(0.0, 0.0), (10.0, 0.0), (4.0, 0.0)]))
  softened = soften(spike.with_every_corner(:round(1.0)))
  expect softened.outline == spike and softened.reports[0].received == 0.0
  expect softened.reports[0].limit == Limit { edge: 0, reason: :too_narrow }
  expect sketch(soften(spike.with_every_corner(:bevel(1.0))).outline) == "0,0 9,0 4,0"
}

test "a star's cusps are rounded, whichever way a file rounded its bulges" {
  sweep = -4.0 * each(0.414213, 0.414214).atan()
  tips = [(50.0, 0.0), (100.0, 50.0), (50.0, 100.0), (0.0, 50.0)]
  star = Outline.closed(tips.map(((x, y)) => Vertex { x, y, sweep, cut: :round(2.0) }))
  softened = soften(star)
  expect received(softened) == [2.0, 2.0, 2.0, 2.0]
  expect softened.reports.all(report => rounded(report.used_after, 3) == 13.912)
  expect rounded(softened.outline.vertices[0].sweep.to_degrees(), 3) == 148.115
}

// A line of length 10 runs to the origin. A quarter circle of radius 10 turns back from there, and
// crosses the line at a given distance.
fn crossed_tip(crossing: F64) -> Outline {
  angle = (crossing / 20.0).asin()
  end = Point { x: (pi / 4.0 - angle).cos(), y: (pi / 4.0 - angle).sin() } * (200.0).sqrt()
  Outline.open([
    Vertex { x: 10.0, y: -10.0 },
    Vertex { x: 10.0, y: 0.0 },
    Vertex { x: 0.0, y: 0.0, sweep: pi / 2.0, cut: :round(1.0) },
    Vertex { x: end.x, y: end.y },
  ])
}

test "sides that cross within a hundredth of each edge are rounded beyond that, and others before" {
  // The circle's center is 1 from the line and 11 from the arc's center, which is above x = 0.0495.
  beyond = soften(crossed_tip(0.099)).reports[1]
  expect beyond.received == 1.0 and rounded(beyond.used_before, 3) == 6.374

  inside = soften(crossed_tip(0.101)).reports[1]
  expect inside.limit?.reason == :too_narrow and inside.used_before.is_near(0.0505, 1e-12)
}

test "a tip stays sharp if a higher priority leaves too little edge to get past its crossing" {
  var outline = crossed_tip(0.05)
  outline.vertices[1] = Vertex { x: 10.0, y: 0.0, cut: :bevel(9.96), priority: 1 }
  softened = soften(outline)
  expect softened.reports[1].limit == Limit { edge: 1, reason: :too_short }
  expect sketch(softened.outline) == "10,-10 10,-9.96 0.04,0 0,0(90) 10.024969,9.974969"
}

test "an outline that asks for nothing comes back exactly as it was" {
  var shape = rectangle(0.1, 0.7)
  shape.vertices[1].sweep = 0.3
  shape.is_closed = each(true, false)
  softened = soften(shape.with_every_corner(each(Cut.sharp, Cut.round(0.0), Cut.bevel(-0.0))))
  expect softened.outline == shape and softened.reports.all(report => report.limit is none)
}

test "softening a rounded outline again changes nothing" {
  once =
    soften(polygon([(0.0, 0.0), (7.0, 1.0), (3.0, 9.0)]).with_every_corner(:round(1.0))).outline
  expect soften(once.with_every_corner(each(Cut.round(5.0), Cut.bevel(5.0)))).outline == once
}

test "an outline with no corners has no reports" {
  vertices = rectangle(1.0, 1.0).vertices[..each(0, 1, 2)]
  outline = Outline { vertices, is_closed: vertices.size < 2 and each(true, false) }
  expect soften(outline) == Softened { outline, reports: [] }
}

test "a lone vertex can't be cut" {
  lone = Outline {
    vertices: [Vertex { x: 0.0, y: 0.0, cut: :round(1.0) }],
    is_closed: each(true, false),
  }

  expect soften(lone) fails Problem { vertex: 0, fault: :not_a_corner }
}

test "a bevel can cut away everything but one point" {
  tip = Vertex { x: 10.0, y: 0.0, sweep: 1.0, cut: :bevel(99.0), priority: 1 }
  tail = Vertex { x: 0.0, y: 0.0, sweep: 1.0, cut: each(Cut.sharp, Cut.round(1.0)) }
  lens = Outline.closed([tail, tip])
  expect sketch(soften(lens).outline) == "0,0"
}

test "dropping an edge that's shorter than 1e-60 doesn't leave another" {
  softened = soften(Outline.closed([
    Vertex { x: 2e-60, y: 0.0, cut: :bevel(2e-60), priority: 1 },
    Vertex { x: 0.0, y: 4e-60, sweep: -pi / 2.0, cut: :round(2e-60), priority: 1 },
    Vertex { x: 2e-60, y: 2e-60, sweep: 1.5 * pi, cut: :bevel(1e-60) },
  ]))

  expect softened.outline.edges().all(edge => edge.chord() >= 1e-60)
}

test "a bad outline is refused" {
  expect soften(rectangle(0.0, 1.0)) fails Problem { vertex: 0, fault: :repeated_point }
}

test "the last vertex's sweep is ignored if the outline is open, and checked if it's closed" {
  var vertices = corners_at([(0.0, 0.0), (10.0, 0.0), (10.0, 10.0)])
  (vertices[1].cut, vertices[2].sweep) = (:round(2.0), 100.0)
  expect sketch(soften(Outline.open(vertices)).outline) == "0,0 8,0(90) 10,2 10,10"
  expect soften(Outline.closed(vertices)) fails Problem { vertex: 2, fault: :bad_sweep }
}
