// Worked examples of the limits that README.md gives. These answers follow the rules, but may
// surprise a user.

import corners { Outline, SmallestRadius, soften }
import ./helpers { corners_at, received, rounded, sizes, sketch, stairs, too_short }

// Edge 1 is as long as the height.
fn zigzag(height: F64) -> Outline {
  points = [(-30.0, height), (0.0, height), (0.0, 0.0), (5.0, 0.0), (5.0, -5.8), (40.0, -5.8)]
  stairs(points, [5.0, 10.0, 12.0, 12.0])
}

test "a rounding stays sharp if its fair share would cost an equal, though enough is free" {
  tight = soften(zigzag(9.0), smallest_radius: SmallestRadius(3.0))
  expect received(tight) == [5.0, 0.0, 0.0, 0.0] and sizes(tight.reports[0]) == (5.0, 5.0, 5.0)

  roomy = soften(zigzag(10.0), smallest_radius: SmallestRadius(3.0))
  expect received(roomy) == [5.0, 5.0, 0.0, 0.0]
}

test "a sharp rounding names the edge that held it back, even if that ends up unused" {
  reports = soften(zigzag(9.0), smallest_radius: SmallestRadius(3.0)).reports
  expect reports[1].vertex == 2 and reports[1].limit == too_short(2)
  expect reports[1].used_after == 0.0 and reports[2].used_before == 0.0
}

test "a rounding isn't reduced for crossing the inside of a thin L" {
  var vertices =
    corners_at([(0.0, 0.0), (20.0, 0.0), (20.0, 1.0), (1.0, 1.0), (1.0, 20.0), (0.0, 20.0)])
  vertices[0].cut = :round(5.0)
  softened = soften(Outline.closed(vertices))
  expect softened.reports[0].received == 5.0 and softened.reports[0].limit is none
  expect sketch(softened.outline) == "0,5(90) 5,0 20,0 20,1 1,1 1,20 0,20"
}

test "a rounding runs along a slit from a file, unless a smallest radius prevents it" {
  slit = stairs([(0.0, 0.0), (30.0, 10.0), (15.0, 5.000001), (15.0, 30.0)], [2.0, 2.0])
  plain = soften(slit).reports
  expect plain.all(report => report.received < 1e-6)
  expect sizes(plain[0], 4) == (0.0, 15.8114, 15.8114)

  reports = soften(slit, smallest_radius: SmallestRadius(1.0)).reports
  expect reports[0].received == 0.0 and reports[0].limit == too_short(1)
  expect sizes(reports[1], 4) == (2.0, 2.7749, 2.7749)
}

// A right angle, and 10 from it a joint that turns by about a thousandth of the rise.
fn ramp(rise: F64) -> Outline {
  stairs([(0.0, 30.0), (0.0, 0.0), (10.0, 0.0), (1010.0, rise)], [5.0, 1e6])
}

test "a joint that only just misses being smooth takes room from a real corner" {
  missed = soften(ramp(0.11)).reports
  expect rounded(missed[0].received, 4) == 0.8333 and rounded(missed[1].received, 2) == 166_666.67
  expect missed.all(report => report.limit == too_short(1))

  smooth = soften(ramp(0.09)).reports
  expect smooth[0].received == 5.0
  expect smooth[1].used_before == 0.0 and smooth[1].used_after == 0.0
}
