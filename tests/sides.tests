// Worked examples of cuts that run past smooth joints.

import corners { Cut, Limit, Outline, Report, Softened, Tolerance, Vertex, soften }
import math { pi }
import ./helpers { corners_at, hook, rounded, sizes, sketch, too_narrow, too_short }

fn along_sides(outline: Outline) -> Softened { soften(outline, past_smooth_joints: true) }

// The plate is listed from the vertex that's `shift` after its rounded corner.
fn plate(radius: F64, shift: Int = 0) -> Outline {
  var vertices =
    corners_at([(0.0, 0.0), (1.0, 0.0), (50.0, 0.0), (100.0, 0.0), (100.0, 60.0), (0.0, 60.0)])
  vertices[0].cut = :round(radius)
  Outline.closed(vertices[shift..] + vertices[..shift])
}

test "a plate's corner is rounded past a spare point, even one that the plate is listed from" {
  (shift, corner) = each((0, 0), (1, 5))
  softened = along_sides(plate(10.0, shift))
  expect softened.reports.map(report => report.vertex) == [0, 1, 2, 3, 4, 5]
  expect sizes(softened.reports[corner]) == (10.0, 10.0, 10.0)
  expect softened.reports.all(report => report.limit is none)
  expect sketch(softened.outline) == "0,10(90) 10,0 50,0 100,0 100,60 0,60"
  expect rounded(soften(plate(10.0, shift)).reports[corner].received, 6) == 1.0
}

test "a smooth vertex 0 still starts the result if no cut removes it, even if one ends there" {
  expect sketch(along_sides(plate(10.0, 2)).outline) == "50,0 100,0 100,60 0,60 0,10(90) 10,0"
  expect sketch(along_sides(plate(1.0, 1)).outline) == "1,0 50,0 100,0 100,60 0,60 0,1(90)"
}

test "a smooth joint's report says that it got what it asked for, even if a cut removes it" {
  var outline = plate(10.0)
  outline.vertices[1] = Vertex { x: 1.0, y: 0.0, cut: :bevel(3.0), priority: 5 }
  softened = along_sides(outline)
  expect softened.reports[1] == soften(outline).reports[1]
  expect softened.outline == along_sides(plate(10.0)).outline
}

fn tab(left_priority: Int, right_priority: Int) -> Outline {
  var vertices =
    corners_at([(0.0, 0.0), (1.0, 0.0), (7.0, 0.0), (10.0, 0.0), (10.0, 30.0), (0.0, 30.0)])
  vertices[0] = Vertex { ..vertices[0], cut: :round(8.0), priority: left_priority }
  vertices[3] = Vertex { ..vertices[3], cut: :round(12.0), priority: right_priority }
  Outline.closed(vertices)
}

fn shares(softened: Softened) -> List<(F64, Limit?)> {
  [0, 3].map(
    vertex => (rounded(softened.reports[vertex].received, 6), softened.reports[vertex].limit)
  )
}

test "a tab's corners share the side between them, and name the edges on which they stop" {
  expect shares(along_sides(tab(0, 0))) == [(4.0, too_short(1)), (6.0, too_short(1))]
  expect shares(along_sides(tab(1, 0))) == [(8.0, none), (2.0, too_short(2))]
  expect shares(along_sides(tab(0, 1))) == [(0.0, too_short(0)), (10.0, too_short(0))]
  expect shares(soften(tab(0, 0))) == [(1.0, too_short(0)), (3.0, too_short(2))]
}

test "two cuts that meet at a joint keep it, and each names the edge that's nearer to it" {
  var outline = tab(0, 0)
  (outline.vertices[0].cut, outline.vertices[3].cut) = (:round(14.0), :round(6.0))
  expect shares(along_sides(outline)) == [(7.0, too_short(1)), (3.0, too_short(2))]
  expect sketch(along_sides(outline).outline) == "0,7(90) 7,0(90) 10,3 10,30 0,30"

  from_the_joint = Outline.closed(outline.vertices[2..] + outline.vertices[..2])
  expect sketch(along_sides(from_the_joint).outline) == "7,0(90) 10,3 10,30 0,30 0,7(90)"
}

test "a real corner ends a side, even if it asks for nothing" {
  expect along_sides(plate(80.0)).reports[0].limit == too_short(5)
  expect sketch(along_sides(plate(80.0)).outline) == "0,60(90) 60,0 100,0 100,60"
}

test "a hook is cut from its line into its arc" {
  softened = along_sides(hook(:round(5.0)))
  expect sizes(softened.reports[0]) == (5.0, 5.303062, 6.027158)
  expect sketch(softened.outline) == "0,30 0,5.303062(101.537) 6,0.404082(168.463) 2,40"

  largest = along_sides(hook(:round(15.0))).reports[0]
  expect sizes(largest) == (11.0, 20.0, 33.415927) and largest.limit == too_narrow(2)

  expect sketch(along_sides(hook(:bevel(5.0))).outline)
    == "0,30 0,5 4.988763,0.224578(171.406) 2,40"
  expect sizes(along_sides(hook(:round(5.0), -1.0)).reports[0]) == (5.0, 4.819347, 4.405798)
  expect rounded(soften(hook(:round(5.0))).reports[0].received, 6) == 2.0
}

fn teardrop(cut: Cut) -> Outline {
  Outline.closed([
    Vertex { x: 0.0, y: 0.0, cut },
    Vertex { x: 16.0, y: -12.0, sweep: 4.0 * (2.0).atan() },
    Vertex { x: 16.0, y: 12.0 },
  ])
}

test "a teardrop is rounded into a circle" {
  softened = along_sides(teardrop(:round(20.0)))
  expect sizes(softened.reports[0]) == (15.0, 20.0, 20.0)
  expect softened.reports[0].limit == too_narrow(1)
  expect sketch(softened.outline) == "16,12(106.26) 16,-12(253.74)"
}

test "both ends of a teardrop's bevel share its one side" {
  expect sketch(along_sides(teardrop(:bevel(25.0))).outline)
    == "20.421724,14.284236 20.421724,-14.284236(215.543)"

  softened = along_sides(teardrop(:bevel(100.0)))
  expect rounded(softened.reports[0].received, 6) == 53.214462
  expect softened.reports[0].limit == too_short(1) and sketch(softened.outline) == "40,0"
}

test "a rounding stops at an arc that's tighter than it is" {
  var vertices = corners_at([(0.0, 30.0), (0.0, 0.0), (4.0, 0.0), (5.0, 1.0), (5.0, 30.0)])
  (vertices[1].cut, vertices[2].sweep) = (:round(10.0), pi / 2.0)
  report = along_sides(Outline.open(vertices)).reports[0]
  expect sizes(report) == (4.0, 4.0, 4.0) and report.limit == too_narrow(2)
}

fn sloped(radius: F64) -> Outline {
  var vertices = corners_at([(0.0, 30.0), (0.0, 0.0), (1.0, 0.0), (3.0, 0.0), (103.0, -1.0)])
  vertices[1].cut = :round(radius)
  Outline.open(vertices)
}

test "a joint that turns a little is only passed if the tolerance covers it" {
  report = along_sides(sloped(10.0)).reports[0]
  expect rounded(report.received, 6) == 3.0 and report.limit == too_short(2)
  expect sizes(soften(sloped(10.0), Tolerance(0.02), true).reports[0]) == (10.0, 9.9305, 9.90035)
}

test "a rounding that can't be tangent keeps its radius, and ends at the joint" {
  softened = soften(sloped(3.01), Tolerance(0.02), past_smooth_joints: true)
  expect softened.reports[0].received == 3.01 and softened.reports[0].limit is none
  expect sketch(softened.outline) == "0,30 0,3.009983(89.81) 3,0 103,-1"
}

// Vertex 1 comes to the joint at vertex 2, and has no room to jump it.
fn beside_a_jump(cut: Cut) -> List<Report> {
  var vertices = corners_at([(-100.0, 12.0), (0.0, 0.0), (10.0, 0.0), (20.0, 0.9), (20.0, -30.0)])
  (vertices[1].cut, vertices[1].priority, vertices[3].cut) = (:round(500.0), 1, cut)
  soften(Outline.open(vertices), Tolerance(0.1), past_smooth_joints: true).reports
}

test "a lower priority has the rest of a side on which a higher one has no room to jump" {
  (round, bevel) = (beside_a_jump(:round(2.0)), beside_a_jump(:bevel(15.0)))
  higher = each(round, bevel)[0]
  expect higher.received.round_to(4) == 167.2645 and higher.limit == too_short(1)
  expect rounded(higher.used_before, 6) == 10.0 and rounded(higher.used_after, 6) == 10.0

  expect round[2].received == 2.0 and round[2].limit is none
  expect round[2].used_before.round_to(4) == 2.1881 and round[2].used_after.round_to(4) == 2.1881
  expect bevel[2].received.round_to(4) == 10.0404 and bevel[2].limit == too_short(2)
}

test "a half disc that was flattened into lines is rounded at its two real corners" {
  half_disc = Outline.closed(List.filled_by(181, degrees => {
    angle = F64(degrees).to_radians()
    Vertex { x: 50.0 * angle.cos(), y: 50.0 * angle.sin(), cut: :round(5.0) }
  }))

  reports = soften(half_disc, Tolerance(0.02), past_smooth_joints: true).reports
  expect reports.size == 181 and reports.all(report => report.received == 5.0)
  expect sizes(reports[0]) == (5.0, 5.280456, 5.577711)
  expect sizes(reports[180]) == (5.0, 5.577711, 5.280456)
  expect reports[1..180].all(report => report.used_before == 0.0 and report.used_after == 0.0)

  without = soften(half_disc, Tolerance(0.02)).reports
  expect rounded(without[0].received, 6) == 0.865071
    and rounded(without[180].received, 6) == 0.865071
}

test "an outline with no real corner comes back as it was" {
  circle = Outline.closed([-1.0, 1.0].map(x => Vertex { x, y: 0.0, sweep: pi }))
  outline = each(circle, Outline.open(circle.vertices), Outline.open([]))
  expect along_sides(outline.with_every_corner(:round(0.5))).outline.edges() == outline.edges()
}
