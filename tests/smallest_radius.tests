// Worked examples of roundings that stay sharp, because they'd be too small.

import corners {
  BadSmallestRadius, Cut, Limit, Outline, Report, SmallestRadius, Softened, Tolerance, Vertex,
  soften,
}
import math { pi }
import ./helpers { corners_at, hook, received, rounded, stairs, too_narrow, too_short }

fn at_least(radius: F64, outline: Outline, past_smooth_joints: Bool = false) -> Softened {
  soften(outline, past_smooth_joints: past_smooth_joints, smallest_radius: SmallestRadius(radius))
}

fn is_left_sharp(report: Report, limit: Limit) -> Bool {
  report == Report { ..report, received: 0.0, used_before: 0.0, used_after: 0.0, limit }
}

// Vertex 3 is beside an edge that's 1 long.
fn step(cut: Cut = :round(5.0)) -> Outline {
  var vertices =
    corners_at([(0.0, 0.0), (100.0, 0.0), (100.0, 60.0), (50.0, 60.0), (50.0, 59.0), (0.0, 59.0)])
  (vertices[0].cut, vertices[3].cut) = (:round(5.0), cut)
  Outline.closed(vertices)
}

test "a corner beside a short edge stays sharp, and names that edge" {
  softened = at_least(3.0, step(), each(false, true))
  expect softened.reports[0].received == 5.0 and softened.reports[0].limit is none
  expect softened.reports[3].asked == 5.0 and is_left_sharp(softened.reports[3], too_short(3))

  [start, end, ..] = softened.outline.vertices else panic("it has a rounding")
  expect [start.x, start.y, start.sweep.to_degrees(), end.x, end.y, end.sweep].map(
    it => rounded(it, 8)
  ) == [0.0, 5.0, 90.0, 5.0, 0.0, 0.0]
  expect softened.outline.vertices[2..] == step(:sharp).vertices[1..]
}

test "falling short by at most one part in a million counts as reaching the smallest radius" {
  expect at_least(each(1.0, 1.0000005, 1.000001), step()) == soften(step())
  expect rounded(soften(step()).reports[3].received, 8) == 1.0
  expect is_left_sharp(at_least(each(1.0000011, 1.00001), step()).reports[3], too_short(3))
}

test "a rounding that asks for less than the smallest radius stays sharp unless it fits" {
  small = at_least(3.0, step(:round(0.5))).reports[3]
  expect small.received == 0.5 and small.limit is none
  expect is_left_sharp(at_least(3.0, step(:round(each(2.0, 1.000002)))).reports[3], too_short(3))
}

test "a request under the smallest radius may fall short by a millionth, and counts as reduced" {
  report = at_least(3.0, step(:round(each(1.0000001, 1.0000005, 1.000001)))).reports[3]
  expect rounded(report.received, 8) == 1.0 and report.limit == too_short(3)
  expect is_left_sharp(at_least(3.0, step(:round(1.0000011))).reports[3], too_short(3))
}

test "a bevel may shrink to any size" {
  report = at_least(3.0, step(:bevel(5.0)), each(false, true)).reports[3]
  expect report.received == 1.0 and report.limit == too_short(3)
}

test "a spare point leaves a plate's corner sharp, unless cuts run past it" {
  var vertices =
    corners_at([(0.0, 0.0), (1.0, 0.0), (50.0, 0.0), (100.0, 0.0), (100.0, 60.0), (0.0, 60.0)])
  (vertices[0].cut, vertices[2].cut) = (:round(10.0), :round(10.0))
  plate = Outline.closed(vertices)
  (within, past) = (at_least(3.0, plate), at_least(3.0, plate, true))
  expect is_left_sharp(within.reports[0], too_short(0))
  expect within.outline == plate.with_every_corner(:sharp)
  expect past.reports[0].received == 10.0

  smooth = each(within, past).reports[2]
  expect smooth
    == Report { ..smooth, received: 10.0, used_before: 0.0, used_after: 0.0, limit: none }
}

test "a corner that's left sharp has used none of its side, so it names its own edge" {
  var vertices = corners_at([(0.0, 30.0), (0.0, 0.0), (1.0, 0.0), (2.0, 0.0)])
  vertices[1].cut = :round(10.0)
  expect at_least(2.0, Outline.open(vertices), true).reports[0].limit == too_short(2)
  expect is_left_sharp(at_least(3.0, Outline.open(vertices), true).reports[0], too_short(1))
}

test "a hook that's too narrow stays sharp, and still names its arc" {
  outline = hook(:round(15.0))
  report = at_least(10.0, outline, true).reports[0]
  expect rounded(report.received, 8) == 11.0 and report.limit == too_narrow(2)

  softened = at_least(12.0, outline, true)
  expect is_left_sharp(softened.reports[0], too_narrow(2))
  expect softened.outline == outline.with_every_corner(:sharp)
}

test "if the hook's arc is divided, the part that's named is the one where the circle would stop" {
  var divided = hook(:round(15.0))
  point = divided.edge(2).point_at(20.0 * pi / 3.0)
  divided.vertices[2].sweep = pi / 3.0
  divided.vertices.insert(3, Vertex { x: point.x, y: point.y, sweep: 2.0 * pi / 3.0 })
  expect at_least(each(10.0, 12.0), divided, true).reports[0].limit == too_narrow(3)
}

test "a slot from a file keeps its round ends, though they fall just short" {
  points = [(0.0, 0.0), (34.641016, 20.0), (29.641016, 28.660254), (-5.0, 8.660254)]
  slot = Outline.closed(corners_at(points)).with_every_corner(:round(5.0))
  expect at_least(each(5.0, 6.0), slot) == soften(slot)
  expect at_least(5.0, slot).reports.all(report => rounded(report.received, 8) == 4.99999998)
}

test "a rounding doesn't stay sharp for a neighbor that stays sharp too" {
  points = [(0.0, 30.0), (0.0, 0.0), (5.0, 0.0), (5.0, 5.8), (40.0, 5.8)]
  softened = at_least(3.0, stairs(points, [4.0, 5.0, 5.0]))
  expect received(softened) == [4.0, 0.0, 0.0] and softened.reports[0].limit is none
}

test "a request under the smallest radius doesn't stay sharp for a neighbor that stays sharp too" {
  points = [(0.0, 100.0), (0.0, 0.0), (5.0, 0.0), (5.0, -13.0), (105.0, -13.0)]
  softened = at_least(4.0, stairs(points, [3.0, 4.0, 10.0]))
  expect received(softened) == [3.0, 0.0, 10.0] and softened.reports[0].limit is none
}

test "a lower priority gives way to a rounding that fits after all" {
  points = [(-50.0, 4.0), (0.0, 4.0), (0.0, 0.0), (5.0, 0.0), (5.0, -7.0), (105.0, -7.0)]
  var outline = stairs(points, [0.0, 3.0, 5.0, 5.0])
  (outline.vertices[1].cut, outline.vertices[1].priority) = (:bevel(4.0), -1)
  softened = at_least(4.0, outline)
  expect received(softened) == [1.0, 3.0, 0.0, 0.0] and softened.reports[0].limit == too_short(1)
}

// Returns the reports of two roundings whose side has a joint that turns. The first asks for 5.
fn across_a_joint(x: F64, last_y: F64, second_radius: F64) -> (Report, Report) {
  var vertices = corners_at([(0.0, 30.0), (0.0, 0.0), (2.0, 0.0), (x, 0.03), (x, last_y)])
  (vertices[1].cut, vertices[3].cut) = (:round(5.0), :round(second_radius))
  reports = soften(Outline.open(vertices), Tolerance(0.02), true, SmallestRadius(3.0)).reports
  (reports[0], reports[2])
}

test "across a joint that turns, one that's too small on its own gives way first" {
  (first, second) = across_a_joint(3.98, 2.5, 5.0)
  expect [first.received, first.used_before, first.used_after].map(it => it.round_to(4))
    == [3.9206, 3.9502, 3.9802]
  expect first.limit == too_short(2) and second.received == 0.0
}

test "across a joint that turns, the smaller request gives way" {
  (first, second) = across_a_joint(3.59, 30.0, 4.0)
  expect first.received.round_to(4) == 3.5235 and second.received == 0.0
}

test "across a joint that turns, two that asked for the same both stay sharp" {
  (first, second) = across_a_joint(3.98, 30.0, 5.0)
  expect first.received == 0.0 and second.received == 0.0
}

test "a corner that comes to a joint on both sides at once ties with both of its neighbors" {
  (joint, rise) = (1.8 + 0.01 * F64(each(0..40)), each(0.1, -0.1))
  half = [(joint, 0.0), (4.0, rise), (4.0, each(3.9, -30.0))]
  vertices = corners_at(half.reversed().map(((x, y)) => (y, x)) + [(0.0, 0.0)] + half)
  outline = Outline.open(vertices).with_every_corner(:round(5.0))
  expect soften(outline, Tolerance(0.1), true, SmallestRadius(3.0)).outline
    == Outline.open(vertices)
}

test "a smallest radius from 0 to 1e60 is accepted, and any other is refused" {
  expect at_least(each(0.0, -0.0), step()) == soften(step())
  expect at_least(1e60, step()) == at_least(3.0, step())

  bad = each(-1.0, -5e-324, F64.nan(), 2e60, F64.infinity())
  expect at_least(bad, each(step(), Outline.open([]))) fails BadSmallestRadius { .. }
}

expect "{BadSmallestRadius { radius: -1.0 }}"
  == "the smallest radius has to be from 0 to 1e60, but it's -1"
