// Checks which joints count as smooth, and that those are left alone.

import corners { BadTolerance, Cut, Outline, Point, Report, Tolerance, Vertex, soften }
import random { Rng }
import ./samples { Kind, assorted }
import ./textbook { is_smooth }

// A step from a file with six decimals. Vertex 1 is meant to be smooth, and vertex 2 is a corner.
fn step(joint_priority: Int = 0) -> Outline {
  Outline.open([
    Vertex { x: 0.0, y: 0.0 },
    Vertex {
      x: 20.0,
      y: 0.0,
      sweep: 4.0 * (0.414213).atan(),
      cut: :round(5.0),
      priority: joint_priority,
    },
    Vertex { x: 22.0, y: 2.0, cut: :round(5.0) },
    Vertex { x: 42.0, y: 2.0 },
  ])
}

// Two lines that a quarter circle from a file joins.
fn elbow() -> Outline {
  Outline.open([
    Vertex { x: 0.0, y: 0.0 },
    Vertex { x: 20.0, y: 0.0, sweep: 4.0 * (0.414214).atan() },
    Vertex { x: 22.0, y: 2.0 },
    Vertex { x: 22.0, y: 20.0 },
  ])
}

// Two lines that meet at (100, 0), where they ask for a cut.
fn bend(x: F64, y: F64, cut: Cut) -> Outline {
  Outline.open([Vertex { x: 0.0, y: 0.0 }, Vertex { x: 100.0, y: 0.0, cut }, Vertex { x, y }])
}

// Says whether a corner got all that it asked for, and used these amounts to six decimals.
fn is_granted(report: Report, size: F64, before: F64, after: F64) -> Bool {
  report.received == size
    and report.limit is none
    and report.used_before.round_to(6) == before
    and report.used_after.round_to(6) == after
}

fn is_left_alone(report: Report) -> Bool {
  report.received == report.asked
    and report.limit is none
    and report.used_before == 0.0
    and report.used_after == 0.0
}

test "a file's smooth joint leaves its arc to the real corner" {
  softened = soften(step())
  expect softened.reports[0].received == 5.0 and is_left_alone(softened.reports[0])
  expect softened.outline.vertices[1].point() == Point { x: 20.0, y: 0.0 }
  expect is_granted(softened.reports[1], 5.0, 1.591206, 2.898978)
}

test "a smooth joint's priority makes no difference" {
  expect soften(step(joint_priority: 1)) == soften(step())
}

test "a file's smooth joints aren't beveled" {
  softened = soften(elbow().with_every_corner(:bevel(1.0)))
  expect softened.outline == elbow() and softened.reports.all(is_left_alone)
}

test "at the smallest tolerance, a file's joints are corners" {
  finest = Tolerance(1e-9)
  beveled = soften(elbow().with_every_corner(:bevel(1.0)), finest)
  expect beveled.reports.all(report => is_granted(report, 1.0, 1.0, 1.0))
  expect soften(step(), finest).reports.map(it => it.received.round_to(6)) == [2.000002, 2.000686]
}

test "a turn of 0.0099997, either way, is a corner until the tolerance covers it" {
  outline = bend(200.0, each(1.0, -1.0), :round(100.0))
  expect is_granted(soften(outline).reports[0], 100.0, 0.499988, 0.499988)
  expect soften(outline, Tolerance(0.0099)) == soften(outline)

  softened = soften(outline, Tolerance(0.01))
  expect is_left_alone(softened.reports[0])
    and softened.outline == outline.with_every_corner(:sharp)
}

test "the default tolerance is between 0.00009 and 0.00011" {
  slight = bend(200.0, 0.009, :bevel(3.0))
  expect soften(slight).outline == slight.with_every_corner(:sharp)
  expect is_granted(soften(bend(200.0, 0.011, :bevel(3.0))).reports[0], 3.0, 3.0, 3.0)
}

test "the tolerance is an angle, right up to the largest" {
  radians = each(1e-9, 1e-4, 0.1)
  (turn, is_smooth) = each((radians * (1.0 - 1e-6), true), (radians * (1.0 + 1e-6), false))
  outline = bend(200.0, 100.0 * turn.tan() * each(1.0, -1.0), :bevel(3.0))
  expect is_left_alone(soften(outline, Tolerance(radians)).reports[0]) == is_smooth
}

test "a turn of exactly the tolerance is smooth, except at 1e-9, where it has always been cut" {
  (radians, is_smooth) = each((1e-9, false), (2e-9, true), (1e-8, true))
  joint = Vertex { x: 0.0, y: 0.0, cut: :bevel(0.5) }
  outline = Outline.open([Vertex { x: -1.0, y: 0.0 }, joint, Vertex { x: 1.0, y: radians }])
  expect is_left_alone(soften(outline, Tolerance(radians)).reports[0]) == is_smooth
}

test "the tolerance has no bearing on what's a cusp" {
  spike = bend(0.0, 5.0, :round(1.0))
  expect is_granted(soften(spike).reports[0], 1.0, 40.024984, 40.024984)
  expect soften(spike, Tolerance(0.1)) == soften(spike)

  needle = bend(0.0, 0.001, :round(1e-5))
  expect is_granted(soften(needle).reports[0], 1e-5, 2.0, 2.0)
}

fn soften_within(outline: Outline, radians: F64) { _ = soften(outline, Tolerance(radians)) }

test "a tolerance from 1e-9 to 0.1 is accepted, and any other is refused, whatever the outline" {
  outline = each(step(), Outline.open([]))
  expect soften_within(outline, each(1e-9, 0.1)) succeeds

  bad = each(0.0, -0.001, 1e-10, 0.11, F64.infinity(), F64.nan())
  expect soften_within(outline, bad) fails BadTolerance { .. }
}

expect "{BadTolerance { radians: 0.11 }}"
  == "the tolerance has to be from 1e-9 to 0.1 radians, but it's 0.11"

test "a joint is left alone exactly if it turns by no more than the tolerance" (seed: u64) {
  for (outline, tolerance) in assorted(seed, Kind.all) {
    for report in soften(outline, tolerance).reports.filter(it => it.asked > 0.0) {
      expect is_left_alone(report) == is_smooth(outline, report.vertex, tolerance)
    }
  }
}

test "what a smooth joint asks for makes no difference to any other corner" (seed: u64) {
  var rng = random.new(~seed)
  for (outline, tolerance) in assorted(seed, Kind.all) {
    expect_joints_are_harmless(edit rng, outline, tolerance)
  }
}

fn expect_joints_are_harmless(edit rng: Rng, outline: Outline, tolerance: Tolerance) {
  reports = soften(outline, tolerance).reports
  joints = reports.map(report => report.vertex).filter(it => is_smooth(outline, it, tolerance))
  var changed = copy outline
  for joint in joints {
    size = rng.choice([1e-300, 0.5, 5.0, 1e60]) else never
    changed.vertices[joint].cut =
      rng.choice([Cut.sharp, Cut.round(size), Cut.bevel(size)]) else never
    changed.vertices[joint].priority = rng.below(5) - 1
  }

  for index, report in soften(changed, tolerance).reports {
    expected = reports[index].received
    expect joints.has(report.vertex) or report.received.is_near(expected, 1e-12 * expected)
  }
}
