// Checks which joints count as smooth, and that those are left alone.

import corners { Cut, Outline, Point, Report, Vertex, soften }

// A step from a file with six decimals. Vertex 1 is meant to be smooth, and vertex 2 is a corner.
fn step(joint_priority: Int = 0) -> Outline {
  Outline.open([
    Vertex { x: 0.0, y: 0.0 },
    Vertex {
      x: 20.0,
      y: 0.0,
      sweep: 4.0 * (0.414213).atan(),
      cut: :round(5.0),
      priority: joint_priority,
    },
    Vertex { x: 22.0, y: 2.0, cut: :round(5.0) },
    Vertex { x: 42.0, y: 2.0 },
  ])
}

// Two lines that a quarter circle from a file joins.
fn elbow() -> Outline {
  Outline.open([
    Vertex { x: 0.0, y: 0.0 },
    Vertex { x: 20.0, y: 0.0, sweep: 4.0 * (0.414214).atan() },
    Vertex { x: 22.0, y: 2.0 },
    Vertex { x: 22.0, y: 20.0 },
  ])
}

// Says whether a corner got all that it asked for, and used these amounts to six decimals.
fn is_granted(report: Report, size: F64, before: F64, after: F64) -> Bool {
  report.received == size
    and report.limit is none
    and report.used_before.round_to(6) == before
    and report.used_after.round_to(6) == after
}

fn is_left_alone(report: Report) -> Bool {
  report.received == report.asked
    and report.limit is none
    and report.used_before == 0.0
    and report.used_after == 0.0
}

test "a file's smooth joint leaves its arc to the real corner" {
  softened = soften(step())
  expect softened.reports[0].received == 5.0 and is_left_alone(softened.reports[0])
  expect softened.outline.vertices[1].point() == Point { x: 20.0, y: 0.0 }
  expect is_granted(softened.reports[1], 5.0, 1.591206, 2.898978)
}

test "a smooth joint's priority makes no difference" {
  expect soften(step(joint_priority: 1)) == soften(step())
}

test "a file's smooth joints aren't beveled" {
  softened = soften(elbow().with_every_corner(:bevel(1.0)))
  expect softened.outline == elbow() and softened.reports.all(is_left_alone)
}
