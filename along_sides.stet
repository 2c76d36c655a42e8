// Softens an outline with cuts that may run past smooth joints. The sides are shared out as if each
// were one edge, and then the answer is put back in terms of the original vertices and edges.

import ./dropouts
import ./edges { Distance }
import ./offers { Limit, Report }
import ./outlines { Outline, is_valid, previous }
import ./requests { Request }
import ./sides { Side, sides_of }
import ./smallest { SmallestRadius, is_large_enough }
import ./tolerances { Tolerance }
import ./trigonometry
import ./trimming
import ./wedges { Arm }

// Returns the new outline, and a report for every vertex, including the ends of an open outline.
pub fn soften(
  outline: Outline,
  tolerance: Tolerance,
  smallest: SmallestRadius,
) -> (Outline, List<Report>) {
  proved require is_valid(outline), outline.edge_count() > 0

  claim terminates
  claim never panics except [trigonometry.std_is_wrong]
  claim trimming.keeps_its_ends(outline, result.0) and trimming.is_tidy(result.0)
  claim result.1.size == outline.vertices.size
  claim every vertex, report in result.1 { is_honest(outline, vertex, report) }
  claim are_within(sides_of(outline, tolerance), result.1, 0)
  claim every vertex, report in result.1 {
    is_large_enough(outline.vertices[vertex].cut, report, smallest.radius)
  }

  sides = sides_of(outline, tolerance)
  requests = List.filled_by(sides.size, index => Request.starting(outline, sides, index, tolerance))
  lengths = List<Distance>.filled_by(sides.size, index => sides[index].length)
  ring = dropouts.share(requests, lengths, smallest)
  trimmed = trimming.trimmed_sides(outline, sides, requests, ring)

  var reports = List.filled_by(outline.vertices.size, vertex => left_alone(outline, vertex))
  for index, side in sides {
    invariant every done in 0..index { use_the_same(reports[sides[done].start], ring[done]) }

    before = sides[previous(index, sides.size)]
    proof dropouts.none_is_too_small(
      outline.vertices[side.start].cut,
      requests[index],
      ring[index],
      index,
      sides.size,
      smallest,
    )
    reports[side.start] = renumbered(outline, before, side, requests[index], ring[index])
  }

  (trimmed, reports)
}

// Returns the report of a smooth joint.
fn left_alone(outline: Outline, vertex: Int) -> Report {
  require 0 <= vertex < outline.vertices.size

  asked = outline.vertices[vertex].cut.size()
  Report { vertex, asked, received: asked, used_before: 0.0, used_after: 0.0, limit: none }
}

// Turns a report that counts sides into one that counts the outline's vertices and edges.
fn renumbered(
  outline: Outline,
  before: Side,
  after: Side,
  request: Request,
  report: Report,
) -> Report {
  require outline.edge_count() > 0

  Limit { edge, reason } = report.limit else return Report { ..report, vertex: after.start }
  (arm, least_passed) = match request.shape {
    :round(rounding) if reason is :too_narrow => rounding.tightest()
    else => (if edge == report.vertex { Arm.after } else { Arm.before }, 0)
  }

  // A rounding that's too narrow names an edge at its largest circle, even if it was left sharp.
  size = if reason is :too_narrow { request.ceiling() } else { report.received }
  side = if arm is :before { before } else { after }
  passed = max(side.stop(outline, arm, request.usage(arm, size)).passed, least_passed)
  Report {
    ..report,
    vertex: after.start,
    limit: Limit { edge: side.edge(outline, arm, passed), reason },
  }
}

// The claims are written in terms of these definitions.

// The corner gets no more than it asked for, and names an edge exactly if it got less.
pub spec fn is_honest(outline: Outline, vertex: Int, report: Report) -> Bool {
  report.vertex == vertex
    and report.asked == outline.vertices.get(vertex)?.cut.size()
    and 0.0 <= report.received <= report.asked
    and (report.limit is none) == (report.received == report.asked)
}

// The corners at the two ends of a side never use more than its length, even if they're one corner.
// The reports start at vertex `first`, and an end of an open outline may have none.
pub spec fn are_within(sides: [Side], reports: [Report], first: Int) -> Bool {
  every index, side in sides {
    following = sides[if index + 1 == sides.size { 0 } else { index + 1 }]
    (start, end) = (reports.get(side.start - first), reports.get(following.start - first))
    (start?.used_after else 0.0) + (end?.used_before else 0.0) <= side.length
  }
}

spec fn use_the_same(first: Report, second: Report) -> Bool {
  identical(first.used_before, second.used_before)
    and identical(first.used_after, second.used_after)
}
