// Softens an outline with cuts that may run past smooth joints. The sides are shared out as if each
// were one edge, and then the answer is put back in terms of the original vertices and edges.

import ./dropouts
import ./edges { Distance }
import ./offers { Limit, Report }
import ./outlines { Arm, Outline, is_valid, previous }
import ./promises { are_within, has_a_report_per_corner, is_honest }
import ./requests { Request }
import ./results { Softened, first_corner, of_corners }
import ./sides { Side, sides_of }
import ./smallest { SmallestRadius, is_large_enough }
import ./tolerances { Tolerance }
import ./trigonometry
import ./trimming

// The claims are those that corners.stet makes for this case, and they're explained there.
pub fn soften(outline: Outline, tolerance: Tolerance, smallest: SmallestRadius) -> Softened {
  proved require is_valid(outline), outline.edge_count() > 0

  claim terminates
  claim never panics except [trigonometry.std_is_wrong]
  claim has_a_report_per_corner(outline, result.reports)
  claim every index, report in result.reports {
    report.vertex == index + first_corner(outline) and is_honest(outline, report)
  }

  claim every report in result.reports {
    is_large_enough(outline.vertices[report.vertex].cut, report, smallest.radius)
  }

  claim are_within(sides_of(outline, tolerance), result.reports, first_corner(outline))
  claim trimming.keeps_its_ends(outline, result.outline) and trimming.is_tidy(result.outline)

  sides = sides_of(outline, tolerance)
  requests = List.filled_by(sides.size, index => Request.starting(outline, sides, index, tolerance))
  lengths = List<Distance>.filled_by(sides.size, index => sides[index].length)
  ring = dropouts.share(requests, lengths, smallest)
  trimmed = trimming.trimmed_sides(outline, sides, requests, ring)

  var reports = List.filled_by(outline.vertices.size, vertex => left_alone(outline, vertex))
  for index, side in sides {
    invariant every done in 0..index { use_the_same(reports[sides[done].start], ring[done]) }
    invariant every vertex, report in reports { is_report_of(outline, vertex, report) }
    invariant every vertex, report in reports {
      is_large_enough(outline.vertices[vertex].cut, report, smallest.radius)
    }

    before = sides[previous(index, sides.size)]
    proof dropouts.none_is_too_small(
      outline.vertices[side.start].cut,
      requests[index],
      ring[index],
      index,
      sides.size,
      smallest,
    )
    reports[side.start] = renumbered(outline, before, side, requests[index], ring[index])
  }

  corners = of_corners(outline, reports)
  proof sides_are_settled(outline, sides, reports, corners)
  Softened { outline: trimmed, reports: corners }
}

// Returns the report of a smooth joint.
fn left_alone(outline: Outline, vertex: Int) -> Report {
  require 0 <= vertex < outline.vertices.size

  asked = outline.vertices[vertex].cut.size()
  Report { vertex, asked, received: asked, used_before: 0.0, used_after: 0.0, limit: none }
}

// Turns a report that counts sides into one that counts the outline's vertices and edges.
fn renumbered(
  outline: Outline,
  before: Side,
  after: Side,
  request: Request,
  report: Report,
) -> Report {
  require outline.edge_count() > 0

  Limit { edge, reason } = report.limit else return Report { ..report, vertex: after.start }
  (arm, least_passed) = match request.shape {
    :round(rounding) if reason is :too_narrow => rounding.tightest()
    else => (if edge == report.vertex { Arm.after } else { Arm.before }, 0)
  }

  // A rounding that's too narrow names an edge at its largest circle, even if it was left sharp.
  size = if reason is :too_narrow { request.ceiling() } else { report.received }
  side = if arm is :before { before } else { after }
  passed = max(side.stop(outline, arm, request.usage(arm, size)).passed, least_passed)
  Report {
    ..report,
    vertex: after.start,
    limit: Limit { edge: side.edge(outline, arm, passed), reason },
  }
}

// The rest is only for the proof.

// The corner gets no more than it asked for, and names an edge exactly if it got less.
spec fn is_report_of(outline: Outline, vertex: Int, report: Report) -> Bool {
  report.vertex == vertex
    and report.asked == outline.vertices.get(vertex)?.cut.size()
    and 0.0 <= report.received <= report.asked
    and (report.limit is none) == (report.received == report.asked)
}

spec fn use_the_same(first: Report, second: Report) -> Bool {
  identical(first.used_before, second.used_before)
    and identical(first.used_after, second.used_after)
}

// Leaving out the ends of an open outline can only make a side's total smaller.
proof fn sides_are_settled(outline: Outline, ring: [Side], all: [Report], corners: [Report]) {
  spec first = first_corner(outline)

  require are_within(ring, all, 0), corners.size + first <= all.size
  require every index, report in corners { identical(report, all[index + first]) }

  claim are_within(ring, corners, first)
}
