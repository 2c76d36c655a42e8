// Softens an outline with cuts that may run past smooth joints. The sides are shared out as if each
// were one edge, and then the answer is put back in terms of the original vertices and edges.

import ./edges { Distance }
import ./offers { Limit, Report }
import ./outlines { Outline, is_valid, previous }
import ./requests { Request }
import ./runs { Run, runs_of }
import ./sharing
import ./tolerances { Tolerance }
import ./trimming
import ./wedges { Side }

// Returns the new outline, and a report for every vertex, including the ends of an open outline.
pub fn soften(outline: Outline, tolerance: Tolerance) -> (Outline, List<Report>) {
  proved require is_valid(outline), outline.edge_count() > 0

  runs = runs_of(outline, tolerance)
  requests = List.filled_by(runs.size, index => {
    Request.between(outline, runs[previous(index, runs.size)], runs[index], tolerance)
  })

  ring = sharing.share(requests, List<Distance>.filled_by(runs.size, index => runs[index].length))
  trimmed = trimming.trimmed_runs(outline, runs, requests, ring)

  var reports = List.filled_by(outline.vertices.size, vertex => left_alone(outline, vertex))
  for index, run in runs {
    before = runs[previous(index, runs.size)]
    reports[run.start] = renumbered(outline, before, run, requests[index], ring[index])
  }

  (trimmed, reports)
}

// Returns the report of a smooth joint.
fn left_alone(outline: Outline, vertex: Int) -> Report {
  require 0 <= vertex < outline.vertices.size

  asked = outline.vertices[vertex].cut.size()
  Report { vertex, asked, received: asked, used_before: 0.0, used_after: 0.0, limit: none }
}

// Turns a report that counts runs into one that counts the outline's vertices and edges.
fn renumbered(
  outline: Outline,
  before: Run,
  after: Run,
  request: Request,
  report: Report,
) -> Report {
  require outline.edge_count() > 0

  Limit { edge, reason } = report.limit else return Report { ..report, vertex: after.start }
  (side, least_passed) = match request.shape {
    :round(rounding) if reason is :too_narrow => rounding.tightest()
    else => (if edge == report.vertex { Side.after } else { Side.before }, 0)
  }

  (run, used) = if side is :before {
    (before, report.used_before)
  } else {
    (after, report.used_after)
  }

  passed = max(run.stop(outline, side, used).passed, least_passed)
  Report {
    ..report,
    vertex: after.start,
    limit: Limit { edge: run.edge(outline, side, passed), reason },
  }
}
