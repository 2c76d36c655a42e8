// With `past_smooth_joints`, checks the new outline and the edges named against what the reports
// say was used. It shares no geometry with the package.

import corners { Outline, Point, Report, Tolerance, soften }
import math { pi }
import ./helpers { is_near, precision }
import ./samples { with_joints }
import ./textbook { Piece, is_smooth, pieces, side_edges }

// The original outline, with the distance to each vertex from vertex 0, and then the whole length.
data Path { edges: List<Piece>, marks: List<F64>, is_closed: Bool }

fn Path.new(outline: Outline) -> Path {
  edges = pieces(outline)
  marks = List.filled_by(edges.size + 1, count => edges[..count].sum(edge => edge.length()))
  Path { edges, marks, is_closed: outline.is_closed }
}

fn Path.length(self) -> F64 { @marks[@edges.size] }

// Returns the edge that's at this distance from vertex 0, and how far along it that is.
fn Path.find(self, mark: F64) -> (Int, F64) {
  within = if @is_closed { mark.floor_mod(@length()) } else { mark }
  edge = @marks[1..@edges.size].count(it => it <= within)
  (edge, within - @marks[edge])
}

fn Path.point(self, mark: F64) -> Point {
  (edge, along) = @find(mark)
  @edges[edge].point(along)
}

fn Path.is_joint(self, mark: F64) -> Bool { @find(mark - 1e-8).0 != @find(mark + 1e-8).0 }

// Says whether a direction is the outline's at a place, or at a joint, is between the two there.
fn Path.is_tangent(self, mark: F64, heading: Point, slack: F64) -> Bool {
  [arriving, leaving] = [mark - 1e-8, mark + 1e-8].map(it => {
    (edge, along) = @find(it)
    @edges[edge].heading(along)
  }) else never

  [arriving, leaving].any(it => (heading - it).length() <= slack)
    or heading.dot(arriving) > 0.0 and arriving.cross(heading) * heading.cross(leaving) > 0.0
}

// A piece that the new outline should have. It's a cut if it has a report, and otherwise is part of
// an edge.
data Span { from: F64, to: F64, report: Report? }

// Returns the pieces in order, starting with the one that has vertex 0 or has replaced it.
fn spans(path: Path, reports: [Report]) -> List<Span> {
  lap = if path.is_closed { path.length() } else { 0.0 }
  cuts = reports.filter(it => it.used_before + it.used_after > 0.0).map(report => {
    (from, to) = (
      path.marks[report.vertex] - report.used_before,
      path.marks[report.vertex] + report.used_after,
    )
    shift = if to > path.length() + 1e-8 { lap } else { 0.0 }
    Span { from: from - shift, to: to - shift, report }
  })

  var found = copy cuts
  for edge in 0..path.edges.size {
    var from = path.marks[edge], to = path.marks[edge + 1]
    for cut in cuts {
      for shift in [-lap, 0.0, lap] {
        if cut.from + shift <= from { from = max(from, cut.to + shift) }
        if cut.to + shift >= to { to = min(to, cut.from + shift) }
      }
    }

    if from < to { found.push(Span { from, to, report: none }) }
  }

  found.sorted_by(span => span.from + span.to)
}

fn expect_outline_matches_reports(outline: Outline, tolerance: Tolerance) {
  softened = soften(outline, tolerance, past_smooth_joints: true)
  path = Path(outline)
  var rest = pieces(softened.outline).filter(piece => not is_near(piece.start, piece.end))
  for Span { from, to, report } in spans(path, softened.reports) {
    if is_near(path.point(from), path.point(to)) { continue }
    piece = rest.remove(0)
    expect is_near(piece.start, path.point(from)) and is_near(piece.end, path.point(to))
    cut = report else {
      expect is_near(piece.point(piece.length() / 2.0), path.point((from + to) / 2.0))
      continue
    }

    if outline.vertices[cut.vertex].cut is :bevel(_) {
      expect piece.sweep == 0.0
        and cut.used_before == cut.received
        and cut.used_after == cut.received
    } else {
      slack = precision + 1e-7 / (piece.end - piece.start).length()
      expect piece.radius().is_near(cut.received, slack * cut.received)
      expect path.is_tangent(from, piece.heading(0.0), slack)
      expect path.is_tangent(to, piece.heading(piece.length()), slack)
      expect piece.sweep.abs() <= pi + precision

      // Between joints, only the sides' ceasing to open can stop a circle.
      if cut.limit?.reason == :too_narrow and not path.is_joint(from) and not path.is_joint(to) {
        expect piece.sweep.abs().is_near(pi, precision)
      }
    }
  }

  expect rest.is_empty() and softened.outline.is_closed == outline.is_closed
}

test "the new outline is the old one, with the cuts that were reported" (seed: u64) {
  for (outline, tolerance) in with_joints(seed, 5) {
    expect_outline_matches_reports(outline, tolerance)
  }
}

test "a report names the edge where its cut stops, or else a tight arc ahead" (seed: u64) {
  for (outline, tolerance) in with_joints(seed, 5) {
    for report in soften(outline, tolerance, past_smooth_joints: true).reports {
      if report.limit is not none { expect_named(outline, tolerance, report) }
    }
  }
}

fn expect_named(outline: Outline, tolerance: Tolerance, report: Report) {
  limit = report.limit else return
  path = Path(outline)
  (before, after) = (
    side_edges(outline, report.vertex, -1, tolerance),
    side_edges(outline, report.vertex, 1, tolerance),
  )

  expect not is_smooth(outline, report.vertex, tolerance)
  expect before.has(limit.edge) or after.has(limit.edge)
  (back, forward) = (
    stopping_edges(path, before, report.used_before),
    stopping_edges(path, after, report.used_after),
  )

  if limit.reason is :too_short {
    expect limit.edge == back[0] or limit.edge == forward[0]
  } else {
    // At a joint that turns a little, the circle may have been about to jump to the arc.
    is_arc_ahead = outline.vertices[limit.edge].sweep != 0.0 and tolerance.radians == 0.1
    expect back.has(limit.edge) or forward.has(limit.edge) or is_arc_ahead
  }
}

// Returns the edge of a side on which a cut stops, and at a joint the one after that too.
fn stopping_edges(path: Path, side: [Int], used: F64) -> List<Int> {
  var found = List<Int>(), reached = 0.0
  for edge in side {
    length = path.edges[edge].length()
    if reached - precision <= used <= (reached + length) * (1.0 + 1e-9) { found.push(edge) }
    reached += length
  }

  found
}
