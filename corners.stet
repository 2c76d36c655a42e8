// Rounds or bevels the corners of an outline made of lines and arcs, and shares out any edge that's
// too short for both of its corners. Build an Outline, and pass it to `soften`.

pub module

part proofs/corners

must only panic explicitly

import ./drawing
import ./dropouts
import ./edges
import ./offers { next_up }
import ./outlines { next, previous }
import ./requests { Request }
import ./sides { Side, sides_of }
import ./sharing { End, has_its_part }
import ./along_sides
import ./smallest { is_large_enough, no_smallest_radius }
import ./tolerances { default_tolerance }
import ./trigonometry
import ./trimming
import ./wedges { Arm, Wedge }

pub type Point = edges.Point
pub type Distance = edges.Distance
pub type Edge = edges.Edge
pub type Cut = outlines.Cut
pub type Vertex = outlines.Vertex
pub type Outline = outlines.Outline
pub type Problem = outlines.Problem
pub type Fault = outlines.Fault
pub type Tolerance = tolerances.Tolerance
pub type BadTolerance = tolerances.BadTolerance
pub type SmallestRadius = smallest.SmallestRadius
pub type BadSmallestRadius = smallest.BadSmallestRadius
pub type Report = offers.Report
pub type Limit = offers.Limit
pub type Reason = offers.Reason

// The reports are in the order of the corners. Their vertex and edge numbers are the original
// outline's.
pub data Softened { outline: Outline, reports: List<Report> }

// Makes the cut that each corner asks for, or as much of it as there's room for. A joint that
// turns by no more than the tolerance, which is 1e-4 radians by default, is smooth and is left
// alone. A cut stays on its own two edges, unless `past_smooth_joints` lets it use its two sides. A
// side is a run of edges with only smooth joints between them. A rounding that would be reduced to
// less than `smallest_radius` stays sharp instead.
pub fn soften(
  outline: Outline,
  tolerance: Tolerance = default_tolerance,
  past_smooth_joints: Bool = false,
  smallest_radius: SmallestRadius = no_smallest_radius,
) -> Softened fails Problem {
  spec is_plain = not past_smooth_joints and smallest_radius.radius == 0.0

  claim succeeds == outlines.is_valid(outline)
  claim terminates

  // The exception is a check on std's sin and cos. Prove notes that it isn't needed, but it is.
  claim never panics except [trigonometry.std_is_wrong]

  // There's exactly one report for each corner, in order.
  claim if succeeds {
    size = outline.vertices.size
    result.reports.size == if size < 2 { 0 } else if outline.is_closed { size } else { size - 2 }
  }

  claim if succeeds {
    every index, report in result.reports {
      report.vertex == index + first_corner(outline)
        and is_honest(outline, report)
        and (past_smooth_joints or names_its_own_edge(outline, report))
    }
  }

  // A rounding gets at least the smallest radius, or its request if that's less, to within one part
  // in a million. Otherwise it stays sharp, and uses nothing.
  claim if succeeds {
    every report in result.reports {
      is_large_enough(outline.vertices[report.vertex].cut, report, smallest_radius.radius)
    }
  }

  // What a corner used follows from what it received, and is all of that for a bevel.
  claim if succeeds and not past_smooth_joints {
    every report in result.reports {
      wedge = wedge_at(outline, report.vertex, tolerance)
      uses_what_it_needs(outline.vertices[report.vertex].cut, wedge, report)
    }
  }

  // No rounding is larger than the largest circle that touches both sides, and only one that got
  // that circle, or was left sharp, is too narrow. The edge that it names is an arc, unless the two
  // double back. A smooth joint is never reduced.
  claim if succeeds and not past_smooth_joints {
    every report in result.reports {
      wedge = wedge_at(outline, report.vertex, tolerance)
      suits_its_wedge(outline, outline.vertices[report.vertex].cut, wedge, report, smallest_radius)
    }
  }

  // Neighbors never use more than the edge between them.
  claim if succeeds and not past_smooth_joints {
    every edge in 0..outline.edge_count() {
      (start, end) = reports_beside(outline, result.reports, edge)
      (start?.used_after else 0.0) + (end?.used_before else 0.0) <= outline.edge(edge).length()
    }
  }

  // With the option, they never use more than the side between them.
  claim if succeeds and past_smooth_joints and outline.edge_count() > 0 {
    along_sides.are_within(sides_of(outline, tolerance), result.reports, first_corner(outline))
  }

  // If an edge is too short for a corner, then a neighbor with a lower priority has none of it.
  claim if succeeds and is_plain {
    every edge in 0..outline.edge_count() {
      if reports_beside(outline, result.reports, edge) is (some(start), some(end)) {
        short = Limit { edge, reason: :too_short }
        (first, second) =
          (outline.vertices[start.vertex].priority, outline.vertices[end.vertex].priority)
        (if first > second and start.limit == short { end.used_before == 0.0 })
          and (if second > first and end.limit == short { start.used_after == 0.0 })
      }
    }
  }

  // If an edge's far end asks for nothing, as the ends of an open outline do, then it's only too
  // short if the next size up needs more than all of it.
  claim if succeeds and is_plain {
    every report in result.reports {
      if report.limit is some(Limit { edge, reason: :too_short }) {
        arm = arm_of(report, edge)
        far_end = if arm is :before { edge } else { next(edge, outline.vertices.size) }
        (cut, wedge) =
          (outline.vertices[report.vertex].cut, wedge_at(outline, report.vertex, tolerance))
        more = needed(cut, wedge, arm, next_up(report.received))
        if outline.vertices[far_end].cut.size() == 0.0 {
          not (0.0 <= more <= outline.edge(edge).length())
        }
      }
    }
  }

  // The claims on too-short edges take a need that's negative or NaN for one that doesn't fit.
  tested claim if succeeds and is_plain {
    every report in result.reports {
      if report.limit is some(Limit { edge, reason: :too_short }) {
        (cut, wedge) =
          (outline.vertices[report.vertex].cut, wedge_at(outline, report.vertex, tolerance))
        needed(cut, wedge, arm_of(report, edge), next_up(report.received)) >= 0.0
      }
    }
  }

  // An edge between two corners is only blamed if the next size up wouldn't fit beside what the
  // other has a right to. For an equal, that's the same fraction of its request.
  claim if succeeds and is_plain {
    every edge in 0..outline.edge_count() {
      if reports_beside(outline, result.reports, edge) is (some(start), some(end)) {
        sharing.is_shared(
          edge,
          outline.edge(edge).length(),
          End { request: Request.at(outline, start.vertex, tolerance), report: start },
          End { request: Request.at(outline, end.vertex, tolerance), report: end },
        )
      }
    }
  }

  // A bevel of equal priority never squeezes another below its part of the edge.
  claim if succeeds and is_plain {
    every edge in 0..outline.edge_count() {
      if reports_beside(outline, result.reports, edge) is (some(start), some(end)) {
        (first, second) = (outline.vertices[start.vertex], outline.vertices[end.vertex])
        if first.priority == second.priority
            and first.cut is :bevel(_)
            and second.cut is :bevel(_) {
          length = outline.edge(edge).length()
          has_its_part(edge, length, start, end.asked)
            and has_its_part(edge, length, end, start.asked)
        }
      }
    }
  }

  // The new outline is closed exactly if the original is, and an open one keeps its ends.
  claim if succeeds { trimming.keeps_its_ends(outline, result.outline) }

  // It asks for no more cuts, and has no edge that's too short to work with.
  claim if succeeds { trimming.is_tidy(result.outline) }

  // Each of its vertices is on an original edge, just as far from an end as the report there says.
  claim if succeeds and not past_smooth_joints and outline.edge_count() > 0 {
    every made in result.outline.vertices {
      any edge in 0..outline.edge_count() {
        (start, end) = reports_beside(outline, result.reports, edge)
        trimming.is_at_a_cut(
          made.point(),
          outline.edge(edge),
          start?.used_after else 0.0,
          end?.used_before else 0.0,
        )
      }
    }
  }

  outlines.check(outline)
  if past_smooth_joints and outline.edge_count() > 0 {
    (trimmed, reports) = along_sides.soften(outline, tolerance, smallest_radius)
    corners = of_corners(outline, reports)
    proof sides_are_settled(outline, sides_of(outline, tolerance), reports, corners)
    return Softened { outline: trimmed, reports: corners }
  }

  // An open outline is shared out as a ring too, since its two ends ask nothing of the gap.
  count = outline.vertices.size
  requests = List.filled_by(count, vertex => Request.at(outline, vertex, tolerance))
  lengths = List<Distance>.filled_by(count, edge => {
    if edge < outline.edge_count() { outline.edge(edge).length() } else { 0.0 }
  })

  reports = dropouts.share(requests, lengths, smallest_radius)

  // These steps keep the proof short. Without them, `stet add` takes minutes or fails.
  prove every vertex, report in reports { is_idle_if_unasked(requests[vertex], report) } by {
    unasked_is_idle(requests[vertex], report, vertex, count, smallest_radius)
  }

  prove every vertex, report in reports {
    is_large_enough(outline.vertices[vertex].cut, report, smallest_radius.radius)
  } by {
    dropouts.none_is_too_small(
      outline.vertices[vertex].cut,
      requests[vertex],
      report,
      vertex,
      count,
      smallest_radius,
    )
  }

  // Each report agrees with its corner's shape.
  prove every vertex, report in reports {
    if outline.is_corner(vertex) {
      (cut, wedge) = (outline.vertices[vertex].cut, wedge_at(outline, vertex, tolerance))
      uses_what_it_needs(cut, wedge, report)
        and suits_its_wedge(outline, cut, wedge, report, smallest_radius)
    }
  } by {
    if outline.is_corner(vertex) {
      corner_follows_its_wedge(outline, vertex, tolerance, report, smallest_radius)
    }
  }

  // An open outline's ends ask for nothing.
  prove if not outline.is_closed and count > 0 {
    requests[0].asked == 0.0 and requests[count - 1].asked == 0.0
  }

  // So they use none of its edges.
  prove if not outline.is_closed and count > 0 {
    identical(reports[0].used_after, 0.0) and identical(reports[count - 1].used_before, 0.0)
  }

  // Trimming needs the most memory, so the reports are copied after it.
  trimmed = trimming.trimmed(outline, requests, reports)
  corners = of_corners(outline, reports)

  // Each edge's rules carry over from the ring to the reports that are returned.
  prove every edge in 0..outline.edge_count() {
    fit_on(outline.edge(edge).length(), reports_beside(outline, corners, edge))
  } by {
    edge_has_room(outline, lengths, reports, corners, edge)
  }

  prove every edge in 0..outline.edge_count() {
    (first, second) = (requests[edge], requests[next(edge, count)])
    beside = reports_beside(outline, corners, edge)
    if is_plain {
      is_settled(edge, outline.edge(edge).length(), first, second, beside)
    }
  } by {
    if is_plain {
      edge_is_settled(outline, requests, lengths, reports, corners, edge)
    }
  }

  Softened { outline: trimmed, reports: corners }
}

// Returns the `d` attribute of an SVG <path> that draws the outline.
pub fn svg_path(outline: Outline) -> Text { drawing.svg_path(outline) }

fn first_corner(outline: Outline) -> Int {
  if outline.is_closed { 0 } else { 1 }
}

// Leaves out the reports for the ends of an open outline.
fn of_corners(outline: Outline, reports: [Report]) -> List<Report> {
  require reports.size == outline.vertices.size

  (from, to) = (first_corner(outline), outline.edge_count())
  if from < to { copy reports[from..to] } else { [] }
}

// A corner gets no more than it asked for, and names an edge exactly if it got less.
spec fn is_honest(outline: Outline, report: Report) -> Bool {
  Report { vertex, asked, received, limit, .. } = report
  0 <= vertex < outline.vertices.size
    and match outline.vertices[vertex].cut {
      :sharp => asked == 0.0
      :round(size) | :bevel(size) => asked == size
    }
    and 0.0 <= received <= asked
    and match limit {
      none => received == asked
      some(_) => received < asked
    }
}

spec fn names_its_own_edge(outline: Outline, report: Report) -> Bool {
  Report { vertex, limit, .. } = report
  if limit is some(named) {
    named.edge == vertex
      or named.edge == (if vertex == 0 { outline.vertices.size } else { vertex }) - 1
  }
}

// The shape of a corner, or none if its edges meet smoothly.
fn wedge_at(outline: Outline, vertex: Int, tolerance: Tolerance) -> Wedge? {
  proved require outlines.is_valid(outline), outline.is_corner(vertex)

  Wedge.between(
    outline.edge(previous(vertex, outline.vertices.size)),
    outline.edge(vertex),
    tolerance,
  )
}

// How much of one edge a cut of this size takes.
spec fn needed(cut: Cut, wedge: Wedge?, arm: Arm, size: F64) -> F64 {
  corner = wedge else return 0.0
  if size > 0.0 and cut is :round(_) { corner.setback(arm, size) } else { size }
}

spec fn uses_what_it_needs(cut: Cut, wedge: Wedge?, report: Report) -> Bool {
  report.used_before == needed(cut, wedge, :before, report.received)
    and report.used_after == needed(cut, wedge, :after, report.received)
}

spec fn suits_its_wedge(
  outline: Outline,
  cut: Cut,
  wedge: Wedge?,
  report: Report,
  smallest: SmallestRadius,
) -> Bool {
  match (cut, wedge) {
    (_, none) => report.limit is none
    (:round(_), some(corner)) =>
      is_within_wedge(outline, report, corner) or smallest.radius > 0.0 and report.received == 0.0
    else => report.limit?.reason != :too_narrow
  }
}

spec fn is_within_wedge(outline: Outline, report: Report, wedge: Wedge) -> Bool {
  match report.limit {
    none => report.received <= wedge.max_radius
    some(Limit { reason: :too_short, .. }) => report.received < wedge.max_radius
    some(Limit { reason: :too_narrow, edge }) => report.received == wedge.max_radius
      and (wedge.is_cusp() or outline.vertices.get(edge)?.sweep != 0.0)
  }
}

// Which of a corner's two edges this is.
spec fn arm_of(report: Report, edge: Int) -> Arm {
  if edge == report.vertex { :after } else { :before }
}

// The reports at an edge's start and end. An end of an open outline has none.
spec fn reports_beside(outline: Outline, reports: [Report], edge: Int) -> (Report?, Report?) {
  end = if edge + 1 == outline.vertices.size { 0 } else { edge + 1 }
  (reports.get(edge - first_corner(outline)), reports.get(end - first_corner(outline)))
}
