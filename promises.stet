// The definitions that `soften`'s claims are written in. Those claims, in corners.stet, say in
// words what each one promises, and with which options.

import ./edges { Point }
import ./offers { Limit, Report, next_up }
import ./outlines { Arm, Cut, Outline, is_valid, next, previous }
import ./results { first_corner }
import ./sharing { has_its_part }
import ./sides { Side }
import ./smallest { SmallestRadius }
import ./tolerances { Tolerance }
import ./trimming
import ./wedges { Wedge }

pub spec fn has_a_report_per_corner(outline: Outline, reports: [Report]) -> Bool {
  size = outline.vertices.size
  reports.size == if size < 2 { 0 } else if outline.is_closed { size } else { size - 2 }
}

// A corner gets no more than it asked for, and names an edge exactly if it got less.
pub spec fn is_honest(outline: Outline, report: Report) -> Bool {
  Report { vertex, asked, received, limit, .. } = report
  0 <= vertex < outline.vertices.size
    and match outline.vertices[vertex].cut {
      :sharp => asked == 0.0
      :round(size) | :bevel(size) => asked == size
    }
    and 0.0 <= received <= asked
    and match limit {
      none => received == asked
      some(_) => received < asked
    }
}

pub spec fn names_its_own_edge(outline: Outline, report: Report) -> Bool {
  Report { vertex, limit, .. } = report
  if limit is some(named) {
    named.edge == vertex
      or named.edge == (if vertex == 0 { outline.vertices.size } else { vertex }) - 1
  }
}

// The shape of a corner, or none if its edges meet smoothly.
pub fn wedge_at(outline: Outline, vertex: Int, tolerance: Tolerance) -> Wedge? {
  proved require is_valid(outline), outline.is_corner(vertex)

  Wedge.between(
    outline.edge(previous(vertex, outline.vertices.size)),
    outline.edge(vertex),
    tolerance,
  )
}

// How much of one edge a cut of this size takes.
spec fn needed(cut: Cut, wedge: Wedge?, arm: Arm, size: F64) -> F64 {
  corner = wedge else return 0.0
  if size > 0.0 and cut is :round(_) { corner.setback(arm, size) } else { size }
}

pub spec fn uses_what_it_needs(cut: Cut, wedge: Wedge?, report: Report) -> Bool {
  report.used_before == needed(cut, wedge, :before, report.received)
    and report.used_after == needed(cut, wedge, :after, report.received)
}

pub spec fn suits_its_wedge(
  outline: Outline,
  cut: Cut,
  wedge: Wedge?,
  report: Report,
  smallest: SmallestRadius,
) -> Bool {
  match (cut, wedge) {
    (_, none) => report.limit is none
    (:round(_), some(corner)) =>
      is_within_wedge(outline, report, corner) or smallest.radius > 0.0 and report.received == 0.0
    else => report.limit?.reason != :too_narrow
  }
}

spec fn is_within_wedge(outline: Outline, report: Report, wedge: Wedge) -> Bool {
  match report.limit {
    none => report.received <= wedge.max_radius
    some(Limit { reason: :too_short, .. }) => report.received < wedge.max_radius
    some(Limit { reason: :too_narrow, edge }) => report.received == wedge.max_radius
      and (wedge.is_cusp() or outline.vertices.get(edge)?.sweep != 0.0)
  }
}

pub spec fn fills_an_unshared_edge(outline: Outline, tolerance: Tolerance, report: Report) -> Bool {
  require is_valid(outline), outline.is_corner(report.vertex), names_its_own_edge(outline, report)

  if report.limit is some(Limit { edge, reason: :too_short }) {
    arm = arm_of(report, edge)
    far_end = if arm is :before { edge } else { next(edge, outline.vertices.size) }
    (cut, wedge) =
      (outline.vertices[report.vertex].cut, wedge_at(outline, report.vertex, tolerance))
    more = needed(cut, wedge, arm, next_up(report.received))
    if outline.vertices[far_end].cut.size() == 0.0 {
      not (0.0 <= more <= outline.edge(edge).length())
    }
  }
}

pub spec fn has_a_real_need(outline: Outline, tolerance: Tolerance, report: Report) -> Bool {
  require is_valid(outline), outline.is_corner(report.vertex)

  if report.limit is some(Limit { edge, reason: :too_short }) {
    (cut, wedge) =
      (outline.vertices[report.vertex].cut, wedge_at(outline, report.vertex, tolerance))
    needed(cut, wedge, arm_of(report, edge), next_up(report.received)) >= 0.0
  }
}

// Which of a corner's two edges this is.
spec fn arm_of(report: Report, edge: Int) -> Arm {
  if edge == report.vertex { :after } else { :before }
}

pub spec fn cuts_fit_on_edge(outline: Outline, reports: [Report], edge: Int) -> Bool {
  require 0 <= edge < outline.edge_count()

  (start, end) = reports_beside(outline, reports, edge)
  (start?.used_after else 0.0) + (end?.used_before else 0.0) <= outline.edge(edge).length()
}

// `start` and `end` are the reports of the corners at the edge's two ends.
pub spec fn lower_priority_gives_way(
  outline: Outline,
  edge: Int,
  start: Report,
  end: Report,
) -> Bool {
  require 0 <= start.vertex < outline.vertices.size, 0 <= end.vertex < outline.vertices.size

  short = Limit { edge, reason: :too_short }
  (first, second) = (outline.vertices[start.vertex].priority, outline.vertices[end.vertex].priority)
  (if first > second and start.limit == short { end.used_before == 0.0 })
    and (if second > first and end.limit == short { start.used_after == 0.0 })
}

pub spec fn bevels_are_in_proportion(
  outline: Outline,
  edge: Int,
  start: Report,
  end: Report,
) -> Bool {
  require 0 <= start.vertex < outline.vertices.size, 0 <= end.vertex < outline.vertices.size
  require 0 <= edge < outline.edge_count()

  (first, second) = (outline.vertices[start.vertex], outline.vertices[end.vertex])
  if first.priority == second.priority and first.cut is :bevel(_) and second.cut is :bevel(_) {
    length = outline.edge(edge).length()
    has_its_part(edge, length, start, end.asked) and has_its_part(edge, length, end, start.asked)
  }
}

pub spec fn is_where_a_cut_stops(outline: Outline, reports: [Report], point: Point) -> Bool {
  any edge in 0..outline.edge_count() {
    (start, end) = reports_beside(outline, reports, edge)
    trimming.is_at_a_cut(
      point,
      outline.edge(edge),
      start?.used_after else 0.0,
      end?.used_before else 0.0,
    )
  }
}

// The reports at an edge's start and end. An end of an open outline has none.
pub spec fn reports_beside(outline: Outline, reports: [Report], edge: Int) -> (Report?, Report?) {
  end = if edge + 1 == outline.vertices.size { 0 } else { edge + 1 }
  (reports.get(edge - first_corner(outline)), reports.get(end - first_corner(outline)))
}

// The corners at the two ends of a side never use more than its length, even if they're one corner.
// The reports start at vertex `first`, and an end of an open outline may have none.
pub spec fn are_within(sides: [Side], reports: [Report], first: Int) -> Bool {
  every index, side in sides {
    following = sides[if index + 1 == sides.size { 0 } else { index + 1 }]
    (start, end) = (reports.get(side.start - first), reports.get(following.start - first))
    (start?.used_after else 0.0) + (end?.used_before else 0.0) <= side.length
  }
}
