// Softens an outline with cuts that each stay on their own two edges.

part proofs/along_edges

import ./dropouts
import ./edges { Distance }
import ./offers { Limit, Report, next_up }
import ./outlines { Arm, Outline, is_valid, next, previous }
import ./promises {
  bevels_are_in_proportion, cuts_fit_on_edge, fills_an_unshared_edge, has_a_report_per_corner,
  is_honest, is_where_a_cut_stops, lower_priority_gives_way, names_its_own_edge, reports_beside,
  suits_its_wedge, uses_what_it_needs, wedge_at,
}
import ./requests { Request }
import ./results { Softened, first_corner, of_corners }
import ./sharing { End }
import ./smallest { SmallestRadius, is_large_enough }
import ./tolerances { Tolerance }
import ./trigonometry
import ./trimming

// The claims are those that corners.stet makes for this case, and they're explained there.
pub fn soften(outline: Outline, tolerance: Tolerance, smallest: SmallestRadius) -> Softened {
  proved require is_valid(outline)

  spec is_plain = smallest.radius == 0.0

  claim terminates
  claim never panics except [trigonometry.std_is_wrong]
  claim has_a_report_per_corner(outline, result.reports)
  claim every index, report in result.reports {
    report.vertex == index + first_corner(outline) and is_honest(outline, report)
  }

  claim every report in result.reports {
    is_large_enough(outline.vertices[report.vertex].cut, report, smallest.radius)
  }

  claim every report in result.reports { names_its_own_edge(outline, report) }

  claim every report in result.reports {
    wedge = wedge_at(outline, report.vertex, tolerance)
    uses_what_it_needs(outline.vertices[report.vertex].cut, wedge, report)
  }

  claim every report in result.reports {
    wedge = wedge_at(outline, report.vertex, tolerance)
    suits_its_wedge(outline, outline.vertices[report.vertex].cut, wedge, report, smallest)
  }

  claim every edge in 0..outline.edge_count() { cuts_fit_on_edge(outline, result.reports, edge) }

  claim if is_plain {
    every edge in 0..outline.edge_count() {
      if reports_beside(outline, result.reports, edge) is (some(start), some(end)) {
        lower_priority_gives_way(outline, edge, start, end)
      }
    }
  }

  claim if is_plain {
    every report in result.reports { fills_an_unshared_edge(outline, tolerance, report) }
  }

  claim if is_plain {
    every edge in 0..outline.edge_count() {
      if reports_beside(outline, result.reports, edge) is (some(start), some(end)) {
        sharing.is_shared(
          edge,
          outline.edge(edge).length(),
          End { request: Request.at(outline, start.vertex, tolerance), report: start },
          End { request: Request.at(outline, end.vertex, tolerance), report: end },
        )
      }
    }
  }

  claim if is_plain {
    every edge in 0..outline.edge_count() {
      if reports_beside(outline, result.reports, edge) is (some(start), some(end)) {
        bevels_are_in_proportion(outline, edge, start, end)
      }
    }
  }

  claim trimming.keeps_its_ends(outline, result.outline) and trimming.is_tidy(result.outline)
  claim if outline.edge_count() > 0 {
    every made in result.outline.vertices {
      is_where_a_cut_stops(outline, result.reports, made.point())
    }
  }

  // An open outline is shared out as a ring too, since its two ends ask nothing of the gap.
  count = outline.vertices.size
  requests = List.filled_by(count, vertex => Request.at(outline, vertex, tolerance))
  lengths = List<Distance>.filled_by(count, edge => {
    if edge < outline.edge_count() { outline.edge(edge).length() } else { 0.0 }
  })

  reports = dropouts.share(requests, lengths, smallest)

  // These steps keep the proof short. Without them, `stet add` takes minutes or fails.
  prove every vertex, report in reports { is_idle_if_unasked(requests[vertex], report) } by {
    unasked_is_idle(requests[vertex], report, vertex, count, smallest)
  }

  prove every vertex, report in reports {
    is_large_enough(outline.vertices[vertex].cut, report, smallest.radius)
  } by {
    cut = outline.vertices[vertex].cut
    dropouts.none_is_too_small(cut, requests[vertex], report, vertex, count, smallest)
  }

  // Each report agrees with its corner's shape.
  prove every vertex, report in reports {
    if outline.is_corner(vertex) {
      (cut, wedge) = (outline.vertices[vertex].cut, wedge_at(outline, vertex, tolerance))
      uses_what_it_needs(cut, wedge, report)
        and suits_its_wedge(outline, cut, wedge, report, smallest)
    }
  } by {
    if outline.is_corner(vertex) {
      corner_follows_its_wedge(outline, vertex, tolerance, report, smallest)
    }
  }

  // The sharing's rule for an edge that's blamed gives the promises about one.
  prove every edge in 0..outline.edge_count() {
    if is_plain { is_settled(outline, requests, reports, edge) }
  } by {
    if is_plain { edge_is_settled(outline, requests, reports, edge) }
  }

  prove every vertex, report in reports {
    if is_plain and outline.is_corner(vertex) { fills_an_unshared_edge(outline, tolerance, report) }
  } by {
    if is_plain and outline.is_corner(vertex) {
      corner_fills_its_edge(outline, vertex, tolerance, report)
    }
  }

  // An open outline's ends ask for nothing.
  prove if not outline.is_closed and count > 0 {
    requests[0].asked == 0.0 and requests[count - 1].asked == 0.0
  }

  // So they use none of its edges.
  prove if not outline.is_closed and count > 0 {
    identical(reports[0].used_after, 0.0) and identical(reports[count - 1].used_before, 0.0)
  }

  // Trimming needs the most memory, so the reports are copied after it.
  trimmed = trimming.trimmed(outline, requests, reports)
  corners = of_corners(outline, reports)

  // Each edge's room carries over from the ring to the reports that are returned.
  prove every edge in 0..outline.edge_count() { cuts_fit_on_edge(outline, corners, edge) } by {
    edge_has_room(outline, lengths, reports, corners, edge)
  }

  Softened { outline: trimmed, reports: corners }
}
