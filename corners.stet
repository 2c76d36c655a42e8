// Rounds or bevels the corners of an outline made of lines and arcs, and shares out any edge that's
// too short for both of its corners. Build an Outline, and pass it to `soften`.

pub module

must only panic explicitly

import ./along_edges
import ./along_sides
import ./drawing
import ./edges
import ./offers
import ./outlines
import ./promises {
  are_within, bevels_are_in_proportion, cuts_fit_on_edge, fills_an_unshared_edge, has_a_real_need,
  has_a_report_per_corner, is_honest, is_where_a_cut_stops, lower_priority_gives_way,
  names_its_own_edge, reports_beside, suits_its_wedge, uses_what_it_needs, wedge_at,
}
import ./requests { Request }
import ./results { first_corner }
import ./sharing { End }
import ./sides { sides_of }
import ./smallest { is_large_enough, no_smallest_radius }
import ./tolerances { default_tolerance }
import ./trigonometry
import ./trimming

pub type Point = edges.Point
pub type Distance = edges.Distance
pub type Edge = edges.Edge
pub type Cut = outlines.Cut
pub type Vertex = outlines.Vertex
pub type Outline = outlines.Outline
pub type Problem = outlines.Problem
pub type Fault = outlines.Fault
pub type Tolerance = tolerances.Tolerance
pub type BadTolerance = tolerances.BadTolerance
pub type SmallestRadius = smallest.SmallestRadius
pub type BadSmallestRadius = smallest.BadSmallestRadius
pub type Report = offers.Report
pub type Limit = offers.Limit
pub type Reason = offers.Reason
pub type Softened = results.Softened

// Makes the cut that each corner asks for, or as much of it as there's room for. A joint that
// turns by no more than the tolerance, which is 1e-4 radians by default, is smooth and is left
// alone. A cut stays on its own two edges, unless `past_smooth_joints` lets it use its two sides. A
// side is a run of edges with only smooth joints between them. A rounding that would be reduced to
// less than `smallest_radius` stays sharp instead.
pub fn soften(
  outline: Outline,
  tolerance: Tolerance = default_tolerance,
  past_smooth_joints: Bool = false,
  smallest_radius: SmallestRadius = no_smallest_radius,
) -> Softened fails Problem {
  spec is_plain = not past_smooth_joints and smallest_radius.radius == 0.0

  claim succeeds == outlines.is_valid(outline)
  claim terminates

  // The exception is a check on std's sin and cos. Prove notes that it isn't needed, but it is.
  claim never panics except [trigonometry.std_is_wrong]

  // There's exactly one report for each corner.
  claim if succeeds { has_a_report_per_corner(outline, result.reports) }

  // The reports are in order. A corner gets no more than it asked for, and names an edge exactly if
  // it got less.
  claim if succeeds {
    every index, report in result.reports {
      report.vertex == index + first_corner(outline) and is_honest(outline, report)
    }
  }

  // That edge is one of the corner's own two.
  claim if succeeds and not past_smooth_joints {
    every report in result.reports { names_its_own_edge(outline, report) }
  }

  // A rounding gets at least the smallest radius, or its request if that's less, to within one part
  // in a million. Otherwise it stays sharp, and uses nothing.
  claim if succeeds {
    every report in result.reports {
      is_large_enough(outline.vertices[report.vertex].cut, report, smallest_radius.radius)
    }
  }

  // What a corner used follows from what it received, and is all of that for a bevel.
  claim if succeeds and not past_smooth_joints {
    every report in result.reports {
      wedge = wedge_at(outline, report.vertex, tolerance)
      uses_what_it_needs(outline.vertices[report.vertex].cut, wedge, report)
    }
  }

  // No rounding is larger than the largest circle that touches both sides, and only one that got
  // that circle, or was left sharp, is too narrow. The edge that it names is an arc, unless the two
  // double back. A smooth joint is never reduced.
  claim if succeeds and not past_smooth_joints {
    every report in result.reports {
      wedge = wedge_at(outline, report.vertex, tolerance)
      suits_its_wedge(outline, outline.vertices[report.vertex].cut, wedge, report, smallest_radius)
    }
  }

  // Neighbors never use more than the edge between them.
  claim if succeeds and not past_smooth_joints {
    every edge in 0..outline.edge_count() { cuts_fit_on_edge(outline, result.reports, edge) }
  }

  // With the option, they never use more than the side between them.
  claim if succeeds and past_smooth_joints and outline.edge_count() > 0 {
    are_within(sides_of(outline, tolerance), result.reports, first_corner(outline))
  }

  // If an edge is too short for a corner, then a neighbor with a lower priority has none of it.
  claim if succeeds and is_plain {
    every edge in 0..outline.edge_count() {
      if reports_beside(outline, result.reports, edge) is (some(start), some(end)) {
        lower_priority_gives_way(outline, edge, start, end)
      }
    }
  }

  // If an edge's far end asks for nothing, as the ends of an open outline do, then it's only too
  // short if the next size up needs more than all of it.
  claim if succeeds and is_plain {
    every report in result.reports { fills_an_unshared_edge(outline, tolerance, report) }
  }

  // The claims on too-short edges take a need that's negative or NaN for one that doesn't fit.
  tested claim if succeeds and is_plain {
    every report in result.reports { has_a_real_need(outline, tolerance, report) }
  }

  // An edge between two corners is only blamed if the next size up wouldn't fit beside what the
  // other has a right to. For an equal, that's the same fraction of its request.
  claim if succeeds and is_plain {
    every edge in 0..outline.edge_count() {
      if reports_beside(outline, result.reports, edge) is (some(start), some(end)) {
        sharing.is_shared(
          edge,
          outline.edge(edge).length(),
          End { request: Request.at(outline, start.vertex, tolerance), report: start },
          End { request: Request.at(outline, end.vertex, tolerance), report: end },
        )
      }
    }
  }

  // A bevel of equal priority never squeezes another below its part of the edge.
  claim if succeeds and is_plain {
    every edge in 0..outline.edge_count() {
      if reports_beside(outline, result.reports, edge) is (some(start), some(end)) {
        bevels_are_in_proportion(outline, edge, start, end)
      }
    }
  }

  // The new outline is closed exactly if the original is, and an open one keeps its ends.
  claim if succeeds { trimming.keeps_its_ends(outline, result.outline) }

  // It asks for no more cuts, and has no edge that's too short to work with.
  claim if succeeds { trimming.is_tidy(result.outline) }

  // Each of its vertices is on an original edge, just as far from an end as the report there says.
  claim if succeeds and not past_smooth_joints and outline.edge_count() > 0 {
    every made in result.outline.vertices {
      is_where_a_cut_stops(outline, result.reports, made.point())
    }
  }

  outlines.check(outline)
  if past_smooth_joints and outline.edge_count() > 0 {
    along_sides.soften(outline, tolerance, smallest_radius)
  } else {
    along_edges.soften(outline, tolerance, smallest_radius)
  }
}

// Returns the `d` attribute of an SVG <path> that draws the outline.
pub fn svg_path(outline: Outline) -> Text { drawing.svg_path(outline) }
