// Rounds or bevels the corners of an outline made of lines and arcs, and shares out any edge that's
// too short for both of its corners. Build an Outline, and pass it to `soften`.

pub module

import ./drawing
import ./edges
import ./offers
import ./outlines
import ./requests { Request }
import ./sharing
import ./trimming

pub type Point = edges.Point
pub type Distance = edges.Distance
pub type Edge = edges.Edge
pub type Cut = outlines.Cut
pub type Vertex = outlines.Vertex
pub type Outline = outlines.Outline
pub type Problem = outlines.Problem
pub type Fault = outlines.Fault
pub type Report = offers.Report
pub type Limit = offers.Limit
pub type Reason = offers.Reason

// The reports are in the order of the corners. Their vertex and edge numbers are the original
// outline's.
pub data Softened { outline: Outline, reports: List<Report> }

// Makes the cut that each corner asks for, or as much of it as there's room for.
pub fn soften(outline: Outline) -> Softened fails Problem {
  outlines.check(outline)

  // An open outline is shared out as a ring too, since its two ends ask nothing of the gap.
  count = outline.vertices.size
  requests = List.filled_by(count, vertex => Request.at(outline, vertex))
  lengths = List<Distance>.filled_by(count, edge => {
    if edge < outline.edge_count() { outline.edge(edge).length() } else { 0.0 }
  })

  reports = sharing.share(requests, lengths)
  Softened {
    outline: trimming.trimmed(outline, requests, reports),
    reports: reports.filter(report => outline.is_corner(report.vertex)),
  }
}

// Returns the `d` attribute of an SVG <path> that draws the outline.
pub fn svg_path(outline: Outline) -> Text { drawing.svg_path(outline) }
