// What `soften` returns.

import ./offers { Report }
import ./outlines { Outline }

// The reports are in the order of the corners. Their vertex and edge numbers are the original
// outline's.
pub data Softened { outline: Outline, reports: List<Report> }

pub fn first_corner(outline: Outline) -> Int {
  if outline.is_closed { 0 } else { 1 }
}

// Leaves out the reports for the ends of an open outline.
pub fn of_corners(outline: Outline, reports: [Report]) -> List<Report> {
  require reports.size == outline.vertices.size

  (from, to) = (first_corner(outline), outline.edge_count())
  if from < to { copy reports[from..to] } else { [] }
}
