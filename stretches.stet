// Sees through the spare points on a side. A short edge's direction and curvature are mostly
// float error, which at a cusp is enough to change the answer. So a rounding is fitted to whole
// lines and arcs, however they were divided.

import math { tau }
import ./edges { Edge, is_workable }
import ./outlines { Arm, Outline, is_valid, min_edge }
import ./sides { Side }

// Edges in a row that are parts of one line or one arc. `whole` runs the same way as the outline,
// and `passed` edges lie between it and the corner, which is `distance` away.
pub type Stretch { pub readonly whole: Edge, pub readonly passed: Size, pub readonly distance: F64 }
  claim is_workable(@whole)

// Returns the stretches of the side that's on a corner's `arm`, starting from that corner.
pub fn stretches_of(outline: Outline, side: Side, arm: Arm) -> List<Stretch> {
  proved require is_valid(outline), outline.edge_count() > 0

  claim result.size > 0

  // The roundings at a side's two ends may both grow while they pivot on one joint. They have to
  // fit however the sums were rounded, so each distance errs on the short side.
  shortening = 1.0 - F64(side.count) * F64.epsilon()
  first = outline.edge(side.edge(outline, arm, 0))
  var stretches = List<Stretch>(), distance = first.length()
  var latest = Stretch { whole: first, passed: 0, distance: 0.0 }
  for passed in 1..side.count {
    edge = outline.edge(side.edge(outline, arm, passed))
    longer = if arm is :before { joined(edge, latest.whole) } else { joined(latest.whole, edge) }
    if longer is some(whole) {
      latest = Stretch { ..latest, whole }
    } else {
      stretches.push(latest)
      latest = Stretch { whole: edge, passed, distance: distance * shortening }
    }

    distance += edge.length()
  }

  stretches.push(latest)
  stretches
}

// Returns the one edge that these two are the parts of, to within float error, if there is one.
fn joined(first: Edge, second: Edge) -> Edge? {
  proved require is_workable(first), is_workable(second)

  claim if result is some(whole) { is_workable(whole) }

  whole = Edge { start: first.start, end: second.end, sweep: first.sweep + second.sweep }
  if not (whole.sweep.abs() < tau) or whole.chord() < min_edge { return none }

  // Each part has to have the same ends as that part of the whole, and bulge as much.
  (part, length) = (first.length(), whole.length())
  astray = (whole.point_at(part) - first.end).length()
  bulge = (whole.sweep * (part / length) - first.sweep).abs() * length / 8.0
  float_error = F64.epsilon() * (4.0 * first.end.length() + 64.0 * length)
  if astray <= float_error and bulge <= float_error { whole } else { none }
}
